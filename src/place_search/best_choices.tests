import ../model
import ../time_left { take_step }
import ./first_choices

// Returns what the best plan costs, or none if there's no plan.
fn check_against_model(show: Show) -> Cost? {
  :fewest(handovers, switches) = model.timed_answer(show) else return none
  best = Cost { handovers, switches }
  timeline = show.timeline()
  :found(first) =
    first_choices.find(show, timeline, () => :plenty) else panic("the model has a plan")
  settled = improve(show, timeline, first, () => :plenty)
  expect (settled.cost, settled.floor) == (best, best)

  // Wherever the search is stopped, the true answer lies between what it says.
  for allowed in [0, 20, 50, 100, 200] {
    var steps = 0
    stopped = improve(show, timeline, copy first, () => take_step(edit steps, allowed))

    expect not best.is_below(stopped.floor) and not stopped.cost.is_below(best)
  }

  best
}

fn is_hard(cost: Cost?) -> Bool {
  cost is some(both) and both.handovers > 0 and both.switches > 0
}

test "agrees with the model, for two performers" {
  var hard_shows = 0
  for seed in 0..300 {
    made = model.random_show(u64(seed), performers: 2, puppets: 5, scenes: 7)
    if is_hard(check_against_model(model.with_switch_time(made, u64(seed)))) { hard_shows += 1 }
  }

  expect hard_shows > 20
}

test "agrees with the model, for three performers" {
  var hard_shows = 0
  for seed in 0..60 {
    made = model.random_show(u64(seed), performers: 3, puppets: 5, scenes: 4)
    if is_hard(check_against_model(model.with_switch_time(made, u64(seed)))) { hard_shows += 1 }
  }

  expect hard_shows > 3
}

test "agrees with the model, for four performers" {
  var busy_shows = 0
  for seed in 0..12 {
    made = model.slow_show(u64(seed), performers: 4, puppets: 5, scenes: 2)
    cost = check_against_model(model.with_switch_time(made, u64(seed))) else continue
    if cost.switches > 0 { busy_shows += 1 }
  }

  expect busy_shows > 1
}

test "agrees with the model on a show with slow puppets" (seed: u64) {
  made = model.slow_show(seed, performers: 2, puppets: 5, scenes: 6)
  _ = check_against_model(model.with_switch_time(made, seed))
}

test "however slow its puppets are, a small show is settled quickly" (seed: u64) {
  set_time_limit(120s)
  show = model.with_switch_time(model.slow_show(seed, performers: 3, puppets: 5, scenes: 10), seed)
  var steps = 0
  outcome = first_choices.find(show, show.timeline(), () => take_step(edit steps, 500_000))

  expect outcome is not :undecided
  :found(first) = outcome else return
  plan = improve(show, show.timeline(), first, () => take_step(edit steps, 500_000))

  expect plan.cost == plan.floor
}
