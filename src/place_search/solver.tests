import ../model
import ../show { Show }
import ../time_left { take_step }
import ./position { cost_of }

fn check_against_model(show: Show, max_bytes: Int) {
  var solver = Solver(Course(show, counts_handovers: true), max_bytes)
  :fewest(handovers, switches) = model.timed_answer(show) else {
    expect solver.plan_below(out_of_reach, () => false) == :needs(out_of_reach)
    return
  }

  // What it has learned under one limit mustn't mislead it under the next.
  best = Cost { handovers, switches }
  just_above = Cost { handovers, switches: switches + 1 }
  for limit in [Cost { handovers: 1 }, out_of_reach, Cost {}, best, just_above, best] {
    match solver.plan_below(limit, () => false) {
      :found(choices) => {
        expect choices.size == show.scenes.size * show.performers.size
        expect best.is_below(limit) and cost_of(solver.course, choices).is_below(limit)
      }
      :needs(floor) => expect not floor.is_below(limit) and not best.is_below(floor)
      :stopped => panic("nothing stopped the search")
    }
  }
}

test "finds a plan below a limit just if the model has one, even if it has to forget" (seed: u64) {
  for made in [
    model.random_show(seed, performers: 2, puppets: 5, scenes: 6),
    model.random_show(seed, performers: 3, puppets: 4, scenes: 3),
    model.slow_show(seed, performers: 2, puppets: 4, scenes: 6),
  ] {
    for max_bytes in [5000, 1_000_000_000] {
      check_against_model(model.with_switch_time(made, seed), max_bytes)
    }
  }
}

test "what it remembers stays within its limit" {
  show = model.with_switch_time(model.slow_show(1, performers: 3, puppets: 9, scenes: 12), 0)
  var solver = Solver(Course(show, counts_handovers: true), max_bytes: 5000), steps = 0
  _ = solver.plan_below(Cost { switches: 3 }, () => take_step(edit steps, 2000) is :nothing)

  expect steps > 500
  expect solver.known.values().sum(by_ties => by_ties.keys().sum(ties => bytes_for(ties))) < 6000
}

test "a search that's stopped claims nothing" {
  show = model.with_switch_time(model.random_show(1, performers: 2, puppets: 4, scenes: 3), 1)
  var solver = Solver(Course(show, counts_handovers: true))
  expect solver.plan_below(out_of_reach, () => true) is :stopped
}
