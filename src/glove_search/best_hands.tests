import ../model
import ../time_left { take_step }
import ./first_hands

// Returns the fewest handovers, or none if there's no plan.
fn check_against_model(made: Show) -> Int? {
  :fewest_handovers(fewest) = model.answer(made) else return none
  timeline = made.timeline()
  :found(first) = first_hands.find(made, timeline, () => false) else panic("the model has a plan")
  plan = improve(made, timeline, first, () => false)
  expect (plan.cost.handovers, plan.floor.handovers) == (fewest, fewest)

  // Wherever the search is stopped, the true answer lies between what it says.
  for allowed in 0..200 by 13 {
    var steps = 0
    stopped = improve(made, timeline, copy first, () => take_step(edit steps, allowed) is :nothing)

    expect stopped.floor.handovers <= fewest <= stopped.cost.handovers
    expect stopped.floor.is_below(stopped.cost) or stopped.cost.handovers == fewest
  }

  fewest
}

test "agrees with the model, for two performers" {
  var hard_shows = 0
  for seed in 0..400 {
    made = model.random_show(u64(seed), performers: 2, puppets: 5, scenes: 7)
    if (check_against_model(made) else 0) >= 2 { hard_shows += 1 }
  }

  expect hard_shows > 30
}

test "agrees with the model, for three performers" {
  var hard_shows = 0
  for seed in 0..60 {
    made = model.random_show(u64(seed), performers: 3, puppets: 6, scenes: 3)
    if (check_against_model(made) else 0) >= 2 { hard_shows += 1 }
  }

  expect hard_shows > 3
}

test "agrees with the model on any small show" (seed: u64) {
  _ = check_against_model(model.random_show(seed, performers: 2, puppets: 4, scenes: 4))
}

test "agrees with the model on a show with slow puppets" (seed: u64) {
  _ = check_against_model(model.slow_show(seed, performers: 2, puppets: 5, scenes: 6))
}

test "each ending's floor is what the model finds for those scenes alone" {
  for seed in 0..150 {
    made = model.random_show(u64(seed), performers: 2, puppets: 5, scenes: 6)
    if model.answer(made) is :first_unreachable(_) { continue }
    timeline = made.timeline()
    end = timeline.appearances.size
    var endings = Endings { floors: List.filled(end + 1, 0), solved_from: end }
    endings.solve_more(timeline, step.reaches_of(timeline.appearances), 1000, 99, () => false)
    for scene in 1..6 {
      start = timeline.first_appearance(scene)
      ending = Show { ..made, scenes: copy made.scenes[scene..] }
      expect start == 0 or model.answer(ending) == :fewest_handovers(endings.floors[start])
    }
  }
}

// Whether the plan still works if the run of appearances on one hand that has `at` changes sides.
fn can_switch_sides(timeline: Timeline, hands: [Hand], at: Size) -> Bool {
  puppet = timeline.appearances[at].puppet
  var switched = copy hands
  for direction in [-1, 1] {
    var other = Int(at)
    while timeline.appearances.get(other) is some(appearance) {
      if appearance.puppet == puppet {
        if hands[other] != hands[at] { break }
        switched[other].side = if hands[at].side is :left { :right } else { :left }
      }

      other += direction
    }
  }

  pair_rules.is_workable(timeline, switched)
}

test "a puppet only moves to its performer's other hand if it can't simply stay on either" {
  var moves = 0
  for seed in 0..1500 {
    made = model.random_show(u64(seed), performers: 2, puppets: 4, scenes: 8)
    timeline = made.timeline()
    :found(first) = first_hands.find(made, timeline, () => false) else continue
    hands = improve(made, timeline, first, () => false).hands
    for later, hand in hands {
      earlier = pair_rules.previous_appearance(timeline.appearances, later) else continue
      if hands[earlier].performer != hand.performer or hands[earlier] == hand { continue }
      expect not can_switch_sides(timeline, hands, earlier)
      expect not can_switch_sides(timeline, hands, later)
      moves += 1
    }
  }

  expect moves > 100
}
