import ../model
import ../show { Show }

// Takes every choice from every position.
fn try_everything(show: Show) -> model.TimedAnswer {
  course = Course(show, counts_handovers: true)
  var costs = Map.of_pairs([(Position {}, Cost {})])
  for turn in 0..show.scenes.size * show.performers.size {
    var next = Map<Position, Cost>()
    for position, so_far in costs {
      for number in 0..position.choice_count(course) {
        choice = position.choice(number)
        cost = so_far.plus(position.price(course, choice) else continue)
        edit best = next.get_or_insert(position.after(course, choice), cost)
        if cost.is_below(best) { best = cost }
      }
    }

    if next.is_empty() { return :first_unreachable(turn / show.performers.size) }
    costs = next
  }

  [cost] = costs.values() else panic("nothing is left to tell positions apart at the end")
  :fewest(cost.handovers, cost.switches)
}

test "the choices lead to just what the model can reach, at the same cost" (seed: u64) {
  for made in [
    model.random_show(seed, performers: 2, puppets: 4, scenes: 5),
    model.random_show(seed, performers: 3, puppets: 4, scenes: 3),
    model.slow_show(seed, performers: 2, puppets: 4, scenes: 5),
  ] {
    show = model.with_switch_time(made, seed)
    expect try_everything(show) == model.timed_answer(show)
  }
}

test "the same ties make the same list, in whatever order they come" (ties: List<Tie>) {
  var forward = List<Tie>(), backward = List<Tie>()
  for tie in ties + ties { add_tie(edit forward, tie) }
  for tie in reverse ties { add_tie(edit backward, tie) }
  expect forward == backward
}
