import ../cost { out_of_reach }
import ../model

test "a scout that keeps everything finds the model's best, and nothing below it" (seed: u64) {
  show = model.with_switch_time(model.slow_show(seed, performers: 2, puppets: 4, scenes: 5), seed)
  course = Course(show, counts_handovers: true)
  found = plan_below(course, out_of_reach, 100_000, () => false)
  :fewest(handovers, switches) = model.timed_answer(show) else {
    expect found is none
    return
  }

  best = Cost { handovers, switches }
  expect found.map(choices => position.cost_of(course, choices)) == best
  expect plan_below(course, best, 100_000, () => false) is none
  expect plan_below(course, out_of_reach, 100_000, () => true) is none
}
