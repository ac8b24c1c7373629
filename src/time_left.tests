// Counts a step of a search that's allowed so many.
pub fn take_step(edit steps: Int, allowed: Int) -> TimeLeft {
  steps += 1
  TimeLeft.after(steps - 1, allowed)
}

test "the last fifth of the limit is little" {
  expect [0, 23, 24, 29, 30, 31].map(spent => TimeLeft.after(spent, 30))
    == [:plenty, :plenty, :little, :little, :nothing, :nothing]
}
