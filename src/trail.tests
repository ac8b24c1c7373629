fn after(before: Frozen<Trail<Int>>, number: Int) -> Frozen<Trail<Int>> {
  Frozen.of(:then(before, number))
}

test "trails that share a beginning each unwind in order" {
  start: Frozen<Trail<Int>> = Frozen.of(:empty)
  one = after(start, 1)
  expect unwind(start) == []
  expect unwind(after(one, 2)) == [1, 2]
  expect unwind(after(one, 3)) == [1, 3]
}
