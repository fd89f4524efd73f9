test "a float at the limit is allowed, and a longer one is reported once, whole" {
  threads = Grid.parse(["###....#", "#.#.#.#.", "########"])
  expect longer_than(3, threads)
    == [Float { thread: 0, start: 3, end: 7 }, Float { thread: 2, start: 0, end: 8 }]
  expect longer_than(8, threads).is_empty()
  expect longer_than(Int.max_value(), threads).is_empty()
}

test "a float doesn't carry on into the next thread" {
  expect longer_than(2, Grid.parse([".##", "##."])).is_empty()
}
