test "a float at the limit is allowed, and a longer one is reported once, whole" {
  threads = Grid.parse(["###....#", "#.#.#.#.", "########"])
  expect longer_than(3, threads, once) == [
    Float { thread: 0, start: 3, length: 4, is_joined: false },
    Float { thread: 2, start: 0, length: 8, is_joined: false },
  ]
  expect longer_than(8, threads, once).is_empty()
  expect longer_than(Int.max_value(), threads, once).is_empty()
}

test "a float doesn't carry on into the next thread" {
  expect longer_than(2, Grid.parse([".##", "##."]), once).is_empty()
}
