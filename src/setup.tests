test "plain weave takes two shafts and two pedals" {
  setup = Setup.derive(Grid.parse(["#.#.#", ".#.#.", "#.#.#"]))
  expect setup.threading == [0, 1, 0, 1, 0]
  expect setup.tie_up.picture() == ["#.", ".#"]
  expect setup.pedal_order == [0, 1, 0]
}

test "a chevron goes back over the same shafts" {
  design = Grid.parse(["##...##", ".##.##.", "..###..", "#..#..#", "##...##"])
  setup = Setup.derive(design)
  expect setup.threading == [0, 1, 2, 3, 2, 1, 0]
  expect setup.pedal_order == [0, 1, 2, 3, 0]
  expect setup.weave() == design
}
