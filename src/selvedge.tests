import ./samples { drawn }

test "a selvedge is drawn on both sides, by each cell's row and column" {
  expect draw_on(1, drawn("##### ##### .....")) == drawn("##### .###. #...#")
  expect draw_on(2, drawn("###### ...... ######")) == drawn("#.###. .#...# #.###.")
}

test "sides that meet or overlap make the whole grid plain weave" {
  expect draw_on(each(2, 3, 8), drawn("#### ####")) == drawn("#.#. .#.#")
  expect draw_on(each(1, 8), drawn(". . .")) == drawn("# . #")
}
