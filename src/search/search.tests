import ../samples { drawn, unprotected }

fn fewest_found(brief: Brief) -> Int? {
  var search = Search.new()
  while not search.is_finished() { _ = search.run_round(brief) }
  search.fewest_changes
}

test "a design that already fits comes back as it is" {
  expect fewest_found(unprotected(drawn("##.. .##. ..## #..#"), 4, 4, 2)) == 0
}

test "a slip of the pen is undone" {
  expect fewest_found(unprotected(drawn("#.#.#. .#.#.# #.###. .#.#.#"), 2, 2, 3)) == 1
}

test "a solid block is held down by a twill" {
  // Every four cells of a row need a change, so this is the fewest possible.
  expect fewest_found(unprotected(Grid.filled_by(8, 8, (_, _) => true), 4, 4, 3)) == 16
}

test "nothing is suggested if everything is protected" {
  brief = unprotected(drawn("#.. .#. ..#"), 2, 2, 3)
  expect fewest_found(Brief { ..brief, protected: drawn("### ### ###") }) is none
}

test "odd briefs" {
  expect fewest_found(unprotected(drawn("#"), 1, 1, 1)) == 0
  expect fewest_found(unprotected(drawn("#####"), 2, 1, 1)) == 2
  expect fewest_found(unprotected(drawn("#.# .##"), 1, 1, Int.max_value())) == 2
}
