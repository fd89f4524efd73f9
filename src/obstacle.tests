import ./samples { drawn, fewest_possible, tiny_brief, unprotected }

fn reason(brief: Brief, protected: Str) -> Text? {
  find(Brief { ..brief, protected: drawn(protected) }).map(found => "{found}")
}

test "a protected float that's too long is named" {
  brief = unprotected(drawn("#.# ... #.#"), 3, 3, 2)
  expect reason(brief, ".#. .#. .#.") == "the protected cells in column 2 leave a thread loose"
  expect reason(brief, "... ### ...") == "the protected cells in row 2 leave a thread loose"
  expect reason(brief, "### #.# ###") is none
}

test "motifs that need too many shafts or pedals are named" {
  design = drawn("#... .#.. ...#")
  expect reason(unprotected(design, 2, 3, 4), "##.# ##.# ....")
    == "the protected cells need a shaft for each of columns 1, 2, 4"
  expect reason(unprotected(design, 3, 2, 4), "##.. ##.. ##..")
    == "the protected cells need a pedal for each of rows 1, 2, 3"
  expect reason(unprotected(design, 3, 3, 4), "##.# ##.# ##.#") is none
}

test "a brief that some cloth meets is never called impossible" (seed: u32, is_dense: Bool) {
  sparse = tiny_brief(seed)
  everything = Grid.filled_by(sparse.design.height(), sparse.design.width, (_, _) => true)
  dense = Brief { ..sparse, protected: sparse.protected.differences(everything) }
  brief = if is_dense { dense } else { sparse }
  if find(brief) is not none { expect fewest_possible(brief) is none }
}
