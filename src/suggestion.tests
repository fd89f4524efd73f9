import ./floats { FloatLimits }
import ./repeat { Copies }
import ./samples { drawn, unprotected }

const design = "###. .#.# #.#."
const plain_weave = "#.#. .#.# #.#."

fn is_accepted(brief: Brief, cloth: Str) -> Bool { Suggestion.vet(brief, drawn(cloth)) is not none }

test "a suggestion marks and counts its changes" {
  brief = unprotected(drawn(design), 2, 2, 1)
  suggestion = Suggestion.vet(brief, drawn(plain_weave)) else panic("it was rejected")
  expect suggestion.changed == 1
  expect suggestion.changes == drawn(".#.. .... ....")
}

test "a cloth has to fit both the shafts and the pedals" {
  expect is_accepted(unprotected(drawn(design), 3, 3, 3), design)
  expect not is_accepted(unprotected(drawn(design), 2, 3, 3), design)
  expect not is_accepted(unprotected(drawn(design), 3, 2, 3), design)
}

test "a protected cell can't change" {
  brief = unprotected(drawn(design), 2, 2, 1)
  expect is_accepted(Brief { ..brief, protected: drawn("#.## #### ####") }, plain_weave)
  expect not is_accepted(Brief { ..brief, protected: drawn(".#.. .... ....") }, plain_weave)
}

test "each direction has its own limit, even for a float that the designer drew" {
  brief = unprotected(drawn(design), 4, 4, 1)
  expect is_accepted(Brief { ..brief, max_float: FloatLimits { warp: 2, weft: 3 } }, design)
  expect not is_accepted(Brief { ..brief, max_float: FloatLimits { warp: 1, weft: 3 } }, design)
  expect not is_accepted(Brief { ..brief, max_float: FloatLimits { warp: 3, weft: 2 } }, design)
}

test "a cloth is judged with its seams" {
  brief = unprotected(drawn(design), 2, 2, 1)
  (straight, mirror) = (Copies { times: 2, way: :straight }, Copies { times: 2, way: :mirror })
  expect not is_accepted(Brief { ..brief, repeat: Repeat { down: straight } }, plain_weave)
  expect is_accepted(
    Brief { ..brief, repeat: Repeat { down: mirror, across: straight } },
    plain_weave,
  )
}

test "a cloth needs all of its selvedge, on both sides" {
  brief = Brief { ..unprotected(drawn("##### ##### #####"), 5, 3, 5), selvedge: 2 }
  expect is_accepted(brief, "#.#.# .###. #.#.#")
  expect not is_accepted(brief, "..#.# .###. #.#.#")
  expect not is_accepted(brief, "#.#.# .###. #.###")
  expect not is_accepted(brief, ".###. #.#.# .###.")
}

test "a selvedge is no excuse to change a protected cell" {
  brief = Brief { ..unprotected(drawn(design), 2, 2, 1), selvedge: 2 }
  expect is_accepted(Brief { ..brief, protected: drawn("#... .... ....") }, plain_weave)
  expect not is_accepted(Brief { ..brief, protected: drawn(".#.. .... ....") }, plain_weave)
}
