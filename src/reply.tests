import random
import ./samples { random_grid, random_repeat, whole_strip }

// Walks along each thread of a picture, where `front` is the mark of a thread on the front. It
// returns each long float as (thread, first cell, length, face), counting from 1.
fn long_runs(threads: [Text], limit: Int, front: u8) -> List<(Int, Int, Int, Face)> {
  var found = List<(Int, Int, Int, Face)>()
  for thread, cells in threads {
    var first = 1
    for run in cells.bytes.chunks_by(cell => cell) {
      face: Face = if run[0] == front { :front } else { :back }
      if run.size > limit { found.push((thread + 1, first, run.size, face)) }
      first += run.size
    }
  }

  found
}

test "loose threads are listed as walking along each thread finds them" (seed: u32) {
  var rng = random.new(seed)
  (height, width, density) = (rng.between(1, 20), rng.between(1, 20), rng.float())
  design = random_grid(edit rng, height, width, density)
  limits = FloatLimits { warp: rng.between(1, 5), weft: rng.between(1, 5) }
  Floats { warp, weft, .. } = Floats.of("a", design, limits)
  expect warp.map(loose => (loose.column, loose.row, loose.length, loose.face))
    == long_runs(design.transposed().picture(), limits.warp, '#')
  expect weft.map(loose => (loose.row, loose.column, loose.length, loose.face))
    == long_runs(design.picture(), limits.weft, '.')
}

test "a draft's strip is what drafting the whole strip gives" (seed: u32) {
  var rng = random.new(seed)
  (height, width) = (rng.between(1, 5), rng.between(1, 8))
  design = random_grid(edit rng, height, width, 0.5)
  repeat = random_repeat(edit rng, height, width)
  whole = Draft.of("a", whole_strip(design, repeat), none).setup
  draft = Draft.of("a", design, repeat)
  expect draft.setup == Draft.of("a", design, none).setup
  expect draft.strip == Strip {
    rows: whole.pedal_order.size,
    columns: whole.threading.size,
    heddles: List.filled_by(whole.shafts, at => whole.threading.count(shaft => shaft == at + 1)),
  }
}
