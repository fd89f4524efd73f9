import random
import ./samples { random_grid }

// Walks along each thread of a picture, where `front` is the mark of a thread on the front. It
// returns each long float as (thread, first cell, length, face), counting from 1.
fn long_runs(threads: [Text], limit: Int, front: u8) -> List<(Int, Int, Int, Face)> {
  var found = List<(Int, Int, Int, Face)>()
  for thread, cells in threads {
    var first = 1
    for run in cells.bytes.chunks_by(cell => cell) {
      face: Face = if run[0] == front { :front } else { :back }
      if run.size > limit { found.push((thread + 1, first, run.size, face)) }
      first += run.size
    }
  }

  found
}

test "loose threads are listed as walking along each thread finds them" (seed: u32) {
  var rng = random.new(seed)
  (height, width, density) = (rng.between(1, 20), rng.between(1, 20), rng.float())
  design = random_grid(edit rng, height, width, density)
  limits = FloatLimits { warp: rng.between(1, 5), weft: rng.between(1, 5) }
  Floats { warp, weft, .. } = Floats.of("a", design, limits)
  expect warp.map(loose => (loose.column, loose.row, loose.length, loose.face))
    == long_runs(design.transposed().picture(), limits.warp, '#')
  expect weft.map(loose => (loose.row, loose.column, loose.length, loose.face))
    == long_runs(design.picture(), limits.weft, '.')
}
