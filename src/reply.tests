import random
import ./samples { laid_out, random_grid, random_repeat, unprotected, whole_strip }

// Walks along each thread of a picture, where `front` is the mark of a thread on the front. It
// returns each long float as (thread, first cell, length, face), counting from 1.
fn long_runs(threads: [Text], limit: Int, front: u8) -> List<(Int, Int, Int, Face)> {
  var found = List<(Int, Int, Int, Face)>()
  for thread, cells in threads {
    var first = 1
    for run in cells.bytes.chunks_by(cell => cell) {
      face: Face = if run[0] == front { :front } else { :back }
      if run.size > limit { found.push((thread + 1, first, run.size, face)) }
      first += run.size
    }
  }

  found
}

test "loose threads are listed as walking along each thread finds them" (seed: u32) {
  var rng = random.new(seed)
  (height, width, density) = (rng.between(1, 20), rng.between(1, 20), rng.float())
  design = random_grid(edit rng, height, width, density)
  limits = FloatLimits { warp: rng.between(1, 5), weft: rng.between(1, 5) }
  Floats { warp, weft, .. } = Floats.of("a", design, limits, Repeat {})
  expect warp.map(loose => (loose.column, loose.row, loose.length, loose.face))
    == long_runs(design.transposed().picture(), limits.warp, '#')
  expect weft.map(loose => (loose.row, loose.column, loose.length, loose.face))
    == long_runs(design.picture(), limits.weft, '.')
  expect (warp + weft).all(loose => loose.seam is none)
}

// Weaves each thread in full, and lists its floats as README.md says of a `repeat`. It returns each
// as (thread, first cell, length, face, seam).
fn strip_runs(
  threads: [Text],
  copies: Copies,
  limit: Int,
  front: u8,
) -> List<(Int, Int, Int, Face, Bool?)> {
  var found = List<(Int, Int, Int, Face, Bool?)>()
  for thread, cells in threads {
    var longest = List.filled(cells.size, 0), crosses_seam = false
    for run in laid_out(cells.size, copies).chunks_by(line => cells[line]) {
      crosses = copies.way is :straight and run[1..].has(0) and run[0] > 0
      place = if crosses { run[0] } else { run.min() else panic("a run is empty") }
      longest[place] = max(longest[place], run.size)
      crosses_seam = crosses_seam or crosses
    }

    if crosses_seam { longest[0] = 0 }
    for (_, first, alone, face) in long_runs([cells], 0, front) {
      length = longest[first - 1]
      seam: Bool? = if length > alone { true } else { none }
      if length > limit { found.push((thread + 1, first, length, face, seam)) }
    }
  }

  found
}

test "a repeat's loose threads are those of the whole strip, each listed once" {
  var rng = random.new(each(0..1000))
  (height, width, density) = (rng.between(1, 7), rng.between(1, 7), rng.float())
  design = random_grid(edit rng, height, width, density)
  repeat = random_repeat(edit rng, height, width)
  limits = FloatLimits { warp: rng.between(1, 7), weft: rng.between(1, 7) }
  Floats { warp, weft, .. } = Floats.of("a", design, limits, repeat)
  expect warp.map(loose => (loose.column, loose.row, loose.length, loose.face, loose.seam))
    == strip_runs(design.transposed().picture(), repeat.down, limits.warp, '#')
  expect weft.map(loose => (loose.row, loose.column, loose.length, loose.face, loose.seam))
    == strip_runs(design.picture(), repeat.across, limits.weft, '.')
}

test "a draft's strip is what drafting the whole strip gives" (seed: u32) {
  var rng = random.new(seed)
  (height, width) = (rng.between(1, 5), rng.between(1, 8))
  design = random_grid(edit rng, height, width, 0.5)
  repeat = random_repeat(edit rng, height, width)
  whole = Draft.of("a", whole_strip(design, repeat), none).setup
  draft = Draft.of("a", design, repeat)
  expect draft.setup == Draft.of("a", design, none).setup
  expect draft.strip == Strip {
    rows: whole.pedal_order.size,
    columns: whole.threading.size,
    heddles: List.filled_by(whole.shafts, at => whole.threading.count(shaft => shaft == at + 1)),
  }
}

test "a suggestion's strip is what altering the whole strip gives" (seed: u32) {
  var rng = random.new(seed)
  (height, width) = (rng.between(1, 6), rng.between(1, 6))
  (design, cloth) =
    (random_grid(edit rng, height, width, 0.5), random_grid(edit rng, height, width, 0.5))
  repeat = random_repeat(edit rng, height, width)
  found = Suggestion.vet(Brief { ..unprotected(design, 6, 6, 36), repeat }, cloth)
    else panic("it was rejected")
  measured = Draft.of("a", cloth, repeat).strip else panic("a draft has no strip")
  changed = whole_strip(design, repeat).differences(whole_strip(cloth, repeat)).marked_count()
  expect Alteration.of("a", found, repeat).strip == Strip { ..measured, changed }
}
