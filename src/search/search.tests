import ../brief { Loom }
import ../floats { FloatLimits }
import ../grid { Grid }
import ../obstacle
import ../repeat { Repeat, once }
import ../samples {
  drawn, fewest_possible, random_grid, random_repeat, random_setup, tiny_brief, tiny_edged_brief,
  tiny_repeated_brief, twill_cloth, unprotected,
}
import ../selvedge { Selvedge }

fn fewest_found(brief: Brief) -> Int? {
  var search = Search.new()
  while not search.is_finished() { _ = search.run_round(brief) }
  search.fewest_changes
}

test "a design that already fits comes back as it is" {
  expect fewest_found(unprotected(drawn("##.. .##. ..## #..#"), 4, 4, 2)) == 0
}

test "a design that only lacks its selvedge is finished in one round" {
  brief = Brief { ..unprotected(drawn("##..## .##..# ..##.. #..##."), 8, 8, 3), selvedge: 1 }
  var search = Search.new()
  expect search.run_round(brief)?.changed == 4 and search.is_finished()
}

test "a slip of the pen is undone" {
  expect fewest_found(unprotected(drawn("#.#.#. .#.#.# #.###. .#.#.#"), 2, 2, 3)) == 1
}

test "a solid block is held down by a twill" {
  // Every four cells of a row need a change, so this is the fewest possible.
  expect fewest_found(unprotected(Grid.filled_by(8, 8, (_, _) => true), 4, 4, 3)) == 16

  checks = Grid.filled_by(16, 16, (row, column) => row / 8 == column / 8)
  expect fewest_found(unprotected(checks, 8, 8, 3)) == 64
}

test "nothing is suggested if everything is protected" {
  brief = unprotected(drawn("#.. .#. ..#"), 2, 2, 3)
  expect fewest_found(Brief { ..brief, protected: drawn("### ### ###") }) is none
}

test "a single cell, a single row and an endless float limit get the fewest changes" {
  expect fewest_found(unprotected(drawn("#"), 1, 1, 1)) == 0
  expect fewest_found(unprotected(drawn("#####"), 2, 1, 1)) == 2
  expect fewest_found(unprotected(drawn("#.# .##"), 1, 1, Int.max_value())) == 2
}

// The search isn't exact, so these five use fixed seeds. They guard its quality against later
// edits.
test "on tiny designs, the search does as well as trying every cloth" {
  set_time_limit(120s)
  brief = tiny_brief(each(0..60))
  expect fewest_found(brief) == fewest_possible(brief)
}

test "on tiny repeats, the search does as well as trying every cloth" {
  set_time_limit(120s)
  brief = tiny_repeated_brief(each(0..60))
  expect fewest_found(brief) == fewest_possible(brief)
}

test "around a tiny selvedge, the search does as well as trying every cloth" {
  set_time_limit(120s)
  brief = tiny_edged_brief(each(0..100))
  expect fewest_found(brief) == fewest_possible(brief)
}

test "a cloth that fits is recovered from under stray marks" {
  set_time_limit(120s)
  var rng = random.new(each(0..4))
  cloth = random_setup(edit rng, 24, 16, 4, 6).weave()
  strays = random_grid(edit rng, 24, 16, 0.1)
  motifs = random_grid(edit rng, 24, 16, 0.3)
  brief = Brief {
    ..unprotected(cloth.differences(strays), 4, 6, 1),
    protected: Grid.filled_by(
      24,
      16,
      (row, at) => motifs.rows[row][at] and not strays.rows[row][at],
    ),
    max_float: FloatLimits { warp: longest_float(cloth.transposed()), weft: longest_float(cloth) },
  }

  expect fewest_found(brief) is some(changed) and changed <= strays.marked_count()
}

test "a cloth whose selvedge was drawn over is recovered from under stray marks" {
  set_time_limit(120s)
  var rng = random.new(each(0..4))

  // Odd rows have three pedals and even ones the other three, so the selvedge adds just two shafts.
  inner = random_setup(edit rng, 24, 16, 4, 6)
  pedal_order = List.filled_by(24, row => Size(2 * rng.below(3) + row % 2))
  cloth = selvedge.draw_on(2, Setup { ..inner, pedal_order }.weave())
  cells = List.filled_by(24 * 16, at => rng.chance(if 2 <= at % 16 < 14 { 0.1 } else { 0.5 }))
  strays = Grid.filled_by(24, 16, (row, column) => cells[row * 16 + column])
  brief = Brief {
    ..unprotected(cloth.differences(strays), 6, 6, 1),
    max_float: FloatLimits { warp: longest_float(cloth.transposed()), weft: longest_float(cloth) },
    selvedge: 2,
  }

  expect fewest_found(brief) is some(changed) and changed <= strays.marked_count()
}

test "a fit does as well as any twill that agrees with its protected cells" {
  set_time_limit(120s)
  var rng = random.new(each(0..100))
  (height, width) = (rng.between(30, 40), rng.between(30, 40))
  runs = (rng.between(1, 10), rng.between(1, 10))
  cloth = twill_cloth(height, width, runs, rng.below(20), rng.chance(0.5))

  // One block of it is protected, on a ground that's blank, solid or speckled.
  (rows, columns) = (rng.between(0, 20), rng.between(8, 20))
  (top, left) = (rng.between(0, height - rows), rng.between(0, width - columns))
  protected = Grid.filled_by(height, width, (row, column) => {
    top <= row < top + rows and left <= column < left + columns
  })

  density = [0.0, 1.0, rng.float()][rng.below(3)]
  ground = random_grid(edit rng, height, width, density)
  design = Grid.filled_by(height, width, (row, column) => {
    if protected.rows[row][column] { cloth.rows[row][column] } else { ground.rows[row][column] }
  })

  // Most calls leave the twill nothing to spare.
  spare = List.filled_by(4, _ => if rng.chance(0.1) { rng.between(1, 4) } else { 0 })
  (longest, period) = (max(runs.0, runs.1), runs.0 + runs.1)
  brief = Brief {
    design,
    protected,
    max_float: FloatLimits { warp: longest + spare[0], weft: longest + spare[1] },
    loom: Loom { shafts: period + spare[2], pedals: period + spare[3] },
    wants_strip: rng.chance(0.2),
  }

  changed = design.differences(cloth).marked_count()
  var search = Search.new()
  while search.is_beaten_by(changed) {
    expect not search.is_finished()
    _ = search.run_round(brief)
  }
}

fn longest_float(threads: Grid) -> Int {
  floats.longer_than(1, threads, once).map(float => float.length).max() else 1
}

test "with nothing protected, two shafts and two pedals get a suggestion at once" (seed: u32) {
  var rng = random.new(seed)
  (height, width) = (rng.between(1, 8), rng.between(1, 8))
  brief = unprotected(random_grid(edit rng, height, width, 0.7), 2, 2, rng.between(1, 3))
  var search = Search.new()
  expect search.run_round(brief) is not none
}

test "an unprotected repeat gets a suggestion at once, unless it rules out every cloth" (
  seed: u32,
) {
  var rng = random.new(seed)
  (height, width) = (rng.between(1, 8), rng.between(1, 8))
  brief = Brief {
    ..unprotected(random_grid(edit rng, height, width, 0.7), 2, 2, rng.between(1, 3)),
    repeat: random_repeat(edit rng, height, width),
  }

  var search = Search.new()
  expect (search.run_round(brief) is none) == not obstacle.find_all(brief).is_empty()
}

test "an unprotected selvedge gets a suggestion at once, unless its repeat is hopeless" (
  seed: u32,
  edge: Selvedge,
  repeats: Bool,
) {
  var rng = random.new(seed)
  (height, width) = (rng.between(1, 6), rng.between(1, 18))
  brief = Brief {
    ..unprotected(random_grid(edit rng, height, width, 0.7), 2, 2, rng.between(1, 3)),
    repeat: if repeats { random_repeat(edit rng, height, width) } else { Repeat {} },
    selvedge: edge,
  }

  var search = Search.new()
  expect (search.run_round(brief) is none) == not obstacle.find_all(brief).is_empty()
}
