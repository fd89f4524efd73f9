import random
import ./brief { Loom }
import ./floats { FloatLimits }
import ./reason { explain }
import ./repeat { Way }
import ./samples {
  drawn, fewest_possible, random_grid, random_repeat, tiny_brief, tiny_edged_brief,
  tiny_repeated_brief, unprotected, whole_strip,
}

fn reason(brief: Brief, protected: Str) -> Text? {
  find_in_protected_cells(Brief { ..brief, protected: drawn(protected) })
    .map(found => explain([found]))
}

test "a protected float that's too long is named" {
  brief = unprotected(drawn("#.# ... #.#"), 3, 3, 2)
  expect reason(brief, ".#. .#. .#.") == "the protected cells in column 2 leave a thread loose"
  expect reason(brief, "... ### ...") == "the protected cells in row 2 leave a thread loose"
  expect reason(brief, "### #.# ###") is none
}

test "motifs that need too many shafts or pedals are named" {
  design = drawn("#... .#.. ...#")
  expect reason(unprotected(design, 2, 3, 4), "##.# ##.# ....")
    == "the protected cells need a shaft for each of columns 1, 2, 4"
  expect reason(unprotected(design, 3, 2, 4), "##.. ##.. ##..")
    == "the protected cells need a pedal for each of rows 1, 2, 3"
  expect reason(unprotected(design, 3, 3, 4), "##.# ##.# ##.#") is none
}

test "a brief that some cloth meets is never called impossible" (
  seed: u32,
  is_dense: Bool,
  repeats: Bool,
) {
  sparse = if repeats { tiny_repeated_brief(seed) } else { tiny_brief(seed) }
  everything = Grid.filled_by(sparse.design.height(), sparse.design.width, (_, _) => true)
  dense = Brief { ..sparse, protected: sparse.protected.differences(everything) }
  brief = if is_dense { dense } else { sparse }
  if not find_all(brief).is_empty() { expect fewest_possible(brief) is none }
}

test "a brief with a selvedge that some cloth meets is never called impossible" (seed: u32) {
  brief = tiny_edged_brief(seed)
  if not find_all(brief).is_empty() { expect fewest_possible(brief) is none }
}

fn edged_reason(brief: Brief, protected: Str) -> Text {
  explain(find_all(Brief { ..brief, protected: drawn(protected), selvedge: 1 }))
}

test "a protected cell that the selvedge would change is named, on either side" {
  brief = unprotected(drawn("#..# #.##"), 4, 4, 4)
  expect edged_reason(brief, "#... ...#") == ""
  expect edged_reason(brief, "#... #...")
    == "the selvedge would change the protected cell in row 2, column 1"
  expect edged_reason(brief, "...# #...")
    == "the selvedge would change the protected cell in row 1, column 4"
}

test "the selvedge is only blamed if the protected cells aren't trouble enough" {
  brief = unprotected(drawn(".###.. ..#..."), 6, 6, 2)
  expect edged_reason(brief, ".##... ......")
    == "the selvedge and any protected cells in row 1 leave a thread loose"
  expect edged_reason(brief, ".###.. ......") == "the protected cells in row 1 leave a thread loose"
  expect edged_reason(brief, "####.. ......")
    == "the protected cells in row 1 leave a thread loose; "
      + "the selvedge would change the protected cell in row 1, column 1"
}

test "a selvedge takes shafts and pedals" {
  design = drawn(".#.. .#.. ....")
  expect edged_reason(unprotected(design, 1, 3, 4), ".... .... ....")
    == "the selvedge and any protected cells need a shaft for each of columns 1, 4"
  expect edged_reason(unprotected(design, 2, 3, 4), ".#.. .#.. ....")
    == "the selvedge and any protected cells need a shaft for each of columns 1, 2, 4"
  expect edged_reason(unprotected(design, 3, 2, 4), ".#.. .... .#..")
    == "the selvedge and any protected cells need a pedal for each of rows 1, 2, 3"
}

// Each row as a text, with '?' for a cell that may change.
fn fixed_cells(design: Grid, protected: Grid) -> List<Text> {
  List.filled_by(design.height(), row => {
    cells = List.filled_by(design.width, at => {
      if not protected.rows[row][at] { "?" } else if design.rows[row][at] { "#" } else { "." }
    })

    cells.join("")
  })
}

fn has_long_float(thread: Str, limit: Int) -> Bool {
  thread.contains("#".repeat(limit + 1)) or thread.contains(".".repeat(limit + 1))
}

fn differ(a: Str, b: Str) -> Bool {
  List.filled_by(a.size, at => [a[at], b[at]]).any(pair => pair.has('#') and pair.has('.'))
}

// The claims stop at the Obstacle, so this reads its words as a designer would.
test "a reason's words name threads that clash, and no protected float is missed" {
  var rng = random.new(each(0..300))
  (height, width, density) = (rng.between(1, 14), rng.between(1, 14), rng.float())
  brief = Brief {
    design: random_grid(edit rng, height, width, 0.5),
    protected: random_grid(edit rng, height, width, density),
    max_float: FloatLimits { warp: rng.between(2, 9), weft: rng.between(2, 9) },
    loom: Loom { shafts: rng.between(1, 10), pedals: rng.between(1, 10) },
  }

  rows = fixed_cells(brief.design, brief.protected)
  columns = fixed_cells(brief.design.transposed(), brief.protected.transposed())
  said = find_in_protected_cells(brief).map(found => explain([found])) else ""
  expect said.contains("loose")
    == (columns.any(thread => has_long_float(thread, brief.max_float.warp))
      or rows.any(thread => has_long_float(thread, brief.max_float.weft)))
  if said.is_empty() { return }

  (threads, limit, parts) = if said.contains("column") {
    (columns, brief.max_float.warp, brief.loom.shafts)
  } else {
    (rows, brief.max_float.weft, brief.loom.pedals)
  }

  named = said.replace(",", "").words().filter_map(word => word.to_int()).map(n => threads[n - 1])
  if said.contains("loose") {
    expect named is [thread] and has_long_float(thread, limit)
  } else {
    expect said.contains("shaft") == said.contains("column") and named.size > parts
    expect named.all(a => named.count(b => differ(a, b)) == named.size - 1)
  }
}

test "a protected float is named just if it's too long in the strip" {
  var rng = random.new(each(0..1000))
  (height, width, density) = (rng.between(1, 6), rng.between(1, 6), rng.float())
  repeat = random_repeat(edit rng, height, width)
  brief = Brief {
    design: random_grid(edit rng, height, width, 0.5),
    protected: random_grid(edit rng, height, width, density),
    max_float: FloatLimits { warp: rng.between(1, 9), weft: rng.between(1, 9) },
    loom: Loom { shafts: 6, pedals: 6 },
    repeat,
  }

  // The strip begins with the grid, so its first loose thread has the same number in both.
  (design, protected) = (whole_strip(brief.design, repeat), whole_strip(brief.protected, repeat))
  column = fixed_cells(design.transposed(), protected.transposed())
    .find_where(thread => has_long_float(thread, brief.max_float.warp))
  row = fixed_cells(design, protected)
    .find_where(thread => has_long_float(thread, brief.max_float.weft))
  expect find_in_protected_cells(brief)
    == (column.map(at => Obstacle.loose_column(at)) else row.map(at => Obstacle.loose_row(at)))
}

test "a selvedge's seams are blamed just if no cloth could keep it" {
  rows = each(1..7)
  brief = Brief {
    ..unprotected(Grid.filled_by(rows, 2, (_, _) => true), 2, 2, 4),
    repeat: Repeat { down: Copies { times: each(1..5), way: each(Way.all) } },
    selvedge: 1,
  }

  expect find_all(brief) == if fewest_possible(brief) is none { [:ragged_seams] } else { [] }
}

test "a repeat is blamed just if no cloth could meet it" {
  (lines, limit) = (each(1..6), each(1..4))
  copies = Copies { times: each(1..5), way: each(Way.all) }
  tall = Brief {
    ..unprotected(Grid.filled_by(lines, 1, (_, _) => true), 2, 2, limit),
    repeat: Repeat { down: copies },
  }

  wide = Brief {
    ..unprotected(tall.design.transposed(), 2, 2, limit),
    repeat: Repeat { across: copies },
  }

  if fewest_possible(tall) is none {
    expect find_all(tall) == [:loose_down] and find_all(wide) == [:loose_across]
  } else {
    expect find_all(tall).is_empty() and find_all(wide).is_empty()
  }
}
