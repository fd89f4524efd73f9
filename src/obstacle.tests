import random
import ./brief { Loom }
import ./floats { FloatLimits }
import ./samples { drawn, fewest_possible, random_grid, tiny_brief, unprotected }

fn reason(brief: Brief, protected: Str) -> Text? {
  find(Brief { ..brief, protected: drawn(protected) }).map(found => "{found}")
}

test "a protected float that's too long is named" {
  brief = unprotected(drawn("#.# ... #.#"), 3, 3, 2)
  expect reason(brief, ".#. .#. .#.") == "the protected cells in column 2 leave a thread loose"
  expect reason(brief, "... ### ...") == "the protected cells in row 2 leave a thread loose"
  expect reason(brief, "### #.# ###") is none
}

test "motifs that need too many shafts or pedals are named" {
  design = drawn("#... .#.. ...#")
  expect reason(unprotected(design, 2, 3, 4), "##.# ##.# ....")
    == "the protected cells need a shaft for each of columns 1, 2, 4"
  expect reason(unprotected(design, 3, 2, 4), "##.. ##.. ##..")
    == "the protected cells need a pedal for each of rows 1, 2, 3"
  expect reason(unprotected(design, 3, 3, 4), "##.# ##.# ##.#") is none
}

test "a brief that some cloth meets is never called impossible" (seed: u32, is_dense: Bool) {
  sparse = tiny_brief(seed)
  everything = Grid.filled_by(sparse.design.height(), sparse.design.width, (_, _) => true)
  dense = Brief { ..sparse, protected: sparse.protected.differences(everything) }
  brief = if is_dense { dense } else { sparse }
  if find(brief) is not none { expect fewest_possible(brief) is none }
}

// Each row as a text, with '?' for a cell that may change.
fn fixed_cells(design: Grid, protected: Grid) -> List<Text> {
  List.filled_by(design.height(), row => {
    cells = List.filled_by(design.width, at => {
      if not protected.rows[row][at] { "?" } else if design.rows[row][at] { "#" } else { "." }
    })

    cells.join("")
  })
}

fn has_long_float(thread: Str, limit: Int) -> Bool {
  thread.contains("#".repeat(limit + 1)) or thread.contains(".".repeat(limit + 1))
}

fn differ(a: Str, b: Str) -> Bool {
  List.filled_by(a.size, at => [a[at], b[at]]).any(pair => pair.has('#') and pair.has('.'))
}

// The claims stop at the Obstacle, so this reads its words as a designer would.
test "a reason's words name threads that clash, and no protected float is missed" {
  var rng = random.new(each(0..300))
  (height, width, density) = (rng.between(1, 14), rng.between(1, 14), rng.float())
  brief = Brief {
    design: random_grid(edit rng, height, width, 0.5),
    protected: random_grid(edit rng, height, width, density),
    max_float: FloatLimits { warp: rng.between(2, 9), weft: rng.between(2, 9) },
    loom: Loom { shafts: rng.between(1, 10), pedals: rng.between(1, 10) },
  }

  rows = fixed_cells(brief.design, brief.protected)
  columns = fixed_cells(brief.design.transposed(), brief.protected.transposed())
  said = find(brief).map(found => "{found}") else ""
  expect said.contains("loose")
    == (columns.any(thread => has_long_float(thread, brief.max_float.warp))
      or rows.any(thread => has_long_float(thread, brief.max_float.weft)))
  if said.is_empty() { return }

  (threads, limit, parts) = if said.contains("column") {
    (columns, brief.max_float.warp, brief.loom.shafts)
  } else {
    (rows, brief.max_float.weft, brief.loom.pedals)
  }

  named = said.replace(",", "").words().filter_map(word => word.to_int()).map(n => threads[n - 1])
  if said.contains("loose") {
    expect named is [thread] and has_long_float(thread, limit)
  } else {
    expect said.contains("shaft") == said.contains("column") and named.size > parts
    expect named.all(a => named.count(b => differ(a, b)) == named.size - 1)
  }
}
