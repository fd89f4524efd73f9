// Designs and briefs that the tests share.
import random { Rng }
import ./brief { Brief, Loom, PartCount }
import ./floats { FloatLimits, Length }
import ./grid { Grid }
import ./repeat { Copies, Repeat }
import ./setup { Setup }

// Reads rows that are separated by spaces.
pub fn drawn(rows: Str) -> Grid { Grid.parse(rows.words().map(row => copy row)) }

pub fn unprotected(design: Grid, shafts: PartCount, pedals: PartCount, max_float: Length) -> Brief {
  Brief {
    design,
    protected: Grid.filled_by(design.height(), design.width, (_, _) => false),
    max_float: FloatLimits { warp: max_float, weft: max_float },
    loom: Loom { shafts, pedals },
  }
}

pub fn random_grid(edit rng: Rng, height: Size, width: Size, density: F64) -> Grid {
  cells = List.filled_by(height * width, _ => rng.chance(density))
  Grid.filled_by(height, width, (row, column) => cells[row * width + column])
}

pub fn random_setup(edit rng: Rng, height: Size, width: Size, shafts: Size, pedals: Size) -> Setup {
  Setup {
    threading: List.filled_by(width, _ => Size(rng.below(shafts))),
    tie_up: random_grid(edit rng, pedals, shafts, 0.5),
    pedal_order: List.filled_by(height, _ => Size(rng.below(pedals))),
  }
}

// A run of '#' and a run of '.', repeated along the first row from `start` cells in. Each next row
// is the one above it, moved a column to the left or to the right.
pub fn twill_cloth(height: Size, width: Size, runs: (Int, Int), start: Int, is_left: Bool) -> Grid {
  var pattern = List.filled(runs.0, true) + List.filled(runs.1, false)
  var rows = List<List<Bool>>()
  for _ in 0..height {
    rows.push(List.filled_by(width, column => pattern[(start + column) % pattern.size]))
    cut = if is_left { 1 } else { pattern.size - 1 }
    pattern = pattern[cut..] + pattern[..cut]
  }

  Grid.filled_by(height, width, (row, column) => rows[row][column])
}

// It only mirrors a grid that has lines to turn on.
pub fn random_repeat(edit rng: Rng, height: Size, width: Size) -> Repeat {
  Repeat { down: random_copies(edit rng, height), across: random_copies(edit rng, width) }
}

fn random_copies(edit rng: Rng, size: Size) -> Copies {
  Copies {
    times: rng.between(1, 6),
    way: if size > 1 and rng.chance(0.5) { :mirror } else { :straight },
  }
}

// The grid's line for each of the strip's, found by laying the copies end to end.
pub fn laid_out(size: Size, copies: Copies) -> List<Int> {
  forward = List.filled_by(size, line => line)
  var lines = copy forward
  for nth in 2..=copies.times {
    match copies.way {
      :straight => lines.extend(forward)
      :mirror => lines.extend((if nth % 2 == 0 { forward.reversed() } else { forward })[1..])
    }
  }

  lines
}

pub fn whole_strip(grid: Grid, repeat: Repeat) -> Grid {
  (rows, columns) = (laid_out(grid.height(), repeat.down), laid_out(grid.width, repeat.across))
  Grid.filled_by(rows.size, columns.size, (row, column) => grid.rows[rows[row]][columns[column]])
}

// A brief of at most 12 cells.
pub fn tiny_brief(seed: Int) -> Brief {
  var rng = random.new(seed)
  (height, width) = [(3, 4), (4, 3), (3, 3), (2, 5), (6, 1)][rng.below(5)]
  Brief {
    design: random_grid(edit rng, height, width, 0.5),
    protected: random_grid(edit rng, height, width, 0.3),
    max_float: FloatLimits { warp: rng.between(1, 4), weft: rng.between(1, 4) },
    loom: Loom { shafts: rng.between(1, 3), pedals: rng.between(1, 3) },
  }
}

pub fn tiny_repeated_brief(seed: Int) -> Brief {
  var rng = random.new(seed + 1)
  brief = tiny_brief(seed)
  Brief { ..brief, repeat: random_repeat(edit rng, brief.design.height(), brief.design.width) }
}

// A brief of at most 12 cells, with a selvedge. Most leave it some columns to fit around.
pub fn tiny_edged_brief(seed: Int) -> Brief {
  var rng = random.new(seed)
  (height, width) = [(3, 4), (4, 3), (2, 5), (2, 6), (1, 9), (4, 2)][rng.below(6)]
  Brief {
    design: random_grid(edit rng, height, width, 0.5),
    protected: random_grid(edit rng, height, width, 0.15),
    max_float: FloatLimits { warp: rng.between(1, 4), weft: rng.between(1, 4) },
    loom: Loom { shafts: rng.between(1, 4), pedals: rng.between(1, 4) },
    repeat: if rng.chance(0.5) { random_repeat(edit rng, height, width) } else { Repeat {} },
    selvedge: if rng.chance(0.7) { 1 } else { 2 },
  }
}

// Tries every cloth of a tiny brief. It's written from the spec, and shares no rule with the code.
pub fn fewest_possible(brief: Brief) -> Int? {
  (height, width) = (brief.design.height(), brief.design.width)
  (design, protected) = (as_bits(brief.design), as_bits(brief.protected))
  Repeat { down, across } = brief.repeat
  (row_order, column_order) = (laid_out(height, down), laid_out(width, across))
  var fewest: Int? = none
  for changes in 0..1 << (height * width) {
    changed = changes.to_radix(2, 1).count("1")
    if (changes & protected) != 0 or (fewest is some(best) and best <= changed) { continue }
    cloth = design ^ changes
    rows = List.filled_by(height, y => List.filled_by(width, x => (cloth >> (y * width + x)) & 1))
    columns = List.filled_by(width, x => rows.map(row => row[x]))
    if has_plain_edges(columns, row_order, brief.selvedge else 0)
        and can_weave(columns, row_order, brief.loom.shafts, brief.max_float.warp)
        and can_weave(rows, column_order, brief.loom.pedals, brief.max_float.weft) {
      fewest = changed
    }
  }

  fewest
}

fn has_plain_edges(columns: [List<Int>], row_order: [Int], count: Int) -> Bool {
  numbers = List.filled_by(columns.size, at => at + 1)
  (numbers.first_items(count) + numbers.last_items(count)).all(
    x => is_plain(row_order.map(row => columns[x - 1][row]), x)
  )
}

fn is_plain(cells: [Int], column: Int) -> Bool {
  cells == List.filled_by(cells.size, at => if (at + 1 + column) % 2 == 0 { 1 } else { 0 })
}

fn as_bits(grid: Grid) -> Int {
  var bits = 0
  for at, cell in grid.rows.flatten() { bits |= Int(cell) << at }
  bits
}

fn can_weave(threads: [List<Int>], order: [Int], kinds: Int, max_float: Int) -> Bool {
  Set.of(threads).size <= kinds and threads.all(thread => {
    faces = order.map(line => "{thread[line]}").join("")
    not faces.contains("0".repeat(max_float + 1)) and not faces.contains("1".repeat(max_float + 1))
  })
}
