// How a grid is woven again and again to make a strip. The strip is never built, since it may be
// 10,000 times as long and as wide. A line is a row or a column, and counts from 0.
part proofs/repeat

import ./grid { Grid }

pub type Times = Int where 1 <= it <= 10_000
pub type Way = straight | mirror

// The repeat in one direction.
pub data Copies { times: Times, way: Way }

pub const once = Copies { times: 1, way: :straight }

// `down` repeats the rows, so it lengthens the warp. `across` does so for the columns and the weft.
pub data Repeat { down: Copies = once, across: Copies = once }

// With no repeat, the grid is the whole strip.
pub fn Repeat.or_once(asked: Repeat?) -> Repeat {
  claim if asked is none {
    result.down.times == 1 and result.across.times == 1
  } else {
    result == asked
  }

  asked else Repeat {}
}

// The number of lines in the strip, for a grid of `size` lines. Mirrored copies share the line
// where they turn.
pub spec fn strip_size(copies: Copies, size: Int) -> Int {
  if size > 0 and copies.way is :mirror {
    copies.times * (size - 1) + 1
  } else {
    copies.times * size
  }
}

// The grid's line that's woven as line `at` of the strip.
pub spec fn source(copies: Copies, size: Int, at: Int) -> Int {
  claim if size > 0 { 0 <= result < size }

  if size <= 1 or at < 0 { return 0 }
  if copies.way is :straight { return at % size }
  there_and_back = 2 * (size - 1)
  step = at % there_and_back
  if step < size { step } else { there_and_back - step }
}

// The strip's lines, written out in full.
pub spec fn repeated<T: Exact>(lines: [T], copies: Copies) -> [T] {
  claim result.size == strip_size(copies, lines.size)
  claim every at, line in result { identical(line, lines[source(copies, lines.size, at)]) }

  range_list(0, strip_size(copies, lines.size)).map(at => lines[source(copies, lines.size, at)])
}

pub fn Copies.span(self, size: Size) -> Int {
  claim result == strip_size(self, size)

  if size > 0 and @way is :mirror { @times * (size - 1) + 1 } else { @times * size }
}

pub inline fn Copies.line_at(self, size: Size, at: Size) -> Size {
  claim result == source(self, size, at)

  if at < size { return at }
  if size <= 1 { return 0 }
  if @way is :straight { return at % size }
  step = at % (2 * (size - 1))
  min(step, 2 * (size - 1) - step)
}

// How many of the strip's lines are copies of this one.
pub spec fn times_woven(copies: Copies, size: Int, line: Int) -> Int {
  uses_before(copies, size, line, strip_size(copies, size))
}

pub fn Copies.uses(self, size: Size, line: Size) -> Int {
  require line < size
  claim result == times_woven(self, size, line) by { all_uses(self, size, line) }

  if @way is :straight { return @times }
  turns_at_start = if line == 0 { (@times - 1) / 2 } else { 0 }
  turns_at_end = if line == size - 1 { @times / 2 } else { 0 }
  @times - turns_at_start - turns_at_end
}

// How many of the strip's cells are marked.
pub fn Repeat.marked_count(self, grid: Grid) -> Int {
  claim result == repeated(grid.rows, @down).sum(row => repeated(row, @across).count(cell => cell))

  var total = 0
  for row, cells in grid.rows {
    invariant total == range_list(0, row).sum(
      line => times_woven(@down, grid.height(), line)
        * repeated(grid.rows[line], @across).count(cell => cell)
    )

    total += @down.uses(grid.height(), row) * @across.marked_count(cells)
  }

  proof sum_over_strip(grid.rows, @down, row => repeated(row, @across).count(cell => cell))
  total
}

fn Copies.marked_count(self, cells: [Bool]) -> Int {
  claim result == repeated(cells, self).count(cell => cell)

  var total = 0
  for at, is_marked in cells {
    invariant total == range_list(0, at)
      .sum(line => if cells[line] { times_woven(self, cells.size, line) } else { 0 })

    if is_marked { total += @uses(cells.size, at) }
  }

  proof count_over_strip(cells, self, cell => cell)
  total
}
