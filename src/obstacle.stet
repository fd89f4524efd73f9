// Spots briefs that no cloth can meet, so that the designer learns at once what to give up. It
// doesn't spot them all. reason.stet puts what it finds into words.
part specs/obstacle, proofs/obstacle

import ./brief { Brief }
import ./floats {
  Length, is_held_down, is_hopeless, loosens_every_thread, plain_thread_holds, stays_hopeless,
  stays_on_one_face,
}
import ./grid { Grid, columns_of, is_blank }
import ./repeat { Copies, Repeat, first_copy, repeated }
import ./selvedge { Selvedge }
import ./setup { Setup }
import ./suggestion { is_impossible, solves }

// Rows and columns count from 0 here, and from 1 in a reason.
pub type Obstacle =
  | loose_down
  | loose_across
  | ragged_seams
  | loose_column(Size)
  | loose_row(Size)
  | too_few_shafts(columns: List<Size>)
  | too_few_pedals(rows: List<Size>)
  | protected_in_selvedge(row: Size, column: Size)
  | with_selvedge(Obstacle)  // It only arises once the selvedge's cells count as protected too.

// Returns each way in which the repeat is hopeless, the first trouble with the protected cells, and
// the first of them that the selvedge would change. Failing those, it counts the selvedge in.
pub fn find_all(brief: Brief) -> List<Obstacle> {
  claim every obstacle in result { is_true_of(obstacle, brief) }
  claim result.is_empty() or is_impossible(brief) by {
    if result.first() is some(obstacle) { makes_impossible(obstacle, brief) }
  }

  claim result.has(:loose_down) == is_true_of(:loose_down, brief)
  claim result.has(:loose_across) == is_true_of(:loose_across, brief)
  claim result.has(:ragged_seams) == is_true_of(:ragged_seams, brief)

  // A selvedge alone is only trouble for a loom with a single shaft or pedal.
  claim if is_blank(brief.protected)
      and (brief.selvedge is none or (brief.loom.shafts >= 2 and brief.loom.pedals >= 2)) {
    result.is_empty() == not has_hopeless_repeat(brief)
  } by {
    if result.first() is some(obstacle) { spares_plain_weave(obstacle, brief) }
  }

  claim if has_protected_clash(brief) { result.any(one => one is :protected_in_selvedge(_, _)) }

  var found = find_in_repeat(brief)
  if find_in_protected_cells(brief) is some(obstacle) { found.push(obstacle) }

  edge = brief.selvedge else return found
  if find_in_selvedge(brief, edge) is some(obstacle) { found.push(obstacle) }
  if found.is_empty() and find_in_protected_cells(brief.pin(edge)) is some(obstacle) {
    found.push(:with_selvedge(obstacle))
  }

  found
}

// The three impossible repeats are one trouble, which is a limit that no thread could keep to. They
// differ in whose limit it is: the warp's, the weft's or the selvedge's.
fn find_in_repeat(brief: Brief) -> List<Obstacle> {
  Repeat { down, across } = brief.repeat
  (rows, columns) = (brief.design.height(), brief.design.width)
  var found = List<Obstacle>()
  if loosens_every_thread(down, rows, brief.max_float.warp) { found.push(:loose_down) }
  if loosens_every_thread(across, columns, brief.max_float.weft) { found.push(:loose_across) }
  if brief.selvedge is not none and loosens_every_thread(down, rows, selvedge.max_float) {
    found.push(:ragged_seams)
  }

  found
}

// Returns the first protected cell that the selvedge would change.
fn find_in_selvedge(brief: Brief, edge: Selvedge) -> Obstacle? {
  for row, cells in selvedge.draw_on(edge, brief.design).rows {
    for column, cell in cells {
      if brief.protected.rows[row][column] and cell != brief.design.rows[row][column] {
        return :protected_in_selvedge(row, column)
      }
    }
  }

  none
}

// Returns the first float that they make too long, or else threads that the loom can't keep apart.
fn find_in_protected_cells(brief: Brief) -> Obstacle? {
  claim if result is some(obstacle) { is_true_of(obstacle, brief) }
  claim if is_blank(brief.protected) { result is none }

  Repeat { down, across } = brief.repeat
  rows = threads_of(brief.design, brief.protected)
  columns = threads_of(brief.design.transposed(), brief.protected.transposed())
  if columns.find_where(thread => is_loose(thread, down, brief.max_float.warp)) is some(column) {
    proof protects_run(
      columns_of(brief.design)[column],
      columns_of(brief.protected)[column],
      columns[column],
      down,
      brief.max_float.warp,
    )
    return :loose_column(column)
  }

  if rows.find_where(thread => is_loose(thread, across, brief.max_float.weft)) is some(row) {
    proof protects_run(
      brief.design.rows[row],
      brief.protected.rows[row],
      rows[row],
      across,
      brief.max_float.weft,
    )
    return :loose_row(row)
  }

  if find_clashing(columns, brief.loom.shafts + 1) is some(found) { return :too_few_shafts(found) }
  if find_clashing(rows, brief.loom.pedals + 1) is some(found) { return :too_few_pedals(found) }
  none
}

type Cell = free | over | under

fn threads_of(design: Grid, protected: Grid) -> List<List<Cell>> {
  List.filled_by(design.height(), row => {
    List.filled_by(design.width, at => cell_of(protected.rows[row][at], design.rows[row][at]))
  })
}

table cell_of(is_protected: Bool, is_over: Bool) -> Cell {
  false | _     => :free
  true  | true  => :over
  true  | false => :under
}

// The cells `start..end` are all protected, and on one face.
spec fn is_fixed_run(thread: [Cell], start: Int, end: Int) -> Bool {
  0 <= start < end <= thread.size
    and thread[start] != :free
    and every at in start..end { thread[at] == thread[start] }
}

// Says whether the protected cells alone make a float that's too long in the strip.
fn is_loose(thread: [Cell], copies: Copies, limit: Length) -> Bool {
  require thread.size > 0
  spec strip = repeated(thread, copies)
  claim if result {
    any start in 0..strip.size { is_fixed_run(strip, start, start + limit + 1) }
  }

  // Three copies have a seam of each kind, and only a float that never ends is longer with more.
  span = copies.span(thread.size)
  var start = 0, face = thread[0]
  for at in 0..min(span, 3 * thread.size) {
    invariant 0 <= start <= at and face == strip[start]
    invariant every inside in start..at { strip[inside] == face }

    cell = thread[copies.line_at(thread.size, at)]
    if cell != face { start = at }
    face = cell
    if at - start >= limit and cell != :free { return true }
  }

  prove if start == 0 and face != :free and span > limit { is_fixed_run(strip, 0, limit + 1) } by {
    first_copy(copies, thread.size)
    prove every at, cell in thread { cell == strip[at] and cell == face }
  }

  start == 0 and face != :free and span > limit
}

spec fn all_clash(threads: [List<Cell>], chosen: [Size]) -> Bool {
  (every thread in chosen { thread < threads.size }) and every i in 0..chosen.size {
    every j in 0..chosen.size {
      i == j or are_opposed(threads[chosen[i]], threads[chosen[j]])
    }
  }
}

spec fn are_opposed(a: [Cell], b: [Cell]) -> Bool {
  any at in 0..min(a.size, b.size) { a[at] != :free and b[at] != :free and a[at] != b[at] }
}

// Greedily looks for `count` threads that all clash with each other.
fn find_clashing(threads: [List<Cell>], count: Int) -> List<Size>? {
  claim if result is some(chosen) { chosen.size == count and all_clash(threads, chosen) }

  // A thread with few protected cells clashes with few others, so those go last.
  free_cells = threads.map(thread => thread.count(cell => cell == :free))
  order = List.filled_by(threads.size, at => Size(at)).sorted_by(at => free_cells[at])
  var found = List<Size>()
  for at in order {
    // A thread is only added if it clashes with every one so far.
    invariant all_clash(threads, found)

    if found.all(other => clash(threads[at], threads[other])) { found.push(at) }
    if found.size == count { return found.sorted() }
  }

  none
}

// Says whether two threads have to differ, whatever is done with their free cells.
fn clash(a: [Cell], b: [Cell]) -> Bool {
  claim if result { are_opposed(a, b) }

  for at, cell in a {
    if (cell, b[at]) is (:over, :under) | (:under, :over) { return true }
  }

  false
}
