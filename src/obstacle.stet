// Spots briefs that no cloth can meet, so that the designer learns at once what to give up. It
// doesn't spot them all.
part proofs/obstacle

import ./brief { Brief }
import ./floats {
  Length, is_held_down, is_hopeless, plain_thread_holds, stays_hopeless, stays_on_one_face,
}
import ./grid { Grid, columns_of, is_blank }
import ./repeat { Copies, Repeat, first_copy, repeated }
import ./selvedge { Selvedge }
import ./setup { Setup }
import ./suggestion { is_impossible, solves }

// Rows and columns count from 0 here, and from 1 in the message.
pub type Obstacle =
  | loose_down
  | loose_across
  | ragged_seams
  | loose_column(Size)
  | loose_row(Size)
  | too_few_shafts(columns: List<Size>)
  | too_few_pedals(rows: List<Size>)
  | protected_in_selvedge(row: Size, column: Size)
  | with_selvedge(Obstacle)  // It only arises once the selvedge's cells count as protected too.

pub Obstacle is Shown {
  fn text(self) -> Text { describe(self, "the protected cells") }
}

fn describe(obstacle: Obstacle, cells: Str) -> Text {
  match obstacle {
    :loose_down => `the repeat "down" leaves a thread loose in any cloth with this many rows`
    :loose_across => `the repeat "across" leaves a thread loose in any cloth with this many columns`
    :ragged_seams =>
      `the repeat "down" breaks the selvedge at every seam, which an even number of rows would cure`
    :loose_column(column) => "{cells} in column {column + 1} leave a thread loose"
    :loose_row(row) => "{cells} in row {row + 1} leave a thread loose"
    :too_few_shafts(columns) => "{cells} need a shaft for each of columns {listed(columns)}"
    :too_few_pedals(rows) => "{cells} need a pedal for each of rows {listed(rows)}"
    :protected_in_selvedge(row, column) =>
      "the selvedge would change the protected cell in row {row + 1}, column {column + 1}"
    :with_selvedge(inner) => describe(inner, "the selvedge and any protected cells")
  }
}

pub fn explain(obstacles: [Obstacle]) -> Text { obstacles.map(obstacle => "{obstacle}").join("; ") }

fn listed(positions: [Size]) -> Text { positions.map(at => "{at + 1}").join(", ") }

// The rows or columns that the obstacle names really are as its message says.
pub spec fn is_true_of(obstacle: Obstacle, brief: Brief) -> Bool {
  Brief { design, protected, max_float, loom, repeat, .. } = brief
  Repeat { down, across } = Repeat.or_once(repeat)
  match obstacle {
    :loose_down => is_hopeless(down, design.height(), max_float.warp)
    :loose_across => is_hopeless(across, design.width, max_float.weft)
    :ragged_seams => brief.selvedge is not none
      and design.height() % 2 == 1
      and down.way is :straight
      and down.times > 1
    :loose_column(column) => column < design.width
      and protects_long_float(
        repeated(columns_of(design)[column], down),
        repeated(columns_of(protected)[column], down),
        max_float.warp,
      )
    :loose_row(row) => row < design.height()
      and protects_long_float(
        repeated(design.rows[row], across),
        repeated(protected.rows[row], across),
        max_float.weft,
      )
    :too_few_shafts(columns) => columns.size > loom.shafts
      and must_all_differ(columns_of(design), columns_of(protected), columns)
    :too_few_pedals(rows) =>
      rows.size > loom.pedals and must_all_differ(design.rows, protected.rows, rows)
    :protected_in_selvedge(row, column) => selvedge_would_change(brief, row, column)
    :with_selvedge(inner) => brief.selvedge is some(edge) and is_true_of(inner, brief.pin(edge))
  }
}

// The cell is protected, and isn't drawn as the selvedge would have it.
pub spec fn selvedge_would_change(brief: Brief, row: Int, column: Int) -> Bool {
  0 <= row < brief.design.height()
    and 0 <= column < brief.design.width
    and brief.protected.rows[row][column]
    and not selvedge.allows(brief.selvedge, brief.design, row, column)
}

pub spec fn has_hopeless_repeat(brief: Brief) -> Bool {
  is_true_of(:loose_down, brief)
    or is_true_of(:loose_across, brief)
    or is_true_of(:ragged_seams, brief)
}

pub spec fn has_protected_clash(brief: Brief) -> Bool {
  any row in 0..brief.design.height() {
    any column in 0..brief.design.width { selvedge_would_change(brief, row, column) }
  }
}

// The thread has a stretch of more than `limit` protected cells, all on one face.
spec fn protects_long_float(cells: [Bool], protected: [Bool], limit: Int) -> Bool {
  any start in 0..cells.size {
    stays_on_one_face(cells, start, start + limit + 1)
      and every at in start..=start + limit { protected.get(at) == true }
  }
}

// Each two of the chosen threads differ at a place where both are protected.
spec fn must_all_differ(threads: [List<Bool>], protected: [List<Bool>], chosen: [Size]) -> Bool {
  (every thread in chosen { thread < threads.size and thread < protected.size })
    and every i, a in chosen {
      every j, b in chosen {
        i == j or any at in 0..threads[a].size {
          protected[a].get(at) == true
            and protected[b].get(at) == true
            and threads[b].get(at) == not threads[a][at]
        }
      }
    }
}

// Returns each way in which the repeat is hopeless, the first trouble with the protected cells, and
// the first of them that the selvedge would change. Failing those, it counts the selvedge in.
pub fn find_all(brief: Brief) -> List<Obstacle> {
  claim every obstacle in result { is_true_of(obstacle, brief) }
  claim result.is_empty() or is_impossible(brief) by {
    if result.first() is some(obstacle) { makes_impossible(obstacle, brief) }
  }

  claim result.has(:loose_down) == is_true_of(:loose_down, brief)
  claim result.has(:loose_across) == is_true_of(:loose_across, brief)
  claim result.has(:ragged_seams) == is_true_of(:ragged_seams, brief)

  // A selvedge alone is only trouble for a loom with a single shaft or pedal.
  claim if is_blank(brief.protected)
      and (brief.selvedge is none or (brief.loom.shafts >= 2 and brief.loom.pedals >= 2)) {
    result.is_empty() == not has_hopeless_repeat(brief)
  } by {
    if result.first() is some(obstacle) { spares_plain_weave(obstacle, brief) }
  }

  claim if has_protected_clash(brief) { result.any(one => one is :protected_in_selvedge(_, _)) }

  Repeat { down, across } = Repeat.or_once(brief.repeat)
  var found = List<Obstacle>()
  if loosens_every_thread(down, brief.design.height(), brief.max_float.warp) {
    found.push(:loose_down)
  }

  if loosens_every_thread(across, brief.design.width, brief.max_float.weft) {
    found.push(:loose_across)
  }

  if brief.has_ragged_seams() { found.push(:ragged_seams) }
  if find(brief) is some(obstacle) { found.push(obstacle) }

  edge = brief.selvedge else return found
  if find_in_selvedge(brief, edge) is some(obstacle) { found.push(obstacle) }
  if found.is_empty() and find(brief.pin(edge)) is some(obstacle) {
    found.push(:with_selvedge(obstacle))
  }

  found
}

fn find_in_selvedge(brief: Brief, edge: Selvedge) -> Obstacle? {
  for row, cells in selvedge.draw_on(edge, brief.design).rows {
    for column, cell in cells {
      if brief.protected.rows[row][column] and cell != brief.design.rows[row][column] {
        return :protected_in_selvedge(row, column)
      }
    }
  }

  none
}

fn loosens_every_thread(copies: Copies, lines: Size, limit: Length) -> Bool {
  if copies.way is :mirror or copies.times == 1 { return false }
  if lines == 1 { copies.times > limit } else { lines % 2 == 1 and limit == 1 }
}

fn find(brief: Brief) -> Obstacle? {
  claim if result is some(obstacle) { is_true_of(obstacle, brief) }
  claim if is_blank(brief.protected) { result is none }

  Repeat { down, across } = Repeat.or_once(brief.repeat)
  rows = threads_of(brief.design, brief.protected)
  columns = threads_of(brief.design.transposed(), brief.protected.transposed())
  if columns.find_where(thread => is_loose(thread, down, brief.max_float.warp)) is some(column) {
    proof protects_run(
      columns_of(brief.design)[column],
      columns_of(brief.protected)[column],
      columns[column],
      down,
      brief.max_float.warp,
    )
    return :loose_column(column)
  }

  if rows.find_where(thread => is_loose(thread, across, brief.max_float.weft)) is some(row) {
    proof protects_run(
      brief.design.rows[row],
      brief.protected.rows[row],
      rows[row],
      across,
      brief.max_float.weft,
    )
    return :loose_row(row)
  }

  if find_clashing(columns, brief.loom.shafts + 1) is some(found) { return :too_few_shafts(found) }
  if find_clashing(rows, brief.loom.pedals + 1) is some(found) { return :too_few_pedals(found) }
  none
}

type Cell = free | over | under

fn threads_of(design: Grid, protected: Grid) -> List<List<Cell>> {
  List.filled_by(design.height(), row => {
    List.filled_by(design.width, at => cell_of(protected.rows[row][at], design.rows[row][at]))
  })
}

table cell_of(is_protected: Bool, is_over: Bool) -> Cell {
  false | _     => :free
  true  | true  => :over
  true  | false => :under
}

// The cells `start..end` are all protected, and on one face.
spec fn is_fixed_run(thread: [Cell], start: Int, end: Int) -> Bool {
  0 <= start < end <= thread.size
    and thread[start] != :free
    and every at in start..end { thread[at] == thread[start] }
}

// Says whether the protected cells alone make a float that's too long in the strip.
fn is_loose(thread: [Cell], copies: Copies, limit: Length) -> Bool {
  require thread.size > 0
  spec strip = repeated(thread, copies)
  claim if result {
    any start in 0..strip.size { is_fixed_run(strip, start, start + limit + 1) }
  }

  // Three copies have a seam of each kind, and only a float that never ends is longer with more.
  span = copies.span(thread.size)
  var start = 0, face = thread[0]
  for at in 0..min(span, 3 * thread.size) {
    invariant 0 <= start <= at and face == strip[start]
    invariant every inside in start..at { strip[inside] == face }

    cell = thread[copies.line_at(thread.size, at)]
    if cell != face { start = at }
    face = cell
    if at - start >= limit and cell != :free { return true }
  }

  prove if start == 0 and face != :free and span > limit { is_fixed_run(strip, 0, limit + 1) } by {
    first_copy(copies, thread.size)
    prove every at, cell in thread { cell == strip[at] and cell == face }
  }

  start == 0 and face != :free and span > limit
}

proof fn protects_run(
  drawn: [Bool],
  protected: [Bool],
  thread: [Cell],
  copies: Copies,
  limit: Length,
) {
  require drawn.size == thread.size, protected.size == thread.size
  require every at, cell in thread { cell == cell_of(protected[at], drawn[at]) }

  spec strip = repeated(thread, copies)

  require any start in 0..strip.size { is_fixed_run(strip, start, start + limit + 1) }

  spec (cells, marks) = (repeated(drawn, copies), repeated(protected, copies))
  claim protects_long_float(cells, marks, limit)
  claim protected.has(true)

  prove every at, cell in strip { cell == cell_of(marks[at], cells[at]) }
  prove every start in 0..strip.size {
    if is_fixed_run(strip, start, start + limit + 1) {
      stays_on_one_face(cells, start, start + limit + 1)
        and every at in start..=start + limit { marks.get(at) == true }
    }
  }
}

spec fn all_clash(threads: [List<Cell>], chosen: [Size]) -> Bool {
  (every thread in chosen { thread < threads.size }) and every i in 0..chosen.size {
    every j in 0..chosen.size {
      i == j or are_opposed(threads[chosen[i]], threads[chosen[j]])
    }
  }
}

spec fn are_opposed(a: [Cell], b: [Cell]) -> Bool {
  any at in 0..min(a.size, b.size) { a[at] != :free and b[at] != :free and a[at] != b[at] }
}

// Greedily looks for `count` threads that all clash with each other.
fn find_clashing(threads: [List<Cell>], count: Int) -> List<Size>? {
  claim if result is some(chosen) { chosen.size == count and all_clash(threads, chosen) }

  // A thread with few protected cells clashes with few others, so those go last.
  free_cells = threads.map(thread => thread.count(cell => cell == :free))
  order = List.filled_by(threads.size, at => Size(at)).sorted_by(at => free_cells[at])
  var found = List<Size>()
  for at in order {
    // A thread is only added if it clashes with every one so far.
    invariant all_clash(threads, found)

    if found.all(other => clash(threads[at], threads[other])) { found.push(at) }
    if found.size == count { return found.sorted() }
  }

  none
}

// Says whether two threads have to differ, whatever is done with their free cells.
fn clash(a: [Cell], b: [Cell]) -> Bool {
  claim if result { are_opposed(a, b) }

  for at, cell in a {
    if (cell, b[at]) is (:over, :under) | (:under, :over) { return true }
  }

  false
}

// A designer is never told to give up a motif that some setup of the loom could have kept.
proof fn makes_impossible(obstacle: Obstacle, brief: Brief) {
  require is_true_of(obstacle, brief)
  claim is_impossible(brief)

  prove every setup: Setup {
    every cloth: Grid { not solves(brief, setup, cloth) }
  } by {
    rules_out(obstacle, brief, setup, cloth)
  }
}

proof fn rules_out(obstacle: Obstacle, brief: Brief, setup: Setup, cloth: Grid) {
  require is_true_of(obstacle, brief)
  claim not solves(brief, setup, cloth)

  if solves(brief, setup, cloth) {
    Brief { design, protected, max_float, .. } = brief
    Repeat { down, across } = Repeat.or_once(brief.repeat)
    match obstacle {
      :loose_down => stays_hopeless(columns_of(cloth)[0], down, max_float.warp)
      :loose_across => stays_hopeless(cloth.rows[0], across, max_float.weft)
      :ragged_seams => selvedge.holds_unless_broken(cloth, brief.selvedge, down)
      :loose_column(column) => stays_loose(
        repeated(columns_of(design)[column], down),
        repeated(columns_of(protected)[column], down),
        repeated(columns_of(cloth)[column], down),
        max_float.warp,
      )
      :loose_row(row) => stays_loose(
        repeated(design.rows[row], across),
        repeated(protected.rows[row], across),
        repeated(cloth.rows[row], across),
        max_float.weft,
      )
      :too_few_shafts(columns) =>
        pigeonhole_in_range(columns, column => setup.threading[column], 0, setup.shafts())
      :too_few_pedals(rows) =>
        pigeonhole_in_range(rows, row => setup.pedal_order[row], 0, setup.pedals())
      :protected_in_selvedge(_, _) => {}
      :with_selvedge(inner) => if brief.selvedge is some(edge) {
        rules_out(inner, brief.pin(edge), setup, cloth)
      }
    }
  }
}

proof fn stays_loose(drawn: [Bool], protected: [Bool], woven: [Bool], limit: Length) {
  require protects_long_float(drawn, protected, limit)
  require drawn.size == woven.size, protected.size == woven.size
  require every at in 0..woven.size {
    if protected[at] { woven[at] == drawn[at] }
  }

  claim not is_held_down(woven, limit)

  prove every start in 0..drawn.size {
    if stays_on_one_face(drawn, start, start + limit + 1)
        and (every at in start..=start + limit { protected.get(at) == true }) {
      not is_held_down(woven, limit)
    }
  }
}
