// Spots briefs that no cloth can meet, so that the designer learns at once what to give up. It
// doesn't spot them all.
import ./brief { Brief }
import ./grid { Grid }

// Rows and columns count from 0 here, and from 1 in the message.
pub type Obstacle =
  | loose_column(Size)
  | loose_row(Size)
  | too_few_shafts(columns: List<Size>)
  | too_few_pedals(rows: List<Size>)

pub Obstacle is Shown {
  fn text(self) -> Text {
    match self {
      :loose_column(column) => "the protected cells in column {column + 1} leave a thread loose"
      :loose_row(row) => "the protected cells in row {row + 1} leave a thread loose"
      :too_few_shafts(columns) =>
        "the protected cells need a shaft for each of columns {listed(columns)}"
      :too_few_pedals(rows) => "the protected cells need a pedal for each of rows {listed(rows)}"
    }
  }
}

fn listed(positions: [Size]) -> Text { positions.map(at => "{at + 1}").join(", ") }

pub fn find(brief: Brief) -> Obstacle? {
  rows = threads_of(brief.design, brief.protected)
  columns = threads_of(brief.design.transposed(), brief.protected.transposed())
  if columns.find_where(thread => is_loose(thread, brief.max_float.warp)) is some(column) {
    return :loose_column(column)
  }

  if rows.find_where(thread => is_loose(thread, brief.max_float.weft)) is some(row) {
    return :loose_row(row)
  }

  if find_clashing(columns, brief.loom.shafts + 1) is some(found) { return :too_few_shafts(found) }
  if find_clashing(rows, brief.loom.pedals + 1) is some(found) { return :too_few_pedals(found) }
  none
}

type Cell = free | over | under

fn threads_of(design: Grid, protected: Grid) -> List<List<Cell>> {
  List.filled_by(design.height(), row => {
    List.filled_by(design.width, at => cell_of(protected.rows[row][at], design.rows[row][at]))
  })
}

table cell_of(is_protected: Bool, is_over: Bool) -> Cell {
  false | _     => :free
  true  | true  => :over
  true  | false => :under
}

fn is_loose(thread: [Cell], limit: Int) -> Bool {
  thread.chunks_by(cell => cell).any(run => run.size > limit and run[0] != :free)
}

// Greedily looks for `count` threads that all clash with each other.
fn find_clashing(threads: [List<Cell>], count: Int) -> List<Size>? {
  // A thread with few protected cells clashes with few others, so those go last.
  free_cells = threads.map(thread => thread.count(cell => cell == :free))
  order = List.filled_by(threads.size, at => Size(at)).sorted_by(at => free_cells[at])
  var found = List<Size>()
  for at in order {
    if found.all(other => clash(threads[at], threads[other])) { found.push(at) }
    if found.size == count { return found.sorted() }
  }

  none
}

// Says whether two threads have to differ, whatever is done with their free cells.
fn clash(a: [Cell], b: [Cell]) -> Bool {
  for at, cell in a {
    if (cell, b[at]) is (:over, :under) | (:under, :over) { return true }
  }

  false
}
