// A rectangle of marked and unmarked cells. In a design, each column is a lengthwise thread, each
// row is a crosswise one, and a cell is marked where the lengthwise thread passes over.

pub type Grid { pub readonly width: Size, pub readonly rows: List<List<Bool>> }
  claim every row in @rows { row.size == @width }

pub fn Grid.height(self) -> Size { @rows.size }

pub inline fn Grid.filled_by(height: Size, width: Size, is_marked: fn(Int, Int) -> Bool) -> Grid {
  rows = List.filled_by(height, row => List.filled_by(width, column => is_marked(row, column)))
  Grid { width, rows }
}

// Each column's cells, from the top.
pub spec fn columns_of(grid: Grid) -> [List<Bool>] {
  claim result.size == grid.width
  claim every column, cells in result {
    cells.size == grid.height() and every row, cell in cells { cell == grid.rows[row][column] }
  }

  range_list(0, grid.width).map(column => grid.rows.map(cells => cells[column]))
}

pub fn Grid.transposed(self) -> Grid {
  claim result.rows == columns_of(self)
  claim result.width == @height() and result.height() == @width
  claim every row in 0..@height() {
    every column in 0..@width { result.rows[column][row] == @rows[row][column] }
  }

  Grid.filled_by(@width, @height(), (column, row) => @rows[row][column])
}

pub fn Grid.has_shape_of(self, other: Grid) -> Bool {
  @width == other.width and @height() == other.height()
}

pub spec fn is_blank(grid: Grid) -> Bool {
  every row in grid.rows {
    every is_marked in row { not is_marked }
  }
}

// Marks the cells where the two grids differ.
pub fn Grid.differences(self, other: Grid) -> Grid {
  require @has_shape_of(other)

  Grid.filled_by(@height(), @width, (row, column) => @rows[row][column] != other.rows[row][column])
}

// Says whether any cell is marked in both grids.
pub fn Grid.overlaps(self, other: Grid) -> Bool {
  require @has_shape_of(other)
  claim result == any row in 0..@height() {
    any column in 0..@width { @rows[row][column] and other.rows[row][column] }
  }

  for row, cells in @rows {
    for column, cell in cells {
      if cell and other.rows[row][column] { return true }
    }
  }

  false
}

pub fn Grid.marked_count(self) -> Int { @rows.sum(row => row.count(cell => cell)) }

// Rows count from 0 here, and from 1 in the message.
pub type PictureError = empty | uneven(row: Size) | bad_cell(row: Size)

pub PictureError is Shown {
  fn text(self) -> Text {
    match self {
      :empty => "needs at least one cell"
      :uneven(row) => "row {row + 1} isn't as long as row 1"
      :bad_cell(row) => "row {row + 1} has a cell that isn't '#' or '.'"
    }
  }
}

// A picture has a text for each row, with '#' for a marked cell and '.' for any other.
pub spec fn depicts(picture: [Text], grid: Grid) -> Bool {
  picture.size == grid.height() and every row, text in picture {
    text.size == grid.width and every column in 0..grid.width {
      text.bytes[column] == if grid.rows[row][column] { '#' } else { '.' }
    }
  }
}

pub spec fn is_picture(rows: [Text]) -> Bool {
  rows.size > 0 and rows[0].size > 0 and every row in rows {
    row.size == rows[0].size and every cell in row.bytes { cell is '#' | '.' }
  }
}

pub fn Grid.parse(picture: [Text]) -> Grid fails PictureError {
  claim succeeds == is_picture(picture)
  claim if succeeds { depicts(picture, result) }

  if picture.is_empty() or picture[0].is_empty() { fail PictureError.empty }
  width = picture[0].size
  if picture.find_where(text => text.bytes.any(cell => cell is not '#' | '.')) is some(row) {
    fail PictureError.bad_cell(row)
  }

  if picture.find_where(text => text.size != width) is some(row) { fail PictureError.uneven(row) }
  Grid.filled_by(picture.size, width, (row, column) => picture[row][column] == '#')
}

pub fn Grid.picture(self) -> List<Text> {
  claim depicts(result, self)

  @rows.map(cells => row_picture(cells))
}

fn row_picture(cells: [Bool]) -> Text {
  claim result.size == cells.size
  claim every at, cell in cells {
    result.bytes[at] == if cell { '#' } else { '.' }
  }

  var text = ""
  for cell in cells {
    text.push(if cell { '#' } else { '.' })
  }

  text
}
