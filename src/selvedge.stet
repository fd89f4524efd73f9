// The columns of plain weave at each side of a grid, which give a strip a firm edge.
import ./floats { Length, is_hopeless, loosens_every_thread }
import ./grid { Grid, columns_of }
import ./repeat { Copies, first_copy, next_copies, repeated, source, strip_size }

// How many columns it takes at each side.
pub type Selvedge = Int where 1 <= it <= 8

// Its threads are plain weave, so they change face at every row.
pub const max_float: Length = 1

// This and `allows` follow README.md, which counts rows and columns from 1.
pub spec fn is_in_selvedge(columns: Selvedge, width: Int, column: Int) -> Bool {
  column + 1 <= columns or column + 1 > width - columns
}

// The cell is as any selvedge would have it.
pub spec fn allows(asked: Selvedge?, cloth: Grid, row: Int, column: Int) -> Bool {
  if asked is some(columns) and is_in_selvedge(columns, cloth.width, column) {
    cloth.rows[row][column] == (((row + 1) + (column + 1)) % 2 == 0)
  }
}

pub spec fn has_selvedge(cloth: Grid, asked: Selvedge?) -> Bool {
  every row in 0..cloth.height() {
    every column in 0..cloth.width { allows(asked, cloth, row, column) }
  }
}

// Each thread of any selvedge is plain weave from the strip's first row to its last, seams
// included.
pub spec fn has_firm_edges(cloth: Grid, asked: Selvedge?, down: Copies) -> Bool {
  every column in 0..cloth.width {
    if asked is some(columns) and is_in_selvedge(columns, cloth.width, column) {
      every row, cell in repeated(columns_of(cloth)[column], down) {
        cell == (((row + 1) + (column + 1)) % 2 == 0)
      }
    }
  }
}

// Says whether the cloth has the selvedge, and keeps it when it's repeated.
pub fn is_firm(selvedge: Selvedge, cloth: Grid, down: Copies) -> Bool {
  require cloth.width > 0, cloth.height() > 0
  claim result == has_firm_edges(cloth, selvedge, down)

  if draw_on(selvedge, cloth) != cloth { return false }
  proof holds_unless_broken(cloth, selvedge, down)
  not loosens_every_thread(down, cloth.height(), max_float)
}

// The strip begins with the grid, so firm edges mean that the grid itself has the selvedge.
pub proof fn shows_in_grid(cloth: Grid, asked: Selvedge?, down: Copies) {
  claim if has_firm_edges(cloth, asked, down) { has_selvedge(cloth, asked) }
}

// A cloth's selvedge runs on through the strip, unless no thread could change face at every row.
pub proof fn holds_unless_broken(cloth: Grid, asked: Selvedge?, down: Copies) {
  require has_selvedge(cloth, asked), cloth.width > 0, cloth.height() > 0
  claim has_firm_edges(cloth, asked, down)
    == (asked is none or not is_hopeless(down, cloth.height(), 1))

  rows = cloth.height()
  first_copy(down, rows)
  if is_hopeless(down, rows, 1) {
    next_copies(down, rows, rows)
  } else {
    // Each of the strip's odd rows is an odd row of the grid, and likewise for the even ones.
    prove every at in 0..strip_size(down, rows) { source(down, rows, at) % 2 == at % 2 }
  }
}

// Says whether this column of the grid is in the selvedge.
pub fn covers(selvedge: Selvedge, grid: Grid, column: Int) -> Bool {
  claim result == is_in_selvedge(selvedge, grid.width, column)

  column < selvedge or column >= grid.width - selvedge
}

// Returns the grid with plain weave in the selvedge's columns.
pub fn draw_on(selvedge: Selvedge, grid: Grid) -> Grid {
  claim result.has_shape_of(grid) and has_selvedge(result, selvedge)
  claim (result == grid) == has_selvedge(grid, selvedge)
  claim every row in 0..grid.height() {
    every column in 0..grid.width {
      is_in_selvedge(selvedge, grid.width, column)
        or result.rows[row][column] == grid.rows[row][column]
    }
  }

  Grid.filled_by(grid.height(), grid.width, (row, column) => {
    if covers(selvedge, grid, column) { row % 2 == column % 2 } else { grid.rows[row][column] }
  })
}
