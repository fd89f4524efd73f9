// What it takes for an obstacle to be true. This is written apart from the code that finds them, so
// that one slip can't change both.
part of obstacle

// The rows or columns that the obstacle names really are as its reason says.
pub spec fn is_true_of(obstacle: Obstacle, brief: Brief) -> Bool {
  Brief { design, protected, max_float, loom, repeat, .. } = brief
  Repeat { down, across } = repeat
  match obstacle {
    :loose_down => is_hopeless(down, design.height(), max_float.warp)
    :loose_across => is_hopeless(across, design.width, max_float.weft)
    :ragged_seams => brief.selvedge is not none
      and design.height() % 2 == 1
      and down.way is :straight
      and down.times > 1
    :loose_column(column) => column < design.width
      and protects_long_float(
        repeated(columns_of(design)[column], down),
        repeated(columns_of(protected)[column], down),
        max_float.warp,
      )
    :loose_row(row) => row < design.height()
      and protects_long_float(
        repeated(design.rows[row], across),
        repeated(protected.rows[row], across),
        max_float.weft,
      )
    :too_few_shafts(columns) => columns.size > loom.shafts
      and must_all_differ(columns_of(design), columns_of(protected), columns)
    :too_few_pedals(rows) =>
      rows.size > loom.pedals and must_all_differ(design.rows, protected.rows, rows)
    :protected_in_selvedge(row, column) => selvedge_would_change(brief, row, column)
    :with_selvedge(inner) => brief.selvedge is some(edge) and is_true_of(inner, brief.pin(edge))
  }
}

// The cell is protected, and isn't drawn as the selvedge would have it.
pub spec fn selvedge_would_change(brief: Brief, row: Int, column: Int) -> Bool {
  0 <= row < brief.design.height()
    and 0 <= column < brief.design.width
    and brief.protected.rows[row][column]
    and not selvedge.allows(brief.selvedge, brief.design, row, column)
}

pub spec fn has_hopeless_repeat(brief: Brief) -> Bool {
  is_true_of(:loose_down, brief)
    or is_true_of(:loose_across, brief)
    or is_true_of(:ragged_seams, brief)
}

pub spec fn has_protected_clash(brief: Brief) -> Bool {
  any row in 0..brief.design.height() {
    any column in 0..brief.design.width { selvedge_would_change(brief, row, column) }
  }
}

// The thread has a stretch of more than `limit` protected cells, all on one face.
spec fn protects_long_float(cells: [Bool], protected: [Bool], limit: Int) -> Bool {
  any start in 0..cells.size {
    stays_on_one_face(cells, start, start + limit + 1)
      and every at in start..=start + limit { protected.get(at) == true }
  }
}

// Each two of the chosen threads differ at a place where both are protected.
spec fn must_all_differ(threads: [List<Bool>], protected: [List<Bool>], chosen: [Size]) -> Bool {
  (every thread in chosen { thread < threads.size and thread < protected.size })
    and every i, a in chosen {
      every j, b in chosen {
        i == j or any at in 0..threads[a].size {
          protected[a].get(at) == true
            and protected[b].get(at) == true
            and threads[b].get(at) == not threads[a][at]
        }
      }
    }
}
