// Why a selvedge alone is no obstacle: all of the cells that it fixes are those of plain weave.
part of obstacle

spec fn protects_only_plain_weave(brief: Brief) -> Bool {
  every row in 0..brief.design.height() {
    every column in 0..brief.design.width {
      if brief.protected.rows[row][column] {
        brief.design.rows[row][column] == (row % 2 == column % 2)
      }
    }
  }
}

proof fn spares_plain_weave(obstacle: Obstacle, brief: Brief) {
  claim if protects_only_plain_weave(brief) and brief.loom.shafts >= 2 and brief.loom.pedals >= 2 {
    has_hopeless_repeat(brief) or not is_true_of(obstacle, brief)
  }

  if not protects_only_plain_weave(brief) or has_hopeless_repeat(brief) { return }
  if not is_true_of(obstacle, brief) { return }
  Brief { design, protected, max_float, .. } = brief
  Repeat { down, across } = Repeat.or_once(brief.repeat)
  match obstacle {
    :loose_down | :loose_across | :ragged_seams | :protected_in_selvedge(_, _) => {}
    :loose_column(column) => plain_cells_hold(
      columns_of(design)[column],
      columns_of(protected)[column],
      column,
      down,
      max_float.warp,
    )
    :loose_row(row) =>
      plain_cells_hold(design.rows[row], protected.rows[row], row, across, max_float.weft)
    :too_few_shafts(columns) => pigeonhole_in_range(columns, column => column % 2, 0, 2)
    :too_few_pedals(rows) => pigeonhole_in_range(rows, row => row % 2, 0, 2)
    :with_selvedge(inner) => if brief.selvedge is some(edge) {
      spares_plain_weave(inner, brief.pin(edge))
    }
  }
}

// If these cells were loose, so would the whole thread of plain weave be.
proof fn plain_cells_hold(
  drawn: [Bool],
  protected: [Bool],
  thread: Size,
  copies: Copies,
  limit: Length,
) {
  require drawn.size == protected.size, not is_hopeless(copies, drawn.size, limit)
  require every at, cell in drawn {
    if protected[at] { cell == (at % 2 == thread % 2) }
  }

  claim not protects_long_float(repeated(drawn, copies), repeated(protected, copies), limit)

  plain = range_list(0, drawn.size).map(at => at % 2 == thread % 2)
  prove every at in 1..plain.size { plain[at] != plain[at - 1] }
  plain_thread_holds(plain, copies, limit)
  if protects_long_float(repeated(drawn, copies), repeated(protected, copies), limit) {
    stays_loose(
      repeated(drawn, copies),
      repeated(protected, copies),
      repeated(plain, copies),
      limit,
    )
  }
}
