// Why an obstacle that's found is true, why a true one rules out every cloth, and why a selvedge
// alone is none.
part of obstacle

// A run that `is_loose` finds is a protected float of the design.
proof fn protects_run(
  drawn: [Bool],
  protected: [Bool],
  thread: [Cell],
  copies: Copies,
  limit: Length,
) {
  require drawn.size == thread.size, protected.size == thread.size
  require every at, cell in thread { cell == cell_of(protected[at], drawn[at]) }

  spec strip = repeated(thread, copies)

  require any start in 0..strip.size { is_fixed_run(strip, start, start + limit + 1) }

  spec (cells, marks) = (repeated(drawn, copies), repeated(protected, copies))
  claim protects_long_float(cells, marks, limit)
  claim protected.has(true)

  prove every at, cell in strip { cell == cell_of(marks[at], cells[at]) }
  prove every start in 0..strip.size {
    if is_fixed_run(strip, start, start + limit + 1) {
      stays_on_one_face(cells, start, start + limit + 1)
        and every at in start..=start + limit { marks.get(at) == true }
    }
  }
}

// A designer is never told to give up a motif that some setup of the loom could have kept.
proof fn makes_impossible(obstacle: Obstacle, brief: Brief) {
  require is_true_of(obstacle, brief)
  claim is_impossible(brief)

  prove every setup: Setup {
    every cloth: Grid { not solves(brief, setup, cloth) }
  } by {
    rules_out(obstacle, brief, setup, cloth)
  }
}

proof fn rules_out(obstacle: Obstacle, brief: Brief, setup: Setup, cloth: Grid) {
  require is_true_of(obstacle, brief)
  claim not solves(brief, setup, cloth)

  if solves(brief, setup, cloth) {
    Brief { design, protected, max_float, .. } = brief
    Repeat { down, across } = brief.repeat
    selvedge.shows_in_grid(cloth, brief.selvedge, down)
    match obstacle {
      :loose_down => stays_hopeless(columns_of(cloth)[0], down, max_float.warp)
      :loose_across => stays_hopeless(cloth.rows[0], across, max_float.weft)
      :ragged_seams => selvedge.holds_unless_broken(cloth, brief.selvedge, down)
      :loose_column(column) => stays_loose(
        repeated(columns_of(design)[column], down),
        repeated(columns_of(protected)[column], down),
        repeated(columns_of(cloth)[column], down),
        max_float.warp,
      )
      :loose_row(row) => stays_loose(
        repeated(design.rows[row], across),
        repeated(protected.rows[row], across),
        repeated(cloth.rows[row], across),
        max_float.weft,
      )
      :too_few_shafts(columns) =>
        pigeonhole_in_range(columns, column => setup.threading[column], 0, setup.shafts())
      :too_few_pedals(rows) =>
        pigeonhole_in_range(rows, row => setup.pedal_order[row], 0, setup.pedals())
      :protected_in_selvedge(_, _) => {}
      :with_selvedge(inner) => if brief.selvedge is some(edge) {
        rules_out(inner, brief.pin(edge), setup, cloth)
      }
    }
  }
}

proof fn stays_loose(drawn: [Bool], protected: [Bool], woven: [Bool], limit: Length) {
  require protects_long_float(drawn, protected, limit)
  require drawn.size == woven.size, protected.size == woven.size
  require every at in 0..woven.size {
    if protected[at] { woven[at] == drawn[at] }
  }

  claim not is_held_down(woven, limit)

  prove every start in 0..drawn.size {
    if stays_on_one_face(drawn, start, start + limit + 1)
        and (every at in start..=start + limit { protected.get(at) == true }) {
      not is_held_down(woven, limit)
    }
  }
}

spec fn protects_only_plain_weave(brief: Brief) -> Bool {
  every row in 0..brief.design.height() {
    every column in 0..brief.design.width {
      if brief.protected.rows[row][column] {
        brief.design.rows[row][column] == (row % 2 == column % 2)
      }
    }
  }
}

// A selvedge alone is no obstacle, since all of the cells that it fixes are those of plain weave.
proof fn spares_plain_weave(obstacle: Obstacle, brief: Brief) {
  claim if protects_only_plain_weave(brief) and brief.loom.shafts >= 2 and brief.loom.pedals >= 2 {
    has_hopeless_repeat(brief) or not is_true_of(obstacle, brief)
  }

  if not protects_only_plain_weave(brief) or has_hopeless_repeat(brief) { return }
  if not is_true_of(obstacle, brief) { return }
  Brief { design, protected, max_float, .. } = brief
  Repeat { down, across } = brief.repeat
  match obstacle {
    :loose_down | :loose_across | :ragged_seams | :protected_in_selvedge(_, _) => {}
    :loose_column(column) => plain_cells_hold(
      columns_of(design)[column],
      columns_of(protected)[column],
      column,
      down,
      max_float.warp,
    )
    :loose_row(row) =>
      plain_cells_hold(design.rows[row], protected.rows[row], row, across, max_float.weft)
    :too_few_shafts(columns) => pigeonhole_in_range(columns, column => column % 2, 0, 2)
    :too_few_pedals(rows) => pigeonhole_in_range(rows, row => row % 2, 0, 2)
    :with_selvedge(inner) => if brief.selvedge is some(edge) {
      spares_plain_weave(inner, brief.pin(edge))
    }
  }
}

// If these cells were loose, so would the whole thread of plain weave be.
proof fn plain_cells_hold(
  drawn: [Bool],
  protected: [Bool],
  thread: Size,
  copies: Copies,
  limit: Length,
) {
  require drawn.size == protected.size, not is_hopeless(copies, drawn.size, limit)
  require every at, cell in drawn {
    if protected[at] { cell == (at % 2 == thread % 2) }
  }

  claim not protects_long_float(repeated(drawn, copies), repeated(protected, copies), limit)

  plain = range_list(0, drawn.size).map(at => at % 2 == thread % 2)
  prove every at in 1..plain.size { plain[at] != plain[at - 1] }
  plain_thread_holds(plain, copies, limit)
  if protects_long_float(repeated(drawn, copies), repeated(protected, copies), limit) {
    stays_loose(
      repeated(drawn, copies),
      repeated(protected, copies),
      repeated(plain, copies),
      limit,
    )
  }
}
