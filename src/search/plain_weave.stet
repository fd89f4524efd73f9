// The search's last resort. Plain weave has every selvedge and no floats at all, and fits any loom
// with two shafts and two pedals.
import ../brief { Brief }
import ../floats { is_held_down, plain_thread_holds }
import ../grid { Grid, columns_of, is_blank }
import ../obstacle { has_hopeless_repeat }
import ../repeat { Repeat, repeated }
import ../selvedge { Selvedge, has_selvedge }
import ../setup { Setup, weaves }
import ../suggestion { Suggestion, has_no_loose_thread, meets }

// Such a brief always gets a suggestion.
pub spec fn allows_plain_weave(brief: Brief) -> Bool {
  is_blank(brief.protected)
    and brief.loom.shafts >= 2
    and brief.loom.pedals >= 2
    and not has_hopeless_repeat(brief)
}

// Returns plain weave, if that meets the brief.
pub fn suggest(brief: Brief) -> Suggestion? {
  claim if result is some(found) { meets(found, brief) }
  claim if allows_plain_weave(brief) { result is not none }

  cloth = weave(brief.design)
  proof holds_every_thread(brief, cloth)
  proof selvedge.holds_unless_broken(cloth, brief.selvedge, brief.repeat.down)
  Suggestion.vet(brief, cloth)
}

fn weave(design: Grid) -> Grid {
  claim result.has_shape_of(design)
  claim every asked: Selvedge? { has_selvedge(result, asked) }
  claim every thread in result.rows { is_held_down(thread, 1) }
  claim every thread in columns_of(result) { is_held_down(thread, 1) }
  claim any setup: Setup {
    weaves(setup, result) and setup.shafts() == 2 and setup.pedals() == 2
  }

  alternating = Setup {
    threading: List.filled_by(design.width, column => Size(column % 2)),
    tie_up: Grid.filled_by(2, 2, (pedal, shaft) => pedal == shaft),
    pedal_order: List.filled_by(design.height(), row => Size(row % 2)),
  }

  alternating.weave()
}

proof fn holds_every_thread(brief: Brief, cloth: Grid) {
  require cloth.has_shape_of(brief.design)
  require every thread in cloth.rows { is_held_down(thread, 1) }
  require every thread in columns_of(cloth) { is_held_down(thread, 1) }
  claim has_hopeless_repeat(brief) or has_no_loose_thread(brief, cloth)

  if has_hopeless_repeat(brief) { return }
  Repeat { down, across } = brief.repeat
  prove every thread in columns_of(cloth) {
    is_held_down(repeated(thread, down), brief.max_float.warp)
  } by {
    plain_thread_holds(thread, down, brief.max_float.warp)
  }

  prove every thread in cloth.rows {
    is_held_down(repeated(thread, across), brief.max_float.weft)
  } by {
    // The weft holds for the same reason as the warp.
    plain_thread_holds(thread, across, brief.max_float.weft)
  }
}
