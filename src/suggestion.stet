// The rules that every suggestion meets. `Suggestion.vet` is the only way to make one, so the
// search may propose anything at all.
import ./brief { Brief }
import ./floats { is_held_down }
import ./grid { Grid, columns_of }
import ./repeat { Repeat, repeated }
import ./selvedge { has_firm_edges }
import ./setup { Setup, is_numbered_by_first_use, weaves }

pub type Suggestion {
  pub readonly grid: Grid,
  pub readonly setup: Setup,
  pub readonly changes: Grid,  // marks the cells that differ from the design
  pub readonly changed: Int,   // how many of those there are
}
  claim weaves(@setup, @grid)
  claim is_numbered_by_first_use(@setup)

// Returns the cloth as a suggestion, with its smallest setup, or none if it breaks the brief.
pub fn Suggestion.vet(brief: Brief, take cloth: Grid) -> Suggestion? {
  require cloth.has_shape_of(brief.design)

  claim (result is not none) == any setup: Setup { solves(brief, setup, cloth) }
  claim if result is some(suggestion) { suggestion.grid == cloth and meets(suggestion, brief) }

  if brief.selvedge is some(edge) and not selvedge.is_firm(edge, cloth, brief.repeat.down) {
    return none
  }

  setup = Setup.derive(cloth)
  if setup.shafts() > brief.loom.shafts or setup.pedals() > brief.loom.pedals { return none }
  if not brief.max_float.allow(cloth, brief.repeat) { return none }

  changes = brief.design.differences(cloth)
  if changes.overlaps(brief.protected) { return none }
  prove keeps_motifs(brief, cloth)
  changed = changes.marked_count()
  prove solves(brief, setup, cloth)  // This is the setup that the first claim says exists.
  Suggestion { grid: cloth, setup, changes, changed }
}

pub spec fn meets(suggestion: Suggestion, brief: Brief) -> Bool {
  solves(brief, suggestion.setup, suggestion.grid) and counts_every_change(brief.design, suggestion)
}

// No setup for this loom weaves a cloth that keeps the motifs, and has any selvedge and no loose
// thread.
pub spec fn is_impossible(brief: Brief) -> Bool {
  every setup: Setup {
    every cloth: Grid { not solves(brief, setup, cloth) }
  }
}

pub spec fn solves(brief: Brief, setup: Setup, cloth: Grid) -> Bool {
  weaves(setup, cloth) and fits_loom(brief, setup) and suits_designer(brief, cloth)
}

// All that a cloth has to meet, whatever setup weaves it.
pub spec fn suits_designer(brief: Brief, cloth: Grid) -> Bool {
  keeps_motifs(brief, cloth)
    and has_firm_edges(cloth, brief.selvedge, brief.repeat.down)
    and has_no_loose_thread(brief, cloth)
}

spec fn fits_loom(brief: Brief, setup: Setup) -> Bool {
  setup.shafts() <= brief.loom.shafts and setup.pedals() <= brief.loom.pedals
}

spec fn keeps_motifs(brief: Brief, cloth: Grid) -> Bool {
  cloth.has_shape_of(brief.design) and every row in 0..cloth.height() {
    every column in 0..cloth.width {
      if brief.protected.rows[row][column] {
        cloth.rows[row][column] == brief.design.rows[row][column]
      }
    }
  }
}

spec fn counts_every_change(design: Grid, suggestion: Suggestion) -> Bool {
  Suggestion { grid, changes, changed, .. } = suggestion
  grid.has_shape_of(design)
    and changes.has_shape_of(design)
    and changed == changes.rows.sum(row => row.count(is_changed => is_changed))
    and every row in 0..design.height() {
      every column in 0..design.width {
        changes.rows[row][column] == (grid.rows[row][column] != design.rows[row][column])
      }
    }
}

// Each of the strip's threads is one of the cloth's, repeated along its length.
pub spec fn has_no_loose_thread(brief: Brief, cloth: Grid) -> Bool {
  Repeat { down, across } = brief.repeat
  (every thread in columns_of(cloth) { is_held_down(repeated(thread, down), brief.max_float.warp) })
    and (every thread in cloth.rows {
      is_held_down(repeated(thread, across), brief.max_float.weft)
    })
}
