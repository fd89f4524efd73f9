// What a designer asks of a suggestion.
import ./floats { FloatLimits }
import ./grid { Grid }
import ./repeat { Repeat }
import ./selvedge { Selvedge, has_selvedge, is_in_selvedge }

// Far more than a loom with pedals has.
pub type PartCount = Int where 1 <= it <= 64

pub data Loom { shafts: PartCount, pedals: PartCount }

pub data Brief {
  design: Grid,
  protected: Grid,  // marks the cells that mustn't change
  max_float: FloatLimits,
  loom: Loom,
  repeat: Repeat = Repeat {},
  wants_strip: Bool = false,  // whether the call gave a repeat, even one of once each way
  selvedge: Selvedge? = none,
} where design.width > 0 and design.height() > 0 and protected.has_shape_of(design)

// The repeat to measure a suggestion's `strip` by, or none if it gets no strip.
pub fn Brief.strip_repeat(self) -> Repeat? {
  if @wants_strip { @repeat } else { none }
}

// Any selvedge is drawn in the design, and its cells are protected.
pub spec fn is_pinned(brief: Brief) -> Bool {
  has_selvedge(brief.design, brief.selvedge) and every row in 0..brief.design.height() {
    every column in 0..brief.design.width {
      if brief.selvedge is some(edge) and is_in_selvedge(edge, brief.design.width, column) {
        brief.protected.rows[row][column]
      }
    }
  }
}

// The same brief with the selvedge drawn in and protected, like one more motif. Unless that alters
// a protected cell, the same cloths meet both briefs, and they rank alike by their changes.
pub fn Brief.pin(self, edge: Selvedge) -> Brief {
  claim result.design == selvedge.draw_on(edge, @design)
  claim every row in 0..@design.height() {
    every column in 0..@design.width {
      result.protected.rows[row][column]
        == (@protected.rows[row][column] or is_in_selvedge(edge, @design.width, column))
    }
  }

  protected = Grid.filled_by(@design.height(), @design.width, (row, column) => {
    @protected.rows[row][column] or selvedge.covers(edge, @design, column)
  })

  Brief { ..self, design: selvedge.draw_on(edge, @design), protected }
}
