// What a designer asks of a suggestion.
import ./floats { FloatLimits }
import ./grid { Grid }
import ./repeat { Repeat }

// Far more than a loom with pedals has.
pub type PartCount = Int where 1 <= it <= 64

pub data Loom { shafts: PartCount, pedals: PartCount }

pub data Brief {
  design: Grid,
  protected: Grid,  // marks the cells that mustn't change
  max_float: FloatLimits,
  loom: Loom,
  repeat: Repeat? = none,
} where design.width > 0 and design.height() > 0 and protected.has_shape_of(design)
