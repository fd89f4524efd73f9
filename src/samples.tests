// Designs and briefs that the tests share.
import ./brief { Brief, Loom, PartCount }
import ./floats { FloatLimits, Length }
import ./grid { Grid }

// Reads rows that are separated by spaces.
pub fn drawn(rows: Str) -> Grid { Grid.parse(rows.words().map(row => copy row)) }

pub fn unprotected(design: Grid, shafts: PartCount, pedals: PartCount, max_float: Length) -> Brief {
  Brief {
    design,
    protected: Grid.filled_by(design.height(), design.width, (_, _) => false),
    max_float: FloatLimits { warp: max_float, weft: max_float },
    loom: Loom { shafts, pedals },
  }
}
