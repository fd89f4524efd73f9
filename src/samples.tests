// Designs and briefs that the tests share.
import random { Rng }
import ./brief { Brief, Loom, PartCount }
import ./floats { FloatLimits, Length }
import ./grid { Grid }
import ./setup { Setup }

// Reads rows that are separated by spaces.
pub fn drawn(rows: Str) -> Grid { Grid.parse(rows.words().map(row => copy row)) }

pub fn unprotected(design: Grid, shafts: PartCount, pedals: PartCount, max_float: Length) -> Brief {
  Brief {
    design,
    protected: Grid.filled_by(design.height(), design.width, (_, _) => false),
    max_float: FloatLimits { warp: max_float, weft: max_float },
    loom: Loom { shafts, pedals },
  }
}

pub fn random_grid(edit rng: Rng, height: Size, width: Size, density: F64) -> Grid {
  cells = List.filled_by(height * width, _ => rng.chance(density))
  Grid.filled_by(height, width, (row, column) => cells[row * width + column])
}

pub fn random_setup(edit rng: Rng, height: Size, width: Size, shafts: Size, pedals: Size) -> Setup {
  Setup {
    threading: List.filled_by(width, _ => Size(rng.below(shafts))),
    tie_up: random_grid(edit rng, pedals, shafts, 0.5),
    pedal_order: List.filled_by(height, _ => Size(rng.below(pedals))),
  }
}
