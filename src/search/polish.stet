// Improves a rough setup until no move helps. While it still breaks the brief, the price of that
// rises, and the moves go on.
import random { Rng }
import ../brief { Brief }
import ../repeat { Repeat }
import ../selvedge
import ../setup { Setup }
import ./moves { Costs }

// Large enough that a float can start out much cheaper than a change. Then the first changes that
// pay are the ones that shorten floats the most.
const change_cost = 16
const price_factor = 3
const max_price_rises = 12
const max_sweeps = 8

pub data Trial {
  setup: Setup,
  faults: Int,  // protected cells that changed, plus the cells by which floats are too long
  changed: Int,
  sweeps: Int,  // the work that it took, in passes over the design
}

// Lower is better.
pub fn Trial.score(self) -> (Int, Int) { (@faults, @changed) }

pub fn polish(brief: Brief, take rough: Setup, edit rng: Rng) -> Trial {
  var costs = opening_costs(brief, edit rng), setup = rough, sweeps = 0, price_rises = 0
  loop {
    sweeps += settle(edit setup, costs)
    changes = brief.design.differences(setup.weave())
    excess = moves.total_excess(setup, costs.max_float, costs.repeat)
    if excess > 0 { costs.float_penalty *= price_factor }

    var faults = excess
    for row, cells in brief.protected.rows {
      for column, is_protected in cells {
        if is_protected and changes.rows[row][column] {
          faults += 1
          costs.lifting[row][column] *= price_factor
        }
      }
    }

    if faults == 0 or price_rises == max_price_rises {
      return Trial { setup, faults, changed: changes.marked_count(), sweeps }
    }

    price_rises += 1
  }
}

// Low prices find fewer changes, and high ones keep a rough setup's good structure, so they vary.
fn opening_costs(brief: Brief, edit rng: Rng) -> Costs {
  protected_cost = change_cost << rng.between(1, 6)

  // A selvedge cell has to outweigh its whole row, or a wide row would take a pedal that spoils it.
  selvedge_cost = 4 * change_cost * brief.design.width
  lifting = List.filled_by(
    brief.design.height(),
    row => List.filled_by(brief.design.width, column => {
      cost = if not brief.protected.rows[row][column] {
        change_cost
      } else if brief.selvedge is some(edge) and selvedge.covers(edge, brief.design, column) {
        selvedge_cost
      } else {
        protected_cost
      }

      if brief.design.rows[row][column] { -cost } else { cost }
    }),
  )
  Costs {
    lifting,
    max_float: brief.max_float,
    repeat: Repeat.or_once(brief.repeat),
    float_penalty: 1 << rng.between(1, 6),
  }
}

// Returns the number of sweeps.
fn settle(edit setup: Setup, costs: Costs) -> Int {
  transposed_costs = costs.transposed()
  for sweep in 1..=max_sweeps {
    tied = moves.choose_ties(setup, costs)
    threaded = moves.choose_pedals(tied.transposed(), transposed_costs).transposed()
    next = moves.choose_pedals(threaded, costs)
    if next == setup { return sweep }
    setup = next
  }

  max_sweeps
}
