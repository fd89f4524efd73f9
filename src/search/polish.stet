// Improves a rough setup until no move helps. While it still breaks the brief, the price of that
// rises, and the moves go on.
import random { Rng }
import ../brief { Brief, is_pinned }
import ../selvedge
import ../setup { Setup }
import ./moves { Costs }

// Large enough that a float can start out much cheaper than a change. Then the first changes that
// pay are the ones that shorten floats the most.
const change_cost = 16
const price_factor = 3
const max_price_rises = 12
const max_sweeps = 8

pub data Trial {
  setup: Setup,
  faults: Int,  // protected cells that changed, plus the cells by which floats are too long
  changed: Int,
  sweeps: Int,  // the work that it took, in passes over the design
}

// Lower is better.
pub fn Trial.score(self) -> (Int, Int) { (@faults, @changed) }

// It only aims at the design and guards the protected cells, so any selvedge has to be pinned.
pub fn polish(pinned: Brief, take rough: Setup, edit rng: Rng) -> Trial {
  proved require is_pinned(pinned)

  var costs = opening_costs(pinned, edit rng), setup = rough, sweeps = 0, price_rises = 0
  loop {
    sweeps += settle(edit setup, costs)
    changes = pinned.design.differences(setup.weave())
    excess = moves.total_excess(setup, costs.max_float, costs.repeat)
    if excess > 0 { costs.float_penalty *= price_factor }

    var faults = excess
    for row, cells in pinned.protected.rows {
      for column, is_protected in cells {
        if is_protected and changes.rows[row][column] {
          faults += 1
          costs.lifting[row][column] *= price_factor
        }
      }
    }

    if faults == 0 or price_rises == max_price_rises {
      return Trial { setup, faults, changed: changes.marked_count(), sweeps }
    }

    price_rises += 1
  }
}

// Low prices find fewer changes, and high ones keep a rough setup's good structure, so they vary.
fn opening_costs(pinned: Brief, edit rng: Rng) -> Costs {
  proved require is_pinned(pinned)

  protected_cost = change_cost << rng.between(1, 6)

  // A selvedge cell has to outweigh its whole row, or a wide row would take a pedal that spoils it.
  selvedge_cost = 4 * change_cost * pinned.design.width
  lifting = List.filled_by(
    pinned.design.height(),
    row => List.filled_by(pinned.design.width, column => {
      cost = if not pinned.protected.rows[row][column] {
        change_cost
      } else if pinned.selvedge is some(edge) and selvedge.covers(edge, pinned.design, column) {
        selvedge_cost
      } else {
        protected_cost
      }

      if pinned.design.rows[row][column] { -cost } else { cost }
    }),
  )
  Costs {
    lifting,
    max_float: pinned.max_float,
    repeat: pinned.repeat,
    float_penalty: 1 << rng.between(1, 6),
  }
}

// Returns the number of sweeps.
fn settle(edit setup: Setup, costs: Costs) -> Int {
  transposed_costs = costs.transposed()
  for sweep in 1..=max_sweeps {
    tied = moves.choose_ties(setup, costs)
    threaded = moves.choose_pedals(tied.transposed(), transposed_costs).transposed()
    next = moves.choose_pedals(threaded, costs)
    if next == setup { return sweep }
    setup = next
  }

  max_sweeps
}
