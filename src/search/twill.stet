// Finds the twill that's nearest to a design. Polishing seldom gets from one protected block of a
// twill to the whole cloth, but there are few enough twills to try them all.
import ../brief { Brief }
import ../grid { Grid }
import ../repeat { Repeat }
import ../suggestion { Suggestion, meets }

// Which way a twill's runs move in each next row.
type Slant = left | right

// A twill lifts whole diagonals: of every `period`, the `lifted` that begin at `start`.
data Twill { slant: Slant, period: Int, start: Int, lifted: Int }

// Returns the nearest twill, if that meets the brief. Twills are only tried where there's no seam
// or selvedge to fit them to.
pub fn suggest(brief: Brief) -> Suggestion? {
  claim if result is some(found) { meets(found, brief) }

  Repeat { down, across } = brief.repeat
  if down.times > 1 or across.times > 1 or brief.selvedge is not none { return none }
  Suggestion.vet(brief, try nearest(brief))
}

// Of the twills whose runs are within both float limits and the loom, returns the one that changes
// the fewest cells. It only changes a protected cell if they all do.
fn nearest(brief: Brief) -> Grid? {
  longest_run = min(brief.max_float.warp, brief.max_float.weft)
  var best: Twill? = none, lowest_cost = Int.max_value()
  for slant in Slant.all {
    by_diagonal = lifting_costs(brief, slant)
    for period in 2..=min(brief.loom.shafts, brief.loom.pedals) {
      var by_place = List.filled(period, 0)
      for at, cost in by_diagonal { by_place[at % period] += cost }
      for start in 0..period {
        var cost = 0
        for lifted in 1..period {
          cost += by_place[(start + lifted - 1) % period]
          if cost < lowest_cost and max(lifted, period - lifted) <= longest_run {
            best = Twill { slant, period, start, lifted }
            lowest_cost = cost
          }
        }
      }
    }
  }

  best.map(twill => twill.weave(brief.design))
}

// What lifting each diagonal adds, which is negative where it's wanted. One protected cell
// outweighs all of the others.
fn lifting_costs(brief: Brief, slant: Slant) -> List<Int> {
  Brief { design, protected, .. } = brief
  protected_cost = design.height() * design.width + 1
  var costs = List.filled(design.height() + design.width - 1, 0)
  for row, cells in design.rows {
    for column, cell in cells {
      cost = if protected.rows[row][column] { protected_cost } else { 1 }
      costs[diagonal(slant, design, row, column)] += if cell { -cost } else { cost }
    }
  }

  costs
}

// The number of the diagonal that a cell is on, counting from 0 at the grid's left.
fn diagonal(slant: Slant, design: Grid, row: Int, column: Int) -> Int {
  match slant {
    :left => column + row
    :right => column + design.height() - 1 - row
  }
}

fn Twill.weave(self, design: Grid) -> Grid {
  Grid.filled_by(design.height(), design.width, (row, column) => {
    (diagonal(@slant, design, row, column) - @start).floor_mod(@period) < @lifted
  })
}
