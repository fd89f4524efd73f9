// Words the `reason` of a fit that's impossible.
import ./obstacle { Obstacle }

pub fn explain(obstacles: [Obstacle]) -> Text {
  obstacles.map(obstacle => describe(obstacle, "the protected cells")).join("; ")
}

// `cells` is what to call the cells that can't change.
fn describe(obstacle: Obstacle, cells: Str) -> Text {
  match obstacle {
    :loose_down => `the repeat "down" leaves a thread loose in any cloth with this many rows`
    :loose_across => `the repeat "across" leaves a thread loose in any cloth with this many columns`
    :ragged_seams =>
      `the repeat "down" breaks the selvedge at every seam, which an even number of rows would cure`
    :loose_column(column) => "{cells} in column {column + 1} leave a thread loose"
    :loose_row(row) => "{cells} in row {row + 1} leave a thread loose"
    :too_few_shafts(columns) => "{cells} need a shaft for each of columns {listed(columns)}"
    :too_few_pedals(rows) => "{cells} need a pedal for each of rows {listed(rows)}"
    :protected_in_selvedge(row, column) =>
      "the selvedge would change the protected cell in row {row + 1}, column {column + 1}"
    :with_selvedge(inner) => describe(inner, "the selvedge and any protected cells")
  }
}

fn listed(positions: [Size]) -> Text { positions.map(at => "{at + 1}").join(", ") }
