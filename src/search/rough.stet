// Makes the rough setups that the search polishes. Each has all of the loom's shafts and pedals.
import random { Rng }
import ../brief { Brief }
import ../grid { Grid }
import ../setup { Setup }

// Puts similar threads on a shaft, and similar rows on a pedal. A solid block needs more than that
// to hold its floats down, so a block may take turns over several shafts and pedals, as in a twill.
pub fn from_design(brief: Brief, edit rng: Rng) -> Setup {
  (shafts, pedals) = (brief.loom.shafts, brief.loom.pedals)
  longest_float = min(brief.max_float.warp, brief.max_float.weft)
  longest_step = min(longest_float, min(shafts, pedals) - 1)
  period = if rng.chance(0.5) { 1 } else { 1 + rng.between(0, longest_step) }
  threading = cluster(brief.design.transposed().rows, shafts / period, edit rng)
  pedal_order = cluster(brief.design.rows, pedals / period, edit rng)

  // allow(slow-guard): checking each number costs far less than clustering did.
  Setup {
    threading: take_turns(threading, period),
    tie_up: Grid.filled_by(pedals, shafts, (pedal, shaft) => pedal % period == shaft % period),
    pedal_order: take_turns(pedal_order, period),
  }
}

fn take_turns(blocks: [Size], period: Size) -> List<Size> {
  List.filled_by(blocks.size, at => Size(blocks[at] * period + at % period))
}

// Gives each line the nearest of `count` chosen lines. As in k-means++, a line that's far from
// those chosen so far is likelier to be next.
fn cluster(lines: [List<Bool>], count: Size, edit rng: Rng) -> List<Size> {
  var nearest = List<Size>.filled(lines.size, 0)
  var distances = lines.map(line => line.size + 1)
  for group in 0..count {
    chosen = rng.weighted(distances.map(distance => F64(distance * distance))) else break
    for at, line in lines {
      distance = distance_between(line, lines[chosen])
      if distance < distances[at] {
        distances[at] = distance
        nearest[at] = group
      }
    }
  }

  nearest
}

fn distance_between(a: [Bool], b: [Bool]) -> Int {
  require a.size == b.size

  var total = 0
  for at, cell in a { total += Int(cell != b[at]) }
  total
}
