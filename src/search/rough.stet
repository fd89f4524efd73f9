// Makes the rough setups that the search polishes. Each has all of the loom's shafts and pedals.
import random { Rng }
import ../brief { Brief }
import ../grid { Grid }
import ../setup { Setup }

// Puts similar threads on a shaft, and similar rows on a pedal. A solid block needs more than that
// to hold its floats down, so a block may take turns over several shafts and pedals, as in a twill.
pub fn from_design(brief: Brief, edit rng: Rng) -> Setup {
  (shafts, pedals) = (brief.loom.shafts, brief.loom.pedals)
  longest_float = min(brief.max_float.warp, brief.max_float.weft)
  longest_step = min(longest_float, min(shafts, pedals) - 1)
  period = match rng.below(4) {
    0 => 1 + longest_step
    1 => 1 + rng.between(0, longest_step)
    else => 1
  }

  threading = cluster(brief.design.transposed().rows, shafts / period, edit rng)
  pedal_order = cluster(brief.design.rows, pedals / period, edit rng)

  // Each block's twill shows the face that most of the block has. The two faces slant opposite
  // ways, as in damask, so that floats don't join where blocks meet.
  var votes = List.filled(pedals, List.filled(shafts, 0))
  for row, cells in brief.design.rows {
    for column, cell in cells {
      votes[pedal_order[row]][threading[column]] += if cell { 1 } else { -1 }
    }
  }

  tie_up = Grid.filled_by(pedals, shafts, (pedal, shaft) => {
    is_over = votes[pedal / period][shaft / period] > 0
    step = if is_over { pedal % period } else { period - 1 - pedal % period }
    holds_down = period > 1 and shaft % period == step
    is_over != holds_down
  })

  // allow(slow-guard): checking each number costs far less than clustering did.
  Setup {
    threading: take_turns(threading, period),
    tie_up,
    pedal_order: take_turns(pedal_order, period),
  }
}

fn take_turns(blocks: [Size], period: Size) -> List<Size> {
  List.filled_by(blocks.size, at => Size(blocks[at] * period + at % period))
}

// Gives each line the nearest of `count` chosen lines. As in k-means++, a line that's far from
// those chosen so far is likelier to be next. Half the time it's the very farthest, which does
// better on a speckled design.
fn cluster(lines: [List<Bool>], count: Size, edit rng: Rng) -> List<Size> {
  takes_farthest = rng.chance(0.5)
  var nearest = List<Size>.filled(lines.size, 0)
  var distances = lines.map(line => line.size + 1)
  for group in 0..count {
    next = if takes_farthest {
      distances.find_max_by(distance => distance)
    } else {
      favor_large(distances, edit rng)
    }

    chosen = next else break
    for at, line in lines {
      distance = distance_between(line, lines[chosen])
      if distance < distances[at] {
        distances[at] = distance
        nearest[at] = group
      }
    }
  }

  nearest
}

// Picks a position, or none if every distance is 0.
fn favor_large(distances: [Int], edit rng: Rng) -> Int? {
  rng.weighted(distances.map(distance => F64(distance * distance)))
}

fn distance_between(a: [Bool], b: [Bool]) -> Int {
  require a.size == b.size

  var total = 0
  for at, cell in a { total += Int(cell != b[at]) }
  total
}

// Makes a change that's too large for polishing to find: it frees a shaft, a pedal or both, and
// spends them where the cloth differs from the design.
pub fn from_setup(design: Grid, setup: Setup, edit rng: Rng) -> Setup {
  match rng.below(3) {
    0 => reuse_pedal(design, setup, edit rng)
    1 => reuse_shaft(design, setup, edit rng)
    else => {
      halfway = reuse_pedal(design, setup, edit rng)
      reuse_shaft(design, halfway, edit rng)
    }
  }
}

fn reuse_shaft(design: Grid, setup: Setup, edit rng: Rng) -> Setup {
  reuse_pedal(design.transposed(), setup.transposed(), edit rng).transposed()
}

// Hands one pedal's rows to the pedal that's most like it. Then it ties that pedal for an altered
// row, and gives it the rows that it now weaves better.
fn reuse_pedal(design: Grid, setup: Setup, edit rng: Rng) -> Setup {
  lifts = setup.tie_up.rows
  (freed, heir) = pedal_to_free(setup, edit rng)
  cloth = setup.weave()
  errors =
    List.filled_by(design.height(), row => distance_between(design.rows[row], cloth.rows[row]))
  model = favor_large(errors, edit rng) else rng.below(design.height())
  var votes = List.filled(setup.shafts(), 0)
  for column, cell in design.rows[model] {
    votes[setup.threading[column]] += if cell { 1 } else { -1 }
  }

  woven = setup.threading.map(shaft => votes[shaft] > 0)
  var pedal_order = copy setup.pedal_order
  for row, cells in design.rows {
    if row == model or distance_between(cells, woven) < errors[row] {
      pedal_order[row] = freed
    } else if pedal_order[row] == freed {
      pedal_order[row] = heir
    }
  }

  tie_up = Grid.filled_by(setup.pedals(), setup.shafts(), (pedal, shaft) => {
    if pedal == freed { votes[shaft] > 0 } else { lifts[pedal][shaft] }
  })

  Setup { ..setup, tie_up, pedal_order }
}

// Returns a pedal that probably won't be missed much, and the one that's most like it.
fn pedal_to_free(setup: Setup, edit rng: Rng) -> (Size, Size) {
  lifts = setup.tie_up.rows
  pedals = List.filled_by(lifts.size, pedal => Size(pedal))
  heirs = pedals.map(pedal => {
    others = pedals.filter(other => other != pedal)
    others.min_by(other => distance_between(lifts[other], lifts[pedal])) else pedal
  })

  chances = pedals.map(pedal => {
    rows = setup.pedal_order.count(pressed => pressed == pedal)
    1.0 / F64(1 + rows * distance_between(lifts[pedal], lifts[heirs[pedal]]))
  })

  freed = rng.weighted(chances) else panic("a loom has at least one pedal")
  (freed, heirs[freed])
}
