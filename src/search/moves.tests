import random { Rng }
import ../samples { random_repeat, random_setup }

// The cost of a setup, worked out slowly from its cloth.
fn cost_of(setup: Setup, costs: Costs) -> Int {
  cloth = setup.weave()
  var total = costs.float_penalty * excess_of(cloth, costs)
  for row, cells in cloth.rows {
    for column, is_lifted in cells {
      if is_lifted { total += costs.lifting[row][column] }
    }
  }

  total
}

fn excess_of(cloth: Grid, costs: Costs) -> Int {
  threads_excess(cloth.transposed(), costs.repeat.down, costs.max_float.warp)
    + threads_excess(cloth, costs.repeat.across, costs.max_float.weft)
}

// A float is shared by all the copies if its thread never changes face, and by two where a mirror
// turns.
fn threads_excess(threads: Grid, copies: Copies, limit: Int) -> Int {
  floats.longer_than(limit, threads, copies).sum(float => {
    too_many = float.length - limit
    if threads.rows[float.thread].chunks_by(cell => cell).size == 1 {
      min(too_many, threads.width)
    } else if float.is_joined and copies.way is :mirror {
      too_many.ceil_div(2)
    } else {
      too_many
    }
  })
}

fn random_case(seed: u32, repeats: Bool) -> (Setup, Costs) {
  var rng = random.new(seed)
  (height, width) = (rng.between(1, 9), rng.between(1, 9))
  costs = Costs {
    lifting: List.filled_by(height, _ => List.filled_by(width, _ => rng.between(-9, 9))),
    max_float: FloatLimits { warp: rng.between(1, 4), weft: rng.between(1, 4) },
    repeat: if repeats { random_repeat(edit rng, height, width) } else { Repeat {} },
    float_penalty: rng.between(1, 9),
  }

  (random_setup(edit rng, height, width, 3, 4), costs)
}

test "choosing pedals matches trying each one on the whole cloth" (seed: u32, repeats: Bool) {
  (setup, costs) = random_case(seed, repeats)
  var best = copy setup
  for row in 0..setup.pedal_order.size {
    for pedal in 0..setup.pedals() {
      var pedal_order = copy best.pedal_order
      pedal_order[row] = pedal
      tried = Setup { ..best, pedal_order }
      if cost_of(tried, costs) < cost_of(best, costs) { best = tried }
    }
  }

  expect choose_pedals(setup, costs) == best
}

test "choosing ties matches trying each one on the whole cloth" (seed: u32, repeats: Bool) {
  (setup, costs) = random_case(seed, repeats)
  var best = copy setup
  for pedal in 0..setup.pedals() {
    for shaft in 0..setup.shafts() {
      knot = Grid.filled_by(setup.pedals(), setup.shafts(), (p, s) => p == pedal and s == shaft)
      tried = Setup { ..best, tie_up: best.tie_up.differences(knot) }
      if cost_of(tried, costs) < cost_of(best, costs) { best = tried }
    }
  }

  expect choose_ties(setup, costs) == best
}

test "the excess is the cloth's, and transposing changes no cost" (seed: u32, repeats: Bool) {
  (setup, costs) = random_case(seed, repeats)
  expect total_excess(setup, costs.max_float, costs.repeat) == excess_of(setup.weave(), costs)
  expect cost_of(setup.transposed(), costs.transposed()) == cost_of(setup, costs)
}
