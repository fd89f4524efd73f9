import random { Rng }
import ../repeat { once }
import ../samples { random_setup }

// The cost of a setup, worked out slowly from its cloth.
fn cost_of(setup: Setup, costs: Costs) -> Int {
  cloth = setup.weave()
  var total = costs.float_penalty * excess_of(cloth, costs.max_float)
  for row, cells in cloth.rows {
    for column, is_lifted in cells {
      if is_lifted { total += costs.lifting[row][column] }
    }
  }

  total
}

fn excess_of(cloth: Grid, limits: FloatLimits) -> Int {
  FloatLimits { warp, weft } = limits
  floats.longer_than(warp, cloth.transposed(), once).sum(float => float.length - warp)
    + floats.longer_than(weft, cloth, once).sum(float => float.length - weft)
}

fn random_case(seed: u32) -> (Setup, Costs) {
  var rng = random.new(seed)
  (height, width) = (rng.between(1, 9), rng.between(1, 9))
  costs = Costs {
    lifting: List.filled_by(height, _ => List.filled_by(width, _ => rng.between(-9, 9))),
    max_float: FloatLimits { warp: rng.between(1, 4), weft: rng.between(1, 4) },
    float_penalty: rng.between(1, 9),
  }

  (random_setup(edit rng, height, width, 3, 4), costs)
}

test "choosing pedals matches trying each one on the whole cloth" (seed: u32) {
  (setup, costs) = random_case(seed)
  var best = copy setup
  for row in 0..setup.pedal_order.size {
    for pedal in 0..setup.pedals() {
      var pedal_order = copy best.pedal_order
      pedal_order[row] = pedal
      tried = Setup { ..best, pedal_order }
      if cost_of(tried, costs) < cost_of(best, costs) { best = tried }
    }
  }

  expect choose_pedals(setup, costs) == best
}

test "choosing ties matches trying each one on the whole cloth" (seed: u32) {
  (setup, costs) = random_case(seed)
  var best = copy setup
  for pedal in 0..setup.pedals() {
    for shaft in 0..setup.shafts() {
      knot = Grid.filled_by(setup.pedals(), setup.shafts(), (p, s) => p == pedal and s == shaft)
      tried = Setup { ..best, tie_up: best.tie_up.differences(knot) }
      if cost_of(tried, costs) < cost_of(best, costs) { best = tried }
    }
  }

  expect choose_ties(setup, costs) == best
}

test "the excess is the cloth's, and transposing changes no cost" (seed: u32) {
  (setup, costs) = random_case(seed)
  expect total_excess(setup, costs.max_float) == excess_of(setup.weave(), costs.max_float)
  expect cost_of(setup.transposed(), costs.transposed()) == cost_of(setup, costs)
}
