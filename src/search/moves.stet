// The two ways to improve a setup a little: give a row another pedal, or change a knot of the
// tie-up. Giving a thread another shaft is the first of those, with everything transposed.
import ../floats { FloatLimits }
import ../grid { Grid }
import ../repeat { Copies, Repeat }
import ../setup { Setup }

// What the moves try to lower. Breaking the brief is only expensive here, and not forbidden, since
// the way to a good setup often leads through bad ones.
pub data Costs {
  lifting: List<List<Int>>,  // what lifting each cell adds, which is negative where it's wanted
  max_float: FloatLimits,
  repeat: Repeat,
  float_penalty: Int,  // for each cell by which a float is too long
}

pub fn Costs.transposed(self) -> Costs {
  Costs {
    lifting: List.filled_by(@lifting[0].size, column => @lifting.map(cells => cells[column])),
    max_float: FloatLimits { warp: @max_float.weft, weft: @max_float.warp },
    repeat: Repeat { down: @repeat.across, across: @repeat.down },
    float_penalty: @float_penalty,
  }
}

// Gives each row in turn the pedal that costs least.
pub fn choose_pedals(setup: Setup, costs: Costs) -> Setup {
  lifts = setup.tie_up.rows
  Repeat { down, across } = costs.repeat
  threads_on = tally(setup.threading, setup.shafts())
  weft_costs = lifts.map(
    lifted => costs.float_penalty * excess(lifted, setup.threading, across, costs.max_float.weft)
  )

  // For each shaft, where the float above the current row starts, and where the one below it ends.
  var starts = List.filled(setup.shafts(), 0), ends = List.filled(setup.shafts(), 0)
  var order = copy setup.pedal_order

  // Each shaft's first float is noted once the rows have passed it. Its last one stays as it is
  // until they reach it.
  var firsts = List<Run?>.filled(setup.shafts(), none)
  lasts = if down.times > 1 { last_runs(setup) } else { [] }
  for row in 0..order.size {
    var shaft_costs = List.filled(setup.shafts(), 0)
    for column, shaft in setup.threading { shaft_costs[shaft] += costs.lifting[row][column] }

    for shaft in 0..setup.shafts() {
      if row >= 2 and lifts[order[row - 1]][shaft] != lifts[order[row - 2]][shaft] {
        if starts[shaft] == 0 {
          firsts[shaft] = Run { length: row - 1, is_lifted: lifts[order[0]][shaft] }
        }

        starts[shaft] = row - 1
      }

      edit end = ends[shaft]
      end = max(end, row + 1)
      while end < order.size and lifts[order[end]][shaft] == lifts[order[row + 1]][shaft] {
        end += 1
      }

      above = Run { length: row - starts[shaft], is_lifted: lifts[order[starts[shaft]]][shaft] }
      below = Run { length: end - row - 1, is_lifted: lifts[order[end - 1]][shaft] }
      var added = excess_around(above, true, below, costs.max_float.warp)
        - excess_around(above, false, below, costs.max_float.warp)
      if down.times > 1 {
        for is_lifted in [true, false] {
          first = firsts[shaft] else outer_run(above, is_lifted, below)
          last = if end < order.size { lasts[shaft] } else { outer_run(below, is_lifted, above) }
          at_seams = seam_excess(first, last, order.size, down, costs.max_float.warp)
          added += if is_lifted { at_seams } else { -at_seams }
        }
      }

      shaft_costs[shaft] += costs.float_penalty * threads_on[shaft] * added
    }

    pedal_costs = List.filled_by(
      lifts.size,
      pedal => weft_costs[pedal] + total_lifted(lifts[pedal], shaft_costs),
    )
    for pedal, cost in pedal_costs {
      if cost < pedal_costs[order[row]] { order[row] = pedal }
    }
  }

  Setup { ..setup, pedal_order: order }
}

// Ties or unties each pedal and shaft in turn, if that costs less.
pub fn choose_ties(setup: Setup, costs: Costs) -> Setup {
  threads_on = tally(setup.threading, setup.shafts())
  rows_on = tally(setup.pedal_order, setup.pedals())
  var tie_costs = List.filled(setup.pedals(), List.filled(setup.shafts(), 0))
  for row, pedal in setup.pedal_order {
    edit totals = tie_costs[pedal]
    for column, shaft in setup.threading { totals[shaft] += costs.lifting[row][column] }
  }

  FloatLimits { warp: max_warp, weft: max_weft } = costs.max_float
  Repeat { down, across } = costs.repeat
  var by_pedal = copy setup.tie_up.rows, by_shaft = copy setup.tie_up.transposed().rows
  var weft = by_pedal.map(lifted => excess(lifted, setup.threading, across, max_weft))
  var warp = by_shaft.map(lifted => excess(lifted, setup.pedal_order, down, max_warp))
  for pedal in 0..setup.pedals() {
    for shaft in 0..setup.shafts() {
      was_tied = by_pedal[pedal][shaft]
      cost = if was_tied { -tie_costs[pedal][shaft] } else { tie_costs[pedal][shaft] }
      before = rows_on[pedal] * weft[pedal] + threads_on[shaft] * warp[shaft]
      if cost >= costs.float_penalty * before { continue }  // Mending every float wouldn't pay.

      by_pedal[pedal][shaft] = not was_tied
      by_shaft[shaft][pedal] = not was_tied
      new_weft = excess(by_pedal[pedal], setup.threading, across, max_weft)
      new_warp = excess(by_shaft[shaft], setup.pedal_order, down, max_warp)
      after = rows_on[pedal] * new_weft + threads_on[shaft] * new_warp
      if cost < costs.float_penalty * (before - after) {
        weft[pedal] = new_weft
        warp[shaft] = new_warp
      } else {
        by_pedal[pedal][shaft] = was_tied
        by_shaft[shaft][pedal] = was_tied
      }
    }
  }

  tie_up = Grid.filled_by(setup.pedals(), setup.shafts(), (pedal, shaft) => by_pedal[pedal][shaft])
  Setup { ..setup, tie_up }
}

// The number of cells by which all of the cloth's floats are too long, in one copy with its seams.
pub fn total_excess(setup: Setup, limits: FloatLimits, repeat: Repeat) -> Int {
  weft_excess(setup, repeat.across, limits.weft)
    + weft_excess(setup.transposed(), repeat.down, limits.warp)
}

fn weft_excess(setup: Setup, copies: Copies, limit: Int) -> Int {
  by_pedal = setup.tie_up.rows.map(lifted => excess(lifted, setup.threading, copies, limit))
  setup.pedal_order.sum(pedal => by_pedal[pedal])
}

// The same for one thread, whose cells are those of `lifted` in the given order.
fn excess(lifted: [Bool], order: [Size], copies: Copies, limit: Int) -> Int {
  var total = 0, length = 0, previous = false
  for at in order {
    length = if lifted[at] == previous { length + 1 } else { 1 }
    previous = lifted[at]
    total += Int(length > limit)
  }

  if copies.times == 1 { return total }
  last = Run { length, is_lifted: previous }
  total + seam_excess(first_run(lifted, order), last, order.size, copies, limit)
}

data Run { length: Int, is_lifted: Bool }

fn first_run(lifted: [Bool], order: [Size]) -> Run {
  is_lifted = lifted[order[0]]
  Run { length: order.find_where(at => lifted[at] != is_lifted) else order.size, is_lifted }
}

// The float that ends each shaft's threads.
fn last_runs(setup: Setup) -> List<Run> {
  upward = setup.pedal_order.reversed()
  setup.tie_up.transposed().rows.map(lifted => first_run(lifted, upward))
}

// What the seams add to the excess of a thread of `size` cells, which begins and ends with these
// floats. It's one copy's share, so that `times` doesn't make a float dearer than a change.
fn seam_excess(first: Run, last: Run, size: Size, copies: Copies, limit: Int) -> Int {
  if first.length == size {
    return min(over(copies.span(size), limit), size) - over(size, limit)
  }

  if copies.way is :mirror {
    return turn_excess(last, limit) + if copies.times > 2 { turn_excess(first, limit) } else { 0 }
  }

  if first.is_lifted != last.is_lifted { return 0 }
  over(first.length + last.length, limit) - over(first.length, limit) - over(last.length, limit)
}

// Where a mirror turns, a float may take only half of the limit, rounded up.
fn turn_excess(run: Run, limit: Int) -> Int {
  over(run.length, limit - limit / 2) - over(run.length, limit)
}

fn over(length: Int, limit: Int) -> Int { max(length - limit, 0) }

// The float at one end of a thread, given a cell with just the run `outer` between it and that end.
fn outer_run(outer: Run, is_lifted: Bool, inner: Run) -> Run {
  if outer.length > 0 and outer.is_lifted != is_lifted { return outer }
  Run {
    length: outer.length + 1 + if inner.is_lifted == is_lifted { inner.length } else { 0 },
    is_lifted,
  }
}

// The excess of two runs with one cell between them.
fn excess_around(above: Run, is_lifted: Bool, below: Run, limit: Int) -> Int {
  var joined = 1, apart = 0
  for run in [above, below] {
    if run.is_lifted == is_lifted { joined += run.length } else { apart += over(run.length, limit) }
  }

  apart + over(joined, limit)
}

fn total_lifted(lifted: [Bool], costs: [Int]) -> Int {
  var total = 0
  for at, cost in costs { total += Int(lifted[at]) * cost }
  total
}

// How often each number below `count` occurs.
fn tally(numbers: [Size], count: Size) -> List<Int> {
  var totals = List.filled(count, 0)
  for number in numbers { totals[number] += 1 }
  totals
}
