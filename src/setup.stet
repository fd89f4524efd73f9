// How a loom is set up, what that weaves, and the smallest setup for a design.
import ./grid { Grid }

// Shafts and pedals count from 0.
pub data Setup {
  threading: List<Size>,    // the shaft of each lengthwise thread
  tie_up: Grid,             // a row for each pedal, which marks the shafts that it lifts
  pedal_order: List<Size>,  // the pedal to press for each row of cloth
}
  where threading.all(shaft => shaft < tie_up.width)
    and pedal_order.all(pedal => pedal < tie_up.height())

pub fn Setup.shafts(self) -> Size { @tie_up.width }

pub fn Setup.pedals(self) -> Size { @tie_up.height() }

// The setup for the transposed cloth, in which shafts and pedals trade places.
pub fn Setup.transposed(self) -> Setup {
  Setup { threading: @pedal_order, tie_up: @tie_up.transposed(), pedal_order: @threading }
}

// A thread passes over just where the row's pedal lifts the thread's shaft.
pub spec fn weaves(setup: Setup, grid: Grid) -> Bool {
  setup.pedal_order.size == grid.height()
    and setup.threading.size == grid.width
    and every row, pedal in setup.pedal_order {
      every column, shaft in setup.threading {
        grid.rows[row][column] == setup.tie_up.rows[pedal][shaft]
      }
    }
}

// The numbers start at `first`, and none is used until the one below it has been.
pub spec fn is_in_order_of_first_use(numbers: [Int], first: Int) -> Bool {
  every at, number in numbers {
    number == first or (number > first and any earlier in 0..at { numbers[earlier] == number - 1 })
  }
}

pub spec fn is_numbered_by_first_use(setup: Setup) -> Bool {
  is_in_order_of_first_use(setup.threading, 0) and is_in_order_of_first_use(setup.pedal_order, 0)
}

pub fn Setup.weave(self) -> Grid {
  claim weaves(self, result)

  Grid.filled_by(
    @pedal_order.size,
    @threading.size,
    (row, column) => @tie_up.rows[@pedal_order[row]][@threading[column]],
  )
}

// Threads that always move together share a shaft, and rows that are alike share a pedal. Both are
// numbered in the order of their first use.
pub fn Setup.derive(design: Grid) -> Setup {
  claim weaves(result, design)
  claim is_numbered_by_first_use(result)
  claim every other: Setup {
    if weaves(other, design) {
      result.shafts() <= other.shafts() and result.pedals() <= other.pedals()
    }
  } by {
    needs_every_group(design.transposed().rows, other.threading, other.shafts())
    needs_every_group(design.rows, other.pedal_order, other.pedals())
  }

  shafts = group_alike(design.transposed().rows)
  pedals = group_alike(design.rows)
  tie_up = Grid.filled_by(
    pedals.firsts.size,
    shafts.firsts.size,
    (pedal, shaft) => design.rows[pedals.firsts[pedal]][shafts.firsts[shaft]],
  )
  Setup { threading: shafts.group_of, tie_up, pedal_order: pedals.group_of }
}

data Groups {
  group_of: List<Size>,  // the group of each line
  firsts: List<Size>,    // the first line of each group
}

fn group_alike(lines: [List<Bool>]) -> Groups {
  claim result.group_of.size == lines.size
  claim every first in result.firsts { first < lines.size }
  claim every at, group in result.group_of {
    group < result.firsts.size and lines[result.firsts[group]] == lines[at]
  }

  claim are_all_different(lines, result.firsts)
  claim is_in_order_of_first_use(result.group_of, 0)

  var group_of = List<Size>(), firsts = List<Size>(), seen = Map<List<Bool>, Size>()
  for at, line in lines {
    invariant group_of.size == at
    invariant every first in firsts { first < at }
    invariant every cells, group in seen { group < firsts.size and lines[firsts[group]] == cells }

    if seen.get(line) is some(group) {
      group_of.push(group)
    } else {
      seen[line] = firsts.size
      group_of.push(firsts.size)
      firsts.push(at)
    }
  }

  Groups { group_of, firsts }
}

spec fn are_all_different(lines: [List<Bool>], chosen: [Size]) -> Bool {
  every a in 0..chosen.size {
    every b in 0..a { lines.get(chosen[a]) != lines.get(chosen[b]) }
  }
}

// If only lines that are alike may share a slot, there's at least one slot for each group.
proof fn needs_every_group(lines: [List<Bool>], slot_of: [Size], slots: Size) {
  require slot_of.size == lines.size, every slot in slot_of { slot < slots }
  require every a in 0..lines.size {
    every b in 0..lines.size {
      if slot_of[a] == slot_of[b] { lines[a] == lines[b] }
    }
  }

  claim group_alike(lines).firsts.size <= slots

  pigeonhole_in_range(group_alike(lines).firsts, first => slot_of[first], 0, slots)
}
