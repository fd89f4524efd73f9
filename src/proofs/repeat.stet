// Why counting each of the grid's lines as often as it's woven gives the strip's totals.
part of repeat

// How many of the strip's first `end` lines are copies of this one.
spec fn uses_before(copies: Copies, size: Int, line: Int, end: Int) -> Int {
  if end <= 0 { return 0 }
  uses_before(copies, size, line, end - 1) + Int(source(copies, size, end - 1) == line)
}

// How many of the numbers below `end` leave this remainder.
spec fn with_remainder(end: Int, divisor: Int, remainder: Int) -> Int {
  require divisor > 0

  end / divisor + Int(end % divisor > remainder)
}

proof fn straight_uses(copies: Copies, size: Int, line: Int, end: Int) {
  require copies.way is :straight or size == 1, 0 <= line < size, end >= 0
  claim uses_before(copies, size, line, end) == with_remainder(end, size, line)
  decreases end

  if end > 0 { straight_uses(copies, size, line, end - 1) }
}

// An inner line is passed on the way there, and again on the way back.
proof fn mirror_uses(copies: Copies, size: Int, line: Int, end: Int) {
  require copies.way is :mirror, size > 1, 0 <= line < size, end >= 0

  spec period = 2 * (size - 1)
  claim uses_before(copies, size, line, end)
    == with_remainder(end, period, line)
      + if 0 < line < size - 1 { with_remainder(end, period, period - line) } else { 0 }

  decreases end

  if end > 0 { mirror_uses(copies, size, line, end - 1) }
}

proof fn all_uses(copies: Copies, size: Int, line: Int) {
  require 0 <= line < size

  spec times = copies.times
  claim times_woven(copies, size, line)
    == if copies.way is :straight {
      times
    } else {
      times
        - (if line == 0 { (times - 1) / 2 } else { 0 })
        - (if line == size - 1 { times / 2 } else { 0 })
    }

  end = strip_size(copies, size)
  if copies.way is :straight {
    straight_uses(copies, size, line, end)
  } else if size > 1 {
    mirror_uses(copies, size, line, end)
  }
}

proof fn sum_of_first<T: Exact>(lines: [T], copies: Copies, f: fn(T) -> Int, end: Int) {
  require 0 <= end <= strip_size(copies, lines.size)

  spec size = lines.size
  claim repeated(lines, copies)[..end].sum(f)
    == range_list(0, size).sum(line => uses_before(copies, size, line, end) * f(lines[line]))

  decreases end

  if end > 0 {
    sum_of_first(lines, copies, f, end - 1)
    sum_differs_at(
      range_list(0, size),
      source(copies, size, end - 1),
      line => uses_before(copies, size, line, end) * f(lines[line]),
      line => uses_before(copies, size, line, end - 1) * f(lines[line]),
    )
  } else {
    sum_bounds(
      range_list(0, size),
      line => uses_before(copies, size, line, end) * f(lines[line]),
      0,
      0,
    )
  }
}

pub proof fn sum_over_strip<T: Exact>(lines: [T], copies: Copies, f: fn(T) -> Int) {
  claim repeated(lines, copies).sum(f)
    == range_list(0, lines.size).sum(line => times_woven(copies, lines.size, line) * f(lines[line]))

  sum_of_first(lines, copies, f, strip_size(copies, lines.size))
}

pub proof fn count_over_strip<T: Exact>(lines: [T], copies: Copies, f: fn(T) -> Bool) {
  claim repeated(lines, copies).count(f)
    == range_list(0, lines.size)
      .sum(line => if f(lines[line]) { times_woven(copies, lines.size, line) } else { 0 })

  sum_over_strip(lines, copies, line => Int(f(line)))
}

// The strip begins with the grid itself.
pub proof fn first_copy(copies: Copies, size: Int) {
  require size > 0
  claim every at in 0..size { source(copies, size, at) == at }
  claim size <= strip_size(copies, size)
  claim if copies.times == 1 { strip_size(copies, size) == size }
  claim if copies.way is :straight and copies.times > 1 { strip_size(copies, size) >= 2 * size }
  claim if copies.way is :mirror and copies.times == 2 { strip_size(copies, size) == 2 * size - 1 }
  claim if copies.way is :mirror and copies.times > 2 { strip_size(copies, size) >= 3 * size - 2 }
}

proof fn nearby_remainder(at: Int, steps: Int, divisor: Int) {
  require at >= 0, at + steps >= 0, divisor > 0

  spec moved = at % divisor + steps

  require -divisor <= moved < 2 * divisor

  claim (at + steps) % divisor
    == if moved < 0 { moved + divisor } else if moved < divisor { moved } else { moved - divisor }
}

// The grid's line that's reached by counting to `line`, which may be up to a copy past either end.
pub spec fn past_seam(way: Way, size: Int, line: Int) -> Int {
  if 0 <= line < size { return line }
  match way {
    :straight => if line < 0 { line + size } else { line - size }
    :mirror => if line < 0 { -line } else { 2 * (size - 1) - line }
  }
}

// Where in the strip that count ends, if it starts from `at`. A mirrored copy counts backward.
pub spec fn counted_from(copies: Copies, size: Int, at: Int, line: Int) -> Int {
  opaque
  steps = line - source(copies, size, at)
  if copies.way is :mirror and size > 1 and at % (2 * (size - 1)) >= size {
    at - steps
  } else {
    at + steps
  }
}

// Counting down to `low` and up to `high` leads to two places on either side of `at`.
pub proof fn around(copies: Copies, size: Int, at: Int, low: Int, high: Int) {
  require size > 1, 0 <= at < strip_size(copies, size)
  require 1 - size <= low < source(copies, size, at) < high <= 2 * size - 2

  spec (a, b) = (counted_from(copies, size, at, low), counted_from(copies, size, at, high))
  claim min(a, b) < at < max(a, b) and max(a, b) - min(a, b) == high - low
  claim if a >= 0 { source(copies, size, a) == past_seam(copies.way, size, low) }
  claim if b >= 0 { source(copies, size, b) == past_seam(copies.way, size, high) }

  // Both places are within one period of `at`.
  period = if copies.way is :straight { size } else { 2 * (size - 1) }
  if a >= 0 { nearby_remainder(at, a - at, period) }
  if b >= 0 { nearby_remainder(at, b - at, period) }
}

// The second copy follows the first, and so does a mirror's third.
pub proof fn next_copies(copies: Copies, size: Int, at: Int) {
  require size > 0, at >= size - 1
  claim if copies.way is :straight and size <= at < 2 * size {
    source(copies, size, at) == at - size
  }

  claim if copies.way is :mirror and at <= 3 * (size - 1) {
    source(copies, size, at) == (at - 2 * (size - 1)).abs()
  }
}

pub proof fn next_line(copies: Copies, size: Int, at: Int) {
  require size > 0, at >= 0

  spec (line, next) = (source(copies, size, at), source(copies, size, at + 1))
  claim (next - line).abs() <= 1 or (copies.way is :straight and line == size - 1 and next == 0)
}
