// Why the grid's floats, lengthened at the seams, account for just those of the whole strip.
part of floats

spec fn float_start(cells: [Bool], at: Int) -> Int {
  require 0 <= at < cells.size
  claim 0 <= result <= at and every inside in result..=at { cells[inside] == cells[at] }
  claim result == 0 or cells[result - 1] != cells[at]
  decreases at

  if at > 0 and cells[at - 1] == cells[at] { float_start(cells, at - 1) } else { at }
}

spec fn float_end(cells: [Bool], at: Int) -> Int {
  require 0 <= at < cells.size
  claim at < result <= cells.size and every inside in at..result { cells[inside] == cells[at] }
  claim result == cells.size or cells[result] != cells[at]
  decreases cells.size - at

  if at + 1 < cells.size and cells[at + 1] == cells[at] { float_end(cells, at + 1) } else { at + 1 }
}

// The length of the grid's float `start..end` with all that the seams join to it.
spec fn joined_length(cells: [Bool], copies: Copies, start: Int, end: Int) -> Int {
  require 0 <= start < end <= cells.size

  (size, length) = (cells.size, end - start)
  if length == size { return strip_size(copies, size) }
  if copies.times == 1 { return length }
  if copies.way is :mirror {
    return if end == size or (start == 0 and copies.times > 2) { 2 * length - 1 } else { length }
  }

  if cells[0] != cells[size - 1] { return length }
  if start == 0 { return length + size - float_start(cells, size - 1) }
  if end == size { length + float_end(cells, 0) } else { length }
}

// A stretch can't get past a cell on the other face, so two of those fence it in.
proof fn fenced_in(
  cells: [Bool],
  copies: Copies,
  from: Int,
  to: Int,
  at: Int,
  low: Int,
  high: Int,
) {
  spec (size, line) = (cells.size, source(copies, cells.size, at))

  require size > 1, stays_on_one_face(repeated(cells, copies), from, to), from <= at < to
  require 1 - size <= low < line < high <= 2 * size - 2
  require cells[past_seam(copies.way, size, low)] != cells[line]
  require cells[past_seam(copies.way, size, high)] != cells[line]

  claim to - from < high - low

  around(copies, size, at, low, high)
}

proof fn no_copy_is_longer(
  cells: [Bool],
  copies: Copies,
  start: Int,
  end: Int,
  from: Int,
  to: Int,
  at: Int,
) {
  require is_float(cells, start, end), stays_on_one_face(repeated(cells, copies), from, to)
  require from <= at < to, start <= source(copies, cells.size, at) < end
  claim to - from <= joined_length(cells, copies, start, end)

  (size, strip) = (cells.size, repeated(cells, copies))
  first_copy(copies, size)
  if end - start == size { return }
  if copies.times == 1 {
    // The strip is the grid, so the float's own neighbors fence it in.
    prove (start == 0 or strip[start - 1] != strip[at]) and (end == size or strip[end] != strip[at])
  } else if start > 0 and end < size {
    fenced_in(cells, copies, from, to, at, start - 1, end)
  } else if copies.way is :straight {
    if cells[0] != cells[size - 1] {
      fenced_in(cells, copies, from, to, at, start - 1, end)
    } else if start == 0 {
      fenced_in(cells, copies, from, to, at, float_start(cells, size - 1) - 1 - size, end)
    } else {
      fenced_in(cells, copies, from, to, at, start - 1, size + float_end(cells, 0))
    }
  } else if end == size {
    fenced_in(cells, copies, from, to, at, start - 1, 2 * size - 1 - start)
  } else if copies.times > 2 {
    fenced_in(cells, copies, from, to, at, -end, end)
  } else {
    // With two mirrored copies, the grid's first float is at the strip's outer edges.
    next_copies(copies, size, 2 * size - 2 - end)
    prove strip[end] != strip[at] and strip[2 * size - 2 - end] != strip[at]
  }
}

// Where the longest copy begins in the strip.
spec fn longest_start(size: Int, copies: Copies, start: Int, end: Int) -> Int {
  turns_at_start = copies.way is :mirror and copies.times > 2 and start == 0 and end < size
  if turns_at_start { 2 * size - 1 - end } else { start }
}

proof fn some_copy_is_as_long(cells: [Bool], copies: Copies, start: Int, end: Int) {
  require is_float(cells, start, end), is_listed_at(cells, copies, start)

  spec from = longest_start(cells.size, copies, start, end)
  spec to = from + joined_length(cells, copies, start, end)
  claim lies_over(cells, copies, start, from, to)

  size = cells.size
  first_copy(copies, size)
  prove every at in from..to { cells[source(copies, size, at)] == cells[start] }

  next_copies(copies, size, 2 * size - 2)
}

proof fn greatest_length(cells: [Bool], copies: Copies, start: Int, end: Int, length: Int) {
  require is_float(cells, start, end), is_listed_at(cells, copies, start)

  spec joined = joined_length(cells, copies, start, end)
  claim is_greatest_length(cells, copies, start, length) == (length == joined)

  size = strip_size(copies, cells.size)
  some_copy_is_as_long(cells, copies, start, end)
  prove every from in 0..size {
    every to in from + 1..=size {
      if lies_over(cells, copies, start, from, to) { to - from <= joined }
    }
  } by {
    if lies_over(cells, copies, start, from, to) {
      prove every at in from..to {
        source(copies, cells.size, at) != start or to - from <= joined
      } by {
        if source(copies, cells.size, at) == start {
          no_copy_is_longer(cells, copies, start, end, from, to, at)
        }
      }
    }
  }
}

// Where the float that has this cell is listed.
spec fn place_of(cells: [Bool], copies: Copies, line: Int) -> Int {
  require 0 <= line < cells.size

  start = float_start(cells, line)
  if is_listed_at(cells, copies, start) { start } else { float_start(cells, cells.size - 1) }
}

// No stretch of the strip goes untold: a float on its face is listed, and is at least as long.
pub proof fn is_told(
  thread: Size,
  cells: List<Bool>,
  copies: Copies,
  limit: Int,
  from: Int,
  to: Int,
) {
  require cells.size <= 1 << 48
  require stays_on_one_face(repeated(cells, copies), from, to), to - from > limit
  claim any float: Float {
    float.thread == thread
      and is_too_long(float, cells, copies, limit)
      and float.length >= to - from
      and cells[float.start] == repeated(cells, copies)[from]
  }

  line = source(copies, cells.size, from)
  no_copy_is_longer(cells, copies, float_start(cells, line), float_end(cells, line), from, to, from)
  start = place_of(cells, copies, line)
  end = float_end(cells, start)
  prove is_float(cells, start, end)
    and is_listed_at(cells, copies, start)
    and cells[start] == cells[line]
  length = joined_length(cells, copies, start, end)
  prove length >= to - from
  greatest_length(cells, copies, start, end, length)
  float = Float { thread, start, length, is_joined: not is_float(cells, start, start + length) }
  prove is_too_long(float, cells, copies, limit)
}

proof fn alternates(cells: [Bool], at: Int) {
  require is_held_down(cells, 1), 0 <= at < cells.size
  claim (cells[at] == cells[0]) == (at % 2 == 0)
  decreases at

  if at > 0 {
    alternates(cells, at - 1)
    prove not stays_on_one_face(cells, at - 1, at + 1)
  }
}

pub proof fn stays_hopeless(cells: [Bool], copies: Copies, limit: Length) {
  require is_hopeless(copies, cells.size, limit)
  claim not is_held_down(repeated(cells, copies), limit)

  (size, strip) = (cells.size, repeated(cells, copies))
  if size > 1 and is_held_down(strip, 1) { alternates(strip, size) }
}

// A thread of plain weave meets any limit, in any repeat that isn't hopeless.
pub proof fn plain_thread_holds(cells: [Bool], copies: Copies, limit: Length) {
  require is_held_down(cells, 1), not is_hopeless(copies, cells.size, limit)
  claim is_held_down(repeated(cells, copies), limit)

  (size, strip) = (cells.size, repeated(cells, copies))
  prove every from in 0..strip.size {
    every to in from + 1..=strip.size {
      if stays_on_one_face(strip, from, to) { to - from <= limit }
    }
  } by {
    if stays_on_one_face(strip, from, to) {
      line = source(copies, size, from)
      alternates(cells, line)
      alternates(cells, size - 1)
      if line > 0 { alternates(cells, line - 1) }
      if line + 1 < size { alternates(cells, line + 1) }
      if size > 1 {
        alternates(cells, 1)
        alternates(cells, size - 2)
      }

      no_copy_is_longer(cells, copies, line, line + 1, from, to, from)
    }
  }
}

proof fn has_one_place(cells: [Bool], copies: Copies, from: Int, to: Int, at: Int) {
  require stays_on_one_face(repeated(cells, copies), from, to), from <= at < to
  claim place_of(cells, copies, source(copies, cells.size, at))
    == place_of(cells, copies, source(copies, cells.size, from))
  decreases at - from

  if at > from {
    has_one_place(cells, copies, from, to, at - 1)
    next_line(copies, cells.size, at - 1)
  }
}

// No proof calls this, but it backs the "once" of rule 6 in NOTES.md. A reply's claims only say
// that no place is listed twice. This adds that a float of the strip lies over at most one of them.
pub proof fn is_told_once(cells: [Bool], copies: Copies, from: Int, to: Int, a: Int, b: Int) {
  require is_listed_at(cells, copies, a), lies_over(cells, copies, a, from, to)
  require is_listed_at(cells, copies, b), lies_over(cells, copies, b, from, to)
  claim a == b

  prove every at in from..to {
    place_of(cells, copies, source(copies, cells.size, at))
      == place_of(cells, copies, source(copies, cells.size, from))
  } by {
    has_one_place(cells, copies, from, to, at)
  }
}

// No proof calls this either. It backs rule 6 for a call with no repeat: with one copy, the strip
// is the grid, and the floats that are listed are the grid's own, with no `seam`.
pub proof fn without_repeat(float: Float, cells: [Bool], limit: Int) {
  claim repeated(cells, once) == cells
  claim is_too_long(float, cells, once, limit)
    == (is_float(cells, float.start, float.start + float.length)
      and float.length > limit
      and not float.is_joined)

  if is_listed_at(cells, once, float.start) {
    greatest_length(cells, once, float.start, float_end(cells, float.start), float.length)
  }
}
