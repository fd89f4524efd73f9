// A float is a stretch where a thread stays on one face of the cloth. A long one lies loose, and
// snags.
part proofs/floats

import ./grid { Grid, columns_of }
import ./repeat {
  Copies, Repeat, around, first_copy, next_copies, next_line, once, past_seam, repeated, source,
  strip_size,
}

// The most cells that a float may cross.
pub type Length = Int where it >= 1

// The warp is the lengthwise threads, and the weft is the crosswise ones.
pub data FloatLimits { warp: Length, weft: Length }

// A float of the grid, which stands for all of its copies in the strip.
pub data Float {
  thread: Size,
  start: Size,      // where it's listed
  length: Int,      // of its longest copy
  is_joined: Bool,  // whether a seam makes it longer than in the grid alone
}

pub spec fn stays_on_one_face(cells: [Bool], start: Int, end: Int) -> Bool {
  0 <= start < end <= cells.size and every at in start..end { cells[at] == cells[start] }
}

// A whole float: on both sides of it, the thread changes face or ends.
pub spec fn is_float(cells: [Bool], start: Int, end: Int) -> Bool {
  stays_on_one_face(cells, start, end)
    and (start == 0 or cells[start - 1] != cells[start])
    and (end == cells.size or cells[end] != cells[start])
}

// A float is listed at its first cell in the grid. But if it crosses a straight seam, its piece at
// the grid's start isn't listed again.
pub spec fn is_listed_at(cells: [Bool], copies: Copies, start: Int) -> Bool {
  0 <= start < cells.size
    and if start > 0 {
      cells[start - 1] != cells[start]
    } else {
      copies.times == 1
        or copies.way is :mirror
        or cells[cells.size - 1] != cells[0]
        or stays_on_one_face(cells, 0, cells.size)
    }
}

// The strip's cells `start..end` stay on one face, and one of them is a copy of the cell at `line`.
pub spec fn lies_over(cells: [Bool], copies: Copies, line: Int, start: Int, end: Int) -> Bool {
  stays_on_one_face(repeated(cells, copies), start, end)
    and any at in start..end { source(copies, cells.size, at) == line }
}

// Of the strip's floats that lie over a copy of this cell, the longest has this length.
pub spec fn is_greatest_length(cells: [Bool], copies: Copies, line: Int, length: Int) -> Bool {
  opaque
  size = strip_size(copies, cells.size)
  (any start in 0..size { lies_over(cells, copies, line, start, start + length) })
    and every start in 0..size {
      every end in start + 1..=size {
        if lies_over(cells, copies, line, start, end) { end - start <= length }
      }
    }
}

pub spec fn is_too_long(float: Float, cells: [Bool], copies: Copies, limit: Int) -> Bool {
  Float { start, length, is_joined, .. } = float
  is_listed_at(cells, copies, start)
    and is_greatest_length(cells, copies, start, length)
    and length > limit
    and is_joined == not is_float(cells, start, start + length)
}

// They go thread by thread, and along each thread, so none is there twice.
pub spec fn are_in_order(found: [Float]) -> Bool {
  every later in 0..found.size {
    every earlier in 0..later {
      (found[earlier].thread, found[earlier].start) < (found[later].thread, found[later].start)
    }
  }
}

// Returns the floats that are longer than `limit` once each thread is repeated, in order. Each row
// is a thread, so for the warp, pass the design transposed.
pub fn longer_than(limit: Length, threads: Grid, copies: Copies) -> List<Float> {
  claim every float: Float {
    result.has(float)
      == (float.thread < threads.height()
        and is_too_long(float, threads.rows[float.thread], copies, limit))
  }

  claim are_in_order(result)

  var found = List<Float>()
  for thread, cells in threads.rows { found.append(along_thread(limit, thread, cells, copies)) }

  found
}

fn along_thread(limit: Length, thread: Size, cells: [Bool], copies: Copies) -> List<Float> {
  claim every float: Float {
    result.has(float) == (float.thread == thread and is_too_long(float, cells, copies, limit))
  }

  claim are_in_order(result)
  claim every float in result { float.thread == thread }

  var found = List<Float>(), start = 0
  for at, cell in cells {
    invariant 0 <= start <= at and (start == at or at < cells.size)

    // The cells since `start` are all on one face.
    invariant every inside in start..=at { inside == cells.size or cells[inside] == cells[start] }
    invariant start == 0 or start == cells.size or cells[start - 1] != cells[start]
    invariant every float: Float {
      found.has(float)
        == (float.thread == thread
          and float.start < start
          and is_too_long(float, cells, copies, limit))
    }

    end = at + 1
    if end < cells.size and cells[end] == cell { continue }
    prove every length: Int {
      if is_listed_at(cells, copies, start) {
        is_greatest_length(cells, copies, start, length)
          == (length == joined_length(cells, copies, start, end))
      }
    } by {
      if is_listed_at(cells, copies, start) { greatest_length(cells, copies, start, end, length) }
    }

    if listed_length(cells, copies, start, end) is some(length) and length > limit {
      found.push(Float { thread, start, length, is_joined: length > end - start })
    }

    start = end
  }

  found
}

// The length in the strip of the grid's float `start..end`, or none if it's a piece of a float
// that's listed at the grid's end.
fn listed_length(cells: [Bool], copies: Copies, start: Size, end: Size) -> Int? {
  proved require is_float(cells, start, end)
  claim (result is not none) == is_listed_at(cells, copies, start)
  claim if result is some(length) {
    length == joined_length(cells, copies, start, end) and length >= end - start
  }

  (is_first, is_last, length) = (start == 0, end == cells.size, end - start)
  if copies.times == 1 or not (is_first or is_last) { return length }
  if is_first and is_last { return copies.span(cells.size) }
  if copies.way is :mirror {
    // It takes a third copy to turn at the grid's start.
    return if is_last or copies.times > 2 { 2 * length - 1 } else { length }
  }

  if cells[0] != cells[cells.size - 1] { return length }
  if is_first { return none }
  length + (cells.find(not cells[0]) else panic("a thread with two floats changes face"))
}

// Every stretch of this thread that stays on one face is at most `limit` cells long.
pub spec fn is_held_down(cells: [Bool], limit: Int) -> Bool {
  every start in 0..cells.size {
    every end in start + 1..=cells.size {
      if stays_on_one_face(cells, start, end) { end - start <= limit }
    }
  }
}

// Once it's repeated, every thread of this many lines has a float that's over the limit. A limit of
// 1 makes a thread change face at every line, so after an odd number it meets its next copy on the
// same face. And on a single line, it never changes face.
pub spec fn is_hopeless(copies: Copies, lines: Int, limit: Int) -> Bool {
  copies.way is :straight
    and ((lines % 2 == 1 and copies.times > 1 and limit == 1)
      or (lines == 1 and copies.times > limit))
}

pub fn loosens_every_thread(copies: Copies, lines: Size, limit: Length) -> Bool {
  claim result == is_hopeless(copies, lines, limit)

  if copies.way is :mirror or copies.times == 1 { return false }
  if lines == 1 { copies.times > limit } else { lines % 2 == 1 and limit == 1 }
}

pub fn FloatLimits.allow(self, cloth: Grid, repeat: Repeat) -> Bool {
  claim result
    == ((every thread in columns_of(cloth) { is_held_down(repeated(thread, repeat.down), @warp) })
      and (every thread in cloth.rows { is_held_down(repeated(thread, repeat.across), @weft) }))

  are_held_down(cloth.transposed(), repeat.down, @warp)
    and are_held_down(cloth, repeat.across, @weft)
}

fn are_held_down(threads: Grid, copies: Copies, limit: Length) -> Bool {
  claim result == every cells in threads.rows { is_held_down(repeated(cells, copies), limit) }

  found = longer_than(limit, threads, copies)
  if found.first() is some(float) {
    prove found.has(float) and not is_held_down(repeated(threads.rows[float.thread], copies), limit)
    return false
  }

  prove every thread, cells in threads.rows {
    every start in 0..strip_size(copies, cells.size) {
      every end in start + 1..=strip_size(copies, cells.size) {
        if stays_on_one_face(repeated(cells, copies), start, end) { end - start <= limit }
      }
    }
  } by {
    if stays_on_one_face(repeated(cells, copies), start, end) and end - start > limit {
      is_told(thread, cells, copies, limit, start, end)
    }
  }

  true
}
