// A float is a stretch where a thread stays on one face of the cloth. A long one lies loose, and
// snags.
import ./grid { Grid, columns_of }

// The most cells that a float may cross.
pub type Length = Int where it >= 1

// The warp is the lengthwise threads, and the weft is the crosswise ones.
pub data FloatLimits { warp: Length, weft: Length }

// The cells `start..end` along one thread.
pub data Float { thread: Size, start: Size, end: Size }

pub spec fn stays_on_one_face(cells: [Bool], start: Int, end: Int) -> Bool {
  0 <= start < end <= cells.size and every at in start..end { cells[at] == cells[start] }
}

// A whole float: on both sides of it, the thread changes face or ends.
pub spec fn is_float(cells: [Bool], start: Int, end: Int) -> Bool {
  stays_on_one_face(cells, start, end)
    and (start == 0 or cells[start - 1] != cells[start])
    and (end == cells.size or cells[end] != cells[start])
}

pub spec fn is_too_long(float: Float, cells: [Bool], limit: Int) -> Bool {
  is_float(cells, float.start, float.end) and float.end - float.start > limit
}

// They go thread by thread, and along each thread, so none is there twice.
pub spec fn are_in_order(found: [Float]) -> Bool {
  every later in 0..found.size {
    every earlier in 0..later {
      (found[earlier].thread, found[earlier].start) < (found[later].thread, found[later].start)
    }
  }
}

// Returns the floats longer than `limit`, in order. Each row is a thread, so for the warp, pass the
// design transposed.
pub fn longer_than(limit: Length, threads: Grid) -> List<Float> {
  claim every float: Float {
    result.has(float)
      == (float.thread < threads.height() and is_too_long(float, threads.rows[float.thread], limit))
  }

  claim are_in_order(result)

  var found = List<Float>()
  for thread, cells in threads.rows { found.append(along_thread(limit, thread, cells)) }

  found
}

fn along_thread(limit: Length, thread: Size, cells: [Bool]) -> List<Float> {
  claim every float: Float {
    result.has(float) == (float.thread == thread and is_too_long(float, cells, limit))
  }

  claim are_in_order(result)
  claim every float in result { float.thread == thread }

  var found = List<Float>(), start = 0
  for at, cell in cells {
    invariant 0 <= start <= at and (start == at or at < cells.size)
    invariant every inside in start..=at { inside == cells.size or cells[inside] == cells[start] }
    invariant start == 0 or start == cells.size or cells[start - 1] != cells[start]
    invariant every float: Float {
      found.has(float)
        == (float.thread == thread and float.end <= at and is_too_long(float, cells, limit))
    }

    end = at + 1
    if end < cells.size and cells[end] == cell { continue }
    if end - start > limit { found.push(Float { thread, start, end }) }
    start = end
  }

  found
}

// Every stretch of this thread that stays on one face is at most `limit` cells long.
pub spec fn is_held_down(cells: [Bool], limit: Int) -> Bool {
  every start in 0..cells.size {
    every end in start + 1..=cells.size {
      if stays_on_one_face(cells, start, end) { end - start <= limit }
    }
  }
}

pub fn FloatLimits.allow(self, cloth: Grid) -> Bool {
  claim result
    == ((every thread in columns_of(cloth) { is_held_down(thread, @warp) })
      and (every thread in cloth.rows { is_held_down(thread, @weft) }))

  are_held_down(cloth.transposed(), @warp) and are_held_down(cloth, @weft)
}

fn are_held_down(threads: Grid, limit: Length) -> Bool {
  claim result == every cells in threads.rows { is_held_down(cells, limit) }

  found = longer_than(limit, threads)
  if found.first() is some(float) {
    prove found.has(float) and not is_held_down(threads.rows[float.thread], limit)
    return false
  }

  prove every thread, cells in threads.rows {
    every start in 0..cells.size {
      every end in start + 1..=cells.size {
        if stays_on_one_face(cells, start, end) { end - start <= limit }
      }
    }
  } by {
    if stays_on_one_face(cells, start, end) { widen_to_float(thread, cells, start, end, limit) }
  }

  true
}

// A stretch on one face is part of a float, so it's no longer than the longest of those.
proof fn widen_to_float(thread: Size, cells: List<Bool>, start: Size, end: Size, limit: Int) {
  require stays_on_one_face(cells, start, end)
  require every float: Float {
    float.thread != thread or not is_too_long(float, cells, limit)
  }

  claim end - start <= limit
  decreases start + cells.size - end

  if start > 0 and cells[start - 1] == cells[start] {
    widen_to_float(thread, cells, start - 1, end, limit)
  } else if end < cells.size and cells[end] == cells[start] {
    widen_to_float(thread, cells, start, end + 1, limit)
  } else {
    prove not is_too_long(Float { thread, start, end }, cells, limit)
  }
}
