// A float is a stretch where a thread stays on one face of the cloth. A long one lies loose, and
// snags.
import ./grid { Grid }

// The most cells that a float may cross.
pub type Length = Int where it >= 1

// The warp is the lengthwise threads, and the weft is the crosswise ones.
pub data FloatLimits { warp: Length, weft: Length }

// The cells `start..end` along one thread.
pub data Float { thread: Size, start: Size, end: Size }

// These cells are all alike, and the thread changes face or ends on both sides of them.
pub spec fn is_float(cells: [Bool], start: Int, end: Int) -> Bool {
  0 <= start < end <= cells.size
    and (every at in start..end { cells[at] == cells[start] })
    and (start == 0 or cells[start - 1] != cells[start])
    and (end == cells.size or cells[end] != cells[start])
}

pub spec fn is_too_long(float: Float, cells: [Bool], limit: Int) -> Bool {
  is_float(cells, float.start, float.end) and float.end - float.start > limit
}

// Returns the floats longer than `limit`, in order. Each row is a thread, so for the warp, pass the
// design transposed.
pub fn longer_than(limit: Length, threads: Grid) -> List<Float> {
  claim every float: Float {
    result.has(float)
      == (float.thread < threads.height() and is_too_long(float, threads.rows[float.thread], limit))
  }

  var found = List<Float>()
  for thread, cells in threads.rows {
    invariant every float: Float {
      found.has(float)
        == (float.thread < thread and is_too_long(float, threads.rows[float.thread], limit))
    }

    found.append(along_thread(limit, thread, cells))
  }

  found
}

fn along_thread(limit: Length, thread: Size, cells: [Bool]) -> List<Float> {
  claim every float: Float {
    result.has(float) == (float.thread == thread and is_too_long(float, cells, limit))
  }

  var found = List<Float>(), start = 0
  for at, cell in cells {
    invariant 0 <= start <= at and (start == at or at < cells.size)
    invariant every inside in start..=at { inside == cells.size or cells[inside] == cells[start] }
    invariant start == 0 or start == cells.size or cells[start - 1] != cells[start]
    invariant every float: Float {
      found.has(float)
        == (float.thread == thread and float.end <= at and is_too_long(float, cells, limit))
    }

    end = at + 1
    if end < cells.size and cells[end] == cell { continue }
    if end - start > limit { found.push(Float { thread, start, end }) }
    start = end
  }

  found
}
