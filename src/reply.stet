// What the server sends: one JSON object on each line. Everything here counts from 1, as weavers
// do.
import json { Json }
import ./brief { Brief }
import ./floats { Float, FloatLimits, is_float, is_greatest_length, is_listed_at }
import ./grid { Grid, columns_of, depicts }
import ./repeat { Copies, Repeat, count_over_strip, repeated, times_woven }
import ./setup { Setup, is_in_order_of_first_use, is_numbered_by_first_use, weaves }
import ./suggestion { Suggestion, meets, suits_designer }

pub type Reply =
  | draft(Draft)
  | floats(Floats)
  | suggestion(Alteration)
  | done(Done)
  | working
  | error(Error)

pub Reply is Json { tag = :member("reply") }

pub data Draft { id: Text, setup: Instructions, strip: Strip? }
pub data Floats { id: Text, warp: List<LooseThread>, weft: List<LooseThread> }
pub data Done { id: Text, outcome: Outcome, reason: Text? = none }
pub data Error { id: Text?, message: Text }

// How a `fit` call ended. Only `impossible` comes with a reason, and `failed` means a fault in the
// server.
pub type Outcome = found | none_found | impossible | canceled | failed

pub fn Reply.line(self) -> Text {
  claim says(result, self)

  "{json.encode(self)}\n"
}

// The text is one whole line, which any reader of JSON takes for this reply.
pub spec fn says(line: [u8], reply: Reply) -> Bool {
  line.size > 0 and line[line.size - 1] == '\n' and json.spells(line[..line.size - 1], reply)
}

// A setup as a weaver reads it.
pub data Instructions {
  shafts: Int,
  pedals: Int,
  threading: List<Int>,
  tie_up: List<Text>,
  pedal_order: List<Int>,
}

// A weaver who follows the instructions stays within the shafts and pedals that they state, and
// gets this cloth.
spec fn produce(given: Instructions, cloth: Grid) -> Bool {
  given.tie_up.size == given.pedals
    and (every ties in given.tie_up { ties.size == given.shafts })
    and (every shaft in given.threading { 1 <= shaft <= given.shafts })
    and (every pedal in given.pedal_order { 1 <= pedal <= given.pedals })
    and given.threading.size == cloth.width
    and given.pedal_order.size == cloth.height()
    and every row, pedal in given.pedal_order {
      every column, shaft in given.threading {
        cloth.rows[row][column] == (given.tie_up[pedal - 1].bytes[shaft - 1] == '#')
      }
    }
}

spec fn count_up_from_one(given: Instructions) -> Bool {
  is_in_order_of_first_use(given.threading, 1) and is_in_order_of_first_use(given.pedal_order, 1)
}

fn Instructions.of(setup: Setup) -> Instructions {
  claim if is_numbered_by_first_use(setup) { count_up_from_one(result) }
  claim result.shafts == setup.shafts() and result.pedals == setup.pedals()
  claim every cloth: Grid {
    if weaves(setup, cloth) { produce(result, cloth) }
  }

  Instructions {
    shafts: setup.shafts(),
    pedals: setup.pedals(),
    threading: setup.threading.map(shaft => shaft + 1),
    tie_up: setup.tie_up.picture(),
    pedal_order: setup.pedal_order.map(pedal => pedal + 1),
  }
}

// The instructions produce the design, and no setup does so with fewer shafts or pedals.
pub spec fn is_smallest_draft(given: Instructions, design: Grid) -> Bool {
  produce(given, design) and count_up_from_one(given) and every other: Setup {
    if weaves(other, design) {
      given.shafts <= other.shafts() and given.pedals <= other.pedals()
    }
  }
}

// What the whole strip comes to. Only a suggestion's has `changed`.
pub data Strip { rows: Int, columns: Int, heddles: List<Int>, changed: Int? = none }

// A weaver who repeats the instructions counts these rows and columns, and these threads on each
// shaft. A call with no repeat gets no strip.
pub spec fn measures(strip: Strip?, given: Instructions, repeat: Repeat?) -> Bool {
  Repeat { down, across } = repeat else return strip is none
  threading = repeated(given.threading, across)
  strip is some(Strip { rows, columns, heddles, .. })
    and rows == repeated(given.pedal_order, down).size
    and columns == threading.size
    and heddles.size == given.shafts
    and every at, count in heddles { count == threading.count(shaft => shaft == at + 1) }
}

fn Strip.of(given: Instructions, repeat: Repeat) -> Strip {
  claim measures(result, given, repeat) and result.changed is none

  width = given.threading.size
  var heddles = List.filled(given.shafts, 0)
  for column, shaft in given.threading {
    invariant every at, count in heddles {
      count == range_list(0, column).sum(line => if given.threading[line] == at + 1 {
        times_woven(repeat.across, width, line)
      } else {
        0
      })
    }

    heddles[shaft - 1] += repeat.across.uses(width, column)
  }

  prove every at, count in heddles {
    count == repeated(given.threading, repeat.across).count(shaft => shaft == at + 1)
  } by {
    count_over_strip(given.threading, repeat.across, shaft => shaft == at + 1)
  }

  Strip {
    rows: repeat.down.span(given.pedal_order.size),
    columns: repeat.across.span(width),
    heddles,
  }
}

pub fn Draft.of(id: Str, design: Grid, repeat: Repeat?) -> Draft {
  claim result.id == id and is_smallest_draft(result.setup, design)
  claim measures(result.strip, result.setup, repeat)

  setup = Instructions.of(Setup.derive(design))
  strip = repeat.map(asked => Strip.of(setup, asked))
  Draft { id, setup, strip }
}

// A float that's too long in the strip, at the grid's row and column where it begins. `seam` is
// either true or left out.
pub data LooseThread { row: Int, column: Int, length: Int, face: Face, seam: Bool? }

pub type Face = front | back

// A float down a column, which is on the front where the lengthwise thread passes over.
spec fn is_warp_float(loose: LooseThread, design: Grid, down: Copies) -> Bool {
  LooseThread { row, column, face, .. } = loose
  1 <= column <= design.width
    and begins_at(loose, columns_of(design)[column - 1], down, row - 1)
    and (face is :front) == design.rows[row - 1][column - 1]
}

// A float along a row, which is on the back where the lengthwise threads pass over.
spec fn is_weft_float(loose: LooseThread, design: Grid, across: Copies) -> Bool {
  LooseThread { row, column, face, .. } = loose
  1 <= row <= design.height()
    and begins_at(loose, design.rows[row - 1], across, column - 1)
    and (face is :back) == design.rows[row - 1][column - 1]
}

// It has the length of its longest copy, and has `seam` just if that isn't its length in the grid.
spec fn begins_at(loose: LooseThread, cells: [Bool], copies: Copies, start: Int) -> Bool {
  is_listed_at(cells, copies, start)
    and is_greatest_length(cells, copies, start, loose.length)
    and if is_float(cells, start, start + loose.length) {
      loose.seam is none
    } else {
      loose.seam == true
    }
}

spec fn has_no_duplicate(threads: [LooseThread]) -> Bool {
  every later in 0..threads.size {
    every earlier in 0..later { threads[earlier] != threads[later] }
  }
}

// The reply lists each float that's too long once, and no other.
pub spec fn flags_loose_threads(
  reply: Floats,
  design: Grid,
  limits: FloatLimits,
  repeat: Repeat,
) -> Bool {
  has_no_duplicate(reply.warp) and has_no_duplicate(reply.weft) and every loose: LooseThread {
    reply.warp.has(loose)
        == (is_warp_float(loose, design, repeat.down) and loose.length > limits.warp)
      and reply.weft.has(loose)
        == (is_weft_float(loose, design, repeat.across) and loose.length > limits.weft)
  }
}

pub fn Floats.of(id: Str, design: Grid, limits: FloatLimits, repeat: Repeat) -> Floats {
  claim result.id == id and flags_loose_threads(result, design, limits, repeat)

  warp_floats = floats.longer_than(limits.warp, design.transposed(), repeat.down)
  warp = warp_floats.map(float => LooseThread {
    row: float.start + 1,
    column: float.thread + 1,
    length: float.length,
    face: if design.rows[float.start][float.thread] { :front } else { :back },
    seam: if float.is_joined { true } else { none },
  })

  weft_floats = floats.longer_than(limits.weft, design, repeat.across)
  weft = weft_floats.map(float => LooseThread {
    row: float.thread + 1,
    column: float.start + 1,
    length: float.length,
    face: if design.rows[float.thread][float.start] { :back } else { :front },
    seam: if float.is_joined { true } else { none },
  })

  // None is missed, since each loose thread is one of the floats that were found.
  prove every loose: LooseThread {
    if is_warp_float(loose, design, repeat.down) and loose.length > limits.warp { warp.has(loose) }
  } by {
    prove warp_floats.has(Float {
      thread: loose.column - 1,
      start: loose.row - 1,
      length: loose.length,
      is_joined: loose.seam is not none,
    })
  }

  prove every loose: LooseThread {
    if is_weft_float(loose, design, repeat.across) and loose.length > limits.weft {
      weft.has(loose)
    }
  } by {
    prove weft_floats.has(Float {
      thread: loose.row - 1,
      start: loose.column - 1,
      length: loose.length,
      is_joined: loose.seam is not none,
    })
  }

  Floats { id, warp, weft }
}

pub data Alteration {
  id: Text,
  changed: Int,
  changes: List<Text>,
  grid: List<Text>,
  setup: Instructions,
  strip: Strip?,
}

// What a weaver reads in the reply meets the brief.
pub spec fn honors(offer: Alteration, brief: Brief) -> Bool {
  any cloth: Grid {
    depicts(offer.grid, cloth)
      and produce(offer.setup, cloth)
      and count_up_from_one(offer.setup)
      and offer.setup.shafts <= brief.loom.shafts
      and offer.setup.pedals <= brief.loom.pedals
      and suits_designer(brief, cloth)
      and marks_every_change(offer, brief.design, cloth)
      and measures(offer.strip, offer.setup, brief.strip_repeat())
      and counts_strip_changes(offer, brief.strip_repeat())
  }
}

// The strip's count is of all the marks in `changes`, once that's repeated in full.
spec fn counts_strip_changes(offer: Alteration, repeat: Repeat?) -> Bool {
  if repeat is some(Repeat { down, across }) {
    offer.strip?.changed is some(changed)
      and changed == repeated(offer.changes, down)
        .sum(row => repeated(row.bytes, across).count(cell => cell == '#'))
  }
}

spec fn marks_every_change(offer: Alteration, design: Grid, cloth: Grid) -> Bool {
  cloth.has_shape_of(design)
    and offer.changed == offer.changes.sum(row => row.bytes.count(cell => cell == '#'))
    and offer.changes.size == design.height()
    and every row, marks in offer.changes {
      marks.size == design.width and every column in 0..design.width {
        marks.bytes[column]
          == if cloth.rows[row][column] != design.rows[row][column] { '#' } else { '.' }
      }
    }
}

pub fn Alteration.of(id: Str, found: Suggestion, repeat: Repeat?) -> Alteration {
  claim result.id == id
  claim every brief: Brief {
    if meets(found, brief) and brief.strip_repeat() == repeat { honors(result, brief) }
  }

  claim measures(result.strip, result.setup, repeat) and counts_strip_changes(result, repeat)
  claim depicts(result.grid, found.grid) and produce(result.setup, found.grid)
  claim result.setup.shafts == found.setup.shafts() and result.setup.pedals == found.setup.pedals()
  claim depicts(result.changes, found.changes) and result.changed == found.changed
  claim count_up_from_one(result.setup)

  prove if repeat is some(asked) {
    repeated(found.changes.picture(), asked.down)
        .sum(row => repeated(row.bytes, asked.across).count(cell => cell == '#'))
      == repeated(found.changes.rows, asked.down)
        .sum(row => repeated(row, asked.across).count(cell => cell))
  }

  setup = Instructions.of(found.setup)
  strip = repeat.map(asked => Strip {
    ..Strip.of(setup, asked),
    changed: asked.marked_count(found.changes),
  })

  Alteration {
    id,
    changed: found.changed,
    changes: found.changes.picture(),
    grid: found.grid.picture(),
    setup,
    strip,
  }
}
