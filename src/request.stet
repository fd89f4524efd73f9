// The calls that a client may send, and the checks of their grids. call_line.stet reads their JSON.
import json { Json }
import ./brief { Brief, Loom }
import ./floats { FloatLimits }
import ./grid { Grid, depicts, is_blank, is_picture }
import ./repeat { Repeat }
import ./selvedge { Selvedge }

const max_side = 4096
const max_cells = 1 << 18

// The client names each call, and every reply to it carries that name.
pub type CallId = Text where 1 <= it.size <= 64

pub type Request = draft(Draft) | floats(Floats) | fit(Fit) | cancel(Cancel)
pub Request is Json { tag = :member("call") }

pub data Draft { id: CallId, grid: List<Text>, repeat: Repeat? }
pub data Floats { id: CallId, grid: List<Text>, max_float: FloatLimits, repeat: Repeat? }

pub data Fit {
  id: CallId,
  grid: List<Text>,
  protected: List<Text>?,
  max_float: FloatLimits,
  loom: Loom,
  repeat: Repeat?,
  selvedge: Selvedge?,
}

// The id is that of the `fit` call to stop.
pub data Cancel { id: CallId }

// Why a call wasn't carried out, in words for the client.
pub data Refusal { message: Text }

// The limits are README.md's, written out again so that a slip in the constants is caught.
pub spec fn is_valid_grid(picture: [Text]) -> Bool {
  is_picture(picture)
    and picture.size <= 4096
    and picture[0].size <= 4096
    and picture.size * picture[0].size <= 262_144
}

fn read_grid(field: Str, picture: [Text]) -> Grid fails Refusal {
  claim succeeds == is_valid_grid(picture)
  claim if succeeds { depicts(picture, result) }

  if picture.size > max_side or picture.any(row => row.size > max_side) {
    fail Refusal { message: "\"{field}\": may have at most {max_side} rows and {max_side} columns" }
  }

  prove if is_picture(picture) {
    picture.sum(row => row.size) == picture.size * picture[0].size
  }

  if picture.sum(row => row.size) > max_cells {
    fail Refusal { message: "\"{field}\": may have at most {max_cells} cells" }
  }

  Grid.parse(picture) catch e { fail Refusal { message: "\"{field}\": {e}" } }
}

pub spec fn is_valid_repeat(asked: Repeat?, height: Int, width: Int) -> Bool {
  if asked is some(Repeat { down, across }) {
    (down.way is :straight or height > 1) and (across.way is :straight or width > 1)
  }
}

pub spec fn is_valid_design(picture: [Text], repeat: Repeat?) -> Bool {
  is_valid_grid(picture) and is_valid_repeat(repeat, picture.size, picture[0].size)
}

// Reads a call's grid, which has to suit the call's repeat.
pub fn read_design(picture: [Text], repeat: Repeat?) -> Grid fails Refusal {
  claim succeeds == is_valid_design(picture, repeat)
  claim if succeeds { depicts(picture, result) }

  design = read_grid("grid", picture)
  Repeat { down, across } = repeat else return design
  if down.way is :mirror and design.height() == 1 {
    fail Refusal { message: `"repeat.down": can't mirror a single row` }
  }

  if across.way is :mirror and design.width == 1 {
    fail Refusal { message: `"repeat.across": can't mirror a single column` }
  }

  design
}

pub spec fn is_valid_fit(call: Fit) -> Bool {
  is_valid_design(call.grid, call.repeat)
    and if call.protected is some(picture) {
      is_picture(picture)
        and picture.size == call.grid.size
        and picture[0].size == call.grid[0].size
    }
}

// The brief is just what the call says. A call with no `protected` protects nothing.
pub spec fn asks_for(call: Fit, brief: Brief) -> Bool {
  depicts(call.grid, brief.design)
    and brief.max_float == call.max_float
    and brief.loom == call.loom
    and brief.repeat == Repeat.or_once(call.repeat)
    and brief.strip_repeat() == call.repeat
    and brief.selvedge == call.selvedge
    and match call.protected {
      some(picture) => depicts(picture, brief.protected)
      none => is_blank(brief.protected)
    }
}

pub fn Fit.read_brief(self) -> Brief fails Refusal {
  claim succeeds == is_valid_fit(self)
  claim if succeeds { asks_for(self, result) }

  design = read_design(@grid, @repeat)
  protected = match @protected {
    some(picture) => read_grid("protected", picture)
    none => Grid.filled_by(design.height(), design.width, (_, _) => false)
  }

  if not protected.has_shape_of(design) {
    fail Refusal { message: `"protected": must have as many rows and columns as "grid"` }
  }

  Brief {
    design,
    protected,
    max_float: @max_float,
    loom: @loom,
    repeat: Repeat.or_once(@repeat),
    wants_strip: @repeat is not none,
    selvedge: @selvedge,
  }
}
