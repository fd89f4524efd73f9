// What a client may send: one JSON object on each line.
import json { Json }
import ./brief { Brief, Loom }
import ./floats { FloatLimits }
import ./grid { Grid, depicts, is_blank, is_picture }
import ./repeat { Repeat }
import ./selvedge { Selvedge }

pub const max_line_size = 1 << 20
const max_side = 4096
const max_cells = 1 << 18

// The client names each call, and every reply to it carries that name.
pub type CallId = Text where 1 <= it.size <= 64

pub type Request = draft(Draft) | floats(Floats) | fit(Fit) | cancel(Cancel)
pub Request is Json { tag = :member("call") }

pub data Draft { id: CallId, grid: List<Text>, repeat: Repeat? }
pub data Floats { id: CallId, grid: List<Text>, max_float: FloatLimits, repeat: Repeat? }

pub data Fit {
  id: CallId,
  grid: List<Text>,
  protected: List<Text>?,
  max_float: FloatLimits,
  loom: Loom,
  repeat: Repeat?,
  selvedge: Selvedge?,
}

// The id is that of the `fit` call to stop.
pub data Cancel { id: CallId }

// Why a call wasn't carried out, in words for the client.
pub data Refusal { message: Text }

// Why a line can't be answered under an id.
pub type NotACall = not_utf8 | not_json | no_id

pub NotACall is Shown {
  fn text(self) -> Text {
    match self {
      :not_utf8 => "the line isn't UTF-8"
      :not_json => "the line isn't valid JSON"
      :no_id => "a call needs one id, which is a string of 1 to 64 bytes"
    }
  }
}

// These accept all JSON, and read it as deeply as the library can.
const any_json = json.Options { allow_duplicates: true, max_depth: 10_000, keep_deeper_raw: true }

pub fn id_of(line: [u8]) -> CallId fails NotACall {
  if line.utf8() is none { fail NotACall.not_utf8 }
  message = json.parse_with(line, any_json) catch _ { fail NotACall.not_json }
  only_id(message.root()) else fail NotACall.no_id
}

fn only_id(message: json.Node) -> CallId? {
  var ids = 0
  for field in try message.as_object() { ids += Int(field.name == "id") }
  if ids != 1 { return none }
  CallId.of(try message.at("id").as_text())
}

// The line is JSON for this call and has no other field, though it may have a byte-order mark.
pub spec fn makes_call(line: [u8], call: Request) -> Bool {
  is_utf8(json.unmarked(line)) and json.means_strictly(json.unmarked(line), call)
}

// Unknown fields are refused, or a misspelled "protected" would protect nothing.
pub fn parse(line: [u8]) -> Request fails Refusal {
  claim if succeeds { makes_call(line, result) }
  claim every call: Request {
    if makes_call(line, call) { succeeds and result == call }
  }

  json.decode_strict<Request>(line) catch e {
    fail Refusal { message: (clearer_error(line) else e).public_message() }
  }
}

// Reading a line stops at its first fault, and points to an unknown field by its column. This finds
// a repeated field wherever it is, and gives each field its name.
fn clearer_error(line: [u8]) -> json.Error? {
  message = json.parse_with(line, any_json) catch _ { return none }
  if find_repeated_field(message.root()) is some(field) { return field.error("appears twice") }
  _ = message.root().decode_strict<Request>() catch e {
    // The path is spelled as it was in the line, with any escapes.
    return json.Error { ..e, path: json.unquote("\"{e.path}\"") else e.path }
  }

  none
}

// allow(may-not-terminate): it goes no deeper than `any_json` reads.
fn find_repeated_field(value: json.Node) -> json.Node? {
  for item in value.as_list() else json.no_items {
    if find_repeated_field(item) is some(found) { return found }
  }

  var names = Set<Text>()
  for field in value.as_object() else json.no_members {
    if not names.add(field.name) { return field.value }
    if find_repeated_field(field.value) is some(found) { return found }
  }

  none
}

// The limits are README.md's, written out again so that a slip in the constants is caught.
pub spec fn is_valid_grid(picture: [Text]) -> Bool {
  is_picture(picture)
    and picture.size <= 4096
    and picture[0].size <= 4096
    and picture.size * picture[0].size <= 262_144
}

fn read_grid(field: Str, picture: [Text]) -> Grid fails Refusal {
  claim succeeds == is_valid_grid(picture)
  claim if succeeds { depicts(picture, result) }

  if picture.size > max_side or picture.any(row => row.size > max_side) {
    fail Refusal { message: "\"{field}\": may have at most {max_side} rows and {max_side} columns" }
  }

  prove if is_picture(picture) {
    picture.sum(row => row.size) == picture.size * picture[0].size
  }

  if picture.sum(row => row.size) > max_cells {
    fail Refusal { message: "\"{field}\": may have at most {max_cells} cells" }
  }

  Grid.parse(picture) catch e { fail Refusal { message: "\"{field}\": {e}" } }
}

pub spec fn is_valid_repeat(asked: Repeat?, height: Int, width: Int) -> Bool {
  if asked is some(Repeat { down, across }) {
    (down.way is :straight or height > 1) and (across.way is :straight or width > 1)
  }
}

pub spec fn is_valid_design(picture: [Text], repeat: Repeat?) -> Bool {
  is_valid_grid(picture) and is_valid_repeat(repeat, picture.size, picture[0].size)
}

// Reads a call's grid, which has to suit the call's repeat.
pub fn read_design(picture: [Text], repeat: Repeat?) -> Grid fails Refusal {
  claim succeeds == is_valid_design(picture, repeat)
  claim if succeeds { depicts(picture, result) }

  design = read_grid("grid", picture)
  Repeat { down, across } = repeat else return design
  if down.way is :mirror and design.height() == 1 {
    fail Refusal { message: `"repeat.down": can't mirror a single row` }
  }

  if across.way is :mirror and design.width == 1 {
    fail Refusal { message: `"repeat.across": can't mirror a single column` }
  }

  design
}

pub spec fn is_valid_fit(call: Fit) -> Bool {
  is_valid_design(call.grid, call.repeat)
    and if call.protected is some(picture) {
      is_picture(picture)
        and picture.size == call.grid.size
        and picture[0].size == call.grid[0].size
    }
}

// The brief is just what the call says. A call with no `protected` protects nothing.
pub spec fn asks_for(call: Fit, brief: Brief) -> Bool {
  depicts(call.grid, brief.design)
    and brief.max_float == call.max_float
    and brief.loom == call.loom
    and brief.repeat == Repeat.or_once(call.repeat)
    and brief.strip_repeat() == call.repeat
    and brief.selvedge == call.selvedge
    and match call.protected {
      some(picture) => depicts(picture, brief.protected)
      none => is_blank(brief.protected)
    }
}

pub fn Fit.read_brief(self) -> Brief fails Refusal {
  claim succeeds == is_valid_fit(self)
  claim if succeeds { asks_for(self, result) }

  design = read_design(@grid, @repeat)
  protected = match @protected {
    some(picture) => read_grid("protected", picture)
    none => Grid.filled_by(design.height(), design.width, (_, _) => false)
  }

  if not protected.has_shape_of(design) {
    fail Refusal { message: `"protected": must have as many rows and columns as "grid"` }
  }

  Brief {
    design,
    protected,
    max_float: @max_float,
    loom: @loom,
    repeat: Repeat.or_once(@repeat),
    wants_strip: @repeat is not none,
    selvedge: @selvedge,
  }
}
