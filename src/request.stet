// What a client may send: one JSON object on each line.
import json { Json }
import ./brief { Brief, Loom }
import ./floats { FloatLimits }
import ./grid { Grid }

pub const max_line_size = 1 << 20
const max_side = 4096
const max_cells = 1 << 18

// The client names each call, and every reply to it carries that name.
pub type CallId = Text where 1 <= it.size <= 64

pub type Request = draft(Draft) | floats(Floats) | fit(Fit) | cancel(Cancel)
pub Request is Json { tag = :member("call") }

pub data Draft { id: CallId, grid: List<Text> }
pub data Floats { id: CallId, grid: List<Text>, max_float: FloatLimits }

pub data Fit {
  id: CallId,
  grid: List<Text>,
  protected: List<Text>?,
  max_float: FloatLimits,
  loom: Loom,
}

// The id is that of the `fit` call to stop.
pub data Cancel { id: CallId }

// Why a call wasn't carried out, in words for the client.
pub data Refusal { message: Text }

// Returns none if the line isn't a call at all.
pub fn id_of(line: [u8]) -> CallId? {
  message = json.parse(line) catch _ { return none }
  CallId.of(try message.at("id").as_text())
}

// Unknown fields are refused, or a misspelled "protected" would protect nothing.
pub fn parse(line: [u8]) -> Request fails Refusal {
  json.decode_strict<Request>(line) catch e { fail Refusal { message: "{e}" } }
}

pub fn read_grid(field: Str, picture: [Text]) -> Grid fails Refusal {
  if picture.size > max_side or picture.any(row => row.size > max_side) {
    fail Refusal { message: "\"{field}\": may have at most {max_side} rows and {max_side} columns" }
  }

  if picture.sum(row => row.size) > max_cells {
    fail Refusal { message: "\"{field}\": may have at most {max_cells} cells" }
  }

  Grid.parse(picture) catch e { fail Refusal { message: "\"{field}\": {e}" } }
}

pub fn Fit.read_brief(self) -> Brief fails Refusal {
  claim if succeeds {
    grid.depicts(@grid, result.design) and result.max_float == @max_float and result.loom == @loom
  }

  claim if succeeds and @protected is some(picture) { grid.depicts(picture, result.protected) }

  design = read_grid("grid", @grid)
  protected = match @protected {
    some(picture) => read_grid("protected", picture)
    none => Grid.filled_by(design.height(), design.width, (_, _) => false)
  }

  if not protected.has_shape_of(design) {
    fail Refusal { message: `"protected": must have as many rows and columns as "grid"` }
  }

  Brief { design, protected, max_float: @max_float, loom: @loom }
}
