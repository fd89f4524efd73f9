// Reads a line's JSON as a call, or tells what's wrong with it.
import json
import ./request { CallId, Refusal, Request }

pub const max_size = 1 << 20

// Why a line can't be answered under an id.
pub type NotACall = not_utf8 | not_json | no_id

pub NotACall is Shown {
  fn text(self) -> Text {
    match self {
      :not_utf8 => "the line isn't UTF-8"
      :not_json => "the line isn't valid JSON"
      :no_id => "a call needs one id, which is a string of 1 to 64 bytes"
    }
  }
}

// These accept all JSON, and read it as deeply as the library can.
const any_json = json.Options { allow_duplicates: true, max_depth: 10_000, keep_deeper_raw: true }

pub fn id_of(line: [u8]) -> CallId fails NotACall {
  if line.utf8() is none { fail NotACall.not_utf8 }
  message = json.parse_with(line, any_json) catch _ { fail NotACall.not_json }
  only_id(message.root()) else fail NotACall.no_id
}

fn only_id(message: json.Node) -> CallId? {
  var ids = 0
  for field in try message.as_object() { ids += Int(field.name == "id") }
  if ids != 1 { return none }
  CallId.of(try message.at("id").as_text())
}

// The line is JSON for this call and has no other field, though it may have a byte-order mark.
pub spec fn makes_call(line: [u8], call: Request) -> Bool {
  is_utf8(json.unmarked(line)) and json.means_strictly(json.unmarked(line), call)
}

// Unknown fields are refused, or a misspelled "protected" would protect nothing.
pub fn parse(line: [u8]) -> Request fails Refusal {
  claim if succeeds { makes_call(line, result) }
  claim every call: Request {
    if makes_call(line, call) { succeeds and result == call }
  }

  json.decode_strict<Request>(line) catch e {
    fail Refusal { message: (clearer_error(line) else e).public_message() }
  }
}

// Reading a line stops at its first fault, and points to an unknown field by its column. This finds
// a repeated field wherever it is, and gives each field its name.
fn clearer_error(line: [u8]) -> json.Error? {
  message = json.parse_with(line, any_json) catch _ { return none }
  if find_repeated_field(message.root()) is some(field) { return field.error("appears twice") }
  _ = message.root().decode_strict<Request>() catch e {
    // The path has any escapes that the line had, such as \u0254. In quotes it's a JSON string, so
    // `unquote` turns them into the letters that the client meant.
    return json.Error { ..e, path: json.unquote("\"{e.path}\"") else e.path }
  }

  none
}

// allow(may-not-terminate): it goes no deeper than `any_json` reads.
fn find_repeated_field(value: json.Node) -> json.Node? {
  for item in value.as_list() else json.no_items {
    if find_repeated_field(item) is some(found) { return found }
  }

  var names = Set<Text>()
  for field in value.as_object() else json.no_members {
    if not names.add(field.name) { return field.value }
    if find_repeated_field(field.value) is some(found) { return found }
  }

  none
}
