// Builds the lines that a client sends, with none of the server's types. A grid's rows are
// separated by spaces, and a call's id is "a" unless it's given another.
import json

// Each field holds its value as JSON.
pub type Call { fields: Map<Text, Text> }

pub fn Call.line(self) -> Text { object(@fields) }

fn object(fields: Map<Text, Text>) -> Text {
  "\{{fields.map((name, value) => "{json.quote(name)}:{value}").join(",")}}"
}

fn picture(rows: Str) -> Text { json.encode(rows.words().map(row => copy row)) }

// Sets a field to any JSON, even one that the server should refuse.
pub fn Call.with_json(take self, field: Str, value: Str) -> Call {
  @fields[field] = value
  self
}

pub fn Call.with_id(take self, id: Str) -> Call { @with_json("id", json.quote(id)) }

fn call_of(kind: Str) -> Call {
  Call { fields: Map() }.with_id("a").with_json("call", json.quote(kind))
}

pub fn draft_call(rows: Str) -> Call { call_of("draft").with_json("grid", picture(rows)) }

pub fn floats_call(rows: Str, warp: Int, weft: Int) -> Call {
  call_of("floats").with_json("grid", picture(rows)).with_limits(warp, weft)
}

pub fn fit_call(rows: Str, warp: Int, weft: Int, shafts: Int, pedals: Int) -> Call {
  call_of("fit").with_json("grid", picture(rows)).with_limits(warp, weft).with_loom(shafts, pedals)
}

pub fn cancel_call(id: Str) -> Call { call_of("cancel").with_id(id) }

pub fn Call.with_limits(take self, warp: Int, weft: Int) -> Call {
  @with_json("max_float", "\{\"warp\":{warp},\"weft\":{weft}}")
}

pub fn Call.with_loom(take self, shafts: Int, pedals: Int) -> Call {
  @with_json("loom", "\{\"shafts\":{shafts},\"pedals\":{pedals}}")
}

pub fn Call.with_protected(take self, rows: Str) -> Call { @with_json("protected", picture(rows)) }

pub fn Call.with_selvedge(take self, columns: Int) -> Call { @with_json("selvedge", "{columns}") }

// One direction of a repeat.
pub data Copies is json.Json { times: Int, way: Text }

pub fn straight(times: Int) -> Copies { Copies { times, way: "straight" } }

pub fn mirror(times: Int) -> Copies { Copies { times, way: "mirror" } }

data Repeat is json.Json { down: Copies?, across: Copies? }

pub fn Call.with_repeat(take self, down: Copies? = none, across: Copies? = none) -> Call {
  @with_json("repeat", json.encode(Repeat { down, across }))
}

test "a call's line has just the fields that it was given" {
  expect draft_call("#. .#").line() == `{"id":"a","call":"draft","grid":["#.",".#"]}`
  call = fit_call("#.", warp: 1, weft: 2, shafts: 3, pedals: 4)
    .with_id("ama")
    .with_protected(".#")
    .with_repeat(across: mirror(5))
    .with_selvedge(6)
  expect call.line()
    == `{"id":"ama","call":"fit","grid":["#."],"max_float":{"warp":1,"weft":2},`
      + `"loom":{"shafts":3,"pedals":4},"protected":[".#"],`
      + `"repeat":{"across":{"times":5,"way":"mirror"}},"selvedge":6}`
}
