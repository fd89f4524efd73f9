// These tests run the real main on a simulated network and clock.
import codec
import json
import random { Rng }
import tasks
import server/scenarios { checkpoint, close, send_sigterm, wait, write_bytes }
import ./calls { Call, cancel_call, draft_call, fit_call, floats_call, mirror, straight }
import ./grid { Grid }
import ./reply

fn with_server(scenario: fn()) {
  scenarios.run(main, settings: ["--listen", "127.0.0.1:8090"], scenario)
}

// Sends lines on the named connection, which stays open, and returns the lines that come back.
fn send_lines(connection: Str, lines: [Text]) -> List<Text> {
  text = lines.map(line => "{line}\n").join("")
  write_bytes(connection, text, 1s).bytes().utf8_lossy().lines().map(line => copy line)
}

fn send(connection: Str, calls: [Call]) -> List<Text> {
  send_lines(connection, calls.map(call => call.line()))
}

fn ask_line(line: Str) -> Text { send_lines("designer", [line]).join("\n") }

fn ask(call: Call) -> Text { ask_line(call.line()) }

// Returns the message of the error that answers a line whose id is "a".
fn line_refusal(line: Str) -> Text {
  answer = json.parse(ask_line(line))
  expect answer.at("reply").text() == "error" and answer.at("id").text() == "a"
  answer.at("message").text()
}

fn refusal(call: Call) -> Text { line_refusal(call.line()) }

fn plain_draft() -> Call { draft_call("#.# .#.") }

const plain_reply = `{"reply":"draft","id":"a","setup":{"shafts":2,"pedals":2,`
  + `"threading":[1,2,1],"tie_up":["#.",".#"],"pedal_order":[1,2]}}`

test "a draft gives the threading, the tie-up and the pedal order" with scenarios {
  with_server(() => { expect ask(plain_draft()) == plain_reply })
}

test "a draft with a repeat has the same setup, and measures the strip" with scenarios {
  with_server(() => {
    call = draft_call("##.. .##. ..## #..#")
    alone = ask(call).trim_suffix("}")
    expect alone.contains(`"threading":[1,2,3,4]`)
    expect ask(call.with_repeat(down: straight(10_000), across: mirror(4)))
      == alone + `,"strip":{"rows":40000,"columns":13,"heddles":[3,4,4,2]}}`
    expect ask(call.with_repeat()) == alone + `,"strip":{"rows":4,"columns":4,"heddles":[1,1,1,1]}}`
    expect ask(call.with_json("repeat", "null")) == ask(call)
  })
}

// The calls that may have a repeat.
fn each_kind_of_call(rows: Str) -> List<Call> {
  [
    draft_call(rows),
    floats_call(rows, warp: 2, weft: 2),
    fit_call(rows, warp: 2, weft: 2, shafts: 2, pedals: 2).with_protected(rows.replace("#", ".")),
  ]
}

test "a bad repeat is refused, and the connection carries on" with scenarios {
  with_server(() => {
    for call in each_kind_of_call("#.") {
      for (repeat, words) in [
        (`{"down":{"times":0,"way":"straight"}}`, "down.times"),
        (`{"down":{"times":10001,"way":"straight"}}`, "down.times"),
        (`{"across":{"times":2,"way":"flip"}}`, "across.way"),
        (`{"down":{"times":2}}`, "way"),
        (`{"down":{"way":"straight"}}`, "times"),
        (`{"down":{"times":2,"way":"straight","gap":1}}`, "isn't allowed"),
        (`{"down":null}`, "down"),
        (`{"up":{"times":2,"way":"straight"}}`, "isn't allowed"),
        ("2", "repeat"),
      ] {
        expect refusal(call.with_json("repeat", repeat)).contains(words)
      }

      expect ask(plain_draft()) == plain_reply
    }
  })
}

test "a mirror of a single line is refused, and the connection carries on" with scenarios {
  with_server(() => {
    for times in [1, 2] {
      for call in each_kind_of_call("#.") {
        expect refusal(call.with_repeat(down: mirror(times)))
          == `"repeat.down": can't mirror a single row`
      }

      for call in each_kind_of_call("# .") {
        expect refusal(call.with_repeat(across: mirror(times)))
          == `"repeat.across": can't mirror a single column`
      }
    }

    expect ask(plain_draft()) == plain_reply
  })
}

test "loose threads are flagged in both directions and on both faces" with scenarios {
  with_server(() => {
    call = floats_call("#.#. #... ###.", warp: 2, weft: 2)
    expect ask(call)
      == `{"reply":"floats","id":"a","warp":[`
        + `{"row":1,"column":1,"length":3,"face":"front"},`
        + `{"row":1,"column":4,"length":3,"face":"back"}],"weft":[`
        + `{"row":2,"column":2,"length":3,"face":"front"},`
        + `{"row":3,"column":1,"length":3,"face":"back"}]}`
    expect ask(call.with_limits(warp: 3, weft: 2)).contains(`"warp":[],"weft":[{`)
    expect refusal(call.with_limits(warp: 0, weft: 2)).contains("max_float.warp")
  })
}

fn floats_reply(warp: Str, weft: Str) -> Text {
  "\{\"reply\":\"floats\",\"id\":\"a\",\"warp\":[{warp}],\"weft\":[{weft}]}"
}

test "a float that crosses a straight seam is listed where it begins" with scenarios {
  with_server(() => {
    call = floats_call("#.# #.. .## #.# ##.", warp: 2, weft: 2)
    expect ask(call.with_repeat(down: straight(1))) == floats_reply("", "")
    expect ask(call.with_repeat(down: straight(3)))
      == floats_reply(`{"row":4,"column":1,"length":4,"face":"front","seam":true}`, "")
  })
}

test "a float grows where a mirror turns, and only there" with scenarios {
  with_server(() => {
    call = floats_call("##.#... ..#.#.#", warp: 2, weft: 2)
    expect ask(call.with_repeat(across: mirror(1)))
      == floats_reply("", `{"row":1,"column":5,"length":3,"face":"front"}`)
    expect ask(call.with_repeat(across: mirror(2)))
      == floats_reply("", `{"row":1,"column":5,"length":5,"face":"front","seam":true}`)
    expect ask(call.with_repeat(across: mirror(3))) == floats_reply(
      "",
      `{"row":1,"column":1,"length":3,"face":"back","seam":true},`
        + `{"row":1,"column":5,"length":5,"face":"front","seam":true},`
        + `{"row":2,"column":1,"length":3,"face":"front","seam":true}`,
    )
  })
}

test "a thread that never changes face is one float, as long as the strip" with scenarios {
  with_server(() => {
    down = straight(10_000)
    expect ask(floats_call("#. ##", warp: 19_999, weft: 2).with_repeat(down))
      == floats_reply(`{"row":1,"column":1,"length":20000,"face":"front","seam":true}`, "")
    expect ask(floats_call("#. ##", warp: 20_000, weft: 2).with_repeat(down))
      == floats_reply("", "")
  })
}

test "a bad call is refused with a reason, and the connection carries on" with scenarios {
  with_server(() => {
    expect refusal(draft_call("#. #")) == `"grid": row 2 isn't as long as row 1`
    expect refusal(draft_call("")) == `"grid": needs at least one cell`
    expect refusal(draft_call("#".repeat(4097) + " .#."))
      == `"grid": may have at most 4096 rows and 4096 columns`
    expect line_refusal(`{"id":"a","call":"draft"}`).contains("grid")
    expect line_refusal(`{"id":"a","call":"dye"}`).contains("call")
    expect ask(plain_draft()) == plain_reply
  })
}

test "a repeated or unknown field is refused by name, and a running fit carries on" with scenarios {
  (line, message) = each(
    (`{"id":"x","call":"draft","grid":["#."],"grid":[".#"]}`, `"grid": appears twice`),
    (
      `{"id":"x","call":"floats","grid":["#."],"max_float":{"warp":2,"warp":3,"weft":2}}`,
      `"max_float.warp": appears twice`,
    ),
    (`{"id":"x","call":"draft","grid":["#."],"selvedge":1}`, `"selvedge": isn't allowed here`),
    (
      `{"id":"x","call":"fit","grid":["#."],"max_float":{"warp":2,"weft":2},`
        + `"loom":{"shafts":2,"treadles":2}}`,
      `"loom.treadles": isn't allowed here`,
    ),
  )

  with_server(() => {
    alone = send("alone", [slow_fit("ama")])
    replies = send_lines("designer", [slow_fit("ama").line(), line])
    expect replies_to("x", replies)
      == [json.encode(reply.Reply.error(reply.Error { id: "x", message }))]
    expect replies_to("ama", replies) == alone and replies.last() == done("ama", "found")
    expect ask(plain_draft()) == plain_reply
  })
}

// Sends a line on a connection of its own, which has to close. Returns the last error's message.
fn parting_words(line: [u8]) -> Text {
  answer = write_bytes("client {codec.hex(line)}", concat([line, "\n{plain_draft().line()}\n"]), 1s)
  expect answer.is_closed()
  :error(reply.Error { id: none, message }) =
    json.decode<reply.Reply>(answer.bytes()) else panic("that isn't an error about the connection")
  message
}

const not_utf8 = "the line isn't UTF-8"
const not_json = "the line isn't valid JSON"

test "a line that isn't a call closes the connection, and is told why" with scenarios {
  with_server(() => {
    expect parting_words(concat([`{"id":"x","call":"draft","grid":["#`, [0xB7], `"]}`])) == not_utf8
    for line in ["hello", "", `{"id":"x","call":"draft","grid":["#.",]}`] {
      expect parting_words(line) == not_json
    }

    for line in [
      `{"id":"x","id":"y","call":"draft","grid":["#."]}`,
      `{"call":"draft","grid":["#."]}`,
      `{"id":"x","\u0069d":"x"}`,
      `{"id":7,"id":"x"}`,
      `{"loom":{"id":"x"}}`,
      "[]",
      `{"id":7}`,
      `{"id":""}`,
    ] {
      expect parting_words(line) == "a call needs one id, which is a string of 1 to 64 bytes"
    }
  })
}

test "a call that's cut short or has a stray byte is told so, wherever that is" with scenarios {
  line = plain_draft().line()
  with_server(() => {
    for at in 1..line.size {
      expect parting_words(line[..at]) == not_json
      expect parting_words(concat([line[..at], [0xB7], line[at..]])) == not_utf8
    }
  })
}

// Draws some fields from few names, so that they're often repeated, and notes those that are.
fn random_fields(edit rng: Rng, depth: Int, edit repeated: List<Text>) -> List<Text> {
  names: [Str] = ["call", "grid", "loom", "shafts", "treadles", "id"]
  var fields = List<Text>(), given = Set<Text>()
  for _ in 0..rng.between(0, 3) {
    name = names[rng.below(if depth == 0 { 5 } else { 6 })]
    if not given.add(name) { repeated.push(name) }
    fields.push("\"{name}\":{random_value(edit rng, depth + 1, edit repeated)}")
  }

  fields
}

fn random_value(edit rng: Rng, depth: Int, edit repeated: List<Text>) -> Text {
  leaves: [Str] = [`"draft"`, `"fit"`, `["#."]`, "2", "1e999", "null", `"\ud83d"`]
  if depth > 3 or rng.chance(0.4) { return leaves[rng.below(leaves.size)] }
  lists = [0, 0, 1, 150][rng.below(4)]
  fields = random_fields(edit rng, depth, edit repeated)
  "{"[".repeat(lists)}\{{fields.join(",")}}{"]".repeat(lists)}"
}

test "any JSON with one good id is answered under it, and a repeated field is named"
    with scenarios {
  var rng = random.new(each(0..10))
  var calls = List<(Text, List<Text>)>()
  for _ in 0..50 {
    var repeated = List<Text>()
    var fields = random_fields(edit rng, 0, edit repeated)
    fields.insert(rng.between(0, fields.size), `"id":"a"`)
    calls.push(("\{{fields.join(",")}}", repeated))
  }

  with_server(() => {
    for (line, repeated) in calls {
      answer = json.parse(ask_line(line))
      expect answer.at("id").as_text() == "a"
      message = answer.at("message").opt_text() else ""
      expect repeated.any(name => message.ends_with("{name}\": appears twice"))
        == not repeated.is_empty()
    }

    expect ask(plain_draft()) == plain_reply
  })
}

test "an unknown field is named, wherever it is and however it's spelled" with scenarios {
  (spelled, shown) = each(
    ("treadles", "treadles"),
    ("ɔkɔ", "ɔkɔ"),
    (`\u0254k\u0254`, "ɔkɔ"),
    ("long".repeat(1000), "long".repeat(25) + "..."),
  )

  repeats = [plain_draft(), floats_call("#. .#", warp: 2, weft: 2), small_fit("a")].map(
    call => call.with_repeat(down: mirror(2), across: mirror(2))
  )
  with_server(() => {
    for call in repeats + [cancel_call("a")] {
      line = call.line()
      for at, byte in line.bytes {
        if byte != '{' { continue }
        expect line_refusal("{line[..at + 1]}\"{spelled}\":1,{line[at + 1..]}")
          .ends_with("{shown}\": isn't allowed here")
      }
    }
  })
}

test "a shutdown doesn't wait for an idle client" with scenarios {
  with_server(() => {
    expect ask(plain_draft()) == plain_reply
    since = checkpoint()
    send_sigterm()
    expect since.exit_codes() == [0]
    elapsed_ms = checkpoint().at - since.at
    expect elapsed_ms < 1000
  })
}

// A design of three shafts and three pedals, for a loom with two of each.
fn small_fit(id: Str) -> Call {
  fit_call("###. .#.# #.#.", warp: 3, weft: 3, shafts: 2, pedals: 2).with_id(id)
}

fn small_fit_replies(id: Str) -> List<Text> {
  suggestion = `{"reply":"suggestion","id":"ID","changed":1,"changes":[".#..","....","...."],`
    + `"grid":["#.#.",".#.#","#.#."],"setup":{"shafts":2,"pedals":2,"threading":[1,2,1,2],`
    + `"tie_up":["#.",".#"],"pedal_order":[1,2,1]}}`
  [suggestion.replace("ID", id), done(id, "found")]
}

fn done(id: Str, outcome: Str) -> Text {
  `{"reply":"done","id":"ID","outcome":"OUTCOME"}`.replace("ID", id).replace("OUTCOME", outcome)
}

// This needs several changes, so its search runs every round.
fn slow_fit(id: Str) -> Call {
  fit_call("###. #### #.#.", warp: 3, weft: 3, shafts: 2, pedals: 2).with_id(id)
}

test "a fit sends its suggestion, and then says that it's done" with scenarios {
  with_server(() => expect send("designer", [small_fit("ama")]) == small_fit_replies("ama"))
}

test "a quick call doesn't wait for a fit" with scenarios {
  with_server(() => {
    replies = send("designer", [slow_fit("ama"), plain_draft()])
    expect replies.has(plain_reply) and replies.last() == done("ama", "found")
  })
}

test "protection that's misspelled or the wrong size is refused" with scenarios {
  with_server(() => {
    expect refusal(small_fit("a").with_json("protect", `["#"]`)).contains("protect")
    expect refusal(small_fit("a").with_protected("#"))
      == `"protected": must have as many rows and columns as "grid"`
    expect refusal(small_fit("a").with_loom(shafts: 0, pedals: 2)).contains("loom.shafts")
  })
}

test "a fit says why it's impossible if it knows, and else that it found nothing" with scenarios {
  with_server(() => {
    expect ask(small_fit("a").with_protected("#### #### ####"))
      == `{"reply":"done","id":"a","outcome":"impossible",`
        + `"reason":"the protected cells need a shaft for each of columns 1, 2, 4"}`
    expect ask(small_fit("a").with_loom(shafts: 1, pedals: 2)) == done("a", "none_found")
  })
}

// Returns the suggestion's line.
fn expect_unchanged(call: Call) -> Text {
  [suggestion, ending] = send("designer", [call]) else panic("there should be one suggestion")
  expect suggestion.contains(`"id":"a","changed":0,`) and ending == done("a", "found")
  suggestion
}

test "a design whose strip meets the call comes back unchanged" with scenarios {
  with_server(() => {
    call = fit_call("#. .# #.", warp: 1, weft: 1, shafts: 2, pedals: 2).with_protected(".. .. ..")
    expect not expect_unchanged(call).contains("strip")
    expect expect_unchanged(call.with_repeat(down: mirror(2)))
      .ends_with(`,"strip":{"rows":5,"columns":2,"heddles":[1,1],"changed":0}}`)
    _ = expect_unchanged(call.with_limits(warp: 2, weft: 1).with_repeat(down: straight(2)))
  })
}

test "a fit mends a seam, and counts its changes in the whole strip" with scenarios {
  with_server(() => {
    call = fit_call(".##. #.#. ##.# ..#.", warp: 2, weft: 2, shafts: 4, pedals: 4)
      .with_protected("#### .... .... ....")
    expect not expect_unchanged(call).contains("strip")

    replies = send("designer", [call.with_repeat(down: straight(3), across: mirror(2))])
    expect replies.last_items(2) == [
      `{"reply":"suggestion","id":"a","changed":2,"changes":["....","..##","....","...."],`
        + `"grid":[".##.","#..#","##.#","..#."],"setup":{"shafts":3,"pedals":4,`
        + `"threading":[1,2,3,1],"tie_up":[".##","#..","##.","..#"],"pedal_order":[1,2,3,4]},`
        + `"strip":{"rows":12,"columns":7,"heddles":[3,2,2],"changed":9}}`,
      done("a", "found"),
    ]
  })
}

fn reason_against(call: Call) -> Text {
  answer = json.parse(ask(call))
  expect answer.at("outcome").text() == "impossible"
  answer.at("reason").text()
}

test "protected cells that join at a seam make a fit impossible" with scenarios {
  with_server(() => {
    call =
      fit_call("#. #. .# #.", warp: 2, weft: 2, shafts: 4, pedals: 4).with_protected("#. #. .. #.")
    _ = expect_unchanged(call)
    expect reason_against(call.with_repeat(down: straight(2)))
      == "the protected cells in column 1 leave a thread loose"
  })
}

test "a repeat that rules out every cloth is named, as well as any protected float" with scenarios {
  with_server(() => {
    down = `the repeat "down" leaves a thread loose in any cloth with this many rows`
    odd = fit_call("#. .# #.", warp: 1, weft: 1, shafts: 2, pedals: 2).with_protected(".. .. ..")
    expect reason_against(odd.with_repeat(down: straight(2))) == down

    single = fit_call("# .", warp: 3, weft: 3, shafts: 2, pedals: 2).with_protected(". .")
    _ = expect_unchanged(single.with_repeat(across: straight(3)))
    expect reason_against(single.with_repeat(across: straight(4)))
      == `the repeat "across" leaves a thread loose in any cloth with this many columns`

    one_row = fit_call("#.", warp: 3, weft: 3, shafts: 2, pedals: 2).with_protected(".#")
    expect reason_against(one_row.with_repeat(down: straight(4)))
      == "{down}; the protected cells in column 2 leave a thread loose"
  })
}

fn last_suggestion(call: Call) -> Text {
  [.., suggestion, ending] = send("designer", [call]) else panic("there should be a suggestion")
  expect ending == done("a", "found")
  suggestion
}

const twill = "##..## .##..# ..##.. #..##."

fn twill_fit() -> Call { fit_call(twill, warp: 3, weft: 3, shafts: 8, pedals: 8) }

test "a selvedge is drawn in, and its changes are counted" with scenarios {
  with_server(() => {
    best = last_suggestion(twill_fit().with_selvedge(1))
    expect best.contains(`"changed":4,"changes":[".....#","......","#.....","#....#"],`)
    expect best.contains(`"grid":["##..#.",".##..#","#.##..","...###"]`)
    expect best.contains(`"threading":[1,2,3,4,5,6]`)
    _ = expect_unchanged(twill_fit().with_json("selvedge", "null"))
  })
}

test "the rest of the cloth is fitted around the selvedge" with scenarios {
  with_server(() => {
    tight = last_suggestion(twill_fit().with_selvedge(1).with_limits(warp: 2, weft: 2))
    expect tight.contains(`"changed":6,`)
    expect tight.contains(`"grid":["##..#.",".##..#","#.##..",".#..##"]`)

    line = last_suggestion(twill_fit().with_selvedge(1).with_loom(shafts: 5, pedals: 4))
    :suggestion(small) = json.decode<reply.Reply>(line) else panic("that isn't a suggestion")
    expect small.changed == 6
    expect small.grid.map(row => "{row[..1]}{row[5..]}") == ["#.", ".#", "#.", ".#"]
  })
}

test "every copy of a repeat has the selvedge" with scenarios {
  with_server(() => {
    call = twill_fit().with_selvedge(1).with_repeat(down: straight(5), across: mirror(2))
    best = last_suggestion(call)
    expect best.contains(`"id":"a","changed":5,`)
    expect best.contains(`"grid":["##..#.",".##..#","#.##..","...#.#"]`)
    expect best.ends_with(`"strip":{"rows":20,"columns":11,"heddles":[2,2,2,2,2,1],"changed":40}}`)
  })
}

test "a design that has its selvedge comes back unchanged" with scenarios {
  with_server(() => {
    call = fit_call("#.##..#. .#..##.# #..##.#.", warp: 2, weft: 2, shafts: 4, pedals: 4)
    _ = expect_unchanged(call.with_selvedge(2))
  })
}

test "a selvedge may take the whole grid" with scenarios {
  with_server(() => {
    call = fit_call("### ###", warp: 3, weft: 3, shafts: 2, pedals: 2)
    for columns in [2, 8] {
      best = last_suggestion(call.with_selvedge(columns))
      expect best.contains(`"changed":3,`) and best.contains(`"grid":["#.#",".#."]`)
    }
  })
}

test "a selvedge never changes a protected cell" with scenarios {
  with_server(() => {
    agreeing = twill_fit().with_protected("##.... .....# ...... ......")
    expect last_suggestion(agreeing.with_selvedge(1)).contains(`"changed":4,`)

    clashing = twill_fit().with_protected("##.... ...... #..... ......")
    expect reason_against(clashing.with_selvedge(1))
      == "the selvedge would change the protected cell in row 3, column 1"
  })
}

test "a selvedge that would be ragged at a seam makes a fit impossible" with scenarios {
  with_server(() => {
    for rows in ["### ### ###", "###"] {
      call = fit_call(rows, warp: 2, weft: 2, shafts: 4, pedals: 4).with_selvedge(1)
      reason = reason_against(call.with_repeat(down: straight(2)))
      expect reason.contains(`"down"`) and reason.contains("selvedge")
      expect reason.contains("an even number of rows would cure")
    }
  })
}

test "any other repeat keeps its selvedge" with scenarios {
  with_server(() => {
    odd = fit_call("### ### ###", warp: 2, weft: 2, shafts: 4, pedals: 4).with_selvedge(1)
    for call in [
      odd.with_repeat(down: mirror(2)),
      odd.with_repeat(down: straight(1)),
      odd.with_repeat(across: straight(2)),
    ] {
      best = last_suggestion(call)
      expect best.contains(`"a","changed":4,`) and best.contains(`"grid":["#.#",".#.","#.#"]`)
    }

    even = fit_call("### ### ### ###", warp: 2, weft: 2, shafts: 4, pedals: 4).with_selvedge(1)
    best = last_suggestion(even.with_repeat(down: straight(2)))
    expect best.contains(`"a","changed":6,`) and best.contains(`"grid":["#.#",".#.","#.#",".#."]`)
  })
}

test "a bad selvedge is refused, and the connection carries on" with scenarios {
  with_server(() => {
    for value in ["0", "9", "-1", "1.5", "true", `"1"`, "[1]"] {
      expect refusal(small_fit("a").with_json("selvedge", value)).contains("selvedge")
    }

    for value in ["1", "null"] {
      for call in [plain_draft(), floats_call("#.", warp: 2, weft: 2)] {
        expect refusal(call.with_json("selvedge", value)).contains("isn't allowed")
      }
    }

    expect ask(plain_draft()) == plain_reply
  })
}

// Draws 48 rows of 48, separated by spaces. Rows and columns count from 1.
fn square(is_marked: fn(Int, Int) -> Bool) -> Text {
  Grid.filled_by(48, 48, (row, column) => is_marked(row + 1, column + 1)).picture().join(" ")
}

fn fewest_changes(call: Call) -> Int { json.parse(last_suggestion(call)).at("changed").int() }

test "a protected block of twill on a blank ground gets a suggestion" with scenarios {
  set_time_limit(120s)
  block = square((row, column) => row is 17..=32 and column is 17..=32)
  design = square((row, column) => row is 17..=32 and column is 17..=32 and (row + column) % 16 < 8)
  call = fit_call(design, warp: 8, weft: 8, shafts: 16, pedals: 16).with_protected(block)
  with_server(() => expect fewest_changes(call) <= 1024)
}

test "so does one on a solid ground, which slants the other way" with scenarios {
  set_time_limit(120s)
  block = square((row, column) => row is 21..=28 and column is 19..=30)
  design = square((row, column) => {
    row is not 21..=28 or column is not 19..=30 or (row - column + 48) % 8 < 3
  })

  call = fit_call(design, warp: 5, weft: 5, shafts: 8, pedals: 8).with_protected(block)
  with_server(() => expect fewest_changes(call) <= 1380)
}

test "a cancel ends a fit, and frees its id" with scenarios {
  with_server(() => {
    cancel = cancel_call("a")
    replies = send("designer", [slow_fit("a"), cancel, small_fit("a")])
    expect replies.last_items(3) == [done("a", "canceled")] + small_fit_replies("a")
    expect refusal(cancel) == "no fit with this id is running"
  })
}

fn replies_to(id: Str, replies: [Text]) -> List<Text> {
  replies.filter(line => line.contains("\"id\":\"{id}\""))
}

// Work takes no time in a scene. So that no fit can end at once, this server's only helper is taken
// for its first ten seconds.
fn busy_main() -> u8 {
  with Helpers = semaphore.Semaphore.new(1) {
    tasks.all(serve, () => { _ = semaphore.with_permit(Helpers, () => tasks.sleep(10s)) }) catch e {
      panic("{e}")
    }
  }

  0
}

test "a fit is refused if its id is running, or if 16 are" with scenarios {
  set_time_limit(120s)
  scenarios.run(busy_main, settings: ["--listen", "127.0.0.1:8090"], () => {
    var replies = send("designer", List.filled_by(17, n => slow_fit("{n}")) + [slow_fit("3")])
    wait(10s)
    replies += send("designer", [])
    expect replies.filter(line => line.contains(`"reply":"error"`)) == [
      `{"reply":"error","id":"16","message":"a connection may run 16 fits at once"}`,
      `{"reply":"error","id":"3","message":"a fit with this id is still running"}`,
    ]
    for n in 0..16 {
      expect replies.count(line => line == done("{n}", "found")) == 1
    }

    expect send("designer", [small_fit("16")]) == small_fit_replies("16")
  })
}

// With `only: []` there are no faults, and just the order of the server's tasks changes.
test "fits that run at once get the replies that each gets alone" with scenarios {
  set_time_limit(120s)
  with_server(() => {
    roomy_call = small_fit("kofi").with_loom(shafts: 4, pedals: 4)
    roomy_replies = send("alone", [roomy_call])
    expect roomy_replies[0].contains(`"changed":0`)

    calls: List<Call> = [small_fit("ama"), roomy_call, plain_draft()]
    clients = simulate(only: [], () => tasks.map_index(3, n => send("client {n}", calls)))
    for replies in clients {
      expect replies_to("ama", replies) == small_fit_replies("ama")
      expect replies_to("kofi", replies) == roomy_replies
      expect replies_to("a", replies) == [plain_reply]
    }
  })
}

// With three or four shafts, this gets a better suggestion in a later round.
fn improving_fit(id: Str, shafts: Int) -> Call {
  rows = "##.#... .#.##.# #....#. .##..#. .##..#. ##.#.## ......."
  fit_call(rows, warp: 2, weft: 2, shafts, pedals: 3).with_id(id)
}

test "fits that stream several suggestions get the same ones on a busy server" with scenarios {
  set_time_limit(120s)
  with_server(() => {
    (ama, kofi) = (improving_fit("ama", shafts: 3), improving_fit("kofi", shafts: 4))
    alone = send("alone", [ama]) + send("alone", [kofi])
    for id in ["ama", "kofi"] {
      counts = replies_to(id, alone).filter_map(line => json.parse(line).at("changed").as_int())
      expect counts is [first, second, ..] and second < first
    }

    // The last client's first fit is canceled partway, and its id is used again.
    calls: List<List<Call>> = [
      [ama, kofi],
      [kofi, plain_draft(), ama],
      [slow_fit("ama"), kofi, cancel_call("ama"), ama],
    ]
    for replies in tasks.map_index(3, n => send("client {n}", calls[n])) {
      after_cancel = replies.find(done("ama", "canceled")).map(at => at + 1) else 0
      expect replies_to("ama", replies[after_cancel..]) + replies_to("kofi", replies) == alone
    }
  })
}

// These faults only hit a connection's own task. fitting.tests has a fault in a search.
test "a fault closes one connection, and harms nobody else" with scenarios {
  with_server(() => {
    calls = "{small_fit("ama").line()}\n"
    answer = simulate(only: [:task_panic], () => write_bytes("unlucky", calls, 1s))
    replies = answer.bytes().utf8_lossy().lines().map(line => copy line)
    expect replies
      == small_fit_replies("ama").first_items(if answer.is_closed() { replies.size } else { 2 })
    expect send("designer", [small_fit("ama")]) == small_fit_replies("ama")
  })
}

test "a client that leaves in the middle of a fit harms nobody" with scenarios {
  with_server(() => {
    _ = write_bytes("hasty", "{slow_fit("a").line()}\n", 0s)
    close("hasty")
    expect send("designer", [small_fit("a")]) == small_fit_replies("a")
  })
}

// The reply to this is larger than a connection holds, so the server has to wait for its client.
fn flooding_call() -> Call {
  rows = List.filled_by(64, row => (if row % 4 < 2 { "##.." } else { "..##" }).repeat(16))
  floats_call(rows.join(" "), warp: 1, weft: 1).with_id("flood")
}

// Sends a fit and a flood, and reads nothing.
fn stall(connection: Str) {
  _ = write_bytes(connection, "{slow_fit("a").line()}\n{flooding_call().line()}\n", 0s)
}

test "a client that stops reading holds up nobody, and misses nothing if it's back within a minute"
    with scenarios {
  with_server(() => {
    prompt = send("prompt", [slow_fit("a"), flooding_call()])
    stall("slow")
    expect send("designer", [small_fit("a")]) == small_fit_replies("a")
    wait(55s)

    replies = send("slow", [])
    expect replies.sum(line => line.size) > 64 << 10
    for id in ["a", "flood"] { expect replies_to(id, replies) == replies_to(id, prompt) }
  })
}

test "a client that stops reading is dropped after a minute" with scenarios {
  with_server(() => {
    stall("slow")
    wait(65s)
    late = write_bytes("slow", "", 1s)
    expect late.is_closed() and not late.bytes().contains(`"weft":`)
    expect send("designer", [small_fit("a")]) == small_fit_replies("a")
  })
}

// This already fits the loom, and its suggestion is larger than a connection holds.
fn large_fit(id: Str) -> Call {
  rows = List.filled_by(256, row => (if row % 2 == 0 { "#." } else { ".#" }).repeat(64))
  fit_call(rows.join(" "), warp: 3, weft: 3, shafts: 2, pedals: 2).with_id(id)
}

test "a client may send a fit for each weaver before it reads anything" with scenarios {
  with_server(() => {
    replies = send("designer", List.filled_by(16, n => large_fit("{n}")))
    for n in 0..16 {
      expect replies_to("{n}", replies) is [suggestion, ending]
        and suggestion.contains(`"changed":0,`)
        and ending == done("{n}", "found")
    }
  })
}

test "a connection is closed a minute after its last fit ends" with scenarios {
  with_server(() => {
    expect send("designer", [small_fit("a")]) == small_fit_replies("a")
    wait(55s)
    expect send("designer", []).is_empty()
    wait(10s)
    expect send("designer", [])
      == [`{"reply":"error","message":"the connection was idle for too long"}`]
  })
}
