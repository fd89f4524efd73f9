// These tests run the real main on a simulated network and clock.
import codec
import json
import random { Rng }
import tasks
import server/scenarios { checkpoint, close, send_sigterm, wait, write_bytes }
import ./grid { Grid }
import ./reply

fn with_server(scenario: fn()) {
  scenarios.run(main, settings: ["--listen", "127.0.0.1:8090"], scenario)
}

// Sends lines on the named connection, which stays open, and returns the lines that come back.
fn send(connection: Str, lines: [Text]) -> List<Text> {
  text = lines.map(line => "{line}\n").join("")
  write_bytes(connection, text, 1s).bytes().utf8_lossy().lines().map(line => copy line)
}

fn ask(line: Str) -> Text { send("designer", [line]).join("\n") }

// Returns the message of the error that answers a call whose id is "a".
fn refusal(line: Str) -> Text {
  answer = json.parse(ask(line))
  expect answer.at("reply").text() == "error" and answer.at("id").text() == "a"
  answer.at("message").text()
}

const plain_call = `{"id":"a","call":"draft","grid":["#.#",".#."]}`

const plain_reply = `{"reply":"draft","id":"a","setup":{"shafts":2,"pedals":2,`
  + `"threading":[1,2,1],"tie_up":["#.",".#"],"pedal_order":[1,2]}}`

test "a draft gives the threading, the tie-up and the pedal order" with scenarios {
  with_server(() => { expect ask(plain_call) == plain_reply })
}

fn with_repeat(call: Str, repeat: Str) -> Text { "{call.trim_suffix("}")},\"repeat\":{repeat}}" }

// One direction of a repeat, as a field of its JSON.
fn copies(direction: Str, times: Int, way: Str) -> Text {
  "\"{direction}\":\{\"times\":{times},\"way\":\"{way}\"}"
}

fn repeating(call: Str, directions: [Text]) -> Text {
  with_repeat(call, "\{{directions.join(",")}}")
}

test "a draft with a repeat has the same setup, and measures the strip" with scenarios {
  with_server(() => {
    call = `{"id":"a","call":"draft","grid":["##..",".##.","..##","#..#"]}`
    alone = ask(call).trim_suffix("}")
    expect alone.contains(`"threading":[1,2,3,4]`)
    expect ask(repeating(call, [copies("down", 10_000, "straight"), copies("across", 4, "mirror")]))
      == alone + `,"strip":{"rows":40000,"columns":13,"heddles":[3,4,4,2]}}`
    expect ask(repeating(call, []))
      == alone + `,"strip":{"rows":4,"columns":4,"heddles":[1,1,1,1]}}`
    expect ask(with_repeat(call, "null")) == ask(call)
  })
}

// The call's id is "a", and its grid is ["#."].
fn expect_bad_repeats_refused(call: Str) {
  for times in [0, 10_001] {
    expect refusal(repeating(call, [copies("down", times, "straight")])).contains("down.times")
  }

  expect refusal(repeating(call, [copies("across", 2, "flip")])).contains("across.way")
  expect refusal(repeating(call, [`"down":{"times":2}`])).contains("way")
  expect refusal(repeating(call, [`"down":{"way":"straight"}`])).contains("times")
  expect refusal(repeating(call, [`"down":{"times":2,"way":"straight","gap":1}`]))
    .contains("isn't allowed")
  expect refusal(repeating(call, [`"down":null`])).contains("down")
  expect refusal(repeating(call, [copies("up", 2, "straight")])).contains("isn't allowed")
  expect refusal(with_repeat(call, "2")).contains("repeat")
  for times in [1, 2] {
    expect refusal(repeating(call, [copies("down", times, "mirror")]))
      == `"repeat.down": can't mirror a single row`
    expect refusal(repeating(call.replace("#.", `#",".`), [copies("across", times, "mirror")]))
      == `"repeat.across": can't mirror a single column`
  }

  expect ask(plain_call) == plain_reply
}

test "a bad repeat is refused, and the connection carries on" with scenarios {
  with_server(() => {
    expect_bad_repeats_refused(`{"id":"a","call":"draft","grid":["#."]}`)
    expect_bad_repeats_refused(floats_call("#.", 2, 2))
    expect_bad_repeats_refused(motif_call("#.", "..", 2, 2, 2))
  })
}

test "loose threads are flagged in both directions and on both faces" with scenarios {
  with_server(() => {
    call =
      `{"id":"a","call":"floats","grid":["#.#.","#...","###."],"max_float":{"warp":2,"weft":2}}`
    expect ask(call)
      == `{"reply":"floats","id":"a","warp":[`
        + `{"row":1,"column":1,"length":3,"face":"front"},`
        + `{"row":1,"column":4,"length":3,"face":"back"}],"weft":[`
        + `{"row":2,"column":2,"length":3,"face":"front"},`
        + `{"row":3,"column":1,"length":3,"face":"back"}]}`
    expect ask(call.replace(`"warp":2`, `"warp":3`)).contains(`"warp":[],"weft":[{`)
    expect refusal(call.replace(`"warp":2`, `"warp":0`)).contains("max_float.warp")
  })
}

// The rows are separated by spaces.
fn floats_call(rows: Str, warp: Int, weft: Int) -> Text {
  `{"id":"a","call":"floats","grid":["ROWS"],`.replace("ROWS", rows.replace(" ", `","`))
    + "\"max_float\":\{\"warp\":{warp},\"weft\":{weft}}}"
}

fn floats_reply(warp: Str, weft: Str) -> Text {
  `{"reply":"floats","id":"a","warp":[WARP],"weft":[WEFT]}`
    .replace("WARP", warp)
    .replace("WEFT", weft)
}

test "a float that crosses a straight seam is listed where it begins" with scenarios {
  with_server(() => {
    call = floats_call("#.# #.. .## #.# ##.", 2, 2)
    expect ask(repeating(call, [copies("down", 1, "straight")])) == floats_reply("", "")
    expect ask(repeating(call, [copies("down", 3, "straight")]))
      == floats_reply(`{"row":4,"column":1,"length":4,"face":"front","seam":true}`, "")
  })
}

test "a float grows where a mirror turns, and only there" with scenarios {
  with_server(() => {
    call = floats_call("##.#... ..#.#.#", 2, 2)
    expect ask(repeating(call, [copies("across", 1, "mirror")]))
      == floats_reply("", `{"row":1,"column":5,"length":3,"face":"front"}`)
    expect ask(repeating(call, [copies("across", 2, "mirror")]))
      == floats_reply("", `{"row":1,"column":5,"length":5,"face":"front","seam":true}`)
    expect ask(repeating(call, [copies("across", 3, "mirror")])) == floats_reply(
      "",
      `{"row":1,"column":1,"length":3,"face":"back","seam":true},`
        + `{"row":1,"column":5,"length":5,"face":"front","seam":true},`
        + `{"row":2,"column":1,"length":3,"face":"front","seam":true}`,
    )
  })
}

test "a thread that never changes face is one float, as long as the strip" with scenarios {
  with_server(() => {
    down = copies("down", 10_000, "straight")
    expect ask(repeating(floats_call("#. ##", 19_999, 2), [down]))
      == floats_reply(`{"row":1,"column":1,"length":20000,"face":"front","seam":true}`, "")
    expect ask(repeating(floats_call("#. ##", 20_000, 2), [down])) == floats_reply("", "")
  })
}

test "a bad call is refused with a reason, and the connection carries on" with scenarios {
  with_server(() => {
    expect refusal(`{"id":"a","call":"draft","grid":["#.","#"]}`)
      == `"grid": row 2 isn't as long as row 1`
    expect refusal(`{"id":"a","call":"draft","grid":[]}`) == `"grid": needs at least one cell`
    expect refusal(plain_call.replace("#.#", "#".repeat(4097)))
      == `"grid": may have at most 4096 rows and 4096 columns`
    expect refusal(`{"id":"a","call":"draft"}`).contains("grid")
    expect refusal(`{"id":"a","call":"dye"}`).contains("call")
    expect ask(plain_call) == plain_reply
  })
}

test "a repeated or unknown field is refused by name, and a running fit carries on" with scenarios {
  (line, message) = each(
    (`{"id":"x","call":"draft","grid":["#."],"grid":[".#"]}`, `"grid": appears twice`),
    (
      `{"id":"x","call":"floats","grid":["#."],"max_float":{"warp":2,"warp":3,"weft":2}}`,
      `"max_float.warp": appears twice`,
    ),
    (`{"id":"x","call":"draft","grid":["#."],"selvedge":1}`, `"selvedge": isn't allowed here`),
    (
      `{"id":"x","call":"fit","grid":["#."],"max_float":{"warp":2,"weft":2},`
        + `"loom":{"shafts":2,"treadles":2}}`,
      `"loom.treadles": isn't allowed here`,
    ),
  )

  with_server(() => {
    alone = send("alone", [slow_call("ama")])
    replies = send("designer", [slow_call("ama"), line])
    expect replies_to("x", replies)
      == [json.encode(reply.Reply.error(reply.Error { id: "x", message }))]
    expect replies_to("ama", replies) == alone and replies.last() == done("ama", "found")
    expect ask(plain_call) == plain_reply
  })
}

// Sends a line on a connection of its own, which has to close. Returns the last error's message.
fn parting_words(line: [u8]) -> Text {
  answer = write_bytes("client {codec.hex(line)}", concat([line, "\n{plain_call}\n"]), 1s)
  expect answer.is_closed()
  :error(reply.Error { id: none, message }) =
    json.decode<reply.Reply>(answer.bytes()) else panic("that isn't an error about the connection")
  message
}

const not_utf8 = "the line isn't UTF-8"
const not_json = "the line isn't valid JSON"

test "a line that isn't a call closes the connection, and is told why" with scenarios {
  with_server(() => {
    expect parting_words(concat([`{"id":"x","call":"draft","grid":["#`, [0xB7], `"]}`])) == not_utf8
    for line in ["hello", "", `{"id":"x","call":"draft","grid":["#.",]}`] {
      expect parting_words(line) == not_json
    }

    for line in [
      `{"id":"x","id":"y","call":"draft","grid":["#."]}`,
      `{"call":"draft","grid":["#."]}`,
      `{"id":"x","\u0069d":"x"}`,
      `{"id":7,"id":"x"}`,
      `{"loom":{"id":"x"}}`,
      "[]",
      `{"id":7}`,
      `{"id":""}`,
    ] {
      expect parting_words(line) == "a call needs one id, which is a string of 1 to 64 bytes"
    }
  })
}

test "a call that's cut short or has a stray byte is told so, wherever that is" with scenarios {
  with_server(() => {
    for at in 1..plain_call.size {
      expect parting_words(plain_call[..at]) == not_json
      expect parting_words(concat([plain_call[..at], [0xB7], plain_call[at..]])) == not_utf8
    }
  })
}

// Draws some fields from few names, so that they're often repeated, and notes those that are.
fn random_fields(edit rng: Rng, depth: Int, edit repeated: List<Text>) -> List<Text> {
  names: [Str] = ["call", "grid", "loom", "shafts", "treadles", "id"]
  var fields = List<Text>(), given = Set<Text>()
  for _ in 0..rng.between(0, 3) {
    name = names[rng.below(if depth == 0 { 5 } else { 6 })]
    if not given.add(name) { repeated.push(name) }
    fields.push("\"{name}\":{random_value(edit rng, depth + 1, edit repeated)}")
  }

  fields
}

fn random_value(edit rng: Rng, depth: Int, edit repeated: List<Text>) -> Text {
  leaves: [Str] = [`"draft"`, `"fit"`, `["#."]`, "2", "1e999", "null", `"\ud83d"`]
  if depth > 3 or rng.chance(0.4) { return leaves[rng.below(leaves.size)] }
  lists = [0, 0, 1, 150][rng.below(4)]
  fields = random_fields(edit rng, depth, edit repeated)
  "{"[".repeat(lists)}\{{fields.join(",")}}{"]".repeat(lists)}"
}

test "any JSON with one good id is answered under it, and a repeated field is named"
    with scenarios {
  var rng = random.new(each(0..10))
  var calls = List<(Text, List<Text>)>()
  for _ in 0..50 {
    var repeated = List<Text>()
    var fields = random_fields(edit rng, 0, edit repeated)
    fields.insert(rng.between(0, fields.size), `"id":"a"`)
    calls.push(("\{{fields.join(",")}}", repeated))
  }

  with_server(() => {
    for (line, repeated) in calls {
      answer = json.parse(ask(line))
      expect answer.at("id").as_text() == "a"
      message = answer.at("message").opt_text() else ""
      expect repeated.any(name => message.ends_with("{name}\": appears twice"))
        == not repeated.is_empty()
    }

    expect ask(plain_call) == plain_reply
  })
}

test "an unknown field is named, wherever it is and however it's spelled" with scenarios {
  (spelled, shown) = each(
    ("treadles", "treadles"),
    ("ɔkɔ", "ɔkɔ"),
    (`\u0254k\u0254`, "ɔkɔ"),
    ("long".repeat(1000), "long".repeat(25) + "..."),
  )

  directions = [copies("down", 2, "mirror"), copies("across", 2, "mirror")]
  with_server(() => {
    for call in [
      repeating(plain_call, directions),
      repeating(floats_call("#. .#", 2, 2), directions),
      repeating(fit_call("a"), directions),
      `{"id":"a","call":"cancel"}`,
    ] {
      for at, byte in call.bytes {
        if byte != '{' { continue }
        expect refusal("{call[..at + 1]}\"{spelled}\":1,{call[at + 1..]}")
          .ends_with("{shown}\": isn't allowed here")
      }
    }
  })
}

test "a shutdown doesn't wait for an idle client" with scenarios {
  with_server(() => {
    expect ask(plain_call) == plain_reply
    since = checkpoint()
    send_sigterm()
    expect since.exit_codes() == [0]
    elapsed_ms = checkpoint().at - since.at
    expect elapsed_ms < 1000
  })
}

// A design of three shafts and three pedals, for a loom with two of each.
fn fit_call(id: Str) -> Text {
  `{"id":"ID","call":"fit","grid":["###.",".#.#","#.#."],`.replace("ID", id)
    + `"max_float":{"warp":3,"weft":3},"loom":{"shafts":2,"pedals":2}}`
}

fn fit_replies(id: Str) -> List<Text> {
  suggestion = `{"reply":"suggestion","id":"ID","changed":1,"changes":[".#..","....","...."],`
    + `"grid":["#.#.",".#.#","#.#."],"setup":{"shafts":2,"pedals":2,"threading":[1,2,1,2],`
    + `"tie_up":["#.",".#"],"pedal_order":[1,2,1]}}`
  [suggestion.replace("ID", id), done(id, "found")]
}

fn done(id: Str, outcome: Str) -> Text {
  `{"reply":"done","id":"ID","outcome":"OUTCOME"}`.replace("ID", id).replace("OUTCOME", outcome)
}

// This needs several changes, so its search runs every round.
fn slow_call(id: Str) -> Text { fit_call(id).replace(".#.#", "####") }

test "a fit sends its suggestion, and then says that it's done" with scenarios {
  with_server(() => expect send("designer", [fit_call("ama")]) == fit_replies("ama"))
}

test "a quick call doesn't wait for a fit" with scenarios {
  with_server(() => {
    replies = send("designer", [slow_call("ama"), plain_call])
    expect replies.has(plain_reply) and replies.last() == done("ama", "found")
  })
}

test "protection that's misspelled or the wrong size is refused" with scenarios {
  with_server(() => {
    expect refusal(fit_call("a").replace(`"loom"`, `"protect":["#"],"loom"`)).contains("protect")
    expect refusal(fit_call("a").replace(`"loom"`, `"protected":["#"],"loom"`))
      == `"protected": must have as many rows and columns as "grid"`
    expect refusal(fit_call("a").replace(`"shafts":2`, `"shafts":0`)).contains("loom.shafts")
  })
}

test "a fit says why it's impossible if it knows, and else that it found nothing" with scenarios {
  with_server(() => {
    expect ask(fit_call("a").replace(`"loom"`, `"protected":["####","####","####"],"loom"`))
      == `{"reply":"done","id":"a","outcome":"impossible",`
        + `"reason":"the protected cells need a shaft for each of columns 1, 2, 4"}`
    expect ask(fit_call("a").replace(`"shafts":2`, `"shafts":1`)) == done("a", "none_found")
  })
}

// The loom has `parts` shafts, and as many pedals.
fn motif_call(rows: Str, protected: Str, warp: Int, weft: Int, parts: Int) -> Text {
  fields = `"fit","protected":["ROWS"],"loom":{"shafts":N,"pedals":N}`
  floats_call(rows, warp, weft).replace(
    `"floats"`,
    fields.replace("ROWS", protected.replace(" ", `","`)).replace("N", "{parts}"),
  )
}

// Returns the suggestion's line.
fn expect_unchanged(call: Str) -> Text {
  [suggestion, ending] = send("designer", [call]) else panic("there should be one suggestion")
  expect suggestion.contains(`"id":"a","changed":0,`) and ending == done("a", "found")
  suggestion
}

test "a design whose strip meets the call comes back unchanged" with scenarios {
  with_server(() => {
    call = motif_call("#. .# #.", ".. .. ..", 1, 1, 2)
    expect not expect_unchanged(call).contains("strip")
    expect expect_unchanged(repeating(call, [copies("down", 2, "mirror")]))
      .ends_with(`,"strip":{"rows":5,"columns":2,"heddles":[1,1],"changed":0}}`)
    _ = expect_unchanged(repeating(call.replace(`"warp":1`, `"warp":2`), [
      copies("down", 2, "straight"),
    ]))
  })
}

test "a fit mends a seam, and counts its changes in the whole strip" with scenarios {
  with_server(() => {
    call = motif_call(".##. #.#. ##.# ..#.", "#### .... .... ....", 2, 2, 4)
    expect not expect_unchanged(call).contains("strip")

    replies = send("designer", [
      repeating(call, [copies("down", 3, "straight"), copies("across", 2, "mirror")]),
    ])
    expect replies.last_items(2) == [
      `{"reply":"suggestion","id":"a","changed":2,"changes":["....","..##","....","...."],`
        + `"grid":[".##.","#..#","##.#","..#."],"setup":{"shafts":3,"pedals":4,`
        + `"threading":[1,2,3,1],"tie_up":[".##","#..","##.","..#"],"pedal_order":[1,2,3,4]},`
        + `"strip":{"rows":12,"columns":7,"heddles":[3,2,2],"changed":9}}`,
      done("a", "found"),
    ]
  })
}

fn reason_against(call: Str) -> Text {
  answer = json.parse(ask(call))
  expect answer.at("outcome").text() == "impossible"
  answer.at("reason").text()
}

test "protected cells that join at a seam make a fit impossible" with scenarios {
  with_server(() => {
    call = motif_call("#. #. .# #.", "#. #. .. #.", 2, 2, 4)
    _ = expect_unchanged(call)
    expect reason_against(repeating(call, [copies("down", 2, "straight")]))
      == "the protected cells in column 1 leave a thread loose"
  })
}

test "a repeat that rules out every cloth is named, as well as any protected float" with scenarios {
  with_server(() => {
    down = `the repeat "down" leaves a thread loose in any cloth with this many rows`
    odd = motif_call("#. .# #.", ".. .. ..", 1, 1, 2)
    expect reason_against(repeating(odd, [copies("down", 2, "straight")])) == down

    single = motif_call("# .", ". .", 3, 3, 2)
    _ = expect_unchanged(repeating(single, [copies("across", 3, "straight")]))
    expect reason_against(repeating(single, [copies("across", 4, "straight")]))
      == `the repeat "across" leaves a thread loose in any cloth with this many columns`

    expect reason_against(repeating(motif_call("#.", ".#", 3, 3, 2), [
      copies("down", 4, "straight"),
    ])) == "{down}; the protected cells in column 2 leave a thread loose"
  })
}

fn with_selvedge(call: Str, value: Str) -> Text { "{call.trim_suffix("}")},\"selvedge\":{value}}" }

// A fit with nothing protected, and the same limit both ways.
fn edged_call(rows: Str, selvedge: Str, limit: Int, shafts: Int, pedals: Int) -> Text {
  fields = "\"fit\",\"loom\":\{\"shafts\":{shafts},\"pedals\":{pedals}}"
  with_selvedge(floats_call(rows, limit, limit).replace(`"floats"`, fields), selvedge)
}

fn last_suggestion(call: Str) -> Text {
  [.., suggestion, ending] = send("designer", [call]) else panic("there should be a suggestion")
  expect ending == done("a", "found")
  suggestion
}

const twill = "##..## .##..# ..##.. #..##."

test "a selvedge is drawn in, and its changes are counted" with scenarios {
  with_server(() => {
    best = last_suggestion(edged_call(twill, "1", 3, 8, 8))
    expect best.contains(`"changed":4,"changes":[".....#","......","#.....","#....#"],`)
    expect best.contains(`"grid":["##..#.",".##..#","#.##..","...###"]`)
    expect best.contains(`"threading":[1,2,3,4,5,6]`)
    _ = expect_unchanged(edged_call(twill, "null", 3, 8, 8))
  })
}

test "the rest of the cloth is fitted around the selvedge" with scenarios {
  with_server(() => {
    tight = last_suggestion(edged_call(twill, "1", 2, 8, 8))
    expect tight.contains(`"changed":6,`)
    expect tight.contains(`"grid":["##..#.",".##..#","#.##..",".#..##"]`)

    line = last_suggestion(edged_call(twill, "1", 3, 5, 4))
    :suggestion(small) = json.decode<reply.Reply>(line) else panic("that isn't a suggestion")
    expect small.changed == 6
    expect small.grid.map(row => "{row[..1]}{row[5..]}") == ["#.", ".#", "#.", ".#"]
  })
}

test "every copy of a repeat has the selvedge" with scenarios {
  with_server(() => {
    directions = [copies("down", 5, "straight"), copies("across", 2, "mirror")]
    best = last_suggestion(repeating(edged_call(twill, "1", 3, 8, 8), directions))
    expect best.contains(`"id":"a","changed":5,`)
    expect best.contains(`"grid":["##..#.",".##..#","#.##..","...#.#"]`)
    expect best.ends_with(`"strip":{"rows":20,"columns":11,"heddles":[2,2,2,2,2,1],"changed":40}}`)
  })
}

test "a design that has its selvedge comes back unchanged" with scenarios {
  with_server(() => {
    _ = expect_unchanged(edged_call("#.##..#. .#..##.# #..##.#.", "2", 2, 4, 4))
  })
}

test "a selvedge may take the whole grid" with scenarios {
  with_server(() => {
    for selvedge in ["2", "8"] {
      best = last_suggestion(edged_call("### ###", selvedge, 3, 2, 2))
      expect best.contains(`"changed":3,`) and best.contains(`"grid":["#.#",".#."]`)
    }
  })
}

test "a selvedge never changes a protected cell" with scenarios {
  with_server(() => {
    agreeing = motif_call(twill, "##.... .....# ...... ......", 3, 3, 8)
    expect last_suggestion(with_selvedge(agreeing, "1")).contains(`"changed":4,`)

    clashing = motif_call(twill, "##.... ...... #..... ......", 3, 3, 8)
    expect reason_against(with_selvedge(clashing, "1"))
      == "the selvedge would change the protected cell in row 3, column 1"
  })
}

test "a selvedge that would be ragged at a seam makes a fit impossible" with scenarios {
  with_server(() => {
    for rows in ["### ### ###", "###"] {
      reason =
        reason_against(repeating(edged_call(rows, "1", 2, 4, 4), [copies("down", 2, "straight")]))
      expect reason.contains(`"down"`) and reason.contains("selvedge")
      expect reason.contains("an even number of rows would cure")
    }
  })
}

test "any other repeat keeps its selvedge" with scenarios {
  with_server(() => {
    odd = edged_call("### ### ###", "1", 2, 4, 4)
    for direction in [
      copies("down", 2, "mirror"),
      copies("down", 1, "straight"),
      copies("across", 2, "straight"),
    ] {
      best = last_suggestion(repeating(odd, [direction]))
      expect best.contains(`"a","changed":4,`) and best.contains(`"grid":["#.#",".#.","#.#"]`)
    }

    even = edged_call("### ### ### ###", "1", 2, 4, 4)
    best = last_suggestion(repeating(even, [copies("down", 2, "straight")]))
    expect best.contains(`"a","changed":6,`) and best.contains(`"grid":["#.#",".#.","#.#",".#."]`)
  })
}

test "a bad selvedge is refused, and the connection carries on" with scenarios {
  with_server(() => {
    for value in ["0", "9", "-1", "1.5", "true", `"1"`, "[1]"] {
      expect refusal(with_selvedge(fit_call("a"), value)).contains("selvedge")
    }

    for value in ["1", "null"] {
      expect refusal(with_selvedge(plain_call, value)).contains("isn't allowed")
      expect refusal(with_selvedge(floats_call("#.", 2, 2), value)).contains("isn't allowed")
    }

    expect ask(plain_call) == plain_reply
  })
}

// Draws 48 rows of 48, separated by spaces. Rows and columns count from 1.
fn square(is_marked: fn(Int, Int) -> Bool) -> Text {
  Grid.filled_by(48, 48, (row, column) => is_marked(row + 1, column + 1)).picture().join(" ")
}

fn fewest_changes(call: Str) -> Int { json.parse(last_suggestion(call)).at("changed").int() }

test "a protected block of twill on a blank ground gets a suggestion" with scenarios {
  set_time_limit(120s)
  block = square((row, column) => row is 17..=32 and column is 17..=32)
  design = square((row, column) => row is 17..=32 and column is 17..=32 and (row + column) % 16 < 8)
  with_server(() => expect fewest_changes(motif_call(design, block, 8, 8, 16)) <= 1024)
}

test "so does one on a solid ground, which slants the other way" with scenarios {
  set_time_limit(120s)
  block = square((row, column) => row is 21..=28 and column is 19..=30)
  design = square((row, column) => {
    row is not 21..=28 or column is not 19..=30 or (row - column + 48) % 8 < 3
  })

  with_server(() => expect fewest_changes(motif_call(design, block, 5, 5, 8)) <= 1380)
}

test "a cancel ends a fit, and frees its id" with scenarios {
  with_server(() => {
    cancel = `{"id":"a","call":"cancel"}`
    replies = send("designer", [slow_call("a"), cancel, fit_call("a")])
    expect replies.last_items(3) == [done("a", "canceled")] + fit_replies("a")
    expect refusal(cancel) == "no fit with this id is running"
  })
}

fn replies_to(id: Str, replies: [Text]) -> List<Text> {
  replies.filter(line => line.contains("\"id\":\"{id}\""))
}

// Work takes no time in a scene. So that no fit can end at once, this server's only helper is taken
// for its first ten seconds.
fn busy_main() -> u8 {
  with Helpers = semaphore.Semaphore.new(1) {
    tasks.all(serve, () => { _ = semaphore.with_permit(Helpers, () => tasks.sleep(10s)) }) catch e {
      panic("{e}")
    }
  }

  0
}

test "a fit is refused if its id is running, or if 16 are" with scenarios {
  set_time_limit(120s)
  scenarios.run(busy_main, settings: ["--listen", "127.0.0.1:8090"], () => {
    var replies = send("designer", List.filled_by(17, n => slow_call("{n}")) + [slow_call("3")])
    wait(10s)
    replies += send("designer", [])
    expect replies.filter(line => line.contains(`"reply":"error"`)) == [
      `{"reply":"error","id":"16","message":"a connection may run 16 fits at once"}`,
      `{"reply":"error","id":"3","message":"a fit with this id is still running"}`,
    ]
    for n in 0..16 {
      expect replies.count(line => line == done("{n}", "found")) == 1
    }

    expect send("designer", [fit_call("16")]) == fit_replies("16")
  })
}

// With `only: []` there are no faults, and just the order of the server's tasks changes.
test "fits that run at once get the replies that each gets alone" with scenarios {
  set_time_limit(120s)
  with_server(() => {
    roomy_call = fit_call("kofi").replace(`"shafts":2,"pedals":2`, `"shafts":4,"pedals":4`)
    roomy_replies = send("alone", [roomy_call])
    expect roomy_replies[0].contains(`"changed":0`)

    calls: List<Text> = [fit_call("ama"), roomy_call, plain_call]
    clients = simulate(only: [], () => tasks.map_index(3, n => send("client {n}", calls)))
    for replies in clients {
      expect replies_to("ama", replies) == fit_replies("ama")
      expect replies_to("kofi", replies) == roomy_replies
      expect replies_to("a", replies) == [plain_reply]
    }
  })
}

// With three or four shafts, this gets a better suggestion in a later round.
fn improving_call(id: Str, shafts: Int) -> Text {
  call = `{"id":"ID","call":"fit","grid":["##.#...",".#.##.#","#....#.",".##..#.",".##..#.",`
    + `"##.#.##","......."],"max_float":{"warp":2,"weft":2},"loom":{"shafts":N,"pedals":3}}`
  call.replace("ID", id).replace("N", "{shafts}")
}

test "fits that stream several suggestions get the same ones on a busy server" with scenarios {
  set_time_limit(120s)
  with_server(() => {
    (ama, kofi) = (improving_call("ama", 3), improving_call("kofi", 4))
    alone = send("alone", [ama]) + send("alone", [kofi])
    for id in ["ama", "kofi"] {
      counts = replies_to(id, alone).filter_map(line => json.parse(line).at("changed").as_int())
      expect counts is [first, second, ..] and second < first
    }

    // The last client's first fit is canceled partway, and its id is used again.
    cancel = `{"id":"ama","call":"cancel"}`
    calls: List<List<Text>> = [
      [ama, kofi],
      [kofi, plain_call, ama],
      [slow_call("ama"), kofi, cancel, ama],
    ]
    for replies in tasks.map_index(3, n => send("client {n}", calls[n])) {
      after_cancel = replies.find(done("ama", "canceled")).map(at => at + 1) else 0
      expect replies_to("ama", replies[after_cancel..]) + replies_to("kofi", replies) == alone
    }
  })
}

// These faults only hit a connection's own task. fitting.tests has a fault in a search.
test "a fault closes one connection, and harms nobody else" with scenarios {
  with_server(() => {
    calls = "{fit_call("ama")}\n"
    answer = simulate(only: [:task_panic], () => write_bytes("unlucky", calls, 1s))
    replies = answer.bytes().utf8_lossy().lines().map(line => copy line)
    expect replies
      == fit_replies("ama").first_items(if answer.is_closed() { replies.size } else { 2 })
    expect send("designer", [fit_call("ama")]) == fit_replies("ama")
  })
}

test "a client that leaves in the middle of a fit harms nobody" with scenarios {
  with_server(() => {
    _ = write_bytes("hasty", "{slow_call("a")}\n", 0s)
    close("hasty")
    expect send("designer", [fit_call("a")]) == fit_replies("a")
  })
}

// The reply to this is larger than a connection holds, so the server has to wait for its client.
fn flooding_call() -> Text {
  picture = List.filled_by(64, row => (if row % 4 < 2 { "##.." } else { "..##" }).repeat(16))
  `{"id":"flood","call":"floats","max_float":{"warp":1,"weft":1},"grid":GRID}`.replace(
    "GRID",
    json.encode(picture),
  )
}

// Sends a fit and a flood, and reads nothing.
fn stall(connection: Str) {
  _ = write_bytes(connection, "{slow_call("a")}\n{flooding_call()}\n", 0s)
}

test "a client that stops reading holds up nobody, and misses nothing if it's back within a minute"
    with scenarios {
  with_server(() => {
    prompt = send("prompt", [slow_call("a"), flooding_call()])
    stall("slow")
    expect send("designer", [fit_call("a")]) == fit_replies("a")
    wait(55s)

    replies = send("slow", [])
    expect replies.sum(line => line.size) > 64 << 10
    for id in ["a", "flood"] { expect replies_to(id, replies) == replies_to(id, prompt) }
  })
}

test "a client that stops reading is dropped after a minute" with scenarios {
  with_server(() => {
    stall("slow")
    wait(65s)
    late = write_bytes("slow", "", 1s)
    expect late.is_closed() and not late.bytes().contains(`"weft":`)
    expect send("designer", [fit_call("a")]) == fit_replies("a")
  })
}

// This already fits the loom, and its suggestion is larger than a connection holds.
fn large_fit_call(id: Str) -> Text {
  picture = List.filled_by(256, row => (if row % 2 == 0 { "#." } else { ".#" }).repeat(64))
  fit_call(id).replace(`["###.",".#.#","#.#."]`, json.encode(picture))
}

test "a client may send a fit for each weaver before it reads anything" with scenarios {
  with_server(() => {
    replies = send("designer", List.filled_by(16, n => large_fit_call("{n}")))
    for n in 0..16 {
      expect replies_to("{n}", replies) is [suggestion, ending]
        and suggestion.contains(`"changed":0,`)
        and ending == done("{n}", "found")
    }
  })
}

test "a connection is closed a minute after its last fit ends" with scenarios {
  with_server(() => {
    expect send("designer", [fit_call("a")]) == fit_replies("a")
    wait(55s)
    expect send("designer", []).is_empty()
    wait(10s)
    expect send("designer", [])
      == [`{"reply":"error","message":"the connection was idle for too long"}`]
  })
}
