// Calls that are refused under their id, which leaves the connection open.
import json
import random { Rng }
import server/scenarios { wait }
import ../reply
import ../main { with_busy_server, with_server }
import ./calls { Call, cancel_call, draft_call, fit_call, floats_call, mirror }
import ./client { ask, ask_line, done, line_refusal, refusal, replies_to, send, send_lines }
import ./sample_calls { plain_draft, plain_reply, slow_fit, small_fit, small_fit_replies }

test "a bad call is refused with a reason, and the connection carries on" with scenarios {
  with_server(() => {
    expect refusal(draft_call("#. #")) == `"grid": row 2 isn't as long as row 1`
    expect refusal(draft_call("")) == `"grid": needs at least one cell`
    expect refusal(draft_call("#".repeat(4097) + " .#."))
      == `"grid": may have at most 4096 rows and 4096 columns`
    expect line_refusal(`{"id":"a","call":"draft"}`).contains("grid")
    expect line_refusal(`{"id":"a","call":"dye"}`).contains("call")
    expect ask(plain_draft()) == plain_reply
  })
}

test "protection that's misspelled or the wrong size is refused" with scenarios {
  with_server(() => {
    expect refusal(small_fit("a").with_json("protect", `["#"]`)).contains("protect")
    expect refusal(small_fit("a").with_protected("#"))
      == `"protected": must have as many rows and columns as "grid"`
    expect refusal(small_fit("a").with_loom(shafts: 0, pedals: 2)).contains("loom.shafts")
  })
}

// The calls that may have a repeat.
fn each_kind_of_call(rows: Str) -> List<Call> {
  [
    draft_call(rows),
    floats_call(rows, warp: 2, weft: 2),
    fit_call(rows, warp: 2, weft: 2, shafts: 2, pedals: 2).with_protected(rows.replace("#", ".")),
  ]
}

test "a bad repeat is refused, and the connection carries on" with scenarios {
  with_server(() => {
    for call in each_kind_of_call("#.") {
      for (repeat, words) in [
        (`{"down":{"times":0,"way":"straight"}}`, "down.times"),
        (`{"down":{"times":10001,"way":"straight"}}`, "down.times"),
        (`{"across":{"times":2,"way":"flip"}}`, "across.way"),
        (`{"down":{"times":2}}`, "way"),
        (`{"down":{"way":"straight"}}`, "times"),
        (`{"down":{"times":2,"way":"straight","gap":1}}`, "isn't allowed"),
        (`{"down":null}`, "down"),
        (`{"up":{"times":2,"way":"straight"}}`, "isn't allowed"),
        ("2", "repeat"),
      ] {
        expect refusal(call.with_json("repeat", repeat)).contains(words)
      }

      expect ask(plain_draft()) == plain_reply
    }
  })
}

test "a mirror of a single line is refused, and the connection carries on" with scenarios {
  with_server(() => {
    for times in [1, 2] {
      for call in each_kind_of_call("#.") {
        expect refusal(call.with_repeat(down: mirror(times)))
          == `"repeat.down": can't mirror a single row`
      }

      for call in each_kind_of_call("# .") {
        expect refusal(call.with_repeat(across: mirror(times)))
          == `"repeat.across": can't mirror a single column`
      }
    }

    expect ask(plain_draft()) == plain_reply
  })
}

test "a bad selvedge is refused, and the connection carries on" with scenarios {
  with_server(() => {
    for value in ["0", "9", "-1", "1.5", "true", `"1"`, "[1]"] {
      expect refusal(small_fit("a").with_json("selvedge", value)).contains("selvedge")
    }

    for value in ["1", "null"] {
      for call in [plain_draft(), floats_call("#.", warp: 2, weft: 2)] {
        expect refusal(call.with_json("selvedge", value)).contains("isn't allowed")
      }
    }

    expect ask(plain_draft()) == plain_reply
  })
}

test "a fit is refused if its id is running, or if 16 are" with scenarios {
  set_time_limit(120s)
  with_busy_server(() => {
    var replies = send("designer", List.filled_by(17, n => slow_fit("{n}")) + [slow_fit("3")])
    wait(10s)
    replies += send("designer", [])
    expect replies.filter(line => line.contains(`"reply":"error"`)) == [
      `{"reply":"error","id":"16","message":"a connection may run 16 fits at once"}`,
      `{"reply":"error","id":"3","message":"a fit with this id is still running"}`,
    ]
    for n in 0..16 {
      expect replies.count(line => line == done("{n}", "found")) == 1
    }

    expect send("designer", [small_fit("16")]) == small_fit_replies("16")
  })
}

test "a repeated or unknown field is refused by name, and a running fit carries on" with scenarios {
  (line, message) = each(
    (`{"id":"x","call":"draft","grid":["#."],"grid":[".#"]}`, `"grid": appears twice`),
    (
      `{"id":"x","call":"floats","grid":["#."],"max_float":{"warp":2,"warp":3,"weft":2}}`,
      `"max_float.warp": appears twice`,
    ),
    (`{"id":"x","call":"draft","grid":["#."],"selvedge":1}`, `"selvedge": isn't allowed here`),
    (
      `{"id":"x","call":"fit","grid":["#."],"max_float":{"warp":2,"weft":2},`
        + `"loom":{"shafts":2,"treadles":2}}`,
      `"loom.treadles": isn't allowed here`,
    ),
  )

  with_server(() => {
    alone = send("alone", [slow_fit("ama")])
    replies = send_lines("designer", [slow_fit("ama").line(), line])
    expect replies_to("x", replies)
      == [json.encode(reply.Reply.error(reply.Error { id: "x", message }))]
    expect replies_to("ama", replies) == alone and replies.last() == done("ama", "found")
    expect ask(plain_draft()) == plain_reply
  })
}

test "an unknown field is named, wherever it is and however it's spelled" with scenarios {
  (spelled, shown) = each(
    ("treadles", "treadles"),
    ("ɔkɔ", "ɔkɔ"),
    (`\u0254k\u0254`, "ɔkɔ"),
    ("long".repeat(1000), "long".repeat(25) + "..."),
  )

  repeats = [plain_draft(), floats_call("#. .#", warp: 2, weft: 2), small_fit("a")].map(
    call => call.with_repeat(down: mirror(2), across: mirror(2))
  )
  with_server(() => {
    for call in repeats + [cancel_call("a")] {
      line = call.line()
      for at, byte in line.bytes {
        if byte != '{' { continue }
        expect line_refusal("{line[..at + 1]}\"{spelled}\":1,{line[at + 1..]}")
          .ends_with("{shown}\": isn't allowed here")
      }
    }
  })
}

// Draws some fields from few names, so that they're often repeated, and notes those that are.
fn random_fields(edit rng: Rng, depth: Int, edit repeated: List<Text>) -> List<Text> {
  names: [Str] = ["call", "grid", "loom", "shafts", "treadles", "id"]
  var fields = List<Text>(), given = Set<Text>()
  for _ in 0..rng.between(0, 3) {
    name = names[rng.below(if depth == 0 { 5 } else { 6 })]
    if not given.add(name) { repeated.push(name) }
    fields.push("\"{name}\":{random_value(edit rng, depth + 1, edit repeated)}")
  }

  fields
}

fn random_value(edit rng: Rng, depth: Int, edit repeated: List<Text>) -> Text {
  leaves: [Str] = [`"draft"`, `"fit"`, `["#."]`, "2", "1e999", "null", `"\ud83d"`]
  if depth > 3 or rng.chance(0.4) { return leaves[rng.below(leaves.size)] }
  lists = [0, 0, 1, 150][rng.below(4)]
  fields = random_fields(edit rng, depth, edit repeated)
  "{"[".repeat(lists)}\{{fields.join(",")}}{"]".repeat(lists)}"
}

test "any JSON with one good id is answered under it, and a repeated field is named"
    with scenarios {
  var rng = random.new(each(0..10))
  var calls = List<(Text, List<Text>)>()
  for _ in 0..50 {
    var repeated = List<Text>()
    var fields = random_fields(edit rng, 0, edit repeated)
    fields.insert(rng.between(0, fields.size), `"id":"a"`)
    calls.push(("\{{fields.join(",")}}", repeated))
  }

  with_server(() => {
    for (line, repeated) in calls {
      answer = json.parse(ask_line(line))
      expect answer.at("id").as_text() == "a"
      message = answer.at("message").opt_text() else ""
      expect repeated.any(name => message.ends_with("{name}\": appears twice"))
        == not repeated.is_empty()
    }

    expect ask(plain_draft()) == plain_reply
  })
}
