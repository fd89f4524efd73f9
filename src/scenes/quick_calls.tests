// What `draft` and `floats` answer, with and without a repeat.
import server/scenarios
import ../main { with_server }
import ./calls { draft_call, floats_call, mirror, straight }
import ./client { ask, refusal }
import ./sample_calls { plain_draft, plain_reply }

test "a draft gives the threading, the tie-up and the pedal order" with scenarios {
  with_server(() => { expect ask(plain_draft()) == plain_reply })
}

test "a thread that's never lifted has a shaft, and a row that lifts nothing has a pedal"
    with scenarios {
  with_server(() => {
    expect ask(draft_call(".#. ... ##."))
      == `{"reply":"draft","id":"a","setup":{"shafts":3,"pedals":3,"threading":[1,2,3],`
        + `"tie_up":[".#.","...","##."],"pedal_order":[1,2,3]}}`
  })
}

test "a draft with a repeat has the same setup, and measures the strip" with scenarios {
  with_server(() => {
    call = draft_call("##.. .##. ..## #..#")
    alone = ask(call).trim_suffix("}")
    expect alone.contains(`"threading":[1,2,3,4]`)
    expect ask(call.with_repeat(down: straight(10_000), across: mirror(4)))
      == alone + `,"strip":{"rows":40000,"columns":13,"heddles":[3,4,4,2]}}`
    expect ask(call.with_repeat()) == alone + `,"strip":{"rows":4,"columns":4,"heddles":[1,1,1,1]}}`
    expect ask(call.with_json("repeat", "null")) == ask(call)
  })
}

test "loose threads are flagged in both directions and on both faces" with scenarios {
  with_server(() => {
    call = floats_call("#.#. #... ###.", warp: 2, weft: 2)
    expect ask(call)
      == `{"reply":"floats","id":"a","warp":[`
        + `{"row":1,"column":1,"length":3,"face":"front"},`
        + `{"row":1,"column":4,"length":3,"face":"back"}],"weft":[`
        + `{"row":2,"column":2,"length":3,"face":"front"},`
        + `{"row":3,"column":1,"length":3,"face":"back"}]}`
    expect ask(call.with_limits(warp: 3, weft: 2)).contains(`"warp":[],"weft":[{`)
    expect refusal(call.with_limits(warp: 0, weft: 2)).contains("max_float.warp")
  })
}

fn floats_reply(warp: Str, weft: Str) -> Text {
  "\{\"reply\":\"floats\",\"id\":\"a\",\"warp\":[{warp}],\"weft\":[{weft}]}"
}

test "a float that crosses a straight seam is listed where it begins" with scenarios {
  with_server(() => {
    call = floats_call("#.# #.. .## #.# ##.", warp: 2, weft: 2)
    expect ask(call.with_repeat(down: straight(1))) == floats_reply("", "")
    expect ask(call.with_repeat(down: straight(3)))
      == floats_reply(`{"row":4,"column":1,"length":4,"face":"front","seam":true}`, "")
  })
}

test "a float grows where a mirror turns, and only there" with scenarios {
  with_server(() => {
    call = floats_call("##.#... ..#.#.#", warp: 2, weft: 2)
    expect ask(call.with_repeat(across: mirror(1)))
      == floats_reply("", `{"row":1,"column":5,"length":3,"face":"front"}`)
    expect ask(call.with_repeat(across: mirror(2)))
      == floats_reply("", `{"row":1,"column":5,"length":5,"face":"front","seam":true}`)
    expect ask(call.with_repeat(across: mirror(3))) == floats_reply(
      "",
      `{"row":1,"column":1,"length":3,"face":"back","seam":true},`
        + `{"row":1,"column":5,"length":5,"face":"front","seam":true},`
        + `{"row":2,"column":1,"length":3,"face":"front","seam":true}`,
    )
  })
}

test "a thread that never changes face is one float, as long as the strip" with scenarios {
  with_server(() => {
    down = straight(10_000)
    expect ask(floats_call("#. ##", warp: 19_999, weft: 2).with_repeat(down))
      == floats_reply(`{"row":1,"column":1,"length":20000,"face":"front","seam":true}`, "")
    expect ask(floats_call("#. ##", warp: 20_000, weft: 2).with_repeat(down))
      == floats_reply("", "")
  })
}
