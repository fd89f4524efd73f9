// What a `fit` with a selvedge suggests, and how it ends.
import json
import server/scenarios
import ../reply
import ../main { with_server }
import ./calls { Call, fit_call, mirror, straight }
import ./client { expect_unchanged, last_suggestion, reason_against }

const twill = "##..## .##..# ..##.. #..##."

fn twill_fit() -> Call { fit_call(twill, warp: 3, weft: 3, shafts: 8, pedals: 8) }

test "a selvedge is drawn in, and its changes are counted" with scenarios {
  with_server(() => {
    best = last_suggestion(twill_fit().with_selvedge(1))
    expect best.contains(`"changed":4,"changes":[".....#","......","#.....","#....#"],`)
    expect best.contains(`"grid":["##..#.",".##..#","#.##..","...###"]`)
    expect best.contains(`"threading":[1,2,3,4,5,6]`)
    _ = expect_unchanged(twill_fit().with_json("selvedge", "null"))
  })
}

test "the rest of the cloth is fitted around the selvedge" with scenarios {
  with_server(() => {
    tight = last_suggestion(twill_fit().with_selvedge(1).with_limits(warp: 2, weft: 2))
    expect tight.contains(`"changed":6,`)
    expect tight.contains(`"grid":["##..#.",".##..#","#.##..",".#..##"]`)

    line = last_suggestion(twill_fit().with_selvedge(1).with_loom(shafts: 5, pedals: 4))
    :suggestion(small) = json.decode<reply.Reply>(line) else panic("that isn't a suggestion")
    expect small.changed == 6
    expect small.grid.map(row => "{row[..1]}{row[5..]}") == ["#.", ".#", "#.", ".#"]
  })
}

test "every copy of a repeat has the selvedge" with scenarios {
  with_server(() => {
    call = twill_fit().with_selvedge(1).with_repeat(down: straight(5), across: mirror(2))
    best = last_suggestion(call)
    expect best.contains(`"id":"a","changed":5,`)
    expect best.contains(`"grid":["##..#.",".##..#","#.##..","...#.#"]`)
    expect best.ends_with(`"strip":{"rows":20,"columns":11,"heddles":[2,2,2,2,2,1],"changed":40}}`)
  })
}

test "a design that has its selvedge comes back unchanged" with scenarios {
  with_server(() => {
    call = fit_call("#.##..#. .#..##.# #..##.#.", warp: 2, weft: 2, shafts: 4, pedals: 4)
    _ = expect_unchanged(call.with_selvedge(2))
  })
}

test "a selvedge may take the whole grid" with scenarios {
  with_server(() => {
    call = fit_call("### ###", warp: 3, weft: 3, shafts: 2, pedals: 2)
    for columns in [2, 8] {
      best = last_suggestion(call.with_selvedge(columns))
      expect best.contains(`"changed":3,`) and best.contains(`"grid":["#.#",".#."]`)
    }
  })
}

test "a selvedge never changes a protected cell" with scenarios {
  with_server(() => {
    agreeing = twill_fit().with_protected("##.... .....# ...... ......")
    expect last_suggestion(agreeing.with_selvedge(1)).contains(`"changed":4,`)

    clashing = twill_fit().with_protected("##.... ...... #..... ......")
    expect reason_against(clashing.with_selvedge(1))
      == "the selvedge would change the protected cell in row 3, column 1"
  })
}

test "a selvedge that would be ragged at a seam makes a fit impossible" with scenarios {
  with_server(() => {
    for rows in ["### ### ###", "###"] {
      call = fit_call(rows, warp: 2, weft: 2, shafts: 4, pedals: 4).with_selvedge(1)
      reason = reason_against(call.with_repeat(down: straight(2)))
      expect reason.contains(`"down"`) and reason.contains("selvedge")
      expect reason.contains("an even number of rows would cure")
    }
  })
}

test "a reason names all three impossible repeats, and then the selvedge's protected cell"
    with scenarios {
  call = fit_call("### ### ###", warp: 1, weft: 1, shafts: 4, pedals: 4)
    .with_protected("... #.. ...")
    .with_selvedge(1)
    .with_repeat(down: straight(2), across: straight(2))
  with_server(() => {
    expect reason_against(call).split_text("; ").list() == [
      `the repeat "down" leaves a thread loose in any cloth with this many rows`,
      `the repeat "across" leaves a thread loose in any cloth with this many columns`,
      `the repeat "down" breaks the selvedge at every seam, which an even number of rows would cure`,
      "the selvedge would change the protected cell in row 2, column 1",
    ]
  })
}

test "a selvedge survives any repeat but an odd number of rows straight down" with scenarios {
  with_server(() => {
    odd = fit_call("### ### ###", warp: 2, weft: 2, shafts: 4, pedals: 4).with_selvedge(1)
    for call in [
      odd.with_repeat(down: mirror(2)),
      odd.with_repeat(down: straight(1)),
      odd.with_repeat(across: straight(2)),
    ] {
      best = last_suggestion(call)
      expect best.contains(`"a","changed":4,`) and best.contains(`"grid":["#.#",".#.","#.#"]`)
    }

    even = fit_call("### ### ### ###", warp: 2, weft: 2, shafts: 4, pedals: 4).with_selvedge(1)
    best = last_suggestion(even.with_repeat(down: straight(2)))
    expect best.contains(`"a","changed":6,`) and best.contains(`"grid":["#.#",".#.","#.#",".#."]`)
  })
}
