// What one `fit` suggests, and how it ends, with and without a repeat.
import json
import server/scenarios
import ../grid { Grid }
import ../reply { Alteration, Done, Reply, Strip }
import ../main { with_server }
import ./calls { Call, fit_call, mirror, straight }
import ./client { ask, done, expect_unchanged, last_suggestion, reason_against, send }
import ./sample_calls { small_fit, small_fit_replies }

test "a fit sends its suggestion, and then says that it's done" with scenarios {
  with_server(() => expect send("designer", [small_fit("ama")]) == small_fit_replies("ama"))
}

test "protection that's null is as if left out" with scenarios {
  call = small_fit("ama").with_json("protected", "null")
  with_server(() => expect send("designer", [call]) == small_fit_replies("ama"))
}

test "a fit says why it's impossible if it knows, and else that it found nothing" with scenarios {
  with_server(() => {
    expect ask(small_fit("a").with_protected("#### #### ####"))
      == `{"reply":"done","id":"a","outcome":"impossible",`
        + `"reason":"the protected cells need a shaft for each of columns 1, 2, 4"}`
    expect ask(small_fit("a").with_loom(shafts: 1, pedals: 2)) == done("a", "none_found")
  })
}

test "a design whose strip meets the call comes back unchanged" with scenarios {
  with_server(() => {
    call = fit_call("#. .# #.", warp: 1, weft: 1, shafts: 2, pedals: 2).with_protected(".. .. ..")
    expect not expect_unchanged(call).contains("strip")
    expect expect_unchanged(call.with_repeat(down: mirror(2)))
      .ends_with(`,"strip":{"rows":5,"columns":2,"heddles":[1,1],"changed":0}}`)
    _ = expect_unchanged(call.with_limits(warp: 2, weft: 1).with_repeat(down: straight(2)))
  })
}

test "a fit mends a seam, and counts its changes in the whole strip" with scenarios {
  with_server(() => {
    call = fit_call(".##. #.#. ##.# ..#.", warp: 2, weft: 2, shafts: 4, pedals: 4)
      .with_protected("#### .... .... ....")
    expect not expect_unchanged(call).contains("strip")

    replies = send("designer", [call.with_repeat(down: straight(3), across: mirror(2))])
    expect replies.last_items(2) == [
      `{"reply":"suggestion","id":"a","changed":2,"changes":["....","..##","....","...."],`
        + `"grid":[".##.","#..#","##.#","..#."],"setup":{"shafts":3,"pedals":4,`
        + `"threading":[1,2,3,1],"tie_up":[".##","#..","##.","..#"],"pedal_order":[1,2,3,4]},`
        + `"strip":{"rows":12,"columns":7,"heddles":[3,2,2],"changed":9}}`,
      done("a", "found"),
    ]
  })
}

test "protected cells that join at a seam make a fit impossible" with scenarios {
  with_server(() => {
    call =
      fit_call("#. #. .# #.", warp: 2, weft: 2, shafts: 4, pedals: 4).with_protected("#. #. .. #.")
    _ = expect_unchanged(call)
    expect reason_against(call.with_repeat(down: straight(2)))
      == "the protected cells in column 1 leave a thread loose"
  })
}

test "a repeat that rules out every cloth is named, as well as any protected float" with scenarios {
  with_server(() => {
    down = `the repeat "down" leaves a thread loose in any cloth with this many rows`
    odd = fit_call("#. .# #.", warp: 1, weft: 1, shafts: 2, pedals: 2).with_protected(".. .. ..")
    expect reason_against(odd.with_repeat(down: straight(2))) == down

    single = fit_call("# .", warp: 3, weft: 3, shafts: 2, pedals: 2).with_protected(". .")
    _ = expect_unchanged(single.with_repeat(across: straight(3)))
    expect reason_against(single.with_repeat(across: straight(4)))
      == `the repeat "across" leaves a thread loose in any cloth with this many columns`

    one_row = fit_call("#.", warp: 3, weft: 3, shafts: 2, pedals: 2).with_protected(".#")
    expect reason_against(one_row.with_repeat(down: straight(4)))
      == "{down}; the protected cells in column 2 leave a thread loose"
  })
}

// Draws 48 rows of 48, separated by spaces. Rows and columns count from 1.
fn square(is_marked: fn(Int, Int) -> Bool) -> Text {
  Grid.filled_by(48, 48, (row, column) => is_marked(row + 1, column + 1)).picture().join(" ")
}

fn fewest_changes(call: Call) -> Int { json.parse(last_suggestion(call)).at("changed").int() }

fn twill_block_fit() -> Call {
  block = square((row, column) => row is 17..=32 and column is 17..=32)
  design = square((row, column) => row is 17..=32 and column is 17..=32 and (row + column) % 16 < 8)
  fit_call(design, warp: 8, weft: 8, shafts: 16, pedals: 16).with_protected(block)
}

test "a protected block of twill on a blank ground gets a suggestion" with scenarios {
  set_time_limit(120s)
  with_server(() => expect fewest_changes(twill_block_fit()) <= 1024)
}

fn decoded_replies(call: Call) -> List<Reply> {
  send("designer", [call]).map(line => json.decode<Reply>(line))
}

test "a repeat of once each way gets the same twill as no repeat, and adds a strip" with scenarios {
  set_time_limit(240s)
  with_server(() => {
    alone = decoded_replies(twill_block_fit())
    repeated = decoded_replies(twill_block_fit().with_repeat(down: mirror(1), across: mirror(1)))
    expect repeated is [.., :suggestion(best), :done(Done { outcome: :found, .. })]
      and best.changed <= 1024
    expect repeated.size == alone.size
    for at, sent in repeated {
      :suggestion(offer) = sent else continue
      expect offer.strip is some(Strip { rows: 48, columns: 48, .. })
      expect alone[at] == :suggestion(Alteration { ..offer, strip: none })
    }
  })
}

test "a protected block of twill that slants right, on a solid ground, gets a suggestion"
    with scenarios {
  set_time_limit(120s)
  block = square((row, column) => row is 21..=28 and column is 19..=30)
  design = square((row, column) => {
    row is not 21..=28 or column is not 19..=30 or (row - column + 48) % 8 < 3
  })

  call = fit_call(design, warp: 5, weft: 5, shafts: 8, pedals: 8).with_protected(block)
  with_server(() => expect fewest_changes(call) <= 1380)
}
