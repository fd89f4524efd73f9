// Calls that several subjects use, and their replies.
import server/scenarios
import ./calls { Call, draft_call, fit_call }
import ./client { done }

pub fn plain_draft() -> Call { draft_call("#.# .#.") }

pub const plain_reply = `{"reply":"draft","id":"a","setup":{"shafts":2,"pedals":2,`
  + `"threading":[1,2,1],"tie_up":["#.",".#"],"pedal_order":[1,2]}}`

// A design of three shafts and three pedals, for a loom with two of each.
pub fn small_fit(id: Str) -> Call {
  fit_call("###. .#.# #.#.", warp: 3, weft: 3, shafts: 2, pedals: 2).with_id(id)
}

pub fn small_fit_replies(id: Str) -> List<Text> {
  suggestion = `{"reply":"suggestion","id":"ID","changed":1,"changes":[".#..","....","...."],`
    + `"grid":["#.#.",".#.#","#.#."],"setup":{"shafts":2,"pedals":2,"threading":[1,2,1,2],`
    + `"tie_up":["#.",".#"],"pedal_order":[1,2,1]}}`
  [suggestion.replace("ID", id), done(id, "found")]
}

// This needs several changes, so its search runs every round.
pub fn slow_fit(id: Str) -> Call {
  fit_call("###. #### #.#.", warp: 3, weft: 3, shafts: 2, pedals: 2).with_id(id)
}
