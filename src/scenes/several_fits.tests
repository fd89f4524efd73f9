// Fits that run beside other calls, on one connection or on several.
import json
import tasks
import server/scenarios { wait }
import ../main { with_busy_server, with_server }
import ./calls { Call, cancel_call, fit_call }
import ./client { done, refusal, replies_to, send }
import ./sample_calls { plain_draft, plain_reply, slow_fit, small_fit, small_fit_replies }

test "a quick call doesn't wait for a fit" with scenarios {
  with_server(() => {
    replies = send("designer", [slow_fit("ama"), plain_draft()])
    expect replies.has(plain_reply) and replies.last() == done("ama", "found")
  })
}

test "a cancel ends a fit, and frees its id" with scenarios {
  with_server(() => {
    cancel = cancel_call("a")
    replies = send("designer", [slow_fit("a"), cancel, small_fit("a")])
    expect replies.last_items(3) == [done("a", "canceled")] + small_fit_replies("a")
    expect refusal(cancel) == "no fit with this id is running"
  })
}

test "a cancel can't reach a fit on another connection" with scenarios {
  with_busy_server(() => {
    expect send("weaver", [small_fit("a")]).is_empty()
    expect refusal(cancel_call("a")) == "no fit with this id is running"
    wait(10s)
    expect send("weaver", []) == small_fit_replies("a")
  })
}

// With `only: []` there are no faults, and just the order of the server's tasks changes.
test "fits that run at once get the replies that each gets alone" with scenarios {
  set_time_limit(120s)
  with_server(() => {
    roomy_call = small_fit("kofi").with_loom(shafts: 4, pedals: 4)
    roomy_replies = send("alone", [roomy_call])
    expect roomy_replies[0].contains(`"changed":0`)

    calls: List<Call> = [small_fit("ama"), roomy_call, plain_draft()]
    clients = simulate(only: [], () => tasks.map_index(3, n => send("client {n}", calls)))
    for replies in clients {
      expect replies_to("ama", replies) == small_fit_replies("ama")
      expect replies_to("kofi", replies) == roomy_replies
      expect replies_to("a", replies) == [plain_reply]
    }
  })
}

// With three or four shafts, this gets a better suggestion in a later round.
fn improving_fit(id: Str, shafts: Int) -> Call {
  rows = "##.#... .#.##.# #....#. .##..#. .##..#. ##.#.## ......."
  fit_call(rows, warp: 2, weft: 2, shafts, pedals: 3).with_id(id)
}

test "fits that stream several suggestions get the same ones on a busy server" with scenarios {
  set_time_limit(120s)
  with_server(() => {
    (ama, kofi) = (improving_fit("ama", shafts: 3), improving_fit("kofi", shafts: 4))
    alone = send("alone", [ama]) + send("alone", [kofi])
    for id in ["ama", "kofi"] {
      counts = replies_to(id, alone).filter_map(line => json.parse(line).at("changed").as_int())
      expect counts is [first, second, ..] and second < first
    }

    // The last client's first fit is canceled partway, and its id is used again.
    calls: List<List<Call>> = [
      [ama, kofi],
      [kofi, plain_draft(), ama],
      [slow_fit("ama"), kofi, cancel_call("ama"), ama],
    ]
    for replies in tasks.map_index(3, n => send("client {n}", calls[n])) {
      after_cancel = replies.find(done("ama", "canceled")).map(at => at + 1) else 0
      expect replies_to("ama", replies[after_cancel..]) + replies_to("kofi", replies) == alone
    }
  })
}

// This already fits the loom, and its suggestion is larger than a connection holds.
fn large_fit(id: Str) -> Call {
  rows = List.filled_by(256, row => (if row % 2 == 0 { "#." } else { ".#" }).repeat(64))
  fit_call(rows.join(" "), warp: 3, weft: 3, shafts: 2, pedals: 2).with_id(id)
}

test "a client may send a fit for each weaver before it reads anything" with scenarios {
  with_server(() => {
    replies = send("designer", List.filled_by(16, n => large_fit("{n}")))
    for n in 0..16 {
      expect replies_to("{n}", replies) is [suggestion, ending]
        and suggestion.contains(`"changed":0,`)
        and ending == done("{n}", "found")
    }
  })
}
