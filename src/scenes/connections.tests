// What ends a connection, and that one client's trouble harms no other.
import codec
import json
import server/scenarios { checkpoint, close, send_sigterm, wait, write_bytes }
import ../reply
import ../main { with_server }
import ./calls { Call, draft_call, floats_call }
import ./client { ask, ask_line, replies_to, send }
import ./sample_calls { plain_draft, plain_reply, slow_fit, small_fit, small_fit_replies }

// Expects just an error with no id, and that the connection has closed. Returns the message.
fn last_error(answer: scenarios.Reply) -> Text {
  expect answer.is_closed()
  :error(reply.Error { id: none, message }) =
    json.decode<reply.Reply>(answer.bytes()) else panic("that isn't an error about the connection")
  message
}

// Sends a line on a connection of its own, which has to close before the call that follows it.
fn parting_words(line: [u8]) -> Text {
  lines = concat([line, "\n{plain_draft().line()}\n"])
  last_error(write_bytes("client {codec.hex(line)}", lines, 1s))
}

const not_utf8 = "the line isn't UTF-8"
const not_json = "the line isn't valid JSON"

test "a line that isn't a call closes the connection, and is told why" with scenarios {
  with_server(() => {
    expect parting_words(concat([`{"id":"x","call":"draft","grid":["#`, [0xB7], `"]}`])) == not_utf8
    for line in ["hello", "", `{"id":"x","call":"draft","grid":["#.",]}`] {
      expect parting_words(line) == not_json
    }

    for line in [
      `{"id":"x","id":"y","call":"draft","grid":["#."]}`,
      `{"call":"draft","grid":["#."]}`,
      `{"id":"x","\u0069d":"x"}`,
      `{"id":7,"id":"x"}`,
      `{"loom":{"id":"x"}}`,
      "[]",
      `{"id":7}`,
      `{"id":""}`,
    ] {
      expect parting_words(line) == "a call needs one id, which is a string of 1 to 64 bytes"
    }
  })
}

test "a call that's cut short or has a stray byte is told so, wherever that is" with scenarios {
  line = plain_draft().line()
  with_server(() => {
    for at in 1..line.size {
      expect parting_words(line[..at]) == not_json
      expect parting_words(concat([line[..at], [0xB7], line[at..]])) == not_utf8
    }
  })
}

test "a line may have a byte-order mark and a carriage return" with scenarios {
  line = draft_call("#. .#").line()
  with_server(() => {
    expected = ask_line(line)
    expect expected.starts_with(`{"reply":"draft","id":"a",`)
    expect ask_line("\u{FEFF}{line}\r") == expected
  })
}

test "a call may be padded to 1 MiB, and one more byte closes the connection" with scenarios {
  line = draft_call("#. .#").line()
  with_server(() => {
    expected = ask_line(line)
    expect expected.starts_with(`{"reply":"draft","id":"a",`)
    expect ask_line(line.pad_end(1_048_576)) == expected

    answer = write_bytes("designer", "{line.pad_end(1_048_577)}\n", 1s)
    expect last_error(answer) == "a line may have at most 1048576 bytes"
  })
}

test "a connection is closed a minute after its last fit ends" with scenarios {
  with_server(() => {
    expect send("designer", [small_fit("a")]) == small_fit_replies("a")
    wait(55s)
    expect send("designer", []).is_empty()
    wait(10s)
    expect send("designer", [])
      == [`{"reply":"error","message":"the connection was idle for too long"}`]
  })
}

test "a shutdown doesn't wait for an idle client" with scenarios {
  with_server(() => {
    expect ask(plain_draft()) == plain_reply
    since = checkpoint()
    send_sigterm()
    expect since.exit_codes() == [0]
    elapsed_ms = checkpoint().at - since.at
    expect elapsed_ms < 1000
  })
}

test "a waiting client is told of a shutdown, and its connection closes" with scenarios {
  with_server(() => {
    expect ask(plain_draft()) == plain_reply
    send_sigterm()
    answer = write_bytes("designer", "", 1s)
    expect answer.bytes().utf8_lossy()
      == `{"reply":"error","message":"the server is shutting down"}` + "\n"
    expect answer.is_closed()
  })
}

// These faults only hit a connection's own task. fitting.tests has a fault in a search.
test "a fault closes one connection, and harms nobody else" with scenarios {
  with_server(() => {
    calls = "{small_fit("ama").line()}\n"
    answer = simulate(only: [:task_panic], () => write_bytes("unlucky", calls, 1s))
    replies = answer.bytes().utf8_lossy().lines().map(line => copy line)
    expect replies
      == small_fit_replies("ama").first_items(if answer.is_closed() { replies.size } else { 2 })
    expect send("designer", [small_fit("ama")]) == small_fit_replies("ama")
  })
}

test "a client that leaves in the middle of a fit harms nobody" with scenarios {
  with_server(() => {
    _ = write_bytes("hasty", "{slow_fit("a").line()}\n", 0s)
    close("hasty")
    expect send("designer", [small_fit("a")]) == small_fit_replies("a")
  })
}

// The reply to this is larger than a connection holds, so the server has to wait for its client.
fn flooding_call() -> Call {
  rows = List.filled_by(64, row => (if row % 4 < 2 { "##.." } else { "..##" }).repeat(16))
  floats_call(rows.join(" "), warp: 1, weft: 1).with_id("flood")
}

// Sends a fit and a flood, and reads nothing.
fn stall(connection: Str) {
  _ = write_bytes(connection, "{slow_fit("a").line()}\n{flooding_call().line()}\n", 0s)
}

test "a client that stops reading holds up nobody, and misses nothing if it's back within a minute"
    with scenarios {
  with_server(() => {
    prompt = send("prompt", [slow_fit("a"), flooding_call()])
    stall("slow")
    expect send("designer", [small_fit("a")]) == small_fit_replies("a")
    wait(55s)

    replies = send("slow", [])
    expect replies.sum(line => line.size) > 64 << 10
    for id in ["a", "flood"] { expect replies_to(id, replies) == replies_to(id, prompt) }
  })
}

test "a client that stops reading is dropped after a minute" with scenarios {
  with_server(() => {
    stall("slow")
    wait(65s)
    late = write_bytes("slow", "", 1s)
    expect late.is_closed() and not late.bytes().contains(`"weft":`)
    expect send("designer", [small_fit("a")]) == small_fit_replies("a")
  })
}
