// Sends calls to the server of a scene, and reads its replies.
import json
import server/scenarios { write_bytes }
import ./calls { Call }

// Sends lines on the named connection, which stays open, and returns the lines that come back.
pub fn send_lines(connection: Str, lines: [Text]) -> List<Text> {
  text = lines.map(line => "{line}\n").join("")
  write_bytes(connection, text, 1s).bytes().utf8_lossy().lines().map(line => copy line)
}

pub fn send(connection: Str, calls: [Call]) -> List<Text> {
  send_lines(connection, calls.map(call => call.line()))
}

pub fn ask_line(line: Str) -> Text { send_lines("designer", [line]).join("\n") }

pub fn ask(call: Call) -> Text { ask_line(call.line()) }

// Returns the message of the error that answers a line whose id is "a".
pub fn line_refusal(line: Str) -> Text {
  answer = json.parse(ask_line(line))
  expect answer.at("reply").text() == "error" and answer.at("id").text() == "a"
  answer.at("message").text()
}

pub fn refusal(call: Call) -> Text { line_refusal(call.line()) }

pub fn replies_to(id: Str, replies: [Text]) -> List<Text> {
  replies.filter(line => line.contains("\"id\":\"{id}\""))
}

pub fn done(id: Str, outcome: Str) -> Text {
  `{"reply":"done","id":"ID","outcome":"OUTCOME"}`.replace("ID", id).replace("OUTCOME", outcome)
}

// Returns the suggestion's line.
pub fn expect_unchanged(call: Call) -> Text {
  [suggestion, ending] = send("designer", [call]) else panic("there should be one suggestion")
  expect suggestion.contains(`"id":"a","changed":0,`) and ending == done("a", "found")
  suggestion
}

pub fn last_suggestion(call: Call) -> Text {
  [.., suggestion, ending] = send("designer", [call]) else panic("there should be a suggestion")
  expect ending == done("a", "found")
  suggestion
}

pub fn reason_against(call: Call) -> Text {
  answer = json.parse(ask(call))
  expect answer.at("outcome").text() == "impossible"
  answer.at("reason").text()
}
