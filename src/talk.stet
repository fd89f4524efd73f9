// Handles one connection: it reads each call, and sends the replies.
import net
import tasks
import server/listener { Connection }
import ./board { Board, Fits }
import ./call_line { makes_call }
import ./fitting
import ./grid { Grid, depicts }
import ./repeat { Repeat }
import ./reply { Reply }
import ./request { Refusal, Request }

// At worst, a design has as many loose threads as cells.
const float_reply_memory_per_cell = 200

// This has room for all of a connection's fits, and a quick call.
const max_read_ahead = (board.max_fits + 1) * call_line.max_size

pub const options: listener.Options = listener.Options {
  read_timeout: 60s,  // This is set because `next_line` changes the idle timeout, its default.
  shutdown_timeout: 4s,
  files_per_connection: 0,
  memory_per_connection: 64 << 20,
  // With 16 cores, the largest searches, floats reply and read-ahead come to about 160 MB at once.
  limits: tasks.Limits { cpu: :per_slice(10s), memory: 256 << 20 },
}

pub fn handle_connection(edit connection: Connection) {
  // Only these functions, which have claims on what they pass, start a fit or speak for one.
  claim never uses Fits.start except [answer]
  claim never uses Fits.post except [fitting.stream_suggestions, Board.finish]
  claim never uses Fits.finish except [fitting.finish_job, cancel_fit]
  claim never uses cancel_fit except [answer]

  // A client that's still sending may not be reading yet. So whenever a reply has to wait, there's
  // room for 16 of the longest lines to arrive meanwhile.
  claim never uses Connection.send except [Connection.send_while_reading]
  claim before Connection.send_while_reading(_, _, room) { room > 16 << 20 }

  with Fits = Board.new() {
    tasks.cancel_when(() => answer_calls(edit connection), () => fitting.run_jobs())
  }
}

fn answer_calls(edit connection: Connection) {
  loop {
    line = next_line(edit connection) catch :closed { return finish_fits(edit connection) }

    // This closes the connection, since the client may be speaking some other protocol.
    id = call_line.id_of(line) catch e { return send_last(edit connection, "{e}") }
    response = answer(edit connection, line) catch Refusal { message } {
      Reply.error(reply.Error { id, message })
    }

    if response is some(ready) {
      send_mail(edit connection)  // so that a late cancel's error follows the call's `done`
      send(edit connection, ready.line())
    }
  }
}

// Sends what the searches find, until the client's next line has arrived.
fn next_line(edit connection: Connection) -> List<u8> {
  quiet_since = Clock.monotonic()
  loop {
    send_mail(edit connection)

    // The timeout counts from the client's last input, but waiting for a search isn't being idle.
    waited = Clock.monotonic() - quiet_since
    connection.idle_timeout = if Fits.is_empty() { waited + options.idle_timeout } else { forever }
    connection.mark_idle()
    line = connection.read_line_or(call_line.max_size, Fits.notify(), () => Fits.has_mail())
    return line else continue
  }
}

// A client that has closed its sending side may still be reading. Only a send can show that it's
// gone, so it gets `working` while there's no news, or its searches would run on for nobody.
fn finish_fits(edit connection: Connection) {
  if connection.buffered_size() > 0 {
    return send_last(edit connection, "the last line didn't end with a newline")
  }

  while not Fits.is_empty() {
    if listener.is_draining() { fail listener.EndReason.draining }
    news = connection.wait_for(Fits.notify(), 1s, () => Fits.has_mail())
    if news is :timed_out { send(edit connection, Reply.working.line()) }
    send_mail(edit connection)
    connection.mark_idle()
  }
}

fn send(edit connection: Connection, lines: Str) {
  connection.send_while_reading(lines, max_read_ahead)
}

fn send_last(edit connection: Connection, message: Str) {
  send(edit connection, last_line(message))
}

fn send_mail(edit connection: Connection) {
  if Fits.has_mail() { send(edit connection, Fits.take_mail()) }
}

// A quick call's reply has its id, and is right for the grid, repeat and limits that it gave.
spec fn answers(response: Reply?, asked: Request) -> Bool {
  match asked {
    :draft(call) => response is some(:draft(sent)) and sent.id == call.id and any design: Grid {
      depicts(call.grid, design)
        and reply.is_smallest_draft(sent.setup, design)
        and reply.measures(sent.strip, sent.setup, call.repeat)
    }
    :floats(call) => response is some(:floats(sent)) and sent.id == call.id and any design: Grid {
      depicts(call.grid, design)
        and reply.flags_loose_threads(sent, design, call.max_float, Repeat.or_once(call.repeat))
    }
    :fit(_) | :cancel(_) => response is none
  }
}

// Returns none if the call is answered through the board.
fn answer(edit connection: Connection, line: [u8]) -> Reply? {
  claim every asked: Request {
    if succeeds and makes_call(line, asked) { answers(result, asked) }
  }

  // A quick call with a valid grid and repeat is never refused, and the other calls reach the
  // board.
  claim every asked: Request {
    if makes_call(line, asked) {
      match asked {
        :draft(call) => succeeds == request.is_valid_design(call.grid, call.repeat)
        :floats(call) => if request.is_valid_design(call.grid, call.repeat) {
          never fails Refusal
        } else {
          fails
        }
        :fit(call) => if request.is_valid_fit(call) { Fits.start called }
        :cancel(call) => cancel_fit(call.id) called
      }
    }
  }

  claim before Fits.start(id, brief) {
    any call: request.Fit {
      makes_call(line, Request.fit(call))
        and id == call.id
        and request.is_valid_fit(call)
        and request.asks_for(call, brief)
    }
  }

  claim before cancel_fit(id) {
    any call: request.Cancel { makes_call(line, Request.cancel(call)) and id == call.id }
  }

  // A fit is refused just if it didn't start, so nobody waits for one that isn't running.
  claim every call: request.Fit {
    if makes_call(line, Request.fit(call)) { succeeds == (Fits.start returned :started) }
  }

  match call_line.parse(line) {
    :draft(call) => {
      design = request.read_design(call.grid, call.repeat)
      return :draft(reply.Draft.of(call.id, design, call.repeat))
    }
    :floats(call) => {
      design = request.read_design(call.grid, call.repeat)
      connection.reserve_memory(design.height() * design.width * float_reply_memory_per_cell)
      return :floats(reply.Floats.of(call.id, design, call.max_float, Repeat.or_once(call.repeat)))
    }
    :fit(call) => start_fit(call)
    :cancel(call) => cancel_fit(call.id)
  }

  none
}

fn start_fit(call: request.Fit) fails Refusal {
  match Fits.start(call.id, Frozen.of(call.read_brief())) {
    :started => {}
    :id_in_use => fail Refusal { message: "a fit with this id is still running" }
    :too_many => fail Refusal { message: "a connection may run {board.max_fits} fits at once" }
  }
}

fn cancel_fit(id: Str) fails Refusal {
  claim before Fits.finish(ticket, line) {
    (last Fits.ticket_of(asked) returned found and asked == id and found == ticket)
      and any done: reply.Done {
        reply.says(line, :done(done)) and done.id == id and done.outcome is :canceled
      }
  }

  ticket = Fits.ticket_of(id) else fail Refusal { message: "no fit with this id is running" }
  Fits.finish(ticket, Reply.done(reply.Done { id, outcome: :canceled }).line())
}

// An error with no id is about the whole connection, which then closes.
fn last_line(message: Str) -> Text { Reply.error(reply.Error { id: none, message }).line() }

// The listener calls this whenever a connection ends, unless handle_connection returned normally.
pub fn send_goodbye(socket: net.Conn, reason: listener.EndReason) {
  message: Text = match reason {
    :full => "the server is full"
    :draining => "the server is shutting down"
    :idle => "the connection was idle for too long"
    :too_long => "a line may have at most {call_line.max_size} bytes"
    :stopped(_) | :closed | :aborted => return
  }

  _ = Net.write(socket, last_line(message))
}
