// Handles one connection: it reads each call, and sends the replies.
import net
import tasks
import server/listener { Connection }
import ./reply { Instructions, Reply }
import ./request { Refusal }
import ./setup { Setup }

// At worst, a design has as many loose threads as cells.
const float_reply_memory_per_cell = 200

pub const options: listener.Options = listener.Options {
  shutdown_timeout: 4s,
  files_per_connection: 0,
  memory_per_connection: 32 << 20,
  limits: tasks.Limits { cpu: :per_slice(10s), memory: 128 << 20 },
}

pub fn handle_connection(edit connection: Connection) {
  loop {
    connection.mark_idle()
    line = connection.read_line(request.max_line_size)

    // This closes the connection, since the client may be speaking some other protocol.
    id = request.id_of(line)
      else return connection.send(last_line("a call is a JSON object with an id of 1 to 64 bytes"))
    response = answer(edit connection, line) catch Refusal { message } {
      Reply.error(reply.Error { id, message })
    }

    connection.send(response.line())
  }
}

fn answer(edit connection: Connection, line: [u8]) -> Reply {
  match request.parse(line) {
    :draft(call) => {
      setup = Setup.derive(request.read_grid("grid", call.grid))
      :draft(reply.Draft { id: call.id, setup: Instructions.of(setup) })
    }
    :floats(call) => {
      design = request.read_grid("grid", call.grid)
      connection.reserve_memory(design.height() * design.width * float_reply_memory_per_cell)
      :floats(reply.Floats.of(call.id, design, call.max_float))
    }
  }
}

// An error with no id is about the whole connection, which then closes.
fn last_line(message: Str) -> Text { Reply.error(reply.Error { id: none, message }).line() }

// The listener calls this whenever a connection ends, unless handle_connection returned normally.
pub fn send_goodbye(socket: net.Conn, reason: listener.EndReason) {
  message: Text = match reason {
    :full => "the server is full"
    :draining => "the server is shutting down"
    :idle => "the connection was idle for too long"
    :too_long => "a line may have at most {request.max_line_size} bytes"
    :stopped(_) | :closed | :aborted => return
  }

  _ = Net.write(socket, last_line(message))
}
