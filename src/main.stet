// loom --listen HOST:PORT
//
// Turns drawn patterns into loom setups. README.md describes the protocol.

import cli
import cores
import net
import semaphore
import tasks
import server/listener
import ./talk
import ./turns { Helpers }

data Options is cli.Cli {
  listen: net.Address,  // where clients connect
}

// The exit code is 2 for a bad option, and 1 for any other failure.
fn main() {
  with Helpers = semaphore.Semaphore.new(cores.count()) { serve() }
}

fn serve() {
  Options { listen: address } = cli.read<Options>("loom")
  has_listened = listener.serve(
    address.host,
    address.port,
    talk.options,
    port => Console.line("listening on {address.line_with_port(port)}"),
    connection => talk.handle_connection(edit connection),
    talk.send_goodbye,
  )
  if not has_listened { tasks.quit(1) }
}
