// ice --listen HOST:PORT
//
// Serves Ice for the Summer to players with a line-by-line client, such as nc or telnet.

import cli
import net
import tasks
import server/listener
import ./lobby { Shared }
import ./secrecy  // Importing this has its proofs checked.
import ./talk
import ./timekeeper

data Options is cli.Cli {
  listen: net.Address,  // where players connect
}

// The exit code is 2 for a bad option, and 1 for any other failure.
fn main() {
  Options { listen: address } = cli.read<Options>("ice")
  with Shared = lobby.new() {
    has_listened = listener.serve(
      address.host,
      address.port,
      talk.options,
      port => Console.line("listening on {address.line_with_port(port)}"),
      connection => talk.handle_connection(edit connection),
      talk.send_goodbye,
      background: timekeeper.run,
    )
    if not has_listened { tasks.quit(1) }
  }
}
