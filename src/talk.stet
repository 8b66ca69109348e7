// Handles one connection: it reads each line, runs it, and sends what's in the client's outbox.
import net
import shared_state
import tasks
import server/listener
import ./command
import ./help
import ./lobby { Shared }
import ./refusal { Refusal }
import ./room { ClientId }

const max_line_size = 256

pub const options: listener.Options = listener.Options {
  idle_timeout: 30m,  // for a client without a seat, who may be reading the rules
  shutdown_timeout: 4s,
  files_per_connection: 0,
  memory_per_connection: 160 << 10,  // A full outbox, another that's being sent, and a room.
  limits: tasks.Limits { cpu: :per_slice(10s), memory: 4 << 20 },
}

// However the connection ends, even in a panic, its Visit is dropped, and that runs the cleanup.
unique type Visit { client: ClientId } cleanup disconnect(client)

fn disconnect(client: ClientId) {
  shared_state.change(Shared, (state, tx) => state.disconnect(edit tx, client))
}

pub fn handle_connection(edit connection: listener.Connection) {
  visit = Visit { client: shared_state.change(Shared, (state, _) => state.connect()) }
  connection.send("{help.welcome}\n")
  loop {
    outbox = shared_state.change(Shared, (state, _) => state.take_outbox(visit.client))
    connection.send(outbox.text)
    if outbox.is_last { return }

    // A player may wait long for friends or a turn. TCP keepalive drops a dead connection.
    // As long as no read_timeout is set, this also covers silence in the middle of a line.
    if shared_state.read(Shared, state => state.has_seat(visit.client)) {
      connection.idle_timeout = forever
    }

    connection.mark_idle()  // A shutdown doesn't wait for a connection that is between commands.
    line = connection.read_line_or(
      max_line_size,
      lobby.output_signal(visit.client),
      () => shared_state.read(Shared, state => state.has_output(visit.client)),
    ) else continue

    run_line(visit.client, line) catch why { refuse(visit.client, why) }
  }
}

fn run_line(client: ClientId, line: [u8]) {
  parsed = command.parse(line) else return

  // This is a change of its own, so that a player is back even if their request is refused.
  // Nothing waits between the two changes, so no other task can move the game on.
  if parsed is :at_table(request) {
    objection =
      shared_state.change(Shared, (state, tx) => state.bring_back(edit tx, client, request))
    if objection is some(why) { fail why }
  }

  shared_state.change(Shared, (state, tx) => match parsed {
    :join(room_name, player) => state.join(edit tx, client, room_name, player)
    :resume(room_name, key) => state.resume(edit tx, client, room_name, key)
    :at_table(request) => state.request(edit tx, client, request)
    :help => state.tell(edit tx, client, help.commands)
    :rules => state.tell(edit tx, client, help.rules)
    :quit => state.quit(edit tx, client)
  })
}

// People make typing mistakes, so only a guess at a key costs the connection.
fn refuse(client: ClientId, why: Refusal) {
  text = "Sorry. {why.reason}"
  shared_state.change(Shared, (state, tx) => {
    if why is :wrong_key {
      state.hang_up(edit tx, client, text)
    } else {
      state.tell(edit tx, client, text)
    }
  })
}

// The listener calls this whenever a connection ends, unless handle_connection returned normally.
pub fn send_goodbye(socket: net.Conn, reason: listener.EndReason) {
  match reason {
    :full => _ = Net.write(socket, "The server is full.\n")
    :draining => _ = Net.write(socket, "The server is shutting down.\n")
    :idle => _ = Net.write(socket, "You were silent for too long.\n")
    :too_long => _ = Net.write(socket, "That line was too long.\n")
    :stopped(_) | :closed | :aborted => {}
  }
}
