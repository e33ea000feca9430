// Handles one caller's connection.
import net
import shared_state
import server/listener
import ./backlog { CallerId }
import ./callers { notice_queued }
import ./catalog { Catalog }
import ./library { Shared }
import ./protocol { Action }

const max_line_size = 512
const idle_timeout = 60s

pub fn options(catalog: Catalog) -> listener.Options {
  listener.Options {
    max_connections: 1_000,
    files_per_connection: 0,
    memory_per_connection: (128 << 10) + catalog.piece_size,
    idle_timeout: forever,
    read_timeout: idle_timeout,
    shutdown_timeout: 4s,
  }
}

// However the connection ends, dropping this withdraws the caller's requests.
unique type Session { caller: CallerId } cleanup disconnect(caller)

fn disconnect(caller: CallerId) {
  library.change((state, tx, now) => state.disconnect(edit tx, caller, now))
}

pub fn handle_connection(edit connection: listener.Connection, catalog: Catalog) {
  session = Session { caller: library.change((state, _, _) => state.connect()) }
  loop {
    send_notices(edit connection, session.caller)
    line = read_line_or_notice(edit connection, session.caller) else continue

    // A bad line closes the connection, since the caller may be speaking some other protocol.
    command = protocol.parse_command(line) else return connection.send("BYE bad-command\n")
    match command {
      :list => send_listing(edit connection, catalog)
      :about_file(name, action) => act(session.caller, name, action)
    }
  }
}

fn send_notices(edit connection: listener.Connection, caller: CallerId) {
  if not has_notices(caller) { return }
  for notice in library.change((state, _, _) => state.take_notices(caller)) {
    connection.send("{notice.line()}\n")
    if notice is :piece(_, _, contents) { connection.send(contents) }
  }
}

fn has_notices(caller: CallerId) -> Bool {
  shared_state.read(Shared, state => state.has_notices(caller))
}

// Returns none if there's a notice to send first.
fn read_line_or_notice(edit connection: listener.Connection, caller: CallerId) -> List<u8>? {
  connection.mark_idle()
  queued = notice_queued.derive(caller)

  // A caller who's waiting for a tape has nothing to say, so only the silence after its last
  // request counts. The listener's own timeout would count from its last line.
  if not shared_state.read(Shared, state => state.has_requests(caller))
      and connection.wait_for_input_or(queued, idle_timeout, () => has_notices(caller))
        is :timed_out {
    fail listener.EndReason.idle
  }

  connection.read_line_or(max_line_size, queued, () => has_notices(caller))
}

fn act(caller: CallerId, name: Str, action: Action) {
  library.change((state, tx, now) => match action {
    :get(choice) => state.get(edit tx, caller, name, choice, now)
    :acknowledge(number) => state.acknowledge(edit tx, caller, name, number, now)
    :cancel => state.cancel(edit tx, caller, name, now)
  }) catch reason {
    library.change((state, tx, _) => state.refuse(edit tx, caller, name, reason))
  }
}

fn send_listing(edit connection: listener.Connection, catalog: Catalog) {
  for file in catalog.files {
    connection.send("FILE {file.name} {file.size} {file.piece_count}\n")
  }

  connection.send("END\n")
}

pub fn send_goodbye(socket: net.Conn, reason: listener.EndReason) {
  word = match reason {
    :full => "full"
    :idle => "idle"
    :draining => "shutdown"
    :too_long => "bad-command"
    :stopped(_) | :closed | :aborted => return
  }

  _ = Net.write(socket, "BYE {word}\n")
}
