// Handles one caller's connection.
import net
import server/listener
import ./catalog { Catalog }

const max_line_size = 512

pub const options: listener.Options = listener.Options {
  max_connections: 1_000,
  files_per_connection: 0,
  shutdown_timeout: 4s,
}

pub fn handle_connection(edit connection: listener.Connection, catalog: Catalog) {
  loop {
    connection.mark_idle()
    line = connection.read_line(max_line_size)

    // A bad line closes the connection, since the caller may be speaking some other protocol.
    if line != "LIST" { return connection.send("BYE bad-command\n") }
    send_listing(edit connection, catalog)
  }
}

fn send_listing(edit connection: listener.Connection, catalog: Catalog) {
  for file in catalog.files {
    connection.send("FILE {file.name} {file.size} {file.piece_count}\n")
  }

  connection.send("END\n")
}

pub fn send_goodbye(socket: net.Conn, reason: listener.EndReason) {
  word = match reason {
    :full => "full"
    :idle => "idle"
    :draining => "shutdown"
    :too_long => "bad-command"
    :stopped(_) | :closed | :aborted => return
  }

  _ = Net.write(socket, "BYE {word}\n")
}
