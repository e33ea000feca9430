// A TCP server that delivers files from a simulated tape library. README.md has its protocol.
import cli
import net
import settings
import tasks
import server/config
import server/listener
import ./catalog { Catalog, Listing }
import ./talk

// Delivers files from a simulated tape library.
data Options is cli.Cli {
  listen: net.Address,  // where callers connect
  catalog: cli.File,    // a JSON file that says what's on the tapes
}

// The exit code is 2 for a bad option or catalog, and 1 for any other failure.
fn main() {
  options = cli.read<Options>("tapes")
  catalog = Catalog(settings.json_file<Listing>(options.catalog.path())) catch e {
    fail config.exit_error(2, "can't use the catalog: {e}")
  }

  address = options.listen
  has_listened = listener.serve(
    address.host,
    address.port,
    talk.options,
    port => Console.line("listening on {address.line_with_port(port)}"),
    connection => talk.handle_connection(edit connection, catalog),
    talk.send_goodbye,
  )
  if not has_listened { tasks.quit(1) }
}
