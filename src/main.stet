// A TCP server that delivers files from a simulated tape library. README.md has its protocol.
import cli
import net
import settings
import shared_state
import tasks
import server/config
import server/listener
import ./catalog { Catalog, Listing }
import ./hardware { Speeds }
import ./library { Library, Policy, Shared }
import ./staging { AckTimeout }
import ./talk
import ./workers

type DriveCount = Int where 1 <= it <= 64
type SlotCount = Int where 1 <= it <= 256
type Interval = Duration where it >= 1s, "has to be at least 1s"
type Delay = Duration where it >= 0s, "can't be negative"
type LingerTime = Duration where 0s <= it <= 1h, "has to be from 0s to 1h"

// Delivers files from a simulated tape library.
data Options is cli.Cli {
  listen: net.Address,            // where callers connect
  catalog: cli.File,              // a JSON file that says what's on the tapes
  drives: DriveCount = 2,         // how many tapes can be mounted at once
  staging: SlotCount = 8,         // how many unacknowledged pieces are held for each drive
  ack_timeout: AckTimeout = 30s,  // how long a caller has to acknowledge a piece
  wait_limit: Delay = 10m,        // how long a request waits before it comes first
  linger: LingerTime = 0s,        // how long a drive keeps its tape for a caller's next request
  estimate_every: Interval = 5s,  // how often callers are told how long they have to wait
  mount_time: Delay = 5s,         // how long it takes to change tapes
  wind_time: Delay = 1ms,         // how long it takes to wind past one piece
  read_time: Delay = 50ms,        // how long it takes to read one piece
}

// No change is made with a time that was read before it began.
claim never uses shared_state.change except [library.change]

claim before Library.dispatch(now: time) inside shared_state.change {
  Clock.monotonic returned time
}

// The exit code is 2 for a bad option or catalog, and 1 for any other failure.
fn main() {
  options = cli.read<Options>("tapes")
  catalog = Frozen.of(load_catalog(options.catalog.path()))
  policy = Policy {
    drive_count: options.drives,
    slots_per_drive: options.staging,
    ack_timeout: options.ack_timeout,
    wait_limit: options.wait_limit,
    linger: options.linger,
    estimate_every: options.estimate_every,
  }

  speeds = Speeds { mount: options.mount_time, wind: options.wind_time, read: options.read_time }

  address = options.listen
  with Shared = shared_state.new(Library(catalog, policy, speeds), Library.visit_tables) {
    has_listened = listener.serve(
      address.host,
      address.port,
      talk.options(catalog),
      port => Console.line("listening on {address.line_with_port(port)}"),
      connection => talk.handle_connection(edit connection, catalog, policy.ack_timeout),
      talk.send_goodbye,
      background: () => workers.run(catalog, policy, speeds),
    )
    if not has_listened { tasks.quit(1) }
  }
}

fn load_catalog(path: Path) -> Catalog {
  Catalog(settings.json_file<Listing>(path)) catch e {
    fail config.exit_error(2, "can't use the catalog: {e}")
  }
}
