// The tasks that run beside the connections.
import shared_state
import tasks
import ./catalog { Catalog }
import ./hardware { Speeds, TapeDrive }
import ./library { Policy, Shared, job_assigned }
import ./planner { DriveId }

// Runs until it's canceled.
pub fn run(catalog: Catalog, policy: Policy, speeds: Speeds) {
  _ = tasks.all(() => run_drives(catalog, policy.drive_count, speeds), watch_for_stalls)
}

fn run_drives(catalog: Catalog, count: Size, speeds: Speeds) {
  _ = tasks.map_index(count, id => run_drive(id, catalog, speeds) catch hardware.Stopped(_) {})
}

fn run_drive(id: DriveId, catalog: Catalog, speeds: Speeds) {
  var drive = TapeDrive(speeds)
  loop {
    next = job_assigned.derive(id)
      .wait_for_item(() => shared_state.read(Shared, state => state.job_of(id)))
    :ok(job) = next else return
    match job {
      :mount(tape) => {
        drive.mount(tape)
        shared_state.change(
          Shared,
          (state, tx) => state.finish_mount(edit tx, id, Clock.monotonic()),
        )
      }
      :read(spot) => {
        contents = drive.read(catalog, spot.position).map(bytes => Frozen.of(bytes))
        if contents is none {
          Log.line("bad spot at position {spot.position} of tape {spot.tape}")
        }

        shared_state.change(
          Shared,
          (state, tx) => state.finish_read(edit tx, id, contents, Clock.monotonic()),
        )
      }
    }
  }
}

fn watch_for_stalls() {
  loop {
    pause = shared_state.read(Shared, state => state.time_to_next_stall(Clock.monotonic()))
    if tasks.sleep(pause) is not :woke { return }
    shared_state.change(
      Shared,
      (state, tx) => state.drop_stalled_callers(edit tx, Clock.monotonic()),
    )
  }
}
