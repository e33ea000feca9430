// The tasks that run beside the connections.
import shared_state
import tasks
import ./catalog { Catalog }
import ./hardware { Speeds, TapeDrive }
import ./library { Policy, Shared, alarm_changed, job_assigned, request_made }
import ./planner { DriveId }

// A burst of requests shares one forecast, since each looks at the whole backlog.
const min_forecast_gap = 50ms

// Runs until it's canceled.
pub fn run(catalog: Catalog, policy: Policy, speeds: Speeds) {
  _ = tasks.all(
    () => run_drives(catalog, policy.drive_count, speeds),
    dispatch_at_alarms,
    () => send_estimates(policy.estimate_every),
  )
}

fn run_drives(catalog: Catalog, count: Size, speeds: Speeds) {
  _ = tasks.map_index(count, id => run_drive(id, catalog, speeds) catch hardware.Stopped(_) {})
}

fn run_drive(id: DriveId, catalog: Catalog, speeds: Speeds) {
  var drive = TapeDrive(speeds)
  loop {
    next = job_assigned.derive(id)
      .wait_for_item(() => shared_state.read(Shared, state => state.job_of(id)))
    :ok(job) = next else return
    match job {
      :mount(tape) => {
        drive.mount(tape)
        library.change((state, tx, now) => state.finish_mount(edit tx, id, now))
      }
      :read(spot) => {
        contents = drive.read(catalog, spot.position).map(bytes => Frozen.of(bytes))
        if contents is none {
          Log.line("bad spot at position {spot.position} of tape {spot.tape}")
        }

        library.change((state, tx, now) => state.finish_read(edit tx, id, contents, now))
      }
    }
  }
}

fn dispatch_at_alarms() {
  while not tasks.is_canceled() {
    alarm = current_alarm()
    pause = if alarm is some(time) { time - Clock.monotonic() } else { forever }
    if alarm_changed.wait_until(pause, () => current_alarm() != alarm) { continue }
    library.change((state, tx, now) => state.dispatch(edit tx, now))
  }
}

fn current_alarm() -> MonotonicTime? { shared_state.read(Shared, state => state.alarm) }

// Sends an estimate for each request soon after it's made, and then for all of them at intervals.
fn send_estimates(interval: Duration) {
  var next_round = Clock.monotonic() + interval
  while tasks.sleep(min_forecast_gap) is :woke {
    _ = request_made.wait_until(
      next_round - Clock.monotonic(),
      () => shared_state.read(Shared, state => state.has_new_requests()),
    )

    woke_at = Clock.monotonic()
    audience: library.Audience = if woke_at >= next_round { :everyone } else { :new_requests }
    if audience is :everyone { next_round = woke_at + interval }
    library.change((state, tx, now) => state.send_estimates(edit tx, audience, now))
  }
}
