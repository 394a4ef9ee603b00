// Moves the depot's clock, by itself or when a caller asks. Each step is a change of its own, so
// that callers are served in between.
import tasks
import ./rejection { Rejection }
import ./state { change_depot }
import ./times

// How many of the depot's seconds pass in a real one.
pub type Speed = Int where 0 <= it <= 3_600

fn step() { _ = change_depot(depot => depot.step()) }

// Runs until it's canceled. If it falls behind, it catches up and doesn't skip a step.
pub fn keep_time(speed: Speed) {
  if speed == 0 { return }

  interval = Duration.from_seconds(times.step) / speed
  var due = Clock.monotonic() + interval
  while tasks.sleep(max(due - Clock.monotonic(), 0s)) is :woke and tasks.yield_now() {
    step()
    due += interval
  }
}

pub fn advance(steps: Int) {
  for _ in 0..steps {
    if not tasks.yield_now() { fail Rejection.interrupted }
    step()
  }
}
