// Keeps the instrument's time in step with real time.
import shared_state
import tasks
import ./state { Shared }

// The instrument's seconds that pass in a real one. At 0, only ADVANCE moves its time.
pub type Speed = Int where 0 <= it <= 3_600

// After a stall, callers get a turn between batches of this size.
const max_batch_seconds = 3_600

// Runs until it's canceled. It goes by the time since the start, so late wakeups don't add up, and
// it plays every second however late it is.
pub fn keep_time(speed: Speed) {
  if speed == 0 { return }
  start = Clock.monotonic()
  var played = 0
  while tasks.sleep(max(1s / speed, 20ms)) is :woke {
    due = ((Clock.monotonic() - start) * speed).seconds()
    while played < due and tasks.sleep(0s) is :woke {
      batch = min(due - played, max_batch_seconds)
      shared_state.change(Shared, (state, _) => state.advance(batch))
      played += batch
    }
  }
}
