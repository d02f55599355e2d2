// Takes the chamber from one setting to the next.
import ./experiment { ChamberSpec }
import ./instruments { Chamber }
import ./timeline
import ./units { Seconds, Setting }

const poll_interval: Seconds = 1

// Waits until the chamber has held the setting for `stable_s`. Returns false if it hasn't in time.
pub fn settle(chamber: ChamberSpec, setting: Setting) -> Bool {
  timeline.pause(chamber.stable_s)
  poll(chamber.settle_timeout_s, () => {
    Chamber.conditions_since(timeline.now() - chamber.stable_s).are_in_tolerance(chamber, setting)
  })
}

// Returns true as soon as `is_ready` does, or false if it still doesn't when the time is up.
fn poll(timeout: Seconds, is_ready: fn() -> Bool) -> Bool {
  deadline = timeline.now() + timeout
  while not is_ready() {
    if timeline.now() >= deadline { return false }
    timeline.pause(min(poll_interval, deadline - timeline.now()))
  }

  true
}
