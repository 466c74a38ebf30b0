// When a call next retries, and when it gives up.

import ./settings { Settings }

// Patience is spent by whole waits and not by the clock, so a caller that was asleep tries again
// before it gives up. It's what will be left once the present wait is over.
pub type Timer { pub readonly due: MonotonicTime, wait: Duration, patience: Duration }

pub fn Timer.new(settings: Settings, now: MonotonicTime) -> Timer {
  wait = min(settings.retry_after, settings.give_up_after)
  Timer { due: now + wait, wait, patience: settings.give_up_after - wait }
}

pub fn Timer.is_out_of_patience(self) -> Bool { @patience <= 0s }

// Starts the next wait, which is longer.
pub fn Timer.back_off(edit self, settings: Settings, now: MonotonicTime) {
  @wait = min(min(@wait * 2, longest_wait(settings)), @patience)
  @patience -= @wait
  @due = now + @wait
}

// Goes back to the shortest wait. What's cut from the present one goes back into the patience.
pub fn Timer.hurry(edit self, settings: Settings, now: MonotonicTime) {
  @wait = min(@wait, settings.retry_after)
  due = min(@due, now + @wait)
  @patience += @due - due
  @due = due
}

// Puts off giving up, while the waits go on growing.
pub fn Timer.renew_patience(edit self, settings: Settings) { @patience = settings.give_up_after }

// The waits don't grow so long that one lost packet would use up a caller's patience.
fn longest_wait(settings: Settings) -> Duration {
  min(settings.max_wait, max(settings.retry_after, settings.give_up_after / 4))
}
