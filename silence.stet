// How long a call's caller has been quiet, and when to ask it again for an acknowledgment.

// A time in which nothing has happened to a call. `since` is its first sweep, which spares each
// packet a look at the clock. The next ask is due `wait` after `waiting_since`.
pub type Silence { pub readonly since: MonotonicTime, waiting_since: MonotonicTime, wait: Duration }

pub fn Silence.new(now: MonotonicTime) -> Silence {
  Silence { since: now, waiting_since: now, wait: 0s }
}

pub fn Silence.is_ask_due(self, now: MonotonicTime) -> Bool { now - @waiting_since >= @wait }

// The wait has no ceiling, or devices that are gone for good would be asked at a steady rate.
pub fn Silence.back_off(edit self, now: MonotonicTime) {
  @waiting_since = now
  @wait = max(1s, @wait * 2)
}
