// A sensor's whole cycle, as README.md shows it.

import once { Caller, Outcome, Save, Settings }

// Trusting the clock gets a reading through to a server that restarted while the sensor slept.
// A reading could run twice unless `Board.now` is as it says below, and each run of the server has
// a higher boot number than the last, and is only made once that one has ended. The server also has
// to be swept, since that's how it counts its uptime.
//
// The time limit keeps a job that's never ended from running the battery down.
const settings = Settings { trusts_clock: true, time_limit: 1m }

pub port Board {
  // Sets a count in flash to one more than itself or `past`, whichever is higher. Returns it once
  // it's safely written.
  raise_boot_count(past: u32) -> u32

  // From the start of a waking to its end, this keeps counting at half speed or better, even if
  // the board dozes in `listen`. It's right to the nearest second. It may restart between wakings.
  now() -> MonotonicTime
  send(packet: [u8])

  // Returns the next packet, or none at the deadline.
  listen(deadline: MonotonicTime) -> List<u8>?
}

// `retained` is the memory that lasts through sleep, and not a copy of it.
pub fn wake(id: u32, reading: [u8], edit retained: Save) -> Outcome {
  // This falls back at the first waking, or if the power failed during the last.
  var caller = Caller.restore(edit retained) catch _ { Caller.new(id, Board.raise_boot_count(0)) }
  var outcome = call(edit caller, reading)

  // A refused call never runs, so it's safe to send its reading again.
  if outcome is :refused(:boot_too_low(boot)) and boot < u32.max_value() {
    caller = Caller.new(id, Board.raise_boot_count(past: boot))
    outcome = call(edit caller, reading)
  }

  retained = caller.save()
  outcome
}

fn call(edit caller: Caller, reading: [u8]) -> Outcome {
  var outcome: Outcome? = none
  caller.start(reading, Board.now(), packet => Board.send(packet), settings)
  while caller.deadline() is some(deadline) {
    if Board.listen(deadline) is some(got) {
      outcome = caller.receive(got, Board.now(), packet => Board.send(packet))
    }

    // It ticks after a packet too, or a busy channel could keep it from ever doing so.
    outcome = outcome else caller.tick(Board.now(), packet => Board.send(packet))
  }

  outcome else panic("a call ends with an outcome")
}
