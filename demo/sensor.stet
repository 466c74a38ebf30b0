// A sensor's whole cycle, as README.md shows it.

import once { Caller, Outcome, Save }

pub port Board {
  // Adds one to a count in flash, and returns it once it's safely written.
  raise_boot_count() -> u32
  now() -> MonotonicTime
  send(packet: [u8])

  // Returns the next packet, or none at the deadline.
  listen(deadline: MonotonicTime) -> List<u8>?
}

// `retained` is the memory that lasts through sleep, and not a copy of it.
pub fn wake(id: u32, reading: [u8], edit retained: Save) -> Outcome {
  // This falls back at the first waking, or if the power failed during the last.
  var caller = Caller.restore(edit retained) catch _ { Caller.new(id, Board.raise_boot_count()) }

  var outcome: Outcome? = none
  caller.start(reading, Board.now(), packet => Board.send(packet))
  while caller.deadline() is some(deadline) {
    outcome = match Board.listen(deadline) {
      some(got) => caller.receive(got, Board.now(), packet => Board.send(packet))
      none => caller.tick(Board.now(), packet => Board.send(packet))
    }
  }

  retained = caller.save()
  outcome else panic("a call ends with an outcome")
}
