// A simulated network that loses, repeats, delays, reorders and damages packets. It has its own
// clock, so an hour takes no time, and the same seed always gives the same run.

pub module

import random

pub type Chance = F64 where 0.0 <= it <= 1.0

// Each copy of a packet is delayed by `delay` and a random part of `jitter`, so jitter reorders
// them.
pub data Faults {
  loss: Chance = 0.0,
  repeat: Chance = 0.0,
  damage: Chance = 0.0,
  delay: Duration = 1ms,
  jitter: Duration = 0s,
} where delay >= 0s and jitter >= 0s

pub data Datagram { source: Int, target: Int, bytes: List<u8> }

// `order` keeps packets that arrive at the same time in the order that they were sent.
type Flight { arrival: MonotonicTime, order: Int, datagram: Datagram }

pub type Wire {
  pub faults: Faults,
  pub readonly now: MonotonicTime = MonotonicTime.distant_past(),
  // How many packets have been sent, whatever became of them.
  pub readonly sent: Int = 0,
  rng: random.Rng,
  flights: Heap<Flight> = Heap(),
}

pub fn Wire.new(seed: Int, faults: Faults = Faults {}) -> Wire {
  Wire { faults, rng: random.new(seed) }
}

// Sends a packet between two stations, which you number as you like.
pub fn Wire.send(edit self, source: Int, target: Int, packet: [u8]) {
  @sent = @sent +% 1  // This runs inside a caller's or server's `send`, which mustn't panic.
  copies = if @rng.chance(@faults.repeat) { 2 } else { 1 }
  for _ in 0..copies {
    if @rng.chance(@faults.loss) { continue }

    var bytes = copy packet
    if bytes.size > 0 and @rng.chance(@faults.damage) {
      at = @rng.below(bytes.size)
      bytes[at] ^= u8(@rng.between(1, 255))
    }

    arrival = @now + @faults.delay + @rng.between(0, @faults.jitter.micros()) * 1us
    datagram = Datagram { source, target, bytes }
    @flights.push(Flight { arrival, order: @sent, datagram }, lands_before)
  }
}

// Moves the clock on to the next arrival, and returns it. If nothing arrives by the deadline, it
// moves the clock to the deadline and returns none.
pub fn Wire.receive(edit self, deadline: MonotonicTime) -> Datagram? {
  if @flights.peek() is some(first) and first.arrival <= deadline {
    flight = try @flights.pop(lands_before)
    @now = flight.arrival
    return flight.datagram
  }

  @now = max(@now, deadline)
  none
}

fn lands_before(a: Flight, b: Flight) -> Bool {
  a.arrival < b.arrival or (a.arrival == b.arrival and a.order < b.order)
}
