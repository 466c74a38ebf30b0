// Sends the numbers 0 to 999, and returns the packets that arrive.
fn carried(seed: Int, faults: Faults) -> List<List<u8>> {
  var wire = Wire.new(seed, faults), arrived = List<List<u8>>()
  for packet in numbers() { wire.send(1, 2, packet) }
  deadline = wire.now + 1h
  while wire.receive(deadline) is some(datagram) { arrived.push(datagram.bytes) }
  arrived
}

fn numbers() -> List<List<u8>> { List.filled_by(1000, n => u16(n).be_bytes().list()) }

test "a wire with no faults delivers everything once, in order" {
  expect carried(1, Faults {}) == numbers()
}

test "each fault happens about as often as was asked" {
  expect 650 < carried(1, Faults { loss: 0.3 }).size < 750
  expect 1250 < carried(1, Faults { repeat: 0.3 }).size < 1350

  damaged = carried(1, Faults { damage: 0.3 })
  sent = numbers()
  expect 250 < List.filled_by(1000, at => Int(damaged[at] != sent[at])).sum() < 350
}

test "jitter reorders packets and loses none" {
  arrived = carried(1, Faults { jitter: 50ms })
  expect arrived != numbers() and arrived.sorted() == numbers()
}

test "a seed repeats its run" {
  faults = Faults { loss: 0.2, repeat: 0.2, damage: 0.2, jitter: 1s }
  expect carried(7, faults) == carried(7, faults)
  expect carried(7, faults) != carried(8, faults)
}

test "the clock stops at a deadline or an arrival, and never goes back" {
  var wire = Wire.new(1, Faults { delay: 10ms })
  start = wire.now
  wire.send(1, 2, "hi")
  expect wire.receive(start + 9ms) is none and wire.now == start + 9ms
  expect wire.receive(start) is none and wire.now == start + 9ms
  expect wire.receive(start + 1s) == Datagram { source: 1, target: 2, bytes: copy "hi".bytes }
  expect wire.now == start + 10ms and wire.sent == 1
}
