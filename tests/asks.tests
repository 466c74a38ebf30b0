// When a server asks for acknowledgments. Where there's no shelf, that's so that the slots fill up.

import once { Caller, Limits }
import random
import once/wire { Faults }
import ./world { World, small_pieces }

test "many callers take turns with a few slots, for one more packet each" {
  var world = World(callers: 50, limits: Limits { slots: 4, shelf_units: 0 })
  for id in 0..50 { expect world.call(id, "call {id}") is :answered(_) }
  expect world.packets() == 3 * 2 + 47 * 3
}

test "a store with a slot for every caller never asks" {
  var world = World(callers: 4, limits: Limits { slots: 4, max_callers: 4, shelf_units: 0 })
  for id in 0..4 { _ = world.call(id, "call {id}") }
  world.run_for(1m)
  expect world.packets() == 8 and world.server.free_slots() == 0
}

test "a lost acknowledgment is asked for again, even of a caller that has restarted" {
  var world = World(limits: Limits { slots: 1, shelf_units: 0 })
  world.net.lose = [2, 3, 5]
  _ = world.call(0, "call")
  if each(false, true) { world.callers[0] = Caller.new(0, 1) }
  world.run_for(1s)
  expect world.server.free_slots() == 0
  world.run_for(1m)
  expect world.server.free_slots() == 1 and world.packets() == 8
}

test "a brief crowd makes the server take back the slots of idle callers" {
  var world = World(callers: 4, limits: Limits { slots: 4, shelf_units: 0 })
  for id in 0..3 { _ = world.call(id, "call {id}") }
  world.run_for(1m)
  expect world.server.free_slots() == 1
  _ = world.call(3, "call 3")
  world.run_for(2s)
  expect world.server.free_slots() == 4
}

test "a caller that overhears an ask for another doesn't release that one's answer" {
  var world = World(callers: 2, limits: Limits { slots: 1, shelf_units: 0 })

  // Caller 1 has finished a call with the same number as caller 0's, or a later one too.
  for n in 0..each(1, 2) { _ = world.call(1, "other {n}") }
  world.run_for(1s)
  world.start(0, "sleepy")
  world.sleep(0)
  world.run_for(10s)

  // These are the answer, which asks too, and the asks that followed it.
  overheard = world.net.tape.filter(sent => sent.target == 0)
  before = world.packets()
  for sent in overheard { world.net.wire.send(sent.source, 1, sent.bytes) }
  world.run_for(100ms)
  expect overheard.size > 1 and world.packets() == before

  world.wake_all()
  world.run_for(1s)
  expect world.was_answered("sleepy")
}

// ## Devices that switch off their radios

// The store's only slot holds the answer of a sleeping device, whose acknowledgment was lost.
fn lost_acknowledgment() -> World {
  var world = World(limits: Limits { slots: 1, shelf_units: 0 })
  world.net.lose = [2]
  world.call_and_sleep(0, "call")
  world
}

test "a busy device doesn't make the server fill the channel with asks" {
  sleepers = 192
  var world = World(callers: sleepers + 1, limits: Limits { shelf_units: 0 })
  for id in 0..sleepers { world.call_and_sleep(id, "sleeper {id}") }

  before = world.packets()
  start = world.now()
  for second in 1..=600 {
    expect world.call(sleepers, "busy {second}") is :answered(_)
    world.run_for(start + second * 1s - world.now())
  }

  expect world.packets() - before <= 3720
  for id in 0..sleepers { expect world.packets_to(id) == 1 + 10 }  // Its answer, and the asks.
}

test "a device that has vanished is asked 17 times in a day, and keeps its slot" {
  var world = lost_acknowledgment()
  world.run_for(24h)
  expect world.packets_to(0) == 1 + 17 and world.server.free_slots() == 0
}

test "a device that listens again after ten minutes is asked by minute 18" {
  var world = lost_acknowledgment()
  world.run_for(10m)
  expect world.server.free_slots() == 0
  world.wake_all()
  world.run_for(8m)
  expect world.server.free_slots() == 1
}

test "an hour with enough room doesn't put off the first ask" {
  var world = World(callers: 4, limits: Limits { slots: 4, shelf_units: 0 })
  for id in 0..3 { _ = world.call(id, "call {id}") }
  world.run_for(1h)
  expect world.packets() == 6
  _ = world.call(3, "call 3")
  world.run_for(2s)
  expect world.server.free_slots() == 4
}

// This counts packets of every kind, so it doesn't depend on why the server sends them.
test "however busy the others are, a silent device is sent little, and keeps its answer" (
  seed: u32,
) {
  var rng = random.new(seed)
  others = 6
  limits = Limits { slots: u32(rng.between(1, 6)), shelf_units: u32([0, 1, 4][rng.below(3)]) }
  var world = World(callers: 1 + others, limits, settings: small_pieces)
  world.answer_size = [0, 8, 50, 600][rng.below(4)]
  world.work_time = [0s, 100ms][rng.below(2)]

  // The request arrives, and the device falls asleep before its answer does.
  request = "sleepy".repeat(rng.between(1, 10))
  world.start(0, request)
  world.sleep(0)
  start = world.now()
  world.run_for(200ms)
  before = world.packets_to(0)

  world.net.wire.faults = Faults { loss: 0.2, repeat: 0.2, jitter: 50ms }
  for turn in 0..200 {
    id = rng.between(1, others)
    match rng.below(6) {
      0..=2 => if world.callers[id].deadline() is none { world.start(id, "call {turn}") }
      3 => world.sleep(id)
      4 => world.wake(id)
      else => world.acknowledge(id)
    }

    world.run_for([10ms, 300ms, 1s, 30s][rng.below(4)])

    // Each further packet takes twice as long a silence.
    sent = world.packets_to(0) - before
    expect sent == 0 or (Int(1) << (sent - 1)) <= (world.now() - start).seconds() + 1
  }

  world.net.wire.faults = Faults {}
  world.wake_all()
  world.run_for(10s)
  expect world.was_answered(request)
}
