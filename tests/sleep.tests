// Devices that switch off their radios while the server still holds their answers.

import once { Limits }
import random
import once/wire { Faults }
import ./world { World, small_pieces }

// The store's only slot holds the answer of a sleeping device, whose acknowledgment was lost.
fn world_with_lost_acknowledgment(limits: Limits = Limits { slots: 1, shelf_units: 0 }) -> World {
  var world = World(limits: limits)
  world.net.lose = [2]
  world.call_and_sleep(0, "call")
  world
}

test "a busy device doesn't make the server fill the channel with asks" {
  sleepers = 192
  var world = World(callers: sleepers + 1, limits: Limits { shelf_units: 0 })
  for id in 0..sleepers { world.call_and_sleep(id, "sleeper {id}") }

  before = world.packets()
  start = world.now()
  for second in 1..=600 {
    expect world.call(sleepers, "busy {second}") is :answered(_)
    world.run_for(start + second * 1s - world.now())
  }

  expect world.packets() - before <= 3720
  for id in 0..sleepers { expect world.packets_to(id) == 1 + 10 }  // Its answer, and the asks.
}

test "a device that has vanished is asked 17 times in a day, and keeps its slot" {
  var world = world_with_lost_acknowledgment()
  world.run_for(24h)
  expect world.packets_to(0) == 1 + 17 and world.server.free_slots() == 0
}

test "a device that listens again after ten minutes is asked by minute 18" {
  var world = world_with_lost_acknowledgment()
  world.run_for(10m)
  expect world.server.free_slots() == 0
  world.wake_all()
  world.run_for(8m)
  expect world.server.free_slots() == 1
}

test "an hour with enough room doesn't put off the first ask" {
  var world = World(callers: 4, limits: Limits { slots: 4, shelf_units: 0 })
  for id in 0..3 { _ = world.call(id, "call {id}") }
  world.run_for(1h)
  expect world.packets() == 6
  _ = world.call(3, "call 3")
  world.run_for(2s)
  expect world.server.free_slots() == 4
}

test "a device that sleeps in the middle of its call gets its answer when it wakes" {
  var world = World(callers: 2, limits: Limits { slots: 1, shelf_units: 0 })
  world.net.lose = [1]
  world.start(0, "sleepy")
  world.sleep(0)
  world.run_for(30m)
  expect world.call(1, "other") == :refused(:no_room)
  world.run_for(30m)
  expect not world.outcomes.has("sleepy")
  world.wake_all()
  world.run_for(1s)
  expect world.was_answered("sleepy")
}

test "with no shelf, 2,000 sensors that sleep between calls take fewer than five packets a call" {
  sensors = 2000
  calls = sensors * 4
  var world = World(callers: sensors, limits: Limits { shelf_units: 0 })
  start = world.now()
  for turn in 0..calls {
    world.call_and_sleep(turn % sensors, "reading {turn}")
    world.run_for(start + 10m / sensors * (turn + 1) - world.now())
  }

  expect world.packets() < 5 * calls
}

// 2,000 sensors each call every ten minutes, four times, and are saved in between. Their calls
// overlap if packets are lost.
fn run_saved_sensors(faults: Faults) -> World {
  sensors = 2000
  var world = World(callers: sensors, faults: faults)
  world.answer_size = 2
  world.saves_when_idle = true
  for turn in 0..sensors * 4 {
    id = turn % sensors
    var saved = world.saves.swap_remove(id)
    expect (saved is none) == (turn < sensors)
    if edit saved is some(bytes) { world.restore(id, edit bytes) }
    world.start(id, "reading {turn}")
    world.run_for(10m / sensors)
  }

  world.run_for(1m)
  for turn in 0..sensors * 4 { expect world.was_answered("reading {turn}") }
  expect world.server.free_slots() == 256 and world.server.free_units() == 6192
  world
}

test "2,000 sensors that are saved between calls take two packets a call" {
  expect run_saved_sensors(Faults {}).packets() == 16_000
}

test "at 15% loss, those sensors are all answered, and never asked to acknowledge" {
  world = run_saved_sensors(Faults { loss: 0.15 })
  expect world.packets() > 16_000 and world.kinds_sent().all(kind => kind is "request" | "answer")
}

test "asks don't put off abandon_after" {
  var world =
    world_with_lost_acknowledgment(Limits { slots: 1, abandon_after: 10m, shelf_units: 0 })
  world.run_for(10m)
  expect world.server.free_slots() == 0
  world.run_for(2s)
  expect world.server.free_slots() == 1
}

// This counts packets of every kind, so it doesn't depend on why the server sends them.
test "however busy the others are, a silent device is sent little, and keeps its answer" (
  seed: u32,
) {
  var rng = random.new(seed)
  others = 6
  limits = Limits { slots: u32(rng.between(1, 6)), shelf_units: u32([0, 1, 4][rng.below(3)]) }
  var world = World(callers: 1 + others, limits, settings: small_pieces)
  world.answer_size = [0, 8, 50, 600][rng.below(4)]
  world.work_time = [0s, 100ms][rng.below(2)]

  // The request arrives, and the device falls asleep before its answer does.
  request = "sleepy".repeat(rng.between(1, 10))
  world.start(0, request)
  world.sleep(0)
  start = world.now()
  world.run_for(200ms)
  before = world.packets_to(0)

  world.net.wire.faults = Faults { loss: 0.2, repeat: 0.2, jitter: 50ms }
  for turn in 0..200 {
    id = rng.between(1, others)
    match rng.below(6) {
      0..=2 => if world.callers[id].deadline() is none { world.start(id, "call {turn}") }
      3 => world.sleep(id)
      4 => world.wake(id)
      else => world.acknowledge(id)
    }

    world.run_for([10ms, 300ms, 1s, 30s][rng.below(4)])

    // Each further packet takes twice as long a silence.
    sent = world.packets_to(0) - before
    expect sent == 0 or (Int(1) << (sent - 1)) <= (world.now() - start).seconds() + 1
  }

  world.net.wire.faults = Faults {}
  world.wake_all()
  world.run_for(10s)
  expect world.was_answered(request)
}
