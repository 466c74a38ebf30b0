// Thousands of sensors that share a server, and sleep between their calls.

import once { Limits }
import once/wire { Faults }
import ./world { World }

test "with no shelf, 2,000 sensors that sleep between calls take fewer than five packets a call" {
  sensors = 2000
  calls = sensors * 4
  var world = World(callers: sensors, limits: Limits { shelf_units: 0 })
  start = world.now()
  for turn in 0..calls {
    world.call_and_sleep(turn % sensors, "reading {turn}")
    world.run_for(start + 10m / sensors * (turn + 1) - world.now())
  }

  expect world.packets() < 5 * calls
}

// 2,000 sensors each call every ten minutes, four times, and are saved in between. Their calls
// overlap if packets are lost.
fn run_saved_sensors(faults: Faults) -> World {
  sensors = 2000
  var world = World(callers: sensors, faults: faults)
  world.answer_size = 2
  world.saves_when_idle = true
  for turn in 0..sensors * 4 {
    id = turn % sensors
    var saved = world.saves.swap_remove(id)
    expect (saved is none) == (turn < sensors)
    if edit saved is some(bytes) { world.restore(id, edit bytes) }
    world.start(id, "reading {turn}")
    world.run_for(10m / sensors)
  }

  world.run_for(1m)
  for turn in 0..sensors * 4 { expect world.was_answered("reading {turn}") }
  expect world.server.free_slots() == 256 and world.server.free_units() == 6192
  world
}

test "2,000 sensors that are saved between calls take two packets a call" {
  expect run_saved_sensors(Faults {}).packets() == 16_000
}

test "at 15% loss, those sensors are all answered, and never asked to acknowledge" {
  world = run_saved_sensors(Faults { loss: 0.15 })
  expect world.packets() > 16_000 and world.kinds_sent().all(kind => kind is "request" | "answer")
}
