// Links that are slow, shared or lossy, and messages of several pieces.

import once { Limits, Settings }
import once/wire { Faults }
import ./world { World }

// The settings are the defaults, and the limits fit the largest message here.
fn world_with(callers: Size, answer_size: Size, faults: Faults = Faults {}) -> World {
  var world = World(callers, Limits { max_request: 131_072, max_answer: 131_072 }, faults)
  world.settings = Settings {}
  world.answer_size = answer_size
  world
}

test "at 4,800 bit/s, ten calls with 4,096-byte answers or requests are all answered" {
  (request_size, answer_size) = each((16, 4096), (4096, 2))
  var world = world_with(1, answer_size)
  world.net.slow_down(4800, queue: 64)
  expect world.call_together(10, request_size) == 10
  expect world.bytes_sent() < 70_000
}

test "at 9,600 bit/s, a 64 KiB answer arrives" {
  var world = world_with(1, 65_536)
  world.net.slow_down(9600, queue: 64)
  expect world.call_together(1) == 1
  expect world.bytes_sent() < 300_000
}

test "at 9,600 bit/s, a 128 KiB request arrives" {
  var world = world_with(1, 2)
  world.net.slow_down(9600, queue: 64)
  expect world.call_together(1, request_size: 131_072) == 1
}

test "100 callers that share 250 kbit/s all get their 4,096-byte answers" {
  var world = world_with(100, 4096)
  world.net.slow_down(250_000, queue: 1000)
  expect world.call_together(3) == 300
}

test "at 15% loss, 1,000 calls with 4,096-byte answers take under 650 s" {
  var world = world_with(1, 4096, Faults { loss: 0.15, delay: 10ms })
  start = world.now()
  expect world.call_together(1000) == 1000
  expect world.now() - start < 650s
}
