// Calls that are canceled, and the jobs that they leave.

import once { Caller, Settings }
import once/wire { Faults }
import ./world { World, small_pieces }

// A world whose one call has been running for a second, and needs ten.
fn slow_call() -> World {
  var world = World()
  world.work_time = 10s
  world.start(0, "slow")
  world.run_for(1s)
  world
}

test "a cancellation reaches the handler, even if it or its response is lost" {
  var world = slow_call()
  world.net.lose = [world.packets() + each(0..3)]
  world.cancel(0)
  world.run_for(1s)
  expect world.outcomes["slow"] == :stopped and world.cancels["slow"] == 1
  expect world.server.free_slots() == 256
}

test "a handler hears of a cancellation once, and may answer anyway" {
  var world = slow_call()
  world.obeys_cancel = false
  world.cancel(0)
  world.run_for(10s)
  expect world.was_answered("slow") and world.cancels["slow"] == 1
}

test "a cancellation that overtakes its request keeps it from running" {
  var world = World(settings: small_pieces)
  request = each("short", "a request of two pieces")
  world.net.lose = [0]
  world.start(0, request)
  world.cancel(0)
  world.run_for(1s)
  expect world.outcomes[request] == :refused(:canceled)

  world.replay(0)
  world.run_for(1s)
  expect world.run_count(request) == 0 and world.server.free_slots() == 256
}

test "a cancellation that comes too late gets the answer" {
  var world = World()
  world.net.lose = [1]
  world.start(0, "quick")
  world.run_for(100ms)
  world.cancel(0)
  world.run_for(2ms)
  expect world.was_answered("quick") and world.cancels.is_empty()
}

test "a call that's canceled before it has met the server ends at once" {
  var world = World()
  world.callers[0] = Caller.new(0, 0)
  world.start(0, "early")
  world.cancel(0)
  expect world.outcomes["early"] == :refused(:canceled)
  world.run_for(1s)
  expect world.runs.is_empty()
}

test "a late cancellation doesn't touch the next call" {
  var world = slow_call()
  cancellation = world.packets()
  world.cancel(0)
  world.run_for(1s)
  world.start(0, "next")
  world.run_for(1s)
  world.replay(cancellation)
  world.run_for(10s)
  expect world.was_answered("next") and not world.cancels.has("next")
}

test "a caller's restart cancels the call that it left running" {
  var world = slow_call()
  world.callers[0] = Caller.new(0, 1)
  _ = world.call(0, "next")
  expect world.cancels["slow"] == 1 and world.was_answered("next")
  expect world.room_in_use() == (0, 1)
}

test "a canceled call waits out an outage that's shorter than give_up_after" {
  var world = World(faults: Faults { loss: 1.0 })
  world.settings = Settings { retry_after: 1s, max_wait: 30s }
  world.start(0, "pay")
  world.run_for(15s)
  world.cancel(0)
  world.run_for(2s)
  world.net.wire.faults.loss = 0.0
  world.run_for(10s)
  expect world.outcomes["pay"] == :refused(:canceled)
}

test "a call that times out leaves its job running, until its caller acknowledges it" {
  var world = World()
  world.work_time = 10m
  world.start(0, "slow")

  // Every response is lost, and all that the caller sends arrives.
  world.net.lose = List.filled_by(100, n => 2 * n + 2)
  world.run_for(1m)
  expect world.outcomes["slow"] == :unknown(:timed_out) and world.cancels.is_empty()

  world.net.lose.clear()
  world.acknowledge(0)
  world.run_for(1s)
  expect world.cancels["slow"] == 1
}
