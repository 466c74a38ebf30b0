// Callers whose address changes in the middle of a call.

import once { Limits }
import ./world { World, small_pieces }

test "a caller that moves partway through its request needs no extra packets" {
  var world = World(settings: small_pieces)
  world.net.lose = [1]
  world.start(0, "a request of two pieces")
  world.run_for(100ms)
  world.move(0)
  world.run_for(1s)

  // Two pieces, a probe, its report, the lost piece and the answer.
  expect world.was_answered("a request of two pieces") and world.packets() == 6
}

test "an answer goes to the address of the piece that completed its request" {
  var world = World(settings: small_pieces)
  request = "x".repeat(16 * 33)
  world.start(0, request)
  world.run_for(2ms)

  // The last piece is on its way from the old address, and a copy of it overtakes it from another.
  last = world.net.tape[33].bytes
  world.move(0)
  world.net.wire.faults.delay = 0s
  world.net.wire.send(1, world.net.tape[33].target, last)
  world.run_for(1us)
  expect world.was_answered(request)
}

test "an answer follows a caller that moved while its job ran" {
  var world = World(settings: small_pieces)
  world.work_time = 1s
  request = each("short", "a request of two pieces")
  world.start(0, request)
  world.run_for(100ms)
  world.move(0)

  // The next probe would be at 1.4 seconds.
  world.run_for(1s)
  expect world.was_answered(request)
}

test "a caller that has moved hears that its job stopped" {
  var world = World()
  world.work_time = 10s
  world.start(0, "slow")
  world.run_for(100ms)
  world.move(0)
  world.cancel(0)
  world.run_for(10ms)
  expect world.outcomes["slow"] == :stopped
}

test "a kept answer is replayed to the new address, and asked for there" {
  shelf_units = u32(each(0, 1))
  var world = World(limits: Limits { slots: 1, shelf_units })

  // The first answer goes to the old address, and the acknowledgment of the second is lost.
  world.net.lose = [4]
  world.start(0, "call")
  world.move(0)
  world.run_for(300ms)
  expect world.was_answered("call") and world.room_in_use() == (1 - shelf_units, shelf_units)
  world.run_for(3s)
  expect world.room_in_use() == (0, 0)
}

test "a late copy from the old address only delays the answer until the next probe" {
  var world = World()
  world.work_time = 1s
  world.start(0, "call")
  world.move(0)
  world.run_for(900ms)
  world.replay(0)
  world.run_for(600ms)
  expect world.was_answered("call")
}
