// The limit on callers, and the room that's left under it.

import once { Caller, Limits }
import ./world { World }

const too_many = once.Outcome.refused(:too_many_callers)

// Each answer has two bytes, and a short call fits in one packet each way.
fn world_with(callers: Size, limits: Limits) -> World {
  var world = World(callers, limits)
  world.settings.piece_size = 1024
  world.answer_size = 2
  world
}

fn expect_short_call(edit world: World, id: Int, request: Str) {
  before = world.packets()
  _ = world.call(id, request)
  expect world.was_answered(request) and world.packets() == before + 2
}

test "a caller takes room once, and never gives it back" {
  var world = world_with(3, Limits { max_callers: 2, max_request: 20 })
  expect world.server.room_for_callers() == 2

  expect_short_call(edit world, 0, "first")
  world.callers[0] = Caller.new(0, 1, server_boot: 1)
  expect_short_call(edit world, 0, "after a restart")
  world.acknowledge(0)
  world.run_for(1m)
  expect world.server.room_for_callers() == 1

  expect world.call(1, "x".repeat(21)) == :refused(:too_large)
  expect world.server.room_for_callers() == 0
  expect world.call(2, "one too many") == too_many and world.server.room_for_callers() == 0
}
