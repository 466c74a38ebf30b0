// The limit on callers, and the room that's left under it.

import once { Caller, Limits }
import ./world { World }

const too_many = once.Outcome.refused(:too_many_callers)

// Each answer has two bytes, and a short call fits in one packet each way.
fn world_with(callers: Size, limits: Limits) -> World {
  var world = World(callers, limits)
  world.settings.piece_size = 1024
  world.answer_size = 2
  world
}

fn expect_short_call(edit world: World, id: Int, request: Str) {
  before = world.packets()
  _ = world.call(id, request)
  expect world.was_answered(request) and world.packets() == before + 2
}

test "a caller takes room once, and never gives it back" {
  var world = world_with(3, Limits { max_callers: 2, max_request: 20 })
  expect world.server.room_for_callers() == 2

  expect_short_call(edit world, 0, "first")
  world.callers[0] = Caller.new(0, 1, server_boot: 1)
  expect_short_call(edit world, 0, "after a restart")
  world.acknowledge(0)
  world.run_for(1m)
  expect world.server.room_for_callers() == 1

  expect world.call(1, "x".repeat(21)) == :refused(:too_large)
  expect world.server.room_for_callers() == 0
  expect world.call(2, "one too many") == too_many and world.server.room_for_callers() == 0
}

test "a raised limit takes new callers, up to that number" {
  var world = world_with(5, Limits { max_callers: 2 })
  for id in 0..2 { expect_short_call(edit world, id, "call {id}") }
  expect world.server.room_for_callers() == 0

  world.server.raise_max_callers(4)
  expect world.server.room_for_callers() == 2 and world.server.limits == Limits { max_callers: 4 }
  for id in 2..4 { expect_short_call(edit world, id, "call {id}") }
  expect world.server.room_for_callers() == 0 and world.call(4, "call 4") == too_many
}

test "a caller that was turned away is answered once the limit is raised" {
  var world = world_with(2, Limits { max_callers: 1 })
  expect_short_call(edit world, 0, "first")
  expect world.call(1, "too soon") == too_many
  world.server.raise_max_callers(2)
  expect_short_call(edit world, 1, "again")
}

test "raising the limit disturbs no call, at any stage" {
  var world = world_with(4, Limits { max_callers: 4 })
  requests = ["a".repeat(2000), "running", "short answer", "long answer"]

  // These are the first request's second piece, and the last two calls' answers.
  world.net.lose = [1, 4, 6]
  world.start(0, requests[0])
  world.work_time = 100ms
  world.start(1, requests[1])
  world.run_for(10ms)
  world.work_time = 0s
  for (id, answer_size) in [(2, 2), (3, 1000)] {
    world.answer_size = answer_size
    world.start(id, requests[id])
    world.run_for(10ms)
  }

  expect world.runs.size == 3 and world.answers.size == 2 and world.outcomes.is_empty()
  expect world.server.free_slots() == 253 and world.server.free_units() == 8191
  world.server.raise_max_callers(1_000_000)
  expect world.server.free_slots() == 253 and world.server.free_units() == 8191
  expect world.server.room_for_callers() == 999_996 and world.packets() == 7

  world.answer_size = 2
  world.run_for(1s)
  expect requests.all(request => world.was_answered(request))
}

test "a lower limit fails, the same one succeeds, and neither changes anything" {
  var world = world_with(1, Limits { max_callers: 3 })
  expect_short_call(edit world, 0, "call")
  expect world.server.raise_max_callers(u32(each(0, 2))) fails :below_present_limit
  expect world.server.limits.max_callers == 3 and world.server.room_for_callers() == 2
  world.server.raise_max_callers(3)
  expect world.server.limits.max_callers == 3 and world.server.room_for_callers() == 2
}

test "whether there's a slot for every caller goes by the new limit" {
  var world = world_with(4, Limits { slots: 4, shelf_units: 0, max_callers: 4 })
  for id in 0..4 { expect_short_call(edit world, id, "call {id}") }
  world.run_for(10.5s)
  expect world.packets() == 8

  world.server.raise_max_callers(5)
  world.run_for(400ms)
  expect world.packets() == 8
  world.run_for(200ms)
  for id in 0..4 { expect world.packets_to(id) == 2 }
  expect world.packets() == 16 and world.server.free_slots() == 4
}

// On day 0, 4,000 sensors each make a call. On each of 20 more, 20 of those are replaced, and then
// all 4,000 make one. A day is cut to its calls and five more sweeps, since the rest would find
// nothing to do. Returns how many calls were refused.
fn run_fleet(edit world: World, raise_on_day: Int) -> Int {
  var refused = 0
  for day in 0..=20 {
    for id in day * 20..day * 20 + 4000 {
      request = "{day} {id}"
      if world.call(id, request) == too_many {
        refused += 1
      } else {
        expect world.was_answered(request)
      }
    }

    if day == raise_on_day { world.server.raise_max_callers(5000) }
    world.run_for(5s)
  }

  refused
}

test "a fleet whose sensors are replaced is never refused, once the limit is raised" {
  var world = world_with(4400, Limits {})
  expect run_fleet(edit world, raise_on_day: 0) == 0
  expect world.runs.size == 84_000 and world.packets() == 168_000
  expect world.server.room_for_callers() == 600
  expect world.server.free_slots() == 256 and world.server.free_units() == 3792
}
