// The limit on callers, and the room that's left under it.

import once { Caller, Limits }
import ./world { World }

const too_many = once.Outcome.refused(:too_many_callers)

fn expect_short_call(edit world: World, id: Int, request: Str) {
  before = world.packets()
  _ = world.call(id, request)
  expect world.was_answered(request) and world.packets() == before + 2
}

test "a caller takes room once, and never gives it back" {
  var world = World(3, Limits { max_callers: 2, max_request: 20 })
  expect world.server.room_for_callers() == 2

  expect_short_call(edit world, 0, "first")
  world.callers[0] = Caller.new(0, 1, server_boot: 1)
  expect_short_call(edit world, 0, "after a restart")
  world.acknowledge(0)
  world.run_for(1m)
  expect world.server.room_for_callers() == 1

  expect world.call(1, "x".repeat(21)) == :refused(:too_large)
  expect world.server.room_for_callers() == 0
  expect world.call(2, "one too many") == too_many and world.server.room_for_callers() == 0
}

test "a raised limit takes new callers, up to that number" {
  var world = World(5, Limits { max_callers: 2 })
  for id in 0..2 { expect_short_call(edit world, id, "call {id}") }
  expect world.server.room_for_callers() == 0

  world.server.raise_max_callers(4)
  expect world.server.room_for_callers() == 2 and world.server.limits == Limits { max_callers: 4 }
  for id in 2..4 { expect_short_call(edit world, id, "call {id}") }
  expect world.server.room_for_callers() == 0 and world.call(4, "call 4") == too_many
}

test "a caller that was turned away is answered once the limit is raised" {
  var world = World(2, Limits { max_callers: 1 })
  expect_short_call(edit world, 0, "first")
  expect world.call(1, "too soon") == too_many
  world.server.raise_max_callers(2)
  expect_short_call(edit world, 1, "again")
}

test "raising the limit disturbs no call, at any stage" {
  var world = World(4, Limits { max_callers: 4 }, answer_size: 2)
  requests = ["a".repeat(2000), "running", "short answer", "long answer"]

  // These are the first request's second piece, and the last two calls' answers.
  world.net.lose = [1, 4, 6]
  world.start(0, requests[0])
  world.work_time = 100ms
  world.start(1, requests[1])
  world.run_for(10ms)
  world.work_time = 0s
  for (id, answer_size) in [(2, 2), (3, 1000)] {
    world.answer_size = answer_size
    world.start(id, requests[id])
    world.run_for(10ms)
  }

  expect world.runs.size == 3 and world.answers.size == 2 and world.outcomes.is_empty()
  expect world.server.free_slots() == 253 and world.server.free_units() == 8191
  world.server.raise_max_callers(1_000_000)
  expect world.server.free_slots() == 253 and world.server.free_units() == 8191
  expect world.server.room_for_callers() == 999_996 and world.packets() == 7

  world.answer_size = 2
  world.run_for(1s)
  expect requests.all(request => world.was_answered(request))
}

test "a lower limit fails, the same one succeeds, and neither changes anything" {
  var world = World(1, Limits { max_callers: 3 })
  expect_short_call(edit world, 0, "call")
  expect world.server.raise_max_callers(u32(each(0, 2))) fails :below_present_limit
  expect world.server.limits.max_callers == 3 and world.server.room_for_callers() == 2
  world.server.raise_max_callers(3)
  expect world.server.limits.max_callers == 3 and world.server.room_for_callers() == 2
}

test "whether there's a slot for every caller goes by the new limit" {
  var world = World(4, Limits { slots: 4, shelf_units: 0, max_callers: 4 })
  for id in 0..4 { expect_short_call(edit world, id, "call {id}") }
  world.run_for(10.5s)
  expect world.packets() == 8

  world.server.raise_max_callers(5)
  world.run_for(400ms)
  expect world.packets() == 8
  world.run_for(200ms)
  for id in 0..4 { expect world.packets_to(id) == 2 }
  expect world.packets() == 16 and world.server.free_slots() == 4
}

// On day 0, 4,000 sensors each make a call. On each of 20 more, 20 of those are replaced, and then
// all 4,000 make one. A day is cut to its calls and five more sweeps, since the rest would find
// nothing to do. Returns how many calls were refused.
fn replace_sensors_daily(edit world: World, raise_on_day: Int) -> Int {
  var refused = 0
  for day in 0..=20 {
    for id in day * 20..day * 20 + 4000 {
      request = "{day} {id}"
      if world.call(id, request) == too_many {
        refused += 1
      } else {
        expect world.was_answered(request)
      }
    }

    if day == raise_on_day { world.server.raise_max_callers(5000) }
    world.run_for(5s)
  }

  refused
}

test "a fleet whose sensors are replaced is never refused, once the limit is raised" {
  var world = World(callers: 4400, answer_size: 2)
  expect replace_sensors_daily(edit world, raise_on_day: 0) == 0
  expect world.runs.size == 84_000 and world.packets() == 168_000
  expect world.server.room_for_callers() == 600
  expect world.server.free_slots() == 256 and world.server.free_units() == 3792
}

test "the 304 sensors that were turned away are all answered once the limit is raised" {
  var world = World(callers: 4420, answer_size: 2)
  expect replace_sensors_daily(edit world, raise_on_day: 20) == 2464

  // Every packet comes again first, and runs nothing.
  for number in 0..world.packets() { world.replay(number) }
  world.run_for(1s)
  expect world.runs.size == 84_000 - 2464 and world.server.room_for_callers() == 904

  // The last 20 are the next day's new sensors.
  for id in 420..4420 { expect_short_call(edit world, id, "21 {id}") }
  expect world.server.room_for_callers() == 580
}

test "late copies of calls that were turned away never run, in any order" {
  var world = World(2, Limits { max_callers: 0 })
  for n in 0..3 { expect world.call(0, "too soon {n}") == too_many }
  world.server.raise_max_callers(1)
  world.server.raise_max_callers(2)
  copies = each([0, 2, 4], [4, 2, 0], [2, 0, 4])
  for number in copies { world.replay(number) }
  world.run_for(1s)
  expect world.runs.is_empty() and world.server.room_for_callers() == 2

  // This one's number is the same as one of those.
  expect_short_call(edit world, 1, "newcomer")
  expect_short_call(edit world, 0, "again")
  for number in copies { world.replay(number) }
  world.run_for(1s)
  expect world.runs.size == 2
}

test "a call whose refusal was lost is refused again after a raise" {
  var world = World(1, Limits { max_callers: 0 })
  world.net.lose = [1]
  world.start(0, "too soon")
  world.run_for(100ms)
  world.server.raise_max_callers(1)
  world.run_for(1s)
  expect world.outcomes["too soon"] == :refused(:boot_too_low(0)) and world.runs.is_empty()
}

test "a request that was overtaken at a full server doesn't run after a raise" {
  var world = World(1, Limits { max_callers: 0 })
  request = "x".repeat(2000)
  world.net.lose = [0, 1]
  world.start(0, request)
  ending = each("probe", "cancel", "give up")
  if ending == "cancel" { world.cancel(0) }
  if ending == "give up" { world.give_up(0) }
  world.run_for(1s)
  expect world.outcomes[request] == if ending == "give up" { :unknown(:gave_up) } else { too_many }

  world.server.raise_max_callers(1)
  for number in 0..2 { world.replay(number) }
  world.run_for(1s)
  expect world.runs.is_empty() and world.room_in_use() == (0, 0)
}

test "a request that only arrives after a raise is answered, though the server had been full" {
  var world = World(2, Limits { max_callers: 0 })
  expect world.call(0, "too soon") == too_many
  world.start(1, "on its way")
  world.server.raise_max_callers(1)
  world.run_for(1s)
  expect world.was_answered("on its way")
}

test "a raise doesn't put off an ask, or the end of a stalled request or an abandoned answer" {
  limits = Limits { slots: 2, shelf_units: 0, stall_after: 20s, abandon_after: 40s }
  var plain = World(2, limits), raised = World(2, limits)
  start_and_sleep(edit plain)
  start_and_sleep(edit raised)
  for second in 1..=45 {
    raised.server.raise_max_callers(u32(4096 + second))
    plain.run_for(1s)
    raised.run_for(1s)
    expect raised.net.tape == plain.net.tape and raised.room_in_use() == plain.room_in_use()
  }

  expect raised.packets_to(1) == 1 + 5 and raised.room_in_use() == (0, 0)
}

// Leaves the server with half of one request, and the answer to another.
fn start_and_sleep(edit world: World) {
  world.net.lose = [1]
  world.start(0, "x".repeat(2000))
  world.start(1, "sleepy")
  for id in 0..2 { world.sleep(id) }
}

test "after a late raise, a caller is answered or is shown a way in that works" {
  var world = World(4001, Limits { max_callers: 1 }), refused = 0
  expect_short_call(edit world, 0, "first")
  for id in 1..=4000 {
    world.callers[id] = Caller.new(u32(id), u32(1 + id % 20), server_boot: 1)
    expect world.call(id, "too soon {id}") == too_many
  }

  world.server.raise_max_callers(1_000_000)
  for id in 1..=4000 {
    :refused(why) = world.call(id, "again {id}") else {
      expect world.was_answered("again {id}")
      continue
    }

    refused += 1
    :boot_too_low(boot) = why else panic("the server isn't full")
    expect 1 + id % 20 <= boot <= 20
    world.callers[id] = Caller.new(u32(id), boot + 1, server_boot: 1)
    expect_short_call(edit world, id, "way in {id}")
  }

  for number in 0..world.packets() { world.replay(number) }
  world.run_for(1s)
  expect refused > 200 and world.runs.size == 4001 and world.runs.all((_, count) => count == 1)
}
