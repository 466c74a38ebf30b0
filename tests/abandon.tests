// Answers that are dropped once their callers have been silent for `abandon_after`.

import once { Limits }
import random
import once/wire { Faults }
import ./world { World, small_pieces }

test "with abandon_after, an answer is dropped, and its call still isn't run again" {
  var world = World(limits: Limits { abandon_after: 10m, shelf_units: 0 })
  world.settings.retry_after = 1h
  world.settings.give_up_after = 2h
  world.net.lose = [1]
  world.start(0, "patient")
  world.run_for(10m)
  expect world.server.free_slots() == 255
  world.run_for(2s)
  expect world.server.free_slots() == 256
  world.run_for(1h)
  expect world.outcomes["patient"] == :unknown(:forgotten) and world.run_count("patient") == 1
}

test "abandon_after counts from the answer, however long the job ran in silence" {
  var world = World(limits: Limits { abandon_after: 1m, shelf_units: 0 })
  world.work_time = 10m
  world.start(0, "slow")
  world.sleep(0)
  world.run_for(11m)
  expect world.answers.has("slow") and world.server.free_slots() == 255
  world.run_for(2s)
  expect world.server.free_slots() == 256
}

test "a shelved answer is asked for, and then abandoned" {
  var world = World(5, Limits { slots: 1, shelf_units: 1, abandon_after: 60s })
  world.net.lose = [1]
  world.answer_size = 2
  world.start(0, "sleepy")
  world.sleep(0)
  for second in 1..=61 {
    world.run_for(1s)
    expect world.room_in_use() == (0, if second < 61 { 1 } else { 0 })
  }

  expect world.packets_to(0) == 1 + 6  // Its answer, and the asks.
  world.wake_all()
  world.run_for(1s)
  expect world.outcomes["sleepy"] == :unknown(:forgotten) and world.run_count("sleepy") == 1
}

test "asks don't put off abandon_after" {
  var world = World(limits: Limits { slots: 1, abandon_after: 10m, shelf_units: 0 })
  world.net.lose = [2]
  world.call_and_sleep(0, "call")
  world.run_for(10m)
  expect world.server.free_slots() == 0
  world.run_for(2s)
  expect world.server.free_slots() == 1
}

test "fetches keep an answer from being abandoned" {
  var world = World(limits: Limits { abandon_after: 2s }, faults: Faults { delay: 50ms })
  world.settings.piece_size = 1
  world.answer_size = 2048
  start = world.now()
  _ = world.call(0, "a")
  expect world.was_answered("a") and world.now() - start == 6.4s

  kinds = world.kinds_sent().filter(kind => kind != "answer")
  expect kinds.size == 1 + 63 and kinds[1..].all(kind => kind == "fetch")
}

// ## Changing the time while the server runs

// At second 0, 256 callers each get a long answer that's lost, and go silent. At second 3,600 a new
// call is refused, and answers are set to be abandoned after two hours. This runs to second 7,000.
fn world_shut_out() -> World {
  var world = World(callers: 257, answer_size: 1000)
  start = world.now()
  for id in 0..256 {
    world.start(id, "call {id}")
    world.sleep(id)
  }

  world.run_for(3600s)
  expect world.call(256, "too soon") == :refused(:no_room)
  change(edit world, 2h)
  world.run_for(start + 7000s - world.now())
  expect world.server.free_slots() == 0
  world
}

fn change(edit world: World, abandon_after: Duration?) {
  before = (world.packets(), world.room_in_use())
  world.server.set_abandon_after(abandon_after)
  expect world.server.limits == Limits { abandon_after }
  expect (world.packets(), world.room_in_use()) == before
}

test "a shorter time frees the slots of silent callers at the next sweep" {
  var world = world_shut_out()
  change(edit world, 30m)
  world.run_for(999ms)
  expect world.server.free_slots() == 0
  world.run_for(1ms)
  expect world.server.free_slots() == 256

  _ = world.call(256, "new")
  expect world.was_answered("new")
  world.wake(0)
  world.run_for(1s)
  expect world.outcomes["call 0"] == :unknown(:forgotten) and world.run_count("call 0") == 1
}

test "once abandoning is turned off, a caller gets its answer a day later" {
  var world = world_shut_out()
  change(edit world, none)
  world.run_for(24h)
  world.wake(0)
  world.run_for(1s)
  expect world.was_answered("call 0")
}

test "however the time changes, an answer goes once the one in force has passed, and no sooner" (
  seed: u32,
) {
  var rng = random.new(seed), world = World(callers: 30, settings: small_pieces)
  var answered_at = Map<Int, MonotonicTime>()
  world.run_for(500ms)
  for id in 0..30 {
    // It stays in its slot, or goes to the shelf.
    world.answer_size = [8, 600][rng.below(2)]
    world.start(id, "call {id}")
    world.sleep(id)
    answered_at[id] = world.now()

    limit: Duration? = if rng.chance(0.3) { none } else { rng.below(20) * 1s }
    change(edit world, limit)
    for _ in 0..rng.between(1, 3) {
      world.run_for(1s)

      // The sweep was half a second ago, and silence is counted from the first after an answer.
      if limit is some(time) {
        answered_at.retain((_, at) => world.now() - at < max(time, 1s) + 1s)
      }

      (slots, units) = world.room_in_use()
      expect slots + units == answered_at.size
    }
  }

  change(edit world, none)
  world.wake_all()
  world.run_for(1s)
  for id in 0..30 {
    expect world.run_count("call {id}") == 1
    expect world.was_answered("call {id}") == answered_at.has(id)
  }
}
