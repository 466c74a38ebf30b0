// Changing the time after which answers are abandoned, while the server runs.

import once { Limits }
import random
import ./world { World, small_pieces }

// At second 0, 256 callers each get a long answer that's lost, and go silent. At second 3,600 a new
// call is refused, and answers are set to be abandoned after two hours. This runs to second 7,000.
fn world_shut_out() -> World {
  var world = World(callers: 257, answer_size: 1000)
  start = world.now()
  for id in 0..256 {
    world.start(id, "call {id}")
    world.sleep(id)
  }

  world.run_for(3600s)
  expect world.call(256, "too soon") == :refused(:no_room)
  change(edit world, 2h)
  world.run_for(start + 7000s - world.now())
  expect world.server.free_slots() == 0
  world
}

fn change(edit world: World, abandon_after: Duration?) {
  before = (world.packets(), world.room_in_use())
  world.server.set_abandon_after(abandon_after)
  expect world.server.limits == Limits { abandon_after }
  expect (world.packets(), world.room_in_use()) == before
}

test "a shorter time frees the slots of silent callers at the next sweep" {
  var world = world_shut_out()
  change(edit world, 30m)
  world.run_for(999ms)
  expect world.server.free_slots() == 0
  world.run_for(1ms)
  expect world.server.free_slots() == 256

  _ = world.call(256, "new")
  expect world.was_answered("new")
  world.wake(0)
  world.run_for(1s)
  expect world.outcomes["call 0"] == :unknown(:forgotten) and world.run_count("call 0") == 1
}

test "once abandoning is turned off, a caller gets its answer a day later" {
  var world = world_shut_out()
  change(edit world, none)
  world.run_for(24h)
  world.wake(0)
  world.run_for(1s)
  expect world.was_answered("call 0")
}

test "however the time changes, an answer goes once the one in force has passed, and no sooner" (
  seed: u32,
) {
  var rng = random.new(seed), world = World(callers: 30, settings: small_pieces)
  var answered_at = Map<Int, MonotonicTime>()
  world.run_for(500ms)
  for id in 0..30 {
    // It stays in its slot, or goes to the shelf.
    world.answer_size = [8, 600][rng.below(2)]
    world.start(id, "call {id}")
    world.sleep(id)
    answered_at[id] = world.now()

    limit: Duration? = if rng.chance(0.3) { none } else { rng.below(20) * 1s }
    change(edit world, limit)
    for _ in 0..rng.between(1, 3) {
      world.run_for(1s)

      // The sweep was half a second ago, and silence is counted from the first after an answer.
      if limit is some(time) {
        answered_at.retain((_, at) => world.now() - at < max(time, 1s) + 1s)
      }

      (slots, units) = world.room_in_use()
      expect slots + units == answered_at.size
    }
  }

  change(edit world, none)
  world.wake_all()
  world.run_for(1s)
  for id in 0..30 {
    expect world.run_count("call {id}") == 1
    expect world.was_answered("call {id}") == answered_at.has(id)
  }
}
