// Short answers, which move to the shelf and free their slots.

import once { Limits }
import ./packets { body_of }
import ./world { World }

// Leaves an answer with the server, by losing any acknowledgment. Returns the number of the
// request's packet, and whether the answer asked to be acknowledged.
fn leave_answer(edit world: World, id: Int, answer_size: Size) -> (Int, Bool) {
  request = world.packets()
  world.answer_size = answer_size
  world.net.lose = [request + 2]
  world.call_and_sleep(id, "call {id}")
  world.net.lose.clear()
  (request, world.packets() == request + 3)
}

fn acknowledge(edit world: World, id: Int) {
  world.acknowledge(id)
  world.run_for(1ms)
}

// A late copy of a request brings back that call's own answer, and runs nothing.
fn check_late_copy(edit world: World, id: Int, request: Int) {
  before = world.packets()
  world.replay(request)
  world.run_for(2ms)
  expect world.packets() == before + 1 and world.run_count("call {id}") == 1

  sent = world.net.tape[before]
  expect sent.target == id
  expect body_of(sent.bytes) is :answer(piece) | :answer_and_ask(piece)
    and piece.bytes == world.answers["call {id}"]
}

test "an answer takes whole units, and one that's too long keeps its slot" {
  var world = World(callers: 5)
  for id, (size, free) in [(0, 8191), (32, 8190), (33, 8188), (512, 8172), (513, 8172)] {
    _ = leave_answer(edit world, id, size)
    expect world.server.free_units() == free
    expect world.server.free_slots() == if size == 513 { 255 } else { 256 }
  }
}

test "only a crowded shelf asks, and scattered units hold an answer" {
  var world = World(5, Limits { slots: 1, shelf_units: 4 }), requests = List<Int>()
  for id in 0..4 {
    (request, was_asked) = leave_answer(edit world, id, 32)
    requests.push(request)
    expect was_asked == (id == 3)
  }

  for id in [0, 2] { acknowledge(edit world, id) }
  requests.push(leave_answer(edit world, 4, 64).0)
  expect world.room_in_use() == (0, 4)
  for id in [1, 3, 4] { check_late_copy(edit world, id, requests[id]) }
}

test "with a slot for every caller, a full shelf never asks" {
  var world = World(5, Limits { slots: 2, max_callers: 2, shelf_units: 2 })
  for id in 0..2 { _ = world.call(id, "call {id}") }
  world.run_for(1m)
  expect world.packets() == 4 and world.room_in_use() == (0, 2)
}

test "a new call needs a free slot, and releases a shelved answer even if it gets none" {
  var world = World(5, Limits { slots: 1 })
  _ = world.call(0, "first")
  _ = leave_answer(edit world, 1, 513)
  expect world.call(0, "second") == :refused(:no_room) and world.room_in_use() == (1, 0)
}

test "a sweep shelves an answer once there's room for it" {
  var world = World(5, Limits { slots: 1, shelf_units: 1 })
  _ = leave_answer(edit world, 0, 2)
  (kept, _) = leave_answer(edit world, 1, 2)
  refused = world.packets()
  expect world.call(2, "too soon") == :refused(:no_room)

  acknowledge(edit world, 0)
  expect world.room_in_use() == (1, 0)
  world.run_for(1s)
  expect world.room_in_use() == (0, 1)

  check_late_copy(edit world, 1, kept)
  world.replay(refused)
  world.run_for(2ms)
  expect world.net.tape.last() == world.net.tape[refused + 1] and world.run_count("too soon") == 0
  _ = leave_answer(edit world, 2, 4096)
}

test "a sweep shelves in the order of the slots, and passes over an answer that doesn't fit" {
  var world = World(5, Limits { shelf_units: 3 })
  for id, size in [96, 64, 64, 32, 32] { _ = leave_answer(edit world, id, size) }
  acknowledge(edit world, 0)
  world.run_for(1s)
  expect world.room_in_use() == (2, 3)

  for id in [1, 3] { acknowledge(edit world, id) }
  expect world.room_in_use() == (2, 0)
}
