// How slots are kept and taken back. Where there's no shelf, that's so that answers stay in them.

import once { Limits }
import ./world { World, small_pieces }

test "an answer that hasn't arrived is kept, however much its slot is needed" {
  var world = World(callers: 2, limits: Limits { slots: 1, shelf_units: 0 })
  world.settings.retry_after = 1h
  world.settings.give_up_after = 2h
  world.net.lose = [1]
  world.start(0, "patient")
  world.run_for(30m)
  expect world.call(1, "other") == :refused(:no_room)
  world.run_for(31m)
  expect world.was_answered("patient")
}

test "an incomplete request loses its slot once its caller goes quiet" {
  var world = World(settings: small_pieces)
  world.settings.retry_after = 1h
  world.settings.give_up_after = 2h
  world.net.lose = [1]
  world.start(0, "a request of two pieces")
  world.run_for(1m)
  expect world.server.free_slots() == 255
  world.run_for(1h)
  expect world.outcomes["a request of two pieces"] == :refused(:stalled)
  expect world.server.free_slots() == 256 and world.runs.is_empty()
}

test "a caller can release its answer before it sleeps" {
  var world = World(limits: each(Limits {}, Limits { shelf_units: 0 }))
  world.start(0, "call")
  world.acknowledge(0)  // This is too early, so it does nothing.
  world.run_for(1s)
  world.acknowledge(0)
  world.run_for(1s)
  expect world.packets() == 3 and world.room_in_use() == (0, 0)

  world.replay(0)
  world.run_for(1s)
  expect world.was_answered("call")
}

test "giving up ends a call at once, and cancels its job" {
  var world = World()
  world.work_time = 10s
  world.obeys_cancel = each(false, true)
  world.start(0, "slow")
  world.run_for(1s)
  world.give_up(0)
  expect world.outcomes["slow"] == :unknown(:gave_up)
  world.run_for(10s)
  expect world.cancels["slow"] == 1 and world.room_in_use() == (0, 0)
}

test "every slot has room for the largest request and the largest answer" {
  (max_request, max_answer) = each((1, 700), (700, 1), (40, 41), (41, 40), (1, 0))
  limits = Limits {
    slots: 3,
    max_request: u32(max_request),
    max_answer: u32(max_answer),
    shelf_units: 0,
  }

  var world = World(callers: 3, limits, settings: small_pieces)
  world.answer_size = Size(max_answer)
  world.work_time = 1s

  // All three answers are given while the wire is down, so they come from the store.
  requests = ["a", "b", "c"].map(letter => letter.repeat(max_request))
  for id, request in requests { world.start(id, request) }
  world.run_for(500ms)
  world.net.wire.faults.loss = 1.0
  world.run_for(2s)
  expect world.answers.size == 3 and world.outcomes.is_empty()
  world.net.wire.faults.loss = 0.0
  world.run_for(5s)
  expect requests.all(request => world.was_answered(request))
}

test "a device that sleeps in the middle of its call gets its answer when it wakes" {
  var world = World(callers: 2, limits: Limits { slots: 1, shelf_units: 0 })
  world.net.lose = [1]
  world.start(0, "sleepy")
  world.sleep(0)
  world.run_for(30m)
  expect world.call(1, "other") == :refused(:no_room)
  world.run_for(30m)
  expect not world.outcomes.has("sleepy")
  world.wake_all()
  world.run_for(1s)
  expect world.was_answered("sleepy")
}
