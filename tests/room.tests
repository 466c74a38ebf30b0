// How slots are kept and taken back. Where there's no shelf, that's so that answers stay in them.

import once { Caller, Limits }
import ./world { World, small_pieces }

test "many callers take turns with a few slots, for one more packet each" {
  var world = World(callers: 50, limits: Limits { slots: 4, shelf_units: 0 })
  for id in 0..50 { expect world.call(id, "call {id}") is :answered(_) }
  expect world.packets() == 3 * 2 + 47 * 3
}

test "a store with a slot for every caller never asks" {
  var world = World(callers: 4, limits: Limits { slots: 4, max_callers: 4, shelf_units: 0 })
  for id in 0..4 { _ = world.call(id, "call {id}") }
  world.run_for(1m)
  expect world.packets() == 8 and world.server.free_slots() == 0
}

test "a lost acknowledgment is asked for again, even of a caller that has restarted" {
  var world = World(limits: Limits { slots: 1, shelf_units: 0 })
  world.net.lose = [2, 3, 5]
  _ = world.call(0, "call")
  if each(false, true) { world.callers[0] = Caller.new(0, 1) }
  world.run_for(1s)
  expect world.server.free_slots() == 0
  world.run_for(1m)
  expect world.server.free_slots() == 1 and world.packets() == 8
}

test "a brief crowd makes the server take back the slots of idle callers" {
  var world = World(callers: 4, limits: Limits { slots: 4, shelf_units: 0 })
  for id in 0..3 { _ = world.call(id, "call {id}") }
  world.run_for(1m)
  expect world.server.free_slots() == 1
  _ = world.call(3, "call 3")
  world.run_for(2s)
  expect world.server.free_slots() == 4
}

test "an answer that hasn't arrived is kept, however much its slot is needed" {
  var world = World(callers: 2, limits: Limits { slots: 1, shelf_units: 0 })
  world.settings.retry_after = 1h
  world.settings.give_up_after = 2h
  world.net.lose = [1]
  world.start(0, "patient")
  world.run_for(30m)
  expect world.call(1, "other") == :refused(:no_room)
  world.run_for(31m)
  expect world.was_answered("patient")
}

test "with abandon_after, an answer is dropped, and its call still isn't run again" {
  var world = World(limits: Limits { abandon_after: 10m, shelf_units: 0 })
  world.settings.retry_after = 1h
  world.settings.give_up_after = 2h
  world.net.lose = [1]
  world.start(0, "patient")
  world.run_for(10m)
  expect world.server.free_slots() == 255
  world.run_for(2s)
  expect world.server.free_slots() == 256
  world.run_for(1h)
  expect world.outcomes["patient"] == :unknown(:forgotten) and world.run_count("patient") == 1
}

test "an incomplete request loses its slot once its caller goes quiet" {
  var world = World(settings: small_pieces)
  world.settings.retry_after = 1h
  world.settings.give_up_after = 2h
  world.net.lose = [1]
  world.start(0, "a request of two pieces")
  world.run_for(1m)
  expect world.server.free_slots() == 255
  world.run_for(1h)
  expect world.outcomes["a request of two pieces"] == :refused(:stalled)
  expect world.server.free_slots() == 256 and world.runs.is_empty()
}

test "a caller can release its answer before it sleeps" {
  var world = World(limits: each(Limits {}, Limits { shelf_units: 0 }))
  world.start(0, "call")
  world.acknowledge(0)  // This is too early, so it does nothing.
  world.run_for(1s)
  world.acknowledge(0)
  world.run_for(1s)
  expect world.packets() == 3 and world.room_in_use() == (0, 0)

  world.replay(0)
  world.run_for(1s)
  expect world.was_answered("call")
}

test "giving up ends a call at once, and cancels its job" {
  var world = World()
  world.work_time = 10s
  world.obeys_cancel = each(false, true)
  world.start(0, "slow")
  world.run_for(1s)
  world.give_up(0)
  expect world.outcomes["slow"] == :unknown(:gave_up)
  world.run_for(10s)
  expect world.cancels["slow"] == 1 and world.room_in_use() == (0, 0)
}

test "every slot has room for the largest request and the largest answer" {
  (max_request, max_answer) = each((1, 700), (700, 1), (40, 41), (41, 40), (1, 0))
  limits = Limits {
    slots: 3,
    max_request: u32(max_request),
    max_answer: u32(max_answer),
    shelf_units: 0,
  }

  var world = World(callers: 3, limits, settings: small_pieces)
  world.answer_size = Size(max_answer)
  world.work_time = 1s

  // All three answers are given while the wire is down, so they come from the store.
  requests = ["a", "b", "c"].map(letter => letter.repeat(max_request))
  for id, request in requests { world.start(id, request) }
  world.run_for(500ms)
  world.net.wire.faults.loss = 1.0
  world.run_for(2s)
  expect world.answers.size == 3 and world.outcomes.is_empty()
  world.net.wire.faults.loss = 0.0
  world.run_for(5s)
  expect requests.all(request => world.was_answered(request))
}

test "abandon_after counts from the answer, however long the job ran in silence" {
  var world = World(limits: Limits { abandon_after: 1m, shelf_units: 0 })
  world.work_time = 10m
  world.start(0, "slow")
  world.sleep(0)
  world.run_for(11m)
  expect world.answers.has("slow") and world.server.free_slots() == 255
  world.run_for(2s)
  expect world.server.free_slots() == 256
}

test "a caller that overhears an ask for another doesn't release that one's answer" {
  var world = World(callers: 2, limits: Limits { slots: 1, shelf_units: 0 })

  // Caller 1 has finished a call with the same number as caller 0's, or a later one too.
  for n in 0..each(1, 2) { _ = world.call(1, "other {n}") }
  world.run_for(1s)
  world.start(0, "sleepy")
  world.sleep(0)
  world.run_for(10s)

  // These are the answer, which asks too, and the asks that followed it.
  overheard = world.net.tape.filter(sent => sent.target == 0)
  before = world.packets()
  for sent in overheard { world.net.wire.send(sent.source, 1, sent.bytes) }
  world.run_for(100ms)
  expect overheard.size > 1 and world.packets() == before

  world.wake_all()
  world.run_for(1s)
  expect world.was_answered("sleepy")
}
