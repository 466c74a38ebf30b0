// A limit on the time that a whole call may take.

import once { Caller, Settings }
import random
import once/wire { Faults }
import ./world { World }

const ten_seconds = Settings { time_limit: 10s }

test "a call whose handler never answers ends just at its limit, and that tick sends nothing" {
  var world = World(settings: ten_seconds, work_time: 24h)

  // With the second, a probe is due at that very moment.
  world.settings.retry_after = each(200ms, 2s)
  world.start(0, "stuck")
  world.run_for(10s - 1us)
  before = world.packets()
  expect world.outcomes.is_empty()
  world.run_for(1us)
  expect world.outcomes["stuck"] == :unknown(:timed_out) and world.packets() == before
  expect world.callers[0].deadline() is none and world.cancels.is_empty()
}

test "a call that's answered within its limit isn't affected" {
  var world = World(settings: ten_seconds, work_time: 9s)
  for request in ["first", "second"] {
    _ = world.call(0, request)
    expect world.was_answered(request)
  }
}

test "a call that never met the server is unreachable at its limit" {
  var world = World(settings: ten_seconds)
  world.callers[0] = Caller.new(0, 0)
  world.net.wire.faults.loss = 1.0
  start = world.now()
  expect world.call(0, "alone") == :unreachable and world.now() == start + 10s
}

test "with no limit, a handler that takes an hour is still answered" {
  var world = World()
  world.work_time = 1h
  _ = world.call(0, "slow")
  expect world.was_answered("slow")
}

test "a caller that slept past its limit doesn't try again" {
  var world = World(settings: ten_seconds)
  world.net.lose = [0]
  world.start(0, "sleepy")
  world.sleep(0)
  world.run_for(1h)
  world.wake_all()
  world.run_for(1s)
  expect world.outcomes["sleepy"] == :unknown(:timed_out) and world.packets() == 1
}

test "progress, a greeting and canceling don't extend the limit" (seed: u32) {
  var rng = random.new(seed), world = World(faults: Faults { delay: 300ms, loss: 0.1 }, seed: seed)
  limit = rng.below(10_000) * 1ms
  world.callers[0] = Caller.new(0, 0, server_boot: u32(rng.below(2)))
  world.settings.time_limit = limit
  world.settings.piece_size = 4
  world.obeys_cancel = false

  // Either the handler or the answer's 32 batches would take over ten seconds.
  world.work_time = [0s, 1m][rng.below(2)]
  world.answer_size = 4096
  cutoff = world.now() + limit
  world.start(0, "call")
  while world.callers[0].deadline() is some(deadline) {
    expect deadline <= cutoff
    if world.runs.has("call") and rng.chance(0.05) { world.cancel(0) }
    world.run_for((cutoff - world.now()).clamp(1us, 100ms))
  }

  // A limit of zero is only noticed at the next tick.
  expect world.now() == cutoff + if limit == 0s { 1us } else { 0s }
  expect world.outcomes["call"] is :unknown(:timed_out) | :unreachable
}
