// Whole calls, with their retries, their giving up, and restarts at either end.

import once { Caller, Limits, Settings }
import random
import once/wire { Faults }
import ./world { World, small_pieces }

test "each short call takes two packets, with nothing sent afterward" {
  var world = World()
  for n in 1..=5 {
    _ = world.call(0, "call {n}")
    world.run_for(1h)
    expect world.was_answered("call {n}") and world.packets() == 2 * n
    expect world.room_in_use() == (0, 1)
  }
}

test "a caller that doesn't know the server's boot number asks for it once" {
  var world = World()
  world.callers[0] = Caller.new(0, 0)
  expect world.call(0, "first") is :answered(_) and world.packets() == 4
  expect world.call(0, "second") is :answered(_) and world.packets() == 6
}

test "a long call takes a packet for each piece, and one between batches" {
  var world = World(settings: small_pieces)
  world.answer_size = 16 * 70
  request = "x".repeat(16 * 64)
  _ = world.call(0, request)
  expect world.was_answered(request) and world.packets() == 64 + 1 + 70 + 2
  expect world.net.tape.all(sent => sent.bytes.size <= 16 + once.packet_overhead)
}

test "messages of every awkward size cross a bad wire" (seed: u32) {
  faults = Faults { loss: 0.2, repeat: 0.2, damage: 0.05, jitter: 50ms }
  var world = World(faults: faults, seed: seed, settings: small_pieces), rng = random.new(seed)
  world.settings.give_up_after = 1h
  for size in [0, 1, 16, 17, 512, 513, 4096] {
    world.answer_size = 4096 - size
    request = rng.bytes(size)
    _ = world.call(0, request)
    expect world.was_answered(request)
  }
}

test "a call survives the loss of any three of its first packets" {
  for a in 0..10 {
    for b in 0..a {
      for c in 0..b {
        var world = World(settings: small_pieces)
        world.callers[0] = Caller.new(0, 0)
        world.net.lose = [a, b, c]
        world.answer_size = 40
        _ = world.call(0, "a request of two pieces")
        expect world.was_answered("a request of two pieces")
      }
    }
  }
}

test "only the piece that was lost is sent again" {
  var world = World(settings: small_pieces)
  world.net.lose = [3]
  _ = world.call(0, "x".repeat(16 * 10))

  // Ten pieces, a probe, its report, the lost piece and the answer.
  expect world.packets() == 14
}

test "a slow handler is probed, less and less often, for as long as it takes" {
  var world = World()
  world.work_time = 10m
  world.settings.give_up_after = each(1s, 30s)
  _ = world.call(0, "slow")
  expect world.was_answered("slow")

  // A probe and its response at 0.2, 0.6, 1.4 and 3 seconds, and then every 2.
  if world.settings.give_up_after == 30s { expect world.packets() == 2 + 2 * (4 + 298) }
}

test "a silent server is given up on, and the outcome says whether the call may have run" {
  var world = World(callers: 2, faults: Faults { loss: 1.0 })
  world.callers[1] = Caller.new(1, 0)
  start = world.now()
  expect world.call(0, "sent") == :unknown(:timed_out) and world.now() == start + 30s
  expect world.call(1, "never sent") == :unreachable
}

test "a server that responds but never gets the request is given up on" {
  var world = World(settings: small_pieces)

  // Both pieces are lost each time, and the probes and reports between them aren't.
  world.net.lose = List.filled_by(200, n => n).filter(n => n % 4 < 2)
  expect world.call(0, "a request of two pieces") == :unknown(:timed_out)
}

test "a restart leaves a call unknown, and its late copies don't run it again" {
  var world = World()
  world.work_time = 5s
  world.start(0, "pay")
  world.run_for(each(2ms, 1s, 4s))
  world.restart_server()
  world.run_for(10s)
  expect world.outcomes["pay"] == :unknown(:server_restarted)

  for number in 0..world.packets() { world.replay(number) }
  expect world.call(0, "next") is :answered(_) and world.run_count("pay") == 1
}

test "a restart that loses a stored answer leaves its call unknown" {
  var world = World()
  world.net.lose = [1]
  world.start(0, "pay")
  world.run_for(100ms)
  world.restart_server()
  world.run_for(1s)
  expect world.outcomes["pay"] == :unknown(:server_restarted) and world.run_count("pay") == 1
}

test "a full server refuses without running the handler" {
  var world = World(callers: 3, limits: Limits { slots: 2 })
  world.work_time = 1s
  for id in 0..3 { world.start(id, "call {id}") }
  world.run_for(2s)
  expect world.was_answered("call 0") and world.was_answered("call 1")
  expect world.outcomes["call 2"] == :refused(:no_room) and world.run_count("call 2") == 0
}

test "a restarted caller doesn't get the answer to its earlier self" {
  var world = World()
  _ = world.call(0, "before")
  world.callers[0] = Caller.new(0, 1, server_boot: 1)
  world.replay(1)
  _ = world.call(0, "after")
  expect world.was_answered("after") and world.room_in_use() == (0, 1)
}

test "one lost probe doesn't end a slow call" {
  var world = World()
  world.work_time = 2m
  world.settings = each(Settings { give_up_after: 2s }, Settings { max_wait: 30s })
  world.start(0, "slow")
  world.run_for(1m)
  world.net.lose = [world.packets()]
  world.run_for(2m)
  expect world.outcomes["slow"] is :answered(_) and world.was_answered("slow")
}

test "with any settings that leave time to retry, any call survives three lost packets" (
  seed: u32,
) {
  var rng = random.new(seed)
  patience = rng.between(200, 30_000) * 1ms
  settings = Settings {
    piece_size: 16,
    retry_after: patience / rng.between(8, 40),
    max_wait: patience * rng.between(1, 20) / 10,
    give_up_after: patience,
  }

  request = "x".repeat([1, 40][rng.below(2)])
  answer_size = [8, 40][rng.below(2)]
  work_time = patience * rng.below(5)
  server_boot = u32(rng.below(2))

  // The first run loses nothing, and shows how many packets there are to lose.
  var lose = List<Int>(), packets = 0
  for _ in 0..5 {
    var world = World()
    world.callers[0] = Caller.new(0, 0, server_boot)
    world.settings = settings
    world.answer_size = answer_size
    world.work_time = work_time
    world.net.lose = lose
    _ = world.call(0, request)
    expect world.was_answered(request)

    if lose.is_empty() { packets = world.packets() }
    first = rng.below(packets)
    second = first + rng.between(1, 2)
    lose = [first, second, second + rng.between(1, 2)]
  }
}

test "a long call that keeps moving outlasts give_up_after and stall_after" {
  var world = World(limits: Limits { stall_after: 2s }, faults: Faults { delay: 50ms })
  world.settings = Settings { piece_size: 1, give_up_after: 2s }
  world.answer_size = 2048
  request = "x".repeat(2048)
  start = world.now()
  _ = world.call(0, request)
  expect world.was_answered(request) and world.now() - start > 12s

  // There are 64 batches each way, and no probes but those between them.
  expect world.packets() == 2 * (2048 + 63)
}

test "learning the server's boot number at the last try renews a caller's patience" {
  var world = World(faults: Faults { loss: 1.0 })
  world.callers[0] = Caller.new(0, 0)
  world.work_time = 10s
  world.start(0, "slow")
  world.run_for(28s)
  world.net.wire.faults.loss = 0.0
  world.run_for(1m)
  expect world.was_answered("slow")
}
