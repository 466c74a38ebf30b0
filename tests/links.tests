// Links that are slow, shared or lossy, and messages of several pieces.

import once { Limits, Settings }
import random
import once/wire { Faults }
import ./packets { body_of, header_of }
import ./world { World }

// These fit the largest message here.
const long_messages = Limits { max_request: 131_072, max_answer: 131_072 }

test "at 4,800 bit/s, ten calls with 4,096-byte answers or requests are all answered" {
  (request_size, answer_size) = each((16, 4096), (4096, 2))
  var world = World(answer_size: answer_size)
  world.net.slow_down(4800, queue: 64)
  expect world.call_together(10, request_size) == 10
  expect world.bytes_sent() < 70_000
}

test "at 9,600 bit/s, a 64 KiB answer arrives" {
  var world = World(limits: long_messages, answer_size: 65_536)
  world.net.slow_down(9600, queue: 64)
  expect world.call_together(1) == 1
  expect world.bytes_sent() < 300_000
}

test "at 9,600 bit/s, a 128 KiB request arrives" {
  var world = World(limits: long_messages, answer_size: 2)
  world.net.slow_down(9600, queue: 64)
  expect world.call_together(1, request_size: 131_072) == 1
}

test "100 callers that share 250 kbit/s all get their 4,096-byte answers" {
  var world = World(callers: 100, answer_size: 4096)
  world.net.slow_down(250_000, queue: 1000)
  expect world.call_together(3) == 300
}

test "at 15% loss, 1,000 calls with 4,096-byte answers take under 290 s" {
  var world = World(faults: Faults { loss: 0.15, delay: 10ms }, answer_size: 4096)
  start = world.now()
  expect world.call_together(1000) == 1000
  expect world.now() - start < 290s
}

// This is what lets a message through however slow the link is.
test "on a link that keeps packets in order, a piece is only sent again if it was lost" (
  seed: u32,
) {
  var rng = random.new(seed)
  piece_size = [16, 100, 1024][rng.below(3)]
  request_size = [16, piece_size * rng.between(2, 100)][rng.below(2)]
  limits = Limits { slots: 4, max_request: 102_400, max_answer: 102_401, stall_after: 24h }
  var world = World(rng.between(1, 4), limits, seed: seed)
  world.settings = Settings { piece_size: u16(piece_size), give_up_after: 24h }
  world.answer_size = piece_size * rng.between(1, 100) + 1
  world.work_time = [0s, 1s][rng.below(2)]
  world.net.slow_down([2400, 9600, 50_000, 1_000_000][rng.below(4)], queue: 1_000_000)
  world.net.lose = List.filled_by([0, 5, 50][rng.below(3)], _ => rng.below(500))
  expect world.call_together(2, request_size) == 2 * world.callers.size

  var carried = Set<(Int, Int, u64, u32)>()
  for number, sent in world.net.tape {
    :request(piece) | :answer(piece) | :answer_and_ask(piece) = body_of(sent.bytes) else continue

    // A short request is its own probe, so that's repeated.
    if piece.shape.count() == 1 or world.net.lose.has(number) { continue }
    identity = (sent.source, sent.target, header_of(sent.bytes).call.number, piece.index)
    expect not carried.has(identity)
    carried.add(identity)
  }
}

test "a lost piece is fetched as soon as the last has come, and a probe has found it gone" {
  var world = World(answer_size: 4096)
  world.net.lose = [2]
  start = world.now()
  expect world.call_together(1) == 1 and world.now() - start == 6ms

  // The request, four pieces, a probe, its response, a fetch and the lost piece.
  expect world.packets() == 9
}

test "after a lost fetch, a caller sends two probes, and one fetch for both responses" {
  var world = World(answer_size: 4096)
  world.net.lose = [2, 7]  // The answer's second piece, and the first fetch.
  world.start(0, "a")
  expect world.kinds_sent_at(4ms) == ["fetch"] and world.packets() == 8
  expect world.kinds_sent_at(202ms) == ["probe", "probe"]
  expect world.kinds_sent_at(203ms) == ["sent", "sent"]
  expect world.kinds_sent_at(204ms) == ["fetch"]
  expect world.kinds_sent_at(205ms) == ["answer"] and world.outcomes.is_empty()
  expect world.kinds_sent_at(206ms).is_empty() and world.was_answered("a")
  expect world.packets() == 14
}

test "a caller that has heard of an answer probes for it, though none of its pieces has come" {
  var world = World(answer_size: 4096)
  world.net.lose = [1, 2, 3, 4, 7]  // All four pieces, and the first fetch.
  world.start(0, "a")
  expect world.kinds_sent_at(200ms) == ["request"]
  expect world.kinds_sent_at(202ms) == ["fetch"] and world.packets() == 8
  expect world.kinds_sent_at(402ms) == ["probe", "probe"]
  expect world.kinds_sent_at(405ms).size == 4 and world.outcomes.is_empty()
  expect world.kinds_sent_at(406ms).is_empty() and world.was_answered("a")
  expect world.packets() == 17
}

test "a link that loses every piece of an answer, and nothing else, is given up on" {
  var world = World(answer_size: 4096)
  world.net.longest = 100
  start = world.now()
  expect world.call(0, "call") == :unknown(:timed_out) and world.now() - start == 30s
}

test "a canceled call still gets an answer whose pieces were all lost" {
  var world = World(answer_size: 4096)
  world.net.lose = [1, 2, 3, 4]
  world.start(0, "call")
  world.run_for(100ms)
  world.cancel(0)
  world.run_for(10ms)
  expect world.was_answered("call")
}

test "a call of one piece each way only sends its request, plain probes and their responses" {
  var world = World(answer_size: 1024)
  world.callers[0] = once.Caller.new(0, 0)
  world.work_time = 2s
  world.net.lose = [2, 8]
  expect world.call_together(1, request_size: 1024) == 1

  expect world.kinds_sent().join(" ")
    == "probe other_boot request request request working probe working answer probe answer"
  for sent in world.net.tape {
    if body_of(sent.bytes) is :probe(round) { expect round == 0 }
  }
}

// Makes calls in a row, whose requests and answers have any of these sizes.
fn expect_answers(edit world: World, sizes: [Size], seed: u32) {
  var rng = random.new(seed)
  for _ in 0..4 {
    world.answer_size = sizes[rng.below(sizes.size)]
    request_size = sizes[rng.below(sizes.size)]
    calls = rng.between(1, 12)
    world.runs.clear()
    expect world.call_together(calls, request_size) == calls * world.callers.size
  }
}

test "the defaults serve 6,000 bit/s, as README.md says" (seed: u32) {
  var world = World()
  world.net.slow_down(6000, queue: 64)
  expect_answers(edit world, [16, 1024, 1024, 1025, 4096], seed)
}

test "README.md's rule for the waits serves a slower or shared link" (seed: u32) {
  set_time_limit(120s)
  var rng = random.new(seed)
  callers = rng.between(1, 4)
  piece_size = [16, 64, 1024][rng.below(3)]
  bits_per_second = piece_size * [3, 20, 300][rng.below(3)]

  // This doesn't shrink with the pieces, since a crowded server's asks need room on the link too.
  wait = max(200ms, 17_000s * callers / bits_per_second)
  patience = max(30s, wait * 40)

  var world = World(callers, Limits {
    slots: 4,
    max_request: 33_792,
    max_answer: 33_792,
    stall_after: patience,
  })

  world.settings = Settings {
    piece_size: u16(piece_size),
    retry_after: wait,
    max_wait: max(2s, wait),
    give_up_after: patience,
  }

  world.net.slow_down(bits_per_second, queue: 64 * callers)
  expect_answers(edit world, [16, piece_size, piece_size + 1, piece_size * 33], seed)
}
