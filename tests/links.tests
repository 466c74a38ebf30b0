// Links that are slow, shared or lossy, and messages of several pieces.

import once { Limits, Settings }
import random
import once/wire { Faults }
import ./world { World }

// The settings are the defaults, and the limits fit the largest message here.
fn world_with(callers: Size, answer_size: Size, faults: Faults = Faults {}) -> World {
  var world = World(callers, Limits { max_request: 131_072, max_answer: 131_072 }, faults)
  world.settings = Settings {}
  world.answer_size = answer_size
  world
}

test "at 4,800 bit/s, ten calls with 4,096-byte answers or requests are all answered" {
  (request_size, answer_size) = each((16, 4096), (4096, 2))
  var world = world_with(1, answer_size)
  world.net.slow_down(4800, queue: 64)
  expect world.call_together(10, request_size) == 10
  expect world.bytes_sent() < 70_000
}

test "at 9,600 bit/s, a 64 KiB answer arrives" {
  var world = world_with(1, 65_536)
  world.net.slow_down(9600, queue: 64)
  expect world.call_together(1) == 1
  expect world.bytes_sent() < 300_000
}

test "at 9,600 bit/s, a 128 KiB request arrives" {
  var world = world_with(1, 2)
  world.net.slow_down(9600, queue: 64)
  expect world.call_together(1, request_size: 131_072) == 1
}

test "100 callers that share 250 kbit/s all get their 4,096-byte answers" {
  var world = world_with(100, 4096)
  world.net.slow_down(250_000, queue: 1000)
  expect world.call_together(3) == 300
}

test "at 15% loss, 1,000 calls with 4,096-byte answers take under 650 s" {
  var world = world_with(1, 4096, Faults { loss: 0.15, delay: 10ms })
  start = world.now()
  expect world.call_together(1000) == 1000
  expect world.now() - start < 650s
}

// This is what lets a message through however slow the link is.
test "on a link that keeps packets in order, a piece is only sent again if it was lost" (
  seed: u32,
) {
  var rng = random.new(seed)
  piece_size = [16, 100, 1024][rng.below(3)]
  request_size = [16, piece_size * rng.between(2, 100)][rng.below(2)]
  limits = Limits { slots: 4, max_request: 102_400, max_answer: 102_400, stall_after: 24h }
  var world = World(rng.between(1, 4), limits, seed: seed)
  world.settings = Settings { piece_size: u16(piece_size), give_up_after: 24h }
  world.answer_size = piece_size * rng.between(1, 100) + 1
  world.work_time = [0s, 1s][rng.below(2)]
  world.net.slow_down([2400, 9600, 50_000, 1_000_000][rng.below(4)], queue: 1_000_000)
  world.net.lose = List.filled_by([0, 5, 50][rng.below(3)], _ => rng.below(500))
  expect world.call_together(2, request_size) == 2 * world.callers.size

  var carried = Set<(Int, List<u8>)>()
  for number, sent in world.net.tape {
    // These are the kinds of a request's piece, and of an answer's. A short request is its own
    // probe, so that's repeated.
    is_piece = if sent.bytes[0] == 0x01 {
      request_size > piece_size
    } else {
      sent.bytes[0] is 0x81 | 0x88
    }

    if not is_piece or world.net.lose.has(number) { continue }
    piece = (sent.source, copy sent.bytes[1..once.packet_overhead - 4])
    expect not carried.has(piece)
    carried.add(piece)
  }
}
