// What an idle caller costs each end, in bytes.

import bytes
import once { Caller, Limits, Server }
import ./world { World, small_pieces }

// The 24 bytes that README.md allows. Callers are compared with this and not with a number, since
// `memory_size` is an estimate, which counts an optional Box as 16 bytes where a build takes 8.
type Allowance { numbers: [u64; 2] = [0, 0], pointer: Box<u8>? = none }

fn is_within_allowance(callers: List<Caller>) -> Bool {
  allowed = List.filled(callers.size, Allowance {})
  (bytes.memory_size(callers), bytes.memory_size(allowed)) is (some(size), some(most))
    and size <= most
}

test "an idle caller takes 24 bytes and has no timer, however its last call ended" {
  // With this many, a single byte more isn't lost in the rounding.
  var world = World(callers: 16, settings: small_pieces)
  expect is_within_allowance(world.callers)

  world.answer_size = 1000
  world.work_time = 1s
  request = "x".repeat(1000)
  world.start(0, request)
  world.run_for(500ms)
  expect not is_within_allowance(world.callers)
  match each(0..5) {
    0 => {}
    1 => world.cancel(0)
    2 => world.give_up(0)
    3 => world.restart_server()
    else => world.net.wire.faults.loss = 1.0
  }

  world.run_for(1m)
  expect world.outcomes.has(request) and world.callers[0].deadline() is none
  expect is_within_allowance(world.callers)
}

fn server_size(max_callers: u32) -> Int? {
  bytes.memory_size(Server<Int>.new(1, Limits { slots: 1, max_callers }))
}

test "a server sets aside 20 bytes for each caller" {
  // The estimate is rounded to whole pages, and this many callers fill 20 of them.
  expect (try server_size(2 * 4096)) - (try server_size(4096)) == 20 * 4096
}

test "a raised limit sets aside its memory at once, and no more than if it had started there" {
  var server = Server<Int>.new(1, Limits { slots: 1 })
  for max_callers in [u32(4097), 8192, 8192, 100_000] {
    server.raise_max_callers(max_callers)
    expect bytes.memory_size(server) == (try server_size(max_callers))
  }
}

test "a server doesn't grow as it meets callers" {
  var world = World(callers: 100, limits: Limits { slots: 1 })
  _ = world.call(0, "call 0")
  world.run_for(1s)
  before = try bytes.memory_size(world.server)
  for id in 1..100 { expect world.call(id, "call {id}") is :answered(_) }
  world.run_for(1s)
  expect bytes.memory_size(world.server) == before
}

test "a server doesn't grow as it turns callers away" {
  var world = World(callers: 1000, limits: Limits { max_callers: 1 })
  _ = world.call(0, "call 0")
  before = try bytes.memory_size(world.server)
  for id in 1..1000 {
    expect world.call(id, "call {id}") == :refused(:too_many_callers)
  }

  // The estimate counts the last packet that was sent, so that's an answer both times.
  _ = world.call(0, "call 0 again")
  expect bytes.memory_size(world.server) == before
}

test "a server sets aside its shelf at the start" {
  var world = World(callers: 1000)
  _ = world.call(0, "call 0")
  before = try bytes.memory_size(world.server)
  for id in 1..1000 { expect world.call(id, "call {id}") is :answered(_) }
  expect world.room_in_use() == (0, 1000) and bytes.memory_size(world.server) == before
}

test "a unit of the shelf takes 144 bytes, with Int addresses" {
  sizes = [u32(4096), 8192].map(shelf_units => bytes.memory_size(Server<Int>.new(1, Limits {
    shelf_units,
  })))

  expect (try sizes[1]) - (try sizes[0]) == 144 * 4096
}
