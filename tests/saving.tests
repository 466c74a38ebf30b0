// Callers that are saved between calls, and restored with a fresh clock.

import once { Caller, Save, save_size }
import ./world { World }

fn sleep_and_wake(edit world: World) {
  var saved = world.save(0) else panic("the caller is idle")
  world.run_for(10m)
  world.restore(0, edit saved)
}

fn some_save() -> Save { Caller.new(7, 3, server_boot: 5).save() }

test "a restored caller goes on from where it was saved" {
  var world = World()
  world.answer_size = 2
  world.callers[0] = Caller.new(0, 0)
  expect world.call(0, "first") is :answered(_) and world.packets() == 4

  sleep_and_wake(edit world)
  _ = world.call(0, "second")
  expect world.was_answered("second") and world.packets() == 6
  expect world.server.free_units() == 8191

  sleep_and_wake(edit world)
  world.acknowledge(0)
  world.run_for(1s)
  expect world.server.free_units() == 8192

  var saved = try world.save(0)
  world.restart_server()
  world.restore(0, edit saved)
  expect world.call(0, "third") == :unknown(:server_restarted)
}

test "saving during a call fails and leaves it going, and a save works once" {
  var world = World()
  world.net.lose = [1]
  world.start(0, "call")
  world.run_for(100ms)
  expect world.save(0) is none
  world.run_for(102ms)
  expect world.was_answered("call") and world.packets() == 4

  var saved = try world.save(0)
  world.restore(0, edit saved)
  expect Caller.restore(edit saved) fails :wiped
}

test "a save with any one bit flipped is refused, and wiped" {
  var saved = some_save()
  bit = each(0..save_size * 8)
  saved[bit / 8] ^= u8(1) << (bit % 8)
  expect Caller.restore(edit saved) fails :damaged
  expect saved == [u8(0); save_size]
}

test "a save of the wrong length is refused, and wiped" {
  var saved = concat([some_save(), [0]])
  saved.truncate(each(0, save_size - 1, save_size + 1))
  expect Caller.restore(edit saved) fails :wrong_length
  expect saved.all(byte => byte == 0)
}

test "blank memory is refused" {
  var zeros = [u8(0); save_size], ones = [u8(255); save_size]
  expect Caller.restore(edit zeros) fails :wiped
  expect Caller.restore(edit ones) fails :damaged
}

test "an acknowledgment isn't taken for a save, though it has the same length and checksum" {
  var packet = List<u8>()
  Caller.new(7, 3, server_boot: 5).acknowledge(sent => packet.extend(sent))
  expect Caller.restore(edit packet) fails :damaged
}

// A device may sleep through an update of its program.
test "a save's bytes stay as they are, and are at most 24" {
  expect save_size <= 24
  expect some_save()[..17] == ['S', 7, 0, 0, 0, 0, 0, 0, 0, 3, 0, 0, 0, 5, 0, 0, 0]
  expect some_save().le32(17) == 0xc07a_47f0
}
