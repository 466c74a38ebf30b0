// Callers that are saved between calls, and restored with a fresh clock.

import once { Caller, Limits, Save, save_size }
import random
import once/wire { Faults }
import ./world { World }

fn sleep_and_wake(edit world: World) {
  var saved = world.save(0) else panic("the caller is idle")
  world.run_for(10m)
  world.restore(0, edit saved)
}

fn some_save() -> Save { Caller.new(7, 3, server_boot: 5).save() }

test "a restored caller goes on from where it was saved" {
  var world = World()
  world.answer_size = 2
  world.callers[0] = Caller.new(0, 0)
  expect world.call(0, "first") is :answered(_) and world.packets() == 4

  sleep_and_wake(edit world)
  _ = world.call(0, "second")
  expect world.was_answered("second") and world.packets() == 6
  expect world.server.free_units() == 8191

  sleep_and_wake(edit world)
  world.acknowledge(0)
  world.run_for(1s)
  expect world.server.free_units() == 8192

  var saved = try world.save(0)
  world.restart_server()
  world.restore(0, edit saved)
  expect world.call(0, "third") == :unknown(:server_restarted)
}

test "saving during a call fails and leaves it going, and a save works once" {
  var world = World()
  world.net.lose = [1]
  world.start(0, "call")
  world.run_for(100ms)
  expect world.save(0) is none
  world.run_for(102ms)
  expect world.was_answered("call") and world.packets() == 4

  var saved = try world.save(0)
  world.restore(0, edit saved)
  expect Caller.restore(edit saved) fails :wiped
}

// Does random things with one caller on a bad wire. The seed decides them all.
fn wander(seed: u32, is_saved: Bool) -> World {
  var rng = random.new(seed)
  limits = Limits { slots: 1, shelf_units: u32(rng.below(3)) }
  var world = World(1, limits, Faults { loss: 0.3, repeat: 0.2, jitter: 300ms }, seed)
  world.callers[0] = Caller.new(u32.wrap(rng.next()), u32.wrap(rng.next()), u32(rng.below(2)))
  world.settings.trusts_clock = rng.chance(0.5)
  for turn in 0..100 {
    var saved = if is_saved { world.save(0) } else { none }
    if edit saved is some(bytes) { world.restore(0, edit bytes) }
    match rng.below(20) {
      0 => world.restart_server()
      1 => world.cancel(0)
      2 => world.give_up(0)
      3..=5 => world.acknowledge(0)
      else => if world.callers[0].deadline() is none { world.start(0, "call {turn}") }
    }

    world.run_for(rng.below(1500) * 1ms)
  }

  world
}

test "a caller that's saved at every chance sends just what one that never is does" (seed: u32) {
  saved = wander(seed, is_saved: true)
  plain = wander(seed, is_saved: false)
  expect saved.net.tape == plain.net.tape and saved.outcomes == plain.outcomes
}

test "a save with any one bit flipped is refused, and wiped" {
  var saved = some_save()
  bit = each(0..save_size * 8)
  saved[bit / 8] ^= u8(1) << (bit % 8)
  expect Caller.restore(edit saved) fails :damaged
  expect saved == [u8(0); save_size]
}

test "a save of the wrong length is refused, and wiped" {
  var saved = concat([some_save(), [0]])
  saved.truncate(each(0, save_size - 1, save_size + 1))
  expect Caller.restore(edit saved) fails :wrong_length
  expect saved.all(byte => byte == 0)
}

test "blank memory is refused" {
  var zeros = [u8(0); save_size], ones = [u8(255); save_size]
  expect Caller.restore(edit zeros) fails :wiped
  expect Caller.restore(edit ones) fails :damaged
}

test "an acknowledgment isn't taken for a save, though it has the same length and checksum" {
  var packet = List<u8>()
  Caller.new(7, 3, server_boot: 5).acknowledge(sent => packet.extend(sent))
  expect Caller.restore(edit packet) fails :damaged
}

// A device may sleep through an update of its program.
test "a save's bytes stay as they are, and are at most 24" {
  expect save_size <= 24
  expect some_save()[..17] == ['S', 7, 0, 0, 0, 0, 0, 0, 0, 3, 0, 0, 0, 5, 0, 0, 0]
  expect some_save().le32(17) == 0xc07a_47f0
}
