// The rules of NOTES.md, with several callers at once and everything going wrong.

import once { Caller, Limits }
import random
import once/wire { Faults }
import ./packets { every_refusal }
import ./world { World, small_pieces }

const caller_count = 5

// Does random things to a world on a bad wire, and then mends the wire and lets it all settle.
// Returns the requests that were made, less those whose callers restarted before they ended.
fn stir(edit world: World, edit rng: random.Rng, raises_limit: Bool) -> List<List<u8>> {
  var requests = List<List<u8>>(), pending = Map<Int, List<u8>>()
  for turn in 1..=330 {
    id = rng.below(caller_count)
    is_idle = world.callers[id].deadline() is none
    match rng.below(110) {
      0..=39 => if is_idle {
        request = concat(["{turn}:", rng.bytes([0, 0, 0, 40, 580, 700][rng.below(6)])])
        world.start(id, request)
        pending[id] = request
        requests.push(request)
      }
      40..=47 => world.cancel(id)
      48..=49 => world.give_up(id)
      50..=52 => world.acknowledge(id)
      53 => world.restart_server()
      54..=55 => {
        if not is_idle { requests.retain(request => request != pending[id]) }

        // It's told of no run of the server, or of any: past, present or still to come.
        server_boot = if rng.chance(0.3) { 0 } else { rng.between(1, world.server.boot + 2) }
        world.callers[id] = Caller.new(u32(id), u32(turn), u32(server_boot))
      }
      56..=57 => world.net.wire.faults.loss = [0.0, 0.1, 0.3, 1.0][rng.below(4)]
      58..=60 => world.move(id)
      61..=70 => {
        var saved = world.save(id)
        expect (saved is not none) == is_idle
        if edit saved is some(bytes) { world.restore(id, edit bytes) }
      }
      71..=92 => for _ in 0..min(10, world.packets()) { world.replay(rng.below(world.packets())) }
      else => {
        world.work_time = [0s, 0s, 100ms, 5s][rng.below(4)]
        world.answer_size = [0, 8, 8, 50, 600][rng.below(5)]
        world.obeys_cancel = rng.chance(0.5)
      }
    }

    if raises_limit and rng.chance(0.02) {
      world.server.raise_max_callers(world.server.limits.max_callers + u32(rng.below(3)))
    }

    world.run_for(rng.below(400) * 1ms)
  }

  world.net.wire.faults = Faults {}
  world.run_for(1m)
  requests
}

// Returns the names of the outcomes that came up.
fn check_rules(seed: Int, raises_limit: Bool = false) -> Set<Text> {
  var rng = random.new(seed)
  limits = Limits {
    slots: u32(rng.between(1, 6)),
    max_request: 600,
    max_answer: 600,
    max_callers: u32(if raises_limit { rng.below(3) } else { rng.between(4, 8) }),
    stall_after: 2s,
    abandon_after: if rng.chance(0.3) { 1s } else { none },
    shelf_units: u32([0, 1, 3, 20, 40][rng.below(5)]),
    max_shelved: u32([8, 512, 600][rng.below(3)]),
  }

  jitter = [0s, 20ms, 2s][rng.below(3)]
  faults = Faults { loss: 0.2, repeat: 0.2, damage: 0.05, jitter }
  var world = World(caller_count, limits, faults, seed, settings: small_pieces)
  world.settings.give_up_after = 8s
  world.settings.trusts_clock = rng.chance(0.5)
  if rng.chance(0.2) { world.settings.time_limit = 3s }
  requests = stir(edit world, edit rng, raises_limit)

  // Every packet that was ever sent comes once more.
  for number in 0..world.packets() { world.replay(number) }
  world.run_for(10s)

  expect world.runs.all((_, count) => count == 1) and world.cancels.all((_, count) => count == 1)
  var seen = Set<Text>()
  for request in requests {
    expect world.outcomes.has(request)
    match world.outcomes[request] {
      :answered(_) => {
        expect world.was_answered(request)
        seen.add("answered")
      }
      :refused(refusal) => {
        expect world.run_count(request) == 0
        seen.add(refusal.name)
      }
      :unreachable => {
        expect world.run_count(request) == 0
        seen.add("unreachable")
      }
      :stopped => {
        expect world.cancels.has(request) and not world.answers.has(request)
        seen.add("stopped")
      }
      :unknown(doubt) => {
        expect doubt != :forgotten or limits.abandon_after is not none
        seen.add(doubt.name)
      }
    }
  }

  // No room has leaked: one more call and an acknowledgment from each caller leave it all free.
  for id in 0..caller_count {
    _ = world.call(id, "last {id}")
    world.acknowledge(id)
  }

  world.run_for(10s)
  expect world.room_in_use() == (0, 0)
  seen
}

test "whatever goes wrong, no call runs twice, and every outcome is true" (seed: u32) {
  set_time_limit(120s)
  expect not check_rules(seed).is_empty()
}

test "that holds too if the limit on callers starts too low, and is raised" (seed: u32) {
  set_time_limit(120s)
  expect not check_rules(seed, raises_limit: true).is_empty()
}

test "those runs reach every outcome" {
  set_time_limit(120s)
  var seen = Set<Text>()
  for seed in 0..40 { seen.add_all(check_rules(seed)) }
  for seed in 0..10 { seen.add_all(check_rules(seed, raises_limit: true)) }
  expect every_refusal(boot: 0).all(refusal => seen.has(refusal.name))
  expect seen.has_all(Set.of(once.Doubt.all.map(doubt => copy doubt.name)))
  expect seen.has("answered") and seen.has("stopped") and seen.has("unreachable")
}
