import random
import ./tests/packets { body_of, packet_of, piece_of }

// A server, and a line for each packet that it has sent. Packets come to it from `address`.
unique type Rig {
  server: Server<Int>,
  address: Int = 7,
  said: List<Text> = [],
  last_packet: (Int, List<u8>)? = none,
}

fn Rig.new(limits: Limits = Limits {}) -> Rig { Rig { server: Server<Int>.new(1, limits) } }

fn describe(bytes: [u8]) -> Text {
  match body_of(bytes) {
    :answer(piece) | :answer_and_ask(piece) => "answer {piece.bytes.utf8_lossy()}"
    :received(have, _) => "received {have.batch} {have.mask}"
    :working => "working"
    :sent(round) => "sent {round}"
    :refused(refusal) => refusal.name
    :forgotten => "forgotten"
    :other_boot(boot, _) => "boot {boot}"
    else => panic("only a caller sends that")
  }
}

fn Rig.hear(edit self, caller: u32, number: u64, body: Body, server_boot: u32 = 1) -> Job? {
  work = @server.receive(@address, packet_of(caller, number, body, server_boot), (to, packet) => {
    @said.push(describe(packet))
    @last_packet = (to, copy packet)
  })

  work.run
}

fn Rig.answer(edit self, job: Job, answer: [u8]) {
  @server.answer(job, answer, (to, packet) => {
    @said.push(describe(packet))
    @last_packet = (to, copy packet)
  })
}

// One piece of a request that's cut into fours.
fn request_piece(request: Str, index: u32 = 0) -> Body { :request(piece_of(request, index, 4)) }

test "a repeated request starts one job, and gets the same answer again" {
  var rig = Rig()
  job = try rig.hear(7, 1, request_piece("ping"))
  expect rig.server.request(job) == "ping" and job.caller == 7 and rig.said.is_empty()
  expect rig.hear(7, 1, request_piece("ping")) is none
  rig.answer(job, "pong")
  expect rig.hear(7, 1, request_piece("ping")) is none
  expect rig.said == ["working", "answer pong", "answer pong"]
}

test "the next call acknowledges an answer, and takes over its slot" {
  var rig = Rig(Limits { slots: 1, shelf_units: 0 })
  rig.answer(try rig.hear(7, 1, request_piece("a")), "A")
  rig.answer(try rig.hear(7, 2, request_piece("b")), "B")
  expect rig.hear(7, 1, request_piece("a")) is none
  expect rig.said == ["answer A", "answer B", "forgotten"]
}

test "a call that found no room stays refused once there is room" {
  var rig = Rig(Limits { slots: 1, max_request: 4, shelf_units: 0 })
  rig.answer(try rig.hear(7, 1, request_piece("a")), "A")
  expect rig.hear(8, 1, request_piece("b")) is none
  expect rig.hear(7, 2, request_piece("large")) is none and rig.server.free_slots() == 1
  expect rig.hear(8, 1, request_piece("b")) is none
  expect rig.said == ["answer A", "no_room", "too_large", "no_room"]
  expect rig.hear(8, 2, request_piece("b")) is not none
}

test "a caller that can't be remembered is refused" {
  var rig = Rig(Limits { max_callers: 1 })
  expect rig.hear(7, 1, request_piece("a")) is not none
    and rig.hear(8, 1, request_piece("b")) is none
  expect rig.said == ["too_many_callers"]
}

test "a request for another run of the server isn't run" {
  var rig = Rig()
  expect rig.hear(7, 1, request_piece("a"), server_boot: u32(each(0, 2))) is none
  expect rig.said == ["boot 1"]
}

test "pieces come in any order, and a fetch gets what's missing" {
  var rig = Rig()
  expect rig.hear(7, 1, request_piece("abcdefghi", 2)) is none
  expect rig.hear(7, 1, request_piece("another shape", 1)) is none
  expect rig.hear(7, 1, request_piece("abcdefghi", 0)) is none
  _ = rig.hear(7, 1, :probe(0))
  job = try rig.hear(7, 1, request_piece("abcdefghi", 1))
  expect rig.server.request(job) == "abcdefghi"
  rig.answer(job, "ABCDE")
  _ = rig.hear(7, 1, :probe(3))
  _ = rig.hear(7, 1, request_piece("abcdefghi", 1))
  _ = rig.hear(7, 1, :fetch(Progress { mask: 1 }))
  expect rig.said == ["received 0 5", "answer ABCD", "answer E", "sent 3", "sent 0", "answer E"]
}

test "a response repeats its probe's round" {
  var rig = Rig()
  expect rig.hear(7, 1, :probe(2)) is none
  expect rig.last_packet == (7, packet_of(7, 1, :received(Progress {}, 2)))

  rig.answer(try rig.hear(7, 1, request_piece("a")), "ABCDE")
  expect rig.hear(7, 1, :probe(2)) is none and rig.last_packet == (7, packet_of(7, 1, :sent(2)))
}

test "a job is answered once, within the limit, by the server that started it" {
  var rig = Rig(Limits { max_answer: 2 })
  job = try rig.hear(7, 1, request_piece("a"))
  var other_run = Rig { server: Server<Int>.new(2) }
  expect rig.answer(
    try other_run.hear(7, 1, request_piece("a"), server_boot: 2),
    "A",
  ) fails :not_running
  expect rig.answer(job, "ABC") fails :answer_too_large
  rig.answer(job, "AB")
  expect rig.answer(job, "A") fails :not_running
  expect rig.hear(7, 2, request_piece("b")) is not none
  expect rig.server.request(job) fails :not_running
  expect rig.said == ["answer AB"]
}

test "a job whose caller has moved on keeps its slot until it ends" {
  var rig = Rig(Limits { slots: 2 })
  first = try rig.hear(7, 1, request_piece("a"))
  expect rig.hear(7, 2, request_piece("b")) is not none
  expect rig.server.request(first) == "a" and rig.server.free_slots() == 0
  rig.answer(first, "A")
  expect rig.said.is_empty() and rig.server.free_slots() == 1
}

test "a server doesn't respond to another server's packets" {
  var rig = Rig()
  expect rig.hear(7, 1, :other_boot(5, 0), server_boot: 2) is none and rig.said.is_empty()
}

test "a stopped job is over" {
  var rig = Rig()
  job = try rig.hear(7, 1, request_piece("a"))
  rig.server.stop(job, (_, _) => {})
  expect rig.server.stop(job, (_, _) => {}) fails :not_running
  expect rig.server.is_canceled(job) fails :not_running
  expect rig.server.free_slots() == 256
}

// Sweeps, and returns the addresses that were asked for an acknowledgment.
fn Rig.sweep(edit self, now: MonotonicTime) -> List<Int> {
  var asked = List<Int>()
  @server.sweep(now, (to, packet) => {
    expect body_of(packet) is :ask
    asked.push(to)
  })

  asked.sorted()
}

// A model of one kept answer. The sweeps and the asks are those since it was given, or its caller
// was last heard from about it.
type Kept {
  answer: List<u8>,
  address: Int,
  slot: Slot?,  // It's none once the answer is shelved.
  sweeps: List<MonotonicTime> = [],
  asks: List<MonotonicTime> = [],
}

fn Kept.units(self) -> Int { max(1, (@answer.size + 31) / 32) }

fn Kept.is_due(self, now: MonotonicTime) -> Bool {
  latest = @asks.last() else return @sweeps.size >= 2
  now - latest >= 1s * Int(2).pow(@asks.size - 1)
}

// A model of a server whose handlers answer at once.
type Model {
  limits: Limits,
  kept: Map<u32, Kept> = Map(),
  were_slots_crowded: Bool = false,
  was_shelf_crowded: Bool = false,
}

fn Model.slots_used(self) -> Int { @kept.count((_, kept) => kept.slot is not none) }

fn Model.units_used(self) -> Int {
  @kept.map((_, kept) => if kept.slot is none { kept.units() } else { 0 }).sum()
}

fn Model.is_crowded(self, on_shelf: Bool) -> Bool {
  if @limits.slots >= @limits.max_callers { return false }
  if on_shelf { return @units_used() * 4 > @limits.shelf_units * 3 }
  @slots_used() * 4 > @limits.slots * 3
}

fn Model.shelve(edit self, caller: u32) {
  if @kept[caller].answer.size > @limits.max_shelved { return }
  if @units_used() + @kept[caller].units() > @limits.shelf_units { return }
  @kept[caller].slot = none
  if @is_crowded(on_shelf: true) { @was_shelf_crowded = true }
}

// Returns the addresses that are asked for an acknowledgment.
fn Model.sweep(edit self, now: MonotonicTime) -> List<Int> {
  are_slots_short = replace(edit @were_slots_crowded, false) or @is_crowded(on_shelf: false)
  is_shelf_short = replace(edit @was_shelf_crowded, false) or @is_crowded(on_shelf: true)
  for _, edit kept in @kept { kept.sweeps.push(now) }
  if @limits.abandon_after is some(limit) {
    @kept.retain((_, kept) => kept.sweeps.size == 1 or now - kept.sweeps[0] < limit)
  }

  var asked = List<Int>(), in_slots = List<(Slot, u32)>()
  for caller, edit kept in @kept {
    is_short = if kept.slot is none { is_shelf_short } else { are_slots_short }
    if is_short and kept.is_due(now) {
      kept.asks.push(now)
      asked.push(kept.address)
    }

    if kept.slot is some(slot) { in_slots.push((slot, caller)) }
  }

  for (_, caller) in in_slots.sorted() { @shelve(caller) }
  asked.sorted()
}

// The one packet that carries a caller's answer.
fn Model.packet(self, caller: u32, number: u64) -> List<u8> {
  kept = @kept[caller]
  whole = piece_of(kept.answer)
  body: Body = if @is_crowded(kept.slot is none) { :answer_and_ask(whole) } else { :answer(whole) }
  packet_of(caller, number, body)
}

test "answers are kept, shelved, asked for and abandoned just as a plain model says" (seed: u32) {
  set_time_limit(120s)
  var rng = random.new(seed), now = MonotonicTime.distant_past()
  limits = Limits {
    slots: u32(rng.between(1, 6)),
    max_callers: u32(rng.between(6, 7)),
    abandon_after: if rng.chance(0.3) { 5s } else { none },
    shelf_units: u32([0, 0, 1, 2, 4, 5, 8][rng.below(7)]),
    max_shelved: u32([0, 64, 512, 512][rng.below(4)]),
  }

  var rig = Rig(limits), model = Model { limits }, numbers = [u64(1); 6]
  request: Body = :request(piece_of("a"))
  for turn in 0..1000 {
    // Every packet comes from a new address.
    rig.address = turn
    rig.last_packet = none
    caller = u32(rng.below(numbers.size))
    number = numbers[caller]
    match rng.below(20) {
      0..=3 => {
        numbers[caller] += 1
        _ = model.kept.swap_remove(caller)
        job = rig.hear(caller, number + 1, request)
        expect (job is none) == (model.slots_used() == limits.slots)

        answer = rng.bytes([0, 2, 32, 33, 64, 65, 100][rng.below(7)])
        if job?.slot is some(slot) { model.kept[caller] = Kept { answer, address: turn, slot } }
        if model.is_crowded(on_shelf: false) { model.were_slots_crowded = true }
        if job is some(started) {
          rig.answer(started, answer)
          model.shelve(caller)
          expect rig.last_packet == (turn, model.packet(caller, number + 1))
        }
      }
      4..=5 => {
        _ = rig.hear(caller, number, :done)
        _ = model.kept.swap_remove(caller)
      }
      6 => if edit model.kept.get(caller) is some(kept) {
        kept = Kept { answer: kept.answer, address: turn, slot: kept.slot }
        bodies: [Body; 3] = [request, :probe(0), :cancel(0)]
        expect rig.hear(caller, number, bodies[rng.below(3)]) is none
        expect rig.last_packet == (turn, model.packet(caller, number))
      }
      // These aren't about the answer that's kept.
      7 => _ = rig.hear(caller, number - 1, :probe(0))
      8 => _ = rig.hear(caller, number, :probe(0), server_boot: 2)
      9 if rng.chance(0.05) => {
        model.limits.max_callers += u32(rng.below(2))
        rig.server.raise_max_callers(model.limits.max_callers)
      }
      10 if rng.chance(0.05) => {
        model.limits.abandon_after = if rng.chance(0.5) { none } else { [0s, 5s, 1h][rng.below(3)] }
        rig.server.set_abandon_after(model.limits.abandon_after)
      }
      else => {
        now += [0s, 1us, 1s - 1us, 1s, 1s, 1s, 2s, 5s, 1m, 24h][rng.below(10)]
        expect rig.sweep(now) == model.sweep(now)
      }
    }

    expect rig.server.free_slots() == limits.slots - model.slots_used()
    expect rig.server.free_units() == limits.shelf_units - model.units_used()
  }
}

test "callers are taken and turned away just as a plain model says" (seed: u32) {
  var rng = random.new(seed), limit = u32(rng.below(3)), rig = Rig(Limits { max_callers: limit })
  var latest = Map<u32, u64>(), turned_away = List<CallId>()
  for _ in 0..300 {
    if rng.chance(0.1) {
      wanted = u32(rng.between(0, limit + 3))
      if wanted < limit {
        expect rig.server.raise_max_callers(wanted) fails :below_present_limit
      } else {
        rig.server.raise_max_callers(wanted)
        limit = wanted
      }
    }

    caller = u32(rng.below(12))
    number = u64(rng.below(8))
    is_spent = turned_away.any(call => call.caller == caller and call.number >= number)
    job = rig.hear(caller, number, request_piece("a"))
    if latest.get(caller) is some(last) {
      expect (job is not none) == (number > last)
    } else if latest.size == limit {
      expect job is none and rig.said.last() == "too_many_callers"
      turned_away.push(CallId { caller, number })
    } else if is_spent {
      expect job is none and rig.said.last() == "boot_too_low"
    } else {
      expect job is not none
    }

    if job is some(started) {
      expect not is_spent
      latest[caller] = number
      rig.answer(started, "A")
    }

    expect rig.server.limits.max_callers == limit
    expect rig.server.room_for_callers() == limit - latest.size
  }
}

test "the waits are still doubling after thousands of years" {
  var rig = Rig(Limits { slots: 1, shelf_units: u32(each(0, 1)) })
  var now = MonotonicTime.distant_past()
  rig.answer(try rig.hear(7, 1, request_piece("a")), "A")
  expect rig.sweep(now).is_empty() and rig.sweep(now) == [7]
  for doublings in 0..40 {
    now += 1s * Int(2).pow(doublings)
    expect rig.sweep(now - 1us).is_empty() and rig.sweep(now) == [7]
  }

  // The clock has no room for another wait.
  now += 1s * Int(2).pow(40)
  expect rig.sweep(now).is_empty()
  expect rig.hear(7, 1, request_piece("a")) is none and rig.said == ["answer A", "answer A"]
}

test "the uptime that's reported is the whole seconds from the first sweep to the latest" (
  gaps: List<u32>,
) {
  var server = Server<Int>.new(2, Limits { slots: 1 }), elapsed = 0
  stale = packet_of(7, 1, :done)
  first = MonotonicTime.distant_past() + 24h
  server.sweep(first, (_, _) => {})
  for gap in [0, 999, 1] + gaps {
    elapsed += gap
    server.sweep(first + elapsed * 1ms, (_, _) => {})
    var reported = List<Int>()
    _ = server.receive(0, stale, (_, packet) => {
      if body_of(packet) is :other_boot(2, uptime) { reported.push(uptime) }
    })

    expect reported == [elapsed / 1000]
  }
}
