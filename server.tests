import random
import ./pieces { Shape }

// A server, and a line for each packet that it has sent.
unique type Rig { server: Server<Int>, said: List<Text> = [] }

fn Rig.new(limits: Limits = Limits {}) -> Rig { Rig { server: Server<Int>.new(1, limits) } }

fn describe(bytes: [u8]) -> Text {
  match (decode(bytes) else panic("a server sends sound packets")).body {
    :answer(piece) | :answer_and_ask(piece) => "answer {piece.bytes.utf8_lossy()}"
    :received(have) => "received {have.batch} {have.mask}"
    :working => "working"
    :refused(refusal) => refusal.name
    :forgotten => "forgotten"
    :other_boot(boot, _) => "boot {boot}"
    else => panic("only a caller sends that")
  }
}

fn Rig.hear(edit self, caller: u32, number: u64, body: Body, server_boot: u32 = 1) -> Job? {
  var bytes = List<u8>()
  encode(Header { call: CallId { caller, number }, server_boot }, body, edit bytes)
  @server.receive(caller, bytes, (_, packet) => @said.push(describe(packet))).run
}

fn Rig.answer(edit self, job: Job, answer: Str) {
  @server.answer(job, answer, (_, packet) => @said.push(describe(packet)))
}

// One piece of a request that's cut into fours.
fn piece(request: Str, index: u32 = 0) -> Body {
  :request(Piece.of(request, Shape { size: u32(request.size), piece_size: 4 }, index))
}

test "a repeated request starts one job, and gets the same answer again" {
  var rig = Rig()
  job = try rig.hear(7, 1, piece("ping"))
  expect rig.server.request(job) == "ping" and job.caller == 7 and rig.said.is_empty()
  expect rig.hear(7, 1, piece("ping")) is none
  rig.answer(job, "pong")
  expect rig.hear(7, 1, piece("ping")) is none
  expect rig.said == ["working", "answer pong", "answer pong"]
}

test "the next call acknowledges an answer, and takes over its slot" {
  var rig = Rig(Limits { slots: 1, shelf_units: 0 })
  rig.answer(try rig.hear(7, 1, piece("a")), "A")
  rig.answer(try rig.hear(7, 2, piece("b")), "B")
  expect rig.hear(7, 1, piece("a")) is none
  expect rig.said == ["answer A", "answer B", "forgotten"]
}

test "a call that found no room stays refused once there is room" {
  var rig = Rig(Limits { slots: 1, max_request: 4, shelf_units: 0 })
  rig.answer(try rig.hear(7, 1, piece("a")), "A")
  expect rig.hear(8, 1, piece("b")) is none
  expect rig.hear(7, 2, piece("large")) is none and rig.server.free_slots() == 1
  expect rig.hear(8, 1, piece("b")) is none
  expect rig.said == ["answer A", "no_room", "too_large", "no_room"]
  expect rig.hear(8, 2, piece("b")) is not none
}

test "a caller that can't be remembered is refused" {
  var rig = Rig(Limits { max_callers: 1 })
  expect rig.hear(7, 1, piece("a")) is not none and rig.hear(8, 1, piece("b")) is none
  expect rig.said == ["too_many_callers"]
}

test "a request for another run of the server isn't run" {
  var rig = Rig()
  expect rig.hear(7, 1, piece("a"), server_boot: u32(each(0, 2))) is none
  expect rig.said == ["boot 1"]
}

test "pieces come in any order, and a probe gets what's missing" {
  var rig = Rig()
  expect rig.hear(7, 1, piece("abcdefghi", 2)) is none
  expect rig.hear(7, 1, piece("another shape", 1)) is none
  expect rig.hear(7, 1, piece("abcdefghi", 0)) is none
  _ = rig.hear(7, 1, :probe(Progress {}))
  job = try rig.hear(7, 1, piece("abcdefghi", 1))
  expect rig.server.request(job) == "abcdefghi"
  rig.answer(job, "ABCDE")
  _ = rig.hear(7, 1, :probe(Progress { mask: 1 }))
  expect rig.said == ["received 0 5", "answer ABCD", "answer E", "answer E"]
}

test "a job is answered once, within the limit, by the server that started it" {
  var rig = Rig(Limits { max_answer: 2 })
  job = try rig.hear(7, 1, piece("a"))
  var other_run = Rig { server: Server<Int>.new(2) }
  expect rig.answer(try other_run.hear(7, 1, piece("a"), server_boot: 2), "A") fails :not_running
  expect rig.answer(job, "ABC") fails :answer_too_large
  rig.answer(job, "AB")
  expect rig.answer(job, "A") fails :not_running
  expect rig.hear(7, 2, piece("b")) is not none
  expect rig.server.request(job) fails :not_running
  expect rig.said == ["answer AB"]
}

test "a job whose caller has moved on keeps its slot until it ends" {
  var rig = Rig(Limits { slots: 2 })
  first = try rig.hear(7, 1, piece("a"))
  expect rig.hear(7, 2, piece("b")) is not none
  expect rig.server.request(first) == "a" and rig.server.free_slots() == 0
  rig.answer(first, "A")
  expect rig.said.is_empty() and rig.server.free_slots() == 1
}

test "a server doesn't respond to another server's packets" {
  var rig = Rig()
  expect rig.hear(7, 1, :other_boot(5, 0), server_boot: 2) is none and rig.said.is_empty()
}

test "a stopped job is over" {
  var rig = Rig()
  job = try rig.hear(7, 1, piece("a"))
  rig.server.stop(job, (_, _) => {})
  expect rig.server.stop(job, (_, _) => {}) fails :not_running
  expect rig.server.is_canceled(job) fails :not_running
  expect rig.server.free_slots() == 256
}

// Sweeps, and returns the callers that were asked for an acknowledgment.
fn Rig.sweep(edit self, now: MonotonicTime) -> List<Int> {
  var asked = List<Int>()
  @server.sweep(now, (to, packet) => {
    expect decode(packet)?.body is some(:ask)
    asked.push(to)
  })

  asked.sorted()
}

// A model of one kept answer: the sweeps and the asks since it was given, or its caller was last
// heard from about it.
type Kept { sweeps: Int = 0, asks: List<MonotonicTime> = [] }

fn Kept.is_due(self, now: MonotonicTime) -> Bool {
  latest = @asks.last() else return @sweeps >= 2
  now - latest >= 1s * Int(2).pow(@asks.size - 1)
}

test "an ask goes out just when it's due and room is short" (seed: u32) {
  var rng = random.new(seed), now = MonotonicTime.distant_past()
  slots = rng.between(1, 6)
  var rig = Rig(Limits { slots: u32(slots), shelf_units: 0 })
  var numbers = [u64(1); 6], kept = Map<u32, Kept>(), was_short = false
  for _ in 0..1000 {
    caller = u32(rng.below(numbers.size))
    number = numbers[caller]
    match rng.below(20) {
      0..=1 => {
        numbers[caller] += 1
        if rig.hear(caller, number + 1, piece("a")) is some(job) {
          rig.answer(job, "A")
          kept[caller] = Kept {}
        }

        if kept.size * 4 > slots * 3 { was_short = true }
      }
      2 => {
        _ = rig.hear(caller, number, :done)
        _ = kept.swap_remove(caller)
      }
      3 => if kept.has(caller) {
        bodies: [Body; 3] = [piece("a"), :probe(Progress {}), :cancel(Progress {})]
        _ = rig.hear(caller, number, bodies[rng.below(3)])
        kept[caller] = Kept {}
      }
      // These aren't about the answer that's kept.
      4 => _ = rig.hear(caller, number - 1, :probe(Progress {}))
      5 => _ = rig.hear(caller, number, :probe(Progress {}), server_boot: 2)
      else => {
        now += [0s, 1us, 1s - 1us, 1s, 1s, 1s, 2s, 5s, 1m, 24h][rng.below(10)]
        is_short = was_short or kept.size * 4 > slots * 3
        was_short = false
        var due = List<Int>()
        for id, edit answer in kept {
          answer.sweeps += 1
          if is_short and answer.is_due(now) {
            answer.asks.push(now)
            due.push(id)
          }
        }

        expect rig.sweep(now) == due.sorted()
      }
    }

    expect rig.server.free_slots() == slots - kept.size
  }
}

test "the waits are still doubling after thousands of years" {
  var rig = Rig(Limits { slots: 1, shelf_units: u32(each(0, 1)) })
  var now = MonotonicTime.distant_past()
  rig.answer(try rig.hear(7, 1, piece("a")), "A")
  expect rig.sweep(now).is_empty() and rig.sweep(now) == [7]
  for doublings in 0..40 {
    now += 1s * Int(2).pow(doublings)
    expect rig.sweep(now - 1us).is_empty() and rig.sweep(now) == [7]
  }

  // The clock has no room for another wait.
  now += 1s * Int(2).pow(40)
  expect rig.sweep(now).is_empty()
  expect rig.hear(7, 1, piece("a")) is none and rig.said == ["answer A", "answer A"]
}

test "the uptime that's reported is the whole seconds from the first sweep to the latest" (
  gaps: List<u32>,
) {
  var server = Server<Int>.new(2, Limits { slots: 1 }), stale = List<u8>(), elapsed = 0
  encode(Header { call: CallId { caller: 7, number: 1 }, server_boot: 1 }, :done, edit stale)
  first = MonotonicTime.distant_past() + 24h
  server.sweep(first, (_, _) => {})
  for gap in [0, 999, 1] + gaps {
    elapsed += gap
    server.sweep(first + elapsed * 1ms, (_, _) => {})
    var reported = List<Int>()
    _ = server.receive(0, stale, (_, packet) => {
      if decode(packet)?.body is some(:other_boot(2, uptime)) { reported.push(uptime) }
    })

    expect reported == [elapsed / 1000]
  }
}
