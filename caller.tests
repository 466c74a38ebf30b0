import random
import ./packet { Body }
import ./pieces { PieceSize, Progress }
import ./tests/packets { packet_of, piece_of }

const start_time = MonotonicTime.distant_past()

fn Caller.hear(
  edit self,
  body: Body,
  number: u64 = 1,
  now: MonotonicTime = start_time,
) -> Outcome? {
  @receive(packet_of(7, number, body), now, _ => {})
}

fn answer_piece(answer: Str, index: u32, piece_size: PieceSize = 2) -> Body {
  :answer(piece_of(answer, index, piece_size))
}

test "a caller makes one call at a time, and never reuses a number" {
  var caller = Caller { id: 7, server_boot: 1, number: last_count - 1 }
  caller.start("a", start_time, _ => {})
  expect caller.start("b", start_time, _ => {}) fails :call_in_progress
  expect caller.hear(:refused(:no_room), last_count) == :refused(:no_room)
  expect caller.start("b", start_time, _ => {}) fails :out_of_numbers
}

test "pieces of another call or another shape are left out of an answer" {
  var caller = Caller.new(7, 0, server_boot: 1)
  caller.start("a", start_time, _ => {}, Settings { piece_size: 2 })
  expect caller.hear(answer_piece("no", 0), number: 2) is none
  expect caller.hear(answer_piece("no", 0, piece_size: 3)) is none
  expect caller.hear(answer_piece("yes!", 1)) is none
  expect caller.hear(answer_piece("no", 0)) is none
  expect caller.hear(answer_piece("yes!", 0)) == :answered(copy "yes!".bytes)
  expect caller.hear(answer_piece("yes!", 0)) is none and caller.call is none
}

test "a caller that slept through its patience still tries again" {
  var caller = Caller.new(7, 0, server_boot: 1), sent = 0
  caller.start("a", start_time, _ => { sent += 1 })
  expect caller.tick(start_time + 199ms, _ => { sent += 1 }) is none and sent == 1
  expect caller.tick(start_time + 1h, _ => { sent += 1 }) is none and sent == 2
}

test "a caller that sleeps after its last try gives up when it wakes" {
  var caller = Caller.new(7, 0, server_boot: 1)
  caller.start("a", start_time, _ => {}, Settings { give_up_after: 400ms })
  expect caller.tick(start_time + 200ms, _ => {}) is none
  expect caller.tick(start_time + 1h, _ => {}) == :unknown(:timed_out)
}

test "an answer that comes after the time limit counts, if no tick has come first" {
  var caller = Caller.new(7, 0, server_boot: 1)
  caller.start("a", start_time, _ => {}, Settings { piece_size: 2, time_limit: 10s })
  expect caller.hear(answer_piece("ok", 0), now: start_time + 11s) == :answered(copy "ok".bytes)
}

test "a time limit below zero lets a call start, and ends it at the first tick" {
  var caller = Caller.new(7, 0, server_boot: 1), sent = List<List<u8>>()
  caller.start("a", start_time, packet => sent.push(copy packet), Settings { time_limit: -1s })
  expect caller.tick(start_time, packet => sent.push(copy packet)) == :unknown(:timed_out)
  expect sent == [packet_of(7, 1, :request(piece_of("a")))]
}

test "a boot number that no server can have is ignored" {
  var caller = Caller.new(7, 0, server_boot: 1)
  caller.start("a", start_time, _ => {}, Settings { trusts_clock: true })
  expect caller.hear(:other_boot(0, 1000)) is none
  expect caller.give_up(_ => {}) == :unknown(:gave_up)
}

test "a caller gives up just when it has had no progress for give_up_after" (seed: u32) {
  var rng = random.new(seed)
  for _ in 0..20 {
    settings = Settings {
      piece_size: 1,
      retry_after: rng.between(1, [300, 5000][rng.below(2)]) * 1ms,
      max_wait: rng.between(100, [3000, 60_000][rng.below(2)]) * 1ms,
      give_up_after: rng.between(1, 30_000) * 1ms,
    }

    var caller = Caller.new(7, 0, server_boot: 1), now = start_time
    var pieces: u32 = 0, outcome: Outcome? = none, chances = rng.below(10)
    caller.start("a", now, _ => {}, settings)

    // After `working`, the silence is counted from the next probe.
    var silent_since = now
    while caller.deadline() is some(deadline) {
      if chances == 0 or rng.chance(0.7) {
        now = deadline
        outcome = caller.tick(now, _ => {})
        continue
      }

      chances -= 1
      now += rng.between(0, (deadline - now).ms()) * 1ms
      match rng.below(4) {
        0 => if pieces == 0 {
          expect caller.hear(:working, now: now) is none
          silent_since = deadline
        }
        1 => {
          expect caller.hear(answer_piece("a long answer", pieces, piece_size: 1), now: now) is none
          pieces += 1
          silent_since = now
        }
        2 => expect caller.hear(:ask, now: now) is none
        else => expect caller.cancel(now, _ => {}) is none
      }
    }

    expect outcome == :unknown(:timed_out) and now == silent_since + settings.give_up_after
  }
}

test "a repeated report doesn't repeat the resending" {
  var caller = Caller.new(7, 0, server_boot: 1), resent = 0
  caller.start("abc", start_time, _ => {}, Settings { piece_size: 1 })
  expect caller.tick(start_time + 1s, _ => {}) is none
  report = packet_of(7, 1, :received(Progress { mask: 0b101 }, 0))
  for _ in 0..3 {
    expect caller.receive(report, start_time + 1s, _ => { resent += 1 }) is none
  }

  expect resent == 1
}

test "a caller that has run out of numbers gets no more by being restored" {
  var saved = Caller { id: 7, server_boot: 1, number: last_count }.save()
  var caller = Caller.restore(edit saved)
  expect caller.start("a", start_time, _ => {}) fails :out_of_numbers
}
