// Packets with good checksums and any contents, which no honest peer would send.

import random
import ./packet { Body }
import ./pieces { Piece, Progress, Shape }
import ./tests/packets { every_refusal, packet_of }

const filler = [u8(7); 0xffff]

// Mostly small, so that packets often meet the same call, and sometimes extreme.
fn number(edit rng: random.Rng) -> u32 {
  if rng.chance(0.9) { u32(rng.below(3)) } else { u32([32, 33, 0xffff, 0xffff_ffff][rng.below(4)]) }
}

fn forged(edit rng: random.Rng) -> List<u8> {
  piece_size = PieceSize.of(u16.wrap(number(edit rng))) else 1
  shape = Shape { size: number(edit rng), piece_size }
  index = number(edit rng)
  (start, end) = shape.span(index)
  piece = Piece { shape, index, bytes: filler[..end - start] }
  progress = Progress { batch: number(edit rng), mask: number(edit rng) }
  round = u64(number(edit rng))
  refusals = every_refusal(boot: number(edit rng))
  body: Body = match rng.below(26) {
    0 => :probe(round)
    1 => :cancel(round)
    2 => :done
    3 => :received(progress, round)
    4 => :working
    5 => :refused(refusals[rng.below(refusals.size)])
    6 => :forgotten
    7 => :other_boot(number(edit rng), number(edit rng))
    8 => :stopped
    9 => :ask
    10 => :answer_and_ask(piece)
    11..=14 => :answer(piece)
    15 => :fetch(progress)
    16 => :sent(round)
    else => :request(piece)
  }

  caller = number(edit rng)
  call_number = u64(rng.below(4))
  packet_of(caller, call_number, body, server_boot: if rng.chance(0.9) { 1 } else { 0 })
}

test "forged packets can't crash a server, or start a job twice" (seed: u32) {
  var rng = random.new(seed), now = MonotonicTime.distant_past()
  for _ in 0..10 {
    limits = Limits {
      slots: u32(rng.below(4)),
      max_request: 33,
      max_answer: 2,
      stall_after: 1s,
      shelf_units: u32(rng.below(3)),
    }

    var server = Server<Int>.new(1, limits), started = Set<Job>(), running = List<Job>()
    for _ in 0..100 {
      if server.receive(0, forged(edit rng), (_, _) => {}).run is some(job) {
        expect not started.has(job) and server.request(job).all(byte => byte == 7)
        started.add(job)
        running.push(job)
      }

      now += 100ms
      match rng.below(10) {
        0 => if running.pop() is some(job) {
          server.answer(job, "ok", (_, _) => {})
        }
        1 => if running.pop() is some(job) {
          server.stop(job, (_, _) => {})
        }
        2 => server.sweep(now, (_, _) => {})
        else => {}
      }
    }
  }
}

test "forged packets can't crash a caller, or leave a gap in its answer" (seed: u32) {
  var rng = random.new(seed)
  now = MonotonicTime.distant_past()
  for _ in 0..20 {
    var caller = Caller.new(0, 0, server_boot: u32(rng.below(2)))
    caller.start("abc", now, _ => {}, Settings { piece_size: 1, trusts_clock: true })
    for _ in 0..100 {
      if caller.receive(forged(edit rng), now, _ => {}) is some(:answered(answer)) {
        expect answer.all(byte => byte == 7)
      }
    }
  }
}
