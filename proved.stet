// A law about several calls of a server's methods. This file is only here for its proof.

import ./calls { Job, Limits, ServerBoot }
import ./packet { CallId, decode }
import ./server { Server }

pub type Step = receive(List<u8>) | answer(Job, List<u8>) | stop(Job) | sweep(MonotonicTime)

// Whatever a server is given between two packets, they don't both start the same call.
pub fn starts_twice(edit server: Server<Int>, first: [u8], steps: [Step], second: [u8]) -> Bool {
  claim not result

  job = server.receive(0, first, (_, _) => {}).run else return false
  for step in steps {
    // This is why: no step lets the call start again.
    invariant not server.may_start(job.call())

    match step {
      :receive(bytes) => _ = server.receive(0, bytes, (_, _) => {})
      :answer(other, answer) => server.answer(other, answer, (_, _) => {}) catch _ {}
      :stop(other) => server.stop(other, (_, _) => {}) catch _ {}
      :sweep(now) => server.sweep(now, (_, _) => {})
    }
  }

  server.receive(0, second, (_, _) => {}).run is some(again) and again.call() == job.call()
}

// Whatever a server is given, it doesn't both start a call and send a packet that refuses it, in
// either order. This one is about the bytes that leave, however they came to be sent.
pub fn starts_and_refuses(boot: ServerBoot, limits: Limits, steps: [Step], call: CallId) -> Bool {
  claim not result

  var server = Server<Int>.new(boot, limits), has_started = false, has_refused = false
  for step in steps {
    invariant has_started == server.started().has(call)
    invariant if has_refused { not has_started and not server.may_start(call) }

    job = take_step(edit server, step, (_, packet) => if refuses(packet, call) {
      has_refused = true
    })

    if job?.call() == call { has_started = true }
  }

  has_started and has_refused
}

fn refuses(bytes: [u8], call: CallId) -> Bool {
  decode(bytes) is some(packet) and packet.header.call == call and packet.body is :refused(_)
}

// Each piece of an answer that leaves a server is cut from what the handler gave to that call.
pub fn sends_wrong_answer(boot: ServerBoot, limits: Limits, steps: [Step], call: CallId) -> Bool {
  claim not result

  var server = Server<Int>.new(boot, limits), given: List<u8>? = none, is_wrong = false
  for step in steps {
    invariant not is_wrong
      and (server.kept_answer(call) is none or server.kept_answer(call) == given)

    if step is :answer(job, answer) and job.call() == call and accepts(server, job, answer) {
      given = answer
    }

    _ = take_step(edit server, step, (_, packet) => {
      invariant not is_wrong

      if is_wrong_piece(packet, call, given) { is_wrong = true }
    })
  }

  is_wrong
}

fn accepts(server: Server<Int>, job: Job, answer: [u8]) -> Bool {
  _ = server.request(job) catch _ { return false }
  answer.size <= server.limits.max_answer
}

// Whether a packet has a piece of an answer to a call, which isn't a piece of the one given.
pub fn is_wrong_piece(bytes: [u8], call: CallId, given: List<u8>?) -> Bool {
  packet = decode(bytes) else return false
  :answer(piece) | :answer_and_ask(piece) = packet.body else return false
  packet.header.call == call and not (given is some(answer) and piece.is_of(answer))
}

// Returns the job that a step starts.
fn take_step(edit server: Server<Int>, step: Step, send: fn(Int, [u8])) -> Job? {
  match step {
    :receive(bytes) => return server.receive(0, bytes, send).run
    :answer(job, answer) => server.answer(job, answer, send) catch _ {}
    :stop(job) => server.stop(job, send) catch _ {}
    :sweep(now) => server.sweep(now, send)
  }

  none
}
