// Laws about any run of calls to a server or a caller. This file is only here for its proofs.
//
// Each law watches one call, which may be any, and returns whether it came to some harm.

import ./caller { Caller }
import ./job { Job, ServerBoot }
import ./limits { Limits }
import ./outcome { Outcome }
import ./packet { CallId, decode }
import ./server { Server }
import ./settings { Settings }

// ## A server

pub type Step =
  | receive(List<u8>)
  | answer(Job, List<u8>)
  | stop(Job)
  | sweep(MonotonicTime)
  | raise_max_callers(u32)
  | set_abandon_after(Duration?)

// Whatever a server is given between two packets, they don't both start the same call.
pub fn starts_twice(edit server: Server<Int>, first: [u8], steps: [Step], second: [u8]) -> Bool {
  claim not result

  job = server.receive(0, first, (_, _) => {}).run else return false
  for step in steps {
    // This is why: no step lets the call start again.
    invariant not server.may_start(job.call())

    _ = take_step(edit server, step, (_, _) => {})
  }

  server.receive(0, second, (_, _) => {}).run is some(again) and again.call() == job.call()
}

// Whatever a server is given, it doesn't both start a call and send a packet that refuses it, in
// either order. This one is about the bytes that leave, however they came to be sent.
pub fn starts_and_refuses(boot: ServerBoot, limits: Limits, steps: [Step], call: CallId) -> Bool {
  claim not result

  var server = Server<Int>.new(boot, limits), has_started = false, has_refused = false
  for step in steps {
    invariant has_started == server.started().has(call)
    invariant if has_refused { not has_started and not server.may_start(call) }

    (job, sent_refusal) = watch_for_refusal(edit server, step, call)
    if job?.call() == call { has_started = true }
    if sent_refusal { has_refused = true }
  }

  has_started and has_refused
}

// Returns the job that a step starts, and whether the step sends a refusal of this call.
fn watch_for_refusal(edit server: Server<Int>, step: Step, call: CallId) -> (Job?, Bool) {
  claim if result.1 {
    not server.started().has(call) and not server.may_start(call)
  }

  var has_refused = false
  job = take_step(edit server, step, (_, packet) => {
    // A refusal is the last thing that a step sends.
    invariant not has_refused

    if refuses(packet, call) { has_refused = true }
  })

  (job, has_refused)
}

fn refuses(bytes: [u8], call: CallId) -> Bool {
  decode(bytes) is some(packet) and packet.header.call == call and packet.body is :refused(_)
}

// Each piece of an answer that leaves a server is cut from what the handler gave to that call.
pub fn sends_wrong_answer(boot: ServerBoot, limits: Limits, steps: [Step], call: CallId) -> Bool {
  claim not result

  var server = Server<Int>.new(boot, limits), given: List<u8>? = none, is_wrong = false
  for step in steps {
    invariant not is_wrong
      and (server.kept_answer(call) is none or server.kept_answer(call) == given)

    if step is :answer(job, answer) and job.call() == call and accepts(server, job, answer) {
      given = answer
    }

    _ = take_step(edit server, step, (_, packet) => {
      invariant not is_wrong

      if is_wrong_piece(packet, call, given) { is_wrong = true }
    })
  }

  is_wrong
}

fn accepts(server: Server<Int>, job: Job, answer: [u8]) -> Bool {
  _ = server.request(job) catch _ { return false }
  answer.size <= server.limits.max_answer
}

// Whether a packet has a piece of an answer to a call, which isn't a piece of the one given.
fn is_wrong_piece(bytes: [u8], call: CallId, given: List<u8>?) -> Bool {
  packet = decode(bytes) else return false
  :answer(piece) | :answer_and_ask(piece) = packet.body else return false
  packet.header.call == call and not (given is some(answer) and piece.is_of(answer))
}

// Returns the job that a step starts.
fn take_step(edit server: Server<Int>, step: Step, send: fn(Int, [u8])) -> Job? {
  match step {
    :receive(bytes) => return server.receive(0, bytes, send).run
    :answer(job, answer) => server.answer(job, answer, send) catch _ {}
    :stop(job) => server.stop(job, send) catch _ {}
    :sweep(now) => server.sweep(now, send)
    :raise_max_callers(max_callers) => server.raise_max_callers(max_callers) catch _ {}
    :set_abandon_after(time) => server.set_abandon_after(time)
  }

  none
}

// ## A caller

pub type Move =
  | start(List<u8>, MonotonicTime, Settings)
  | receive(List<u8>, MonotonicTime)
  | tick(MonotonicTime)
  | cancel(MonotonicTime)
  | give_up
  | acknowledge
  | save_and_restore

// However often a caller is saved and restored, two of its calls never have the same number, and
// none has a number that belongs to another boot.
pub fn reuses_a_number(id: u32, boot: u32, server_boot: u32, moves: [Move], number: u64) -> Bool {
  claim not result

  var caller = Caller.new(id, boot, server_boot), is_used = false
  for move in moves {
    invariant caller.header().call.number >> 32 == boot
    invariant if is_used { number <= caller.header().call.number }

    :start(request, now, settings) = move else {
      _ = make_move(edit caller, move, _ => {})
      continue
    }

    caller.start(request, now, _ => {}, settings) catch _ { continue }
    if caller.header().call.number != number { continue }
    if is_used or number >> 32 != boot { return true }
    is_used = true
  }

  false
}

// Unless a call trusts the clock, every piece of its request names the same run of the server. So
// no other run can start it.
pub fn reaches_two_runs(id: u32, boot: u32, server_boot: u32, moves: [Move], call: CallId) -> Bool {
  claim not result

  var caller = Caller.new(id, boot, server_boot), run: u32? = none, has_strayed = false
  for move in moves {
    invariant not has_strayed and not caller.trusts_clock(call)
    invariant if run is some(named) { caller.is_tied(call, named) }

    if starts_trusting(caller, move, call) { continue }
    spec earlier = run
    spec next = run_learned(move) else caller.run()
    _ = make_move(edit caller, move, packet => {
      invariant not has_strayed and (run == earlier or run == next)

      named = run_asked(packet, call) else return
      if run is not none and run != named { has_strayed = true }
      run = named
    })
  }

  has_strayed
}

// Whether a move would start this call with `trusts_clock`. The caller's other calls may set it.
fn starts_trusting(caller: Caller, move: Move, call: CallId) -> Bool {
  move is :start(_, _, settings)
    and settings.trusts_clock
    and caller.header().call.number +% 1 == call.number
}

// Even if a call trusts the clock, its request only moves on to a later run of the server. So the
// run that it leaves has ended, and can't start it from a late copy.
pub fn goes_back_a_run(id: u32, boot: u32, server_boot: u32, moves: [Move], call: CallId) -> Bool {
  claim not result

  var caller = Caller.new(id, boot, server_boot), run: u32? = none, has_gone_back = false
  for move in moves {
    invariant not has_gone_back and if run is some(named) { caller.has_reached(call, named) }

    spec earlier = run
    spec next = run_learned(move) else caller.run()
    _ = make_move(edit caller, move, packet => {
      invariant not has_gone_back and (run == earlier or run == next)

      named = run_asked(packet, call) else return
      if run is some(last) and named < last { has_gone_back = true }
      run = named
    })
  }

  has_gone_back
}

spec fn run_learned(move: Move) -> u32? {
  :receive(bytes, _) = move else return none
  :other_boot(boot, _) = (try decode(bytes)).body else return none
  boot
}

// Unless a call trusts the clock, its caller only reports that it won't run if it never sends the
// request, or if the run that it sent it to has refused it.
pub fn denies_a_sent_call(
  id: u32,
  boot: u32,
  server_boot: u32,
  moves: [Move],
  call: CallId,
) -> Bool {
  claim not result

  var caller = Caller.new(id, boot, server_boot), run: u32? = none, has_denied = false
  for move in moves {
    invariant not caller.trusts_clock(call)
      and if has_denied { run is none and caller.has_ended(call) }
    invariant if run is some(named) { caller.is_tied(call, named) }

    if starts_trusting(caller, move, call) { continue }
    outcome = make_move(edit caller, move, packet => if run_asked(packet, call) is some(named) {
      run = named
    })

    if outcome is some(:refused(_) | :unreachable) and caller.header().call == call {
      is_passed_on = move is :receive(bytes, _)
        and refuses(bytes, call)
        and decode(bytes)?.header.server_boot == run
      if not is_passed_on { has_denied = true }
    }
  }

  has_denied and run is not none
}

// If the pieces that come for a call are all cut from one answer, the caller returns just that
// answer or none, whatever their order, and whatever else comes.
pub fn garbles_answer(
  id: u32,
  boot: u32,
  server_boot: u32,
  moves: [Move],
  call: CallId,
  given: List<u8>,
) -> Bool {
  claim not result

  var caller = Caller.new(id, boot, server_boot)
  for move in moves {
    invariant caller.has_part_of(call, given)

    if move is :receive(bytes, _) and is_wrong_piece(bytes, call, given) { continue }
    outcome = make_move(edit caller, move, _ => {})
    if outcome is some(:answered(answer)) and caller.header().call == call and answer != given {
      return true
    }
  }

  false
}

// A caller only sends a packet that lets a server drop an answer if the call is its own, and it has
// finished with it.
pub fn releases_early(id: u32, boot: u32, server_boot: u32, moves: [Move], call: CallId) -> Bool {
  claim not result

  var caller = Caller.new(id, boot, server_boot), has_released = false
  for move in moves {
    invariant caller.id == id and if has_released { caller.has_ended(call) }

    spec had_ended = caller.has_ended(call)
    _ = make_move(edit caller, move, packet => {
      invariant if has_released { had_ended }

      if lets_go(packet, call) { has_released = true }
    })
  }

  latest = caller.header().call.number
  is_waiting = call.number > latest or (call.number == latest and caller.deadline() is not none)
  has_released and (call.caller != id or is_waiting)
}

fn lets_go(bytes: [u8], call: CallId) -> Bool {
  packet = decode(bytes) else return false
  named = packet.header.call
  named.caller == call.caller
    and (named.number > call.number or (named.number == call.number and packet.body is :done))
}

// Returns the run of the server that a packet asks to start a call.
fn run_asked(bytes: [u8], call: CallId) -> u32? {
  packet = try decode(bytes)
  if packet.header.call == call and packet.body is :request(_) {
    packet.header.server_boot
  } else {
    none
  }
}

// Returns the outcome that a move brings.
fn make_move(edit caller: Caller, move: Move, send: fn([u8])) -> Outcome? {
  match move {
    :start(request, now, settings) => caller.start(request, now, send, settings) catch _ {}
    :receive(bytes, now) => return caller.receive(bytes, now, send)
    :tick(now) => return caller.tick(now, send)
    :cancel(now) => return caller.cancel(now, send)
    :give_up => return caller.give_up(send)
    :acknowledge => caller.acknowledge(send)
    :save_and_restore => caller = save_and_restore(replace(edit caller, Caller.new(0, 0)))
  }

  none
}

// A save can always be restored, and gives back the very same caller. So does a save that fails.
fn save_and_restore(take caller: Caller) -> Caller {
  claim never panics
  claim identical(result, old caller)

  var saved = caller.save() catch busy { return take busy.caller }
  Caller.restore(edit saved) catch _ { never }
}
