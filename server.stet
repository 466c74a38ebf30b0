// The side that answers calls. It never resends by itself: a caller asks for whatever it lacks.

import ./calls { Calls, Job, JobError, Limits, ServerBoot, is_before }
import ./packet { Body, CallId, Header, decode, encode }
import ./pieces { Piece, Progress }
import ./store { Slot }

// What a packet gives you to do: a job to run, and a job that its caller no longer wants. Each is
// reported once. A packet can bring both, if a caller moves on from a call that's still running.
pub data Work { run: Job? = none, cancel: Job? = none }

// An Address is whatever your network needs to send a packet back. At most one is kept for each
// slot. A server can't be copied, since both copies could run the same call.
pub unique type Server<Address: Copy + Owned> {
  pub readonly boot: ServerBoot,
  pub readonly limits: Limits,
  calls: Calls,
  // By slot, where each started call's caller was last heard from.
  peers: List<Address>,
  outgoing: List<u8> = [],
  first_sweep: MonotonicTime? = none,
  // The seconds from the first sweep to the latest, which is never more than the true uptime.
  uptime: u32 = 0,
}
  claim @calls.boot == @boot and @calls.limits == @limits
  claim every slot: Slot {
    if @calls.holds_started(slot) { slot < @peers.size }
  }
  // Once a call can't start, it never can again.
  claim every method {
    @boot == old @boot and every call: CallId { (old self).may_start(call) or not @may_start(call) }
  }
  claim every method except [receive, take_piece] { @started() == (old self).started() }
  // A job can be answered until it has been, or is stopped.
  claim every method except [answer, stop] {
    every job: Job { not (old self).is_running(job) or @is_running(job) }
  }
  // An answer stays as it was given. The three methods that may drop a call each say when.
  claim every method except [receive, stop, sweep] {
    every call: CallId { @calls.keeps(old @calls, call) }
  }
  claim every method except [answer] {
    every call: CallId {
      @kept_answer(call) is none or @calls.keeps_answer(old @calls, call)
    }
  }
  claim every method except [sweep] { @uptime == old @uptime and @first_sweep == old @first_sweep }

pub fn Server.new(boot: ServerBoot, limits: Limits = Limits {}) -> Server<Address> {
  claim result.started().is_empty() and result.uptime == 0 and result.first_sweep is none

  var peers = List<Address>()
  peers.reserve(limits.slots)
  Server { boot, limits, calls: Calls.new(boot, limits), peers }
}

pub fn Server.free_slots(self) -> Size { @calls.free_slots() }

// Takes in a packet, and returns what it gives you to do.
pub fn Server.receive(edit self, source: Address, bytes: [u8], send: fn(Address, [u8])) -> Work {
  // A job is the call that the packet names, for this run of the server, and it can't start again.
  claim if result.run is some(job) {
    decode(bytes)?.header == Header { call: job.call(), server_boot: @boot }
  }

  claim if result.run is some(job) {
    (old self).may_start(job.call()) and not @may_start(job.call())
  }

  claim @started() == match result.run {
    some(job) => (old self).started() + [job.call()]
    none => (old self).started()
  }

  claim if result.run is some(job) { @is_running(job) and @is_awaited(job.call()) }

  // A new call that fits isn't refused while there's a free slot.
  claim if decode(bytes) is some(packet) and packet.body is :request(piece) {
    is_new =
      packet.header.server_boot == @boot and (old @calls).stage(packet.header.call) is :unseen
    if is_new and piece.shape.size <= @limits.max_request and (old self).free_slots() > 0 {
      @calls.stage(packet.header.call) is :arriving(_) | :started(_)
    }
  }

  // A call and its answer are only dropped for a packet that shows its caller is done with it.
  claim every call: CallId {
    @calls.keeps(old @calls, call) or releases(bytes, @boot, call)
  }

  // Nothing is sent that goes around the claims on these two.
  claim never uses encode except [Server.tell, Server.send_answer]

  packet = decode(bytes) else return Work {}
  call = packet.header.call
  if not packet.body.is_from_caller() { return Work {} }
  if packet.header.server_boot != @boot {
    @tell(packet.header, :other_boot(@boot, @uptime), source, send)
    return Work {}
  }

  var work = Work {}
  match packet.body {
    :request(piece) => {
      work.cancel = @calls.admit(call, piece.shape)
      work.run = @take_piece(call, piece, source, send)
    }
    :probe(have) => @report(call, have, source, send)
    :cancel(have) => {
      work.cancel = @calls.cancel(call)
      @report(call, have, source, send)
    }
    :done => work.cancel = @calls.forget(call)
    else => {}
  }

  work
}

// Returns a running job's request.
pub fn Server.request(self, job: Job) -> [u8] fails JobError { @calls.request(job) }

// Whether a running job's caller no longer wants it. You may stop it, or answer it anyway.
pub fn Server.is_canceled(self, job: Job) -> Bool fails JobError { @calls.is_canceled(job) }

// Ends a job, and sends its answer. If the answer is too large, the job stays as it was.
pub fn Server.answer(edit self, job: Job, answer: [u8], send: fn(Address, [u8])) fails JobError {
  // There's always room for an answer that's within the limit.
  claim succeeds == ((old self).is_running(job) and answer.size <= @limits.max_answer)
  claim if succeeds and (old self).is_awaited(job.call()) { @kept_answer(job.call()) == answer }
  claim every other: Job {
    (succeeds and other == job) or @is_running(other) == (old self).is_running(other)
  }

  if @calls.answer(job, answer) and @peer_of(job.slot) is some(peer) {
    @send_answer(job.call(), job.slot, Progress {}, peer, send)
  }
}

// Ends a job without an answer. Its caller is told that the handler started and then stopped.
pub fn Server.stop(edit self, job: Job, send: fn(Address, [u8])) fails JobError {
  claim every call: CallId { @kept_answer(call) == (old self).kept_answer(call) }
  claim every call: CallId { call == job.call() or @calls.keeps(old @calls, call) }
  claim every other: Job {
    other == job or @is_running(other) == (old self).is_running(other)
  }

  if @calls.stop(job) and @peer_of(job.slot) is some(peer) {
    @tell(@header(job.call()), :stopped, peer, send)
  }
}

// Takes back slots from callers that have gone quiet. Call it about once a second.
pub fn Server.sweep(edit self, now: MonotonicTime, send: fn(Address, [u8])) {
  // The uptime that callers are told is never more than the time since the first sweep.
  claim @first_sweep == (old @first_sweep else now)
  claim @uptime == 0 or @uptime * 1_000_000 <= (now - (old @first_sweep else now)).micros()
  claim if @limits.abandon_after is none {
    every call: CallId { @calls.keeps(old @calls, call) }
  }

  first_sweep = @first_sweep else now
  @first_sweep = first_sweep
  @uptime = u32((now - first_sweep).seconds().clamp(0, 0xffff_ffff))

  needs_room = @calls.begin_sweep()
  for slot in 0..@limits.slots {
    if @calls.sweep(slot, now, needs_room) is some(call) and @peer_of(slot) is some(peer) {
      @tell(@header(call), :ask, peer, send)
    }
  }
}

fn note_peer<Address: Copy + Owned>(edit peers: List<Address>, slot: Slot, peer: Address) {
  peers.grow_to(slot + 1, peer)
  peers[slot] = peer
}

// This is never none. It's optional so that an importer's build has no guard to prove.
fn Server.peer_of(self, slot: Slot) -> Address? {
  proved require slot < @peers.size

  @peers.get(slot)
}

fn Server.take_piece(
  edit self,
  call: CallId,
  piece: Piece,
  source: Address,
  send: fn(Address, [u8]),
) -> Job? {
  proved require piece.fits()
  claim if (old @calls).stage(call) is :arriving(_) {
    @calls.stage(call) is :arriving(_) | :started(_)
  }

  claim match result {
    some(job) => job.call() == call
      and (old self).may_start(call)
      and not @may_start(call)
      and @is_running(job)
      and @is_awaited(call)
      and @started() == (old self).started() + [call]
    none => @started() == (old self).started()
  }

  match @calls.add_piece(call, piece) {
    :nothing_to_say => {}
    :ended_batch(have) => @tell(@header(call), :received(have), source, send)
    // Each repeated piece brings back only the first piece of an answer, and not a whole batch.
    :not_arriving => @report(call, Progress { mask: ~u32(1) }, source, send)
    :started(job) => {
      note_peer(edit @peers, job.slot, source)
      return job
    }
  }

  none
}

// Tells a caller how its call stands. `have` is how much it has of the answer.
fn Server.report(edit self, call: CallId, have: Progress, to: Address, send: fn(Address, [u8])) {
  header = @header(call)
  match @calls.stage(call) {
    :unseen => @tell(header, :received(Progress {}), to, send)
    :refused(refusal) => @tell(header, :refused(refusal), to, send)
    :stopped => @tell(header, :stopped, to, send)
    :forgotten => @tell(header, :forgotten, to, send)
    :arriving(slot) | :started(slot) => {
      note_peer(edit @peers, slot, to)
      match @calls.hear_about(slot) {
        :arriving(progress) => @tell(header, :received(progress), to, send)
        :running | :canceled => @tell(header, :working, to, send)
        :answered => @send_answer(call, slot, have, to, send)
      }
    }
  }
}

fn Server.send_answer(
  edit self,
  call: CallId,
  slot: Slot,
  have: Progress,
  to: Address,
  send: fn(Address, [u8]),
) {
  proved require @calls.stage(call) == :started(slot) and @calls.state_of(slot) is some(:answered)

  (answer, shape) = @calls.answer_in(slot)
  header = @header(call)
  asks = @calls.is_crowded()
  have.each_missing(shape, index => {
    piece = Piece.of(answer, shape, index)
    encode(header, if asks { :answer_and_ask(piece) } else { :answer(piece) }, edit @outgoing)
    send(to, @outgoing)
  })
}

fn Server.header(self, call: CallId) -> Header { Header { call, server_boot: @boot } }

fn Server.tell(edit self, header: Header, body: Body, to: Address, send: fn(Address, [u8])) {
  // A refusal is only sent for a call that hasn't started, and no longer can.
  proved require if body is :refused(_) {
    header.server_boot == @boot and not @started().has(header.call) and not @may_start(header.call)
  }

  proved require if body is :other_boot(boot, uptime) { boot == @boot and uptime == @uptime }

  encode(header, body, edit @outgoing)
  send(to, @outgoing)
}

// Whether this run of the server could still start a call's handler.
internal spec fn Server.may_start(self, call: CallId) -> Bool { @calls.may_start(call) }

// Every call that `receive` has returned as a job to run.
internal spec fn Server.started(self) -> [CallId] { @calls.started }

internal spec fn Server.is_running(self, job: Job) -> Bool { @calls.is_running(job) }
internal spec fn Server.is_awaited(self, call: CallId) -> Bool { @calls.is_awaited(call) }
internal spec fn Server.kept_answer(self, call: CallId) -> [u8]? { @calls.kept_answer(call) }

// Whether a packet for this run of the server acknowledges a call, or is about its caller's next.
internal spec fn releases(bytes: [u8], boot: ServerBoot, call: CallId) -> Bool {
  packet = decode(bytes) else return false
  named = packet.header.call
  packet.header.server_boot == boot
    and packet.body.is_from_caller()
    and (is_before(call, named) or (named == call and packet.body is :done))
}
