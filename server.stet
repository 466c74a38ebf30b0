// The side that answers calls. It never resends by itself: a caller asks for whatever it lacks.

import ./calls { Calls, is_before }
import ./job { Job, JobError, ServerBoot }
import ./limits { LimitError, Limits }
import ./packet { Body, CallId, Header, Round, decode, encode, first_round }
import ./peers { Peers }
import ./pieces { Piece, Progress }
import ./places { Place, Shortage }
import ./shelf { unit_size }
import ./store { Slot }

// Fills the round in a report that no probe asked for. It can't be taken for the caller's present
// round. A caller has left the first one by the time that it fetches. And the report that ends a
// batch is either news, which is acted on in any round, or comes after news, which began a new one.
const no_round = first_round

// What a packet gives you to do: a job to run, and a job that its caller no longer wants. Each is
// reported once. A packet can bring both, if a caller moves on from a call that's still running.
pub data Work { run: Job? = none, cancel: Job? = none }

// An Address is whatever your network needs to send a packet back. At most one is kept for each
// slot and unit. A server can't be copied, since both copies could run the same call.
pub unique type Server<Address: Copy + Owned> {
  pub readonly boot: ServerBoot,
  pub readonly limits: Limits,
  calls: Calls,
  peers: Peers<Address>,
  // A shelved answer is put together here to be sent.
  gathered: List<u8>,
  outgoing: List<u8> = [],
  first_sweep: MonotonicTime? = none,
  // The seconds from the first sweep to the latest, which is never more than the true uptime.
  uptime: u32 = 0,
}
  claim @calls.boot == @boot and @calls.is_for(@limits)
  claim @peers.is_for(@limits.slots, @limits.shelf_units)
  claim every place: Place {
    if @calls.holds_started(place) { @peers.get(place) is not none }
  }
  // Once a call can't start, it never can again.
  claim every method {
    @boot == old @boot and every call: CallId { (old self).may_start(call) or not @may_start(call) }
  }
  claim every method except [raise_max_callers, set_abandon_after] { @limits == old @limits }
  claim every method except [receive, take_piece] { @started() == (old self).started() }
  // A job can be answered until it has been, or is stopped.
  claim every method except [answer, stop] {
    every job: Job { not (old self).is_running(job) or @is_running(job) }
  }
  // An answer stays as it was given. The methods that may drop a call each say when.
  claim every method except [receive, stop, sweep, sweep_place] {
    every call: CallId { @calls.keeps(old @calls, call) }
  }
  claim every method except [answer] {
    every call: CallId {
      @kept_answer(call) is none or @calls.keeps_answer(old @calls, call)
    }
  }
  claim every method except [sweep] { @uptime == old @uptime and @first_sweep == old @first_sweep }

pub fn Server.new(boot: ServerBoot, limits: Limits = Limits {}) -> Server<Address> {
  claim result.started().is_empty() and result.uptime == 0 and result.first_sweep is none

  peers = Peers<Address>.new(limits.slots, limits.shelf_units)
  longest = min(limits.max_shelved, limits.max_answer)
  var gathered = List<u8>()
  gathered.reserve(min(Int(longest), Int(limits.shelf_units) * unit_size))
  Server { boot, limits, calls: Calls.new(boot, limits), peers, gathered }
}

pub fn Server.free_slots(self) -> Size {
  claim if @calls.is_settled() { result == @limits.slots }

  @calls.free_slots()
}

pub fn Server.free_units(self) -> Size {
  claim if @calls.is_settled() { result == @limits.shelf_units }

  @calls.free_units()
}

// How many more callers the server has room to remember.
pub fn Server.room_for_callers(self) -> u32 {
  // So it never remembers more than its limit.
  claim result == @limits.max_callers - @calls.callers()

  @calls.room_for_callers()
}

// Lets the server remember as many as `max_callers`, and sets aside the memory for them. Each raise
// takes time in proportion to the new limit, so raise it in large steps.
pub fn Server.raise_max_callers(edit self, max_callers: u32) fails LimitError {
  claim fails == (max_callers < old @limits.max_callers)
  claim if max_callers <= old @limits.max_callers { identical(self, old self) }
  claim if succeeds { @limits == Limits { ..old @limits, max_callers } }
  claim @calls.holds_the_same(old @calls) and identical(@peers, old @peers)

  if max_callers < @limits.max_callers { fail :below_present_limit }

  // The same limit leaves the ledger as it is, which spares rebuilding it.
  if max_callers == @limits.max_callers { return }
  @calls.raise_max_callers(max_callers)
  @limits.max_callers = max_callers
}

// Sets the time after which an answer is abandoned, or turns that off with none. The next sweep
// goes by it, and counts the silence from before the change too.
pub fn Server.set_abandon_after(edit self, abandon_after: Duration?) {
  claim @limits == Limits { ..old @limits, abandon_after }
  claim @calls.holds_the_same(old @calls) and identical(@peers, old @peers)

  // Silence is counted whether or not there's a limit on it, so the next sweep has all it needs.
  @limits.abandon_after = abandon_after
}

// Takes in a packet, and returns what it gives you to do.
pub fn Server.receive(edit self, source: Address, bytes: [u8], send: fn(Address, [u8])) -> Work {
  // A job is the call that the packet names, for this run of the server, and it can't start again.
  claim if result.run is some(job) {
    decode(bytes)?.header == Header { call: job.call(), server_boot: @boot }
  }

  claim if result.run is some(job) {
    (old self).may_start(job.call()) and not @may_start(job.call())
  }

  claim @started() == match result.run {
    some(job) => (old self).started() + [job.call()]
    none => (old self).started()
  }

  claim if result.run is some(job) { @is_running(job) and @is_awaited(job.call()) }

  // A new call that fits isn't refused while there's a free slot.
  claim if decode(bytes) is some(packet) and packet.body is :request(piece) {
    is_new =
      packet.header.server_boot == @boot and (old @calls).stage(packet.header.call) is :unseen
    if is_new and piece.shape.size <= @limits.max_request and (old self).free_slots() > 0 {
      @calls.stage(packet.header.call) is :arriving(_) | :started(_)
    }
  }

  // A call and its answer are only dropped for a packet that shows its caller is done with it.
  claim every call: CallId {
    @calls.keeps(old @calls, call) or releases(bytes, @boot, call)
  }

  // An acknowledgment closes its call, so it holds no room once its job has ended.
  claim if decode(bytes) is some(packet) and packet.body is :done {
    packet.header.server_boot != @boot or not @calls.is_open(packet.header.call)
  }

  // Nothing is sent that goes around the claims on these two.
  claim never uses encode except [Server.tell, Server.send_answer]

  packet = decode(bytes) else return Work {}
  call = packet.header.call
  if not packet.body.is_from_caller() { return Work {} }
  if packet.header.server_boot != @boot {
    @tell(packet.header, :other_boot(@boot, @uptime), source, send)
    return Work {}
  }

  var work = Work {}
  match packet.body {
    :request(piece) => {
      work.cancel = @calls.admit(call, piece.shape, @limits)
      work.run = @take_piece(call, piece, source, send)
    }
    :probe(round) => @respond_to_probe(call, round, source, send)
    :cancel(round) => {
      work.cancel = @calls.cancel(call)
      @respond_to_probe(call, round, source, send)
    }
    :fetch(have) => @serve_fetch(call, have, source, send)
    :done => work.cancel = @calls.forget(call)
    else => {}
  }

  work
}

// Returns a running job's request.
pub fn Server.request(self, job: Job) -> [u8] fails JobError { @calls.request(job) }

// Whether a running job's caller no longer wants it. You may stop it, or answer it anyway.
pub fn Server.is_canceled(self, job: Job) -> Bool fails JobError { @calls.is_canceled(job) }

// Ends a job, and sends its answer. If the answer is too large, the job stays as it was.
pub fn Server.answer(edit self, job: Job, answer: [u8], send: fn(Address, [u8])) fails JobError {
  // There's always room for an answer that's within the limit.
  claim succeeds == ((old self).is_running(job) and answer.size <= @limits.max_answer)
  claim if succeeds and (old self).is_awaited(job.call()) { @kept_answer(job.call()) == answer }
  claim every other: Job {
    (succeeds and other == job) or @is_running(other) == (old self).is_running(other)
  }

  if not @calls.answer(job, answer, @limits) { return }
  place = @shelve(job.slot)

  // Shelving leaves the answer as it was given.
  prove @kept_answer(job.call()) == answer
  if @peer_of(place) is some(peer) { @send_answer(job.call(), place, Progress {}, peer, send) }
}

// Ends a job without an answer. Its caller is told that the handler started and then stopped.
pub fn Server.stop(edit self, job: Job, send: fn(Address, [u8])) fails JobError {
  claim every call: CallId { @kept_answer(call) == (old self).kept_answer(call) }
  claim every call: CallId { call == job.call() or @calls.keeps(old @calls, call) }
  claim every other: Job {
    other == job or @is_running(other) == (old self).is_running(other)
  }

  if @calls.stop(job) and @peer_of(:slot(job.slot)) is some(peer) {
    @tell(@header(job.call()), :stopped, peer, send)
  }
}

// Takes back room from callers that have gone quiet, and then shelves the answers that now fit.
// Call it about once a second.
pub fn Server.sweep(edit self, now: MonotonicTime, send: fn(Address, [u8])) {
  // The uptime that callers are told is never more than the time since the first sweep.
  claim @first_sweep == (old @first_sweep else now)
  claim @uptime == 0 or @uptime * 1_000_000 <= (now - (old @first_sweep else now)).micros()
  claim if @limits.abandon_after is none {
    every call: CallId { @calls.keeps(old @calls, call) }
  }

  // Otherwise it only drops an answer that was overdue when it began.
  claim @only_dropped_overdue(old @calls, now)

  first_sweep = @first_sweep else now
  @first_sweep = first_sweep
  @uptime = u32((now - first_sweep).seconds().clamp(0, 0xffff_ffff))

  shortage = @calls.begin_sweep(@limits)
  for slot in 0..@limits.slots {
    invariant @only_dropped_overdue(old @calls, now)
    invariant every call: CallId {
      if @newly_overdue(old @calls, call, now) is some(place) {
        place is :slot(swept) and swept < slot
      }
    }

    @sweep_place(:slot(slot), now, shortage, send)
  }

  for unit in 0..@calls.shelf_reach() {
    invariant @only_dropped_overdue(old @calls, now)
    invariant every call: CallId {
      if @newly_overdue(old @calls, call, now) is some(:shelf(swept)) { swept < unit }
    }

    @sweep_place(:shelf(unit), now, shortage, send)
  }

  // One pass is enough, since an answer that doesn't fit won't once others are shelved.
  for slot in 0..@limits.slots {
    invariant @only_dropped_overdue(old @calls, now)

    _ = @shelve(slot)
  }
}

fn Server.sweep_place(
  edit self,
  place: Place,
  now: MonotonicTime,
  shortage: Shortage,
  send: fn(Address, [u8]),
) {
  claim if @limits.abandon_after is none {
    every call: CallId { @calls.keeps(old @calls, call) }
  }

  claim every call: CallId {
    @calls.keeps(old @calls, call) or (old @calls).overdue_place(call, now, @limits) == place
  }

  claim every call: CallId {
    if @newly_overdue(old @calls, call, now) is some(other) { other == place }
  }

  if @calls.sweep(place, now, shortage, @limits) is some(call) and @peer_of(place) is some(peer) {
    @tell(@header(call), :ask, peer, send)
  }
}

// Shelves a slot's answer if it can, along with its caller's address. Returns where they now are.
fn Server.shelve(edit self, slot: Slot) -> Place {
  claim before Calls.shelve(_, _, limits) { limits == old @limits }

  unit = @calls.shelve(slot, @limits) else return :slot(slot)
  if @peers.get(:slot(slot)) is some(peer) { @peers.set(:shelf(unit), peer) }
  :shelf(unit)
}

// This is never none, but unwrapping it would be a guard. See "Importers" in AGENTS.md.
fn Server.peer_of(self, place: Place) -> Address? {
  proved require @peers.get(place) is not none

  @peers.get(place)
}

fn Server.take_piece(
  edit self,
  call: CallId,
  piece: Piece,
  source: Address,
  send: fn(Address, [u8]),
) -> Job? {
  proved require piece.fits()
  claim if (old @calls).stage(call) is :arriving(_) {
    @calls.stage(call) is :arriving(_) | :started(_)
  }

  claim match result {
    some(job) => job.call() == call
      and (old self).may_start(call)
      and not @may_start(call)
      and @is_running(job)
      and @is_awaited(call)
      and @started() == (old self).started() + [call]
    none => @started() == (old self).started()
  }

  match @calls.add_piece(call, piece) {
    :nothing_to_say => {}
    :ended_batch(have) => @tell(@header(call), :received(have, no_round), source, send)
    // A repeated piece serves as a probe. One that's a whole request is only sent in the first
    // round. If any other was sent in a later round, its caller takes the response for a late one.
    :not_arriving => @respond_to_probe(call, first_round, source, send)
    :started(job) => {
      @peers.set(:slot(job.slot), source)
      return job
    }
  }

  none
}

// Unless they're fetched, several pieces aren't sent again, as they may be on their way.
fn Server.respond_to_probe(
  edit self,
  call: CallId,
  round: Round,
  to: Address,
  send: fn(Address, [u8]),
) {
  place = @find_answer_or_report(call, round, to, send) else return
  if @calls.pieces_in(place) > 1 {
    @tell(@header(call), :sent(round), to, send)
  } else {
    @send_answer(call, place, Progress {}, to, send)
  }
}

// Sends the pieces of an answer that its caller lacks.
fn Server.serve_fetch(
  edit self,
  call: CallId,
  have: Progress,
  to: Address,
  send: fn(Address, [u8]),
) {
  place = @find_answer_or_report(call, no_round, to, send) else return
  @send_answer(call, place, have, to, send)
}

// Notes that a call's caller has been heard from, and returns where its answer is kept. If there's
// none, it tells the caller how the call stands.
inline fn Server.find_answer_or_report(
  edit self,
  call: CallId,
  round: Round,
  to: Address,
  send: fn(Address, [u8]),
) -> Place? {
  claim if result is some(place) {
    @calls.stage(call) == :started(place) and @calls.contents_of(place) is some(:answer)
  }

  header = @header(call)
  stage = @calls.stage(call)
  match stage {
    :unseen => @tell(header, :received(Progress {}, round), to, send)
    :refused(refusal) => {
      @calls.uphold_refusal(call)
      @tell(header, :refused(refusal), to, send)
    }
    :stopped => @tell(header, :stopped, to, send)
    :forgotten => @tell(header, :forgotten, to, send)
    :arriving(_) | :started(_) => if stage.place() is some(place) {
      @peers.set(place, to)
      match @calls.hear_about(place) {
        :partial_request(progress) => @tell(header, :received(progress, round), to, send)
        :running_job | :canceled_job => @tell(header, :working, to, send)
        :answer => return place
      }
    }
  }

  none
}

fn Server.send_answer(
  edit self,
  call: CallId,
  place: Place,
  have: Progress,
  to: Address,
  send: fn(Address, [u8]),
) {
  proved require @calls.stage(call) == :started(place)
    and @calls.contents_of(place) is some(:answer)

  header = @header(call)
  asks = @calls.crowding(@limits).affects(place)
  if place is :shelf(unit) { @calls.gather(unit, edit @gathered) }
  (answer, shape) = @calls.answer_in(place, @gathered)

  // So each piece that's sent is cut from the call's own answer.
  prove @kept_answer(call) == answer
  have.each_missing(shape, index => {
    piece = Piece.of(answer, shape, index)
    encode(header, if asks { :answer_and_ask(piece) } else { :answer(piece) }, edit @outgoing)
    send(to, @outgoing)
  })
}

fn Server.header(self, call: CallId) -> Header { Header { call, server_boot: @boot } }

fn Server.tell(edit self, header: Header, body: Body, to: Address, send: fn(Address, [u8])) {
  // A refusal is only sent for a call that hasn't started, and no longer can.
  proved require if body is :refused(_) {
    header.server_boot == @boot and not @started().has(header.call) and not @may_start(header.call)
  }

  // A caller is only told that it's one too many if that's so.
  proved require if body is :refused(:too_many_callers) { @room_for_callers() == 0 }

  // And the way in that it's shown is open.
  proved require if body is :refused(:boot_too_low(boot)) {
    @calls.welcomes(header.call.caller, boot)
  }

  proved require if body is :other_boot(boot, uptime) { boot == @boot and uptime == @uptime }

  encode(header, body, edit @outgoing)
  send(to, @outgoing)
}

// Whether this run of the server could still start a call's handler.
internal spec fn Server.may_start(self, call: CallId) -> Bool { @calls.may_start(call) }

// Every call that `receive` has returned as a job to run.
internal spec fn Server.started(self) -> [CallId] { @calls.started }

internal spec fn Server.is_running(self, job: Job) -> Bool { @calls.is_running(job) }
internal spec fn Server.is_awaited(self, call: CallId) -> Bool { @calls.is_awaited(call) }
internal spec fn Server.kept_answer(self, call: CallId) -> [u8]? { @calls.kept_answer(call) }

// Whether every call and answer has been kept, except the answers that were overdue.
spec fn Server.only_dropped_overdue(self, before: Calls, now: MonotonicTime) -> Bool {
  every call: CallId {
    @calls.keeps(before, call) or before.overdue_place(call, now, @limits) is not none
  }
}

// Where a call's answer is, if it has only become overdue since. One does at its first sweep if
// `abandon_after` is zero, so it matters that a sweep visits each place just once.
spec fn Server.newly_overdue(self, before: Calls, call: CallId, now: MonotonicTime) -> Place? {
  place = @calls.overdue_place(call, now, @limits)
  if place == before.overdue_place(call, now, @limits) { none } else { place }
}

// Whether a packet for this run of the server acknowledges a call, or is about its caller's next.
internal spec fn releases(bytes: [u8], boot: ServerBoot, call: CallId) -> Bool {
  packet = decode(bytes) else return false
  named = packet.header.call
  packet.header.server_boot == boot
    and packet.body.is_from_caller()
    and (is_before(call, named) or (named == call and packet.body is :done))
}
