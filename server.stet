// The side that answers calls. It never resends by itself: a caller asks for whatever it lacks.

import ./ledger { Ledger, Stage }
import ./packet { Body, CallId, Header, Refusal, decode, encode }
import ./pieces { Arrival, Piece, Progress, Shape }
import ./store { Slot, SlotCount, Store }

// Tells one run of a server from all its others. No two runs may have the same one.
pub type ServerBoot = u32 where it >= 1

pub data Limits {
  // How many calls the store can hold. Each slot has room for the largest request or answer.
  slots: SlotCount = 256,
  max_request: u32 = 4096,
  max_answer: u32 = 4096,
  // How many different callers one run of the server can remember.
  max_callers: u32 = 4096,
  // How long an incomplete request keeps its slot once its caller has gone quiet.
  stall_after: Duration = 1m,
  // The same for an answer. With none, it's kept until its caller is known to have finished with
  // it.
  abandon_after: Duration? = none,
}

// A call whose handler has been started. It holds a slot until it's answered or stopped.
pub type Job { pub readonly caller: u32, number: u64, server_boot: u32, slot: Slot }

pub Job is Equal

// What a packet gives you to do: a job to run, and a job that its caller no longer wants. Each is
// reported once. A packet can bring both, if a caller moves on from a call that's still running.
pub data Work { run: Job? = none, cancel: Job? = none }

pub type JobError = not_running | answer_too_large

pub JobError is Shown {
  fn text(self) -> Text {
    match self {
      :not_running => "the job has ended, or is from another run of the server"
      :answer_too_large => "the answer is longer than the server's max_answer"
    }
  }
}

type State = arriving(Progress) | running | canceled | answered

// A time in which nothing has happened to a call. `since` is its first sweep, which spares each
// packet a look at the clock. The next ask is due `wait` after `waiting_since`.
type Silence { since: MonotonicTime, waiting_since: MonotonicTime, wait: Duration = 0s }

fn Silence.is_ask_due(self, now: MonotonicTime) -> Bool { now - @waiting_since >= @wait }

// The wait has no ceiling, or devices that are gone for good would be asked at a steady rate.
fn Silence.back_off(edit self, now: MonotonicTime) {
  @waiting_since = now
  @wait = max(1s, @wait * 2)
}

// The slot's buffer holds the request, and later the answer. `shape` describes whichever it holds.
type Record<Address: Copy + Owned> {
  call: CallId,
  peer: Address,
  shape: Shape,
  state: State,
  silence: Silence? = none,
}

fn Record.hear_from(edit self, peer: Address) {
  @peer = peer
  @silence = none
}

// An Address is whatever your network needs to send a packet back. It's only kept during a call.
// A server can't be copied, since both copies could run the same call.
pub unique type Server<Address: Copy + Owned> {
  pub readonly boot: ServerBoot,
  pub readonly limits: Limits,
  ledger: Ledger,
  store: Store<Record<Address>>,
  outgoing: List<u8> = [],
  // Whether the store has been crowded since the last sweep.
  was_crowded: Bool = false,
  first_sweep: MonotonicTime? = none,
  // The seconds from the first sweep to the latest, which is never more than the true uptime.
  uptime: u32 = 0,
}
  // Every slot has room for the largest request, and for the largest answer.
  claim @store.buffer_size >= @limits.max_request and @store.buffer_size >= @limits.max_answer
  // The store and the ledger agree on which call holds each slot, and on how far it has got.
  claim every caller: u32 {
    if @ledger.latest(caller) is some((number, :arriving(slot) | :started(slot))) {
      @store.get(slot) is some(record) and record.call == CallId { caller, number }
    }
  }
  claim every slot: Slot {
    if @store.get(slot) is some(record) {
      record.shape.size <= @store.buffer_size
        and is_in_step(record.state, slot, @ledger.stage_of(record.call))
    }
  }
  // Once a call can't start, it never can again.
  claim every method {
    @boot == old @boot and every call: CallId { (old self).may_start(call) or not @may_start(call) }
  }

pub fn Server.new(boot: ServerBoot, limits: Limits = Limits {}) -> Server<Address> {
  store = Store<Record<Address>>.new(limits.slots, max(limits.max_request, limits.max_answer))
  Server { boot, limits, ledger: Ledger.new(limits.max_callers), store }
}

pub fn Server.free_slots(self) -> Size { @store.free() }

// Takes in a packet, and returns what it gives you to do.
pub fn Server.receive(edit self, source: Address, bytes: [u8], send: fn(Address, [u8])) -> Work {
  // A job is the call that the packet names, for this run of the server, and it can't start again.
  claim if result.run is some(job) {
    decode(bytes)?.header == Header { call: job.call(), server_boot: @boot }
  }

  claim if result.run is some(job) {
    (old self).may_start(job.call()) and not @may_start(job.call())
  }

  packet = decode(bytes) else return Work {}
  call = packet.header.call
  if not packet.body.is_from_caller() { return Work {} }
  if packet.header.server_boot != @boot {
    encode(packet.header, :other_boot(@boot, @uptime), edit @outgoing)
    send(source, @outgoing)
    return Work {}
  }

  var work = Work {}
  match packet.body {
    :request(piece) => {
      if @ledger.stage(call) is :unseen { work.cancel = @admit(call, piece.shape, source) }
      work.run = @take_piece(call, piece, source, send)
    }
    :probe(have) => @report(call, have, source, send)
    :cancel(have) => {
      work.cancel = @cancel(call)
      @report(call, have, source, send)
    }
    :done => work.cancel = @forget(call)
    else => {}
  }

  work
}

// Returns a running job's request.
pub fn Server.request(self, job: Job) -> [u8] fails JobError {
  if not @is_running(job) { fail :not_running }
  @store.bytes(job.slot, @store.at(job.slot).shape.size)
}

// Whether a running job's caller no longer wants it. You may stop it, or answer it anyway.
pub fn Server.is_canceled(self, job: Job) -> Bool fails JobError {
  if not @is_running(job) { fail :not_running }
  @store.at(job.slot).state is :canceled
}

// Ends a job, and sends its answer. If the answer is too large, the job stays as it was.
pub fn Server.answer(edit self, job: Job, answer: [u8], send: fn(Address, [u8])) fails JobError {
  if not @is_running(job) { fail :not_running }
  if answer.size > @limits.max_answer { fail :answer_too_large }
  if @keep_answer(job, answer) { @send_answer(job.slot, Progress {}, send) }
}

// Ends a job without an answer. Its caller is told that the handler started and then stopped.
pub fn Server.stop(edit self, job: Job, send: fn(Address, [u8])) fails JobError {
  if not @is_running(job) { fail :not_running }
  if @drop_job(job) is some(peer) { @tell(job.call(), :stopped, peer, send) }
}

// Takes back slots from callers that have gone quiet. Call it about once a second.
pub fn Server.sweep(edit self, now: MonotonicTime, send: fn(Address, [u8])) {
  first_sweep = @first_sweep else now
  @first_sweep = first_sweep
  @uptime = u32((now - first_sweep).seconds().clamp(0, 0xffff_ffff))

  needs_room = @was_crowded or @is_crowded()
  @was_crowded = false
  for slot in 0..@limits.slots {
    edit record = @store.get(slot) else continue
    edit silence = record.silence else {
      record.silence = Silence { since: now, waiting_since: now }
      continue
    }

    call = record.call
    quiet_for = now - silence.since
    match record.state {
      :arriving(_) => if quiet_for >= @limits.stall_after { _ = @close(call, :refused(:stalled)) }
      :answered => if @limits.abandon_after is some(limit) and quiet_for >= limit {
        _ = @close(call, :forgotten)
      } else if needs_room and silence.is_ask_due(now) {
        silence.back_off(now)
        @tell(call, :ask, record.peer, send)
      }
      :running | :canceled => {}
    }
  }
}

// A store is crowded when it's over three quarters full, unless it has a slot for every caller.
fn Server.is_crowded(self) -> Bool {
  @limits.max_callers > @limits.slots and @store.free() * 4 < @limits.slots
}

internal fn Job.call(self) -> CallId { CallId { caller: @caller, number: @number } }

fn Server.is_running(self, job: Job) -> Bool {
  record = @store.get(job.slot) else return false
  job.server_boot == @boot and record.call == job.call() and record.state is :running | :canceled
}

// A job that isn't awaited has a caller that has moved on.
fn Server.is_awaited(self, job: Job) -> Bool { @ledger.stage(job.call()) is :started(_) }

// Returns whether the answer is wanted. If it isn't, the job's slot is freed.
fn Server.keep_answer(edit self, job: Job, answer: [u8]) -> Bool {
  proved require @is_running(job) and answer.size <= @limits.max_answer

  if not @is_awaited(job) {
    @store.remove(job.slot)
    return false
  }

  @store.write(job.slot, 0, answer)
  edit record = @store.at(job.slot)
  record.shape.size = u32(answer.size)
  record.state = :answered
  record.silence = none
  true
}

// Frees a job's slot, and returns its caller's address if that's still waiting for it.
fn Server.drop_job(edit self, job: Job) -> Address? {
  proved require @is_running(job)

  is_awaited = @is_awaited(job)
  peer = @store.at(job.slot).peer
  @store.remove(job.slot)
  if not is_awaited { return none }
  @ledger.record(job.call(), :stopped)
  peer
}

fn Server.take_piece(
  edit self,
  call: CallId,
  piece: Piece,
  source: Address,
  send: fn(Address, [u8]),
) -> Job? {
  proved require piece.fits()

  :arriving(slot) = @ledger.stage(call) else {
    // Each repeated piece brings back only the first piece of an answer, and not a whole batch.
    @report(call, Progress { mask: ~u32(1) }, source, send)
    return none
  }

  match @add_piece(slot, piece, source) {
    :unwanted | :kept => none
    :ends_batch => {
      @report(call, Progress {}, source, send)
      none
    }
    :ends_message => Job { caller: call.caller, number: call.number, server_boot: @boot, slot }
  }
}

// Adds a piece to a request that's arriving. The piece that completes it starts the call.
fn Server.add_piece(edit self, slot: Slot, piece: Piece, source: Address) -> Arrival {
  proved require piece.fits() and @store.get(slot) is some(Record { state: :arriving(_), .. })

  edit record = @store.at(slot)
  if piece.shape != record.shape { return :unwanted }
  :arriving(so_far) = record.state else never
  var have = so_far
  arrival = have.add(piece.shape, piece.index)
  if arrival is :unwanted { return :unwanted }

  record.hear_from(source)
  record.state = if arrival is :ends_message { :running } else { :arriving(have) }
  if arrival is :ends_message { @ledger.record(record.call, :started(slot)) }
  @store.write(slot, piece.shape.span(piece.index).0, piece.bytes)
  arrival
}

// Gives a new call its slot, or refuses it. A refusal is recorded too, or a late copy of the
// request could run after its caller was told that it hadn't. Returns a job that this cancels.
fn Server.admit(edit self, call: CallId, shape: Shape, peer: Address) -> Job? {
  proved require @ledger.stage_of(call) is :unseen

  unwanted = if @ledger.slot_of(call.caller) is some(held) {
    release(edit @store, held, @boot)
  } else {
    none
  }

  if shape.size > @limits.max_request {
    @ledger.record(call, :refused(:too_large))
  } else if @store.insert(Record { call, peer, shape, state: :arriving(Progress {}) })
      is some(slot) {
    @ledger.record(call, :arriving(slot))
  } else {
    @ledger.record(call, :refused(:no_room))
  }

  if @is_crowded() { @was_crowded = true }
  unwanted
}

// Ends a call, and releases the slot that its caller holds. Returns a job that this cancels.
fn Server.close(edit self, call: CallId, ending: Stage) -> Job? {
  proved require @ledger.stage_of(call) is :unseen | :arriving(_) | :started(_)
  proved require ending is :forgotten or (ending is :refused(_) and @may_start(call))

  held = @ledger.slot_of(call.caller)
  @ledger.record(call, ending)
  release(edit @store, try held, @boot)
}

// A cancellation may overtake its request, so one for an unseen call is recorded as a refusal.
fn Server.cancel(edit self, call: CallId) -> Job? {
  match @ledger.stage(call) {
    :unseen | :arriving(_) => @close(call, :refused(:canceled))
    :started(slot) => @store.at(slot).cancel(slot, @boot)
    :refused(_) | :stopped | :forgotten => none
  }
}

// Drops all that's held for a call that its caller has finished with.
fn Server.forget(edit self, call: CallId) -> Job? {
  if @ledger.stage(call) is :refused(_) | :stopped | :forgotten { return none }
  @close(call, :forgotten)
}

// Frees a slot whose caller has finished with it. A running job keeps its slot, and is canceled
// instead.
fn release<Address: Copy + Owned>(
  edit store: Store<Record<Address>>,
  slot: Slot,
  boot: ServerBoot,
) -> Job? {
  proved require store.get(slot) is not none

  if store.at(slot).state is :running | :canceled { return store.at(slot).cancel(slot, boot) }
  store.remove(slot)
  none
}

// Returns the record's job, unless it has been canceled or answered already.
fn Record.cancel(edit self, slot: Slot, server_boot: ServerBoot) -> Job? {
  if @state is not :running { return none }
  @state = :canceled
  Job { caller: @call.caller, number: @call.number, server_boot, slot }
}

// Tells a caller how its call stands. `have` is how much it has of the answer.
fn Server.report(edit self, call: CallId, have: Progress, to: Address, send: fn(Address, [u8])) {
  match @ledger.stage(call) {
    :unseen => @tell(call, :received(Progress {}), to, send)
    :refused(refusal) => @tell(call, :refused(refusal), to, send)
    :stopped => @tell(call, :stopped, to, send)
    :forgotten => @tell(call, :forgotten, to, send)
    :arriving(slot) | :started(slot) => {
      @store.at(slot).hear_from(to)
      match @store.at(slot).state {
        :arriving(progress) => @tell(call, :received(progress), to, send)
        :running | :canceled => @tell(call, :working, to, send)
        :answered => @send_answer(slot, have, send)
      }
    }
  }
}

fn Server.send_answer(edit self, slot: Slot, have: Progress, send: fn(Address, [u8])) {
  proved require @store.get(slot) is some(Record { state: :answered, .. })

  record = @store.at(slot)
  header = Header { call: record.call, server_boot: @boot }
  answer = @store.bytes(slot, record.shape.size)
  asks = @is_crowded()
  have.each_missing(record.shape, index => {
    piece = Piece.of(answer, record.shape, index)
    encode(header, if asks { :answer_and_ask(piece) } else { :answer(piece) }, edit @outgoing)
    send(record.peer, @outgoing)
  })
}

fn Server.tell(edit self, call: CallId, body: Body, to: Address, send: fn(Address, [u8])) {
  // A refusal is only sent for a call that can no longer start.
  proved require if body is :refused(_) { not @may_start(call) }

  encode(Header { call, server_boot: @boot }, body, edit @outgoing)
  send(to, @outgoing)
}

// Whether this run of the server could still start a call's handler.
internal spec fn Server.may_start(self, call: CallId) -> Bool { @ledger.may_start(call) }

// Whether the ledger's stage for a call is the one that its record calls for. A canceled job
// outlives its entry if its caller has moved on.
spec fn is_in_step(state: State, slot: Slot, stage: Stage) -> Bool {
  match state {
    :arriving(_) => stage == :arriving(slot)
    :running | :answered => stage == :started(slot)
    :canceled => stage == :started(slot) or stage is :forgotten
  }
}
