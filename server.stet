// The side that answers calls. It never resends by itself: a caller asks for whatever it lacks.

import ./ledger { Ledger, Stage }
import ./packet { Body, CallId, Header, Refusal, decode, encode }
import ./pieces { Piece, Progress, Shape }
import ./store { Slot, SlotCount, Store }

// Tells one run of a server from all its others. No two runs may have the same one.
pub type ServerBoot = u32 where it >= 1

pub data Limits {
  // How many calls the store can hold. Each slot has room for the largest request or answer.
  slots: SlotCount = 256,
  max_request: u32 = 4096,
  max_answer: u32 = 4096,
  // How many different callers one run of the server can remember.
  max_callers: u32 = 4096,
  // How long an incomplete request keeps its slot once its caller has gone quiet.
  stall_after: Duration = 1m,
  // The same for an answer. With none, it's kept until its caller is known to have finished with
  // it.
  abandon_after: Duration? = none,
}

// A call whose handler has been started. It holds a slot until it's answered or stopped.
pub type Job { pub readonly caller: u32, number: u64, server_boot: u32, slot: Slot }

pub Job is Equal

// What a packet gives you to do: a job to run, and a job that its caller no longer wants. Each is
// reported once. A packet can bring both, if a caller moves on from a call that's still running.
pub data Work { run: Job? = none, cancel: Job? = none }

pub type JobError = not_running | answer_too_large

pub JobError is Shown {
  fn text(self) -> Text {
    match self {
      :not_running => "the job has ended, or is from another run of the server"
      :answer_too_large => "the answer is longer than the server's max_answer"
    }
  }
}

type State = arriving(Progress) | running | canceled | answered

// A time in which nothing has happened to a call. `since` is its first sweep, which spares each
// packet a look at the clock. The next ask is due `wait` after `waiting_since`.
type Silence { since: MonotonicTime, waiting_since: MonotonicTime, wait: Duration = 0s }

fn Silence.is_ask_due(self, now: MonotonicTime) -> Bool { now - @waiting_since >= @wait }

// The wait has no ceiling, or devices that are gone for good would be asked at a steady rate.
fn Silence.back_off(edit self, now: MonotonicTime) {
  @waiting_since = now
  @wait = max(1s, @wait * 2)
}

// The slot's buffer holds the request, and later the answer. `shape` describes whichever it holds.
type Record<Address: Copy + Owned> {
  call: CallId,
  peer: Address,
  shape: Shape,
  state: State,
  silence: Silence? = none,
}

fn Record.hear_from(edit self, peer: Address) {
  @peer = peer
  @silence = none
}

// An Address is whatever your network needs to send a packet back. It's only kept during a call.
// A server can't be copied, since both copies could run the same call.
pub unique type Server<Address: Copy + Owned> {
  pub readonly boot: ServerBoot,
  pub readonly limits: Limits,
  ledger: Ledger,
  store: Store<Record<Address>>,
  outgoing: List<u8> = [],
  // Whether the store has been crowded since the last sweep.
  was_crowded: Bool = false,
  first_sweep: MonotonicTime? = none,
  // The seconds from the first sweep to the latest, which is never more than the true uptime.
  uptime: u32 = 0,
}
  // Once a call can't start, it never can again.
  claim every pub method {
    @boot == old @boot and every call: CallId { (old self).may_start(call) or not @may_start(call) }
  }

pub fn Server.new(boot: ServerBoot, limits: Limits = Limits {}) -> Server<Address> {
  store = Store<Record<Address>>.new(limits.slots, max(limits.max_request, limits.max_answer))
  Server { boot, limits, ledger: Ledger.new(limits.max_callers), store }
}

pub fn Server.free_slots(self) -> Size { @store.free() }

// Takes in a packet, and returns what it gives you to do.
pub fn Server.receive(edit self, source: Address, bytes: [u8], send: fn(Address, [u8])) -> Work {
  // A job is the call that the packet names, for this run of the server, and it can't start again.
  claim if result.run is some(job) {
    decode(bytes)?.header == Header { call: job.call(), server_boot: @boot }
  }

  claim if result.run is some(job) {
    (old self).may_start(job.call()) and not @may_start(job.call())
  }

  packet = decode(bytes) else return Work {}
  call = packet.header.call
  if not packet.body.is_from_caller() { return Work {} }
  if packet.header.server_boot != @boot {
    encode(packet.header, :other_boot(@boot, @uptime), edit @outgoing)
    send(source, @outgoing)
    return Work {}
  }

  var work = Work {}
  match packet.body {
    :request(piece) => {
      if @ledger.stage(call) is :unseen {
        work.cancel = @release(call.caller)
        @admit(call, piece.shape, source)
      }

      work.run = @take_piece(call, piece, source, send)
    }
    :probe(have) => @report(call, have, source, send)
    :cancel(have) => {
      work.cancel = @cancel(call)
      @report(call, have, source, send)
    }
    :done => work.cancel = @forget(call)
    else => {}
  }

  work
}

// Returns a running job's request.
pub fn Server.request(self, job: Job) -> [u8] fails JobError {
  if not @is_running(job) { fail :not_running }
  @store.bytes(job.slot, @store.at(job.slot).shape.size)
}

// Whether a running job's caller no longer wants it. You may stop it, or answer it anyway.
pub fn Server.is_canceled(self, job: Job) -> Bool fails JobError {
  if not @is_running(job) { fail :not_running }
  @store.at(job.slot).state is :canceled
}

// Ends a job, and sends its answer. If the answer is too large, the job stays as it was.
pub fn Server.answer(edit self, job: Job, answer: [u8], send: fn(Address, [u8])) fails JobError {
  if not @is_running(job) { fail :not_running }
  if answer.size > @limits.max_answer { fail :answer_too_large }
  if not @is_awaited(job) {
    @store.remove(job.slot)
    return
  }

  @store.write(job.slot, 0, answer)
  edit record = @store.at(job.slot)
  record.shape.size = u32(answer.size)
  record.state = :answered
  record.silence = none
  @send_answer(job.slot, Progress {}, send)
}

// Ends a job without an answer. Its caller is told that the handler started and then stopped.
pub fn Server.stop(edit self, job: Job, send: fn(Address, [u8])) fails JobError {
  if not @is_running(job) { fail :not_running }
  peer = @store.at(job.slot).peer
  @store.remove(job.slot)
  if @is_awaited(job) {
    @ledger.record(job.call(), :stopped)
    @tell(job.call(), :stopped, peer, send)
  }
}

// Takes back slots from callers that have gone quiet. Call it about once a second.
pub fn Server.sweep(edit self, now: MonotonicTime, send: fn(Address, [u8])) {
  first_sweep = @first_sweep else now
  @first_sweep = first_sweep
  @uptime = u32((now - first_sweep).seconds().clamp(0, 0xffff_ffff))

  needs_room = @was_crowded or @is_crowded()
  @was_crowded = false
  for slot in 0..@limits.slots {
    edit record = @store.get(slot) else continue
    edit silence = record.silence else {
      record.silence = Silence { since: now, waiting_since: now }
      continue
    }

    call = record.call
    quiet_for = now - silence.since
    match record.state {
      :arriving(_) => if quiet_for >= @limits.stall_after { @evict(call, :refused(:stalled)) }
      :answered => if @limits.abandon_after is some(limit) and quiet_for >= limit {
        @evict(call, :forgotten)
      } else if needs_room and silence.is_ask_due(now) {
        silence.back_off(now)
        @tell(call, :ask, record.peer, send)
      }
      :running | :canceled => {}
    }
  }
}

// Ends a call that holds a slot, and frees the slot.
fn Server.evict(edit self, call: CallId, ending: Stage) {
  proved require ending is :refused(_) | :forgotten

  match @ledger.stage(call) {
    :arriving(slot) | :started(slot) => @store.remove(slot)
    else => panic("the store agrees with the ledger")
  }

  @ledger.record(call, ending)
}

// A store is crowded when it's over three quarters full, unless it has a slot for every caller.
fn Server.is_crowded(self) -> Bool {
  @limits.max_callers > @limits.slots and @store.free() * 4 < @limits.slots
}

internal fn Job.call(self) -> CallId { CallId { caller: @caller, number: @number } }

fn Server.is_running(self, job: Job) -> Bool {
  record = @store.get(job.slot) else return false
  job.server_boot == @boot and record.call == job.call() and record.state is :running | :canceled
}

// A job that isn't awaited has a caller that has moved on.
fn Server.is_awaited(self, job: Job) -> Bool { @ledger.stage(job.call()) is :started(_) }

fn Server.job_in(self, slot: Slot) -> Job {
  call = @store.at(slot).call
  Job { caller: call.caller, number: call.number, server_boot: @boot, slot }
}

fn Server.take_piece(
  edit self,
  call: CallId,
  piece: Piece,
  source: Address,
  send: fn(Address, [u8]),
) -> Job? {
  :arriving(slot) = @ledger.stage(call) else {
    // Each repeated piece brings back only the first piece of an answer, and not a whole batch.
    @report(call, Progress { mask: ~u32(1) }, source, send)
    return none
  }

  edit record = @store.at(slot)
  if piece.shape != record.shape { return none }
  :arriving(so_far) = record.state else panic("the store agrees with the ledger")
  var have = so_far
  arrival = have.add(piece.shape, piece.index)
  if arrival is :unwanted { return none }

  record.hear_from(source)
  record.state = if arrival is :ends_message { :running } else { :arriving(have) }
  @store.write(slot, piece.shape.span(piece.index).0, piece.bytes)
  if arrival is :ends_batch { @tell(call, :received(have), source, send) }
  if arrival is not :ends_message { return none }

  @ledger.record(call, :started(slot))
  Job { caller: call.caller, number: call.number, server_boot: @boot, slot }
}

// Gives a new call its slot, or refuses it. A refusal is recorded too, or a late copy of the
// request could run after its caller was told that it hadn't.
fn Server.admit(edit self, call: CallId, shape: Shape, peer: Address) {
  proved require @ledger.stage_of(call) is :unseen

  if shape.size > @limits.max_request {
    @ledger.record(call, :refused(:too_large))
  } else if @store.insert(Record { call, peer, shape, state: :arriving(Progress {}) })
      is some(slot) {
    @ledger.record(call, :arriving(slot))
  } else {
    @ledger.record(call, :refused(:no_room))
  }

  if @is_crowded() { @was_crowded = true }
}

// Frees the slot of a caller's latest call, which it has finished with. A running job keeps its
// slot, and is canceled instead.
fn Server.release(edit self, caller: u32) -> Job? {
  slot = try @ledger.slot_of(caller)
  if @store.at(slot).state is :running | :canceled { return @cancel_job(slot) }
  @store.remove(slot)
  none
}

// A cancellation may overtake its request, so one for an unseen call is recorded as a refusal.
fn Server.cancel(edit self, call: CallId) -> Job? {
  match @ledger.stage(call) {
    :unseen | :arriving(_) => {
      earlier = @release(call.caller)
      @ledger.record(call, :refused(:canceled))
      earlier
    }
    :started(slot) => @cancel_job(slot)
    :refused(_) | :stopped | :forgotten => none
  }
}

// Drops all that's held for a call that its caller has finished with.
fn Server.forget(edit self, call: CallId) -> Job? {
  if @ledger.stage(call) is :refused(_) | :stopped | :forgotten { return none }
  unwanted = @release(call.caller)
  @ledger.record(call, :forgotten)
  unwanted
}

// Returns the slot's job, unless it has been canceled or answered already.
fn Server.cancel_job(edit self, slot: Slot) -> Job? {
  if @store.at(slot).state is not :running { return none }
  @store.at(slot).state = :canceled
  @job_in(slot)
}

// Tells a caller how its call stands. `have` is how much it has of the answer.
fn Server.report(edit self, call: CallId, have: Progress, to: Address, send: fn(Address, [u8])) {
  match @ledger.stage(call) {
    :unseen => @tell(call, :received(Progress {}), to, send)
    :refused(refusal) => @tell(call, :refused(refusal), to, send)
    :stopped => @tell(call, :stopped, to, send)
    :forgotten => @tell(call, :forgotten, to, send)
    :arriving(slot) | :started(slot) => {
      @store.at(slot).hear_from(to)
      match @store.at(slot).state {
        :arriving(progress) => @tell(call, :received(progress), to, send)
        :running | :canceled => @tell(call, :working, to, send)
        :answered => @send_answer(slot, have, send)
      }
    }
  }
}

fn Server.send_answer(edit self, slot: Slot, have: Progress, send: fn(Address, [u8])) {
  record = @store.at(slot)
  header = Header { call: record.call, server_boot: @boot }
  answer = @store.bytes(slot, record.shape.size)
  asks = @is_crowded()
  have.each_missing(record.shape, index => {
    piece = Piece.of(answer, record.shape, index)
    encode(header, if asks { :answer_and_ask(piece) } else { :answer(piece) }, edit @outgoing)
    send(record.peer, @outgoing)
  })
}

fn Server.tell(edit self, call: CallId, body: Body, to: Address, send: fn(Address, [u8])) {
  // A refusal is only sent for a call that can no longer start.
  proved require if body is :refused(_) { not @may_start(call) }

  encode(Header { call, server_boot: @boot }, body, edit @outgoing)
  send(to, @outgoing)
}

// Whether this run of the server could still start a call's handler.
internal spec fn Server.may_start(self, call: CallId) -> Bool { @ledger.may_start(call) }
