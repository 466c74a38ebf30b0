// What one run of a server holds for its calls. Each change keeps the ledger in step with the store
// and the shelf.
//
// The addresses, the sending and the Limits are left to server.stet, which passes in the limits
// where they're needed. Nothing here is generic or takes a closure, so what's proved here holds in
// every program.

import ./job { Job, JobError, ServerBoot }
import ./ledger { Ledger, Stage }
import ./limits { Limits }
import ./packet { CallId }
import ./pieces { Arrival, Piece, Progress, Shape }
import ./places { Contents, Place, Places, Record, Shortage }
import ./shelf { Shelf, Unit, UnitCount }
import ./silence { Silence }
import ./store { Slot, Store }

pub type Calls {
  pub readonly boot: ServerBoot,
  ledger: Ledger,
  places: Places,
  // What a new call, or shelving, has left crowded since the last sweep began.
  was_crowded: Shortage = Shortage {},
  // Every call that has been handed out as a job.
  pub readonly started: ProofOnly<List<CallId>> = proof_only([]),
}
  // The ledger never takes a call that ran for one that didn't.
  claim every call in @started {
    @ledger.spec_stage(call) is :started(_) | :stopped | :forgotten
  }
  // The ledger and the records agree on which call holds each place, and on how far it has got.
  claim every caller: u32 {
    if @ledger.latest(caller) is some((number, stage)) and stage.place() is some(place) {
      @places.get(place) is some(record) and record.call == CallId { caller, number }
    }
  }
  claim every slot: Slot {
    if @places.store.get(slot) is some(record) {
      record.shape.size <= @places.store.buffer_size
        and is_in_step(record.contents, slot, @ledger.spec_stage(record.call))
    }
  }
  claim every unit: Unit {
    if @places.shelf.get(unit) is some(record) {
      record.contents is :answer
        and @ledger.spec_stage(record.call) == :started(:shelf(unit))
        and record.shape.size == @places.shelf.answer(unit).size
    }
  }
  // Once a call can't start, it never can again.
  claim every method {
    @boot == old @boot and every call: CallId { (old self).may_start(call) or not @may_start(call) }
  }
  // The places never change size, and the ledger only does when it's told to.
  claim every method { @places.sizes() == (old @places).sizes() }
  claim every method except [raise_max_callers] { @max_callers() == (old self).max_callers() }
  // Only a piece can start a call.
  claim every method except [add_piece] { @started == old @started }
  claim every method except [add_piece, shelve] {
    every place: Place { (old self).holds_started(place) or not @holds_started(place) }
  }
  // Only the handler ends a job, and only its answer is kept.
  claim every method except [answer, stop] {
    (every job: Job { not (old self).is_running(job) or @is_running(job) })
      and every call: CallId { @kept_answer(call) is none or @keeps_answer(old self, call) }
  }

pub fn Calls.new(boot: ServerBoot, limits: Limits) -> Calls {
  claim result.is_for(limits) and result.started.is_empty() and result.free_slots() == limits.slots
  claim every call: CallId { result.kept_answer(call) is none }

  store = Store<Record>.new(limits.slots, max(limits.max_request, limits.max_answer))
  shelf = Shelf<Record>.new(limits.shelf_units)
  Calls { boot, ledger: Ledger.new(limits.max_callers), places: Places { store, shelf } }
}

pub fn Calls.free_slots(self) -> Size {
  claim if @is_settled() { result == @places.store.slots() }

  prove every slot: Slot {
    if @places.store.get(slot) is some(record) {
      @is_running(record.job(slot, @boot)) or @is_open(record.call)
    }
  }

  @places.store.free()
}

pub fn Calls.free_units(self) -> Size {
  claim if @is_settled() { result == @places.shelf.units() }

  @places.shelf.free()
}

pub fn Calls.room_for_callers(self) -> u32 { @ledger.room_for_callers }

pub fn Calls.raise_max_callers(edit self, max_callers: u32) {
  proved require max_callers >= @max_callers()
  claim @max_callers() == max_callers and @holds_the_same(old self)

  @ledger.grow(max_callers)
}

pub fn Calls.shelf_reach(self) -> UnitCount { @places.shelf.reach }

pub fn Calls.stage(self, call: CallId) -> Stage {
  claim result == @ledger.spec_stage(call)

  @ledger.stage(call)
}

// The slots and the shelf are each crowded when over three quarters full, unless there's a slot for
// every caller.
pub fn Calls.crowding(self, limits: Limits) -> Shortage {
  if limits.max_callers <= limits.slots { return Shortage {} }
  Shortage {
    slots: @places.store.free() * 4 < limits.slots,
    shelf: @places.shelf.free() * 4 < limits.shelf_units,
  }
}

// Gives a new call its slot, or refuses it. A refusal is recorded too, or a late copy of the
// request could run after its caller was told that it hadn't. Returns a job that this cancels.
pub fn Calls.admit(edit self, call: CallId, shape: Shape, limits: Limits) -> Job? {
  proved require @is_for(limits)

  // A new call that fits isn't refused while there's a free slot.
  claim if (old self).stage(call) is :unseen and shape.size <= limits.max_request {
    (old self).free_slots() == 0 or @stage(call) is :arriving(_)
  }

  claim every other: CallId { is_before(other, call) or @keeps(old self, other) }

  if @ledger.stage(call) is not :unseen { return none }

  unwanted = if shape.size > limits.max_request {
    @close(call, :refused(:too_large))
  } else {
    @seek_slot(call, shape)
  }

  if @crowding(limits).slots { @was_crowded.slots = true }
  unwanted
}

// Releases the place that a new call's caller holds, and then gives the call a slot if one is free.
// It's apart from `admit` since that makes both quicker to prove. See "Importers" in AGENTS.md.
fn Calls.seek_slot(edit self, call: CallId, shape: Shape) -> Job? {
  proved require @ledger.spec_stage(call) is :unseen and shape.size <= @places.store.buffer_size
  claim (old self).free_slots() == 0 or @stage(call) is :arriving(_)
  claim every other: CallId { is_before(other, call) or @keeps(old self, other) }

  unwanted = @places.release(@ledger.place_held_by(call.caller), @boot)
  match @places.store.insert(Record { call, shape, contents: :partial_request(Progress {}) }) {
    some(slot) => @ledger.record(call, :arriving(slot))
    none => @ledger.record(call, :refused(:no_room))
  }

  unwanted
}

// Makes a call's refusal final, as it has to be before its caller is told.
pub fn Calls.uphold_refusal(edit self, call: CallId) {
  proved require @stage(call) is :refused(_)
  claim not @may_start(call) and not @started.has(call)
  claim every other: CallId {
    @stage(other) == (old self).stage(other) and @keeps(old self, other)
  }

  @ledger.uphold_refusal(call)
}

// What came of a piece of a request.
pub type Intake = nothing_to_say | ended_batch(Progress) | started(Job) | not_arriving

// Adds a piece to its request. The piece that completes it starts the call.
pub fn Calls.add_piece(edit self, call: CallId, piece: Piece) -> Intake {
  proved require piece.fits()
  claim every place: Place {
    @holds_started(place)
      == ((old self).holds_started(place) or (result is :started(job) and place == :slot(job.slot)))
  }

  claim @started == if result is :started(job) { old @started + [job.call()] } else { old @started }
  claim if result is :started(job) {
    job.call() == call and (old self).may_start(call) and not @may_start(call)
  }

  claim if result is :started(job) { @is_running(job) and @is_awaited(call) }
  claim every other: CallId { @keeps(old self, other) }

  :arriving(slot) = @ledger.stage(call) else return :not_arriving
  edit record = @places.store.at(slot)
  if piece.shape != record.shape { return :nothing_to_say }
  :partial_request(so_far) = record.contents else never
  var have = so_far
  arrival = have.add(piece.shape, piece.index)
  if arrival is :unwanted { return :nothing_to_say }

  record.silence = none
  record.contents = if arrival is :ends_message { :running_job } else { :partial_request(have) }
  job = record.job(slot, @boot)
  @places.store.write(slot, piece.shape.span(piece.index).0, piece.bytes)
  if arrival is :kept { return :nothing_to_say }
  if arrival is :ends_batch { return :ended_batch(have) }

  @ledger.record(call, :started(:slot(slot)))
  @started = proof_only(@started + [call])
  :started(job)
}

// Notes a packet from a place's caller, and returns what the place holds.
pub fn Calls.hear_about(edit self, place: Place) -> Contents {
  proved require @contents_of(place) is not none
  claim every call: CallId { @keeps(old self, call) }

  edit record = @places.get(place) else never
  record.silence = none
  record.contents
}

// A cancellation may overtake its request, so one for an unseen call is recorded as a refusal.
pub fn Calls.cancel(edit self, call: CallId) -> Job? {
  claim every other: CallId { is_before(other, call) or @keeps(old self, other) }

  match @ledger.stage(call) {
    :unseen | :arriving(_) => @close(call, :refused(:canceled))
    :started(:slot(slot)) => @places.store.at(slot).cancel(slot, @boot)
    :started(:shelf(_)) | :refused(_) | :stopped | :forgotten => none
  }
}

// Drops all that's held for a call that its caller has finished with.
pub fn Calls.forget(edit self, call: CallId) -> Job? {
  claim every other: CallId {
    other == call or is_before(other, call) or @keeps(old self, other)
  }

  match @ledger.stage(call) {
    :unseen | :arriving(_) | :started(_) => return @close(call, :forgotten)
    // This may have overtaken its request, which mustn't run once there's room for its caller.
    :refused(_) => @ledger.uphold_refusal(call)
    :stopped | :forgotten => {}
  }

  none
}

pub fn Calls.request(self, job: Job) -> [u8] fails JobError {
  if not @is_running(job) { fail :not_running }
  @places.store.bytes(job.slot, @places.store.at(job.slot).shape.size)
}

pub fn Calls.is_canceled(self, job: Job) -> Bool fails JobError {
  if not @is_running(job) { fail :not_running }
  @places.store.at(job.slot).contents is :canceled_job
}

// Ends a job, and returns whether its caller still awaits it. If so, the answer is kept.
pub fn Calls.answer(edit self, job: Job, answer: [u8], limits: Limits) -> Bool fails JobError {
  proved require @is_for(limits)
  claim succeeds == ((old self).is_running(job) and answer.size <= limits.max_answer)
  claim if succeeds {
    result == (old self).is_awaited(job.call())
  } else {
    identical(self, old self)
  }

  claim if succeeds and result { @kept_answer(job.call()) == answer }
  claim if succeeds and not result { @kept_answer(job.call()) is none }
  claim every call: CallId { @keeps(old self, call) }
  claim every call: CallId { call == job.call() or @keeps_answer(old self, call) }
  claim every other: Job {
    other == job or @is_running(other) == (old self).is_running(other)
  }

  if not @is_running(job) { fail :not_running }
  if answer.size > limits.max_answer { fail :answer_too_large }
  if not @is_awaited(job.call()) {
    @places.store.remove(job.slot)
    return false
  }

  @places.store.write(job.slot, 0, answer)
  edit record = @places.store.at(job.slot)
  record.shape.size = u32(answer.size)
  record.contents = :answer
  record.silence = none
  true
}

// Ends a job without an answer, and returns whether its caller still awaits it.
pub fn Calls.stop(edit self, job: Job) -> Bool fails JobError {
  claim every call: CallId { call == job.call() or @keeps(old self, call) }
  claim every call: CallId { @keeps_answer(old self, call) }
  claim every other: Job {
    other == job or @is_running(other) == (old self).is_running(other)
  }

  if not @is_running(job) { fail :not_running }
  is_awaited = @is_awaited(job.call())
  @places.store.remove(job.slot)
  if is_awaited { @ledger.record(job.call(), :stopped) }
  is_awaited
}

// Moves a slot's answer to the shelf, if it has one that's short enough and fits. Returns the
// answer's first unit.
pub fn Calls.shelve(edit self, slot: Slot, limits: Limits) -> Unit? {
  // Only the number of free units matters, and not where they lie.
  claim if (old @places.store).get(slot) is some(kept) and kept.contents is :answer {
    units = max(1, (kept.shape.size + 31) / 32)
    if kept.shape.size <= limits.max_shelved and units <= (old self).free_units() {
      @free_units() == (old self).free_units() - units
        and @free_slots() == (old self).free_slots() + 1
    } else {
      result is none
    }
  }

  claim match result {
    none => identical(self, old self)
    some(unit) => (old self).holds_started(:slot(slot))
      and @contents_of(:shelf(unit)) is some(:answer)
      and every call: CallId {
        if (old self).stage(call) == :started(:slot(slot)) {
          @stage(call) == :started(:shelf(unit))
        }
      }
  }

  claim every place: Place {
    (old self).holds_started(place)
      or not @holds_started(place)
      or (place is :shelf(unit) and result == unit)
  }

  claim every call: CallId { @keeps(old self, call) }

  record = try @places.store.get(slot)
  size = record.shape.size
  if record.contents is not :answer or size > limits.max_shelved { return none }
  if not @places.shelf.has_room_for(size) { return none }

  unit = @places.shelf.insert(record, @places.store.bytes(slot, size))
  @ledger.record(record.call, :started(:shelf(unit)))
  @places.store.remove(slot)
  if @crowding(limits).shelf { @was_crowded.shelf = true }
  unit
}

// How many pieces a kept answer is cut into.
pub fn Calls.pieces_in(self, place: Place) -> u32 {
  proved require @contents_of(place) is some(:answer)

  (@places.get(place) else never).shape.count()
}

// Puts a shelved answer together in `out`.
pub fn Calls.gather(self, unit: Unit, edit out: List<u8>) {
  proved require @contents_of(:shelf(unit)) is not none
  claim out == @shelved(unit)

  @places.shelf.gather(unit, edit out)
}

// Returns a kept answer, and how it's cut into pieces. A shelved one has to be gathered first.
pub fn Calls.answer_in(self, place: Place, gathered: [u8]) -> ([u8], Shape) {
  proved require @contents_of(place) is some(:answer)
  proved require if place is :shelf(unit) { gathered == @shelved(unit) }
  claim result.0.size == result.1.size
  claim every call: CallId {
    if @stage(call) == :started(place) { @kept_answer(call) == result.0 }
  }

  shape = (@places.get(place) else never).shape
  match place {
    :slot(slot) => (@places.store.bytes(slot, shape.size), shape)
    // That's all of it, but slicing shows its size without a claim. See "Importers" in AGENTS.md.
    :shelf(_) => (gathered[..shape.size], shape)
  }
}

// Returns where room is short: what's crowded, or has been since the last sweep began.
pub fn Calls.begin_sweep(edit self, limits: Limits) -> Shortage {
  earlier = replace(edit @was_crowded, Shortage {})
  present = @crowding(limits)
  Shortage { slots: earlier.slots or present.slots, shelf: earlier.shelf or present.shelf }
}

// Takes a place back if its caller has been quiet for too long. Otherwise it returns the place's
// call if it's time to ask for an acknowledgment.
pub fn Calls.sweep(
  edit self,
  place: Place,
  now: MonotonicTime,
  shortage: Shortage,
  limits: Limits,
) -> CallId? {
  claim every call: CallId {
    @keeps(old self, call) or (old self).overdue_place(call, now, limits) == place
  }

  // No answer in another place becomes overdue.
  claim every call: CallId {
    if @overdue_place(call, now, limits) is some(other) and other != place {
      (old self).overdue_place(call, now, limits) == other
    }
  }

  edit record = try @places.get(place)
  edit silence = record.silence else {
    record.silence = Silence(now)
    return none
  }

  call = record.call
  quiet_for = now - silence.since
  match record.contents {
    :partial_request(_) => if quiet_for >= limits.stall_after {
      _ = @close(call, :refused(:stalled))
    }
    :answer => if limits.abandon_after is some(limit) and quiet_for >= limit {
      prove (old self).overdue_place(call, now, limits) == place
      _ = @close(call, :forgotten)
    } else if shortage.affects(place) and silence.is_ask_due(now) {
      silence.back_off(now)
      return call
    }
    :running_job | :canceled_job => {}
  }

  // These spare a long search, here and in each importer's release.
  prove every other: CallId { other == call or @keeps(old self, other) }
  prove every other: Place {
    other == place or @places.get(other) == (old @places).get(other)
  }

  none
}

pub fn Calls.is_running(self, job: Job) -> Bool {
  record = @places.store.get(job.slot) else return false
  job.server_boot == @boot
    and record.call == job.call()
    and record.contents is :running_job | :canceled_job
}

// Whether a call has started, and its caller still wants the answer.
pub fn Calls.is_awaited(self, call: CallId) -> Bool { @ledger.stage(call) is :started(_) }

// Ends a call, and releases the place that its caller holds. Returns a job that this cancels.
fn Calls.close(edit self, call: CallId, ending: Stage) -> Job? {
  proved require @ledger.spec_stage(call) is :unseen | :arriving(_) | :started(_)
  proved require ending.fits_an_entry()
  proved require ending is :forgotten or (ending is :refused(_) and @may_start(call))
  claim every other: CallId {
    other == call or is_before(other, call) or @keeps(old self, other)
  }

  unwanted = @places.release(@ledger.place_held_by(call.caller), @boot)
  @ledger.record(call, ending)
  unwanted
}

// Whether it has the room that these limits promise. Every slot fits the largest request, and the
// largest answer.
pub spec fn Calls.is_for(self, limits: Limits) -> Bool {
  @places.sizes() == (limits.slots, limits.shelf_units, max(limits.max_request, limits.max_answer))
    and @max_callers() == limits.max_callers
}

// The callers that are remembered, and the room for more.
pub spec fn Calls.max_callers(self) -> Int { @ledger.callers() + @ledger.room_for_callers }

// Whether this run of the server could still start a call's handler.
pub spec fn Calls.may_start(self, call: CallId) -> Bool { @ledger.may_start(call) }

// Whether each call that a caller makes with a boot number higher than this is taken as a new one.
pub spec fn Calls.welcomes(self, caller: u32, boot: u32) -> Bool {
  every call: CallId {
    if call.caller == caller and call.boot() > boot { @ledger.spec_stage(call) is :unseen }
  }
}

// Whether a call has been given room, and hasn't been released, refused or stopped since.
pub spec fn Calls.is_open(self, call: CallId) -> Bool {
  @ledger.spec_stage(call) is :arriving(_) | :started(_)
}

// Whether every job has ended, and no call is open.
pub spec fn Calls.is_settled(self) -> Bool {
  opaque

  (every job: Job { not @is_running(job) }) and every call: CallId { not @is_open(call) }
}

// The answer that a call's caller would be sent if it asked.
pub spec fn Calls.kept_answer(self, call: CallId) -> [u8]? {
  opaque

  :started(place) = @ledger.spec_stage(call) else return none
  record = try @places.get(place)
  if record.contents is not :answer { return none }
  match place {
    :slot(slot) => if record.shape.size > @places.store.buffer_size {
      none
    } else {
      @places.store.buffer(slot)[..record.shape.size]
    }
    :shelf(unit) => @places.shelf.answer(unit)
  }
}

pub spec fn Calls.shelved(self, unit: Unit) -> [u8] { @places.shelf.answer(unit) }

// Whether a call that was awaited still is, and any answer that it had is still there.
pub spec fn Calls.keeps(self, before: Calls, call: CallId) -> Bool {
  (before.ledger.spec_stage(call) is not :started(_) or @ledger.spec_stage(call) is :started(_))
    and (before.kept_answer(call) is none or @keeps_answer(before, call))
}

pub spec fn Calls.keeps_answer(self, before: Calls, call: CallId) -> Bool {
  @kept_answer(call) == before.kept_answer(call)
}

// How many callers are remembered.
pub spec fn Calls.callers(self) -> Int { @ledger.callers() }

// Whether the same callers are remembered with the same calls, and every slot and unit is as it
// was, down to its bytes and its waits.
pub spec fn Calls.holds_the_same(self, before: Calls) -> Bool {
  identical(@places, before.places)
    and @was_crowded == before.was_crowded
    and @callers() == before.callers()
    and every caller: u32 { @ledger.latest(caller) == before.ledger.latest(caller) }
}

// Whether two calls have the same caller, which made them in this order.
pub spec fn is_before(first: CallId, second: CallId) -> Bool {
  first.caller == second.caller and first.number < second.number
}

// It's none for a place that's free.
pub spec fn Calls.contents_of(self, place: Place) -> Contents? { @places.get(place)?.contents }

// Where a call's answer is kept, if there's a time after which answers are abandoned, and its
// caller has been silent for it.
pub spec fn Calls.overdue_place(self, call: CallId, now: MonotonicTime, limits: Limits) -> Place? {
  opaque

  :started(place) = @ledger.spec_stage(call) else return none
  record = try @places.get(place)
  is_overdue = now - (try record.silence).since >= try limits.abandon_after
  if record.contents is :answer and is_overdue { place } else { none }
}

// Whether a place holds a running job, or its answer.
pub spec fn Calls.holds_started(self, place: Place) -> Bool {
  @contents_of(place) is some(:running_job | :canceled_job | :answer)
}

// Whether the ledger's stage for a call is the one that its record calls for. A canceled job
// outlives its entry if its caller has moved on.
spec fn is_in_step(contents: Contents, slot: Slot, stage: Stage) -> Bool {
  match contents {
    :partial_request(_) => stage == :arriving(slot)
    :running_job | :answer => stage == :started(:slot(slot))
    :canceled_job => stage == :started(:slot(slot)) or stage is :forgotten
  }
}
