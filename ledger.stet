// What a server remembers of its callers: the number of each one's latest call, and how far that
// call got. This is what keeps a call from running twice, so an entry is never removed.
//
// It's a hash table with linear probing, which takes 20 bytes a caller where a Map takes 40.

import ./packet { CallId }
import ./places { Place }
import ./refusal { Refusal, code_of, is_recorded, refusal_of }
import ./store { Slot }
import ./turned_away { TurnedAway }

// How far a call has got.
pub type Stage = unseen | arriving(Slot) | started(Place) | refused(Refusal) | stopped | forgotten

pub fn Stage.place(self) -> Place? {
  match self {
    :arriving(slot) => :slot(slot)
    :started(place) => place
    :unseen | :refused(_) | :stopped | :forgotten => none
  }
}

pub fn Stage.fits_an_entry(self) -> Bool {
  if self is :refused(refusal) { is_recorded(refusal) } else { self is not :unseen }
}

// A Stage in four bytes: a tag in the low three bits, and a slot, a unit or a code above them.
type PackedStage = u32
  where (it % tags != unseen_tag or it == 0)
    and (it % tags != refused_tag or recorded_refusal(it / tags) is not none)

const tags = 8
const unseen_tag = 0
const arriving_tag = 1
const in_slot_tag = 2
const on_shelf_tag = 3
const refused_tag = 4
const stopped_tag = 5
const forgotten_tag = 6

fn pack(stage: Stage) -> PackedStage {
  proved require stage.fits_an_entry()
  claim unpack(result) == stage

  match stage {
    :unseen => never
    :arriving(slot) => slot * tags + arriving_tag
    :started(:slot(slot)) => slot * tags + in_slot_tag
    :started(:shelf(unit)) => unit * tags + on_shelf_tag
    :refused(refusal) => u32(code_of(refusal)) * tags + refused_tag
    :stopped => stopped_tag
    :forgotten => forgotten_tag
  }
}

fn unpack(packed: PackedStage) -> Stage {
  match packed % tags {
    ledger.unseen_tag => :unseen
    ledger.arriving_tag => :arriving(packed / tags)
    ledger.in_slot_tag => :started(:slot(packed / tags))
    ledger.on_shelf_tag => :started(:shelf(packed / tags))
    ledger.refused_tag => :refused(recorded_refusal(packed / tags) else never)
    ledger.stopped_tag => :stopped
    else => :forgotten
  }
}

fn recorded_refusal(code: u32) -> Refusal? {
  refusal = try refusal_of(try u8.of(code), none)
  if is_recorded(refusal) { refusal } else { none }
}

type Entry { number: u64 = 0, caller: u32 = 0, stage: PackedStage = 0 }

fn Entry.is_vacant(self) -> Bool { @stage == 0 }

fn Entry.ends_search(self, caller: u32) -> Bool { @is_vacant() or @caller == caller }

pub type Ledger {
  entries: List<Entry>,
  pub readonly room_for_callers: u32,
  turned_away: TurnedAway,
}
  // Some entry is always vacant, so every search ends.
  claim @entries.size > 0 and @entries.count(entry => entry.is_vacant()) > @room_for_callers
  // The search for a caller that has an entry never stops short of it.
  claim every at, entry in @entries { entry.is_vacant() or is_reached(@entries, entry.caller, at) }

// A fifth of the entries stay vacant, to keep searches short.
pub fn Ledger.new(max_callers: u32) -> Ledger {
  claim every call: CallId {
    result.spec_stage(call) is :unseen | :refused(:too_many_callers)
  }

  claim result.room_for_callers == max_callers
    and every caller: u32 { result.latest(caller) is none }
  claim result.callers() == 0 and every call: CallId { result.may_start(call) }

  entries = List.filled(Int(max_callers) * 5 / 4 + 1, Entry {})
  Ledger { entries, room_for_callers: max_callers, turned_away: TurnedAway.new() }
}

// Makes room for more callers. It rebuilds the table, so both are in memory until it returns.
pub fn Ledger.grow(edit self, max_callers: u32) {
  proved require max_callers >= @callers()

  claim @callers() == (old self).callers() and @callers() + @room_for_callers == max_callers
  claim every caller: u32 { @latest(caller) == (old self).latest(caller) }
  claim every call: CallId { @may_start(call) == (old self).may_start(call) }

  var larger = Ledger.new(max_callers)
  for at, entry in @entries {
    invariant larger.callers() == @entries[..at].count(done => not done.is_vacant())
    invariant larger.callers() + larger.room_for_callers == max_callers

    // The new table has just the callers whose entries came before this one.
    invariant every caller: u32 {
      is_moved = place_of(@entries, caller) is some(place) and place < at
      larger.latest(caller) == if is_moved { @latest(caller) } else { none }
    }

    if entry.is_vacant() { continue }
    larger.record(CallId { caller: entry.caller, number: entry.number }, unpack(entry.stage))
  }

  @entries = take larger.entries
  @room_for_callers = larger.room_for_callers
}

pub fn Ledger.stage(self, call: CallId) -> Stage {
  claim result == @spec_stage(call)

  entry = @entries[@position(call.caller)]

  // A caller only gets an entry for a later call than any that it had turned away, so those are
  // forgotten from then on.
  if entry.is_vacant() {
    if @room_for_callers == 0 { return :refused(:too_many_callers) }
    if not @turned_away.may_have(call) { return :unseen }
    return :refused(:boot_too_low(@turned_away.highest_boot(call.caller)))
  }

  if call.number == entry.number { return unpack(entry.stage) }
  if call.number > entry.number { :unseen } else { :forgotten }
}

// Returns where a caller's latest call is kept.
pub fn Ledger.place_held_by(self, caller: u32) -> Place? {
  claim result == match @latest(caller) {
    some((_, stage)) => stage.place()
    none => none
  }

  unpack(@entries[@position(caller)].stage).place()
}

// Moves on a call that hasn't ended. The caller's earlier calls are forgotten.
pub fn Ledger.record(edit self, call: CallId, stage: Stage) {
  proved require stage.fits_an_entry() and @spec_stage(call) is :unseen | :arriving(_) | :started(_)

  claim @spec_stage(call) == stage
  claim every other: CallId {
    if other != call and not (old self).may_start(other) { not @may_start(other) }
  }

  claim @latest(call.caller) == (call.number, stage)
  claim every other: u32 {
    other == call.caller or @latest(other) == (old self).latest(other)
  }

  claim @room_for_callers
    == old @room_for_callers - if (old self).latest(call.caller) is none { 1 } else { 0 }
  claim @callers() + @room_for_callers == (old self).callers() + old @room_for_callers

  at = @position(call.caller)
  if @entries[at].is_vacant() { @room_for_callers -= 1 }
  @entries[at] = Entry { number: call.number, caller: call.caller, stage: pack(stage) }
}

// Makes a call's refusal final. One for lack of an entry would otherwise end with that lack.
pub fn Ledger.uphold_refusal(edit self, call: CallId) {
  proved require @spec_stage(call) is :refused(_)

  claim not @may_start(call)
  claim every other: CallId { (old self).may_start(other) or not @may_start(other) }
  claim every other: CallId { @spec_stage(other) == (old self).spec_stage(other) }
  claim every caller: u32 { @latest(caller) == (old self).latest(caller) }

  if @room_for_callers == 0 and @entries[@position(call.caller)].is_vacant() {
    @turned_away.add(call)
  }
}

// Returns where a caller's entry is, or the vacant one where it would go.
fn Ledger.position(self, caller: u32) -> Size {
  claim result < @entries.size and is_reached(@entries, caller, result)
  claim place_of(@entries, caller) == if @entries[result].is_vacant() { none } else { some(result) }

  start = home(caller, @entries.size)
  for at in start..@entries.size {
    if @entries[at].ends_search(caller) { return at }
  }

  for at in 0..start {
    if @entries[at].ends_search(caller) { return at }
  }

  never
}

// Fibonacci hashing, which spreads consecutive ids evenly.
fn home(caller: u32, size: Size) -> Size {
  claim size == 0 or result < size

  Size((u64(caller) *% 0x9e37_79b9_7f4a_7c15).mul_high(u64(size)))
}

// How many callers it remembers.
pub spec fn Ledger.callers(self) -> Int { @entries.count(entry => not entry.is_vacant()) }

// Whether a call's handler could still be started, now or once there's room for its caller.
pub spec fn Ledger.may_start(self, call: CallId) -> Bool {
  if @latest(call.caller) is none { return not @turned_away.may_have(call) }
  @spec_stage(call) is :unseen | :arriving(_)
}

// What `stage` has to return. It's worked out apart from that, so that it can check it.
pub spec fn Ledger.spec_stage(self, call: CallId) -> Stage {
  match @latest(call.caller) {
    none if @room_for_callers == 0 => :refused(:too_many_callers)
    none if @turned_away.may_have(call) =>
      :refused(:boot_too_low(@turned_away.highest_boot(call.caller)))
    none => :unseen
    some((number, _)) if call.number > number => :unseen
    some((number, _)) if call.number < number => :forgotten
    some((_, stage)) => stage
  }
}

// The number and stage of a caller's latest call, as found by reading the whole table.
pub spec fn Ledger.latest(self, caller: u32) -> (u64, Stage)? {
  opaque

  at = try place_of(@entries, caller)
  (@entries[at].number, unpack(@entries[at].stage))
}

spec fn place_of(entries: [Entry], caller: u32) -> Int? {
  entries.find_where(entry => not entry.is_vacant() and entry.caller == caller)
}

// Whether other callers hold every entry from a caller's home up to `at`, wrapping at the end.
spec fn is_reached(entries: [Entry], caller: u32, at: Int) -> Bool {
  start = home_of(caller, entries.size)
  every i in 0..entries.size {
    is_passed = if start <= at { start <= i < at } else { start <= i or i < at }
    if is_passed { not entries[i].is_vacant() and entries[i].caller != caller }
  }
}

spec fn home_of(caller: u32, size: Int) -> Int { home(caller, Size.of(size) else 0) }
