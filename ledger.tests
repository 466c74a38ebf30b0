import random

test "a later call leaves every earlier one forgotten, seen or not" {
  var ledger = Ledger.new(2)
  ledger.record(CallId { caller: 1, number: 5 }, :started(:slot(3)))
  expect ledger.stage(CallId { caller: 1, number: 5 }) == :started(:slot(3))
    and ledger.place_held_by(1) == :slot(3)

  ledger.record(CallId { caller: 1, number: 8 }, :refused(:no_room))
  expect ledger.stage(CallId { caller: 1, number: u64(each(0..8)) }) == :forgotten
  expect ledger.stage(CallId { caller: 1, number: 9 }) == :unseen
    and ledger.place_held_by(1) is none
  expect ledger.stage(CallId { caller: 2, number: 5 }) == :unseen
}

test "a full ledger refuses strangers, and still serves those that it knows" {
  var ledger = Ledger.new(1)
  ledger.record(CallId { caller: 1, number: 5 }, :forgotten)
  expect ledger.stage(CallId { caller: 2, number: 1 }) == :refused(:too_many_callers)
  expect ledger.stage(CallId { caller: 1, number: 6 }) == :unseen
}

test "a refusal is only added to the summary if its caller has no entry" {
  var ledger = Ledger.new(1)
  known = CallId { caller: 1, number: 5 }
  stranger = CallId { caller: 2, number: 5 }
  ledger.record(known, :refused(:no_room))
  for call in [known, stranger] { ledger.uphold_refusal(call) }
  expect ledger.turned_away.may_have(stranger) and not ledger.turned_away.may_have(known)
}

test "the highest slot or unit is kept whole" {
  var ledger = Ledger.new(1)
  call = CallId { caller: 0xffff_ffff, number: 0xffff_ffff_ffff_ffff }
  place = each(Place.slot((1 << 29) - 1), Place.shelf((1 << 29) - 1))
  ledger.record(call, :started(place))
  expect ledger.stage(call) == :started(place)
}

test "a call that was turned away stays refused when the ledger grows" {
  var ledger = Ledger.new(0)
  for number in [u64(5), 3] { ledger.uphold_refusal(CallId { caller: 2, number }) }
  ledger.grow(2)
  expect ledger.stage(CallId { caller: 2, number: u64(each(3, 5)) }) == :refused(:boot_too_low(0))
  expect ledger.stage(CallId { caller: 2, number: 6 }) == :unseen
  expect ledger.stage(CallId { caller: 3, number: 1 }) == :unseen and ledger.room_for_callers == 2
}

type Few = u32 where it < 24

// The plain version: a list of every call that was recorded.
fn plain_stage(records: [(CallId, Stage)], max_callers: Int, call: CallId) -> Stage {
  own = records.filter(((other, _)) => other.caller == call.caller)
  callers = Set.of(records.map(((other, _)) => other.caller))
  if own.is_empty() and callers.size == max_callers { return :refused(:too_many_callers) }
  if own.any(((other, _)) => other.number > call.number) { return :forgotten }
  own.last_where(((other, _)) => other == call)?.1 else :unseen
}

test "it agrees with a plain list" (max_callers: Few, stride: u32, steps: List<(Few, Few, Stage)>) {
  var ledger = Ledger.new(max_callers), records = List<(CallId, Stage)>()
  for (caller, number, stage) in steps {
    call = CallId { caller: caller *% stride, number }
    if stage.fits_an_entry() and ledger.stage(call) is :unseen | :arriving(_) | :started(_) {
      ledger.record(call, stage)
      records.push((call, stage))
    }

    expect ledger.stage(call) == plain_stage(records, max_callers, call)
  }

  for (caller, number, _) in steps {
    call = CallId { caller: caller *% stride, number }
    expect ledger.stage(call) == plain_stage(records, max_callers, call)
  }
}

test "a full ledger finds every caller, though their entries collide" (seed: u32) {
  var ledger = Ledger.new(200), rng = random.new(seed)
  callers = Set.of(List.filled_by(200, _ => u32.wrap(rng.next()))).keys()
  for slot, caller in callers {
    ledger.record(CallId { caller, number: 1 }, :started(:slot(Slot(slot))))
  }

  for slot, caller in callers { expect ledger.place_held_by(caller) == :slot(Slot(slot)) }
}

test "a ledger that grows as it fills keeps every caller's call and stage" (
  stride: u32,
  steps: List<(u64, Stage, Few)>,
) {
  var ledger = Ledger.new(1), max_callers: u32 = 1, records = List<(CallId, Stage)>()
  for n, (number, stage, added) in steps {
    if not stage.fits_an_entry() { continue }
    call = CallId { caller: u32(n) *% (stride | 1), number }
    ledger.record(call, stage)
    records.push((call, stage))
    if ledger.room_for_callers == 0 or added % 4 == 0 {
      max_callers += 1 + added / 8
      ledger.grow(max_callers)
    }

    expect ledger.room_for_callers == max_callers - records.size
    expect records.all(((kept, its_stage)) => ledger.stage(kept) == its_stage)
  }
}
