test "a later call leaves every earlier one forgotten, seen or not" {
  var ledger = Ledger.new(2)
  ledger.record(CallId { caller: 1, number: 5 }, :started(3))
  expect ledger.stage(CallId { caller: 1, number: 5 }) == :started(3) and ledger.slot_of(1) == 3

  ledger.record(CallId { caller: 1, number: 8 }, :refused(:no_room))
  expect ledger.stage(CallId { caller: 1, number: u64(each(0..8)) }) == :forgotten
  expect ledger.stage(CallId { caller: 1, number: 9 }) == :unseen and ledger.slot_of(1) is none
  expect ledger.stage(CallId { caller: 2, number: 5 }) == :unseen
}

test "a full ledger refuses strangers, and still serves those that it knows" {
  var ledger = Ledger.new(1)
  ledger.record(CallId { caller: 1, number: 5 }, :forgotten)
  expect ledger.stage(CallId { caller: 2, number: 1 }) == :refused(:too_many_callers)
  expect ledger.stage(CallId { caller: 1, number: 6 }) == :unseen
}
