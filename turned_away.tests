test "an empty summary has no call" (call: CallId) { expect not TurnedAway.new().may_have(call) }

test "it has every call that was added, in any order" (calls: List<CallId>) {
  var summary = TurnedAway.new()
  for call in calls { summary.add(call) }
  expect calls.all(call => summary.may_have(call))
}

test "it has a caller's earlier calls, but not its next, or another caller's" {
  var summary = TurnedAway.new()
  for number in [u64(5), 3] { summary.add(CallId { caller: 1, number }) }
  summary.add(CallId { caller: 0xffff_ffff, number: u64.max_value() })
  expect summary.may_have(CallId { caller: 1, number: u64(each(0..=5)) })
  expect not summary.may_have(CallId { caller: 1, number: 6 })
  expect not summary.may_have(CallId { caller: 2, number: u64(each(0, 1)) })
  expect summary.may_have(CallId { caller: 0xffff_ffff, number: u64.max_value() })
}

// README.md gives these rates. They're the worst, since every call here has the same number.
test "it seldom takes another caller for one that was turned away" {
  (added, most_mistaken) = each((304, 0), (1000, 20), (4000, 6200))
  stride = u32(each(1, 0x1_0000, 1_000_003))
  var summary = TurnedAway.new(), mistaken = 0
  for n in 0..added + 20_000 {
    call = CallId { caller: u32(n) *% stride, number: 1 }
    if n < added { summary.add(call) } else if summary.may_have(call) { mistaken += 1 }
  }

  expect mistaken <= most_mistaken
}

test "it has a caller's calls up to the boot number that it gives, and no further" {
  var summary = TurnedAway.new()
  (number, boot) = each((0, 0), (0xffff_ffff, 0), (0x1_0000_0000, 1), (0x14_0000_0007, 20))
  summary.add(CallId { caller: 1, number: u64(number) })
  expect summary.highest_boot(1) == boot and summary.highest_boot(2) == 0
  summary.add(CallId { caller: 1, number: u64.max_value() })
  expect summary.highest_boot(1) == u32.max_value()
}
