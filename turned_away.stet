// A summary of the calls that a full ledger has turned away, so that they stay refused if it grows.
//
// There can be any number of those, and its memory is fixed, so it keeps no ids. A caller's id
// picks one mark in each row, and a mark is just above the highest number that was turned away
// among the callers that share it. So it never misses a call, and only takes another caller's for
// one of them if all of that caller's marks are shared.

import ./packet { CallId }

// That's 128 KB. README.md says how often it's wrong at this size.
const rows = 8
const row_size = 2048

// Nothing is above the last number, so a mark that reaches it covers them all.
const last_number = u64.max_value()

type Row = Int where 0 <= it < rows

pub type TurnedAway { marks: List<u64> } where marks.size == rows * row_size

pub fn TurnedAway.new() -> TurnedAway {
  claim every call: CallId { not result.may_have(call) }

  TurnedAway { marks: List.filled(rows * row_size, u64(0)) }
}

pub fn TurnedAway.add(edit self, call: CallId) {
  claim @may_have(call)
  claim every other: CallId {
    if (old self).may_have(other) { @may_have(other) }
  }

  for row in 0..rows {
    edit mark = @marks[position(call.caller, row)]
    mark = max(mark, call.number.saturating_add(1))
  }
}

// It's true of each call that was added, and of its caller's earlier ones.
pub fn TurnedAway.may_have(self, call: CallId) -> Bool {
  for row in 0..rows {
    mark = @marks[position(call.caller, row)]
    if mark <= call.number and mark != last_number { return false }
  }

  true
}

// Returns the highest boot number with which it may have a call of this caller's, or else 0.
pub fn TurnedAway.highest_boot(self, caller: u32) -> u32 {
  claim every call: CallId {
    if call.caller == caller and call.boot() > result { not @may_have(call) }
  }

  claim result == 0 or @may_have(CallId { caller, number: u64(result) << 32 })

  var lowest = last_number
  for row in 0..rows { lowest = min(lowest, @marks[position(caller, row)]) }
  if lowest == 0 { 0 } else { CallId { caller, number: lowest - 1 }.boot() }
}

// This mixes as SplitMix64 does, so that ids which meet in one row are no likelier to in another.
fn position(caller: u32, row: Row) -> Size {
  claim result < rows * row_size

  var mixed = (u64(caller) * rows + u64(row)) *% 0x9e37_79b9_7f4a_7c15
  mixed = (mixed ^ (mixed >> 30)) *% 0xbf58_476d_1ce4_e5b9
  mixed = (mixed ^ (mixed >> 27)) *% 0x94d0_49bb_1331_11eb
  row * row_size + Size(mixed.mul_high(row_size))
}
