// What a server remembers of its callers: the number of each one's latest call, and how far that
// call got. This is what keeps a call from running twice, so an entry is never removed.

import ./packet { CallId, Refusal }

// A call that's arriving or started holds a slot of the store.
pub type Stage = unseen | arriving(u32) | started(u32) | refused(Refusal) | stopped | forgotten

type Entry { number: u64, stage: Stage }

pub type Ledger { max_callers: Size, entries: Map<u32, Entry> }

pub fn Ledger.new(max_callers: Size) -> Ledger {
  var entries = Map<u32, Entry>()
  entries.reserve(max_callers)
  Ledger { max_callers, entries }
}

pub fn Ledger.stage(self, call: CallId) -> Stage {
  entry = @entries.get(call.caller) else {
    // A full ledger stays full, so this refusal holds for late copies too, with nothing stored.
    return if @entries.size < @max_callers { :unseen } else { :refused(:too_many_callers) }
  }

  if call.number == entry.number { return entry.stage }
  if call.number > entry.number { :unseen } else { :forgotten }
}

// Returns the slot that a caller's latest call holds.
pub fn Ledger.slot_of(self, caller: u32) -> u32? {
  match (try @entries.get(caller)).stage {
    :arriving(slot) | :started(slot) => slot
    :unseen | :refused(_) | :stopped | :forgotten => none
  }
}

// Moves on a call that hasn't ended. The caller's earlier calls are forgotten.
pub fn Ledger.record(edit self, call: CallId, stage: Stage) {
  @entries[call.caller] = Entry { number: call.number, stage }
}
