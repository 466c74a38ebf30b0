// The two kinds of place where a server keeps a call: a slot of the store, and the shelf.

import ./job { Job, ServerBoot }
import ./packet { CallId }
import ./pieces { Progress, Shape }
import ./shelf { Shelf, Unit }
import ./silence { Silence }
import ./store { Slot, Store }

// Where a call is kept. Only one that has been answered can be on the shelf.
pub type Place = slot(Slot) | shelf(Unit)

// What a place holds for its call.
pub type Contents = partial_request(Progress) | running_job | canceled_job | answer

// The slot's buffer holds the request, and later the answer. `shape` describes whichever it holds.
// A record goes to the shelf with its answer, so moving restarts no wait.
pub data Record { call: CallId, shape: Shape, contents: Contents, silence: Silence? = none }

pub fn Record.job(self, slot: Slot, server_boot: ServerBoot) -> Job {
  Job(@call, slot, server_boot)
}

// Returns the record's job, unless it has been canceled or answered already.
pub fn Record.cancel(edit self, slot: Slot, server_boot: ServerBoot) -> Job? {
  if @contents is not :running_job { return none }
  @contents = :canceled_job
  @job(slot, server_boot)
}

pub data Places { store: Store<Record>, shelf: Shelf<Record> }

pub fn Places.get(self, place: Place) -> edit Record? {
  match place {
    :slot(slot) => @store.get(slot)
    :shelf(unit) => @shelf.get(unit)
  }
}

// Frees a place whose caller has finished with it. A running job keeps its slot, and is canceled
// instead.
pub fn Places.release(edit self, held: Place?, boot: ServerBoot) -> Job? {
  proved require if held is some(place) { @get(place) is not none }

  match try held {
    :slot(slot) => {
      if @store.at(slot).contents is :running_job | :canceled_job {
        return @store.at(slot).cancel(slot, boot)
      }

      @store.remove(slot)
    }
    :shelf(unit) => @shelf.remove(unit)
  }

  none
}

// How many slots and units there are, and how many bytes a slot holds.
pub spec fn Places.sizes(self) -> (Int, Int, Int) {
  (@store.slots(), @shelf.units(), @store.buffer_size)
}

// Which of the two kinds of place are short of room.
pub data Shortage { slots: Bool = false, shelf: Bool = false }

pub fn Shortage.affects(self, place: Place) -> Bool {
  match place {
    :slot(_) => @slots
    :shelf(_) => @shelf
  }
}
