// Where each started call's caller was last heard from, by the place that the call holds.

import ./places { Place }
import ./shelf { UnitCount }
import ./store { SlotCount }

// The slots' addresses come first, and then the units'.
pub type Peers<Address: Copy + Owned> { slots: SlotCount, addresses: List<Address?> }

pub fn Peers.new(slots: SlotCount, units: UnitCount) -> Peers<Address> {
  Peers { slots, addresses: List.filled_by(slots + units, _ => none) }
}

pub fn Peers.get(self, place: Place) -> Address? { try (try @addresses.get(@position(place))) }

// The place is always there, but indexing it would be a guard. See "Importers" in AGENTS.md.
pub fn Peers.set(edit self, place: Place, take address: Address) {
  if edit @addresses.get(@position(place)) is some(entry) { entry = address }
}

fn Peers.position(self, place: Place) -> Size {
  match place {
    :slot(slot) => slot
    :shelf(unit) => @slots + unit
  }
}

pub spec fn Peers.is_for(self, slots: SlotCount, units: UnitCount) -> Bool {
  @slots == slots and @addresses.size == slots + units
}
