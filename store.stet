// A fixed number of slots, each with a record and a buffer. All of its memory is taken at the
// start.

// The ledger keeps a slot's number in 29 bits.
pub type Slot = u32 where it < 1 << 29
pub type SlotCount = u32 where it <= 1 << 29

pub type Store<Record: Owned> {
  records: List<Record?>,
  vacant: List<Slot>,
  buffer_size: u32,
  buffers: List<u8>,
}

pub fn Store.new(slots: SlotCount, buffer_size: u32) -> Store<Record> {
  Store {
    records: List.filled_by(slots, _ => none),
    vacant: List.filled_by(slots, slot => Slot(slot)),
    buffer_size,
    buffers: List.filled(Int(slots) * buffer_size, u8(0)),
  }
}

pub fn Store.free(self) -> Size { @vacant.size }

// Returns the record's slot, or none if the store is full. The slot that was freed last is used
// first, since it's likely to be in the cache.
pub fn Store.insert(edit self, take record: Record) -> Slot? {
  slot = try @vacant.pop()
  @records[slot] = record
  slot
}

pub fn Store.remove(edit self, slot: Slot) {
  require @get(slot) is not none

  @records[slot] = none
  @vacant.push(slot)
}

pub fn Store.get(self, slot: Slot) -> edit Record? { try (try @records.get(slot)) }

// Returns the record of a slot that's in use.
pub fn Store.at(self, slot: Slot) -> edit Record { @get(slot) else panic("the slot is in use") }

// Returns the first `size` bytes of a slot's buffer.
pub fn Store.bytes(self, slot: Slot, size: u32) -> edit [u8] {
  require size <= @buffer_size

  start = Int(slot) * @buffer_size
  @buffers[start..start + size]
}
