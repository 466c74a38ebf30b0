// A fixed number of slots, each with a record and a buffer. All of its memory is taken at the
// start.

pub type Store<Record: Owned> {
  records: List<Record?>,
  vacant: List<u32>,
  buffer_size: u32,
  buffers: List<u8>,
}

pub fn Store.new(slots: u32, buffer_size: u32) -> Store<Record> {
  Store {
    records: List.filled_by(slots, _ => none),
    vacant: List.filled_by(slots, slot => u32(slot)),
    buffer_size,
    buffers: List.filled(Int(slots) * buffer_size, u8(0)),
  }
}

pub fn Store.free(self) -> Size { @vacant.size }

// Returns the record's slot, or none if the store is full. The slot that was freed last is used
// first, since it's likely to be in the cache.
pub fn Store.insert(edit self, take record: Record) -> u32? {
  slot = try @vacant.pop()
  @records[slot] = record
  slot
}

pub fn Store.remove(edit self, slot: u32) {
  require @get(slot) is not none

  @records[slot] = none
  @vacant.push(slot)
}

pub fn Store.get(self, slot: u32) -> edit Record? { try (try @records.get(slot)) }

// Returns the record of a slot that's in use.
pub fn Store.at(self, slot: u32) -> edit Record { @get(slot) else panic("the slot is in use") }

// Returns the first `size` bytes of a slot's buffer.
pub fn Store.bytes(self, slot: u32, size: u32) -> edit [u8] {
  require size <= @buffer_size

  start = Int(slot) * @buffer_size
  @buffers[start..start + size]
}
