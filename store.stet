// A fixed number of slots, each with a record and a buffer. All of its memory is taken at the
// start.

// The ledger keeps a slot's number in 29 bits.
pub type Slot = u32 where it < 1 << 29
pub type SlotCount = u32 where it <= 1 << 29

pub type Store<Record: Owned> {
  records: List<Record?>,
  vacant: List<Slot>,
  pub readonly buffer_size: u32,
  buffers: List<u8>,
} where records.size <= 1 << 29 and buffers.size == records.size * buffer_size
  // The vacant list has only empty slots, and has none of them twice.
  claim every slot in @vacant { slot < @records.size and @records[slot] is none }
  claim every j in 0..@vacant.size {
    every i in 0..j { @vacant[i] != @vacant[j] }
  }
  // It has them all.
  claim @vacant.size == @records.count(record => record is none)

pub fn Store.new(slots: SlotCount, buffer_size: u32) -> Store<Record> {
  claim result.buffer_size == buffer_size and result.free() == slots and result.slots() == slots
  claim every slot: Slot { result.get(slot) is none }

  Store {
    records: List.filled_by(slots, _ => none),
    vacant: List.filled_by(slots, n => Slot(slots - 1 - n)),
    buffer_size,
    buffers: List.filled(Int(slots) * buffer_size, u8(0)),
  }
}

pub fn Store.free(self) -> Size {
  claim if (every slot: Slot { @get(slot) is none }) { result == @slots() }

  @vacant.size
}

// Returns the record's slot, or none if the store is full. The slot that was freed last is used
// first, since it's likely to be in the cache.
pub fn Store.insert(edit self, take record: Record) -> Slot? {
  claim (result is none) == ((old self).free() == 0)
  claim if result is some(slot) { (old self).get(slot) is none }
  claim every slot: Slot {
    identical(@get(slot), if result == slot { some(old record) } else { (old self).get(slot) })
  }

  slot = try @vacant.pop()
  @records[slot] = record
  slot
}

pub fn Store.remove(edit self, slot: Slot) {
  require @get(slot) is not none
  claim @get(slot) is none and @free() == (old self).free() + 1
  claim every other: Slot {
    other == slot or identical(@get(other), (old self).get(other))
  }

  @records[slot] = none
  @vacant.push(slot)
}

pub fn Store.get(self, slot: Slot) -> edit Record? { try (try @records.get(slot)) }

// Returns the record of a slot that's in use.
pub fn Store.at(self, slot: Slot) -> edit Record {
  require @get(slot) is not none

  @get(slot) else never
}

// Returns the first `size` bytes of a slot's buffer.
pub fn Store.bytes(self, slot: Slot, size: u32) -> [u8] {
  require @get(slot) is not none and size <= @buffer_size
  claim result == @buffer(slot)[..size]

  start = Int(slot) * @buffer_size
  @buffers[start..start + size]
}

// Copies bytes into a slot's buffer.
pub fn Store.write(edit self, slot: Slot, at: Size, bytes: [u8]) {
  require @get(slot) is not none and at + bytes.size <= @buffer_size

  spec before = (old self).buffer(slot)
  claim @buffer(slot) == before[..at] + bytes + before[at + bytes.size..]
  claim every other: Slot { other == slot or @buffer(other) == (old self).buffer(other) }

  start = Int(slot) * @buffer_size + at
  @buffers[start..start + bytes.size].copy_from(bytes)
}

pub spec fn Store.slots(self) -> Int { @records.size }

// All of a slot's buffer.
pub spec fn Store.buffer(self, slot: Slot) -> [u8] { chunk(@buffers, @buffer_size, slot) }

// It's all zeros for a slot that the store doesn't have.
spec fn chunk(buffers: [u8], size: u32, slot: Slot) -> [u8] {
  opaque

  claim result.size == size

  start = slot * size
  if start + size <= buffers.size { buffers[start..start + size] } else { repeated_byte(0, size) }
}
