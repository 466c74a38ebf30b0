// Room for short answers, in small units. All of its memory is taken at the start.
//
// An answer is a chain of units, which may lie anywhere, so every free unit can be used and nothing
// is ever moved. It's known by its first unit.

pub const unit_size = 32

// The ledger keeps a unit's number in 29 bits.
pub type Unit = u32 where it < 1 << 29
pub type UnitCount = u32 where it <= 1 << 29

// `next` means nothing in the last unit of a chain.
type Block { bytes: [u8; unit_size] = [0; unit_size], next: Unit = 0 }

type Entry<Record: Owned> { record: Record, size: u32 }

pub type Shelf<Record: Owned> {
  // By first unit.
  entries: List<Entry<Record>?>,
  blocks: List<Block>,
  vacant: List<Unit>,
  // Every answer's first unit is below this, so a search can skip the part that was never used.
  pub readonly reach: UnitCount = 0,
} where entries.size == blocks.size

pub fn Shelf.new(units: UnitCount) -> Shelf<Record> {
  Shelf {
    entries: List.filled_by(units, _ => none),
    blocks: List.filled(units, Block {}),
    vacant: List.filled_by(units, n => Unit(units - 1 - n)),
  }
}

pub fn Shelf.free(self) -> Size { @vacant.size }

pub fn Shelf.has_room_for(self, size: u32) -> Bool { units_for(size) <= @vacant.size }

// Returns the answer's first unit. The units that were freed last are used first.
pub fn Shelf.insert(edit self, take record: Record, answer: [u8]) -> Unit {
  require answer.size <= u32.max_value() and @has_room_for(u32(answer.size))

  size = u32(answer.size)
  left = @vacant.size - units_for(size)
  first = @vacant[left]
  write_chain(edit @blocks, @vacant[left..], answer)
  @entries[first] = Entry { record, size }
  @vacant.truncate(left)
  @reach = max(@reach, first + 1)
  first
}

pub fn Shelf.remove(edit self, first: Unit) {
  require @get(first) is not none

  entry = @entries[first].take() else never
  var unit = first
  for _ in 0..units_for(entry.size) {
    @vacant.push(unit)
    unit = @blocks[unit].next
  }
}

// It's none unless an answer begins at this unit.
pub fn Shelf.get(self, first: Unit) -> edit Record? { (try (try @entries.get(first))).record }

// Replaces what's in `out` with an answer.
pub fn Shelf.gather(self, first: Unit, edit out: List<u8>) {
  require @get(first) is not none

  entry = @entries[first] else never
  out.clear()
  var unit = first
  for n in 0..units_for(entry.size) {
    block = @blocks[unit]
    out.extend(block.bytes[..min(unit_size, entry.size - n * unit_size)])
    unit = block.next
  }
}

// Even an empty answer needs a first unit.
fn units_for(size: u32) -> Size { max(1, Int(size).ceil_div(unit_size)) }

fn write_chain(edit blocks: [Block], chain: [Unit], answer: [u8]) {
  for n, unit in chain {
    part = answer[n * unit_size..].first_items(unit_size)
    blocks[unit].bytes[..part.size].copy_from(part)
    if chain.get(n + 1) is some(next) { blocks[unit].next = next }
  }
}
