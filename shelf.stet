// Room for short answers, in small units. All of its memory is taken at the start.
//
// An answer is a chain of units, which may lie anywhere, so every free unit can be used and nothing
// is ever moved. It's known by its first unit.

pub const unit_size = 32

// The ledger keeps a unit's number in 29 bits.
pub type Unit = u32 where it < 1 << 29
pub type UnitCount = u32 where it <= 1 << 29

// `next` means nothing in the last unit of a chain.
type Block { bytes: [u8; unit_size] = [0; unit_size], next: Unit = 0 }

type Entry<Record: Owned> { record: Record, size: u32 }

pub type Shelf<Record: Owned> {
  // By first unit.
  entries: List<Entry<Record>?>,
  blocks: List<Block>,
  vacant: List<Unit>,
  // Every answer's first unit is below this, so a search can skip the part that was never used.
  pub readonly reach: UnitCount = 0,
  // By first unit, each answer as it was given, and its units in order.
  answers: ProofOnly<List<List<u8>>>,
  chains: ProofOnly<List<List<Unit>>>,
} where entries.size == blocks.size and blocks.size <= 1 << 29
  claim @answers.size == @blocks.size and @chains.size == @blocks.size
  // Following the links from an answer's first unit gives that answer.
  claim every first in 0..@blocks.size {
    chain = @chains[first]
    match @entries[first] {
      none => chain.is_empty()
      some(entry) => entry.size == @answers[first].size
        and chain.size == units_for(entry.size)
        and chain[0] == first
        and first < @reach
    }
  }
  claim every first in 0..@blocks.size { holds(@blocks, @chains[first], @answers[first]) }
  // Each unit is vacant or in one chain, and is there just once.
  claim (every unit in @vacant { unit < @blocks.size }) and has_no_repeats(@vacant)
  claim every first in 0..@blocks.size {
    has_no_repeats(@chains[first]) and are_apart(@chains[first], @vacant)
  }
  claim every first in 0..@blocks.size {
    every other in 0..@blocks.size { other == first or are_apart(@chains[first], @chains[other]) }
  }
  claim @vacant.size + @chains.sum(chain => chain.size) == @blocks.size

pub fn Shelf.new(units: UnitCount) -> Shelf<Record> {
  claim result.free() == units and result.units() == units
  claim every first: Unit { result.get(first) is none }

  Shelf {
    entries: List.filled_by(units, _ => none),
    blocks: List.filled(units, Block {}),
    vacant: List.filled_by(units, n => Unit(units - 1 - n)),
    answers: proof_only(range_list(0, units).map(_ => List<u8>())),
    chains: proof_only(range_list(0, units).map(_ => List<Unit>())),
  }
}

pub fn Shelf.free(self) -> Size {
  claim if (every first: Unit { @get(first) is none }) { result == @units() }

  @vacant.size
}

pub fn Shelf.has_room_for(self, size: u32) -> Bool { units_for(size) <= @vacant.size }

// Returns the answer's first unit. The units that were freed last are used first.
pub fn Shelf.insert(edit self, take record: Record, answer: [u8]) -> Unit {
  require answer.size <= u32.max_value() and @has_room_for(u32(answer.size))
  claim (old self).get(result) is none and identical(@get(result), some(old record))
  claim @answer(result) == answer and @leaves_others(old self, result)
  claim @free() == (old self).free() - units_for(u32(answer.size))

  size = u32(answer.size)
  left = @vacant.size - units_for(size)
  first = @vacant[left]
  write_chain(edit @blocks, @vacant[left..], answer)
  @entries[first] = Entry { record, size }
  @answers = proof_only(@answers.with_item_at(first, answer))
  @chains = proof_only(@chains.with_item_at(first, @vacant[left..]))
  @vacant.truncate(left)
  @reach = max(@reach, first + 1)
  first
}

pub fn Shelf.remove(edit self, first: Unit) {
  require @get(first) is not none
  claim @get(first) is none and @leaves_others(old self, first)

  spec chain = @chains[first]
  entry = @entries[first].take() else never
  var unit = first
  for n in 0..units_for(entry.size) {
    invariant @vacant == old @vacant + chain[..n] and (n == chain.size or unit == chain[n])

    @vacant.push(unit)
    unit = @blocks[unit].next
  }

  @chains = proof_only(@chains.with_item_at(first, []))
}

// It's none unless an answer begins at this unit.
pub fn Shelf.get(self, first: Unit) -> edit Record? { (try (try @entries.get(first))).record }

// Replaces what's in `out` with an answer.
pub fn Shelf.gather(self, first: Unit, edit out: List<u8>) {
  require @get(first) is not none
  claim out == @answer(first)

  entry = @entries[first] else never
  out.clear()
  var unit = first
  for n in 0..units_for(entry.size) {
    invariant n == @chains[first].size or unit == @chains[first][n]
    invariant out == @answers[first][..min(n * unit_size, Int(entry.size))]

    block = @blocks[unit]
    out.extend(block.bytes[..min(unit_size, entry.size - n * unit_size)])
    unit = block.next
  }
}

// Even an empty answer needs a first unit.
fn units_for(size: u32) -> Size { max(1, Int(size).ceil_div(unit_size)) }

fn write_chain(edit blocks: [Block], chain: [Unit], answer: [u8]) {
  proved require has_no_repeats(chain) and every unit in chain { unit < blocks.size }
  proved require (chain.size - 1) * unit_size <= answer.size
  claim holds(blocks, chain, answer)
  claim every at in 0..blocks.size {
    (any n in 0..chain.size { chain[n] == at }) or blocks[at] == (old blocks)[at]
  }

  for n, unit in chain {
    invariant every done in 0..n { holds_part(blocks, chain, answer, done) }

    part = answer[n * unit_size..].first_items(unit_size)
    blocks[unit].bytes[..part.size].copy_from(part)
    if chain.get(n + 1) is some(next) { blocks[unit].next = next }
  }
}

pub spec fn Shelf.units(self) -> Int { @blocks.size }

// The answer that begins at a unit, if one does.
pub spec fn Shelf.answer(self, first: Unit) -> [u8] {
  if first < @answers.size { @answers[first] } else { [] }
}

// Whether every answer and record is as it was, but for the one that begins at `first`.
pub spec fn Shelf.leaves_others(self, before: Shelf<Record>, first: Unit) -> Bool {
  @units() == before.units() and every other: Unit {
    other == first
      or (identical(@get(other), before.get(other)) and @answer(other) == before.answer(other))
  }
}

spec fn holds(blocks: [Block], chain: [Unit], answer: [u8]) -> Bool {
  every n in 0..chain.size { holds_part(blocks, chain, answer, n) }
}

// Whether a chain's nth unit has the nth part of an answer, and links to the unit after it.
spec fn holds_part(blocks: [Block], chain: [Unit], answer: [u8], n: Int) -> Bool {
  unit = chain.get(n) else return false
  block = blocks.get(unit) else return false
  (n + 1 == chain.size or block.next == chain[n + 1])
    and every at in 0..min(unit_size, answer.size - n * unit_size) {
      block.bytes[at] == answer[n * unit_size + at]
    }
}

spec fn has_no_repeats(units: [Unit]) -> Bool {
  every j in 0..units.size {
    every i in 0..j { units[i] != units[j] }
  }
}

spec fn are_apart(these: [Unit], those: [Unit]) -> Bool {
  every i in 0..these.size {
    every j in 0..those.size { these[i] != those[j] }
  }
}
