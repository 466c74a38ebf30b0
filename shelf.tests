import random

fn read_back(shelf: Shelf<Int>, first: Unit) -> List<u8> {
  var out: List<u8> = [1, 2, 3]
  shelf.gather(first, edit out)
  out
}

test "an answer takes its length in whole units, and at least one" {
  (size, units) = each((0, 1), (1, 1), (32, 1), (33, 2), (64, 2), (65, 3), (512, 16))
  var shelf = Shelf<Int>.new(16)
  answer = List.filled_by(size, n => u8(n % 251))
  first = shelf.insert(7, answer)
  expect shelf.free() == 16 - units and shelf.get(first) == 7 and read_back(shelf, first) == answer

  shelf.remove(first)
  expect shelf.free() == 16 and shelf.get(first) is none
}

test "a shelf with no units has no room for an empty answer" {
  expect not Shelf<Int>.new(0).has_room_for(0)
}

test "however its units get scattered, it agrees with a plain map" (seed: u32) {
  var rng = random.new(seed), kept = Map<Unit, (Int, List<u8>)>()
  units = rng.between(1, 20)
  var shelf = Shelf<Int>.new(UnitCount(units))
  for turn in 0..200 {
    free = units - kept.values().sum(((_, answer)) => max(1, (answer.size + 31) / 32))
    size = rng.below([3, 70, 300][rng.below(3)])
    fits = free > 0 and size <= free * 32
    expect shelf.free() == free and shelf.has_room_for(u32(size)) == fits
    if fits {
      answer = rng.bytes(size)
      first = shelf.insert(turn, answer)
      expect not kept.has(first)
      kept[first] = (turn, answer)
    } else if rng.choice(kept.keys()) is some(first) {
      shelf.remove(first)
      _ = kept.swap_remove(first)
    }

    for first, (record, answer) in kept {
      expect first < shelf.reach and shelf.get(first) == record
      expect read_back(shelf, first) == answer
    }
  }
}
