import random

fn missing(progress: Progress, shape: Shape) -> List<u32> {
  var indexes = List<u32>()
  progress.each_missing(shape, index => indexes.push(index))
  indexes
}

test "a message survives being cut up, shuffled, repeated and partly lost" (seed: u32) {
  var rng = random.new(seed)
  size = each(0, 1, 3, 4, 95, 96, 97, 192, 193)
  message = rng.bytes(size)
  shape = Shape { size: u32(size), piece_size: 3 }

  var progress = Progress {}, rebuilt = List.filled(size, u8(0)), endings = List<Arrival>()
  while not missing(progress, shape).is_empty() {
    var indexes = missing(progress, shape).repeat(2).filter(_ => rng.chance(0.5))
    rng.shuffle(edit indexes)
    for index in indexes {
      piece = Piece.of(message, shape, index)
      expect piece.fits()
      arrival = progress.add(shape, index)
      if arrival != :unwanted { piece.copy_to(edit rebuilt) }
      if arrival is :kept {
        lacks = missing(progress, shape).any(other => other > index)
        expect progress.lacks_any_after(shape, index) == lacks
      }

      if arrival is :ends_batch | :ends_message { endings.push(arrival) }
    }
  }

  expect rebuilt == message
  expect endings == List.filled(max(size - 1, 0) / 96, Arrival.ends_batch) + [Arrival.ends_message]
}

test "a piece of a later batch is unwanted" {
  var progress = Progress {}
  expect progress.add(Shape { size: 100, piece_size: 1 }, 32) == :unwanted
  expect progress == Progress {}
}

test "a late report never takes progress back" {
  var known = Progress { batch: 1, mask: 0b01 }
  expect not known.merge(Progress { batch: 0, mask: 0b11 })
  expect not known.merge(Progress { batch: 1, mask: 0b01 })
  expect known.merge(Progress { batch: 1, mask: 0b10 }) and known.mask == 0b11
  expect known.merge(Progress { batch: 2 }) and known == Progress { batch: 2 }
}

test "the largest message ends where it should" {
  shape = Shape { size: 0xffff_ffff, piece_size: 1 }
  var progress = Progress { batch: 0x07ff_ffff, mask: 0x3fff_ffff }
  expect missing(progress, shape) == [0xffff_fffe]
  expect progress.add(shape, 0xffff_fffe) == :ends_message
  expect missing(Progress { batch: 0xffff_ffff }, shape).is_empty()
}
