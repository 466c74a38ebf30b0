// How a message is cut into pieces, and how a receiver keeps track of those that it has.
//
// Pieces travel in batches. A sender sends one batch, and waits to hear that all of it has arrived
// before it sends the next, so a receiver's whole state is a batch number and a mask.

pub const batch_size = 32

pub type PieceSize = u16 where it >= 1

// Every piece but the last has `piece_size` bytes. An empty message is one empty piece.
pub data Shape { size: u32, piece_size: PieceSize }

pub fn Shape.count(self) -> u32 { u32(max(1, Int(@size).ceil_div(@piece_size))) }

// Returns where a piece starts and ends in its message.
pub fn Shape.span(self, index: u32) -> (Size, Size) {
  claim result.0 <= result.1 <= @size

  start = Int(index) * @piece_size
  (min(start, Int(@size)), min(start + @piece_size, Int(@size)))
}

pub data Piece { shape: Shape, index: u32, bytes: [u8] }

pub fn Piece.of(message: [u8], shape: Shape, index: u32) -> Piece {
  require message.size == shape.size
  claim if index < shape.count() { result.fits() and result.is_of(message) }

  (start, end) = shape.span(index)
  Piece { shape, index, bytes: message[start..end] }
}

// Whether the message has such a piece, and it has this many bytes.
pub fn Piece.fits(self) -> Bool {
  (start, end) = @shape.span(@index)
  @index < @shape.count() and @bytes.size == end - start
}

// Whether a piece has the message's size, and the bytes that the message has in its place. Only
// the proofs use this, so it doesn't share `span` with the code that cuts and joins messages.
pub fn Piece.is_of(self, message: [u8]) -> Bool {
  start = Int(@index) * @shape.piece_size
  @shape.size == message.size and message.slice(start, start + @bytes.size) == @bytes
}

// Copies a piece to its place in the message.
pub fn Piece.copy_to(self, edit message: [u8]) {
  require @fits() and @shape.span(@index).1 <= message.size

  (start, end) = @shape.span(@index)
  message[start..end].copy_from(@bytes)
}

// The receiver has every batch before `batch`, and the pieces of that one whose bits are set.
pub data Progress { batch: u32 = 0, mask: u32 = 0 }

pub type Arrival = unwanted | kept | ends_batch | ends_message

// Records a piece's arrival. It's unwanted if it's a repeat, or belongs to another batch.
pub fn Progress.add(edit self, shape: Shape, index: u32) -> Arrival {
  claim every other: u32 {
    if @has(other) and other < shape.count() { other == index or (old self).has(other) }
  }

  claim if result is :unwanted { self == old self }
  claim if result is :ends_message {
    every other in 0..shape.count() { @has(other) }
  }

  bit = u32(1) << (index % batch_size)
  if index / batch_size != @batch or (@mask & bit) != 0 { return :unwanted }

  @mask |= bit
  if @missing(shape) != 0 { return :kept }

  @batch += 1
  @mask = 0
  if @left(shape) > 0 { :ends_batch } else { :ends_message }
}

// How many pieces the message has from the start of the present batch.
fn Progress.left(self, shape: Shape) -> Int { Int(shape.count()) - Int(@batch) * batch_size }

// A bit for each piece that the present batch lacks.
fn Progress.missing(self, shape: Shape) -> u32 {
  u32((u64(1) << @left(shape).clamp(0, batch_size)) - 1) & ~@mask
}

// Takes in a receiver's report, which may be late or repeated. Returns whether it had any news.
pub fn Progress.merge(edit self, report: Progress) -> Bool {
  if report.batch > @batch {
    self = report
    return true
  }

  if report.batch < @batch or (report.mask & ~@mask) == 0 { return false }
  @mask |= report.mask
  true
}

// Visits each piece that the receiver lacks in the batch that it's waiting for.
pub fn Progress.each_missing(self, shape: Shape, visit: fn(u32)) {
  first = Int(@batch) * batch_size
  for offset in 0..min(batch_size, Int(shape.count()) - first) {
    if ((@mask >> offset) & 1) == 0 { visit(u32(first + offset)) }
  }
}

// Whether the present batch lacks a piece that's sent after this one of its pieces.
pub fn Progress.lacks_any_after(self, shape: Shape, index: u32) -> Bool {
  (@missing(shape) >> (index % batch_size)) > 1
}

// Whether the receiver has a piece.
pub spec fn Progress.has(self, index: Int) -> Bool {
  index / batch_size < @batch
    or (index >= 0 and index / batch_size == @batch and ((@mask >> (index % batch_size)) & 1) == 1)
}
