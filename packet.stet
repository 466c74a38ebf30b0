// The packets, and how they're written. Numbers are little-endian.
//
//     kind u8 | caller u32 | call number u64 | server boot u32 | body | CRC-32C of the rest u32

import crc
import ./pieces { Piece, PieceSize, Progress, Shape }
import ./refusal { Refusal, boot_in, code_of, refusal_of }

const header_size = 17
const checksum_size = 4

// A piece begins with its message's size (u32), the piece size (u16) and its index (u32).
const piece_header_size = 10

// How many bytes a packet adds to the piece that it carries.
pub const overhead = header_size + piece_header_size + checksum_size

// A caller's numbers only go up, even across its own restarts.
pub data CallId { caller: u32, number: u64 }

// That's because a number has its caller's boot number in its high half.
pub fn CallId.boot(self) -> u32 { u32(@number >> 32) }

// `server_boot` is the run of the server that the caller meant. A response repeats the header that
// it responds to.
pub data Header { call: CallId, server_boot: u32 }

// Stands for the server's boot number until the caller has learned it.
pub const unknown_boot: u32 = 0

// A call moves to its next round each time that its caller is led to send or fetch more pieces, and
// a response repeats its probe's round. recovery.stet says what that's for.
pub type Round = u64

pub const first_round: Round = 0

pub type Body =
  // From a caller. A probe asks how the call is going.
  | request(Piece)
  | probe(Round)
  // A probe for a call that's no longer wanted.
  | cancel(Round)
  // Says how much of an answer has come, and asks for the rest of that batch.
  | fetch(Progress)
  // The caller has finished with this call, and wants nothing more of it.
  | done
  // From a server. `received` says how much of the request has come.
  | answer(Piece)
  | received(Progress, Round)
  | working
  // There's an answer of several pieces, and all that have been asked for were sent before this.
  | sent(Round)
  | refused(Refusal)
  | forgotten
  // The server's boot number, and how many seconds it has been up, at least.
  | other_boot(u32, u32)
  | stopped
  // A server that's short of room asks for `done`, with an answer or by itself.
  | answer_and_ask(Piece)
  | ask

pub data Packet { header: Header, body: Body }

table kind_of(body: Body) -> u8 {
  :request(_)        => 0x01
  :probe(_)          => 0x02
  :cancel(_)         => 0x03
  :done              => 0x04
  :fetch(_)          => 0x05
  :answer(_)         => 0x81
  :received(_, _)    => 0x82
  :working           => 0x83
  :refused(_)        => 0x84
  :forgotten         => 0x85
  :other_boot(_, _)  => 0x86
  :stopped           => 0x87
  :answer_and_ask(_) => 0x88
  :ask               => 0x89
  :sent(_)           => 0x8a
}

pub fn Body.is_from_caller(self) -> Bool { kind_of(self) < 0x80 }

// Whether any piece that it carries fits its message.
pub spec fn Body.is_sound(self) -> Bool {
  if self is :request(piece) | :answer(piece) | :answer_and_ask(piece) {
    piece.fits()
  } else {
    true
  }
}

// Replaces what's in `out` with a packet.
pub fn encode(header: Header, body: Body, edit out: List<u8>) {
  claim if body.is_sound() { decode(out) == Packet { header, body } }

  var start = [kind_of(body); header_size]
  start.store_le32(1, header.call.caller)
  start.store_le64(5, header.call.number)
  start.store_le32(13, header.server_boot)
  out.clear()
  out.extend(start)

  match body {
    :request(piece) | :answer(piece) | :answer_and_ask(piece) => {
      out.put_le32(piece.shape.size)
      out.put_le16(piece.shape.piece_size)
      out.put_le32(piece.index)
      out.extend(piece.bytes)
    }
    :probe(round) | :cancel(round) | :sent(round) => out.put_le64(round)
    :fetch(progress) => {
      out.put_le32(progress.batch)
      out.put_le32(progress.mask)
    }
    :received(progress, round) => {
      out.put_le32(progress.batch)
      out.put_le32(progress.mask)
      out.put_le64(round)
    }
    :refused(refusal) => {
      out.push(code_of(refusal))
      if boot_in(refusal) is some(boot) { out.put_le32(boot) }
    }
    :other_boot(boot, uptime) => {
      out.put_le32(boot)
      out.put_le32(uptime)
    }
    :done | :working | :forgotten | :stopped | :ask => {}
  }

  out.put_le32(crc.crc32c(0, out))
}

// Returns none for a packet that's damaged, or isn't one of ours.
pub fn decode(bytes: [u8]) -> Packet? {
  claim never panics
  claim if result is some(packet) { packet.body.is_sound() }

  if bytes.size < header_size + checksum_size { return none }
  end = bytes.size - checksum_size
  if crc.crc32c(0, bytes[..end]) != bytes.load_le32(end) { return none }

  call = CallId { caller: bytes.load_le32(1), number: bytes.load_le64(5) }
  header = Header { call, server_boot: bytes.load_le32(13) }
  Packet { header, body: try decode_body(bytes[0], bytes[header_size..end]) }
}

fn decode_body(kind: u8, bytes: [u8]) -> Body? {
  match (kind, bytes.size) {
    (0x01, _) => :request(try decode_piece(bytes))
    (0x02, 8) => :probe(try bytes.le64(0))
    (0x03, 8) => :cancel(try bytes.le64(0))
    (0x04, 0) => :done
    (0x05, 8) => :fetch(try decode_progress(bytes))
    (0x81, _) => :answer(try decode_piece(bytes))
    (0x82, 16) => :received(try decode_progress(bytes), try bytes.le64(8))
    (0x83, 0) => :working
    (0x84, 1) => :refused(try refusal_of(try bytes.first(), none))
    (0x84, 5) => :refused(try refusal_of(try bytes.first(), try bytes.le32(1)))
    (0x85, 0) => :forgotten
    (0x86, 8) => :other_boot(try bytes.le32(0), try bytes.le32(4))
    (0x87, 0) => :stopped
    (0x88, _) => :answer_and_ask(try decode_piece(bytes))
    (0x89, 0) => :ask
    (0x8a, 8) => :sent(try bytes.le64(0))
    else => none
  }
}

fn decode_piece(bytes: [u8]) -> Piece? {
  if bytes.size < piece_header_size { return none }
  shape = Shape { size: bytes.load_le32(0), piece_size: try PieceSize.of(bytes.load_le16(4)) }
  piece = Piece { shape, index: bytes.load_le32(6), bytes: bytes[piece_header_size..] }
  if piece.fits() { piece } else { none }
}

fn decode_progress(bytes: [u8]) -> Progress? {
  Progress { batch: try bytes.le32(0), mask: try bytes.le32(4) }
}
