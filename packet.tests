import codec
import ./tests/packets { every_refusal }

const sample_header = Header { call: CallId { caller: 7, number: 0x1_0000_0002 }, server_boot: 3 }

fn encoded(header: Header, body: Body) -> List<u8> {
  var out: List<u8> = [9, 9]
  encode(header, body, edit out)
  out
}

fn with_checksum(bytes: [u8]) -> List<u8> { concat([bytes, crc.crc32c(0, bytes).le_bytes()]) }

fn sample_request() -> List<u8> {
  encoded(sample_header, :request(Piece.of("hello", Shape { size: 5, piece_size: 3 }, 1)))
}

test "a request's bytes are as the format says" {
  start = try codec.from_hex("0107000000020000000100000003000000050000000300010000006c6f")
  expect sample_request() == with_checksum(start)
  expect sample_request().size == overhead + 2
}

// A device may talk to one that has an earlier version of this package.
test "each kind of packet keeps its first byte" {
  piece = Piece.of("", Shape { size: 0, piece_size: 1 }, 0)
  kinds: List<(Body, u8)> = [
    (:request(piece), 0x01),
    (:probe(0), 0x02),
    (:cancel(0), 0x03),
    (:done, 0x04),
    (:fetch(Progress {}), 0x05),
    (:answer(piece), 0x81),
    (:received(Progress {}, 0), 0x82),
    (:working, 0x83),
    (:refused(:no_room), 0x84),
    (:forgotten, 0x85),
    (:other_boot(1, 0), 0x86),
    (:stopped, 0x87),
    (:answer_and_ask(piece), 0x88),
    (:ask, 0x89),
    (:sent(0), 0x8a),
  ]

  for (body, kind) in kinds { expect encoded(sample_header, body)[0] == kind }
}

// Returns a packet's body in hex.
fn hex_of(body: Body) -> Text {
  bytes = encoded(sample_header, body)
  codec.hex(bytes[header_size..bytes.size - checksum_size])
}

test hex_of {
  :refused(:no_room)               => "00"
  :refused(:too_many_callers)      => "01"
  :refused(:too_large)             => "02"
  :refused(:canceled)              => "03"
  :refused(:stalled)               => "04"
  :refused(:boot_too_low(20))      => "0514000000"
  :probe(0)                        => "0000000000000000"
  :probe(2)                        => "0200000000000000"
  :sent(2)                         => "0200000000000000"
  :received(Progress {}, 2)        => "00000000000000000200000000000000"
  :fetch(Progress { mask: 0b101 }) => "0000000005000000"
}

test "every kind of packet reads back" (
  header: Header,
  progress: Progress,
  round: Round,
  message: List<u8>,
) {
  shape = Shape { size: u32(message.size), piece_size: 3 }
  piece = Piece.of(message, shape, shape.count() - 1)
  bodies: List<Body> = [
    :request(piece),
    :probe(round),
    :cancel(round),
    :fetch(progress),
    :sent(round),
    :done,
    :answer(piece),
    :received(progress, round),
    :working,
    :refused(each(every_refusal(boot: progress.mask))),
    :forgotten,
    :stopped,
    :answer_and_ask(piece),
    :ask,
    :other_boot(progress.mask, progress.batch),
  ]

  for body in bodies {
    expect decode(encoded(header, body)) == Packet { header, body }
  }
}

test "a packet that's cut short or has a changed byte is dropped" {
  good = sample_request()
  for at in 0..good.size {
    expect decode(good[..at]) is none
    for change in 1..=255 {
      var bad = copy good
      bad[at] ^= u8(change)
      expect decode(bad) is none
    }
  }
}

test "a piece that doesn't fit its message is dropped" {
  shape = Shape { size: 6, piece_size: 3 }
  (index, bytes) = each((0, "ab"), (1, "abcd"), (2, ""), (0xffff_ffff, ""))
  expect decode(encoded(sample_header, :request(Piece { shape, index: u32(index), bytes }))) is none
}

test "whatever is accepted is written back the same" (rest: List<u8>) {
  kind = each(0, 1, 2, 3, 4, 5, 6, 0x81, 0x82, 0x83, 0x84, 0x85, 0x86, 0x87, 0x88, 0x89, 0x8a, 0x8b)
  bytes = with_checksum(concat([[u8(kind)], [u8(0); 16], rest]))
  expect decode(bytes).map(packet => encoded(packet.header, packet.body) == bytes) != false
}
