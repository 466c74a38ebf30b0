// Builds and reads packets, for the tests that play one end or look at what was sent.

import /packet { Body, CallId, Header, decode, encode }
import /pieces { Piece, PieceSize, Shape }
import /refusal { Refusal, refusal_of }

pub fn packet_of(caller: u32, number: u64, body: Body, server_boot: u32 = 1) -> List<u8> {
  var bytes = List<u8>()
  encode(Header { call: CallId { caller, number }, server_boot }, body, edit bytes)
  bytes
}

pub fn piece_of(message: [u8], index: u32 = 0, piece_size: PieceSize = 1024) -> Piece {
  Piece.of(message, Shape { size: u32(message.size), piece_size }, index)
}

pub fn header_of(bytes: [u8]) -> Header { decode(bytes)?.header else panic("the packet is sound") }
pub fn body_of(bytes: [u8]) -> Body { decode(bytes)?.body else panic("the packet is sound") }

// One of each refusal, in the order of their codes.
pub fn every_refusal(boot: u32) -> List<Refusal> {
  List
    .filled_by(256, code => u8(code))
    .filter_map(code => refusal_of(code, none) else refusal_of(code, boot))
}
