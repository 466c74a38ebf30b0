// The bytes that an idle caller is saved as. Numbers are little-endian.
//
//     mark u8 | caller u32 | last call's number u64 | server boot u32 | CRC-32C of the rest u32

import crc
import ./packet { CallId, Header }

pub const save_size = 21
const checksum_at = save_size - 4

// No packet begins with this, and nor does memory that's wiped or erased.
const mark: u8 = 'S'

pub type Save = [u8; save_size]

pub type RestoreError = wrong_length | wiped | damaged

pub RestoreError is Shown {
  fn text(self) -> Text {
    match self {
      :wrong_length => "a saved caller is {save_size} bytes long"
      :wiped => "the bytes have been wiped, or no caller was saved in them"
      :damaged => "the saved caller is damaged"
    }
  }
}

pub fn write_save(header: Header) -> Save {
  var bytes = [mark; save_size]
  bytes.store_le32(1, header.call.caller)
  bytes.store_le64(5, header.call.number)
  bytes.store_le32(13, header.server_boot)
  bytes.store_le32(checksum_at, crc.crc32c(0, bytes[..checksum_at]))
  bytes
}

pub fn read_save(bytes: [u8]) -> Header fails RestoreError {
  if bytes.size != save_size { fail :wrong_length }
  if bytes.all(byte => byte == 0) { fail :wiped }
  if bytes[0] != mark { fail :damaged }
  if crc.crc32c(0, bytes[..checksum_at]) != bytes.load_le32(checksum_at) { fail :damaged }

  call = CallId { caller: bytes.load_le32(1), number: bytes.load_le64(5) }
  Header { call, server_boot: bytes.load_le32(13) }
}
