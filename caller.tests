const start_time = MonotonicTime.distant_past()

fn Caller.hear(edit self, body: Body, number: u64 = 1) -> Outcome? {
  var bytes = List<u8>()
  encode(Header { call: CallId { caller: 7, number }, server_boot: 1 }, body, edit bytes)
  @receive(bytes, start_time, _ => {})
}

fn piece(answer: Str, index: u32, piece_size: PieceSize = 2) -> Body {
  :answer(Piece.of(answer, Shape { size: u32(answer.size), piece_size }, index))
}

test "a caller makes one call at a time, and never reuses a number" {
  var caller = Caller { id: 7, server_boot: 1, number: last_count - 1 }
  caller.start("a", start_time, _ => {})
  expect caller.start("b", start_time, _ => {}) fails :call_in_progress
  expect caller.hear(:refused(:no_room), last_count) == :refused(:no_room)
  expect caller.start("b", start_time, _ => {}) fails :out_of_numbers
}

test "pieces of another call or another shape are left out of an answer" {
  var caller = Caller.new(7, 0, server_boot: 1)
  caller.start("a", start_time, _ => {}, Settings { piece_size: 2 })
  expect caller.hear(piece("no", 0), number: 2) is none
  expect caller.hear(piece("no", 0, piece_size: 3)) is none
  expect caller.hear(piece("yes!", 1)) is none
  expect caller.hear(piece("no", 0)) is none
  expect caller.hear(piece("yes!", 0)) == :answered(copy "yes!".bytes)
  expect caller.hear(piece("yes!", 0)) is none and caller.call is none
}

test "a caller that slept through its patience still tries again" {
  var caller = Caller.new(7, 0, server_boot: 1), sent = 0
  caller.start("a", start_time, _ => { sent += 1 })
  expect caller.tick(start_time + 199ms, _ => { sent += 1 }) is none and sent == 1
  expect caller.tick(start_time + 1h, _ => { sent += 1 }) is none and sent == 2
}

test "a boot number that no server can have is ignored" {
  var caller = Caller.new(7, 0, server_boot: 1)
  caller.start("a", start_time, _ => {}, Settings { trusts_clock: true })
  expect caller.hear(:other_boot(0, 1000)) is none
  expect caller.give_up(_ => {}) == :unknown(:gave_up)
}
