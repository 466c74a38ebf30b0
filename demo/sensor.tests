import once { Server }

// A board whose radio reaches a server that echoes each request.
unique type FakeBoard {
  boot_count: u32 = 0,
  server: Server<Int> = Server<Int>.new(1),
  inbox: List<List<u8>> = [],
}

FakeBoard is Board {
  fn raise_boot_count(edit self) -> u32 {
    @boot_count += 1
    @boot_count
  }

  fn now(self) -> MonotonicTime { MonotonicTime.distant_past() }
  fn listen(edit self, _deadline: MonotonicTime) -> List<u8>? { @inbox.pop() }

  fn send(edit self, packet: [u8]) {
    job = @server.receive(0, packet, (_, reply) => @inbox.push(copy reply)).run else return
    @server.answer(job, copy @server.request(job), (_, reply) => @inbox.push(copy reply)) catch _ {
      panic("the job is running")
    }
  }
}

test "a sensor only writes to flash when it has no save" with Board = FakeBoard {} {
  var retained = [u8(255); once.save_size]
  for reading in ["a", "b", "c"] {
    expect wake(7, reading, edit retained) == :answered(copy reading.bytes)
    expect Board.boot_count == 1
  }

  // The power fails during a call.
  var caller = Caller.restore(edit retained)
  caller.start("lost", Board.now(), packet => Board.send(packet))

  expect wake(7, "d", edit retained) == :answered(copy "d".bytes) and Board.boot_count == 2
}
