import once { Caller, Limits }
import system { FakeLog }

test "the hub turns nobody away until it reaches its ceiling" with Log = FakeLog.new() {
  var server = Server<Int>.new(1, Limits { max_callers: u32(each(0, 1, 4096)) })
  for id in 0..=6000 {
    var caller = Caller.new(u32(id), 1, server_boot: 1), request = List<u8>()
    caller.start("reading", MonotonicTime.distant_past(), packet => request.extend(packet))
    work = receive(edit server, 6000, id, request, (_, _) => {})
    expect (work.run is not none) == (id < 6000)
    if work.run is some(job) {
      server.answer(job, "ok", (_, _) => {})
    }
  }

  expect server.limits.max_callers == 6000 and server.room_for_callers() == 0
}
