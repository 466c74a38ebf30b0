// A server that watches its room for callers, as README.md shows it.

import once { Server, Work }

// Takes in a packet, and makes more room if it's running low. A packet brings at most one new
// caller, so nobody is turned away until the limit has reached `ceiling`.
pub fn receive(
  edit server: Server<Int>,
  ceiling: u32,
  source: Int,
  packet: [u8],
  send: fn(Int, [u8]),
) -> Work {
  limit = server.limits.max_callers
  if server.room_for_callers() <= limit / 10 and limit < ceiling {
    server.raise_max_callers(limit + min(limit / 4 + 1, ceiling - limit))
    Log.line("raised the limit to {server.limits.max_callers} callers, of at most {ceiling}")
  }

  server.receive(source, packet, send)
}
