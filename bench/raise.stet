// Fills a server with callers, turns one more away, and times raising its limit.
//
//     raise CALLERS NEW_LIMIT

import once { Caller, Limits, Server }

data Usage {}

Usage is Shown {
  fn text(self) -> Text { "usage: raise CALLERS NEW_LIMIT" }
}

// Sends a caller's first request, which is the same packet each time. Returns whether it ran.
fn runs(edit server: Server<Int>, id: u32, now: MonotonicTime) -> Bool {
  var caller = Caller.new(id, 1, server_boot: 1), request = List<u8>()
  caller.start("reading", now, packet => request.extend(packet))
  job = server.receive(id, request, (_, _) => {}).run else return false
  server.stop(job, (_, _) => {})
  true
}

fn main() {
  args = Env.args().map(arg => arg.to_int().map(n => u32.of(n)) else none)
  [some(callers), some(new_limit)] = args else fail Usage {}

  var server = Server<Int>.new(1, Limits { max_callers: callers }), before = 0, after = 0
  now = Clock.monotonic()
  for id in 0..=callers {
    if runs(edit server, id, now) { before += 1 }
  }

  start = Clock.monotonic()
  server.raise_max_callers(new_limit)
  elapsed = Clock.monotonic() - start

  // The earlier requests all come again, and then one more new caller than there's room for.
  for id in 0..new_limit + 2 {
    if runs(edit server, id, now) { after += 1 }
  }

  Console.print("{before} ran before the raise, and {after} after it")
  Console.print("{elapsed.micros()} µs to raise it")
}
