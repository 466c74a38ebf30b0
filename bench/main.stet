// Times calls between many callers and one server, with both ends on one core and no wire.
//
//     bench CALLERS CALLS BYTES [UNITS]
//
// With UNITS, the shelf has that size, and takes answers of any length.

import once { Caller, Limits, Server, UnitCount }

// Packets that are waiting to be delivered, end to end in one buffer.
type Queue { bytes: List<u8> = [], ends: List<Size> = [] }

fn Queue.push(edit self, packet: [u8]) {
  @bytes.extend(packet)
  @ends.push(@bytes.size)
}

fn Queue.drain<E>(edit self, visit: fn([u8]) fails E) fails E {
  var start = 0
  for end in @ends {
    visit(@bytes[start..end])
    start = end
  }

  @bytes.clear()
  @ends.clear()
}

data Usage {}

Usage is Shown {
  fn text(self) -> Text {
    "usage: bench CALLERS CALLS BYTES [UNITS], with at least one caller and call"
  }
}

fn main() {
  args = Env.args().map(arg => arg.to_int().map(n => u32.of(n)) else none)
  [some(caller_count), some(calls), some(size), ..] = args else fail Usage {}
  if caller_count == 0 or calls == 0 { fail Usage {} }

  slots = min(caller_count, 256)
  var limits = Limits { slots, max_request: size, max_answer: size, max_callers: caller_count }
  if args.size > 3 {
    [some(units)] = args[3..] else fail Usage {}
    limits.shelf_units = UnitCount.of(units) else fail Usage {}
    limits.max_shelved = size
  }

  var server = Server<Int>.new(1, limits)
  var callers = List.filled_by(caller_count, id => Caller.new(u32(id), 1, server_boot: 1))
  var up = Queue {}, down = Queue {}, packets = 0, answered = 0
  message = List.filled_by(size, n => u8.wrap(n % 251))

  start = Clock.monotonic()
  for turn in 0..calls {
    // A large prime stride takes the callers in an order that the cache can't follow.
    id = Int(turn) * 1_000_003 % caller_count
    edit caller = callers[id]
    caller.start(message, start, packet => up.push(packet))
    while not up.ends.is_empty() {
      packets += up.ends.size
      up.drain(packet => {
        if server.receive(id, packet, (_, reply) => down.push(reply)).run is some(job) {
          if server.request(job) != message { panic("the request arrives whole") }
          server.answer(job, message, (_, reply) => down.push(reply))
        }
      })

      packets += down.ends.size
      down.drain(packet => {
        outcome = caller.receive(packet, start, reply => up.push(reply))
        if outcome is some(:answered(answer)) and answer == message { answered += 1 }
      })
    }
  }

  nanoseconds = (Clock.monotonic() - start).micros() * 1000 / calls
  Console.print("{answered} of {calls} calls answered in {packets} packets")
  Console.print("{nanoseconds} ns a call")
}
