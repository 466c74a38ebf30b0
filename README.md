# once

Remote calls that run at most once, over a network that loses, repeats and reorders packets. There's no connection: the answer acknowledges the request, and the next call acknowledges the answer. A short call takes two packets. An idle caller is 24 bytes with no timers, and the server remembers it in 20.

The package has no sockets or clocks. You pass it each packet that arrives, with a closure that sends one. `once/wire` is a simulated network to try it on.

Add it with `stet add DIR acme/once`, where DIR is this folder.

```stet
import acme/once { Caller, Server }
import acme/once/wire { Faults, Wire }

const device = 1
const hub = 2

fn main() {
  var wire = Wire.new(seed: 1, faults: Faults { loss: 0.3, repeat: 0.3 })
  var server = Server<Int>.new(boot: 1)  // Int is the type of this network's addresses.
  var caller = Caller.new(id: 7, boot: 1)

  caller.start("open the gate", wire.now, packet => wire.send(device, hub, packet))
  while caller.deadline() is some(deadline) {
    outcome = match wire.receive(deadline) {
      none => caller.tick(wire.now, packet => wire.send(device, hub, packet))
      some(got) if got.target == device =>
        caller.receive(got.bytes, wire.now, packet => wire.send(device, hub, packet))
      some(got) => {
        work = server.receive(got.source, got.bytes, (to, packet) => wire.send(hub, to, packet))
        job = work.run else continue
        Console.print("running: {server.request(job).utf8_lossy()}")
        server.answer(job, "it's open", (to, packet) => wire.send(hub, to, packet))
        none
      }
    }

    match outcome else continue {
      :answered(answer) => Console.print(answer.utf8_lossy())
      :refused(_) | :unreachable => Console.print("it didn't run, so it's safe to call again")
      :stopped | :unknown(_) => Console.print("go and look at the gate")
    }
  }
}
```

A server that keeps running also calls `sweep` about once a second, as demo/main.stet does. Run that with `stet run demo/main.stet`.

## What you have to provide
- **A server's `boot` is never reused.** Save a count, and raise it before each start.
- **Each caller has its own `id`, and its `boot` goes up each time that it's made.** Otherwise it can be handed an earlier call's answer. A Caller makes one call at a time to one server, so use several ids for calls side by side.
- **Every job is ended,** by `answer` or `stop`. It holds a slot until then.
- **The network is trusted.** A checksum catches damage, but nothing is authenticated or encrypted.

## The caller
| Call | What it does |
|-|-|
| `Caller.new(id, boot, server_boot)` | `server_boot` is optional. Without it, the first call takes two more packets to ask for it. |
| `start(request, now, send, settings)` | Starts a call. `settings` is optional. |
| `receive(packet, now, send)` | Takes a packet, and may return the outcome. Pass it packets between calls too. |
| `tick(now, send)` | Retries, probes or gives up. Call it at `deadline()`. |
| `cancel(now, send)` | Asks the server to drop the call. The outcome says how far it had got. |
| `give_up(send)` | Ends the call now, without waiting to hear. |
| `acknowledge(send)` | Lets the server drop the last answer, as before a long sleep. |

| Outcome | The handler |
|-|-|
| `answered(bytes)` | ran once |
| `refused(why)`, `unreachable` | hasn't run, and never will |
| `stopped` | started, and stopped without an answer |
| `unknown(why)` | may have run, or may yet run, but not twice |

`Settings` has `piece_size` (1024 bytes, to which a packet adds 31), `retry_after` (200 ms, doubling up to `max_wait`, 2 s) and `give_up_after` (30 s with no progress). A slow handler is probed for as long as it takes.

After a server restart, each caller's next call is unknown, since it looks like one that the restart interrupted. With `trusts_clock`, it goes ahead if the server's uptime shows that the restart came well before it. Set that only if the caller's clock keeps counting while it's suspended, or a call could run twice.

## The server
| Call | What it does |
|-|-|
| `Server<Address>.new(boot, limits)` | Sets aside the store and the table of callers. `limits` is optional. |
| `receive(source, packet, send)` | Takes a packet, and returns a job to `run`, a job to `cancel`, both or neither. |
| `request(job)`, `is_canceled(job)` | Read a running job. |
| `answer(job, bytes, send)`, `stop(job, send)` | End a job, at once or later. |
| `sweep(now, send)` | Takes back slots from callers that have gone quiet. |

`Limits` has `slots` (256), `max_request` and `max_answer` (4096 bytes), and `max_callers` (4096 different ids in one run). A call that finds no slot, is too large or comes from one caller too many is refused before it runs. An incomplete request loses its slot after `stall_after` (1 minute).

When the store is over three quarters full, and hasn't a slot for every caller, the server asks callers to acknowledge at once, which costs a third packet. Its sweeps also ask for the answers that it's still keeping, with a packet that does nothing else:
- An answer's first ask is due at the second sweep after it was given.
- The server then waits at least 1 second before the next, then 2, then 4, doubling without end. So a silent caller gets at most 10 asks in ten minutes, and 17 in a day.
- An ask that's due goes out if room is short: the store is that full, or a new call has left it so since the last sweep. Otherwise it waits until room is short again.
- The waits start over for a new answer, or when the caller is heard from about that call.

However many asks a caller misses, an unacknowledged answer keeps its slot for the server's whole run, unless you set `abandon_after`.

## What's proved
- One run of a server never starts the same call twice, whatever packets, answers, stops and sweeps it's given (proved.stet).
- It only starts a call whose packet names its own boot number.
- It only sends a refusal for a call that it can no longer start.
- Reading a packet never panics, whatever its bytes.

The server's proofs are checked for `Int` addresses, and for the closures in this folder.

The rest is only tested, mostly with several callers on a wire that loses, repeats, reorders and damages packets while both ends restart. That covers calls getting through at all, a refused call not having run earlier, answers arriving whole, room being kept for them, cancellation, the packet counts, how often the server asks, answers being kept meanwhile, and everything that the caller does, including not sending an interrupted call to a restarted server. Indexes, sums and the store's agreement with the table of callers are checked at run time, and tested with forged packets.

## Speed
bench/main.stet runs both ends on one core, with no network. On the machine where this was written, a 16-byte call took about 0.2 µs, or 0.4 µs among a million callers, and a call of 64 KiB each way took 35 µs.
