# once

Remote calls that run at most once, over a network that loses, repeats and reorders packets. There's no connection: the answer acknowledges the request, and the next call acknowledges the answer. A short call takes two packets. An idle caller is 24 bytes with no timers, and the server remembers it in 20. A device that switches off can save it in 21.

The package has no sockets or clocks. You pass it each packet that arrives, with a closure that sends one. `once/wire` is a simulated network to try it on.

Add it with `stet add DIR acme/once`, where DIR is this folder.

```stet
import acme/once { Caller, Server }
import acme/once/wire { Faults, Wire }

const device = 1
const hub = 2

fn main() {
  var wire = Wire.new(seed: 1, faults: Faults { loss: 0.3, repeat: 0.3 })

  // A real program saves each `boot`, and raises it at every start.
  var server = Server<Int>.new(boot: 1)  // Int is the type of this network's addresses.
  var caller = Caller.new(id: 7, boot: 1)

  caller.start("open the gate", wire.now, packet => wire.send(device, hub, packet))
  while caller.deadline() is some(deadline) {
    outcome = match wire.receive(deadline) {
      none => caller.tick(wire.now, packet => wire.send(device, hub, packet))
      some(got) if got.target == device =>
        caller.receive(got.bytes, wire.now, packet => wire.send(device, hub, packet))
      some(got) => {
        work = server.receive(got.source, got.bytes, (to, packet) => wire.send(hub, to, packet))
        job = work.run else continue
        Console.print("running: {server.request(job).utf8_lossy()}")
        server.answer(job, "it's open", (to, packet) => wire.send(hub, to, packet))
        none
      }
    }

    match outcome else continue {
      :answered(answer) => Console.print(answer.utf8_lossy())
      :refused(_) | :unreachable => Console.print("it didn't run, so it's safe to call again")
      :stopped | :unknown(_) => Console.print("go and look at the gate")
    }
  }
}
```

A server that keeps running also calls `sweep` about once a second, as demo/main.stet does. Run that with `stet run demo/main.stet`.

## What you have to provide
- **A server's `boot` goes up each time that it's made.** Save a count, and raise it before each start.
- **One run of a server ends before the next is made.** With `trusts_clock`, a standby that's already being swept could run a call again when it takes over.
- **Each caller has its own `id`, and its `boot` goes up each time that it's made by `Caller.new`.** So every device has to keep a boot count. With a reused one, it can be handed an earlier call's answer, so a request may be reported as answered and never run. A Caller makes one call at a time to one server, so use several ids for calls side by side.
- **Never restore a second copy of a save.** Both callers would use the same call numbers, which does the same harm as a reused boot count. Restoring can only wipe the bytes that you pass it.
- **Every job is ended,** by `answer` or `stop`. It holds a slot until then.
- **The network is trusted.** A checksum catches damage, but nothing is authenticated or encrypted.

## The caller
| Call | What it does |
|-|-|
| `Caller.new(id, boot, server_boot)` | `server_boot` is optional. Without it, the first call takes two more packets to ask for it. |
| `start(request, now, send, settings)` | Starts a call. `settings` is optional. |
| `receive(packet, now, send)` | Takes a packet, and may return the outcome. Pass it packets between calls too. |
| `tick(now, send)` | Retries, probes or gives up. Call it at `deadline()`. |
| `cancel(now, send)` | Asks the server to drop the call. The outcome says how far it had got. |
| `give_up(send)` | Ends the call now, without waiting to hear. |
| `acknowledge(send)` | Lets the server drop the last answer, as before a long sleep. A timeout doesn't cancel a job, but this then does. |
| `save()` | Ends an idle caller, and returns it as a `Save`, an array of `save_size` (21) bytes. During a call, it fails with `Busy`. |
| `Caller.restore(edit bytes)` | Brings a saved caller back, and wipes the bytes, even if it refuses them. It fails if they're `wiped`, `damaged` or of the `wrong_length`. |

| Outcome | The handler |
|-|-|
| `answered(bytes)` | ran once |
| `refused(why)`, `unreachable` | hasn't run, and never will |
| `stopped` | started, and stopped without an answer |
| `unknown(why)` | may have run, or may yet run, but not twice |

`Settings` has `piece_size` (1024 bytes, to which a packet adds 31), `retry_after` (200 ms, doubling up to `max_wait`, 2 s) and `give_up_after` (30 s with no progress). A slow handler is probed for as long as it takes, unless you set `time_limit`. The waits also stop doubling at a quarter of `give_up_after`, to leave time for several tries. Keep `retry_after` well under `give_up_after`, or the caller gives up before it has retried or probed.

`time_limit` is off by default. It limits a whole call, by the caller's clock from `start`. Progress, a greeting and canceling don't extend it, and `deadline()` is never later. The first tick at or after it sends nothing, and ends the call as a timeout does: `unknown(timed_out)`, or `unreachable` if the request was never sent.

After a server restart, each caller's next call is unknown, since it looks like one that the restart interrupted. With `trusts_clock`, it goes ahead if the server's uptime shows that the restart came well before it. Set that only if the caller's clock keeps counting while it's suspended, or a call could run twice.

### Slow and shared links
A message of several pieces is never sent again on a guess. A retry is a 29-byte probe, whose response comes in behind the pieces, and only those that are still missing then are sent again. But a message of one piece is sent whole at every retry, and on a slow link those copies can crowd out later calls, which then run and end as unknown.

**The defaults serve a link of 6,000 bit/s** or more each way, that one caller has to itself, with messages of up to 4,096 bytes. That doesn't count your network's own headers. Below about 5,000, calls in a row with a full piece each way time out.

**On a slower or shared link,** allow the time that it takes to carry two full packets, or 17,000 bits, for each caller that may be calling at once. Add the link's own delay there and back, and scale the 17,000 up if you raise `piece_size`.
- Set `retry_after` and `max_wait` to at least that time.
- Set `give_up_after`, and the server's `stall_after`, to at least 40 times it.

So one caller at 4,800 bit/s waits 3.6 s and gives up after 144 s, and 100 that share 250 kbit/s wait 7 s and give up after 280 s. Any `time_limit` has to allow for those waits too. Use that rule for longer requests too, since one shows no progress until a batch of 32 pieces has arrived.

Both ends need this version of the package for a message of several pieces. A call of one piece each way also works with an earlier one, unless it's refused as `boot_too_low`.

## A sensor that sleeps
A restored caller sends just the packets that the saved one would have, even in another process with a fresh clock. It needs no new boot count, so a sensor only writes to flash when it has no save to restore, or is refused as [`boot_too_low`](#making-room-for-more-callers). This is demo/sensor.stet:

```stet
import acme/once { Caller, Outcome, Save, Settings }

// Trusting the clock gets a reading through to a server that restarted while the sensor slept.
// A reading could run twice unless `Board.now` is as it says below, and each run of the server has
// a higher boot number than the last, and is only made once that one has ended. The server also has
// to be swept, since that's how it counts its uptime.
//
// The time limit keeps a job that's never ended from running the battery down.
const settings = Settings { trusts_clock: true, time_limit: 1m }

pub port Board {
  // Sets a count in flash to one more than itself or `past`, whichever is higher. Returns it once
  // it's safely written.
  raise_boot_count(past: u32) -> u32

  // From the start of a waking to its end, this keeps counting at half speed or better, even if
  // the board dozes in `listen`. It's right to the nearest second. It may restart between wakings.
  now() -> MonotonicTime
  send(packet: [u8])

  // Returns the next packet, or none at the deadline.
  listen(deadline: MonotonicTime) -> List<u8>?
}

// `retained` is the memory that lasts through sleep, and not a copy of it.
pub fn wake(id: u32, reading: [u8], edit retained: Save) -> Outcome {
  // This falls back at the first waking, or if the power failed during the last.
  var caller = Caller.restore(edit retained) catch _ { Caller.new(id, Board.raise_boot_count(0)) }
  var outcome = call(edit caller, reading)

  // A refused call never runs, so it's safe to send its reading again.
  if outcome is :refused(:boot_too_low(boot)) and boot < u32.max_value() {
    caller = Caller.new(id, Board.raise_boot_count(past: boot))
    outcome = call(edit caller, reading)
  }

  retained = caller.save()
  outcome
}

fn call(edit caller: Caller, reading: [u8]) -> Outcome {
  var outcome: Outcome? = none
  caller.start(reading, Board.now(), packet => Board.send(packet), settings)
  while caller.deadline() is some(deadline) {
    if Board.listen(deadline) is some(got) {
      outcome = caller.receive(got, Board.now(), packet => Board.send(packet))
    }

    // It ticks after a packet too, or a busy channel could keep it from ever doing so.
    outcome = outcome else caller.tick(Board.now(), packet => Board.send(packet))
  }

  outcome else panic("a call ends with an outcome")
}
```

- A restart of the server costs a reading only if it interrupts the call, or comes just before it: within about 4 seconds, or up to about a minute if packets are being lost. That reading is `unknown`, and isn't sent again.
- Each call takes at most a minute. A waking makes one, or two if the first is refused as `boot_too_low`.
- If you have to copy a save out of where it's kept, erase it there before the restored caller sends anything. Otherwise a power failure would leave a second copy.
- A caller that has run out of numbers fails at `start`. That leaves `retained` wiped, so the next waking starts afresh.
- `save` takes the caller, so code that uses it afterward doesn't compile. If a call may be in progress, catch the failure as `busy`, and go on with `take busy.caller`, whose call is undisturbed.

## The server
| Call | What it does |
|-|-|
| `Server<Address>.new(boot, limits)` | Sets aside the slots, the shelf and the table of callers. `limits` is optional. |
| `receive(source, packet, send)` | Takes a packet, and returns a job to `run`, a job to `cancel`, both or neither. |
| `request(job)`, `is_canceled(job)` | Read a running job. |
| `answer(job, bytes, send)`, `stop(job, send)` | End a job, at once or later. |
| `sweep(now, send)` | Takes back room from callers that have gone quiet, and then shelves the answers that now fit. |
| `free_slots()`, `free_units()` | Say how much room is left in the slots, and on the shelf. |
| `room_for_callers()` | Says how many more callers it can remember. |
| `raise_max_callers(max_callers)` | Sets a higher limit on callers. The same number changes nothing, and a lower one fails with `below_present_limit`. |
| `set_abandon_after(time)` | Sets the time after which a silent caller's answer is dropped, or turns that off with `none`. |

`Limits` has `slots` (256), `max_request` and `max_answer` (4096 bytes), and `max_callers` (4096 different ids in one run, until you raise it). A call that finds no slot, is too large or comes from one caller too many is refused before it runs. An incomplete request loses its slot after `stall_after` (1 minute).

### Making room for more callers
A server remembers every id that has called in its run, even a device that has since been replaced. So watch `room_for_callers()`, and raise the limit before that reaches 0. This is demo/hub.stet:

```stet
import acme/once { Server, Work }

// Takes in a packet, and makes more room if it's running low. A packet brings at most one new
// caller, so nobody is turned away until the limit has reached `ceiling`.
pub fn receive(
  edit server: Server<Int>,
  ceiling: u32,
  source: Int,
  packet: [u8],
  send: fn(Int, [u8]),
) -> Work {
  limit = server.limits.max_callers
  if server.room_for_callers() <= limit / 10 and limit < ceiling {
    server.raise_max_callers(limit + min(limit / 4 + 1, ceiling - limit))
    Log.line("raised the limit to {server.limits.max_callers} callers, of at most {ceiling}")
  }

  server.receive(source, packet, send)
}
```

A raise sends nothing, restarts no wait, and leaves every call and answer as it was. It's the same run, so no caller needs a new greeting. `server.limits` has the new limit, and whether there's a slot for every caller goes by it. The slots and the shelf don't grow, so size the shelf for the callers that you expect. The next run starts with whatever `Limits` you give it.

**Its memory** is 20 bytes for each added caller, set aside by the raise, though the system may only supply the pages as they're used. The table of callers is rebuilt, so until the raise returns it also needs the old one, at 20 bytes for each caller of the old limit, and 128 KB more. A limit that there's no memory for stops the program, as it would in `Server.new`, so keep a ceiling.

**Its time** goes by the size of the whole table, and not by how much is added, and the server does nothing else meanwhile. So raise it in large steps. Setting the same number costs nothing.

| A full server's limit, raised | Time | Added memory | Both tables at once |
|-|-|-|-|
| from 4,096 to 5,120 | 0.3 ms | 20 KB | 184 KB |
| from 1 million to 1.25 million | 19 ms | 5 MB | 45 MB |
| from 100 million to 125 million | 2.7 s | 500 MB | 4.5 GB |

**If callers were turned away first,** those calls stay refused, however late a copy comes. For that, every server keeps a 128 KB summary of the calls that it has turned away in its run. It has no ids, so it can take another call for one of them, whether that's a new caller's, or the next call of one that was turned away. A server that's raised before it turns anyone away never does, and callers that it already remembers are never affected.

| Different callers turned away | Callers that are then mistaken for them, at worst |
|-|-|
| 304 | about 1 in 7 million |
| 1,000 | about 1 in 2,000 |
| 4,000 | about 3 in 10 |
| 10,000 | nearly all |

Such a call is refused as `boot_too_low(boot)`, and only a full server says `too_many_callers`. **The way in** is to save a boot count that's higher than that `boot`, make the caller again with it, and call again, as [the sample sensor](#a-sensor-that-sleeps) does. Just adding one to the count may not be enough, and nor may calling again under the same one. The new call gets in unless the server has run out of room for callers since the refusal. Like any call, it also needs a slot.

**There's no way in** if that `boot` is 2^32 - 1, since no count is higher. That only happens once callers with that very boot number have been turned away. The caller then needs another id, or the server a restart. So keep boot counts well below it, and don't take erased flash for a count.

### The shelf
`Limits` also has `shelf_units` (8192 units of 32 bytes) and `max_shelved` (512 bytes). An answer that's no longer than `max_shelved` is shelved before it's sent, which frees its slot. It takes its length rounded up to whole units, and at least one, and any free units will do. If too few are free, it stays in its slot until a sweep finds room for it. A new call always needs a free slot. With no units, every answer keeps its slot.

**To size it,** count the answers that won't be acknowledged, multiply by the units in one, and add a third, so that it's never crowded. So 2,000 sensors with answers of up to 32 bytes need 2,667 units, and the default is enough for 6,144.
- **Count replaced devices too.** There's one such answer for each caller that sleeps without acknowledging, and one for each that has left during the server's run. So 4,000 sensors, with 20 replaced a day, leave 11,300 after a year, and no fixed size lasts for ever. [Abandoning answers](#abandoning-answers) stops that growth, but `max_callers` still has to count every id.
- **An answer that's longer than `max_shelved` holds a slot instead.** Asking doesn't get them all back, since one lost acknowledgment keeps a slot until its device next wakes, or for good. So add a slot for each such answer to those for the calls in progress, or raise `max_shelved` and count 32 units for a 1,000-byte answer, or abandon them.

**Its memory** is set aside at the start, and never grows. Allow 144 bytes a unit with `Int` addresses, or 1.2 MB by default, since each unit has room for a call's record and an address beside its 32 bytes. A larger address adds to that, and so does any memory that an address owns. There's also one buffer of at most `max_shelved` bytes. A shelved answer is copied there whole for each batch that's sent, so leave answers of over 100 KB or so in slots.

### Asking for acknowledgments
The slots and the shelf are each crowded when over three quarters full, unless there's a slot for every caller. If an answer is kept in a crowded place, the server asks its caller to acknowledge at once, which costs a third packet. Its sweeps also ask for the answers that it's still keeping, with a packet that does nothing else:
- An answer's first ask is due at the second sweep after it was given.
- The server then waits at least 1 second before the next, then 2, then 4, doubling without end. So a silent caller gets at most 10 asks in ten minutes, and 17 in a day.
- An ask that's due goes out if room is short where that answer is kept: the place is crowded, or has been left so since the last sweep began, by a new call for the slots, or by shelving for the shelf. Otherwise it waits until room is short again.
- The waits start over for a new answer, or when the caller is heard from about that call. They don't when an answer moves to the shelf.

However many asks a caller misses, an unacknowledged answer keeps its slot or its units for the server's whole run, unless you set `abandon_after`.

### Abandoning answers
`abandon_after` is off by default. Give it in `Limits`, or call `set_abandon_after` to set it, change it or turn it off while the server runs, and `server.limits` reports it. The change sends and drops nothing. The next sweep drops each answer whose caller has been silent for the new time, counting from before the change too. A caller that then retries gets `unknown(forgotten)`, and its handler doesn't run again.

**To choose the time,** keep it between these two:
- **Longer than a caller may be silent and still want its answer.** That's twice its `give_up_after`, plus any time that it may sleep in the middle of a call. The sleep between calls doesn't count, so five minutes is plenty for the sample sensor, even if it reports once a day.
- **Short enough that all the answers given in that time fit.** Size the shelf and the slots for those, at the busiest time, in place of one for every caller. 4,000 sensors that are spread over a day are given 14 in five minutes, but if they all wake together it's 4,000.

## What's proved
These hold for any packets, in any order, and any use of the methods between them. proved.stet has the laws about whole runs, and calls.stet, server.stet and caller.stet have the claims on single methods.

**The server**
- One run never starts the same call twice, and only starts a call whose packet names its own boot number.
- One run never both starts a call and sends a refusal of it, in either order, however its limit on callers is raised in between.
- A new call that's within `max_request` gets a slot if one is free, provided that the server already remembers its caller. That a new caller is let in while there's room for it is only tested, and [can take a new boot number](#making-room-for-more-callers).
- It only says `too_many_callers` when it has no room for one. When it says `boot_too_low(boot)`, it would then take any call of that caller's with a higher boot number as a new one. That this lasts until the call arrives is only tested.
- It never remembers more callers than its present limit, and `room_for_callers()` is exactly the difference.
- Raising the limit fails just if the number is lower, and a lower or equal one changes nothing. A higher one sets that limit and no other, and leaves every remembered call, slot, unit, address and wait as it was.
- A job can be answered until it has been, or is stopped, and any answer within `max_answer` is accepted.
- That answer is kept, byte for byte, in its slot or on the shelf, until a packet from its caller acknowledges it or names a later call. Otherwise only a sweep drops it, once the silence that's recorded for it has reached the `abandon_after` then in force. Recording that silence is only tested.
- Setting `abandon_after` changes no other limit, and leaves every remembered call, slot, unit, address and wait as it was.
- Each piece of an answer that it sends is cut from what the handler gave to that call.
- When it tries to shelve an answer, that works just if the answer is within `max_shelved` and enough units are free, however scattered. It takes exactly that many, and frees a slot.
- Once every job has ended, and every call has been acknowledged, refused or stopped, all slots and units are free. A caller that never acknowledges can keep its room for the whole run.
- The uptime that it reports is never more than the time from its first sweep to its latest.

**The caller**
- Its calls' numbers only go up, and stay within those of its boot number, however often it's saved and restored.
- Saving works just when it's idle, and restoring those bytes always gives back the very same caller. A save that fails hands the caller back unchanged.
- Restoring leaves its bytes all zero, and refuses bytes that are.
- When another run of the server responds to a call that has been sent, the outcome is `unknown(server_restarted)`, and the call is sent no further. The one exception needs `trusts_clock`, no earlier response to the call, and an uptime of more than twice the call's age plus two seconds.
- Even then, a request never goes back to a run with a lower boot number.
- Without `trusts_clock`, every piece of a request names the same run, so no other run can start it.
- Without `trusts_clock`, it only reports `refused` or `unreachable` if it never sends the request, or the run that it was sent to has refused it.
- With a `time_limit`, its deadline is never later than that, and any tick from then on ends the call as a timeout, and sends nothing.
- If the pieces that come for a call are all cut from one answer, it returns that answer or none.
- It only sends an acknowledgment, or a later call, when it has finished with the call that this releases, and never for another caller.

**Both**
- Nothing in them panics or loops for ever, unless memory runs out or your own `send` does.
- A well-formed packet reads back as it was written.

**Where the proofs stop**
- Each end is proved alone. A rule about both, such as that a call never runs twice across a restart, also needs what you have to provide, above.
- With `trusts_clock`, that rule also needs a caller's clock that runs at half speed or better, and is read after each packet arrives. It's then only tested that a call reported as `refused` never runs.
- A packet or a save that passes its checksum is taken to be what was written. Damage is only tested, and about one in 2^32 badly damaged ones would pass.
- The laws in proved.stet, and the claims on methods that take `send`, are checked for `Int` addresses and this folder's closures. The ledger, the store and the shelf don't depend on either. The guards that were proved from claims are still checked at run time too.
- A program's release proves a few of these claims again for its own types, which can add a minute or two the first time. slow/importer.sh tries one.

## What's only tested
Mostly with several callers, on a wire that loses, repeats, reorders and damages packets while both ends restart, the limit on callers is raised, and callers change address and are saved and restored:
- calls getting through at all, including a kept answer being sent again, and a restarted server saying so
- a request reaching the handler whole, cancellation, and that `stopped` is true
- that the server takes new callers up to `max_callers`, before or after a raise, and how often it mistakes one for a caller that it turned away
- which address a packet goes to
- the packet counts, and how often the server asks
- slow and shared links, and that a piece is only sent again if it was lost, on a link that keeps packets in order
- when `stall_after` and `abandon_after` run out
- that shelving is tried for each new answer, and at the end of each sweep
- the caller's retries and giving up, and whole calls with `trusts_clock`
- the sample sensor, including that none of its readings runs twice
- the size of an idle caller at each end, of the shelf, and of a server after a raise, by the runtime's estimate

## Speed
bench/main.stet runs both ends on one core, with no network. On the machine where this was written, a 16-byte call took about 0.2 µs, or 0.4 µs among a million callers, and a call of 64 KiB each way took 35 µs. Those are without the shelf. Shelving adds about 0.03 µs to a call with a 16-byte answer, and 0.1 µs with a 500-byte one. bench/raise.stet times raising the limit on callers.
