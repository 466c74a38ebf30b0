# once

This package lets a small device send a request to a server and get an answer, over a network that loses, repeats and reorders packets. However often a request is repeated, the server runs it at most once, and if the device can't tell whether it ran, it's told so.

It's for requests that mustn't happen twice, such as charging a fare or opening a gate, from devices that can't afford to keep a connection. The answer acknowledges the request, and the next call acknowledges the answer, so a short call takes two packets. An idle caller takes 24 bytes and has no timers, and the server remembers it in 20.

The package has no sockets or clocks. You pass it the time and each packet that arrives, with a closure that sends a packet.

## Making and serving a call
Add the package to your program with `stet add DIR acme/once`, where DIR is this folder. This program makes one call over `once/wire`, a simulated network that comes with the package.

```stet
import acme/once { Caller, Server }
import acme/once/wire { Faults, Wire }

const device = 1
const hub = 2

fn main() {
  var wire = Wire.new(seed: 1, faults: Faults { loss: 0.3, repeat: 0.3 })

  // A real program saves each `boot`, and raises it at every start.
  var server = Server<Int>.new(boot: 1)  // Int is the type of this network's addresses.
  var caller = Caller.new(id: 7, boot: 1)

  caller.start("open the gate", wire.now, packet => wire.send(device, hub, packet))
  while caller.deadline() is some(deadline) {
    outcome = match wire.receive(deadline) {
      none => caller.tick(wire.now, packet => wire.send(device, hub, packet))
      some(got) if got.target == device =>
        caller.receive(got.bytes, wire.now, packet => wire.send(device, hub, packet))
      some(got) => {
        work = server.receive(got.source, got.bytes, (to, packet) => wire.send(hub, to, packet))
        job = work.run else continue
        Console.print("running: {server.request(job).utf8_lossy()}")
        server.answer(job, "it's open", (to, packet) => wire.send(hub, to, packet))
        none
      }
    }

    match outcome else continue {
      :answered(answer) => Console.print(answer.utf8_lossy())
      :refused(_) | :unreachable => Console.print("it didn't run, so it's safe to call again")
      :stopped | :unknown(_) => Console.print("go and look at the gate")
    }
  }
}
```

Although the wire loses and repeats packets, it prints this:

```text
running: open the gate
it's open
```

A server that keeps running also has to call `sweep` about once a second. `stet run demo/main.stet` runs a longer example that does.

### What you have to provide
- **Raise a server's `boot` each time that you make it,** and save that count before it starts. Otherwise a call could run twice.
- **Give each caller its own `id`, and raise its `boot` each time that you call `Caller.new`.** So every device has to keep a boot count. With a reused one, it can be handed an earlier call's answer, and its request may never run. A caller makes one call at a time to one server, so use several ids for calls side by side.
- **End every job,** by `answer` or `stop`. It holds one of the server's slots until then.
- **Use a network that you trust.** A checksum catches damage, but nothing is authenticated or encrypted.

### The caller
| Call | What it does |
|-|-|
| `Caller.new(id, boot, server_boot)` | Makes a caller. If you leave out `server_boot`, the first call takes two more packets to ask for it. |
| `start(request, now, send, settings)` | Starts a call. The [settings](#choosing-the-waits) are optional. |
| `receive(packet, now, send)` | Takes a packet, and may return the outcome. Pass it packets between calls too. |
| `tick(now, send)` | Retries, probes the server or gives up. Call it at `deadline()`. |
| `cancel(now, send)` | Asks the server to drop the call. The outcome says how far it had got. |
| `give_up(send)` | Ends the call now, without waiting to hear. |
| `acknowledge(send)` | Lets the server drop the last answer, as before a long sleep. A timeout doesn't cancel a job, but this then does. |
| `save()`, `Caller.restore(edit bytes)` | Keep an idle caller [while its device is off](#devices-that-sleep). |

Every call ends with one of these outcomes.

| Outcome | What it means |
|-|-|
| `answered(bytes)` | The handler ran once. |
| `refused(why)`, `unreachable` | The handler hasn't run and never will. To try again, start a new call. |
| `stopped` | The handler started, and stopped without an answer. |
| `unknown(why)` | The handler may have run, or may yet run, but not twice. |

### The server
| Call | What it does |
|-|-|
| `Server<Address>.new(boot, limits)` | Makes a server, and sets aside its memory. The limits are optional. |
| `receive(source, packet, send)` | Takes a packet, and returns a job to `run`, a job to `cancel`, both or neither. |
| `request(job)`, `is_canceled(job)` | Read a running job. |
| `answer(job, bytes, send)`, `stop(job, send)` | End a job, at once or later. |
| `sweep(now, send)` | Takes back room from callers that have gone quiet, and shelves the answers that now fit. |
| `free_slots()`, `free_units()`, `room_for_callers()` | Say how much room is left. |
| `raise_max_callers(number)`, `set_abandon_after(time)` | Change those two limits while it runs. `server.limits` has the ones in force. |

A server's *run* lasts from `Server.new` until it's made again. Each call takes a *slot*, which holds its request and then its answer, and the server keeps that answer in case it's lost. A short answer moves to the *shelf*, which is made of 32-byte *units*, and frees its slot. A call that finds no free slot, is too large or comes from one caller too many is refused before it runs.

| In `Limits` | Default | What it limits |
|-|-|-|
| `slots` | 256 | The calls in progress, and the answers that aren't on the shelf. |
| `max_request`, `max_answer` | 4,096 bytes | The size of a message. |
| `max_callers` | 4,096 | The different ids in one run. |
| `shelf_units` | 8,192 | The size of the shelf. With none, every answer keeps its slot. |
| `max_shelved` | 512 bytes | The longest answer that the shelf takes. |
| `stall_after` | 1 minute | How long an incomplete request keeps its slot once its caller is silent. |
| `abandon_after` | off | How long an answer is kept once its caller is silent. |

## What's proved
The compiler proves these for any packets, in any order, and any use of the methods between them. proved.stet has the laws about whole runs, and the other claims are on the methods themselves.

**The server**
- One run never starts the same call twice, and only starts a call whose packet names its own boot number.
- One run never both starts a call and sends a refusal of it, in either order.
- A new call from a caller that it remembers gets a slot, if it's within `max_request` and one is free.
- It never remembers more callers than its present limit, and `room_for_callers()` is exactly the difference.
- It only says `too_many_callers` when it has no room for one. At the moment when it says `boot_too_low(boot)`, it would take any call of that caller's with a higher boot number as a new one.
- Raising `max_callers` fails just if the number is lower, and a lower or equal one changes nothing. Neither that nor setting `abandon_after` changes another limit, or any remembered call, slot, unit, address or wait.
- A job can be answered until it has been, or is stopped, and any answer within `max_answer` is accepted.
- That answer is kept, byte for byte, until a packet from its caller acknowledges it or names a later call. Otherwise only `sweep` drops it, and only if the silence that's recorded for it has reached the `abandon_after` then in force.
- Each piece of an answer that it sends is cut from what the handler gave to that call.
- When it tries to shelve an answer, that works just if the answer is within `max_shelved` and enough units are free, however scattered. It takes exactly that many, and frees a slot.
- Once every job has ended, and every call has been acknowledged, refused or stopped, all slots and units are free.
- The uptime that it reports is never more than the time from its first sweep to its latest.

**The caller**
- Its calls' numbers only go up, and stay within those of its boot number, however often it's saved and restored.
- Saving works just when it's idle, and restoring those bytes gives back the very same caller, as does a save that fails. Restoring leaves its bytes all zero, and refuses bytes that are.
- When another run of the server responds to a call that has been sent, the outcome is `unknown(server_restarted)`, and the call is sent no further. The one exception needs [`trusts_clock`](#when-the-server-restarts), no earlier response to the call, and an uptime of more than twice the call's age plus two seconds. Even then, a request never goes back to a run with a lower boot number.
- Without `trusts_clock`, every piece of a request names the same run, so no other run can start it. It then only reports `refused` or `unreachable` if it never sends the request, or that run has refused it.
- With a `time_limit`, its deadline is never later than that, and any tick from then on ends the call as a timeout, and sends nothing.
- If the pieces that come for a call are all cut from one answer, it returns that answer or none.
- It only sends an acknowledgment, or a later call, when it has finished with the call that this releases, and never for another caller.

**Both**
- Nothing in them panics or loops for ever, unless memory runs out or your own `send` does.
- A well-formed packet reads back as it was written.

**Where the proofs stop**
- Each end is proved alone. A rule about both, such as that a call never runs twice across a restart, also depends on [what you have to provide](#what-you-have-to-provide), and on what `trusts_clock` needs if you set it.
- A packet or a save that passes its checksum is taken to be what was written. About one in 2^32 badly damaged ones would pass.
- The laws, and the claims on `Server` and on methods that take `send`, are proved for `Int` addresses and this folder's closures. Those on the table of callers, the slots and the shelf don't depend on either. Any guard that was proved from a claim is still checked at run time too.
- Your program's release proves a few of these claims again for its own types, which can add a minute or two the first time.

## What's only tested
The following is tested and not proved, mostly with several callers on a wire that loses, repeats, reorders and damages packets, while both ends restart, the limit on callers is raised, and callers move and are saved.
- Calls get through at all. A request reaches the handler whole, a kept answer is sent again, and a restarted server says so.
- Damage is noticed, and packets go to the right address.
- Cancellation works, and `stopped` is true.
- New callers are let in up to `max_callers`, before or after a raise. Few are mistaken for one that was turned away, and the way in stays open until the next call arrives.
- The packet counts are as given here, and so are the caller's retries and giving up, and the server's asks.
- The advice on slow links works, and on a link that keeps packets in order, a piece is only sent again if it was lost.
- A caller's silence is recorded rightly, and `stall_after` and `abandon_after` take effect when they run out.
- Shelving is tried for each new answer, and at the end of each sweep.
- With `trusts_clock`, whole calls work, and one that's reported as `refused` never runs.
- The sample sensor works, and none of its readings runs twice.
- An idle caller, the shelf and a raised limit take the memory given here, by the runtime's estimate.

## Running a fleet

### Choosing the waits
| In `Settings` | Default | What it sets |
|-|-|-|
| `piece_size` | 1,024 bytes | The most of a message that goes in one packet, which adds 31 bytes. |
| `retry_after` | 200 ms | The wait before the first retry. |
| `max_wait` | 2 s | Where the waits stop doubling. They also stop at a quarter of `give_up_after`. |
| `give_up_after` | 30 s | How long to try with no progress. Keep it well over `retry_after`, or the caller gives up before it has retried. |
| `time_limit` | off | How long a whole call may take. |
| `trusts_clock` | off | Whether a call may go ahead [after a restart](#when-the-server-restarts). |

A slow handler counts as progress, so it's probed for as long as it takes unless you set `time_limit`. That runs by the caller's clock from `start`, and nothing extends it. The call then ends as `unknown(timed_out)`, or as `unreachable` if its request was never sent.

The waits don't adapt to the network. A message of several pieces is retried by a 29-byte probe, which finds the pieces that were lost. But a message of one piece is sent whole at every retry, and on a slow link those copies can crowd out later calls, which then run and end as unknown.

**The defaults serve a link of 6,000 bit/s** or more each way, not counting your network's own headers, if one caller has it to itself and messages are at most 4,096 bytes. Below about 5,000, calls in a row with a full piece each way time out.

**On a slower or shared link,** work out how long it takes to carry two full packets, or 17,000 bits, for each caller that may be calling at once. Scale the 17,000 up if you raise `piece_size`, and add the link's own delay there and back. Use this rule for longer requests too, since one shows no progress until a batch of 32 pieces has arrived.
- Set `retry_after` and `max_wait` to at least that time.
- Set `give_up_after`, and the server's `stall_after`, to at least 40 times it. Any `time_limit` has to allow for these waits too.

So one caller at 4,800 bit/s waits 3.6 s and gives up after 144 s, and 100 that share 250 kbit/s wait 7 s and give up after 280 s.

### When the server restarts
After a restart, each caller's next call is unknown, since it looks like one that the restart interrupted. With `trusts_clock`, it goes ahead if the server's uptime, which sweeps count, shows that the restart came well before it. **That could run a call twice** unless both of these hold:
- The caller's clock keeps counting at half speed or better throughout a call, even while the device is suspended. It's right to the nearest second, and is read after each packet arrives.
- One run of the server ends before the next is made. So a standby mustn't be swept before it takes over.

### Devices that sleep
`save()` ends an idle caller, and returns a `Save`, which is an array of `save_size` (21) bytes. The restored caller sends just the packets that the saved one would have, even in another process with a fresh clock, and needs no new boot count.
- **Never restore a second copy of a save,** which does the same harm as a reused boot count. Restoring wipes the bytes that you pass it, even if it refuses them as `wiped`, `damaged` or of the `wrong_length`. If those were a copy, erase the original before the caller sends anything, or a power failure would leave it behind.
- `save` takes the caller, so code that uses it afterward doesn't compile. During a call it fails with `Busy`. Catch that as `busy`, and go on with `take busy.caller`, whose call is undisturbed.

[demo/sensor.stet](demo/sensor.stet) is a sample sensor to copy. It trusts its clock, and only writes to flash when it has no save to restore, or is refused as `boot_too_low`.
- A restart of the server costs it a reading only if it interrupts the call, or comes within about 4 seconds before it, or up to about a minute if packets are being lost. That reading is `unknown`, and isn't sent again.
- Each call takes at most a minute. A waking makes one, or two if the first is refused as `boot_too_low`.
- If its caller has run out of call numbers, the waking fails, and the next one starts afresh.

### Making room for more callers
A server remembers every id that has called in its run, even a device that has since been replaced. So watch `room_for_callers()`, and call `raise_max_callers` before that reaches 0, as [demo/hub.stet](demo/hub.stet) does. A lower number fails with `below_present_limit`. A raise sends nothing and is part of the same run, so callers don't notice it. It doesn't enlarge the slots or the shelf, and the next run starts with whatever `Limits` you give it.

A raise sets aside 20 bytes for each added caller, though the system may only supply the pages as they're used. It rebuilds the table of callers, so meanwhile it also needs the old table and 128 KB more, and the server does nothing else. **Raise it in large steps,** since the time goes by the size of the whole table, unless the number is the same. **Keep a ceiling,** since a limit that there's no memory for stops the program, as it would in `Server.new`.

| A full server's limit, raised | Time | Added memory | Both tables at once |
|-|-|-|-|
| from 4,096 to 5,120 | 0.3 ms | 20 KB | 184 KB |
| from 1 million to 1.25 million | 19 ms | 5 MB | 45 MB |
| from 100 million to 125 million | 2.7 s | 500 MB | 4.5 GB |

**If you raise it late,** the calls that were turned away as `too_many_callers` stay refused, however late a copy comes. For that, every server keeps a 128 KB summary of them. It has no ids, so it can mistake another call for one of them, whether from a new caller or from one that was turned away. Callers that the server already remembers are never affected.

| Different callers turned away | Callers that are then mistaken for them, at worst |
|-|-|
| none | none |
| 304 | about 1 in 7 million |
| 1,000 | about 1 in 2,000 |
| 4,000 | about 3 in 10 |
| 10,000 | nearly all |

Such a call is refused as `boot_too_low(boot)`. **The way in** is to save a boot count that's higher than that `boot`, make the caller again with it, and call again, as the sample sensor does. Just adding one to the count may not be enough, and nor may calling again under the same one. The new call gets in unless the server has since run out of room for callers, or has no free slot.

**There's no way in** if that `boot` is 2^32 - 1, which only happens once callers with that very boot number have been turned away. The caller then needs another id, or the server a restart. So keep boot counts well below it, and don't take erased flash for a count.

### Sizing the shelf and the slots
An answer is shelved before it's sent, and takes its length rounded up to whole units, and at least one. If too few units are free, it stays in its slot until a sweep finds room for it.

**To size the shelf,** count the answers that won't be acknowledged, multiply by the units in one, and add a third, so that it's never crowded. So 2,000 sensors with answers of up to 32 bytes need 2,667 units, and the default is enough for 6,144.
- **Count replaced devices too.** There's one such answer for each caller that sleeps without acknowledging, and one for each that has left during the server's run. So 4,000 sensors, with 20 replaced a day, leave 11,300 after a year, and no fixed size lasts for ever unless you [abandon answers](#abandoning-answers).
- **An answer that's longer than `max_shelved` holds a slot instead.** One lost acknowledgment keeps that slot until its device next wakes, or for good. So add a slot for each such answer to those for the calls in progress, or raise `max_shelved` and count 32 units for a 1,000-byte answer, or abandon them.

The shelf's memory never grows. Allow 144 bytes a unit with `Int` addresses, or 1.2 MB by default, and more for an address that's larger or owns memory. There's also one buffer of at most `max_shelved` bytes. A shelved answer is copied there whole for each batch that's sent, so leave answers of over 100 KB or so in slots.

The slots and the shelf are each *crowded* when over three quarters full, unless there's a slot for every caller that the present limit allows. If an answer is kept in a crowded place, the server asks its caller to acknowledge at once, which costs a third packet. Its sweeps also ask for the answers that it's still keeping, with a packet that does nothing else:
- The first ask is due at the second sweep after the answer was given. The server then waits at least 1 second, then 2, then 4, doubling without end. So a silent caller gets at most 10 asks in ten minutes, and 17 in a day.
- An ask that's due waits until room is short where that answer is kept. That means that the place is crowded, or has been left so since the last sweep began, by a new call for the slots, or by shelving for the shelf.
- The waits start over for a new answer, or when the caller is heard from about that call, but not when an answer moves to the shelf.

### Abandoning answers
However many asks a caller misses, its answer keeps its room for the server's whole run, unless you set `abandon_after`. Give that in `Limits`, or call `set_abandon_after` to set it, change it or turn it off with `none`. The change itself sends and drops nothing. The next sweep drops each answer whose caller has been silent for the new time, counting from before the change too. A caller that then retries gets `unknown(forgotten)`, and its handler doesn't run again. Its id still counts toward `max_callers`.

Choose a time between these two:
- **It should be longer than a caller may be silent and still want its answer.** That's twice its `give_up_after`, plus any time that it may sleep in the middle of a call. The sleep between calls doesn't count, so five minutes is plenty for the sample sensor, even if it reports once a day.
- **It should be short enough that all the answers given in that time fit.** Size the shelf and the slots for those, at the busiest time, in place of one for every caller. 4,000 sensors that are spread over a day are given 14 in five minutes, but if they all wake together it's 4,000.

### Mixing versions
Both ends need this version of the packets for a message of several pieces. A call of one piece each way also works with an earlier one, unless it's refused as `boot_too_low`.

### Speed
bench/main.stet runs both ends on one core, with no network. On the machine where this was written, a 16-byte call took about 0.2 µs, or 0.4 µs among a million callers, and a call of 64 KiB each way took 35 µs. Shelving adds about 0.03 µs to a call with a 16-byte answer, and 0.1 µs with a 500-byte one. bench/raise.stet times raising the limit on callers.
