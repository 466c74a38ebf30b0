# Reviews

## 2027-01-07, of 9b8a721
Tried, from callers that aren't committed: the ticket's fleet with its limit raised early and late; late copies of 10,000 turned-away calls after a raise; 20,000 raises of one; a million callers with evenly spaced ids; messages of 0 bytes to 100 MB, in pieces of 1 to 65,535 bytes; 400 more runs on the bad wire, with other piece sizes and timeouts; an importer whose `send` calls the other end; and the gaps that README.md names. Outside those gaps, no call ran twice, no answer was wrong or lost, and nothing panicked.

### Bugs
Both are part of the open question in NOTES.md, so the owner has to decide. Limits are the defaults, and nothing is lost on the wire.

1. **After a late raise, working sensors are still refused although there's room, for as long as the server runs.**
   - Input: the ticket's fleet. 4,000 sensors, all with boot 1, call daily, and each day the oldest 20 are replaced by ones with the next ids. The limit is raised to 100,000 on day 200.
   - Right answer: every call from day 201 is answered. The ticket says that the server "then takes new callers up to that number", and that a restart is the cure it wants to avoid.
   - What it did: on day 201 it refused 251 sensors as `too_many_callers`, while reporting room for over 92,000. A year later it still refused 227 a day, and had refused 90,369 calls since the raise. Raised on day 365, it refused about half the fleet on day 366, and still did on day 730. The year's total was 1,681 for a raise on day 100, 54 for day 60, and none for day 20.
   - Calling again may never help. After 10,000 sensors with boot 2 were turned away, 932 of 1,000 new ones with boot 1 were refused on their first call, and on their 365th. demo/sensor.stet keeps its boot number as long as it has a save, so it wouldn't recover.
2. **A caller that was turned away can have its next call refused after the raise.**
   - Input: fill the server, turn away 4,000 more callers with random boot numbers from 1 to 20, raise the limit to 1,000,000, and have each of those make a new call.
   - Right answer: all are answered. README.md says "the callers' next calls are taken", as does the ticket's case 2.
   - What it did: it refused 245 as `too_many_callers`. It refused 6 of 2,000, and 4,320 of 10,000. With equal boot numbers and counts, it refused none.

### Named gaps that could hurt, for the owner to decide
README.md warns of each, and each was seen. The worst come first.

- **A reused boot number gets the wrong answer, with no warning.** Caller 7 with boot 1 sends "open", and gets "opened". Made again with boot 1, it sends "close", which never runs, and gets `answered("opened")`. Restoring a second copy of a save does the same.
- **With `trusts_clock`, a clock that stops during sleep runs a call twice.** The answer is lost, the server restarts and is up for a minute, and the caller retries 200 ms later by its own clock. Both runs start the call.
- **Devices that leave for good can shut everyone out.** 256 callers each leave a 1,000-byte answer unacknowledged. A year of sweeps later, a new call is still refused as `no_room`, since `abandon_after` is off by default.
- **One packet from a stranger locks a caller out for the whole run.** After an acknowledgment with id 7 and boot 2^32 - 1, the real caller 7 gets `unknown(forgotten)`, even with a new boot number.
- **Too high a raise stops the server, and loses every kept answer.** `raise_max_callers(4294967295)` ended the program with "out of memory" on a machine with 23 GB. And a raise that succeeds doesn't show that the memory is there: after one to 100 million, which needs 2 GB, the process held 14 MB.
- **A very large answer is slow from the shelf.** With `max_shelved` raised to fit, a call with a 30 MB answer took 10 s. From a slot, one with 100 MB took 0.6 s.

## 2027-01-07, of 6c30269
Tried, from importers that aren't committed: a released server and six callers at once over real UDP, with loss and raises; six other types of address; 100,000 runs with sizes at the edges of a piece, a batch and the shelf, the lowest and highest ids and boot numbers, slow handlers and cancellations; the shortest and longest waits; a million ids that come in groups; the memory held after 30 million calls, and while growing to 30 million callers as demo/hub.stet does; links of limited speed; four years of a fleet on a lossy wire; and the named gaps that the review above didn't list.

### Bugs
None new. The code hasn't changed, so the two above are still open.

### More named gaps that could hurt, for the owner to decide
README.md or NOTES.md names each, and each was seen. The worst come first. Limits and settings are the defaults, except as stated.

- **A reused server boot number runs a call twice, with no warning.** A server with boot 1 starts "pay", and is made again with boot 1. The caller's retry starts it again, and the outcome is a plain `answered`. With `trusts_clock`, a standby with boot 2 that had been swept for a minute also started a call that the first run had started.
- **On a slow link, retries crowd out the answers, and calls that ran end as unknown.** NOTES.md only says that the waits don't adapt, and README.md doesn't say to set `retry_after` by the link's speed. The links here carried packets in order, and only lost those that overflowed their queue.
  - At 4,800 bit/s with a queue of 64 packets, one caller made ten calls in a row with 4,096-byte answers. All ten ran, and nine ended as `unknown(timed_out)`. With `retry_after` at 2 s, all were answered.
  - At 9,600 bit/s, with `max_answer` raised to fit, a 64 KiB answer of 64 pieces was sent as 1,602 packets, and the call timed out. With `retry_after` at 2 s, it took 64.
  - 100 callers shared 250 kbit/s with a queue of 1,000 packets, and each made three calls with 4,096-byte answers. 164 of the 300 timed out. With `retry_after` and `max_wait` at 10 s, none did.
- **Raising the limit doesn't keep the ticket's fleet going, since replaced sensors fill the shelf.** This is the gap above about devices that leave, with short answers. 4,000 sensors call daily and sleep once they have an outcome, 20 are replaced each day, `max_callers` is a million, and 15% of packets are lost. With 2-byte answers, calls were refused as `no_room` from day 1,257, and 1,918 were on day 1,499. With 100-byte answers, that began on day 418. The shelf can't grow, so only a restart cures it. With 2-byte answers, none was refused if `abandon_after` was 48 hours, or if nothing was lost.
- **Sleeping sensors with long answers shut each other out, though none has left.** With 1,000-byte answers and 5% loss, 2,691 of 4,000 were refused as `no_room` on the first day, and 1,403 on the second. Each lost acknowledgment holds a slot until that sensor next wakes. With `abandon_after` at 5 minutes, none was refused.
- **A job that's never ended keeps its caller awake for ever.** A handler's 4,097-byte answer fails, and it gives no other. After 30 days the call had no outcome, and had taken 2.6 million packets. No setting limits a whole call, and demo/sensor.stet has no limit of its own, so it would run its battery down.
- **After a restart, demo/sensor.stet loses a reading from every sensor.** An hour after the restart, 4,000 callers with its settings each made a call. None ran, and all ended as `unknown`, so they can't safely be repeated. With `trusts_clock`, all ran.
