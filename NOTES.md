# Notes

## Open questions about the spec
None.

## Rules that always hold
1. My handler never runs twice for one call, however often its packets are repeated, or for one of the sample sensor's readings.
2. If I'm told that my call was refused, its handler hasn't run and never will, even if the limit on callers is raised.
3. An answer that I get is the one that the handler gave to that call, byte for byte.
4. If a server restart interrupts my call, I'm told that its outcome is unknown.
5. A server only runs a handler when it has room for the answer, and keeps the answer until I'm done with it, however many asks I've missed. In a slot or on the shelf, it stays mine, byte for byte. It's only dropped sooner for my silence, once the `abandon_after` that's then in force has passed.
6. A short call takes two packets, and an idle caller a few bytes. A caller's first call may take four, and an answer that's kept in a crowded place adds one.
7. No packet, however damaged, crashes a caller or a server.
8. A device that stays silent is asked less and less often, however busy the others are.
9. No room is lost: once every job has ended and every call is acknowledged, all slots and units are free.
10. However often I save and restore, no two of my calls are taken for the same call.
11. Raising the limit on callers never disturbs my call in progress, or the answer that's kept for me.
12. The server never remembers more callers than its present limit.
13. I'm only told that I'm one caller too many if the server is full. If it has room and can't rule out my call, it tells me a boot number to pass, and my next call then gets in while there's room.
14. On a link that keeps packets in order, a piece of my request or answer is only sent again if it was lost, unless it's the whole message.
15. If I set a limit on a whole call, nothing keeps it going past the first tick at or after that time.

## Other rules
- Messages go in batches of 32 pieces, and each batch waits until the one before has all arrived. The waits don't adapt to the network's speed.
- A caller probes at once if the last piece that it's waiting for comes before the others. Once a probe has shown that pieces of an answer were lost, it goes back to its shortest wait, and each later retry in that call is two probes. That news isn't progress, so it doesn't put off giving up.
- An answer is cut to the caller's piece size.
- A caller may change its address during a call. Its answer and any asks go to the address that the server last heard from about that call.
- A sweep ends by shelving the short answers that are still in slots, lowest slot first. One that doesn't fit is passed over, and doesn't hold up a shorter one. That sweep's asks go by where each answer was before it moved.
- Moving an answer to the shelf sends nothing, and doesn't restart `abandon_after`.
- A caller whose last answer is shelved has no slot to reuse, so its next call is refused if none is free. That call still releases the answer.
- Restoring fills the bytes that it's given with zeros, even if it refuses them, so that they can't be used after the device has started afresh.
- A restored caller goes on counting calls under its old boot number, so one that had run out of numbers still has none.
- A refusal is final for that call. To try again, start a new one.
- A call that's refused as `too_many_callers` or `boot_too_low` takes none of the room for callers. Which of the two it's told goes by the room when each packet arrives. Any other refusal takes its caller's place, as an answer does.
- A call is also turned away if just its probe, fetch, cancellation or acknowledgment reaches a server that has no room for its caller.
- A caller's new call, `give_up` or `acknowledge` cancels a job that it left running, and timing out doesn't. A canceled job holds its slot until it ends, so that new call needs another. The job's answer is dropped.
- An answer that's too large fails, and leaves its job running, so that the handler can give a shorter one.
- A caller's patience only runs down while it's being ticked, so one that wakes from a long sleep tries again before it gives up, unless it had already made its last try, or its `time_limit` has passed.
- Only a tick ends a call at its `time_limit`, so an answer that's passed to the caller before that tick still counts. A limit of zero or less lets the call start, and ends it at the first tick.
- Canceling a call doesn't change when its caller gives up.
- With `trusts_clock`, a call only goes ahead if no run of the server has responded to it yet, the server's boot number is higher than the one that the call named, and the uptime is more than twice the call's age plus two seconds.
- A server's waits, and its uptime, are counted between sweeps. So an answer always outlasts its first sweep, even if `abandon_after` is zero.
- The wait after an ask runs from when it was sent, however long it had been due. It's the wait that doubles, so a gap that was stretched by a spell with enough room can be followed by a shorter one.
- A caller is heard from about a call when a request, probe, fetch or cancellation arrives that names that call and this run of the server, even if it's a late copy. That restarts `abandon_after` as well as the waits between asks. An ask doesn't restart it.
- The format limits a message to 2^32 - 1 bytes, and a caller to 2^32 - 1 calls for each boot number. A store has at most 2^29 slots, and a shelf at most 2^29 units.
