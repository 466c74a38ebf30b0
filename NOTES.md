# Notes

## Open questions about the spec
None.

## Rules that always hold
1. My handler never runs twice for one call, however often its packets are repeated, or for one of the sample sensor's readings.
2. If I'm told that my call was refused, its handler hasn't run and never will, even if the limit on callers is raised.
3. An answer that I get is the one that the handler gave to that call, byte for byte. No two of my calls are taken for the same one, however often I save and restore.
4. If a server restart interrupts my call, I'm told that its outcome is unknown.
5. A server only runs a handler when it has room for the answer, and keeps the answer until I'm done with it, however many asks I've missed. It's only dropped sooner for my silence, once the `abandon_after` that's then in force has passed.
6. No room is lost: once every job has ended and every call is acknowledged, all slots and units are free.
7. The server never remembers more callers than its present limit, and raising that never disturbs my call or its answer.
8. I'm only told that I'm one caller too many if the server is full. If it has room and can't rule out my call, it tells me a boot number to pass, and my next call then gets in while there's room.
9. A short call takes two packets, and an idle caller a few bytes. A caller's first call may take four, and an answer that's kept in a crowded place adds one.
10. On a link that keeps packets in order, a piece of my request or answer is only sent again if it was lost, unless it's the whole message.
11. A device that stays silent is asked less and less often, however busy the others are.
12. If I set a limit on a whole call, nothing keeps it going past the first tick at or after that time.
13. No packet, however damaged, crashes a caller or a server.

## Other rules

### Pieces and retries
- An answer is cut to the caller's piece size. Messages go in batches of 32 pieces, and each batch waits until the one before has all arrived.
- A caller probes at once if the last piece that it's waiting for comes before the others. Once a probe has shown that pieces of an answer were lost, it goes back to its shortest wait, and each later retry in that call is two probes. Neither that news nor canceling puts off giving up.
- A caller's patience only runs down while it's being ticked, so one that wakes from a long sleep tries again before it gives up, unless it had already made its last try, or its `time_limit` has passed.
- Only a tick ends a call at its `time_limit`, so an answer that's passed to the caller before that tick still counts. A limit of zero or less lets the call start, and ends it at the first tick.

### Jobs and refusals
- A caller's new call, `give_up` or `acknowledge` cancels a job that it left running. A canceled job holds its slot until it ends, so that new call needs another. The job's answer is dropped.
- An answer that's too large fails, and leaves its job running, so that the handler can give a shorter one.
- A caller whose last answer is shelved has no slot to reuse, so its next call is refused if none is free. That call still releases the answer.
- A call that's refused as `too_many_callers` or `boot_too_low` takes none of the room for callers. Which of the two it's told goes by the room when each packet arrives. Any other refusal takes its caller's place, as an answer does.
- A call is also turned away if just its probe, fetch, cancellation or acknowledgment reaches a server that has no room for its caller.

### Silence and sweeps
- A caller is heard from about a call when a request, probe, fetch or cancellation arrives that names that call and this run of the server, even if it's a late copy. Its answer and any asks then go to that packet's address, so a caller may move during a call. Being heard from restarts `abandon_after`, which an ask or a move to the shelf doesn't.
- A server's waits, and its uptime, are counted between sweeps. So an answer always outlasts its first sweep, even if `abandon_after` is zero.
- The wait after an ask runs from when it was sent, however long it had been due. It's the wait that doubles, so a gap that was stretched by a spell with enough room can be followed by a shorter one.
- A sweep ends by shelving the short answers that are still in slots, lowest slot first, which sends nothing. One that doesn't fit is passed over, and doesn't hold up a shorter one. That sweep's asks go by where each answer was before it moved.

### Sizes
- The format limits a message to 2^32 - 1 bytes, and a caller to 2^32 - 1 calls for each boot number, however often it's saved and restored. A server has at most 2^29 slots, and 2^29 units.
