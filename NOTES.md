# Notes

## Open questions about the spec
- **Must a caller's very first call take two packets?** Here it takes four, unless the caller is told the server's boot number beforehand. A server can't tell a new request from a late copy of one that it ran before a restart, unless the request names the boot that it's for.
- **What about a call that starts after a restart that the caller hasn't heard of?** It's reported as unknown, once, since it looks just like a call that the restart interrupted. Only clocks can tell them apart, and rule 1 shouldn't rest on a clock unless the owner says so. With `trusts_clock`, such a call goes ahead.
- **How long is an answer kept for a caller that never comes back?** For as long as the server runs, since the caller isn't known to have it. Callers that vanish can therefore fill the store, so `abandon_after` lets the owner set a limit.

## Rules that always hold
1. My handler never runs twice for one call, however often its packets are repeated.
2. If I'm told that my call was refused, its handler hasn't run and never will.
3. An answer that I get is the one that the handler gave to that call, byte for byte.
4. If a server restart interrupts my call, I'm told that its outcome is unknown.
5. A server only runs a handler when it has room for the answer, and keeps the answer until I'm done with it.
6. A short call takes two packets, and an idle caller a few bytes.
7. No packet, however damaged, crashes a caller or a server.
