# Notes

## Open questions about the spec
- **What should a write do when it can tell that its replica was rolled back?** The spec only says
  that this must not happen. If a write's context has seen more of that replica's own writes than
  the register has, the write is refused and nothing changes. Accepting it would hide the fault.
- **Should a merge report a rollback too?** A restored replica that reads and writes before it syncs
  gives a second value the same number. Merging doesn't notice, so each copy keeps its own, and the
  next write discards both. A merge could fail when it meets the two, but values would then need
  `==`, and it would still miss some rollbacks.
- **Should a context be tied to its key?** The spec leaves contexts to the builder, and here they're
  trusted. One that's forged or from another key can discard unseen values, or use up another
  replica's counter for good. An identifier for each register would catch the mix-up, at the cost of
  storing it. Only a signature would stop a forgery.
- **Does resolving a conflict count as a write?** The spec leaves resolution to the builder. Here it
  does, so two replicas that resolve the same conflict at once have a new conflict between the two
  results, even if those are equal. If both resolve after every exchange, it may never settle.
- **Should a retired replica's counter ever be dropped?** Here it stays for good, so a register that
  10,000 replicas have written has a context of about 290 KB in JSON. Dropping one safely would take
  the agreement of all the replicas.

## Rules that must always hold
1. My value is never discarded unless a later write has seen it, even if someone else writes from
   the same old context through the same replica.
2. My write replaces every value that I had read, and a replaced value never comes back.
3. Replicas that have received the same writes agree, whatever the order, grouping or repetition
   of their merges.
4. A read shows me every current value, and its context covers no current value that I wasn't shown.
5. A write that's refused changes nothing.
6. A register grows with its replicas and surviving values, and not with its writes or clients.
7. I can release a program that uses this package.

Rules 1 to 3 depend on each replica having its own identifier and never writing from a rolled-back
state, and on each context coming from a read of the same register.

## Other rules that a user would notice
- Equal values from separate writes are both kept, and both are shown.
- A write that's sent twice counts as two writes.
- A refused write doesn't hand its value back, so one that can't be copied is gone.
- A float can't identify a replica.
