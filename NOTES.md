# Notes

## Open questions about the spec
- **What should a write do when it can tell that its replica was rolled back?** The spec only says
  that this must not happen. If a write's context has seen more of that replica's own writes than
  the register has, the write is refused and nothing changes. Accepting it would hide the fault.
- **Does resolving a conflict count as a write?** The spec leaves resolution to the builder. Here it
  does, so two replicas that resolve the same conflict at once have a new conflict between the two
  results, even if those are equal.

## Rules that must always hold
1. My value is never discarded unless a later write has seen it, even if someone else writes from
   the same old context through the same replica.
2. My write replaces every value that I had read, and a replaced value never comes back.
3. Replicas that have received the same writes agree, whatever the order, grouping or repetition
   of their merges.
4. A read shows me every current value, and its context covers no current value that I wasn't shown.
5. A write that's refused changes nothing.
6. A register grows with its replicas and surviving values, and not with its writes or clients.

Rules 1 to 3 depend on each replica having its own identifier and never writing from a rolled-back
state, and on each context coming from a read of the same register.

## Other rules that a user would notice
- Equal values from separate writes are both kept, and both are shown.
- A replica's counter stays in a register for good, even after the replica has been retired.
- A float can't identify a replica.
