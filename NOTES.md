# Notes

## Open questions about the spec
None.

## Rules that must always hold
A save is a write, and a save if changed is a save. If it's skipped, the equal value stands for the
one that it would have stored.

1. My value is never discarded unless a later write has seen it, even if someone else writes from
   the same old context through the same replica. However often I save, and through whichever
   replicas, I discard only what I've read or saved myself, or another write had already replaced.
2. My write replaces every value that I had read, and my earlier drafts too if I give each save the
   context from my last. They're gone wherever my write arrives, and never come back.
3. Replicas that have received the same writes agree, whatever the order, grouping or repetition
   of their merges.
4. A read shows me every current value, and its context covers no current value that I wasn't shown.
   No read, resolve or save covers a write that has yet to arrive, unless it's known to be replaced.
5. If my write is refused, or I'm told that nothing was stored, the register is exactly as it was.
6. A register or a context grows with its replicas and with the values that are current as far as it
   knows, and not with its writes or clients. As editors save, its size can go up and down by a
   number for each of those values, but saving for ever doesn't make it grow.
7. A save if changed is skipped only when an equal value is all that it would replace. If I keep
   sending one value to one replica that way, each time with the context from my last, it's stored
   once at most, until someone replaces it. A value with a NaN is the exception.
8. I can release a program that uses this package, with any identifier and value types that
   README.md allows.
9. A change to my saved value type is checked inside a register as it is inside a list. The checks
   in an importing program matter more than further proof about bytes.
10. I can keep registers in a server's store, and upgrading this package never loses or misreads one
    that I stored.
11. Replicas are upgraded one at a time, so the version from before saves reads all that's written
    by a program that makes no kind of save, and is given nothing that came from one.

Rules 1 to 3 depend on each replica having its own identifier and never writing from a rolled-back
state, on its keeping each value whole or refusing the message, and on each context coming from a
read or a save of the same register.

## Other rules that a user would notice
- A context is ahead of a replica if it covers any of that replica's writes which the register
  lacks, even one that's earlier than another that it has.
- A merge reports no rollback.
- A retired replica's counter stays for good.
- Contexts that cover the same writes are equal, whether they came from a read or a save.
- Equal values from separate writes are both kept, and both are shown. That goes for a write that's
  sent twice with one context, and for two replicas that resolve at once to equal results.
- A refused write doesn't hand its value back, so one that can't be copied is gone.
