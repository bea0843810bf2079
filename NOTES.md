# Notes

## Open questions about the spec
None.

## Rules that must always hold
1. My value is never discarded unless a later write has seen it, even if someone else writes from
   the same old context through the same replica.
2. My write replaces every value that I had read, and a replaced value never comes back.
3. Replicas that have received the same writes agree, whatever the order, grouping or repetition
   of their merges.
4. A read shows me every current value, and its context covers no current value that I wasn't shown.
   No read, resolve or save covers a write that has yet to arrive, unless it's known to be replaced.
5. A write or a save that's refused changes nothing.
6. A register or a context grows with its replicas and with the values that are current as far as it
   knows, and not with its writes or clients. Saving for ever makes neither grow.
7. I can release a program that uses this package, with any identifier and value types that README.md
   allows.
8. However often I save, and through whichever replicas, I never discard a value that I haven't read
   or saved myself, unless another write had already replaced it.
9. If I give each save the context from my last, my earlier drafts are gone wherever my latest
   arrives, and never come back.
10. When I'm told that nothing was stored, the register is exactly as it was.
11. If I keep sending one value to one replica by `save_if_changed`, each time with the context from
    my last, it's stored once at most, until someone replaces it.
12. Replicas are upgraded one at a time, so the version from before saves reads all that's written
    by a program that makes no kind of save, and is given nothing that came from one.
13. A change to my saved value type is checked inside a register as it is inside a list.
14. I can keep registers in a server's store, and upgrading this package never loses or misreads one
    that I stored.
15. A save if changed is skipped only when the equal value is all that it would replace.
16. The checks in an importing program matter more than further proof about bytes.

A save is a write, and a save if changed is a save. If it's skipped, the equal value stands for the
one that it would have stored. Rules 1 to 3, 8 and 9 depend on each replica having its own
identifier and never writing from a rolled-back state, on its keeping each value whole or refusing
the message, and on each context coming from a read or a save of the same register.

## Other rules that a user would notice
- A write whose context is ahead of its replica is refused. It's ahead if it covers any write by
  that replica which the register hasn't seen, even one that's earlier than another that it has.
- A merge reports no rollback.
- Contexts are trusted, and aren't tied to a key.
- Resolving is a write, so two replicas that resolve at once conflict again, even over equal results.
- A retired replica's counter stays for good.
- A save's context covers the saved value, all that the given context covered, and every write that
  its copy knows to be replaced, and nothing else.
- A save's count of other values leaves out those that its copy knows of but lacks.
- A save if changed is refused at a replica whose counter is used up, even if it would be skipped.
- It compares values by `==`. A NaN is equal to nothing, so rule 11 doesn't cover a value with one.
- Contexts that cover the same writes are equal, whether they came from a read or a save.
- While a register or a context has a gap, it lists a number for each write that's missing or held.
  So as editors save, its size can go up and down by that much, but it doesn't go on growing.
- What the version from before saves stored still loads, and a program that never saves still writes
  the same JSON and bytes.
- Equal values from separate writes are both kept, and both are shown.
- A write that's sent twice with one context counts as two writes, and so does a save if changed
  that's stored.
- A refused write doesn't hand its value back, so one that can't be copied is gone.
- A float can't identify a replica.
