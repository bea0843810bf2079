# Reviews

## 2027-01-06, at ad08d13
Two bugs, both met by a program that imports the package and stores its registers. No write, save,
skip, read, resolve or merge gave a wrong answer.

### What I tried
All of it was from programs of my own that add the package with `stet add`.
- 10,000 random histories of 300 steps against a model of my own, with up to 7 replicas, 6 editors,
  many equal values, lost replies, and late or repeated messages that went through JSON and bytes.
  Each state was also cut short, damaged by a byte, and given to the version from before saves
  (ca45f56), which read just those without gaps and wrote them back unchanged.
- Twelve pairs of identifier and value types, including optionals, empty records and registers
  inside registers. Counters up to the largest Int, a value type with an `upgrade`, and a release
  whose `combine` and `view` have effects.
- A million conflicting values with gaps (0.3 s to write, decode, merge and resolve), and saves at
  10,000 replicas (1.1 s).
- A server that keeps its registers in Stet's store, upgrading it, and changing a saved value's
  type.

### Bugs
**1. A register can't be kept in Stet's store, so a server that has some there can't upgrade.**

```stet
import local/mvregister { Register }
import server/store

type State { notes: store.Table<Text, Register<Text, Text>> = store.Table() }
State is store.Tables

fn main() { Console.print("{State {}.notes.has("k")}") }
```

*Right answer:* this builds, as it does with ca45f56. A register per key is SPEC.md's first use.
NOTES.md says "I can release a program that uses this package" (rule 7), and README.md says of the
version from before saves that "All that it stored still loads".

*What it did:* `stet check` fails with "refused: The field `notes` can't be saved, because it
contains `Tally`, whose line writes it by hand". So does a table of `Context` or `Reading`, and so
did all three at d315c1a. The program needn't make any save.

I also built the starter server with such a table and ca45f56, wrote two values, and read them back
after a restart. With today's package, and the `stet accept` that check asks for, it doesn't build.
A table of `json.AsText<Register<…>>` passes in a new project. Changing the old server's table to
that is refused (`old-bytes`).

**2. An importer can't add an optional field to its saved value type without vouching for every
saved type, and a change that loses data gets the same message.**

```stet
import bytes { Bytes }
import local/mvregister { Register }

type Stars = Int where 0 <= it <= 5
data Doc is Bytes { text: Text, stars: Stars = 0 }
data File is Bytes { note: Register<Text, Doc> }

fn main() { Console.print("{bytes.try_decode<File>("x") is none}") }
```

Run `stet accept`. Then either add `due: Int? = none` to Doc, or narrow Stars to `<= 3`, and run
`stet check`.

*Right answer:* the new field passes, and the narrowing is refused because a saved 4 couldn't be
read. That's what happens with `List<Doc>` in place of the register. NOTES.md gives keeping this
check as its reason for not proving more about bytes.

*What it did:* both fail with "old-bytes: Stet can't compare the saved types with today's (Only a
type's claim can have a message, …)", and ask for `stet accept src/main.stet saved:same`. That
accepts the narrowing too, with no warning. `stet doc SCHEMAS` adds that no earlier release can
start on the data after it. Widening Stars fails in the same way, and so do all three with ca45f56.
The fault may be Stet's, but it's this package's users who meet it.

### For the owner to decide
README.md or NOTES.md names each of these gaps. I tried them, and they could hurt a user.
1. **Should a send be stored when an equal value is current?** The ticket says no, and NOTES.md
   asks. One cost that it doesn't give is a conflict that never ends. Ann sends "tea" on a timer, Bo
   writes "milk" once, and the server resolves each conflict, here to "tea". Ann's next send is
   stored, so a read gives "tea", "tea", and the server resolves again. All 1,000 of 1,000 sends
   were stored.
2. **Should a client that never hands back its context pile up copies?** 80,000 sends of "tea",
   about a day at one a second, left 80,000 values. Another editor's context was then 469 KB of
   JSON, and each of its saves took 5 ms. One lost reply leaves one stale draft: "coffee" stayed
   beside the same editor's later "cocoa".
3. **Should an idle client undo a deletion?** It sends "secret", and someone reads that and writes
   none. The next send brings "secret" back beside the none. The ticket asks for this.
4. **Is reordering a Map a change?** `==` ignores a Map's order, though Stet keeps and writes it.
   Sending `{"milk":2,"eggs":1}` after `{"eggs":1,"milk":2}` is skipped, and the old order stays.
   README.md warns only of -0.0 and NaN.
5. **Should a value vanish before its replacement arrives?** Replicas a and b hold "old", and a
   replaces it with "new". An editor who has read nothing saves at a and then at b. Now b shows only
   the draft, with nothing to say that "new" is on its way. If a never syncs again, both are gone.
6. **Should a merge report a rollback that it can see?** Replica a writes "one", is backed up, and
   writes "two", which b merges. Restored, a reads and writes "three". After merging both ways, a
   shows only "three" and b only "two", with no error.
7. **Should a context be tied to its key?** One from another key discarded a value that its writer
   had never seen. A forged one, written at one replica and merged, used up another's counter.
