# Reviews

## 2027-01-06, at ad08d13
Two bugs, both met by a program that imports the package and stores its registers. No write, save,
skip, read, resolve or merge gave a wrong answer.

### What I tried
All of it was from programs of my own that add the package with `stet add`.
- 10,000 random histories of 300 steps against a model of my own, with up to 7 replicas, 6 editors,
  many equal values, lost replies, and late or repeated messages that went through JSON and bytes.
  Each state was also cut short, damaged by a byte, and given to the version from before saves
  (ca45f56), which read just those without gaps and wrote them back unchanged.
- Twelve pairs of identifier and value types, including optionals, empty records and registers
  inside registers. Counters up to the largest Int, a value type with an `upgrade`, and a release
  whose `combine` and `view` have effects.
- A million conflicting values with gaps (0.3 s to write, decode, merge and resolve), and saves at
  10,000 replicas (1.1 s).
- A server that keeps its registers in Stet's store, upgrading it, and changing a saved value's
  type.

### Bugs
**1. A register can't be kept in Stet's store, so a server that has some there can't upgrade.**

```stet
import local/mvregister { Register }
import server/store

type State { notes: store.Table<Text, Register<Text, Text>> = store.Table() }
State is store.Tables

fn main() { Console.print("{State {}.notes.has("k")}") }
```

*Right answer:* this builds, as it does with ca45f56. A register per key is SPEC.md's first use.
NOTES.md says "I can release a program that uses this package" (rule 7), and README.md says of the
version from before saves that "All that it stored still loads".

*What it did:* `stet check` fails with "refused: The field `notes` can't be saved, because it
contains `Tally`, whose line writes it by hand". So does a table of `Context` or `Reading`, and so
did all three at d315c1a. The program needn't make any save.

I also built the starter server with such a table and ca45f56, wrote two values, and read them back
after a restart. With today's package, and the `stet accept` that check asks for, it doesn't build.
A table of `json.AsText<Register<…>>` passes in a new project. Changing the old server's table to
that is refused (`old-bytes`).

**2. An importer can't add an optional field to its saved value type without vouching for every
saved type, and a change that loses data gets the same message.**

```stet
import bytes { Bytes }
import local/mvregister { Register }

type Stars = Int where 0 <= it <= 5
data Doc is Bytes { text: Text, stars: Stars = 0 }
data File is Bytes { note: Register<Text, Doc> }

fn main() { Console.print("{bytes.try_decode<File>("x") is none}") }
```

Run `stet accept`. Then either add `due: Int? = none` to Doc, or narrow Stars to `<= 3`, and run
`stet check`.

*Right answer:* the new field passes, and the narrowing is refused because a saved 4 couldn't be
read. That's what happens with `List<Doc>` in place of the register. NOTES.md gives keeping this
check as its reason for not proving more about bytes.

*What it did:* both fail with "old-bytes: Stet can't compare the saved types with today's (Only a
type's claim can have a message, …)", and ask for `stet accept src/main.stet saved:same`. That
accepts the narrowing too, with no warning. `stet doc SCHEMAS` adds that no earlier release can
start on the data after it. Widening Stars fails in the same way, and so do all three with ca45f56.
The fault may be Stet's, but it's this package's users who meet it.

### For the owner to decide
README.md or NOTES.md names each of these gaps. I tried them, and they could hurt a user.
1. **Should a send be stored when an equal value is current?** The ticket says no, and NOTES.md
   asks. One cost that it doesn't give is a conflict that never ends. Ann sends "tea" on a timer, Bo
   writes "milk" once, and the server resolves each conflict, here to "tea". Ann's next send is
   stored, so a read gives "tea", "tea", and the server resolves again. All 1,000 of 1,000 sends
   were stored.
2. **Should a client that never hands back its context pile up copies?** 80,000 sends of "tea",
   about a day at one a second, left 80,000 values. Another editor's context was then 469 KB of
   JSON, and each of its saves took 5 ms. One lost reply leaves one stale draft: "coffee" stayed
   beside the same editor's later "cocoa".
3. **Should an idle client undo a deletion?** It sends "secret", and someone reads that and writes
   none. The next send brings "secret" back beside the none. The ticket asks for this.
4. **Is reordering a Map a change?** `==` ignores a Map's order, though Stet keeps and writes it.
   Sending `{"milk":2,"eggs":1}` after `{"eggs":1,"milk":2}` is skipped, and the old order stays.
   README.md warns only of -0.0 and NaN.
5. **Should a value vanish before its replacement arrives?** Replicas a and b hold "old", and a
   replaces it with "new". An editor who has read nothing saves at a and then at b. Now b shows only
   the draft, with nothing to say that "new" is on its way. If a never syncs again, both are gone.
6. **Should a merge report a rollback that it can see?** Replica a writes "one", is backed up, and
   writes "two", which b merges. Restored, a reads and writes "three". After merging both ways, a
   shows only "three" and b only "two", with no error.
7. **Should a context be tied to its key?** One from another key discarded a value that its writer
   had never seen. A forged one, written at one replica and merged, used up another's counter.

## 2027-01-06, at 32528a0
One new bug: a program can't be released if it uses certain types in a register. The code is as it
was in the review above, so its two bugs are still open. This one looked where that one didn't.

### What I tried
All of it was from projects of my own that add the package with `stet add`.
- Releasing programs with about 70 pairs of identifier and value types. I also released a page that
  keeps a register in the browser, a library that's called from Python, and a full-stack server that
  takes contexts and keeps registers as `json.AsText`. I didn't run that server.
- 30 random histories of 300 steps, natively and on a page in Stet's simulated browser, with odd
  names for replicas and counters that cross 2^32, 2^53 and the largest Int. Both gave the same hash
  of every state's JSON and bytes, and every state read back.
- JSON as other programs write it, with members reordered, repeated or null, and `3.0` for 3. Values
  nested 100 deep, and identifiers that are bytes, times, u64 or i128.
- Twenty tasks sending through one `shared_state`, replicas on two versions of an app, a replica
  that's lost for good, and the same writes timed with and without a gap.

### Bugs
**1. A program that makes one write can't be released, for some identifier and value types.**

In a project from `stet new app tool empty`, add the package, and run `stet release` on this:

```stet
import local/mvregister { Context, Register }

fn main() {
  var register = Register<(List<Text>, Int), Text>.new()
  register.write((["eu", "west"], 1), Context.empty(), "x")
  Console.print("{register.read().values.size}")
}
```

*Right answer:* it's released, as it is with the version from before saves (ca45f56). NOTES.md says
"I can release a program that uses this package" (rule 7). README.md says that R is "any ordered
key, such as an Int, a Text or a tuple", and that V "can be any type that owns its data".

*What it did:* it passes `stet check`, and `stet run` prints 1. But the release stops with "FAILED:
2 claims aren't proved", and builds nothing. Both claims are in the package, and the program has no
claim or `must` line of its own. A second try fails too. I saw it with two kinds of type:
- R is `(List<Text>, Int)`, `(Text, List<Text>)`, or an Ordered record of a `List<Text>` and an Int
  or a `List<u8>`. The claims are at mvregister.stet:813 and 814.
- V is `()`, a record with no fields, or a variant with one empty case. The claims are at
  mvregister.stet:200 and 235.

For the second, use `Register<Text, ()>` and `register.write("a", Context.empty(), ())`. Both kinds
are released with ca45f56, and both already fail with d315c1a. These types are unusual, and the rest
passed, including `List<Text>` alone and a Uuid. But a user only finds out when they come to ship.

### For the owner to decide
1. **Should syncing through an older version of an app lose part of a value for good?** The app's
   new version adds `due: Int? = none` to its value. Replica a writes `{"text":"tea","due":5}`. It
   reaches c through b, which is on the old version and uses `json.decode`, as the demo does. Now a
   has the date and c doesn't, however often they merge both ways, with no error. When someone at c
   reads and edits the text, the date is gone at a too. Each replica kept to "What you have to do".
   README.md only says that a register reads back if its values do. With bytes or `decode_strict`, b
   refuses the message.
2. **Should a gap outlive a replica that's lost?** Replica a holds 1,000 values that b has never
   merged. An editor who has read nothing saves at a and then at b, and a is lost. After 1,000 reads
   and writes, b has one value, but it and each read's context are still 4 KB of JSON. No call drops
   the missing writes, so even one of them leaves a gap for good, which the version from before
   saves can't read. NOTES.md says that a register is "a little longer while it has a gap".
3. **Should one editor's saves make other clients' writes thousands of times slower?** A client
   writes 100,000 times from one old context, which takes 13 ms. If an editor's second save at that
   replica has left a gap, the same writes take 83 s. README.md gives the cost of a write where
   there are gaps, but its time for a million conflicting writes is without one.
4. **Should reordering an identifier's fields make stored registers unreadable?** R is an Ordered
   `Device { user: Text, number: Int }`, and ("ann", 2) and ("bo", 1) have written. Swap the two
   fields in the declaration, and the saved bytes decode as none. `stet check` gives only the
   message of the earlier review's bug 2, and its `saved:same` lets the change through. README.md
   says that decoding checks the replicas' order, but not that R's order must never change.
