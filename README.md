# mvregister
This package is a replicated register for any value type. When several replicas accept writes to the
same thing, it keeps the competing values until someone resolves them. A key-value store would keep
a register for each key, and a notes app would use one to show conflicting offline edits.

A read returns the current values and a *context*, which *covers* the writes that it saw. A write
hands that context back, and replaces only the values that it covers. The register tells them apart
by dotted version vectors, so it needs no clocks, and clients need no identifiers.

## Getting started
Make a project and add the package to it, where DIR is the path of this folder:

    stet new app tool empty
    cd app
    stet add DIR local/mvregister

Put this program in src/main.stet, and run `stet run src/main.stet`. It prints `coffee, cocoa` and
then `coffee or cocoa`.

```stet
import local/mvregister { Context, Register }

fn main() {
  // The first type identifies a replica, and the second is the value's.
  var east = Register<Text, Text>.new(), west = Register<Text, Text>.new()
  east.write("east", Context.empty(), "tea")

  // Two clients read "tea", and each replaces it without seeing the other's write.
  ann = east.read()
  bo = east.read()
  east.write("east", ann.context, "coffee")
  west.write("west", bo.context, "cocoa")

  east.merge(west)
  Console.print(east.read().values.join(", "))  // coffee, cocoa

  east.resolve("east", values => values.join(" or "))
  west.merge(east)
  Console.print(west.read().values.join(", "))  // coffee or cocoa
}
```

For a longer example, see the notes app in demo/main.stet.

## The calls
| Call | What it does |
|-|-|
| `Register<R, V>.new()` | Makes an empty register. R is any ordered key, such as an Int, a Text or a tuple, but not a float. V can be any type that owns its data. |
| `read()` | Returns `values` and `context`. The values are ordered by replica, and then oldest first. |
| `read_as(view)` | The same, with `view(value)` in place of each value, for those that can't or shouldn't be copied. |
| `write(replica, context, value)` | Stores a value and discards those that the context covers, even if they only arrive later. The context may be from a read or a save at any replica, or `Context.empty()`. |
| `save(replica, context, value)` | Does just what `write` does. Returns the `context` for that editor's next save, and `others`, the number of other values that are current in this copy. |
| `save_if_changed(replica, context, value)` | The same, but stores nothing if that would only replace an equal value. Also returns `is_stored`. It needs values that have `==`. |
| `merge(other)` | Takes in the writes that another replica's copy has received. |
| `resolve(replica, combine)` | If there are several values, writes `combine(values)` over them and returns true. Like `read`, it needs values that can be copied. |

`Register`, `Context` and `Reading` can be compared with `==` and written as JSON or bytes, if R and
V can. Each replica numbers the writes that it accepts. For each one that has written, a register
keeps the surviving values, and a *counter* that says which of its writes have been seen:

    {"entries":[{"replica":"a","counter":1,"values":[]},{"replica":"b","counter":2,"values":["coffee","cocoa"]}]}

## What you have to do
- **Give each replica its own identifier, and never write from a rolled-back state.** Store a write
  before you let anyone read or merge it. A replica that loses its data or is restored from a backup
  needs a new identifier. `write` fails with `:context_ahead` if the context has seen writes by this
  replica that its register hasn't, but it can't detect every rollback. After one that it misses,
  replicas can disagree however often they merge, and a value can be lost without warning.
- **Write with the context of the values that your user saw.** To write again, use `save`, or read
  again and show what comes back. Using a context twice keeps both values.
- **Use a context only with the key that it was read from.** Contexts and merged registers are
  trusted, so sign a context that passes through a client you don't trust. A forged one can discard
  unseen values, or use up a replica's counter, so that its writes fail with `:counter_exhausted`.
- **Have each replica keep every value whole, or refuse the message.** `json.decode` skips a field
  that it doesn't know, so an older version of your app would pass on only part of a newer one's
  value. Replicas then disagree however often they merge, with no error. Do one of these, both for
  messages and for what the replica stores:
  - *To refuse,* read with `json.decode_strict`, as the demo does, or from bytes. Report the error
    and merge nothing. That replica falls behind until it's upgraded. Neither reader notices a field
    that your type lists as `removed`, nor does JSON's notice an F64 that it rounds to an F32.
  - *To keep values whole,* give each record in them a field
    `rest: json.Unknown = json.Unknown.empty()`, or a `bytes.Unknown` if you sync by bytes. A
    replica that only passes JSON on can use `json.RawJson` as V. A store can't keep a
    `json.Unknown`, so there make V a `json.AsText` of your type.
- **Have `combine` cope with values that overlap,** as the demo's union does, or resolve at only one
  replica. If two resolve at once, their results conflict in turn, so joining texts as in the first
  example would double them each time.
- **To delete, write a value that says so,** such as the none of a `Register<R, V?>`. If you drop
  the register itself, that's a rollback.
- **Never change the order of identifiers once registers are stored,** as by swapping two fields of
  R. Registers and contexts list their replicas in order, and can't be read in any other.
- **If contexts pass through JavaScript as JSON, identify replicas by Text or by small numbers.** It
  rounds an Int above 2^53, and the write then keeps the values that it should have replaced.

## An editor that keeps saving
An editor that saves while someone types should use `save`, and give each one the context from its
last. That replaces its own drafts, and spares the edits that its user hasn't seen.

```stet
import local/mvregister { Context, Register }

fn main() {
  var laptop = Register<Text, Text>.new(), phone = Register<Text, Text>.new()
  var context = laptop.read().context

  // Someone else's edit arrives while the editor is open.
  phone.write("phone", Context.empty(), "milk")
  laptop.merge(phone)

  for draft in ["t", "te", "tea"] {
    saved = laptop.save("laptop", context, draft)
    context = saved.context
    Console.print("{saved.others} other")  // 1 other
  }

  Console.print(laptop.read().values.join(", "))  // tea, milk
}
```

The new context covers the saved value, all that the given context covered, and every write that
this copy knows to be replaced. It covers nothing else, even if someone else's value went through
the same replica. Like any context, it can go to a write or a save at any replica, with these
consequences:
- **A replica may learn of a write while it lacks an earlier one from the same replica.** That's a
  *gap*. The earlier write is shown when it arrives, unless it has been replaced. Until then no
  read, resolve or save there covers it, and `others` doesn't count it.
- **A replica may drop a value that it's told was replaced before the replacement reaches it.**
- **A gap stays for good if the only replica that had those writes is lost.** Registers and their
  contexts then keep a number for each missing write, about 4 KB of JSON for a thousand, and no call
  drops them.

Where there's a gap, a counter lists the writes that are `missing`, and the number of each
value that's `held`. The writes that were replaced take no room, however many saves there have been:

    {"entries":[{"replica":"a","counter":{"last":5,"missing":[2],"held":[4]},"values":["tea"]}]}

## A client that sends its value on a timer
Every save changes the register, which then has to be stored and synced again. If a client sends its
value whether or not anyone has typed, use `save_if_changed`, and hand the client each new context.

```stet
import local/mvregister { Context, Register }

fn main() {
  var server = Register<Text, Text>.new(), context = Context<Text>.empty()
  for value in ["tea", "tea", "coffee"] {
    sent = server.save_if_changed("server", context, value)
    context = sent.context
    Console.print(if sent.is_stored { "stored" } else { "skipped" })  // stored, skipped, stored
  }
}
```

It's refused whenever a save would be. It's skipped if this copy has a current value that's equal to
the given one, and that's all that the save would replace. The register is then exactly as it was,
and `context` and `others` are as if the equal value had just been saved. Otherwise it's an ordinary
save. These cases may surprise you:
- **A value that this copy knows to be replaced isn't current, and sending it again stores it.** A
  client that's left open brings its value back, beside the one that replaced it. Until this copy
  learns of the replacement, the save is skipped, and the value is then dropped when it does.
- **An equal value that the context doesn't cover is someone else's, so both are kept.** Otherwise
  either editor's next save would discard the other's value. A client that never hands back its
  latest context is stored every time.
- **An equal value is stored if the context covers anything more that isn't known to be replaced,**
  such as the other side of a conflict, or a later draft that went to another replica.
- **Values are compared by `==`.** So a change that it ignores is skipped, such as -0.0 for 0.0 or
  a Map's order, and a value that holds a NaN is stored every time.

## In a server's store
Stet's store can't keep a `Register`, a `Context` or a `Reading` itself. Make the row, or its field,
a `StoredRegister`, a `StoredContext` or a `StoredReading`. `to_stored()` makes one, with or without
gaps, and `load()` gives back the original. Each makes a copy.

```stet
import local/mvregister { Context, Register, StoredRegister }
import server/store

type State { notes: store.Table<Text, StoredRegister<Text, Text>> = store.Table() }
State is store.Tables

// A server calls this inside `database.write`, so that no other write comes between its steps.
fn write_note(edit state: State, key: Text, context: Context<Text>, text: Text) {
  var note = state.notes.get(key)?.load() else Register.new()
  note.write("server", context, text)
  state.notes.put(key, note.to_stored())
}

fn main() {
  var state = State {}
  for text in ["tea", "milk"] { write_note(edit state, "k", Context.empty(), text) }
  note = state.notes.get("k")?.load() else Register.new()
  Console.print(note.read().values.join(", "))  // tea, milk
}
```

R and V have to be types that the store can keep. The stored types have no JSON, and their bytes
aren't a register's, so send other replicas and clients what `load()` returns.

## What's proved
**These hold for each call,** whatever the registers and contexts:
- A write stores its value, discards every value that its context covers, and keeps all the others.
  Two writes from one old context both survive, even through one replica.
- A write is refused only if its context covers a write by this replica that the register hasn't
  seen, or the replica's counter is used up. It then changes nothing.
- A save is refused just when a write is, and leaves the same register. A save if changed is refused
  or skipped exactly as described above, and both return the `context` and `others` described there.
- If you keep sending one value to one replica, each time with the context from your last, it isn't
  stored after the first time, until one of the writes or merges in between replaces it.
- `read` returns one value for each surviving write and no others, by replica and then oldest first.
  Its context covers exactly the writes that the register has seen. `read_as` returns the view of
  each of those values, in the same order, with the same context.
- If there are several values, `resolve` stores what `combine` makes of all of them, which is then
  the only value. It doesn't affect writes that have yet to arrive. Otherwise it changes nothing. It
  only fails if `combine` does or the counter is used up, and then changes nothing either.
- Through any series of writes and merges, a value stays until a context covers it or a merged
  register has replaced it, and a replaced value never comes back.
- Merging is associative and idempotent. It's also commutative, and replicas that merge the same
  states in any order or repetition are equal, provided that no replica gave two different values
  the same number. A rollback or a shared identifier can do that.
- A register or a context lists each replica once, and no index or counter goes out of range.
- A register, a context or a reading reads back as it was from JSON, and from the bytes of its
  stored form.
- A counter reads back from its bytes, which are a plain number's if it has no gaps.

**These hold for whole histories** in which each replica has its own identifier and is never rolled
back, and each context is empty or comes from a read or a save. Any number of replicas and clients
may read, write, make either kind of save, resolve and merge, and messages may be lost, late,
repeated or reordered. A save that's stored counts as a write, and a write has *seen* those that its
context covers.
- No replica gives two values the same number, so those laws of merging always apply.
- Replicas that know of the same writes are equal. A replica knows of a write once that has arrived,
  or a later write that had seen it has.
- A replica holds a write's value exactly if it knows of that write, and of no later one that had
  seen it.
- A save replaces what its editor read and all its earlier drafts, through whichever replicas. It
  replaces nothing else, unless an earlier write already had. That write may not have reached this
  replica yet.
- After a save if changed, even one that's skipped, the replica holds the value and has replaced all
  else that its editor read or saved. A skip never lets a later save replace someone else's value
  that the editor hasn't read, unless another write already had.
- A write is never refused with `:context_ahead`.
- A register has at most one counter for each replica that has accepted a write, and so does the
  context of a read. It has no values but the surviving ones.

**The proofs have these limits:**
- They're checked for registers whose identifiers and values are Text, and for the few `combine` and
  `view` functions in this project. The code is the same for others, but it relies on your type's
  `==` and formats, so a register reads back only if its values do.
- Your release doesn't repeat them, unless you have a claim on code that uses this package. Then it
  proves those that it relies on for your own types, and a proof may not be found for every type.
  slow/release_with_a_claim.sh tries the hardest that we know of.
- They're about calls that return, so they assume that memory doesn't run out.
- Nothing here can show that your replicas keep to "What you have to do".

## What's only tested
- Other types behave as Text does. Histories of four replicas and three clients, with Int
  identifiers, are compared after each step with a model that remembers every write. Other tests use
  values that can't be copied, and a float as an identifier.
- Saving for ever makes nothing grow. The proofs limit the number of counters and values, but not a
  counter's list of gaps. The tests have three editors who roam over four replicas, and two who save
  a million times. They also check that JSON holds nothing but the counters, the surviving values,
  and a number for each write that's current as far as its register or context knows.
- A conflict gives its memory back, whether it's settled at once or a little at a time. The room
  that's kept for a replica's values stays under four times their number, plus 16.
- A whole register, context or reading reads back from its own bytes, with or without gaps. Stet
  proves its code for lists and records only where no part is written by hand, as a counter's bytes
  are. So that proof doesn't apply here, or in a claim of yours.
- `resolve` calls `combine` just once, and only if there's a conflict.
- A program that makes every call can be released, even under `must not panic`, and needs none of
  the package's claims. The examples above run as shown.
- A store keeps the stored types over a restart.
- JSON, bytes and tables from earlier versions carry over, as the section on upgrading says.
- A change to a saved R or V passes `stet check`, or is refused, just as it is inside a list.
- An older version of an app refuses a value or keeps it whole, in the ways given above.
- Writes from one old context don't slow down as values pile up.

## What's checked at run time
Decoding checks that replicas are in order, and that counters are positive and cover their values.
Gaps have to be in order and in range, number each value, and be there only if they're needed.

## Speed
A read, a write or a merge takes about n log n steps for n replicas, plus the time to copy or move
the surviving values. In bench/main.stet, a read, a write and a merge on five replicas together take
about 0.3 µs. Building, merging, decoding and resolving a register with a million replicas takes half
a second. Each merge that brings a new replica goes through all the others, so merging in 10,000 one
at a time takes as long.

A save takes about m log m steps more for the m values that are current as far as its copy knows,
and so does a write or a merge where there are gaps. A million saves by two editors take 0.15 s, and
with a thousand editors whose drafts all conflict, a save takes 6 µs. A skipped one is quicker
with two editors, and takes twice as long with a thousand.

But a write whose context covers only what its copy knows to be replaced doesn't slow down as values
pile up. A million from one old context take 40 ms, with or without a gap.

## Upgrading from an earlier version
**Upgrade every replica before any editor makes either kind of save.** You can upgrade them one at a
time. The version from before saves rejects a register or a context that has gaps, and even a
skipped save's context can have them. All that it stored still loads, and until someone saves, both
versions write the same JSON and bytes.

**If your project has recorded its types in saved/, accept the upgrade by itself,** with no change
to your own types, since `:same` checks nothing. What to accept depends on what you have:
- From a version that had `to_stored`, there's nothing to accept.
- From a version that had `save` but no `to_stored`, Stet asks for `saved:same` once. The formats
  haven't changed, but it then won't start an earlier release on your data, so take a backup.
- For data from before saves that isn't in a store, give one `stet accept` the words that it prints
  for `Entry:same`, `Dot=Covered` and `Covered:same`, and then `saved:same` too if it asks for that.
- For a store from before saves, take a backup, since the older server may refuse the store once the
  new one has written to it. Add this version, change the tables to the stored types, and give one
  `stet accept` just the words below that fit your tables. Stet checks that every old row can be
  read, and the rows then open as they are.

| The store has | Words for `stet accept` |
|-|-|
| Registers | `Register=StoredRegister Entry=StoredEntry` |
| Contexts | `Context=StoredContext Dot=StoredCovered` |
| Readings | `Reading=StoredReading`, and those for contexts |

## Working on the package
Start with mvregister.stet, which has the public calls and their claims. The laws about several
calls are in proved.stet, round_trips.stet and network.stet, and proofs/ has only what helps the
prover. To check a change, run `stet prove --thorough`, `stet test --thorough --scripts` and
slow/release_with_a_claim.sh.
