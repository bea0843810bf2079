// Times the register on a usual load, and on loads with very many replicas or conflicting values.
import bytes
import mvregister { Context, Register }

type Numbers = Register<Int, Int>

const million = 1_000_000

fn timed<E>(title: Str, work: fn() -> Numbers fails E) fails E {
  start = Clock.monotonic()
  register = work()
  elapsed = Clock.monotonic() - start
  size = bytes.encode(register).size
  Console.print("{title}: {elapsed.ms()} ms, {register.read().values.size} values, {size} bytes")
}

// Each replica in turn reads, writes and sends its state to the next.
fn take_turns(replicas: Int, turns: Int) -> Numbers {
  var copies = List.filled(replicas, Numbers.new())
  for turn in 0..turns {
    at = turn % replicas
    copies[at].write(at, copies[at].read().context, turn)
    copies[(at + 1) % replicas].merge(copy copies[at])
  }

  copies[turns % replicas]
}

fn from_one_old_context(writes: Int) -> Numbers {
  var register = Numbers.new()
  register.write(0, Context.empty(), 0)
  seen = register.read().context
  for value in 0..writes { register.write(0, seen, value) }
  register
}

// The same, after an editor's second save has left a gap.
fn beside_a_gap(writes: Int) -> Numbers {
  var register = from_one_old_context(0)
  seen = register.read().context
  register.write(0, seen, 0)
  draft = register.save(0, Context.empty(), 0)
  register.write(0, draft.context, 0)
  for value in 0..writes { register.write(0, seen, value) }
  register
}

// Each write leaves the other client's value, so a conflict of two keeps shrinking and growing.
fn two_stale_clients(writes: Int) -> Numbers {
  var register = Numbers.new(), contexts: List<Context<Int>> = [Context.empty(), Context.empty()]
  for turn in 0..writes {
    register.write(0, contexts[turn % 2], turn)
    contexts[turn % 2] = register.read().context
  }

  register
}

// The editors take turns at one replica, so each one's context leaves out all the others' drafts.
fn keep_saving(editors: Int, saves: Int) -> Numbers {
  var register = Numbers.new(), contexts = List.filled(editors, Context<Int>.empty())
  for turn in 0..saves {
    contexts[turn % editors] = register.save(0, contexts[turn % editors], turn).context
  }

  register
}

// The same, but each editor sends one value over and over, so all but its first are skipped.
fn keep_sending(editors: Int, sends: Int) -> Numbers {
  var register = Numbers.new(), contexts = List.filled(editors, Context<Int>.empty())
  for turn in 0..sends {
    editor = turn % editors
    contexts[editor] = register.save_if_changed(0, contexts[editor], editor).context
  }

  register
}

// Has a value from each of the replicas first, first + 2, first + 4 and so on.
fn alternate_replicas(first: Int, count: Int) -> Numbers {
  var register = Numbers.new()
  for i in 0..count { register.write(first + 2 * i, Context.empty(), i) }
  register
}

fn main() {
  timed("1M reads, writes and merges on 5 replicas", () => take_turns(5, million))
  timed("1M writes by two clients with stale contexts", () => two_stale_clients(million))
  timed("1M saves by two editors", () => keep_saving(2, million))
  timed("10K saves by 1,000 editors", () => keep_saving(1000, 10_000))
  timed("1M skipped saves by two editors", () => keep_sending(2, million))
  timed("10K skipped saves by 1,000 editors", () => keep_sending(1000, 10_000))
  timed("1M writes from one old context", () => from_one_old_context(million))
  timed("the same, and then resolved", () => {
    var register = from_one_old_context(million)
    register.resolve(0, values => values.size)
    register
  })

  timed("1M writes from one old context, beside a gap", () => beside_a_gap(million))
  timed("the same, and then stored and loaded", () => beside_a_gap(million).to_stored().load())
  timed("1M replicas, merged, decoded and resolved", () => {
    var register = alternate_replicas(0, million / 2)
    register.merge(alternate_replicas(1, million / 2))
    register = bytes.try_decode<Numbers>(bytes.encode(register)) else panic("it was just encoded")
    register.resolve(0, values => values.size)
    register
  })

  timed("1M replicas, and a conflict settled and then skipped", () => {
    var register = alternate_replicas(0, million), context = register.read().context
    for _ in 0..2 {
      context = register.save_if_changed(0, context, million - 1).context
    }

    register
  })

  timed("10K replicas, merged in one at a time", () => {
    var register = Numbers.new()
    for replica in reverse 0..10_000 { register.merge(alternate_replicas(replica, 1)) }
    register
  })
}
