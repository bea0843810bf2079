// Compares the package with a model that's written from the spec's words. The model keeps no dots
// or counters: it gives every write a name, and remembers whole sets of writes.
import bytes
import json
import mvregister { Context, Register, Saved, StoredContext, StoredRegister }
import random

type Replica = Int where 0 <= it < 4
type Client = Int where 0 <= it < 3

type Step =
  | look(client: Client, at: Replica)
  | write(client: Client, at: Replica)
  | save(client: Client, at: Replica)
  // Picks one of the replica's current values, or the latest that anyone wrote, or a new one.
  | save_if_changed(client: Client, at: Replica, pick: u8)
  | resolve(at: Replica)
  | send(from: Replica)
  // Picks one of the states that were ever sent, so they arrive late, twice and out of order.
  | deliver(pick: u8, to: Replica)
  | sync(from: Replica, to: Replica)

// The replica that accepted a write, and how many writes the whole world had made by then. So these
// sort as a read should list them: by replica, and then oldest first.
type Write = (Int, Int)

// `received` has the writes that have arrived, and `seen` has those that their writers had seen.
data Model { received: Set<Write> = Set(), seen: Set<Write> = Set() }

fn Model.current(self) -> List<Write> { @received.difference(@seen).keys().sorted() }

// A register and its model, which take every step together.
data Node { register: Register<Int, Write> = Register.new(), model: Model = Model {} }

fn Node.merge(edit self, other: Node) {
  @register.merge(other.register)
  @model.received.add_all(other.model.received)
  @model.seen.add_all(other.model.seen)
}

// What a client remembers of its last read or save.
data Session { context: Context<Int> = Context.empty(), seen: Set<Write> = Set() }

data World {
  nodes: List<Node>,
  sessions: List<Session>,
  sent: List<Node> = [],
  writes: List<Write> = [],
  // A write's value is its own name, unless it repeats an earlier one's.
  repeats: Map<Write, Write> = Map(),
}

fn World.new() -> World {
  World { nodes: List.filled(4, Node {}), sessions: List.filled(3, Session {}) }
}

fn World.next_write(edit self, at: Replica) -> Write {
  value: Write = (at, @writes.size)
  @writes.push(value)
  value
}

fn World.value_of(self, write: Write) -> Write { @repeats.get(write) else write }
fn World.values_of(self, writes: [Write]) -> List<Write> { writes.map(write => @value_of(write)) }

// Tells the model that a replica has accepted a client's write.
fn World.accept(edit self, write: Write, client: Client, at: Replica) {
  @nodes[at].model.received.add(write)
  @nodes[at].model.seen.add_all(@sessions[client].seen)
}

// The client has saved this write, or been told that it needn't.
fn World.go_on_from(edit self, write: Write, client: Client, at: Replica, saved: Saved<Int>) {
  model = @nodes[at].model
  expect saved.others == model.current().count(other => other != write)
  seen = Set.of([write]).union(@sessions[client].seen).union(model.seen)
  @sessions[client] = Session { context: saved.context, seen }
}

fn World.save_if_changed(edit self, client: Client, at: Replica, value: Write) {
  session = @sessions[client]
  before = copy @nodes[at]
  sent = @nodes[at].register.save_if_changed(at, session.context, value)
  saved = Saved { context: sent.context, others: sent.others }

  // There's nothing new if a save would leave the same values as there are, here and wherever it
  // arrived, only with its own write in place of an equal one.
  would_replace = session.seen.difference(before.model.seen).keys()
  if would_replace is [only] and before.model.received.has(only) and @value_of(only) == value {
    expect not sent.is_stored and @nodes[at].register == before.register
    @go_on_from(only, client, at, saved)
  } else {
    expect sent.is_stored
    write = @next_write(at)
    @repeats[write] = value
    @accept(write, client, at)
    @go_on_from(write, client, at, saved)
  }
}

fn World.run(edit self, step: Step) {
  match step {
    :look(client, at) => {
      node = @nodes[at]
      seen = node.model.received.union(node.model.seen)
      @sessions[client] = Session { context: node.register.read().context, seen }
    }
    :write(client, at) => {
      value = @next_write(at)
      @nodes[at].register.write(at, @sessions[client].context, value)
      @accept(value, client, at)
    }
    :save(client, at) => {
      value = @next_write(at)
      saved = @nodes[at].register.save(at, @sessions[client].context, value)
      @accept(value, client, at)
      @go_on_from(value, client, at, saved)
    }
    :save_if_changed(client, at, pick) => {
      var choices = @values_of(@nodes[at].model.current() + @writes.last_items(1))
      choices.push((at, @writes.size))
      @save_if_changed(client, at, choices[Int(pick) % choices.size])
    }
    :resolve(at) => {
      value: Write = (at, @writes.size)
      current = @values_of(@nodes[at].model.current())
      edit node = @nodes[at]
      var shown = List<List<Write>>()
      is_resolved = node.register.resolve(at, values => {
        shown.push(values)
        value
      })

      expect is_resolved == (current.size > 1)
      expect shown == if is_resolved { [current] } else { [] }
      if is_resolved {
        node.model.seen.add_all(node.model.received)
        node.model.received.add(value)
        @writes.push(value)
      }
    }
    :send(from) => @sent.push(@nodes[from])
    :deliver(pick, to) => if not @sent.is_empty() {
      @nodes[to].merge(@sent[Int(pick) % @sent.size])
    }
    :sync(from, to) => @nodes[to].merge(copy @nodes[from])
  }
}

// All that the JSON of a register or a context should have, for each replica that it knows to have
// written: the number of the last write, the surviving values, and if it takes more to tell the
// writes apart, the numbers of those that it lacks and holds.
data RegisterJson is json.Json { entries: List<EntryJson> }
data EntryJson { replica: Int, counter: TallyJson, values: List<Write> }
data ContextJson is json.Json { latest: List<CoveredJson> }
data CoveredJson { replica: Int, counter: TallyJson }

type TallyJson = plain(Int) | gapped(GapsJson)
TallyJson is json.Json { tag = :untagged }
data GapsJson { last: Int, missing: List<Int> = [], held: List<Int> = [] }
GapsJson is json.Json { omits_defaults = true }

fn World.expected_json(self, known: Set<Write>, current: [Write]) -> RegisterJson {
  var entries = List<EntryJson>()
  for replica in 0..4 {
    made = @writes.filter(write => write.0 == replica)
    last = (made.find_last_where(write => known.has(write)) else continue) + 1
    values = current.filter(write => write.0 == replica)
    var gaps = GapsJson { last }
    for at, write in made[..last] {
      if not known.has(write) { gaps.missing.push(at + 1) }
      if values.has(write) { gaps.held.push(at + 1) }
    }

    is_plain = gaps.missing.is_empty() and made[last - values.size..last] == values
    counter: TallyJson = if is_plain { :plain(last) } else { :gapped(gaps) }
    entries.push(EntryJson { replica, counter, values: @values_of(values) })
  }

  RegisterJson { entries }
}

fn World.expect_covers(self, context: Context<Int>, writes: Set<Write>) {
  latest = @expected_json(writes, []).entries
    .map(entry => CoveredJson { replica: entry.replica, counter: entry.counter })
  expect json.encode(context) == json.encode(ContextJson { latest })
}

fn expect_context_reads_back(context: Context<Int>) {
  expect json.decode<Context<Int>>(json.encode(context)) == context
  expect bytes.try_decode<Context<Int>>(bytes.encode(context)) == context
  row = bytes.encode(context.to_stored())
  expect bytes.try_decode<StoredContext<Int>>(row)?.load() == context
}

fn expect_register_reads_back(register: Register<Int, Write>) {
  expect json.decode<Register<Int, Write>>(json.encode(register)) == register
  expect bytes.try_decode<Register<Int, Write>>(bytes.encode(register)) == register
  row = bytes.encode(register.to_stored())
  expect bytes.try_decode<StoredRegister<Int, Write>>(row)?.load() == register
}

fn expect_agreement(world: World) {
  for session in world.sessions {
    world.expect_covers(session.context, session.seen)
    expect_context_reads_back(session.context)
  }

  for node in world.nodes {
    reading = node.register.read()
    current = world.values_of(node.model.current())
    expect reading.values == current

    times = node.register.read_as(write => write.1)
    expect times.values == current.map(write => write.1)
    expect times.context == reading.context

    known = node.model.received.union(node.model.seen)
    world.expect_covers(reading.context, known)
    expect json.encode(node.register)
      == json.encode(world.expected_json(known, node.model.current()))
    expect_context_reads_back(reading.context)
    expect_register_reads_back(node.register)
    expect node.model.current().is_empty() == node.model.received.is_empty()
    for other in world.nodes {
      if node.model.received == other.model.received { expect node.register == other.register }
    }
  }
}

fn merged(a: Register<Int, Write>, b: Register<Int, Write>) -> Register<Int, Write> {
  var both = copy a
  both.merge(b)
  both
}

fn expect_merge_laws(world: World) {
  [a, b, c, ..] = world.nodes.map(node => node.register) else panic("there are four replicas")
  expect merged(a, b) == merged(b, a)
  expect merged(merged(a, b), c) == merged(a, merged(b, c))
  expect merged(a, a) == a
}

test "every replica holds the writes it received that no other has seen" (steps: List<Step>) {
  var world = World.new()
  for step in steps {
    world.run(step)
    expect_agreement(world)
  }
}

test "merging is commutative, associative and idempotent" (steps: List<Step>) {
  var world = World.new()
  for step in steps { world.run(step) }
  expect_merge_laws(world)
}

// Generated lists are short, and stale contexts and long runs of conflicts take many steps.
fn random_step(edit rng: random.Rng, saves_per_nine_others: Int) -> Step {
  client = rng.below(3)
  replica = rng.below(4)
  match rng.below(9 + saves_per_nine_others) {
    0 | 1 => :look(client, replica)
    2 | 3 | 4 => :write(client, replica)
    5 => :send(replica)
    6 => :deliver(u8(rng.below(256)), replica)
    7 => :resolve(replica)
    8 => :sync(rng.below(4), replica)
    else => :save(client, replica)
  }
}

// The types of the version from before saves, in which a counter is always a number.
data OldRegister is json.Json, bytes.Bytes { entries: List<OldEntry> }
data OldEntry { replica: Int, counter: Int, values: List<Write> }
data OldReading is json.Json, bytes.Bytes { values: List<Write>, context: OldContext }
data OldContext { latest: List<OldDot> }
data OldDot { replica: Int, counter: Int }

fn expect_old_version_reads(register: Register<Int, Write>) {
  decoded = json.decode<OldRegister>(json.encode(register))
  expect bytes.encode(decoded) == bytes.encode(register)
  reading = json.decode<OldReading>(json.encode(register.read()))
  expect bytes.encode(reading) == bytes.encode(register.read())
}

test "the replicas agree with the model through a long history" (seed: u64) {
  var world = World.new(), rng = random.new(seed)
  for _ in 0..200 {
    world.run(random_step(edit rng, saves_per_nine_others: 0))
    expect_agreement(world)
  }

  // With no saves, there's nothing that the version from before them couldn't read.
  for node in world.nodes {
    expect not json.encode(node.register).contains("last")
    expect_old_version_reads(node.register)
  }
}

test "they also agree with it through a long history of saves" (seed: u64) {
  var world = World.new(), rng = random.new(seed)
  saves_per_nine_others = 3 + rng.below(20)
  for _ in 0..120 {
    world.run(random_step(edit rng, saves_per_nine_others))
    expect_agreement(world)
  }

  expect_merge_laws(world)
}

test "and through a long history of saves that may be skipped" (seed: u64) {
  var world = World.new(), rng = random.new(seed)

  // The fewer replicas the editors use, the more often they meet their own values.
  replicas = 1 + rng.below(4)
  for _ in 0..120 {
    world.run(
      if rng.below(3) == 0 {
        random_step(edit rng, saves_per_nine_others: 1)
      } else {
        :save_if_changed(rng.below(3), rng.below(replicas), u8(rng.below(256)))
      }
    )

    expect_agreement(world)
  }

  expect_merge_laws(world)
}

test "whatever came before, a value is stored only the first time that it's sent" (
  steps: List<Step>,
  client: Client,
  at: Replica,
) {
  var world = World.new()
  for step in steps { world.run(step) }
  value: Write = (0, 0)
  world.save_if_changed(client, at, value)
  before = copy world.nodes[at].register
  for _ in 0..3 { world.save_if_changed(client, at, value) }
  expect world.nodes[at].register == before
}

// The writes that a tally lists one by one.
fn TallyJson.listed(self) -> Int {
  match self {
    :plain(_) => 0
    :gapped(gaps) => gaps.missing.size + gaps.held.size
  }
}

test "however three editors roam, nothing keeps more than three writes for a replica" (seed: u64) {
  var world = World.new(), rng = random.new(seed)
  syncs_in_100 = rng.below(3) * 10
  for _ in 0..200 {
    world.run(
      if rng.below(100) < syncs_in_100 {
        :sync(rng.below(4), rng.below(4))
      } else {
        :save(rng.below(3), rng.below(4))
      }
    )

    for node in world.nodes {
      decoded = json.decode<RegisterJson>(json.encode(node.register))
      expect decoded.entries.all(entry => max(entry.counter.listed(), entry.values.size) <= 3)
    }

    for session in world.sessions {
      decoded = json.decode<ContextJson>(json.encode(session.context))
      expect decoded.latest.all(covered => covered.counter.listed() <= 3)
    }
  }
}
