// Compares the package with a model that's written from the spec's words. The model keeps no dots
// or counters: it names every write by its value, and remembers whole sets of writes.
import json
import mvregister { Context, Register }
import random

type Replica = Int where 0 <= it < 4
type Client = Int where 0 <= it < 3

type Step =
  | look(client: Client, at: Replica)
  | write(client: Client, at: Replica)
  | resolve(at: Replica)
  | send(from: Replica)
  // Picks one of the states that were ever sent, so they arrive late, twice and out of order.
  | deliver(pick: u8, to: Replica)
  | sync(from: Replica, to: Replica)

// The replica that accepted a write, and how many writes the whole world had made by then. So these
// sort as a read should list them: by replica, and then oldest first.
type Write = (Int, Int)

// `received` has the writes that have arrived, and `seen` has those that their writers had seen.
data Model { received: Set<Write> = Set(), seen: Set<Write> = Set() }

fn Model.current(self) -> List<Write> { @received.difference(@seen).keys().sorted() }

// A register and its model, which take every step together.
data Node { register: Register<Int, Write> = Register.new(), model: Model = Model {} }

fn Node.merge(edit self, other: Node) {
  @register.merge(other.register)
  @model.received.add_all(other.model.received)
  @model.seen.add_all(other.model.seen)
}

// What a client remembers of its last read.
data Session { context: Context<Int> = Context.empty(), seen: Set<Write> = Set() }

data World { nodes: List<Node>, sessions: List<Session>, sent: List<Node> = [], writes: Int = 0 }

fn World.new() -> World {
  World { nodes: List.filled(4, Node {}), sessions: List.filled(3, Session {}) }
}

fn World.run(edit self, step: Step) {
  match step {
    :look(client, at) => {
      node = @nodes[at]
      seen = node.model.received.union(node.model.seen)
      @sessions[client] = Session { context: node.register.read().context, seen }
    }
    :write(client, at) => {
      @writes += 1
      value: Write = (at, @writes)
      @nodes[at].register.write(at, @sessions[client].context, value)
      @nodes[at].model.received.add(value)
      @nodes[at].model.seen.add_all(@sessions[client].seen)
    }
    :resolve(at) => {
      @writes += 1
      edit node = @nodes[at]
      current = node.model.current()
      value: Write = (at, @writes)
      var shown = List<List<Write>>()
      is_resolved = node.register.resolve(at, values => {
        shown.push(values)
        value
      })

      expect is_resolved == (current.size > 1)
      expect shown == if is_resolved { [current] } else { [] }
      if is_resolved {
        node.model.seen.add_all(node.model.received)
        node.model.received.add(value)
      }
    }
    :send(from) => @sent.push(@nodes[from])
    :deliver(pick, to) => if not @sent.is_empty() {
      @nodes[to].merge(@sent[Int(pick) % @sent.size])
    }
    :sync(from, to) => @nodes[to].merge(copy @nodes[from])
  }
}

// All that a register should store: a count for each replica that's known to have written, and the
// surviving values.
data Stored is json.Json { entries: List<StoredEntry> }
data StoredEntry { replica: Int, counter: Int, values: List<Write> }

fn Model.stored(self) -> Stored {
  known = @received.union(@seen).keys()
  current = @current()
  var entries = List<StoredEntry>()
  for replica in 0..4 {
    counter = known.count(write => write.0 == replica)
    values = current.filter(write => write.0 == replica)
    if counter > 0 { entries.push(StoredEntry { replica, counter, values }) }
  }

  Stored { entries }
}

fn expect_agreement(world: World) {
  for node in world.nodes {
    reading = node.register.read()
    expect reading.values == node.model.current()

    times = node.register.read_as(write => write.1)
    expect times.values == node.model.current().map(write => write.1)
    expect times.context == reading.context

    expect json.encode(node.register) == json.encode(node.model.stored())
    expect node.model.current().is_empty() == node.model.received.is_empty()
    for other in world.nodes {
      if node.model.received == other.model.received { expect node.register == other.register }
    }
  }
}

fn merged(a: Register<Int, Write>, b: Register<Int, Write>) -> Register<Int, Write> {
  var both = copy a
  both.merge(b)
  both
}

test "every replica holds the writes it received that no other has seen" (steps: List<Step>) {
  var world = World.new()
  for step in steps {
    world.run(step)
    expect_agreement(world)
  }
}

test "merging is commutative, associative and idempotent" (steps: List<Step>) {
  var world = World.new()
  for step in steps { world.run(step) }
  [a, b, c, ..] = world.nodes.map(node => node.register) else panic("there are four replicas")
  expect merged(a, b) == merged(b, a)
  expect merged(merged(a, b), c) == merged(a, merged(b, c))
  expect merged(a, a) == a
}

// Generated lists are short, and stale contexts and long runs of conflicts take many steps.
test "the replicas agree with the model through a long history" (seed: u64) {
  var world = World.new(), rng = random.new(seed)
  for _ in 0..200 {
    client = rng.below(3)
    replica = rng.below(4)
    world.run(match rng.below(9) {
      0 | 1 => :look(client, replica)
      2 | 3 | 4 => :write(client, replica)
      5 => :send(replica)
      6 => :deliver(u8(rng.below(256)), replica)
      7 => :resolve(replica)
      else => :sync(rng.below(4), replica)
    })

    expect_agreement(world)
  }
}
