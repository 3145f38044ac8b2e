// A search of every state that three nodes' records of one container can reach. It checks P5 and P9
// on the records alone, without the driver or any claim.
import ./messages { Incoming, Outgoing }
import ./names { NodeName, Number }
import ./records { Outcome, Record, Sequence, Verdict }
import ./refusals { Refusal }

const small_world_nodes: List<Text> = ["a", "b", "c"]

// One container's records, and every message that was ever sent about it. Any of those may arrive
// at any time, again or never, which covers every loss, delay, resend, split and crash.
data World {
  records: Map<NodeName, Record>,
  sent: List<(NodeName, Outgoing)> = [],
  left_at: Sequence? = none,  // While the container is away.
}

// Two worlds have the same key if they differ only in the order of their messages.
fn World.key(self) -> Text {
  states = @records.map((_, record) => "{record.state} {record.sequence} {record.decisions}")
  "{states} {@left_at is none} {@sent.map(message => "{message}").sorted()}"
}

fn World.after(self, name: NodeName, step: fn(edit Record) -> Outcome fails Refusal) -> World {
  var next = copy self
  outcome = step(edit next.records[name]) catch _ { return next }
  if outcome.sent is some(message) { _ = next.sent.push_unique((name, message)) }
  next
}

fn World.successors(self, max_offers: Number) -> List<World> {
  var worlds = List<World>()
  for name, current in @records {
    if current.sequence < max_offers {
      for target in small_world_nodes {
        worlds.push(@after(name, (edit record) => record.offer(name, target)))
      }
    }

    for sequence in 1..=max_offers {
      worlds.push(@after(name, (edit record) => record.cancel(sequence)))
      for verdict in Verdict.all {
        worlds.push(@after(name, (edit record) => record.decide(sequence, verdict)))
      }
    }
  }

  for (from, sent) in @sent {
    message = Incoming { from, kind: sent.kind, sequence: sent.sequence }
    worlds.push(@after(sent.to, (edit record) => record.receive(message)))
  }

  worlds
}

// Each departure or landing that can come next.
fn World.flights(self) -> List<World> {
  @records.filter_map((name, current) => {
    var next = copy self
    if next.left_at.take() is some(sequence) {
      next.records[name].add(sequence)
    } else {
      next.records[name].depart() catch _ { return none }
      next.left_at = current.sequence
    }

    next
  })
}

// R17. A holder is always responsible, so one responsible node also means at most one holder.
fn World.responsible_count(self) -> Int {
  @records.count((_, record) => match record.state {
    :held => true
    :frozen(peer) | :recalling(peer) =>
      @records[peer].decisions.get(record.sequence)?.verdict != :accept
    :absent | :pending(_) => false
  })
}

fn expect_custody_in_every_state(max_offers: Number, has_flights: Bool) {
  var start = World { records: Map.of(small_world_nodes, name => (name, Record.unmet())) }
  start.records["a"].add(0)

  var seen = Set.of([start.key()]), unexplored: List<World> = [start], last_holders = Set<Text>()
  while unexplored.pop() is some(world) {
    expect world.responsible_count() == if world.left_at is none { 1 } else { 0 }
    for name, record in world.records {
      if record.state is :held and record.sequence == max_offers { _ = last_holders.add(name) }
    }

    var successors = world.successors(max_offers)
    if has_flights { successors += world.flights() }
    for next in successors {
      if seen.add(next.key()) { unexplored.push(next) }
    }
  }

  expect last_holders.size == 3  // The search got as far as it should.
}

test "P5: one node is responsible in every state that three nodes reach in four offers" {
  set_time_limit(120s)
  expect_custody_in_every_state(4, has_flights: false)
}

test "P5 and P9 hold in every state that three nodes reach in two offers and any flights" {
  set_time_limit(120s)
  expect_custody_in_every_state(2, has_flights: true)
}
