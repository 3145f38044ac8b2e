import random { Rng }
import ./events { parse_line }
import ./model { Model }

const node_names: List<Text> = ["ramp", "shed", "cold"]

// Plays some lines of events, and returns the answer to the last one.
fn Cluster.play(edit self, lines: Str) -> Text {
  var answer = ""
  for line in lines.lines() {
    answer = @answer(parse_line(line, Set.of(node_names)) else panic("each line is an event"))
  }

  answer
}

test "a down node says so before any other check" {
  var cluster = Cluster(node_names)
  _ = cluster.play("add ramp C1\ncrash ramp")
  event = each(
    "add ramp C1",
    "move ramp C2",
    "offer ramp C1 ramp",
    "accept ramp C1 1",
    "refuse ramp C1 1",
    "cancel ramp C1 1",
    "offer-load ramp T1 ramp C1",
    "accept-load ramp shed T1",
    "refuse-load ramp shed T1",
    "cancel-load ramp T1",
    "loads ramp",
    "show ramp C1",
    "tick ramp",
    "crash ramp",
  )
  expect cluster.play(event) == "no down\n"
}

test "a refused add doesn't register the container" {
  var cluster = Cluster(node_names)
  expect cluster.play("crash ramp\nadd ramp C1\naudit C1") == "no no-container\n"
  expect cluster.play("add shed C1") == "added shed C1 held 0\n"
  expect cluster.play("add cold C1") == "no exists\n"
}

test "a cut link comes before a down receiver, and the sender may be down" {
  var cluster = Cluster(node_names)
  _ = cluster.play("add ramp C1\noffer ramp C1 shed\ncrash ramp\ncrash shed\nsplit ramp shed")
  event = each("deliver 1", "copy 1")
  expect cluster.play(event) == "no split\n"
  expect cluster.play("heal shed ramp\n{event}") == "no down\n"
  expect cluster.play("restart shed\n{event}") == "received shed C1 pending 1 ramp\n"
}

test "a copy stays in flight, and a delivered message doesn't" {
  var cluster = Cluster(node_names)
  expect cluster.play("add ramp C1\noffer ramp C1 shed\ncopy 1\nnet")
    == "net 1\nflight 1 ramp shed OFFER C1 1\n"
  expect cluster.play("deliver 1\nnet") == "net 0\n"
}

test "responsibility passes when acceptance is stored, even at a node that's then down" {
  var cluster = Cluster(node_names)
  expect cluster.play("add ramp C1\noffer ramp C1 shed\ndeliver 1\naudit C1")
    == "responsible C1 ramp\n"
  expect cluster.play("accept shed C1 1\ncrash shed\naudit C1") == "responsible C1 shed\n"
}

test "a load is offered and delivered whole, in ASCII order" {
  var cluster = Cluster(node_names)
  expect cluster.play("add ramp C2\nadd ramp C10\noffer-load ramp T1 shed C2 C10") == """
    load ramp T1 2
    offered ramp C10 frozen 1 shed
    offered ramp C2 frozen 1 shed
    send 1 ramp shed OFFER load T1 C10 1 C2 1

    """
  expect cluster.play("deliver 1")
    == "load ramp T1 2\nreceived shed C10 pending 1 ramp\nreceived shed C2 pending 1 ramp\n"
}

test "a refused load freezes nothing, and doesn't use up its name" {
  var cluster = Cluster(node_names)
  _ = cluster.play("add ramp C1\nadd ramp C2\noffer ramp C2 shed")
  (containers_typed, reason) =
    each(("C1 C9 C2", "absent C9"), ("C1 C2 C1", "frozen C2"), ("C1 C1 C2", "duplicate C1"))
  expect cluster.play("offer-load ramp T1 shed {containers_typed}") == "no {reason}\n"
  expect cluster.play("offer-load ramp T1 shed C1").starts_with("load ramp T1 1\n")
  expect cluster.play("offer-load ramp T1 shed C9") == "no exists\n"
  expect cluster.play("offer-load ramp T1 ramp C9") == "no self\n"
}

// Ramp has offered C1 and C2 to shed as its load T1, in message 1.
fn cluster_with_load() -> Cluster {
  var cluster = Cluster(node_names)
  _ = cluster.play("add ramp C1\nadd ramp C2\noffer-load ramp T1 shed C1 C2")
  cluster
}

test "a load is decided in one message, which can be repeated but not reversed" {
  var cluster = cluster_with_load()
  (event, opposite, kind, ending) = each(
    ("accept-load", "refuse-load", "ACCEPTED", "released ramp C2 absent 1\n"),
    ("refuse-load", "accept-load", "REFUSED", "returned ramp C2 held 1\n"),
  )
  message = "shed ramp {kind} load T1 C1 1 C2 1\n"
  expect cluster.play("{event} shed ramp T1") == "no no-offer\n"
  expect cluster.play("copy 1\n{event} shed ramp T1").ends_with("send 2 {message}")
  expect cluster.play("{event} shed ramp T1").ends_with("send 3 {message}")
  expect cluster.play("deliver 1").ends_with("send 4 {message}")
  expect cluster.play("{opposite} shed ramp T1") == "no decided\n"
  expect cluster.play("deliver 2").ends_with(ending)
  expect cluster.play("{event} {each("ramp ramp", "ramp shed", "cold ramp")} T1") == "no no-offer\n"
}

test "a withdrawn load counts as refused, whether or not its OFFER had arrived" {
  var cluster = cluster_with_load()
  _ = cluster.play(each("copy 1", "net"))
  expect cluster.play("cancel-load ramp T1\ndeliver 2") == """
    load ramp T1 2
    withdrawn shed C1 absent 1
    withdrawn shed C2 absent 1
    send 3 shed ramp REFUSED load T1 C1 1 C2 1

    """
  expect cluster.play("deliver 1\naccept-load shed ramp T1") == "no decided\n"
  expect cluster.play("refuse-load shed ramp T1").contains("repeated shed C1 absent 1\n")
  expect cluster.play("deliver 3\ncancel-load ramp T1") == "no no-offer\n"
}

test "one container of a load can't be decided or cancelled alone, and other refusals come first" {
  var cluster = cluster_with_load()
  in_load = "no in-load ramp T1\n"
  expect cluster.play("accept shed C1 1") == "no no-offer\n"
  expect cluster.play("deliver 1\n{each("accept shed", "refuse shed", "cancel ramp")} C2 1")
    == in_load
  expect cluster.play("cancel ramp C2 2") == "no no-offer\n"
  expect cluster.play("accept-load shed ramp T1\naccept shed C1 1") == in_load
  expect cluster.play("refuse shed C1 1") == "no decided\n"

  // Its later offers are its own.
  expect cluster.play("offer shed C1 ramp\ndeliver 3\ncancel ramp C1 1") == "no no-offer\n"
  expect cluster.play("accept ramp C1 2\noffer ramp C1 shed\ncancel ramp C1 3")
    .starts_with("cancelling")
  expect cluster.play("accept shed C1 1") == in_load
}

test "open loads are listed by sender and then name, with just the containers that are open" {
  var cluster = cluster_with_load()
  _ = cluster.play("add shed A\nadd cold B\noffer-load shed S ramp A\noffer-load cold U shed B")
  expect cluster.play("deliver 1\ndeliver 3\nloads shed") == """
    loads shed 3
    open cold U shed pending B
    open ramp T1 shed pending C1 C2
    open shed S ramp frozen A

    """
  _ = cluster.play("accept-load shed ramp T1\noffer shed C1 ramp\ndeliver 5\ncancel-load ramp T1")
  expect cluster.play("loads ramp") == "loads ramp 1\nopen ramp T1 shed recalling C2\n"
  expect cluster.play("cancel-load cold U\ndeliver 7\nloads shed")
    == "loads shed 1\nopen shed S ramp frozen A\n"
}

const containers: List<Text> = ["C2", "C10", "A"]
const history_size = 1500

fn pick(edit rng: Rng, choices: [Text]) -> Text { choices[rng.below(choices.size)] }

// Stale messages pile up, so half the time this picks one that its receiver is likely to act on.
fn Cluster.random_message_id(self, edit rng: Rng) -> Int {
  wants_news = rng.chance(0.5)
  candidates = @network.messages().filter(message => {
    (container, sequence) = match message.subject {
      :single(named, number) => (copy named, number)
      :load(load) => (copy load.sequences.key_at(0), load.sequences.value_at(0))
    }

    record = @nodes[message.to].record(container)
    is_awaited = sequence == record.sequence and record.awaited_peer() == message.from
    not wants_news or is_awaited or sequence > record.sequence
  })

  rng.choice(candidates)?.id else rng.between(1, 99)
}

// Any event can come up, but most are aimed at a live record or message, so that containers
// change hands many times in one history.
fn Cluster.random_event(self, edit rng: Rng) -> Text {
  container = pick(edit rng, containers)
  involved = node_names.filter(name => @nodes[name].record(container).state is not :absent)
  node = pick(edit rng, node_names + involved + involved + involved)
  other = pick(edit rng, node_names)
  current = max(@nodes[node].record(container).sequence, 1)
  sequence = if rng.chance(0.8) { current } else { rng.between(1, current + 1) }
  id = @random_message_id(edit rng)

  match rng.below(50) {
    0..=1 => "add {node} {container}"
    2..=9 => "offer {node} {container} {other}"
    10..=16 => "accept {node} {container} {sequence}"
    17..=18 => "refuse {node} {container} {sequence}"
    19..=20 => "cancel {node} {container} {sequence}"
    21..=28 => "deliver {id}"
    29..=31 => "copy {id}"
    32..=33 => "drop {id}"
    34..=37 => "tick {node}"
    38 => "crash {node}"
    39..=42 => "restart {node}"
    43 => "split {node} {other}"
    44..=46 => "heal {node} {other}"
    47 => "move {node} {container}"
    48 => "show {node} {container}"
    else => if rng.chance(0.5) { "net" } else { "audit {container}" }
  }
}

// Plays a random history, and calls `check` after each event.
fn random_history<E>(seed: u64, size: Size, check: fn(Cluster) fails E) -> Cluster {
  var rng = random.new(seed), cluster = Cluster(node_names)
  for _ in 0..size {
    _ = cluster.play(cluster.random_event(edit rng))
    check(cluster)
  }

  cluster
}

fn Cluster.holder_count(self, container: Str) -> Int {
  @nodes.count((_, node) => node.record(container).state is :held)
}

fn Cluster.has_waits(self) -> Bool {
  @nodes.any(
    (_, node) => node.records.any((_, record) => record.state is :frozen(_) | :recalling(_))
  )
}

test "random histories hand containers over many times" {
  deep = List.filled_by(20, seed => u64(seed)).count(seed => {
    cluster = random_history(seed, history_size, _ => {})
    cluster.nodes.any((_, node) => node.records.any((_, record) => record.sequence >= 5))
  })

  expect deep >= 10
}

test "P5: each container has one responsible node, and at most one holder" (seed: u64) {
  _ = random_history(seed, history_size, cluster => {
    for container in cluster.register {
      expect cluster.nodes.count((_, node) => cluster.is_responsible(node, container)) == 1
      expect cluster.holder_count(container) <= 1
    }
  })
}

test "P6: a crash and a restart at any point keep the node's records" (seed: u64) {
  _ = random_history(seed, history_size, cluster => {
    var after = copy cluster
    for name in node_names {
      _ = after.play("crash {name}\nrestart {name}")
      expect after.nodes[name].is_up and after.nodes[name].records == cluster.nodes[name].records
    }
  })
}

// Lets every timer run out, delivers all messages in a random order, and decides what's pending.
fn Cluster.play_calm_round(edit self, edit rng: Rng) {
  for name in node_names { _ = @play("tick {name}\n".repeat(3)) }
  while rng.choice(@network.messages()) is some(message) {
    expect not @play("deliver {message.id}").starts_with("no ")
  }

  for name in node_names {
    for container in containers {
      record = copy @nodes[name].record(container)
      if record.state is :pending(_) {
        _ = @play("{pick(edit rng, ["accept", "refuse"])} {name} {container} {record.sequence}")
      }
    }
  }
}

test "P7: once the network works, every wait ends with one holder" (seed: u64, size: u8) {
  var cluster = random_history(seed, 6 * Int(size), _ => {}), rng = random.new(seed)
  for name in node_names {
    _ = cluster.play("restart {name}")
    for other in node_names { _ = cluster.play("heal {name} {other}") }
  }

  // The first round gets each offer decided, and the second brings the decision back.
  cluster.play_calm_round(edit rng)
  cluster.play_calm_round(edit rng)
  expect not cluster.has_waits() and cluster.network.messages().is_empty()
  for container in cluster.register { expect cluster.holder_count(container) == 1 }
}

test "every answer matches a plain model of the spec" (seed: u64) {
  var rng = random.new(seed), cluster = Cluster(node_names), plain = Model()
  for _ in 0..history_size {
    event = cluster.random_event(edit rng)
    expect cluster.play(event) == plain.answer(event)
  }
}
