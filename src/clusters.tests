import random { Rng }
import ./events { parse_line }
import ./model { Model }

const node_names: List<Text> = ["ramp", "shed", "cold"]

// Plays some lines of events, and returns the answer to the last one.
fn Cluster.play(edit self, lines: Str) -> Text {
  var answer = ""
  for line in lines.lines() {
    answer = @answer(parse_line(line, Set.of(node_names)) else panic("each line is an event"))
  }

  answer
}

test "a down node says so before any other check" {
  var cluster = Cluster(node_names)
  _ = cluster.play("add ramp C1\ncrash ramp")
  event = each(
    "add ramp C1",
    "depart ramp C1",
    "move ramp C2",
    "offer ramp C1 ramp",
    "accept ramp C1 1",
    "refuse ramp C1 1",
    "cancel ramp C1 1",
    "offer-load ramp T1 ramp C1",
    "accept-load ramp shed T1",
    "refuse-load ramp shed T1",
    "cancel-load ramp T1",
    "loads ramp",
    "show ramp C1",
    "tick ramp",
    "crash ramp",
  )
  expect cluster.play(event) == "no down\n"
}

test "a refused add doesn't register the container" {
  var cluster = Cluster(node_names)
  expect cluster.play("crash ramp\nadd ramp C1\naudit C1") == "no no-container\n"
  expect cluster.play("add shed C1") == "added shed C1 held 0\n"
  expect cluster.play("add cold C1") == "no exists\n"
}

test "a cut link comes before a down receiver, and the sender may be down" {
  var cluster = Cluster(node_names)
  _ = cluster.play("add ramp C1\noffer ramp C1 shed\ncrash ramp\ncrash shed\nsplit ramp shed")
  event = each("deliver 1", "copy 1")
  expect cluster.play(event) == "no split\n"
  expect cluster.play("heal shed ramp\n{event}") == "no down\n"
  expect cluster.play("restart shed\n{event}") == "received shed C1 pending 1 ramp\n"
}

test "a copy stays in flight, and a delivered message doesn't" {
  var cluster = Cluster(node_names)
  expect cluster.play("add ramp C1\noffer ramp C1 shed\ncopy 1\nnet")
    == "net 1\nflight 1 ramp shed OFFER C1 1\n"
  expect cluster.play("deliver 1\nnet") == "net 0\n"
}

test "responsibility passes when acceptance is stored, even at a node that's then down" {
  var cluster = Cluster(node_names)
  expect cluster.play("add ramp C1\noffer ramp C1 shed\ndeliver 1\naudit C1")
    == "responsible C1 ramp\n"
  expect cluster.play("accept shed C1 1\ncrash shed\naudit C1") == "responsible C1 shed\n"
}

test "a load is offered and delivered whole, in ASCII order" {
  var cluster = Cluster(node_names)
  expect cluster.play("add ramp C2\nadd ramp C10\noffer-load ramp T1 shed C2 C10") == """
    load ramp T1 2
    offered ramp C10 frozen 1 shed
    offered ramp C2 frozen 1 shed
    send 1 ramp shed OFFER load T1 C10 1 C2 1

    """
  expect cluster.play("deliver 1")
    == "load ramp T1 2\nreceived shed C10 pending 1 ramp\nreceived shed C2 pending 1 ramp\n"
}

test "a refused load freezes nothing, and doesn't use up its name" {
  var cluster = Cluster(node_names)
  _ = cluster.play("add ramp C1\nadd ramp C2\noffer ramp C2 shed")
  (containers_typed, reason) =
    each(("C1 C9 C2", "absent C9"), ("C1 C2 C1", "frozen C2"), ("C1 C1 C2", "duplicate C1"))
  expect cluster.play("offer-load ramp T1 shed {containers_typed}") == "no {reason}\n"
  expect cluster.play("offer-load ramp T1 shed C1").starts_with("load ramp T1 1\n")
  expect cluster.play("offer-load ramp T1 shed C9") == "no exists\n"
  expect cluster.play("offer-load ramp T1 ramp C9") == "no self\n"
}

// Ramp has offered C1 and C2 to shed as its load T1, in message 1.
fn cluster_with_load() -> Cluster {
  var cluster = Cluster(node_names)
  _ = cluster.play("add ramp C1\nadd ramp C2\noffer-load ramp T1 shed C1 C2")
  cluster
}

test "a load is decided in one message, which can be repeated but not reversed" {
  var cluster = cluster_with_load()
  (event, opposite, kind, ending) = each(
    ("accept-load", "refuse-load", "ACCEPTED", "released ramp C2 absent 1\n"),
    ("refuse-load", "accept-load", "REFUSED", "returned ramp C2 held 1\n"),
  )
  message = "shed ramp {kind} load T1 C1 1 C2 1\n"
  expect cluster.play("{event} shed ramp T1") == "no no-offer\n"
  expect cluster.play("copy 1\n{event} shed ramp T1").ends_with("send 2 {message}")
  expect cluster.play("{event} shed ramp T1").ends_with("send 3 {message}")
  expect cluster.play("deliver 1").ends_with("send 4 {message}")
  expect cluster.play("{opposite} shed ramp T1") == "no decided\n"
  expect cluster.play("deliver 2").ends_with(ending)
  expect cluster.play("{event} {each("ramp ramp", "ramp shed", "cold ramp")} T1") == "no no-offer\n"
}

test "a withdrawn load counts as refused, whether or not its OFFER had arrived" {
  var cluster = cluster_with_load()
  _ = cluster.play(each("copy 1", "net"))
  expect cluster.play("cancel-load ramp T1\ndeliver 2") == """
    load ramp T1 2
    withdrawn shed C1 absent 1
    withdrawn shed C2 absent 1
    send 3 shed ramp REFUSED load T1 C1 1 C2 1

    """
  expect cluster.play("deliver 1\naccept-load shed ramp T1") == "no decided\n"
  expect cluster.play("refuse-load shed ramp T1").contains("repeated shed C1 absent 1\n")
  expect cluster.play("deliver 3\ncancel-load ramp T1") == "no no-offer\n"
}

test "one container of a load can't be decided or cancelled alone, and other refusals come first" {
  var cluster = cluster_with_load()
  in_load = "no in-load ramp T1\n"
  expect cluster.play("accept shed C1 1") == "no no-offer\n"
  expect cluster.play("deliver 1\n{each("accept shed", "refuse shed", "cancel ramp")} C2 1")
    == in_load
  expect cluster.play("cancel ramp C2 2") == "no no-offer\n"
  expect cluster.play("accept-load shed ramp T1\naccept shed C1 1") == in_load
  expect cluster.play("refuse shed C1 1") == "no decided\n"

  // Its later offers are its own.
  expect cluster.play("offer shed C1 ramp\ndeliver 3\ncancel ramp C1 1") == "no no-offer\n"
  expect cluster.play("accept ramp C1 2\noffer ramp C1 shed\ncancel ramp C1 3")
    .starts_with("cancelling")
  expect cluster.play("accept shed C1 1") == in_load
}

test "open loads are listed by sender and then name, with just the containers that are open" {
  var cluster = cluster_with_load()
  _ = cluster.play("add shed A\nadd cold B\noffer-load shed S ramp A\noffer-load cold U shed B")
  expect cluster.play("deliver 1\ndeliver 3\nloads shed") == """
    loads shed 3
    open cold U shed pending B
    open ramp T1 shed pending C1 C2
    open shed S ramp frozen A

    """
  _ = cluster.play("accept-load shed ramp T1\noffer shed C1 ramp\ndeliver 5\ncancel-load ramp T1")
  expect cluster.play("loads ramp") == "loads ramp 1\nopen ramp T1 shed recalling C2\n"
  expect cluster.play("cancel-load cold U\ndeliver 7\nloads shed")
    == "loads shed 1\nopen shed S ramp frozen A\n"
}

test "a container that has departed is nobody's, even after a crash" {
  var cluster = Cluster(node_names)
  expect cluster.play("add ramp C1\ndepart shed C1") == "no absent\n"
  expect cluster.play("depart ramp C1") == "departed ramp C1 absent 0\n"
  expect cluster.play("crash ramp\nrestart ramp\naudit C1") == "no departed\n"
  expect cluster.play(each("move ramp C1", "offer ramp C1 shed", "depart ramp C1")) == "no absent\n"
}

test "one container of a load departs by itself, and the load's sender still hears the outcome" {
  var cluster = cluster_with_load()
  _ = cluster.play("copy 1\naccept-load shed ramp T1\ndrop 2\ndepart shed C1")
  expect cluster.play("audit C1") == "no departed\n"
  expect cluster.play("audit C2") == "responsible C2 shed\n"
  expect cluster.play("{each("deliver 1", "accept-load shed ramp T1")}\ndeliver 3")
    == "load ramp T1 2\nreleased ramp C1 absent 1\nreleased ramp C2 absent 1\n"
  expect cluster.play("move shed C1") == "no absent\n"
}

// Shed accepted C1 from ramp, and it has flown. Ramp is still frozen, and the OFFER and the
// ACCEPTED are still in flight as messages 1 and 2.
fn cluster_with_departure() -> Cluster {
  var cluster = Cluster(node_names)
  _ = cluster.play("add ramp C1\noffer ramp C1 shed\ncopy 1\naccept shed C1 1\ndepart shed C1")
  cluster
}

test "a container lands at any node, at the sequence that it left at" {
  var cluster = cluster_with_departure()
  name = each(node_names)
  expect cluster.play("add {name} C1") == "added {name} C1 held 1\n"
  expect cluster.play("add {each(node_names)} C1") == "no exists\n"
  expect cluster.play("audit C1") == "responsible C1 {name}\n"
  expect cluster.play("refuse shed C1 1") == "no decided\n"
}

test "an acceptance from before the flight doesn't answer an offer after it" {
  var cluster = cluster_with_departure()
  expect cluster.play("add ramp C1\noffer ramp C1 shed\ndeliver 2")
    == "ignored ramp C1 frozen 2 shed\n"
  expect cluster.play("deliver 1").starts_with("replayed shed C1 absent 1\n")
  expect cluster.play("deliver 3") == "received shed C1 pending 2 ramp\n"
  expect cluster.play("audit C1") == "responsible C1 ramp\n"
}

test "a refusal from before the flight doesn't give the container a second holder" {
  var cluster = Cluster(node_names)
  _ = cluster.play("add ramp C1\noffer ramp C1 shed\ndeliver 1\nrefuse shed C1 1\ncopy 2")
  expect cluster.play("depart ramp C1\ncopy 2") == "ignored ramp C1 absent 1\n"
  expect cluster.play("add ramp C1\noffer ramp C1 shed\ndeliver 3\naccept shed C1 2\ndeliver 2")
    == "ignored ramp C1 frozen 2 shed\n"
  expect cluster.play("audit C1") == "responsible C1 shed\n"
}

test "a landing ends the wait of the node that it lands at, and of no other" {
  var cluster = cluster_with_departure()
  _ = cluster.play(each("net", "cancel ramp C1 1"))
  resend = each("tick ramp\ntick ramp\ntick ramp", "crash ramp\nrestart ramp")
  expect cluster.play("add cold C1\n{resend}").contains("send")
  expect cluster.play("depart cold C1\nadd ramp C1") == "added ramp C1 held 1\n"
  expect not cluster.play(resend).contains("send")
  expect cluster.play("deliver 2") == "ignored ramp C1 held 1\n"
}

test "a container that lands at its load's sender stops waiting, and the rest still wait" {
  var cluster = cluster_with_load()
  _ = cluster.play("deliver 1\naccept-load shed ramp T1\ndepart shed C1\nadd ramp C1")
  expect cluster.play("loads ramp") == "loads ramp 1\nopen ramp T1 shed frozen C2\n"
  expect cluster.play("crash ramp\nrestart ramp")
    == "restarted ramp\nsend 3 ramp shed OFFER load T1 C1 1 C2 1\n"

  (ending, answer) = each(
    ("deliver 2", "load ramp T1 2\nignored ramp C1 held 1\nreleased ramp C2 absent 1\n"),
    ("depart shed C2\nadd ramp C2", "added ramp C2 held 1\n"),
  )
  expect cluster.play(ending) == answer
  expect cluster.play("loads ramp") == "loads ramp 0\n"
  expect cluster.play("crash ramp\nrestart ramp") == "restarted ramp\n"
}

// A history without loads uses only a few containers, so that each changes hands often. One with
// loads uses them all, so that a node often holds several.
const few_containers: List<Text> = ["C2", "C10", "A"]
const all_containers: List<Text> = few_containers + ["T1", "9", "Z", "B"]
const history_size = 1500

// What a random history has besides single offers. Flights are departures and landings.
data Mix { has_loads: Bool = false, has_flights: Bool = false }

const mixes: List<Mix> = [
  Mix {},
  Mix { has_loads: true },
  Mix { has_flights: true },
  Mix { has_loads: true, has_flights: true },
]

fn pick(edit rng: Rng, choices: [Text]) -> Text { choices[rng.below(choices.size)] }

// Stale messages pile up, so half the time this picks one that its receiver is likely to act on.
fn Cluster.random_message_id(self, edit rng: Rng) -> Int {
  wants_news = rng.chance(0.5)
  candidates = @network.messages().filter(message => {
    (container, sequence) = match message.subject {
      :single(named, number) => (copy named, number)
      :load(load) => (copy load.sequences.key_at(0), load.sequences.value_at(0))
    }

    record = @nodes[message.to].record(container)
    is_awaited = sequence == record.sequence and record.awaited_peer() == message.from
    not wants_news or is_awaited or sequence > record.sequence
  })

  rng.choice(candidates)?.id else rng.between(1, 99)
}

// Most of these are aimed at containers that are held, or at one of the node's latest loads.
fn Cluster.random_load_event(self, edit rng: Rng, node: Text, other: Text) -> Text {
  var typed = all_containers.filter(container => @nodes[node].record(container).state is :held)
  if typed.is_empty() or rng.chance(0.1) { typed.push(pick(edit rng, all_containers)) }
  rng.shuffle(edit typed)
  if rng.chance(0.4) { typed.truncate(rng.between(1, typed.size)) }

  new_name = "T{rng.below(200)}"
  sent = pick(edit rng, @nodes[node].sent_loads.keys().last_items(2) + [new_name])
  known = @nodes[node].arrivals.loads.keys().map(((sender, name)) => "{sender} {name}")
  heard = pick(edit rng, known.last_items(2) + ["{other} {sent}"])

  match rng.below(12) {
    0..=4 => "offer-load {node} {new_name} {other} {typed.join(" ")}"
    5..=8 => "accept-load {node} {heard}"
    9 => "refuse-load {node} {heard}"
    10 => "cancel-load {node} {sent}"
    else => "loads {node}"
  }
}

// Takes a container that the node has just accepted back to a sender that's still waiting.
fn Cluster.random_early_return(self, edit rng: Rng, container: Text) -> Text? {
  for name, node in @nodes {
    record = node.record(container)
    if record.awaited_peer() is some(peer) and @nodes[peer].record(container).state is :held {
      return pick(edit rng, [
        "offer {peer} {container} {name}",
        "offer-load {peer} R{rng.below(200)} {name} {container}",
      ])
    }
  }

  none
}

// Most of these fly a container out before its last sender has heard the outcome, or land one.
fn Cluster.random_flight(self, edit rng: Rng, node: Text) -> Text? {
  var flights = List<Text>()
  for container, whereabouts in @register {
    if whereabouts is :away(_) {
      flights.push("add {node} {container}")
    } else if @nodes[node].record(container).awaited_peer() is some(peer)
        and @nodes[peer].record(container).state is :held {
      flights.push("depart {peer} {container}")
    } else if rng.chance(0.02) {
      flights.push("depart {node} {container}")
    }
  }

  rng.choice(flights)
}

// Any event can come up, but most are aimed at a live record or message, so that containers
// change hands many times in one history.
fn Cluster.random_event(self, edit rng: Rng, mix: Mix) -> Text {
  Mix { has_loads, has_flights } = mix
  container = pick(edit rng, if has_loads { all_containers } else { few_containers })
  involved = node_names.filter(name => @nodes[name].record(container).state is not :absent)
  node = pick(edit rng, node_names + involved + involved + involved)
  other = pick(edit rng, node_names)
  if has_flights and rng.chance(0.3) and @random_flight(edit rng, node) is some(event) {
    return event
  }

  if has_loads and rng.chance(0.3) and @random_early_return(edit rng, container) is some(event) {
    return event
  }

  if has_loads and rng.chance(0.35) { return @random_load_event(edit rng, node, other) }

  current = max(@nodes[node].record(container).sequence, 1)
  sequence = if rng.chance(0.8) { current } else { rng.between(1, current + 1) }
  id = @random_message_id(edit rng)

  // Loads need a busier network, or few would get far.
  if has_loads and rng.chance(0.3) { return "deliver {id}" }

  match rng.below(50) {
    0..=1 => "add {node} {container}"
    2..=9 => "offer {node} {container} {other}"
    10..=16 => "accept {node} {container} {sequence}"
    17..=18 => "refuse {node} {container} {sequence}"
    19..=20 => "cancel {node} {container} {sequence}"
    21..=28 => "deliver {id}"
    29..=31 => "copy {id}"
    32..=33 => "drop {id}"
    34..=37 => "tick {node}"
    38 => "crash {node}"
    39..=42 => "restart {node}"
    43 => "split {node} {other}"
    44..=46 => "heal {node} {other}"
    47 => "move {node} {container}"
    48 => "show {node} {container}"
    else => if rng.chance(0.5) { "net" } else { "audit {container}" }
  }
}

// Plays a random history, and calls `check` after each event.
fn random_history<E>(seed: u64, mix: Mix, size: Size, check: fn(Cluster) fails E) -> Cluster {
  var rng = random.new(seed), cluster = Cluster(node_names)
  for _ in 0..size {
    _ = cluster.play(cluster.random_event(edit rng, mix))
    check(cluster)
  }

  cluster
}

fn Cluster.holder_count(self, container: Str) -> Int {
  @nodes.count((_, node) => node.record(container).state is :held)
}

fn Cluster.has_waits(self) -> Bool {
  @nodes.any(
    (_, node) => node.records.any((_, record) => record.state is :frozen(_) | :recalling(_))
  )
}

// Expects at least half of 20 histories to have an event of some kind. `is_wanted` is given the
// cluster before and after each event.
fn expect_often(mix: Mix, is_wanted: fn(Cluster, Cluster) -> Bool) {
  reached = List.filled_by(20, seed => u64(seed)).count(seed => {
    var found = false, before = Cluster(node_names)
    _ = random_history(seed, mix, history_size, after => {
      if found { return }
      found = is_wanted(before, after)
      before = after
    })

    found
  })

  expect reached >= 10
}

test "random histories hand containers over many times" {
  expect_often(Mix {}, (_, after) => {
    after.nodes.any((_, node) => node.records.any((_, record) => record.sequence >= 5))
  })
}

// Whether some of an accepted load's containers still wait on it, and others have come back.
fn Cluster.has_part_returned(self) -> Bool {
  @nodes.any(
    (_, node) => node.open_loads().any(open => open.containers.size < open.load.sequences.size)
  )
}

test "random histories with loads often bring part of one back early" {
  expect_often(Mix { has_loads: true }, (_, after) => after.has_part_returned())
}

// Those that are away while the node still waits on them, on a load or else alone.
fn Cluster.awaited_but_away(self, node: Node, is_in_load: Bool) -> List<Text> {
  all_containers.filter(container => {
    @register.get(container) is some(:away(_))
      and node.record(container).awaited_peer() is not none
      and is_in_load == node.open_loads().any(open => open.containers.has(container))
  })
}

test "random histories often land a container at a node that still waits on it" {
  mix = Mix { has_loads: each(false, true), has_flights: true }
  expect_often(mix, (before, after) => {
    before.nodes.any((name, node) => {
      before.awaited_but_away(node, mix.has_loads)
        .any(container => after.nodes[name].record(container).state is :held)
    })
  })
}

test "P8: a load's receiver has the same decision on all of it, or has none" (seed: u64) {
  mix = Mix { has_loads: true, has_flights: each(false, true) }
  _ = random_history(seed, mix, history_size, cluster => {
    for _, node in cluster.nodes {
      for _, load in node.sent_loads {
        verdicts = load.sequences.map((container, sequence) => {
          cluster.nodes[load.receiver].record(container).decisions.get(sequence)?.verdict
        })

        expect verdicts.all(verdict => verdict == verdicts[0])
      }
    }
  })
}

test "P5 and P9: one node is responsible unless it's away, and at most one holds it" (seed: u64) {
  _ = random_history(seed, each(mixes), history_size, cluster => {
    for container, whereabouts in cluster.register {
      expected = if whereabouts is :here { 1 } else { 0 }
      expect cluster.nodes.count((_, node) => cluster.is_responsible(node, container)) == expected
      expect cluster.holder_count(container) <= expected
    }
  })
}

test "P6: a crash and a restart at any point keep the node's records" (seed: u64) {
  _ = random_history(seed, each(mixes), history_size, cluster => {
    var after = copy cluster
    for name in node_names {
      _ = after.play("crash {name}\nrestart {name}")
      expect after.nodes[name].is_up and after.nodes[name].records == cluster.nodes[name].records
      expect after.nodes[name].sent_loads.keys() == cluster.nodes[name].sent_loads.keys()
      expect after.nodes[name].arrivals.loads.keys() == cluster.nodes[name].arrivals.loads.keys()
    }
  })
}

// Lets every timer run out, delivers all messages in a random order, and decides what's pending.
fn Cluster.play_calm_round(edit self, edit rng: Rng) {
  for name in node_names { _ = @play("tick {name}\n".repeat(3)) }
  while rng.choice(@network.messages()) is some(message) {
    expect not @play("deliver {message.id}").starts_with("no ")
  }

  for name in node_names {
    for (sender, load_name) in @nodes[name].arrivals.loads.keys() {
      if @play("loads {name}").contains("open {sender} {load_name} ") {
        _ = @play("{pick(edit rng, ["accept", "refuse"])}-load {name} {sender} {load_name}")
      }
    }

    for container in all_containers {
      record = copy @nodes[name].record(container)
      if record.state is :pending(_) {
        _ = @play("{pick(edit rng, ["accept", "refuse"])} {name} {container} {record.sequence}")
      }
    }
  }
}

test "P7: once the network works, every wait ends with one holder" (seed: u64, size: u8) {
  var cluster = random_history(seed, each(mixes), 6 * Int(size), _ => {})
  var rng = random.new(seed)
  for name in node_names {
    _ = cluster.play("restart {name}")
    for other in node_names { _ = cluster.play("heal {name} {other}") }
  }

  // The first round gets each offer decided, and the second brings the decision back.
  cluster.play_calm_round(edit rng)
  cluster.play_calm_round(edit rng)
  expect not cluster.has_waits() and cluster.network.messages().is_empty()
  for container, whereabouts in cluster.register {
    expect cluster.holder_count(container) == if whereabouts is :here { 1 } else { 0 }
  }
}

test "every answer matches a plain model of the spec" (seed: u64) {
  var rng = random.new(seed), cluster = Cluster(node_names), plain = Model()
  mix = each(mixes)
  for _ in 0..history_size {
    event = cluster.random_event(edit rng, mix)
    expect cluster.play(event) == plain.answer(event)
  }
}
