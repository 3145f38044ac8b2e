// The generator of random histories, and then the checks that those get far enough to be worth
// playing. Only a module's own test file can share such helpers with its parts, so the driver's
// other tests are beside the parts that state what they test:
// - event_rules.tests has short examples, and the comparison with the plain model.
// - custody.tests has P5, P6 and P9, wait_lemmas.tests has P7, and whole_loads.tests has P8.
import random { Rng }
import ./events { parse_line }

const node_names: List<Text> = ["ramp", "shed", "cold"]

// Plays some lines of events, and returns the answer to the last one.
fn Cluster.play(edit self, lines: Str) -> Text {
  var answer = ""
  for line in lines.lines() {
    answer = @answer(parse_line(line, Set.of(node_names)) else panic("each line is an event"))
  }

  answer
}

fn Cluster.holder_count(self, container: Str) -> Int {
  @nodes.count((_, node) => node.record(container).state is :held)
}

// A history without loads uses only a few containers, so that each changes hands often. One with
// loads uses them all, so that a node often holds several.
const few_containers: List<Text> = ["C2", "C10", "A"]
const all_containers: List<Text> = few_containers + ["T1", "9", "Z", "B"]
const history_size = 1500

// What a random history has besides single offers. Flights are departures and landings.
data Mix { has_loads: Bool = false, has_flights: Bool = false }

const mixes: List<Mix> = [
  Mix {},
  Mix { has_loads: true },
  Mix { has_flights: true },
  Mix { has_loads: true, has_flights: true },
]

fn pick(edit rng: Rng, choices: [Text]) -> Text { choices[rng.below(choices.size)] }

// Stale messages pile up, so half the time this picks one that its receiver is likely to act on.
fn Cluster.random_message_id(self, edit rng: Rng) -> Int {
  wants_news = rng.chance(0.5)
  candidates = @network.messages().filter(message => {
    (container, sequence) = match message.subject {
      :single(named, number) => (copy named, number)
      :load(load) => (copy load.sequences.key_at(0), load.sequences.value_at(0))
    }

    record = @nodes[message.to].record(container)
    is_awaited = sequence == record.sequence and record.awaited_peer() == message.from
    not wants_news or is_awaited or sequence > record.sequence
  })

  rng.choice(candidates)?.id else rng.between(1, 99)
}

// Most of these are aimed at containers that are held, or at one of the node's latest loads.
fn Cluster.random_load_event(self, edit rng: Rng, node: Text, other: Text) -> Text {
  var typed = all_containers.filter(container => @nodes[node].record(container).state is :held)
  if typed.is_empty() or rng.chance(0.1) { typed.push(pick(edit rng, all_containers)) }
  rng.shuffle(edit typed)
  if rng.chance(0.4) { typed.truncate(rng.between(1, typed.size)) }

  new_name = "T{rng.below(200)}"
  sent = pick(edit rng, @nodes[node].sent_loads.keys().last_items(2) + [new_name])
  known = @nodes[node].arrivals.loads.keys().map(((sender, name)) => "{sender} {name}")
  heard = pick(edit rng, known.last_items(2) + ["{other} {sent}"])

  match rng.below(12) {
    0..=4 => "offer-load {node} {new_name} {other} {typed.join(" ")}"
    5..=8 => "accept-load {node} {heard}"
    9 => "refuse-load {node} {heard}"
    10 => "cancel-load {node} {sent}"
    else => "loads {node}"
  }
}

// Takes a container that the node has just accepted back to a sender that's still waiting.
fn Cluster.random_early_return(self, edit rng: Rng, container: Text) -> Text? {
  for name, node in @nodes {
    record = node.record(container)
    if record.awaited_peer() is some(peer) and @nodes[peer].record(container).state is :held {
      return pick(edit rng, [
        "offer {peer} {container} {name}",
        "offer-load {peer} R{rng.below(200)} {name} {container}",
      ])
    }
  }

  none
}

// Most of these fly a container out before its last sender has heard the outcome, or land one.
fn Cluster.random_flight(self, edit rng: Rng, node: Text) -> Text? {
  var flights = List<Text>()
  for container, whereabouts in @register {
    if whereabouts is :away(_) {
      flights.push("add {node} {container}")
    } else if @nodes[node].record(container).awaited_peer() is some(peer)
        and @nodes[peer].record(container).state is :held {
      flights.push("depart {peer} {container}")
    } else if rng.chance(0.02) {
      flights.push("depart {node} {container}")
    }
  }

  rng.choice(flights)
}

// Any event can come up, but most are aimed at a live record or message, so that containers
// change hands many times in one history.
fn Cluster.random_event(self, edit rng: Rng, mix: Mix) -> Text {
  Mix { has_loads, has_flights } = mix
  container = pick(edit rng, if has_loads { all_containers } else { few_containers })
  involved = node_names.filter(name => @nodes[name].record(container).state is not :absent)
  node = pick(edit rng, node_names + involved + involved + involved)
  other = pick(edit rng, node_names)
  if has_flights and rng.chance(0.3) and @random_flight(edit rng, node) is some(event) {
    return event
  }

  if has_loads and rng.chance(0.3) and @random_early_return(edit rng, container) is some(event) {
    return event
  }

  if has_loads and rng.chance(0.35) { return @random_load_event(edit rng, node, other) }

  current = max(@nodes[node].record(container).sequence, 1)
  sequence = if rng.chance(0.8) { current } else { rng.between(1, current + 1) }
  id = @random_message_id(edit rng)

  // Loads need a busier network, or few would get far.
  if has_loads and rng.chance(0.3) { return "deliver {id}" }

  match rng.below(50) {
    0..=1 => "add {node} {container}"
    2..=9 => "offer {node} {container} {other}"
    10..=16 => "accept {node} {container} {sequence}"
    17..=18 => "refuse {node} {container} {sequence}"
    19..=20 => "cancel {node} {container} {sequence}"
    21..=28 => "deliver {id}"
    29..=31 => "copy {id}"
    32..=33 => "drop {id}"
    34..=37 => "tick {node}"
    38 => "crash {node}"
    39..=42 => "restart {node}"
    43 => "split {node} {other}"
    44..=46 => "heal {node} {other}"
    47 => "move {node} {container}"
    48 => "show {node} {container}"
    else => if rng.chance(0.5) { "net" } else { "audit {container}" }
  }
}

// Plays a random history, and calls `check` after each event.
fn random_history<E>(seed: u64, mix: Mix, size: Size, check: fn(Cluster) fails E) -> Cluster {
  var rng = random.new(seed), cluster = Cluster(node_names)
  for _ in 0..size {
    _ = cluster.play(cluster.random_event(edit rng, mix))
    check(cluster)
  }

  cluster
}

// Expects at least half of 20 histories to have an event of some kind. `is_wanted` is given the
// cluster before and after each event.
fn expect_often(mix: Mix, is_wanted: fn(Cluster, Cluster) -> Bool) {
  reached = List.filled_by(20, seed => u64(seed)).count(seed => {
    var found = false, before = Cluster(node_names)
    _ = random_history(seed, mix, history_size, after => {
      if found { return }
      found = is_wanted(before, after)
      before = after
    })

    found
  })

  expect reached >= 10
}

test "random histories hand containers over many times" {
  expect_often(Mix {}, (_, after) => {
    after.nodes.any((_, node) => node.records.any((_, record) => record.sequence >= 5))
  })
}

// Whether some of an accepted load's containers still wait on it, and others have come back.
fn Cluster.has_part_returned(self) -> Bool {
  @nodes.any(
    (_, node) => node.open_loads().any(open => open.containers.size < open.load.sequences.size)
  )
}

test "random histories with loads often bring part of one back early" {
  expect_often(Mix { has_loads: true }, (_, after) => after.has_part_returned())
}

// Those that are away while the node still waits on them, on a load or else alone.
fn Cluster.awaited_but_away(self, node: Node, is_in_load: Bool) -> List<Text> {
  all_containers.filter(container => {
    @register.get(container) is some(:away(_))
      and node.record(container).awaited_peer() is not none
      and is_in_load == node.open_loads().any(open => open.containers.has(container))
  })
}

test "random histories often land a container at a node that still waits on it" {
  mix = Mix { has_loads: each(false, true), has_flights: true }
  expect_often(mix, (before, after) => {
    before.nodes.any((name, node) => {
      before.awaited_but_away(node, mix.has_loads)
        .any(container => after.nodes[name].record(container).state is :held)
    })
  })
}
