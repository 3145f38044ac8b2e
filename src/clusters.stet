// The driver: it gives each event to a node or to the network, and carries messages between them.
part custody, event_rules, whole_loads
part custody_lemmas, load_lemmas, load_step_lemmas, step_lemmas, wait_lemmas

import sorted
import ./answers { flight_lines, is_no, load_lines, message_line, open_lines, view_line }
import ./events { Action, Event }
import ./load_rules
import ./loads { Load, LoadId, Manifest }
import ./messages { Draft, Incoming, Message, Outgoing, Subject }
import ./names { Container, LoadName, NodeName, Number }
import ./networks { Network }
import ./nodes { LoadOutcome, Node }
import ./records { Outcome, Record, Sequence, Verdict }
import ./refusals { NamedRefusal, Refusal }
import ./rules

// A container that's away has the sequence that it left at (R26).
type Whereabouts = here | away(Sequence)

pub type Cluster {
  nodes: Map<NodeName, Node>,
  network: Network = Network(),
  register: Map<Container, Whereabouts> = Map(),  // Every container that was ever added.
}
  claim every name, node in @nodes { node.name == name }
  // Nothing is kept about a container that was never added.
  claim every _, node in @nodes {
    every container, _ in node.records { @register.has(container) }
  }
  claim every id: Number {
    every container: Container {
      if @network.message(id) is some(message) and message.subject.sequence(container) is not none {
        @register.has(container)
      }
    }
  }
  claim every method {
    every name: NodeName { @has_node(name) == (old self).has_node(name) }
  }
  // P4, for every event.
  claim every method {
    every name: NodeName {
      every container: Container {
        rules.remembers((old self).record(name, container), @record(name, container))
      }
    }
  }

pub fn Cluster.new(node_names: [NodeName]) -> Cluster {
  claim result.is_sound()
  claim every name in node_names { result.has_node(name) }

  Cluster { nodes: Map.of(node_names, name => (name, Node(name))) }
}

// Returns the lines to print.
pub fn Cluster.answer(edit self, event: Event) -> Text {
  proved require @is_sound()
  proved require @knows(event)

  // These panic if the IDs run out, and at 2^48 entries.
  claim never panics except [Network.send, sorted.SortedMap.count_one_more]

  // Each event is allowed, and changes the cluster, just as its rule says.
  claim is_no(result) == not (old self).allows(event)
  claim if (old self).allows(event) {
    follows(old self, event, self) and switches(old self, event, self)
  } else {
    identical(self, old self)
  }

  claim @is_sound() by {
    if (old self).allows(event) { event_is_sound(old self, event, self) }
  }

  // P5.
  claim @keeps_custody() by { sound_keeps_custody(self) }

  // P8.
  claim @keeps_loads_whole() by { sound_keeps_loads_whole(self) }

  // P9.
  claim @leaves_away_alone() by { sound_leaves_away_alone(self) }
  claim every container: Container {
    if @is_away(container) and not (old self).is_away(container) {
      event is :at_node(name, :depart(departed))
        and departed == container
        and (old self).record(name, container).state is :held
    }
  }

  // P10. Nothing else brings a container back, not even a crash.
  claim every container: Container {
    if (old self).is_away(container) {
      if event is :at_node(name, :add(added)) and added == container and (old self).is_up(name) {
        not is_no(result) and @is_here(container) and @record(name, container).state is :held
      } else {
        @is_away(container)
      }
    }
  }

  @apply(event) catch failure {
    match failure {
      Refusal(refusal) => "no {refusal.reason}\n"
      NamedRefusal(refusal) => "no {refusal.reason()}\n"
    }
  }
}

fn Cluster.apply(edit self, event: Event) -> Text {
  proved require @is_sound(), @knows(event)

  // R2.
  claim if fails { identical(self, old self) }
  claim succeeds == (old self).allows(event)
  claim if succeeds { follows(old self, event, self) }
  claim if succeeds { switches(old self, event, self) }
  claim if succeeds { not is_no(result) }

  match event {
    :at_node(name, action) => @act(name, action)
    :restart(name) => @restart(name)
    :deliver(id) => @deliver(id)
    :deliver_copy(id) => @deliver_copy(id)
    :drop(id) => {
      @network.remove(id)
      "dropped {id}\n"
    }
    :split(one, other) => {
      @network.split(one, other)
      "split {one} {other}\n"
    }
    :heal(one, other) => {
      @network.heal(one, other)
      "healed {one} {other}\n"
    }
    :net => flight_lines(@network.messages())
    :audit(container) => "responsible {container} {@responsible_node(container)}\n"
  }
}

fn Cluster.act(edit self, name: NodeName, action: Action) -> Text {
  proved require @is_sound(), @has_node(name)
  claim if fails { identical(self, old self) }
  claim succeeds == (old self).allows_action(name, action)
  claim if succeeds { follows_action(old self, name, action, self) }
  claim if succeeds { switches(old self, :at_node(name, action), self) }
  claim if succeeds { not is_no(result) }

  prove every container: Container { @has_custodian(container) } by { sound_facts(self, container) }
  edit node = @nodes[name]
  if not node.is_up { fail Refusal.down }

  match action {
    :add(container) => {
      sequence: Sequence = match @register.get(container) {
        none => 0
        some(:away(left_at)) => left_at
        some(:here) => fail Refusal.exists
      }

      @register[container] = :here
      node.add(container, sequence)
      view_line("added", node, container)
    }
    :depart(container) => {
      node.depart(container)
      @register[container] = :away(node.record(container).sequence)
      view_line("departed", node, container)
    }
    :move(container) => {
      node.record(container).check_held()
      view_line("movable", node, container)
    }
    :offer(container, target) => {
      outcome = node.offer(container, target)
      announce(edit @network, node, container, outcome)
    }
    :decide(container, sequence, verdict) => {
      outcome = node.decide(container, sequence, verdict)
      announce(edit @network, node, container, outcome)
    }
    :cancel(container, sequence) => {
      outcome = node.cancel(container, sequence)
      announce(edit @network, node, container, outcome)
    }
    :offer_load(load_name, target, containers) => {
      outcome = node.offer_load(load_name, target, containers)
      announce_load(edit @network, node, outcome)
    }
    :decide_load(id, verdict) => {
      outcome = node.decide_load(id, verdict)
      announce_load(edit @network, node, outcome)
    }
    :cancel_load(load_name) => {
      outcome = node.cancel_load(load_name)
      announce_load(edit @network, node, outcome)
    }
    :list_loads => open_lines(node)
    :show(container) => view_line("state", node, container)
    :tick => "ticked {name}\n" + resend_all(edit @network, name, node.tick())
    :crash => {
      node.crash()
      "crashed {name}\n"
    }
  }
}

// R15.
fn Cluster.restart(edit self, name: NodeName) -> Text {
  proved require @has_node(name)
  claim if fails { identical(self, old self) }
  claim succeeds == not (old self).is_up(name)
  claim if succeeds {
    keeps_records(old self, self) and only_resends(old self, self, name)
  }

  claim if succeeds { switches(old self, :restart(name), self) }
  claim if succeeds { not is_no(result) }

  edit node = @nodes[name]
  if node.is_up { fail Refusal.up }

  "restarted {name}\n" + resend_all(edit @network, name, node.restart())
}

// R13.
fn Cluster.deliver(edit self, id: Number) -> Text {
  proved require @is_sound()
  claim if succeeds { delivers(old self, :deliver(id), self) }

  lines = @deliver_copy(id)
  @network.remove(id)
  lines
}

// R13. The message stays in flight.
fn Cluster.deliver_copy(edit self, id: Number) -> Text {
  proved require @is_sound()
  claim if fails { identical(self, old self) }
  claim succeeds == (old self).allows_delivery(id)
  claim if succeeds { delivers(old self, :deliver_copy(id), self) }
  claim if succeeds { switches(old self, :deliver_copy(id), self) }
  claim if succeeds { not is_no(result) }

  message = @network.deliverable(id)
  proof receiver_is_known(self, id, message)
  edit node = @nodes[message.to]
  if not node.is_up { fail Refusal.down }

  Message { from, kind, subject, .. } = message
  match subject {
    :single(container, sequence) => {
      outcome = node.receive(container, Incoming { from, kind, sequence })
      announce(edit @network, node, container, outcome)
    }
    :load(load) => {
      outcome = node.receive_load(load, from, kind)
      announce_load(edit @network, node, outcome)
    }
  }
}

// R17.
fn Cluster.responsible_node(self, container: Container) -> NodeName {
  proved require @is_sound()
  claim never panics
  claim if succeeds { @answers_for(result, container) }

  whereabouts = @register.get(container) else fail Refusal.no_container
  if whereabouts is :away(_) { fail Refusal.departed }

  proof sound_facts(self, container)
  var responsible = List<NodeName>()
  for name, node in @nodes {
    invariant responsible.size <= 1
    invariant every found in responsible { @answers_for(found, container) and not _rest.has(found) }
    invariant every other: NodeName {
      if @answers_for(other, container) { _rest.has(other) or responsible.size == 1 }
    }

    if @is_responsible(node, container) { responsible.push(name) }
  }

  [name] = responsible else panic("exactly one node is responsible for a container (P5)")
  name
}

fn Cluster.is_responsible(self, node: Node, container: Container) -> Bool {
  proved require identical(@nodes.get(node.name), some(node)), @has_known_peers(container)
  claim never panics
  claim result == @answers_for(node.name, container)

  record = node.record(container)
  peer = record.awaited_peer() else return record.state is :held
  @nodes[peer].record(container).decisions.get(record.sequence)?.verdict != :accept
}

// Sends the message of a step that the node has stored, and returns the lines that report both.
fn announce(edit network: Network, node: Node, container: Container, outcome: Outcome) -> Text {
  claim puts_in_flight(old network, network, node.name, outcome.sent?.about(container))
  claim not is_no(result)

  var lines = view_line(outcome.word.name, node, container)
  send(edit network, node.name, outcome.sent?.about(container), edit lines)
  lines
}

// The same, for a step on a load.
fn announce_load(edit network: Network, node: Node, outcome: LoadOutcome) -> Text {
  claim puts_in_flight(old network, network, node.name, outcome.sent)
  claim not is_no(result)

  var lines = load_lines(node, outcome)
  send(edit network, node.name, outcome.sent, edit lines)
  lines
}

// Puts the message in flight, if there is one, and adds the line that reports it.
fn send(edit network: Network, from: NodeName, draft: Draft?, edit lines: Text) {
  claim puts_in_flight(old network, network, from, draft)
  claim lines.starts_with(old lines)

  if draft is some(sent) { lines += message_line("send", network.send(from, sent)) }
}

fn resend_all(edit network: Network, from: NodeName, resends: [Draft]) -> Text {
  claim sends_only(old network, network, from, resends)
  claim network.has_links_of(old network)

  var lines = ""
  for resend in resends { send(edit network, from, resend, edit lines) }

  lines
}

// The draft, if there is one, is in flight under the next ID. No other message or link has changed.
spec fn puts_in_flight(before: Network, after: Network, from: NodeName, draft: Draft?) -> Bool {
  message = before.addressed(from, draft)
  after.has_links_of(before) and every id: Number {
    identical(after.message(id), if message?.id == id { message } else { before.message(id) })
  }
}

spec fn sends_only(before: Network, after: Network, from: NodeName, resends: [Draft]) -> Bool {
  every id: Number {
    identical(after.message(id), before.message(id))
      or (before.message(id) is none
        and after.message(id) is some(message)
        and message.from == from
        and any draft in resends { identical(draft, message.draft()) })
  }
}

pub spec fn Cluster.has_node(self, name: NodeName) -> Bool { @nodes.has(name) }

// Whether the event names only this cluster's nodes.
pub spec fn Cluster.knows(self, event: Event) -> Bool {
  every name in event.nodes() { @has_node(name) }
}
