// The proof that every event keeps each load whole (P8).
part of clusters

// An event that can move offers on to a later stage: where it happens, which offers, and how far.
spec data Push { name: NodeName, subject: Subject, to: Stage }

spec fn Cluster.push_of(self, event: Event) -> Push? {
  match event {
    :at_node(name, :decide(container, sequence, verdict)) => Push {
      name,
      subject: :single(container, sequence),
      to: :decided(verdict),
    }
    :at_node(name, :decide_load(id, verdict)) => Push {
      name,
      subject: :load(try @arrival(name, id)),
      to: :decided(verdict),
    }
    :deliver(id) | :deliver_copy(id) => {
      Message { to, kind, subject, .. } = try @network.message(id)
      match kind {
        :offer => Push { name: to, subject, to: :pending }
        :cancel => Push { name: to, subject, to: :decided(:refuse) }
        :accepted | :refused => none
      }
    }
    else => none
  }
}

// Whether the event moves this offer on, which it can only do until it's decided.
spec fn Cluster.pushes(
  self,
  event: Event,
  name: NodeName,
  container: Container,
  sequence: Number,
) -> Bool {
  @push_of(event) is some(push)
    and push.name == name
    and push.subject.sequence(container) == sequence
    and not @record(name, container).decisions.has(sequence)
}

// An undecided OFFER or CANCEL is never ignored as stale, so it can't take in only part of a load.
proof fn undecided_offer_is_heard(
  cluster: Cluster,
  from: NodeName,
  container: Container,
  to: NodeName,
  sequence: Number,
) {
  spec record = cluster.record(to, container)

  require cluster.is_sound_for(container), cluster.is_live(from, container, to, sequence)
  require not record.decisions.has(sequence)

  claim cluster.awaits(from, container, to, sequence) and cluster.answers_for(from, container)
  claim (record.sequence < sequence and (record.state is :absent or rules.is_waiting(record)))
    or (record.sequence == sequence and record.state == :pending(from))

  unfold cluster.is_sound_for(container)
}

proof fn event_moves_stage(
  before: Cluster,
  event: Event,
  after: Cluster,
  name: NodeName,
  container: Container,
  sequence: Number,
) {
  spec was = stage(before.record(name, container), sequence)
  spec now = stage(after.record(name, container), sequence)

  require before.is_sound_for(container), before.allows(event), follows(before, event, after)

  claim if before.pushes(event, name, container, sequence) {
    before.push_of(event)?.to == now
  } else {
    now == was
  }

  if event is :deliver(id) | :deliver_copy(id) and before.network.message(id) is some(message) {
    delivery_reaches_record(before, event, message, after, name, container)
    if before.pushes(event, name, container, sequence) {
      prove before.is_live(message.from, container, name, sequence) by {
        unfold before.is_sound_for(container)
      }

      undecided_offer_is_heard(before, message.from, container, name, sequence)
    }
  } else if event is :at_node(actor, action) {
    action_moves_stage(before, actor, action, after, name, container, sequence)
  }
}

proof fn action_moves_stage(
  before: Cluster,
  actor: NodeName,
  action: Action,
  after: Cluster,
  name: NodeName,
  container: Container,
  sequence: Number,
) {
  spec event = Event.at_node(actor, action)
  spec was = stage(before.record(name, container), sequence)
  spec now = stage(after.record(name, container), sequence)

  require before.is_sound_for(container),
    before.allows_action(actor, action),
    follows_action(before, actor, action, after)

  claim if before.pushes(event, name, container, sequence) {
    before.push_of(event)?.to == now
  } else {
    now == was
  }

  cases action
  if actor != name {
    prove identical(after.record(name, container), before.record(name, container))
  } else if action is :add(_) {
    if before.is_away(container) {
      landing_loses_no_offer(before, name, container)
    } else {
      prove before.has_custodian(container) by { unfold before.is_sound_for(container) }
    }
  } else if action is :offer_load(_, _, containers) {
    cases containers.has(container)
  } else if action is :decide_load(id, _) {
    cases before.nodes[name].arrivals.loads[id].sequences.has(container)
  } else if action is :cancel_load(load_name) {
    cases before.nodes[name].sent_loads[load_name].sequences.has(container)
  }
}

// A record can't tell whether a message was about its container alone, or about a load.
proof fn delivery_reaches_record(
  before: Cluster,
  event: Event,
  message: Message,
  after: Cluster,
  name: NodeName,
  container: Container,
) {
  spec was = before.record(name, container)
  spec now = after.record(name, container)

  require event is :deliver(id) | :deliver_copy(id)
    and identical(before.network.message(id), some(message))
  require delivers(before, event, after)

  claim if message.to == name and message.subject.sequence(container) is some(sequence) {
    any own: Outcome { rules.receives(was, message.incoming(sequence), now, own) }
  } else {
    identical(now, was)
  }

  if message.to == name
      and message.subject is :load(load)
      and load.sequences.get(container) is some(sequence) {
    prove every outcome: LoadOutcome {
      if follows_load_step(before, event, outcome, after) {
        any own: Outcome { rules.receives(was, message.incoming(sequence), now, own) }
      }
    } by {
      prove rules.receives(was, message.incoming(sequence), now, outcome.outcomes[container])
    }
  }
}

// Two loads can't share an offer that's undecided, since only one node can be waiting on it.
proof fn loads_are_apart(
  cluster: Cluster,
  one: Frozen<Load>,
  other: Frozen<Load>,
  container: Container,
  sequence: Number,
) {
  require cluster.is_sound_for(container), cluster.has_sound_loads()
  require cluster.was_offered(one), cluster.was_offered(other), one.receiver == other.receiver
  require one.sequences.get(container) == sequence, other.sequences.get(container) == sequence
  require not cluster.record(one.receiver, container).decisions.has(sequence)
  claim identical(one, other)

  undecided_offer_is_heard(cluster, one.sender, container, one.receiver, sequence)
  undecided_offer_is_heard(cluster, other.sender, container, one.receiver, sequence)
  prove one.sender == other.sender
  nodes.wait_has_one_load(cluster.nodes[one.sender], one.name, other.name, container, sequence)
}

// An event that moves one of a load's offers on is about the whole load.
proof fn push_is_whole(
  cluster: Cluster,
  event: Event,
  load: Frozen<Load>,
  container: Container,
  sequence: Number,
) {
  require cluster.is_sound_for(container), cluster.has_sound_loads(), cluster.allows(event)
  require cluster.was_offered(load), load.sequences.get(container) == sequence
  require cluster.pushes(event, load.receiver, container, sequence)
  claim cluster.push_of(event)?.subject is some(:load(named)) and identical(named, load)

  unfold cluster.has_true_arrivals()
  unfold cluster.has_true_subjects()
  if cluster.push_of(event)?.subject is some(:load(named)) {
    loads_are_apart(cluster, load, named, container, sequence)
  } else if event is :deliver(id) | :deliver_copy(id)
      and cluster.network.message(id) is some(message) {
    // A single OFFER or CANCEL would have to come from the load's sender, which sends none.
    unfold cluster.is_live_load(load)
    unfold cluster.is_sound_for(container)
    undecided_offer_is_heard(cluster, load.sender, container, load.receiver, sequence)
    undecided_offer_is_heard(cluster, message.from, container, load.receiver, sequence)
    prove message.from == load.sender
  } else {
    // A single decision is refused, since the receiver knows the load.
    unfold cluster.is_in_step(load)
    prove identical(cluster.arrival(load.receiver, load.id()), some(load))
  }
}

proof fn load_stays_in_step(before: Cluster, event: Event, after: Cluster, load: Frozen<Load>) {
  require before.is_sound(),
    same_nodes(before, after),
    before.allows(event),
    follows(before, event, after)
  require before.was_offered(load)
  claim after.is_in_step(load)

  unfold before.is_sound()
  unfold before.is_in_step(load)
  unfold after.is_in_step(load)
  loads_are_kept(before, event, after)
  prove every container, sequence in load.sequences {
    now = stage(after.record(load.receiver, container), sequence)
    if before.pushes(event, load.receiver, container, sequence) {
      before.push_of(event)?.to == now
    } else {
      now == stage(before.record(load.receiver, container), sequence)
    }
  } by {
    event_moves_stage(before, event, after, load.receiver, container, sequence)
  }

  prove every container, sequence in load.sequences {
    if before.pushes(event, load.receiver, container, sequence) {
      before.push_of(event)?.subject is some(:load(named)) and identical(named, load)
    }
  } by {
    push_is_whole(before, event, load, container, sequence)
  }
}

// No load is forgotten. One is only added by its offer, or where its OFFER or CANCEL arrives.
proof fn loads_are_kept(before: Cluster, event: Event, after: Cluster) {
  require same_nodes(before, after), before.allows(event), follows(before, event, after)
  claim every load: Frozen<Load> {
    if before.was_offered(load) {
      after.was_offered(load)
    } else {
      not after.was_offered(load) or event is :at_node(_, :offer_load(_, _, _))
    }
  }

  claim every name: NodeName {
    every id: LoadId {
      if before.arrival(name, id) is none
          and before.push_of(event) is some(push)
          and push.name == name
          and push.subject is :load(load)
          and load.id() == id {
        identical(after.arrival(name, id), some(load))
      } else {
        identical(after.arrival(name, id), before.arrival(name, id))
      }
    }
  }

  if event is :at_node(_, action) { cases action } else { cases event }
}

// A holder has the highest sequence, so a new load's offers are new to every node and message.
proof fn new_load_is_sound(before: Cluster, event: Event, after: Cluster, load: Frozen<Load>) {
  require before.is_sound(),
    same_nodes(before, after),
    before.knows(event),
    before.allows(event),
    follows(before, event, after)
  require after.was_offered(load), not before.was_offered(load)
  claim after.is_in_step(load), after.is_live_load(load)
  claim every container, sequence in load.sequences {
    every to: NodeName { not before.is_live(load.sender, container, to, sequence) }
  }

  loads_are_kept(before, event, after)
  unfold before.is_sound()
  prove event is :at_node(name, :offer_load(_, target, _))
    and name == load.sender
    and target == load.receiver
    and name != target
  prove every container, sequence in load.sequences {
    before.record(load.sender, container).state is :held
      and before.record(load.sender, container).sequence < sequence
      and after.awaits(load.sender, container, load.receiver, sequence)
      and identical(after.record(load.receiver, container), before.record(load.receiver, container))
  }

  prove every container, sequence in load.sequences {
    every to: NodeName { before.record(to, container).sequence < sequence }
  } by {
    sound_facts(before, container)
    prove before.answers_for(load.sender, container)
  }
}

proof fn arrivals_stay_true(before: Cluster, event: Event, after: Cluster) {
  require before.has_sound_loads(),
    same_nodes(before, after),
    before.allows(event),
    follows(before, event, after)
  claim after.has_true_arrivals()

  loads_are_kept(before, event, after)
}

proof fn subject_stays_true(
  before: Cluster,
  event: Event,
  after: Cluster,
  id: Number,
  message: Message,
) {
  require before.is_sound(),
    same_nodes(before, after),
    before.knows(event),
    before.allows(event),
    follows(before, event, after)
  require identical(after.network.message(id), some(message))
  claim after.has_true_subject(message)

  loads_are_kept(before, event, after)
  if identical(before.network.message(id), some(message)) {
    prove before.has_true_subject(message)
    if message.subject is :single(container, sequence) and message.kind is :offer | :cancel {
      prove before.is_live(message.from, container, message.to, sequence) by {
        unfold before.is_sound_for(container)
      }

      prove every _, load in after.nodes[message.from].sent_loads {
        load.sequences.get(container) != sequence
      } by {
        if not before.was_offered(load) { new_load_is_sound(before, event, after, load) }
      }
    }
  } else if event is :at_node(name, :tick) | :restart(name) {
    prove message.from == name and before.nodes[name].resends(message.draft())
  } else if event is :at_node(name, action) {
    sent_subject_is_true(before, name, action, after, id, message)
  }
}

proof fn sent_subject_is_true(
  before: Cluster,
  name: NodeName,
  action: Action,
  after: Cluster,
  id: Number,
  message: Message,
) {
  require before.has_true_arrivals(),
    action is not :tick,
    before.allows_action(name, action),
    follows_action(before, name, action, after)
  require every load: Frozen<Load> {
    if before.was_offered(load) { after.was_offered(load) }
  }

  require identical(after.network.message(id), some(message)),
    not identical(before.network.message(id), some(message))
  claim after.has_true_subject(message)

  prove message.from == name

  if action is :offer(container, _) {
    nodes.next_offer_is_in_no_load(before.nodes[name], container)
    prove message.subject is :single(named, sequence)
      and named == container
      and sequence > before.record(name, container).sequence
  }
}

proof fn loads_stay_sound(before: Cluster, event: Event, after: Cluster) {
  require before.is_sound(),
    same_nodes(before, after),
    before.knows(event),
    before.allows(event),
    follows(before, event, after)
  require every container: Container { keeps_offers_live(before, after, container) }
  claim after.has_sound_loads()

  unfold before.is_sound()
  prove every load: Frozen<Load> {
    if after.was_offered(load) { after.is_in_step(load) and after.is_live_load(load) }
  } by {
    if before.was_offered(load) {
      load_stays_in_step(before, event, after, load)
    } else {
      new_load_is_sound(before, event, after, load)
    }
  }

  arrivals_stay_true(before, event, after)
  prove every id: Number {
    if after.network.message(id) is some(message) { after.has_true_subject(message) }
  } by {
    if after.network.message(id) is some(message) {
      subject_stays_true(before, event, after, id, message)
    }
  }
}

proof fn sound_keeps_loads_whole(cluster: Cluster) {
  require cluster.is_sound()
  claim cluster.keeps_loads_whole()

  unfold cluster.is_sound()
  prove every _, node in cluster.nodes {
    every _, load in node.sent_loads { cluster.was_offered(load) and cluster.is_in_step(load) }
  }
}
