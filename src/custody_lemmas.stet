// The proof that every event keeps a cluster sound, with a lemma for each kind of step. It's about
// the rules alone, and `Cluster.apply` is proved to follow those.
part of clusters

proof fn sound_keeps_custody(cluster: Cluster) {
  require cluster.is_sound()
  claim cluster.keeps_custody()
}

proof fn sound_leaves_away_alone(cluster: Cluster) {
  require cluster.is_sound()
  claim cluster.leaves_away_alone()

  prove every container: Container { cluster.has_custodian(container) }
}

// The parts of `is_sound` that rule out the driver's panics.
proof fn sound_facts(cluster: Cluster, container: Container) {
  require cluster.is_sound()
  claim cluster.has_custodian(container),
    cluster.has_one_leader(container),
    cluster.has_known_peers(container)
}

proof fn receiver_is_known(cluster: Cluster, id: Number, message: Message) {
  require cluster.is_sound(), identical(cluster.network.message(id), some(message))
  claim cluster.has_node(message.to)

  match message.subject {
    :single(container, _) => unfold cluster.is_sound_for(container)
    :load(load) => {
      // A load's message goes between its sender and its receiver, and both are known.
      prove cluster.was_offered(load) and cluster.is_live_load(load)
    }
  }
}

// All that one container sees of a step, whether that's on it alone or on a load that has it.
spec fn steps_for(
  before: Cluster,
  after: Cluster,
  name: NodeName,
  container: Container,
  outcome: Outcome,
) -> Bool {
  after.register.get(container) == before.register.get(container)
    and (every other: NodeName {
      other == name or identical(after.record(other, container), before.record(other, container))
    })
    and every id: Number {
      if after.network.message(id) is some(message)
          and message.subject.sequence(container) is some(sequence) {
        identical(before.network.message(id), some(message))
          or (message.from == name and outcome.sent == message.outgoing(sequence))
          or after.may_send(message.from, container, message.outgoing(sequence))
      }
    }
}

spec fn stays_sound(before: Cluster, after: Cluster, container: Container) -> Bool {
  after.is_sound_for(container) and keeps_offers_live(before, after, container)
}

// No node stops waiting on an offer before it's decided.
spec fn keeps_offers_live(before: Cluster, after: Cluster, container: Container) -> Bool {
  every from: NodeName {
    every to: NodeName {
      every sequence: Number {
        if before.is_live(from, container, to, sequence) {
          after.is_live(from, container, to, sequence)
        }
      }
    }
  }
}

proof fn offer_is_sound(
  before: Cluster,
  name: NodeName,
  container: Container,
  target: NodeName,
  outcome: Outcome,
  after: Cluster,
) {
  require before.is_sound_for(container), same_nodes(before, after)
  require before.has_node(target)
  require rules.may_offer(before.record(name, container), name, target)
  require rules.offers(
    before.record(name, container),
    target,
    after.record(name, container),
    outcome,
  )
  require steps_for(before, after, name, container, outcome)
  claim stays_sound(before, after, container)

  unfold before.is_sound_for(container)
  prove before.answers_for(name, container)

  // The holder has the highest sequence, so the target can't have decided on the next one.
  prove not before.record(target, container).decisions.has(after.record(name, container).sequence)
  prove after.answers_for(name, container)
  prove every other: NodeName { after.answers_for(other, container) == (other == name) }
  prove after.has_custodian(container)
  prove after.has_live_offers(container)
  prove keeps_offers_live(before, after, container)
  prove after.has_true_messages(container)
  prove after.has_known_peers(container)
}

proof fn cancel_is_sound(
  before: Cluster,
  name: NodeName,
  container: Container,
  outcome: Outcome,
  after: Cluster,
) {
  require before.is_sound_for(container), same_nodes(before, after)
  require rules.cancels(before.record(name, container), after.record(name, container), outcome)
  require steps_for(before, after, name, container, outcome)
  claim stays_sound(before, after, container)

  prove every other: NodeName {
    after.answers_for(other, container) == before.answers_for(other, container)
  }

  prove after.has_one_leader(container)
  prove after.has_live_offers(container)
  prove keeps_offers_live(before, after, container)
  prove after.has_true_messages(container)
  prove after.has_known_peers(container)
}

proof fn decide_is_sound(
  before: Cluster,
  name: NodeName,
  container: Container,
  sequence: Number,
  verdict: Verdict,
  outcome: Outcome,
  after: Cluster,
) {
  require before.is_sound_for(container), same_nodes(before, after)
  require rules.decides(
    before.record(name, container),
    sequence,
    verdict,
    after.record(name, container),
    outcome,
  )
  require rules.may_decide(before.record(name, container), sequence, verdict)
  require steps_for(before, after, name, container, outcome)
  claim stays_sound(before, after, container)

  prove outcome.sent is some(sent) and before.has_node(sent.to)
  prove before.has_node(name)
  prove every _, decision in after.record(name, container).decisions {
    before.has_node(decision.offered_by)
  }

  // Only a new acceptance moves responsibility, and it takes it from the node that had it.
  if outcome.word is :accepted {
    prove before.record(name, container).state is :pending(peer)
      and before.answers_for(peer, container)
    prove every other: NodeName { after.answers_for(other, container) == (other == name) }
    prove after.answers_for(name, container)
  } else {
    prove every other: NodeName {
      after.answers_for(other, container) == before.answers_for(other, container)
    }
  }

  prove after.has_custodian(container)
  prove after.has_one_leader(container)
  prove after.has_live_offers(container)
  prove after.has_willing_peers(container)
  prove keeps_offers_live(before, after, container)
  prove after.has_true_messages(container)
}

proof fn delivery_is_sound(
  before: Cluster,
  id: Number,
  message: Message,
  container: Container,
  sequence: Number,
  outcome: Outcome,
  after: Cluster,
) {
  require before.is_sound_for(container),
    same_nodes(before, after),
    identical(before.network.message(id), some(message)),
    message.subject.sequence(container) == sequence
  require rules.receives(
    before.record(message.to, container),
    message.incoming(sequence),
    after.record(message.to, container),
    outcome,
  )
  require steps_for(before, after, message.to, container, outcome)

  claim stays_sound(before, after, container)

  unfold before.is_sound_for(container)

  prove before.has_node(message.from) and before.has_node(message.to)
  prove every _, decision in after.record(message.to, container).decisions {
    before.has_node(decision.offered_by)
  }

  // An undecided OFFER or CANCEL comes from the responsible node, so a waiting receiver that gives
  // up its own offer wasn't responsible.
  if outcome.word is :received | :withdrawn {
    prove before.awaits(message.from, container, message.to, sequence)
    prove before.answers_for(message.from, container)
  }

  // No delivery moves responsibility.
  prove every other: NodeName {
    after.answers_for(other, container) == before.answers_for(other, container)
  }

  prove after.has_custodian(container)
  prove after.has_one_leader(container)
  prove after.has_live_offers(container)
  prove after.has_willing_peers(container)
  prove keeps_offers_live(before, after, container)
  prove after.has_true_messages(container)
  prove after.has_known_peers(container)
}

proof fn add_is_sound(before: Cluster, name: NodeName, container: Container, after: Cluster) {
  require before.is_sound_for(container), same_nodes(before, after), not before.is_here(container)
  require adds(before, name, container, after)
  claim stays_sound(before, after, container)

  prove after.answers_for(name, container)
  prove after.has_one_leader(container)
  prove after.has_live_offers(container)
  prove after.has_willing_peers(container)
  prove keeps_offers_live(before, after, container)
  prove after.has_true_messages(container)
}

proof fn depart_is_sound(before: Cluster, name: NodeName, container: Container, after: Cluster) {
  require before.is_sound_for(container), same_nodes(before, after)
  require before.record(name, container).state is :held, departs(before, name, container, after)
  claim stays_sound(before, after, container)

  prove before.answers_for(name, container)
  prove every other: NodeName { not after.answers_for(other, container) }
  prove after.has_custodian(container)
  prove keeps_offers_live(before, after, container)
  prove after.has_true_messages(container)
  prove after.has_known_peers(container)
}

// Covers a container whose records an event leaves alone, though it may lose or resend its
// messages.
proof fn rest_is_sound(before: Cluster, container: Container, after: Cluster) {
  require before.is_sound_for(container), same_nodes(before, after)
  require after.register.get(container) == before.register.get(container)
  require every name: NodeName {
    identical(after.record(name, container), before.record(name, container))
  }

  require every id: Number {
    if after.network.message(id) is some(message)
        and message.subject.sequence(container) is some(sequence) {
      identical(before.network.message(id), some(message))
        or before.may_send(message.from, container, message.outgoing(sequence))
    }
  }

  claim stays_sound(before, after, container)

  prove after.has_one_leader(container)
  prove after.has_live_offers(container)
  prove keeps_offers_live(before, after, container)
  prove after.has_true_messages(container)
}

proof fn event_is_sound(before: Cluster, event: Event, after: Cluster) {
  require before.is_sound(), same_nodes(before, after), before.knows(event)
  require before.allows(event), follows(before, event, after)
  claim after.is_sound()

  prove every container: Container { stays_sound(before, after, container) } by {
    event_is_sound_for(before, event, container, after)
  }

  loads_stay_sound(before, event, after)
}

proof fn event_is_sound_for(before: Cluster, event: Event, container: Container, after: Cluster) {
  require before.is_sound(), same_nodes(before, after), before.knows(event)
  require before.allows(event), follows(before, event, after)
  claim stays_sound(before, after, container)

  prove before.is_sound_for(container) and before.has_sound_loads()

  if event is :at_node(name, :add(added)) and added == container {
    add_is_sound(before, name, container, after)
  } else if event is :at_node(name, :depart(departed)) and departed == container {
    depart_is_sound(before, name, container, after)
  } else if event is :at_node(name, :offer(offered, target)) and offered == container {
    prove every outcome: Outcome {
      if rules.offers(
        before.record(name, container),
        target,
        after.record(name, container),
        outcome,
      ) and steps(before, after, name, container, outcome, none) {
        stays_sound(before, after, container)
      }
    } by {
      offer_is_sound(before, name, container, target, outcome, after)
    }
  } else if event is :at_node(name, :decide(decided, sequence, verdict)) and decided == container {
    prove every outcome: Outcome {
      if rules.decides(
        before.record(name, container),
        sequence,
        verdict,
        after.record(name, container),
        outcome,
      ) and steps(before, after, name, container, outcome, none) {
        stays_sound(before, after, container)
      }
    } by {
      decide_is_sound(before, name, container, sequence, verdict, outcome, after)
    }
  } else if event is :at_node(name, :cancel(cancelled, _)) and cancelled == container {
    prove every outcome: Outcome {
      if rules.cancels(before.record(name, container), after.record(name, container), outcome)
          and steps(before, after, name, container, outcome, none) {
        stays_sound(before, after, container)
      }
    } by {
      cancel_is_sound(before, name, container, outcome, after)
    }
  } else if event is :deliver(id) | :deliver_copy(id)
      and before.network.message(id) is some(message)
      and message.subject is :single(named, sequence)
      and named == container {
    removed: Number? = if event is :deliver(_) { id } else { none }
    prove every outcome: Outcome {
      if rules.receives(
        before.record(message.to, container),
        message.incoming(sequence),
        after.record(message.to, container),
        outcome,
      ) and steps(before, after, message.to, container, outcome, removed) {
        stays_sound(before, after, container)
      }
    } by {
      delivery_is_sound(before, id, message, container, sequence, outcome, after)
    }
  } else if event is :at_node(name, :offer_load(load_name, target, containers)) {
    prove every outcome: LoadOutcome {
      if steps_load(before, after, name, outcome, none)
          and load_rules.offers(
            before.nodes[name],
            load_name,
            target,
            containers,
            after.nodes[name],
            outcome,
          ) {
        stays_sound(before, after, container)
      }
    } by {
      offer_load_is_sound(before, name, load_name, target, containers, outcome, container, after)
    }
  } else if event is :at_node(name, :decide_load(id, verdict)) {
    prove every outcome: LoadOutcome {
      if steps_load(before, after, name, outcome, none)
          and load_rules.decides(before.nodes[name], id, verdict, after.nodes[name], outcome) {
        stays_sound(before, after, container)
      }
    } by {
      decide_load_is_sound(before, name, id, verdict, outcome, container, after)
    }
  } else if event is :at_node(name, :cancel_load(load_name)) {
    prove every outcome: LoadOutcome {
      if steps_load(before, after, name, outcome, none)
          and load_rules.cancels(before.nodes[name], load_name, after.nodes[name], outcome) {
        stays_sound(before, after, container)
      }
    } by {
      cancel_load_is_sound(before, name, load_name, outcome, container, after)
    }
  } else if event is :deliver(id) | :deliver_copy(id)
      and before.network.message(id) is some(message)
      and message.subject is :load(load) {
    removed: Number? = if event is :deliver(_) { id } else { none }
    load_stays_in_step(before, event, after, load)
    prove every outcome: LoadOutcome {
      if steps_load(before, after, message.to, outcome, removed)
          and load_rules.receives(
            before.nodes[message.to],
            load,
            message.from,
            message.kind,
            after.nodes[message.to],
            outcome,
          ) {
        stays_sound(before, after, container)
      }
    } by {
      load_delivery_is_sound(before, id, message, load, outcome, removed, container, after)
    }
  } else if event is :at_node(name, :tick) | :restart(name) {
    resends_are_sound(before, name, container, after)
  } else {
    rest_is_sound(before, container, after)
  }
}
