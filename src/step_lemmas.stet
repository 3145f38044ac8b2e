// For the proof of P5 and P9: each kind of step keeps one container sound. These hold whether the
// container is alone or in a load.
part of clusters

// All that one container sees of a step, whether that's on it alone or on a load that has it.
spec fn steps_for(
  before: Cluster,
  after: Cluster,
  name: NodeName,
  container: Container,
  outcome: Outcome,
) -> Bool {
  after.register.get(container) == before.register.get(container)
    and (every other: NodeName {
      other == name or identical(after.record(other, container), before.record(other, container))
    })
    and every id: Number {
      if after.network.message(id) is some(message)
          and message.subject.sequence(container) is some(sequence) {
        identical(before.network.message(id), some(message))
          or (message.from == name and outcome.sent == message.outgoing(sequence))
          or after.may_send(message.from, container, message.outgoing(sequence))
      }
    }
}

spec fn stays_sound(before: Cluster, after: Cluster, container: Container) -> Bool {
  after.is_sound_for(container) and keeps_offers_live(before, after, container)
}

// No node stops waiting on an offer before it's decided.
spec fn keeps_offers_live(before: Cluster, after: Cluster, container: Container) -> Bool {
  every from: NodeName {
    every to: NodeName {
      every sequence: Number {
        if before.is_live(from, container, to, sequence) {
          after.is_live(from, container, to, sequence)
        }
      }
    }
  }
}

proof fn step_is_sound(
  before: Cluster,
  event: Event,
  outcome: Outcome,
  container: Container,
  after: Cluster,
) {
  require before.is_sound_for(container), same_nodes(before, after), before.knows(event)
  require before.allows(event), follows_step(before, event, outcome, after)
  claim stays_sound(before, after, container)

  if event is :at_node(name, :offer(named, target)) and named == container {
    offer_is_sound(before, name, container, target, outcome, after)
  } else if event is :at_node(name, :decide(named, sequence, verdict)) and named == container {
    decide_is_sound(before, name, container, sequence, verdict, outcome, after)
  } else if event is :at_node(name, :cancel(named, _)) and named == container {
    cancel_is_sound(before, name, container, outcome, after)
  } else if event is :deliver(id) | :deliver_copy(id)
      and before.network.message(id) is some(message)
      and message.subject is :single(named, sequence)
      and named == container {
    delivery_is_sound(before, id, message, container, sequence, outcome, after)
  } else {
    rest_is_sound(before, container, after)
  }
}

proof fn offer_is_sound(
  before: Cluster,
  name: NodeName,
  container: Container,
  target: NodeName,
  outcome: Outcome,
  after: Cluster,
) {
  require before.is_sound_for(container), same_nodes(before, after)
  require before.has_node(target)
  require rules.may_offer(before.record(name, container), name, target)
  require rules.offers(
    before.record(name, container),
    target,
    after.record(name, container),
    outcome,
  )
  require steps_for(before, after, name, container, outcome)
  claim stays_sound(before, after, container)

  unfold before.is_sound_for(container)
  prove before.answers_for(name, container)

  // The holder has the highest sequence, so the target can't have decided on the next one.
  prove not before.record(target, container).decisions.has(after.record(name, container).sequence)
  prove after.answers_for(name, container)
  prove every other: NodeName { after.answers_for(other, container) == (other == name) }
  prove after.has_custodian(container)
  prove after.has_live_offers(container)
  prove keeps_offers_live(before, after, container)
  prove after.has_true_messages(container)
  prove after.has_known_peers(container)
}

proof fn cancel_is_sound(
  before: Cluster,
  name: NodeName,
  container: Container,
  outcome: Outcome,
  after: Cluster,
) {
  require before.is_sound_for(container), same_nodes(before, after)
  require rules.cancels(before.record(name, container), after.record(name, container), outcome)
  require steps_for(before, after, name, container, outcome)
  claim stays_sound(before, after, container)

  prove every other: NodeName {
    after.answers_for(other, container) == before.answers_for(other, container)
  }

  prove after.has_one_leader(container)
  prove after.has_live_offers(container)
  prove keeps_offers_live(before, after, container)
  prove after.has_true_messages(container)
  prove after.has_known_peers(container)
}

proof fn decide_is_sound(
  before: Cluster,
  name: NodeName,
  container: Container,
  sequence: Number,
  verdict: Verdict,
  outcome: Outcome,
  after: Cluster,
) {
  require before.is_sound_for(container), same_nodes(before, after)
  require rules.decides(
    before.record(name, container),
    sequence,
    verdict,
    after.record(name, container),
    outcome,
  )
  require rules.may_decide(before.record(name, container), sequence, verdict)
  require steps_for(before, after, name, container, outcome)
  claim stays_sound(before, after, container)

  prove outcome.sent is some(sent) and before.has_node(sent.to)
  prove before.has_node(name)
  prove every _, decision in after.record(name, container).decisions {
    before.has_node(decision.offered_by)
  }

  // Only a new acceptance moves responsibility, and it takes it from the node that had it.
  if outcome.word is :accepted {
    prove before.record(name, container).state is :pending(peer)
      and before.answers_for(peer, container)
    prove every other: NodeName { after.answers_for(other, container) == (other == name) }
    prove after.answers_for(name, container)
  } else {
    prove every other: NodeName {
      after.answers_for(other, container) == before.answers_for(other, container)
    }
  }

  prove after.has_custodian(container)
  prove after.has_one_leader(container)
  prove after.has_live_offers(container)
  prove after.has_willing_peers(container)  // Kept, so that these follow `is_sound_for` in order.
  prove keeps_offers_live(before, after, container)
  prove after.has_true_messages(container)
}

proof fn delivery_is_sound(
  before: Cluster,
  id: Number,
  message: Message,
  container: Container,
  sequence: Number,
  outcome: Outcome,
  after: Cluster,
) {
  require before.is_sound_for(container),
    same_nodes(before, after),
    identical(before.network.message(id), some(message)),
    message.subject.sequence(container) == sequence
  require rules.receives(
    before.record(message.to, container),
    message.incoming(sequence),
    after.record(message.to, container),
    outcome,
  )
  require steps_for(before, after, message.to, container, outcome)

  claim stays_sound(before, after, container)

  prove before.has_node(message.from) and before.has_node(message.to)
  prove every _, decision in after.record(message.to, container).decisions {
    before.has_node(decision.offered_by)
  }

  // An undecided OFFER or CANCEL comes from the responsible node, so a waiting receiver that gives
  // up its own offer wasn't responsible.
  if outcome.word is :received | :withdrawn {
    prove before.awaits(message.from, container, message.to, sequence)
    prove before.answers_for(message.from, container)
  }

  // No delivery moves responsibility.
  prove every other: NodeName {
    after.answers_for(other, container) == before.answers_for(other, container)
  }

  prove after.has_custodian(container)
  prove after.has_one_leader(container)
  prove after.has_live_offers(container)
  prove after.has_willing_peers(container)
  prove keeps_offers_live(before, after, container)
  prove after.has_true_messages(container)
  prove after.has_known_peers(container)
}

proof fn add_is_sound(before: Cluster, name: NodeName, container: Container, after: Cluster) {
  require before.is_sound_for(container), same_nodes(before, after), not before.is_here(container)
  require adds(before, name, container, after)
  claim stays_sound(before, after, container)

  prove after.answers_for(name, container)
  prove after.has_one_leader(container)
  prove after.has_live_offers(container)
  prove after.has_willing_peers(container)
  prove keeps_offers_live(before, after, container)
  prove after.has_true_messages(container)
}

proof fn depart_is_sound(before: Cluster, name: NodeName, container: Container, after: Cluster) {
  require before.is_sound_for(container), same_nodes(before, after)
  require before.record(name, container).state is :held, departs(before, name, container, after)
  claim stays_sound(before, after, container)

  prove before.answers_for(name, container)
  prove every other: NodeName { not after.answers_for(other, container) }
  prove after.has_custodian(container)
  prove keeps_offers_live(before, after, container)
  prove after.has_true_messages(container)
  prove after.has_known_peers(container)
}

// Covers a container whose records an event leaves alone, though it may lose or resend its
// messages.
proof fn rest_is_sound(before: Cluster, container: Container, after: Cluster) {
  require before.is_sound_for(container), same_nodes(before, after)
  require after.register.get(container) == before.register.get(container)
  require every name: NodeName {
    identical(after.record(name, container), before.record(name, container))
  }

  require every id: Number {
    if after.network.message(id) is some(message)
        and message.subject.sequence(container) is some(sequence) {
      identical(before.network.message(id), some(message))
        or before.may_send(message.from, container, message.outgoing(sequence))
    }
  }

  claim stays_sound(before, after, container)

  prove after.has_one_leader(container)
  prove after.has_live_offers(container)
  prove keeps_offers_live(before, after, container)
  prove after.has_true_messages(container)
}

// Covers a tick or a restart, which resends for single containers and for loads.
proof fn resends_are_sound(before: Cluster, name: NodeName, container: Container, after: Cluster) {
  require before.is_sound_for(container), before.has_sound_loads(), same_nodes(before, after)
  require keeps_records(before, after), only_resends(before, after, name)
  claim stays_sound(before, after, container)

  prove every id: Number {
    if after.network.message(id) is some(message)
        and message.subject.sequence(container) is some(sequence) {
      identical(before.network.message(id), some(message))
        or before.may_send(message.from, container, message.outgoing(sequence))
    }
  } by {
    if after.network.message(id) is some(message)
        and not identical(before.network.message(id), some(message)) {
      if message.subject is :load(load) {
        prove before.was_offered(load)
          and message.to == load.receiver
          and message.from == load.sender
        unfold before.is_live_load(load)
      } else {
        unfold before.is_sound_for(container)
      }
    }
  }

  rest_is_sound(before, container, after)
}
