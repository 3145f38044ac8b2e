// The proof of P5, for any number of nodes, containers and events. It's about the rules alone, and
// `Cluster.apply` is proved to follow those.
part of clusters

// R17.
spec fn Cluster.answers_for(self, name: NodeName, container: Container) -> Bool {
  record = @record(name, container)
  match record.state {
    :held => true
    :frozen(peer) | :recalling(peer) =>
      @record(peer, container).decisions.get(record.sequence)?.verdict != :accept
    :absent | :pending(_) => false
  }
}

// P5. Each added container has exactly one responsible node, and no container has two holders.
spec fn Cluster.keeps_custody(self) -> Bool {
  every container: Container {
    (not @register.has(container)
        or any name: NodeName { @nodes.has(name) and @answers_for(name, container) })
      and every one: NodeName {
        every other: NodeName {
          one == other
            or (not (@answers_for(one, container) and @answers_for(other, container))
              and not (@record(one, container).state is :held
                and @record(other, container).state is :held))
        }
      }
  }
}

// P5 alone doesn't carry over from one event to the next, but this stronger rule does.
pub spec fn Cluster.is_sound(self) -> Bool {
  opaque
  every container: Container { @is_sound_for(container) }
}

spec fn Cluster.is_sound_for(self, container: Container) -> Bool {
  opaque
  @has_custodian(container)
    and @has_one_leader(container)
    and @has_live_offers(container)
    and @has_willing_peers(container)
    and @has_true_messages(container)
    and @has_known_peers(container)
}

// Some node answers for a container that was added, and no node has met one that wasn't.
spec fn Cluster.has_custodian(self, container: Container) -> Bool {
  if @register.has(container) {
    any name: NodeName { @answers_for(name, container) }
  } else {
    every name: NodeName { rules.starts_as(@record(name, container), :absent) }
  }
}

// A node that answers for the container is the only one, and has its highest sequence. So the next
// offer's number is new to every node.
spec fn Cluster.has_one_leader(self, container: Container) -> Bool {
  every name: NodeName {
    every other: NodeName {
      if @answers_for(name, container) and other != name {
        not @answers_for(other, container)
          and @record(other, container).sequence <= @record(name, container).sequence
      }
    }
  }
}

// A node can only accept an offer that its sender is still waiting on.
spec fn Cluster.has_live_offers(self, container: Container) -> Bool {
  every name: NodeName {
    record = @record(name, container)
    if record.state is :pending(peer) {
      not record.decisions.has(record.sequence) and @awaits(peer, container, name, record.sequence)
    }
  }
}

// The peer of an undecided offer either has it pending, or will find its number fresh.
spec fn Cluster.has_willing_peers(self, container: Container) -> Bool {
  every name: NodeName {
    record = @record(name, container)
    if record.state is :frozen(peer) | :recalling(peer) {
      theirs = @record(peer, container)
      theirs.decisions.has(record.sequence)
        or theirs.sequence < record.sequence
        or (theirs.state == :pending(name) and theirs.sequence == record.sequence)
    }
  }
}

// However late it arrives, a decision is the one that its sender has stored, and an OFFER or a
// CANCEL is either decided or still awaited.
spec fn Cluster.has_true_messages(self, container: Container) -> Bool {
  every id: Number {
    if @network.message(id) is some(message) and message.container == container {
      Message { from, to, kind, sequence, .. } = message
      if kind is :offer | :cancel {
        @record(to, container).decisions.has(sequence) or @awaits(from, container, to, sequence)
      } else {
        @record(from, container).decisions.get(sequence) is some(decision)
          and kind == rules.announcing(decision.verdict)
      }
    }
  }
}

// Records and messages name only this cluster's nodes.
spec fn Cluster.has_known_peers(self, container: Container) -> Bool {
  (every name: NodeName {
    record = @record(name, container)
    (if record.state is :frozen(peer) | :recalling(peer) | :pending(peer) {
      @has_node(peer)
    } else {
      true
    }) and every _, decision in record.decisions { @has_node(decision.offered_by) }
  })
    and every id: Number {
      if @network.message(id) is some(message) and message.container == container {
        @has_node(message.from) and @has_node(message.to)
      }
    }
}

spec fn same_nodes(before: Cluster, after: Cluster) -> Bool {
  every name: NodeName { after.has_node(name) == before.has_node(name) }
}

spec fn Cluster.awaits(
  self,
  name: NodeName,
  container: Container,
  peer: NodeName,
  sequence: Int,
) -> Bool {
  record = @record(name, container)
  record.state is :frozen(awaited) | :recalling(awaited)
    and awaited == peer
    and record.sequence == sequence
}

// What P7 rests on: no history leaves a wait that can't end. Once a waiting record's resend
// arrives, its peer either answers with a decision, or has the offer pending and may decide it
// either way.
pub proof fn no_wait_is_stuck(
  cluster: Cluster,
  name: NodeName,
  container: Container,
  resent: Outgoing,
  after: Record,
  outcome: Outcome,
) {
  spec message = Incoming { from: name, kind: resent.kind, sequence: resent.sequence }

  require cluster.is_sound(), rules.resends(cluster.record(name, container), resent)
  require rules.receives(cluster.record(resent.to, container), message, after, outcome)

  claim if outcome.sent is some(reply) {
    reply.to == name and reply.kind is :accepted | :refused and reply.sequence == resent.sequence
  } else {
    after.state == :pending(name)
      and every verdict: Verdict { rules.may_decide(after, resent.sequence, verdict) }
  }

  prove cluster.is_sound_for(container)
  unfold cluster.is_sound_for(container)
  prove cluster.record(resent.to, container).decisions.has(resent.sequence)
    or cluster.answers_for(name, container)
}

proof fn sound_keeps_custody(cluster: Cluster) {
  require cluster.is_sound()
  claim cluster.keeps_custody()

  prove every container: Container {
    cluster.has_custodian(container) and cluster.has_one_leader(container)
  }
}

// The parts of `is_sound` that rule out the driver's panics.
proof fn sound_facts(cluster: Cluster, container: Container) {
  require cluster.is_sound()
  claim cluster.has_custodian(container),
    cluster.has_one_leader(container),
    cluster.has_known_peers(container)
}

proof fn offer_is_sound(
  before: Cluster,
  name: NodeName,
  container: Container,
  target: NodeName,
  outcome: Outcome,
  after: Cluster,
) {
  require before.is_sound_for(container), same_nodes(before, after)
  require before.has_node(target)
  require rules.may_offer(before.record(name, container), name, target)
  require rules.offers(
    before.record(name, container),
    target,
    after.record(name, container),
    outcome,
  )
  require steps(before, after, name, container, outcome, none)
  claim after.is_sound_for(container)

  unfold before.is_sound_for(container)
  prove before.answers_for(name, container)
  prove not before.record(target, container).decisions.has(after.record(name, container).sequence)
  prove after.answers_for(name, container)
  prove every other: NodeName { after.answers_for(other, container) == (other == name) }
  prove after.has_custodian(container)
  prove after.has_one_leader(container)
  prove after.has_live_offers(container)
  prove after.has_willing_peers(container)
  prove after.has_true_messages(container)
  prove after.has_known_peers(container)
}

proof fn cancel_is_sound(
  before: Cluster,
  name: NodeName,
  container: Container,
  outcome: Outcome,
  after: Cluster,
) {
  require before.is_sound_for(container), same_nodes(before, after)
  require rules.cancels(before.record(name, container), after.record(name, container), outcome)
  require steps(before, after, name, container, outcome, none)
  claim after.is_sound_for(container)

  unfold before.is_sound_for(container)
  prove every other: NodeName {
    after.answers_for(other, container) == before.answers_for(other, container)
  }

  prove after.has_custodian(container)
  prove after.has_one_leader(container)
  prove after.has_live_offers(container)
  prove after.has_willing_peers(container)
  prove after.has_true_messages(container)
  prove after.has_known_peers(container)
}

proof fn decide_is_sound(
  before: Cluster,
  name: NodeName,
  container: Container,
  sequence: Number,
  verdict: Verdict,
  outcome: Outcome,
  after: Cluster,
) {
  require before.is_sound_for(container), same_nodes(before, after)
  require rules.decides(
    before.record(name, container),
    sequence,
    verdict,
    after.record(name, container),
    outcome,
  )
  require rules.may_decide(before.record(name, container), sequence, verdict)
  require steps(before, after, name, container, outcome, none)
  claim after.is_sound_for(container)

  unfold before.is_sound_for(container)
  prove outcome.sent is some(sent) and before.has_node(sent.to)
  prove before.has_node(name)
  prove every _, decision in after.record(name, container).decisions {
    before.has_node(decision.offered_by)
  }

  if outcome.word is :accepted {
    prove before.record(name, container).state is :pending(peer)
      and before.answers_for(peer, container)
    prove every other: NodeName { after.answers_for(other, container) == (other == name) }
    prove after.answers_for(name, container)
  } else {
    prove every other: NodeName {
      after.answers_for(other, container) == before.answers_for(other, container)
    }
  }

  prove after.has_custodian(container)
  prove after.has_one_leader(container)
  prove after.has_live_offers(container)
  prove after.has_willing_peers(container)
  prove after.has_true_messages(container)
  prove after.has_known_peers(container)
}

proof fn delivery_is_sound(
  before: Cluster,
  id: Number,
  message: Message,
  outcome: Outcome,
  removed: Number?,
  after: Cluster,
) {
  spec container = message.container

  require before.is_sound_for(container),
    same_nodes(before, after),
    before.network.message(id) == message
  require rules.receives(
    before.record(message.to, container),
    message.incoming(),
    after.record(message.to, container),
    outcome,
  )
  require steps(before, after, message.to, container, outcome, removed)

  claim after.is_sound_for(container)

  unfold before.is_sound_for(container)

  prove before.has_node(message.from) and before.has_node(message.to)
  prove every _, decision in after.record(message.to, container).decisions {
    before.has_node(decision.offered_by)
  }

  if outcome.word is :received | :withdrawn {
    prove before.awaits(message.from, container, message.to, message.sequence)
    prove before.answers_for(message.from, container)
  }

  prove every other: NodeName {
    after.answers_for(other, container) == before.answers_for(other, container)
  }

  prove after.has_custodian(container)
  prove after.has_one_leader(container)
  prove after.has_live_offers(container)
  prove after.has_willing_peers(container)
  prove after.has_true_messages(container)
  prove after.has_known_peers(container)
}

proof fn add_is_sound(before: Cluster, name: NodeName, container: Container, after: Cluster) {
  require before.is_sound_for(container),
    same_nodes(before, after),
    not before.register.has(container)
  require adds(before, name, container, after)
  claim after.is_sound_for(container)

  prove after.answers_for(name, container)
  prove after.has_one_leader(container)
  prove after.has_live_offers(container)
  prove after.has_willing_peers(container)
  prove after.has_true_messages(container)
}

// Covers a container whose records an event leaves alone, though it may lose or resend its
// messages.
proof fn rest_is_sound(before: Cluster, container: Container, after: Cluster) {
  require before.is_sound_for(container), same_nodes(before, after)
  require after.register.has(container) == before.register.has(container)
  require every name: NodeName {
    identical(after.record(name, container), before.record(name, container))
  }

  require every id: Number {
    if after.network.message(id) is some(message) and message.container == container {
      before.network.message(id) == message
        or rules.resends(before.record(message.from, container), message.outgoing())
    }
  }

  claim after.is_sound_for(container)

  unfold before.is_sound_for(container)

  prove after.has_custodian(container)
  prove after.has_one_leader(container)
  prove after.has_live_offers(container)
  prove after.has_willing_peers(container)
  prove after.has_true_messages(container)
}

proof fn event_is_sound(before: Cluster, event: Event, after: Cluster) {
  require before.is_sound(), same_nodes(before, after), before.knows(event)
  require before.allows(event), follows(before, event, after)
  claim after.is_sound()

  prove every container: Container { after.is_sound_for(container) } by {
    event_is_sound_for(before, event, container, after)
  }
}

proof fn event_is_sound_for(before: Cluster, event: Event, container: Container, after: Cluster) {
  require before.is_sound_for(container), same_nodes(before, after), before.knows(event)
  require before.allows(event), follows(before, event, after)
  claim after.is_sound_for(container)

  if event is :at_node(name, :add(added)) and added == container {
    add_is_sound(before, name, container, after)
  } else if event is :at_node(name, :offer(offered, target)) and offered == container {
    prove every outcome: Outcome {
      if rules.offers(
        before.record(name, container),
        target,
        after.record(name, container),
        outcome,
      ) and steps(before, after, name, container, outcome, none) {
        after.is_sound_for(container)
      }
    } by {
      offer_is_sound(before, name, container, target, outcome, after)
    }
  } else if event is :at_node(name, :decide(decided, sequence, verdict)) and decided == container {
    prove every outcome: Outcome {
      if rules.decides(
        before.record(name, container),
        sequence,
        verdict,
        after.record(name, container),
        outcome,
      ) and steps(before, after, name, container, outcome, none) {
        after.is_sound_for(container)
      }
    } by {
      decide_is_sound(before, name, container, sequence, verdict, outcome, after)
    }
  } else if event is :at_node(name, :cancel(cancelled, _)) and cancelled == container {
    prove every outcome: Outcome {
      if rules.cancels(before.record(name, container), after.record(name, container), outcome)
          and steps(before, after, name, container, outcome, none) {
        after.is_sound_for(container)
      }
    } by {
      cancel_is_sound(before, name, container, outcome, after)
    }
  } else if event is :deliver(id) | :deliver_copy(id)
      and before.network.message(id) is some(message)
      and message.container == container {
    removed: Number? = if event is :deliver(_) { id } else { none }
    prove every outcome: Outcome {
      if rules.receives(
        before.record(message.to, container),
        message.incoming(),
        after.record(message.to, container),
        outcome,
      ) and steps(before, after, message.to, container, outcome, removed) {
        after.is_sound_for(container)
      }
    } by {
      delivery_is_sound(before, id, message, outcome, removed, after)
    }
  } else {
    rest_is_sound(before, container, after)
  }
}
