// For claims: P5 and P9, and the invariant that makes them hold for any number of nodes, containers
// and events.
part of clusters

// R17.
spec fn Cluster.answers_for(self, name: NodeName, container: Container) -> Bool {
  record = @record(name, container)
  match record.state {
    :held => true
    :frozen(peer) | :recalling(peer) =>
      @record(peer, container).decisions.get(record.sequence)?.verdict != :accept
    :absent | :pending(_) => false
  }
}

// P5. Each container that's here has exactly one responsible node, and none has two holders.
spec fn Cluster.keeps_custody(self) -> Bool {
  every container: Container {
    (not @is_here(container)
        or any name: NodeName { @nodes.has(name) and @answers_for(name, container) })
      and every one: NodeName {
        every other: NodeName {
          one == other
            or (not (@answers_for(one, container) and @answers_for(other, container))
              and not (@record(one, container).state is :held
                and @record(other, container).state is :held))
        }
      }
  }
}

// P9. No node answers for a container that's away, or may move it or offer it, alone or in a load.
spec fn Cluster.leaves_away_alone(self) -> Bool {
  every container: Container {
    every name: NodeName {
      if @is_away(container) {
        not @answers_for(name, container) and every action: Action {
          if handles(action, container) { not @allows_action(name, action) }
        }
      }
    }
  }
}

spec fn handles(action: Action, container: Container) -> Bool {
  match action {
    :move(named) | :offer(named, _) | :depart(named) => named == container
    :offer_load(_, _, containers) => containers.has(container)
    else => false
  }
}

// P5 alone doesn't carry over from one event to the next, but this stronger rule does.
pub spec fn Cluster.is_sound(self) -> Bool {
  opaque
  (every container: Container { @is_sound_for(container) }) and @has_sound_loads()
}

spec fn Cluster.is_sound_for(self, container: Container) -> Bool {
  opaque
  @has_custodian(container)
    and @has_one_leader(container)
    and @has_live_offers(container)
    and @has_willing_peers(container)
    and @has_true_messages(container)
    and @has_known_peers(container)
}

// Some node answers for a container that's here, and no node has met one that was never added.
// None answers for one that's away, and it left at its highest sequence.
spec fn Cluster.has_custodian(self, container: Container) -> Bool {
  match @register.get(container) {
    some(:here) => any name: NodeName { @answers_for(name, container) }
    some(:away(left_at)) => every name: NodeName {
      not @answers_for(name, container) and @record(name, container).sequence <= left_at
    }
    none => every name: NodeName { rules.starts_as(@record(name, container), :absent) }
  }
}

// A node that answers for the container is the only one, and has its highest sequence. So the next
// offer's number is new to every node.
spec fn Cluster.has_one_leader(self, container: Container) -> Bool {
  every name: NodeName {
    every other: NodeName {
      if @answers_for(name, container) and other != name {
        not @answers_for(other, container)
          and @record(other, container).sequence <= @record(name, container).sequence
      }
    }
  }
}

// A node can only accept an offer that its sender is still waiting on.
spec fn Cluster.has_live_offers(self, container: Container) -> Bool {
  every name: NodeName {
    record = @record(name, container)
    if record.state is :pending(peer) {
      not record.decisions.has(record.sequence) and @awaits(peer, container, name, record.sequence)
    }
  }
}

// The peer of an undecided offer either has it pending, or will find its number fresh.
spec fn Cluster.has_willing_peers(self, container: Container) -> Bool {
  every name: NodeName {
    record = @record(name, container)
    if record.state is :frozen(peer) | :recalling(peer) {
      theirs = @record(peer, container)
      theirs.decisions.has(record.sequence)
        or theirs.sequence < record.sequence
        or (theirs.state == :pending(name) and theirs.sequence == record.sequence)
    }
  }
}

spec fn Cluster.has_true_messages(self, container: Container) -> Bool {
  every id: Number {
    if @network.message(id) is some(message)
        and message.subject.sequence(container) is some(sequence) {
      @may_send(message.from, container, message.outgoing(sequence))
    }
  }
}

// A message is between this cluster's nodes. However late it arrives, a decision is the one that
// its sender has stored, and an OFFER or a CANCEL is live.
spec fn Cluster.may_send(self, from: NodeName, container: Container, sent: Outgoing) -> Bool {
  Outgoing { to, kind, sequence } = sent
  @has_node(from)
    and @has_node(to)
    and if kind is :offer | :cancel {
      @is_live(from, container, to, sequence)
    } else {
      @record(from, container).decisions.get(sequence) is some(decision)
        and kind == rules.announcing(decision.verdict)
    }
}

// The offer is either decided or still awaited.
spec fn Cluster.is_live(
  self,
  from: NodeName,
  container: Container,
  to: NodeName,
  sequence: Number,
) -> Bool {
  @record(to, container).decisions.has(sequence) or @awaits(from, container, to, sequence)
}

// Records name only this cluster's nodes.
spec fn Cluster.has_known_peers(self, container: Container) -> Bool {
  every name: NodeName {
    record = @record(name, container)
    (if record.state is :frozen(peer) | :recalling(peer) | :pending(peer) {
      @has_node(peer)
    } else {
      true
    }) and every _, decision in record.decisions { @has_node(decision.offered_by) }
  }
}

spec fn same_nodes(before: Cluster, after: Cluster) -> Bool {
  every name: NodeName { after.has_node(name) == before.has_node(name) }
}

spec fn Cluster.awaits(
  self,
  name: NodeName,
  container: Container,
  peer: NodeName,
  sequence: Int,
) -> Bool {
  record = @record(name, container)
  record.state is :frozen(awaited) | :recalling(awaited)
    and awaited == peer
    and record.sequence == sequence
}
