// For claims: P8, and what has to hold of loads for it to carry over from one event to the next.
part of clusters

// P8. The receiver of a load has the same verdict on all of its containers, or has none on any.
spec fn Cluster.keeps_loads_whole(self) -> Bool {
  every _, node in @nodes {
    every _, load in node.sent_loads {
      every one, one_sequence in load.sequences {
        every other, other_sequence in load.sequences {
          @record(load.receiver, one).decisions.get(one_sequence)?.verdict
            == @record(load.receiver, other).decisions.get(other_sequence)?.verdict
        }
      }
    }
  }
}

// How far an offer has got at its receiver.
type Stage = unseen | pending | decided(Verdict)

spec fn stage(record: Record, sequence: Number) -> Stage {
  if record.decisions.get(sequence) is some(decision) {
    :decided(decision.verdict)
  } else if record.state is :pending(_) and record.sequence == sequence {
    :pending
  } else {
    :unseen
  }
}

spec fn Cluster.has_sound_loads(self) -> Bool {
  (every load: Frozen<Load> {
    if @was_offered(load) { @is_in_step(load) and @is_live_load(load) }
  })
    and @has_true_arrivals()
    and @has_true_subjects()
}

// All of the load's offers are at the same stage, and the receiver knows the load once they're
// seen.
spec fn Cluster.is_in_step(self, load: Frozen<Load>) -> Bool {
  opaque
  every one, one_sequence in load.sequences {
    reached = stage(@record(load.receiver, one), one_sequence)
    (reached is :unseen or @arrival(load.receiver, load.id()) is not none)
      and every other, other_sequence in load.sequences {
        stage(@record(load.receiver, other), other_sequence) == reached
      }
  }
}

// So the whole load can be named again, even once some of its containers have moved on.
spec fn Cluster.is_live_load(self, load: Frozen<Load>) -> Bool {
  opaque
  @has_node(load.receiver) and every container, sequence in load.sequences {
    @is_live(load.sender, container, load.receiver, sequence)
  }
}

// A receiver knows a load just as its sender offered it.
spec fn Cluster.has_true_arrivals(self) -> Bool {
  opaque
  every name: NodeName {
    every id: LoadId {
      if @arrival(name, id) is some(load) { @was_offered(load) and load.receiver == name }
    }
  }
}

spec fn Cluster.has_true_subjects(self) -> Bool {
  opaque
  every id: Number {
    if @network.message(id) is some(message) { @has_true_subject(message) }
  }
}

// A load's messages name all of it, and no single OFFER or CANCEL names a part of one.
spec fn Cluster.has_true_subject(self, message: Message) -> Bool {
  match (message.subject, message.kind) {
    (:single(container, sequence), :offer | :cancel) =>
      @nodes.get(message.from) is some(node) and not load_rules.has_sent(node, container, sequence)
    (:single(_, _), :accepted | :refused) => true
    (:load(load), :offer | :cancel) =>
      @was_offered(load) and message.from == load.sender and message.to == load.receiver
    (:load(load), :accepted | :refused) =>
      @was_offered(load) and message.from == load.receiver and message.to == load.sender
  }
}

spec fn Cluster.was_offered(self, load: Frozen<Load>) -> Bool {
  @nodes.get(load.sender) is some(node) and identical(node.sent_loads.get(load.name), some(load))
}

spec fn Cluster.arrival(self, name: NodeName, id: LoadId) -> Frozen<Load>? {
  (try @nodes.get(name)).arrivals.loads.get(id)
}
