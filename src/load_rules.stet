// R18 to R24 in the spec's words, for claims: when a step on a load is allowed, and how it relates
// the node before it to the node after it.
import ./arrivals
import ./loads { Load, LoadId }
import ./messages { Draft, Incoming, Kind }
import ./names { Container, LoadName, NodeName, Number }
import ./nodes { LoadOutcome, Node }
import ./records { Outcome, Record, Verdict }
import ./rules

// R19.
pub spec fn may_offer(
  node: Node,
  name: LoadName,
  target: NodeName,
  containers: [Container],
) -> Bool {
  target != node.name and not node.sent_loads.has(name) and are_free(node, containers)
}

// R19. None is typed twice, and R5 has no reason against any.
pub spec fn are_free(node: Node, containers: [Container]) -> Bool {
  every at, container in containers {
    not containers[..at].has(container)
      and node.record(container).state is :held
      and node.record(container).sequence < 999_999_999_999_999
  }
}

// R19.
pub spec fn offers(
  before: Node,
  name: LoadName,
  target: NodeName,
  containers: [Container],
  after: Node,
  outcome: LoadOutcome,
) -> Bool {
  load = outcome.load
  (load.sender, load.name, load.receiver) == (before.name, name, target)
    and (every container: Container { load.sequences.has(container) == containers.has(container) })
    and (every container, sequence in load.sequences {
      outcome.outcomes.get(container) is some(own)
        and rules.offers(before.record(container), target, after.record(container), own)
        and after.record(container).sequence == sequence
    })
    and changes_only(before, after, load)
    and sends(outcome.sent, target, :offer, load)
    and identical(after.arrivals.loads, before.arrivals.loads)
    and every other: LoadName {
      identical(
        after.sent_loads.get(other),
        if other == name { some(load) } else { before.sent_loads.get(other) },
      )
    }
}

// R20.
pub spec fn may_decide(node: Node, id: LoadId, verdict: Verdict) -> Bool {
  node.arrivals.loads.get(id) is some(load) and every container, sequence in load.sequences {
    rules.may_decide(node.record(container), sequence, verdict)
  }
}

// R20.
pub spec fn decides(
  before: Node,
  id: LoadId,
  verdict: Verdict,
  after: Node,
  outcome: LoadOutcome,
) -> Bool {
  before.arrivals.loads.get(id) is some(load)
    and (every container, sequence in load.sequences {
      outcome.outcomes.get(container) is some(own)
        and rules.decides(before.record(container), sequence, verdict, after.record(container), own)
    })
    and changes_only(before, after, load)
    and sends(outcome.sent, load.sender, rules.announcing(verdict), load)
    and keeps_loads(before, after)
}

// R21.
pub spec fn may_cancel(node: Node, name: LoadName) -> Bool {
  node.sent_loads.get(name) is some(load) and any container, sequence in load.sequences {
    rules.may_cancel(node.record(container), sequence)
  }
}

// R21.
pub spec fn cancels(before: Node, name: LoadName, after: Node, outcome: LoadOutcome) -> Bool {
  before.sent_loads.get(name) is some(load)
    and (every container, sequence in load.sequences {
      outcome.outcomes.get(container) is some(own)
        and recalls(before.record(container), sequence, after.record(container), own)
    })
    and changes_only(before, after, load)
    and sends(outcome.sent, load.receiver, :cancel, load)
    and keeps_loads(before, after)
}

// R21, for one container.
pub spec fn recalls(before: Record, sequence: Number, after: Record, outcome: Outcome) -> Bool {
  if rules.may_cancel(before, sequence) {
    rules.cancels(before, after, outcome)
  } else {
    identical(after, before) and outcome.word is :ignored
  }
}

// R22.
pub spec fn receives(
  before: Node,
  load: Frozen<Load>,
  from: NodeName,
  kind: Kind,
  after: Node,
  outcome: LoadOutcome,
) -> Bool {
  (every container, sequence in load.sequences {
    message = Incoming { from, kind, sequence }
    outcome.outcomes.get(container) is some(own)
      and rules.receives(before.record(container), message, after.record(container), own)
      and (own.sent is none or outcome.sent is not none)
  })
    and changes_only(before, after, load)
    and identical(after.sent_loads, before.sent_loads)
    and (if kind is :offer | :cancel {
      arrivals.adds(before.arrivals, load, after.arrivals)
    } else {
      identical(after.arrivals.loads, before.arrivals.loads)
    })
    and if outcome.sent is some(reply) {
      sends(reply, from, reply.kind, load) and any container, _ in load.sequences {
        outcome.outcomes.get(container)?.sent?.kind == reply.kind
      }
    }
}

// Whether the node made this offer as part of a load.
pub spec fn has_sent(node: Node, container: Container, sequence: Number) -> Bool {
  any _, load in node.sent_loads { load.sequences.get(container) == sequence }
}

// R18. The node knows just the loads that it did.
pub spec fn keeps_loads(before: Node, after: Node) -> Bool {
  identical(after.sent_loads, before.sent_loads)
    and identical(after.arrivals.loads, before.arrivals.loads)
}

spec fn sends(sent: Draft?, to: NodeName, kind: Kind, load: Frozen<Load>) -> Bool {
  identical(sent, some(Draft { to, kind, subject: :load(load) }))
}

// The records of the containers that aren't in the load are as they were.
spec fn changes_only(before: Node, after: Node, load: Frozen<Load>) -> Bool {
  every other: Container {
    load.sequences.has(other) or identical(after.records.get(other), before.records.get(other))
  }
}
