// For claims: when the driver allows an event, and what that does to the records, the register, the
// messages in flight, the links and which nodes are up.
part of clusters

// R1. A name that isn't a node's has met no container.
spec fn Cluster.record(self, name: NodeName, container: Container) -> Record {
  if @nodes.get(name) is some(node) { node.record(container) } else { Record.unmet() }
}

spec fn Cluster.is_up(self, name: NodeName) -> Bool {
  @nodes.get(name) is some(node) and node.is_up
}

spec fn Cluster.is_here(self, container: Container) -> Bool {
  @register.get(container) is some(:here)
}

spec fn Cluster.is_away(self, container: Container) -> Bool {
  @register.get(container) is some(:away(_))
}

// R2 to R7, R13, R15 to R17, R19 to R21, R24, R26 and R27.
spec fn Cluster.allows(self, event: Event) -> Bool {
  match event {
    :at_node(name, action) => @allows_action(name, action)
    :restart(name) => not @is_up(name)
    :deliver(id) | :deliver_copy(id) => @allows_delivery(id)
    :drop(id) => @network.message(id) is not none
    :split(one, other) | :heal(one, other) => one != other
    :net => true
    :audit(container) => @is_here(container)
  }
}

spec fn Cluster.allows_action(self, name: NodeName, action: Action) -> Bool {
  @is_up(name) and match action {
    :add(container) => not @register.has(container) or @is_away(container)
    :depart(container) | :move(container) => @record(name, container).state is :held
    :offer(container, target) => rules.may_offer(@record(name, container), name, target)
    :decide(container, sequence, verdict) => rules.may_decide(
      @record(name, container),
      sequence,
      verdict,
    ) and not @nodes[name].arrivals.has_offer(container, sequence)
    :cancel(container, sequence) => rules.may_cancel(@record(name, container), sequence)
      and not load_rules.has_sent(@nodes[name], container, sequence)
    :offer_load(load_name, target, containers) =>
      load_rules.may_offer(@nodes[name], load_name, target, containers)
    :decide_load(id, verdict) => load_rules.may_decide(@nodes[name], id, verdict)
    :cancel_load(load_name) => load_rules.may_cancel(@nodes[name], load_name)
    :list_loads | :show(_) | :tick | :crash => true
  }
}

spec fn Cluster.allows_delivery(self, id: Number) -> Bool {
  @network.message(id) is some(message)
    and not @network.is_cut(message.from, message.to)
    and @is_up(message.to)
}

// What an allowed event does to the records, the register and the messages.
spec fn follows(before: Cluster, event: Event, after: Cluster) -> Bool {
  match event {
    :at_node(name, action) => follows_action(before, name, action, after)
    :restart(name) => keeps_records(before, after) and only_resends(before, after, name)
    :deliver(_) | :deliver_copy(_) => delivers(before, event, after)
    :drop(id) => keeps_records(before, after) and carries(before, after, none, removed: id)
    :split(_, _) | :heal(_, _) =>
      keeps_records(before, after) and carries(before, after, none, none)
    :net | :audit(_) => identical(after, before)
  }
}

spec fn follows_action(before: Cluster, name: NodeName, action: Action, after: Cluster) -> Bool {
  match action {
    :add(container) => adds(before, name, container, after)
    :depart(container) => departs(before, name, container, after)
    :offer(_, _) | :decide(_, _, _) | :cancel(_, _) => any outcome: Outcome {
      follows_step(before, :at_node(name, action), outcome, after)
    }
    :offer_load(_, _, _) | :decide_load(_, _) | :cancel_load(_) => any outcome: LoadOutcome {
      follows_load_step(before, :at_node(name, action), outcome, after)
    }
    :move(_) | :list_loads | :show(_) => identical(after, before)
    :tick => keeps_records(before, after) and only_resends(before, after, name)
    :crash => keeps_records(before, after) and carries(before, after, none, none)
  }
}

// R3 and R27.
spec fn adds(before: Cluster, name: NodeName, container: Container, after: Cluster) -> Bool {
  books(before, after, name, container, :here)
    and if before.register.get(container) is some(:away(left_at)) {
      rules.adds(before.record(name, container), left_at, after.record(name, container))
    } else {
      rules.starts_as(after.record(name, container), :held)
    }
}

// R26.
spec fn departs(before: Cluster, name: NodeName, container: Container, after: Cluster) -> Bool {
  rules.departs(before.record(name, container), after.record(name, container))
    and books(before, after, name, container, :away(before.record(name, container).sequence))
}

// Only this record and the container's entry in the register may have changed. Nothing is sent.
spec fn books(
  before: Cluster,
  after: Cluster,
  name: NodeName,
  container: Container,
  whereabouts: Whereabouts,
) -> Bool {
  keeps_other_records(before, after, name, container)
    and keeps_loads(before, after)
    and carries(before, after, none, none)
    and after.register.get(container) == whereabouts
    and every other: Container {
      other == container or after.register.get(other) == before.register.get(other)
    }
}

// R13. The message reaches its receiver's records of its containers, and no other.
spec fn delivers(before: Cluster, event: Event, after: Cluster) -> Bool {
  (any outcome: Outcome { follows_step(before, event, outcome, after) })
    or any outcome: LoadOutcome { follows_load_step(before, event, outcome, after) }
}

// R13. A delivered message leaves the network, and a copied one stays.
spec fn delivered_id(event: Event) -> Number? {
  if event is :deliver(id) { id } else { none }
}

// R5 to R12. The event is a step on one container, and has this outcome.
spec fn follows_step(before: Cluster, event: Event, outcome: Outcome, after: Cluster) -> Bool {
  match event {
    :at_node(name, :offer(container, target)) => rules.offers(
      before.record(name, container),
      target,
      after.record(name, container),
      outcome,
    ) and steps(before, after, name, container, outcome, none)
    :at_node(name, :decide(container, sequence, verdict)) => rules.decides(
      before.record(name, container),
      sequence,
      verdict,
      after.record(name, container),
      outcome,
    ) and steps(before, after, name, container, outcome, none)
    :at_node(name, :cancel(container, _)) => rules.cancels(
      before.record(name, container),
      after.record(name, container),
      outcome,
    ) and steps(before, after, name, container, outcome, none)
    :deliver(id) | :deliver_copy(id) => {
      message = before.network.message(id) else return false
      :single(container, sequence) = message.subject else return false
      rules.receives(
        before.record(message.to, container),
        message.incoming(sequence),
        after.record(message.to, container),
        outcome,
      ) and steps(before, after, message.to, container, outcome, delivered_id(event))
    }
    else => false
  }
}

// R19 to R22. The event is a step on a load, and has this outcome.
spec fn follows_load_step(
  before: Cluster,
  event: Event,
  outcome: LoadOutcome,
  after: Cluster,
) -> Bool {
  match event {
    :at_node(name, :offer_load(load_name, target, containers)) => {
      steps_load(before, after, name, outcome, none)
        and load_rules.offers(
          before.nodes[name],
          load_name,
          target,
          containers,
          after.nodes[name],
          outcome,
        )
    }
    :at_node(name, :decide_load(id, verdict)) => steps_load(before, after, name, outcome, none)
      and load_rules.decides(before.nodes[name], id, verdict, after.nodes[name], outcome)
    :at_node(name, :cancel_load(load_name)) => steps_load(before, after, name, outcome, none)
      and load_rules.cancels(before.nodes[name], load_name, after.nodes[name], outcome)
    :deliver(id) | :deliver_copy(id) => {
      Message { from, to, kind, subject, .. } = before.network.message(id) else return false
      :load(load) = subject else return false
      steps_load(before, after, to, outcome, delivered_id(event))
        and load_rules.receives(before.nodes[to], load, from, kind, after.nodes[to], outcome)
    }
    else => false
  }
}

// Only this record may have changed, and the step's message is in flight under the next ID.
spec fn steps(
  before: Cluster,
  after: Cluster,
  name: NodeName,
  container: Container,
  outcome: Outcome,
  removed: Number?,
) -> Bool {
  keeps_other_records(before, after, name, container)
    and keeps_loads(before, after)
    and identical(after.register, before.register)
    and carries(
      before,
      after,
      before.network.addressed(name, outcome.sent?.about(container)),
      removed,
    )
}

// Only this node may have changed, and the step's message is in flight under the next ID.
spec fn steps_load(
  before: Cluster,
  after: Cluster,
  name: NodeName,
  outcome: LoadOutcome,
  removed: Number?,
) -> Bool {
  before.has_node(name)
    and after.has_node(name)
    and (every other: NodeName {
      other == name or identical(after.nodes.get(other), before.nodes.get(other))
    })
    and identical(after.register, before.register)
    and carries(before, after, before.network.addressed(name, outcome.sent), removed)
}

spec fn keeps_other_records(
  before: Cluster,
  after: Cluster,
  name: NodeName,
  container: Container,
) -> Bool {
  every n: NodeName {
    every c: Container {
      (n == name and c == container) or identical(after.record(n, c), before.record(n, c))
    }
  }
}

// P6, for a crash or a restart.
spec fn keeps_records(before: Cluster, after: Cluster) -> Bool {
  identical(after.register, before.register)
    and keeps_loads(before, after)
    and every name: NodeName {
      every container: Container {
        identical(after.record(name, container), before.record(name, container))
      }
    }
}

// R18.
spec fn keeps_loads(before: Cluster, after: Cluster) -> Bool {
  every name: NodeName {
    if before.nodes.get(name) is some(was) {
      after.nodes.get(name) is some(now) and load_rules.keeps_loads(was, now)
    }
  }
}

// R13. The messages in flight are as they were, but for one that's sent and one that's removed.
spec fn carries(before: Cluster, after: Cluster, sent: Message?, removed: Number?) -> Bool {
  every id: Number {
    kept = if removed == id { none } else { before.network.message(id) }
    identical(after.network.message(id), if sent?.id == id { sent } else { kept })
  }
}

// R14 and R15. No message is lost, and each new one is a resend for one of this node's waits.
spec fn only_resends(before: Cluster, after: Cluster, name: NodeName) -> Bool {
  every id: Number {
    identical(after.network.message(id), before.network.message(id))
      or (before.network.message(id) is none
        and after.network.message(id) is some(message)
        and message.from == name
        and before.nodes.get(name) is some(node)
        and node.resends(message.draft()))
  }
}

// R15 and R16. Only these four events change which nodes are up or which links are cut.
spec fn switches(before: Cluster, event: Event, after: Cluster) -> Bool {
  match event {
    :at_node(name, :crash) => sets_up(before, after, name, false) and keeps_links(before, after)
    :restart(name) => sets_up(before, after, name, true) and keeps_links(before, after)
    :split(one, other) => keeps_up(before, after) and sets_cut(before, after, one, other, true)
    :heal(one, other) => keeps_up(before, after) and sets_cut(before, after, one, other, false)
    else => keeps_up(before, after) and keeps_links(before, after)
  }
}

spec fn keeps_up(before: Cluster, after: Cluster) -> Bool {
  every name: NodeName { after.is_up(name) == before.is_up(name) }
}

spec fn sets_up(before: Cluster, after: Cluster, name: NodeName, is_up: Bool) -> Bool {
  every n: NodeName {
    after.is_up(n) == if n == name { is_up } else { before.is_up(n) }
  }
}

spec fn keeps_links(before: Cluster, after: Cluster) -> Bool {
  after.network.has_links_of(before.network)
}

spec fn sets_cut(
  before: Cluster,
  after: Cluster,
  one: NodeName,
  other: NodeName,
  is_cut: Bool,
) -> Bool {
  after.network.is_cut(one, other) == is_cut
    and networks.keeps_other_links(before.network, after.network, one, other)
}
