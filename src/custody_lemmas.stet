// The proof of P5 and P9: what follows from a cluster being sound, and that every event keeps it
// so. It's about the rules alone, and `Cluster.apply` is proved to follow those. The lemmas for
// each kind of step are in step_lemmas.stet and load_step_lemmas.stet.
part of clusters

proof fn sound_keeps_custody(cluster: Cluster) {
  require cluster.is_sound()
  claim cluster.keeps_custody()
}

proof fn sound_leaves_away_alone(cluster: Cluster) {
  require cluster.is_sound()
  claim cluster.leaves_away_alone()

  prove every container: Container { cluster.has_custodian(container) }
}

// The parts of `is_sound` that rule out the driver's panics.
proof fn sound_facts(cluster: Cluster, container: Container) {
  require cluster.is_sound()
  claim cluster.has_custodian(container),
    cluster.has_one_leader(container),
    cluster.has_known_peers(container)
}

proof fn receiver_is_known(cluster: Cluster, id: Number, message: Message) {
  require cluster.is_sound(), identical(cluster.network.message(id), some(message))
  claim cluster.has_node(message.to)

  match message.subject {
    :single(container, _) => unfold cluster.is_sound_for(container)
    :load(load) => {
      // A load's message goes between its sender and its receiver, and both are known.
      prove cluster.was_offered(load) and cluster.is_live_load(load)
    }
  }
}

// Why a landing can take the place of any record (R27): while a container is away, no offer of it
// is pending, and any offer that's still awaited has been accepted.
proof fn landing_loses_no_offer(cluster: Cluster, name: NodeName, container: Container) {
  spec record = cluster.record(name, container)

  require cluster.is_sound_for(container), cluster.is_away(container)

  claim record.state is not :pending(_)
  claim if record.state is :frozen(peer) | :recalling(peer) {
    cluster.record(peer, container).decisions.get(record.sequence)?.verdict == :accept
  }
}

proof fn event_is_sound(before: Cluster, event: Event, after: Cluster) {
  require before.is_sound(), same_nodes(before, after), before.knows(event)
  require before.allows(event), follows(before, event, after)
  claim after.is_sound()

  prove every container: Container { stays_sound(before, after, container) } by {
    event_is_sound_for(before, event, container, after)
  }

  loads_stay_sound(before, event, after)
}

proof fn event_is_sound_for(before: Cluster, event: Event, container: Container, after: Cluster) {
  require before.is_sound(), same_nodes(before, after), before.knows(event)
  require before.allows(event), follows(before, event, after)
  claim stays_sound(before, after, container)

  prove before.is_sound_for(container) and before.has_sound_loads()

  if event is :at_node(name, :add(added)) and added == container {
    add_is_sound(before, name, container, after)
  } else if event is :at_node(name, :depart(departed)) and departed == container {
    depart_is_sound(before, name, container, after)
  } else if event is :at_node(name, :tick) | :restart(name) {
    resends_are_sound(before, name, container, after)
  } else if has_outcome(event) {
    // `follows` only says that the step has some outcome, so these cover each that it could be.
    prove every outcome: Outcome {
      if follows_step(before, event, outcome, after) { stays_sound(before, after, container) }
    } by {
      step_is_sound(before, event, outcome, container, after)
    }

    prove every outcome: LoadOutcome {
      if follows_load_step(before, event, outcome, after) { stays_sound(before, after, container) }
    } by {
      load_step_is_sound(before, event, outcome, container, after)
    }
  } else {
    rest_is_sound(before, container, after)
  }
}

spec fn has_outcome(event: Event) -> Bool {
  match event {
    :at_node(_, :offer(_, _) | :decide(_, _, _) | :cancel(_, _)) => true
    :at_node(_, :offer_load(_, _, _) | :decide_load(_, _) | :cancel_load(_)) => true
    :deliver(_) | :deliver_copy(_) => true
    else => false
  }
}
