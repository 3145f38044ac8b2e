// For the proof of P5 and P9: a step on a load is, for each container, one of the steps that
// step_lemmas.stet proves sound.
part of clusters

proof fn load_step_is_sound(
  before: Cluster,
  event: Event,
  outcome: LoadOutcome,
  container: Container,
  after: Cluster,
) {
  require before.is_sound(), same_nodes(before, after), before.knows(event)
  require before.allows(event), follows(before, event, after)
  require follows_load_step(before, event, outcome, after)
  claim stays_sound(before, after, container)

  prove before.is_sound_for(container) and before.has_sound_loads()

  if event is :at_node(name, :offer_load(load_name, target, containers)) {
    offer_load_is_sound(before, name, load_name, target, containers, outcome, container, after)
  } else if event is :at_node(name, :decide_load(id, verdict)) {
    decide_load_is_sound(before, name, id, verdict, outcome, container, after)
  } else if event is :at_node(name, :cancel_load(load_name)) {
    cancel_load_is_sound(before, name, load_name, outcome, container, after)
  } else if event is :deliver(id) | :deliver_copy(id)
      and before.network.message(id) is some(message)
      and message.subject is :load(load) {
    load_stays_in_step(before, event, after, load)
    load_delivery_is_sound(
      before,
      id,
      message,
      load,
      outcome,
      delivered_id(event),
      container,
      after,
    )
  }
}

proof fn offer_load_is_sound(
  before: Cluster,
  name: NodeName,
  load_name: LoadName,
  target: NodeName,
  containers: Manifest,
  outcome: LoadOutcome,
  container: Container,
  after: Cluster,
) {
  require before.is_sound_for(container), same_nodes(before, after), before.has_node(target)
  require steps_load(before, after, name, outcome, none)
  require load_rules.may_offer(before.nodes[name], load_name, target, containers)
  require load_rules.offers(
    before.nodes[name],
    load_name,
    target,
    containers,
    after.nodes[name],
    outcome,
  )
  claim stays_sound(before, after, container)

  if containers.has(container) and outcome.outcomes.get(container) is some(own) {
    offer_is_sound(before, name, container, target, own, after)
  } else {
    rest_is_sound(before, container, after)
  }
}

proof fn decide_load_is_sound(
  before: Cluster,
  name: NodeName,
  id: LoadId,
  verdict: Verdict,
  outcome: LoadOutcome,
  container: Container,
  after: Cluster,
) {
  require before.is_sound_for(container), before.has_true_arrivals(), same_nodes(before, after)
  require steps_load(before, after, name, outcome, none)
  require load_rules.may_decide(before.nodes[name], id, verdict)
  require load_rules.decides(before.nodes[name], id, verdict, after.nodes[name], outcome)
  claim stays_sound(before, after, container)

  if before.arrival(name, id) is some(load)
      and load.sequences.get(container) is some(sequence)
      and outcome.outcomes.get(container) is some(own) {
    prove before.has_node(load.sender)
    prove after.may_send(name, container, Outgoing {
      to: load.sender,
      kind: rules.announcing(verdict),
      sequence,
    })

    decide_is_sound(before, name, container, sequence, verdict, own, after)
  } else {
    rest_is_sound(before, container, after)
  }
}

proof fn cancel_load_is_sound(
  before: Cluster,
  name: NodeName,
  load_name: LoadName,
  outcome: LoadOutcome,
  container: Container,
  after: Cluster,
) {
  require before.is_sound_for(container), before.has_sound_loads(), same_nodes(before, after)
  require steps_load(before, after, name, outcome, none)
  require load_rules.cancels(before.nodes[name], load_name, after.nodes[name], outcome)
  claim stays_sound(before, after, container)

  load = before.nodes[name].sent_loads[load_name]
  prove before.was_offered(load)
  unfold before.is_live_load(load)
  if load.sequences.get(container) is some(sequence)
      and rules.may_cancel(before.record(name, container), sequence)
      and outcome.outcomes.get(container) is some(own) {
    prove own.sent == Outgoing { to: load.receiver, kind: :cancel, sequence }
    cancel_is_sound(before, name, container, own, after)
  } else {
    rest_is_sound(before, container, after)
  }
}

proof fn load_delivery_is_sound(
  before: Cluster,
  id: Number,
  message: Message,
  load: Frozen<Load>,
  outcome: LoadOutcome,
  removed: Number?,
  container: Container,
  after: Cluster,
) {
  spec name = message.to

  require before.is_sound_for(container),
    same_nodes(before, after),
    before.has_true_subject(message)
  require identical(before.network.message(id), some(message)),
    identical(message.subject, :load(load))
  require steps_load(before, after, name, outcome, removed)
  require load_rules.receives(
    before.nodes[name],
    load,
    message.from,
    message.kind,
    after.nodes[name],
    outcome,
  )
  require after.is_in_step(load)

  claim stays_sound(before, after, container)

  if load.sequences.get(container) is some(sequence)
      and outcome.outcomes.get(container) is some(own) {
    // The reply is one container's decision, and the others are in step with that one.
    if outcome.sent is some(reply) {
      prove name == load.receiver and any other, other_sequence in load.sequences {
        stage(after.record(name, other), other_sequence) is :decided(verdict)
          and reply.kind == rules.announcing(verdict)
      }

      prove after.may_send(name, container, Outgoing {
        to: reply.to,
        kind: reply.kind,
        sequence,
      }) by {
        unfold after.is_in_step(load)
      }
    }

    delivery_is_sound(before, id, message, container, sequence, own, after)
  } else {
    rest_is_sound(before, container, after)
  }
}
