// The proofs that P7 rests on: no history leaves a wait that can't end. That every wait then does
// end is only tested.
part of clusters

// Once a waiting record's resend arrives, alone or in a load, its peer either answers with a
// decision, or has the offer pending and may decide it either way.
pub proof fn no_wait_is_stuck(
  cluster: Cluster,
  name: NodeName,
  container: Container,
  resent: Outgoing,
  after: Record,
  outcome: Outcome,
) {
  spec message = Incoming { from: name, kind: resent.kind, sequence: resent.sequence }

  require cluster.is_sound(), cluster.awaits(name, container, resent.to, resent.sequence)
  require resent.kind is :offer | :cancel
  require rules.receives(cluster.record(resent.to, container), message, after, outcome)

  claim if outcome.sent is some(reply) {
    reply.to == name and reply.kind is :accepted | :refused and reply.sequence == resent.sequence
  } else {
    after.state == :pending(name)
      and every verdict: Verdict { rules.may_decide(after, resent.sequence, verdict) }
  }

  prove cluster.is_sound_for(container)
  unfold cluster.is_sound_for(container)

  // Until the offer is decided, its sender answers for the container, so the peer can't hold it.
  prove cluster.record(resent.to, container).decisions.has(resent.sequence)
    or cluster.answers_for(name, container)
}

// R24 doesn't leave a pending offer stuck either: the driver lets it be decided either way, alone
// or else with its load.
pub proof fn pending_offer_can_be_decided(
  cluster: Cluster,
  name: NodeName,
  container: Container,
  sequence: Number,
  verdict: Verdict,
) {
  spec record = cluster.record(name, container)

  require cluster.is_sound(), cluster.is_up(name)
  require record.state is :pending(_) and record.sequence == sequence

  claim cluster.allows_action(name, :decide(container, sequence, verdict))
    or any id, load in cluster.nodes[name].arrivals.loads {
      load.sequences.get(container) == sequence
        and cluster.allows_action(name, :decide_load(id, verdict))
    }

  prove stage(record, sequence) is :pending by { unfold cluster.is_sound_for(container) }
  prove every id, load in cluster.nodes[name].arrivals.loads {
    if load.sequences.get(container) == sequence {
      load_rules.may_decide(cluster.nodes[name], id, verdict)
    }
  } by {
    unfold cluster.is_sound()
    unfold cluster.has_true_arrivals()
    prove identical(cluster.arrival(name, id), some(load))
    unfold cluster.is_in_step(load)
  }
}
