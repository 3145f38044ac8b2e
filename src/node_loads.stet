// What a node does with a whole load. Each step is a record's step, taken for each container.
part of nodes

pub data LoadOutcome {
  load: Frozen<Load>,
  outcomes: Map<Container, Outcome>,  // In the load's order.
  sent: Draft?,                       // This one message goes in place of the outcomes' own.
}

// The containers whose records are still waiting or pending on a load, and the state of those.
pub data OpenLoad { load: Frozen<Load>, state: State, containers: List<Container> }

// R19.
pub fn Node.offer_load(
  edit self,
  name: LoadName,
  target: NodeName,
  containers: Manifest,
) -> LoadOutcome {
  claim succeeds == load_rules.may_offer(old self, name, target, containers)
  claim if succeeds {
    load_rules.offers(old self, name, target, containers, self, result)
  } else {
    identical(self, old self)
  }

  if target == @name { fail Refusal.same_node }
  if @sent_loads.has(name) { fail Refusal.exists }

  sequences = @next_sequences(containers)
  load = Frozen.of(Load { sender: @name, name, receiver: target, sequences })
  var outcomes = Map<Container, Outcome>()
  for container, _ in load.sequences {
    invariant every other: Container {
      if load.sequences.has(other) and not _rest.has(other) {
        outcomes.get(other) is some(own)
          and @records.get(other) is some(record)
          and rules.offers((old self).record(other), target, record, own)
          and @waits.loads.get(other) == name
      } else {
        identical(@records.get(other), (old @records).get(other))
          and @waits.loads.get(other) == (old @waits.loads).get(other)
      }
    }

    outcomes[container] = @records[container].offer(@name, target)
    @waits.loads[container] = name
  }

  prove waits_on(@records, load, containers[0])
  @sent_loads[name] = load
  _ = @waits.load_timers.put(name, 0)
  LoadOutcome { load, outcomes, sent: Draft { to: target, kind: :offer, subject: :load(load) } }
}

// R19. Checks every container before any is frozen, and returns the sequences to offer them under.
fn Node.next_sequences(self, containers: [Container]) -> Map<Container, Number> {
  claim succeeds == load_rules.are_free(self, containers)
  claim if succeeds {
    every container: Container {
      if containers.has(container) {
        result.get(container) == @record(container).sequence + 1
      } else {
        not result.has(container)
      }
    }
  }

  var typed = Set<Container>()
  for at, container in containers {
    invariant load_rules.are_free(self, containers[..at])
    invariant every other: Container { typed.has(other) == containers[..at].has(other) }

    if not typed.add(container) { fail NamedRefusal.container(:duplicate, container) }
    @record(container).check_offer() catch refusal {
      fail NamedRefusal.container(refusal, container)
    }
  }

  Map.of(containers.sorted(), container => (container, @record(container).sequence + 1))
}

// R20.
pub fn Node.decide_load(edit self, id: LoadId, verdict: Verdict) -> LoadOutcome {
  claim succeeds == load_rules.may_decide(old self, id, verdict)
  claim if succeeds {
    load_rules.decides(old self, id, verdict, self, result)
  } else {
    identical(self, old self)
  }

  load = copy @arrivals.loads.get(id) else fail Refusal.no_offer
  for container, sequence in load.sequences { @record(container).check_decide(sequence, verdict) }

  var outcomes = Map<Container, Outcome>()
  for container, sequence in load.sequences {
    invariant every other: Container {
      if load.sequences.get(other) is some(named) and not _rest.has(other) {
        outcomes.get(other) is some(own)
          and @records.get(other) is some(record)
          and rules.decides((old self).record(other), named, verdict, record, own)
      } else {
        identical(@records.get(other), (old @records).get(other))
      }
    }

    outcomes[container] = @records[container].decide(sequence, verdict)
  }

  _ = @pending_loads.swap_remove(id)
  sent = Draft { to: load.sender, kind: verdict.kind, subject: :load(load) }
  LoadOutcome { load, outcomes, sent }
}

// R21.
pub fn Node.cancel_load(edit self, name: LoadName) -> LoadOutcome {
  claim succeeds == load_rules.may_cancel(old self, name)
  claim if succeeds {
    load_rules.cancels(old self, name, self, result)
  } else {
    identical(self, old self)
  }

  if not @waits.load_timers.has(name) { fail Refusal.no_offer }

  load = copy @sent_loads[name]
  var outcomes = Map<Container, Outcome>()
  for container, sequence in load.sequences {
    invariant every other: Container {
      if load.sequences.get(other) is some(named) and not _rest.has(other) {
        outcomes.get(other) is some(own)
          and @records.get(other) is some(record)
          and load_rules.recalls((old self).record(other), named, record, own)
      } else {
        identical(@records.get(other), (old @records).get(other))
      }
    }

    edit record = @records[container]
    outcomes[container] = if record.is_waiting_at(sequence) {
      record.cancel(sequence)
    } else {
      Outcome { word: :ignored }
    }
  }

  _ = @waits.load_timers.put(name, 0)
  sent = Draft { to: load.receiver, kind: :cancel, subject: :load(load) }
  LoadOutcome { load, outcomes, sent }
}

// R22. A load's containers are all decided alike, so any one's reply stands for them all.
pub fn Node.receive_load(edit self, load: Frozen<Load>, from: NodeName, kind: Kind) -> LoadOutcome {
  claim load_rules.receives(old self, load, from, kind, self, result)

  var outcomes = Map<Container, Outcome>(), reply: Kind? = none
  for container, sequence in load.sequences {
    invariant every other: Container {
      if load.sequences.get(other) is some(named) and not _rest.has(other) {
        message = Incoming { from, kind, sequence: named }
        outcomes.get(other) is some(own)
          and rules.receives((old self).record(other), message, @record(other), own)
          and (own.sent is none or reply is not none)
      } else {
        identical(@records.get(other), (old @records).get(other)) and not outcomes.has(other)
      }
    }

    invariant reply is none
      or any other, _ in load.sequences { outcomes.get(other)?.sent?.kind == reply }
    invariant @name == old @name and @is_up == old @is_up and load_rules.keeps_loads(old self, self)

    outcome = @receive(container, Incoming { from, kind, sequence })
    if outcome.sent is some(sent) { reply = sent.kind }
    outcomes[container] = outcome
  }

  if kind is :offer | :cancel {
    @arrivals.add(load)

    // An offer that's decided gets a reply (R8). One that isn't is never ignored as stale, as
    // `undecided_offer_is_heard` proves: its CANCEL gets a reply too (R10), and its OFFER leaves it
    // pending (R9). So only a pending load goes unanswered.
    is_pending = reply is none
    _ = if is_pending {
      @pending_loads.add(load.id())
    } else {
      @pending_loads.swap_remove(load.id())
    }
  }

  sent = reply.map(reply_kind => Draft { to: from, kind: reply_kind, subject: :load(load) })
  LoadOutcome { load, outcomes, sent }
}

// R25.
pub fn Node.open_loads(self) -> List<OpenLoad> {
  claim never panics

  var open_loads = List<OpenLoad>()
  for timer in @waits.load_timers.iter() {
    invariant every entry in _rest.entries() { @waits.load_timers.has(entry.key) }

    open_loads.push(@open_part(@sent_loads[timer.key]))
  }

  for id in @pending_loads { open_loads.push(@open_part(@arrivals.loads[id])) }
  open_loads.sort_by(open => open.load.id())
  open_loads
}

// The load has to be open, so that some record replaces the `:absent` that this starts from. One
// that has a timer is open by Node's claims. One in `pending_loads` stays pending until it's
// decided or withdrawn, and either takes it out of that set, though that's only tested. A load's
// open records all have the same state, since they're offered, recalled and decided together (R18).
fn Node.open_part(self, load: Frozen<Load>) -> OpenLoad {
  var open = OpenLoad { load, state: :absent, containers: [] }
  for container, sequence in load.sequences {
    record = @record(container)
    if record.sequence == sequence and record.state is :frozen(_) | :recalling(_) | :pending(_) {
      open.state = record.state
      open.containers.push(container)
    }
  }

  open
}

// R23. The records that wait on a load are all frozen or all recalling, so any one of them says
// what to send.
fn resend_load(records: Map<Container, Record>, load: Frozen<Load>) -> Draft {
  proved require is_awaited(records, load)
  claim identical(result.subject, :load(load))
  claim resends_load(records, result)

  reminder = first_wait(records, load) else never
  Draft { to: reminder.to, kind: reminder.kind, subject: :load(load) }
}

// What the first record that still waits on the load would send again.
fn first_wait(records: Map<Container, Record>, load: Frozen<Load>) -> Outgoing? {
  claim (result is not none) == is_awaited(records, load)
  claim if result is some(sent) {
    any container: Container {
      waits_on(records, load, container) and rules.resends(records[container], sent)
    }
  }

  for container, sequence in load.sequences {
    if records.get(container) is some(record) and record.is_waiting_at(sequence) {
      return record.reminder()
    }
  }

  none
}

spec fn waits_on(
  records: Map<Container, Record>,
  load: Frozen<Load>,
  container: Container,
) -> Bool {
  records.get(container) is some(record)
    and rules.is_waiting(record)
    and load.sequences.get(container) == record.sequence
}

spec fn is_awaited(records: Map<Container, Record>, load: Frozen<Load>) -> Bool {
  any container: Container { waits_on(records, load, container) }
}

// Whether this is what one of the records that wait on its load would send again.
spec fn resends_load(records: Map<Container, Record>, draft: Draft) -> Bool {
  draft.subject is :load(load) and any container, sequence in load.sequences {
    records.get(container) is some(record)
      and rules.resends(record, Outgoing { to: draft.to, kind: draft.kind, sequence })
  }
}

// Two facts that the proof of P8 needs from Node's claims.
pub proof fn wait_has_one_load(
  node: Node,
  one: LoadName,
  other: LoadName,
  container: Container,
  sequence: Number,
) {
  require rules.may_cancel(node.record(container), sequence)
  require node.sent_loads.get(one) is some(load) and load.sequences.get(container) == sequence
  require node.sent_loads.get(other) is some(load) and load.sequences.get(container) == sequence
  claim one == other
}

pub proof fn next_offer_is_in_no_load(node: Node, container: Container) {
  claim every sequence: Number {
    if sequence > node.record(container).sequence {
      not load_rules.has_sent(node, container, sequence)
    }
  }
}
