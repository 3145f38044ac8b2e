// One node: its durable records, and the timers that resend for the waiting ones.
part node_loads

import sorted { SortedMap }
import ./arrivals { Arrivals }
import ./load_rules
import ./loads { Load, LoadId, Manifest }
import ./messages { Draft, Incoming, Kind, Outgoing }
import ./names { Container, LoadName, NodeName, Number }
import ./records { Outcome, Record, Sequence, State, Verdict }
import ./refusals { NamedRefusal, Refusal }
import ./rules

const ticks_before_resend = 3
const unmet = Record.unmet()

type Ticks = Int where 0 <= it < ticks_before_resend

// What a node keeps for its waiting records. The keys outlast a crash, as an index of the records,
// so that a restart needn't read them all.
type Waits {
  // There's one for each record that waits on a single offer, in the order of their resends.
  timers: SortedMap<Container, Ticks> = SortedMap.new(),
  loads: Map<Container, LoadName> = Map(),  // The records that wait on a load, and on which.
  load_timers: SortedMap<LoadName, Ticks> = SortedMap.new(),  // One for each of those loads.
}

pub type Node {
  pub readonly name: NodeName,
  pub readonly is_up: Bool = true,
  pub readonly records: Map<Container, Record> = Map(),
  pub readonly sent_loads: Map<LoadName, Frozen<Load>> = Map(),  // Every load that it ever offered.
  waits: Waits = Waits {},
  pub readonly arrivals: Arrivals = Arrivals(),
  pending_loads: Set<LoadId> = Set(),  // So that `open_loads` needn't read the finished ones.
}
  claim @waits.timers.is_valid() and @waits.load_timers.is_valid()
  // No wait is forgotten, and nothing is resent once its wait is over.
  claim every container: Container {
    @waits.timers.has(container)
      == (@records.get(container) is some(record)
        and record.state is :frozen(_) | :recalling(_)
        and not @waits.loads.has(container))
  }
  claim every name: LoadName {
    @waits.load_timers.has(name)
      == (@sent_loads.get(name) is some(load) and is_awaited(@records, load))
  }
  // `waits.loads` has just the records that are still waiting on their offer in a load.
  claim every container, name in @waits.loads {
    @sent_loads.get(name) is some(load) and waits_on(@records, load, container)
  }
  claim every name, load in @sent_loads {
    load.sender == @name and load.name == name and every container, sequence in load.sequences {
      @records.get(container) is some(record)
        and sequence <= record.sequence
        and if rules.may_cancel(record, sequence) {
          @waits.loads.get(container) == name and record.awaited_peer() == load.receiver
        }
    }
  }
  claim every id in @pending_loads { @arrivals.loads.has(id) }
  // P4, for all that a node does: it forgets no sequence and no decision, even once it's released.
  claim every method {
    @name == old @name and every container: Container {
      rules.remembers((old self).record(container), @record(container))
    }
  }
  claim every method except [crash, restart] { @is_up == old @is_up }
  claim every method except [offer_load] { identical(@sent_loads, old @sent_loads) }
  claim every method except [receive_load] { identical(@arrivals.loads, old @arrivals.loads) }

pub fn Node.new(take name: NodeName) -> Node {
  claim result.name == name and result.is_up and result.records.is_empty()

  Node { name }
}

// R1.
pub fn Node.record(self, container: Container) -> read Record {
  claim if @records.get(container) is some(kept) {
    identical(result, kept)
  } else {
    rules.starts_as(result, :absent)
  }

  @records.get(container) else unmet
}

// R3 and R27. The caller keeps the register, and has checked that the container is new or away.
pub fn Node.add(edit self, container: Container, sequence: Sequence) {
  proved require sequence >= @record(container).sequence
  claim rules.adds((old self).record(container), sequence, @record(container))
  claim changes_only(old self, self, container)

  edit record = @records.get_or_insert(container, Record.unmet())
  was_waiting = record.awaited_peer() is not none
  record.add(sequence)

  // The container could only depart once this node's offer was accepted, so its landing tells the
  // node the outcome.
  if was_waiting { @waits.end(container, @records, @sent_loads) }
}

// R26.
pub fn Node.depart(edit self, container: Container) {
  spec before = (old self).record(container)
  claim succeeds == (before.state is :held)
  claim if succeeds { rules.departs(before, @record(container)) }
  claim if succeeds { changes_only(old self, self, container) } else { identical(self, old self) }

  edit record = @records.get(container) else fail Refusal.absent
  record.depart()
}

pub fn Node.offer(edit self, container: Container, target: NodeName) -> Outcome {
  spec before = (old self).record(container)
  claim succeeds == rules.may_offer(before, old @name, target)
  claim if succeeds { rules.offers(before, target, @record(container), result) }
  claim if succeeds { changes_only(old self, self, container) } else { identical(self, old self) }

  outcome = edit_record(edit @records, container, (edit record) => record.offer(@name, target))
  _ = @waits.timers.put(container, 0)
  outcome
}

pub fn Node.cancel(edit self, container: Container, sequence: Number) -> Outcome {
  spec before = (old self).record(container)
  claim succeeds
    == (rules.may_cancel(before, sequence)
      and not load_rules.has_sent(old self, container, sequence))
  claim if succeeds { rules.cancels(before, @record(container), result) }
  claim if succeeds { changes_only(old self, self, container) } else { identical(self, old self) }

  // R24.
  if @waits.loads.get(container) is some(name) and @record(container).is_waiting_at(sequence) {
    fail NamedRefusal.in_load(@name, name)
  }

  outcome = edit_record(edit @records, container, (edit record) => record.cancel(sequence))
  _ = @waits.timers.put(container, 0)
  outcome
}

pub fn Node.decide(edit self, container: Container, sequence: Number, verdict: Verdict) -> Outcome {
  spec before = (old self).record(container)
  claim succeeds
    == (rules.may_decide(before, sequence, verdict)
      and not (old @arrivals).has_offer(container, sequence))
  claim if succeeds {
    rules.decides(before, sequence, verdict, @record(container), result)
  }

  claim if succeeds { changes_only(old self, self, container) } else { identical(self, old self) }

  // R24.
  if @arrivals.load_of(container, sequence) is some((sender, name)) {
    @record(container).check_decide(sequence, verdict)
    fail NamedRefusal.in_load(sender, name)
  }

  edit_record(edit @records, container, (edit record) => record.decide(sequence, verdict))
}

pub fn Node.receive(edit self, container: Container, message: Incoming) -> Outcome {
  claim rules.receives((old self).record(container), message, @record(container), result)
  claim changes_only(old self, self, container)

  edit record = @records.get_or_insert(container, Record.unmet())
  outcome = record.receive(message)
  is_waiting = record.awaited_peer() is not none

  // A message can end this container's wait on a load, but starts none and ends no other.
  prove every load: Frozen<Load> {
    every other: Container {
      waits_on(@records, load, other)
        == (waits_on(old @records, load, other) and (is_waiting or other != container))
    }
  }

  if not is_waiting { @waits.end(container, @records, @sent_loads) }

  outcome
}

// Stops the resends for a container whose record no longer waits. A load's timer runs until the
// last of its containers stops waiting on it (R23).
fn Waits.end(
  edit self,
  container: Container,
  records: Map<Container, Record>,
  sent_loads: Map<LoadName, Frozen<Load>>,
) {
  _ = @timers.remove(container)
  name = @loads.swap_remove(container) else return
  if first_wait(records, sent_loads[name]) is none { _ = @load_timers.remove(name) }
}

// R14 and R23.
pub fn Node.tick(edit self) -> List<Draft> {
  claim identical(@records, old @records)
  claim never panics
  claim every draft in result { @resends(draft) }

  @waits.timers.update_all((_, edit ticks) => { ticks = (ticks + 1) % ticks_before_resend })
  @waits.load_timers.update_all((_, edit ticks) => { ticks = (ticks + 1) % ticks_before_resend })
  proof same_keys_are_found((old @waits.timers).entries(), @waits.timers.entries())
  proof same_keys_are_found((old @waits.load_timers).entries(), @waits.load_timers.entries())

  @resend_waits(ticks => ticks == 0)
}

// R15. A down node can't tick, so its timers are as good as lost until `restart` resets them.
pub fn Node.crash(edit self) {
  // P6.
  claim identical(@records, old @records)
  claim not @is_up

  @is_up = false
}

// R15 and R23.
pub fn Node.restart(edit self) -> List<Draft> {
  // P6.
  claim identical(@records, old @records)
  claim @is_up
  claim never panics
  claim every draft in result { @resends(draft) }
  claim every container, record in @records {
    if rules.is_waiting(record) {
      any draft in result { draft.subject.sequence(container) == record.sequence }
    }
  }

  @is_up = true
  @waits.timers.update_all((_, edit ticks) => { ticks = 0 })
  @waits.load_timers.update_all((_, edit ticks) => { ticks = 0 })
  proof same_keys_are_found((old @waits.timers).entries(), @waits.timers.entries())
  proof same_keys_are_found((old @waits.load_timers).entries(), @waits.load_timers.entries())

  @resend_waits(_ => true)
}

// R14 and R23. The single containers come first, and then the loads.
fn Node.resend_waits(self, is_due: fn(Ticks) -> Bool) -> List<Draft> {
  claim every draft in result { @resends(draft) }
  claim every timer in @waits.timers.entries() {
    if is_due(timer.value) { has_single(result, timer.key) }
  }

  claim every timer in @waits.load_timers.entries() {
    if is_due(timer.value) { has_load(result, timer.key) }
  }

  var resends = List<Draft>()
  for timer in @waits.timers.iter() {
    invariant every draft in resends { @resends(draft) }
    invariant every entry in _rest.entries() { @waits.timers.has(entry.key) }
    invariant every entry in @waits.timers.entries() {
      if is_due(entry.value) { _rest.entries().has(entry) or has_single(resends, entry.key) }
    }

    if is_due(timer.value) { resends.push(resend(@records, timer.key)) }
  }

  for timer in @waits.load_timers.iter() {
    invariant every draft in resends { @resends(draft) }
    invariant every entry in _rest.entries() { @waits.load_timers.has(entry.key) }
    invariant every entry in @waits.timers.entries() {
      if is_due(entry.value) { has_single(resends, entry.key) }
    }

    invariant every entry in @waits.load_timers.entries() {
      if is_due(entry.value) { _rest.entries().has(entry) or has_load(resends, entry.key) }
    }

    if is_due(timer.value) { resends.push(resend_load(@records, @sent_loads[timer.key])) }
  }

  resends
}

fn resend(records: Map<Container, Record>, container: Container) -> Draft {
  claim result.subject is :single(named, _) and named == container
  claim resends_single(records, result)

  message = records.get(container)?.reminder() else panic("only a waiting record has a timer")
  message.about(container)
}

// Takes a step on a container's record. If the step is refused, no new record is kept.
fn edit_record<E>(
  edit records: Map<Container, Record>,
  container: Container,
  step: fn(edit Record) -> Outcome fails E,
) -> Outcome {
  if edit records.get(container) is some(record) { return step(edit record) }

  var first = Record.unmet()
  outcome = step(edit first)
  records[container] = first
  outcome
}

// R14. Whether this is a message that the node sends again.
pub spec fn Node.resends(self, draft: Draft) -> Bool {
  match draft.subject {
    :single(container, sequence) =>
      resends_single(@records, draft) and not load_rules.has_sent(self, container, sequence)
    :load(load) => identical(@sent_loads.get(load.name), some(load))
      and draft.to == load.receiver
      and resends_load(@records, draft)
  }
}

spec fn has_single(drafts: [Draft], container: Container) -> Bool {
  any draft in drafts { draft.subject is :single(named, _) and named == container }
}

spec fn has_load(drafts: [Draft], name: LoadName) -> Bool {
  any draft in drafts { draft.subject is :load(load) and load.name == name }
}

spec fn resends_single(records: Map<Container, Record>, draft: Draft) -> Bool {
  draft.subject is :single(container, sequence)
    and records.get(container) is some(record)
    and rules.resends(record, Outgoing { to: draft.to, kind: draft.kind, sequence })
}

// Whether the records of all other containers are as they were.
pub spec fn changes_only(before: Node, after: Node, container: Container) -> Bool {
  every other: Container {
    other == container or identical(after.records.get(other), before.records.get(other))
  }
}

// `update_all` only claims that the list of keys stays the same, and Node's claim needs `has`.
proof fn same_keys_are_found(
  before: [sorted.Entry<Container, Ticks>],
  after: [sorted.Entry<Container, Ticks>],
) {
  require sorted.keys_of(before) == sorted.keys_of(after)
  claim every container: Container {
    sorted.index_of(before, container) == sorted.index_of(after, container)
  }

  keys_in_order(before)
  keys_in_order(after)
}

proof fn keys_in_order(entries: [sorted.Entry<Container, Ticks>]) {
  claim sorted.keys_of(entries).size == entries.size
  claim every i in 0..entries.size { sorted.keys_of(entries)[i].key == entries[i].key }

  if entries.size > 0 { keys_in_order(entries[1..]) }
}
