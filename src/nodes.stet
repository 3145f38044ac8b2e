// One node: its durable records, and the timers that resend for the waiting ones.
import sorted { SortedMap }
import ./messages { Incoming, Outgoing }
import ./names { Container, NodeName, Number }
import ./records { Outcome, Record, Verdict }

const ticks_before_resend = 3
const unmet = Record.unmet()

type Ticks = Int where 0 <= it < ticks_before_resend

pub type Node {
  pub readonly name: NodeName,
  pub readonly is_up: Bool = true,
  pub readonly records: Map<Container, Record> = Map(),
  // There's one for each waiting record, in the order of their resends. The keys outlast a crash,
  // as an index of the records, so that a restart needn't read them all.
  timers: SortedMap<Container, Ticks> = SortedMap.new(),
}
  claim @timers.is_valid()
  // No wait is forgotten, and nothing is resent once its wait is over.
  claim every container: Container {
    @timers.has(container)
      == (@records.get(container) is some(record) and record.state is :frozen(_) | :recalling(_))
  }

pub data Resend { container: Container, message: Outgoing }

pub fn Node.new(take name: NodeName) -> Node { Node { name } }

pub fn Node.record(self, container: Container) -> read Record { @records.get(container) else unmet }

// R3. The caller keeps the register of containers, and has checked that this one is new.
pub fn Node.add(edit self, container: Container) {
  require not @records.has(container)

  @records[container] = Record.added()
}

pub fn Node.offer(edit self, container: Container, target: NodeName) -> Outcome {
  outcome = edit_record(edit @records, container, (edit record) => record.offer(@name, target))
  _ = @timers.put(container, 0)
  outcome
}

pub fn Node.cancel(edit self, container: Container, sequence: Number) -> Outcome {
  outcome = edit_record(edit @records, container, (edit record) => record.cancel(sequence))
  _ = @timers.put(container, 0)
  outcome
}

pub fn Node.decide(edit self, container: Container, sequence: Number, verdict: Verdict) -> Outcome {
  edit_record(edit @records, container, (edit record) => record.decide(sequence, verdict))
}

pub fn Node.receive(edit self, container: Container, message: Incoming) -> Outcome {
  edit record = @records.get_or_insert(container, Record.unmet())
  outcome = record.receive(message)
  if record.awaited_peer() is none { _ = @timers.remove(container) }
  outcome
}

// R14.
pub fn Node.tick(edit self) -> List<Resend> {
  claim identical(@records, old @records)

  var resends = List<Resend>()
  @timers.update_all((container, edit ticks) => {
    ticks = (ticks + 1) % ticks_before_resend
    if ticks == 0 { resends.push(resend(@records, container)) }
  })

  proof same_keys_are_found((old @timers).entries(), @timers.entries())

  resends
}

// R15. A down node can't tick, so its timers are as good as lost until `restart` resets them.
pub fn Node.crash(edit self) {
  // P6.
  claim identical(@records, old @records)

  @is_up = false
}

// R15.
pub fn Node.restart(edit self) -> List<Resend> {
  // P6.
  claim identical(@records, old @records)

  @is_up = true
  @timers.update_all((_, edit ticks) => { ticks = 0 })
  proof same_keys_are_found((old @timers).entries(), @timers.entries())
  @timers.iter().map((container, _) => resend(@records, container))
}

fn resend(records: Map<Container, Record>, container: Container) -> Resend {
  message = records.get(container)?.reminder() else panic("only a waiting record has a timer")
  Resend { container, message }
}

// Takes a step on a container's record. If the step is refused, no new record is kept.
fn edit_record<E>(
  edit records: Map<Container, Record>,
  container: Container,
  step: fn(edit Record) -> Outcome fails E,
) -> Outcome {
  if edit records.get(container) is some(record) { return step(edit record) }

  var first = Record.unmet()
  outcome = step(edit first)
  records[container] = first
  outcome
}

// `update_all` only claims that the list of keys stays the same, and Node's claim needs `has`.
proof fn same_keys_are_found(
  before: [sorted.Entry<Container, Ticks>],
  after: [sorted.Entry<Container, Ticks>],
) {
  require sorted.keys_of(before) == sorted.keys_of(after)
  claim every container: Container {
    sorted.index_of(before, container) == sorted.index_of(after, container)
  }

  keys_in_order(before)
  keys_in_order(after)
}

proof fn keys_in_order(entries: [sorted.Entry<Container, Ticks>]) {
  claim sorted.keys_of(entries).size == entries.size
  claim every i in 0..entries.size { sorted.keys_of(entries)[i].key == entries[i].key }

  if entries.size > 0 { keys_in_order(entries[1..]) }
}
