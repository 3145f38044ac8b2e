// A record's rules in the spec's words, for claims: when a step is allowed, and how it relates the
// record before it to the record after it. Nothing here calls the code that it judges.
import ./messages { Incoming, Kind, Outgoing }
import ./names { NodeName, Number }
import ./records { Decision, Outcome, Record, State, Verdict, Word }

pub spec fn is_waiting(record: Record) -> Bool { record.state is :frozen(_) | :recalling(_) }

// R1 and R3. A record that has no history yet.
pub spec fn starts_as(record: Record, state: State) -> Bool {
  record.state == state and record.sequence == 0 and record.decisions.is_empty()
}

// R3 and R27.
pub spec fn adds(before: Record, sequence: Int, after: Record) -> Bool {
  moves_to(before, after, :held, sequence)
}

// P4. The sequence is no lower, and no decision was changed or removed.
pub spec fn remembers(before: Record, after: Record) -> Bool {
  after.sequence >= before.sequence
    and every sequence, decision in before.decisions { after.decisions.get(sequence) == decision }
}

// R5 and P1.
pub spec fn may_offer(record: Record, own_name: NodeName, target: NodeName) -> Bool {
  target != own_name and record.state is :held and record.sequence < 999_999_999_999_999
}

// R5 and P1.
pub spec fn offers(before: Record, target: NodeName, after: Record, outcome: Outcome) -> Bool {
  moves_to(before, after, :frozen(target), before.sequence + 1)
    and outcome.word is :offered
    and sends(outcome.sent, target, :offer, after.sequence)
}

// R6 and P2.
pub spec fn may_decide(record: Record, sequence: Number, verdict: Verdict) -> Bool {
  if record.decisions.get(sequence) is some(earlier) {
    earlier.verdict == verdict
  } else {
    record.state is :pending(_) and record.sequence == sequence
  }
}

// R6.
pub spec fn decides(
  before: Record,
  sequence: Number,
  verdict: Verdict,
  after: Record,
  outcome: Outcome,
) -> Bool {
  if before.decisions.get(sequence) is some(earlier) {
    identical(after, before)
      and outcome.word is :repeated
      and sends(outcome.sent, earlier.offered_by, announcing(earlier.verdict), sequence)
  } else {
    before.state is :pending(peer)
      and stores(before, after, sequence, Decision { verdict, offered_by: peer })
      and outcome.word == (if verdict is :accept { Word.accepted } else { Word.refused })
      and sends(outcome.sent, peer, announcing(verdict), sequence)
  }
}

// R7.
pub spec fn may_cancel(record: Record, sequence: Number) -> Bool {
  is_waiting(record) and record.sequence == sequence
}

// R7.
pub spec fn cancels(before: Record, after: Record, outcome: Outcome) -> Bool {
  before.state is :frozen(peer) | :recalling(peer)
    and moves_to(before, after, :recalling(peer), before.sequence)
    and outcome.word is :cancelling
    and sends(outcome.sent, peer, :cancel, before.sequence)
}

// R8 to R12.
pub spec fn receives(before: Record, message: Incoming, after: Record, outcome: Outcome) -> Bool {
  Incoming { from, kind, sequence } = message
  is_fresh = sequence > before.sequence and (before.state is :absent or is_waiting(before))
  matches = sequence == before.sequence
    and before.state is :frozen(peer) | :recalling(peer) | :pending(peer)
    and peer == from

  if kind is :offer | :cancel and before.decisions.get(sequence) is some(earlier) {
    identical(after, before)
      and outcome.word is :replayed
      and sends(outcome.sent, from, announcing(earlier.verdict), sequence)
  } else if kind is :offer and is_fresh {
    moves_to(before, after, :pending(from), sequence) and outcome == Outcome { word: :received }
  } else if kind is :cancel and (is_fresh or (matches and before.state is :pending(_))) {
    stores(before, after, sequence, Decision { verdict: :refuse, offered_by: from })
      and outcome.word is :withdrawn
      and sends(outcome.sent, from, :refused, sequence)
  } else if kind is :accepted and matches and is_waiting(before) {
    moves_to(before, after, :absent, sequence) and outcome == Outcome { word: :released }
  } else if kind is :refused and matches and is_waiting(before) {
    moves_to(before, after, :held, sequence) and outcome == Outcome { word: :returned }
  } else {
    identical(after, before) and outcome == Outcome { word: :ignored }
  }
}

// R14. Whether the record is waiting, and this is the message that it sends again.
pub spec fn resends(record: Record, sent: Outgoing) -> Bool {
  match record.state {
    :frozen(peer) => sends(sent, peer, :offer, record.sequence)
    :recalling(peer) => sends(sent, peer, :cancel, record.sequence)
    :absent | :held | :pending(_) => false
  }
}

// R26.
pub spec fn departs(before: Record, after: Record) -> Bool {
  moves_to(before, after, :absent, before.sequence)
}

pub spec fn announcing(verdict: Verdict) -> Kind {
  if verdict is :accept { :accepted } else { :refused }
}

spec fn sends(sent: Outgoing?, to: NodeName, kind: Kind, sequence: Int) -> Bool {
  sent is some(message)
    and message.to == to
    and message.kind == kind
    and message.sequence == sequence
}

spec fn moves_to(before: Record, after: Record, state: State, sequence: Int) -> Bool {
  after.state == state
    and after.sequence == sequence
    and identical(after.decisions, before.decisions)
}

// The record gains this decision and no other, and is left held or absent at its sequence.
spec fn stores(before: Record, after: Record, sequence: Number, decision: Decision) -> Bool {
  after.state == (if decision.verdict is :accept { State.held } else { State.absent })
    and after.sequence == sequence
    and after.decisions.get(sequence) == decision
    and every other: Number {
      other == sequence or after.decisions.get(other) == before.decisions.get(other)
    }
}
