// The handover state machine: one node's durable record of one container.
//
// Each step edits the record in place and returns its answer and its message. A step that's refused
// fails with a Refusal, so it has no message to send.
//
// Each step first claims its rule from rules.stet, which says exactly when it's allowed and what it
// does. Any further claims are promises that the rule has to keep. They're worded without it, so
// that they catch a slip made in both the code and the rule. P1 is at `offer`, P2 at `decide`, and
// P3 and P4 at `receive`.
import ./messages { Incoming, Kind, Outgoing }
import ./names { NodeName, Number, max_number }
import ./refusals { Refusal }
import ./rules

pub type Sequence = Int where 0 <= it <= max_number

// The last three hold the peer.
pub type State = absent | held | frozen(NodeName) | recalling(NodeName) | pending(NodeName)

pub table Verdict | kind: Kind | word: Word {
  accept          | :accepted  | :accepted
  refuse          | :refused   | :refused
}

pub data Decision { verdict: Verdict, offered_by: NodeName }

pub type Record {
  pub readonly state: State,
  pub readonly sequence: Sequence,
  pub readonly decisions: Map<Number, Decision> = Map(),
}
  claim if @state is :frozen(_) | :recalling(_) | :pending(_) { @sequence >= 1 }
  claim every sequence, _ in @decisions { sequence <= @sequence }

// Each case's name is the word that's printed.
pub type Word =
  | offered
  | accepted
  | refused
  | repeated
  | cancelling
  | replayed
  | received
  | withdrawn
  | released
  | returned
  | ignored

pub data Outcome { word: Word, sent: Outgoing? = none }

// The record of a container that the node has never met.
pub fn Record.unmet() -> Record { Record { state: :absent, sequence: 0 } }

// R3 and R27. The decisions stay, to answer any late message from an earlier stay.
pub fn Record.add(edit self, sequence: Sequence) {
  proved require sequence >= @sequence
  claim rules.adds(old self, sequence, self)

  @state = :held
  @sequence = sequence
}

// The peer whose decision this record is waiting for, if it's frozen or recalling.
pub fn Record.awaited_peer(self) -> read NodeName? {
  match @state {
    :frozen(peer) | :recalling(peer) => peer
    :absent | :held | :pending(_) => none
  }
}

pub fn Record.is_waiting_at(self, sequence: Number) -> Bool {
  @state is :frozen(_) | :recalling(_) and @sequence == sequence
}

// R4. Only a held container may be moved or offered, or depart.
pub fn Record.check_held(self) {
  claim succeeds == (@state is :held)

  match @state {
    :held => {}
    :absent => fail Refusal.absent
    :frozen(_) => fail Refusal.frozen
    :recalling(_) => fail Refusal.recalling
    :pending(_) => fail Refusal.pending
  }
}

// R26.
pub fn Record.depart(edit self) {
  claim succeeds == (old @state is :held)
  claim if succeeds { rules.departs(old self, self) } else { identical(self, old self) }

  @check_held()
  @state = :absent
}

// R5's reasons that are about the record.
pub fn Record.check_offer(self) {
  @check_held()
  if @sequence == max_number { fail Refusal.exhausted }
}

// R5.
pub fn Record.offer(edit self, own_name: NodeName, target: NodeName) -> Outcome {
  // The rule, which is also all of P1.
  claim succeeds == rules.may_offer(old self, own_name, target)
  claim if succeeds {
    rules.offers(old self, target, self, result)
  } else {
    identical(self, old self)
  }

  if target == own_name { fail Refusal.same_node }
  @check_offer()

  @sequence += 1
  @state = :frozen(target)
  Outcome { word: :offered, sent: Outgoing { to: target, kind: :offer, sequence: @sequence } }
}

// R6's reasons.
pub fn Record.check_decide(self, sequence: Number, verdict: Verdict) {
  claim succeeds == rules.may_decide(self, sequence, verdict)

  if @decisions.get(sequence) is some(decision) {
    if decision.verdict != verdict { fail Refusal.decided }
  } else if @state is not :pending(_) or @sequence != sequence {
    fail Refusal.no_offer
  }
}

// R6.
pub fn Record.decide(edit self, sequence: Number, verdict: Verdict) -> Outcome {
  // The rule, which gives two parts of P2: when it's allowed, and that a `no` changes nothing.
  claim succeeds == rules.may_decide(old self, sequence, verdict)
  claim if succeeds {
    rules.decides(old self, sequence, verdict, self, result)
  } else {
    identical(self, old self)
  }

  // The rest of P2.
  claim if succeeds { @decisions.get(sequence)?.verdict == verdict }

  // P4 holds for deciding too.
  claim rules.remembers(old self, self)
  claim if succeeds { result.sent is some(sent) and is_stored(sent, self) }

  // Repeating a decision can't take back a container that has moved on since.
  claim if (old @decisions).has(sequence) { identical(self, old self) }

  @check_decide(sequence, verdict)
  if @decisions.get(sequence) is some(decision) {
    sent = Outgoing { to: decision.offered_by, kind: verdict.kind, sequence }
    return Outcome { word: :repeated, sent }
  }

  :pending(peer) = @state else never
  Outcome { word: verdict.word, sent: @settle(sequence, verdict, peer) }
}

// Stores a new decision, and returns the message that announces it.
fn Record.settle(edit self, sequence: Number, verdict: Verdict, take peer: NodeName) -> Outgoing {
  proved require sequence >= @sequence

  @decisions[sequence] = Decision { verdict, offered_by: peer }
  @sequence = sequence
  @state = match verdict {
    :accept => :held
    :refuse => :absent
  }

  Outgoing { to: peer, kind: verdict.kind, sequence }
}

// R7.
pub fn Record.cancel(edit self, sequence: Number) -> Outcome {
  claim succeeds == rules.may_cancel(old self, sequence)
  claim if succeeds { rules.cancels(old self, self, result) } else { identical(self, old self) }

  peer = copy @awaited_peer() else fail Refusal.no_offer
  if @sequence != sequence { fail Refusal.no_offer }

  // The container stays frozen, since the peer may already have accepted it.
  @state = :recalling(peer)
  Outcome { word: :cancelling, sent: Outgoing { to: peer, kind: :cancel, sequence } }
}

// R14. The message that a waiting record sends again.
pub fn Record.reminder(self) -> Outgoing? {
  claim if result is some(sent) { rules.resends(self, sent) } else { not rules.is_waiting(self) }

  match @state {
    :frozen(peer) => Outgoing { to: peer, kind: :offer, sequence: @sequence }
    :recalling(peer) => Outgoing { to: peer, kind: :cancel, sequence: @sequence }
    :absent | :held | :pending(_) => none
  }
}

// R8 to R12.
pub fn Record.receive(edit self, message: Incoming) -> Outcome {
  claim rules.receives(old self, message, self, result)

  // P3.
  claim if old @state is not :held {
    (@state is :held)
      == (old @state is :frozen(peer) | :recalling(peer)
        and message.kind is :refused
        and message.sequence == old @sequence
        and message.from == peer)
  }

  // P4.
  claim rules.remembers(old self, self)
  claim if result.sent is some(sent) { is_stored(sent, self) }

  // No message, however stale or strange, takes a container from its holder or accepts one for it.
  claim if old @state is :held { identical(self, old self) }
  claim every sequence, decision in @decisions {
    decision.verdict is :refuse or (old @decisions).has(sequence)
  }

  match message.kind {
    :offer => @replay(message) else @receive_offer(message)
    :cancel => @replay(message) else @receive_cancel(message)
    :accepted => @receive_decision(message, :absent, :released)
    :refused => @receive_decision(message, :held, :returned)
  }
}

// R8.
fn Record.replay(self, message: Incoming) -> Outcome? {
  decision = try @decisions.get(message.sequence)
  sent = Outgoing { to: message.from, kind: decision.verdict.kind, sequence: message.sequence }
  Outcome { word: :replayed, sent }
}

// R9. A waiting record counts too, since a higher sequence proves that its offer was accepted.
fn Record.is_fresh(self, message: Incoming) -> Bool {
  message.sequence > @sequence and @state is :absent | :frozen(_) | :recalling(_)
}

// R9.
fn Record.receive_offer(edit self, message: Incoming) -> Outcome {
  if not @is_fresh(message) { return Outcome { word: :ignored } }

  @state = :pending(message.from)
  @sequence = message.sequence
  Outcome { word: :received }
}

// R10.
fn Record.receive_cancel(edit self, message: Incoming) -> Outcome {
  is_match = message.sequence == @sequence and @state is :pending(peer) and peer == message.from
  if not is_match and not @is_fresh(message) { return Outcome { word: :ignored } }

  Outcome { word: :withdrawn, sent: @settle(message.sequence, :refuse, message.from) }
}

// R11.
fn Record.receive_decision(edit self, message: Incoming, take next: State, word: Word) -> Outcome {
  is_match = message.sequence == @sequence and @awaited_peer() == message.from
  if not is_match { return Outcome { word: :ignored } }

  @state = next
  Outcome { word }
}

// Whether the message announces a decision that the record holds.
spec fn is_stored(sent: Outgoing, record: Record) -> Bool {
  record.decisions.get(sent.sequence) is some(decision)
    and sent.kind == if decision.verdict is :accept { Kind.accepted } else { Kind.refused }
}
