fn record_at(state: State, sequence: Sequence) -> Record {
  require sequence >= 1 or state is :absent | :held

  Record { ..Record.unmet(), state, sequence }
}

test "an offer freezes the container under the next number" {
  var record = record_at(:held, 0)
  expect record.offer("ramp", "shed")
    == Outcome { word: :offered, sent: Outgoing { to: "shed", kind: :offer, sequence: 1 } }
  expect record == record_at(:frozen("shed"), 1)
}

test "a container that isn't held can't be moved or offered, and the reason is its state" {
  expect record_at(:absent, 1).check_held() fails Refusal.absent
  expect record_at(:frozen("cold"), 1).check_held() fails Refusal.frozen
  expect record_at(:recalling("cold"), 1).check_held() fails Refusal.recalling
  expect record_at(:pending("cold"), 1).check_held() fails Refusal.pending

  // The state is checked before the sequence limit.
  var record = record_at(:absent, max_number)
  expect record.offer("ramp", "shed") fails Refusal.absent
}

test "an offer to oneself is refused before anything else" {
  var record = record_at(each(State.held, State.absent), max_number)
  expect record.offer("ramp", "ramp") fails Refusal.same_node
}

test "the last sequence number can be used, and none after it" {
  var record = record_at(:held, 999_999_999_999_998)
  expect record.offer("ramp", "shed").word == :offered
  expect record.sequence == 999_999_999_999_999

  record.state = :held
  expect record.offer("ramp", "shed") fails Refusal.exhausted

  // No history through the driver is long enough to print this reason.
  expect Refusal.exhausted.reason == "exhausted"
}

fn outcome(word: Word, to: Str, kind: Kind, sequence: Number) -> Outcome {
  Outcome { word, sent: Outgoing { to, kind, sequence } }
}

test "accepting takes the container and tells the peer" {
  var record = record_at(:pending("ramp"), 4)
  expect record.decide(4, :accept) == outcome(:accepted, "ramp", :accepted, 4)
  expect record.state == :held and record.sequence == 4
}

test "refusing leaves the container and tells the peer" {
  var record = record_at(:pending("ramp"), 4)
  expect record.decide(4, :refuse) == outcome(:refused, "ramp", :refused, 4)
  expect record.state == :absent and record.sequence == 4
}

test "a repeated decision goes to the node that made the offer, and can't be reversed" {
  var record = record_at(:pending("ramp"), 1)
  _ = record.decide(1, :accept)
  _ = record.offer("shed", "cold")
  expect record.decide(1, :accept) == outcome(:repeated, "ramp", :accepted, 1)
  expect record.decide(1, :refuse) fails Refusal.decided
  expect record.state == :frozen("cold") and record.sequence == 2
}

test "only the pending offer can be decided" {
  var pending = record_at(:pending("ramp"), 2), frozen = record_at(:frozen("ramp"), 2)
  expect pending.decide(each(1, 3), :accept) fails Refusal.no_offer
  expect frozen.decide(2, :accept) fails Refusal.no_offer
}

test "cancelling asks the peer, and keeps waiting" {
  var record = record_at(each(State.frozen("shed"), State.recalling("shed")), 2)
  expect record.cancel(each(1, 3)) fails Refusal.no_offer
  expect record.cancel(2) == outcome(:cancelling, "shed", :cancel, 2)
  expect record == record_at(:recalling("shed"), 2)
}

test "only a waiting record can be cancelled" {
  var record = record_at(each(State.absent, State.held, State.pending("ramp")), 2)
  expect record.cancel(2) fails Refusal.no_offer
}

fn from_ramp(kind: Kind, sequence: Number) -> Incoming { Incoming { from: "ramp", kind, sequence } }

test "a decided offer or cancel is answered again, to whoever sent it" {
  var record = record_at(:pending("cold"), 1)
  _ = record.decide(1, :accept)
  before = record
  expect record.receive(from_ramp(each(Kind.offer, Kind.cancel), 1))
    == outcome(:replayed, "ramp", :accepted, 1)
  expect record == before
}

test "a fresh offer makes an absent or waiting record pending" {
  var record = record_at(each(State.absent, State.frozen("cold"), State.recalling("cold")), 1)
  expect record.receive(from_ramp(:offer, 3)) == Outcome { word: :received }
  expect record == record_at(:pending("ramp"), 3)
}

test "a cancel that's fresh, or matches a pending record, is stored as a refusal" {
  var record =
    each(record_at(:absent, 1), record_at(:frozen("cold"), 1), record_at(:pending("ramp"), 2))
  expect record.receive(from_ramp(:cancel, 2)) == outcome(:withdrawn, "ramp", :refused, 2)
  expect record.state == :absent and record.sequence == 2
  expect record.decisions.get(2) == Decision { verdict: :refuse, offered_by: "ramp" }
}

test "the peer's decision ends a wait" {
  var released = record_at(each(State.frozen("ramp"), State.recalling("ramp")), 2)
  var returned = copy released
  expect released.receive(from_ramp(:accepted, 2)) == Outcome { word: :released }
  expect released == record_at(:absent, 2)
  expect returned.receive(from_ramp(:refused, 2)) == Outcome { word: :returned }
  expect returned == record_at(:held, 2)
}

fn expect_ignored(state: State, message: Incoming) {
  var record = record_at(state, 2)
  expect record.receive(message) == Outcome { word: :ignored }
  expect record == record_at(state, 2)
}

test "every other message is ignored" {
  kind = each(Kind.all)
  expect_ignored(:held, from_ramp(kind, each(1, 2, 3)))
  expect_ignored(:absent, from_ramp(kind, 2))
  expect_ignored(:frozen("ramp"), from_ramp(kind, 1))
  expect_ignored(:frozen("cold"), from_ramp(kind, 2))
  expect_ignored(:pending("cold"), from_ramp(kind, 2))
  expect_ignored(:pending("ramp"), from_ramp(kind, 3))
  expect_ignored(:pending("ramp"), from_ramp(:offer, 2))
  expect_ignored(:frozen("ramp"), from_ramp(:accepted, 3))
}
