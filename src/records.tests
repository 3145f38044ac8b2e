fn record_at(state: State, sequence: Sequence) -> Record {
  Record { ..Record.unmet(), state, sequence }
}

test "an offer freezes the container under the next number" {
  var record = Record.added()
  expect record.offer("ramp", "shed")
    == Outcome { word: :offered, sent: Outgoing { to: "shed", kind: :offer, sequence: 1 } }
  expect record == record_at(:frozen("shed"), 1)
}

test "a container that isn't held can't be moved or offered, and the reason is its state" {
  expect record_at(:absent, 1).check_held() fails Refusal.absent
  expect record_at(:frozen("cold"), 1).check_held() fails Refusal.frozen
  expect record_at(:recalling("cold"), 1).check_held() fails Refusal.recalling
  expect record_at(:pending("cold"), 1).check_held() fails Refusal.pending

  // The state is checked before the sequence limit.
  var record = record_at(:absent, max_number)
  expect record.offer("ramp", "shed") fails Refusal.absent
}

test "an offer to oneself is refused before anything else" {
  var record = record_at(each(State.held, State.absent), max_number)
  expect record.offer("ramp", "ramp") fails Refusal.same_node
}

test "the last sequence number can be used, and none after it" {
  var record = record_at(:held, 999_999_999_999_998)
  expect record.offer("ramp", "shed").word == :offered
  expect record.sequence == 999_999_999_999_999

  record.state = :held
  expect record.offer("ramp", "shed") fails Refusal.exhausted
}
