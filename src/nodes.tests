import ./messages { Kind }
import ./refusals { Refusal }

// Ramp has offered each of the containers to shed.
fn waiting_node(containers: [Str]) -> Node {
  var node = Node("ramp")
  for container in containers {
    node.add(container, 0)
    _ = node.offer(container, "shed")
  }

  node
}

fn to_shed(container: Str, kind: Kind) -> Draft {
  Draft { to: "shed", kind, subject: :single(container, 1) }
}

fn expect_third_tick(edit node: Node, resends: [Draft]) {
  expect node.tick() == [] and node.tick() == []
  expect node.tick() == resends
}

test "every third tick resends, in ASCII order of container" {
  var node = waiting_node(["C2", "C10", "9"])
  _ = node.cancel("C10", 1)
  for _ in 0..3 {
    expect_third_tick(edit node, [
      to_shed("9", :offer),
      to_shed("C10", :cancel),
      to_shed("C2", :offer),
    ])
  }
}

test "a cancel restarts the timer, unless it's refused" {
  var node = waiting_node(["C1"])
  _ = node.tick()
  _ = node.cancel("C1", 1)
  expect node.tick() == [] and node.tick() == []
  expect node.cancel("C1", 2) fails Refusal.no_offer
  expect node.tick() == [to_shed("C1", :cancel)]
}

test "a message that ends the wait stops the timer" {
  var node = waiting_node(["C1"])
  (kind, sequence) = each((Kind.accepted, 1), (Kind.refused, 1), (Kind.offer, 2), (Kind.cancel, 2))
  _ = node.receive("C1", Incoming { from: "shed", kind, sequence })
  expect_third_tick(edit node, [])
}

test "a restart resends at once, and starts the timers again" {
  var node = waiting_node(["C1"])
  node.add("C2", 0)
  _ = node.tick()
  node.crash()
  expect not node.is_up
  expect node.restart() == [to_shed("C1", :offer)]
  expect node.is_up
  expect_third_tick(edit node, [to_shed("C1", :offer)])
}

test "a refused step on an unmet container leaves no record" {
  var node = Node("ramp")
  expect node.offer("C1", "shed") fails Refusal.absent
  expect node.depart("C1") fails Refusal.absent
  expect node.decide("C1", 1, :accept) fails Refusal.no_offer
  expect node.cancel("C1", 1) fails Refusal.no_offer
  expect node.records.is_empty() and node.record("C1") == Record.unmet()
}

// Adds the containers, and offers them to shed as a load. Returns its OFFER.
fn Node.offer_new_load(edit self, name: Str, containers: Manifest) -> Draft {
  for container in containers { @add(container, 0) }
  @offer_load(name, "shed", containers).sent else panic("an offer is sent")
}

test "a load is resent as one message, after the single containers, in ASCII order of name" {
  var node = waiting_node(["Z"])
  t2 = node.offer_new_load("T2", ["A", "B"])
  t10 = node.offer_new_load("T10", ["C"])
  resends: List<Draft> = [to_shed("Z", :offer), t10, t2]
  expect_third_tick(edit node, resends)
  _ = node.tick()
  node.crash()
  expect node.restart() == resends
  expect_third_tick(edit node, resends)
}

test "a load is resent whole until its last container stops waiting on it" {
  var node = Node("ramp")
  offer = node.offer_new_load("T1", ["A", "B"])
  (first, last) = each(("A", "B"), ("B", "A"))
  _ = node.receive(first, Incoming { from: "cold", kind: :offer, sequence: 2 })
  _ = node.decide(first, 2, :accept)
  onward = node.offer(first, "cold").sent else panic("an offer is sent")
  expect_third_tick(edit node, [onward.about(first), offer])
  _ = node.receive(last, Incoming { from: "shed", kind: :cancel, sequence: 2 })
  expect_third_tick(edit node, [onward.about(first)])
}

test "cancelling a load restarts its timer, and recalls only what still waits on it" {
  var node = Node("ramp")
  offer = node.offer_new_load("T1", ["A", "B"])
  _ = node.receive("A", Incoming { from: "shed", kind: :offer, sequence: 2 })
  _ = node.tick()
  expect node.cancel_load("T1").outcomes.values().map(own => own.word) == [:ignored, :cancelling]
  expect node.record("A").state == :pending("shed")
  expect_third_tick(edit node, [Draft { ..offer, kind: :cancel }])
}

test "a container at the sequence limit is named, and stops its whole load" {
  var node = Node("ramp")
  node.add("A", 0)
  _ = node.receive("B", Incoming { from: "cold", kind: :offer, sequence: 999_999_999_999_999 })
  _ = node.decide("B", 999_999_999_999_999, :accept)
  expect node.offer_load("T1", "shed", ["A", "B"]) fails NamedRefusal.container(:exhausted, "B")
  expect node.record("A").state == :held

  // No history through the driver is long enough to print this reason.
  expect NamedRefusal.container(:exhausted, "B").reason() == "exhausted B"
}
