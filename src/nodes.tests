import ./messages { Kind }
import ./refusals { Refusal }

// Ramp has offered each of the containers to shed.
fn waiting_node(containers: [Str]) -> Node {
  var node = Node("ramp")
  for container in containers {
    node.add(container)
    _ = node.offer(container, "shed")
  }

  node
}

fn to_shed(container: Str, kind: Kind) -> Draft {
  Draft { to: "shed", kind, subject: :single(container, 1) }
}

fn expect_third_tick(edit node: Node, resends: [Draft]) {
  expect node.tick() == [] and node.tick() == []
  expect node.tick() == resends
}

test "every third tick resends, in ASCII order of container" {
  var node = waiting_node(["C2", "C10", "9"])
  _ = node.cancel("C10", 1)
  for _ in 0..3 {
    expect_third_tick(edit node, [
      to_shed("9", :offer),
      to_shed("C10", :cancel),
      to_shed("C2", :offer),
    ])
  }
}

test "a cancel restarts the timer, unless it's refused" {
  var node = waiting_node(["C1"])
  _ = node.tick()
  _ = node.cancel("C1", 1)
  expect node.tick() == [] and node.tick() == []
  expect node.cancel("C1", 2) fails Refusal.no_offer
  expect node.tick() == [to_shed("C1", :cancel)]
}

test "a message that ends the wait stops the timer" {
  var node = waiting_node(["C1"])
  (kind, sequence) = each((Kind.accepted, 1), (Kind.refused, 1), (Kind.offer, 2), (Kind.cancel, 2))
  _ = node.receive("C1", Incoming { from: "shed", kind, sequence })
  expect_third_tick(edit node, [])
}

test "a restart resends at once, and starts the timers again" {
  var node = waiting_node(["C1"])
  node.add("C2")
  _ = node.tick()
  node.crash()
  expect not node.is_up
  expect node.restart() == [to_shed("C1", :offer)]
  expect node.is_up
  expect_third_tick(edit node, [to_shed("C1", :offer)])
}

test "a refused step on an unmet container leaves no record" {
  var node = Node("ramp")
  expect node.offer("C1", "shed") fails Refusal.absent
  expect node.decide("C1", 1, :accept) fails Refusal.no_offer
  expect node.cancel("C1", 1) fails Refusal.no_offer
  expect node.records.is_empty() and node.record("C1") == Record.unmet()
}
