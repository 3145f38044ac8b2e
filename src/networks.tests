fn Network.send_offer(edit self, from: Str, to: Str) -> Number {
  @send(from, Draft { to, kind: :offer, subject: :single("C1", 1) }).id
}

test "every sending takes a new ID, and messages are listed by it" {
  var network = Network()
  for id in 1..=4 { expect network.send_offer("ramp", "shed") == id }
  network.remove(1)
  network.remove(4)
  expect network.send_offer("ramp", "shed") == 5
  expect network.messages().map(message => message.id) == [2, 3, 5]
}

test "a message that was removed, or never sent, isn't in flight" {
  var network = Network()
  network.remove(network.send_offer("ramp", "shed"))
  id = each(1, 2)
  expect network.deliverable(id) fails Refusal.no_message
  expect network.remove(id) fails Refusal.no_message
}

test "a split holds up messages both ways on that link alone, until it's healed" {
  var network = Network()
  network.split("ramp", "shed")
  network.split("shed", "ramp")
  held_up = [network.send_offer("ramp", "shed"), network.send_offer("shed", "ramp")]
  for id in held_up { expect network.deliverable(id) fails Refusal.split }
  expect network.deliverable(network.send_offer("ramp", "cold")).to == "cold"

  network.heal("shed", "ramp")
  for id in held_up { expect network.deliverable(id).id == id }
}

test "a node has no link to itself" {
  var network = Network()
  expect network.split("ramp", "ramp") fails Refusal.same_node
  expect network.heal("ramp", "ramp") fails Refusal.same_node
}
