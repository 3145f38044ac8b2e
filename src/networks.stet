// The messages in flight, and the links that they cross.
import sorted { SortedMap }
import ./messages { Message, Outgoing }
import ./names { Container, NodeName, Number }
import ./refusals { Refusal }

pub type Network {
  in_flight: SortedMap<Number, Message> = SortedMap.new(),
  next_id: Number = 1,
  cut_links: Set<Link> = Set(),
}
  claim @in_flight.is_valid()

// The names are in ASCII order, so that both directions are one link.
type Link = (NodeName, NodeName)

fn link_between(one: NodeName, other: NodeName) -> Link {
  if one < other { (one, other) } else { (other, one) }
}

pub fn Network.new() -> Network { Network {} }

// R13. A message goes into flight whatever the state of its link or its receiver.
pub fn Network.send(edit self, from: NodeName, container: Container, sent: Outgoing) -> Message {
  message = Message {
    id: @next_id,
    from,
    to: sent.to,
    kind: sent.kind,
    container,
    sequence: sent.sequence,
  }

  _ = @in_flight.put(message.id, message)
  @next_id += 1
  message
}

// R13. Returns a message that can cross its link now, and leaves it in flight.
pub fn Network.deliverable(self, id: Number) -> Message {
  message = @in_flight.get(id) else fail Refusal.no_message
  if @cut_links.has(link_between(message.from, message.to)) { fail Refusal.split }
  message
}

pub fn Network.remove(edit self, id: Number) {
  if not @in_flight.has(id) { fail Refusal.no_message }
  _ = @in_flight.remove(id)
}

// They're listed by rising ID.
pub fn Network.messages(self) -> List<Message> { @in_flight.values() }

// R16.
pub fn Network.split(edit self, one: NodeName, other: NodeName) {
  if one == other { fail Refusal.same_node }
  _ = @cut_links.add(link_between(one, other))
}

// R16.
pub fn Network.heal(edit self, one: NodeName, other: NodeName) {
  if one == other { fail Refusal.same_node }
  _ = @cut_links.swap_remove(link_between(one, other))
}
