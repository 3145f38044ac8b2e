// The messages in flight, and the links that they cross.
import sorted { SortedMap }
import ./messages { Draft, Message }
import ./names { NodeName, Number }
import ./refusals { Refusal }

pub type Network {
  in_flight: SortedMap<Number, Message> = SortedMap.new(),
  next_id: Number = 1,
  cut_links: Set<Link> = Set(),
}
  claim @in_flight.is_valid()
  // The next ID is new, so no message takes the place of another.
  claim every id: Number {
    if @in_flight.get(id) is some(message) { message.id == id and id < @next_id }
  }
  claim every link in @cut_links { link.0 < link.1 }
  claim every method except [split, heal] { @has_links_of(old self) }

// The names are in ASCII order, so that both directions are one link.
type Link = (NodeName, NodeName)

fn link_between(one: NodeName, other: NodeName) -> Link {
  if one < other { (one, other) } else { (other, one) }
}

pub fn Network.new() -> Network {
  claim every id: Number { result.message(id) is none }

  Network {}
}

// R13. A message goes into flight whatever the state of its link or its receiver.
pub fn Network.send(edit self, from: NodeName, draft: Draft) -> Message {
  claim identical((old self).addressed(from, draft), some(result))
  claim (old self).message(result.id) is none
  claim every id: Number {
    identical(@message(id), if id == result.id { some(result) } else { (old self).message(id) })
  }

  message = Message { id: @next_id, from, to: draft.to, kind: draft.kind, subject: draft.subject }
  _ = @in_flight.put(message.id, message)
  @next_id += 1
  message
}

// R13. Returns a message that can cross its link now, and leaves it in flight.
pub fn Network.deliverable(self, id: Number) -> Message {
  claim succeeds == (@message(id) is some(found) and not @is_cut(found.from, found.to))
  claim if succeeds { identical(@message(id), some(result)) }

  message = @in_flight.get(id) else fail Refusal.no_message
  if @cut_links.has(link_between(message.from, message.to)) { fail Refusal.split }
  message
}

pub fn Network.remove(edit self, id: Number) {
  claim succeeds == ((old self).message(id) is not none)
  claim if fails { identical(self, old self) }
  claim @message(id) is none
  claim every other: Number {
    other == id or identical(@message(other), (old self).message(other))
  }

  if not @in_flight.has(id) { fail Refusal.no_message }
  _ = @in_flight.remove(id)
}

// They're listed by rising ID.
pub fn Network.messages(self) -> List<Message> { @in_flight.values() }

// R16.
pub fn Network.split(edit self, one: NodeName, other: NodeName) {
  claim succeeds == (one != other)
  claim if succeeds { @is_cut(one, other) }
  claim keeps_other_links(old self, self, one, other)
  claim every id: Number { identical(@message(id), (old self).message(id)) }

  if one == other { fail Refusal.same_node }
  _ = @cut_links.add(link_between(one, other))
}

// R16.
pub fn Network.heal(edit self, one: NodeName, other: NodeName) {
  claim succeeds == (one != other)
  claim not @is_cut(one, other)
  claim keeps_other_links(old self, self, one, other)
  claim every id: Number { identical(@message(id), (old self).message(id)) }

  if one == other { fail Refusal.same_node }
  _ = @cut_links.swap_remove(link_between(one, other))
}

// The message that's in flight under this ID.
pub spec fn Network.message(self, id: Number) -> Message? { @in_flight.get(id) }

// The message that would go into flight if a node sent this now.
pub spec fn Network.addressed(self, from: NodeName, draft: Draft?) -> Message? {
  Draft { to, kind, subject } = try draft
  Message { id: @next_id, from, to, kind, subject }
}

pub spec fn Network.is_cut(self, one: NodeName, other: NodeName) -> Bool {
  @cut_links.has((one, other)) or @cut_links.has((other, one))
}

pub spec fn Network.has_links_of(self, other: Network) -> Bool {
  identical(@cut_links, other.cut_links)
}

pub spec fn keeps_other_links(
  before: Network,
  after: Network,
  one: NodeName,
  other: NodeName,
) -> Bool {
  every link: Link {
    link == (one, other)
      or link == (other, one)
      or after.cut_links.has(link) == before.cut_links.has(link)
  }
}
