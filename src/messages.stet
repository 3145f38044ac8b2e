// What nodes say to each other.
import ./names { Container, NodeName, Number }

pub table Kind | word: Str {
  offer        | "OFFER"
  cancel       | "CANCEL"
  accepted     | "ACCEPTED"
  refused      | "REFUSED"
}

// A record is about one container at one node, so the messages that it sends and receives name
// neither of those.
pub data Outgoing { to: NodeName, kind: Kind, sequence: Number }
pub data Incoming { from: NodeName, kind: Kind, sequence: Number }

// A message as the network carries it.
pub data Message {
  id: Number,
  from: NodeName,
  to: NodeName,
  kind: Kind,
  container: Container,
  sequence: Number,
}

// The message as its sender's record sent it, and as its receiver's record gets it.
pub spec fn Message.outgoing(self) -> Outgoing {
  Outgoing { to: @to, kind: @kind, sequence: @sequence }
}

pub spec fn Message.incoming(self) -> Incoming {
  Incoming { from: @from, kind: @kind, sequence: @sequence }
}
