// What nodes say to each other.
import ./loads { Load }
import ./names { Container, NodeName, Number }

pub table Kind | word: Str {
  offer        | "OFFER"
  cancel       | "CANCEL"
  accepted     | "ACCEPTED"
  refused      | "REFUSED"
}

// A record is about one container at one node, so the messages that it sends and receives name
// neither of those.
pub data Outgoing { to: NodeName, kind: Kind, sequence: Number }
pub data Incoming { from: NodeName, kind: Kind, sequence: Number }

// What a message is about.
pub type Subject = single(Container, Number) | load(Frozen<Load>)

// A message as a node hands it to the network.
pub data Draft { to: NodeName, kind: Kind, subject: Subject }

// A message as the network carries it.
pub data Message { id: Number, from: NodeName, to: NodeName, kind: Kind, subject: Subject }

pub fn Outgoing.about(self, container: Container) -> Draft {
  // The driver's claims use this too, so it needs its own.
  claim result.to == @to and result.kind == @kind
  claim result.subject is :single(named, sequence) and named == container and sequence == @sequence

  Draft { to: @to, kind: @kind, subject: :single(container, @sequence) }
}

// The sequence that's named for this container, if it's one of the subject's.
pub spec fn Subject.sequence(self, container: Container) -> Number? {
  match self {
    :single(named, sequence) => if named == container { sequence } else { none }
    :load(load) => load.sequences.get(container)
  }
}

pub spec fn Message.draft(self) -> Draft { Draft { to: @to, kind: @kind, subject: @subject } }

// The message as its sender's record of one container sent it, and as its receiver's gets it.
pub spec fn Message.outgoing(self, sequence: Number) -> Outgoing {
  Outgoing { to: @to, kind: @kind, sequence }
}

pub spec fn Message.incoming(self, sequence: Number) -> Incoming {
  Incoming { from: @from, kind: @kind, sequence }
}
