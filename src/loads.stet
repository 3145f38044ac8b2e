// A load is a set of offers that are made, decided and withdrawn together (R18).
import ./names { Container, LoadName, NodeName, Number }

pub const max_load_size = 100

// The containers that an `offer-load` names, in the order typed.
pub type Manifest = List<Container> where 1 <= it.size <= max_load_size

// A load is known by its sender and its name.
pub type LoadId = (NodeName, LoadName)

// It never changes once it's offered, so nodes and messages share it as a `Frozen<Load>`.
pub data Load {
  sender: NodeName,
  name: LoadName,
  receiver: NodeName,
  sequences: Map<Container, Number>,  // The sequence that each was offered under, in ASCII order.
}

pub fn Load.id(self) -> LoadId { (@sender, @name) }
