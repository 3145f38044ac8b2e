// Why an event is answered with `no`.
import ./names { Container, LoadName, NodeName }

pub table Refusal | reason: Str {
  absent          | "absent"
  frozen          | "frozen"
  recalling       | "recalling"
  pending         | "pending"
  same_node       | "self"
  exhausted       | "exhausted"
  decided         | "decided"
  no_offer        | "no-offer"
  no_message      | "no-message"
  split           | "split"
  down            | "down"
  up              | "up"
  exists          | "exists"
  no_container    | "no-container"
  departed        | "departed"
  duplicate       | "duplicate"
}

// A refusal that also names what's in the way.
pub type NamedRefusal = container(Refusal, Container) | in_load(NodeName, LoadName)

pub fn NamedRefusal.reason(self) -> Text {
  match self {
    :container(refusal, container) => "{refusal.reason} {container}"
    :in_load(sender, name) => "in-load {sender} {name}"
  }
}
