// Why an event is answered with `no`.

pub table Refusal | reason: Str {
  absent          | "absent"
  frozen          | "frozen"
  recalling       | "recalling"
  pending         | "pending"
  same_node       | "self"
  exhausted       | "exhausted"
  decided         | "decided"
  no_offer        | "no-offer"
  no_message      | "no-message"
  split           | "split"
  down            | "down"
  up              | "up"
  exists          | "exists"
  no_container    | "no-container"
}
