// The driver's events, and how a line of input is read as one.
import ./loads { LoadId, Manifest, max_load_size }
import ./names { Container, LoadName, NodeName, Number }
import ./records { Verdict }

pub type Event =
  | at_node(NodeName, Action)
  | restart(NodeName)
  | deliver(Number)
  | deliver_copy(Number)
  | drop(Number)
  | split(NodeName, NodeName)
  | heal(NodeName, NodeName)
  | net
  | audit(Container)

// What only a node that's up can do (R2).
pub type Action =
  | add(Container)
  | depart(Container)
  | move(Container)
  | offer(Container, target: NodeName)
  | decide(Container, Number, Verdict)
  | cancel(Container, Number)
  | offer_load(LoadName, target: NodeName, Manifest)
  | decide_load(LoadId, Verdict)
  | cancel_load(LoadName)
  | list_loads
  | show(Container)
  | tick
  | crash

// What's wrong with a line, or with the arguments.
pub table Fault | reason: Str {
  malformed     | "malformed"
  missing       | "missing"
  unknown_node  | "unknown-node"
}

const blanks = ascii_set(" \t")
const max_fields = 4 + max_load_size  // An `offer-load` has the most.

// Reads a line that has no line ending. Returns none if it's blank or a comment.
pub fn parse_line(line: [u8], known_nodes: Set<NodeName>) -> Event? {
  claim if succeeds and result is some(event) {
    every name in event.nodes() { known_nodes.has(name) }
  }

  fields = leading_fields(line)
  word = try fields.first()
  if word.starts_with("#") { return none }

  event = parse_event(word.utf8() else fail Fault.malformed, fields[1..])
  if not event.names_only(known_nodes) { fail Fault.unknown_node }
  event
}

// After one field too many, the rest of a line can't change how it's read. Leaving them out
// keeps a huge line from taking many times its size in memory.
fn leading_fields(line: [u8]) -> List<[u8]> {
  var fields = List<[u8]>(), start = line.skip(0, blanks)
  while start < line.size and fields.size <= max_fields {
    end = start + (line[start..].find_in(blanks) else line.size - start)
    fields.push(line[start..end])
    start = line.skip(end, blanks)
  }

  fields
}

fn parse_event(word: Str, fields: [[u8]]) -> Event {
  match (word, fields) {
    ("add", [n, c]) => :at_node(node(n), :add(container(c)))
    ("depart", [n, c]) => :at_node(node(n), :depart(container(c)))
    ("move", [n, c]) => :at_node(node(n), :move(container(c)))
    ("offer", [n, c, m]) => :at_node(node(n), :offer(container(c), node(m)))
    ("accept", [n, c, seq]) => :at_node(node(n), :decide(container(c), number(seq), :accept))
    ("refuse", [n, c, seq]) => :at_node(node(n), :decide(container(c), number(seq), :refuse))
    ("cancel", [n, c, seq]) => :at_node(node(n), :cancel(container(c), number(seq)))
    ("offer-load", [n, l, m, _, ..]) =>
      :at_node(node(n), :offer_load(load_name(l), node(m), manifest(fields[3..])))
    ("accept-load", [n, s, l]) => :at_node(node(n), :decide_load((node(s), load_name(l)), :accept))
    ("refuse-load", [n, s, l]) => :at_node(node(n), :decide_load((node(s), load_name(l)), :refuse))
    ("cancel-load", [n, l]) => :at_node(node(n), :cancel_load(load_name(l)))
    ("loads", [n]) => :at_node(node(n), :list_loads)
    ("show", [n, c]) => :at_node(node(n), :show(container(c)))
    ("tick", [n]) => :at_node(node(n), :tick)
    ("crash", [n]) => :at_node(node(n), :crash)
    ("restart", [n]) => :restart(node(n))
    ("deliver", [id]) => :deliver(number(id))
    ("copy", [id]) => :deliver_copy(number(id))
    ("drop", [id]) => :drop(number(id))
    ("split", [n, m]) => :split(node(n), node(m))
    ("heal", [n, m]) => :heal(node(n), node(m))
    ("net", []) => :net
    ("audit", [c]) => :audit(container(c))
    else => {
      is_short = field_count(word) is some(needed) and fields.size < needed
      fail if is_short { Fault.missing } else { Fault.malformed }
    }
  }
}

// How many fields have to follow an event's word.
table field_count(word: Str) -> Int? {
  "offer-load" => 4
  "offer" or "accept" or "refuse" or "cancel" or "accept-load" or "refuse-load" => 3
  "add" or "depart" or "move" or "show" or "split" or "heal" or "cancel-load" => 2
  "tick" or "crash" or "restart" or "deliver" or "copy" or "drop" or "audit" or "loads" => 1
  "net"        => 0
  else         => none
}

fn node(field: [u8]) -> NodeName { names.parse_node(field) else fail Fault.malformed }
fn container(field: [u8]) -> Container { names.parse_container(field) else fail Fault.malformed }
fn load_name(field: [u8]) -> LoadName { container(field) }
fn number(field: [u8]) -> Number { names.parse_number(field) else fail Fault.malformed }

fn manifest(fields: [[u8]]) -> Manifest {
  Manifest.of(fields.map(field => container(field))) else fail Fault.malformed
}

fn Event.names_only(self, nodes: Set<NodeName>) -> Bool {
  match self {
    :at_node(one, :offer(_, other) | :offer_load(_, other, _) | :decide_load((other, _), _))
      | :split(one, other)
      | :heal(one, other) => nodes.has(one) and nodes.has(other)
    :at_node(one, _) | :restart(one) => nodes.has(one)
    :deliver(_) | :deliver_copy(_) | :drop(_) | :net | :audit(_) => true
  }
}

// The nodes that the event names.
pub spec fn Event.nodes(self) -> [NodeName] {
  match self {
    :at_node(one, :offer(_, other) | :offer_load(_, other, _) | :decide_load((other, _), _))
      | :split(one, other)
      | :heal(one, other) => [one, other]
    :at_node(one, _) | :restart(one) => [one]
    :deliver(_) | :deliver_copy(_) | :drop(_) | :net | :audit(_) => []
  }
}
