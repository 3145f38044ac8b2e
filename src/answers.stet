// The lines that the driver prints. Each ends in LF.
import ./messages { Message }
import ./names { Container }
import ./nodes { LoadOutcome, Node, OpenLoad }
import ./records { State }

pub fn view_line(word: Str, node: Node, container: Container) -> Text {
  claim result.starts_with(word)

  record = node.record(container)
  state = state_word(record.state)
  if record.state is :frozen(peer) | :recalling(peer) | :pending(peer) {
    "{word} {node.name} {container} {state} {record.sequence} {peer}\n"
  } else {
    "{word} {node.name} {container} {state} {record.sequence}\n"
  }
}

pub fn load_lines(node: Node, outcome: LoadOutcome) -> Text {
  claim result.starts_with("load")

  var lines = "load {outcome.load.sender} {outcome.load.name} {outcome.load.sequences.size}\n"
  for container, own in outcome.outcomes { lines += view_line(own.word.name, node, container) }
  lines
}

pub fn open_lines(node: Node) -> Text {
  claim result.starts_with("loads")

  open_loads = node.open_loads()
  var lines = "loads {node.name} {open_loads.size}\n"
  for open in open_loads {
    OpenLoad { load, state, containers } = open
    lines += "open {load.sender} {load.name} {load.receiver} {state_word(state)} {containers.join(" ")}\n"
  }

  lines
}

table state_word(state: State) -> Str {
  :absent       => "absent"
  :held         => "held"
  :frozen(_)    => "frozen"
  :recalling(_) => "recalling"
  :pending(_)   => "pending"
}

pub fn message_line(word: Str, message: Message) -> Text {
  Message { id, from, to, kind, subject } = message
  match subject {
    :single(container, sequence) => "{word} {id} {from} {to} {kind.word} {container} {sequence}\n"
    :load(load) => {
      offers = load.sequences.map((container, sequence) => "{container} {sequence}").join(" ")
      "{word} {id} {from} {to} {kind.word} load {load.name} {offers}\n"
    }
  }
}

pub fn flight_lines(messages: [Message]) -> Text {
  claim result.starts_with("net")

  var lines = "net {messages.size}\n"
  for message in messages { lines += message_line("flight", message) }
  lines
}

// Whether the answer is a refusal.
pub spec fn is_no(answer: Str) -> Bool { answer.starts_with("no ") }
