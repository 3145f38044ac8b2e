// custody NODE NODE...
//
// Reads events from standard input, one a line, and prints the answer to each.
import io
import streams { LineReader, LineTooLong }
import system
import ./clusters { Cluster }
import ./events { Fault }
import ./names { NodeName }

const min_nodes = 2
const max_nodes = 64

type FaultyLine { number: Size, fault: Fault }

fn parse_arguments(arguments: [Setting]) -> Set<NodeName> {
  if arguments.size < min_nodes { fail Fault.missing }
  if arguments.size > max_nodes { fail Fault.malformed }

  var node_names = Set<NodeName>()
  for argument in arguments {
    name = names.parse_node(argument) else fail Fault.malformed
    if not node_names.add(name) { fail Fault.malformed }
  }

  node_names
}

// Returns the faulty line that it stopped at, if any. Failing with that would keep `with_stdout`
// from reporting earlier answers that were lost.
fn answer_input(node_names: Set<NodeName>, print: fn([u8]) fails io.Error) -> FaultyLine? {
  var cluster = Cluster(node_names.keys())

  // `io.each_stdin_line` would drop a byte-order mark, which the spec makes malformed.
  var lines = LineReader.new(system.no_limit)
  while lines.next(() => io.read_stdin_chunk()) {
    event = events.parse_line(lines.line(), node_names) catch fault {
      return FaultyLine { number: lines.number, fault }
    }

    if event is some(found) { print(cluster.answer(found)) }
  }

  none
}

fn report(exit_code: u8, message: Str) -> u8 {
  io.print_error(message)
  exit_code
}

fn main() -> u8 {
  // Exits 0 and 2 say that the answers stand, so they need `with_stdout`'s word that none was lost.
  claim if result != 1 { io.with_stdout never failed }
  claim never uses Stdout except [io.with_stdout]

  node_names = parse_arguments(Env.args()) catch fault {
    return report(2, "arguments: {fault.reason}")
  }

  var faulty_line: FaultyLine? = none
  io.with_stdout(print => { faulty_line = answer_input(node_names, print) }) catch failure {
    return match failure {
      io.Error(error) => report(1, error.unquoted())
      LineTooLong(_) => panic("lines have no limit")
    }
  }

  line = faulty_line else return 0
  report(2, "line {line.number}: {line.fault.reason}")
}
