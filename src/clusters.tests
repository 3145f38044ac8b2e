import ./events { parse_line }

const node_names: List<Text> = ["ramp", "shed", "cold"]

// Plays some lines of events, and returns the answer to the last one.
fn Cluster.play(edit self, lines: Str) -> Text {
  var answer = ""
  for line in lines.lines() {
    answer = @answer(parse_line(line, Set.of(node_names)) else panic("each line is an event"))
  }

  answer
}

test "a down node says so before any other check" {
  var cluster = Cluster(node_names)
  _ = cluster.play("add ramp C1\ncrash ramp")
  event = each(
    "add ramp C1",
    "move ramp C2",
    "offer ramp C1 ramp",
    "accept ramp C1 1",
    "refuse ramp C1 1",
    "cancel ramp C1 1",
    "show ramp C1",
    "tick ramp",
    "crash ramp",
  )
  expect cluster.play(event) == "no down\n"
}

test "a refused add doesn't register the container" {
  var cluster = Cluster(node_names)
  expect cluster.play("crash ramp\nadd ramp C1\naudit C1") == "no no-container\n"
  expect cluster.play("add shed C1") == "added shed C1 held 0\n"
  expect cluster.play("add cold C1") == "no exists\n"
}

test "a cut link comes before a down receiver, and the sender may be down" {
  var cluster = Cluster(node_names)
  _ = cluster.play("add ramp C1\noffer ramp C1 shed\ncrash ramp\ncrash shed\nsplit ramp shed")
  event = each("deliver 1", "copy 1")
  expect cluster.play(event) == "no split\n"
  expect cluster.play("heal shed ramp\n{event}") == "no down\n"
  expect cluster.play("restart shed\n{event}") == "received shed C1 pending 1 ramp\n"
}

test "a copy stays in flight, and a delivered message doesn't" {
  var cluster = Cluster(node_names)
  expect cluster.play("add ramp C1\noffer ramp C1 shed\ncopy 1\nnet")
    == "net 1\nflight 1 ramp shed OFFER C1 1\n"
  expect cluster.play("deliver 1\nnet") == "net 0\n"
}

test "responsibility passes when acceptance is stored, even at a node that's then down" {
  var cluster = Cluster(node_names)
  expect cluster.play("add ramp C1\noffer ramp C1 shed\ndeliver 1\naudit C1")
    == "responsible C1 ramp\n"
  expect cluster.play("accept shed C1 1\ncrash shed\naudit C1") == "responsible C1 shed\n"
}
