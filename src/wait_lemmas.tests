// P7, after a random history. Only parts of it are proved, so it rests on this test.
import random { Rng }

fn Cluster.has_waits(self) -> Bool {
  @nodes.any(
    (_, node) => node.records.any((_, record) => record.state is :frozen(_) | :recalling(_))
  )
}

// Lets every timer run out, delivers all messages in a random order, and decides what's pending.
fn Cluster.play_calm_round(edit self, edit rng: Rng) {
  for name in node_names { _ = @play("tick {name}\n".repeat(3)) }
  while rng.choice(@network.messages()) is some(message) {
    expect not @play("deliver {message.id}").starts_with("no ")
  }

  for name in node_names {
    for (sender, load_name) in @nodes[name].arrivals.loads.keys() {
      if @play("loads {name}").contains("open {sender} {load_name} ") {
        _ = @play("{pick(edit rng, ["accept", "refuse"])}-load {name} {sender} {load_name}")
      }
    }

    for container in all_containers {
      record = copy @nodes[name].record(container)
      if record.state is :pending(_) {
        _ = @play("{pick(edit rng, ["accept", "refuse"])} {name} {container} {record.sequence}")
      }
    }
  }
}

test "P7: once the network works, every wait ends with one holder" (seed: u64, size: u8) {
  var cluster = random_history(seed, each(mixes), 6 * Int(size), _ => {})
  var rng = random.new(seed)
  for name in node_names {
    _ = cluster.play("restart {name}")
    for other in node_names { _ = cluster.play("heal {name} {other}") }
  }

  // The first round gets each offer decided, and the second brings the decision back.
  cluster.play_calm_round(edit rng)
  cluster.play_calm_round(edit rng)
  expect not cluster.has_waits() and cluster.network.messages().is_empty()
  for container, whereabouts in cluster.register {
    expect cluster.holder_count(container) == if whereabouts is :here { 1 } else { 0 }
  }
}
