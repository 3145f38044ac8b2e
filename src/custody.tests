// P5, P6 and P9, after each event of a random history.

test "P5 and P9: one node is responsible unless it's away, and at most one holds it" (seed: u64) {
  _ = random_history(seed, each(mixes), history_size, cluster => {
    for container, whereabouts in cluster.register {
      expected = if whereabouts is :here { 1 } else { 0 }
      expect cluster.nodes.count((_, node) => cluster.is_responsible(node, container)) == expected
      expect cluster.holder_count(container) <= expected
    }
  })
}

test "P6: a crash and a restart at any point keep the node's records" (seed: u64) {
  _ = random_history(seed, each(mixes), history_size, cluster => {
    var after = copy cluster
    for name in node_names {
      _ = after.play("crash {name}\nrestart {name}")
      expect after.nodes[name].is_up and after.nodes[name].records == cluster.nodes[name].records
      expect after.nodes[name].sent_loads.keys() == cluster.nodes[name].sent_loads.keys()
      expect after.nodes[name].arrivals.loads.keys() == cluster.nodes[name].arrivals.loads.keys()
    }
  })
}
