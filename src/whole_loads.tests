// P8, after each event of a random history.

test "P8: a load's receiver has the same decision on all of it, or has none" (seed: u64) {
  mix = Mix { has_loads: true, has_flights: each(false, true) }
  _ = random_history(seed, mix, history_size, cluster => {
    for _, node in cluster.nodes {
      for _, load in node.sent_loads {
        verdicts = load.sequences.map((container, sequence) => {
          cluster.nodes[load.receiver].record(container).decisions.get(sequence)?.verdict
        })

        expect verdicts.all(verdict => verdict == verdicts[0])
      }
    }
  })
}
