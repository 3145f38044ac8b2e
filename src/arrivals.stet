// The loads that have been offered to one node. Like its decisions, they're never discarded.
import ./loads { Load, LoadId }
import ./names { Container, Number }

pub type Arrivals {
  pub readonly loads: Map<LoadId, Frozen<Load>> = Map(),
  by_offer: Map<(Container, Number), LoadId> = Map(),  // An index of `loads`.
}
  claim every id, load in @loads {
    load.id() == id
      and every container, sequence in load.sequences { @by_offer.has((container, sequence)) }
  }
  claim every offer, id in @by_offer {
    @loads.get(id) is some(load) and load.sequences.get(offer.0) == offer.1
  }

pub fn Arrivals.new() -> Arrivals { Arrivals {} }

// Remembers the load that an OFFER or a CANCEL names, unless it's known already.
pub fn Arrivals.add(edit self, load: Frozen<Load>) {
  claim adds(old self, load, self)

  id = load.id()
  if @loads.has(id) { return }

  @loads[id] = load
  for container, sequence in load.sequences { @by_offer[(container, sequence)] = id }
}

// The load that this offer is part of, if any.
pub fn Arrivals.load_of(self, container: Container, sequence: Number) -> LoadId? {
  claim (result is not none) == @has_offer(container, sequence)

  @by_offer.get((container, sequence))
}

pub spec fn Arrivals.has_offer(self, container: Container, sequence: Number) -> Bool {
  any _, load in @loads { load.sequences.get(container) == sequence }
}

pub spec fn adds(before: Arrivals, load: Frozen<Load>, after: Arrivals) -> Bool {
  every id: LoadId {
    is_new = id == load.id() and not before.loads.has(id)
    identical(after.loads.get(id), if is_new { some(load) } else { before.loads.get(id) })
  }
}
