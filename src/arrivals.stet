// The loads that have been offered to one node. Like its decisions, they're never discarded.
import ./loads { Load, LoadId }

pub type Arrivals { pub readonly loads: Map<LoadId, Frozen<Load>> = Map() }

pub fn Arrivals.new() -> Arrivals { Arrivals {} }

// Remembers the load that an OFFER or a CANCEL names, unless it's known already.
pub fn Arrivals.add(edit self, load: Frozen<Load>) {
  claim adds(old self, load, self)

  id = load.id()
  if @loads.has(id) { return }
  @loads[id] = load
}

pub spec fn adds(before: Arrivals, load: Frozen<Load>, after: Arrivals) -> Bool {
  every id: LoadId {
    is_new = id == load.id() and not before.loads.has(id)
    identical(after.loads.get(id), if is_new { some(load) } else { before.loads.get(id) })
  }
}
