// What the proof of the search needs, and its callers don't.
part of chains

spec fn ends_at(route: [Swap], order: Int) -> Bool {
  route.size > 0 and route[route.size - 1].order == order
}

// What a search keeps true: its routes pass through tried orders, avoid the dead ends that it was
// given, and between them end at every other order that it has tried.
spec fn is_frontier(
  ledger: Ledger,
  start: UnitId,
  dead_ends: [Bool],
  tried: [Bool],
  routes: [List<Swap>],
) -> Bool {
  tried.size == dead_ends.size == ledger.unit_for.size
    and (every route in routes { is_route(ledger, start, route) })
    and (every route in routes {
      every swap in route { tried[swap.order] and not dead_ends[swap.order] }
    })
    and (every order in 0..tried.size {
      if dead_ends[order] { tried[order] }
    })
    and (every order in 0..tried.size {
      if tried[order] and not dead_ends[order] {
        any route in routes { ends_at(route, order) }
      }
    })
}

// `longer` is the route and then one more swap, which gives the unit to an untried order.
spec fn is_step(
  ledger: Ledger,
  route: [Swap],
  unit: UnitId,
  tried: [Bool],
  longer: [Swap],
) -> Bool {
  longer.size == route.size + 1
    and (every i in 0..route.size { longer[i] == route[i] })
    and longer[route.size].unit == unit
    and ledger.can_give(unit, longer[route.size].order)
    and not tried[longer[route.size].order]
}

// A route from a confined unit stays among the dead ends, so it never reaches a missed order.
proof fn stays_in_dead_ends(ledger: Ledger, start: UnitId, dead_ends: [Bool], swaps: [Swap]) {
  require are_dead_ends(ledger, dead_ends) and is_confined(ledger, start, dead_ends)
  require is_route(ledger, start, swaps)
  claim every i in 0..swaps.size { dead_ends[swaps[i].order] }
}
