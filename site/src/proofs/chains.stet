// What the proof of the search needs, and its callers don't.
part of chains

spec fn ends_at(route: [Swap], order: Int) -> Bool {
  route.size > 0 and route[route.size - 1].order == order
}

// What a search keeps true: its routes pass through tried orders, avoid the dead ends that it was
// given, and between them end at every other order that it has tried.
spec fn is_frontier(
  ledger: Ledger,
  start: UnitId,
  dead_ends: [Bool],
  tried: [Bool],
  routes: [List<Swap>],
) -> Bool {
  tried.size == dead_ends.size == ledger.unit_for.size
    and (every route in routes { is_route(ledger, start, route) })
    and (every route in routes {
      every swap in route { tried[swap.order] and not dead_ends[swap.order] }
    })
    and (every order in 0..tried.size {
      if dead_ends[order] { tried[order] }
    })
    and (every order in 0..tried.size {
      if tried[order] and not dead_ends[order] {
        any route in routes { ends_at(route, order) }
      }
    })
}

// `longer` is the route and then one more swap, which gives the unit to an untried order.
spec fn is_step(
  ledger: Ledger,
  route: [Swap],
  unit: UnitId,
  tried: [Bool],
  longer: [Swap],
) -> Bool {
  longer.size == route.size + 1
    and (every i in 0..route.size { longer[i] == route[i] })
    and longer[route.size].unit == unit
    and ledger.can_give(unit, longer[route.size].order)
    and not tried[longer[route.size].order]
}

// A route from a confined unit stays among the dead ends, so it never reaches a missed order.
proof fn stays_in_dead_ends(ledger: Ledger, start: UnitId, dead_ends: [Bool], swaps: [Swap]) {
  require are_dead_ends(ledger, dead_ends) and is_confined(ledger, start, dead_ends)
  require is_route(ledger, start, swaps)
  claim every i in 0..swaps.size { dead_ends[swaps[i].order] }
}

// The order that the other ledger gives to the unit which has this order now.
spec fn moved_to(ledger: Ledger, other: Ledger, order: OrderId) -> OrderId {
  some(some(unit)) = ledger.unit_for.get(order) else return order
  some(some(its_order)) = other.order_for.get(unit) else return order
  its_order
}

// The dead ends' own units can go nowhere else, so they take up every dead end between them.
proof fn leaves_no_room(
  ledger: Ledger,
  other: Ledger,
  start: UnitId,
  dead_ends: [Bool],
  tried: [OrderId],
) {
  require ledger.is_unused(start) and keeps_in_use(ledger, other)
  require are_dead_ends(ledger, dead_ends) and is_confined(ledger, start, dead_ends)
  require tried.all_distinct(order => order)
  require every order in tried { order < dead_ends.size and dead_ends[order] }
  require every order, is_dead_end in dead_ends {
    if is_dead_end { tried.has(order) }
  }

  claim other.is_unused(start)

  pigeonhole(tried, order => moved_to(ledger, other, order), tried)
}

// The order is a dead end, or else one of the routes gets to it in this many swaps or fewer.
spec fn is_reached(dead_ends: [Bool], routes: [List<Swap>], order: Int, within: Int) -> Bool {
  dead_ends.get(order) == true
    or any route in routes { ends_at(route, order) and route.size <= within }
}

spec fn is_explored(
  ledger: Ledger,
  unit: UnitId,
  dead_ends: [Bool],
  routes: [List<Swap>],
  within: Int,
) -> Bool {
  every order in 0..ledger.unit_for.size {
    if ledger.can_give(unit, order) { is_reached(dead_ends, routes, order, within) }
  }
}

// The routes before `next` have been followed, each by one more swap.
spec fn is_breadth_first(
  ledger: Ledger,
  start: UnitId,
  dead_ends: [Bool],
  routes: [List<Swap>],
  next: Int,
) -> Bool {
  0 <= next <= routes.size
    and (every j in 0..routes.size {
      every i in 0..j { routes[i].size <= routes[j].size }
    })
    and (every j in next..routes.size { routes[j].size <= routes[next].size + 1 })
    and is_explored(ledger, start, dead_ends, routes, 1)
    and every i in 0..next {
      routes[i].size > 0
        and ledger.unit_for.get(routes[i][routes[i].size - 1].order) is some(some(unit))
        and is_explored(ledger, unit, dead_ends, routes, routes[i].size + 1)
    }
}

// The search has already followed every order that's nearer than its next route's end, and found it
// filled.
proof fn is_found_in_time(
  ledger: Ledger,
  start: UnitId,
  dead_ends: [Bool],
  routes: [List<Swap>],
  next: Int,
  other: [Swap],
  at: Int,
) {
  require are_dead_ends(ledger, dead_ends)
    and is_breadth_first(ledger, start, dead_ends, routes, next)
  require next < routes.size and is_route(ledger, start, other) and 0 <= at < other.size
  claim if at + 1 < routes[next].size {
    ledger.unit_for[other[at].order] is some(unit)
      and is_explored(ledger, unit, dead_ends, routes, at + 2)
  }

  decreases at

  if at > 0 {
    is_found_in_time(ledger, start, dead_ends, routes, next, other, at - 1)
  }
}
