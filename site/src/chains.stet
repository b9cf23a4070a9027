// The search for a chain of swaps that would put an unused unit to work.
//
// The unit takes over an order that another unit filled. That frees the other unit, which takes
// over a second order, and so on, until a freed unit reaches an order that was missed. In a
// matching of units to orders, that's an augmenting path.
import ./ledger { Ledger }
import ./year { OrderId, UnitId }

part proofs/chains

pub data Swap { unit: UnitId, order: OrderId }

// Swaps that begin with `start`, in which each frees the next one's unit, and no order comes twice.
pub spec fn is_route(ledger: Ledger, start: UnitId, swaps: [Swap]) -> Bool {
  swaps.size > 0
    and swaps[0].unit == start
    and (every swap in swaps { ledger.can_give(swap.unit, swap.order) })
    and (every i in 1..swaps.size { ledger.unit_for[swaps[i - 1].order] == swaps[i].unit })
    and (every j in 0..swaps.size {
      every i in 0..j { swaps[i].order != swaps[j].order }
    })
}

// A route from an unused unit to a missed order.
pub spec fn is_chain(ledger: Ledger, start: UnitId, swaps: [Swap]) -> Bool {
  ledger.is_unused(start)
    and is_route(ledger, start, swaps)
    and ledger.unit_for[swaps[swaps.size - 1].order] is none
}

// A chain that no other from the same unit is shorter than.
pub spec fn is_shortest_chain(ledger: Ledger, start: UnitId, swaps: [Swap]) -> Bool {
  is_chain(ledger, start, swaps) and every other: List<Swap> {
    if is_chain(ledger, start, other) { swaps.size <= other.size }
  }
}

// Some swaps that begin with `start` end by giving a unit to this order.
pub spec fn can_reach(ledger: Ledger, start: UnitId, order: Int) -> Bool {
  any swaps: List<Swap> {
    is_route(ledger, start, swaps) and swaps[swaps.size - 1].order == order
  }
}

// The other ledger fills orders of the same year under the same table, and wastes none of the units
// that this one uses.
pub spec fn keeps_in_use(ledger: Ledger, other: Ledger) -> Bool {
  identical(other.year, ledger.year)
    and identical(other.substitutions, ledger.substitutions)
    and every unit in 0..ledger.order_for.size {
      ledger.is_unused(unit) or not other.is_unused(unit)
    }
}

// Every order that the unit could fill is marked.
pub spec fn is_confined(ledger: Ledger, unit: UnitId, marked: [Bool]) -> Bool {
  every order in 0..marked.size {
    if ledger.can_give(unit, order) { marked[order] }
  }
}

// Each marked order is filled, by a unit that could only go to marked orders. So a route that
// reaches one never gets out again.
pub spec fn are_dead_ends(ledger: Ledger, marked: [Bool]) -> Bool {
  marked.size == ledger.unit_for.size and every order in 0..marked.size {
    if marked[order] {
      ledger.unit_for[order] is some(unit) and is_confined(ledger, unit, marked)
    }
  }
}

// Finds one of the shortest chains, searching breadth first. If there's none, every order that it
// tried joins the dead ends, which later searches can skip.
pub fn search(ledger: Ledger, start: UnitId, edit dead_ends: List<Bool>) -> List<Swap>? {
  proved require ledger.is_unused(start) and are_dead_ends(ledger, dead_ends)
  claim terminates
  claim are_dead_ends(ledger, dead_ends)
  claim every order, was_dead in old dead_ends {
    if was_dead { dead_ends[order] }
  }

  claim match result {
    some(chain) => is_shortest_chain(ledger, start, chain)
      and every swap in chain { not dead_ends[swap.order] }
    none => is_confined(ledger, start, dead_ends)
  }

  claim every order, was_dead in old dead_ends {
    if dead_ends[order] and not was_dead { can_reach(ledger, start, order) }
  }

  var tried = copy dead_ends, routes = List<List<Swap>>(), next: Size = 0
  branch(ledger, [], start, edit tried, edit routes)
  while next < routes.size {
    invariant is_frontier(ledger, start, dead_ends, tried, routes)

    // Each route that has been followed freed a unit, and all of that unit's orders were tried.
    invariant every i in 0..next {
      i < routes.size
        and ledger.unit_for[routes[i][routes[i].size - 1].order] is some(unit)
        and is_confined(ledger, unit, tried)
    }

    // The routes are in order of length, and no order is reached later than it could have been.
    invariant is_breadth_first(ledger, start, dead_ends, routes, next)

    // Each new route uses up an untried order.
    decreases tried.count(it => not it) + routes.size - next

    route = copy routes[next]
    freed = ledger.unit_for[route[route.size - 1].order] else {
      prove every other: List<Swap> {
        if is_chain(ledger, start, other) { route.size <= other.size }
      } by {
        is_found_in_time(ledger, start, dead_ends, routes, next, other, other.size - 1)
      }

      return route
    }

    branch(ledger, route, freed, edit tried, edit routes)
    next += 1
  }

  dead_ends = tried
  none
}

// Adds a longer route for each untried order that the unit could fill.
fn branch(
  ledger: Ledger,
  route: [Swap],
  unit: UnitId,
  edit tried: List<Bool>,
  edit routes: List<List<Swap>>,
) {
  proved require unit < ledger.order_for.size and tried.size == ledger.unit_for.size
  claim tried.size == old tried.size and routes.size >= old routes.size
  claim every order in 0..tried.size {
    tried[order] == ((old tried)[order] or ledger.can_give(unit, order))
  }

  claim routes.size + tried.count(it => not it) == old routes.size + (old tried).count(it => not it)
  claim every i in 0..old routes.size { routes[i] == (old routes)[i] }
  claim every i in old routes.size..routes.size {
    is_step(ledger, route, unit, old tried, routes[i])
  }

  claim every order in 0..tried.size {
    if tried[order] and not (old tried)[order] {
      any longer in routes { ends_at(longer, order) }
    }
  }

  (from, to) = ledger.year.orders_during(ledger.year.units[unit])
  for order in from..to {
    if tried[order] or not ledger.can_give(unit, order) { continue }
    tried[order] = true
    routes.push(route + [Swap { unit, order }])
  }
}

pub type Finding = chain(List<Swap>) | no_chain(tried: List<OrderId>)

// What a search from one unused unit finds.
pub fn trace_unit(ledger: Ledger, start: UnitId) -> Finding {
  require ledger.is_unused(start)
  claim match result {
    :chain(swaps) => is_shortest_chain(ledger, start, swaps)
    :no_chain(_) => every swaps: List<Swap> { not is_chain(ledger, start, swaps) }
  }

  // Nobody is offered a unit that isn't there yet, has expired or is of a type that they refuse.
  claim if result is :chain(swaps) {
    every swap in swaps {
      ledger.year.units[swap.unit].arrives
          <= ledger.year.orders[swap.order].time
          <= ledger.year.units[swap.unit].expires
        and ledger.substitutions.allows(
          ledger.year.units[swap.unit].type,
          ledger.year.orders[swap.order].type,
        )
    }
  }

  // No unit is offered twice.
  claim if result is :chain(swaps) { swaps.all_distinct(swap => swap.unit) }

  // Without a chain, it reports just the orders that swaps could reach, each once. None was missed.
  claim if result is :no_chain(tried) {
    tried.all_distinct(order => order)
      and (every order in tried {
        order < ledger.unit_for.size and ledger.unit_for[order] is not none
      })
      and every order in 0..ledger.unit_for.size {
        tried.has(order) == can_reach(ledger, start, order)
      }
  }

  // However the orders were filled, using it would only have left another unit unused.
  claim if result is :no_chain(_) {
    every other: Ledger {
      if keeps_in_use(ledger, other) { other.is_unused(start) }
    }
  }

  // It reaches no order only if no order that accepts the unit came while it was in date.
  claim if result is :no_chain(tried) {
    tried.is_empty() == every order in ledger.year.orders {
      order.time < ledger.year.units[start].arrives
        or order.time > ledger.year.units[start].expires
        or not ledger.substitutions.allows(ledger.year.units[start].type, order.type)
    }
  }

  var dead_ends = List.filled(ledger.unit_for.size, false)
  if search(ledger, start, edit dead_ends) is some(swaps) { return :chain(swaps) }
  prove every swaps: List<Swap> {
    if is_route(ledger, start, swaps) { dead_ends[swaps[swaps.size - 1].order] }
  } by {
    stays_in_dead_ends(ledger, start, dead_ends, swaps)
  }

  var tried = List<OrderId>()
  for order, is_dead_end in dead_ends {
    // The list has each dead end so far, once.
    invariant tried.all_distinct(it => it)
      and (every it in tried { it < order and dead_ends[it] })
      and every it in 0..order {
        if dead_ends[it] { tried.has(it) }
      }

    if is_dead_end { tried.push(order) }
  }

  prove every other: Ledger {
    if keeps_in_use(ledger, other) { other.is_unused(start) }
  } by {
    leaves_no_room(ledger, other, start, dead_ends, tried)
  }

  :no_chain(tried)
}

// Makes a chain's swaps, which fills one more order and puts one more unit to use.
pub fn make_swaps(edit ledger: Ledger, start: UnitId, chain: [Swap]) {
  proved require is_chain(ledger, start, chain)
  claim identical(ledger.year, old ledger.year)
  claim identical(ledger.substitutions, old ledger.substitutions)
  claim every swap in chain { ledger.unit_for[swap.order] == swap.unit }
  claim every order, unit in old ledger.unit_for {
    ledger.unit_for[order] == unit or any swap in chain { swap.order == order }
  }

  // Every order that was filled stays filled, and no other unit is wasted in this one's place.
  claim every order, unit in old ledger.unit_for {
    unit is none or ledger.unit_for[order] is not none
  }

  claim every unit, order in old ledger.order_for {
    ledger.is_unused(unit) == (order is none and unit != start)
  }

  claim ledger.filled_count() == old ledger.filled_count() + 1

  for swap in chain { ledger.give(swap.unit, swap.order) }
}
