// How the bank picks a unit for each order as it comes, with no idea of what will come next.
import ./blood { Substitutions }
import ./ledger { Ledger }
import ./year { Order, OrderId, Unit, UnitId, Year }

part proofs/issuing

// The percentage of orders that are handed the freshest unit, when the oldest would have done.
pub type Haste = Int where 0 <= it <= 100

// Since 61 shares no factor with 100, this picks exactly `haste` of every hundred orders, and
// spreads them out.
fn is_hasty(order: OrderId, haste: Haste) -> Bool { order % 100 * 61 % 100 < haste }

// The bank takes the unit with the lowest rank, so it prefers the order's own type.
fn rank(unit: Unit, order: Order, takes_freshest: Bool) -> (Bool, Int) {
  (unit.type != order.type, if takes_freshest { -unit.expires } else { unit.expires })
}

// The order accepts the unit, which is in date and hadn't gone to an earlier order.
spec fn was_on_offer(ledger: Ledger, unit: UnitId, order: OrderId) -> Bool {
  ledger.can_give(unit, order) and not (ledger.order_for[unit] is some(use) and use < order)
}

// The order's own type comes first, and then the oldest unit, or in haste the freshest.
spec fn is_as_good(chosen: Unit, other: Unit, order: Order, takes_freshest: Bool) -> Bool {
  if (chosen.type == order.type) != (other.type == order.type) { return chosen.type == order.type }
  if takes_freshest { chosen.expires >= other.expires } else { chosen.expires <= other.expires }
}

// If any unit was on offer, the order was filled, and by one that's as good.
spec fn is_well_served(ledger: Ledger, order: OrderId, haste: Haste) -> Bool {
  order < ledger.year.orders.size and every unit, other in ledger.year.units {
    if was_on_offer(ledger, unit, order) {
      ledger.unit_for[order] is some(chosen)
        and is_as_good(
          ledger.year.units[chosen],
          other,
          ledger.year.orders[order],
          is_hasty(order, haste),
        )
    }
  }
}

// Plays the year through. An order is missed only if nothing on the shelf is acceptable.
pub fn issue(take year: Year, take substitutions: Substitutions, haste: Haste) -> Ledger {
  claim terminates
  claim identical(result.year, year) and identical(result.substitutions, substitutions)
  claim every order in 0..year.orders.size { is_well_served(result, order, haste) }

  var ledger = Ledger(year, substitutions), shelf = List<UnitId>(), next_to_arrive: UnitId = 0
  for id in 0..ledger.year.orders.size {
    // The orders so far have been served, and the rest haven't been touched.
    invariant every earlier in 0..id { is_well_served(ledger, earlier, haste) }
    invariant every later in id..ledger.unit_for.size { ledger.unit_for[later] is none }
    invariant is_stocked(ledger, shelf, next_to_arrive, id)

    order = copy ledger.year.orders[id]
    while ledger.year.units.get(next_to_arrive) is some(unit) and unit.arrives <= order.time {
      shelf.push(next_to_arrive)
      next_to_arrive += 1
    }

    shelf.retain(unit => ledger.is_unused(unit) and order.time <= ledger.year.units[unit].expires)
    acceptable = shelf.filter(unit => ledger.can_give(unit, id))
    prove is_stocked(ledger, shelf, next_to_arrive, id)

    if acceptable.min_by(unit => rank(ledger.year.units[unit], order, is_hasty(id, haste)))
        is some(chosen) {
      ledger.give(chosen, id)
    }
  }

  ledger
}
