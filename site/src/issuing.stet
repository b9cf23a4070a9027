// How the bank picks a unit for each order as it comes, with no idea of what will come next.
import ./blood { Substitutions }
import ./ledger { Ledger }
import ./year { Order, OrderId, Unit, UnitId, Year }

// The percentage of orders that are handed the freshest unit, when the oldest would have done.
pub type Haste = Int where 0 <= it <= 100

// Since 61 shares no factor with 100, this picks exactly `haste` of every hundred orders, and
// spreads them out.
fn is_hasty(order: OrderId, haste: Haste) -> Bool { order % 100 * 61 % 100 < haste }

// The bank takes the unit with the lowest rank, so it prefers the order's own type.
fn rank(unit: Unit, order: Order, takes_freshest: Bool) -> (Bool, Int) {
  (unit.type != order.type, if takes_freshest { -unit.expires } else { unit.expires })
}

// Plays the year through. An order is missed only if nothing on the shelf is acceptable.
pub fn issue(take year: Year, take substitutions: Substitutions, haste: Haste) -> Ledger {
  claim identical(result.year, year) and identical(result.substitutions, substitutions)

  var ledger = Ledger(year, substitutions), shelf = List<UnitId>(), next_to_arrive: UnitId = 0
  for id in 0..ledger.year.orders.size {
    order = copy ledger.year.orders[id]
    while ledger.year.units.get(next_to_arrive) is some(unit) and unit.arrives <= order.time {
      shelf.push(next_to_arrive)
      next_to_arrive += 1
    }

    shelf.retain(unit => ledger.is_unused(unit) and order.time <= ledger.year.units[unit].expires)
    acceptable = shelf.filter(unit => ledger.can_give(unit, id))
    if acceptable.min_by(unit => rank(ledger.year.units[unit], order, is_hasty(id, haste)))
        is some(chosen) {
      ledger.give(chosen, id)
    }
  }

  ledger
}
