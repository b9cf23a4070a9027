// How the bank takes each delivery and picks a unit for each order, with no idea of what will come
// next.
import ./blood { Substitutions }
import ./calendar { Minute }
import ./deliveries
import ./ledger { Ledger }
import ./levels { Levels, no_levels }
import ./year { Order, OrderId, Unit, UnitId, Year }

part proofs/issuing

// The percentage of orders that are handed the freshest unit, when the oldest would have done.
pub type Haste = Int where 0 <= it <= 100

// Since 61 shares no factor with 100, this picks exactly `haste` of every hundred orders, and
// spreads them out.
fn is_hasty(order: OrderId, haste: Haste) -> Bool { order % 100 * 61 % 100 < haste }

// The bank takes the unit with the lowest rank, so it prefers the order's own type.
fn rank(unit: Unit, order: Order, takes_freshest: Bool) -> (Bool, Int) {
  (unit.type != order.type, if takes_freshest { -unit.expires } else { unit.expires })
}

// The order accepts the unit, which is in date and hadn't gone to an earlier order.
spec fn was_on_offer(ledger: Ledger, unit: UnitId, order: OrderId) -> Bool {
  ledger.can_give(unit, order) and not (ledger.order_for[unit] is some(use) and use < order)
}

// The order's own type comes first, and then the oldest unit, or in haste the freshest.
spec fn is_as_good(chosen: Unit, other: Unit, order: Order, takes_freshest: Bool) -> Bool {
  if (chosen.type == order.type) != (other.type == order.type) { return chosen.type == order.type }
  if takes_freshest { chosen.expires >= other.expires } else { chosen.expires <= other.expires }
}

// If any unit was on offer, the order was filled, and by one that's as good.
spec fn is_well_served(ledger: Ledger, order: OrderId, haste: Haste) -> Bool {
  order < ledger.year.orders.size and every unit, other in ledger.year.units {
    if was_on_offer(ledger, unit, order) {
      ledger.unit_for[order] is some(chosen)
        and is_as_good(
          ledger.year.units[chosen],
          other,
          ledger.year.orders[order],
          is_hasty(order, haste),
        )
    }
  }
}

// Plays the year through, from what the supplier offers. The units that are offered at one time are
// a delivery. An order is missed only if nothing on the shelf is acceptable.
pub fn issue(
  offer: Year,
  take substitutions: Substitutions,
  haste: Haste,
  levels: Levels = no_levels,
) -> Ledger {
  claim terminates
  claim result.year.orders == offer.orders and identical(result.substitutions, substitutions)
  claim if levels == no_levels { result.year.units == offer.units }
  claim every order in 0..offer.orders.size { is_well_served(result, order, haste) }

  var bank = Bank { ledger: Ledger(offer.without_units(), substitutions), haste }
  var next_offered: Size = 0
  while offer.units.get(next_offered) is some(first) {
    time = first.arrives
    end = offer.units.partition_point(unit => unit.arrives <= time)
    bank.serve_up_to(offer.orders.partition_point(order => order.time < time))

    // What comes before the year is its opening stock, which the levels leave alone.
    bank.receive(offer.units[next_offered..end], time, if time < 0 { no_levels } else { levels })
    next_offered = end
  }

  bank.serve_up_to(offer.orders.size)
  bank.ledger
}

// The bank partway through its year.
type Bank { ledger: Ledger, haste: Haste, shelf: List<UnitId> = [], next_order: OrderId = 0 }

// Takes the units that have been issued or have expired off the shelf.
fn Bank.clear_shelf(edit self, time: Minute) {
  @shelf.retain(unit => @ledger.is_unused(unit) and time <= @ledger.year.units[unit].expires)
}

fn Bank.receive(edit self, offered: [Unit], time: Minute, levels: Levels) {
  @clear_shelf(time)
  receipt = deliveries.receive(offered, time, @shelf.map(unit => @ledger.year.units[unit]), levels)
  first = @ledger.year.units.size
  @ledger.add_delivery(time, receipt.arrived, receipt.declined)
  for unit in first..@ledger.year.units.size { @shelf.push(unit) }
}

fn Bank.serve_up_to(edit self, end: OrderId) {
  while @next_order < end { @serve_next() }
}

fn Bank.serve_next(edit self) {
  id = @next_order
  order = copy @ledger.year.orders[id]
  @clear_shelf(order.time)
  acceptable = @shelf.filter(unit => @ledger.can_give(unit, id))
  if acceptable.min_by(unit => rank(@ledger.year.units[unit], order, is_hasty(id, @haste)))
      is some(chosen) {
    @ledger.give(chosen, id)
  }

  @next_order += 1
}
