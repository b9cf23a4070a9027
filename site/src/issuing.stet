// How the bank takes each delivery and picks a unit for each order, with no idea of what will come
// next.
import ./blood { BloodType, Substitutions }
import ./calendar { Minute }
import ./deliveries { accounts_for, count_of_type }
import ./ledger { Ledger }
import ./levels { Level, Levels, no_levels }
import ./year { Order, OrderId, Unit, UnitId, Year }

part proofs/issuing

// The percentage of orders that are handed the freshest unit, when the oldest would have done.
pub type Haste = Int where 0 <= it <= 100

// Since 61 shares no factor with 100, this picks exactly `haste` of every hundred orders, and
// spreads them out.
fn is_hasty(order: OrderId, haste: Haste) -> Bool { order % 100 * 61 % 100 < haste }

// The bank takes the unit with the lowest rank, so it prefers the order's own type.
fn rank(unit: Unit, order: Order, takes_freshest: Bool) -> (Bool, Int) {
  (unit.type != order.type, if takes_freshest { -unit.expires } else { unit.expires })
}

// The order accepts the unit, which is in date and hadn't gone to an earlier order.
spec fn was_on_offer(ledger: Ledger, unit: UnitId, order: OrderId) -> Bool {
  ledger.can_give(unit, order) and not (ledger.order_for[unit] is some(use) and use < order)
}

// The order's own type comes first, and then the oldest unit, or in haste the freshest.
spec fn is_as_good(chosen: Unit, other: Unit, order: Order, takes_freshest: Bool) -> Bool {
  if (chosen.type == order.type) != (other.type == order.type) { return chosen.type == order.type }
  if takes_freshest { chosen.expires >= other.expires } else { chosen.expires <= other.expires }
}

// If any unit was on offer, the order was filled, and by one that's as good.
spec fn is_well_served(ledger: Ledger, order: OrderId, haste: Haste) -> Bool {
  order < ledger.year.orders.size and every unit, other in ledger.year.units {
    if was_on_offer(ledger, unit, order) {
      ledger.unit_for[order] is some(chosen)
        and is_as_good(
          ledger.year.units[chosen],
          other,
          ledger.year.orders[order],
          is_hasty(order, haste),
        )
    }
  }
}

// The unit has arrived by then and is in date, and no earlier order has taken it.
spec fn is_held(ledger: Ledger, id: Int, time: Minute, type: BloodType) -> Bool {
  ledger.year.units.get(id) is some(unit)
    and unit.type == type
    and unit.arrives <= time <= unit.expires
    and not (ledger.order_for[id] is some(use) and ledger.year.orders[use].time < time)
}

// How many units of a type are on the shelf just after a delivery at that time.
spec fn stock_after(ledger: Ledger, time: Minute, type: BloodType) -> Int {
  range_list(0, ledger.year.units.size).count(id => is_held(ledger, id, time, type))
}

spec fn gains(year: Year, time: Minute, type: BloodType) -> Bool {
  any unit in year.units { unit.arrives == time and unit.type == type }
}

// A delivery leaves the type at or above its minimum, and adds no unit that puts it over its
// maximum.
spec fn keeps_level(ledger: Ledger, time: Minute, type: BloodType, level: Level) -> Bool {
  stock = stock_after(ledger, time, type)
  stock >= level.minimum
    and not (gains(ledger.year, time, type) and level.maximum is some(most) and stock > most)
}

// Plays the year through, from what the supplier offers. The units that are offered at one time are
// a delivery. An order is missed only if nothing on the shelf is acceptable.
pub fn issue(
  offer: Year,
  take substitutions: Substitutions,
  haste: Haste,
  levels: Levels = no_levels,
) -> Ledger {
  claim terminates
  claim result.year.orders == offer.orders and identical(result.substitutions, substitutions)
  claim if levels == no_levels { result.year.units == offer.units }
  claim accounts_for(offer.units, result.year.units, result.year.declined)
  claim every order in 0..offer.orders.size { is_well_served(result, order, haste) }
  claim every offered in offer.units {
    every type: BloodType {
      offered.arrives < 0 or keeps_level(result, offered.arrives, type, levels.of(type))
    }
  }

  var played = Playthrough { ledger: Ledger(offer.without_units(), substitutions), haste }
  var next_offered: Size = 0
  while offer.units.get(next_offered) is some(first) {
    // All that has been offered so far has either arrived or been declined.
    invariant accounts_for(
      offer.units[..next_offered],
      played.ledger.year.units,
      played.ledger.year.declined,
    )

    // The deliveries so far kept to the levels, and the rest are still to come.
    invariant every at in 0..next_offered {
      offer.units[at].arrives <= played.now and every type: BloodType {
        offer.units[at].arrives < 0
          or keeps_level(played.ledger, offer.units[at].arrives, type, levels.of(type))
      }
    }

    invariant every at in next_offered..offer.units.size {
      played.now <= offer.units[at].arrives
        and (next_offered == 0 or played.now < offer.units[at].arrives)
        and every id in 0..played.next_order { offer.orders[id].time < offer.units[at].arrives }
    }

    invariant next_offered > 0 or played.ledger.year.units.is_empty()

    time = first.arrives
    end = offer.units.partition_point(unit => unit.arrives <= time)
    played.serve_up_to(offer.orders.partition_point(order => order.time < time))

    // What comes before the year is its opening stock, which the levels leave alone.
    played.receive(offer.units[next_offered..end], time, if time < 0 { no_levels } else { levels })
    next_offered = end
  }

  played.serve_up_to(offer.orders.size)
  played.ledger
}

// A year that has been played up to `now`.
type Playthrough {
  ledger: Ledger,
  haste: Haste,
  now: Minute = Int.min_value(),
  shelf: List<UnitId> = [],
  next_order: OrderId = 0,
}
  claim every unit in @ledger.year.units { unit.arrives <= @now }
  claim is_stocked(@ledger, @shelf, @now)

  // The orders so far have been served, and the rest haven't been touched.
  claim @next_order <= @ledger.unit_for.size
  claim every earlier in 0..@next_order { is_well_served(@ledger, earlier, @haste) }
  claim every later in @next_order..@ledger.unit_for.size {
    @ledger.unit_for[later] is none and @now <= @ledger.year.orders[later].time
  }

// Moves the clock on, and takes the units that have been issued or have expired off the shelf.
fn Playthrough.advance_to(edit self, time: Minute) {
  proved require @now <= time
  proved require every later in @next_order..@ledger.unit_for.size {
    time <= @ledger.year.orders[later].time
  }

  claim identical(self, Playthrough { ..old self, now: time, shelf: @shelf })
  claim every unit in @shelf {
    @ledger.is_unused(unit) and time <= @ledger.year.units[unit].expires
  }

  @now = time
  @shelf.retain(unit => @ledger.is_unused(unit) and time <= @ledger.year.units[unit].expires)
}

fn Playthrough.receive(edit self, offered: [Unit], time: Minute, levels: Levels) {
  proved require @now <= time and every unit in offered { unit.arrives == time }
  proved require every unit in @ledger.year.units { unit.arrives < time }
  proved require every id, order in @ledger.year.orders {
    (id < @next_order) == (order.time < time)
  }

  claim @now == time and @next_order == old @next_order and @haste == old @haste
  claim @ledger.year.orders == old @ledger.year.orders
  claim identical(@ledger.substitutions, old @ledger.substitutions)
  claim if levels == no_levels { @ledger.year.units == old @ledger.year.units + offered }
  claim every type: BloodType { keeps_level(@ledger, time, type, levels.of(type)) }
  claim every earlier: List<Unit> {
    if accounts_for(earlier, old @ledger.year.units, old @ledger.year.declined) {
      accounts_for(earlier + offered, @ledger.year.units, @ledger.year.declined)
    }
  }

  claim leaves_alone_before(old @ledger, @ledger, time)

  @advance_to(time)
  spec before = @ledger
  stock = @shelf.map(unit => @ledger.year.units[unit])
  receipt = deliveries.receive(offered, time, stock, levels)
  prove every type: BloodType {
    count_of_type(stock, type) == stock_after(before, time, type)
  } by {
    counts_the_shelf(before, @shelf, time, type)
  }

  first = @ledger.year.units.size
  @ledger.add_delivery(time, receipt.arrived, receipt.declined)
  for unit in first..@ledger.year.units.size { @shelf.push(unit) }
  proof adds_to_the_stock(before, @ledger, time, receipt.arrived)
}

// Serves the orders before this one, for which every unit has been delivered.
fn Playthrough.serve_up_to(edit self, end: OrderId) {
  proved require @next_order <= end <= @ledger.unit_for.size
  claim @next_order == end and @haste == old @haste
  claim @now == old @now or (end > 0 and @now == @ledger.year.orders[end - 1].time)
  claim identical(@ledger.year, old @ledger.year)
  claim identical(@ledger.substitutions, old @ledger.substitutions)
  claim keeps_stock_until(old @ledger, @ledger, old @now)

  while @next_order < end { @serve_next() }
}

fn Playthrough.serve_next(edit self) {
  proved require @next_order < @ledger.unit_for.size
  claim @next_order == old @next_order + 1 and @haste == old @haste
  claim @now == @ledger.year.orders[old @next_order].time
  claim identical(@ledger.year, old @ledger.year)
  claim identical(@ledger.substitutions, old @ledger.substitutions)
  claim keeps_stock_until(old @ledger, @ledger, @now)

  id = @next_order
  order = copy @ledger.year.orders[id]
  @advance_to(order.time)
  acceptable = @shelf.filter(unit => @ledger.can_give(unit, id))
  if acceptable.min_by(unit => rank(@ledger.year.units[unit], order, is_hasty(id, @haste)))
      is some(chosen) {
    @ledger.give(chosen, id)
  }

  @next_order += 1
}
