// What came, was turned away and went wrong in a period, by blood type.
import ./blood { BloodType }
import ./calendar { Period }
import ./deliveries { accounts_for }
import ./ledger { Ledger }
import ./year { Unit, Year }

// The first four count units, by their own type. The last two count orders, by the type asked for.
pub data Movements {
  arrived: Int,
  declined: Int,
  topped_up: Int,
  expired: Int,
  missed: Int,
  substituted: Int,
}

fn is_counted(type: BloodType, only: BloodType?) -> Bool { only is none or only == type }

fn comes_in(unit: Unit, period: Period, only: BloodType?) -> Bool {
  claim result == (period.has(unit.arrives) and (only else unit.type) == unit.type)

  period.has(unit.arrives) and is_counted(unit.type, only)
}

spec fn is_expired(ledger: Ledger, id: Int, period: Period, only: BloodType?) -> Bool {
  ledger.order_for.get(id) is some(none)
    and ledger.year.units.get(id) is some(unit)
    and period.has(unit.expires)
    and (only else unit.type) == unit.type
}

spec fn is_asked(ledger: Ledger, id: Int, period: Period, only: BloodType?) -> Bool {
  ledger.year.orders.get(id) is some(order)
    and period.has(order.time)
    and (only else order.type) == order.type
}

spec fn is_substituted(ledger: Ledger, id: Int) -> Bool {
  ledger.unit_for.get(id) is some(some(unit))
    and ledger.year.units[unit].type != ledger.year.orders[id].type
}

// Counts one type, or with none the total. Each of the six is counted by itself.
pub fn movements(ledger: Ledger, period: Period, only: BloodType?) -> Movements {
  claim terminates
  claim result.arrived == ledger.year.units.count(unit => comes_in(unit, period, only))
  claim result.declined == ledger.year.declined.count(unit => comes_in(unit, period, only))
  claim result.topped_up
    == ledger.year.units.count(unit => comes_in(unit, period, only) and unit.is_top_up)
  claim result.expired
    == range_list(0, ledger.year.units.size).count(id => is_expired(ledger, id, period, only))
  claim result.missed == range_list(0, ledger.year.orders.size)
    .count(id => is_asked(ledger, id, period, only) and ledger.unit_for.get(id) is some(none))
  claim result.substituted == range_list(0, ledger.year.orders.size)
    .count(id => is_asked(ledger, id, period, only) and is_substituted(ledger, id))

  var expired = 0, missed = 0, substituted = 0
  for id, unit in ledger.year.units {
    if period.has(unit.expires) and is_counted(unit.type, only) and ledger.is_unused(id) {
      expired += 1
    }
  }

  for id, order in ledger.year.orders {
    if not (period.has(order.time) and is_counted(order.type, only)) { continue }
    match ledger.unit_for[id] {
      some(unit) => if ledger.year.units[unit].type != order.type { substituted += 1 }
      none => missed += 1
    }
  }

  Movements {
    arrived: ledger.year.units.count(unit => comes_in(unit, period, only)),
    declined: ledger.year.declined.count(unit => comes_in(unit, period, only)),
    topped_up: ledger.year.units.count(unit => comes_in(unit, period, only) and unit.is_top_up),
    expired,
    missed,
    substituted,
  }
}

// Offered less declined plus topped up equals arrived, for any period, by type and in total.
// Playing the year accounts for the offer, and swaps don't change the year.
pub proof fn balances_the_offer(offer: Year, ledger: Ledger, period: Period, only: BloodType?) {
  require accounts_for(offer.units, ledger.year.units, ledger.year.declined)
  require every unit in offer.units { not unit.is_top_up }
  claim if movements(ledger, period, only) returns counts {
    offer.units.count(unit => comes_in(unit, period, only)) - counts.declined + counts.topped_up
      == counts.arrived
  }

  spec taken = ledger.year.units.filter(unit => not unit.is_top_up)
  permutation_filter(
    taken + ledger.year.declined,
    offer.units,
    unit => comes_in(unit, period, only),
  )
}
