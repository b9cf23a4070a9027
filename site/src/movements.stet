// What came, was turned away and went wrong in a period, by blood type.
import ./blood { BloodType }
import ./calendar { Period }
import ./ledger { Ledger }
import ./year { Unit }

// The first four count units, by their own type. The last two count orders, by the type asked for.
pub data Movements {
  arrived: Int,
  declined: Int,
  topped_up: Int,
  expired: Int,
  missed: Int,
  substituted: Int,
}

fn is_counted(type: BloodType, only: BloodType?) -> Bool { only is none or only == type }

fn comes_in(unit: Unit, period: Period, only: BloodType?) -> Bool {
  period.has(unit.arrives) and is_counted(unit.type, only)
}

// Counts one type, or with none the total. Each of the six is counted by itself.
pub fn movements(ledger: Ledger, period: Period, only: BloodType?) -> Movements {
  var expired = 0, missed = 0, substituted = 0
  for id, unit in ledger.year.units {
    if period.has(unit.expires) and is_counted(unit.type, only) and ledger.is_unused(id) {
      expired += 1
    }
  }

  for id, order in ledger.year.orders {
    if not (period.has(order.time) and is_counted(order.type, only)) { continue }
    match ledger.unit_for[id] {
      some(unit) => if ledger.year.units[unit].type != order.type { substituted += 1 }
      none => missed += 1
    }
  }

  Movements {
    arrived: ledger.year.units.count(unit => comes_in(unit, period, only)),
    declined: ledger.year.declined.count(unit => comes_in(unit, period, only)),
    topped_up: ledger.year.units.count(unit => comes_in(unit, period, only) and unit.is_top_up),
    expired,
    missed,
    substituted,
  }
}
