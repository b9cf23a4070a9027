// A period's waste: how many units were wasted or saved in it and which they are, and how many
// orders were missed. A unit counts in the period in which it expires.
import ./calendar { Period }
import ./fates { Fate }
import ./ledger { Ledger }
import ./stock
import ./year { UnitId }

pub data Tally { avoidable: Int, oversupply: Int, saved: Int, missed: Int }

pub fn Tally.expired(self) -> Int { @avoidable + @oversupply }

// How many of the first `count` units have this fate, and expire in the period.
spec fn units_with(fate: Fate, ledger: Ledger, fates: [Fate], period: Period, count: Int) -> Int {
  range_list(0, count).count(
    id => fates.get(id) == fate
      and ledger.year.units.get(id) is some(unit)
      and period.has(unit.expires)
  )
}

// How many of the first `count` orders came in the period, and have no unit.
spec fn missed_orders(ledger: Ledger, period: Period, count: Int) -> Int {
  range_list(0, count).count(
    id => ledger.unit_for.get(id) is some(none)
      and ledger.year.orders.get(id) is some(order)
      and period.has(order.time)
  )
}

pub fn tally(ledger: Ledger, fates: [Fate], period: Period) -> Tally {
  claim result.avoidable == units_with(:avoidable, ledger, fates, period, ledger.year.units.size)
  claim result.oversupply == units_with(:oversupply, ledger, fates, period, ledger.year.units.size)
  claim result.saved == units_with(:saved, ledger, fates, period, ledger.year.units.size)
  claim result.missed == missed_orders(ledger, period, ledger.year.orders.size)

  var found = Tally { avoidable: 0, oversupply: 0, saved: 0, missed: 0 }
  for id, unit in ledger.year.units {
    if not period.has(unit.expires) { continue }
    match fates[id] {
      :avoidable => found.avoidable += 1
      :oversupply => found.oversupply += 1
      :saved => found.saved += 1
      :issued | :in_stock => continue
    }
  }

  for id, order in ledger.year.orders {
    if period.has(order.time) and ledger.unit_for[id] is none { found.missed += 1 }
  }

  found
}

// The units that a period counts as expired or saved, in the order of their expiry dates.
pub fn listed(ledger: Ledger, fates: [Fate], period: Period) -> List<UnitId> {
  claim every id, unit in ledger.year.units {
    result.count(other => other == id)
      == Int(fates.get(id) is some(:avoidable | :oversupply | :saved) and period.has(unit.expires))
  }

  claim every id in result { id < ledger.year.units.size }

  var found = List<UnitId>()
  for id, unit in ledger.year.units {
    if fates[id].is_traceable() and period.has(unit.expires) { found.push(id) }
  }

  found.sorted_by(id => ledger.year.units[id].expires)
}

// Cutting a period in two loses nothing and counts nothing twice, so periods add up to the year.
pub proof fn adds_up(ledger: Ledger, fates: [Fate], early: Period, late: Period, whole: Period) {
  require whole.first == early.first and early.last + 1 == late.first and late.last == whole.last
  claim if tally(ledger, fates, early) returns a
      and tally(ledger, fates, late) returns b
      and tally(ledger, fates, whole) returns both {
    a.avoidable + b.avoidable == both.avoidable
      and a.oversupply + b.oversupply == both.oversupply
      and a.saved + b.saved == both.saved
      and a.missed + b.missed == both.missed
  }
}

// Each unit that a period's balance has as expired is either avoidable or oversupply.
pub proof fn splits_the_expiries(original: Ledger, ledger: Ledger, period: Period) {
  claim if fates.fates(original, ledger) returns all
      and tally(ledger, all, period) returns counts
      and stock.stays(ledger) returns stays {
    counts.expired() == stock.balance(stays, period).expiries
  }

  if fates.fates(original, ledger) returns all and stock.stays(ledger) returns stays {
    prove every count in 0..=stays.size {
      units_with(:avoidable, ledger, all, period, count)
          + units_with(:oversupply, ledger, all, period, count)
        == stays[..count].count(stay => not stay.is_issued and period.has(stay.expires))
    }
  }
}
