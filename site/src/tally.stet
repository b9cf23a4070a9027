// How much was wasted and missed in a period. A unit counts in the period in which it expires.
import ./calendar { Period, days_in_year }
import ./fates { Fate }
import ./ledger { Ledger }

pub data Tally { avoidable: Int, oversupply: Int, saved: Int, missed: Int }

pub fn Tally.expired(self) -> Int { @avoidable + @oversupply }

pub fn tally(ledger: Ledger, fates: [Fate], period: Period) -> Tally {
  var found = Tally { avoidable: 0, oversupply: 0, saved: 0, missed: 0 }
  for id, unit in ledger.year.units {
    if not period.has(unit.expires) { continue }
    match fates[id] {
      :avoidable => found.avoidable += 1
      :oversupply => found.oversupply += 1
      :saved => found.saved += 1
      :issued | :in_stock => continue
    }
  }

  for id, order in ledger.year.orders {
    if period.has(order.time) and ledger.unit_for[id] is none { found.missed += 1 }
  }

  found
}

// A week runs from Monday to Sunday. The year cuts the first and the last short.
pub fn week_of(today: Int) -> Period {
  monday = today - Int(calendar.weekday_of(today))
  Period.between(monday, monday + 6)
}

pub fn weeks() -> List<Period> {
  List.filled_by(days_in_year.ceil_div(7), n => week_of(7 * n))
}
