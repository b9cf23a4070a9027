// The page's first year, and answers about it that are worked out without the page's own sums.
import ./blood { Preset }
import ./calendar { day }
import ./invent { invent }
import ./issuing { issue }
import ./ledger { Ledger }

pub fn first_ledger() -> Ledger { issue(invent(6, 105), Preset.plasma.substitutions(), 50) }

pub fn is_within(time: Int, first_day: Int, last_day: Int) -> Bool {
  first_day * day <= time < (last_day + 1) * day
}

// The units that expired unused on those days.
pub fn expired(ledger: Ledger, first_day: Int, last_day: Int) -> List<Size> {
  var ids = List<Size>()
  for id, unit in ledger.year.units {
    if not ledger.unit_for.has(some(id)) and is_within(unit.expires, first_day, last_day) {
      ids.push(id)
    }
  }

  ids
}

pub fn missed(ledger: Ledger, first_day: Int, last_day: Int) -> List<Size> {
  var ids = List<Size>()
  for id, order in ledger.year.orders {
    if ledger.unit_for[id] is none and is_within(order.time, first_day, last_day) { ids.push(id) }
  }

  ids
}
