// The page's first year, and answers about it that are worked out without the page's own sums.
import ./blood { Preset, Substitutions }
import ./calendar { day }
import ./invent { invent }
import ./issuing { issue }
import ./ledger { Ledger }
import ./waste

pub fn first_ledger() -> Ledger { issue(invent(6, 105), Preset.plasma.substitutions(), 50) }

pub fn is_within(time: Int, first_day: Int, last_day: Int) -> Bool {
  first_day * day <= time < (last_day + 1) * day
}

// The units that expired unused on those days.
pub fn expired(ledger: Ledger, first_day: Int, last_day: Int) -> List<Size> {
  var ids = List<Size>()
  for id, unit in ledger.year.units {
    if not ledger.unit_for.has(some(id)) and is_within(unit.expires, first_day, last_day) {
      ids.push(id)
    }
  }

  ids
}

// The units that expired unused on those days of the first year, and that this ledger uses.
pub fn saved(ledger: Ledger, first_day: Int, last_day: Int) -> List<Size> {
  expired(first_ledger(), first_day, last_day).filter(id => ledger.unit_for.has(some(id)))
}

pub fn orders_in(ledger: Ledger, first_day: Int, last_day: Int) -> List<Size> {
  var ids = List<Size>()
  for id, order in ledger.year.orders {
    if is_within(order.time, first_day, last_day) { ids.push(id) }
  }

  ids
}

pub fn missed(ledger: Ledger, first_day: Int, last_day: Int) -> List<Size> {
  orders_in(ledger, first_day, last_day).filter(id => ledger.unit_for[id] is none)
}

// The words of the split between avoidable waste and oversupply.
pub fn split(ledger: Ledger, first_day: Int, last_day: Int) -> List<Text> {
  wasted = expired(ledger, first_day, last_day)
  avoidable = waste.plan(ledger).avoidable.count(id => wasted.has(id))
  [
    "{avoidable} avoidable",
    "{wasted.size - avoidable} oversupply",
    "{missed(ledger, first_day, last_day).size} missed",
  ]
}

// The class that each of the first year's units is drawn with.
pub fn fate_names(ledger: Ledger) -> List<Text> {
  var names = List<Text>.filled(ledger.year.units.size, "in_stock")
  for unit in ledger.unit_for.filter_map(filler => filler) { names[unit] = "issued" }
  for unit in saved(ledger, 0, 364) { names[unit] = "saved" }
  for unit in expired(ledger, 0, 364) { names[unit] = "oversupply" }
  for unit in waste.plan(ledger).avoidable { names[unit] = "avoidable" }
  names
}

// The units on the shelf just before a time, found by playing through the year's events.
pub fn on_shelf(ledger: Ledger, time: Int) -> List<Size> {
  var ids = List<Size>()
  for id, unit in ledger.year.units {
    if unit.arrives < time and not unit.expires < time { ids.push(id) }
  }

  for id, order in ledger.year.orders {
    if order.time < time { ids.retain(unit => ledger.unit_for[id] != unit) }
  }

  ids
}

pub fn balance(ledger: Ledger, first_day: Int, last_day: Int) -> Text {
  opening = on_shelf(ledger, first_day * day).size
  arrived = ledger.year.units.count(unit => is_within(unit.arrives, first_day, last_day))
  ordered = ledger.year.orders.count(order => is_within(order.time, first_day, last_day))
  issued = ordered - missed(ledger, first_day, last_day).size
  wasted = expired(ledger, first_day, last_day).size
  closing = on_shelf(ledger, (last_day + 1) * day).size
  "{opening} opening + {arrived.with_commas()} arrived = {issued.with_commas()} issued + {wasted} expired + {closing} closing"
}

// The whole year's avoidable, oversupply and missed, under these rules and before any swaps.
pub fn totals_under(
  substitutions: Substitutions,
  seed: Int = 6,
  supply: Int = 105,
  haste: Int = 50,
) -> Text {
  words = split(issue(invent(seed, supply), substitutions, haste), 0, 364)
  words.map(it => "{it.cut(' ').0}").join(" | ")
}
