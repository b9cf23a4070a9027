// Small years for the tests of the rules.
import ./blood { BloodType, Preset }
import ./calendar { Period, day, hour, whole_year }
import ./issuing { Haste, issue }
import ./ledger { Ledger }
import ./year { Order, Unit, Year }

// A unit that arrives at 09:30 on its first day, and expires at 23:59 on its last.
pub fn unit(type: BloodType, first_day: Int, last_day: Int) -> Unit {
  Unit { type, arrives: first_day * day + 9 * hour + 30, expires: (last_day + 1) * day - 1 }
}

pub fn order(type: BloodType, on_day: Int) -> Order {
  Order { type, time: on_day * day + 12 * hour }
}

// Unit 0 expires and order 2 is missed, though three swaps would fill every order. Nobody can use
// unit 3, and unit 4 is still on the shelf when the year ends.
pub fn staircase() -> Ledger {
  units = [
    unit(:ab_pos, 0, 2), unit(:a_pos, 1, 4), unit(:o_pos, 3, 6), unit(:b_pos, 10, 12),
    unit(:o_pos, 363, 366),
  ]
  orders = [order(:a_pos, 2), order(:o_pos, 4), order(:o_pos, 6)]
  issue(Year(units, orders), Preset.plasma.substitutions(), 0)
}

// The AB+ unit outlasts the year and goes to the O+ order, so the AB+ order is missed.
pub fn last_days_with(spare: Unit) -> Ledger {
  year = Year([unit(:ab_pos, 360, 365), spare], [order(:o_pos, 362), order(:ab_pos, 364)])
  var ledger = Ledger(year, Preset.plasma.substitutions())
  if ledger.is_unused(0) and ledger.can_give(0, 0) { ledger.give(0, 0) }
  ledger
}

// A generated year has few types and few times, so that its units and orders often meet or tie.
pub type Few = Int where 0 <= it <= 5
pub type Kind = Int where 0 <= it <= 3

const half_day = 12 * hour

// These are in half days. At New Year some units arrive before the year does, in the last week a
// few outlast it, and in the last days most do. The orders are always inside the year.
pub table Season | units_from: Int | orders_from: Int | extra_life: Int {
  first_week     | 0               | 0                | 0
  new_year       | -2              | 0                | 0
  last_week      | 724             | 724              | 0
  last_days      | 724             | 724              | 3
}

pub data Sketch {
  units: List<(Kind, Few, Few)>,
  orders: List<(Kind, Few)>,
  allowed: List<(Kind, Kind)>,
  haste: Haste,
  season: Season,
}

pub fn Sketch.ledger(self) -> Ledger {
  units = @units.map(((kind, start, life)) => Unit {
    type: BloodType.all[kind],
    arrives: (@season.units_from + start) * half_day,
    expires: (@season.units_from + start + life + @season.extra_life) * half_day,
  })

  orders = @orders.map(((kind, at)) => Order {
    type: BloodType.all[kind],
    time: (@season.orders_from + at) * half_day,
  })

  var substitutions = Preset.same_type.substitutions()
  for (from, to) in @allowed {
    substitutions.set(BloodType.all[from], BloodType.all[to], true)
  }

  issue(Year(units, orders), substitutions, @haste)
}

// The whole year, and every period within the days that the sketch covers.
pub fn Sketch.periods(self) -> List<Period> {
  from = @season.orders_from / 2
  var periods: List<Period> = [whole_year]
  for first in from..from + 5 {
    for last in first..from + 5 { periods.push(Period.between(first, last)) }
  }

  periods
}
