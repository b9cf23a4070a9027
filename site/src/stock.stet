// What's on the shelf at a moment, and how the stock moves over a period.
import ./blood { BloodType }
import ./calendar { Minute, Period, day_of }
import ./ledger { Ledger }
import ./year { UnitId }

part proofs/stock

// A unit's time in the bank. It leaves when it's issued, or else when it expires.
pub data Stay {
  id: UnitId,
  type: BloodType,
  arrives: Minute,
  leaves: Minute,
  expires: Minute,
  is_issued: Bool,
  is_top_up: Bool,
} where arrives <= leaves <= expires and (is_issued or leaves == expires)

pub fn stays(ledger: Ledger) -> List<Stay> {
  claim result.size == ledger.year.units.size
  claim every id, unit in ledger.year.units {
    result[id].id == id
      and (result[id].type, result[id].arrives, result[id].expires)
        == (unit.type, unit.arrives, unit.expires)
      and result[id].is_top_up == unit.is_top_up
      and match ledger.order_for[id] {
        some(order) => result[id].is_issued and result[id].leaves == ledger.year.orders[order].time
        none => not result[id].is_issued and result[id].leaves == unit.expires
      }
  }

  List.filled_by(ledger.year.units.size, id => stay_of(ledger, id))
}

fn stay_of(ledger: Ledger, id: UnitId) -> Stay {
  unit = ledger.year.units[id]
  use = ledger.order_for[id]
  leaves = if use is some(order) { ledger.year.orders[order].time } else { unit.expires }
  Stay {
    id,
    type: unit.type,
    arrives: unit.arrives,
    leaves,
    expires: unit.expires,
    is_issued: use is not none,
    is_top_up: unit.is_top_up,
  }
}

// The shelf is counted as a minute begins, before anything that happens in it.
pub fn Stay.is_on_shelf(self, time: Minute) -> Bool { @arrives < time <= @leaves }

// Whether any of the unit's life, used or not, falls in the period.
pub fn Stay.overlaps(self, period: Period) -> Bool {
  @arrives < period.end() and @expires >= period.start()
}

// This is 0 for a unit that expires at the end of that day.
pub fn Stay.days_left(self, time: Minute) -> Int {
  claim 0 <= @expires - (day_of(time) + result) * calendar.day < calendar.day

  day_of(@expires) - day_of(time)
}

pub fn shelf(stays: [Stay], time: Minute) -> List<Stay> {
  claim result == stays.filter(stay => stay.arrives < time and stay.leaves >= time)
  claim every stay in result { stay.days_left(time) >= 0 }

  stays.filter(stay => stay.is_on_shelf(time))
}

pub type Balance {
  pub readonly opening: Size,
  pub readonly arrivals: Size,
  pub readonly issues: Size,
  pub readonly expiries: Size,
  pub readonly closing: Size,
}
  claim @opening + @arrivals == @issues + @expiries + @closing

// Each of the five is counted by itself, and none is worked out from the others.
pub fn balance(stays: [Stay], period: Period) -> Balance {
  claim result.opening == shelf(stays, period.start()).size
  claim result.closing == shelf(stays, period.end()).size
  claim result.arrivals == stays.count(stay => period.first <= day_of(stay.arrives) <= period.last)
  claim result.expiries == stays.count(
    stay => not stay.is_issued and period.first <= day_of(stay.expires) <= period.last
  )

  Balance {
    opening: stays.count(stay => stay.is_on_shelf(period.start())),
    arrivals: stays.count(stay => period.has(stay.arrives)),
    issues: stays.count(stay => stay.is_issued and period.has(stay.leaves)),
    expiries: stays.count(stay => not stay.is_issued and period.has(stay.leaves)),
    closing: stays.count(stay => stay.is_on_shelf(period.end())),
  }
}

spec fn is_filled_in(ledger: Ledger, period: Period, id: Int) -> Bool {
  ledger.unit_for.get(id) is some(some(_))
    and ledger.year.orders.get(id) is some(order)
    and period.has(order.time)
}

// The units issued in a period are as many as the orders filled in it.
pub proof fn issues_are_filled_orders(ledger: Ledger, period: Period) {
  claim if stays(ledger) returns all {
    balance(all, period).issues
      == range_list(0, ledger.unit_for.size).count(id => is_filled_in(ledger, period, id))
  }

  if stays(ledger) returns all { pairs_off(ledger, all, period) }
}
