// What reaches the bank in a year: units from the supplier, and orders from the wards.
import ./blood { BloodType, Substitutions }
import ./calendar { Minute }

// A unit can be used from the minute that it arrives through the minute that it expires. A top-up
// wasn't offered, and came because its type was under its minimum.
pub data Unit { type: BloodType, arrives: Minute, expires: Minute, is_top_up: Bool = false }
  where arrives <= expires

// An order is for one unit, at once. It has no patient, ward or other name.
pub data Order { type: BloodType, time: Minute }

// A unit or an order is known by its position in its list.
pub type UnitId = Size
pub type OrderId = Size

// `units` are the ones that arrived. A declined unit has the time when it would have.
pub type Year {
  pub readonly units: List<Unit>,
  pub readonly declined: List<Unit> = [],
  pub readonly orders: List<Order>,
}
  claim every later in 0..@units.size {
    every earlier in 0..later { @units[earlier].arrives <= @units[later].arrives }
  }
  claim every later in 0..@orders.size {
    every earlier in 0..later { @orders[earlier].time <= @orders[later].time }
  }

pub fn Year.new(take units: List<Unit>, take orders: List<Order>) -> Year {
  claim is_permutation(result.units, units) and is_permutation(result.orders, orders)

  units.sort_by(unit => unit.arrives)
  orders.sort_by(order => order.time)
  Year { units, orders }
}

// The same orders, before anything has been delivered.
pub fn Year.without_units(self) -> Year { Year { units: [], orders: @orders } }

// Adds a delivery that comes after all those so far.
pub fn Year.add_delivery(edit self, time: Minute, arrived: [Unit], declined: [Unit]) {
  proved require every unit in @units { unit.arrives <= time }
  proved require every unit in arrived { unit.arrives == time }

  @units.extend(arrived)
  @declined.extend(declined)
}

// The orders that come while a unit is in date are those from the first id up to the second.
pub fn Year.orders_during(self, unit: Unit) -> (OrderId, OrderId) {
  claim result.0 <= result.1 <= @orders.size
  claim every id, order in @orders {
    (result.0 <= id < result.1) == (unit.arrives <= order.time <= unit.expires)
  }

  (
    @orders.partition_point(order => order.time < unit.arrives),
    @orders.partition_point(order => order.time <= unit.expires),
  )
}

pub fn can_fill(unit: Unit, order: Order, substitutions: Substitutions) -> Bool {
  unit.arrives <= order.time <= unit.expires and substitutions.allows(unit.type, order.type)
}
