// Who got what. Both the year as it happened and the year after any swaps are Ledgers, so the
// claims on this type hold for whatever the page shows.
import ./blood { Substitutions }
import ./calendar { Minute }
import ./year { OrderId, Unit, UnitId, Year, can_fill }

pub type Ledger {
  pub readonly year: Year,
  pub readonly substitutions: Substitutions,
  pub readonly unit_for: List<UnitId?>,    // By order. It's none for a missed one.
  pub readonly order_for: List<OrderId?>,  // By unit. It's none for one that's never used.
}
  claim @unit_for.size == @year.orders.size and @order_for.size == @year.units.size

  // The two lists agree.
  claim every order, filler in @unit_for {
    if filler is some(unit) { unit < @order_for.size and @order_for[unit] == order }
  }
  claim every unit, use in @order_for {
    if use is some(order) { order < @unit_for.size and @unit_for[order] == unit }
  }

  // No unit is used before it arrives, after it expires or against the table.
  claim every id, order in @year.orders {
    if @unit_for[id] is some(unit) {
      @year.units[unit].arrives <= order.time <= @year.units[unit].expires
        and @substitutions.allows(@year.units[unit].type, order.type)
    }
  }

// No unit serves two orders.
pub proof fn serves_one_order(ledger: Ledger, one: OrderId, other: OrderId) {
  require one < other < ledger.unit_for.size
  claim ledger.unit_for[one] is none or ledger.unit_for[one] != ledger.unit_for[other]
}

// A ledger in which nothing has been issued yet.
pub fn Ledger.new(take year: Year, take substitutions: Substitutions) -> Ledger {
  unit_for = List<UnitId?>.filled(year.orders.size, none)
  order_for = List<OrderId?>.filled(year.units.size, none)
  Ledger { year, substitutions, unit_for, order_for }
}

pub fn Ledger.is_unused(self, unit: UnitId) -> Bool {
  unit < @order_for.size and @order_for[unit] is none
}

pub fn Ledger.can_give(self, unit: UnitId, order: OrderId) -> Bool {
  unit < @year.units.size
    and order < @year.orders.size
    and can_fill(@year.units[unit], @year.orders[order], @substitutions)
}

pub fn Ledger.filled_count(self) -> Int { @unit_for.count(unit => unit is not none) }

// Adds a delivery that comes after all those so far, whose units are still unused.
pub fn Ledger.add_delivery(edit self, time: Minute, arrived: [Unit], declined: [Unit]) {
  proved require every unit in @year.units { unit.arrives <= time }
  proved require every unit in arrived { unit.arrives == time }

  @year.add_delivery(time, arrived, declined)
  @order_for.grow_by(arrived.size, none)
}

// Gives an unused unit to an order. Any unit that the order had goes back on the shelf.
pub fn Ledger.give(edit self, unit: UnitId, order: OrderId) {
  proved require @is_unused(unit) and @can_give(unit, order)
  claim identical(@year, old @year) and identical(@substitutions, old @substitutions)
  claim @unit_for == (old @unit_for).with_item_at(order, some(unit))
  claim every other, use in old @order_for {
    @order_for[other] == if other == unit { some(order) } else if use == order { none } else { use }
  }

  if @unit_for[order] is some(freed) { @order_for[freed] = none }
  @unit_for[order] = unit
  @order_for[unit] = order
}

// Leaves an order missed. The unit that it had goes back on the shelf.
pub fn Ledger.release(edit self, order: OrderId) {
  proved require order < @unit_for.size
  claim identical(@year, old @year) and identical(@substitutions, old @substitutions)
  claim @unit_for == (old @unit_for).with_item_at(order, none)
  claim every unit, use in old @order_for {
    @order_for[unit] == if use == order { none } else { use }
  }

  if @unit_for[order] is some(freed) { @order_for[freed] = none }
  @unit_for[order] = none
}
