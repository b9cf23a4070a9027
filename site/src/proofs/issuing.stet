// What the proofs of the bank's choices and deliveries need, and its callers don't.
part of issuing

// The shelf has each unused unit that's in date, and no unit twice.
spec fn is_stocked(ledger: Ledger, shelf: [UnitId], now: Minute) -> Bool {
  shelf.all_distinct(id => id)
    and (every id in shelf { id < ledger.year.units.size })
    and every id, unit in ledger.year.units {
      if ledger.is_unused(id) and now <= unit.expires { shelf.has(id) }
    }
}

// Serving an order doesn't change what the deliveries before it left.
spec fn keeps_stock_until(before: Ledger, after: Ledger, now: Minute) -> Bool {
  every time: Minute {
    every type: BloodType {
      if time <= now {
        stock_after(after, time, type) == stock_after(before, time, type)
      }
    }
  }
}

// Nor does a later delivery.
spec fn leaves_alone_before(before: Ledger, after: Ledger, now: Minute) -> Bool {
  every time: Minute {
    every type: BloodType {
      if time < now {
        stock_after(after, time, type) == stock_after(before, time, type)
          and gains(after.year, time, type) == gains(before.year, time, type)
      }
    }
  }
}

// The units on the shelf pair off with those that the ledger has as held.
proof fn counts_the_shelf(ledger: Ledger, shelf: [UnitId], time: Minute, type: BloodType) {
  require shelf.all_distinct(id => id) and every id in shelf { id < ledger.year.units.size }
  require every id, unit in ledger.year.units {
    is_held(ledger, id, time, type) == (shelf.has(id) and unit.type == type)
  }

  claim count_of_type(shelf.map(id => ledger.year.units[id]), type)
    == stock_after(ledger, time, type)

  spec stocked = shelf.filter(id => ledger.year.units[id].type == type).map(id => Int(id))
  spec held = range_list(0, ledger.year.units.size).filter(id => is_held(ledger, id, time, type))
  prove every id in 0..ledger.year.units.size {
    if is_held(ledger, id, time, type) { held.has(id) }
  }

  pigeonhole(stocked, id => id, held)
  pigeonhole(held, id => id, stocked)
}

proof fn adds_to_the_stock(before: Ledger, after: Ledger, now: Minute, arrived: [Unit]) {
  require after.year.units == before.year.units + arrived
    and after.year.orders == before.year.orders
  require every id, use in after.order_for { use == (before.order_for.get(id) else none) }
  require every unit in arrived { unit.arrives == now }
  claim leaves_alone_before(before, after, now)
  claim every type: BloodType {
    stock_after(after, now, type) == stock_after(before, now, type) + count_of_type(arrived, type)
  }

  prove every time: Minute {
    every type: BloodType {
      stock_after(after, time, type)
        == stock_after(before, time, type)
          + arrived.count(unit => unit.type == type and now <= time <= unit.expires)
    }
  } by {
    spec size = before.year.units.size
    prove range_list(0, size).count(id => is_held(after, id, time, type))
      == stock_after(before, time, type)
    prove every count in 0..=arrived.size {
      range_list(0, size + count).count(id => is_held(after, id, time, type))
        == stock_after(before, time, type)
          + arrived[..count].count(unit => unit.type == type and now <= time <= unit.expires)
    }
  }
}
