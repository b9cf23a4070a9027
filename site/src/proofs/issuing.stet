// What the proof of the bank's choices needs, and its callers don't.
part of issuing

// Of the units that have arrived, the shelf has each unused one that an order to come could take.
spec fn is_stocked(ledger: Ledger, shelf: [UnitId], arrived: UnitId, next_order: OrderId) -> Bool {
  every unit in 0..arrived {
    every order in next_order..ledger.unit_for.size {
      if ledger.is_unused(unit) and ledger.can_give(unit, order) { shelf.has(unit) }
    }
  }
}
