// A year that remembers what its swaps replaced, so that any one unit's can be taken back.
//
// A later chain may pass through an earlier one's orders. Reversing the earlier chain as it was
// made could then put a unit on two orders, so what's kept is each order's past, and not the
// chains.
import ./chains { Swap, is_chain, make_swaps }
import ./ledger { Ledger }
import ./year { OrderId, UnitId }

// A unit had this order, until a swap gave the order to another.
data Holding { unit: UnitId, order: OrderId }

pub type Swapped {
  pub readonly original: Ledger,
  pub readonly ledger: Ledger,
  past: List<Holding> = [],  // The oldest is first.
}

pub fn Swapped.new(original: Ledger) -> Swapped { Swapped { original, ledger: original } }

pub fn Swapped.is_saved(self, unit: UnitId) -> Bool {
  @original.is_unused(unit) and not @ledger.is_unused(unit)
}

pub fn Swapped.save(edit self, unit: UnitId, chain: [Swap]) {
  proved require is_chain(@ledger, unit, chain)

  for i in 1..chain.size {
    @past.push(Holding { unit: chain[i].unit, order: chain[i - 1].order })
  }

  make_swaps(edit @ledger, unit, chain)
}

// The unit leaves its order, which gets back the unit that it last had. That one leaves an order in
// turn, and so on, to an order that had none.
pub fn Swapped.take_back(edit self, unit: UnitId) {
  proved require @is_saved(unit)

  var vacant = vacate(edit @ledger, unit)
  @past.retain(holding => holding.unit != unit)
  while @past.find_last_where(holding => holding.order == vacant) is some(at) {
    returning = @past[at].unit

    // It's back where it was then, so no order that it went on to can have it back.
    @past = @past[..at] + @past[at..].filter(holding => holding.unit != returning)
    left = vacate(edit @ledger, returning)
    @ledger.give(returning, vacant)
    vacant = left
  }
}

// Takes a unit from its order, and returns that order.
fn vacate(edit ledger: Ledger, unit: UnitId) -> OrderId {
  order = ledger.order_for[unit] else panic("a unit that swaps have moved is in use")
  ledger.release(order)
  order
}
