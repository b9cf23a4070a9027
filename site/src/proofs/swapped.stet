// What the proof of a take-back needs, and its callers don't.
part of swapped

spec fn last_had(past: [Holding], order: Int) -> UnitId? {
  past.last_where(holding => holding.order == order)?.unit
}

spec fn first_had(past: [Holding], unit: Int) -> OrderId? {
  past.first_where(holding => holding.unit == unit)?.order
}

spec fn can_go_back(ledger: Ledger, past: [Holding]) -> Bool {
  every holding in past {
    ledger.can_give(holding.unit, holding.order) and not ledger.is_unused(holding.unit)
  }
}

// The first order that each unit had, going by its past, is the one that it originally had.
spec fn starts_from(original: Ledger, ledger: Ledger, past: [Holding]) -> Bool {
  every unit, order in original.order_for {
    order is none or match first_had(past, unit) {
      some(first) => order == first
      none => ledger.order_for.get(unit) == some(order)
    }
  }
}

// The chain's orders before `done` have their units back, and the rest are still to be reversed.
spec fn is_reversed_to(
  before: Ledger,
  chain: [Swap],
  done: Int,
  ledger: Ledger,
  past: [Holding],
) -> Bool {
  0 <= done < chain.size
    and (every i in 0..done {
      ledger.unit_for.get(chain[i].order) == some(freed_by(chain, i))
    })
    and (every i in done + 1..chain.size {
      ledger.unit_for.get(chain[i].order) == some(some(chain[i].unit))
    })
    and (every i in done..chain.size { last_had(past, chain[i].order) == freed_by(chain, i) })
    and every order, unit in before.unit_for {
      ledger.unit_for.get(order) == some(unit) or any swap in chain { swap.order == order }
    }
}
