// A year that remembers what its swaps replaced, so that any one unit's can be taken back.
//
// A later chain may pass through an earlier one's orders. Reversing the earlier chain as it was
// made could then put a unit on two orders, so what's kept is each order's past, and not the
// chains.
import ./chains { Swap, is_chain, make_swaps }
import ./ledger { Ledger }
import ./year { OrderId, UnitId }

part proofs/swapped

// A unit had this order, until a swap gave the order to another.
data Holding { unit: UnitId, order: OrderId }

pub type Swapped {
  pub readonly original: Ledger,
  pub readonly ledger: Ledger,
  past: List<Holding> = [],  // The oldest is first.
}
  claim identical(@ledger.year, @original.year)
    and identical(@ledger.substitutions, @original.substitutions)

  // Every order that was originally filled stays filled, and no unit that was used goes to waste.
  claim every order, unit in @original.unit_for {
    unit is none or @ledger.unit_for[order] is not none
  }
  claim every unit, order in @original.order_for {
    order is none or @ledger.order_for[unit] is not none
  }

  // A unit can go back to any order in its past, and that past begins with its original order.
  claim can_go_back(@ledger, @past)
  claim starts_from(@original, @ledger, @past)

  // An order that's missed has no past, so a take-back stops where the chain did.
  claim every holding in @past { @ledger.unit_for[holding.order] is not none }

pub fn Swapped.new(original: Ledger) -> Swapped { Swapped { original, ledger: original } }

pub fn Swapped.is_saved(self, unit: UnitId) -> Bool {
  @original.is_unused(unit) and not @ledger.is_unused(unit)
}

pub fn Swapped.save(edit self, unit: UnitId, chain: [Swap]) {
  proved require is_chain(@ledger, unit, chain)
  claim identical(@original, old @original)
  claim @is_untouched(chain)
  claim every order, had in old @ledger.unit_for {
    @ledger.unit_for[order] == had or any swap in chain { swap.order == order }
  }

  claim every other in 0..@ledger.order_for.size {
    @ledger.is_unused(other) == ((old @ledger).is_unused(other) and other != unit)
  }

  for i in 1..chain.size {
    @past.push(Holding { unit: chain[i].unit, order: chain[i - 1].order })
  }

  make_swaps(edit @ledger, unit, chain)
}

// The unit leaves its order, which gets back the unit that it last had. That one leaves an order in
// turn, and so on, to an order that had none.
pub fn Swapped.take_back(edit self, unit: UnitId) {
  proved require @is_saved(unit)
  claim terminates
  claim identical(@original, old @original)

  // Just this unit is wasted, and just one more order is missed.
  claim every other in 0..@ledger.order_for.size {
    @ledger.is_unused(other) == ((old @ledger).is_unused(other) or other == unit)
  }

  claim @ledger.filled_count() == (old @ledger).filled_count() - 1

  // A chain that's untouched is reversed just as it was made.
  claim every chain: List<Swap> {
    if (old self).is_untouched(chain) and chain[0].unit == unit {
      is_reversed(old @ledger, chain, @ledger)
    }
  }

  var vacant = vacate(edit @ledger, unit)
  forget(edit @past, unit, 0)
  prove every chain: List<Swap> {
    if (old self).is_untouched(chain) and chain[0].unit == unit {
      chain[0].order == vacant
        and (every i in 1..chain.size { chain[i].unit != unit })
        and is_reversed_to(old @ledger, chain, 0, @ledger, @past)
    }
  }

  // On an untouched chain, each pass reverses the next swap.
  spec var done = 0
  while @past.find_last_where(holding => holding.order == vacant) is some(at) {
    invariant identical(@ledger.year, @original.year)
      and identical(@ledger.substitutions, @original.substitutions)
    invariant vacant < @ledger.unit_for.size and @ledger.unit_for[vacant] is none

    // The vacant order is the only one that has lost its unit.
    invariant every order, had in old @ledger.unit_for {
      (@ledger.unit_for[order] is none) == (had is none or order == vacant)
    }

    invariant @ledger.filled_count() == (old @ledger).filled_count() - 1
    invariant every holding in @past { (old @ledger).unit_for[holding.order] is not none }
    invariant can_go_back(@ledger, @past) and starts_from(@original, @ledger, @past)
    invariant every chain: List<Swap> {
      if (old self).is_untouched(chain) and chain[0].unit == unit {
        done < chain.size
          and chain[done].order == vacant
          and is_reversed_to(old @ledger, chain, done, @ledger, @past)
      }
    }

    decreases @past.size

    returning = @past[at].unit
    prove last_had(@past, vacant) == returning
    prove first_had(@past, returning) == (first_had(@past[..at], returning) else vacant)
    prove every chain: List<Swap> {
      if (old self).is_untouched(chain) and chain[0].unit == unit {
        done + 1 < chain.size
          and chain[done + 1].unit == returning
          and @ledger.order_for[returning] == chain[done + 1].order
          and every i in done + 2..chain.size { chain[i].unit != returning }
      }
    }

    // The unit is back where it was, so no order that it went on to can have it back.
    forget(edit @past, returning, at)
    left = vacate(edit @ledger, returning)
    @ledger.give(returning, vacant)
    vacant = left
    spec done += 1
  }
}

// Each order of this chain still has the unit that it gave, and last had the unit that it freed.
pub spec fn Swapped.is_untouched(self, chain: [Swap]) -> Bool {
  chain.size > 0
    and (every swap in chain { @ledger.unit_for.get(swap.order) == some(some(swap.unit)) })
    and (every j in 0..chain.size {
      every i in 0..j { chain[i].order != chain[j].order }
    })
    and every i in 0..chain.size { last_had(@past, chain[i].order) == freed_by(chain, i) }
}

// Each order of the chain has the unit that it had before, the last has none, and no other changed.
pub spec fn is_reversed(before: Ledger, chain: [Swap], after: Ledger) -> Bool {
  (every i in 0..chain.size {
    after.unit_for.get(chain[i].order) == some(freed_by(chain, i))
  })
    and every order, unit in before.unit_for {
      after.unit_for.get(order) == some(unit) or any swap in chain { swap.order == order }
    }
}

spec fn freed_by(chain: [Swap], i: Int) -> UnitId? { chain.get(i + 1)?.unit }

// Drops a unit's holdings, from this position on.
fn forget(edit past: List<Holding>, unit: UnitId, from: Size) {
  proved require from <= past.size
  claim every order: Int {
    last_had(old past, order) == unit or last_had(past, order) == last_had(old past, order)
  }

  claim every other: Int {
    first_had(past, other)
      == if other == unit {
        first_had((old past)[..from], other)
      } else {
        first_had(old past, other)
      }
  }

  past = past[..from] + past[from..].filter(holding => holding.unit != unit)
}

// Takes a unit from its order, and returns that order.
fn vacate(edit ledger: Ledger, unit: UnitId) -> OrderId {
  order = ledger.order_for[unit] else panic("a unit that swaps have moved is in use")
  ledger.release(order)
  order
}
