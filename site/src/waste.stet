// Tells avoidable waste from plain oversupply.
//
// Several expired units may each have a chain to the same missed order, and only one of them can
// fill it. So waste is judged by one plan for the whole year, whose swaps can all be made together.
import ./calendar { day_of, days_in_year, year_end }
import ./chains { are_dead_ends, is_confined, keeps_in_use, make_swaps, search }
import ./ledger { Ledger }
import ./year { UnitId }

part proofs/waste

// An unused unit that outlasts the year is closing stock, and not waste.
pub fn is_wasted(ledger: Ledger, unit: UnitId) -> Bool {
  claim result
    == (unit < ledger.year.units.size
      and not ledger.unit_for.has(some(unit))
      and day_of(ledger.year.units[unit].expires) < days_in_year)

  ledger.is_unused(unit) and ledger.year.units[unit].expires < year_end
}

// Another way to fill the same orders under the same table, from the units that the ledger either
// used or wasted.
pub spec fn is_reassignment(ledger: Ledger, other: Ledger) -> Bool {
  identical(other.year, ledger.year)
    and identical(other.substitutions, ledger.substitutions)
    and every unit in 0..ledger.order_for.size {
      if ledger.is_unused(unit) and not is_wasted(ledger, unit) { other.is_unused(unit) }
    }
}

// The ledger with every swap made, and the wasted units that this puts to use.
pub data Plan { best: Ledger, avoidable: List<UnitId> }

pub fn plan(ledger: Ledger) -> Plan {
  claim terminates
  claim is_reassignment(ledger, result.best)
  claim every order, unit in ledger.unit_for {
    unit is none or result.best.unit_for[order] is not none
  }

  claim keeps_in_use(ledger, result.best)

  // Each avoidable unit is one that was wasted, and stands for one more order that's filled.
  claim every unit in result.avoidable {
    is_wasted(ledger, unit) and not result.best.is_unused(unit)
  }

  claim result.avoidable.all_distinct(unit => unit)
  claim result.best.filled_count() == ledger.filled_count() + result.avoidable.size

  // The rest really is oversupply, since no reassignment at all fills more orders.
  claim every other: Ledger {
    if is_reassignment(ledger, other) { other.filled_count() <= result.best.filled_count() }
  }

  var best = copy ledger, avoidable = List<UnitId>()
  var dead_ends = List.filled(ledger.unit_for.size, false)

  // Chains mostly run forward in time. Going backward gives each missed order to a unit that
  // expired near it, and so by a short chain.
  for unit in reverse 0..ledger.order_for.size {
    // A wasted unit that has had its turn is either in use, or shut in by the dead ends for good.
    invariant every u in 0..ledger.order_for.size {
      if u < unit or not is_wasted(ledger, u) {
        best.is_unused(u) == ledger.is_unused(u)
      } else if best.is_unused(u) {
        is_confined(best, u, dead_ends)
      }
    }

    if not is_wasted(ledger, unit) { continue }
    chain = search(best, unit, edit dead_ends) else continue
    make_swaps(edit best, unit, chain)
    avoidable.push(unit)
  }

  prove every other: Ledger {
    if is_reassignment(ledger, other) { other.filled_count() <= best.filled_count() }
  } by {
    fills_no_more(best, other, dead_ends)
  }

  Plan { best, avoidable }
}
