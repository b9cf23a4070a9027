// The year after the swaps that the reader has made.
import ./chains { Swap, keeps_in_use, make_swaps, trace_unit }
import ./ledger { Ledger }
import ./waste { is_wasted, plan }
import ./year { UnitId }

part proofs/rescues

// Saves each of these units in turn, by the chain that the page proposes for it. The list may come
// from the browser's storage, so a unit that isn't wasted or has no chain is passed over.
pub fn rescue(original: Ledger, units: [UnitId]) -> Ledger {
  claim terminates
  claim identical(result.year, original.year)
  claim identical(result.substitutions, original.substitutions)

  // Every order that was originally filled stays filled, and no unit that was used goes to waste.
  claim every order, unit in original.unit_for {
    unit is none or result.unit_for[order] is not none
  }

  claim every unit, order in original.order_for {
    order is none or result.order_for[unit] is not none
  }

  // Only a wasted unit that was asked for is put to use.
  claim every unit in 0..original.order_for.size {
    if original.is_unused(unit) and not result.is_unused(unit) {
      units.has(unit) and is_wasted(original, unit)
    }
  }

  var ledger = copy original
  for unit in units {
    if is_wasted(ledger, unit) and trace_unit(ledger, unit) is :chain(swaps) {
      make_swaps(edit ledger, unit, swaps)
    }
  }

  ledger
}

// These lemmas follow rescue's loop. Some further claims on rescue itself have stopped the prover
// from looking inside it, so a new rule is better stated here.

// With no units asked for, the year is as it happened.
pub proof fn starts_as_it_happened(original: Ledger) {
  claim if rescue(original, []) returns ledger { identical(ledger, original) }
}

// The swaps that are made are the ones that were shown, whatever was saved before. The page shows
// the chain that's found in the ledger so far, and saves its unit by adding it to the list.
pub proof fn makes_the_swaps_shown(original: Ledger, units: [UnitId]) {
  require units.size > 0

  spec unit = units[units.size - 1]
  claim if rescue(original, units[..units.size - 1]) returns before {
    if rescue(original, units) returns after {
      if is_wasted(before, unit) and trace_unit(before, unit) is :chain(shown) {
        are_made(before, shown, after)
      } else {
        identical(after, before)
      }
    }
  }
}

// Saving any of the avoidable units, such as a period's, saves every one and no others.
pub proof fn saves_the_avoidable(ledger: Ledger, units: [UnitId]) {
  claim if plan(ledger) returns planned {
    if rescue(ledger, units) returns after {
      if every unit in units { planned.avoidable.has(unit) } {
        every unit in 0..ledger.order_for.size {
          is_wasted(after, unit) == (is_wasted(ledger, unit) and not units.has(unit))
        }
      }
    }
  }

  if plan(ledger) returns planned and (every unit in units { planned.avoidable.has(unit) }) {
    saves_all_that_fit(ledger, planned.best, units)
  }
}

// Each swap's order has that swap's unit, and every other order is as it was.
spec fn are_made(before: Ledger, swaps: [Swap], after: Ledger) -> Bool {
  (every swap in swaps { after.unit_for[swap.order] == swap.unit })
    and every order, unit in before.unit_for {
      after.unit_for[order] == unit or any swap in swaps { swap.order == order }
    }
}
