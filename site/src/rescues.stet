// The year after the swaps that the reader has made.
import ./chains { make_swaps, trace_unit }
import ./ledger { Ledger }
import ./waste { is_wasted }
import ./year { UnitId }

// Saves each of these units in turn, by the chain that the page proposes for it. The list may come
// from the browser's storage, so a unit that isn't wasted or has no chain is passed over.
pub fn rescue(original: Ledger, units: [UnitId]) -> Ledger {
  claim identical(result.year, original.year)
  claim identical(result.substitutions, original.substitutions)

  // Every order that was originally filled stays filled, and no unit that was used goes to waste.
  claim every order, unit in original.unit_for {
    unit is none or result.unit_for[order] is not none
  }

  claim every unit, order in original.order_for {
    order is none or result.order_for[unit] is not none
  }

  var ledger = copy original
  for unit in units {
    if is_wasted(ledger, unit) and trace_unit(ledger, unit) is :chain(swaps) {
      make_swaps(edit ledger, unit, swaps)
    }
  }

  ledger
}
