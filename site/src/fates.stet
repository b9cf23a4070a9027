// What became of each unit, in the terms that the page uses.
import ./ledger { Ledger }
import ./waste { is_wasted }
import ./year { UnitId }

// `short` is for the list, which has less room than a unit's panel.
pub table Fate | label: Str               | short: Str {
  issued       | "Issued"                 | "Issued"
  saved        | "Saved by swaps"         | "Saved"
  avoidable    | "Avoidable waste"        | "Avoidable waste"
  oversupply   | "Oversupply"             | "Oversupply"
  in_stock     | "In stock at year's end" | "In stock"
}

pub fn Fate.is_waste(self) -> Bool { self is :avoidable | :oversupply }

// The page can tell the story of any unit that was wasted in the year as it happened.
pub fn Fate.is_traceable(self) -> Bool { @is_waste() or self == :saved }

// `original` is the year as it happened, and `ledger` has the swaps that have been made since.
pub fn fates(original: Ledger, ledger: Ledger) -> List<Fate> {
  claim result.size == ledger.order_for.size
  claim every unit, fate in result { fate.is_waste() == is_wasted(ledger, unit) }
  claim every unit, fate in result {
    (fate == :avoidable) == waste.plan(ledger).avoidable.has(unit)
  }

  // A unit that's in use counts as saved just if it wasn't used in the year as it happened.
  claim every unit, fate in result {
    (fate == :issued) == (ledger.order_for[unit] is not none and not original.is_unused(unit))
      and (fate == :saved) == (ledger.order_for[unit] is not none and original.is_unused(unit))
  }

  avoidable = waste.plan(ledger).avoidable
  List.filled_by(ledger.order_for.size, unit => fate_of(unit, original, ledger, avoidable))
}

fn fate_of(unit: UnitId, original: Ledger, ledger: Ledger, avoidable: [UnitId]) -> Fate {
  if is_wasted(ledger, unit) {
    return if avoidable.has(unit) { :avoidable } else { :oversupply }
  }

  if ledger.is_unused(unit) { return :in_stock }
  if original.is_unused(unit) { :saved } else { :issued }
}
