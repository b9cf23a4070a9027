import ./blood { Preset }
import ./issuing { issue }
import ./samples { Sketch, order, staircase, unit }
import ./year { Year }

const staircase_chain: List<Swap> = [
  Swap { unit: 0, order: 0 },
  Swap { unit: 1, order: 1 },
  Swap { unit: 2, order: 2 },
]

test "a chain passes through other types to an order that comes after the unit has expired" {
  var ledger = staircase()
  expect trace_unit(ledger, 0) == :chain(staircase_chain)
  make_swaps(edit ledger, 0, staircase_chain)
  expect ledger.unit_for == [some(0), some(1), some(2)]
}

test "a unit that no order accepts has nothing to try" {
  expect trace_unit(staircase(), 3) == :no_chain([])
}

test "a swap that leads to no missed order isn't a chain" {
  year = Year([unit(:o_pos, 0, 3), unit(:o_pos, 0, 4)], [order(:o_pos, 1), order(:o_pos, 5)])
  ledger = issue(year, Preset.plasma.substitutions(), 0)
  expect trace_unit(ledger, 1) == :no_chain([0])
}

test "a chain can spend a fresher unit first, to keep a scarcer one for later" {
  year = Year([unit(:ab_pos, 0, 3), unit(:a_pos, 1, 4)], [order(:o_pos, 2), order(:b_pos, 3)])
  ledger = issue(year, Preset.plasma.substitutions(), 0)
  expect trace_unit(ledger, 1) == :chain([Swap { unit: 1, order: 0 }, Swap { unit: 0, order: 1 }])
}

// The fewest swaps that reach a missed order, by widening a set of free units a swap at a time.
fn fewest_swaps(ledger: Ledger, start: UnitId) -> Int? {
  var free: List<UnitId> = [start]
  for swaps in 1..=ledger.unit_for.size {
    var freed = List<UnitId>()
    for order_id, filler in ledger.unit_for {
      if free.any(id => ledger.can_give(id, order_id)) { freed.push(filler else return swaps) }
    }

    free = freed
  }

  none
}

test "the chain that's found is as short as any" (sketch: Sketch) {
  ledger = sketch.ledger()
  for start in 0..ledger.order_for.size {
    if not ledger.is_unused(start) { continue }
    length: Int? = if trace_unit(ledger, start) is :chain(swaps) { swaps.size } else { none }
    expect length == fewest_swaps(ledger, start)
  }
}
