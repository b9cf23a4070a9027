// Picks the chain that a first-time reader sees.
import ./chains { Swap, trace_unit }
import ./ledger { Ledger }
import ./year { UnitId }

// Of these unused units, the one whose chain is easiest to follow on the chart.
pub fn clearest(ledger: Ledger, units: [UnitId]) -> UnitId? {
  units.max_by(unit => if trace_unit(ledger, unit) is :chain(swaps) {
    clarity(ledger, swaps)
  } else {
    0
  })
}

// A chain is clear if its swaps are well spread out in time, and it takes three to show the idea.
fn clarity(ledger: Ledger, swaps: [Swap]) -> Int {
  if swaps.size < 3 { return 0 }
  times = swaps.map(swap => ledger.year.orders[swap.order].time)
  gaps = List.filled_by(times.size - 1, i => times[i + 1] - times[i])
  (gaps.min() else 0) * swaps.size
}
