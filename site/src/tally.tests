import ./expected
import ./fates { fates }
import ./samples { Sketch, staircase }

test "waste counts on the day that it expires, and a missed order on its own day" {
  ledger = staircase()
  all = fates(ledger, ledger)
  expect tally(ledger, all, Period.between(0, 1))
    == Tally { avoidable: 0, oversupply: 0, saved: 0, missed: 0 }
  expect tally(ledger, all, Period.between(2, 5))
    == Tally { avoidable: 1, oversupply: 0, saved: 0, missed: 0 }
  expect tally(ledger, all, Period.between(6, 364))
    == Tally { avoidable: 0, oversupply: 1, saved: 0, missed: 1 }
}

test "a period's counts match a count from the year's events" (sketch: Sketch) {
  ledger = sketch.ledger()
  for period in sketch.periods() {
    found = tally(ledger, fates(ledger, ledger), period)
    expect expected.split(ledger, period.first, period.last)
      == ["{found.avoidable} avoidable", "{found.oversupply} oversupply", "{found.missed} missed"]
  }
}
