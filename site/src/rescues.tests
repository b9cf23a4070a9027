import ./calendar { year_end }
import ./samples { Sketch, staircase }
import ./waste { plan }

test "only a wasted unit that has a chain is saved, and only once" {
  expect rescue(staircase(), [1, 3, 4, 99]) == staircase()
  expect rescue(staircase(), [0, 0]).unit_for == [some(0), some(1), some(2)]
}

test "saving some avoidable units leaves just the others avoidable" (sketch: Sketch, skipped: u8) {
  ledger = sketch.ledger()
  avoidable = plan(ledger).avoidable
  left = avoidable.filter(unit => (skipped >> (unit % 8)) & 1 == 1)
  chosen = avoidable.filter(unit => not left.has(unit)).reversed()
  expect plan(rescue(ledger, chosen)).avoidable == left
}

test "saving any unit that has a chain leaves one fewer avoidable, unless it's closing stock" (
  sketch: Sketch,
) {
  ledger = sketch.ledger()
  for unit in 0..ledger.order_for.size {
    if not ledger.is_unused(unit) or trace_unit(ledger, unit) is :no_chain(_) { continue }
    if ledger.year.units[unit].expires < year_end {
      expect plan(rescue(ledger, [unit])).avoidable.size == plan(ledger).avoidable.size - 1
    } else {
      expect rescue(ledger, [unit]) == ledger
    }
  }
}
