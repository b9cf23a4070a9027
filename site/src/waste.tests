import ./blood { Preset }
import ./expected
import ./issuing { issue }
import ./samples { Sketch, last_days_with, order, staircase, unit }
import ./year { OrderId, Year }

test "the staircase has one avoidable unit, one of oversupply, and one that outlasts the year" {
  ledger = staircase()
  expect [0, 1, 2, 3, 4].filter(id => is_wasted(ledger, Size(id))) == [0, 3]
  expect plan(ledger).avoidable == [0]
}

test "of two units with a chain to one missed order, only the later is avoidable" {
  units = [unit(:o_pos, 0, 2), unit(:o_pos, 1, 2), unit(:o_pos, 2, 5)]
  year = Year(units, [order(:o_pos, 2), order(:o_pos, 4)])
  expect plan(issue(year, Preset.plasma.substitutions(), 100)).avoidable == [1]
}

test "a unit that expires in the year's last minute is wasted, and one a day later isn't" {
  year = Year([unit(:o_pos, 362, 364), unit(:o_pos, 362, 365)], [])
  ledger = issue(year, Preset.plasma.substitutions(), 0)
  expect is_wasted(ledger, 0) and not is_wasted(ledger, 1)
}

test "a chain can pass through a unit that outlasts the year, but the plan starts none from one" {
  expect plan(last_days_with(unit(:a_pos, 361, 364))).best.unit_for == [some(1), some(0)]
  expect plan(last_days_with(unit(:a_pos, 361, 365))).best.unit_for == [some(0), none]
}

// The most orders that can be filled, by trying every unit that isn't taken for every order.
fn most_filled(ledger: Ledger, from: OrderId, taken: [UnitId]) -> Int {
  if from == ledger.unit_for.size { return 0 }
  var most = most_filled(ledger, from + 1, taken)
  for id in 0..ledger.order_for.size {
    if ledger.can_give(id, from) and not taken.has(id) {
      most = max(most, 1 + most_filled(ledger, from + 1, taken + [id]))
    }
  }

  most
}

test "the plan fills as many orders as the best of all assignments" (sketch: Sketch) {
  units = sketch.units[..min(sketch.units.size, 7)]
  orders = sketch.orders[..min(sketch.orders.size, 7)]
  ledger = Sketch { ..sketch, units, orders }.ledger()
  closing_stock = expected.on_shelf(ledger, 365 * 24 * 60)
  expect ledger.filled_count() + plan(ledger).avoidable.size
    == most_filled(ledger, 0, closing_stock)
}
