import ./blood { Preset }
import ./calendar { year_end }
import ./invent { invent }
import ./issuing { issue }
import ./samples { Sketch, last_days_with, order, staircase, unit }
import ./stock
import ./waste { plan }
import ./year { Year }

test "only a wasted unit that has a chain is saved, and only once" {
  expect after_steps(staircase(), saves([1, 3, 4, 99])) == staircase()
  expect after_steps(staircase(), saves([0, 0])).unit_for == [some(0), some(1), some(2)]
}

test "only a saved unit is taken back, and only once" {
  saved = after_steps(staircase(), [:save(0)])
  expect after_steps(staircase(), [:save(0), :take_back(each(1, 2, 3, 4, 99))]) == saved
  expect after_steps(staircase(), [:take_back(0), :save(0), :take_back(0), :take_back(0)])
    == staircase()
  expect after_steps(staircase(), [:save(0), :take_back(0), :save(0)]) == saved
}

test "closing stock isn't saved, even if it has a chain" {
  ledger = last_days_with(unit(:a_pos, 361, 365))
  expect trace_unit(ledger, 1) is :chain(_)
  expect after_steps(ledger, saves([1])) == ledger
}

test "units are saved in the order that's given, each by the chain that's left for it" {
  units = [unit(:o_pos, 0, 2), unit(:o_pos, 1, 2), unit(:o_pos, 2, 5)]
  year = Year(units, [order(:o_pos, 2), order(:o_pos, 4)])
  ledger = issue(year, Preset.plasma.substitutions(), 100)
  expect after_steps(ledger, saves([0, 1])).unit_for == [some(0), some(2)]
  expect after_steps(ledger, saves([1, 0])).unit_for == [some(1), some(2)]
}

test "saving some avoidable units leaves just the others avoidable" (sketch: Sketch, skipped: u8) {
  ledger = sketch.ledger()
  avoidable = plan(ledger).avoidable
  left = avoidable.filter(unit => (skipped >> (unit % 8)) & 1 == 1)
  chosen = avoidable.filter(unit => not left.has(unit)).reversed()
  expect plan(after_steps(ledger, saves(chosen))).avoidable == left
}

test "saving any unit that has a chain leaves one fewer avoidable, unless it's closing stock" (
  sketch: Sketch,
) {
  ledger = sketch.ledger()
  for unit in 0..ledger.order_for.size {
    if not ledger.is_unused(unit) or trace_unit(ledger, unit) is :no_chain(_) { continue }
    is_closing_stock = ledger.year.units[unit].expires >= year_end
    after = after_steps(ledger, saves([unit]))
    expect (after == ledger) == is_closing_stock
    expect plan(after).avoidable.size == plan(ledger).avoidable.size - Int(not is_closing_stock)
  }
}

// A swap can keep a unit on the shelf for longer, and a shortest chain could keep it there past a
// missed order for the sake of a later one. The page says that this never happens.
test "after swaps too, an order is missed only if nothing acceptable is on the shelf" {
  set_time_limit(2m)
  original = issue(invent(each(6, 7, 8), 105), each(Preset.all).substitutions(), 50)
  ledger = after_steps(original, saves(plan(original).avoidable))
  stays = stock.stays(ledger)
  for id, wanted in ledger.year.orders {
    if ledger.unit_for[id] is not none { continue }
    on_shelf = stays.filter(stay => stay.arrives <= wanted.time < stay.leaves)
    expect not on_shelf.any(stay => ledger.substitutions.allows(stay.type, wanted.type))
  }
}
