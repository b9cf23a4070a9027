import ./blood { Preset }
import ./calendar { day_of }
import ./issuing { issue }
import ./waste { is_wasted, plan }

test "a seed always gives the same year, and another seed a different one" {
  expect invent(1, 100) == invent(1, 100)
  expect invent(1, 100).orders != invent(2, 100).orders
}

test "more supply adds units, and changes nothing else" {
  (lean, ample) = (invent(1, 90), invent(1, 120))
  expect lean.orders == ample.orders
  expect lean.units.size < ample.units.size
  expect lean.units.all(unit => ample.units.has(unit))
}

test "the units offered are in proportion to the supply" {
  supply = each(70, 105, 140)
  typical = invent(6, 100).units.size
  expect (invent(6, supply).units.size * 100 - typical * supply).abs() < typical * 2
}

test "every unit and order has a place on the page" {
  year = invent(each(1, 2, 3), each(70, 140))
  expect year.orders.all(order => 0 <= order.time < year_end)
  expect year.units.any(unit => unit.arrives < 0)
  for unit in year.units {
    expect unit.arrives < year_end and unit.expires >= 0
    expect day_of(unit.expires) - day_of(unit.arrives) <= most_days_left
    expect unit.expires.floor_mod(day) == day - 1
  }
}

test "an ordinary year has avoidable waste, oversupply and orders that nothing could fill" {
  ledger = issue(invent(each(1, 2, 3), 105), Preset.plasma.substitutions(), 40)
  avoidable = plan(ledger).avoidable.size
  wasted = List.filled_by(ledger.order_for.size, id => is_wasted(ledger, id)).count(it => it)
  expect 10 < avoidable < wasted
  expect avoidable < ledger.unit_for.size - ledger.filled_count()
}
