import test_tabs { BrowserTab, css, open_tab }
import ./blood { Preset }
import ./driving { by_type_row, keep, select_unit, set_level, text_of, totals }
import ./expected { is_within }
import ./invent { invent }
import ./issuing { issue }
import ./kept { Choices, Setup }
import ./ledger { Ledger }
import ./model
import ./saving { after_steps, saves }
import ./waste

with test_tabs

test "with no levels, nothing is declined or topped up" {
  tab = open_tab("/")
  expect text_of(tab, ".by-type th")
    == "Type | Arrived | Declined | Topped up | Expired | Missed | Substituted"
  expect text_of(tab, ".by-type h3") == "By type: November"
  expect by_type_row(tab, "Total") == "106 0 0 11 17 35"
  tab.click("All year")
  expect by_type_row(tab, "A+") == "432 0 0 89 27 55"
    and by_type_row(tab, "Total") == "1,253 0 0 275 147 241"
}

test "the rows follow the levels, the period and the swaps" {
  tab = open_tab("/")
  set_level(tab, "A+", 2, 3)
  expect by_type_row(tab, "A+") == "38 6 9 2 3 3"
  tab.click("All year")
  expect by_type_row(tab, "A+") == "408 118 94 45 13 33"
  tab.click("Save this period's 46 avoidable units")
  expect totals(tab) == "0 | 193 | 89" and by_type_row(tab, "Total") == "1,229 118 94 193 89 247"
}

test "the rows stay with the period when a chain widens the chart" {
  tab = open_tab("/")
  tab.click("March")
  select_unit(tab, 308)
  expect tab.attribute("Cursor", "max") == "{97 * 24}"  // That's the end of Apr 7.
  expect text_of(tab, ".by-type h3") == "By type: March"
  expect by_type_row(tab, "Total") == "109 0 0 39 6 11"
}

// Arrivals are worked out from the offer here, and not counted, so that the two have to balance.
fn counted(ledger: Ledger, type: BloodType, first: Int, last: Int) -> List<Int> {
  (units, orders) = (ledger.year.units, ledger.year.orders)
  [offered, declined, topped_up] = [
    invent(6, 105).units,
    ledger.year.declined,
    units.filter(unit => unit.is_top_up),
  ].map(
    some_units => some_units.count(it => it.type == type and is_within(it.arrives, first, last))
  ) else panic("there are three lists")
  [
    offered - declined + topped_up,
    declined,
    topped_up,
    expected.expired(ledger, first, last).count(id => units[id].type == type),
    expected.missed(ledger, first, last).count(id => orders[id].type == type),
    expected.orders_in(ledger, first, last).count(
      id => orders[id].type == type
        and ledger.unit_for[id] is some(unit)
        and units[unit].type != type
    ),
  ]
}

fn check_rows(tab: BrowserTab, ledger: Ledger, first: Int, last: Int) {
  var total = [0; 6]
  for type in BloodType.all {
    counts = counted(ledger, type, first, last)
    expect by_type_row(tab, type.label) == counts.map(count => count.with_commas()).join(" ")
    for column, count in counts { total[column] += count }
  }

  expect by_type_row(tab, "Total") == total.map(count => count.with_commas()).join(" ")
}

test "every row matches a separate count, under levels for every type and after swaps" {
  set_time_limit(2m)
  levels = model.draw_levels(each(1, 2))
  original = issue(invent(6, 105), Preset.plasma.substitutions(), 50, levels: levels)
  saved = waste.plan(original).avoidable
  expect saved.size > 0 and original.year.declined.size > 0
  tab = open_tab("/")
  keep(tab, Choices().with_setup(Setup { levels }).with_saved(saved))
  for (button, first, last) in [("January", 0, 30), ("December", 334, 364), ("All year", 0, 364)] {
    tab.click(button)
    check_rows(tab, after_steps(original, saves(saved)), first, last)
  }
}
