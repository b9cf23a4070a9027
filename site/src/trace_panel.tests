import test_tabs { BrowserTab, css, open_tab }
import ./blood { Preset }
import ./calendar { day, hour, time_text }
import ./chains { make_swaps, trace_unit }
import ./driving { dot_of, filler_of, keep, number, select_unit, text_of }
import ./expected { first_ledger }
import ./invent { invent }
import ./issuing { issue }
import ./kept { Choices, Setup }
import ./ledger { Ledger }

with test_tabs

test "the page opens on a chain, told swap by swap" {
  tab = open_tab("/")
  expect text_of(tab, "#period, .trace h2, .verdict")
    == "November | Unit 1090, AB+ | Avoidable waste"
  expect text_of(tab, ".dates dd") == "Tue Nov 10, 09:30 | Fri Nov 13, 23:59"
  expect text_of(tab, ".trace h3") == "5 swaps would have saved it"
  expect tab.texts(css(".swaps p")) == [
    "Unit 1090 (AB+) takes the A+ order of Tue Nov 10, 18:36, which frees unit 1089.",
    "Unit 1089 (A+) takes the O+ order of Sat Nov 14, 21:48, which frees unit 1104.",
    "Unit 1104 (O+) takes the O+ order of Tue Nov 17, 14:55, which frees unit 1115.",
    "Unit 1115 (O+) takes the O+ order of Sat Nov 21, 08:32, which frees unit 1125.",
    "Unit 1125 (A−) fills the missed A+ order of Tue Nov 24, 09:16.",
  ]
  expect tab.count(css(".rivalry")) == 0
}

// Whether the halo is over the whole of this unit's line.
fn is_haloed(tab: BrowserTab, unit: UnitId) -> Bool {
  life = "[data-unit='{unit}'] .life"
  ["x1", "x2", "y1", "y2"].all(
    name => number(tab, ".halo", name) == number(tab, life, name) == number(tab, ".core", name)
  )
}

fn check_staircase(tab: BrowserTab, swaps: [Swap]) {
  expect tab.count(css(".stair")) == swaps.size and tab.count(css(".goal")) == 1
  expect is_haloed(tab, swaps[0].unit)
  numerals = List.filled_by(swaps.size, i => "{i + 1}")
  expect tab.texts(css(".swap-number")) == numerals and tab.texts(css(".numeral")) == numerals
  for i, swap in swaps {
    (dot, life) = (dot_of(swap.order), "[data-unit='{swap.unit}'] .life")
    (x, y) = (number(tab, dot, "cx"), number(tab, life, "y1"))
    (stair, badge) = (".stair:nth-of-type({i + 2})", ".swap-number:nth-of-type({i + 1})")
    expect number(tab, "{stair} .riser", "x1") == x and number(tab, "{stair} .riser", "y1") == y
    expect number(tab, "{stair} .riser", "y2") == number(tab, dot, "cy")
    expect number(tab, badge, "x") == x and number(tab, badge, "y") == y
    if i > 0 {
      expect number(tab, "{stair} .tread", "x1") == number(tab, life, "x2")
      expect number(tab, "{stair} .tread", "x2") == x
    }
  }
}

test "the staircase joins each unit's line to the dot of the order that it takes" {
  tab = open_tab("/")
  ledger = first_ledger()
  units: List<UnitId> = [1089, 1088, 1103, 1114, 1124]
  missed_time = 327 * day + 9 * hour + 16
  missed = ledger.year.orders.find_where(order => order.time == missed_time)
  var swaps = List<Swap>()
  for i, unit in units {
    order = if i < 4 { ledger.order_for[units[i + 1]] } else { missed }
    swaps.push(Swap { unit, order: order else panic("the chain has this order") })
  }

  check_staircase(tab, swaps)
}

test "a saved unit can be selected again, and ends where it was issued" {
  tab = open_tab("/")
  tab.click("Make the swaps")
  tab.press("escape")
  select_unit(tab, 1090)
  expect text_of(tab, ".verdict, .dates dt, .dates dd")
    == "Saved by swaps | Arrived | Tue Nov 10, 09:30 | Issued | Tue Nov 10, 18:36"
  expect is_haloed(tab, 1089) and tab.count(css(".stair")) == 0
  expect tab.attribute(css("progress"), "max") == "56"
}

test "a chain grows once the missed order that it led to has been filled" {
  tab = open_tab("/")
  select_unit(tab, 1118)
  expect tab.texts(css(".swaps p")) == [
    "Unit 1118 (A−) takes the O+ order of Sat Nov 21, 08:32, which frees unit 1125.",
    "Unit 1125 (A−) fills the missed A+ order of Tue Nov 24, 09:16.",
  ]
  select_unit(tab, 1090)
  tab.click("Make the swaps")
  select_unit(tab, 1118)
  expect text_of(tab, ".trace h3") == "3 swaps would have saved it"
  expect tab.texts(css(".swaps p")) == [
    "Unit 1118 (A−) takes the O+ order of Fri Nov 20, 07:10, which frees unit 1117.",
    "Unit 1117 (AB+) takes the O+ order of Mon Nov 23, 12:01, which frees unit 1134.",
    "Unit 1134 (B+) fills the missed B+ order of Thu Nov 26, 14:21.",
  ]
}

// A chain's words. Each swap frees the next one's unit, so this needn't look up who had the order.
fn told(ledger: Ledger, swaps: [Swap]) -> List<Text> {
  var lines = List<Text>()
  for i, swap in swaps {
    order = ledger.year.orders[swap.order]
    who = "Unit {swap.unit + 1} ({ledger.year.units[swap.unit].type.label})"
    what = "{order.type.label} order of {time_text(order.time)}"
    lines.push(
      if swaps.get(i + 1) is some(next) {
        "{who} takes the {what}, which frees unit {next.unit + 1}."
      } else {
        "{who} fills the missed {what}."
      }
    )
  }

  lines
}

// Unit 156's chain takes an order that has changed hands, and 185's takes one that was once missed.
test "when one chain follows another, the swaps that are made are the ones that were shown" {
  set_time_limit(2m)
  tab = open_tab("/")
  tab.click("February")
  original = first_ledger()
  var ledger = copy original, retaken = List<UnitId?>()
  for unit in [130, 155, 182, 183, 184] {
    :chain(swaps) = trace_unit(ledger, Size(unit)) else panic("each of these has a chain")
    for swap in swaps {
      first_filler = original.unit_for[swap.order]
      if ledger.unit_for[swap.order] != first_filler { retaken.push(first_filler) }
    }

    select_unit(tab, unit + 1)
    expect tab.texts(css(".swaps p")) == told(ledger, swaps)
    check_staircase(tab, swaps)
    tab.click("Make the swaps")
    make_swaps(edit ledger, Size(unit), swaps)
    for swap in swaps { expect filler_of(tab, dot_of(swap.order)) == swap.unit + 1 }

    changed =
      expected.orders_in(ledger, 31, 58).count(id => ledger.unit_for[id] != original.unit_for[id])
    expect tab.count(css(".order.swapped")) == changed
  }

  expect retaken == [some(158), none]
}

test "a unit loses its chain when others have filled the missed orders within its reach" {
  tab = open_tab("/")
  tab.click("February")
  select_unit(tab, 163)
  expect tab.is_visible("Make the swaps")
  for unit in [131, 156] {
    select_unit(tab, unit)
    tab.click("Make the swaps")
  }

  select_unit(tab, 163)
  expect text_of(tab, ".verdict, .trace h3") == "Oversupply | Your swaps have left it no chain"
  expect text_of(tab, ".reason")
    == "It could have been saved in the year as it happened. Swaps that start from it now reach 22 orders, but none that's still missed. Those in view are ringed."
  expect tab.count(css(".dead-end")) == 22 and not tab.is_visible("Make the swaps")
}

fn is_called_chainless(tab: BrowserTab, unit: UnitId) -> Bool {
  select_unit(tab, unit + 1)
  tab.is_visible("No swaps lead from it to a missed order")
}

test "whether a unit ever had a chain doesn't change with the swaps that are made" {
  set_time_limit(2m)
  tab = open_tab("/")
  tab.click("April")
  wasted = expected.expired(first_ledger(), 90, 119)
  chainless = wasted.filter(unit => is_called_chainless(tab, unit))
  tab.click("All year")
  tab.click(css(".save-period"))
  tab.click("April")
  expect wasted.filter(unit => is_called_chainless(tab, unit)) == chainless

  // Some never had a chain, and some of those that did are still wasted.
  expect 0 < chainless.size < wasted.size - tab.count(css(".unit.saved"))
}

test "a unit with no chain says why" {
  tab = open_tab("/")
  tab.click("April")
  select_unit(tab, 412)
  expect text_of(tab, ".verdict, .trace h3")
    == "Oversupply | No swaps lead from it to a missed order"
  expect text_of(tab, ".reason") == "No order that accepts O+ came while it was in date."
  select_unit(tab, 365)
  expect tab.has_text(css(".reason"), "can reach 3 orders, but none that was missed")
  expect tab.count(css(".dead-end")) == 3 and tab.count(css(".stair")) == 0
}

test "a unit that can reach just one order isn't said to have had none" {
  tab = open_tab("/")
  tab.click("March")
  select_unit(tab, 316)
  expect tab.has_text(css(".reason"), "can reach 1 order, but none that was missed")
}

test "oversupply is explained however short its chain is" {
  tab = open_tab("/")
  select_unit(tab, 1060)
  expect text_of(tab, ".verdict, .trace h3") == "Oversupply | 2 swaps would have saved it"
  expect tab.count(css(".rivalry")) == 1
}

test "the rings are around the orders that a unit with no chain can reach" {
  tab = open_tab("/")
  tab.click("April")
  select_unit(tab, 365)
  :no_chain(reached) = trace_unit(first_ledger(), 364) else panic("that unit has no chain")
  expect tab.count(css(".dead-end")) == reached.size > 0
  for order in reached {
    dot = css(dot_of(order))
    (x, y) = (tab.attribute(dot, "cx") else "", tab.attribute(dot, "cy") else "")
    expect tab.count(css(".dead-end[cx='{x}'][cy='{y}']")) == 1
  }
}

test "the chart widens for a chain that leaves the period, and the figures don't" {
  tab = open_tab("/")
  tab.click("March")
  select_unit(tab, 308)
  expect text_of(tab, ".verdict") == "Oversupply" and tab.count(css(".rivalry")) == 1

  // The missed order is at 20:09 on the 37th of the 38 days from March 1.
  expect (number(tab, ".goal", "cx") - 100.0 * (36.0 + 20.15 / 24.0) / 38.0).abs() < 0.001
  expect tab.texts(css(".waste-split p")) == expected.split(first_ledger(), 59, 89)
  expect text_of(tab, ".balance") == expected.balance(first_ledger(), 59, 89)
  expect text_of(tab, ".save-period") == "Save this period's 2 avoidable units"
  expect tab.count(css(".waste-list tbody button")) == expected.expired(first_ledger(), 59, 89).size
  expect (number(tab, ".margin[x]", "x") - 100.0 * 31.0 / 38.0).abs() < 0.001
  tab.click("Zoom to fit")
  expect text_of(tab, "#period, .trace h2") == "Mar 24 to Apr 7 | Unit 308, A−"
}

// Unit 81 arrived on Jan 19 and expired on Jan 21, and its chain reaches back to Jan 16.
test "the chart also fits a chain that runs back to before its unit arrived" {
  tab = open_tab("/")
  tab.click("January")
  select_unit(tab, 81)
  tab.click("Zoom to fit")
  expect text_of(tab, "#period") == "Jan 16 to Jan 22"
}

test "the selection goes on Escape, by its button, or with its period" {
  tab = open_tab("/")
  tab.click("All year")
  expect tab.count(css(".stair")) == 5
  match each(0, 1, 2) {
    0 => tab.press("escape")
    1 => tab.click("Clear the selection")
    else => tab.click("May")
  }

  expect tab.is_visible("Could it have been saved?") and tab.count(css(".chain")) == 0
}

test "a unit can be selected from the shelf" {
  tab = open_tab("/")
  tab.click("Trace unit 1094 from the shelf")
  expect text_of(tab, ".trace h2") == "Unit 1094, A+"
}

// It could take an order from unit 1253, which outlasts the year, and then neither would be wasted.
test "a unit that could only stand in for closing stock isn't said to be past saving" {
  tab = open_tab("/")
  tab.click("December")
  select_unit(tab, 1256)
  expect text_of(tab, ".verdict, .trace h3")
    == "Oversupply | No swaps lead from it to a missed order"
  expect text_of(tab, ".reason")
    == "Swaps that start from it can reach 9 orders, but none that was missed. Those in view are ringed. Using it would only have left another unit unused."
  expect text_of(tab, ".waste-split p") == "2 avoidable | 14 oversupply | 18 missed"
}

// The orders that swaps from a unit can reach, found without the page's search.
fn orders_reached(ledger: Ledger, start: UnitId) -> List<Size> {
  var free: List<UnitId> = [start], reached = List<Size>()
  while free.pop() is some(unit) {
    for order in 0..ledger.unit_for.size {
      if reached.has(order) or not ledger.can_give(unit, order) { continue }
      reached.push(order)
      if ledger.unit_for[order] is some(freed) { free.push(freed) }
    }
  }

  reached
}

// It's at the year's end that swaps can use a unit, and waste no other, without a missed order.
test "a heading says that a unit could be saved, or just that it leads to no missed order" {
  set_time_limit(2m)
  seed = each(6, 7, 15)
  tab = open_tab("/")
  keep(tab, Choices().with_setup(Setup { seed: u32(seed) }))
  tab.click("December")
  ledger = issue(invent(seed, 105), Preset.plasma.substitutions(), 50)
  var stand_ins = 0
  for unit in expected.expired(ledger, 334, 364) {
    select_unit(tab, unit + 1)
    fillers = orders_reached(ledger, unit).map(order => ledger.unit_for[order])
    if fillers.has(none) {
      expect text_of(tab, ".trace h3").ends_with(" would have saved it")
      continue
    }

    expect text_of(tab, ".verdict, .trace h3")
      == "Oversupply | No swaps lead from it to a missed order"
    stand_ins += Int(
      fillers.any(it => it is some(id) and ledger.year.units[id].expires >= 365 * day)
    )
  }

  expect stand_ins > 0
}
