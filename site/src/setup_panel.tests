import test_tabs { BrowserTab, css, open_tab }
import ./blood { BloodType, Preset }
import ./driving { select_unit, text_of, totals }
import ./expected { totals_under }
import ./invent { invent }
import ./issuing { issue }

with test_tabs

fn table_pressed(tab: BrowserTab) -> Text { text_of(tab, ".presets [aria-pressed='true']") }

test "a row is what an order accepts, and its own type can't be unticked" {
  tab = open_tab("/")
  expect tab.count(css(".substitutions tbody tr:nth-child(1) input:checked")) == 8
  expect tab.count(css(".substitutions tbody tr:nth-child(8) input:checked")) == 1
  expect tab.is_checked("Give AB− for O+") and not tab.is_checked("Give O+ for AB−")
  expect BloodType.all.all(type => tab.is_disabled("Give {type.label} for {type.label}"))
}

test "each box is under its unit's type and beside its order's, and shows what the table allows" {
  tab = open_tab("/")
  units = tab.texts(css(".substitutions thead .types th"))
  orders = tab.texts(css(".substitutions tbody th"))
  for order in BloodType.all {
    for unit in BloodType.all {
      box = css(
        ".substitutions tbody tr:nth-child({Int(order) + 1}) td:nth-of-type({Int(unit) + 1}) input"
      )
      expect tab.name_of(box)
        == "Give {units[Int(unit)]} for {orders[Int(order)]}"
        == "Give {unit.label} for {order.label}"
      expect tab.is_checked(box) == Preset.plasma.substitutions().allows(unit, order)
    }
  }
}

test "ticking a box replays the year, and unticking it restores the preset" {
  tab = open_tab("/")
  var substitutions = Preset.plasma.substitutions()
  before = totals_under(substitutions)
  expect totals(tab) == before
  tab.click("Give O+ for A+")
  substitutions.set(:o_pos, :a_pos, true)
  expect totals(tab) == totals_under(substitutions) and totals(tab) != before
  expect table_pressed(tab) == "Your table"
  tab.click("Give O+ for A+")
  expect totals(tab) == before
  expect table_pressed(tab) == "Plasma-compatible"
}

test "a chain stops using a substitution once it's forbidden" {
  tab = open_tab("/")
  expect tab.has_text(css(".steps"), "(AB+) takes the A+ order")
  tab.click("Give AB+ for A+")
  expect not tab.has_text(css(".trace"), "(AB+) takes the A+ order")
  tab.click("Same type only")
  tab.click("All year")
  expect tab.count(css(".order.substituted")) == 0
  expect totals(tab) == totals_under(Preset.same_type.substitutions())
}

test "the sliders replay the year, and follow Undo" {
  tab = open_tab("/")
  plasma = Preset.plasma.substitutions()
  tab.type("Supply", "70")
  tab.type("Hasty issues", "0")
  expect totals(tab) == totals_under(plasma, supply: 70, haste: 0)
  tab.click("Undo")
  expect totals(tab) == totals_under(plasma, supply: 70)
  expect text_of(tab, ".lever b") == "70% | 50%" and tab.value("Hasty issues") == "50"
}

// A slider sends its change when it's let go, which here is when the focus leaves it.
fn slide(tab: BrowserTab, label: Str, percent: Int) {
  tab.type(label, "{percent}")
  tab.focus("Another year")
}

test "every step of the haste gives its own year, up to 100%" {
  set_time_limit(2m)
  tab = open_tab("/")
  for haste in 0..=100 by 5 {
    slide(tab, "Hasty issues", haste)
    expect totals(tab) == totals_under(Preset.plasma.substitutions(), haste: haste)
  }

  expect totals(tab) == "91 | 219 | 182"
}

test "every step of the supply gives its own year, up to 140%" {
  set_time_limit(2m)
  tab = open_tab("/")
  for supply in 70..=140 by 5 {
    slide(tab, "Supply", supply)
    expect totals(tab) == totals_under(Preset.plasma.substitutions(), supply: supply)
  }
}

test "each setting keeps the others, and they all outlast a reload" {
  tab = open_tab("/")
  slide(tab, "Hasty issues", 85)
  tab.click("Another year")
  tab.click("Any group, Rh kept")
  slide(tab, "Supply", 120)
  slide(tab, "Hasty issues", 80)
  tab.click("Another year")
  tab.click("Give O+ for O−")
  var substitutions = Preset.any_group.substitutions()
  substitutions.set(:o_pos, :o_neg, true)
  wanted = totals_under(substitutions, seed: 8, supply: 120, haste: 80)
  expect totals(tab) == wanted
  tab.reload()
  expect totals(tab) == wanted and text_of(tab, ".lever b") == "120% | 80%"
}

test "a change of setup clears the swaps and says so, and Undo brings them back" {
  tab = open_tab("/")
  tab.click("Make the swaps")
  tab.click("Plasma-compatible")
  expect tab.count(css(".unit.saved")) == 1
  tab.click("Another year")
  expect totals(tab) == totals_under(Preset.plasma.substitutions(), seed: 7)
  expect tab.is_visible("The year was replayed without your swaps. Undo brings them back.")
  expect tab.count(css(".unit.saved")) == 0
  tab.click("Undo")
  expect tab.count(css(".unit.saved")) == 1
}

test "a selected unit that the new setup doesn't have is no longer shown" {
  tab = open_tab("/")
  tab.click("Another year")
  expect tab.is_visible("Could it have been saved?")
  tab.click("Start over")
  expect tab.is_disabled("Start over")
  select_unit(tab, 1094)
  tab.type("Supply", "70")
  expect tab.is_visible("Could it have been saved?")
}

test "the year can shrink while its last units are on the screen" {
  set_time_limit(2m)
  tab = open_tab("/")
  tab.type("Supply", "140")
  tab.click("December")
  tab.click(css(".waste-list tbody tr:has(button):nth-last-child(3) button"))
  tab.type("Supply", "70")
  tab.click("Another year")
  ledger = issue(invent(7, 70), Preset.plasma.substitutions(), 50)
  expect text_of(tab, ".balance") == expected.balance(ledger, 334, 364)
  expect tab.count(css(".unit .expiry")) == expected.expired(ledger, 334, 364).size
  expect tab.count(css(".order.missed")) == expected.missed(ledger, 334, 364).size
}

test "a hand-made table outlasts a ready-made one, a reload and another change of rules" {
  tab = open_tab("/")
  expect tab.is_disabled("Your table")
  tab.click("Give O+ for A+")
  tab.click("Give A+ for AB+")
  expect totals(tab) == "53 | 198 | 123" and table_pressed(tab) == "Your table"
  tab.click("Anything")
  expect totals(tab) == "41 | 154 | 67" and table_pressed(tab) == "Anything"
  tab.reload()
  slide(tab, "Hasty issues", 0)
  tab.click("Your table")
  expect tab.is_checked("Give O+ for A+") and tab.is_checked("Give A+ for AB+")
  expect totals(tab) == "32 | 198 | 102"
}

test "a newer hand-made table replaces yours, but a box that gives a ready-made one doesn't" {
  tab = open_tab("/")
  tab.click("Give O+ for A+")
  expect totals(tab) == "50 | 213 | 135"
  tab.click("Same type only")
  expect totals(tab) == "31 | 446 | 350"
  tab.click("Give O− for O+")
  expect totals(tab) == "30 | 424 | 327"
  tab.click("Give O− for O+")
  expect table_pressed(tab) == "Same type only"
  tab.click("Your table")
  expect totals(tab) == "30 | 424 | 327"
}

test "starting over forgets your table, and Undo brings it back" {
  tab = open_tab("/")
  tab.click("Give O+ for A+")
  tab.click("Anything")
  tab.click("Start over")
  expect totals(tab) == "56 | 219 | 147" and tab.is_disabled("Your table")
  tab.click("Undo")
  tab.click("Your table")
  expect totals(tab) == "50 | 213 | 135"
}

test "your table clears the swaps and says so, unless it's in use already" {
  tab = open_tab("/")
  tab.click("Give O+ for A+")
  tab.click(css(".rescue-all"))
  tab.click("Your table")
  expect tab.count(css(".lede .saved")) == 1
  tab.click("Anything")
  tab.click(css(".rescue-all"))
  tab.reload()
  tab.click("Your table")
  expect tab.count(css(".lede .saved")) == 0
  expect tab.is_visible("The year was replayed without your swaps. Undo brings them back.")
}
