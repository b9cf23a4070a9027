import test_tabs { css, open_tab }
import ./blood { Preset }
import ./driving { select_unit, slide, text_of, totals }
import ./expected { totals_under }
import ./invent { invent }
import ./issuing { issue }

with test_tabs

test "the sliders replay the year, and follow Undo" {
  tab = open_tab("/")
  plasma = Preset.plasma.substitutions()
  tab.type("Supply", "70")
  tab.type("Hasty issues", "0")
  expect totals(tab) == totals_under(plasma, supply: 70, haste: 0)
  tab.click("Undo")
  expect totals(tab) == totals_under(plasma, supply: 70)
  expect text_of(tab, ".lever b") == "70% | 50%" and tab.value("Hasty issues") == "50"
}

test "every step of the haste gives its own year, up to 100%" {
  set_time_limit(2m)
  tab = open_tab("/")
  for haste in 0..=100 by 5 {
    slide(tab, "Hasty issues", haste)
    expect totals(tab) == totals_under(Preset.plasma.substitutions(), haste: haste)
  }

  expect totals(tab) == "91 | 219 | 182"
}

test "every step of the supply gives its own year, up to 140%" {
  set_time_limit(2m)
  tab = open_tab("/")
  for supply in 70..=140 by 5 {
    slide(tab, "Supply", supply)
    expect totals(tab) == totals_under(Preset.plasma.substitutions(), supply: supply)
  }
}

test "each setting keeps the others, and they all outlast a reload" {
  tab = open_tab("/")
  slide(tab, "Hasty issues", 85)
  tab.click("Another year")
  tab.click("Any group, Rh kept")
  slide(tab, "Supply", 120)
  slide(tab, "Hasty issues", 80)
  tab.click("Another year")
  tab.click("Give O+ for O−")
  var substitutions = Preset.any_group.substitutions()
  substitutions.set(:o_pos, :o_neg, true)
  wanted = totals_under(substitutions, seed: 8, supply: 120, haste: 80)
  expect totals(tab) == wanted
  tab.reload()
  expect totals(tab) == wanted and text_of(tab, ".lever b") == "120% | 80%"
}

test "a change of setup clears the swaps and says so, and Undo brings them back" {
  tab = open_tab("/")
  tab.click("Make the swaps")
  tab.click("Plasma-compatible")
  expect tab.count(css(".unit.saved")) == 1
  tab.click("Another year")
  expect totals(tab) == totals_under(Preset.plasma.substitutions(), seed: 7)
  expect tab.is_visible("The year was replayed without your swaps. Undo brings them back.")
  expect tab.count(css(".unit.saved")) == 0
  tab.click("Undo")
  expect tab.count(css(".unit.saved")) == 1
}

test "a selected unit that the new setup doesn't have is no longer shown" {
  tab = open_tab("/")
  tab.click("Another year")
  expect tab.is_visible("Could it have been saved?")
  tab.click("Start over")
  expect tab.is_disabled("Start over")
  select_unit(tab, 1094)
  tab.type("Supply", "70")
  expect tab.is_visible("Could it have been saved?")
}

test "the year can shrink while its last units are on the screen" {
  set_time_limit(2m)
  tab = open_tab("/")
  tab.type("Supply", "140")
  tab.click("December")
  tab.click(css(".waste-list tbody tr:has(button):nth-last-child(3) button"))
  tab.type("Supply", "70")
  tab.click("Another year")
  ledger = issue(invent(7, 70), Preset.plasma.substitutions(), 50)
  expect text_of(tab, ".balance") == expected.balance(ledger, 334, 364)
  expect tab.count(css(".unit .expiry")) == expected.expired(ledger, 334, 364).size
  expect tab.count(css(".order.missed")) == expected.missed(ledger, 334, 364).size
}
