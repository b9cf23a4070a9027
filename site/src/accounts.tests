import test_tabs { css, open_tab, wait }
import ./blood { Preset }
import ./driving { keep, set_swaps, text_of, tip_of, totals }
import ./expected { first_ledger }
import ./invent { invent }
import ./issuing { issue }
import ./kept { Choices, Setup }
import ./saving { after_steps, saves }
import ./waste

with test_tabs

test "a period's split and balance" {
  (button, first, last) =
    each(("January", 0, 30), ("June", 151, 180), ("December", 334, 364), ("All year", 0, 364))
  tab = open_tab("/")
  tab.click(button)
  expect tab.texts(css(".waste-split p")) == expected.split(first_ledger(), first, last)
  expect tab.texts(css(".balance")) == [expected.balance(first_ledger(), first, last)]
}

test "a period's split and balance after swaps" {
  tab = open_tab("/")
  ledger = set_swaps(tab, :half_saved)
  for (button, first, last) in [
    ("February", 31, 58), ("November", 304, 333), ("All year", 0, 364),
  ] {
    tab.click(button)
    saved = "{expected.saved(ledger, first, last).size} saved"
    expect tab.texts(css(".waste-split p")) == [saved] + expected.split(ledger, first, last)
    expect tab.texts(css(".balance")) == [expected.balance(ledger, first, last)]
  }

  expect totals(tab) == "28 | 219 | 119"
  expect text_of(tab, ".lede b") == "275 units | missed 147 orders | saved 56 | You've saved 28."
}

test "the split and the balance under other rules, after a whole year's swaps" {
  set_time_limit(3m)
  (seed, supply, haste, preset) = each(
    (7, 70, 100, Preset.same_type),
    (8, 140, 100, Preset.any_group),
    (9, 100, 0, Preset.anything),
  )
  tab = open_tab("/")
  keep(tab, Choices().with_setup(Setup { seed: u32(seed), supply, haste }))
  tab.click(preset.label)
  tab.click("All year")
  original = issue(invent(seed, supply), preset.substitutions(), haste)
  expect tab.texts(css(".waste-split p")) == expected.split(original, 0, 364)
  tab.click(css(".save-period"))
  units = waste.plan(original).avoidable.sorted_by(id => (original.year.units[id].expires, id))
  ledger = after_steps(original, saves(units))
  for (button, first, last) in [("January", 0, 30), ("December", 334, 364), ("All year", 0, 364)] {
    tab.click(button)
    expect tab.texts(css(".waste-split p:not(.saved)")) == expected.split(ledger, first, last)
    expect tab.texts(css(".balance")) == [expected.balance(ledger, first, last)]
  }
}

test "the bar is divided in proportion to the split" {
  tab = open_tab("/")
  tab.click("Make the swaps")
  wait(2s)
  widths = tab.bounding_boxes(css(".waste-split .bar i")).map(box => box.width)
  expect widths.map(width => (width / widths.sum() * 11.0).round()) == [1.0, 7.0, 3.0]
}

test "the oversupply's tip speaks only of filling missed orders" {
  expect tip_of(open_tab("/"), ".waste-split p.oversupply")
    == "The best plan for filling missed orders has no use for these."
}

test "the headline has the year's totals" {
  tab = open_tab("/")
  ledger = first_ledger()
  expect tab.texts(css(".lede b")) == [
    "{expected.expired(ledger, 0, 364).size} units",
    "missed {expected.missed(ledger, 0, 364).size} orders",
    "saved {waste.plan(ledger).avoidable.size}",
  ]
}

test "the arrows step through the months, and stop at the year's ends" {
  tab = open_tab("/")
  tab.click("February")
  tab.click("Earlier")
  expect tab.texts(css("#period")) == ["January"] and tab.is_disabled("Earlier")
  tab.click("November")
  tab.click("Later")
  expect tab.texts(css("#period")) == ["December"] and tab.is_disabled("Later")
}
