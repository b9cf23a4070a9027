// A saved unit can be found again, by its row, its bag or its order's dot.
import random
import test_tabs { BrowserTab, css, open_tab, wait }
import ./calendar { Month, day, hour, month_of }
import ./driving { dot_for, dot_of, drag_through_days, keep, list_rows, text_of, totals }
import ./expected { first_ledger }
import ./kept { Choices }
import ./saving { Step, after_steps, saves }
import ./waste
import ./year

with test_tabs

fn save_november(tab: BrowserTab) {
  tab.click("Save this period's 8 avoidable units")
  tab.click("Clear the selection")
}

test "a saved unit keeps its row, in the period in which it would have expired" {
  set_time_limit(2m)
  tab = open_tab("/")
  save_november(tab)
  expect text_of(tab, ".waste-split p") == "8 saved | 0 avoidable | 3 oversupply | 10 missed"
  expect list_rows(tab).map(row => row.line()) == [
    "Unit 1047, O+, Nov 1, Saved, ",
    "Unit 1060, B−, Nov 6, Oversupply, no chain",
    "Unit 1064, B+, Nov 8, Saved, ",
    "Unit 1065, B+, Nov 8, Saved, ",
    "Unit 1088, B+, Nov 13, Oversupply, no chain",
    "Unit 1090, AB+, Nov 13, Saved, ",
    "Unit 1081, AB+, Nov 14, Oversupply, no chain",
    "Unit 1094, A+, Nov 15, Saved, ",
    "Unit 1118, A−, Nov 21, Saved, ",
    "Unit 1122, AB+, Nov 22, Saved, ",
    "Unit 1124, A−, Nov 22, Saved, ",
  ]
  tab.click("October")
  expect tab.count(css(".waste-list .fate.saved")) == 0 and not tab.is_visible("Unit 1047")
  tab.click("November")
  tab.press_in("Unit 1047", "enter")
  tab.press_in("Take back its swaps", "enter")
  expect totals(tab) == "49 | 219 | 140"
  expect list_rows(tab)[0].line() == "Unit 1047, O+, Nov 1, Avoidable waste, 2"
}

test "the list's heading and count are true of what it holds" {
  tab = open_tab("/")
  heading = ".waste-list header > *"
  expect text_of(tab, heading)
    == "Expired units | November: 11 units, each with the fewest swaps that would save it."
  save_november(tab)
  expect text_of(tab, heading)
    == "Expired and saved units | November: 11 units, 3 expired and 8 saved. An expired one has the fewest swaps that would save it, and a saved one the day that it would have expired."
  expect tab.name_of(css(".waste-list table")) == "Expired and saved units"
  tab.type("Last day", "304")
  expect text_of(tab, heading)
    == "Saved units | Nov 1: 1 unit, each with the day that it would have expired."
}

test "a click on a saved unit's bag, or on the dot of its order, selects it" {
  tab = open_tab("/")
  tab.resize(1400, 900)
  save_november(tab)
  tab.click(css(dot_for("A+, Wed Nov 11, 10:19")))
  expect text_of(tab, ".shelf header p, .trace h2") == "Sun Nov 15, 12:00 | Unit 1094, A+"
  tab.click("Clear the selection")
  tab.type("Cursor", "{314 * 24 + 10}")
  tab.click(css(".bag[data-tip^='Unit 1094,']"))
  expect text_of(tab, ".trace h2, .verdict") == "Unit 1094, A+ | Saved by swaps"
}

// Only the rows in view are drawn, so this scrolls through them.
fn every_verdict(tab: BrowserTab) -> Map<Text, Text> {
  var verdicts = Map<Text, Text>()
  tab.scroll_by(css(".waste-list .rows"), 0.0, -99_999.0)
  loop {
    known = verdicts.size
    for row in list_rows(tab) { verdicts[row.unit] = row.verdict }
    if verdicts.size == known { return verdicts }
    tab.scroll_by(css(".waste-list .rows"), 0.0, 350.0)
  }
}

fn choices_after(steps: [Step]) -> Choices {
  var choices = Choices()
  for step in steps {
    choices = match step {
      :save(unit) => choices.with_saved([unit])
      :take_back(unit) => choices.with_taken_back(unit)
    }
  }

  choices
}

test "whatever is saved or taken back, a period lists each unit that was wasted in it, once" {
  set_time_limit(3m)
  var rng = random.new(each(1, 2))
  wasted = expected.expired(first_ledger(), 0, 364)
  steps = List<Step>.filled_by(600, _ => {
    unit = wasted[rng.below(wasted.size)]
    if rng.below(3) == 0 { :take_back(unit) } else { :save(unit) }
  })

  ledger = after_steps(first_ledger(), steps)
  saved = expected.saved(ledger, 0, 364)
  tab = open_tab("/")
  keep(tab, choices_after(steps))
  for _ in 0..6 {
    // Each period starts or ends on the day that a saved unit would have expired.
    edge = ledger.year.units[saved[rng.below(saved.size)]].expires / day
    other = (edge + rng.below(61) - 30).clamp(0, 364)
    (first, last) = (min(edge, other), max(edge, other))
    drag_through_days(tab, [first, first + 10, last])
    units = expected.expired(first_ledger(), first, last)
    verdicts = every_verdict(tab)
    expect tab.attribute(css(".waste-list table"), "aria-rowcount") == "{units.size + 1}"
    expect verdicts.size == units.size
    for unit in units {
      expect (verdicts["Unit {unit + 1}"] == "Saved") == saved.has(unit)
    }
  }
}

fn expect_selected(tab: BrowserTab, unit: year.UnitId) {
  expect text_of(tab, ".trace h2").starts_with("Unit {unit + 1},")
  expect tab.is_visible("Take back its swaps")
  tab.press("escape")
}

test "each of the year's saved units is selected by its dot and by its bag" {
  set_time_limit(3m)
  avoidable = waste.plan(first_ledger()).avoidable
  ledger = after_steps(first_ledger(), saves(avoidable))
  tab = open_tab("/")
  tab.resize(1400, 900)
  tab.set_reduced_motion(true)
  keep(tab, Choices().with_saved(avoidable))
  for unit in avoidable.chunks(14).list()[each(0..4)] {
    order = ledger.order_for[unit] else panic("it was saved")
    time = ledger.year.orders[order].time
    tab.click(month_of(time / day).label)
    tab.click(css(dot_of(order)))
    expect_selected(tab, unit)

    // The shelf is counted on the hour, so a unit that's issued at once is never on it.
    if time / hour * hour <= ledger.year.units[unit].arrives { continue }
    tab.type("Cursor", "{time / hour}")
    tab.click(css(".bag[data-tip^='Unit {unit + 1},']"))
    expect_selected(tab, unit)
  }
}

test "a dot stops selecting a unit once it's taken back, and moves the cursor like any other" {
  dot = css(dot_for("A+, Wed Nov 11, 10:19"))
  tab = open_tab("/")
  tab.resize(1400, 900)
  save_november(tab)
  tab.click(dot)
  tab.click("Take back its swaps")
  tab.click("Clear the selection")
  wait(1s)
  tab.click(dot)
  expect text_of(tab, ".shelf header p, .trace h2")
    == "Wed Nov 11, 10:00 | Could it have been saved?"
}
