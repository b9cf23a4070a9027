// What a saved unit's panel says that taking it back will do.
import random
import test_tabs { BrowserTab, css, open_tab }
import ./blood { Preset }
import ./calendar { Month, time_text }
import ./chains { trace_unit }
import ./driving { dot_for, filler_of, look_up, totals }
import ./expected { first_ledger }
import ./invent { invent }
import ./issuing { issue }
import ./ledger { Ledger }
import ./samples
import ./saving { Step, after_steps }
import ./waste { plan }
import ./year { OrderId, UnitId }

with test_tabs

const button = "Take back its swaps"
const crossed = "Other swaps have crossed its chain, so this won't simply reverse it."

fn told(tab: BrowserTab) -> Text { tab.texts(css(".consequence, .crossing")).join(" ") }

fn changes(count: Int, order: Str) -> Text {
  "Taking it back changes {count} orders, and the {order} is missed again."
}

test "the panel names the order that will be missed, and warns if chains have crossed" {
  set_time_limit(2m)
  tab = open_tab("/")
  expect told(tab) == ""
  tab.click("Save this period's 8 avoidable units")
  expect told(tab) == changes(5, "A+ order of Tue Nov 24, 09:16")
  tab.click("July")
  tab.click("Save this period's 7 avoidable units")
  tab.reload()
  tab.click("July")
  look_up(tab, 697)
  expect told(tab) == "{changes(5, "AB+ order of Mon Jul 20, 08:55")} {crossed}"
  tab.click(button)
  expect filler_of(tab, dot_for("AB+, Mon Jul 20, 08:55")) is none
  expect filler_of(tab, dot_for("B+, Thu Jul 23, 22:54")) == 703
  expect totals(tab) == "42 | 219 | 133" and told(tab) == ""
}

test "a chain that's crossed after a take-back is warned of, though all its swaps are in place" {
  set_time_limit(2m)
  tab = open_tab("/")
  tab.click("January")
  for (unit, press) in [
    (73, "Make the swaps"),
    (43, "Make the swaps"),
    (73, button),
    (31, "Make the swaps"),
  ] {
    look_up(tab, unit)
    tab.click(press)
  }

  look_up(tab, 43)
  expect told(tab) == "{changes(5, "AB+ order of Wed Jan 21, 11:55")} {crossed}"
}

test "the panel follows later swaps, Undo and Redo" {
  set_time_limit(2m)
  tab = open_tab("/")
  tab.click("February")
  look_up(tab, 160)
  tab.click("Make the swaps")
  alone = told(tab)
  expect alone.starts_with("Taking it back changes 2 orders,") and not alone.contains(crossed)
  tab.click(css(".save-period"))
  together = told(tab)
  expect together == "{changes(4, "B+ order of Thu Feb 12, 09:05")} {crossed}"
  tab.click("Undo")
  expect told(tab) == alone
  tab.click("Redo")
  expect told(tab) == together
}

test "of the year's 56 saved units, just six are said to be crossed" {
  set_time_limit(3m)
  tab = open_tab("/")
  tab.click("All year")
  tab.click("Save this period's 56 avoidable units")

  // The saved units go to the top of the list, where they're drawn.
  for _ in 0..2 { tab.click("Verdict") }
  var warned = List<Int>(), count = 0
  for month in Month.all {
    tab.click(month.label)
    for name in tab.texts(css(".waste-list tr:has(.saved) button")) {
      tab.click(name)
      count += 1
      if told(tab).ends_with(crossed) {
        warned.push(name[5..].to_int() else panic("it's a number"))
      }

      if name == "Unit 160" {
        expect told(tab) == "{changes(4, "B+ order of Thu Feb 12, 09:05")} {crossed}"
      }
    }
  }

  expect count == 56 and warned.sorted() == [160, 188, 697, 723, 790, 1002]
}

// Whether each dot of the first 70 days has the unit that the ledger gives its order.
fn is_drawn(tab: BrowserTab, ledger: Ledger) -> Bool {
  dots = expected.orders_in(ledger, 0, 69).map(id => {
    ending = if ledger.unit_for[id] is some(unit) { "unit {unit + 1}." } else { "Missed." }
    "[data-order='{id}'][data-tip$='{ending}']"
  })

  tab.count(css(dots.join(", "))) == dots.size
}

// A take-back is crossed unless each order of the unit's chain gets back what it had before the
// chain, and no other order changes. `had` has those orders, with what each had.
fn by_the_crossing_rule(now: Ledger, after: Ledger, had: Map<OrderId, UnitId?>) -> Consequence {
  changed = expected.orders_in(now, 0, 364).filter(id => after.unit_for[id] != now.unit_for[id])
  [missed] = changed.filter(id => after.unit_for[id] is none) else panic("just one is missed")
  is_reversed = had.all((id, unit) => after.unit_for[id] == unit) and changed.all(id => had.has(id))
  Consequence { changed: changed.size, missed, is_crossed: not is_reversed }
}

fn to_be_told(now: Ledger, after: Ledger, had: Map<OrderId, UnitId?>) -> Text {
  wanted = by_the_crossing_rule(now, after, had)
  order = now.year.orders[wanted.missed]
  words = changes(wanted.changed, "{order.type.label} order of {time_text(order.time)}")
  if wanted.is_crossed { "{words} {crossed}" } else { words }
}

test "in any run of saves and take-backs, each take-back does what its panel said" {
  set_time_limit(3m)
  var rng = random.new(each(1, 2))
  original = first_ledger()
  units: List<UnitId> = [72, 42, 30, 159, 162, 184, 187, 195]
  var steps = List<Step>(), chain_of = Map<UnitId, Map<OrderId, UnitId?>>(), said = List<Text>()
  tab = open_tab("/")
  tab.type("First day", "0")
  tab.type("Last day", "69")
  for unit in units + List.filled_by(30, _ => units[rng.below(units.size)]) {
    now = after_steps(original, steps)
    look_up(tab, unit + 1)
    if chain_of.swap_remove(unit) is some(had) {
      steps.push(:take_back(unit))
      said.push(told(tab))
      expect told(tab) == to_be_told(now, after_steps(original, steps), had)
      tab.press_in(button, "enter")
    } else if trace_unit(now, unit) is :chain(swaps) {
      steps.push(:save(unit))
      chain_of[unit] = Map.of(swaps, swap => (swap.order, now.unit_for[swap.order]))
      tab.press_in("Make the swaps", "enter")
    }

    expect is_drawn(tab, after_steps(original, steps))
  }

  expect 0 < said.count(words => words.ends_with(crossed)) < said.size
}

test "so too in longer runs of other years, without the page" {
  set_time_limit(3m)
  (seed, preset) = each((6, Preset.plasma), (7, Preset.anything), (8, Preset.plasma))
  original = issue(invent(seed, 105), preset.substitutions(), 50)
  units = plan(original).avoidable
  var rng = random.new(seed), choices = Choices(), now = copy original, crossings = 0
  var chain_of = Map<UnitId, Map<OrderId, UnitId?>>()
  for unit in units.reversed() + List.filled_by(100, _ => units[rng.below(units.size)]) {
    if chain_of.swap_remove(unit) is some(had) {
      said = of_taking_back(original, choices, unit)
      choices = choices.with_taken_back(unit)
      expect said == by_the_crossing_rule(now, after_steps(original, choices.steps()), had)
      crossings += Int(said.is_crossed)
    } else if trace_unit(now, unit) is :chain(swaps) {
      choices = choices.with_saved([unit])
      chain_of[unit] = Map.of(swaps, swap => (swap.order, now.unit_for[swap.order]))
    }

    now = after_steps(original, choices.steps())
  }

  expect crossings > 0
}

test "a save that kept choices repeat isn't taken for the one that saved the unit" {
  original = samples.staircase()
  expect of_taking_back(original, Choices().with_saved([0, 0]), 0)
    == Consequence { changed: 3, missed: 2, is_crossed: false }
}
