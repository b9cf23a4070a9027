import test_tabs { BrowserTab, becomes_true, css, open_tab }
import ./driving {
  by_type_row, comparison, keep_unheard, kept_text, set_level, slide, text_of, totals,
}
import ./kept { Choices }
import ./levels { Level }

with test_tabs

const first = "A+, minimum 2, maximum 3 | 239 | 135 | 218"
const second = "O+, minimum 1, maximum 2 | 196 | 134 | 235"

fn shown(tab: BrowserTab) -> Text { text_of(tab, ".answer :is(p, dd)") }

fn await_answer(tab: BrowserTab) -> Text {
  expect becomes_true(5s, () => not shown(tab).starts_with("Trying"))
  shown(tab)
}

fn ask(tab: BrowserTab) -> Text {
  tab.click("Suggest a level")
  await_answer(tab)
}

fn has_nothing_to_apply(tab: BrowserTab) -> Bool {
  shown(tab) == "" and not tab.is_visible("Apply")
}

test "each suggestion changes nothing until it's applied, and then gives the figures that it showed" {
  set_time_limit(2m)
  tab = open_tab("/")
  expect tab.is_visible(
    "A suggestion is fitted to this year with hindsight, and may do worse in another."
  )
  expect ask(tab) == first and text_of(tab, ".answer dt") == "Expired | Missed | Substituted"
  expect totals(tab) == "56 | 219 | 147" and tab.is_disabled("Undo")
  tab.click("Apply")
  expect comparison(tab) == "These levels 239 135 218 No levels 275 147 241"
    and has_nothing_to_apply(tab)
  expect ask(tab) == second
  tab.click("Apply")
  expect comparison(tab) == "These levels 196 134 235 No levels 275 147 241"
  expect ask(tab) == "O−, minimum 0, maximum 3 | 188 | 134 | 236"
  tab.click("Apply")
  expect comparison(tab) == "These levels 188 134 236 No levels 275 147 241"
    and totals(tab) == "48 | 140 | 134"
  expect ask(tab) == "No change to one type helps." and not tab.is_visible("Apply")
  tab.click("Undo")
  expect has_nothing_to_apply(tab) and ask(tab).starts_with("O−")
  tab.click("Another year")
  expect has_nothing_to_apply(tab)
}

test "a suggestion is for the haste that's set" {
  set_time_limit(2m)
  tab = open_tab("/")
  slide(tab, "Hasty issues", 100)
  expect ask(tab) == "A+, minimum 2, maximum 2 | 251 | 171 | 234"
  tab.click("Apply")
  expect comparison(tab) == "These levels 251 171 234 No levels 310 182 254"
  tab.click("Start over")
  slide(tab, "Hasty issues", 0)
  expect ask(tab) == "A+, minimum 2, maximum 3 | 197 | 118 | 212"
}

test "a suggestion ignores the swaps and leaves them, and applying it is one step to undo" {
  set_time_limit(2m)
  tab = open_tab("/")
  set_level(tab, "A+", 2, 3)
  tab.click("All year")
  tab.click("Save this period's 46 avoidable units")
  expect ask(tab) == second and totals(tab) == "0 | 193 | 89"
  tab.click("Apply")
  expect tab.count(css(".lede .saved")) == 0 and by_type_row(tab, "Total").ends_with(" 196 134 235")
  tab.click("Undo")
  expect totals(tab) == "0 | 193 | 89" and by_type_row(tab, "Total") == "1,229 118 94 193 89 247"
  expect (tab.value("Minimum for O+"), tab.value("Maximum for O+")) == ("0", "")
}

test "a level with no maximum says so" {
  expect words.describe_level(:b_neg, Level { minimum: 1 }) == "B−, minimum 1, no maximum"
}

test "a suggestion goes when the rules change by any means, and doesn't come back with them" {
  set_time_limit(3m)
  tab = open_tab("/")
  tab.click("Another year")
  tab.click("Anything")
  tab.click("Undo")
  for change in ["Redo", "Undo", "Give O+ for A+", "Same type only", "Another year", "Start over"] {
    expect ask(tab).contains("minimum")
    tab.click(change)
    expect has_nothing_to_apply(tab)
    tab.click(if change == "Undo" { "Redo" } else { "Undo" })
    expect has_nothing_to_apply(tab)
  }

  for (field, value) in [("Supply", "90"), ("Hasty issues", "0"), ("Maximum for AB−", "6")] {
    expect ask(tab).contains("minimum")
    tab.type(field, value)
    tab.focus("Another year")
    expect has_nothing_to_apply(tab)
  }
}

test "a suggestion stays through swaps, their Undo and another period" {
  set_time_limit(2m)
  tab = open_tab("/")
  expect ask(tab) == first
  for step in ["Make the swaps", "Undo", "March", "Plasma-compatible"] {
    tab.click(step)
    expect shown(tab) == first
  }
}

test "another tab's change of rules takes the suggestion away" {
  set_time_limit(2m)
  (tab, other) = (open_tab("/"), open_tab("/"))
  expect ask(tab) == first and ask(other) == first
  other.click("Apply")
  expect has_nothing_to_apply(tab) and ask(tab) == second
}

test "a tab that's behind doesn't apply its suggestion to another year" {
  set_time_limit(2m)
  tab = open_tab("/")
  expect ask(tab) == first
  newer = keep_unheard(tab, Choices().with_setup(Setup { seed: 7 }))
  tab.click("Apply")
  expect kept_text(tab) == newer and has_nothing_to_apply(tab)
}

test "the keyboard can ask, apply and ask again, on a phone that never scrolls sideways" {
  set_time_limit(2m)
  tab = open_tab("/")
  tab.resize(320, 800)
  tab.press_in("Suggest a level", "enter")
  expect await_answer(tab) == first
  expect not tab.overflows_horizontally(css("html, .levels, .suggestion"))
  tab.press("tab")
  expect tab.is_focused("Apply")
  tab.press("enter")
  expect tab.is_focused("Suggest a level")
  tab.press("enter")
  expect await_answer(tab) == second
}
