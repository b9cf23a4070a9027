import test_tabs { css, open_tab }
import ./driving { keep_text, keep_unheard, kept_text, number, select_unit, text_of, totals }
import ./expected

with test_tabs

const november = "8 avoidable | 3 oversupply | 17 missed"
const one_saved = "1 saved | 7 avoidable | 3 oversupply | 16 missed"

test "making the swaps moves each order to its new unit, and changes the figures by one" {
  tab = open_tab("/")
  expect text_of(tab, ".waste-split p") == november
  goal = tab.attribute(css(".goal"), "cx") else ""
  tab.click("Make the swaps")
  expect text_of(tab, ".waste-split p") == one_saved
  expect text_of(tab, ".balance") == "4 opening + 106 arrived = 95 issued + 10 expired + 5 closing"
  expect text_of(tab, ".lede b") == "275 units | missed 147 orders | saved 56 | You've saved 1."
  expect tab.has_text(css(".reason"), "It now fills the A+ order of Tue Nov 10, 18:36.")
  expect tab.attribute(css("[data-unit='1124'] .life"), "x2") == goal
  expect number(tab, ".order[cx='{goal}']", "cy") == number(tab, "[data-unit='1124'] .life", "y1")
  expect tab.count(css(".order.swapped")) == 5
  expect text_of(tab, ".score") == "1 saved, of a possible 56 this year"
  expect tab.count(css(".unit.saved")) == 1 and not tab.is_visible("Make the swaps")
}

test "Undo and Redo work by button and by key" {
  tab = open_tab("/")
  expect tab.is_disabled("Undo")
  tab.click("Make the swaps")
  tab.click("Undo")
  expect text_of(tab, ".waste-split p") == november and tab.count(css(".stair")) == 5
  tab.click("Redo")
  expect text_of(tab, ".waste-split p") == one_saved and tab.is_disabled("Redo")
  tab.press("ctrl+z")
  expect text_of(tab, ".waste-split p") == november
  tab.press("ctrl+shift+z")
  expect text_of(tab, ".waste-split p") == one_saved
}

test "saving a period's waste leaves its oversupply, and the rest of the year's waste" {
  tab = open_tab("/")
  tab.click("Save this period's 8 avoidable units")
  expect tab.texts(css(".waste-split p"))[..3] == ["8 saved", "0 avoidable", "3 oversupply"]
  expect tab.is_disabled("No avoidable waste in this period")
  tab.click("All year")
  tab.click("Save this period's 48 avoidable units")
  expect text_of(tab, ".waste-split p") == "56 saved | 0 avoidable | 219 oversupply | 91 missed"
  expect text_of(tab, ".lede .saved") == "You've saved all 56."
  expect tab.is_disabled("Next avoidable unit")
}

// In March, some of the oversupply has a chain too.
test "saving a period's waste saves the very units that were marked avoidable" {
  tab = open_tab("/")
  tab.click("March")
  tab.click("Save this period's 2 avoidable units")
  tab.click("All year")
  ledger = expected.first_ledger()
  marked =
    expected.expired(ledger, 59, 89).filter(id => expected.fate_names(ledger)[id] == "avoidable")
  expect tab.count(css(".unit.saved")) == marked.size
  expect marked.all(id => tab.count(css(".saved[data-unit='{id}']")) == 1)
}

test "the swaps are cleared by any change of setup, and by starting over" {
  tab = open_tab("/")
  tab.click("Make the swaps")
  tab.click(each("Give O+ for AB−", "Start over"))
  expect tab.count(css(".lede .saved")) == 0
  tab.click("Undo")
  expect text_of(tab, ".lede .saved") == "You've saved 1."
}

test "saving an oversupplied unit costs an avoidable one, as the page warns" {
  tab = open_tab("/")
  tab.click("All year")
  select_unit(tab, 308)
  tab.click("Make the swaps")
  expect text_of(tab, ".waste-split p") == "1 saved | 55 avoidable | 219 oversupply | 146 missed"
}

test "swaps outlast a reload, and Undo doesn't erase another tab's" {
  (tab, other) = (open_tab("/"), open_tab("/"))
  tab.click("Make the swaps")
  other.click("Save this period's 7 avoidable units")
  expect text_of(tab, ".lede .saved") == "You've saved 8." and tab.is_disabled("Undo")
  tab.reload()
  expect text_of(tab, ".lede .saved") == "You've saved 8."
}

test "a table that's made in one tab is yours in another, whose changes don't lose it" {
  (tab, other) = (open_tab("/"), open_tab("/"))
  tab.click("Give O+ for A+")
  other.click("Anything")
  tab.click(css(".save-period"))
  other.click("Your table")
  expect totals(tab) == "50 | 213 | 135"
}

// A tab that's frozen, or in the back/forward cache, doesn't hear another tab's change.
test "making swaps doesn't erase those of another tab that this one hasn't heard from" {
  tab = open_tab("/")
  keep_unheard(tab, Choices().with_saved([130, 155]))
  tab.click("Make the swaps")
  tab.reload()
  tab.click("February")
  expect tab.count(css(".unit.saved")) == 2
}

test "whatever is pressed in a tab that's behind, it catches up, says so and keeps nothing" {
  set_time_limit(2m)
  tab = open_tab("/")
  tab.click("Give O+ for AB−")
  tab.click("Plasma-compatible")
  tab.click("Give O+ for B−")
  tab.click("Undo")
  newer = keep_unheard(tab, Choices().with_setup(Setup { seed: 7, haste: 80 }))
  tab.click(
    each(
      "Make the swaps",
      css(".save-period"),
      "Give O+ for A+",
      "Anything",
      "Your table",
      "Another year",
      "Start over",
      "Undo",
      "Redo",
    )
  )
  expect kept_text(tab) == newer
  expect text_of(tab, ".lever b") == "105% | 80%"
  expect tab.is_visible("Another tab had changed this year. It's up to date now, so try again.")
  expect tab.is_disabled("Undo") and tab.is_disabled("Redo")
}

test "swaps can still be made and undone when the browser won't keep them" {
  tab = open_tab("/")
  tab.click("Make the swaps")
  tab.set_storage_full(true)
  tab.click("Save this period's 7 avoidable units")
  tab.click("March")
  tab.click("Save this period's 2 avoidable units")
  expect text_of(tab, ".lede .saved") == "You've saved 10."
  expect tab.has_text(css("body"), "Your changes couldn't be saved on this device.")
  tab.click("Undo")
  expect text_of(tab, ".lede .saved") == "You've saved 8."
}

test "kept choices that make no sense don't break the page" {
  tab = open_tab("/")
  keep_text(tab, each(`{"rescued":[99999,1088]}`, `{"setup":{"supply":9000}}`, "?"))
  tab.reload()
  expect text_of(tab, ".waste-split p") == november
}
