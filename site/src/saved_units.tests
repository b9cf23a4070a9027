// A saved unit can be found again, by its row, its bag or its order's dot.
import test_tabs { BrowserTab, css, open_tab }
import ./expected { text_of, totals }

with test_tabs

fn save_november(tab: BrowserTab) {
  tab.click("Save this period's 8 avoidable units")
  tab.click("Clear the selection")
}

fn rows(tab: BrowserTab) -> List<Text> {
  tab.texts(css(".waste-list tbody td")).chunks(5).map(cells => cells.join(", "))
}

test "a saved unit keeps its row, in the period in which it would have expired" {
  set_time_limit(2m)
  tab = open_tab("/")
  save_november(tab)
  expect text_of(tab, ".waste-split p") == "8 saved | 0 avoidable | 3 oversupply | 10 missed"
  expect rows(tab) == [
    "Unit 1047, O+, Nov 1, Saved, ",
    "Unit 1060, B−, Nov 6, Oversupply, no chain",
    "Unit 1064, B+, Nov 8, Saved, ",
    "Unit 1065, B+, Nov 8, Saved, ",
    "Unit 1088, B+, Nov 13, Oversupply, no chain",
    "Unit 1090, AB+, Nov 13, Saved, ",
    "Unit 1081, AB+, Nov 14, Oversupply, no chain",
    "Unit 1094, A+, Nov 15, Saved, ",
    "Unit 1118, A−, Nov 21, Saved, ",
    "Unit 1122, A−, Nov 22, Saved, ",
    "Unit 1124, AB+, Nov 22, Saved, ",
  ]
  tab.click("October")
  expect tab.count(css(".waste-list .fate.saved")) == 0 and not tab.is_visible("Unit 1047")
  tab.click("November")
  tab.press_in("Unit 1047", "enter")
  tab.press_in("Take back its swaps", "enter")
  expect totals(tab) == "49 | 219 | 140"
  expect rows(tab)[0] == "Unit 1047, O+, Nov 1, Avoidable waste, 2"
}

test "the list's heading and count are true of what it holds" {
  tab = open_tab("/")
  heading = ".waste-list header > *"
  expect text_of(tab, heading)
    == "Expired units | November: 11 units, each with the fewest swaps that would save it."
  save_november(tab)
  expect text_of(tab, heading)
    == "Expired and saved units | November: 11 units, 3 expired and 8 saved. An expired one has the fewest swaps that would save it, and a saved one the day that it would have expired."
  expect tab.name_of(css(".waste-list table")) == "Expired and saved units"
  tab.type("Last day", "304")
  expect text_of(tab, heading)
    == "Saved units | Nov 1: 1 unit, each with the day that it would have expired."
}

test "a click on a saved unit's bag, or on the dot of its order, selects it" {
  tab = open_tab("/")
  tab.resize(1400, 900)
  save_november(tab)
  tab.click(css(".order[data-tip*='for A+, Wed Nov 11, 10:19.']"))
  expect text_of(tab, ".shelf header p, .trace h2") == "Sun Nov 15, 12:00 | Unit 1094, A+"
  tab.click("Clear the selection")
  tab.type("Cursor", "{314 * 24 + 10}")
  tab.click(css(".bag[data-tip^='Unit 1094,']"))
  expect text_of(tab, ".trace h2, .verdict") == "Unit 1094, A+ | Saved by swaps"
}
