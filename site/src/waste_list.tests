import test_tabs { BrowserTab, css, open_tab }
import ./driving { list_rows, text_of }

with test_tabs

test "the list has the period's expired units in order, and one can be traced from it" {
  tab = open_tab("/")
  tab.type("First day", "90")
  tab.type("Last day", "103")
  expect list_rows(tab).map(row => row.line()) == [
    "Unit 318, A+, Apr 1, Oversupply, 2",
    "Unit 328, A−, Apr 1, Avoidable waste, 2",
    "Unit 329, A+, Apr 2, Avoidable waste, 2",
    "Unit 332, A−, Apr 2, Avoidable waste, 2",
    "Unit 352, A+, Apr 10, Avoidable waste, 3",
    "Unit 360, B+, Apr 13, Oversupply, no chain",
    "Unit 358, B+, Apr 14, Oversupply, no chain",
  ]
  expect tab.has_text(css(".waste-list header"), "Apr 1 to Apr 14: 7 units")
  tab.click("Unit 352")
  expect text_of(tab, ".trace h2, .trace h3") == "Unit 352, A+ | 3 swaps would have saved it"
  expect tab.is_focused(css("#trace"))
  tab.click("Make the swaps")
  expect tab.texts(css(".waste-list tr:has(.saved)")) == ["Unit 352 A+ Apr 10 Saved"]
}

test "the fewest swaps are counted afresh once others have been made" {
  tab = open_tab("/")
  expect list_rows(tab)[4..].map(row => "{row.unit}: {row.swaps}").join(", ")
    == "Unit 1088: 5, Unit 1090: 5, Unit 1081: 4, Unit 1094: 4, Unit 1118: 2, Unit 1122: 2, Unit 1124: 2"
  tab.click("Make the swaps")
  expect list_rows(tab)[4..].map(row => "{row.unit}: {row.swaps}").join(", ")
    == "Unit 1088: 6, Unit 1090: , Unit 1081: 5, Unit 1094: 5, Unit 1118: 3, Unit 1122: 3, Unit 1124: 3"
}

// Presses a column's heading, and returns the units' numbers in their new order.
fn sort_by_heading(tab: BrowserTab, heading: Str) -> List<Text> {
  tab.click(css(".waste-list th button", text: heading))
  list_rows(tab).map(row => row.unit.replace("Unit ", ""))
}

test "the list sorts by verdict and by swaps, where a saved unit is last either way" {
  tab = open_tab("/")
  tab.click("Make the swaps")
  expect sort_by_heading(tab, "Verdict").join(" ")
    == "1047 1064 1065 1094 1118 1122 1124 1060 1088 1081 1090"
  expect sort_by_heading(tab, "Swaps").join(" ")
    == "1047 1060 1064 1065 1118 1122 1124 1081 1094 1088 1090"
  most_first = sort_by_heading(tab, "Swaps")
  expect most_first.first() == "1088" and most_first.last() == "1090"
}

test "a period with no waste says so" {
  tab = open_tab("/")
  tab.type("First day", "93")
  tab.type("Last day", "95")
  expect tab.is_visible("Nothing expired in this period.")
}
