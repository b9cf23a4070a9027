import test_tabs { css, open_tab }
import ./expected { text_of }

with test_tabs

test "a saved unit can be selected again from the keyboard" {
  tab = open_tab("/")
  tab.press_in("Make the swaps", "enter")
  tab.press("escape")
  tab.press_in("The chart in words", "enter")
  tab.type("Find a unit or an order", "1090")
  tab.press_in("Trace unit 1090", "enter")
  expect text_of(tab, ".trace h2, .verdict") == "Unit 1090, AB+ | Saved by swaps"
  expect tab.is_focused(css("#trace"))
}
