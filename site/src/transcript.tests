import test_tabs { BrowserTab, css, open_tab }
import ./driving { Swaps, select_unit, set_swaps, text_of }

with test_tabs

test "a saved unit can be selected again from the keyboard" {
  tab = open_tab("/")
  tab.press_in("Make the swaps", "enter")
  tab.press("escape")
  tab.press_in("The chart in words", "enter")
  tab.type("Find a unit or an order", "1090")
  tab.press_in("Trace unit 1090", "enter")
  expect text_of(tab, ".trace h2, .verdict") == "Unit 1090, AB+ | Saved by swaps"
  expect tab.is_focused(css("#trace"))
}

fn read_every_page(tab: BrowserTab) -> List<Text> {
  var lines = tab.texts(css(".transcript .told"))
  while tab.is_enabled("Next page") {
    tab.press_in("Next page", "enter")
    lines += tab.texts(css(".transcript .told"))
  }

  lines
}

// Unit 308's chain widens the chart into April.
test "the keyboard can read the tip of every line and dot on the chart" {
  set_time_limit(3m)
  tab = open_tab("/")
  _ = set_swaps(tab, each(Swaps.all))
  tab.type("First day", "82")
  tab.type("Last day", "89")
  select_unit(tab, 308)
  tab.press_in("The chart in words", "enter")
  lines = read_every_page(tab)
  expect Set.of(lines).size == lines.size == tab.count(css(".lifelines [data-tip]"))
  for line in lines {
    expect tab.count(css(".lifelines [data-tip=\"{line}\"]")) == 1
  }
}
