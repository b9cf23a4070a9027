import test_tabs { css, open_tab, wait }
import ./driving { select_unit, text_of, widths }

with test_tabs

test "the page fits the width of a phone, a tablet and a laptop" {
  tab = open_tab("/")
  tab.resize(each(360, 800, 1120), 800)
  tab.click("Make the swaps")
  tab.click("The chart in words")
  expect not tab.overflows_horizontally(css("html"))
}

test "no table has to be scrolled sideways or cuts a value short, at any width" {
  set_time_limit(2m)
  tab = open_tab("/")
  tab.resize(each(widths), 800)
  tab.click("The chart in words")
  for month in ["April", "November", "December"] {
    tab.click(month)
    expect not tab.overflows_horizontally(css(":has(> table)"))
    expect not tab.overflows_horizontally(css("td"))
  }
}

test "a click selects a line without moving the cursor, and the cursor's slider follows the period" {
  tab = open_tab("/")
  select_unit(tab, 1094)
  expect text_of(tab, ".shelf header p, .trace h2") == "Sun Nov 15, 12:00 | Unit 1094, A+"
  tab.click("February")
  expect tab.value("Cursor") == "{44 * 24 + 12}"
  tab.click("December")
  tab.press_in("Cursor", "right")
  expect text_of(tab, ".shelf header p") == "Wed Dec 16, 13:00"
}

// The browser gives a touch at the very top of the chart to the cursor's slider.
test "a touch that turns into a scroll changes nothing, on either picture" {
  set_time_limit(2m)
  (picture, y) = each((css(".weeks"), 2.0), (css(".lifelines"), 2.0), (css(".lifelines"), 40.0))
  stray = each(0.0, 8.0)
  tab = open_tab("/")
  tab.type("Cursor", "{313 * 24 + 12}")
  before = tab.screen()
  tab.finger_down(picture, 20.0, y)
  tab.finger_move(picture, 20.0 + stray, y + 2.0)
  tab.cancel_touch()
  expect tab.screen() == before
}

// A line's, a dot's and a bag's tips are in the transcript, and a week's are its period's figures.
test "every other tip is on something that the keyboard can reach" {
  tab = open_tab("/")
  tab.click("Make the swaps")
  expect text_of(tab, "[data-tip]:not(.unit, .order, .bag, .week, button, [tabindex='0'])") == ""
  tab.press_in("Later", "tab")
  wait(1s)
  expect tab.is_visible("These would have expired, but your swaps put them to use.")
}

test "the page opens on a year that has nothing avoidable" {
  tab = open_tab("/")
  tab.click("All year")
  tab.click("Save this period's 56 avoidable units")
  tab.reload()
  expect text_of(tab, "#period, .trace h2") == "January | Could it have been saved?"
}

test "random steps never break the page" {
  set_time_limit(3m)
  open_tab("/").run_random_steps(60)
}
