import test_tabs { css, open_tab, wait }
import ./driving { select_unit, text_of, totals }

with test_tabs

test "README.md's example runs as it's shown" {
  tab = open_tab("/")
  expect totals(tab) == "56 | 219 | 147"
  tab.click("Unit 1090")
  expect text_of(tab, "#period, .trace h3") == "November | 5 swaps would have saved it"
  expect text_of(tab, ".swaps li:first-child p").contains("takes the A+ order of Tue Nov 10")
  expect text_of(tab, ".swaps li:last-child p")
    == "Unit 1125 (A−) fills the missed A+ order of Tue Nov 24, 09:16."
  tab.click("Make the swaps")
  expect totals(tab) == "55 | 219 | 146"
  tab.click("Take back its swaps")
  expect totals(tab) == "56 | 219 | 147"
}

test "the page fits the width of a phone, a tablet and a laptop" {
  tab = open_tab("/")
  tab.resize(each(360, 800, 1120), 800)
  tab.click("Make the swaps")
  tab.click("The chart in words")
  expect not tab.overflows_horizontally(css("html"))
}

test "a click selects a line without moving the cursor, and the cursor's slider follows the period" {
  tab = open_tab("/")
  select_unit(tab, 1094)
  expect text_of(tab, ".shelf header p, .trace h2") == "Sun Nov 15, 12:00 | Unit 1094, A+"
  tab.click("February")
  expect tab.value("Cursor") == "{44 * 24 + 12}"
  tab.click("December")
  tab.press_in("Cursor", "right")
  expect text_of(tab, ".shelf header p") == "Wed Dec 16, 13:00"
}

// A line's, a dot's and a bag's tips are in the transcript, and a week's are its period's figures.
test "every other tip is on something that the keyboard can reach" {
  tab = open_tab("/")
  tab.click("Make the swaps")
  expect text_of(tab, "[data-tip]:not(.unit, .order, .bag, .week, button, [tabindex='0'])") == ""
  tab.press_in("Later", "tab")
  wait(1s)
  expect tab.is_visible("These would have expired, but your swaps put them to use.")
}

test "the page opens on a year that has nothing avoidable" {
  tab = open_tab("/")
  tab.click("All year")
  tab.click("Save this period's 56 avoidable units")
  tab.reload()
  expect text_of(tab, "#period, .trace h2") == "January | Could it have been saved?"
}

test "random steps never break the page" {
  set_time_limit(3m)
  open_tab("/").run_random_steps(60)
}
