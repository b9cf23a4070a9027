// A scroll only scrolls, wherever it starts.
import test_tabs { BrowserTab, css }
import ./expected { open_phone, text_of, totals }

with test_tabs

// Where the page's top left corner is in the window.
fn page_top(tab: BrowserTab) -> F64 { tab.bounding_box(css("main")).y }

// Swipes from a point of the target, and expects the page to scroll.
fn swipe(tab: BrowserTab, target: Str, x: F64, y: F64, across: F64, down: F64) {
  tab.finger_down(target, x, y)
  top = page_top(tab)
  tab.finger_move(target, x + across, y + down)
  tab.finger_up()
  expect (page_top(tab) - top) * down > 0.0
}

test "a swipe up from a rule's slider leaves the rule and the swaps, and nothing to undo" {
  set_time_limit(2m)
  tab = open_phone()
  tab.tap("Save this period's 8 avoidable units")
  for slider in ["Supply", "Hasty issues"] {
    box = tab.bounding_box(slider)
    swipe(tab, slider, box.width / 2.0 - 70.0, box.height / 2.0, 0.0, -200.0)
    expect text_of(tab, ".lever b") == "105% | 50%" and totals(tab) == "48 | 219 | 139"
    expect (tab.value("Supply"), tab.value("Hasty issues")) == ("105", "50")
  }

  tab.tap("Undo")
  expect totals(tab) == "56 | 219 | 147" and tab.is_disabled("Undo")
}

test "a swipe up from near the period's handles leaves the period and the selection" {
  set_time_limit(2m)
  tab = open_phone()
  strip = tab.bounding_box(css(".strip"))
  swipe(tab, css(".strip"), each(290.0, 310.0, 325.0) - strip.x, strip.height / 2.0, 0.0, -150.0)
  expect text_of(tab, "#period, .waste-split p, .trace h2")
    == "November | 8 avoidable | 3 oversupply | 17 missed | Unit 1090, AB+"
  expect (tab.value("First day"), tab.value("Last day")) == ("304", "333")
}

test "a sideways drag, a tap and a key still move a rule's slider, even just after a scroll" {
  set_time_limit(2m)
  tab = open_phone()
  box = tab.bounding_box("Supply")
  (middle, y) = (box.width / 2.0, box.height / 2.0)
  swipe(tab, "Supply", middle, y, 0.0, -100.0)
  tab.finger_down("Supply", middle, y)
  tab.finger_move("Supply", middle + 70.0, y)
  tab.finger_up()
  expect text_of(tab, ".lever b") == "120% | 50%" and totals(tab) == "33 | 377 | 92"
  tab.finger_down("Supply", middle - 70.0, y)
  tab.finger_up()
  expect text_of(tab, ".lever b") == "90% | 50%" and totals(tab) == "58 | 110 | 221"
  swipe(tab, "Supply", middle - 70.0, y, 0.0, 100.0)
  tab.press_in("Supply", "right")
  expect text_of(tab, ".lever b") == "95% | 50%"
  for totals_before in ["58 | 110 | 221", "33 | 377 | 92", "56 | 219 | 147"] {
    tab.tap("Undo")
    expect totals(tab) == totals_before
  }
}

test "a finger still drags a handle of the period" {
  tab = open_phone()
  strip = tab.bounding_box(css(".strip"))
  (x, y) = (strip.width * 304.0 / 365.0 - 8.0, strip.height / 2.0)
  tab.finger_down(css(".strip"), x, y)
  tab.finger_move(css(".strip"), x - 100.0, y)
  tab.finger_up()
  expect text_of(tab, "#period") == "Jul 13 to Nov 30"
}
