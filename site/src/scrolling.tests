// A scroll only scrolls, wherever it starts.
import test_tabs { BrowserTab, css, open_tab, wait }
import ./driving { kept_text, open_phone, text_of, totals }

with test_tabs

// The browser gives a touch at the very top of the chart to the cursor's slider.
test "a touch that turns into a scroll changes nothing, on either picture" {
  set_time_limit(2m)
  (picture, y) = each((css(".weeks"), 2.0), (css(".lifelines"), 2.0), (css(".lifelines"), 40.0))
  stray = each(0.0, 8.0)
  tab = open_tab("/")
  tab.type("Cursor", "{313 * 24 + 12}")
  before = tab.screen()
  tab.finger_down(picture, 20.0, y)
  tab.finger_move(picture, 20.0 + stray, y + 2.0)
  tab.cancel_touch()
  expect tab.screen() == before
}

test "a touch that the browser cancels leaves the period as it was" {
  tab = open_tab("/")
  tab.click("June")
  tab.finger_down(css(".weeks"), 20.0, 5.0)
  tab.finger_move(css(".weeks"), 60.0, 5.0)
  expect text_of(tab, "#period") != "June"
  tab.cancel_touch()
  expect text_of(tab, "#period") == "June"
}

test "a scroll that begins on the strip keeps the selected unit" {
  tab = open_tab("/")
  tab.finger_down(css(".weeks"), 20.0, 5.0)
  tab.finger_move(css(".weeks"), 26.0, 9.0)
  tab.cancel_touch()
  expect tab.texts(css(".trace h2")) == ["Unit 1090, AB+"]
}

// Where the page's top left corner is in the window.
fn page_top(tab: BrowserTab) -> F64 { tab.bounding_box(css("main")).y }

// Swipes from a point of the target, expects the page to scroll, and scrolls it back.
fn swipe(tab: BrowserTab, target: Str, x: F64, y: F64, across: F64, down: F64) {
  tab.finger_down(target, x, y)
  top = page_top(tab)
  tab.finger_move(target, x + across, y + down)
  tab.finger_up()
  moved = page_top(tab) - top
  expect moved * down > 0.0
  tab.scroll_by(target, 0.0, moved)
}

test "a swipe up from a rule's slider leaves the rule and the swaps, and nothing to undo" {
  set_time_limit(2m)
  tab = open_phone()
  tab.tap("Save this period's 8 avoidable units")
  for slider in ["Supply", "Hasty issues"] {
    box = tab.bounding_box(slider)
    swipe(tab, slider, box.width / 2.0 - 70.0, box.height / 2.0, 0.0, -200.0)
    expect text_of(tab, ".lever b") == "105% | 50%" and totals(tab) == "48 | 219 | 139"
    expect (tab.value("Supply"), tab.value("Hasty issues")) == ("105", "50")
  }

  tab.tap("Undo")
  expect totals(tab) == "56 | 219 | 147" and tab.is_disabled("Undo")
}

test "a swipe up from near the period's handles leaves the period and the selection" {
  set_time_limit(2m)
  tab = open_phone()
  strip = tab.bounding_box(css(".strip"))
  swipe(tab, css(".strip"), each(290.0, 310.0, 325.0) - strip.x, strip.height / 2.0, 0.0, -150.0)
  expect text_of(tab, "#period, .waste-split p, .trace h2")
    == "November | 8 avoidable | 3 oversupply | 17 missed | Unit 1090, AB+"
  expect (tab.value("First day"), tab.value("Last day")) == ("304", "333")
}

fn cursor_hour(tab: BrowserTab) -> Int { tab.value("Cursor").to_int() else panic("it's a number") }

test "a swipe up from the chart, the cursor's slider or the strip doesn't stop Play" {
  set_time_limit(2m)
  tab = open_phone()
  tab.tap("Play")
  for selector in [".lifelines", ".cursor-slider", ".weeks"] {
    // Reaching the last target scrolled the page, and a finger needs room above this one.
    tab.scroll_by(css(selector), 0.0, page_top(tab))
    before = cursor_hour(tab)
    box = tab.bounding_box(css(selector))
    swipe(tab, css(selector), 0.2 * box.width, box.height / 2.0, 0.0, -120.0)
    wait(200ms)
    expect tab.is_visible("Pause") and cursor_hour(tab) > before
    expect text_of(tab, "#period, .trace h2") == "November | Unit 1090, AB+"
  }
}

test "a sideways drag, a tap and a key still move a rule's slider, even just after a scroll" {
  set_time_limit(2m)
  tab = open_phone()
  box = tab.bounding_box("Supply")
  (middle, y) = (box.width / 2.0, box.height / 2.0)
  swipe(tab, "Supply", middle, y, 0.0, -100.0)
  tab.finger_down("Supply", middle, y)
  tab.finger_move("Supply", middle + 70.0, y)
  tab.finger_up()
  expect text_of(tab, ".lever b") == "120% | 50%" and totals(tab) == "33 | 377 | 92"
  swipe(tab, "Supply", middle - 70.0, y, 0.0, -100.0)
  tab.finger_down("Supply", middle - 70.0, y)
  tab.finger_up()
  expect text_of(tab, ".lever b") == "90% | 50%" and totals(tab) == "58 | 110 | 221"
  swipe(tab, "Supply", middle - 70.0, y, 0.0, 100.0)
  tab.press_in("Supply", "right")
  expect text_of(tab, ".lever b") == "95% | 50%"
  for totals_before in ["58 | 110 | 221", "33 | 377 | 92", "56 | 219 | 147"] {
    tab.tap("Undo")
    expect totals(tab) == totals_before
  }
}

test "a finger still drags a handle of the period" {
  tab = open_phone()
  strip = tab.bounding_box(css(".strip"))
  (x, y) = (strip.width * 304.0 / 365.0 - 8.0, strip.height / 2.0)
  tab.finger_down(css(".strip"), x, y)
  tab.finger_move(css(".strip"), x - 100.0, y)
  tab.finger_up()
  expect text_of(tab, "#period") == "Jul 13 to Nov 30"
}

// All that the page shows and keeps. Whether there's anything to undo or redo shows in the buttons.
fn state_of(tab: BrowserTab) -> (Text, Text?) { (tab.screen(), kept_text(tab)) }

// A phone with swaps to lose, a step to undo and another to redo.
fn open_with_work() -> BrowserTab {
  tab = open_phone()
  tab.tap("Make the swaps")

  // The next button is now under the finger, and a quick tap would be dropped as a double one.
  wait(1s)
  tab.tap(css(".save-period"))
  tab.tap("Undo")
  expect totals(tab) == "55 | 219 | 146" and tab.is_enabled("Undo") and tab.is_enabled("Redo")
  tab
}

// The period's handles have no track to touch, so they're reached through the strip.
const sliders = [".strip", ".cursor-slider", "[aria-label='Supply']", "[aria-label='Hasty issues']"]

test "these tests know of every slider" {
  tab = open_phone()
  listed = sliders.map(slider => "input{slider}, {slider} input").join(", ")
  expect tab.count(css(listed)) == tab.count(css("input[type='range']"))
}

// At exactly 45 degrees, Chromium both scrolls the page and drags a slider.
test "no swipe that scrolls changes anything, from any part of any slider or of the chart" {
  set_time_limit(3m)
  (across, down) = each((0.0, -96.0), (-96.0, -96.0), (24.0, -96.0))
  tab = open_with_work()
  before = state_of(tab)
  for selector in sliders[..] + [".lifelines"] {
    box = tab.bounding_box(css(selector))
    for part in [0.35, 0.6, 0.8, 0.87, 0.93] {
      swipe(tab, css(selector), (part * box.width).round(), box.height / 2.0, across, down)
      expect state_of(tab) == before
    }
  }
}

test "nor does a swipe from any other kind of control, or the wheel over a field" {
  set_time_limit(3m)
  tab = open_with_work()
  before = state_of(tab)
  for control in [
    css("[data-unit='1093'] .target"),
    css("button.bag"),
    css(".save-period"),
    "Take back its swaps",
    "Give O+ for A+",
    "Another year",
    "Minimum for A+",
  ] {
    box = tab.bounding_box(control)
    swipe(tab, control, box.width / 2.0, box.height / 2.0, 0.0, -96.0)
    expect state_of(tab) == before
  }

  for field in ["Cursor", "Supply", "Hasty issues", "Minimum for A+"] {
    tab.focus(field)
    tab.scroll_by(field, 0.0, 100.0)
    expect state_of(tab) == before
  }
}

// The page is told of no pointer for a finger that comes down while another is scrolling.
test "nor does a second finger, which lands on a slider while the first is scrolling" {
  set_time_limit(3m)
  tab = open_with_work()
  before = state_of(tab)
  for selector in sliders {
    slider = css(selector)
    tab.hover(slider)
    box = tab.bounding_box(slider)
    y = box.y - page_top(tab)
    tab.finger_down(css("main"), 3.0, y)
    tab.finger_move(css("main"), 3.0, y - 40.0)
    tab.finger_down(slider, 0.8 * box.width, box.height / 2.0, finger: 2)
    tab.finger_up()
    tab.finger_up(finger: 2)
    expect state_of(tab) == before
  }
}
