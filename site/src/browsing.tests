// "Next avoidable unit" stays under the pointer, and only browses.
import test_tabs { BrowserTab, css, open_tab, wait }
import ./driving { kept_text, open_screen, text_of, totals }
import ./expected { first_ledger }
import ./waste

with test_tabs

const next = "Next avoidable unit"

test "Next goes through every avoidable unit once, and then starts over" {
  set_time_limit(3m)
  tab = open_tab("/")
  count = waste.plan(first_ledger()).avoidable.size
  var seen = Set<Text>()
  for _ in 0..count {
    tab.click(next)
    expect text_of(tab, ".verdict") == "Avoidable waste"
    seen.add(text_of(tab, ".trace h2"))
  }

  expect seen.size == count and text_of(tab, "#period, .trace h2") == "November | Unit 1090, AB+"
}

test "with nothing selected, Next starts from the period, and goes round at the year's end" {
  tab = open_tab("/")
  tab.click("June")
  expect tab.is_visible("Could it have been saved?")
  tab.click(next)
  expect text_of(tab, "#period") == "June" and text_of(tab, ".trace h2").starts_with("Unit 575,")
  tab.click(next)
  expect text_of(tab, "#period") == "July" and text_of(tab, ".trace h2").starts_with("Unit 677,")
  tab.type("Last day", "364")
  tab.type("First day", "362")
  expect text_of(tab, "#period, .trace h2") == "Dec 29 to Dec 31 | Could it have been saved?"
  tab.click(next)
  expect text_of(tab, "#period") == "January" and text_of(tab, ".trace h2").starts_with("Unit 16,")
}

// Presses a spot of the screen, whatever is there now, and waits for longer than a double press.
fn press_spot(tab: BrowserTab, x: F64, y: F64, has_touch: Bool) {
  page = tab.bounding_box(css("main"))
  if has_touch {
    tab.finger_down(css("main"), x - page.x, y - page.y)
    tab.finger_up()
  } else {
    tab.point_at(css("main"), x - page.x, y - page.y)
    tab.pointer_down()
    tab.pointer_up()
  }

  wait(600ms)
}

test "pressing the same spot goes through the year's avoidable units, and saves none" {
  set_time_limit(3m)
  (width, height, has_touch) = each((390, 844, true), (1024, 768, false))
  tab = open_screen(width, height, has_touch)
  tab.set_frame_rate(4)
  tab.hover(next)
  box = tab.bounding_box(next)
  var seen = List<Text>()
  for _ in 0..56 {
    press_spot(tab, box.x + box.width / 2.0, box.y + box.height / 2.0, has_touch)
    seen.push(text_of(tab, ".trace h2").cut(',').0.replace("Unit ", ""))
    expect totals(tab) == "56 | 219 | 147"
  }

  expect seen[..7].join(" ") == "1094 1118 1122 1124 1215 1250 16" and seen[55] == "1090"
}

// The chains differ in length, and the chart's figures wrap in some months and not in others. A
// window that's tall enough to show the button at once can't be scrolled any further up.
test "the button doesn't move and nothing is kept, on any screen, whatever is selected" {
  set_time_limit(3m)
  (width, has_touch) =
    each((320, false), (390, true), (768, true), (800, false), (1100, false), (1400, true))
  tab = open_screen(width, each(844, 1700), has_touch)
  tab.click("Make the swaps")
  tab.press("escape")
  kept = kept_text(tab)
  tab.hover(next)
  first = tab.bounding_box(next)
  for _ in 0..14 {
    tab.click(next)
    box = tab.bounding_box(next)
    expect (box.x, box.width) == (first.x, first.width) and (box.y - first.y).abs() < 1.0
  }

  expect text_of(tab, "#period") == "February" and kept_text(tab) == kept
}
