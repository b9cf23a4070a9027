import test_tabs { BoundingBox, BrowserTab, css, open_tab, role }
import ./driving { Swaps, drag_through_days, number, point_at_day, set_swaps, tip_of, widths }
import ./expected { expired, is_within, missed }
import ./waste

with test_tabs

fn period_shown(tab: BrowserTab) -> Text { tab.texts(css("#period")).join("") }

test "dragging chooses the days between, in either direction, and ends when it's let go" {
  (from, to) = each((40, 70), (70, 40))
  tab = open_tab("/")
  drag_through_days(tab, [from, to])
  point_at_day(tab, 200)
  expect period_shown(tab) == "Feb 10 to Mar 12"
  expect (tab.value("First day"), tab.value("Last day")) == ("40", "70")
}

test "a click chooses a week" {
  tab = open_tab("/")
  point_at_day(tab, 7)
  tab.pointer_down()
  tab.pointer_up()
  expect period_shown(tab) == "Jan 5 to Jan 11"
}

test "a second finger doesn't take over a drag" {
  tab = open_tab("/")
  tab.finger_down(css(".weeks"), 20.0, 5.0)
  tab.finger_move(css(".weeks"), 60.0, 5.0)
  dragged = period_shown(tab)
  tab.finger_down(css(".weeks"), 300.0, 5.0, finger: 2)
  tab.finger_up(finger: 2)
  tab.finger_up()
  expect period_shown(tab) == dragged
}

test "the slider moves one end of the period" {
  tab = open_tab("/")
  tab.click("June")
  tab.type("Last day", "160")
  expect period_shown(tab) == "Jun 1 to Jun 10"
  tab.type("First day", "0")
  expect period_shown(tab) == "Jan 1 to Jun 10"
}

fn measure(tab: BrowserTab, week: Int, kind: Str, name: Str = "height") -> F64 {
  number(tab, ".week:nth-of-type({week + 1}) .{kind}", name)
}

test "each week's bars are stacked, and in proportion to its counts" {
  set_time_limit(2m)
  tab = open_tab("/")
  ledger = set_swaps(tab, each(Swaps.all))
  in_plan = waste.plan(ledger).avoidable
  saved = expected.saved(ledger, 0, 364)
  var bars = List<(F64, Int)>()
  for week in 0..53 {
    (first, last) = (7 * week - 3, min(7 * week + 3, 364))
    oversupply_base = measure(tab, week, "oversupply", name: "y") + measure(tab, week, "oversupply")
    expect (oversupply_base - measure(tab, week, "avoidable", name: "y")).abs() < 0.001
    avoidable_base = measure(tab, week, "avoidable", name: "y") + measure(tab, week, "avoidable")
    expect (avoidable_base - measure(tab, week, "saved", name: "y")).abs() < 0.001
    expect measure(tab, week, "oversupply", name: "y") >= 0.0
      and measure(tab, week, "missed") <= 46.0
    left = number(tab, ".week:nth-of-type({week + 1})", "x")
    expect (left / 100.0 * 365.0 - F64(max(first, 0))).abs() < 0.01
    wasted = expired(ledger, first, last)
    bars.push(
      (
        measure(tab, week, "saved"),
        saved.count(id => is_within(ledger.year.units[id].expires, first, last)),
      )
    )
    bars.push((measure(tab, week, "avoidable"), wasted.count(id => in_plan.has(id))))
    bars.push((measure(tab, week, "oversupply"), wasted.count(id => not in_plan.has(id))))
    bars.push((measure(tab, week, "missed"), missed(ledger, first, last).size))
  }

  scale = bars.sum(bar => bar.0) / F64(bars.sum(bar => bar.1))
  expect scale > 0.0 and bars.all(((drawn, count)) => (drawn - scale * F64(count)).abs() < 0.001)
}

test "a week's tip has its counts" {
  tab = open_tab("/")
  counts = expected.split(expected.first_ledger(), 305, 311).join(", ")
  expect tip_of(tab, ".week:nth-of-type(45)") == "Nov 2 to Nov 8: {counts}"
  expect counts.starts_with("2 avoidable, 1 oversupply")
}

fn middle_of(box: BoundingBox) -> F64 { box.x + box.width / 2.0 }

test "on a phone, the months are in one row, with November under its shaded part of the strip" {
  tab = open_tab("/")
  tab.resize(390, 800)
  buttons = tab.bounding_boxes(css(".months button"))
  expect buttons.size == 12 and buttons.all(button => button.y == buttons[0].y)
  shaded = tab.bounding_box(css(".chosen"))
  expect shaded.x < middle_of(tab.bounding_box("November")) < shaded.x + shaded.width
}

test "each month's button has its whole name, and spans its own days of the strip, at any width" {
  set_time_limit(2m)
  tab = open_tab("/")
  tab.resize(each(widths), 800)
  strip = tab.bounding_box(css(".weeks"))
  per_day = strip.width / 365.0
  for month in Month.all {
    button = tab.bounding_box(role(:button, month.label))
    expect (button.x - strip.x - F64(month.first_day) * per_day).abs() < per_day
    expect (button.width - F64(month.days) * per_day).abs() < per_day
    expect 0.0 <= button.y - (strip.y + strip.height) < button.height
    shown = tab.texts(role(:button, month.label))[0]
    expect not shown.is_empty() and month.label.starts_with(shown)
  }

  expect not tab.overflows_horizontally(css(".months button"))
}
