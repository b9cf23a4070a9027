import test_tabs { BrowserTab, css, open_tab, wait }
import ./blood { BloodType }
import ./driving { set_level, text_of, totals }
import ./expected { first_ledger, on_shelf }
import ./ledger { Ledger }
import ./saving { after_steps, saves }

with test_tabs

fn time_shown(tab: BrowserTab) -> Text { tab.texts(css(".shelf header p")).join("") }

fn check_shelf(tab: BrowserTab, ledger: Ledger, today: Int, hours: Int) {
  fate_of = expected.fate_names(ledger)
  ids = on_shelf(ledger, today * 1440 + hours * 60)
  units = ids.map(id => ledger.year.units[id])
  var cells = List<Text>(), totals = List<Text>()
  for type in BloodType.all {
    totals.push("{units.count(unit => unit.type == type)}")
    for days in 0..=5 {
      cells.push("{units.count(unit => unit.type == type and unit.expires / 1440 == today + days)}")
    }
  }

  expect tab.texts(css(".bags .sr-only")) == cells
  expect tab.texts(css(".shelf .total")) == totals
  expect tab.count(css(".bag")) == units.size > 0
  for fate in ["issued", "saved", "avoidable", "oversupply", "in_stock"] {
    expect tab.count(css(".bag.{fate}")) == ids.count(id => fate_of[id] == fate)
  }

  expect tab.texts(css(".shelf h3")) == ["{units.size} on the shelf"]
}

test "the shelf has each unit in the cell for its type and its days left" {
  set_time_limit(2m)
  (today, hours) = each((0, 0), (103, 9), (103, 10), (103, 23), (104, 0), (365, 0))
  tab = open_tab("/")
  tab.click("All year")
  tab.type("Cursor", "{today * 24 + hours}")
  check_shelf(tab, first_ledger(), today, hours)
}

// Unit 1104 went to an order on Nov 14, and the swaps keep it until Nov 17.
test "the shelf follows the swaps, and their Undo" {
  tab = open_tab("/")
  expect text_of(tab, ".shelf h3, .shelf header p") == "5 on the shelf | Sun Nov 15, 12:00"
  tab.click("Make the swaps")
  expect text_of(tab, ".shelf h3, .shelf header p") == "6 on the shelf | Sun Nov 15, 12:00"
  ledger = after_steps(first_ledger(), saves([1089]))
  check_shelf(tab, ledger, 318, 12)
  tab.type("Cursor", "{313 * 24 + 12}")
  check_shelf(tab, ledger, 313, 12)
  expect tab.count(css(".bag.saved")) == 1
  tab.click("Undo")
  check_shelf(tab, first_ledger(), 313, 12)
}

test "the shelf's headings name its rows and columns" {
  tab = open_tab("/")
  tab.resize(each(390, 800, 1400), 800)
  expect tab.texts(css(".shelf tbody th")).join(" ") == "O+ O− A+ A− B+ B− AB+ AB−"
  expect tab.texts(css(".shelf thead tr:last-child th")).join(" ") == "0 1 2 3 4 5"
}

test "dragging on the chart moves the cursor, and no further than the chart's end" {
  tab = open_tab("/")
  tab.click("February")
  chart = tab.bounding_box(css(".lifelines"))
  tab.point_at(css(".lifelines"), chart.width / 4.0, 2.0)
  tab.pointer_down()
  expect time_shown(tab) == "Sun Feb 8, 00:00"
  expect tab.attribute(css("line.cursor"), "x1") == "25%"
  tab.point_at(css(".lifelines"), chart.width + 30.0, 2.0)
  tab.pointer_up()
  tab.point_at(css(".lifelines"), 10.0, 2.0)
  expect time_shown(tab) == "Sun Mar 1, 00:00"
}

test "a finger drags the cursor, by the chart or by its slider" {
  tab = open_tab("/")
  tab.click("February")
  target = css(each(".lifelines", ".cursor-slider"))
  box = tab.bounding_box(target)
  y = box.height - 2.0
  tab.finger_down(target, box.width / 2.0, y)
  tab.finger_move(target, box.width * 0.75, y)
  tab.finger_move(target, box.width + 30.0, y)
  tab.finger_up()
  expect time_shown(tab) == "Sun Mar 1, 00:00"
}

test "the shelf's rows line up with the chart's lanes" {
  tab = open_tab("/")
  tab.resize(1380, 860)
  names = tab.bounding_boxes(css(".lane-names b"))
  rows = tab.bounding_boxes(css(".shelf tbody tr"))
  for i in 0..8 { expect (names[i].y - rows[i].y).abs() < 1.0 }
}

test "playing runs the cursor to the end and stops, and then starts over" {
  tab = open_tab("/")
  tab.click("February")
  expect time_shown(tab) == "Sat Feb 14, 12:00" and tab.value("Cursor") == "{44 * 24 + 12}"
  tab.click("Play")
  wait(1010ms)
  tab.click("Pause")
  wait(1s)
  expect time_shown(tab) == "Sun Feb 15, 08:00"
  tab.click("Play")
  wait(30s)
  expect time_shown(tab) == "Sun Mar 1, 00:00"
  tab.click("Play")
  wait(110ms)
  expect time_shown(tab) == "Sun Feb 1, 02:00"
  tab.click("June")
  expect tab.is_visible("Play")
}

test "the whole year plays half a day at a step" {
  tab = open_tab("/")
  tab.click("All year")
  tab.type("Cursor", "0")
  tab.click("Play")
  wait(110ms)
  expect time_shown(tab) == "Fri Jan 2, 00:00"
}

// The A+ row's units with 0 to 5 days left, at 10:00 on a day of January.
fn a_positive_on(tab: BrowserTab, date: Int) -> Text {
  tab.type("Cursor", "{(date - 1) * 24 + 10}")
  tab.texts(css(".shelf tbody tr:nth-child(3) .sr-only")).join(" ")
}

test "the shelf shows what the levels took and topped up, and only a top-up's tip says so" {
  tab = open_tab("/")
  set_level(tab, "A+", 2, 3)
  tab.click("January")
  expect a_positive_on(tab, 2) == "2 0 2 0 0 0"
  expect a_positive_on(tab, 6) == "0 0 0 2 0 0"
  for number in [32, 33] {
    told = "Unit {number}, A+, top-up. Arrived Tue Jan 6, 09:30."
    expect tab.count(css(".bag[data-tip^='{told}']")) == 1
  }

  expect a_positive_on(tab, 9) == "0 0 1 0 2 0"
  tab.click("All year")
  expect tab.count(css(".unit[data-tip*='top-up']")) == 94
}

// This is the most that the rules can bring in.
test "with the most supply and every minimum at 4, the bags fit their cells and the rows their lanes" {
  set_time_limit(3m)
  tab = open_tab("/")
  tab.resize(1380, 860)
  tab.type("Supply", "140")
  for type in BloodType.all { tab.type("Minimum for {type.label}", "4") }
  expect totals(tab) == "2 | 2,357 | 2"
  tab.click("January")
  for date in 2..=10 {
    tab.type("Cursor", "{(date - 1) * 24 + 10}")
    expect not tab.overflows_horizontally(css(".bags"))
    names = tab.bounding_boxes(css(".lane-names b"))
    for i, row in tab.bounding_boxes(css(".shelf tbody tr")) {
      expect (names[i].y - row.y).abs() < 1.0
    }
  }
}
