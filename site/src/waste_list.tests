import test_tabs { BrowserTab, css, open_tab }
import ./driving { list_rows, open_screen, text_of, widths }

with test_tabs

test "the list has the period's expired units in order, and one can be traced from it" {
  tab = open_tab("/")
  tab.type("First day", "90")
  tab.type("Last day", "103")
  expect list_rows(tab).map(row => row.line()) == [
    "Unit 318, A+, Apr 1, Oversupply, 2",
    "Unit 328, A−, Apr 1, Avoidable waste, 2",
    "Unit 329, A+, Apr 2, Avoidable waste, 2",
    "Unit 332, A−, Apr 2, Avoidable waste, 2",
    "Unit 352, A+, Apr 10, Avoidable waste, 3",
    "Unit 360, B+, Apr 13, Oversupply, no chain",
    "Unit 358, B+, Apr 14, Oversupply, no chain",
  ]
  expect tab.has_text(css(".waste-list header"), "Apr 1 to Apr 14: 7 units")
  tab.click("Unit 352")
  expect text_of(tab, ".trace h2, .trace h3") == "Unit 352, A+ | 3 swaps would have saved it"
  expect tab.is_focused(css("#trace"))
  tab.click("Make the swaps")
  expect tab.texts(css(".waste-list tr:has(.saved)")) == ["Unit 352 A+ Apr 10 Saved"]
}

test "the fewest swaps are counted afresh once others have been made" {
  tab = open_tab("/")
  expect list_rows(tab)[4..].map(row => "{row.unit}: {row.swaps}").join(", ")
    == "Unit 1088: 5, Unit 1090: 5, Unit 1081: 4, Unit 1094: 4, Unit 1118: 2, Unit 1122: 2, Unit 1124: 2"
  tab.click("Make the swaps")
  expect list_rows(tab)[4..].map(row => "{row.unit}: {row.swaps}").join(", ")
    == "Unit 1088: 6, Unit 1090: , Unit 1081: 5, Unit 1094: 5, Unit 1118: 3, Unit 1122: 3, Unit 1124: 3"
}

test "a period with no waste says so" {
  tab = open_tab("/")
  tab.type("First day", "93")
  tab.type("Last day", "95")
  expect tab.is_visible("Nothing expired in this period.")
}

test "no heading is cut short, whichever column the list is sorted by" {
  set_time_limit(2m)
  tab = open_tab("/")
  tab.resize(each(widths), 900)
  for column in columns {
    tab.click(css(".waste-list th button", text: column.label))
    expect not tab.overflows_horizontally(css(".waste-list th span"))
    expect not tab.overflows_horizontally(css(".waste-list .rows"))
  }
}

test "on a phone, a row shows all five of its values" {
  tab = open_tab("/")
  tab.resize(390, 800)
  cells = css(".waste-list tr:has([aria-current='true']) td")
  expect tab.texts(cells) == ["Unit 1090", "AB+", "Nov 13", "Avoidable waste", "5"]
  rows = tab.bounding_box(css(".waste-list .rows"))
  for cell in tab.bounding_boxes(cells) {
    expect rows.x <= cell.x and cell.x + cell.width <= rows.x + rows.width
  }

  expect not tab.overflows_horizontally(cells)
  expect not tab.overflows_horizontally(css("html, .waste-list .rows"))
}

test "on a touch screen, a row shows its unit and its verdict in full" {
  set_time_limit(2m)
  tab = open_screen(560, 800, true)
  for width in [560, 768, 844, 1024, 1280, 1400] {
    tab.resize(width, 800)
    expect list_rows(tab)[0].line() == "Unit 1047, O+, Nov 1, Avoidable waste, 2"
    expect not tab.overflows_horizontally(css(".waste-list td"))
  }
}
