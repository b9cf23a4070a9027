// No table scrolls sideways, or cuts a value or a heading short. test/tables_fit.py tries more
// widths on the built site, where scroll bars take up room too.
import test_tabs { css, open_tab }
import ./blood { BloodType }
import ./driving { by_type_row, comparison, keep, list_rows, open_screen, widths }
import ./kept { Choices, Setup }
import ./levels { Level, no_levels }

with test_tabs

test "no table has to be scrolled sideways or cuts a value short, at any width" {
  set_time_limit(2m)
  tab = open_tab("/")
  tab.resize(each(widths), 800)
  tab.click("The chart in words")
  for month in ["April", "November", "December"] {
    tab.click(month)
    expect not tab.overflows_horizontally(css(":has(> table)"))
    expect not tab.overflows_horizontally(css("td"))
  }
}

test "no heading of the list is cut short, whichever column it's sorted by" {
  set_time_limit(2m)
  tab = open_tab("/")
  tab.resize(each(widths), 900)
  for heading in ["Unit", "Type", "Expired", "Verdict", "Swaps"] {
    tab.click(css(".waste-list th button", text: heading))
    expect not tab.overflows_horizontally(css(".waste-list th span"))
    expect not tab.overflows_horizontally(css(".waste-list .rows"))
  }
}

test "on a phone, a row of the list shows all five of its values" {
  tab = open_tab("/")
  tab.resize(390, 800)
  cells = css(".waste-list tr:has([aria-current='true']) td")
  expect tab.texts(cells) == ["Unit 1090", "AB+", "Nov 13", "Avoidable waste", "5"]
  rows = tab.bounding_box(css(".waste-list .rows"))
  for cell in tab.bounding_boxes(cells) {
    expect rows.x <= cell.x and cell.x + cell.width <= rows.x + rows.width
  }

  expect not tab.overflows_horizontally(cells)
  expect not tab.overflows_horizontally(css("html, .waste-list .rows"))
}

test "on a touch screen, a row of the list shows its unit and its verdict in full" {
  set_time_limit(2m)
  tab = open_screen(560, 800, true)
  for width in [560, 768, 844, 1024, 1280, 1400] {
    tab.resize(width, 800)
    expect list_rows(tab)[0].line() == "Unit 1047, O+, Nov 1, Avoidable waste, 2"
    expect not tab.overflows_horizontally(css(".waste-list td"))
  }
}

test "at their narrowest, the comparison and the list don't scroll sideways or cut a figure" {
  (width, has_touch) = each((320, true), (1100, true), (320, false))
  tab = open_screen(width, 800, has_touch)
  expect comparison(tab) == "These levels 275 147 241 No levels 275 147 241"
  expect not tab.overflows_horizontally(css(".comparison :is(.figures, td), .waste-list .rows"))
}

test "the stock levels' widest figures and their headings fit, at any width" {
  set_time_limit(2m)
  tab = open_tab("/")
  var levels = no_levels
  for type in BloodType.all { levels = levels.with_level(type, Level { minimum: 4 }) }
  keep(tab, Choices().with_setup(Setup { supply: 140, levels }))
  tab.reload()
  tab.click("All year")
  expect by_type_row(tab, "Total") == "3,487 0 1,810 2,359 2 31"
  for width in widths {
    tab.resize(width, 900)
    expect not tab.overflows_horizontally(css("html, .levels :is(.figures, th, th span, td)"))
  }
}
