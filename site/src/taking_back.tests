// "Take back its swaps", on the page. The unit is expired again, one more order is missed, and the
// other saved units stay saved.
import test_tabs { BrowserTab, becomes_true, css, open_tab }
import ./driving {
  by_type_row, comparison, dot_for, dot_of, filler_of, keep_text, keep_unheard, kept_text,
  list_rows, look_up, select_unit, set_level, text_of, tip_of, totals, widths,
}
import ./kept { Choices }

with test_tabs

const button = "Take back its swaps"

fn take_back(tab: BrowserTab, unit_number: Int) {
  look_up(tab, unit_number)
  tab.click(button)
}

test "a unit is taken back by keyboard, as one step, and the page is as it was" {
  tab = open_tab("/")
  first_visit = tab.screen()
  expect text_of(tab, ".trace h2") == "Unit 1090, AB+" and not tab.is_visible(button)
  tab.click("Make the swaps")
  expect totals(tab) == "55 | 219 | 146"
  tab.press_in("Clear the selection", "tab")
  expect tab.is_focused(button)
  tab.press(each("enter", "space"))
  expect totals(tab) == "56 | 219 | 147" and tab.is_focused(css("#trace"))
  expect text_of(tab, ".trace h2, .verdict, .trace h3")
    == "Unit 1090, AB+ | Avoidable waste | 5 swaps would have saved it"
  expect tab.count(css(".lede .saved")) == 0 and tab.is_disabled("Start over")
  expect tab.screen() == first_visit.replace("[Undo, disabled]", "[Undo]")
  expect tab.count(css(".order.swapped")) == 0 and tab.count(css(".stair")) == 5
  tab.click("Undo")
  expect totals(tab) == "55 | 219 | 146"
  tab.click("Redo")
  expect totals(tab) == "56 | 219 | 147"
}

test "a unit can be taken back after a reload, and that outlasts another" {
  set_time_limit(2m)
  tab = open_tab("/")
  tab.click("Make the swaps")
  tab.click("March")
  select_unit(tab, 220)
  tab.click("Make the swaps")
  expect totals(tab) == "54 | 219 | 145"
  tab.reload()
  tab.click("November")
  take_back(tab, 1090)
  for _ in 0..2 {
    tab.click("November")
    expect totals(tab) == "55 | 219 | 146"
    expect text_of(tab, ".balance")
      == "4 opening + 106 arrived = 94 issued + 11 expired + 5 closing"
    tab.click("March")
    look_up(tab, 220)
    expect tab.has_text(css(".reason"), "It now fills the A+ order of Sat Feb 28, 11:30.")
    tab.reload()
  }
}

test "one of a period's saved units is taken back, and the others keep their swaps" {
  tab = open_tab("/")
  tab.click("Save this period's 8 avoidable units")
  expect totals(tab) == "48 | 219 | 139"
  tab.click(button)
  expect totals(tab) == "49 | 219 | 140"
  expect text_of(tab, ".waste-split p") == "7 saved | 1 avoidable | 3 oversupply | 11 missed"
  expect filler_of(tab, dot_for("A+, Tue Nov 10, 18:36")) == 1089
  expect filler_of(tab, dot_for("A+, Tue Nov 24, 09:16")) is none
  expect filler_of(tab, dot_for("A+, Wed Nov 11, 10:19")) == 1094
  expect tab.count(css(".waste-list tbody button", text: "Unit 1090")) == 1
  tab.click("Make the swaps")
  expect totals(tab) == "48 | 219 | 139"
}

fn verdict(tab: BrowserTab, unit_number: Int) -> Text {
  look_up(tab, unit_number)
  text_of(tab, ".verdict")
}

test "taking back an oversupplied unit makes its rival avoidable again" {
  set_time_limit(2m)
  tab = open_tab("/")
  tab.click("January")
  expect verdict(tab, 81) == "Avoidable waste" and verdict(tab, 72) == "Oversupply"
  tab.click("Make the swaps")
  expect totals(tab) == "55 | 219 | 146"
  expect verdict(tab, 81) == "Oversupply" and not tab.is_visible(button)
  take_back(tab, 72)
  expect totals(tab) == "56 | 219 | 147"
  expect text_of(tab, ".verdict, .trace h3") == "Oversupply | 2 swaps would have saved it"
  expect verdict(tab, 81) == "Avoidable waste"
}

test "By type follows a take-back, and the levels, the suggestion and the comparison stay" {
  set_time_limit(2m)
  tab = open_tab("/")
  set_level(tab, "A+", 2, 3)
  tab.click("Save this period's 6 avoidable units")
  expect totals(tab) == "40 | 193 | 129"
  tab.click("Suggest a level")
  expect becomes_true(5s, () => tab.is_visible("O+, minimum 1, maximum 2"))
  take_back(tab, 1018)
  expect totals(tab) == "41 | 193 | 130" and by_type_row(tab, "Total") == "109 6 9 6 9 36"
  expect tab.is_visible("O+, minimum 1, maximum 2") and text_of(tab, "#period") == "November"
  expect comparison(tab) == "These levels 239 135 218 No levels 275 147 241"
}

test "a top-up is saved and taken back like any other unit" {
  set_time_limit(2m)
  tab = open_tab("/")
  tab.type("Minimum for B+", "1")
  expect totals(tab) == "54 | 261 | 123"
  tab.click("April")
  select_unit(tab, 351)
  expect text_of(tab, ".trace h3") == "2 swaps would have saved it"
  tab.click("Make the swaps")
  expect totals(tab) == "53 | 261 | 122"
  expect tip_of(tab, "[data-unit='350']")
    == "Unit 351, B+, top-up. Arrived Tue Mar 31, 09:30. Issued Wed Apr 1, 14:16."
  expect list_rows(tab).any(row => row.line() == "Unit 351, B+, Apr 3, Saved, ")
  expect by_type_row(tab, "B+") == "10 0 3 6 1 0"
  expect text_of(tab, ".consequence, .crossing")
    == "Taking it back changes 2 orders, and the O+ order of Mon Apr 6, 20:09 is missed again."
  tab.click(button)
  expect totals(tab) == "54 | 261 | 123"
}

test "once every saved unit has been taken back, there are no swaps to clear" {
  set_time_limit(2m)
  cleared = "The year was replayed without your swaps. Undo brings them back."
  tab = open_tab("/")
  tab.click("April")
  tab.click("Save this period's 7 avoidable units")
  expect totals(tab) == "49 | 219 | 140"
  for i, unit in [328, 329, 332, 352, 363, 386, 389] {
    take_back(tab, unit)
    expect totals(tab) == "{50 + i} | 219 | {141 + i}"
  }

  expect text_of(tab, ".balance") == "8 opening + 99 arrived = 65 issued + 35 expired + 7 closing"
  tab.click("Another year")
  expect not tab.is_visible(cleared)

  // With the last take-back undone, there are.
  tab.click("Undo")
  tab.click("Undo")
  tab.click("Another year")
  expect tab.is_visible(cleared)
}

// Unit 188's chain ends by giving unit 201 order 178. Unit 196's then moves that unit on to
// order 180.
test "a unit whose chain a later one has crossed is taken back, and the later unit stays saved" {
  set_time_limit(2m)
  dots = [161, 169, 171, 178, 180].map(dot_of)
  tab = open_tab("/")
  tab.click("February")
  expect dots.map(dot => filler_of(tab, dot)) == [some(194), some(201), some(202), none, none]
  tab.click(css(".save-period"))
  expect dots.map(dot => filler_of(tab, dot))
    == [some(188), some(194), some(196), some(202), some(201)]
  take_back(tab, 188)
  expect dots.map(dot => filler_of(tab, dot)) == [some(194), some(201), some(196), some(202), none]
  expect text_of(tab, ".trace h2, .dates dt").ends_with("Expired")
  tab.reload()
  tab.click("February")
  take_back(tab, 196)
  expect dots.map(dot => filler_of(tab, dot)) == [some(194), some(201), some(202), none, none]
}

// Unit 1122's swaps keep unit 1128 on the shelf, past the order that unit 1090's had filled.
test "the page doesn't say that nothing was on the shelf for an order that's missed again" {
  tab = open_tab("/")
  tab.click("Save this period's 8 avoidable units")
  expect tip_of(tab, ".waste-split .missed")
    == "Nothing acceptable was on the shelf when these orders came."
  tab.click(button)
  expect filler_of(tab, dot_for("A+, Tue Nov 24, 09:16")) is none
  expect tip_of(tab, "[data-unit='1127']")
    == "Unit 1128, A+. Arrived Sat Nov 21, 09:30. Issued Thu Nov 26, 06:46."
  expect tip_of(tab, ".waste-split .missed")
    == "Before any swaps, nothing acceptable was on the shelf when these orders came. Your swaps may now be holding a unit for a later order."
}

test "swaps that an earlier page kept can be taken back" {
  set_time_limit(2m)
  tab = open_tab("/")
  keep_text(tab, `{"rescued":[1089,219]}`)
  tab.reload()
  expect totals(tab) == "54 | 219 | 145"
  tab.click("November")
  take_back(tab, 1090)
  tab.click("March")
  expect totals(tab) == "55 | 219 | 146" and verdict(tab, 220) == "Saved by swaps"
  tab.click(button)
  expect totals(tab) == "56 | 219 | 147" and tab.is_disabled("Start over")
}

// Browsers have kept this text, so it stays literal.
const kept_after_take_back = `{"rescued":[124,159,162,184,195,202],"history":[{"save":124},{"save":159},{"save":162},{"save":184},{"save":187},{"save":195},{"save":202},{"take_back":187}]}`

test "swaps that were kept after a take-back open as they were left" {
  set_time_limit(2m)
  tab = open_tab("/")
  keep_text(tab, kept_after_take_back)
  tab.reload()
  expect totals(tab) == "50 | 219 | 141"
  tab.click("February")
  expect text_of(tab, ".waste-split p") == "6 saved | 1 avoidable | 10 oversupply | 6 missed"
  look_up(tab, 196)
  expect tab.texts(css(".consequence, .crossing")) == [
    "Taking it back changes 2 orders, and the A+ order of Wed Feb 25, 13:57 is missed again.",
    "Other swaps have crossed its chain, so this won't simply reverse it.",
  ]
  tab.click(button)
  expect totals(tab) == "51 | 219 | 142"
}

test "a take-back is still kept as those two lists, in that form" {
  tab = open_tab("/")
  tab.click("February")
  tab.click("Save this period's 7 avoidable units")
  take_back(tab, 188)

  // The rules come first.
  expect (kept_text(tab) else "").ends_with(",{kept_after_take_back[1..]}")
}

test "two tabs follow each other's take-backs, and one that's behind takes nothing back" {
  set_time_limit(2m)
  (tab, other) = (open_tab("/"), open_tab("/"))
  tab.click("Save this period's 8 avoidable units")
  take_back(other, 1094)
  tab.click(button)
  expect totals(tab) == "50 | 219 | 141" and totals(other) == "50 | 219 | 141"
  other.close()
  look_up(tab, 1118)
  newer = keep_unheard(tab, Choices().with_saved([1117, 219]))
  tab.click(button)
  expect kept_text(tab) == newer and totals(tab) == "54 | 219 | 145"
  expect tab.is_visible("Another tab had changed this year. It's up to date now, so try again.")
}

// With a chain of three swaps, each button appears where the other was.
test "a double click doesn't press both buttons" {
  tab = open_tab("/")
  tab.resize(1300, 900)
  tab.click("April")
  select_unit(tab, 352)
  make = tab.bounding_box("Make the swaps")
  tab.double_click("Make the swaps")
  expect totals(tab) == "55 | 219 | 146" and tab.bounding_box(button).overlaps(make)
  tab.double_click(button)
  expect totals(tab) == "56 | 219 | 147"
}

test "the button is no wider than the rest of its panel, at any width" {
  set_time_limit(2m)
  tab = open_tab("/")
  tab.click("Make the swaps")
  for width in widths {
    tab.resize(width, 800)
    (box, footer) = (tab.bounding_box(button), tab.bounding_box(css(".trace footer")))
    expect footer.x <= box.x and box.x + box.width <= footer.x + footer.width <= F64(width)
    expect box.height >= 24.0 and not tab.overflows_horizontally(button)
  }
}
