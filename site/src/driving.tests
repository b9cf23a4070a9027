// How the tests drive the page and read it back. What it ought to show is in expected.tests.
import json
import test_tabs { BrowserTab, css, open_blank_tab }
import ./expected { first_ledger }
import ./kept { Choices }
import ./ledger { Ledger }
import ./saving { after_steps, saves }
import ./waste

// Three phones, the narrowest window of each wider layout, and a laptop.
pub const widths = [320, 360, 390, 760, 1100, 1400]

// A first visit, on a screen of this size.
pub fn open_screen(width: Int, height: Int, has_touch: Bool) -> BrowserTab {
  tab = open_blank_tab()
  if has_touch { tab.add_touch_screen() }
  tab.resize(width, height)
  tab.visit("/")
  tab
}

pub fn open_phone() -> BrowserTab { open_screen(390, 844, true) }

const storage_key = "platelet-lifelines"

pub fn kept_text(tab: BrowserTab) -> Text? { tab.stored(:local, storage_key) }

// This is for text that has to stay literal, such as an earlier page's choices or damaged ones.
pub fn keep_text(tab: BrowserTab, text: Str) { tab.store(:local, storage_key, text) }

// The page hears of these choices as it would of another tab's.
pub fn keep(tab: BrowserTab, choices: Choices) { keep_text(tab, json.encode(choices)) }

// Leaves the tab behind, as if it had been frozen while another kept these choices. The text that's
// returned is spaced unlike the page's own, so any write shows, even of the same choices.
pub fn keep_unheard(tab: BrowserTab, choices: Choices) -> ignorable Text {
  text = json.pretty(json.encode(choices))
  tab.store(:local, storage_key, text, is_heard: false)
  text
}

// Saving every other avoidable unit changes each season, and still leaves some to save.
pub type Swaps = untouched | half_saved

// Has the page make those swaps, and returns the year that it should then show.
pub fn set_swaps(tab: BrowserTab, swaps: Swaps) -> Ledger {
  if swaps == :untouched { return first_ledger() }
  units = waste.plan(first_ledger()).avoidable.chunks(2).map(pair => pair[0])
  keep(tab, Choices().with_saved(units))
  after_steps(first_ledger(), saves(units))
}

// Clicks a wasted unit's line. The page shows its number, which is one more than its id.
pub fn select_unit(tab: BrowserTab, unit_number: Int) {
  tab.click(css("[data-unit='{unit_number - 1}'] .target"))
}

// This finds a unit without scrolling the list, however short its line is.
pub fn look_up(tab: BrowserTab, unit_number: Int) {
  if not tab.is_visible("Find a unit or an order") { tab.click("The chart in words") }
  tab.type("Find a unit or an order", "Unit {unit_number},")
  tab.click("Trace unit {unit_number}")
}

// Puts the pointer on a day of the strip of weeks.
pub fn point_at_day(tab: BrowserTab, today: Int) {
  width = tab.bounding_box(css(".weeks")).width
  tab.point_at(css(".weeks"), (F64(today) + 0.5) / 365.0 * width, 5.0)
}

// Presses the strip of weeks on the first of these days, and drags through the rest.
pub fn drag_through_days(tab: BrowserTab, days: [Int]) {
  point_at_day(tab, days[0])
  tab.pointer_down()
  for today in days[1..] { point_at_day(tab, today) }
  tab.pointer_up()
}

// A slider sends its change when it's let go, which here is when the focus leaves it.
pub fn slide(tab: BrowserTab, label: Str, percent: Int) {
  tab.type(label, "{percent}")
  tab.focus("Another year")
}

// A select sends its change at once.
pub fn set_level(tab: BrowserTab, type: Str, minimum: Int, maximum: Int) {
  tab.type("Minimum for {type}", "{minimum}")
  tab.type("Maximum for {type}", "{maximum}")
}

pub fn text_of(tab: BrowserTab, selector: Str) -> Text { tab.texts(css(selector)).join(" | ") }

// Reads a coordinate back from a drawing.
pub fn number(tab: BrowserTab, selector: Str, name: Str) -> F64 {
  text = tab.attribute(css(selector), name) else panic("{selector} has no {name}")
  text.replace("%", "").to_float() else panic("{text} isn't a number")
}

pub fn tip_of(tab: BrowserTab, selector: Str) -> Text {
  tab.attribute(css(selector), "data-tip") else panic("{selector} has no tip")
}

// The selector for an order's dot, by its id.
pub fn dot_of(order: Int) -> Text { "[data-order='{order}']" }

// The same, by its type and time, as in "A+, Tue Nov 10, 18:36".
pub fn dot_for(order: Str) -> Text { ".order[data-tip*='for {order}.']" }

// The number of the unit that a dot's tip says filled its order, or none if it says "Missed."
pub fn filler_of(tab: BrowserTab, dot: Str) -> Int? {
  tip = tip_of(tab, dot)
  if tip.ends_with(". Missed.") { return none }
  unit_number = tip.cut_text(". Filled by unit ").1?.strip_suffix(".")?.to_int()
  unit_number else panic("this tip has no outcome: {tip}")
}

pub data ListRow { unit: Text, type: Text, expired: Text, verdict: Text, swaps: Text }

// The rows of the period's list. Only those in view are drawn.
pub fn list_rows(tab: BrowserTab) -> List<ListRow> {
  tab.texts(css(".waste-list tbody tr:has(button) td")).chunks(5).map(cells => {
    [unit, type, expired, verdict, swaps] = cells else panic("a row has five cells")
    ListRow { unit, type, expired, verdict, swaps }
  })
}

pub fn ListRow.line(self) -> Text { "{@unit}, {@type}, {@expired}, {@verdict}, {@swaps}" }

// The year's avoidable, oversupply and missed.
pub fn totals(tab: BrowserTab) -> Text { text_of(tab, ".outcome dd") }

// The six figures in a row of "By type".
pub fn by_type_row(tab: BrowserTab, name: Str) -> Text {
  rows = tab.texts(css(".by-type tbody td")).chunks(7)
  cells = rows.first_where(it => it[0] == name) else panic("there's no row for {name}")
  cells[1..].join(" ")
}

// The year's expired, missed and substituted, with the levels and with none.
pub fn comparison(tab: BrowserTab) -> Text { tab.texts(css(".comparison td")).join(" ") }
