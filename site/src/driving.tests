// How the tests drive the page and read it back. What it ought to show is in expected.tests.
import test_tabs { BrowserTab, css, open_blank_tab }
import ./blood { BloodType }
import ./expected { first_ledger }
import ./ledger { Ledger }
import ./rescues { rescue, saves }
import ./waste

// Three phones, the narrowest window of each wider layout, and a laptop.
pub const widths = [320, 360, 390, 760, 1100, 1400]

// A first visit, on a screen of this size.
pub fn open_screen(width: Int, height: Int, has_touch: Bool) -> BrowserTab {
  tab = open_blank_tab()
  if has_touch { tab.add_touch_screen() }
  tab.resize(width, height)
  tab.visit("/")
  tab
}

pub fn open_phone() -> BrowserTab { open_screen(390, 844, true) }

// Saving every other avoidable unit changes each season, and still leaves some to save.
pub type Swaps = untouched | half_saved

// Has the page make those swaps, and returns the year that it should then show.
pub fn set_swaps(tab: BrowserTab, swaps: Swaps) -> Ledger {
  if swaps == :untouched { return first_ledger() }
  units = waste.plan(first_ledger()).avoidable.chunks(2).map(pair => pair[0])
  tab.store(:local, "platelet-lifelines", "\{\"rescued\":[{units.map(id => "{id}").join(",")}]}")
  rescue(first_ledger(), saves(units))
}

// Opens the page again, with the same kept level for every type.
pub fn keep_for_every_type(tab: BrowserTab, level: Str, supply: Int = 105) {
  levels = "\{\"by_type\":[{BloodType.all.map(_ => "{level}").join(",")}]}"
  tab.store(:local, "platelet-lifelines", "\{\"setup\":\{\"supply\":{supply},\"levels\":{levels}}}")
  tab.reload()
}

// Clicks a wasted unit's line. The page shows its number, which is one more than its id.
pub fn select_unit(tab: BrowserTab, unit_number: Int) {
  tab.click(css("[data-unit='{unit_number - 1}'] .target"))
}

// This finds a unit without scrolling the list, however short its line is.
pub fn look_up(tab: BrowserTab, unit_number: Int) {
  if not tab.is_visible("Find a unit or an order") { tab.click("The chart in words") }
  tab.type("Find a unit or an order", "Unit {unit_number},")
  tab.click("Trace unit {unit_number}")
}

// A select sends its change at once.
pub fn set_level(tab: BrowserTab, type: Str, minimum: Int, maximum: Int) {
  tab.type("Minimum for {type}", "{minimum}")
  tab.type("Maximum for {type}", "{maximum}")
}

pub fn text_of(tab: BrowserTab, selector: Str) -> Text { tab.texts(css(selector)).join(" | ") }

// Reads a coordinate back from a drawing.
pub fn number(tab: BrowserTab, selector: Str, name: Str) -> F64 {
  text = tab.attribute(css(selector), name) else panic("{selector} has no {name}")
  text.replace("%", "").to_float() else panic("{text} isn't a number")
}

// The year's avoidable, oversupply and missed.
pub fn totals(tab: BrowserTab) -> Text { text_of(tab, ".outcome dd") }

// The six figures in a row of "By type".
pub fn row(tab: BrowserTab, name: Str) -> Text {
  rows = tab.texts(css(".by-type tbody td")).chunks(7)
  cells = rows.first_where(it => it[0] == name) else panic("there's no row for {name}")
  cells[1..].join(" ")
}

// The year's expired, missed and substituted, with the levels and with none.
pub fn comparison(tab: BrowserTab) -> Text { tab.texts(css(".comparison td")).join(" ") }
