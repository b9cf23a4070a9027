// The page's first year, and answers about it that are worked out without the page's own sums.
import test_tabs { BrowserTab, css, open_blank_tab }
import ./blood { BloodType, Preset }
import ./calendar { day }
import ./invent { invent }
import ./issuing { issue }
import ./ledger { Ledger }
import ./rescues { rescue, saves }
import ./waste

pub fn first_ledger() -> Ledger { issue(invent(6, 105), Preset.plasma.substitutions(), 50) }

// Saving every other avoidable unit changes each season, and still leaves some to save.
pub type Swaps = untouched | half_saved

// Has the page make those swaps, and returns the year that it should then show.
pub fn set_swaps(tab: BrowserTab, swaps: Swaps) -> Ledger {
  if swaps == :untouched { return first_ledger() }
  units = waste.plan(first_ledger()).avoidable.chunks(2).map(pair => pair[0])
  tab.store(:local, "platelet-lifelines", "\{\"rescued\":[{units.map(id => "{id}").join(",")}]}")
  rescue(first_ledger(), saves(units))
}

pub fn is_within(time: Int, first_day: Int, last_day: Int) -> Bool {
  first_day * day <= time < (last_day + 1) * day
}

// The units that expired unused on those days.
pub fn expired(ledger: Ledger, first_day: Int, last_day: Int) -> List<Size> {
  var ids = List<Size>()
  for id, unit in ledger.year.units {
    if not ledger.unit_for.has(some(id)) and is_within(unit.expires, first_day, last_day) {
      ids.push(id)
    }
  }

  ids
}

// The units that expired unused on those days of the first year, and that this ledger uses.
pub fn saved(ledger: Ledger, first_day: Int, last_day: Int) -> List<Size> {
  expired(first_ledger(), first_day, last_day).filter(id => ledger.unit_for.has(some(id)))
}

pub fn orders_in(ledger: Ledger, first_day: Int, last_day: Int) -> List<Size> {
  var ids = List<Size>()
  for id, order in ledger.year.orders {
    if is_within(order.time, first_day, last_day) { ids.push(id) }
  }

  ids
}

pub fn missed(ledger: Ledger, first_day: Int, last_day: Int) -> List<Size> {
  orders_in(ledger, first_day, last_day).filter(id => ledger.unit_for[id] is none)
}

// The words of the split between avoidable waste and oversupply.
pub fn split(ledger: Ledger, first_day: Int, last_day: Int) -> List<Text> {
  wasted = expired(ledger, first_day, last_day)
  avoidable = waste.plan(ledger).avoidable.count(id => wasted.has(id))
  [
    "{avoidable} avoidable",
    "{wasted.size - avoidable} oversupply",
    "{missed(ledger, first_day, last_day).size} missed",
  ]
}

// The class that each of the first year's units is drawn with.
pub fn fate_names(ledger: Ledger) -> List<Text> {
  var names = List<Text>.filled(ledger.year.units.size, "in_stock")
  for unit in ledger.unit_for.filter_map(filler => filler) { names[unit] = "issued" }
  for unit in saved(ledger, 0, 364) { names[unit] = "saved" }
  for unit in expired(ledger, 0, 364) { names[unit] = "oversupply" }
  for unit in waste.plan(ledger).avoidable { names[unit] = "avoidable" }
  names
}

// The units on the shelf just before a time, found by playing through the year's events.
pub fn on_shelf(ledger: Ledger, time: Int) -> List<Size> {
  var ids = List<Size>()
  for id, unit in ledger.year.units {
    if unit.arrives < time and not unit.expires < time { ids.push(id) }
  }

  for id, order in ledger.year.orders {
    if order.time < time { ids.retain(unit => ledger.unit_for[id] != unit) }
  }

  ids
}

pub fn balance(ledger: Ledger, first_day: Int, last_day: Int) -> Text {
  opening = on_shelf(ledger, first_day * day).size
  arrived = ledger.year.units.count(unit => is_within(unit.arrives, first_day, last_day))
  ordered = ledger.year.orders.count(order => is_within(order.time, first_day, last_day))
  issued = ordered - missed(ledger, first_day, last_day).size
  wasted = expired(ledger, first_day, last_day).size
  closing = on_shelf(ledger, (last_day + 1) * day).size
  "{opening} opening + {arrived.with_commas()} arrived = {issued.with_commas()} issued + {wasted} expired + {closing} closing"
}

// Reads a coordinate back from a drawing.
pub fn number(tab: BrowserTab, selector: Str, name: Str) -> F64 {
  text = tab.attribute(css(selector), name) else panic("{selector} has no {name}")
  text.replace("%", "").to_float() else panic("{text} isn't a number")
}

// Clicks a wasted unit's line. The page shows its number, which is one more than its id.
pub fn select_unit(tab: BrowserTab, unit_number: Int) {
  tab.click(css("[data-unit='{unit_number - 1}'] .target"))
}

// This finds a unit without scrolling the list, however short its line is.
pub fn look_up(tab: BrowserTab, unit_number: Int) {
  if not tab.is_visible("Find a unit or an order") { tab.click("The chart in words") }
  tab.type("Find a unit or an order", "Unit {unit_number},")
  tab.click("Trace unit {unit_number}")
}

pub fn text_of(tab: BrowserTab, selector: Str) -> Text { tab.texts(css(selector)).join(" | ") }

// A select sends its change at once.
pub fn set_level(tab: BrowserTab, type: Str, minimum: Int, maximum: Int) {
  tab.type("Minimum for {type}", "{minimum}")
  tab.type("Maximum for {type}", "{maximum}")
}

// Opens the page again, with the same kept level for every type.
pub fn keep_for_every_type(tab: BrowserTab, level: Str, supply: Int = 105) {
  levels = "\{\"by_type\":[{BloodType.all.map(_ => "{level}").join(",")}]}"
  tab.store(:local, "platelet-lifelines", "\{\"setup\":\{\"supply\":{supply},\"levels\":{levels}}}")
  tab.reload()
}

// The year's avoidable, oversupply and missed.
pub fn totals(tab: BrowserTab) -> Text { text_of(tab, ".outcome dd") }

// The six figures in a row of "By type".
pub fn row(tab: BrowserTab, name: Str) -> Text {
  rows = tab.texts(css(".by-type tbody td")).chunks(7)
  cells = rows.first_where(it => it[0] == name) else panic("there's no row for {name}")
  cells[1..].join(" ")
}

// The year's expired, missed and substituted, with the levels and with none.
pub fn comparison(tab: BrowserTab) -> Text { tab.texts(css(".comparison td")).join(" ") }

// Three phones, the narrowest window of each wider layout, and a laptop.
pub const widths = [320, 360, 390, 760, 1100, 1400]

// A first visit, on a screen of this size.
pub fn open_screen(width: Int, height: Int, has_touch: Bool) -> BrowserTab {
  tab = open_blank_tab()
  if has_touch { tab.add_touch_screen() }
  tab.resize(width, height)
  tab.visit("/")
  tab
}

pub fn open_phone() -> BrowserTab { open_screen(390, 844, true) }
