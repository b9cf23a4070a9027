import json
import random
import test_tabs { BrowserTab, css, open_tab }
import ./driving { keep_text, slide, text_of, totals }
import ./expected { totals_under }

with test_tabs

fn table_pressed(tab: BrowserTab) -> Text { text_of(tab, ".presets [aria-pressed='true']") }

test "a row is what an order accepts, and its own type can't be unticked" {
  tab = open_tab("/")
  expect tab.count(css(".substitutions tbody tr:nth-child(1) input:checked")) == 8
  expect tab.count(css(".substitutions tbody tr:nth-child(8) input:checked")) == 1
  expect tab.is_checked("Give AB− for O+") and not tab.is_checked("Give O+ for AB−")
  expect BloodType.all.all(type => tab.is_disabled("Give {type.label} for {type.label}"))
}

test "each box is under its unit's type and beside its order's, and shows what the table allows" {
  tab = open_tab("/")
  units = tab.texts(css(".substitutions thead .types th"))
  orders = tab.texts(css(".substitutions tbody th"))
  for order in BloodType.all {
    for unit in BloodType.all {
      box = css(
        ".substitutions tbody tr:nth-child({Int(order) + 1}) td:nth-of-type({Int(unit) + 1}) input"
      )
      expect tab.name_of(box)
        == "Give {units[Int(unit)]} for {orders[Int(order)]}"
        == "Give {unit.label} for {order.label}"
      expect tab.is_checked(box) == Preset.plasma.substitutions().allows(unit, order)
    }
  }
}

test "ticking a box replays the year, and unticking it restores the preset" {
  tab = open_tab("/")
  var substitutions = Preset.plasma.substitutions()
  before = totals_under(substitutions)
  expect totals(tab) == before
  tab.click("Give O+ for A+")
  substitutions.set(:o_pos, :a_pos, true)
  expect totals(tab) == totals_under(substitutions) and totals(tab) != before
  expect table_pressed(tab) == "Your table"
  tab.click("Give O+ for A+")
  expect totals(tab) == before
  expect table_pressed(tab) == "Plasma-compatible"
}

test "a chain stops using a substitution once it's forbidden" {
  tab = open_tab("/")
  expect tab.has_text(css(".swaps"), "(AB+) takes the A+ order")
  tab.click("Give AB+ for A+")
  expect not tab.has_text(css(".trace"), "(AB+) takes the A+ order")
  tab.click("Same type only")
  tab.click("All year")
  expect tab.count(css(".order.substituted")) == 0
  expect totals(tab) == totals_under(Preset.same_type.substitutions())
}

test "a hand-made table outlasts a ready-made one, a reload and another change of rules" {
  tab = open_tab("/")
  expect tab.is_disabled("Your table")
  tab.click("Give O+ for A+")
  tab.click("Give A+ for AB+")
  expect totals(tab) == "53 | 198 | 123" and table_pressed(tab) == "Your table"
  tab.click("Anything")
  expect totals(tab) == "41 | 154 | 67" and table_pressed(tab) == "Anything"
  tab.reload()
  slide(tab, "Hasty issues", 0)
  tab.click("Your table")
  expect tab.is_checked("Give O+ for A+") and tab.is_checked("Give A+ for AB+")
  expect totals(tab) == "32 | 198 | 102"
}

test "a newer hand-made table replaces yours, but a box that gives a ready-made one doesn't" {
  tab = open_tab("/")
  tab.click("Give O+ for A+")
  expect totals(tab) == "50 | 213 | 135"
  tab.click("Same type only")
  expect totals(tab) == "31 | 446 | 350"
  tab.click("Give O− for O+")
  expect totals(tab) == "30 | 424 | 327"
  tab.click("Give O− for O+")
  expect table_pressed(tab) == "Same type only"
  tab.click("Your table")
  expect totals(tab) == "30 | 424 | 327"
}

test "starting over forgets your table, and Undo brings it back" {
  tab = open_tab("/")
  tab.click("Give O+ for A+")
  tab.click("Anything")
  tab.click("Start over")
  expect totals(tab) == "56 | 219 | 147" and tab.is_disabled("Your table")
  tab.click("Undo")
  tab.click("Your table")
  expect totals(tab) == "50 | 213 | 135"
}

test "your table clears the swaps and says so, unless it's in use already" {
  tab = open_tab("/")
  tab.click("Give O+ for A+")
  tab.click(css(".save-period"))
  tab.click("Your table")
  expect tab.count(css(".lede .saved")) == 1
  tab.click("Anything")
  tab.click(css(".save-period"))
  tab.reload()
  tab.click("Your table")
  expect tab.count(css(".lede .saved")) == 0
  expect tab.is_visible("The year was replayed without your swaps. Undo brings them back.")
}

// The rest follow "Your table" through runs of presses, beside a model.

// With so few boxes, a drawn action often clears one again, and so gives a ready-made table.
table Cell    | unit: BloodType | order: BloodType {
  o_for_a     | :o_pos          | :a_pos
  o_neg_for_o | :o_neg          | :o_pos
}

type Action =
  | toggle(Cell)
  | ready_made(Preset)
  | your_table
  | another_year
  | slide_supply
  | make_swaps
  | start_over
  | undo
  | redo
  | reload

// Every kind of action, in an order that the seed chooses.
fn draw_actions(seed: u32) -> List<Action> {
  var kinds: List<Action> = [:your_table, :another_year, :slide_supply, :make_swaps, :start_over]
  kinds.extend([:undo, :undo, :redo, :redo, :reload])
  for preset in Preset.all { kinds.push(:ready_made(preset)) }
  for cell in Cell.all { kinds.extend([:toggle(cell), :toggle(cell)]) }
  var rng = random.new(seed)
  rng.shuffle(edit kinds)
  kinds
}

// `years`, `supply` and `saves` only tell whether an action changed anything for Undo to take back.
data State {
  in_use: Substitutions = Preset.plasma.substitutions(),
  yours: Substitutions? = none,
  years: Int = 0,
  supply: Int = 105,
  saves: Int = 0,
}

data Model { now: State = State {}, past: List<State> = [], future: List<State> = [] }

fn Model.change(edit self, next: State) {
  if next == @now { return }
  @past.push(@now)
  @future.clear()
  @now = next
}

fn Model.use_table(edit self, chosen: Substitutions) {
  if chosen != @now.in_use { @change(State { ..@now, in_use: chosen, saves: 0 }) }
}

fn preset_of(substitutions: Substitutions) -> Preset? {
  Preset.all.first_where(preset => preset.substitutions() == substitutions)
}

// Does this in both the page and the model, unless there's nothing for it to do.
fn act(tab: BrowserTab, edit model: Model, chosen: Action) {
  var next = copy model.now
  match chosen {
    :toggle(cell) => {
      tab.click("Give {cell.unit.label} for {cell.order.label}")
      next.in_use.set(cell.unit, cell.order, not next.in_use.allows(cell.unit, cell.order))
      if preset_of(next.in_use) is none { next.yours = next.in_use }
      model.change(State { ..next, saves: 0 })
    }
    :ready_made(preset) => {
      tab.click(preset.label)
      model.use_table(preset.substitutions())
    }
    :your_table => if next.yours is some(yours) {
      tab.click("Your table")
      model.use_table(yours)
    }
    :another_year => {
      tab.click("Another year")
      model.change(State { ..next, years: next.years + 1, saves: 0 })
    }
    :slide_supply => {
      slide(tab, "Supply", 90)
      if next.supply != 90 { model.change(State { ..next, supply: 90, saves: 0 }) }
    }
    :make_swaps => if tab.is_enabled(css(".save-period")) {
      tab.click(css(".save-period"))
      model.change(State { ..next, saves: next.saves + 1 })
    }
    :start_over => if next != State {} {
      tab.click("Start over")
      model.change(State {})
    }
    :undo => if model.past.pop() is some(earlier) {
      tab.click("Undo")
      model.future.push(replace(edit model.now, earlier))
    }
    :redo => if model.future.pop() is some(later) {
      tab.click("Redo")
      model.past.push(replace(edit model.now, later))
    }
    :reload => {
      tab.reload()
      model = Model { now: next }
    }
  }
}

fn check_shown(tab: BrowserTab, state: State) {
  screen = tab.screen()
  for unit in BloodType.all {
    for order in BloodType.all {
      is_ticked = screen.contains("[Give {unit.label} for {order.label}, on")
      expect is_ticked == state.in_use.allows(unit, order)
    }
  }

  pressed = preset_of(state.in_use)?.label else "Your table"
  expect table_pressed(tab) == pressed
  expect tab.is_disabled("Your table") == (state.yours is none)
  expect tab.is_disabled("Start over") == (state == State {})
  expect (tab.count(css(".lede .saved")) == 1) == (state.saves > 0)
}

// Choices as the page kept them before it had "Your table", with a hand-made table in use.
fn keep_as_before(tab: BrowserTab) -> State {
  var yours = Preset.plasma.substitutions()
  yours.set(:o_pos, :a_pos, true)
  setup = "\{\"seed\":6,\"supply\":105,\"haste\":50,\"substitutions\":{json.encode(yours)}}"
  keep_text(tab, "\{\"setup\":{setup},\"rescued\":[1089]}")
  tab.reload()
  State { in_use: yours, yours, saves: 1 }
}

fn check_actions(has_kept_table: Bool, actions: [Action]) {
  tab = open_tab("/")
  var model = Model { now: if has_kept_table { keep_as_before(tab) } else { State {} } }
  check_shown(tab, model.now)
  for chosen in actions + [:reload, :your_table] {
    act(tab, edit model, chosen)
    check_shown(tab, model.now)
  }
}

// An action takes half a second in Chromium, which is too slow for a test with generated
// parameters.
test "whatever is pressed, your table is the latest that was made by hand" {
  set_time_limit(3m)
  seed = each(0..6)
  check_actions(seed % 2 == 0, draw_actions(u32(seed)))
}

// Drawn actions are few, and seldom have a table set aside for a later one to lose.
test "a table that's set aside is there after each kind of action, and its Undo and Redo" {
  set_time_limit(3m)
  chosen: Action =
    each(:toggle(:o_neg_for_o), :another_year, :slide_supply, :make_swaps, :start_over)
  check_actions(true, [:ready_made(:same_type), chosen, :undo, :redo, :your_table, :undo, :undo])
}
