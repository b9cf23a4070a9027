import json
import random
import test_tabs { BrowserTab, css, open_tab }
import ./driving { keep_text, text_of }

with test_tabs

// With so few boxes, a drawn step often clears one again, and so gives a ready-made table.
table Cell    | unit: BloodType | order: BloodType {
  o_for_a     | :o_pos          | :a_pos
  o_neg_for_o | :o_neg          | :o_pos
}

type Step =
  | toggle(Cell)
  | ready_made(Preset)
  | your_table
  | another_year
  | slide_supply
  | make_swaps
  | start_over
  | undo
  | redo
  | reload

// Every kind of step, in an order that the seed chooses.
fn draw_steps(seed: u32) -> List<Step> {
  var kinds: List<Step> = [:your_table, :another_year, :slide_supply, :make_swaps, :start_over]
  kinds.extend([:undo, :undo, :redo, :redo, :reload])
  for preset in Preset.all { kinds.push(:ready_made(preset)) }
  for cell in Cell.all { kinds.extend([:toggle(cell), :toggle(cell)]) }
  var rng = random.new(seed)
  rng.shuffle(edit kinds)
  kinds
}

// `years`, `supply` and `rescues` only tell whether a step changed anything for Undo to take back.
data State {
  in_use: Substitutions = Preset.plasma.substitutions(),
  yours: Substitutions? = none,
  years: Int = 0,
  supply: Int = 105,
  rescues: Int = 0,
}

data Model { now: State = State {}, past: List<State> = [], future: List<State> = [] }

fn Model.change(edit self, next: State) {
  if next == @now { return }
  @past.push(@now)
  @future.clear()
  @now = next
}

fn Model.use_table(edit self, chosen: Substitutions) {
  if chosen != @now.in_use { @change(State { ..@now, in_use: chosen, rescues: 0 }) }
}

fn preset_of(substitutions: Substitutions) -> Preset? {
  Preset.all.first_where(preset => preset.substitutions() == substitutions)
}

// Takes the step in both the page and the model, unless there's nothing for it to do.
fn take_step(tab: BrowserTab, edit model: Model, step: Step) {
  var next = copy model.now
  match step {
    :toggle(cell) => {
      tab.click("Give {cell.unit.label} for {cell.order.label}")
      next.in_use.set(cell.unit, cell.order, not next.in_use.allows(cell.unit, cell.order))
      if preset_of(next.in_use) is none { next.yours = next.in_use }
      model.change(State { ..next, rescues: 0 })
    }
    :ready_made(preset) => {
      tab.click(preset.label)
      model.use_table(preset.substitutions())
    }
    :your_table => if next.yours is some(yours) {
      tab.click("Your table")
      model.use_table(yours)
    }
    :another_year => {
      tab.click("Another year")
      model.change(State { ..next, years: next.years + 1, rescues: 0 })
    }
    :slide_supply => {
      tab.type("Supply", "90")
      tab.focus("Another year")
      if next.supply != 90 { model.change(State { ..next, supply: 90, rescues: 0 }) }
    }
    :make_swaps => if tab.is_enabled(css(".rescue-all")) {
      tab.click(css(".rescue-all"))
      model.change(State { ..next, rescues: next.rescues + 1 })
    }
    :start_over => if next != State {} {
      tab.click("Start over")
      model.change(State {})
    }
    :undo => if model.past.pop() is some(earlier) {
      tab.click("Undo")
      model.future.push(replace(edit model.now, earlier))
    }
    :redo => if model.future.pop() is some(later) {
      tab.click("Redo")
      model.past.push(replace(edit model.now, later))
    }
    :reload => {
      tab.reload()
      model = Model { now: next }
    }
  }
}

fn check_shown(tab: BrowserTab, state: State) {
  screen = tab.screen()
  for unit in BloodType.all {
    for order in BloodType.all {
      is_ticked = screen.contains("[Give {unit.label} for {order.label}, on")
      expect is_ticked == state.in_use.allows(unit, order)
    }
  }

  pressed = preset_of(state.in_use)?.label else "Your table"
  expect text_of(tab, ".presets [aria-pressed='true']") == pressed
  expect tab.is_disabled("Your table") == (state.yours is none)
  expect tab.is_disabled("Start over") == (state == State {})
  expect (tab.count(css(".lede .saved")) == 1) == (state.rescues > 0)
}

// Choices as the page kept them before it had "Your table", with a hand-made table in use.
fn keep_as_before(tab: BrowserTab) -> State {
  var yours = Preset.plasma.substitutions()
  yours.set(:o_pos, :a_pos, true)
  setup = "\{\"seed\":6,\"supply\":105,\"haste\":50,\"substitutions\":{json.encode(yours)}}"
  keep_text(tab, "\{\"setup\":{setup},\"rescued\":[1089]}")
  tab.reload()
  State { in_use: yours, yours, rescues: 1 }
}

fn check_steps(has_kept_table: Bool, steps: [Step]) {
  tab = open_tab("/")
  var model = Model { now: if has_kept_table { keep_as_before(tab) } else { State {} } }
  check_shown(tab, model.now)
  for step in steps + [:reload, :your_table] {
    take_step(tab, edit model, step)
    check_shown(tab, model.now)
  }
}

// A step takes half a second in Chromium, which is too slow for a test with generated parameters.
test "whatever is pressed, your table is the latest that was made by hand" {
  set_time_limit(3m)
  seed = each(0..6)
  check_steps(seed % 2 == 0, draw_steps(u32(seed)))
}

// Drawn steps are few, and seldom have a table set aside for a later one to lose.
test "a table that's set aside is there after each kind of step, and its Undo and Redo" {
  set_time_limit(3m)
  step: Step = each(:toggle(:o_neg_for_o), :another_year, :slide_supply, :make_swaps, :start_over)
  check_steps(true, [:ready_made(:same_type), step, :undo, :redo, :your_table, :undo, :undo])
}
