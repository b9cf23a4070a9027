// All that the reader can change, which is kept in the browser, with Undo and Redo.
import storage
import extra/undo
import widgets/toasts
import ./blood { BloodType }
import ./kept { Choices, Setup }
import ./levels { Level }
import ./year { UnitId }

var undo_history = undo.History<Choices>.new()
live slot = storage.slot("platelet-lifelines", Choices(), on.outside_change: @undo_history.clear())

pub live current = @slot.value
pub live setup = @slot.value.setup
pub live steps = @slot.value.steps()
pub live steps_have_take_back = @slot.value.steps_have_take_back()
pub live own_table = @slot.value.own_table()
pub live is_untouched = @slot.value == Choices()
pub live can_undo = @undo_history.can_undo()
pub live can_redo = @undo_history.can_redo()

// A tab that was frozen may have missed another's change. Its own was then meant for a year that
// has moved on, so it catches up instead, and this returns false.
fn keep(next: Choices) -> ignorable Bool {
  shown = copy @slot.value
  @slot.read_again()
  if @slot.value != shown {
    toasts.show("Another tab had changed this year. It's up to date now, so try again.")
    return false
  }

  @slot.set(next)
  true
}

// Returns whether it made a change, which Undo can then take back.
fn choose(next: Choices) -> ignorable Bool {
  before = copy @slot.value
  if next == before or not keep(next) { return false }
  @undo_history.record(before)
  true
}

pub fn save(units: [UnitId]) { choose(@slot.value.with_saved(units)) }

pub fn take_back(unit: UnitId) { choose(@slot.value.with_taken_back(unit)) }

pub fn set_up(next: Setup) {
  if next == @setup { return }
  had_swaps = not @steps.is_empty()
  if choose(@slot.value.with_setup(next)) and had_swaps {
    toasts.show("The year was replayed without your swaps. Undo brings them back.")
  }
}

pub fn set_level(type: BloodType, level: Level) {
  set_up(Setup { ..@setup, levels: @setup.levels.with_level(type, level) })
}

pub fn start_over() { choose(Choices()) }

pub fn undo_last() {
  var choices = copy @slot.value
  if @undo_history.undo(edit choices) { keep(choices) }
}

pub fn redo_last() {
  var choices = copy @slot.value
  if @undo_history.redo(edit choices) { keep(choices) }
}
