// All that the reader can change, which is kept in the browser, with Undo and Redo.
import json { Json }
import storage
import extra/undo
import widgets/toasts
import ./blood { Preset, Substitutions }
import ./invent { Supply }
import ./issuing { Haste }
import ./year { UnitId }

// What the year is made from.
pub data Setup {
  seed: u32 = 6,
  supply: Supply = 105,
  haste: Haste = 50,
  substitutions: Substitutions = Preset.plasma.substitutions(),
}

// `rescued` has the units that the reader has saved, in the order that it was done.
data Choices { setup: Setup = Setup {}, rescued: List<UnitId> = [] }
Choices is Json

var history = undo.History<Choices>.new()
live slot = storage.slot("platelet-lifelines", Choices {}, on.outside_change: @history.clear())

pub live setup = @slot.value.setup
pub live rescued = @slot.value.rescued
pub live is_untouched = @slot.value == Choices {}
pub live can_undo = @history.can_undo()
pub live can_redo = @history.can_redo()

// A tab that was frozen may have missed another's save. Its change was then meant for a year that
// has moved on, so it catches up instead, and this returns false.
fn save(next: Choices) -> ignorable Bool {
  shown = copy @slot.value
  @slot.read_again()
  if @slot.value != shown {
    toasts.show("Another tab had changed this year. It's up to date now, so try again.")
    return false
  }

  @slot.set(next)
  true
}

// Returns whether it made a change, which Undo can then take back.
fn choose(next: Choices) -> ignorable Bool {
  before = copy @slot.value
  if next == before or not save(next) { return false }
  @history.record(before)
  true
}

pub fn rescue(take units: List<UnitId>) {
  choose(Choices { setup: @setup, rescued: @rescued + units })
}

// A new setup plays the year again from the start, so the swaps that were made no longer apply.
pub fn set_up(next: Setup) {
  if next == @setup { return }
  had_swaps = not @rescued.is_empty()
  if choose(Choices { setup: next }) and had_swaps {
    toasts.show("The year was replayed without your swaps. Undo brings them back.")
  }
}

pub fn start_over() { choose(Choices {}) }

pub fn undo_last() {
  var choices = copy @slot.value
  if @history.undo(edit choices) { save(choices) }
}

pub fn redo_last() {
  var choices = copy @slot.value
  if @history.redo(edit choices) { save(choices) }
}
