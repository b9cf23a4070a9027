// All that the reader can change, which is kept in the browser, with Undo and Redo.
import json { Json }
import storage
import extra/undo
import widgets/toasts
import ./blood { Preset, Substitutions }
import ./invent { Supply }
import ./issuing { Haste }
import ./year { UnitId }

// What the year is made from.
pub data Setup {
  seed: u32 = 6,
  supply: Supply = 105,
  haste: Haste = 50,
  substitutions: Substitutions = Preset.plasma.substitutions(),
}

// `rescued` has the units that the reader has saved, in the order that it was done.
data Choices { setup: Setup = Setup {}, rescued: List<UnitId> = [] }
Choices is Json

var history = undo.History<Choices>.new()
live slot = storage.slot("platelet-lifelines", Choices {}, on.outside_change: @history.clear())

pub live setup = @slot.value.setup
pub live rescued = @slot.value.rescued
pub live is_untouched = @slot.value == Choices {}
pub live can_undo = @history.can_undo()
pub live can_redo = @history.can_redo()

fn choose(next: Choices) {
  if next == @slot.value { return }
  @history.record(@slot.value)
  @slot.set(next)
}

pub fn rescue(take units: List<UnitId>) {
  choose(Choices { setup: @setup, rescued: @rescued + units })
}

// A new setup plays the year again from the start, so the swaps that were made no longer apply.
pub fn set_up(next: Setup) {
  if next == @setup { return }
  if not @rescued.is_empty() {
    toasts.show("The year was replayed without your swaps. Undo brings them back.")
  }

  choose(Choices { setup: next })
}

pub fn start_over() { choose(Choices {}) }

pub fn undo_last() {
  var choices = copy @slot.value
  if @history.undo(edit choices) { @slot.set(choices) }
}

pub fn redo_last() {
  var choices = copy @slot.value
  if @history.redo(edit choices) { @slot.set(choices) }
}
