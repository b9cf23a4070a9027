// What the browser keeps: the setup, the swaps and the reader's own table.
import json { Json }
import ./blood { Preset, Substitutions }
import ./invent { Supply }
import ./issuing { Haste }
import ./levels { Levels, no_levels }
import ./saving { Step, saves }
import ./year { UnitId }

// What the year is made from.
pub data Setup {
  seed: u32 = 6,
  supply: Supply = 105,
  haste: Haste = 50,
  substitutions: Substitutions = Preset.plasma.substitutions(),
  levels: Levels = no_levels,
}

// `set_aside` is what the reader's own table was before the latest change of setup.
//
// The reader's steps are kept in two shapes, and only `steps` and `with_steps` choose between them.
// - Until a unit is taken back, `saved_units` tells them all, and `steps_in_full` is empty. That's
//   how pages kept them before they had take-backs.
// - After that, the saved units no longer say how they were saved, so `steps_in_full` has every
//   step. `saved_units` is still written, since it's all that such a page reads after a rollback.
pub type Choices {
  pub readonly setup: Setup = Setup {},
  saved_units: List<UnitId> = [],  // These are saved now, and the earliest is first.
  steps_in_full: List<Step> = [],
  set_aside: Substitutions? = none,
}

// Browsers already have the two lists under these names.
pub Choices is Json {
  saved_units as "rescued"
  steps_in_full as "history"
}

pub fn Choices.new() -> Choices { Choices {} }

// Taking back the last saved unit clears the steps, and this is then false again.
pub fn Choices.steps_have_take_back(self) -> Bool { not @steps_in_full.is_empty() }

// What has been done to the year as it happened, in order.
pub fn Choices.steps(self) -> List<Step> {
  if @steps_have_take_back() { @steps_in_full } else { saves(@saved_units) }
}

// `saved_units` are those that the steps leave saved.
fn Choices.with_steps(self, take steps: List<Step>, take saved_units: List<UnitId>) -> Choices {
  steps_in_full = if steps == saves(saved_units) { [] } else { steps }
  Choices { ..self, saved_units, steps_in_full }
}

// The latest table that the reader made by hand, whether or not it's in use.
pub fn Choices.own_table(self) -> Substitutions? {
  if @setup.substitutions.is_ready_made() { @set_aside } else { @setup.substitutions }
}

pub fn Choices.with_saved(self, units: [UnitId]) -> Choices {
  claim result.setup == @setup and result.saved_units == @saved_units + units
  claim result.steps() == @steps() + saves(units)
  claim result.own_table() == @own_table()

  @with_steps(@steps() + saves(units), @saved_units + units)
}

pub fn Choices.with_taken_back(self, unit: UnitId) -> Choices {
  claim result.setup == @setup and result.own_table() == @own_table()
  claim every other: UnitId {
    result.saved_units.has(other) == (@saved_units.has(other) and other != unit)
  }

  // With the last saved unit, all trace of the swaps goes too.
  claim if result.saved_units.is_empty() {
    result.steps().is_empty()
  } else {
    result.steps() == @steps() + [:take_back(unit)]
  }

  still_saved = @saved_units.filter(other => other != unit)
  if still_saved.is_empty() { return @with_steps([], []) }
  @with_steps(@steps() + [:take_back(unit)], still_saved)
}

// A new setup plays the year again from the start, so the swaps that were made no longer apply.
pub fn Choices.with_setup(self, setup: Setup) -> Choices {
  claim result.setup == setup and result.saved_units.is_empty() and result.steps().is_empty()

  // A table that's none of the ready-made ones becomes the reader's own.
  claim if not setup.substitutions.is_ready_made() { result.own_table() == setup.substitutions }

  // Nobody has to copy in their table again because they tried a ready-made one or another rule.
  claim if setup.substitutions.is_ready_made() or setup.substitutions == @setup.substitutions {
    result.own_table() == @own_table()
  }

  Choices { setup, set_aside: @own_table() }
}
