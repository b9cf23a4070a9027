// What the browser keeps: the setup, the swaps and the reader's own table.
import json { Json }
import ./blood { Preset, Substitutions }
import ./invent { Supply }
import ./issuing { Haste }
import ./levels { Levels, no_levels }
import ./saving { Step, saves }
import ./year { UnitId }

// What the year is made from.
pub data Setup {
  seed: u32 = 6,
  supply: Supply = 105,
  haste: Haste = 50,
  substitutions: Substitutions = Preset.plasma.substitutions(),
  levels: Levels = no_levels,
}

// `rescued` has the units that are saved now, in the order that it was done. Once a unit has been
// taken back, that no longer says how the others were saved, so `history` has every step.
// `set_aside` is what the reader's own table was before the latest change of setup.
pub type Choices {
  pub readonly setup: Setup = Setup {},
  pub readonly rescued: List<UnitId> = [],
  history: List<Step> = [],
  set_aside: Substitutions? = none,
}

pub Choices is Json

pub fn Choices.new() -> Choices { Choices {} }

// The latest table that the reader made by hand, whether or not it's in use.
pub fn Choices.own_table(self) -> Substitutions? {
  if @setup.substitutions.is_ready_made() { @set_aside } else { @setup.substitutions }
}

pub fn Choices.has_taken_back(self) -> Bool { not @history.is_empty() }

// What has been done to the year as it happened, in order.
pub fn Choices.steps(self) -> List<Step> {
  if @has_taken_back() { @history } else { saves(@rescued) }
}

pub fn Choices.with_saved(self, units: [UnitId]) -> Choices {
  claim result.setup == @setup and result.rescued == @rescued + units
  claim result.steps() == @steps() + saves(units)
  claim result.own_table() == @own_table()

  history = if @has_taken_back() { @history + saves(units) } else { [] }
  Choices { ..self, rescued: @rescued + units, history }
}

pub fn Choices.with_taken_back(self, unit: UnitId) -> Choices {
  claim result.setup == @setup and result.own_table() == @own_table()
  claim every other: UnitId {
    result.rescued.has(other) == (@rescued.has(other) and other != unit)
  }

  // With the last saved unit, all trace of the swaps goes too.
  claim if result.rescued.is_empty() {
    result.steps().is_empty()
  } else {
    result.steps() == @steps() + [:take_back(unit)]
  }

  rescued = @rescued.filter(other => other != unit)
  history = if rescued.is_empty() { [] } else { @steps() + [:take_back(unit)] }
  Choices { ..self, rescued, history }
}

// A new setup plays the year again from the start, so the swaps that were made no longer apply.
pub fn Choices.with_setup(self, setup: Setup) -> Choices {
  claim result.setup == setup and result.rescued.is_empty() and result.steps().is_empty()

  // A table that's none of the ready-made ones becomes the reader's own.
  claim if not setup.substitutions.is_ready_made() { result.own_table() == setup.substitutions }

  // Nobody has to copy in their table again because they tried a ready-made one or another rule.
  claim if setup.substitutions.is_ready_made() or setup.substitutions == @setup.substitutions {
    result.own_table() == @own_table()
  }

  Choices { setup, set_aside: @own_table() }
}
