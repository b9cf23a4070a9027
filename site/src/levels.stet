// The least and the most of each type that the bank wants on its shelf after a delivery.
import json { Json }
import ./blood { BloodType }

pub const highest_minimum = 4
pub const highest_maximum = 6

pub type Minimum = Int where 0 <= it <= highest_minimum
pub type Maximum = Int where 0 <= it <= highest_maximum

pub data Level { minimum: Minimum = 0, maximum: Maximum? = none }
  where minimum <= (maximum else highest_maximum)

pub Level is Json

pub fn Level.is_exceeded_by(self, stock: Int) -> Bool { @maximum is some(most) and stock > most }

// A minimum that passes the maximum takes it along.
pub fn Level.with_minimum(self, minimum: Minimum) -> Level {
  claim result.minimum == minimum
  claim result.maximum
    == if @maximum is some(most) and most < minimum { some(minimum) } else { @maximum }

  most = @maximum else return Level { minimum }
  Level { minimum, maximum: max(most, minimum) }
}

// A maximum that passes the minimum takes it along.
pub fn Level.with_maximum(self, maximum: Maximum?) -> Level {
  claim result.maximum == maximum
  claim result.minimum == if maximum is some(most) and most < @minimum { most } else { @minimum }

  most = maximum else return Level { minimum: @minimum }
  Level { minimum: min(@minimum, most), maximum }
}

pub type Levels { by_type: [Level; 8] }
pub Levels is Json

// Under these, the bank takes all that it's offered and nothing more.
pub const no_levels = Levels { by_type: [Level {}; 8] }

pub fn Levels.of(self, type: BloodType) -> Level { @by_type[Int(type)] }

pub fn Levels.with_level(self, type: BloodType, level: Level) -> Levels {
  claim every other: BloodType {
    result.of(other) == if other == type { level } else { @of(other) }
  }

  var changed = copy self
  changed.by_type[Int(type)] = level
  changed
}
