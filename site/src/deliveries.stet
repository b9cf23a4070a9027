// What the bank takes from one delivery, given its shelf and its stock levels.
import ./blood { BloodType }
import ./calendar { Minute, day, day_of }
import ./levels { Level, Levels, no_levels }
import ./year { Unit }

const top_up_days_left = 3

// The units that arrive are in the order that they're numbered.
pub data Receipt { arrived: List<Unit>, declined: List<Unit> }

pub fn count_of_type(units: [Unit], type: BloodType) -> Size {
  units.count(unit => unit.type == type)
}

// The shelf ends at or above its minimum, and gains nothing that leaves it over its maximum. Units
// are declined only for want of room, and topped up no further than the minimum.
spec fn follows_level(
  receipt: Receipt,
  offered: [Unit],
  shelf: [Unit],
  type: BloodType,
  level: Level,
) -> Bool {
  (arrived, declined) = counts(receipt, type)
  stock = count_of_type(shelf, type) + arrived
  stock >= level.minimum
    and (arrived == 0 or not (level.maximum is some(most) and stock > most))
    and (declined == 0 or (level.maximum is some(most) and stock >= most))
    and (arrived + declined == count_of_type(offered, type) or stock == level.minimum)
}

spec fn counts(receipt: Receipt, type: BloodType) -> (Int, Int) {
  (count_of_type(receipt.arrived, type), count_of_type(receipt.declined, type))
}

// Each offered unit either arrived or was declined, and all else that arrived is a top-up.
pub spec fn accounts_for(offered: [Unit], arrived: [Unit], declined: [Unit]) -> Bool {
  offered.any(unit => unit.is_top_up)
    or is_permutation(arrived.filter(unit => not unit.is_top_up) + declined, offered)
}

// No declined unit is fresher than one of its type that was taken.
spec fn keeps_the_freshest(arrived: [Unit], declined: [Unit]) -> Bool {
  every kept in arrived {
    every other in declined {
      kept.is_top_up or kept.type != other.type or kept.expires >= other.expires
    }
  }
}

pub fn receive(offered: [Unit], time: Minute, shelf: [Unit], levels: Levels) -> Receipt {
  proved require every unit in offered { unit.arrives == time }
  claim terminates
  claim every unit in result.arrived { unit.arrives == time }
  claim every unit in result.arrived {
    offered.has(unit) or (unit.is_top_up and day_of(unit.expires) == day_of(time) + 3)
  }

  claim if levels == no_levels { result.arrived == offered and result.declined.is_empty() }
  claim every type: BloodType { follows_level(result, offered, shelf, type, levels.of(type)) }
  claim accounts_for(offered, result.arrived, result.declined)
  claim keeps_the_freshest(result.arrived, result.declined)

  var receipt = Receipt { arrived: offered, declined: [] }
  for done, type in BloodType.all {
    // The types so far follow their levels, and the rest are as they were offered.
    invariant every other: BloodType {
      if Int(other) < done {
        follows_level(receipt, offered, shelf, other, levels.of(other))
      } else {
        counts(receipt, other) == (count_of_type(offered, other), 0)
      }
    }

    invariant every unit in receipt.arrived { Int(unit.type) < done or offered.has(unit) }

    held = count_of_type(shelf, type)
    receipt.decline_excess(type, held, levels.of(type))
    receipt.top_up(type, levels.of(type).minimum - held, time)
  }

  receipt
}

// Turning away the stalest units, for as long as there are too many, leaves the freshest in the
// order that they came. `held` is how many of the type are on the shelf already.
fn Receipt.decline_excess(edit self, type: BloodType, held: Size, level: Level) {
  spec offered = count_of_type(old @arrived, type)
  spec excess = if level.maximum is some(most) {
    min(offered, max(held + offered - most, 0))
  } else {
    0
  }

  claim counts(self, type) == (offered - excess, count_of_type(old @declined, type) + excess)
  claim every other: BloodType {
    other == type or counts(self, other) == counts(old self, other)
  }

  claim if level.maximum is none { self == old self }
  claim every unit in @arrived { (old @arrived).has(unit) }
  claim if keeps_the_freshest(old @arrived, old @declined) {
    keeps_the_freshest(@arrived, @declined)
  }

  claim if every unit in old @arrived { not (unit.type == type and unit.is_top_up) } {
    is_permutation(
      @arrived.filter(unit => not unit.is_top_up) + @declined,
      (old @arrived).filter(unit => not unit.is_top_up) + old @declined,
    )
  }

  while level.is_exceeded_by(held + count_of_type(@arrived, type))
      and last_stalest(@arrived, type) is some(at) {
    @declined.push(@arrived.remove(at))
  }
}

// Adds top-ups until this many of the type arrive.
fn Receipt.top_up(edit self, type: BloodType, wanted: Int, time: Minute) {
  claim @declined == old @declined
  claim count_of_type(@arrived, type) == max(count_of_type(old @arrived, type), wanted)
  claim every other: BloodType {
    other == type or counts(self, other) == counts(old self, other)
  }

  claim if wanted <= 0 { self == old self }
  claim @arrived.filter(unit => not unit.is_top_up)
    == (old @arrived).filter(unit => not unit.is_top_up)
  claim every unit in @arrived {
    (old @arrived).has(unit)
      or (unit.is_top_up
        and unit.type == type
        and unit.arrives == time
        and day_of(unit.expires) == day_of(time) + 3)
  }

  last_day = day_of(time) + top_up_days_left
  extra = Unit { type, arrives: time, expires: (last_day + 1) * day - 1, is_top_up: true }
  for _ in count_of_type(@arrived, type)..wanted { @arrived.push(extra) }
}

// Where the type's stalest unit is. On a tie it's the later one.
fn last_stalest(units: [Unit], type: BloodType) -> Size? {
  claim match result {
    some(at) => at < units.size and units[at].type == type and every other, unit in units {
      if unit.type == type { (units[at].expires, other) <= (unit.expires, at) }
    }
    none => count_of_type(units, type) == 0
  }

  stalest = try units.filter(unit => unit.type == type).min_by(unit => unit.expires)
  units.find_last_where(unit => unit.type == type and unit.expires == stalest.expires)
}
