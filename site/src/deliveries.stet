// What the bank takes from one delivery, given its shelf and its stock levels.
import ./blood { BloodType }
import ./calendar { Minute, day, day_of }
import ./levels { Levels }
import ./year { Unit }

const top_up_days_left = 3

// The units that arrive are in the order that they're numbered.
pub data Receipt { arrived: List<Unit>, declined: List<Unit> }

pub fn count_of_type(units: [Unit], type: BloodType) -> Int {
  units.count(unit => unit.type == type)
}

// Turning away the stalest units, for as long as there are too many, leaves the freshest in the
// order that they came.
pub fn receive(offered: [Unit], time: Minute, shelf: [Unit], levels: Levels) -> Receipt {
  var taken: List<Unit> = offered, declined = List<Unit>(), top_ups = List<Unit>()
  for type in BloodType.all {
    level = levels.of(type)
    var stock = count_of_type(shelf, type) + count_of_type(taken, type)
    while level.is_exceeded_by(stock) and last_stalest(taken, type) is some(at) {
      declined.push(taken.remove(at))
      stock -= 1
    }

    for _ in stock..level.minimum { top_ups.push(top_up(type, time)) }
  }

  Receipt { arrived: taken + top_ups, declined }
}

// Where the type's stalest unit is. On a tie it's the later one.
fn last_stalest(units: [Unit], type: BloodType) -> Size? {
  stalest = try units.filter(unit => unit.type == type).min_by(unit => unit.expires)
  units.find_last_where(unit => unit.type == type and unit.expires == stalest.expires)
}

fn top_up(type: BloodType, time: Minute) -> Unit {
  last_day = day_of(time) + top_up_days_left
  Unit { type, arrives: time, expires: (last_day + 1) * day - 1, is_top_up: true }
}
