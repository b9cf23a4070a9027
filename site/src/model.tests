// A slow, plain model of the year under stock levels. It shares no code with the bank's.
import random
import ./blood { BloodType, Substitutions }
import ./levels { Level, Levels, no_levels }
import ./year { Unit, Year }

const holidays = [0, 46, 92, 95, 137, 181, 214, 249, 284, 358, 359]

pub data Played {
  units: List<Unit> = [],
  declined: List<Unit> = [],
  unit_for: List<Size?> = [],
  is_issued: List<Bool> = [],
}

// Goes through the year a day at a time. Day 3 is a Sunday.
pub fn play(offer: Year, substitutions: Substitutions, haste: Int, levels: Levels) -> Played {
  var played = Played {}
  for unit in offer.units {
    if unit.arrives < 0 { played.add(unit) }
  }

  for today in 0..365 {
    if today % 7 == 3 or holidays.has(today) { continue }
    time = today * 1440 + 570
    played.serve_before(time, offer, substitutions, haste)
    played.deliver(offer.units.filter(unit => unit.arrives == time), today, levels)
  }

  played.serve_before(365 * 1440, offer, substitutions, haste)
  played
}

fn Played.add(edit self, unit: Unit) {
  @units.push(unit)
  @is_issued.push(false)
}

fn Played.shelf(self, time: Int) -> List<Size> {
  var ids = List<Size>()
  for id, unit in @units {
    if not @is_issued[id] and time <= unit.expires { ids.push(id) }
  }

  ids
}

fn Played.deliver(edit self, offered: [Unit], today: Int, levels: Levels) {
  time = today * 1440 + 570
  shelf = @shelf(time)
  freshest_first =
    List.filled_by(offered.size, at => at).sorted_by(at => (-offered[at].expires, at))
  var taken = Set<Int>(), top_ups = List<Unit>()
  for type in BloodType.all {
    level = levels.of(type)
    var stock = shelf.count(id => @units[id].type == type)
    for at in freshest_first {
      if offered[at].type == type and stock < (level.maximum else 1000) {
        taken.add(at)
        stock += 1
      }
    }

    for _ in stock..level.minimum {
      top_ups.push(Unit {
        type,
        arrives: time,
        expires: (today + 3) * 1440 + 1439,
        is_top_up: true,
      })
    }
  }

  for at, unit in offered {
    if taken.has(at) { @add(unit) } else { @declined.push(unit) }
  }

  for unit in top_ups { @add(unit) }
}

fn Played.serve_before(
  edit self,
  time: Int,
  offer: Year,
  substitutions: Substitutions,
  haste: Int,
) {
  while offer.orders.get(@unit_for.size) is some(order) and order.time < time {
    direction = if @unit_for.size * 61 % 100 < haste { -1 } else { 1 }
    acceptable = @shelf(order.time).filter(id => substitutions.allows(@units[id].type, order.type))
    chosen = acceptable
      .sorted_by(id => (@units[id].type != order.type, direction * @units[id].expires, id))
      .first()
    if chosen is some(id) { @is_issued[id] = true }
    @unit_for.push(chosen)
  }
}

pub fn in_order(units: [Unit]) -> List<Unit> {
  units.sorted_by(unit => (unit.arrives, Int(unit.type), unit.expires))
}

pub fn draw_levels(seed: Int) -> Levels {
  var rng = random.new(seed), levels = no_levels
  for type in BloodType.all {
    minimum = rng.below(5)
    maximum = minimum + rng.below(8 - minimum)
    levels =
      levels.with_level(type, Level { minimum, maximum: if maximum < 7 { maximum } else { none } })
  }

  levels
}
