// How the bank picks a unit for each order as it comes, with no idea of what will come next.
import json { Json }
import ./blood { Substitutions }
import ./ledger { Ledger }
import ./year { Order, Unit, UnitId, Year }

pub table Habit | label: Str {
  own_type      | "The order's own type, oldest first"
  oldest        | "The oldest acceptable unit"
  freshest      | "The freshest acceptable unit"
}

pub Habit is Json

// The bank takes the unit with the lowest rank, and of those the one that arrived first.
fn Habit.rank(self, unit: Unit, order: Order) -> (Int, Int) {
  mismatch = Int(unit.type != order.type)
  match self {
    :own_type => (mismatch, unit.expires)
    :oldest => (unit.expires, mismatch)
    :freshest => (-unit.expires, mismatch)
  }
}

// Plays the year through. An order is missed only if nothing on the shelf is acceptable.
pub fn issue(take year: Year, take substitutions: Substitutions, habit: Habit) -> Ledger {
  var ledger = Ledger(year, substitutions), shelf = List<UnitId>(), next_to_arrive: UnitId = 0
  for id in 0..ledger.year.orders.size {
    order = copy ledger.year.orders[id]
    while ledger.year.units.get(next_to_arrive) is some(unit) and unit.arrives <= order.time {
      shelf.push(next_to_arrive)
      next_to_arrive += 1
    }

    shelf.retain(unit => ledger.is_unused(unit) and order.time <= ledger.year.units[unit].expires)
    acceptable = shelf.filter(unit => ledger.can_give(unit, id))
    if acceptable.min_by(unit => habit.rank(ledger.year.units[unit], order)) is some(chosen) {
      ledger.give(chosen, id)
    }
  }

  ledger
}
