// Why no reassignment beats the plan. This is one half of König's theorem.
part of waste

// Matches each order that the other ledger fills with a different one that the best fills. A dead
// end is matched with itself. Any other order is matched with the one that its unit has in the
// best, and that can't be a dead end, or the unit would be confined to them.
spec fn counterpart(best: Ledger, other: Ledger, dead_ends: [Bool], order: Int) -> Int {
  if dead_ends.get(order) == true { return order }
  some(some(unit)) = other.unit_for.get(order) else return -1
  some(some(its_order)) = best.order_for.get(unit) else return -1
  its_order
}

proof fn fills_no_more(best: Ledger, other: Ledger, dead_ends: [Bool]) {
  require identical(other.year, best.year) and identical(other.substitutions, best.substitutions)
  require are_dead_ends(best, dead_ends)
  require every unit in 0..best.order_for.size {
    if best.is_unused(unit) { other.is_unused(unit) or is_confined(best, unit, dead_ends) }
  }

  claim other.filled_count() <= best.filled_count()

  counterparts =
    range_list(0, other.unit_for.size).map(order => counterpart(best, other, dead_ends, order))

  has_no_more_filled(other.unit_for, best.unit_for, counterparts)
}

// If each filled place in one list has its own filled place in another, the other has as many.
proof fn has_no_more_filled(these: [UnitId?], those: [UnitId?], places: [Int]) {
  require these.size <= places.size
  require every i, item in these {
    if item is not none { 0 <= places[i] < those.size and those[places[i]] is not none }
  }

  require every j in 0..these.size {
    every i in 0..j {
      these[i] is none or these[j] is none or places[i] != places[j]
    }
  }

  claim these.count(item => item is not none) <= those.count(item => item is not none)
  decreases these.size

  if these.size == 0 { return }
  last = these.size - 1
  if these[last] is none {
    has_no_more_filled(these[..last], those, places)
  } else {
    has_no_more_filled(these[..last], those.with_item_at(places[last], none), places)
  }
}
