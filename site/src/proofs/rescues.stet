// Why saving units one at a time loses none that could be saved together.
part of rescues

// If there's any way to use these units and waste no others, they're all saved, in whatever order.
proof fn saves_all_that_fit(original: Ledger, other: Ledger, units: [UnitId]) {
  require keeps_in_use(original, other) and every unit in units { not other.is_unused(unit) }
  claim if rescue(original, units) returns after {
    keeps_in_use(after, other) and every unit in units { not is_wasted(after, unit) }
  }

  if units.size > 0 and rescue(original, units) returns after {
    (earlier, last) = (units[..units.size - 1], units[units.size - 1])
    saves_all_that_fit(original, other, earlier)
    makes_the_swaps_shown(original, units)
    prove rescue(original, earlier) returns _
    if rescue(original, earlier) returns before {
      prove keeps_in_use(before, other)
      prove every unit in earlier { not is_wasted(before, unit) }
      prove if is_wasted(before, last) { trace_unit(before, last) returns _ }
      prove if is_wasted(before, last) { trace_unit(before, last) is :chain(_) }
      prove not is_wasted(after, last)
      prove keeps_in_use(before, after)
      prove every unit in earlier { not is_wasted(after, unit) }
    }
  }
}
