// Why saving units one at a time loses none that could be saved together.
part of rescues

// If there's any way to use these units and waste no others, they're all saved, in whatever order.
proof fn saves_all_that_fit(original: Ledger, other: Ledger, units: [UnitId]) {
  require keeps_in_use(original, other) and every unit in units { not other.is_unused(unit) }
  claim if rescue(original, units) returns after {
    keeps_in_use(after, other) and every unit in units { not is_wasted(after, unit) }
  }

  if rescue(original, units) returns _ {
    prove every done in 0..=units.size {
      keeps_in_use(rescue.given(original, units).after(done).ledger, other)
        and every unit in units[..done] {
          not is_wasted(rescue.given(original, units).after(done).ledger, unit)
        }
    }
  }
}
