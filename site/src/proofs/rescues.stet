// Why saving units one at a time loses none that could be saved together.
part of rescues

// If there's any way to use these units and waste no others, they're all saved, in whatever order.
proof fn saves_all_that_fit(original: Ledger, other: Ledger, steps: [Step], from: Size) {
  require from <= steps.size
  require if rescue(original, steps[..from]) returns before { keeps_in_use(before, other) }
  require every step in steps[from..] { step is :save(unit) and not other.is_unused(unit) }
  claim if rescue(original, steps) returns after {
    keeps_in_use(after, other)
      and every step in steps[from..] { step is :save(unit) and not is_wasted(after, unit) }
  }

  if rescue(original, steps) returns _ {
    prove every done in from..=steps.size {
      keeps_in_use(rescue.given(original, steps).after(done).swapped.ledger, other)
        and every step in steps[from..done] {
          step is :save(unit)
            and not is_wasted(rescue.given(original, steps).after(done).swapped.ledger, unit)
        }
    }
  }
}
