// Why saving units one at a time loses none that could be saved together.
part of saving

// The units that these steps ask for are no longer wasted, and the rest are as they were.
spec fn is_saving(before: Ledger, steps: [Step], after: Ledger) -> Bool {
  every unit in 0..before.order_for.size {
    is_wasted(after, unit) == (is_wasted(before, unit) and not steps.has(:save(unit)))
  }
}

// If there's any way to use these units and waste no others, they're all saved, in whatever order.
proof fn saves_all_that_fit(original: Ledger, other: Ledger, steps: [Step], from: Size) {
  require from <= steps.size
  require if after_steps(original, steps[..from]) returns before { keeps_in_use(before, other) }
  require every step in steps[from..] { step is :save(unit) and not other.is_unused(unit) }
  claim if after_steps(original, steps[..from]) returns before {
    if after_steps(original, steps) returns after {
      keeps_in_use(after, other) and is_saving(before, steps[from..], after)
    }
  }

  passes_through(original, steps, from)
  if after_steps(original, steps[..from]) returns before
      and after_steps(original, steps) returns _ {
    prove every done in from..=steps.size {
      keeps_in_use(after_steps.given(original, steps).after(done).swapped.ledger, other)
        and is_saving(
          before,
          steps[from..done],
          after_steps.given(original, steps).after(done).swapped.ledger,
        )
    }
  }
}

// The year after the first steps of a list is the one that the whole list passes through.
proof fn passes_through(original: Ledger, steps: [Step], count: Size) {
  require count <= steps.size
  claim if after_steps(original, steps[..count]) returns before {
    if after_steps(original, steps) returns _ {
      identical(before, after_steps.given(original, steps).after(count).swapped.ledger)
        and identical(original, after_steps.given(original, steps).after(count).swapped.original)
    }
  }

  if after_steps(original, steps[..count]) returns _ and after_steps(original, steps) returns _ {
    prove every done in 0..=count {
      identical(
        after_steps.given(original, steps[..count]).after(done).swapped,
        after_steps.given(original, steps).after(done).swapped,
      ) and identical(original, after_steps.given(original, steps).after(done).swapped.original)
    }
  }
}
