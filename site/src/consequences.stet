// What taking back a unit's swaps would do, so that the reader can be told first.
import ./chains { Swap, trace_unit }
import ./kept { Choices }
import ./ledger { Ledger }
import ./saving { Step, after_steps }
import ./year { OrderId, UnitId }

// `changed` counts the missed order too. `is_crossed` is whether the take-back would do anything
// other than reverse the chain that saved the unit.
pub data Consequence { changed: Int, missed: OrderId, is_crossed: Bool }

// That many orders change their unit, and the one that's named goes from filled to missed.
spec fn is_true_of(told: Consequence, now: Ledger, after: Ledger) -> Bool {
  told.changed == range_list(0, now.unit_for.size)
      .count(id => after.unit_for.get(id) != now.unit_for.get(id))
    and now.unit_for.get(told.missed) is some(some(_))
    and after.unit_for.get(told.missed) is some(none)
}

// This tries the take-back on a copy, by the same step as the button. The unit has to be saved.
pub fn of_taking_back(original: Ledger, choices: Choices, unit: UnitId) -> Consequence {
  claim if after_steps(original, choices.steps()) returns now
      and choices.with_taken_back(unit) returns next
      and after_steps(original, next.steps()) returns after {
    is_true_of(result, now, after)
  }

  // It's missed "again", so no order that was originally filled is ever named.
  claim original.unit_for[result.missed] is none

  now = after_steps(original, choices.steps())
  after = after_steps(original, choices.with_taken_back(unit).steps())
  compare(now, after, chain_that_saved(original, choices.steps(), unit))
}

fn compare(now: Ledger, after: Ledger, chain: [Swap]) -> Consequence {
  claim is_true_of(result, now, after)

  var reversed = copy now.unit_for
  for i, swap in chain { reversed[swap.order] = chain.get(i + 1)?.unit }

  var changed = 0, missed: OrderId? = none
  for order, filler in now.unit_for {
    if after.unit_for[order] == filler { continue }
    changed += 1
    if after.unit_for[order] is none { missed = order }
  }

  Consequence {
    changed,
    missed: missed else panic("a take-back leaves one more order missed"),
    is_crossed: after.unit_for != reversed,
  }
}

// A unit may have been saved more than once, and it's the latest chain that counts.
fn chain_that_saved(original: Ledger, steps: [Step], unit: UnitId) -> List<Swap> {
  for at, step in reverse steps {
    if step != :save(unit) { continue }
    before = after_steps(original, steps[..at])
    if before.is_unused(unit) and trace_unit(before, unit) is :chain(swaps) { return swaps }
  }

  panic("some step saved the unit")
}
