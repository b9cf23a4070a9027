// The year after the reader's steps. A step saves a unit by making its chain's swaps, or takes a
// saved unit's swaps back.
import json { Json }
import ./chains { Swap, keeps_in_use, trace_unit }
import ./ledger { Ledger }
import ./swapped { Swapped, is_reversed }
import ./waste { is_wasted, plan }
import ./year { UnitId }

part proofs/saving

pub type Step = save(UnitId) | take_back(UnitId)
pub Step is Json

pub fn saves(units: [UnitId]) -> List<Step> { units.map(unit => :save(unit)) }

// Takes each step in turn, and saves a unit by the chain that the page proposes for it. The list
// may come from the browser's storage, so a step that the page wouldn't have offered is passed
// over.
pub fn after_steps(original: Ledger, steps: [Step]) -> Ledger {
  claim terminates
  claim identical(result.year, original.year)
  claim identical(result.substitutions, original.substitutions)

  // Every order that was originally filled stays filled, and no unit that was used goes to waste.
  claim every order, unit in original.unit_for {
    unit is none or result.unit_for[order] is not none
  }

  claim every unit, order in original.order_for {
    order is none or result.order_for[unit] is not none
  }

  // Only a wasted unit that was asked for is put to use.
  claim every unit in 0..original.order_for.size {
    if original.is_unused(unit) and not result.is_unused(unit) {
      steps.has(:save(unit)) and is_wasted(original, unit)
    }
  }

  var swapped = Swapped(original)
  for step in steps {
    match step {
      :save(unit) => if is_wasted(swapped.ledger, unit)
          and trace_unit(swapped.ledger, unit) is :chain(swaps) {
        swapped.save(unit, swaps)
      }
      :take_back(unit) => if swapped.is_saved(unit) { swapped.take_back(unit) }
    }
  }

  swapped.ledger
}

// These lemmas follow the loop in `after_steps`. Some further claims on that function have stopped
// the prover from looking inside it, so a new rule is better stated here.

// With no steps, the year is as it happened.
pub proof fn starts_as_it_happened(original: Ledger) {
  claim if after_steps(original, []) returns ledger { identical(ledger, original) }
}

// The swaps that are made are the ones that were shown, whatever was done before. The page shows
// the chain that's found in the ledger so far, and saves its unit by adding a step to the list.
pub proof fn makes_the_swaps_shown(original: Ledger, steps: [Step], unit: UnitId) {
  require steps.last() == some(:save(unit))

  claim if after_steps(original, steps[..steps.size - 1]) returns before {
    if after_steps(original, steps) returns after {
      if is_wasted(before, unit) and trace_unit(before, unit) is :chain(shown) {
        are_made(before, shown, after)
      } else {
        identical(after, before)
      }
    }
  }

  passes_through(original, steps, steps.size - 1)
}

// Saving any of the avoidable units, such as a period's, saves every one and no others, whatever
// steps came before `from`.
pub proof fn saves_the_avoidable(original: Ledger, steps: [Step], from: Size) {
  require from <= steps.size

  claim if after_steps(original, steps[..from]) returns before {
    if plan(before) returns planned {
      if after_steps(original, steps) returns after {
        if every step in steps[from..] { step is :save(unit) and planned.avoidable.has(unit) } {
          every unit in 0..before.order_for.size {
            is_wasted(after, unit)
              == (is_wasted(before, unit) and not steps[from..].has(:save(unit)))
          }
        }
      }
    }
  }

  if after_steps(original, steps[..from]) returns before
      and plan(before) returns planned
      and (every step in steps[from..] { step is :save(unit) and planned.avoidable.has(unit) }) {
    saves_all_that_fit(original, planned.best, steps, from)
  }
}

// Taking back a saved unit leaves it expired, and exactly one more order missed. Every other unit
// that was in use still is.
pub proof fn takes_back_one(original: Ledger, steps: [Step], unit: UnitId) {
  require steps.last() == some(:take_back(unit))

  claim if after_steps(original, steps[..steps.size - 1]) returns before {
    if after_steps(original, steps) returns after {
      if original.is_unused(unit) and not before.is_unused(unit) {
        is_wasted(after, unit)
          and after.filled_count() == before.filled_count() - 1
          and every other in 0..before.order_for.size {
            other == unit or after.is_unused(other) == before.is_unused(other)
          }
      } else {
        identical(after, before)
      }
    }
  }

  passes_through(original, steps, steps.size - 1)
  if after_steps(original, steps[..steps.size - 1]) returns before
      and original.is_unused(unit)
      and not before.is_unused(unit) {
    prove is_wasted(original, unit)
    if after_steps(original, steps) returns after {
      prove identical(after, after_steps.given(original, steps).after(steps.size).swapped.ledger)
    }
  }
}

// Saving a unit and at once taking it back leaves every order with the unit that it had.
pub proof fn takes_back_at_once(original: Ledger, steps: [Step], unit: UnitId) {
  require steps.size >= 2
    and steps[steps.size - 2] == :save(unit)
    and steps[steps.size - 1] == :take_back(unit)

  claim if after_steps(original, steps[..steps.size - 2]) returns before {
    if after_steps(original, steps) returns after {
      if is_wasted(before, unit) { after.unit_for == before.unit_for }
    }
  }

  passes_through(original, steps, steps.size - 2)
  if after_steps(original, steps[..steps.size - 2]) returns before
      and after_steps(original, steps) returns after
      and is_wasted(before, unit) {
    spec saved = after_steps.given(original, steps).after(steps.size - 1).swapped
    if trace_unit(before, unit) is :chain(swaps) {
      prove saved.is_untouched(swaps) and saved.is_saved(unit)
      prove is_reversed(saved.ledger, swaps, after)
      prove every order in 0..before.unit_for.size {
        after.unit_for[order] == before.unit_for[order]
      }
    }
  }
}

// Each swap's order has that swap's unit, and every other order is as it was.
spec fn are_made(before: Ledger, swaps: [Swap], after: Ledger) -> Bool {
  (every swap in swaps { after.unit_for[swap.order] == swap.unit })
    and every order, unit in before.unit_for {
      after.unit_for[order] == unit or any swap in swaps { swap.order == order }
    }
}
