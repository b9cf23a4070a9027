import ./blood { Preset }
import ./chains { trace_unit }
import ./invent { invent }
import ./issuing { issue }
import ./samples { Sketch, order, staircase, unit }
import ./waste { is_wasted, plan }
import ./year { Year }

import random

fn save_by_shortest(edit swapped: Swapped, unit: UnitId) -> ignorable List<Swap>? {
  :chain(swaps) = trace_unit(swapped.ledger, unit) else return none
  swapped.save(unit, swaps)
  swaps
}

test "each order of the chain gets its unit back, and the last is missed again" {
  var swapped = Swapped(staircase())
  save_by_shortest(edit swapped, 0)
  expect swapped.ledger.unit_for == [some(0), some(1), some(2)]
  swapped.take_back(0)
  expect swapped.ledger.unit_for == [some(1), some(2), none]
}

// Unit 0's chain moves unit 2 from order 0 to order 1. Unit 1's moves it on to order 2.
fn crossed() -> Swapped {
  units = [unit(:o_pos, 0, 1), unit(:o_pos, 0, 3), unit(:o_pos, 0, 5)]
  year = Year(units, [order(:o_pos, 1), order(:o_pos, 3), order(:o_pos, 5)])
  var ledger = Ledger(year, Preset.plasma.substitutions())
  if ledger.is_unused(2) and ledger.can_give(2, 0) { ledger.give(2, 0) }
  var swapped = Swapped(ledger)
  save_by_shortest(edit swapped, 0)
  save_by_shortest(edit swapped, 1)
  swapped
}

test "taking back the later of two crossed chains leaves the earlier as it was made" {
  var swapped = crossed()
  expect swapped.ledger.unit_for == [some(0), some(1), some(2)]
  swapped.take_back(1)
  expect swapped.ledger.unit_for == [some(0), some(2), none]
}

test "taking back the earlier of two crossed chains leaves the later unit saved" {
  var swapped = crossed()
  swapped.take_back(0)
  expect swapped.ledger.unit_for == [some(2), some(1), none]

  // Unit 2 has gone home, so order 1 can't have it back.
  swapped.take_back(1)
  expect swapped.ledger.unit_for == [some(2), none, none]
}

// A chain's orders, each with what it had before, for as long as nothing else has changed them.
data Untouched { unit: UnitId, had: List<(OrderId, UnitId?)> }

// Saves each unit that's wasted and takes back each that's saved, and then takes back the rest.
// Each take-back has to waste just its unit and miss just one more order. If its chain is
// untouched, it has to reverse that chain and no more. This returns how many were of crossed
// chains.
fn check_turns(original: Ledger, turns: [UnitId]) -> ignorable Int {
  var swapped = Swapped(original), untouched = List<Untouched>(), crossings = 0
  for i, id in turns + turns {
    before = copy swapped.ledger
    var made: Untouched? = none
    if swapped.is_saved(id) {
      swapped.take_back(id)
      check_taken_back(original, before, id, swapped.ledger)
      if untouched.first_where(it => it.unit == id) is some(chain) {
        var wanted = copy before.unit_for
        for (at, had) in chain.had { wanted[at] = had }
        expect swapped.ledger.unit_for == wanted
      } else {
        crossings += 1
      }
    } else if i < turns.size and is_wasted(before, id) {
      swaps = save_by_shortest(edit swapped, id) else continue
      made = Untouched { unit: id, had: swaps.map(it => (it.order, before.unit_for[it.order])) }
    }

    after = copy swapped.ledger.unit_for
    untouched.retain(chain => chain.had.all(((at, _)) => after[at] == before.unit_for[at]))
    if made is some(chain) { untouched.push(chain) }
  }

  expect swapped == Swapped(original)
  crossings
}

fn check_taken_back(original: Ledger, before: Ledger, id: UnitId, after: Ledger) {
  expect is_wasted(after, id) and after.filled_count() == before.filled_count() - 1
  for other in 0..before.order_for.size {
    expect other == id or after.is_unused(other) == before.is_unused(other)
  }

  for at, filler in after.unit_for {
    expect filler is not none or original.unit_for[at] is none
    expect filler is none or before.unit_for[at] is not none
  }
}

test "units can be saved and taken back in any order" (sketch: Sketch, turns: List<u8>) {
  ledger = sketch.ledger()
  wasted =
    List<UnitId>.filled_by(ledger.order_for.size, id => id).filter(id => is_wasted(ledger, id))
  if wasted.is_empty() { return }
  check_turns(ledger, wasted + turns.map(turn => wasted[turn % wasted.size]))
}

// Small years seldom have chains that cross.
test "in a whole year too, where many chains cross" {
  set_time_limit(2m)
  seed = each(6, 7, 8)
  original = issue(invent(seed, 105), each(Preset.plasma, Preset.anything).substitutions(), 50)
  avoidable = plan(original).avoidable
  var rng = random.new(seed)
  turns = avoidable.reversed() + List.filled_by(200, _ => avoidable[rng.below(avoidable.size)])
  expect check_turns(original, turns) > 0
}
