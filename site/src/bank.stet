// The bank's year, and all that follows from it.
import ./calendar { Period }
import ./chains
import ./choices
import ./fates
import ./invent
import ./issuing
import ./lanes
import ./ledger { Ledger }
import ./levels { Levels, no_levels }
import ./outlook { outlook_of }
import ./saving
import ./stock
import ./tally { Tally, listed, tally }
import ./year { UnitId }

pub live offer = invent.invent(choices.setup.seed, choices.setup.supply)
pub live original = play(choices.setup.levels)
pub live year = @original.year
pub live ledger = saving.after_steps(@original, choices.steps)
pub live stays = stock.stays(@ledger)
pub live unit_fates = fates.fates(@original, @ledger)
pub live chain_lengths = @stays.map(stay => chain_length(stay.id))
pub live layout = lanes.lay_out(@year.units)
pub live year_tally = tally_of(calendar.whole_year)
pub live with_levels = outlook_of(@original)
pub live without_levels = outlook_of(play(no_levels))

// The year under these levels, and the other rules as they stand.
fn play(levels: Levels) -> Ledger {
  issuing.issue(@offer, choices.setup.substitutions, choices.setup.haste, levels: levels)
}

pub fn tally_of(period: Period) -> Tally { tally(@ledger, @unit_fates, period) }

pub fn listed_in(period: Period) -> List<UnitId> { listed(@ledger, @unit_fates, period) }

pub fn avoidable_in(period: Period) -> List<UnitId> {
  listed_in(period).filter(unit => @unit_fates[unit] == :avoidable)
}

// The fewest swaps that would save a unit. It's none if it isn't wasted, or has no chain.
fn chain_length(unit: UnitId) -> Int? {
  if not @unit_fates[unit].is_waste() { return none }
  if chains.trace_unit(@ledger, unit) is :chain(swaps) { swaps.size } else { none }
}
