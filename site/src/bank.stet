// The bank's year, and all that follows from it.
import ./blood { Preset }
import ./calendar { Period }
import ./fates
import ./invent
import ./issuing
import ./lanes
import ./stock
import ./tally { Tally, tally }

pub live year = invent.invent(6, 105)
pub live ledger = issuing.issue(@year, Preset.plasma.substitutions(), 50)
pub live stays = stock.stays(@ledger)
pub live unit_fates = fates.fates(@ledger, @ledger)
pub live layout = lanes.lay_out(@year.units)
pub live year_tally = tally_of(calendar.whole_year)

pub fn tally_of(period: Period) -> Tally { tally(@ledger, @unit_fates, period) }
