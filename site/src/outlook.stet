// How the whole year goes under some stock levels, with no swaps.
import ./calendar { whole_year }
import ./ledger { Ledger }
import ./movements { movements }

pub data Outlook { expired: Int, missed: Int, substituted: Int }

pub fn outlook_of(ledger: Ledger) -> Outlook {
  counts = movements(ledger, whole_year, none)
  Outlook { expired: counts.expired, missed: counts.missed, substituted: counts.substituted }
}
