// Why a period's issues match its filled orders.
part of stock

spec fn partner(links: [Size?], id: Int) -> Int {
  some(some(other)) = links.get(id) else return -1
  other
}

// Each issued unit has a filled order of its own, and each filled order has its own issued unit.
proof fn pairs_off(ledger: Ledger, all: [Stay], period: Period) {
  require stays(ledger) returns _ and stays(ledger) == all

  spec issued = all.filter(stay => stay.is_issued and period.has(stay.leaves))
  spec filled = range_list(0, ledger.unit_for.size).filter(id => is_filled_in(ledger, period, id))
  claim issued.size == filled.size

  units = issued.map(stay => Int(stay.id))
  prove all.all_distinct(stay => stay.id)
  prove issued.all_distinct(stay => stay.id)
  prove every stay in issued { stay.id < all.size and all[stay.id] == stay }
  prove every id in units { is_filled_in(ledger, period, partner(ledger.order_for, id)) }
  prove every id in filled {
    0 <= partner(ledger.unit_for, id) < all.size and issued.has(all[partner(ledger.unit_for, id)])
  }

  prove every id in 0..ledger.unit_for.size {
    if is_filled_in(ledger, period, id) { filled.has(id) }
  } by {
    prove range_list(0, ledger.unit_for.size)[id] == id
  }

  are_no_more(units, filled, ledger.order_for, ledger.unit_for)
  are_no_more(filled, units, ledger.unit_for, ledger.order_for)
}

proof fn are_no_more(these: [Int], those: [Int], there: [Size?], back: [Size?]) {
  require these.all_distinct(id => id)
  require every id in these {
    those.has(partner(there, id)) and partner(back, partner(there, id)) == id
  }

  claim these.size <= those.size

  pigeonhole(these, id => partner(there, id), those)
}
