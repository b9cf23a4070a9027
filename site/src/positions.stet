// Where a time or an order is on the chart as it's shown now, for its lines and the marks over
// them.
import ./bank
import ./calendar { Minute }
import ./focus
import ./lanes { percent_across }
import ./year { OrderId }

pub fn x_of(time: Minute) -> F64 { percent_across(focus.window, time) }

pub fn x_of_order(order: OrderId) -> F64 { x_of(bank.year.orders[order].time) }

// An order sits on the line of the unit that filled it, or else along the top of its own lane.
pub fn y_of_order(id: OrderId) -> Int {
  unit = bank.ledger.unit_for[id] else return bank.layout.missed_y(bank.year.orders[id].type)
  bank.layout.unit_y[unit]
}
