// How the page names and describes units and orders.
import ./blood { BloodType }
import ./calendar { Period, time_text }
import ./fates { Fate }
import ./levels { Level }
import ./stock { Stay }
import ./tally { Tally }
import ./year { Order, OrderId, UnitId }

// Ids count from zero, and people from one.
fn number_of(id: Size) -> Int { id + 1 }

pub fn unit_name(id: UnitId) -> Text { "Unit {number_of(id)}" }

pub fn unit_in_sentence(id: UnitId) -> Text { "unit {number_of(id)}" }

// As in "A+ order of Tue Nov 10, 18:36". Its halves are for a sentence that stresses the first.
pub fn order_name(order: Order) -> Text { "{order_kind(order)} {order_time(order)}" }

pub fn order_kind(order: Order) -> Text { "{order.type.label} order" }

pub fn order_time(order: Order) -> Text { "of {time_text(order.time)}" }

pub fn describe_unit(stay: Stay, fate: Fate) -> Text {
  ending = match fate {
    :issued | :saved => "Issued"
    :avoidable | :oversupply => "Unused at its expiry,"
    :in_stock => "In stock at year's end, and in date until"
  }

  origin = if stay.is_top_up { ", top-up" } else { "" }
  "{unit_name(stay.id)}, {stay.type.label}{origin}. Arrived {time_text(stay.arrives)}. {ending} {time_text(stay.leaves)}."
}

pub fn describe_order(id: OrderId, order: Order, filler: UnitId?) -> Text {
  outcome = if filler is some(unit) { "Filled by {unit_in_sentence(unit)}" } else { "Missed" }
  "Order {number_of(id)}, for {order.type.label}, {time_text(order.time)}. {outcome}."
}

pub fn describe_period(period: Period, counts: Tally) -> Text {
  "{period.label()}: {counts.avoidable} avoidable, {counts.oversupply} oversupply, {counts.missed} missed"
}

pub fn describe_days_left(days: Int) -> Text {
  if days == 0 { return "Expires at midnight tonight" }
  "{days.with_noun("day", "days")} left after today"
}

pub fn describe_level(type: BloodType, level: Level) -> Text {
  maximum = if level.maximum is some(most) { "maximum {most}" } else { "no maximum" }
  "{type.label}, minimum {level.minimum}, {maximum}"
}
