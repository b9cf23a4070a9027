import ./blood { Preset }
import ./samples { Sketch, order, staircase, unit }

test "the bank takes the oldest unit of the order's own type, or in haste the freshest" {
  units = [unit(:o_pos, 0, 5), unit(:a_pos, 1, 3), unit(:o_pos, 1, 4), unit(:a_pos, 2, 6)]
  year = Year(units, [order(:o_pos, 2)])
  expect issue(year, Preset.plasma.substitutions(), 0).unit_for == [some(2)]
  expect issue(year, Preset.plasma.substitutions(), 100).unit_for == [some(0)]
}

test "the haste is the share of orders that get the freshest unit" (haste: Haste) {
  expect List.filled_by(200, id => is_hasty(id, haste)).count(it => it) == 2 * haste
}

test "a unit is good from the minute that it arrives through the minute that it expires" {
  (time, is_filled) = each((99, false), (100, true), (200, true), (201, false))
  year = Year([Unit { type: :b_neg, arrives: 100, expires: 200 }], [Order { type: :b_neg, time }])
  expect issue(year, Preset.same_type.substitutions(), 0).filled_count() == Int(is_filled)
}

test "the bank can waste a unit and then miss an order" {
  expect staircase().unit_for == [some(1), some(2), none]
}

test "an order is missed only when nothing acceptable is on the shelf" (sketch: Sketch) {
  ledger = sketch.ledger()
  for order_id, filler in ledger.unit_for {
    if filler is not none { continue }
    for unit_id, use in ledger.order_for {
      if ledger.can_give(unit_id, order_id) { expect use is some(earlier) and earlier < order_id }
    }
  }
}
