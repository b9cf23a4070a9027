import ./blood { Preset }
import ./calendar { day, hour }
import ./invent { invent }
import ./levels { Level }
import ./model
import ./samples { Sketch, order, staircase, unit }

test "the bank takes the oldest unit of the order's own type, or in haste the freshest" {
  units = [unit(:o_pos, 0, 5), unit(:a_pos, 1, 3), unit(:o_pos, 1, 4), unit(:a_pos, 2, 6)]
  year = Year(units, [order(:o_pos, 2)])
  expect issue(year, Preset.plasma.substitutions(), 0).unit_for == [some(2)]
  expect issue(year, Preset.plasma.substitutions(), 100).unit_for == [some(0)]
}

test "the haste is the share of orders that get the freshest unit" (haste: Haste) {
  expect List.filled_by(200, id => is_hasty(id, haste)).count(it => it) == 2 * haste
}

test "a unit is good from the minute that it arrives through the minute that it expires" {
  (time, is_filled) = each((99, false), (100, true), (200, true), (201, false))
  year = Year([Unit { type: :b_neg, arrives: 100, expires: 200 }], [Order { type: :b_neg, time }])
  expect issue(year, Preset.same_type.substitutions(), 0).filled_count() == Int(is_filled)
}

test "the bank can waste a unit and then miss an order" {
  expect staircase().unit_for == [some(1), some(2), none]
}

test "an order is missed only when nothing acceptable is on the shelf" (sketch: Sketch) {
  ledger = sketch.ledger()
  for order_id, filler in ledger.unit_for {
    if filler is not none { continue }
    for unit_id, use in ledger.order_for {
      if ledger.can_give(unit_id, order_id) { expect use is some(earlier) and earlier < order_id }
    }
  }
}

test "an order at the minute of a delivery comes after it, and a unit on its last day is counted" {
  (minute, arrived) = each((29, 2), (30, 1))
  ordered = Order { type: :a_pos, time: 2 * day + 9 * hour + minute }
  offer = Year([unit(:a_pos, 0, 2), unit(:a_pos, 2, 5)], [ordered])
  levels = no_levels.with_level(:a_pos, Level { maximum: 1 })
  year = issue(offer, Preset.same_type.substitutions(), 0, levels: levels).year
  expect year.units.size == arrived and year.declined.size == 2 - arrived
}

test "the opening stock is neither cut nor topped up, and nothing is thrown out" {
  opening: List<Unit> = [unit(:a_pos, -1, 2), unit(:a_pos, -1, 3), unit(:a_pos, -1, 3)]
  levels =
    no_levels.with_level(:a_pos, Level { maximum: 1 }).with_level(:b_pos, Level { minimum: 1 })
  offer = Year(opening + [unit(:a_pos, 1, 5)], [order(:a_pos, 3), order(:a_pos, 3)])
  ledger = issue(offer, Preset.same_type.substitutions(), 0, levels: levels)
  expect ledger.year.units == opening + [Unit { ..unit(:b_pos, 1, 4), is_top_up: true }]
  expect ledger.unit_for == [some(1), some(2)]
}

test "with no levels, the year is just what was offered" {
  offer = invent(each(6, 7), each(70, 140))
  expect issue(offer, Preset.plasma.substitutions(), 50).year == offer
}

// The model has its own calendar of deliveries, so this also shows that none is passed over.
test "a year under any levels plays as a slow model does" {
  set_time_limit(2m)
  seed = each(0..12)
  offer = invent(seed, [70, 105, 140][seed % 3])
  (substitutions, haste) = (Preset.all[seed % 4].substitutions(), seed * 9)
  levels = model.draw_levels(seed)
  ledger = issue(offer, substitutions, haste, levels: levels)
  played = model.play(offer, substitutions, haste, levels)
  expect ledger.year.units == played.units and ledger.unit_for == played.unit_for
  expect model.in_order(ledger.year.declined) == model.in_order(played.declined)
}
