import ./blood { Preset }
import ./calendar { day }
import ./invent { invent }
import ./levels { no_levels }
import ./model
import ./samples { order, unit }
import ./year { Order }

fn suggest_for(offer: Year, levels: Levels = no_levels) -> Suggestion? {
  suggest(offer, Preset.same_type.substitutions(), 0, levels)
}

test "there are thirty levels, each tried once" {
  expect Set.of(every_level()).size == every_level().size == 30
}

test "a tie goes to the earlier type" {
  offer = Year([unit(:b_pos, 1, 3), unit(:o_neg, 1, 3)], [])
  outlook = Outlook { expired: 1, missed: 0, substituted: 0 }
  expect suggest_for(offer) == Suggestion { type: :o_neg, level: Level { maximum: 0 }, outlook }
}

// Every level with room for the one unit, and a minimum of 0 or 1, does as well.
test "a tie goes to the lower minimum, and then the higher maximum, with none highest" {
  offer = Year([unit(:a_pos, 1, 3)], [order(:a_pos, 2)])
  levels = no_levels.with_level(:a_pos, Level { maximum: 0 })
  expect suggest_for(offer, levels: levels)?.level == Level { minimum: 0, maximum: none }
}

test "a change that does no better than now isn't suggested" {
  expect suggest_for(Year([unit(:a_pos, 1, 3)], [order(:a_pos, 2)])) is none
  expect suggest_for(Year([], [])) is none
}

// Declining every A+ unit would spare two from expiring, and miss the order.
test "less waste isn't bought with another missed order" {
  units = [unit(:a_pos, 1, 3), unit(:a_pos, 11, 13), unit(:a_pos, 21, 23)]
  expect suggest_for(Year(units, [order(:a_pos, 2)])) is none
}

// A minimum of 1 for B+ would fill two orders, and waste the third top-up.
test "fewer missed orders aren't bought with more waste" {
  units = [unit(:a_pos, 1, 3), unit(:a_pos, 11, 13), unit(:a_pos, 21, 23)]
  orders: List<Order> = [order(:a_pos, 2), order(:a_pos, 12), order(:a_pos, 22)]
  expect suggest_for(Year(units, orders + [order(:b_pos, 2), order(:b_pos, 12)])) is none
}

fn model_outlook(offer: Year, substitutions: Substitutions, levels: Levels) -> Outlook {
  played = model.play(offer, substitutions, 30, levels)
  var outlook = Outlook {
    expired: 0,
    missed: played.unit_for.count(it => it is none),
    substituted: 0,
  }

  for id, it in played.units {
    if not played.is_issued[id] and it.expires < 365 * day { outlook.expired += 1 }
  }

  for id, filler in played.unit_for {
    if filler is some(it) and played.units[it].type != offer.orders[id].type {
      outlook.substituted += 1
    }
  }

  outlook
}

test "the suggestion is the first when the slow model's trials are sorted by the rule" {
  set_time_limit(3m)
  seed = each(0..4)
  (offer, substitutions) = (invent(seed, 70 + 20 * seed), Preset.all[seed].substitutions())
  levels = if seed % 2 == 0 { no_levels } else { model.draw_levels(seed) }
  now = model_outlook(offer, substitutions, levels)
  var trials = List<Suggestion>()
  for type in BloodType.all {
    for minimum in 0..=4 {
      for most in minimum..=7 {
        level = Level { minimum, maximum: if most < 7 { most } else { none } }
        outlook = model_outlook(offer, substitutions, levels.with_level(type, level))
        trials.push(Suggestion { type, level, outlook })
      }
    }
  }

  trials.retain(it => it.outlook.expired <= now.expired and it.outlook.missed <= now.missed)
  trials.sort_by(
    it => (
      it.outlook.expired + it.outlook.missed,
      Int(it.type),
      it.level.minimum,
      -(it.level.maximum else 7),
    )
  )
  expect suggest(offer, substitutions, 30, levels) == trials[0]
}
