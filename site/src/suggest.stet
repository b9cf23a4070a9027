// Finds the change to one type's level that would have helped the year most.
import ./blood { BloodType, Substitutions }
import ./issuing { Haste, issue }
import ./levels { Level, Levels, highest_maximum, highest_minimum }
import ./outlook { Outlook, outlook_of }
import ./year { Year }

// `outlook` is the year's with this level for the type, and the others as they are.
pub data Suggestion { type: BloodType, level: Level, outlook: Outlook }

fn every_level() -> List<Level> {
  claim every level: Level { result.has(level) }

  var all = List<Level>()
  for minimum in 0..=highest_minimum {
    all.push(Level { minimum })
    for maximum in minimum..=highest_maximum { all.push(Level { minimum, maximum }) }
  }

  all
}

fn every_change() -> List<(BloodType, Level)> {
  claim every type: BloodType {
    every level: Level { result.has((type, level)) }
  }

  BloodType.all.flat_map(type => every_level().map(level => (type, level)))
}

fn outlook_under(
  offer: Year,
  substitutions: Substitutions,
  haste: Haste,
  levels: Levels,
) -> Outlook {
  outlook_of(issue(offer, substitutions, haste, levels: levels))
}

fn losses(outlook: Outlook) -> Int { outlook.expired + outlook.missed }

// The lowest is the best.
fn rank(tried: Suggestion) -> (Int, Int, Int, Int) {
  maximum = tried.level.maximum else (highest_maximum + 1)
  (losses(tried.outlook), Int(tried.type), tried.level.minimum, -maximum)
}

// It lowers the expired or the missed, and raises neither.
spec fn helps(outlook: Outlook, now: Outlook) -> Bool {
  outlook.expired <= now.expired
    and outlook.missed <= now.missed
    and (outlook.expired < now.expired or outlook.missed < now.missed)
}

// The lower sum wins, then the earlier type, the lower minimum and the higher maximum.
spec fn is_as_good(found: Suggestion, type: BloodType, level: Level, outlook: Outlook) -> Bool {
  (ours, theirs) = (found.outlook.expired + found.outlook.missed, outlook.expired + outlook.missed)
  if ours != theirs { return ours < theirs }
  if found.type != type { return Int(found.type) < Int(type) }
  if found.level.minimum != level.minimum { return found.level.minimum < level.minimum }
  most = found.level.maximum else return true
  level.maximum is some(other) and most >= other
}

pub fn suggest(
  offer: Year,
  substitutions: Substitutions,
  haste: Haste,
  levels: Levels,
) -> Suggestion? {
  spec current = outlook_under(offer, substitutions, haste, levels)
  claim terminates

  // Applying it gives just the figures that it shows, with no more expired and no more missed.
  claim if result is some(found) {
    found.outlook
        == outlook_under(offer, substitutions, haste, levels.with_level(found.type, found.level))
      and helps(found.outlook, current)
  }

  // If any change to one type helps, there's a suggestion, and it's at least as good.
  claim every type: BloodType {
    every level: Level {
      outlook = outlook_under(offer, substitutions, haste, levels.with_level(type, level))
      if helps(outlook, current) {
        result is some(found) and is_as_good(found, type, level, outlook)
      }
    }
  }

  now = outlook_under(offer, substitutions, haste, levels)
  best_of(try_each(offer, substitutions, haste, levels), now)
}

fn best_of(trials: [Suggestion], now: Outlook) -> Suggestion? {
  claim if result is some(found) { trials.has(found) and helps(found.outlook, now) }
  claim every it in trials {
    if helps(it.outlook, now) {
      result is some(found) and is_as_good(found, it.type, it.level, it.outlook)
    }
  }

  harmless =
    trials.filter(it => it.outlook.expired <= now.expired and it.outlook.missed <= now.missed)
  best = try harmless.min_by(rank)
  if losses(best.outlook) < losses(now) { best } else { none }
}

// Plays the year under every level, for one type at a time.
fn try_each(
  offer: Year,
  substitutions: Substitutions,
  haste: Haste,
  levels: Levels,
) -> List<Suggestion> {
  claim every it in result {
    it.outlook == outlook_under(offer, substitutions, haste, levels.with_level(it.type, it.level))
  }

  claim every type: BloodType {
    every level: Level {
      any it in result { it.type == type and it.level == level }
    }
  }

  every_change().map(((type, level)) => Suggestion {
    type,
    level,
    outlook: outlook_under(offer, substitutions, haste, levels.with_level(type, level)),
  })
}
