// Finds the change to one type's level that would have helped the year most.
import ./blood { BloodType, Substitutions }
import ./issuing { Haste, issue }
import ./levels { Level, Levels, highest_maximum, highest_minimum }
import ./outlook { Outlook, outlook_of }
import ./year { Year }

// `outlook` is the year's with this level for the type, and the others as they are.
pub data Suggestion { type: BloodType, level: Level, outlook: Outlook }

fn losses(outlook: Outlook) -> Int { outlook.expired + outlook.missed }

// Every level, in the order that settles a tie: the lower minimum, and then the higher maximum.
fn every_level() -> List<Level> {
  var all = List<Level>()
  for minimum in 0..=highest_minimum {
    all.push(Level { minimum })
    for maximum in reverse minimum..=highest_maximum { all.push(Level { minimum, maximum }) }
  }

  all
}

// It's none if no change lowers the expired or the missed without raising the other.
pub fn suggest(
  offer: Year,
  substitutions: Substitutions,
  haste: Haste,
  levels: Levels,
) -> Suggestion? {
  now = outlook_of(issue(offer, substitutions, haste, levels: levels))
  var best: Suggestion? = none
  for type in BloodType.all {
    for level in every_level() {
      outlook =
        outlook_of(issue(offer, substitutions, haste, levels: levels.with_level(type, level)))
      if outlook.expired > now.expired or outlook.missed > now.missed { continue }
      if losses(outlook) < losses(best?.outlook else now) {
        best = Suggestion { type, level, outlook }
      }
    }
  }

  best
}
