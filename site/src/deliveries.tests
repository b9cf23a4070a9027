import ./calendar { hour }
import ./levels { Level, no_levels }
import ./samples { unit }

const morning = 10 * day + 9 * hour + 30

fn shelf_of(types: [BloodType]) -> List<Unit> { types.map(type => unit(type, 8, 10)) }

fn topped_up(type: BloodType) -> Unit { Unit { ..unit(type, 10, 13), is_top_up: true } }

test "with no levels, the bank takes just what it's offered" {
  offered = [unit(:b_pos, 10, 12), unit(:o_pos, 10, 15), unit(:b_pos, 10, 14)]
  expect receive(offered, morning, shelf_of([:b_pos]), no_levels)
    == Receipt { arrived: offered, declined: [] }
}

// The O+ unit shows which of the two alike was taken.
test "it takes the freshest, and the earlier on a tie, and they keep their order" {
  (stale, middling, fresh) = (unit(:a_pos, 10, 12), unit(:a_pos, 10, 13), unit(:a_pos, 10, 15))
  other = unit(:o_pos, 10, 14)
  levels = no_levels.with_level(:a_pos, Level { maximum: 3 })
  expect receive(
    [stale, middling, other, middling, fresh],
    morning,
    shelf_of([:a_pos, :o_pos]),
    levels,
  ) == Receipt { arrived: [middling, other, fresh], declined: [stale, middling] }
}

test "a shelf that's at or over its maximum declines everything" {
  shelf = shelf_of(List.filled(each(1, 3), BloodType.a_pos))
  levels = no_levels.with_level(:a_pos, Level { minimum: 1, maximum: 1 })
  expect receive([unit(:a_pos, 10, 15)], morning, shelf, levels)
    == Receipt { arrived: [], declined: [unit(:a_pos, 10, 15)] }
}

test "top-ups make up the minimum, and follow the taken units in the shelf's order of types" {
  levels =
    no_levels.with_level(:b_neg, Level { minimum: 4 }).with_level(:o_neg, Level { minimum: 1 })
  expect receive([unit(:b_neg, 10, 12)], morning, shelf_of([:b_neg]), levels).arrived
    == [unit(:b_neg, 10, 12), topped_up(:o_neg), topped_up(:b_neg), topped_up(:b_neg)]
}
