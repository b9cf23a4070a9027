test "setting a minimum or a maximum past the other moves both" {
  level = Level { minimum: 2, maximum: 3 }
  expect level.with_minimum(4) == Level { minimum: 4, maximum: 4 }
  expect level.with_maximum(1) == Level { minimum: 1, maximum: 1 }
  expect level.with_minimum(0) == Level { minimum: 0, maximum: 3 }
  expect level.with_maximum(none).with_minimum(4) == Level { minimum: 4 }
}

test "each type has a level of its own, which starts at 0 and none" {
  levels = no_levels.with_level(:a_pos, Level { minimum: 2, maximum: 3 })
  expect levels.of(:a_pos) == Level { minimum: 2, maximum: 3 }
  expect BloodType.all.count(type => levels.of(type) == Level { minimum: 0, maximum: none }) == 7
}
