import ./samples { staircase }

test "the staircase's fates" {
  expect fates(staircase(), staircase()) == [:avoidable, :issued, :issued, :oversupply, :in_stock]
  swapped = waste.plan(staircase()).best
  expect fates(staircase(), swapped) == [:saved, :issued, :issued, :oversupply, :in_stock]
}
