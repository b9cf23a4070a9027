import ./calendar { day }
import ./invent { invent }

test "every unit is inside its own lane, and no two lines touch" {
  units = invent(6, 140).units
  layout = lay_out(units)
  for id, unit in units {
    lane = layout.lanes[Int(unit.type)]
    expect lane.top < layout.missed_y(unit.type) < layout.unit_y[id] < lane.top + lane.height
    for earlier in 0..id {
      expect layout.unit_y[earlier] != layout.unit_y[id] or units[earlier].expires < unit.arrives
    }
  }
}

test "a period runs from the left edge to the right" {
  period = Period.between(10, 13)
  expect [9, 10, 11, 14].map(n => percent_across(period, n * day)) == [-25.0, 0.0, 25.0, 100.0]
}

fn labels(first: Int, last: Int) -> List<Text> {
  period = Period.between(first, last)
  ticks(period).map(today => tick_label(period, today))
}

test "the labels thin out as the period grows" {
  expect labels(30, 32) == ["Jan 31", "Feb 1", "Feb 2"]
  expect labels(0, 10) == ["Jan 1", "Jan 5", "Jan 8"]
  expect labels(0, 24) == ["Jan 5", "Jan 12", "Jan 19"]
  expect labels(10, 100) == ["Feb", "Mar", "Apr"]
}
