import ./calendar { day, hour }
import ./expected
import ./samples { Sketch, staircase }

fn figures(first: Int, last: Int) -> List<Int> {
  found = balance(stays(staircase()), Period.between(first, last))
  [found.opening, found.arrivals, found.issues, found.expiries, found.closing]
}

test "the staircase's balances, worked by hand" {
  expect figures(0, 364) == [0, 5, 2, 2, 1]
  expect figures(0, 1) == [0, 2, 0, 0, 2]
  expect figures(2, 2) == [2, 0, 1, 1, 0]
  expect figures(3, 11) == [0, 2, 1, 0, 1]
  expect figures(20, 300) == [0, 0, 0, 0, 0]
}

fn days_left_at(time: Minute) -> List<(UnitId, Int)> {
  shelf(stays(staircase()), time).map(stay => (stay.id, stay.days_left(time)))
}

test "the shelf loses a unit when it's issued, and another at midnight" {
  expect days_left_at(9 * hour) == []
  expect days_left_at(10 * hour) == [(0, 2)]
  expect days_left_at(2 * day + 11 * hour) == [(0, 0), (1, 2)]
  expect days_left_at(2 * day + 23 * hour) == [(0, 0)]
  expect days_left_at(3 * day) == []
}

test "the units issued in a period are as many as the orders filled in it" (sketch: Sketch) {
  ledger = sketch.ledger()
  for period in sketch.periods() {
    var filled = 0
    for id, order in ledger.year.orders {
      if period.has(order.time) and ledger.unit_for[id] is not none { filled += 1 }
    }

    expect balance(stays(ledger), period).issues == filled
  }
}

test "each of a period's five figures matches a count from the year's events" (sketch: Sketch) {
  ledger = sketch.ledger()
  for period in sketch.periods() {
    found = balance(stays(ledger), period)
    expect expected.balance(ledger, period.first, period.last)
      == "{found.opening} opening + {found.arrivals} arrived = {found.issues} issued + {found.expiries} expired + {found.closing} closing"
  }
}

test "the shelf has the units that the year's events leave on it" (sketch: Sketch, hours: u8) {
  ledger = sketch.ledger()
  time = sketch.season.units_from * 12 * hour + Int(hours) % 128 * hour
  expect shelf(stays(ledger), time).map(stay => stay.id) == expected.on_shelf(ledger, time)
}
