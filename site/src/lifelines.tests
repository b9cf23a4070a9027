import test_tabs { css, open_tab }
import ./calendar { Minute }
import ./driving { Swaps, dot_of, filler_of, number, set_swaps, tip_of }
import ./expected { first_ledger, is_within, missed }

with test_tabs

// Whether a percentage across February stands for that time, to within a minute.
fn is_at(percent: F64, time: Minute) -> Bool {
  (F64(31 * day) + percent / 100.0 * F64(28 * day) - F64(time)).abs() < 1.0
}

test "each of February's units is a line from its arrival to its order's dot, or to its expiry" {
  set_time_limit(2m)
  tab = open_tab("/")
  ledger = set_swaps(tab, each(Swaps.all))
  tab.click("February")
  fate_of = expected.fate_names(ledger)
  var count = 0
  for id, unit in ledger.year.units {
    if unit.expires < 31 * day or unit.arrives >= 59 * day { continue }
    count += 1
    line = ".{fate_of[id]}[data-unit='{id}'] .life"
    expect is_at(number(tab, line, "x1"), unit.arrives)
    order_id = ledger.unit_for.find(some(id)) else {
      expect is_at(number(tab, line, "x2"), unit.expires)
      expect tab.count(css("[data-unit='{id}'] .expiry")) == 1
      expect is_at(number(tab, "[data-unit='{id}'] .expiry", "x1"), unit.expires)
      continue
    }

    order = ledger.year.orders[order_id]
    expect is_at(number(tab, line, "x2"), order.time)
    expect is_at(number(tab, "[data-unit='{id}'] .unspent", "x2"), unit.expires)
    if is_within(order.time, 31, 58) {
      dot = dot_of(order_id)
      expect is_at(number(tab, dot, "cx"), order.time)
      expect number(tab, dot, "cy") == number(tab, line, "y1")
      expect tab.count(css("{dot}.substituted")) == Int(order.type != unit.type)
    }
  }

  expect count > 80 and tab.count(css(".lifelines .unit")) == count
}

test "each of February's missed orders is marked in the lane of the type that it asked for" {
  tab = open_tab("/")
  ledger = set_swaps(tab, each(Swaps.all))
  tab.click("February")
  lanes_down = lanes.lay_out(ledger.year.units).lanes
  expect tab.count(css(".order.missed")) == missed(ledger, 31, 58).size > 0
  for id in missed(ledger, 31, 58) {
    y = number(tab, ".missed[data-order='{id}']", "cy")
    expect lanes_down.last_where(lane => F64(lane.top) < y)?.type == ledger.year.orders[id].type
    expect filler_of(tab, dot_of(id)) is none
  }
}

test "the lanes are named in the order that they're drawn, and each date is at its own day" {
  tab = open_tab("/")
  tab.click("February")
  expect tab.texts(css(".lane-names b")).join(" ") == "O+ O− A+ A− B+ B− AB+ AB−"
  expect tab.texts(css(".axis span")) == ["Feb 2", "Feb 9", "Feb 16", "Feb 23"]
  chart = tab.bounding_box(css(".lifelines"))
  for week, label in tab.bounding_boxes(css(".axis span")) {
    expect ((label.x - chart.x) / chart.width * 28.0 - F64(1 + 7 * week)).abs() < 0.25
  }
}

test "a line's tip tells its story" {
  expect first_ledger().year.units[1088].arrives == 313 * day + 9 * hour + 30
  tab = open_tab("/")
  expect tip_of(tab, "[data-unit='1089']")
    == "Unit 1090, AB+. Arrived Tue Nov 10, 09:30. Unused at its expiry, Fri Nov 13, 23:59."
  expect tip_of(tab, "[data-unit='1088']")
    == "Unit 1089, A+. Arrived Tue Nov 10, 09:30. Issued Tue Nov 10, 18:36."
  order = first_ledger().order_for[1088] else panic("that unit was issued")
  expect tip_of(tab, dot_of(order))
    == "Order {order + 1}, for A+, Tue Nov 10, 18:36. Filled by unit 1089."
}

test "a unit that outlasts the year isn't said to have expired unused" {
  tab = open_tab("/")
  tab.click("December")
  expect tip_of(tab, "[data-unit='1268']")
    == "Unit 1269, O+. Arrived Thu Dec 31, 09:30. In stock at year's end, and in date until Mon Jan 4, 23:59."
}

test "the tips tell of as many issues, expiries and closing units as the year's balance does" {
  set_time_limit(2m)
  tab = open_tab("/")
  _ = set_swaps(tab, each(Swaps.all))
  tab.click("All year")
  told = ["Issued", "Unused at its expiry", "In stock"].map(
    ending => tab.count(css(".unit[data-tip*='{ending}']")).with_commas()
  )
  expect told == tab.texts(css(".balance b"))[2..]
}
