// Makes up a year for a busy hospital's blood bank. The same seed always gives the same year.
import random { Rng }
import ./blood { BloodType }
import ./calendar { day, days_in_year, hour, is_weekend, weekday_of, year_end }
import ./year { Order, Unit, Year }

// What the supplier offers, as a percentage of what the wards order in a typical year. The stock
// levels decide how much of it arrives.
pub type Supply = Int where least_supply <= it <= most_supply
pub const least_supply = 70
pub const most_supply = 140

// Platelets keep for seven days, and spend the first few being tested and shipped.
pub const most_days_left = 5

const typical_units_a_week = 24.0

// New Year, Family Day, Good Friday, Easter Monday, Victoria Day, Canada Day, the August holiday,
// Labour Day, Thanksgiving, Christmas and Boxing Day.
const holidays = [0, 46, 92, 95, 137, 181, 214, 249, 284, 358, 359]

// The year's orders, and the units that the supplier offers. The orders don't depend on the supply,
// and more supply only adds units to the same days' offers, none of which is ever empty.
pub fn invent(seed: Int, supply: Supply) -> Year {
  claim every unit in result.units { not unit.is_top_up }

  Year(offered_units(seed, supply), orders(seed))
}

// The days just before the year provide its opening stock.
fn offered_units(seed: Int, supply: Supply) -> List<Unit> {
  var units = List<Unit>()
  for today in -most_days_left..days_in_year {
    var rng = random.stream(seed, 1 + most_days_left + today)
    expected = typical_units_a_week * share_of_week(today) * F64(supply) / 100.0
    for _ in 0..(expected + rng.float()).floor().to_int_clamped(0, 100) {
      type = pick(edit rng, supplied_share)
      last_day = today + (most_days_left - (rng.weighted([3.0, 4.0, 3.0, 1.0]) else 0))
      if last_day < 0 { continue }
      units.push(Unit {
        type,
        arrives: today * day + 9 * hour + 30,
        expires: (last_day + 1) * day - 1,
      })
    }
  }

  units
}

fn share_of_week(today: Int) -> F64 {
  if holidays.has(today) { return 0.0 }
  match weekday_of(today) {
    :monday => 0.22
    :saturday => 0.10
    :sunday => 0.0
    else => 0.17
  }
}

fn orders(seed: Int) -> List<Order> {
  var rng = random.stream(seed, 0), all = List<Order>(), busyness = 0.0
  for today in 0..days_in_year {
    // Busy and quiet spells last a week or two, and the supplier can't see them coming.
    busyness = 0.88 * busyness + 0.1 * rng.normal()
    pace = busyness.exp() * if is_weekend(today) or holidays.has(today) { 0.65 } else { 1.15 }
    for _ in 0..12 {
      if rng.chance(0.2 * pace) {
        all.push(routine_order(edit rng, patient_type(edit rng), today))
      }
    }

    if rng.chance(0.14) { all.append(course_of_treatment(edit rng, today)) }
    if rng.chance(0.08) { all.append(emergency(edit rng, today)) }
  }

  all.filter(order => order.time < year_end)
}

fn pick(edit rng: Rng, weight: fn(BloodType) -> F64) -> BloodType {
  BloodType.all[rng.weighted(BloodType.all.map(weight)) else panic("no type has any weight")]
}

fn patient_type(edit rng: Rng) -> BloodType { pick(edit rng, type => type.share) }

// The supplier seeks out donors whose platelets suit more people.
fn supplied_share(type: BloodType) -> F64 {
  for_group = if type.has_a and type.has_b {
    3.5
  } else if type.has_a or type.has_b {
    1.3
  } else {
    1.0
  }

  type.share * for_group * if type.is_positive { 1.0 } else { 1.6 }
}

fn routine_order(edit rng: Rng, type: BloodType, today: Int) -> Order {
  Order { type, time: today * day + rng.between(6, 22) * hour + rng.between(1, 59) }
}

// Someone in chemotherapy needs the same type every other day for a while.
fn course_of_treatment(edit rng: Rng, first_day: Int) -> List<Order> {
  type = patient_type(edit rng)
  var course = List<Order>()
  for dose in 0..rng.between(3, 6) {
    course.push(routine_order(edit rng, type, first_day + 2 * dose))
  }

  course
}

// A heavy bleed takes several units within hours, at any time of the day or night.
fn emergency(edit rng: Rng, today: Int) -> List<Order> {
  type = patient_type(edit rng)
  start = today * day + rng.below(24) * hour + rng.between(1, 59)
  List.filled_by(rng.between(2, 4), dose => Order { type, time: start + dose * 3 * hour })
}
