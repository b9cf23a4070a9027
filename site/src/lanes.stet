// Where things go on the chart. Each blood type has a lane, with its missed orders along the top
// and its units in rows below. Heights are in pixels, and positions in time are percentages.
import ./blood { BloodType }
import ./calendar { Minute, Period, hour }
import ./year { Unit }

const row_height = 7
const missed_row_height = 16
const lane_padding = 2
const least_lane_height = 40

// Two units in one row are at least this far apart, so that they don't read as one line.
const least_gap = 6 * hour

pub data Lane { key type: BloodType, top: Int, height: Int }

pub data Layout { lanes: List<Lane>, unit_y: List<Int>, height: Int }

// The rows are fixed for the whole year, so a unit doesn't jump when the period changes.
pub fn lay_out(units: [Unit]) -> Layout {
  var layout = Layout { lanes: [], unit_y: List.filled(units.size, 0), height: 0 }
  for type in BloodType.all {
    top = layout.height
    var row_ends = List<Minute>()
    for id, unit in units {
      if unit.type != type { continue }
      layout.unit_y[id] = top + missed_row_height + claim_row(edit row_ends, unit) * row_height + 3
    }

    height = max(missed_row_height + row_ends.size * row_height + lane_padding, least_lane_height)
    layout.lanes.push(Lane { type, top, height })
    layout.height += height
  }

  layout
}

// Takes the first row that's free when the unit arrives, or else starts a new one.
fn claim_row(edit row_ends: List<Minute>, unit: Unit) -> Int {
  if row_ends.find_where(end => end + least_gap <= unit.arrives) is some(row) {
    row_ends[row] = unit.expires
    return row
  }

  row_ends.push(unit.expires)
  row_ends.size - 1
}

pub fn Layout.missed_y(self, type: BloodType) -> Int {
  @lanes[Int(type)].top + missed_row_height / 2 + 1
}

// How far across the period a time is. It's below 0 or over 100 for one that's outside it.
pub fn percent_across(period: Period, time: Minute) -> F64 {
  (F64(time - period.start()) * 100_000.0 / F64(period.end() - period.start())).round() / 1000.0
}

// The hour that's nearest to a point, given as a fraction of the way across the period.
pub fn hour_at(period: Period, fraction: F64) -> Minute {
  hours = period.days() * 24
  period.start() + (fraction * F64(hours)).round().to_int_clamped(0, hours) * hour
}

// The days that get a line and a label: more of them, the shorter the period is.
pub fn ticks(period: Period) -> List<Int> {
  days = List.filled_by(period.days(), offset => period.first + offset)
  if days.size <= 8 { return days }
  if days.size <= 24 {
    return days.filter(today => calendar.weekday_of(today) is :monday | :thursday)
  }

  if days.size <= 62 {
    return days.filter(today => calendar.weekday_of(today) == :monday)
  }

  days.filter(today => calendar.day_of_month(today) == 1)
}

pub fn tick_label(period: Period, today: Int) -> Text {
  if period.days() > 62 { calendar.month_of(today).short } else { calendar.date_text(today) }
}
