// The made-up year's clock. A time is the number of minutes since the year began, so it's negative
// for the opening stock's deliveries. The year has 365 days, and its clocks never change.

pub type Minute = Int

pub const hour = 60
pub const day = 24 * hour
pub const days_in_year = 365
pub const year_end = days_in_year * day

pub table Month | label: Str  | short: Str | first_day: Int | days: Int {
  january       | "January"   | "Jan"      | 0              | 31
  february      | "February"  | "Feb"      | 31             | 28
  march         | "March"     | "Mar"      | 59             | 31
  april         | "April"     | "Apr"      | 90             | 30
  may           | "May"       | "May"      | 120            | 31
  june          | "June"      | "Jun"      | 151            | 30
  july          | "July"      | "Jul"      | 181            | 31
  august        | "August"    | "Aug"      | 212            | 31
  september     | "September" | "Sep"      | 243            | 30
  october       | "October"   | "Oct"      | 273            | 31
  november      | "November"  | "Nov"      | 304            | 30
  december      | "December"  | "Dec"      | 334            | 31
}

pub table Weekday | short: Str {
  monday          | "Mon"
  tuesday         | "Tue"
  wednesday       | "Wed"
  thursday        | "Thu"
  friday          | "Fri"
  saturday        | "Sat"
  sunday          | "Sun"
}

pub fn day_of(time: Minute) -> Int { time.floor_div(day) }

// The year begins on a Thursday.
pub fn weekday_of(day_number: Int) -> Weekday { Weekday.all[(day_number + 3).floor_mod(7)] }

pub fn is_weekend(day_number: Int) -> Bool { weekday_of(day_number) is :saturday | :sunday }

// A day just outside the year falls in the December before it or the January after.
pub fn month_of(day_number: Int) -> Month {
  in_year = day_number.floor_mod(days_in_year)
  Month.all.last_where(month => month.first_day <= in_year) else panic("January begins on day 0")
}

pub fn day_of_month(day_number: Int) -> Int {
  day_number.floor_mod(days_in_year) - month_of(day_number).first_day + 1
}

// As in "Mar 9".
pub fn date_text(day_number: Int) -> Text {
  "{month_of(day_number).short} {day_of_month(day_number)}"
}

// As in "Mon Mar 9, 14:05".
pub fn time_text(time: Minute) -> Text {
  day_number = day_of(time)
  minutes = time.floor_mod(day)
  clock = "{(minutes / hour).zero_pad(2)}:{(minutes % hour).zero_pad(2)}"
  "{weekday_of(day_number).short} {date_text(day_number)}, {clock}"
}

// Some whole days of the year, with both the first and the last included.
pub data Period { first: Int, last: Int } where 0 <= first <= last < days_in_year

pub const whole_year = Period { first: 0, last: days_in_year - 1 }

// The days from one to the other, in either order, cut to fit the year.
pub fn Period.between(one: Int, other: Int) -> Period {
  Period {
    first: min(one, other).clamp(0, days_in_year - 1),
    last: max(one, other).clamp(0, days_in_year - 1),
  }
}

pub fn Month.period(self) -> Period { Period.between(@first_day, @first_day + @days - 1) }

pub fn Period.days(self) -> Int { @last - @first + 1 }

pub fn Period.start(self) -> Minute { @first * day }

// The first minute that's after the period.
pub fn Period.end(self) -> Minute { (@last + 1) * day }

pub fn Period.has(self, time: Minute) -> Bool {
  claim result == (@first <= day_of(time) <= @last)

  @start() <= time < @end()
}

// The shortest period that covers both.
pub fn Period.joined(self, other: Period) -> Period {
  Period.between(min(@first, other.first), max(@last, other.last))
}

pub fn Period.label(self) -> Text {
  if self == whole_year { return "The whole year" }
  month = month_of(@first)
  if self == month.period() { return month.label }
  if @first == @last { date_text(@first) } else { "{date_text(@first)} to {date_text(@last)}" }
}

// The period of the same length that comes just before or after this one, or as near as the year
// allows. A month steps to the next month.
pub fn Period.step(self, is_forward: Bool) -> Period {
  direction = if is_forward { 1 } else { -1 }
  month = month_of(@first)
  if self == month.period() {
    return Month.all[(Int(month) + direction).clamp(0, 11)].period()
  }

  first = (@first + direction * @days()).clamp(0, days_in_year - @days())
  Period.between(first, first + @days() - 1)
}

// A week runs from Monday to Sunday. The year cuts the first and the last short.
pub fn week_of(today: Int) -> Period {
  monday = today - Int(weekday_of(today))
  Period.between(monday, monday + 6)
}

pub fn weeks() -> List<Period> {
  List.filled_by(days_in_year.ceil_div(7), n => week_of(7 * n))
}
