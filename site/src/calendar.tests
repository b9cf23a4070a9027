import time

test "every day has the date and the weekday that it had in 2026" {
  day_number = each(0..365)
  date = time.Date.of(2026, 1, 1)?.plus_days(day_number) else panic("it's a real date")
  expect Int(month_of(day_number)) + 1 == date.month
  expect day_of_month(day_number) == date.day
  expect Int(weekday_of(day_number)) + 1 == date.weekday()
  expect month_of(day_number).period().has(day_number * day)
}

test "times on either side of the year" {
  expect time_text(-1) == "Wed Dec 31, 23:59"
  expect time_text(0) == "Thu Jan 1, 00:00"
  expect time_text(67 * day + 14 * hour + 5) == "Mon Mar 9, 14:05"
  expect time_text(year_end) == "Fri Jan 1, 00:00"
}

test "a period has all of its last day and none of the next" {
  period = Period.between(3, 1)
  expect [day - 1, day, 4 * day - 1, 4 * day].map(t => period.has(t)) == [false, true, true, false]
  expect period.days() == 3
}

test "a period's label" {
  expect Period.between(-20, 900).label() == "The whole year"
  expect Period.between(31, 58).label() == "February"
  expect Period.between(31, 59).label() == "Feb 1 to Mar 1"
  expect Period.between(40, 40).label() == "Feb 10"
}

test "stepping keeps a month a month, and any other period its length" {
  expect Month.january.period().step(true) == Month.february.period()
  expect Month.january.period().step(false) == Month.january.period()
  expect Period.between(10, 16).step(true) == Period.between(17, 23)
  expect Period.between(3, 9).step(false) == Period.between(0, 6)
  expect Period.between(355, 361).step(true) == Period.between(358, 364)
}

test "every day is in just one week" {
  expect weeks()[..2] == [Period.between(0, 3), Period.between(4, 10)]
  for today in 0..days_in_year {
    expect weeks().count(week => week.first <= today <= week.last) == 1
  }
}
