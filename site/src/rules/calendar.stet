// The school year. Dates are kept as plain numbers, which are easy to compare and count back from.
import time

// A number of days after August 1, 2026.
pub type Day = Int where 0 <= it <= last_day

// August 31, 2027.
pub const last_day = 395

const first_date = time.Date { year: 2026, month: 8, day: 1 }

pub const last_day_of_school = day("2027-06-11")

// Counts as a Day does, but goes on before and after the school year.
pub fn day_count(date: time.Date) -> Int { time.days_between(first_date, date) }

// Returns none for a date outside the school year.
pub fn from_date(date: time.Date) -> Day? { Day.of(day_count(date)) }

pub fn to_date(when: Day) -> time.Date { time.Date.from_day_number(first_date.day_number() + when) }

// Reads a date that's written in the source, such as "2027-05-01".
pub fn day(written: Str) -> Day {
  date = time.Date.parse(written) else panic("this isn't a date")
  from_date(date) else panic("this date is outside the school year")
}

pub fn month_name(when: Day) -> Text { time.month_names[to_date(when).month - 1].first_bytes(3) }

// Gives "May 1". August comes twice, so the first one has its year too.
pub fn short_date(when: Day) -> Text {
  date = to_date(when)
  year = if date.year_month() == first_date.year_month() { ", {date.year}" } else { "" }
  "{month_name(when)} {date.day}{year}"
}

expect day("2027-08-31") == last_day
expect short_date(day("2027-05-01")) == "May 1"
expect short_date(day("2026-08-16")) == "Aug 16, 2026"
expect from_date(time.Date { year: 2026, month: 7, day: 31 }) is none
expect from_date(time.Date { year: 9999, month: 1, day: 1 }) is none

test "a day reads back from its date" (when: Day) { expect from_date(to_date(when)) == when }
