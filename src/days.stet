// Dates as plain numbers, so that the rules can add and compare them.
import time

// A count of days from 1970-01-01. A night is named by the day on which it begins.
pub type Day = Int

// No two dates are further apart than the upper limit.
pub type DayCount = Int where 1 <= it <= 3_652_425

pub data Span { first: Day, last: Day } where first <= last

pub fn Span.has(self, day: Day) -> Bool { @first <= day <= @last }

pub fn date_of(day: Day) -> time.Date {
  number = time.DayNumber.of(day) else panic("only days that have a date are shown")
  time.Date.from_day_number(number)
}
