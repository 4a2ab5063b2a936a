// The bakery's calendar. Days and times are those on the office's wall clock, so a cutoff at noon
// stays at noon when the clocks change.
import json { Json }
import time

// A count of days from January 1, 1970.
pub type Day = Int

// Monday is 0 and Sunday is 6.
pub type Weekday = Int where 0 <= it <= 6

// A count of minutes from midnight.
pub type Minute = Int where 0 <= it < 1440

pub const sunday = 6

// The end of something that lasts until further notice.
pub const last_day: Day = 2_932_896

pub data Stamp is Json { day: time.DayNumber, minute: Minute }

pub fn Stamp.minutes_until(self, other: Stamp) -> Int {
  (other.day - @day) * 1440 + other.minute - @minute
}

pub fn Stamp.is_before(self, other: Stamp) -> Bool {
  claim result == (@day * 1440 + @minute < other.day * 1440 + other.minute)

  @day < other.day or (@day == other.day and @minute < other.minute)
}

pub fn Stamp.or_later(self, other: Stamp?) -> Stamp {
  if other is some(later) and @is_before(later) { later } else { self }
}

// A run of days, including both ends.
pub data Span is Json { first: Day, last: Day } where first <= last

pub fn Span.has(self, day: Day) -> Bool { @first <= day <= @last }

pub fn Span.overlap(self, other: Span) -> Span? {
  (first, last) = (max(@first, other.first), min(@last, other.last))
  if first <= last { Span { first, last } } else { none }
}

pub fn Span.before(self, day: Day) -> Span? {
  if @first < day { Span { first: @first, last: min(@last, day - 1) } } else { none }
}

pub fn days_of(month: time.YearMonth) -> Span {
  Span { first: month.first_day().day_number(), last: month.last_day().day_number() }
}

pub fn weekday_of(day: Day) -> Weekday {
  // Day 0 was a Thursday.
  (day.floor_mod(7) + 3) % 7
}

// A day beyond the calendar's years 0 to 9999 is shown as the nearest one within them.
pub fn date_of(day: Day) -> time.Date { time.Date.from_day_number(day.clamp(-719_528, last_day)) }

// A year outside these is a slip of the keys, such as a date that's only half typed.
pub fn day_of(date: time.Date?) -> Day? {
  given = try date
  if 2000 <= given.year <= 2999 { given.day_number() } else { none }
}

test "weekdays agree with the calendar" (day: time.DayNumber) {
  expect weekday_of(day) + 1 == date_of(day).weekday()
}
