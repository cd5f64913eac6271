// Dates and times as plain numbers, and how they're written.
import time

pub const minutes_per_day = 24 * 60

// A count of days from 1970-01-01, within the years 0 to 9999.
pub type Day = time.DayNumber

// Monday is 0, and Sunday is 6.
pub fn weekday(day: Day) -> Int {
  claim 0 <= result < 7

  (day + 3).floor_mod(7)
}

pub fn parse_day(text: Str) -> Day? {
  date = try time.Date.parse(text)
  date.day_number()
}

pub fn day_text(day: Day) -> Text { "{time.Date.from_day_number(day)}" }
