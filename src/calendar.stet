// Dates and times as plain numbers, and how they're written.
import time

pub const minutes_per_day = 24 * 60

// A count of days from 1970-01-01, within the years 0 to 9999.
pub type Day = time.DayNumber

pub const first_day: Day = -719_528  // 0000-01-01
pub const last_day: Day = 2_932_896  // 9999-12-31

// Monday is 0, and Sunday is 6.
pub fn weekday(day: Day) -> Int {
  claim 0 <= result < 7

  (day + 3).floor_mod(7)
}

pub fn parse_day(text: Str) -> Day? {
  date = try time.Date.parse(text)
  date.day_number()
}

pub fn day_text(day: Day) -> Text { "{time.Date.from_day_number(day)}" }

// A clock's reading, in minutes from some midnight: that of 1970-01-01, or of a flight's date.
pub type Minute = Int

pub fn midnight(day: Day) -> Minute { day * minutes_per_day }

// Returns none outside the years 0 to 9999.
pub fn day_of(minute: Minute) -> Day? { Day.of(minute.floor_div(minutes_per_day)) }

// Reads HH:MM, from 00:00 to 23:59.
pub fn parse_time_of_day(text: Str) -> Minute? {
  if text.size != 5 { return none }
  parsed = try time.TimeOfDay.parse(text)
  parsed.hour * 60 + parsed.minute
}

pub fn time_of_day_text(minute: Minute) -> Text {
  since_midnight = minute.floor_mod(minutes_per_day)
  "{(since_midnight / 60).zero_pad(2)}:{(since_midnight % 60).zero_pad(2)}"
}

// Reads a time that may be on a later or an earlier day, such as 06:10+1 or 23:50-1.
pub fn parse_time(text: Str) -> Minute? {
  clock = text.first_bytes(5)
  minute = try parse_time_of_day(clock)
  mark = text[clock.size..]
  if mark.is_empty() { return minute }
  if mark[0] is not '+' | '-' { return none }
  if mark.size > 2 and mark[1] == '0' { return none }  // That's an offset, as in 10:00+01.
  days = try i32.of(try mark.to_int())
  Int(days) * minutes_per_day + minute
}

pub fn time_text(minute: Minute) -> Text {
  days = minute.floor_div(minutes_per_day)
  mark = if days > 0 { "+{days}" } else if days < 0 { "{days}" } else { "" }
  "{time_of_day_text(minute)}{mark}"
}

// Reads a date and a time, such as "2027-03-28 01:00" or "2027-03-28T01:00Z".
pub fn parse_universal_time(text: Str) -> Minute? {
  (day, time_of_day) = text.trim_suffix("Z").cut(if text.has('T') { 'T' } else { ' ' })
  midnight(try parse_day(day)) + try parse_time_of_day(try time_of_day)
}
