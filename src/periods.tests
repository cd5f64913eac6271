import time
import ./calendar
import ./model

fn january(days: [Int]) -> List<Text> {
  first = calendar.parse_day("2027-01-01") else panic("that's a date")
  covering(days.map(day => Day(first + day - 1))).map(period => {
    "{period.from - first + 1} to {period.until - first + 1} {weekdays_text(period.weekdays)}"
  })
}

// 2027-01-04 is a Monday.
expect january([]).is_empty()
expect january([4]) == ["4 to 4 1......"]
expect january([4, 6, 11, 13, 18]) == ["4 to 18 1.3...."]
expect january([4, 11, 25]) == ["4 to 11 1......", "25 to 25 1......"]
expect january([4, 11, 12, 18, 19]) == ["4 to 11 1......", "12 to 19 12....."]

expect parse_weekdays("1.3.5..") == [true, false, true, false, true, false, false]
expect parse_weekdays("71") == parse_weekdays("1     7")

test "weekdays that can't be read" {
  expect parse_weekdays(each("", ".......", "0", "8", "11", "Mon")) is none
}

type Marks = List<u8> where it.size <= 7

// Anything else, such as a range or a row of flags, may mean other days than its digits do.
test "weekdays are read just from a list of digits, or from a whole week" (
  week: Weekdays,
  marks: Marks,
) {
  filler = each(".", "-")
  whole_week = weekdays_text(week).replace(".", filler)
  for text in [whole_week, weekdays_text(week).replace(".", " "), whole_week.replace(filler, "")] {
    expect parse_weekdays(text) == if week.has(true) { some(week) } else { none }
  }

  text = marks.map(mark => if mark % 3 == 0 { "{mark % 7 + 1}" } else { copy filler }).join("")
  if text.contains(filler) and parse_weekdays(text) is some(days) {
    expect weekdays_text(days).replace(".", filler) == text
  }
}

test "weekdays agree with the library's calendar" (day: Day) {
  expect weekday(day) + 1 == time.Date.from_day_number(day).weekday()
}

test "a period is empty just if it has no days" (from: Day, weekdays: Weekdays) {
  until = Day.of(from + each(0..9)) else return
  period = Period { from, until, weekdays }
  expect period.is_empty() == period.days().is_empty()
}

test "periods hold exactly their days, and no other split has fewer" (
  usual: Weekdays,
  exceptions: List<u8>,
) {
  var days = List<Day>()
  for day in -14..21 {
    is_exception = exceptions.any(exception => Int(exception) % 35 == day + 14)
    if usual[weekday(day)] != is_exception { days.push(day) }
  }

  periods = covering(days)
  expect periods.flat_map(period => period.days()) == days
  expect periods.size == model.fewest_periods(days.map(day => Int(day)))
}
