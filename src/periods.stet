// A period is a range of dates with the weekdays that count in it.
import ./calendar { Day, weekday }

// One flag for each weekday, from Monday.
pub type Weekdays = [Bool; 7]

pub data Period { from: Day, until: Day, weekdays: Weekdays }

pub fn Period.has(self, day: Day) -> Bool { @from <= day <= @until and @weekdays[weekday(day)] }

// The period's days before `end`, in order.
spec fn Period.days_before(self, end: Int) -> [Int] {
  decreases end - @from

  if end <= @from { return [] }
  @days_before(end - 1) + if @weekdays[(end + 2).floor_mod(7)] { [end - 1] } else { [] }
}

pub spec fn Period.dates(self) -> [Int] { @days_before(@until + 1) }

pub fn Period.days(self) -> List<Day> {
  claim every day: Day { result.has(day) == @has(day) }
  claim result.map(day => Int(day)) == @dates()
  claim every j in 0..result.size {
    every i in 0..j { result[i] < result[j] }
  }

  var days = List<Day>()
  for day in @from..@until + 1 {
    if @weekdays[weekday(day)] { days.push(day) }
  }

  days
}

// One week has every weekday, so this takes no longer for a period that runs until 9999.
pub fn Period.first(self) -> Day? {
  claim if result is some(first) { @has(first) }
  claim every day: Day {
    if @has(day) { result is some(first) and first <= day }
  }

  for day in @from..min(@until + 1, @from + 7) {
    if @has(day) { return day }
  }

  prove every day: Day {
    if @has(day) { @has(Day(@from + (day - @from) % 7)) }
  }

  none
}

fn Period.last(self) -> Day? {
  claim if result is some(last) { @has(last) }
  claim every day: Day {
    if @has(day) { result is some(last) and day <= last }
  }

  for day in reverse @from..@until + 1 {
    if @has(day) { return day }
  }

  none
}

pub fn Period.is_empty(self) -> Bool {
  claim result == every day: Day { not @has(day) }

  @first() is none
}

// The result may be empty.
pub fn Period.shared_with(self, other: Period) -> Period {
  claim every day: Day { result.has(day) == (@has(day) and other.has(day)) }

  var weekdays = @weekdays
  for at in 0..7 { weekdays[at] = @weekdays[at] and other.weekdays[at] }
  Period { from: max(@from, other.from), until: min(@until, other.until), weekdays }
}

// Reads digits from 1 for Monday to 7 for Sunday, such as "135" or "1 3 5". Dots or dashes may
// stand for the days that are left out, but only in a whole week such as "1.3.5..", since "1-5"
// may be a range.
pub fn parse_weekdays(text: Str) -> Weekdays? {
  has_places = text.has('.') or text.has('-')
  if has_places and text.size != 7 { return none }

  var weekdays = [false; 7]
  for place, byte in text.bytes {
    if byte is '.' | '-' | ' ' { continue }
    if byte is not '1'..='7' or weekdays[byte - '1'] { return none }
    if has_places and Int(byte - '1') != place { return none }
    weekdays[byte - '1'] = true
  }

  if weekdays.has(true) { weekdays } else { none }
}

pub fn weekdays_text(weekdays: Weekdays) -> Text {
  var text = ""
  for index, is_on in weekdays {
    text.add(if is_on { "{index + 1}" } else { "." })
  }

  text
}

// Says that these are all the days of the period, and no others.
pub spec fn Period.is_exactly(self, days: [Day]) -> Bool {
  every day: Day { @has(day) == days.has(day) }
}

// Says that this is a stretch of `run`, with no weekday that the run lacks.
spec fn Period.is_stretch_of(self, run: Period) -> Bool {
  run.from <= @from
    and @until <= run.until
    and (every at in 0..7 { not @weekdays[at] or run.weekdays[at] })
    and every day: Day {
      if @from <= day <= @until { @has(day) == run.has(day) }
    }
}

// Returns the period with `day` as its new last date, or none if that would take in any other date.
fn Period.extended_to(self, day: Day) -> Period? {
  require @from <= @until < day
  claim if result is some(longer) {
    longer.from == @from
      and longer.until == day
      and every other: Day { longer.has(other) == (@has(other) or other == day) }
  }

  // The next day of a regular run is never turned away.
  claim every run: Period {
    if @is_stretch_of(run)
        and run.has(day)
        and every skipped: Day { not (@until < skipped < day and run.has(skipped)) } {
      result is some(longer) and longer.is_stretch_of(run)
    }
  } by {
    prove if day - 7 >= @from { run.has(Day(day - 7)) }
  }

  var longer = Period { ..self, until: day }
  longer.weekdays[weekday(day)] = true

  // A gap of more than a week skips a date of every weekday, and a week earlier is `day`'s own.
  if day - @until > 7 { return none }
  if not @weekdays[weekday(day)] and day - 7 >= @from { return none }
  for skipped in @until + 1..day {
    if @weekdays[weekday(skipped)] { return none }
  }

  longer
}

// Returns the fewest periods that follow one another and hold exactly these days. Any stretch of a
// period is a period too, so making each one as long as possible gives the fewest.
pub fn covering(days: [Day]) -> List<Period> {
  require every i in 1..days.size { days[i - 1] < days[i] }

  // No period touches a day that wasn't asked for, and no day is left out.
  claim every period in result {
    every day: Day {
      if period.has(day) { days.has(day) }
    }
  }

  claim every day in days {
    any period in result { period.has(day) }
  }

  // A regular run of days is one period.
  claim every run: Period {
    if run.is_exactly(days) { result.size <= 1 }
  }

  var periods = List<Period>()
  for at, day in days {
    invariant at == 0 or (periods.size > 0 and periods[periods.size - 1].until == days[at - 1])
    invariant every run: Period {
      if run.is_exactly(days) and at > 0 { periods.size == 1 and periods[0].is_stretch_of(run) }
    }

    prove every i in 0..days.size {
      every j in 0..i { days[j] < days[i] }
    }

    if periods.last()?.extended_to(day) is some(longer) {
      periods[periods.size - 1] = longer
    } else {
      periods.push(single_day(day))
    }
  }

  periods
}

pub spec fn any_has(periods: [Period], day: Day) -> Bool {
  any period in periods { period.has(day) }
}

// Takes periods that follow one another, and returns what `covering` would for all their days. It
// looks at no more than the first three weeks of each.
pub fn joined(parts: [Period]) -> List<Period> {
  claim every day: Day { any_has(result, day) == any_has(parts, day) }

  var periods = List<Period>()
  for part in parts { add_period(edit periods, part) }

  periods
}

fn add_period(edit periods: List<Period>, part: Period) {
  claim every day: Day {
    any_has(periods, day) == (any_has(old periods, day) or part.has(day))
  }

  for day in part.from..part.until + 1 {
    invariant every other: Day {
      any_has(periods, other) == (any_has(old periods, other) or (part.has(other) and other < day))
    }

    if not part.has(day) { continue }
    if periods.last()?.extended_to(day) is some(longer) {
      periods[periods.size - 1] = longer
    } else {
      periods.push(single_day(day))
    }

    // A period with the part's weekdays would take each of the days that are left.
    if periods[periods.size - 1].weekdays == part.weekdays {
      periods[periods.size - 1].until = part.last() else panic("it has this day")
      return
    }
  }
}

fn single_day(day: Day) -> Period {
  claim result.from == day and result.until == day and result.has(day)
  claim every run: Period {
    if run.has(day) { result.is_stretch_of(run) }
  }

  var weekdays = [false; 7]
  weekdays[weekday(day)] = true
  Period { from: day, until: day, weekdays }
}
