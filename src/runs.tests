// Draws one flight that only moves, so its right corrections are known.
import ./calendar
import ./fixtures { Hour, Shift }
import ./legs
import ./window { Window }

// A leg to one of the three other stations, and whether we fly it under a new number.
data Step { onward: Turn, is_new_flown: Bool, wait: Turn }

type Turn = Int where 1 <= it <= 3
type Steps = List<Step> where 1 <= it.size <= 4
type Date = Int where 0 <= it < 28

data Shape { steps: Steps, hour: Hour }

// Each weekday has the first shape, the second or no flight.
type Weekday = usual | other | rests

// It moves on the dates from one of `ends` to the other, or else on them all.
data Drawn { shapes: [Shape; 2], week: [Weekday; 7], move: Shift, ends: (Date, Date)? }

fn Drawn.runs_on(self, date: Int) -> Bool { @week[date.floor_mod(7)] is not :rests }

fn Drawn.shift_on(self, date: Int) -> Int {
  if @ends is some((one, other)) and not (min(one, other) <= date <= max(one, other)) { return 0 }
  @move * 30
}

// Returns the legs under each of our numbers. The two shapes' legs differ in length, since a flight
// that had just the legs of another date would be right as it is.
fn Drawn.flights_on(self, date: Int, shift: Int) -> Map<Text, List<Text>> {
  stations = ["AAA", "BBB", "CCC", "DDD"]
  which = Int(@week[date.floor_mod(7)])
  var flights = Map<Text, List<Text>>(), number = "A0", here = 0
  var departs = @shapes[which].hour * 60 + shift
  for at, step in @shapes[which].steps {
    if step.is_new_flown { number = "A{at}" }
    next = here ^ step.onward
    (leaves, lands) = (calendar.time_text(departs), calendar.time_text(departs + 50 + which))
    flights.get_or_insert(number, []).push("{stations[here]} {leaves} {stations[next]} {lands}")
    here = next
    departs += step.wait * 60
  }

  flights
}

fn Drawn.joined_on(self, date: Int, shift: Int) -> Text {
  @flights_on(date, shift).values().flat_map(its_legs => its_legs).join(" / ")
}

fn row(number: Str, date: Int, its_legs: Str) -> Text {
  day = calendar.day_text(fixtures.first_day + date)
  "{number},{day},{day},1234567,{its_legs}"
}

fn Drawn.flown_rows(self, dates: [Int]) -> List<Text> {
  dates.flat_map(date => {
    @flights_on(date, @shift_on(date)).map((number, flown) => row(number, date, flown.join(" / ")))
  })
}

fn Drawn.sold_rows(self, dates: [Int]) -> List<Text> {
  dates.map(date => row("P1", date, @joined_on(date, 0)))
}

fn Drawn.dates(self, first: Int, end: Int) -> List<Int> {
  List.filled_by(end - first, step => first + step).filter(date => @runs_on(date))
}

fn Drawn.retimes(self, dates: [Int]) -> List<Text> {
  dates
    .filter(date => @shift_on(date) != 0)
    .map(date => row("P1", date, @joined_on(date, @shift_on(date))))
}

// Returns a row for each dated flight that's corrected, with its new legs.
fn corrected(
  operating: [Text],
  partner: [Text],
  is_agreed: Bool,
  window: Window = Window {},
) -> List<Text> {
  given = if is_agreed { List.filled_by(4, at => "A{at}") } else { [] }
  fixtures.check(operating, partner, window, given)
    .flat_map(fix => fix.period.days().map(day => {
      row(fix.number, day - fixtures.first_day, legs.itinerary_text(fix.update.now))
    }))
    .sorted()
}

// Two dates with the same stops at different hours can pass each other. Each is then retimed to the
// nearer, so there the times aren't compared.
fn Drawn.expect_same(self, found: [Text], expected: [Text]) {
  [one, other] = @shapes
  can_pass = one.steps.map(step => step.onward) == other.steps.map(step => step.onward)
    and @move.abs() >= 24 - (one.hour - other.hour).abs()
    and one.hour != other.hour
  if can_pass {
    expect found.map(without_times) == expected.map(without_times)
  } else {
    expect found == expected
  }
}

fn without_times(line: Text) -> Text { line.words().filter(word => not word.has(':')).join(" ") }

test "a flight whose legs all move alike gets only retimes, whatever its stops and weekdays" (
  flight: Drawn,
  is_agreed: Bool,
) {
  dates = flight.dates(0, 28)
  found = corrected(flight.flown_rows(dates), flight.sold_rows(dates), is_agreed)
  flight.expect_same(found, flight.retimes(dates))
}

test "a canceled date doesn't change the stops of a flight that moves by under twelve hours" (
  shape: Shape,
  move: Shift,
  canceled: Date,
  is_agreed: Bool,
) {
  flight = Drawn { shapes: [shape, shape], week: [Weekday.usual; 7], move: move % 24, ends: none }
  dates = flight.dates(0, 28)
  flown = dates.filter(date => date != canceled)
  expect corrected(flight.flown_rows(flown), flight.sold_rows(dates), is_agreed)
    == (flight.retimes(flown) + [row("P1", canceled, "")]).sorted()
}

// Which file has nine more days, at one end of the four weeks that both have.
type Longer = neither | ours | theirs
type Margin = Int where 0 <= it <= 13

// The window is those four weeks, less a margin at each end.
data Ends { before: Longer, after: Longer, margins: (Margin, Margin) }

fn Ends.dates(self, flight: Drawn, file: Longer) -> List<Int> {
  flight.dates(if @before == file { -9 } else { 0 }, if @after == file { 37 } else { 28 })
}

fn Ends.window(self) -> Window {
  Window { from: fixtures.first_day + @margins.0, until: fixtures.first_day + 27 - @margins.1 }
}

fn Ends.inside(self, dates: [Int]) -> List<Int> {
  dates.filter(date => @margins.0 <= date <= 27 - @margins.1)
}

test "a flight that moves within its day gets just its retimes, whichever file has extra dates" (
  drawn: Drawn,
  ends: Ends,
  is_agreed: Bool,
) {
  // Both shapes leave at an hour from which the move doesn't cross midnight.
  var flight = copy drawn
  hours = drawn.move.abs().ceil_div(2)
  for edit shape in flight.shapes {
    shape.hour = drawn.shapes[0].hour % (24 - hours) + if drawn.move < 0 { hours } else { 0 }
  }

  flown = flight.flown_rows(ends.dates(flight, :ours))
  sold = flight.sold_rows(ends.dates(flight, :theirs))
  var found = corrected(flown, sold, is_agreed, ends.window())

  // A flight of ours that follows the last extra date's after midnight does operate unsold.
  if ends.before is :ours and flight.runs_on(-1) {
    eve = flight.flights_on(-1, flight.shift_on(-1) - calendar.minutes_per_day)
    unsold = eve.values().map(its_legs => row("", 0, its_legs.join(" / ")))
    found.retain(line => not unsold.any(added => line.ends_with(added)))
  }

  expect found == flight.retimes(ends.inside(flight.dates(0, 28)))
}

type MiddleDate = Int where 2 <= it < 26
type Fate = kept | canceled(MiddleDate) | unsold(MiddleDate) | withdrawn | never_sold

// The rows of both files, and those that the corrections should come to.
data Case { flown: List<Text> = [], sold: List<Text> = [], expected: List<Text> = [] }

// Adds a daily flight, which leaves `shift` minutes after the partner says.
fn Case.add(edit self, number: Int, departs: Int, shift: Int, fate: Fate, ends: Ends) {
  [was, now] = [departs, departs + shift].map(time => {
    "AAA {calendar.time_text(time)} BBB {calendar.time_text(time + 60)}"
  }) else panic("there are two")

  for date in -9..37 {
    longer = if date < 0 { some(ends.before) } else if date >= 28 { some(ends.after) } else { none }
    is_flown = longer is none | some(:ours)
      and fate != :withdrawn
      and not (fate is :canceled(day) and day == date)
    is_sold = longer is none | some(:theirs)
      and fate != :never_sold
      and not (fate is :unsold(day) and day == date)
    if is_flown { @flown.push(row("A{number}", date, now)) }
    if is_sold { @sold.push(row("P{number}", date, was)) }

    if ends.inside([date]).is_empty() { continue }
    seller = if fate is :never_sold { "NEW-A{number}" } else { "P{number}" }
    if is_flown and (not is_sold or shift != 0) { @expected.push(row(seller, date, now)) }
    if is_sold and not is_flown { @expected.push(row(seller, date, "")) }
  }
}

test "extra dates hide no canceled or unsold date of a flight that moves by under twelve hours" (
  hour: Hour,
  move: Shift,
  date: MiddleDate,
  ends: Ends,
  is_agreed: Bool,
) {
  var case = Case {}
  shift = (hour * 60 + move % 24 * 30).clamp(0, 23 * 60) - hour * 60
  case.add(1, hour * 60, shift, each(Fate.canceled(date), Fate.unsold(date)), ends)
  expect corrected(case.flown, case.sold, is_agreed, ends.window()) == case.expected.sorted()
}

test "a flight's extra dates make no difference to another flight on its route" (
  hours: (Hour, Hour),
  is_late: (Bool, Bool),
  fate: Fate,
  ends: Ends,
) {
  var case = Case {}
  case.add(1, hours.0 * 60, Int(is_late.0) * 5, :kept, ends)
  case.add(3, (23 - hours.1) * 60 + 30, Int(is_late.1) * 5, fate, ends)
  expect corrected(case.flown, case.sold, false, ends.window()) == case.expected.sorted()
}

test "a placeholder's leg on an extra date isn't a new stop of the agreed number's flight" {
  dates = "2027-01-04,2027-01-10,1234567"
  expect corrected(
    ["A1,2027-01-03,2027-01-31,1234567,AAA 21:00 BBB 22:00 / BBB 01:00+1 CCC 02:00+1"],
    ["P1,{dates},AAA 21:00 BBB 22:00", "NEW-P1,{dates},BBB 01:00 CCC 02:00"],
    true,
    Window { from: fixtures.first_day, until: fixtures.first_day + 6 },
  ) == []
}

test "two dates that leave on one route at the same minute each keep their own leg" {
  (first, second) = (
    "AAA 11:30+1 BBB 12:20+1 / BBB 14:30+1 AAA 15:20+1",
    "AAA 13:30 BBB 14:21 / BBB 14:30 AAA 15:21",
  )

  expect corrected(
    [
      row("A0", 0, "AAA 11:30+1 BBB 12:20+1"),
      row("A1", 0, "BBB 14:30+1 AAA 15:20+1"),
      row("A0", 1, second),
    ],
    [
      row("P1", 0, "AAA 23:00 BBB 23:50 / BBB 02:00+1 AAA 02:50+1"),
      row("P1", 1, "AAA 01:00 BBB 01:51 / BBB 02:00 AAA 02:51"),
    ],
    false,
  ) == [row("P1", 0, first), row("P1", 1, second)]
}

test "a joined flight keeps its day, though an extra date's second aircraft leaves after midnight" {
  (flown, sold) = ("2026-12-20,2027-01-31,1234567", "2027-01-04,2027-01-10,1234567")
  (first, second) = ("AAA 23:30 BBB 00:30+1", "BBB 01:30+1 CCC 02:30+1")
  expect corrected(
    ["A0,{flown},{first}", "A1,{flown},{second}"],
    ["P1,{sold},AAA 08:00 BBB 09:00 / BBB 10:00 CCC 11:00"],
    each(false, true),
    Window { from: fixtures.first_day + 3, until: fixtures.first_day + 3 },
  ) == [row("P1", 3, "{first} / {second}")]
}
