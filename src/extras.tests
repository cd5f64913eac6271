// Windows beyond which one file lists more dates than the other. Examples come first, and then
// drawn flights.
import ./calendar { Day }
import ./drawn { Drawn, corrected, row }
import ./fixtures { Hour, Shift, reported, second_week }

fn date(text: Str) -> Day {
  calendar.parse_day("2027-{text}") else panic("that's a date")
}

test "last month's rows don't hide an unsold flight" {
  expect reported(
    [
      "OA1,2027-02-01,2027-03-27,1234567,LHR 20:00 EDI 21:20",
      "OA3,2027-02-01,2027-03-27,1234567,LHR 07:00 EDI 08:20",
    ],
    [
      "PX1,2027-01-01,2027-03-27,1234567,LHR 20:00 EDI 21:20",
      "PX3,2027-02-02,2027-03-27,1234567,LHR 07:00 EDI 08:20",
    ],
    Window { from: date("02-01") },
  ) == """
    PX3  add  2027-02-01 to 2027-02-01  1......  1 date, operated by OA3
      now  LHR 07:00 EDI 08:20
    """
}

test "dates that the partner hasn't loaded don't hide a canceled one" {
  expect reported(
    [
      "OA1,2027-02-01,2027-02-09,1234567,LHR 08:00 EDI 09:20",
      "OA1,2027-02-11,2027-03-27,1234567,LHR 08:00 EDI 09:20",
    ],
    ["PX1,2027-02-01,2027-03-20,1234567,LHR 15:00 EDI 16:20"],
    Window { until: date("03-17") },
  ) == """
    PX1  retime  2027-02-01 to 2027-02-09  1234567  9 dates, operated by OA1
      was  LHR 15:00 EDI 16:20
      now  LHR 08:00 EDI 09:20
    PX1  cancel  2027-02-10 to 2027-02-10  ..3....  1 date
      was  LHR 15:00 EDI 16:20
    PX1  retime  2027-02-11 to 2027-03-17  1234567  35 dates, operated by OA1
      was  LHR 15:00 EDI 16:20
      now  LHR 08:00 EDI 09:20
    """
}

test "a flight that the partner hasn't loaded goes to its own number, and not to a withdrawn one" {
  expect reported(
    [
      "OA1,2027-02-01,2027-03-27,1234567,LHR 07:00 EDI 08:20",
      "OA5,2027-02-01,2027-02-28,1234567,MAN 23:50 BFS 00:50+1",
      "OA5,2027-03-02,2027-03-27,1234567,MAN 00:10 BFS 01:10",
    ],
    [
      "PX1,2027-02-01,2027-03-20,1234567,LHR 07:00 EDI 08:20",
      "PX3,2027-02-01,2027-03-20,1234567,LHR 20:00 EDI 21:20",
      "PX5,2027-02-01,2027-03-20,1234567,MAN 23:50 BFS 00:50+1",
    ],
    Window { until: date("03-20") },
  ) == """
    PX3  cancel  2027-02-01 to 2027-03-20  1234567  48 dates
      was  LHR 20:00 EDI 21:20
    PX5  retime  2027-03-01 to 2027-03-20  1234567  20 dates, operated by OA5
      was  MAN 23:50 BFS 00:50+1
      now  MAN 00:10+1 BFS 01:10+1
    """
}

test "flights that leave thirteen hours earlier keep their day, whichever file runs further" {
  expect reported(
    [
      "OA1,2027-02-01,2027-02-14,1234567,LHR 21:00 EDI 22:20",
      "OA1,2027-02-15,2027-03-27,1234567,LHR 08:00 EDI 09:20",
      "OA5,2027-02-01,2027-03-27,1234567,MAN 07:00 BFS 08:00",
    ],
    [
      "PX1,2027-01-01,2027-03-20,1234567,LHR 21:00 EDI 22:20",
      "PX5,2027-01-01,2027-03-20,1234567,MAN 20:00 BFS 21:00",
    ],
    Window { from: date("02-01"), until: date("03-17") },
  ) == """
    PX1  retime  2027-02-15 to 2027-03-17  1234567  31 dates, operated by OA1
      was  LHR 21:00 EDI 22:20
      now  LHR 08:00 EDI 09:20
    PX5  retime  2027-02-01 to 2027-03-17  1234567  45 dates, operated by OA5
      was  MAN 20:00 BFS 21:00
      now  MAN 07:00 BFS 08:00
    """
}

// Returns the dates and new times of each correction to a daily 20:00 that the partner has from
// January.
fn corrections_to_evening(operating: [Text]) -> List<Text> {
  reported(operating, ["P1,2027-01-01,2027-03-20,1234567,AAA 20:00 BBB 21:00"], Window {
    from: date("02-01"),
    until: date("03-20"),
  })
    .lines()
    .filter(line => not line.starts_with("  was"))
    .map(line => copy line.first_bytes(36).trim())
}

const morning = "1234567,AAA 07:00 BBB 08:00"

test "a move that needs no cancel is taken, though it doesn't keep the day" {
  expect corrections_to_evening([
    "A1,2027-02-01,2027-02-14,1234567,AAA 20:00 BBB 21:00",
    "A1,2027-02-16,2027-03-27,1234567,AAA 10:00 BBB 11:00",
  ]) == ["P1  retime  2027-02-15 to 2027-03-20", "now  AAA 10:00+1 BBB 11:00+1"]
}

test "if every move needs a cancel, the nearest flight is taken, even after a renumbering" {
  expect corrections_to_evening([
    "A1,2027-02-01,2027-03-09,{morning}",
    "{each("A1", "A2")},2027-03-11,2027-03-27,{morning}",
  ])
    == [
      "P1  retime  2027-02-01 to 2027-03-08",
      "now  AAA 07:00+1 BBB 08:00+1",
      "P1  cancel  2027-03-09 to 2027-03-09",
      "P1  retime  2027-03-10 to 2027-03-20",
      "now  AAA 07:00+1 BBB 08:00+1",
    ]
}

test "a long move keeps its day, despite a cancel among right dates and a date with a stop" {
  expect corrections_to_evening([
    "A1,2027-02-02,2027-02-14,1234567,AAA 20:00 BBB 21:00",
    "A1,2027-02-15,2027-02-15,1,AAA 07:00 CCC 07:30 / CCC 08:00 BBB 09:00",
    "A1,2027-02-16,2027-03-27,{morning}",
  ])
    == [
      "P1  cancel  2027-02-01 to 2027-02-01",
      "P1  stops  2027-02-15 to 2027-02-15",
      "now  AAA 07:00 CCC 07:30 / CCC 08:",
      "P1  retime  2027-02-16 to 2027-03-20",
      "now  AAA 07:00 BBB 08:00",
    ]
}

test "the other weeks show that the last one has a canceled date, and no long move" {
  expect reported(
    [
      "A1,2027-02-01,2027-03-12,12345,AAA 08:00 BBB 09:00",
      "A1,2027-03-16,2027-03-27,12345,AAA 08:00 BBB 09:00",
    ],
    ["P1,2027-02-01,2027-03-17,12345,AAA 15:00 BBB 16:00"],
    Window { until: date("03-17") },
  ).contains("P1  cancel  2027-03-15 to 2027-03-15")
}

test "two weekly flights on a route each make their long move, to an extra date too" {
  expect reported(
    [
      "A1,2027-02-07,2027-03-28,7,AAA 10:00 BBB 11:00",
      "A2,2027-02-07,2027-03-28,7,AAA 11:00 BBB 12:00",
    ],
    [
      "P1,2027-02-06,2027-03-20,6,AAA 20:00 BBB 21:00",
      "P2,2027-02-06,2027-03-20,6,AAA 19:00 BBB 20:00",
    ],
    Window { until: date("03-20") },
  ).count("retime  2027-02-06 to 2027-03-20") == 2
}

test "last month's flight doesn't lend its number to a new one, even in a window of one date" {
  day = each("02-01", "02-05")
  expect reported(
    ["A3,2027-02-01,2027-03-03,{morning}"],
    ["P9,2027-01-01,2027-01-31,1234567,AAA 20:00 BBB 21:00"],
    Window { from: date(day), until: date(day) },
  ).starts_with("NEW-A3  add  2027-{day}")
}

test "a flight with just one or two dates moves across midnight to an extra date" {
  from = each("2027-02-01", "2027-02-08")
  now = each("AAA 00:10+1 BBB 01:10+1", "AAA 14:00+1 BBB 15:00+1")
  expect reported(
    ["A1,{from},2027-02-14,7,{now}"],
    ["P1,{from},2027-02-14,7,AAA 23:50 BBB 00:50+1"],
    second_week,
  ).ends_with("  was  AAA 23:50 BBB 00:50+1\n  now  {now}")
}

test "a canceled date and an unsold one aren't taken for a second move, at extra dates" {
  (flown, sold) = ("1234567,AAA 08:00 BBB 09:00", "1234567,AAA 15:00 BBB 16:00")
  found = reported(
    ["A1,2027-02-01,2027-02-09,{flown}", "A1,2027-02-11,2027-03-27,{flown}"],
    ["P1,2027-02-01,2027-02-19,{sold}", "P1,2027-02-21,2027-03-20,{sold}"],
    Window { until: date("03-17") },
  )

  expect found.contains("P1  cancel  2027-02-10") and found.contains("P1  add  2027-02-20")
  expect not found.contains("+1")
}

test "a placeholder's leg on an extra date isn't a new stop of the agreed number's flight" {
  dates = "2027-01-04,2027-01-10,1234567"
  expect corrected(
    ["A1,2027-01-03,2027-01-31,1234567,AAA 21:00 BBB 22:00 / BBB 01:00+1 CCC 02:00+1"],
    ["P1,{dates},AAA 21:00 BBB 22:00", "NEW-P1,{dates},BBB 01:00 CCC 02:00"],
    true,
    Window { from: fixtures.first_day, until: fixtures.first_day + 6 },
  ) == []
}

test "a joined flight keeps its day, though an extra date's second aircraft leaves after midnight" {
  (flown, sold) = ("2026-12-20,2027-01-31,1234567", "2027-01-04,2027-01-10,1234567")
  (first, second) = ("AAA 23:30 BBB 00:30+1", "BBB 01:30+1 CCC 02:30+1")
  expect corrected(
    ["A0,{flown},{first}", "A1,{flown},{second}"],
    ["P1,{sold},AAA 08:00 BBB 09:00 / BBB 10:00 CCC 11:00"],
    each(false, true),
    Window { from: fixtures.first_day + 3, until: fixtures.first_day + 3 },
  ) == [row("P1", 3, "{first} / {second}")]
}

// Which file has nine more days, at one end of the four weeks that both have.
type Longer = neither | ours | theirs
type Margin = Int where 0 <= it <= 13

// The window is those four weeks, less a margin at each end.
data Ends { before: Longer, after: Longer, margins: (Margin, Margin) }

fn Ends.dates(self, flight: Drawn, file: Longer) -> List<Int> {
  flight.dates(if @before == file { -9 } else { 0 }, if @after == file { 37 } else { 28 })
}

fn Ends.window(self) -> Window {
  Window { from: fixtures.first_day + @margins.0, until: fixtures.first_day + 27 - @margins.1 }
}

fn Ends.inside(self, dates: [Int]) -> List<Int> {
  dates.filter(date => @margins.0 <= date <= 27 - @margins.1)
}

test "a flight that moves within its day gets just its retimes, whichever file has extra dates" (
  drawn: Drawn,
  ends: Ends,
  is_agreed: Bool,
) {
  // Both shapes leave at an hour from which the move doesn't cross midnight.
  var flight = copy drawn
  hours = drawn.move.abs().ceil_div(2)
  for edit shape in flight.shapes {
    shape.hour = drawn.shapes[0].hour % (24 - hours) + if drawn.move < 0 { hours } else { 0 }
  }

  flown = flight.flown_rows(ends.dates(flight, :ours))
  sold = flight.sold_rows(ends.dates(flight, :theirs))
  var found = corrected(flown, sold, is_agreed, ends.window())

  // A flight of ours that follows the last extra date's after midnight does operate unsold.
  if ends.before is :ours and flight.runs_on(-1) {
    eve = flight.flights_on(-1, flight.shift_on(-1) - calendar.minutes_per_day)
    unsold = eve.values().map(its_legs => row("", 0, its_legs.join(" / ")))
    found.retain(line => not unsold.any(added => line.ends_with(added)))
  }

  expect found == flight.retimes(ends.inside(flight.dates(0, 28)))
}

type MiddleDate = Int where 2 <= it < 26
type Fate = kept | canceled(MiddleDate) | unsold(MiddleDate) | withdrawn | never_sold

// The rows of both files, and those that the corrections should come to.
data Case { flown: List<Text> = [], sold: List<Text> = [], expected: List<Text> = [] }

// Adds a daily flight, which leaves `shift` minutes after the partner says.
fn Case.add(edit self, number: Int, departs: Int, shift: Int, fate: Fate, ends: Ends) {
  [was, now] = [departs, departs + shift].map(time => {
    "AAA {calendar.time_text(time)} BBB {calendar.time_text(time + 60)}"
  }) else panic("there are two")

  for date in -9..37 {
    longer = if date < 0 { some(ends.before) } else if date >= 28 { some(ends.after) } else { none }
    is_flown = longer is none | some(:ours)
      and fate != :withdrawn
      and not (fate is :canceled(day) and day == date)
    is_sold = longer is none | some(:theirs)
      and fate != :never_sold
      and not (fate is :unsold(day) and day == date)
    if is_flown { @flown.push(row("A{number}", date, now)) }
    if is_sold { @sold.push(row("P{number}", date, was)) }

    if ends.inside([date]).is_empty() { continue }
    seller = if fate is :never_sold { "NEW-A{number}" } else { "P{number}" }
    if is_flown and (not is_sold or shift != 0) { @expected.push(row(seller, date, now)) }
    if is_sold and not is_flown { @expected.push(row(seller, date, "")) }
  }
}

test "extra dates hide no canceled or unsold date of a flight that moves by under twelve hours" (
  hour: Hour,
  move: Shift,
  date: MiddleDate,
  ends: Ends,
  is_agreed: Bool,
) {
  var case = Case {}
  shift = (hour * 60 + move % 24 * 30).clamp(0, 23 * 60) - hour * 60
  case.add(1, hour * 60, shift, each(Fate.canceled(date), Fate.unsold(date)), ends)
  expect corrected(case.flown, case.sold, is_agreed, ends.window()) == case.expected.sorted()
}

test "a flight's extra dates make no difference to another flight on its route" (
  hours: (Hour, Hour),
  is_late: (Bool, Bool),
  fate: Fate,
  ends: Ends,
) {
  var case = Case {}
  case.add(1, hours.0 * 60, Int(is_late.0) * 5, :kept, ends)
  case.add(3, (23 - hours.1) * 60 + 30, Int(is_late.1) * 5, fate, ends)
  expect corrected(case.flown, case.sold, false, ends.window()) == case.expected.sorted()
}
