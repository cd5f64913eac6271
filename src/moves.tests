import ./changes
import ./edits { Action }
import ./fixtures { Hour, Shift, daily, february, reported }
import ./timetable { Side, Timetable }
import ./legs
import ./numbers

const monday = "2027-02-01,2027-02-01,1"

test "a weekday flight that moves from morning to evening is one retime" {
  expect reported(
    ["OA1,{february},12345,LHR 22:00 MAN 23:00"],
    ["PX1,{february},12345,LHR 08:00 MAN 09:00"],
  ) == """
    PX1  retime  2027-02-01 to 2027-02-26  12345..  20 dates, operated by OA1
      was  LHR 08:00 MAN 09:00
      now  LHR 22:00 MAN 23:00
    """
}

test "a long move across midnight is one retime, after the dates that are right" {
  expect reported(
    [
      "OA1,2027-02-01,2027-02-14,1234567,LHR 20:00 MAN 21:00",
      "OA1,2027-02-16,2027-03-01,1234567,LHR 10:00 MAN 11:00",
    ],
    ["PX1,{daily},LHR 20:00 MAN 21:00"],
  ) == """
    PX1  retime  2027-02-15 to 2027-02-28  1234567  14 dates, operated by OA1
      was  LHR 20:00 MAN 21:00
      now  LHR 10:00+1 MAN 11:00+1
    """
}

test "a flight on a single date moves by up to eighteen hours" {
  expect reported(
    ["OA1,{monday},LHR 22:00 MAN 23:00", "OA2,{monday},EDI 22:01 BRS 23:01"],
    ["PX1,{monday},LHR 04:00 MAN 05:00", "PX2,{monday},EDI 04:00 BRS 05:00"],
  ) == """
    NEW-OA2  add  2027-02-01 to 2027-02-01  1......  1 date, operated by OA2
      now  EDI 22:01 BRS 23:01
    PX1  retime  2027-02-01 to 2027-02-01  1......  1 date, operated by OA1
      was  LHR 04:00 MAN 05:00
      now  LHR 22:00 MAN 23:00
    PX2  cancel  2027-02-01 to 2027-02-01  1......  1 date
      was  EDI 04:00 BRS 05:00
    """
}

test "a move from 23:50 to 00:10 is twenty minutes, though that leaves a cancel and an add" {
  expect reported(["OA1,{daily},LHR 00:10 MAN 01:10"], ["PX1,{daily},LHR 23:50 MAN 00:50+1"]) == """
    NEW-OA1  add  2027-02-01 to 2027-02-01  1......  1 date, operated by OA1
      now  LHR 00:10 MAN 01:10
    PX1  retime  2027-02-01 to 2027-02-27  1234567  27 dates, operated by OA1
      was  LHR 23:50 MAN 00:50+1
      now  LHR 00:10+1 MAN 01:10+1
    PX1  cancel  2027-02-28 to 2027-02-28  ......7  1 date
      was  LHR 23:50 MAN 00:50+1
    """
}

// The hours at which each schedule has a flight on one date, if it has one.
data Date { published: Hour?, operated: Hour? }

type Dates = List<Date> where it.size <= 7

// Takes hours from the start of February 1. Each operating flight has a number of its own, so that
// none has a usual number.
fn flights_at(hours: [Int], side: Side) -> Timetable {
  rows = hours.map(hour => {
    number = if side is :partner { "P1" } else { "A{hour}" }
    date = "2027-02-0{hour / 24 + 1}"
    departs = hour % 24 * 60
    "{number},{date},{date},1234567,"
      + "AAA {calendar.time_text(departs)} BBB {calendar.time_text(departs + 30)}"
  })

  fixtures.expanded(rows, side)
}

// Tries every way of pairing flights that are at most eighteen hours apart.
fn most_pairs(published: [Int], operated: [Int]) -> Int {
  first = published.first() else return 0
  var most = most_pairs(published[1..], operated)
  for hour in operated.filter(hour => (hour - first).abs() <= 18) {
    most = max(most, 1 + most_pairs(published[1..], operated.filter(other => other != hour)))
  }

  most
}

fn nearest_pairs(published: [Int], operated: [Int]) -> Map<Int, Int> {
  var pairs = Map<Int, Int>()
  all = published.flat_map(from => operated.map(to => (from, to)))
  for (from, to) in all.sorted_by(((from, to)) => ((from - to).abs(), from + to)) {
    if (from - to).abs() <= 12 and not pairs.has(from) and not pairs.values().has(to) {
      pairs[from] = to
    }
  }

  pairs
}

test "the nearest flights pair, unless moves of up to eighteen hours leave fewer to cancel" (
  dates: Dates,
) {
  var published = List<Int>(), operated = List<Int>()
  for at, date in dates {
    if date.published is some(hour) { published.push(at * 24 + hour) }
    if date.operated is some(hour) { operated.push(at * 24 + hour) }
  }

  was = published.filter(hour => not operated.has(hour))
  now = operated.filter(hour => not published.has(hour))

  var moved = Map<Int, Int>()
  for change in changes.find(flights_at(operated, :operating), flights_at(published, :partner)) {
    if change.update.was is [before] and change.update.now is [after] {
      midnight = (change.flight.date - fixtures.first_day - 28) * 24
      moved[midnight + before.departs / 60] = midnight + after.departs / 60
    }
  }

  expect moved.all((from, to) => was.has(from) and (from - to).abs() <= 18)
  expect moved.size == most_pairs(was, now)
  if nearest_pairs(was, now).size == moved.size { expect moved == nearest_pairs(was, now) }
}

test "a run follows a long move, though one date has other stops and another is withdrawn" {
  expect reported(
    [
      "OA1,2027-02-01,2027-02-05,1245,LHR 22:00 EDI 23:30",
      "OA1,2027-02-03,2027-02-03,3,LHR 22:00 MAN 22:40 / MAN 23:00 EDI 23:50",
    ],
    ["PX1,2027-02-01,2027-02-08,12345,LHR 08:00 EDI 09:30"],
  ) == """
    PX1  retime  2027-02-01 to 2027-02-05  12.45..  4 dates, operated by OA1
      was  LHR 08:00 EDI 09:30
      now  LHR 22:00 EDI 23:30
    PX1  stops  2027-02-03 to 2027-02-03  ..3....  1 date, operated by OA1
      was  LHR 08:00 EDI 09:30
      now  LHR 22:00 MAN 22:40 / MAN 23:00 EDI 23:50
    PX1  cancel  2027-02-08 to 2027-02-08  1......  1 date
      was  LHR 08:00 EDI 09:30
    """
}

test "a long move goes before a usual flight that's over a day away" {
  expect reported(
    ["OA1,2027-02-02,2027-02-03,23,LHR 06:00 MAN 07:00"],
    ["PX1,2027-02-01,2027-02-02,12,LHR 20:00+1 MAN 21:00+1"],
  ) == """
    PX1  retime  2027-02-01 to 2027-02-02  12.....  2 dates, operated by OA1
      was  LHR 20:00+1 MAN 21:00+1
      now  LHR 06:00+1 MAN 07:00+1
    """
}

test "of two flights that could make one long move, the nearer does" {
  expect reported(
    ["OA1,{monday},LHR 22:00 MAN 23:00"],
    ["PX1,{monday},LHR 05:00 MAN 06:00", "PX2,{monday},LHR 08:00 MAN 09:00"],
  ) == """
    PX1  cancel  2027-02-01 to 2027-02-01  1......  1 date
      was  LHR 05:00 MAN 06:00
    PX2  retime  2027-02-01 to 2027-02-01  1......  1 date, operated by OA1
      was  LHR 08:00 MAN 09:00
      now  LHR 22:00 MAN 23:00
    """
}

test "a daily flight is one retime if just one of its legs makes a long move" {
  (was, now) = each(
    ("AAA 06:00 BBB 07:00 / BBB 08:00 CCC 09:00", "AAA 06:00 BBB 07:00 / BBB 22:00 CCC 23:00"),
    ("AAA 06:00 BBB 07:00 / BBB 22:00 CCC 23:00", "AAA 06:00 BBB 07:00 / BBB 08:00 CCC 09:00"),
    ("AAA 06:00 BBB 07:00 / BBB 22:00 CCC 23:00", "AAA 20:00 BBB 21:00 / BBB 22:00 CCC 23:00"),
    ("AAA 20:00 BBB 21:00 / BBB 22:00 CCC 23:00", "AAA 06:00 BBB 07:00 / BBB 22:00 CCC 23:00"),
  )

  expect reported(["A1,{daily},{now}"], ["P1,{daily},{was}"]) == """
    P1  retime  2027-02-01 to 2027-02-28  1234567  28 dates, operated by A1
      was  {was}
      now  {now}
    """
}

test "a shuttle makes a long move whole, though the clocks put one date between two flights" {
  was = "LHR 12:30 AAA 14:00 / AAA 15:00 LHR 16:30 / LHR 17:30 AAA 19:00"
  now = "LHR 00:20 AAA 01:50 / AAA 02:50 LHR 04:20 / LHR 05:20 AAA 06:50"
  found = changes.find(
    fixtures.expanded(["A1,2027-03-26,2027-03-30,1234567,{now}"], :operating),
    fixtures.expanded(["P1,2027-03-26,2027-03-30,1234567,{was}"], :partner),
  )

  expect found.map(change => change.update.action()) == List.filled(5, Action.retime)
}

const by_day = "AAA 06:00 BBB 07:00 / BBB 08:00 CCC 09:00"
const by_night = "AAA 20:00 BBB 21:00 / BBB 22:00 CCC 23:00"

test "flights that the partner joins make a long move together" {
  expect reported(
    ["A1,{february},12345,AAA 20:00 BBB 21:00", "A2,{february},12345,BBB 22:00 CCC 23:00"],
    ["P1,{february},12345,{by_day}"],
  ) == """
    P1  retime  2027-02-01 to 2027-02-26  12345..  20 dates, operated by A1 and A2
      was  {by_day}
      now  {by_night}
    """
}

test "a joined flight that's right on some dates makes a long move on the others" {
  (was, now) =
    ("EDI 06:00 MAN 07:00 / MAN 08:00 LHR 09:00", "EDI 20:00 MAN 21:00 / MAN 22:00 LHR 23:00")
  expect reported(
    [
      "OA1,2027-02-01,2027-02-14,1.3.5..,EDI 06:00 MAN 07:00",
      "OA2,2027-02-01,2027-02-14,1.3.5..,MAN 08:00 LHR 09:00",
      "OA1,2027-02-15,2027-02-28,1.3.5..,EDI 20:00 MAN 21:00",
      "OA2,2027-02-15,2027-02-28,1.3.5..,MAN 22:00 LHR 23:00",
    ],
    ["PX1,{february},1.3.5..,{was}"],
  ) == """
    PX1  retime  2027-02-15 to 2027-02-26  1.3.5..  6 dates, operated by OA1 and OA2
      was  {was}
      now  {now}
    """
}

test "each part of a split flight makes a long move" {
  expect reported(
    ["A1,{monday},{by_night}"],
    ["P1,{monday},AAA 06:00 BBB 07:00", "P2,{monday},BBB 08:00 CCC 09:00"],
  ) == """
    P1  retime  2027-02-01 to 2027-02-01  1......  1 date, operated by A1
      was  AAA 06:00 BBB 07:00
      now  AAA 20:00 BBB 21:00
    P2  retime  2027-02-01 to 2027-02-01  1......  1 date, operated by A1
      was  BBB 08:00 CCC 09:00
      now  BBB 22:00 CCC 23:00
    """
}

test "a part that makes a long move isn't a new stop of the right flight beside it" {
  expect reported(
    ["A1,{monday},AAA 06:00 BBB 07:00 / BBB 22:00 CCC 23:00"],
    ["P1,{monday},AAA 06:00 BBB 07:00", "P2,{monday},BBB 08:00 CCC 09:00"],
  ) == """
    P2  retime  2027-02-01 to 2027-02-01  1......  1 date, operated by A1
      was  BBB 08:00 CCC 09:00
      now  BBB 22:00 CCC 23:00
    """
}

test "a cancel and an add with different stops aren't a long move" {
  expect reported(["A1,{monday},{by_night}"], ["P1,{monday},AAA 06:00 BBB 07:00"]) == """
    NEW-A1  add  2027-02-01 to 2027-02-01  1......  1 date, operated by A1
      now  {by_night}
    P1  cancel  2027-02-01 to 2027-02-01  1......  1 date
      was  AAA 06:00 BBB 07:00
    """
}

// A leg of one aircraft's day, and whether each schedule begins a new flight number with it.
data Step { is_new_flown: Bool, is_new_sold: Bool }

type Steps = List<Step> where 1 <= it.size <= 4

// Returns each flight's number and legs, which are two hours apart.
fn divided(prefix: Str, begins: [Bool], start: Int) -> Map<Text, Text> {
  stations = ["AAA", "BBB", "CCC", "DDD", "EEE"]
  var flights = Map<Text, List<Text>>(), number = "{prefix}0"
  for at, is_new in begins {
    if is_new { number = "{prefix}{at}" }
    departs = calendar.time_text(start + at * 120)
    arrives = calendar.time_text(start + at * 120 + 60)
    flights.get_or_insert(number, []).push("{stations[at]} {departs} {stations[at + 1]} {arrives}")
  }

  Map.of_pairs(flights.map((key, its_legs) => (copy key, its_legs.join(" / "))))
}

// The dates on which a flight is sold, those of them on which it moves, and the rest.
data Run { sold: Str, moved: Str, right: List<Str> = [] }

fn each_run() -> Run {
  each(
    Run { sold: "2027-02-01,2027-02-01", moved: "2027-02-01,2027-02-01" },
    Run { sold: february, moved: february },
    Run { sold: february, moved: "2027-02-15,2027-02-28", right: ["2027-02-01,2027-02-14"] },
    Run { sold: february, moved: "2027-02-01,2027-02-10", right: ["2027-02-11,2027-02-28"] },
    Run {
      sold: february,
      moved: "2027-02-15,2027-02-15",
      right: ["2027-02-01,2027-02-14", "2027-02-16,2027-02-28"],
    },
  )
}

test "a move of up to eighteen hours is one retime for each number, however it's split or joined" (
  steps: Steps,
  hour: Hour,
  move: Shift,
) {
  set_time_limit(120s)
  if move == 0 { return }
  (run, days) = (each_run(), each("135", "1245", "1234567"))
  period = "{run.sold},{days}"
  sold = steps.map(step => step.is_new_sold)
  flown = steps.map(step => step.is_new_flown)
  var operating = List<Text>()
  for dates in [run.moved] + run.right {
    start = hour * 60 + if dates == run.moved { move * 30 } else { 0 }
    for number, its_legs in divided("A", flown, start) {
      operating.push("{number},{dates},{days},{its_legs}")
    }
  }

  partner = divided("P", sold, hour * 60).map((number, its_legs) => "{number},{period},{its_legs}")
  found = fixtures.check(operating, partner)
  expect found.map(fix => (fix.number, legs.itinerary_text(fix.update.now)))
    == divided("P", sold, hour * 60 + move * 30).into_list()
}

test "an overnight shuttle makes a long move whole, though its legs are nearer to other dates'" {
  was = "AAA 05:00 BBB 06:00 / BBB 08:00 AAA 09:00 / AAA 00:00+1 BBB 01:00+1"
  now = "AAA 22:30 BBB 23:30 / BBB 01:30+1 AAA 02:30+1 / AAA 17:30+1 BBB 18:30+1"
  expect reported(["A1,{february},135,{now}"], ["P1,{february},135,{was}"]) == """
    P1  retime  2027-02-01 to 2027-02-26  1.3.5..  12 dates, operated by A1
      was  {was}
      now  {now}
    """
}

// Returns each corrected number and its new legs, when P1 is given every operating flight.
fn corrected_under_agreement(operating: [Text], partner: [Text]) -> Map<Text, Text> {
  found = fixtures.check(operating, partner, given: operating.map(row => copy row.cut(',').0))
  corrected = Map.of(found, fix => (fix.number, legs.itinerary_text(fix.update.now)))
  expect corrected.size == found.size
  corrected
}

test "a placeholder's part that makes a long move isn't a new stop of the agreed number's" {
  period = each(monday, "{february},12345", daily)
  expect corrected_under_agreement(
    ["A1,{period},AAA 06:00 BBB 07:00 / BBB 22:00 CCC 23:00"],
    ["P1,{period},AAA 06:00 BBB 07:00", "NEW-P1,{period},BBB 08:00 CCC 09:00"],
  ) == Map.of_pairs([("NEW-P1", "BBB 22:00 CCC 23:00")])
}

test "a flight that's split with a placeholder makes a long move over pairs of dates" {
  period = "{february},1245"
  (first, second) = ("AAA 00:00+1 BBB 01:00+1", "BBB 02:00+1 CCC 03:00+1")
  expect corrected_under_agreement(
    ["A1,{period},{first} / {second}"],
    ["P1,{period},AAA 06:00 BBB 07:00", "NEW-P1,{period},BBB 08:00 CCC 09:00"],
  ) == Map.of_pairs([("P1", first), ("NEW-P1", second)])
}

test "flights that an agreed number joins make a long move together" {
  expect corrected_under_agreement(
    ["A1,{monday},AAA 20:00 BBB 21:00", "A2,{monday},BBB 22:00 CCC 23:00"],
    ["P1,{monday},{by_day}"],
  ) == Map.of_pairs([("P1", by_night)])
}

// Gives the flights the number P1 and its placeholders.
fn under_one_number(flights: Map<Text, Text>) -> Map<Text, Text> {
  var renamed = Map<Text, Text>()
  for at, its_legs in flights.values() {
    renamed[if at == 0 { "P1" } else { numbers.placeholder("P1", at) }] = its_legs
  }

  renamed
}

test "a long move is one retime for an agreed number and for each of its placeholders" (
  steps: Steps,
  hour: Hour,
  move: Shift,
) {
  if move == 0 { return }
  period = each(monday, "{february},135", "{february},1245", daily)
  sold = steps.map(step => step.is_new_sold)
  flown = divided("A", steps.map(step => step.is_new_flown), hour * 60 + move * 30)
  published = under_one_number(divided("P", sold, hour * 60))
  expect corrected_under_agreement(
    flown.map((number, its_legs) => "{number},{period},{its_legs}"),
    published.map((number, its_legs) => "{number},{period},{its_legs}"),
  ) == under_one_number(divided("P", sold, hour * 60 + move * 30))
}

test "a flight keeps its usual aircraft on a new route, though another could join that in a long move" {
  expect reported(
    [
      "A1,2027-01-25,2027-01-25,1,AAA 20:00 DDD 21:00",
      "A1,{monday},AAA 20:00 BBB 21:00",
      "A2,{monday},BBB 22:00 CCC 23:00",
    ],
    ["P1,{monday},{by_day}", "P9,2027-01-25,2027-02-01,1,AAA 20:00 DDD 21:00"],
  ).contains("P9  stops")
}

type LongMove = Int where 24 <= it <= 36  // in half hours

test "a joined shuttle that's right on some dates makes a long move on the others" (
  hour: Hour,
  move: LongMove,
) {
  flown = each([false, true, true], [false, false, true], [false, true, false])
  (days, start) = (each("135", "1234567"), hour * 60)
  moved = start + move * each(30, -30)
  var operating = List<Text>()
  for (dates, time) in [("2027-02-01,2027-02-14", start), ("2027-02-15,2027-02-28", moved)] {
    for number, its_legs in divided("A", flown, time) {
      operating.push("{number},{dates},{days},{as_shuttle(its_legs)}")
    }
  }

  was = as_shuttle(divided("P", [false; 3], start)["P0"])
  lines = reported(operating, ["P1,{february},{days},{was}"])
  expect lines.starts_with("P1  retime  2027-02-15 to ")
  expect lines.lines()[1..].join("\n")
    == "  was  {was}\n  now  {as_shuttle(divided("P", [false; 3], moved)["P0"])}"
}

fn as_shuttle(its_legs: Str) -> Text { its_legs.replace("CCC", "AAA").replace("DDD", "BBB") }

test "a joined flight makes its long move, though another that it usually sells is unsold" {
  earlier = "2027-01-25,2027-01-25,1"
  expect reported(
    [
      "A1,{earlier},AAA 06:00 BBB 07:00",
      "A2,{earlier},BBB 08:00 CCC 09:00",
      "A1,{monday},AAA 20:00 BBB 21:00",
      "A2,{monday},BBB 22:00 CCC 23:00",
      "A3,2027-01-25,2027-02-01,1,CCC 10:00 DDD 11:00",
    ],
    ["P1,{earlier},{by_day} / CCC 10:00 DDD 11:00", "P1,{monday},{by_day}"],
  ).contains("P1  retime")
}

test "a flight with an extra stop at weekends is only retimed by a long move" {
  season = "2027-02-01,2027-03-27"
  expect reported(
    [
      "OA1,{season},12345,LHR 20:00 EDI 21:20",
      "OA1,{season},67,LHR 20:00 MAN 21:00 / MAN 21:30 EDI 22:20",
    ],
    [
      "PX1,{season},12345,LHR 07:00 EDI 08:20",
      "PX1,{season},67,LHR 07:00 MAN 08:00 / MAN 08:30 EDI 09:20",
    ],
  ) == """
    PX1  retime  2027-02-01 to 2027-03-26  12345..  40 dates, operated by OA1
      was  LHR 07:00 EDI 08:20
      now  LHR 20:00 EDI 21:20
    PX1  retime  2027-02-06 to 2027-03-27  .....67  15 dates, operated by OA1
      was  LHR 07:00 MAN 08:00 / MAN 08:30 EDI 09:20
      now  LHR 20:00 MAN 21:00 / MAN 21:30 EDI 22:20
    """
}

test "a joined shuttle that's three hours later keeps its last leg" {
  week = "2027-02-01,2027-02-07,1234567"
  expect reported(
    [
      "OA1,{week},LHR 10:00 MAN 11:00",
      "OA2,{week},MAN 12:00 LHR 13:00",
      "OA3,{week},LHR 14:00 MAN 15:00",
    ],
    ["PX1,{week},LHR 07:00 MAN 08:00 / MAN 09:00 LHR 10:00 / LHR 11:00 MAN 12:00"],
  ) == """
    PX1  retime  2027-02-01 to 2027-02-07  1234567  7 dates, operated by OA1 and OA2 and OA3
      was  LHR 07:00 MAN 08:00 / MAN 09:00 LHR 10:00 / LHR 11:00 MAN 12:00
      now  LHR 10:00 MAN 11:00 / MAN 12:00 LHR 13:00 / LHR 14:00 MAN 15:00
    """
}
