import ./fixtures { daily, reported }

const second_week = Window { from: fixtures.first_day + 35, until: fixtures.first_day + 41 }

test "a flight whose date differs only by time zone is right at both edges" {
  (flown, sold) = each(
    ("JFK 02:00+1 LHR 09:00+1", "JFK 21:00 LHR 09:00+1"),
    ("AKL 20:00-1 RAR 00:00", "AKL 09:00 RAR 14:00-1"),
  )

  expect reported(["A1,{daily},{flown}"], ["P1,{daily},{sold}"], second_week) == ""
}

test "a flight that moves across midnight, or by over twelve hours, is one retime to both edges" {
  (was, now) = each(
    ("AAA 23:50 BBB 01:00+1", "AAA 00:10+1 BBB 01:20+1"),
    ("AAA 00:10 BBB 01:20", "AAA 23:50-1 BBB 01:00"),
    ("AAA 08:00 BBB 09:00", "AAA 22:00 BBB 23:00"),
    ("AAA 20:00 BBB 21:00", "AAA 10:00+1 BBB 11:00+1"),
  )

  expect reported(["A1,{daily},{now}"], ["P1,{daily},{was}"], second_week) == """
    P1  retime  2027-02-08 to 2027-02-14  1234567  7 dates, operated by A1
      was  {was}
      now  {now}
    """
}

test "a correction names only the flights that operate it in the window" {
  leg = "AAA 10:00 BBB 11:00"
  expect reported(
    ["A1,2027-02-01,2027-02-07,1234567,{leg}", "A2,2027-02-08,2027-02-28,1234567,{leg}"],
    ["P1,{daily},AAA 10:05 BBB 11:00"],
    second_week,
  ).contains("7 dates, operated by A2\n")
}

test "a leg that's dropped at the window's edge isn't a new stop of the right flight beside it" {
  last = "2027-02-14,2027-02-14,7"
  (inbound, onward) = ("EEE 21:00 BBB 22:00", "BBB 00:30+1 CCC 01:30+1")
  expect reported(
    ["A1,{last},AAA 23:55 BBB 00:55+1", "A2,{last},{inbound} / {onward}"],
    ["P1,{last},AAA 22:00 BBB 23:00 / {onward}", "P2,{last},{inbound}"],
    second_week,
  ) == """
    NEW-A2  add  2027-02-14 to 2027-02-14  ......7  1 date, operated by A2
      now  {onward}
    P1  stops  2027-02-14 to 2027-02-14  ......7  1 date, operated by A1
      was  AAA 22:00 BBB 23:00 / {onward}
      now  AAA 23:55 BBB 00:55+1
    """
}

fn date(text: Str) -> Day {
  calendar.parse_day("2027-{text}") else panic("that's a date")
}

test "last month's rows don't hide an unsold flight" {
  expect reported(
    [
      "OA1,2027-02-01,2027-03-27,1234567,LHR 20:00 EDI 21:20",
      "OA3,2027-02-01,2027-03-27,1234567,LHR 07:00 EDI 08:20",
    ],
    [
      "PX1,2027-01-01,2027-03-27,1234567,LHR 20:00 EDI 21:20",
      "PX3,2027-02-02,2027-03-27,1234567,LHR 07:00 EDI 08:20",
    ],
    Window { from: date("02-01") },
  ) == """
    PX3  add  2027-02-01 to 2027-02-01  1......  1 date, operated by OA3
      now  LHR 07:00 EDI 08:20
    """
}

test "dates that the partner hasn't loaded don't hide a canceled one" {
  expect reported(
    [
      "OA1,2027-02-01,2027-02-09,1234567,LHR 08:00 EDI 09:20",
      "OA1,2027-02-11,2027-03-27,1234567,LHR 08:00 EDI 09:20",
    ],
    ["PX1,2027-02-01,2027-03-20,1234567,LHR 15:00 EDI 16:20"],
    Window { until: date("03-17") },
  ) == """
    PX1  retime  2027-02-01 to 2027-02-09  1234567  9 dates, operated by OA1
      was  LHR 15:00 EDI 16:20
      now  LHR 08:00 EDI 09:20
    PX1  cancel  2027-02-10 to 2027-02-10  ..3....  1 date
      was  LHR 15:00 EDI 16:20
    PX1  retime  2027-02-11 to 2027-03-17  1234567  35 dates, operated by OA1
      was  LHR 15:00 EDI 16:20
      now  LHR 08:00 EDI 09:20
    """
}

test "a flight that the partner hasn't loaded goes to its own number, and not to a withdrawn one" {
  expect reported(
    [
      "OA1,2027-02-01,2027-03-27,1234567,LHR 07:00 EDI 08:20",
      "OA5,2027-02-01,2027-02-28,1234567,MAN 23:50 BFS 00:50+1",
      "OA5,2027-03-02,2027-03-27,1234567,MAN 00:10 BFS 01:10",
    ],
    [
      "PX1,2027-02-01,2027-03-20,1234567,LHR 07:00 EDI 08:20",
      "PX3,2027-02-01,2027-03-20,1234567,LHR 20:00 EDI 21:20",
      "PX5,2027-02-01,2027-03-20,1234567,MAN 23:50 BFS 00:50+1",
    ],
    Window { until: date("03-20") },
  ) == """
    PX3  cancel  2027-02-01 to 2027-03-20  1234567  48 dates
      was  LHR 20:00 EDI 21:20
    PX5  retime  2027-03-01 to 2027-03-20  1234567  20 dates, operated by OA5
      was  MAN 23:50 BFS 00:50+1
      now  MAN 00:10+1 BFS 01:10+1
    """
}

test "flights that leave thirteen hours earlier keep their day, whichever file runs further" {
  expect reported(
    [
      "OA1,2027-02-01,2027-02-14,1234567,LHR 21:00 EDI 22:20",
      "OA1,2027-02-15,2027-03-27,1234567,LHR 08:00 EDI 09:20",
      "OA5,2027-02-01,2027-03-27,1234567,MAN 07:00 BFS 08:00",
    ],
    [
      "PX1,2027-01-01,2027-03-20,1234567,LHR 21:00 EDI 22:20",
      "PX5,2027-01-01,2027-03-20,1234567,MAN 20:00 BFS 21:00",
    ],
    Window { from: date("02-01"), until: date("03-17") },
  ) == """
    PX1  retime  2027-02-15 to 2027-03-17  1234567  31 dates, operated by OA1
      was  LHR 21:00 EDI 22:20
      now  LHR 08:00 EDI 09:20
    PX5  retime  2027-02-01 to 2027-03-17  1234567  45 dates, operated by OA5
      was  MAN 20:00 BFS 21:00
      now  MAN 07:00 BFS 08:00
    """
}

// Returns the dates and new times of each correction to a daily 20:00 that the partner has from
// January.
fn corrections_to_evening(operating: [Text]) -> List<Text> {
  reported(operating, ["P1,2027-01-01,2027-03-20,1234567,AAA 20:00 BBB 21:00"], Window {
    from: date("02-01"),
    until: date("03-20"),
  })
    .lines()
    .filter(line => not line.starts_with("  was"))
    .map(line => copy line.first_bytes(36).trim())
}

const morning = "1234567,AAA 07:00 BBB 08:00"

test "a move that needs no cancel is taken, though it doesn't keep the day" {
  expect corrections_to_evening([
    "A1,2027-02-01,2027-02-14,1234567,AAA 20:00 BBB 21:00",
    "A1,2027-02-16,2027-03-27,1234567,AAA 10:00 BBB 11:00",
  ]) == ["P1  retime  2027-02-15 to 2027-03-20", "now  AAA 10:00+1 BBB 11:00+1"]
}

test "if every move needs a cancel, the nearest flight is taken, even after a renumbering" {
  expect corrections_to_evening([
    "A1,2027-02-01,2027-03-09,{morning}",
    "{each("A1", "A2")},2027-03-11,2027-03-27,{morning}",
  ])
    == [
      "P1  retime  2027-02-01 to 2027-03-08",
      "now  AAA 07:00+1 BBB 08:00+1",
      "P1  cancel  2027-03-09 to 2027-03-09",
      "P1  retime  2027-03-10 to 2027-03-20",
      "now  AAA 07:00+1 BBB 08:00+1",
    ]
}

test "a long move keeps its day, despite a cancel among right dates and a date with a stop" {
  expect corrections_to_evening([
    "A1,2027-02-02,2027-02-14,1234567,AAA 20:00 BBB 21:00",
    "A1,2027-02-15,2027-02-15,1,AAA 07:00 CCC 07:30 / CCC 08:00 BBB 09:00",
    "A1,2027-02-16,2027-03-27,{morning}",
  ])
    == [
      "P1  cancel  2027-02-01 to 2027-02-01",
      "P1  stops  2027-02-15 to 2027-02-15",
      "now  AAA 07:00 CCC 07:30 / CCC 08:",
      "P1  retime  2027-02-16 to 2027-03-20",
      "now  AAA 07:00 BBB 08:00",
    ]
}

test "the other weeks show that the last one has a canceled date, and no long move" {
  expect reported(
    [
      "A1,2027-02-01,2027-03-12,12345,AAA 08:00 BBB 09:00",
      "A1,2027-03-16,2027-03-27,12345,AAA 08:00 BBB 09:00",
    ],
    ["P1,2027-02-01,2027-03-17,12345,AAA 15:00 BBB 16:00"],
    Window { until: date("03-17") },
  ).contains("P1  cancel  2027-03-15 to 2027-03-15")
}

test "two weekly flights on a route each make their long move, to an extra date too" {
  expect reported(
    [
      "A1,2027-02-07,2027-03-28,7,AAA 10:00 BBB 11:00",
      "A2,2027-02-07,2027-03-28,7,AAA 11:00 BBB 12:00",
    ],
    [
      "P1,2027-02-06,2027-03-20,6,AAA 20:00 BBB 21:00",
      "P2,2027-02-06,2027-03-20,6,AAA 19:00 BBB 20:00",
    ],
    Window { until: date("03-20") },
  ).count("retime  2027-02-06 to 2027-03-20") == 2
}

test "last month's flight doesn't lend its number to a new one, even in a window of one date" {
  day = each("02-01", "02-05")
  expect reported(
    ["A3,2027-02-01,2027-03-03,{morning}"],
    ["P9,2027-01-01,2027-01-31,1234567,AAA 20:00 BBB 21:00"],
    Window { from: date(day), until: date(day) },
  ).starts_with("NEW-A3  add  2027-{day}")
}

test "a flight with just one or two dates moves across midnight to an extra date" {
  from = each("2027-02-01", "2027-02-08")
  now = each("AAA 00:10+1 BBB 01:10+1", "AAA 14:00+1 BBB 15:00+1")
  expect reported(
    ["A1,{from},2027-02-14,7,{now}"],
    ["P1,{from},2027-02-14,7,AAA 23:50 BBB 00:50+1"],
    second_week,
  ).ends_with("  was  AAA 23:50 BBB 00:50+1\n  now  {now}")
}

test "a canceled date and an unsold one aren't taken for a second move, at extra dates" {
  (flown, sold) = ("1234567,AAA 08:00 BBB 09:00", "1234567,AAA 15:00 BBB 16:00")
  found = reported(
    ["A1,2027-02-01,2027-02-09,{flown}", "A1,2027-02-11,2027-03-27,{flown}"],
    ["P1,2027-02-01,2027-02-19,{sold}", "P1,2027-02-21,2027-03-20,{sold}"],
    Window { until: date("03-17") },
  )

  expect found.contains("P1  cancel  2027-02-10") and found.contains("P1  add  2027-02-20")
  expect not found.contains("+1")
}
