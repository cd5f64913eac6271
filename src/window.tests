import ./fixtures { reported }

const february = "2027-02-01,2027-02-28,1234567"
const second_week = Window { from: fixtures.first_day + 35, until: fixtures.first_day + 41 }

test "a flight whose date differs only by time zone is right at both edges" {
  (flown, sold) = each(
    ("JFK 02:00+1 LHR 09:00+1", "JFK 21:00 LHR 09:00+1"),
    ("AKL 20:00-1 RAR 00:00", "AKL 09:00 RAR 14:00-1"),
  )

  expect reported(["A1,{february},{flown}"], ["P1,{february},{sold}"], second_week) == ""
}

test "a flight that moves across midnight, or by over twelve hours, is one retime to both edges" {
  (was, now) = each(
    ("AAA 23:50 BBB 01:00+1", "AAA 00:10+1 BBB 01:20+1"),
    ("AAA 00:10 BBB 01:20", "AAA 23:50-1 BBB 01:00"),
    ("AAA 08:00 BBB 09:00", "AAA 22:00 BBB 23:00"),
    ("AAA 20:00 BBB 21:00", "AAA 10:00+1 BBB 11:00+1"),
  )

  expect reported(["A1,{february},{now}"], ["P1,{february},{was}"], second_week) == """
    P1  retime  2027-02-08 to 2027-02-14  1234567  7 dates, operated by A1
      was  {was}
      now  {now}
    """
}

test "a correction names only the flights that operate it in the window" {
  leg = "AAA 10:00 BBB 11:00"
  expect reported(
    ["A1,2027-02-01,2027-02-07,1234567,{leg}", "A2,2027-02-08,2027-02-28,1234567,{leg}"],
    ["P1,{february},AAA 10:05 BBB 11:00"],
    second_week,
  ).contains("7 dates, operated by A2\n")
}

test "a leg that's dropped at the window's edge isn't a new stop of the right flight beside it" {
  last = "2027-02-14,2027-02-14,7"
  (inbound, onward) = ("EEE 21:00 BBB 22:00", "BBB 00:30+1 CCC 01:30+1")
  expect reported(
    ["A1,{last},AAA 23:55 BBB 00:55+1", "A2,{last},{inbound} / {onward}"],
    ["P1,{last},AAA 22:00 BBB 23:00 / {onward}", "P2,{last},{inbound}"],
    second_week,
  ) == """
    NEW-A2  add  2027-02-14 to 2027-02-14  ......7  1 date, operated by A2
      now  {onward}
    P1  stops  2027-02-14 to 2027-02-14  ......7  1 date, operated by A1
      was  AAA 22:00 BBB 23:00 / {onward}
      now  AAA 23:55 BBB 00:55+1
    """
}

fn date(text: Str) -> Day {
  calendar.parse_day("2027-{text}") else panic("that's a date")
}

test "last month's rows don't hide an unsold flight" {
  expect reported(
    [
      "OA1,2027-02-01,2027-03-27,1234567,LHR 20:00 EDI 21:20",
      "OA3,2027-02-01,2027-03-27,1234567,LHR 07:00 EDI 08:20",
    ],
    [
      "PX1,2027-01-01,2027-03-27,1234567,LHR 20:00 EDI 21:20",
      "PX3,2027-02-02,2027-03-27,1234567,LHR 07:00 EDI 08:20",
    ],
    Window { from: date("02-01") },
  ) == """
    PX3  add  2027-02-01 to 2027-02-01  1......  1 date, operated by OA3
      now  LHR 07:00 EDI 08:20
    """
}

test "dates that the partner hasn't loaded don't hide a canceled one" {
  expect reported(
    [
      "OA1,2027-02-01,2027-02-09,1234567,LHR 08:00 EDI 09:20",
      "OA1,2027-02-11,2027-03-27,1234567,LHR 08:00 EDI 09:20",
    ],
    ["PX1,2027-02-01,2027-03-20,1234567,LHR 15:00 EDI 16:20"],
    Window { until: date("03-17") },
  ) == """
    PX1  retime  2027-02-01 to 2027-02-09  1234567  9 dates, operated by OA1
      was  LHR 15:00 EDI 16:20
      now  LHR 08:00 EDI 09:20
    PX1  cancel  2027-02-10 to 2027-02-10  ..3....  1 date
      was  LHR 15:00 EDI 16:20
    PX1  retime  2027-02-11 to 2027-03-17  1234567  35 dates, operated by OA1
      was  LHR 15:00 EDI 16:20
      now  LHR 08:00 EDI 09:20
    """
}

test "a flight that the partner hasn't loaded goes to its own number, and not to a withdrawn one" {
  expect reported(
    [
      "OA1,2027-02-01,2027-03-27,1234567,LHR 07:00 EDI 08:20",
      "OA5,2027-02-01,2027-02-28,1234567,MAN 23:50 BFS 00:50+1",
      "OA5,2027-03-02,2027-03-27,1234567,MAN 00:10 BFS 01:10",
    ],
    [
      "PX1,2027-02-01,2027-03-20,1234567,LHR 07:00 EDI 08:20",
      "PX3,2027-02-01,2027-03-20,1234567,LHR 20:00 EDI 21:20",
      "PX5,2027-02-01,2027-03-20,1234567,MAN 23:50 BFS 00:50+1",
    ],
    Window { until: date("03-20") },
  ) == """
    PX3  cancel  2027-02-01 to 2027-03-20  1234567  48 dates
      was  LHR 20:00 EDI 21:20
    PX5  retime  2027-03-01 to 2027-03-20  1234567  20 dates, operated by OA5
      was  MAN 23:50 BFS 00:50+1
      now  MAN 00:10+1 BFS 01:10+1
    """
}

test "flights that leave thirteen hours earlier keep their day, whichever file runs further" {
  expect reported(
    [
      "OA1,2027-02-01,2027-02-14,1234567,LHR 21:00 EDI 22:20",
      "OA1,2027-02-15,2027-03-27,1234567,LHR 08:00 EDI 09:20",
      "OA5,2027-02-01,2027-03-27,1234567,MAN 07:00 BFS 08:00",
    ],
    [
      "PX1,2027-01-01,2027-03-20,1234567,LHR 21:00 EDI 22:20",
      "PX5,2027-01-01,2027-03-20,1234567,MAN 20:00 BFS 21:00",
    ],
    Window { from: date("02-01"), until: date("03-17") },
  ) == """
    PX1  retime  2027-02-15 to 2027-03-17  1234567  31 dates, operated by OA1
      was  LHR 21:00 EDI 22:20
      now  LHR 08:00 EDI 09:20
    PX5  retime  2027-02-01 to 2027-03-17  1234567  45 dates, operated by OA5
      was  MAN 20:00 BFS 21:00
      now  MAN 07:00 BFS 08:00
    """
}
