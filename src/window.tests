import ./fixtures { reported }

const february = "2027-02-01,2027-02-28,1234567"
const second_week = Window { from: fixtures.first_day + 35, until: fixtures.first_day + 41 }

test "a flight whose date differs only by time zone is right at both edges" {
  (flown, sold) = each(
    ("JFK 02:00+1 LHR 09:00+1", "JFK 21:00 LHR 09:00+1"),
    ("AKL 20:00-1 RAR 00:00", "AKL 09:00 RAR 14:00-1"),
  )

  expect reported(["A1,{february},{flown}"], ["P1,{february},{sold}"], second_week) == ""
}

test "a flight that moves across midnight, or by over twelve hours, is one retime to both edges" {
  (was, now) = each(
    ("AAA 23:50 BBB 01:00+1", "AAA 00:10+1 BBB 01:20+1"),
    ("AAA 00:10 BBB 01:20", "AAA 23:50-1 BBB 01:00"),
    ("AAA 08:00 BBB 09:00", "AAA 22:00 BBB 23:00"),
    ("AAA 20:00 BBB 21:00", "AAA 10:00+1 BBB 11:00+1"),
  )

  expect reported(["A1,{february},{now}"], ["P1,{february},{was}"], second_week) == """
    P1  retime  2027-02-08 to 2027-02-14  1234567  7 dates, operated by A1
      was  {was}
      now  {now}
    """
}

test "a correction names only the flights that operate it in the window" {
  leg = "AAA 10:00 BBB 11:00"
  expect reported(
    ["A1,2027-02-01,2027-02-07,1234567,{leg}", "A2,2027-02-08,2027-02-28,1234567,{leg}"],
    ["P1,{february},AAA 10:05 BBB 11:00"],
    second_week,
  ).contains("7 dates, operated by A2\n")
}
