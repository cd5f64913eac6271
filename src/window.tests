import ./fixtures { daily, reported, second_week }

test "a flight whose date differs only by time zone is right at both edges" {
  (flown, sold) = each(
    ("JFK 02:00+1 LHR 09:00+1", "JFK 21:00 LHR 09:00+1"),
    ("AKL 20:00-1 RAR 00:00", "AKL 09:00 RAR 14:00-1"),
  )

  expect reported(["A1,{daily},{flown}"], ["P1,{daily},{sold}"], second_week) == ""
}

test "a flight that moves across midnight, or by over twelve hours, is one retime to both edges" {
  (was, now) = each(
    ("AAA 23:50 BBB 01:00+1", "AAA 00:10+1 BBB 01:20+1"),
    ("AAA 00:10 BBB 01:20", "AAA 23:50-1 BBB 01:00"),
    ("AAA 08:00 BBB 09:00", "AAA 22:00 BBB 23:00"),
    ("AAA 20:00 BBB 21:00", "AAA 10:00+1 BBB 11:00+1"),
  )

  expect reported(["A1,{daily},{now}"], ["P1,{daily},{was}"], second_week) == """
    P1  retime  2027-02-08 to 2027-02-14  1234567  7 dates, operated by A1
      was  {was}
      now  {now}
    """
}

test "a correction names only the flights that operate it in the window" {
  leg = "AAA 10:00 BBB 11:00"
  expect reported(
    ["A1,2027-02-01,2027-02-07,1234567,{leg}", "A2,2027-02-08,2027-02-28,1234567,{leg}"],
    ["P1,{daily},AAA 10:05 BBB 11:00"],
    second_week,
  ).contains("7 dates, operated by A2\n")
}

test "a leg that's dropped at the window's edge isn't a new stop of the right flight beside it" {
  last = "2027-02-14,2027-02-14,7"
  (inbound, onward) = ("EEE 21:00 BBB 22:00", "BBB 00:30+1 CCC 01:30+1")
  expect reported(
    ["A1,{last},AAA 23:55 BBB 00:55+1", "A2,{last},{inbound} / {onward}"],
    ["P1,{last},AAA 22:00 BBB 23:00 / {onward}", "P2,{last},{inbound}"],
    second_week,
  ) == """
    NEW-A2  add  2027-02-14 to 2027-02-14  ......7  1 date, operated by A2
      now  {onward}
    P1  stops  2027-02-14 to 2027-02-14  ......7  1 date, operated by A1
      was  AAA 22:00 BBB 23:00 / {onward}
      now  AAA 23:55 BBB 00:55+1
    """
}
