import ./fixtures { reported }

const february = "2027-02-01,2027-02-28"
const monday = "2027-02-01,2027-02-01,1"

test "a weekday flight that moves from morning to evening is one retime" {
  expect reported(
    ["OA1,{february},12345,LHR 22:00 MAN 23:00"],
    ["PX1,{february},12345,LHR 08:00 MAN 09:00"],
  ) == """
    PX1  retime  2027-02-01 to 2027-02-26  12345..  20 dates, operated by OA1
      was  LHR 08:00 MAN 09:00
      now  LHR 22:00 MAN 23:00
    """
}

test "a long move across midnight is one retime, after the dates that are right" {
  expect reported(
    [
      "OA1,2027-02-01,2027-02-14,1234567,LHR 20:00 MAN 21:00",
      "OA1,2027-02-16,2027-03-01,1234567,LHR 10:00 MAN 11:00",
    ],
    ["PX1,{february},1234567,LHR 20:00 MAN 21:00"],
  ) == """
    PX1  retime  2027-02-15 to 2027-02-28  1234567  14 dates, operated by OA1
      was  LHR 20:00 MAN 21:00
      now  LHR 10:00+1 MAN 11:00+1
    """
}

test "a flight on a single date moves by up to eighteen hours" {
  expect reported(
    ["OA1,{monday},LHR 22:00 MAN 23:00", "OA2,{monday},EDI 22:01 BRS 23:01"],
    ["PX1,{monday},LHR 04:00 MAN 05:00", "PX2,{monday},EDI 04:00 BRS 05:00"],
  ) == """
    NEW-OA2  add  2027-02-01 to 2027-02-01  1......  1 date, operated by OA2
      now  EDI 22:01 BRS 23:01
    PX1  retime  2027-02-01 to 2027-02-01  1......  1 date, operated by OA1
      was  LHR 04:00 MAN 05:00
      now  LHR 22:00 MAN 23:00
    PX2  cancel  2027-02-01 to 2027-02-01  1......  1 date
      was  EDI 04:00 BRS 05:00
    """
}

test "a move from 23:50 to 00:10 is twenty minutes, though that leaves a cancel and an add" {
  expect reported(
    ["OA1,{february},1234567,LHR 00:10 MAN 01:10"],
    ["PX1,{february},1234567,LHR 23:50 MAN 00:50+1"],
  ) == """
    NEW-OA1  add  2027-02-01 to 2027-02-01  1......  1 date, operated by OA1
      now  LHR 00:10 MAN 01:10
    PX1  retime  2027-02-01 to 2027-02-27  1234567  27 dates, operated by OA1
      was  LHR 23:50 MAN 00:50+1
      now  LHR 00:10+1 MAN 01:10+1
    PX1  cancel  2027-02-28 to 2027-02-28  ......7  1 date
      was  LHR 23:50 MAN 00:50+1
    """
}
