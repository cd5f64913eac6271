// Where several aircraft fly one leg, each flight takes it from the one that flies its other legs.
import ./fixtures { reported }

const daily = "2027-02-01,2027-02-28,1234567"

test "a missing flight is added whole, though a retimed one shares its first leg" {
  expect reported(
    [
      "OA1,{daily},EDI 06:00 MAN 07:00 / MAN 08:00 LHR 09:00",
      "OA2,{daily},EDI 06:00 MAN 07:00 / MAN 08:10 BRS 09:00",
    ],
    ["PX2,{daily},EDI 06:00 MAN 07:00 / MAN 08:30 BRS 09:20"],
  ) == """
    NEW-OA1  add  2027-02-01 to 2027-02-28  1234567  28 dates, operated by OA1
      now  EDI 06:00 MAN 07:00 / MAN 08:00 LHR 09:00
    PX2  retime  2027-02-01 to 2027-02-28  1234567  28 dates, operated by OA2
      was  EDI 06:00 MAN 07:00 / MAN 08:30 BRS 09:20
      now  EDI 06:00 MAN 07:00 / MAN 08:10 BRS 09:00
    """
}
