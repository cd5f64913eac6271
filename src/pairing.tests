import ./fixtures

// Returns, for each of the partner's legs on 2027-01-04, its flight and the one that operates it.
fn pairs_on_first_day(operating: Timetable, partner: Timetable) -> Text {
  var pairs = List<Text>()
  for leg, operated in pair_twins(operating, partner).with_nearest(Set(), MarkedLegs {}).flown_as {
    if partner.flight_of(leg).date != fixtures.first_day { continue }
    number = if operated is some(at) { operating.flight_of(at).number[..] } else { "none" }
    pairs.push("{partner.flight_of(leg).number}={number}")
  }

  pairs.join(" ")
}

fn paired(operating: [Text], partner: [Text]) -> Text {
  pairs_on_first_day(fixtures.one_day(operating, :operating), fixtures.one_day(partner, :partner))
}

test "a leg that's right is never taken for a retimed one" {
  expect paired(
    ["A1 AAA 10:00 BBB 11:00", "A2 AAA 15:00 BBB 16:00"],
    ["P1 AAA 10:00 BBB 11:05", "P2 AAA 10:00 BBB 11:00"],
  ) == "P1=A2 P2=A1"
}

test "a leg moves by up to twelve hours, and only on its own route" {
  expect paired(["A1 AAA 20:00 BBB 21:00"], ["P1 AAA 08:00 BBB 09:00"]) == "P1=A1"
  expect paired(["A1 AAA 20:01 BBB 21:00"], ["P1 AAA 08:00 BBB 09:00"]) == "P1=none"
  expect paired(["A1 AAA 08:00 CCC 09:00"], ["P1 AAA 08:00 BBB 09:00"]) == "P1=none"
}

test "a flight that's wholly right keeps a leg that a wrong one lists too" {
  expect paired(
    ["A1 AAA 10:00 BBB 11:00 / BBB 12:00 CCC 13:00"],
    ["P1 AAA 10:00 BBB 11:00 / BBB 12:00 DDD 13:00", "P2 AAA 10:00 BBB 11:00"],
  ) == "P1=none P1=none P2=A1"
}

test "of two identical legs, a flight gets the one whose whole flight it matches" {
  expect paired(
    ["A1 AAA 10:00 BBB 11:00 / BBB 12:00 CCC 13:00", "A2 AAA 10:00 BBB 11:00"],
    ["P1 AAA 10:00 BBB 11:00"],
  ) == "P1=A2"
}

test "a retimed flight's legs stay together" {
  expect paired(
    ["A1 AAA 11:00 BBB 12:00 / BBB 14:00 CCC 15:00", "A2 BBB 12:10 CCC 13:10"],
    ["P1 AAA 10:00 BBB 11:00 / BBB 12:00 CCC 13:00", "P2 BBB 13:50 CCC 14:50"],
  ) == "P1=A1 P1=A1 P2=A2"
}

test "legs that are sold separately are retimed separately" {
  expect paired(
    ["A1 AAA 11:00 BBB 12:00 / BBB 14:00 CCC 15:00"],
    ["P1 AAA 10:00 BBB 11:00", "P2 BBB 13:00 CCC 14:00"],
  ) == "P1=A1 P2=A1"
}

fn paired_with_history(operating: [Text], partner: [Text]) -> Text {
  pairs_on_first_day(
    fixtures.with_history(
      operating,
      ["A1 AAA 10:00 BBB 11:00", "A2 AAA 12:00 BBB 13:00"],
      :operating,
    ),
    fixtures.with_history(partner, ["P1 AAA 10:00 BBB 11:00", "P2 AAA 12:00 BBB 13:00"], :partner),
  )
}

test "a flight's usual number goes before a nearer one" {
  expect paired_with_history(
    ["A1 AAA 11:50 BBB 12:50"],
    ["P1 AAA 10:00 BBB 11:00", "P2 AAA 12:00 BBB 13:00"],
  ) == "P1=A1 P2=none"
  expect paired_with_history(
    ["A1 AAA 11:50 BBB 12:50"],
    ["P1 AAA 10:00 CCC 10:30 / CCC 11:00 BBB 11:30", "P2 AAA 12:00 BBB 13:00"],
  ) == "P1=A1 P1=none P2=none"
}

test "of two flights that sell one leg, the usual one keeps it" {
  both: List<Text> = ["P1 AAA 12:00 BBB 13:00", "P2 AAA 12:00 BBB 13:00"]
  expect paired_with_history(["A1 AAA 10:00 BBB 11:00", "A2 AAA 12:00 BBB 13:00"], both)
    == "P1=A1 P2=A2"
}
