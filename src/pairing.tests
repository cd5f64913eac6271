import ./fixtures

// Returns, for each of the partner's legs, its flight and the one that operates it.
fn paired(operating_lines: [Str], partner_lines: [Str]) -> Text {
  operating = fixtures.one_day(operating_lines, :operating)
  partner = fixtures.one_day(partner_lines, :partner)
  var pairs = List<Text>()
  for leg, operated in pair(operating, partner).flown_as {
    number = if operated is some(at) { operating.flight_of(at).number[..] } else { "none" }
    pairs.push("{partner.flight_of(leg).number}={number}")
  }

  pairs.join(" ")
}

test "a leg that's right is never taken for a retimed one" {
  expect paired(
    ["A1 AAA 10:00 BBB 11:00", "A2 AAA 15:00 BBB 16:00"],
    ["P1 AAA 10:00 BBB 11:05", "P2 AAA 10:00 BBB 11:00"],
  ) == "P1=A2 P2=A1"
}

test "a leg moves by up to twelve hours, and only on its own route" {
  expect paired(["A1 AAA 20:00 BBB 21:00"], ["P1 AAA 08:00 BBB 09:00"]) == "P1=A1"
  expect paired(["A1 AAA 20:01 BBB 21:00"], ["P1 AAA 08:00 BBB 09:00"]) == "P1=none"
  expect paired(["A1 AAA 08:00 CCC 09:00"], ["P1 AAA 08:00 BBB 09:00"]) == "P1=none"
}

test "a flight that's wholly right keeps a leg that a wrong one lists too" {
  expect paired(
    ["A1 AAA 10:00 BBB 11:00 / BBB 12:00 CCC 13:00"],
    ["P1 AAA 10:00 BBB 11:00 / BBB 12:00 DDD 13:00", "P2 AAA 10:00 BBB 11:00"],
  ) == "P1=none P1=none P2=A1"
}

test "of two identical legs, a flight gets the one whose whole flight it matches" {
  expect paired(
    ["A1 AAA 10:00 BBB 11:00 / BBB 12:00 CCC 13:00", "A2 AAA 10:00 BBB 11:00"],
    ["P1 AAA 10:00 BBB 11:00"],
  ) == "P1=A2"
}

test "a retimed flight's legs stay together" {
  expect paired(
    ["A1 AAA 11:00 BBB 12:00 / BBB 14:00 CCC 15:00", "A2 BBB 12:10 CCC 13:10"],
    ["P1 AAA 10:00 BBB 11:00 / BBB 12:00 CCC 13:00", "P2 BBB 13:50 CCC 14:50"],
  ) == "P1=A1 P1=A1 P2=A2"
}

test "legs that are sold separately are retimed separately" {
  expect paired(
    ["A1 AAA 11:00 BBB 12:00 / BBB 14:00 CCC 15:00"],
    ["P1 AAA 10:00 BBB 11:00", "P2 BBB 13:00 CCC 14:00"],
  ) == "P1=A1 P2=A1"
}
