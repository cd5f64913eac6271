const header = "stations,from_utc,offset\n"

// The rows are out of order on purpose.
const london = """
  LHR LGW,2027-10-31T01:00Z,+00:00
  LHR LGW,2027-01-01 00:00,+00:00
  LHR LGW,2027-03-28 01:00,+01:00
  """

fn clock(code: Str, lines: Str) -> StationClock {
  var clocks = Clocks.new()
  clocks.add_table("{header}{lines}")
  station = legs.parse_station(code) else panic("that's a station")
  clocks.get(station) else panic("it's in the table")
}

fn at(text: Str) -> Minute {
  calendar.parse_universal_time(text) else panic("that's a time")
}

test "an offset starts at the very minute of its change" {
  gatwick = clock("LGW", london)
  expect gatwick.to_local(at("2026-12-31 23:59")) is none
  expect gatwick.to_local(at("2027-03-28 00:59")) == at("2027-03-28 00:59")
  expect gatwick.to_local(at("2027-03-28 01:00")) == at("2027-03-28 02:00")
  expect clock("YYT", "YYT,,-03:30").to_local(at("2027-01-01 01:00")) == at("2026-12-31 21:30")
}

test "a clock skips an hour in spring, and repeats one in autumn" {
  heathrow = clock("LHR", london)
  expect heathrow.to_universal(at("2027-03-28 01:30"), 0) is none

  repeated = at("2027-10-31 01:30")
  expect heathrow.to_universal(repeated, 0) == at("2027-10-31 00:30")
  expect heathrow.to_universal(repeated, at("2027-10-31 00:30")) == at("2027-10-31 01:30")
}

test "every instant is found again from its local time" (changes: List<(i16, Offset)>, now: i16) {
  var station = StationClock {}
  for (from, offset) in changes { _ = station.add(Change { from, offset }) }
  local = station.to_local(now) else return
  expect station.to_universal(local, Int(now) - 1) == Int(now)
}

test "a table may repeat a row, but can't contradict one" {
  _ = clock("SIN", "SIN,,+08:00\nSIN,,+08:00")
  expect clock("SIN", "SIN,,+08:00\nSIN,,+07:00") fails rows.Problem { line: 3, .. }
}

test "rows that can't be read" {
  row = each(",,+01:00", "LONDON,,+01:00", "LHR,2027-03-28,+01:00", "LHR,,01:00", "LHR,,+24:00")
  expect clock("LHR", row) fails rows.Problem { line: 2, .. }
}
