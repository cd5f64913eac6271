const header = "flight,from,until,days,legs\n"

fn problem(lines: Str) -> Text {
  _ = parse("{header}{lines}") catch e { return "{e.line}: {e.message}" }
  "none"
}

test "a spreadsheet's export is read, whatever the order of its columns and rows" {
  text = "\u{feff}Legs,Aircraft,Flight, From ,Until,Days\r\n"
    + "JFK 22:00 LHR 05:00+1,777,ba2,2027-01-04,2027-01-31,135\r\n"
    + ",,,,,\r\n"
    + "LHR 10:00 JFK 18:00,777,BA1,2027-01-04,2027-01-04,1\r\n"
  expect to_csv(parse(text))
    == "{header}BA1,2027-01-04,2027-01-04,1......,LHR 10:00 JFK 18:00\n"
      + "BA2,2027-01-04,2027-01-31,1.3.5..,JFK 22:00 LHR 05:00+1\n"
}

test "two other columns may have the same name" {
  row = "BA1,2027-01-04,2027-01-04,1......,LHR 10:00 JFK 18:00"
  expect to_csv(parse("note,flight,from,until,days,legs,note\nnew,{row},777\n"))
    == "{header}{row}\n"
}

test "a file with no header isn't an empty schedule" {
  expect parse(header).is_empty()
  expect parse("") fails Problem { line: 1, .. }
  expect parse("flight,from,until,legs\n") fails Problem { line: 1, .. }
}

test "a bad row is refused with its line" {
  leg = "LHR 10:00 JFK 18:00"
  expect problem("=A1,2027-01-04,2027-01-31,1,{leg}")
    == `2: "=A1" isn't a flight number such as BA15`
  expect problem("\nBA1,2027-02-29,2027-03-31,1,{leg}")
    == `3: "2027-02-29" isn't a date such as 2027-03-28`
  expect problem("BA1,2027-01-04,2027-01-03,1,{leg}") == "2: the period ends before it begins"
  expect problem("BA1,2027-01-04,2027-01-05,3,{leg}")
    == "2: none of the weekdays falls in the period"
  expect problem("BA1,2027-01-04,2027-01-05,1,LHR")
    == `2: "LHR" isn't a leg such as LHR 21:15 SIN 10:10+1`
  expect problem("BA1,2027-01-04").starts_with("2: ")
  expect problem("BA1,2027-01-04,2027-01-31,1010100,{leg}")
    == `2: "1010100" isn't a list of weekdays such as 1.3.5..`
  expect problem("BA1,2027-01-04,2027-01-31,1,LHR 10:00 J*K 18:00")
    == `2: "J*K" isn't a station code of 3 or 4 letters or digits`
  expect problem("BA1,2027-01-04,2027-01-31,1,LHR 10:00 JFK 6pm")
    == `2: "6pm" isn't a time such as 21:15 or 06:10+1`
  expect problem("BA1,2027-01-04,2027-01-31,1,{leg} / EWR 19:00 BOS 20:00")
    == "2: a leg lands at JFK, but the next leaves from EWR"
}

test "a file that could be read in two ways is refused" {
  row = "BA1,2027-01-04,2027-01-31,1,LHR 10:00 JFK 18:00"
  expect parse("flight,from,until,days,legs,From\n{row},2027-01-11\n") fails Problem {
    line: 1,
    message: "two columns have the same name",
  }

  expect problem("{row},JFK 19:00 BOS 20:00")
    == "2: a row has a different number of cells than the header"
}

test "a cell in some other notation is refused, and not misread" {
  (days, departs) = each(
    ("1-5", "10:00"),  // Monday to Friday
    ("1..5", "10:00"),
    ("..1....", "10:00"),  // a flag for Wednesday
    ("1", "10:00+01"),     // an offset from UTC
    ("1", "10:00-0500"),
  )

  expect problem("BA1,2027-01-04,2027-01-31,{days},LHR {departs} JFK 18:00").starts_with("2: ")
}

test "a flight's periods may interleave, but can't share a date" {
  mondays = "BA1,2027-01-04,2027-01-31,1,LHR 10:00 JFK 18:00\n"
  expect problem("{mondays}BA1,2027-01-05,2027-01-31,2,LHR 11:00 JFK 19:00") == "none"
  expect problem("{mondays}BA1,2027-01-05,2027-01-31,12,LHR 11:00 JFK 19:00")
    == "3: BA1 already runs on 2027-01-11, by line 2"
}

// Going through these rows' dates would take far longer than a test may.
test "rows that run until 9999 are read, and their overlaps found, without going through their dates" {
  leg = "LHR 10:00 JFK 18:00"
  open = List.filled_by(20_000, at => "A{at},2027-01-04,9999-12-31,12345,{leg}\n").join("")
  expect problem("{open}A0,9999-12-25,9999-12-31,67,{leg}") == "none"
  expect problem("{open}A0,9999-12-25,9999-12-31,567,{leg}")
    == "20002: A0 already runs on 9999-12-31, by line 2"
}

test "rows are refused just if two share a date, and the first such date is named" (
  drawn: List<(u8, u8, u8)>,
) {
  var text = "", lines = Map<Day, Int>(), expected = "none"
  for at, (start, length, days) in drawn.sorted() {
    var period = Period {
      from: Day(start),
      until: Day(Int(start) + 6 + length % 30),
      weekdays: [false; 7],
    }

    period.weekdays[days % 7] = true
    period.weekdays[days / 7 % 7] = true
    text.add("A1,{period_cells(period).join(",")},LHR 10:00 JFK 18:00\n")
    if period.days().first_where(day => lines.has(day)) is some(day) {
      expected = "{at + 2}: A1 already runs on {day_text(day)}, by line {lines[day]}"
      break
    }

    for day in period.days() { lines[day] = at + 2 }
  }

  expect problem(text) == expected
}
