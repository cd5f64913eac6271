import ./calendar
import ./fixtures { agreement_text }

const always = "2027-01-01,9999-12-31,1234567"

fn problem(lines: [Text]) -> Text {
  _ = parse(agreement_text(lines)) catch e { return "{e.line}: {e.message}" }
  "none"
}

test "an agreement is read in capitals, whatever the order of its columns" {
  text = "Between,Note,Operated_By,Flight,From,Until,Days\n lhr  sin ,new,oa15,px15,{always}\n"
  expect parse(text).terms == parse(agreement_text(["PX15,OA15,{always},LHR SIN"])).terms
}

test "an agreement needs its header and a row" {
  expect problem([]) == "1: the agreement has no rows"
  expect problem([",,,,,"]) == "1: the agreement has no rows"
  expect parse("flight,operated_by,from,until,days\nPX1,OA1,{always}\n") fails Problem {
    line: 1,
    message: `the header has no column called "between"`,
  }
}

test "a bad number or period is refused as a schedule's is" {
  expect problem(["PX 1,OA1,{always},"]) == `2: "PX 1" isn't a flight number such as BA15`
  expect problem(["PX1,OA1,{always},", "PX2,,{always},"])
    == `3: "" isn't a flight number such as BA15`
  expect problem(["PX1,OA1,2027-01-04,,1,"]) == `2: "" isn't a date such as 2027-03-28`
  expect problem(["PX1,OA1,2027-01-04,2027-01-03,1,"]) == "2: the period ends before it begins"
  expect problem(["PX1,OA1,2027-01-04,2027-01-09,7,"])
    == "2: none of the weekdays falls in the period"
}

test "between is empty or two stations" {
  expect problem(["PX1,OA1,{always},{each("", " ", "LHR SIN", "LHR LHR")}"]) == "none"
  between = each("LHR", "LHR SIN SYD", "LHR-SIN", "LHR S*N", "LHR SINGAPORE")
  expect problem(["PX1,OA1,{always},{between}"])
    == "2: \"{between}\" isn't two stations such as LHR SIN"
}

// Returns the flights that each number is given, as "P1 A1 2027-01-04 AAA BBB".
fn flights_given(terms: [Text], flown: [Text]) -> List<Text> {
  operating = fixtures.expanded(flown, :operating)
  var found = List<Text>()
  for number, positions in parse(agreement_text(terms)).given(operating) {
    own = operating.only(positions)
    for flight in own.flights {
      stops = timetable.stops(own.legs_of(flight)).map(stop => "{stop}").join(" ")
      found.push("{number} {flight.number} {calendar.day_text(flight.date)} {stops}")
    }
  }

  found
}

// A1 calls at AAA, BBB, AAA, BBB, CCC and DDD.
fn stops_given(betweens: [Text]) -> List<Text> {
  flown = "A1,2027-01-04,2027-01-04,1,AAA 06:00 BBB 07:00 / BBB 08:00 AAA 09:00 / "
    + "AAA 10:00 BBB 11:00 / BBB 12:00 CCC 13:00 / CCC 14:00 DDD 15:00"
  terms = betweens.map(between => "P1,A1,{always},{between}")
  flights_given(terms, [flown]).map(flight => copy flight.trim_prefix("P1 A1 2027-01-04 "))
}

test "between goes from the first departure to the next arrival" {
  expect stops_given([""]) == ["AAA BBB AAA BBB CCC DDD"]
  expect stops_given(["AAA BBB"]) == ["AAA BBB"]
  expect stops_given(["BBB CCC"]) == ["BBB AAA BBB CCC"]
  expect stops_given(["BBB BBB"]) == ["BBB AAA BBB"]
  expect stops_given([each("CCC AAA", "DDD DDD", "AAA EEE", "EEE DDD")]).is_empty()
}

test "legs that several rows give count once, and are one flight just if they follow one another" {
  expect stops_given(["AAA BBB", "AAA BBB"]) == ["AAA BBB"]
  expect stops_given(["CCC DDD", "BBB CCC"]) == ["BBB AAA BBB CCC DDD"]
  expect stops_given(["CCC DDD", "AAA BBB"]) == ["AAA BBB", "CCC DDD"]
}

test "a row gives legs on our flight's own dates, and two numbers may have one leg" {
  // In local time, it leaves on the evening before.
  flown: List<Text> = ["A1,2027-01-04,2027-01-17,123,JFK 02:00 LHR 09:00"]
  terms = ["P1,A1,2027-01-05,2027-01-11,1267,", "P2,A1,2027-01-05,2027-01-05,2,", "P3,A2,{always},"]
  expect flights_given(terms, flown)
    == ["P1 A1 2027-01-05 JFK LHR", "P1 A1 2027-01-11 JFK LHR", "P2 A1 2027-01-05 JFK LHR"]
}

// Going through these rows' dates would take far longer than a test may.
test "rows that run until 9999 aren't expanded" {
  terms = List.filled_by(50_000, at => "P{at},A1,{always},")
  found = flights_given(terms, ["A1,2027-01-04,2027-01-04,1,AAA 10:00 BBB 11:00"])
  expect found.size == terms.size
}

test "only the dates on which a flight gives legs count toward the season" {
  ours = fixtures.services(["A1,{always},AAA 10:00 BBB 11:00", "A2,{always},AAA 10:00 BBB 11:00"])
  terms = parse(agreement_text(["P1,A1,2027-01-04,2027-01-31,1,AAA BBB", "P2,A2,{always},BBB AAA"]))
  expect schedule.to_csv(terms.given_rows(ours))
    == fixtures.schedule_text(["A1,2027-01-04,2027-01-31,1......,AAA 10:00 BBB 11:00"])
}
