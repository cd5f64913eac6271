import ./fixtures { agreement_text }

const always = "2027-01-01,9999-12-31,1234567"

fn problem(lines: [Str]) -> Text {
  _ = parse(agreement_text(lines)) catch e { return "{e.line}: {e.message}" }
  "none"
}

test "an agreement is read in capitals, whatever the order of its columns" {
  text = "Between,Note,Operated_By,Flight,From,Until,Days\n lhr  sin ,new,oa15,px15,{always}\n"
  expect parse(text).terms == parse(agreement_text(["PX15,OA15,{always},LHR SIN"])).terms
}

test "an agreement needs its header and a row" {
  expect problem([]) == "1: the agreement has no rows"
  expect problem([",,,,,"]) == "1: the agreement has no rows"
  expect parse("flight,operated_by,from,until,days\nPX1,OA1,{always}\n") fails Problem {
    line: 1,
    message: `the header has no column called "between"`,
  }
}

test "a bad number or period is refused as a schedule's is" {
  expect problem(["PX 1,OA1,{always},"]) == `2: "PX 1" isn't a flight number such as BA15`
  expect problem(["PX1,OA1,{always},", "PX2,,{always},"])
    == `3: "" isn't a flight number such as BA15`
  expect problem(["PX1,OA1,2027-01-04,,1,"]) == `2: "" isn't a date such as 2027-03-28`
  expect problem(["PX1,OA1,2027-01-04,2027-01-03,1,"]) == "2: the period ends before it begins"
  expect problem(["PX1,OA1,2027-01-04,2027-01-09,7,"])
    == "2: none of the weekdays falls in the period"
}

test "between is empty or two stations" {
  expect problem(["PX1,OA1,{always},{each("", " ", "LHR SIN", "LHR LHR")}"]) == "none"
  between = each("LHR", "LHR SIN SYD", "LHR-SIN", "LHR S*N", "LHR SINGAPORE")
  expect problem(["PX1,OA1,{always},{between}"])
    == "2: \"{between}\" isn't two stations such as LHR SIN"
}
