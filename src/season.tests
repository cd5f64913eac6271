import ./fixtures { services }

const leg = "AAA 10:00 BBB 11:00"

// The window ends on 2027-01-04.
fn last_for(rows: [Text]) -> Text {
  last = last_date(fixtures.first_day, [], services(rows))
  expect last == last_date(fixtures.first_day, services(rows), [])
  calendar.day_text(last)
}

test "the season ends two weeks after the last change in the year after the window" {
  open = "P1,2027-01-01,{each("9999", "2028")}-12-31,1234567,{leg}"
  expect last_for([open]) == "2027-01-18"
  expect last_for([open, "P2,2027-01-01,2027-03-27,1,{leg}"]) == "2027-04-05"
  expect last_for([open, "P2,2027-03-29,9999-12-31,1,{leg}"]) == "2027-04-05"
  expect last_for([open, "P2,9000-01-01,9999-12-31,1,{leg}"]) == "2027-01-18"
}

test "the season doesn't depend on how a flight's dates are divided into rows" {
  expect last_for(["P1,2027-01-01,2027-06-30,135,{leg}", "P1,2027-07-01,9999-12-31,135,{leg}"])
    == "2027-01-18"
}

expect last_date(calendar.last_day, [], []) == calendar.last_day
