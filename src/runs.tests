import ./drawn { Date, Drawn, Shape, Weekday, corrected, row }
import ./fixtures { Shift }

// Two dates with the same stops at different hours can pass each other. Each is then retimed to the
// nearer, so there the times aren't compared.
fn Drawn.expect_same(self, found: [Text], expected: [Text]) {
  [one, other] = @shapes
  can_pass = one.steps.map(step => step.onward) == other.steps.map(step => step.onward)
    and @move.abs() >= 24 - (one.hour - other.hour).abs()
    and one.hour != other.hour
  if can_pass {
    expect found.map(without_times) == expected.map(without_times)
  } else {
    expect found == expected
  }
}

fn without_times(line: Text) -> Text { line.words().filter(word => not word.has(':')).join(" ") }

test "a flight whose legs all move alike gets only retimes, whatever its stops and weekdays" (
  flight: Drawn,
  is_agreed: Bool,
) {
  dates = flight.dates(0, 28)
  found = corrected(flight.flown_rows(dates), flight.sold_rows(dates), is_agreed)
  flight.expect_same(found, flight.retimes(dates))
}

test "a canceled date doesn't change the stops of a flight that moves by under twelve hours" (
  shape: Shape,
  move: Shift,
  canceled: Date,
  is_agreed: Bool,
) {
  flight = Drawn { shapes: [shape, shape], week: [Weekday.usual; 7], move: move % 24, ends: none }
  dates = flight.dates(0, 28)
  flown = dates.filter(date => date != canceled)
  expect corrected(flight.flown_rows(flown), flight.sold_rows(dates), is_agreed)
    == (flight.retimes(flown) + [row("P1", canceled, "")]).sorted()
}

test "two dates that leave on one route at the same minute each keep their own leg" {
  (first, second) = (
    "AAA 11:30+1 BBB 12:20+1 / BBB 14:30+1 AAA 15:20+1",
    "AAA 13:30 BBB 14:21 / BBB 14:30 AAA 15:21",
  )

  expect corrected(
    [
      row("A0", 0, "AAA 11:30+1 BBB 12:20+1"),
      row("A1", 0, "BBB 14:30+1 AAA 15:20+1"),
      row("A0", 1, second),
    ],
    [
      row("P1", 0, "AAA 23:00 BBB 23:50 / BBB 02:00+1 AAA 02:50+1"),
      row("P1", 1, "AAA 01:00 BBB 01:51 / BBB 02:00 AAA 02:51"),
    ],
    false,
  ) == [row("P1", 0, first), row("P1", 1, second)]
}
