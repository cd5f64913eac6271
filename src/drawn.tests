// Draws one flight that only moves, so its right corrections are known.
import ./calendar
import ./fixtures { Hour, Shift }
import ./legs
import ./window { Window }

// A leg to one of the three other stations, and whether we fly it under a new number.
pub data Step { onward: Turn, is_new_flown: Bool, wait: Turn }

pub type Turn = Int where 1 <= it <= 3
pub type Steps = List<Step> where 1 <= it.size <= 4
pub type Date = Int where 0 <= it < 28

pub data Shape { steps: Steps, hour: Hour }

// Each weekday has the first shape, the second or no flight.
pub type Weekday = usual | other | rests

// It moves on the dates from one of `ends` to the other, or else on them all.
pub data Drawn { shapes: [Shape; 2], week: [Weekday; 7], move: Shift, ends: (Date, Date)? }

pub fn Drawn.runs_on(self, date: Int) -> Bool { @week[date.floor_mod(7)] is not :rests }

pub fn Drawn.shift_on(self, date: Int) -> Int {
  if @ends is some((one, other)) and not (min(one, other) <= date <= max(one, other)) { return 0 }
  @move * 30
}

// Returns the legs under each of our numbers. The two shapes' legs differ in length, since a flight
// that had just the legs of another date would be right as it is.
pub fn Drawn.flights_on(self, date: Int, shift: Int) -> Map<Text, List<Text>> {
  stations = ["AAA", "BBB", "CCC", "DDD"]
  which = Int(@week[date.floor_mod(7)])
  var flights = Map<Text, List<Text>>(), number = "A0", here = 0
  var departs = @shapes[which].hour * 60 + shift
  for at, step in @shapes[which].steps {
    if step.is_new_flown { number = "A{at}" }
    next = here ^ step.onward
    (leaves, lands) = (calendar.time_text(departs), calendar.time_text(departs + 50 + which))
    flights.get_or_insert(number, []).push("{stations[here]} {leaves} {stations[next]} {lands}")
    here = next
    departs += step.wait * 60
  }

  flights
}

fn Drawn.joined_on(self, date: Int, shift: Int) -> Text {
  @flights_on(date, shift).values().flat_map(its_legs => its_legs).join(" / ")
}

pub fn row(number: Str, date: Int, its_legs: Str) -> Text {
  day = calendar.day_text(fixtures.first_day + date)
  "{number},{day},{day},1234567,{its_legs}"
}

pub fn Drawn.flown_rows(self, dates: [Int]) -> List<Text> {
  dates.flat_map(date => {
    @flights_on(date, @shift_on(date)).map((number, flown) => row(number, date, flown.join(" / ")))
  })
}

pub fn Drawn.sold_rows(self, dates: [Int]) -> List<Text> {
  dates.map(date => row("P1", date, @joined_on(date, 0)))
}

pub fn Drawn.dates(self, first: Int, end: Int) -> List<Int> {
  List.filled_by(end - first, step => first + step).filter(date => @runs_on(date))
}

pub fn Drawn.retimes(self, dates: [Int]) -> List<Text> {
  dates
    .filter(date => @shift_on(date) != 0)
    .map(date => row("P1", date, @joined_on(date, @shift_on(date))))
}

// Returns a row for each dated flight that's corrected, with its new legs.
pub fn corrected(
  operating: [Text],
  partner: [Text],
  is_agreed: Bool,
  window: Window = Window {},
) -> List<Text> {
  given = if is_agreed { List.filled_by(4, at => "A{at}") } else { [] }
  fixtures.check(operating, partner, window, given)
    .flat_map(fix => fix.period.days().map(day => {
      row(fix.number, day - fixtures.first_day, legs.itinerary_text(fix.update.now))
    }))
    .sorted()
}
