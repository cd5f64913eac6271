// The codeshare agreement, which says which of our legs each of the partner's numbers sells.
import ./legs { Station }
import ./numbers
import ./periods { Period }
import ./rows { Problem, Row }
import ./schedule { Service }
import ./timetable { Chain, Flight, Timetable }

const columns: [Str; 6] = ["flight", "operated_by", "from", "until", "days", "between"]

pub data Between { origin: Station, destination: Station }

// One row. It gives the partner's `number` the legs of our flight, on our own dates in the period.
pub data Term { number: Text, operated_by: Text, period: Period, between: Between? }

pub type Agreement { pub readonly terms: List<Term> }

fn parse_between(row: Row, text: Str) -> Between? {
  if text.is_empty() { return none }
  [some(origin), some(destination)] = text.words().map(legs.parse_station)
    else fail row.problem("\"{text}\" isn't two stations such as LHR SIN")
  Between { origin, destination }
}

pub fn parse(text: Str) -> Agreement {
  terms = rows.read(text, columns).map(row => {
    [number, operated_by, from, until, days, between] =
      row.cells else panic("a row has every column")
    Term {
      number: schedule.parse_number(row, number),
      operated_by: schedule.parse_number(row, operated_by),
      period: schedule.parse_period(row, from, until, days),
      between: parse_between(row, between),
    }
  })

  if terms.is_empty() {
    fail Problem { line: 1, message: "the agreement has no rows" }
  }

  Agreement { terms }
}

pub fn Agreement.partner_numbers(self) -> Set<Text> { Set.of(@terms.map(term => term.number)) }

// Returns the partner's numbers that are neither in the agreement nor its placeholders, in order.
pub fn Agreement.left_out(self, published: [Service]) -> List<Text> {
  named = @partner_numbers()
  listed = Set.of(published.map(service => service.number))
  listed.keys().filter(number => numbers.checked_with(named, number) is none).sorted()
}

// Returns the rows of our schedule whose numbers the agreement names.
pub fn Agreement.our_services(self, operating: [Service]) -> List<Service> {
  named = Set.of(@terms.map(term => term.operated_by))
  operating.filter(service => named.has(service.number))
}

// Returns a flight's legs from its first departure from the one station to its next arrival at the
// other, if it has any.
fn legs_between(between: Between?, flight: Flight, operating: Timetable) -> Chain {
  Between { origin, destination } =
    between else return timetable.stretch(flight.first_leg, flight.end_leg)
  dated = operating.legs_of(flight)
  first = dated.find_where(leg => leg.local.origin == origin) else return []
  more = dated[first..].find_where(leg => leg.local.destination == destination) else return []
  timetable.stretch(flight.first_leg + first, flight.first_leg + first + more + 1)
}

// Returns each of the partner's numbers, and the positions of the legs that it's given. This goes
// by our flights' dates and never by a row's, which may run until 9999.
pub fn Agreement.given(self, operating: Timetable) -> Map<Text, Set<Int>> {
  by_operator = @terms.group_by(term => term.operated_by)
  var given = Map.of(@terms, term => (term.number, Set<Int>()))
  for flight in operating.flights {
    terms = by_operator.get(flight.number) else continue
    for term in terms {
      if not term.period.has(flight.date) { continue }
      given[term.number].extend(legs_between(term.between, flight, operating))
    }
  }

  given
}
