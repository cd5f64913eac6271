// The codeshare agreement, which says which of our legs each of the partner's numbers sells.
import ./legs { Station }
import ./numbers
import ./periods { Period }
import ./rows { Problem, Row }
import ./schedule { Service }
import ./timetable { Chain, DatedLeg, Flight, Timetable }
import ./window { Window }

const columns: [Str; 6] = ["flight", "operated_by", "from", "until", "days", "between"]

pub data Between { origin: Station, destination: Station }

// One row. It gives the partner's `number` the legs of our flight, on our own dates in the period.
pub data Term { number: Text, operated_by: Text, period: Period, between: Between? }

pub type Agreement {
  pub readonly terms: List<Term>,
  pub readonly named: Set<Text>,  // the partner's numbers
}
  claim every number: Text {
    @named.has(number) == @terms.any(term => term.number == number)
  }

fn parse_between(row: Row, text: Str) -> Between? {
  if text.is_empty() { return none }
  [some(origin), some(destination)] = text.words().map(legs.parse_station)
    else fail row.problem("\"{text}\" isn't two stations such as LHR SIN")
  Between { origin, destination }
}

pub fn parse(text: Str) -> Agreement {
  terms = rows.read(text, columns).map(row => {
    [number, operated_by, from, until, days, between] =
      row.cells else panic("a row has every column")
    Term {
      number: schedule.parse_number(row, number),
      operated_by: schedule.parse_number(row, operated_by),
      period: schedule.parse_period(row, from, until, days),
      between: parse_between(row, between),
    }
  })

  if terms.is_empty() {
    fail Problem { line: 1, message: "the agreement has no rows" }
  }

  Agreement { terms, named: Set.of(terms.map(term => term.number)) }
}

// Returns, in order, the partner's numbers that have a date in the window, and are neither in the
// agreement nor its placeholders.
pub fn Agreement.left_out(self, published: [Service], window: Window) -> List<Text> {
  inside = published.filter(service => not service.period.shared_with(window.period()).is_empty())
  listed = Set.of(inside.map(service => service.number))
  listed.keys().filter(number => numbers.checked_with(@named, number) is none).sorted()
}

// Returns the rows of our schedule whose numbers the agreement names.
pub fn Agreement.our_services(self, operating: [Service]) -> List<Service> {
  claim result
    == operating.filter(service => @terms.any(term => term.operated_by == service.number))

  operators = Set.of(@terms.map(term => term.operated_by))
  operating.filter(service => operators.has(service.number))
}

// Returns the rows of the partner's schedule that are checked.
pub fn Agreement.their_services(self, published: [Service]) -> List<Service> {
  published.filter(service => numbers.checked_with(@named, service.number) is not none)
}

// Returns a row of our schedule for each term that gives any of its legs, with just the dates on
// which it does. So the rows may overlap.
pub fn Agreement.given_rows(self, operating: [Service]) -> List<Service> {
  by_operator = @terms.group_by(term => term.operated_by)
  var given = List<Service>()
  for service in operating {
    terms = by_operator.get(service.number) else continue
    stops = legs.stops(service.itinerary)
    for term in terms {
      period = service.period.shared_with(term.period)
      calls = term.between is not some(ends)
        or (stops.find(ends.origin) is some(at) and stops[at + 1..].has(ends.destination))
      if calls and not period.is_empty() { given.push(Service { ..service, period }) }
    }
  }

  given
}

// Says that `first` is the flight's first departure from the one station, and `last` its next
// arrival at the other.
spec fn are_ends(
  between: Between,
  first: Int,
  last: Int,
  flight: Flight,
  dated: [DatedLeg],
) -> Bool {
  0 <= flight.first_leg <= first <= last < flight.end_leg <= dated.size
    and dated[first].local.origin == between.origin
    and dated[last].local.destination == between.destination
    and (every at in flight.first_leg..first { dated[at].local.origin != between.origin })
    and every at in first..last { dated[at].local.destination != between.destination }
}

spec fn is_between(leg: Int, between: Between?, flight: Flight, dated: [DatedLeg]) -> Bool {
  stations = between else return flight.first_leg <= leg < flight.end_leg
  any first in flight.first_leg..leg + 1 {
    any last in leg..flight.end_leg { are_ends(stations, first, last, flight, dated) }
  }
}

spec fn Term.gives(self, leg: Int, flight: Flight, operating: Timetable) -> Bool {
  flight.number == @operated_by
    and @period.has(flight.date)
    and is_between(leg, @between, flight, operating.legs)
}

spec fn any_gives(
  terms: [Term],
  number: Str,
  leg: Int,
  flight: Flight,
  operating: Timetable,
) -> Bool {
  any term in terms { term.number == number and term.gives(leg, flight, operating) }
}

// Says that some row gives this number the operating leg at `leg`.
pub spec fn Agreement.gives(self, number: Str, leg: Int, operating: Timetable) -> Bool {
  any flight in operating.flights { any_gives(@terms, number, leg, flight, operating) }
}

// Returns a flight's legs from its first departure from the one station to its next arrival at the
// other, if it has any.
fn legs_between(between: Between?, flight: Flight, operating: Timetable) -> Chain {
  claim every leg: Int {
    result.has(leg) == is_between(leg, between, flight, operating.legs)
  }

  Between { origin, destination } =
    between else return timetable.stretch(flight.first_leg, flight.end_leg)
  dated = operating.legs_of(flight)
  first = dated.find_where(leg => leg.local.origin == origin) else return []
  more = dated[first..].find_where(leg => leg.local.destination == destination) else return []
  start = flight.first_leg + first
  timetable.stretch(start, start + more + 1)
}

// Returns each of the partner's numbers, and the positions of the legs that it's given. This goes
// by our flights' dates and never by a row's, which may run until 9999.
pub fn Agreement.given(self, operating: Timetable) -> Map<Text, Set<Int>> {
  claim every number: Text {
    result.has(number) == @terms.any(term => term.number == number)
  }

  claim every number, positions in result {
    every leg: Int { positions.has(leg) == @gives(number, leg, operating) }
  }

  by_operator = @terms.group_by(term => term.operated_by)
  var given = Map.of(@terms, term => (term.number, Set<Int>()))
  for at, flight in operating.flights {
    invariant every number: Text { given.has(number) == @named.has(number) }
    invariant every number, positions in given {
      every leg: Int {
        positions.has(leg) == any done in 0..at {
          any_gives(@terms, number, leg, operating.flights[done], operating)
        }
      }
    }

    terms = by_operator.get(flight.number) else continue
    give(edit given, terms, flight, operating)
  }

  given
}

fn give(edit given: Map<Text, Set<Int>>, terms: [Term], flight: Flight, operating: Timetable) {
  proved require every term in terms { term.operated_by == flight.number }
  claim every number: Text { given.has(number) == (old given).has(number) }
  claim every number, positions in given {
    every leg: Int {
      positions.has(leg)
        == ((old given)[number].has(leg) or any_gives(terms, number, leg, flight, operating))
    }
  }

  for at, term in terms {
    invariant every number: Text { given.has(number) == (old given).has(number) }
    invariant every number, positions in given {
      every leg: Int {
        positions.has(leg)
          == ((old given)[number].has(leg)
            or any_gives(terms[..at], number, leg, flight, operating))
      }
    }

    if not term.period.has(flight.date) { continue }
    given[term.number].extend(legs_between(term.between, flight, operating))
  }
}
