// Learns which number the partner usually gives to each operating flight. Neither file says, but
// the dates on which the two agree do, unless there's an agreement to go by.
import ./legs { Leg, Station }
import ./schedule { FlightDate }
import ./timetable { Chain, Flight, Route, Timetable, route }

// Only the partner can give a new flight its real number. `tries` counts from 1.
pub fn placeholder(number: Str, tries: Int) -> Text {
  if tries == 1 { "NEW-{number}" } else { "NEW-{number}-{tries}" }
}

// Returns the one of an agreement's numbers that a flight under `number` is checked with. That's
// itself if it's named, or else the longest whose placeholder it is.
pub fn checked_with(named: Set<Text>, number: Str) -> Text? {
  claim if named.has(number) { result == number }
  claim if result is some(agreed) {
    named.has(agreed)
      and (number == agreed
        or any tries: Int { tries >= 1 and number == placeholder(agreed, tries) })
  }

  if named.has(number) { return number }
  rest = try number.strip_prefix("NEW-")
  prove number == placeholder(rest, 1)
  if named.has(rest) { return rest }
  (stem, digits) = rest.cut_last('-')
  tries = try (try digits).to_int()
  if named.has(stem) and tries > 1 and placeholder(stem, tries) == number { stem } else { none }
}

// The number that's being checked, of all those that an agreement names.
pub data Agreed { number: Text, named: read Set<Text> }

pub fn Agreed.covers(self, number: Str) -> Bool { checked_with(@named, number) == @number }

// Returns `wanted` if a flight can be added under it, and otherwise the first placeholder that's
// free on its date. Placeholders are made from the agreed number, or else from our `operator`.
pub fn first_free(
  wanted: FlightDate,
  operator: Str,
  agreed: Agreed?,
  taken: Set<FlightDate>,
) -> FlightDate {
  claim result.date == wanted.date and not taken.has(result)
  claim if agreed is some(own) { own.covers(result.number) }

  // A placeholder may belong to another of the agreement's numbers.
  var flight = copy wanted, tries = 0
  while taken.has(flight) or (agreed is some(own) and not own.covers(flight.number)) {
    tries += 1
    flight.number = placeholder(agreed?.number else operator, tries)
  }

  flight
}

// How many times each of the partner's numbers was seen.
type Tally = Map<Text, Int>

// Tells a flight's legs apart. `repeats` counts the earlier ones on the same route.
data Sector { origin: Station, destination: Station, repeats: Int }

// The legs of one flight may be sold under different numbers, so each has its own tally.
data Sightings {
  overall: Tally = Map(),
  by_origin: Map<Station, Tally> = Map(),
  by_sector: Map<Sector, Tally> = Map(),
}

// Legs are named by their positions in the operating timetable.
pub type UsualNumbers {
  operating: read Timetable,
  agreed: Text?,  // the usual number of every leg, whatever has been seen
  by_operating_number: Map<Text, Sightings> = Map(),
}

pub fn UsualNumbers.new(operating: Timetable, agreed: Agreed?) -> UsualNumbers {
  from operating

  UsualNumbers { operating, agreed: agreed?.number }
}

fn UsualNumbers.sector(self, operated: Int) -> Sector {
  Leg { origin, destination, .. } = @operating.legs[operated].local
  earlier = @operating.legs[@operating.flight_of(operated).first_leg..operated]
  repeats =
    earlier.count(leg => leg.local.origin == origin and leg.local.destination == destination)
  Sector { origin, destination, repeats }
}

pub fn UsualNumbers.note(edit self, number: Str, operated: Int) {
  sector = @sector(operated)
  edit seen =
    @by_operating_number.get_or_insert(@operating.flight_of(operated).number, Sightings {})
  seen.overall.increment(number)
  seen.by_origin.get_or_insert(sector.origin, Map()).increment(number)
  seen.by_sector.get_or_insert(sector, Map()).increment(number)
}

// An operating leg that one of the partner's flights should sell. `route` is the one that the
// flight lists in its place, which is the leg's own unless the flight is rerouted.
data Sale { leg: Int, route: Route, is_correction: Bool }

fn sales_of(flight: Flight, chain: [Int], operating: Timetable, partner: Timetable) -> List<Sale> {
  published = partner.legs_of(flight)
  replaced =
    published.first_where(listed => chain.all(leg => route(operating.legs[leg]) != route(listed)))
  chain.map(leg => {
    flown = operating.legs[leg]
    listed = published.first_where(listed => route(listed) == route(flown)) else replaced else flown
    Sale {
      leg,
      route: route(listed),
      is_correction: published.all(own => own.local != flown.local),
    }
  })
}

// Learns from the legs that each flight has kept, since a pair that's given up shows nothing.
pub fn learn(
  operating: Timetable,
  partner: Timetable,
  chains: [Chain],
  agreed: Agreed?,
) -> UsualNumbers {
  from operating

  var usual = UsualNumbers(operating, agreed)
  for flights in partner.flights.chunks_by(flight => flight.number[..]) {
    usual.note_sales(flights[0].number, flights.flat_map(flight => {
      sales_of(flight, chains[partner.legs[flight.first_leg].flight], operating, partner)
    }))
  }

  usual
}

// Takes all of one number's sales. Being corrected to a flight doesn't count, if the number sells
// another on that route on more dates.
fn UsualNumbers.note_sales(edit self, number: Str, sales: [Sale]) {
  operating = @operating
  for _, on_route in sales.group_by(sale => sale.route) {
    var dates = Map<Text, Int>()
    for same in on_route.chunks_by(sale => operating.legs[sale.leg].flight) {
      dates.increment(operating.flight_of(same[0].leg).number)
    }

    most = dates.values().max()
    for sale in on_route {
      if not sale.is_correction or dates[operating.flight_of(sale.leg).number] == most {
        @note(number, sale.leg)
      }
    }
  }
}

// A tie goes to the number that was seen first.
fn commonest(tally: Tally) -> Text? {
  var best: Text? = none, most = 0
  for number, count in tally {
    if count > most {
      best = number
      most = count
    }
  }

  best
}

// Returns the number under which this leg of its flight is sold on other dates. A leg that
// was never seen takes after those that left the same station.
pub fn UsualNumbers.seen_as(self, operated: Int) -> Text? {
  seen = try @by_operating_number.get(@operating.flight_of(operated).number)
  sector = @sector(operated)
  commonest(seen.by_sector.get(sector) else try seen.by_origin.get(sector.origin))
}

pub fn UsualNumbers.of_leg(self, operated: Int) -> Text? { @agreed else @seen_as(operated) }

// Returns true if two legs are sold under different numbers on other dates, as they may be under an
// agreed number and its placeholder.
pub fn UsualNumbers.are_sold_apart(self, one: Int, other: Int) -> Bool {
  @seen_as(one) is some(this) and @seen_as(other) is some(that) and this != that
}

// Falls back on the flight's other legs, if this one was never seen.
pub fn UsualNumbers.likeliest(self, operated: Int) -> Text? {
  if @agreed is some(number) { return number }
  seen = try @by_operating_number.get(@operating.flight_of(operated).number)
  @of_leg(operated) else commonest(seen.overall)
}
