// Pairs the partner's dated legs with operating ones, by route and time. The passes go from the
// surest kind of match to the loosest, and each sees only the legs that earlier ones left.
import ./legs { Leg, Station }
import ./nearest { Departure }
import ./timetable { DatedLeg, Flight, Timetable }

// A departure that moves by more than this is nearer to the next day's, or the last day's.
const max_shift_minutes = 12 * 60

// Legs are named by their positions in the two timetables.
pub type Pairing {
  operating: read Timetable,
  partner: read Timetable,
  pub readonly flown_as: List<Int?>,  // for each of the partner's legs, its operating leg
  pub readonly is_sold: List<Bool>,   // for each operating leg
}

pub fn pair(operating: Timetable, partner: Timetable) -> Pairing {
  var pairing = Pairing {
    operating,
    partner,
    flown_as: List.filled(partner.legs.size, none),
    is_sold: List.filled(operating.legs.size, false),
  }

  twins = find_twins(operating, partner)
  pairing.pair_identical_flights(twins)
  pairing.pair_fully_flown_flights(twins)
  pairing.pair_identical_legs(twins)
  pairing.pair_by_stops()
  pairing.pair_by_route()
  pairing.pair_by_journey()
  pairing
}

// Returns, for each of the partner's legs, the operating legs with the same route and times.
fn find_twins(operating: Timetable, partner: Timetable) -> List<List<Int>> {
  var by_leg = Map<Leg, List<Int>>()
  for at, leg in operating.legs { by_leg.get_or_insert(leg.local, []).push(at) }
  partner.legs.map(leg => if by_leg.get(leg.local) is some(twins) { copy twins } else { [] })
}

fn Pairing.link(edit self, published: Int, operated: Int) {
  require @flown_as[published] is none and not @is_sold[operated]

  @flown_as[published] = operated
  @is_sold[operated] = true
}

fn Pairing.link_flights(edit self, published: Flight, operated: Flight) {
  for step in 0..published.end_leg - published.first_leg {
    @link(published.first_leg + step, operated.first_leg + step)
  }
}

fn Pairing.is_unpaired(self, published: Flight) -> Bool {
  @flown_as[published.first_leg..published.end_leg].all(operated => operated is none)
}

fn Pairing.is_unsold(self, operated: Flight) -> Bool {
  not @is_sold[operated.first_leg..operated.end_leg].has(true)
}

fn Pairing.pair_identical_flights(edit self, twins: [List<Int>]) {
  for published in @partner.flights {
    twin = twins[published.first_leg].first_where(twin => {
      operated = @operating.flight_of(twin)
      @is_unsold(operated)
        and timetable.are_same(@partner.legs_of(published), @operating.legs_of(operated))
    })

    if twin is some(found) { @link_flights(published, @operating.flight_of(found)) }
  }
}

// These flights are right too, though the partner splits or joins the operating flights. They go
// before any flight that needs a correction anyway, which may list the same leg.
fn Pairing.pair_fully_flown_flights(edit self, twins: [List<Int>]) {
  var waiting = @partner.flights.filter(published => @is_unpaired(published))
  waiting.sort_by_int(published => published.first_leg - published.end_leg)  // Longest first.
  for published in waiting {
    var chosen = List<Int>()
    for leg in published.first_leg..published.end_leg {
      chosen.push(
        twins[leg].first_where(twin => not @is_sold[twin] and not chosen.has(twin)) else break
      )
    }

    if published.first_leg + chosen.size < published.end_leg { continue }
    for step, twin in chosen { @link(published.first_leg + step, twin) }
  }
}

fn Pairing.pair_identical_legs(edit self, twins: [List<Int>]) {
  for leg, its_twins in twins {
    if @flown_as[leg] is none and its_twins.first_where(twin => not @is_sold[twin]) is some(twin) {
      @link(leg, twin)
    }
  }
}

// Departures that may be paired with each other.
data Group { published: List<Departure> = [], operated: List<Departure> = [] }

fn Group.pairs(self) -> List<nearest.Pair> {
  nearest.pair(@published, @operated, max_shift_minutes)
}

fn stops(dated: [DatedLeg]) -> List<Station> { legs.stops(dated.map(leg => leg.local)) }

// Pairing whole flights keeps a retimed flight's legs together, where one of them is now nearer to
// some other flight on its route.
fn Pairing.pair_by_stops(edit self) {
  var groups = Map<List<Station>, Group>()
  for id, published in @partner.flights {
    if not @is_unpaired(published) { continue }
    dated = @partner.legs_of(published)
    edit group = groups.get_or_insert(stops(dated), Group {})
    group.published.push(Departure { time: dated[0].local.departs, id })
  }

  for id, operated in @operating.flights {
    if not @is_unsold(operated) { continue }
    dated = @operating.legs_of(operated)
    edit group = groups.get(stops(dated)) else continue
    group.operated.push(Departure { time: dated[0].local.departs, id })
  }

  for _, group in groups {
    for found in group.pairs() {
      @link_flights(@partner.flights[found.published], @operating.flights[found.operated])
    }
  }
}

fn Pairing.pair_by_route(edit self) {
  var groups = Map<(Station, Station), Group>()
  for id, leg in @partner.legs {
    if @flown_as[id] is not none { continue }
    edit group = groups.get_or_insert((leg.local.origin, leg.local.destination), Group {})
    group.published.push(Departure { time: leg.local.departs, id })
  }

  for id, leg in @operating.legs {
    if @is_sold[id] { continue }
    edit group = groups.get((leg.local.origin, leg.local.destination)) else continue
    group.operated.push(Departure { time: leg.local.departs, id })
  }

  for _, group in groups {
    for found in group.pairs() { @link(found.published, found.operated) }
  }
}

// Flights with no leg in common are still the same service if both carry passengers between the
// same two stations. This pairs the legs on which those passengers board.
fn Pairing.pair_by_journey(edit self) {
  var groups = Map<(Station, Station), Group>()
  for published in @partner.flights {
    if not @is_unpaired(published) { continue }
    for id in published.first_leg..published.end_leg {
      boarding = @partner.legs[id].local
      for leaving in @partner.legs[id..published.end_leg] {
        edit group = groups.get_or_insert((boarding.origin, leaving.local.destination), Group {})
        group.published.push(Departure { time: boarding.departs, id })
      }
    }
  }

  for id, boarding in @operating.legs {
    for leaving in id..@operating.flight_of(id).end_leg {
      if @is_sold[leaving] { break }
      journey = (boarding.local.origin, @operating.legs[leaving].local.destination)
      edit group = groups.get(journey) else continue
      group.operated.push(Departure { time: boarding.local.departs, id })
    }
  }

  // A flight is in a group for each of its journeys, so it may have been paired in the meantime.
  for _, group in groups {
    for found in group.pairs() {
      if @is_unpaired(@partner.flight_of(found.published)) and not @is_sold[found.operated] {
        @link(found.published, found.operated)
      }
    }
  }
}
