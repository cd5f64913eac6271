// Pairs the partner's dated legs with operating ones, by route and time. The passes go from the
// surest kind of match to the loosest, and each sees only the legs that earlier ones left.
import ./legs { Leg, Station }
import ./nearest { Departure }
import ./numbers { UsualNumbers }
import ./timetable { Flight, Timetable, stops }

// A departure that moves by more than this is nearer to the next day's, or the last day's.
const max_shift_minutes = 12 * 60

// Legs are named by their positions in the two timetables.
pub type Pairing {
  operating: read Timetable,
  partner: read Timetable,
  usual: UsualNumbers,
  pub readonly flown_as: List<Int?>,   // for each of the partner's legs, its operating leg
  pub readonly is_sold: List<Bool>,    // for each operating leg
  pub readonly shared_legs: Set<Leg>,  // those that several aircraft fly
}

// Which of the partner's flights a pass may pair with an operating leg.
type Scope = usual_number | any_number

pub fn pair(operating: Timetable, partner: Timetable) -> Pairing {
  var by_leg = Map<Leg, List<Int>>()
  for at, leg in operating.legs { by_leg.get_or_insert(leg.local, []).push(at) }

  // A published leg's twins are the operating legs with the same route and times.
  var twins = List<[Int]>()
  for leg in partner.legs {
    twins.push(if by_leg.get(leg.local) is some(same) { same[..] } else { [] })
  }

  // A leg with several twins doesn't show which of them its number belongs to.
  var usual = UsualNumbers(operating, partner)
  for published, its_twins in twins {
    if its_twins is [operated] { usual.note(published, operated) }
  }

  var pairing = Pairing {
    operating,
    partner,
    usual,
    flown_as: List.filled(partner.legs.size, none),
    is_sold: List.filled(operating.legs.size, false),
    shared_legs: Set.of(by_leg.filter_map((leg, same) => if same.size > 1 { leg } else { none })),
  }

  for scope in Scope.all { pairing.pair_identical_flights(twins, scope) }
  for scope in Scope.all { pairing.pair_fully_flown_flights(twins, scope) }
  for scope in Scope.all { pairing.pair_identical_legs(twins, scope) }
  for scope in Scope.all {
    pairing.pair_by_stops(scope)
    pairing.pair_by_route(scope)
    pairing.pair_by_journey(scope)
  }

  pairing
}

fn Pairing.link(edit self, published: Int, operated: Int) {
  require @flown_as[published] is none and not @is_sold[operated]

  @flown_as[published] = operated
  @is_sold[operated] = true
}

fn Pairing.link_flights(edit self, published: Flight, operated: Flight) {
  for step in 0..published.end_leg - published.first_leg {
    @link(published.first_leg + step, operated.first_leg + step)
  }
}

fn Pairing.is_unpaired(self, published: Flight) -> Bool {
  @flown_as[published.first_leg..published.end_leg].all(operated => operated is none)
}

fn Pairing.is_unsold(self, operated: Flight) -> Bool {
  not @is_sold[operated.first_leg..operated.end_leg].has(true)
}

fn Pairing.is_available(self, operated: Int, seller: Flight, scope: Scope) -> Bool {
  not @is_sold[operated] and (scope is :any_number or @usual.likeliest(operated) == seller.number)
}

fn Pairing.pair_identical_flights(edit self, twins: [[Int]], scope: Scope) {
  for published in @partner.flights {
    if not @is_unpaired(published) { continue }
    twin = twins[published.first_leg].first_where(twin => {
      operated = @operating.flight_of(twin)
      @is_available(twin, published, scope)
        and timetable.are_same(@partner.legs_of(published), @operating.legs_of(operated))
    })

    if twin is some(found) { @link_flights(published, @operating.flight_of(found)) }
  }
}

// These flights are right too, though the partner splits or joins the operating flights. They go
// before any flight that needs a correction anyway, which may list the same leg.
fn Pairing.pair_fully_flown_flights(edit self, twins: [[Int]], scope: Scope) {
  var waiting = @partner.flights.filter(published => @is_unpaired(published))
  waiting.sort_by_int(published => published.first_leg - published.end_leg)  // Longest first.
  for published in waiting {
    var chosen = List<Int>()
    for its_twins in twins[published.first_leg..published.end_leg] {
      twin = its_twins.first_where(twin => {
        @is_available(twin, published, scope) and not chosen.has(twin)
      })

      chosen.push(twin else break)
    }

    if published.first_leg + chosen.size < published.end_leg { continue }
    for step, twin in chosen { @link(published.first_leg + step, twin) }
  }
}

fn Pairing.pair_identical_legs(edit self, twins: [[Int]], scope: Scope) {
  for leg, its_twins in twins {
    if @flown_as[leg] is not none { continue }
    twin = its_twins.first_where(twin => @is_available(twin, @partner.flight_of(leg), scope))
    if twin is some(found) { @link(leg, found) }
  }
}

// Departures that may be paired with each other.
pub data Group { published: List<Departure> = [], operated: List<Departure> = [] }

pub fn Group.pairs(self) -> List<nearest.Pair> {
  nearest.pair(@published, @operated, max_shift_minutes)
}

// The number that two legs must have in common to be paired, if the scope asks for one.
fn Pairing.published_number(self, leg: Int, scope: Scope) -> Text? {
  if scope is :usual_number { @partner.flight_of(leg).number } else { none }
}

fn Pairing.operated_number(self, leg: Int, scope: Scope) -> Text? {
  if scope is :usual_number { @usual.likeliest(leg) } else { none }
}

// Pairing whole flights keeps a retimed flight's legs together, where one of them is now nearer to
// some other flight on its route.
fn Pairing.pair_by_stops(edit self, scope: Scope) {
  var groups = Map<(List<Station>, Text?), Group>()
  for id, published in @partner.flights {
    if not @is_unpaired(published) { continue }
    dated = @partner.legs_of(published)
    edit group =
      groups.get_or_insert((stops(dated), @published_number(published.first_leg, scope)), Group {})
    group.published.push(Departure { time: dated[0].local.departs, id })
  }

  for id, operated in @operating.flights {
    if not @is_unsold(operated) { continue }
    dated = @operating.legs_of(operated)
    edit group =
      groups.get((stops(dated), @operated_number(operated.first_leg, scope))) else continue
    group.operated.push(Departure { time: dated[0].local.departs, id })
  }

  for _, group in groups {
    for found in group.pairs() {
      @link_flights(@partner.flights[found.published], @operating.flights[found.operated])
    }
  }
}

// Travel between two stations, on one of the partner's flight numbers or else on any.
data Journey { origin: Station, destination: Station, number: Text? }

fn Pairing.published_journey(self, boarding: Int, leaving: Int, scope: Scope) -> Journey {
  Journey {
    origin: @partner.legs[boarding].local.origin,
    destination: @partner.legs[leaving].local.destination,
    number: @published_number(boarding, scope),
  }
}

fn Pairing.operated_journey(self, boarding: Int, leaving: Int, scope: Scope) -> Journey {
  Journey {
    origin: @operating.legs[boarding].local.origin,
    destination: @operating.legs[leaving].local.destination,
    number: @operated_number(boarding, scope),
  }
}

fn Pairing.pair_by_route(edit self, scope: Scope) {
  var groups = Map<Journey, Group>()
  for id, leg in @partner.legs {
    if @flown_as[id] is not none { continue }
    edit group = groups.get_or_insert(@published_journey(id, id, scope), Group {})
    group.published.push(Departure { time: leg.local.departs, id })
  }

  for id, leg in @operating.legs {
    if @is_sold[id] { continue }
    edit group = groups.get(@operated_journey(id, id, scope)) else continue
    group.operated.push(Departure { time: leg.local.departs, id })
  }

  for _, group in groups {
    for found in group.pairs() { @link(found.published, found.operated) }
  }
}

// Flights with no leg in common are still the same service if both carry passengers between the
// same two stations. This pairs the legs on which those passengers board.
fn Pairing.pair_by_journey(edit self, scope: Scope) {
  var groups = Map<Journey, Group>()
  for published in @partner.flights {
    if not @is_unpaired(published) { continue }
    for id in published.first_leg..published.end_leg {
      for leaving in id..published.end_leg {
        edit group = groups.get_or_insert(@published_journey(id, leaving, scope), Group {})
        group.published.push(Departure { time: @partner.legs[id].local.departs, id })
      }
    }
  }

  for id, boarding in @operating.legs {
    for leaving in id..@operating.flight_of(id).end_leg {
      if @is_sold[leaving] { break }
      edit group = groups.get(@operated_journey(id, leaving, scope)) else continue
      group.operated.push(Departure { time: boarding.local.departs, id })
    }
  }

  // A flight is in a group for each of its journeys, and twice in one if it visits a station twice.
  for _, edit group in groups {
    group.published.retain(departure => @is_unpaired(@partner.flight_of(departure.id)))
    group.operated.retain(departure => not @is_sold[departure.id])
    for found in group.pairs() {
      if @is_unpaired(@partner.flight_of(found.published)) and not @is_sold[found.operated] {
        @link(found.published, found.operated)
      }
    }
  }
}
