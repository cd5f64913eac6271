// Expands a schedule into dated flights and legs.
//
// Legs are compared by what the stations' clocks show. Every instant has one such reading, while a
// reading in the hour that the clocks go back stands for two instants, and is right for either.
import ./calendar { Day, Minute }
import ./clocks { Clocks }
import ./legs { Itinerary, Leg, Station }
import ./rows { Problem }
import ./schedule { FlightDate, Service }

pub type Side = operating | partner

// Its legs are those of the timetable from `first_leg` up to `end_leg`.
pub data Flight { number: Text, date: Day, first_leg: Int, end_leg: Int }

pub fn Flight.key(self) -> FlightDate { FlightDate { number: @number, date: @date } }

pub fn Flight.chain(self) -> Chain { stretch(@first_leg, @end_leg) }

pub spec fn Flight.is_on(self, number: Str, date: Day) -> Bool {
  @number == number and @date == date
}

// Times count from 1970. `partner_time` is the same leg in the partner's way of writing times.
// Only an operating leg has `universal` times, since the partner's may be impossible.
pub data DatedLeg { flight: Int, local: Leg, partner_time: Leg, universal: Leg? }

pub type Timetable {
  pub readonly flights: List<Flight> = [],
  pub readonly legs: List<DatedLeg> = [],
}
  claim every flight in @flights { 0 <= flight.first_leg < flight.end_leg <= @legs.size }
  claim every at, leg in @legs {
    0 <= leg.flight < @flights.size
      and @flights[leg.flight].first_leg <= at < @flights[leg.flight].end_leg
  }
  claim every at, flight in @flights {
    every leg in flight.first_leg..flight.end_leg { @legs[leg].flight == at }
  }

// Operating legs that follow one another, by their positions in the timetable.
pub type Chain = List<Int>

pub fn stretch(first: Int, end: Int) -> Chain {
  claim every leg: Int { result.has(leg) == (first <= leg < end) }

  List.filled_by(end - first, step => first + step)
}

// A leg as claims see it, with no limit on its times.
pub spec data Hop { origin: Station, departs: Int, destination: Station, arrives: Int }

// A leg's times, moved by `minutes`.
pub spec fn hop(leg: Leg, minutes: Int) -> Hop {
  Hop {
    origin: leg.origin,
    departs: leg.departs + minutes,
    destination: leg.destination,
    arrives: leg.arrives + minutes,
  }
}

// What the stations' clocks show for a leg that's written in local or in universal time.
pub spec fn on_clocks(written: Hop, is_local: Bool, clocks: Clocks) -> Hop {
  if is_local { return written }
  Hop {
    ..written,
    departs: clocks.show(written.origin, written.departs),
    arrives: clocks.show(written.destination, written.arrives),
  }
}

spec fn hops_on(service: Service, date: Int, is_local: Bool, clocks: Clocks) -> [Hop] {
  service.itinerary.map(leg => on_clocks(hop(leg, date * 24 * 60), is_local, clocks))
}

spec fn hops_of(service: Service, is_local: Bool, clocks: Clocks) -> [Hop] {
  service.period.dates().flat_map(date => hops_on(service, date, is_local, clocks))
}

// What a schedule means: each leg of each row on each of its dates, as the stations' clocks show
// it.
pub spec fn meaning(services: [Service], is_local: Bool, clocks: Clocks) -> [Hop] {
  services.flat_map(service => hops_of(service, is_local, clocks))
}

pub spec fn Timetable.hops(self) -> [Hop] { @legs.map(leg => hop(leg.local, 0)) }

spec fn is_from(
  flight: Flight,
  dated: [DatedLeg],
  service: Service,
  is_local: Bool,
  clocks: Clocks,
) -> Bool {
  schedule.runs(service, flight.number, flight.date)
    and 0 <= flight.first_leg
    and flight.first_leg + service.itinerary.size == flight.end_leg <= dated.size
    and every step, leg in service.itinerary {
      hop(dated[flight.first_leg + step].local, 0)
        == on_clocks(hop(leg, flight.date * 24 * 60), is_local, clocks)
    }
}

// Says that no two flights have the same number and date.
pub spec fn Timetable.has_each_once(self) -> Bool {
  every later, flight in @flights {
    every earlier in 0..later { not @flights[earlier].is_on(flight.number, flight.date) }
  }
}

// How many times the timetable has a leg with these stations and local times.
pub spec fn Timetable.count_of(self, local: Leg) -> Int { @legs.count(leg => leg.local == local) }

// Says that each leg's `partner_time` is its `local` time, written the partner's way.
pub spec fn Timetable.follows(self, local_side: Side, clocks: Clocks) -> Bool {
  every leg in @legs {
    is_reading(leg.local, leg.partner_time, local_side is :partner, clocks)
  }
}

pub spec fn is_reading(local: Leg, written: Leg, is_local: Bool, clocks: Clocks) -> Bool {
  hop(local, 0) == on_clocks(hop(written, 0), is_local, clocks)
}

spec fn are_readings(local: [Leg], written: [Leg], is_local: Bool, clocks: Clocks) -> Bool {
  local.size == written.size
    and every at in 0..local.size { is_reading(local[at], written[at], is_local, clocks) }
}

pub fn Timetable.legs_of(self, flight: Flight) -> [DatedLeg] {
  @legs[flight.first_leg..flight.end_leg]
}

pub fn Timetable.flight_of(self, leg: Int) -> read Flight { @flights[@legs[leg].flight] }

pub fn Timetable.is_whole_flight(self, chain: [Int]) -> Bool {
  chain == @flight_of(chain[0]).chain()
}

// Returns true if the legs operate under more than one number.
pub fn Timetable.joins_flights(self, chain: [Int]) -> Bool {
  chain.any(leg => @flight_of(leg).number != @flight_of(chain[0]).number)
}

// Returns a timetable of just the legs at these positions. A flight is cut in two where legs are
// left out of its middle.
pub fn Timetable.only(self, positions: Set<Int>) -> Timetable {
  claim result.legs.size == positions.size
  claim every at, leg in positions.keys().sorted() {
    0 <= leg < @legs.size
      and result.legs[at] == DatedLeg { ..@legs[leg], flight: result.legs[at].flight }
  }

  var flights = List<Flight>(), kept = List<DatedLeg>()
  in_order = positions.keys().sorted()
  for at, leg in in_order {
    flight = @flight_of(leg)
    if at == 0 or in_order[at - 1] != leg - 1 or leg == flight.first_leg {
      flights.push(Flight { ..flight, first_leg: at, end_leg: at + 1 })
    } else {
      flights[flights.size - 1].end_leg += 1
    }

    kept.push(DatedLeg { ..@legs[leg], flight: flights.size - 1 })
  }

  Timetable { flights, legs: kept }
}

// Compares two operating legs. Local times won't do, since they're out of order in the hour that
// the clocks go back.
pub fn Timetable.lands_in_time(self, inbound: Int, outbound: Int) -> Bool {
  landing = @legs[inbound].universal else panic("it's an operating leg")
  onward = @legs[outbound].universal else panic("it's an operating leg")
  landing.arrives <= onward.departs
}

pub fn Timetable.can_be_flown(self, chain: [Int]) -> Bool {
  claim result or any step in 1..chain.size {
    0 <= chain[step - 1] < @legs.size
      and 0 <= chain[step] < @legs.size
      and @legs[chain[step - 1]].universal is some(landing)
      and @legs[chain[step]].universal is some(onward)
      and onward.departs < landing.arrives
  }

  for step in 1..chain.size {
    if not @lands_in_time(chain[step - 1], chain[step]) { return false }
  }

  true
}

pub fn are_same(these: [DatedLeg], those: [DatedLeg]) -> Bool {
  claim result
    == (these.size == those.size
      and every at in 0..these.size { these[at].local == those[at].local })

  if these.size != those.size { return false }
  for at, leg in these {
    if leg.local != those[at].local { return false }
  }

  true
}

pub type Route = (Station, Station)

pub fn route(leg: DatedLeg) -> Route { (leg.local.origin, leg.local.destination) }

pub fn stops(dated: [DatedLeg]) -> List<Station> { legs.stops(dated.map(leg => leg.local)) }

// Returns the legs as the partner would write them for a flight on `date`.
pub fn itinerary(dated: [DatedLeg], date: Day) -> Itinerary {
  claim result.size == dated.size
  claim every at, leg in dated { hop(result[at], date * 24 * 60) == hop(leg.partner_time, 0) }

  dated.map(leg => leg.partner_time.later_by(-calendar.midnight(date)))
}

type TimeError =
  | no_offset(Station)
  | skipped(Station, Minute)
  | out_of_order(Station)
  | outside_calendar

TimeError is Shown {
  fn text(self) -> Text {
    match self {
      :no_offset(station) => "the clock tables give no offset for {station}"
      :skipped(station, time) => "the clocks at {station} skip {calendar.time_of_day_text(time)}"
      :out_of_order(station) => "the time at {station} is too early (is a +1 missing?)"
      :outside_calendar => "a time is outside the years 0 to 9999"
    }
  }
}

fn TimeError.problem(self, service: Service, date: Day) -> Problem {
  Problem { line: service.line, message: "{service.number} on {calendar.day_text(date)}: {self}" }
}

// Returns true if `expand` would accept the row on this date.
pub fn can_expand(
  service: Service,
  date: Day,
  side: Side,
  local_side: Side,
  clocks: Clocks,
) -> Bool {
  _ = convert(written_on(service, date), side, local_side, clocks) catch _ { return false }
  true
}

// Fails if an operating row's times are out of order on its first date. In universal time, that
// shows without any offsets.
pub fn refuse_out_of_order(service: Service, local_side: Side, clocks: Clocks) {
  date = service.period.first() else return
  written = written_on(service, date)
  {
    check_flyable(
      if local_side is :operating { to_universal(written, clocks) } else { written },
      written,
    )
  } catch e {
    if e is :out_of_order(_) { fail e.problem(service, date) }
  }
}

fn written_on(service: Service, date: Day) -> List<Leg> {
  service.itinerary.map(leg => leg.later_by(calendar.midnight(date)))
}

// `side` says whose schedule this is, and `local_side` which of the two is in local time.
pub fn expand(services: [Service], side: Side, local_side: Side, clocks: Clocks) -> Timetable {
  claim if succeeds {
    result.hops() == meaning(services, side == local_side, clocks)
  }

  claim if succeeds { result.follows(local_side, clocks) }
  claim if succeeds and schedule.run_once(services) { result.has_each_once() }

  // Each flight has the legs that a row gives its number on its date.
  claim if succeeds {
    every flight in result.flights {
      any service in services {
        is_from(flight, result.legs, service, side == local_side, clocks)
      }
    }
  }

  var timetable = Timetable {}
  for at, service in services {
    invariant every flight in timetable.flights {
      any done in 0..at {
        is_from(flight, timetable.legs, services[done], side == local_side, clocks)
      }
    }

    timetable.add_service(service, side, local_side, clocks)
  }

  timetable
}

// Says that this is `earlier` followed by flights of the service, each on a later date.
spec fn Timetable.adds_flights_of(self, service: Service, earlier: Timetable) -> Bool {
  earlier.flights.is_prefix_of(@flights) and every at in earlier.flights.size..@flights.size {
    schedule.runs(service, @flights[at].number, @flights[at].date)
      and every before in earlier.flights.size..at { @flights[before].date < @flights[at].date }
  }
}

fn Timetable.add_service(
  edit self,
  service: Service,
  side: Side,
  local_side: Side,
  clocks: Clocks,
) {
  claim if succeeds {
    @hops() == (old self).hops() + hops_of(service, side == local_side, clocks)
  }

  claim if succeeds and (old self).follows(local_side, clocks) { @follows(local_side, clocks) }
  claim if succeeds { @adds_flights_of(service, old self) }
  claim if succeeds {
    (old @legs).is_prefix_of(@legs) and every added in (old @flights).size..@flights.size {
      is_from(@flights[added], @legs, service, side == local_side, clocks)
    }
  }

  dates = service.period.days()
  spec numbers = service.period.dates()
  for at, date in dates {
    invariant @hops()
      == (old self).hops()
        + numbers[..at].flat_map(done => hops_on(service, done, side == local_side, clocks))
    invariant @flights.size == (old @flights).size + at and (old @flights).is_prefix_of(@flights)
    invariant every added in (old @flights).size..@flights.size {
      @flights[added].is_on(service.number, dates[added - (old @flights).size])
        and is_from(@flights[added], @legs, service, side == local_side, clocks)
    }

    written = written_on(service, date)
    (local, partner_time, universal) = convert(written, side, local_side, clocks) catch e {
      fail e.problem(service, date)
    }

    @add_flight(service.number, date, local, partner_time, universal)
  }
}

fn Timetable.add_flight(
  edit self,
  number: Str,
  date: Day,
  local: [Leg],
  partner_time: [Leg],
  universal: [Leg],
) {
  require 0 < local.size == partner_time.size
  claim @hops() == (old self).hops() + local.map(leg => hop(leg, 0))
  claim @legs.size == (old @legs).size + local.size and (old @legs).is_prefix_of(@legs)
  claim every at in 0..local.size {
    @legs[(old @legs).size + at].local == local[at]
      and @legs[(old @legs).size + at].partner_time == partner_time[at]
  }

  claim @flights.size == (old @flights).size + 1 and (old @flights).is_prefix_of(@flights)
  claim @flights.last() is some(added)
    and added.is_on(number, date)
    and added.first_leg == (old @legs).size
    and added.end_leg == @legs.size

  flight = @flights.size
  first_leg = @legs.size
  for at, leg in local {
    @legs.push(DatedLeg {
      flight,
      local: leg,
      partner_time: partner_time[at],
      universal: universal.get(at),
    })
  }

  @flights.push(Flight { number, date, first_leg, end_leg: @legs.size })
}

// Returns the legs in local time, in the partner's, and if they operate, in universal time. Only
// the operating schedule has to be possible to fly, since an impossible time in the partner's copy
// is one more thing to correct.
fn convert(
  written: [Leg],
  side: Side,
  local_side: Side,
  clocks: Clocks,
) -> (List<Leg>, List<Leg>, List<Leg>) {
  claim if succeeds { are_readings(result.0, written, side == local_side, clocks) }
  claim if succeeds {
    are_readings(result.0, result.1, local_side is :partner, clocks)
  }

  match (side, local_side) {
    (:partner, :partner) => (copy written, copy written, [])
    (:partner, :operating) => (to_local(written, clocks), copy written, [])
    (:operating, :partner) => {
      local = to_local(written, clocks)
      check_flyable(written, local)
      (local, local, copy written)
    }
    (:operating, :operating) => {
      universal = to_universal(written, clocks)
      check_flyable(universal, written)
      (copy written, universal, universal)
    }
  }
}

fn check_flyable(universal: [Leg], local: [Leg]) {
  for at, leg in universal {
    if at > 0 and leg.departs < universal[at - 1].arrives {
      fail TimeError.out_of_order(leg.origin)
    }

    if leg.arrives <= leg.departs { fail TimeError.out_of_order(leg.destination) }
    for time in [leg.departs, leg.arrives, local[at].departs, local[at].arrives] {
      if calendar.day_of(time) is none { fail TimeError.outside_calendar }
    }
  }
}

fn to_local(universal: [Leg], clocks: Clocks) -> List<Leg> {
  claim if succeeds { are_readings(result, universal, false, clocks) }

  universal.map(leg => Leg {
    ..leg,
    departs: local_time(leg.origin, leg.departs, clocks),
    arrives: local_time(leg.destination, leg.arrives, clocks),
  })
}

fn local_time(station: Station, universal: Minute, clocks: Clocks) -> Minute {
  claim if succeeds { result == clocks.show(station, universal) }

  clocks.get(station)?.to_local(universal) else fail TimeError.no_offset(station)
}

// A time that the clocks show twice is taken to be the first that the flight can make.
fn to_universal(local: [Leg], clocks: Clocks) -> List<Leg> {
  claim if succeeds { are_readings(local, result, false, clocks) }

  var universal = List<Leg>()
  for leg in local {
    before_landing = if universal.last() is some(previous) {
      previous.arrives - 1
    } else {
      long_ago
    }

    departs = universal_time(leg.origin, leg.departs, before_landing, clocks)
    arrives = universal_time(leg.destination, leg.arrives, departs, clocks)
    universal.push(Leg { ..leg, departs, arrives })
  }

  universal
}

const long_ago = Int.min_value()

fn universal_time(station: Station, local: Minute, after: Minute, clocks: Clocks) -> Minute {
  claim if succeeds { local == clocks.show(station, result) }

  clock = clocks.get(station) else fail TimeError.no_offset(station)
  if clock.to_universal(local, after) is some(universal) { return universal }
  if clock.to_universal(local, long_ago) is not none { fail TimeError.out_of_order(station) }
  if clock.begins_after(local) { fail TimeError.no_offset(station) }
  fail TimeError.skipped(station, local)
}
