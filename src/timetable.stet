// Expands a schedule into dated flights and legs.
//
// Legs are compared by what the stations' clocks show. Every instant has one such reading, while a
// reading in the hour that the clocks go back stands for two instants, and is right for either.
import ./calendar { Day, Minute }
import ./clocks { Clocks }
import ./legs { Itinerary, Leg, Station }
import ./rows { Problem }
import ./schedule { FlightDate, Service }

pub type Side = operating | partner

// Its legs are those of the timetable from `first_leg` up to `end_leg`.
pub data Flight { number: Text, date: Day, first_leg: Int, end_leg: Int }

pub fn Flight.key(self) -> FlightDate { FlightDate { number: @number, date: @date } }

// Times count from 1970. `partner_time` is the same leg in the partner's way of writing times.
pub data DatedLeg { flight: Int, local: Leg, partner_time: Leg }

pub data Timetable { flights: List<Flight> = [], legs: List<DatedLeg> = [] }

pub fn Timetable.legs_of(self, flight: Flight) -> [DatedLeg] {
  @legs[flight.first_leg..flight.end_leg]
}

pub fn Timetable.flight_of(self, leg: Int) -> read Flight { @flights[@legs[leg].flight] }

pub fn are_same(these: [DatedLeg], those: [DatedLeg]) -> Bool {
  if these.size != those.size { return false }
  for at, leg in these {
    if leg.local != those[at].local { return false }
  }

  true
}

pub fn stops(dated: [DatedLeg]) -> List<Station> { legs.stops(dated.map(leg => leg.local)) }

// Returns the legs as the partner would write them for a flight on `date`.
pub fn itinerary(dated: [DatedLeg], date: Day) -> Itinerary {
  dated.map(leg => leg.partner_time.later_by(-calendar.midnight(date)))
}

type TimeError =
  | no_offset(Station)
  | skipped(Station, Minute)
  | out_of_order(Station)
  | outside_calendar

TimeError is Shown {
  fn text(self) -> Text {
    match self {
      :no_offset(station) => "the clock tables give no offset for {station}"
      :skipped(station, time) => "the clocks at {station} skip {calendar.time_of_day_text(time)}"
      :out_of_order(station) => "the time at {station} is too early (is a +1 missing?)"
      :outside_calendar => "a time is outside the years 0 to 9999"
    }
  }
}

// `side` says whose schedule this is, and `local_side` which of the two is in local time.
pub fn expand(services: [Service], side: Side, local_side: Side, clocks: Clocks) -> Timetable {
  var timetable = Timetable {}
  for service in services {
    for date in service.period.days() {
      written = service.itinerary.map(leg => leg.later_by(calendar.midnight(date)))
      (local, partner_time) = convert(written, side, local_side, clocks) catch e {
        message = "{service.number} on {calendar.day_text(date)}: {e}"
        fail Problem { line: service.line, message }
      }

      flight = timetable.flights.size
      first_leg = timetable.legs.size
      for at, leg in local {
        timetable.legs.push(DatedLeg { flight, local: leg, partner_time: partner_time[at] })
      }

      end_leg = timetable.legs.size
      timetable.flights.push(Flight { number: service.number, date, first_leg, end_leg })
    }
  }

  timetable
}

// Returns the legs in local time and in the partner's. Only the operating schedule has to be
// possible to fly, since an impossible time in the partner's copy is one more thing to correct.
fn convert(written: [Leg], side: Side, local_side: Side, clocks: Clocks) -> (List<Leg>, List<Leg>) {
  match (side, local_side) {
    (:partner, :partner) => (copy written, copy written)
    (:partner, :operating) => (to_local(written, clocks), copy written)
    (:operating, :partner) => {
      local = to_local(written, clocks)
      check_flyable(written, local)
      (local, local)
    }
    (:operating, :operating) => {
      universal = to_universal(written, clocks)
      check_flyable(universal, written)
      (copy written, universal)
    }
  }
}

fn check_flyable(universal: [Leg], local: [Leg]) {
  for at, leg in universal {
    if at > 0 and leg.departs < universal[at - 1].arrives {
      fail TimeError.out_of_order(leg.origin)
    }

    if leg.arrives <= leg.departs { fail TimeError.out_of_order(leg.destination) }
    for time in [leg.departs, leg.arrives, local[at].departs, local[at].arrives] {
      if calendar.day_of(time) is none { fail TimeError.outside_calendar }
    }
  }
}

fn to_local(universal: [Leg], clocks: Clocks) -> List<Leg> {
  universal.map(leg => Leg {
    ..leg,
    departs: local_time(leg.origin, leg.departs, clocks),
    arrives: local_time(leg.destination, leg.arrives, clocks),
  })
}

fn local_time(station: Station, universal: Minute, clocks: Clocks) -> Minute {
  clocks.get(station)?.to_local(universal) else fail TimeError.no_offset(station)
}

// A time that the clocks show twice is taken to be the first that the flight can make.
fn to_universal(local: [Leg], clocks: Clocks) -> List<Leg> {
  var universal = List<Leg>()
  for leg in local {
    before_landing = if universal.last() is some(previous) {
      previous.arrives - 1
    } else {
      long_ago
    }

    departs = universal_time(leg.origin, leg.departs, before_landing, clocks)
    arrives = universal_time(leg.destination, leg.arrives, departs, clocks)
    universal.push(Leg { ..leg, departs, arrives })
  }

  universal
}

const long_ago = Int.min_value()

fn universal_time(station: Station, local: Minute, after: Minute, clocks: Clocks) -> Minute {
  clock = clocks.get(station) else fail TimeError.no_offset(station)
  if clock.to_universal(local, after) is some(universal) { return universal }
  if clock.to_universal(local, long_ago) is not none { fail TimeError.out_of_order(station) }
  if clock.begins_after(local) { fail TimeError.no_offset(station) }
  fail TimeError.skipped(station, local)
}
