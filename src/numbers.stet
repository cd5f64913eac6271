// Learns which number the partner usually gives to each operating flight. Neither file says, but
// the dates on which the two agree do.
import ./legs { Leg, Station }
import ./timetable { Timetable }

// How many times each of the partner's numbers was seen.
type Tally = Map<Text, Int>

// Tells a flight's legs apart. `repeats` counts the earlier ones on the same route.
data Sector { origin: Station, destination: Station, repeats: Int }

// The legs of one flight may be sold under different numbers, so each has its own tally.
data Sightings {
  overall: Tally = Map(),
  by_origin: Map<Station, Tally> = Map(),
  by_sector: Map<Sector, Tally> = Map(),
}

// Legs are named by their positions in the operating timetable.
pub type UsualNumbers {
  operating: read Timetable,
  by_operating_number: Map<Text, Sightings> = Map(),
}

pub fn UsualNumbers.new(operating: Timetable) -> UsualNumbers { UsualNumbers { operating } }

fn UsualNumbers.sector(self, operated: Int) -> Sector {
  Leg { origin, destination, .. } = @operating.legs[operated].local
  earlier = @operating.legs[@operating.flight_of(operated).first_leg..operated]
  repeats =
    earlier.count(leg => leg.local.origin == origin and leg.local.destination == destination)
  Sector { origin, destination, repeats }
}

pub fn UsualNumbers.note(edit self, number: Str, operated: Int) {
  sector = @sector(operated)
  edit seen =
    @by_operating_number.get_or_insert(@operating.flight_of(operated).number, Sightings {})
  seen.overall.increment(number)
  seen.by_origin.get_or_insert(sector.origin, Map()).increment(number)
  seen.by_sector.get_or_insert(sector, Map()).increment(number)
}

// A tie goes to the number that was seen first.
fn commonest(tally: Tally) -> Text? {
  var best: Text? = none, most = 0
  for number, count in tally {
    if count > most {
      best = number
      most = count
    }
  }

  best
}

// Returns the number under which this leg of its flight is sold on other dates. A leg that
// was never seen takes after those that left the same station.
pub fn UsualNumbers.of_leg(self, operated: Int) -> Text? {
  seen = try @by_operating_number.get(@operating.flight_of(operated).number)
  sector = @sector(operated)
  commonest(seen.by_sector.get(sector) else try seen.by_origin.get(sector.origin))
}

// Falls back on the flight's other legs, if this one was never seen.
pub fn UsualNumbers.likeliest(self, operated: Int) -> Text? {
  seen = try @by_operating_number.get(@operating.flight_of(operated).number)
  @of_leg(operated) else commonest(seen.overall)
}
