// Stations, legs, and itineraries such as "LHR 21:15 SIN 17:10+1 / SIN 18:50+1 SYD 05:30+2".
import ./calendar { Minute }

// An IATA or ICAO code. A code of three characters ends with a space.
pub data Station { code: [u8; 4] }

Station is Ordered

Station is Shown {
  fn text(self) -> Text { @code.trim().utf8_lossy() }
}

pub fn parse_station(text: Str) -> Station? {
  if text.size is not 3 | 4 { return none }
  var code: [u8; 4] = [' '; 4]
  for index, byte in text.upper_ascii().bytes {
    if not byte.is_letter() and not byte.is_digit() { return none }
    code[index] = byte
  }

  Station { code }
}

pub data Leg { origin: Station, departs: Minute, destination: Station, arrives: Minute }

Leg is Ordered

pub fn Leg.later_by(self, minutes: Int) -> Leg {
  Leg { ..self, departs: @departs + minutes, arrives: @arrives + minutes }
}

// A flight's legs in order, with times that count from the midnight that begins the flight's date.
pub type Itinerary = List<Leg>

// Returns every station of a flight, from its first origin to its last destination.
pub fn stops(itinerary: [Leg]) -> List<Station> {
  [itinerary[0].origin] + itinerary.map(leg => leg.destination)
}

pub type ItineraryError =
  | not_a_leg(Text)
  | not_a_station(Text)
  | not_a_time(Text)
  | not_connected(Station, Station)

ItineraryError is Shown {
  fn text(self) -> Text {
    match self {
      :not_a_leg(text) => "\"{text}\" isn't a leg such as LHR 21:15 SIN 10:10+1"
      :not_a_station(text) => "\"{text}\" isn't a station code of 3 or 4 letters or digits"
      :not_a_time(text) => "\"{text}\" isn't a time such as 21:15 or 06:10+1"
      :not_connected(landed, leaves) => "a leg lands at {landed}, but the next leaves from {leaves}"
    }
  }
}

fn parse_leg(text: Str) -> Leg {
  [origin, departs, destination, arrives] =
    text.words().list() else fail ItineraryError.not_a_leg(text.trim())
  Leg {
    origin: parse_station(origin) else fail ItineraryError.not_a_station(origin),
    departs: calendar.parse_time(departs) else fail ItineraryError.not_a_time(departs),
    destination: parse_station(destination) else fail ItineraryError.not_a_station(destination),
    arrives: calendar.parse_time(arrives) else fail ItineraryError.not_a_time(arrives),
  }
}

pub fn parse_itinerary(text: Str) -> Itinerary {
  var itinerary = List<Leg>()
  for part in text.split('/') {
    leg = parse_leg(part)
    if itinerary.last() is some(previous) and previous.destination != leg.origin {
      fail ItineraryError.not_connected(previous.destination, leg.origin)
    }

    itinerary.push(leg)
  }

  itinerary
}

fn leg_text(leg: Leg) -> Text {
  departs = calendar.time_text(leg.departs)
  arrives = calendar.time_text(leg.arrives)
  "{leg.origin} {departs} {leg.destination} {arrives}"
}

pub fn itinerary_text(itinerary: [Leg]) -> Text { itinerary.map(leg_text).join(" / ") }
