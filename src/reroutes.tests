// Draws one aircraft's day as sectors between stations that both schedules keep. Each side has its
// own stops within a sector, and divides the sectors among its flight numbers in its own way.
import ./changes
import ./clocks { Clocks }
import ./fixtures { daily }
import ./legs { Leg }
import ./timetable { Side, Timetable }

table Via | stops: Str {
  direct  | ""
  x       | "X"
  y       | "Y"
  x_y     | "X Y"
  y_x     | "Y X"
}

type Delay = Int where 0 <= it <= 15

// One schedule's version of a sector. If `is_through`, it keeps the last sector's flight number.
data Version { via: Via, is_through: Bool }

data Sector { sold: Version, flown: Version, is_rerouted: Bool, delay: Delay }

type Sectors = List<Sector> where 1 <= it.size <= 4

fn sector_legs(at: Int, via: Via, delay: Int) -> Text {
  stations = ["S0{at}"] + via.stops.words().map(stop => "{stop}0{at}") + ["S0{at + 1}"]
  List
    .filled_by(stations.size - 1, step => {
      hour = (4 + at * 4 + step).zero_pad(2)
      "{stations[step]} {hour}:{delay + 10} {stations[step + 1]} {hour}:{delay + 40}"
    })
    .join(" / ")
}

// Returns each flight's number and legs. The numbers may run against the order of the day.
fn flights(
  prefix: Str,
  versions: [Version],
  cells: [Text],
  is_descending: Bool,
) -> Map<Text, Text> {
  var numbered = Map<Text, List<Text>>(), number = ""
  for at, version in versions {
    if at == 0 or not version.is_through {
      number = "{prefix}{if is_descending { 9 - at } else { at }}"
    }

    numbered.get_or_insert(number, []).push(cells[at])
  }

  Map.of_pairs(numbered.map((key, parts) => (copy key, parts.join(" / "))))
}

fn expanded(today: Map<Text, Text>, last_week: Map<Text, Text>, side: Side) -> Timetable {
  var clocks = Clocks.new()
  clocks.add_table("stations,from_utc,offset\nS00 S01 S02 S03 S04,,+00:00")
  clocks.add_table("stations,from_utc,offset\nX00 X01 X02 X03 Y00 Y01 Y02 Y03 FAR,,+00:00")
  rows = today.map((number, its_legs) => "{number},2027-01-11,2027-01-11,1,{its_legs}")
    + last_week.map((number, its_legs) => "{number},2027-01-04,2027-01-04,1,{its_legs}")
  timetable.expand(fixtures.services(rows), side, :partner, clocks)
}

// Another flight, which lands just after one of the aircraft's legs has left. The partner has it go
// on by that leg's route, `wait` minutes after the leg.
data Latecomer { leg: u8, wait: Delay }

type Latecomers = List<Latecomer> where it.size <= 3

// Returns what the latecomer flies, and what the partner says that it does.
fn late_legs(at: Int, latecomer: Latecomer, flown: [Leg]) -> (Text, Text) {
  missed = flown[Int(latecomer.leg) % flown.size]
  far = legs.parse_station("FAR") else panic("it's a station")
  inbound = Leg {
    origin: far,
    departs: at,
    destination: missed.origin,
    arrives: missed.departs + 1,
  }

  (legs.itinerary_text([inbound]), legs.itinerary_text([inbound, missed.later_by(latecomer.wait)]))
}

test "each flight is corrected to its own sectors, however they're split, joined and rerouted" (
  sectors: Sectors,
  latecomers: Latecomers,
  is_descending: Bool,
  has_history: Bool,
) {
  sold = sectors.map(sector => sector.sold)
  flown = sectors.map(sector => sector.flown)
  was = List.filled_by(sectors.size, at => sector_legs(at, sold[at].via, 0))
  now = List.filled_by(sectors.size, at => {
    via = if sectors[at].is_rerouted { flown[at].via } else { sold[at].via }
    sector_legs(at, via, sectors[at].delay)
  })

  // With history, both schedules had the partner's legs a week earlier.
  published = flights("P", sold, was, is_descending)
  var theirs = copy published, ours = flights("A", flown, now, false)
  var expected = flights("P", sold, now, is_descending)
  expected.retain((number, its_legs) => its_legs != published[number])
  for at, latecomer in latecomers {
    (flies, listed) = late_legs(at, latecomer, legs.parse_itinerary(now.join(" / ")))
    ours["B{at}"] = flies
    theirs["Q{at}"] = listed
    expected["Q{at}"] = flies
  }

  partner = expanded(theirs, if has_history { copy published } else { Map() }, :partner)
  earlier = if has_history { flights("A", flown, was, false) } else { Map() }
  found = changes.find(expanded(ours, earlier, :operating), partner)
  expect found.size == expected.size
  expect Map.of(found, change => (change.flight.number, legs.itinerary_text(change.update.now)))
    == expected
}

test "a flight is rerouted over a leg that another flight can't reach" {
  expect fixtures.reported(
    ["OA1,{daily},EDI 06:00 MAN 07:00 / MAN 08:00 LHR 09:00", "OA2,{daily},GLA 09:00 MAN 10:00"],
    ["PX1,{daily},EDI 06:00 LHR 07:30", "PX2,{daily},GLA 09:00 MAN 10:00 / MAN 11:00 LHR 12:00"],
  ) == """
    PX1  stops  2027-02-01 to 2027-02-28  1234567  28 dates, operated by OA1
      was  EDI 06:00 LHR 07:30
      now  EDI 06:00 MAN 07:00 / MAN 08:00 LHR 09:00
    PX2  stops  2027-02-01 to 2027-02-28  1234567  28 dates, operated by OA2
      was  GLA 09:00 MAN 10:00 / MAN 11:00 LHR 12:00
      now  GLA 09:00 MAN 10:00
    """
}
