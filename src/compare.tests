// Tries the rules on generated airlines, against a model with its own clocks and its own calendar.
import time
import ./fixtures

test "the check rejects corrections that leave a leg wrong, missing or sold twice" {
  operating = fixtures.one_day(["A1 AAA 10:00 BBB 11:00"], :operating)
  day = "2027-01-04,2027-01-04,1"
  right = "P1,{day},AAA 10:00 BBB 11:00"
  clocks = fixtures.sample_clocks()
  expect agree_after([], operating, fixtures.services([right]), :partner, clocks)
  wrong = each("P1,{day},AAA 10:00 BBB 11:01", "", "{right}\nP2,{day},AAA 10:00 BBB 11:00")
  expect not agree_after([], operating, fixtures.services([wrong]), :partner, clocks)
}

// A leg's times are in minutes from 1970, in UTC unless they've been through `on_clocks`.
data Hop { origin: Text, departs: Int, destination: Text, arrives: Int }

data Trip { number: Text, date: Int, hops: List<Hop>, drift: Drift = :faithful }

fn instant(text: Str) -> Int {
  (time.parse("{text}:00:00Z") else panic("it's a time")).seconds() / 60
}

const london_summer = (instant("2027-03-28T01"), instant("2027-10-31T01"))
const new_york_summer = (instant("2027-03-14T07"), instant("2027-11-07T06"))

fn on_clock(station: Str, utc: Int) -> Int {
  hours = match station {
    "LHR" => if london_summer.0 <= utc < london_summer.1 { 1 } else { 0 }
    "JFK" => if new_york_summer.0 <= utc < new_york_summer.1 { -4 } else { -5 }
    "AKL" => 13
    else => -10
  }

  utc + hours * 60
}

fn on_clocks(hop: Hop) -> Hop {
  Hop {
    ..hop,
    departs: on_clock(hop.origin, hop.departs),
    arrives: on_clock(hop.destination, hop.arrives),
  }
}

table Route   | stations: Str {
  out         | "LHR JFK"
  back        | "JFK LHR"
  onward      | "JFK RAR"
  nonstop     | "LHR RAR"
  through     | "LHR JFK RAR"
  other_way   | "LHR AKL RAR"
  long        | "LHR JFK RAR AKL"
  round_trips | "LHR JFK LHR JFK"
}

// The ten days from each of these have clock changes in them.
table Season | start: Str {
  spring     | "2027-03-23T00"
  autumn     | "2027-10-29T00"
}

type HalfHours = Int where 0 <= it < 48
type Drift = faithful | split | missing | sold_twice | withdrawn | moved(i8) | rerouted(Route)

// The partner's copy has `drift` on the weekdays of `drifts_on`, and is faithful on the others.
data Line {
  route: Route,
  start: HalfHours,
  rests_on: [Bool; 7],
  drift: Drift,
  drifts_on: [Bool; 7],
}

type Airline = List<Line> where it.size <= 5

fn fly(route: Route, start: Int) -> List<Hop> {
  stations = route.stations.words().list()
  List.filled_by(stations.size - 1, at => Hop {
    origin: stations[at],
    departs: start + at * 150,
    destination: stations[at + 1],
    arrives: start + at * 150 + 90,
  })
}

data World { operated: List<Trip> = [], published: List<Trip> = [] }

fn build(airline: [Line], season: Season, local_side: Side) -> World {
  var world = World {}
  first = instant(season.start) / 1440
  for at, line in airline {
    for date in first..first + 10 {
      if line.rests_on[date % 7] { continue }
      start = date * 1440 + line.start * 30
      hops = fly(line.route, start)
      drift = if line.drifts_on[date % 7] { line.drift } else { :faithful }

      // The schedule that's in local time has its own dates, and so its own weekdays.
      local_date = (start + on_clock(hops[0].origin, 0)) / 1440
      (ours, theirs) = if local_side is :partner { (date, local_date) } else { (local_date, date) }
      if drift is not :withdrawn {
        world.operated.push(Trip { number: "A{at}", date: ours, hops })
      }

      trip = Trip { number: "P{at}", date: theirs, hops, drift }
      world.published.append(match drift {
        :faithful | :withdrawn => [trip]
        :split => List.filled_by(hops.size, leg => {
          Trip { ..trip, number: "P{at}-{leg}", hops: [hops[leg]] }
        })
        :missing => []
        :sold_twice => [trip, Trip { ..trip, number: "Q{at}" }]
        :moved(steps) => [Trip { ..trip, hops: fly(line.route, start + Int(steps) * 10) }]
        :rerouted(route) => [Trip { ..trip, hops: fly(route, start) }]
      })
    }
  }

  world
}

fn time_text(minute: Int, date: Int) -> Text {
  days = minute / 1440 - date
  mark = if days < 0 { "{days}" } else { "+{days}" }
  "{(minute % 1440 / 60).zero_pad(2)}:{(minute % 60).zero_pad(2)}{mark}"
}

// Writes a row for each date.
fn written(trips: [Trip], is_local: Bool) -> List<Service> {
  rows = trips.map(trip => {
    date = time.Date.from_day_number(trip.date)
    hops = trip.hops.map(utc => {
      hop = if is_local { on_clocks(utc) } else { utc }
      departs = time_text(hop.departs, trip.date)
      "{hop.origin} {departs} {hop.destination} {time_text(hop.arrives, trip.date)}"
    })

    "{trip.number},{date},{date},1234567,{hops.join("/")}"
  })

  fixtures.services(rows.map(row => row[..]))
}

// Returns the corrections as they're read back from their CSV.
fn check_world(world: World, local_side: Side) -> List<Correction> {
  clocks = fixtures.sample_clocks()
  ours = written(world.operated, local_side is :operating)
  theirs = written(world.published, local_side is :partner)
  operating = timetable.expand(ours, :operating, local_side, clocks)
  corrections.parse(corrections.to_csv(corrections_for(operating, theirs, local_side, clocks)))
}

fn dates_of(correction: Correction) -> List<Int> {
  period = correction.period
  List.filled_by(period.until - period.from + 1, step => period.from + step).filter(date => {
    period.weekdays[time.Date.from_day_number(date).weekday() - 1]
  })
}

fn local_hops(itinerary: [Leg], date: Int, local_side: Side) -> List<Hop> {
  itinerary.map(leg => {
    hop = Hop {
      origin: "{leg.origin}",
      departs: date * 1440 + leg.departs,
      destination: "{leg.destination}",
      arrives: date * 1440 + leg.arrives,
    }

    if local_side is :partner { hop } else { on_clocks(hop) }
  })
}

fn count_hops(hops: [Hop]) -> Map<Hop, Int> {
  var counts = Map<Hop, Int>()
  for hop in hops { counts.increment(hop) }
  counts
}

fn all_hops(trips: [Trip]) -> List<Hop> { trips.flat_map(trip => trip.hops.map(on_clocks)) }

test "the corrections bring exact agreement, and leave right dates alone" (
  airline: Airline,
  season: Season,
  local_side: Side,
) {
  set_time_limit(120s)
  world = build(airline, season, local_side)
  before = Map.of(world.published, trip => ((trip.number, trip.date), trip.hops.map(on_clocks)))

  var after = copy before, touched = Set<(Text, Int)>()
  for correction in check_world(world, local_side) {
    for date in dates_of(correction) {
      flight = (correction.number, date)
      expect touched.add(flight)
      was = local_hops(correction.update.was, date, local_side)
      now = local_hops(correction.update.now, date, local_side)
      expect was != now
      expect if before.get(flight) is some(published) { published == was } else { was.is_empty() }
      after[flight] = now
    }
  }

  operated = count_hops(all_hops(world.operated))
  expect count_hops(after.values().flat_map(hops => hops)) == operated

  // A flight is surely right if it's a true copy and no other flight competes for its legs. One
  // that's sold leg by leg also can't be told from part of another flight with the same leg.
  published = count_hops(all_hops(world.published))
  for trip in world.published {
    hops = trip.hops.map(on_clocks)
    is_right = match trip.drift {
      :faithful => hops.all(hop => published.get(hop) == 1)
      :split => hops.all(hop => published.get(hop) == 1 and operated.get(hop) == 1)
      else => false
    }

    if is_right { expect not touched.has((trip.number, trip.date)) }
  }
}

test "a true copy in other time zones needs no correction" (
  airline: Airline,
  season: Season,
  local_side: Side,
) {
  set_time_limit(120s)
  true_lines = airline.map(line => Line {
    ..line,
    drift: if line.drift is :faithful { :faithful } else { :split },
  })

  expect check_world(build(true_lines, season, local_side), local_side).is_empty()
}
