// Generated airlines, with their own clocks and their own calendar. Nothing here calls the code
// that it's used to test: it writes files, and reads what the program prints.
import time

// Dates are days from 1970. The season is three weeks from Wednesday 2027-03-17.
const first_date = 20894
const season_days = 21

// A leg's times are in minutes from 1970, in UTC unless they've been through `on_clocks`.
pub data Hop { origin: Text, departs: Int, destination: Text, arrives: Int }

type Offset = Int where -12 * 60 <= it <= 14 * 60
type Saving = Int where -60 <= it <= 60
type SeasonDay = Int where 0 <= it < season_days
type HalfHours = Int where 0 <= it < 48

// A clock that changes by `saving` minutes during the season, and changes back `days` later.
pub data Zone { offset: Offset, saving: Saving, day: SeasonDay, time: HalfHours, days: SeasonDay }

fn Zone.changes(self) -> (Int, Int) {
  start = (first_date + @day) * 1440 + @time * 30
  (start, start + (@days + 1) * 1440)
}

const cities: [Str; 4] = ["LHR", "JFK", "AKL", "RAR"]

// A zone for each city.
pub data Zones { of_city: [Zone; 4] }

fn Zones.of(self, station: Str) -> Zone {
  @of_city[cities.find_where(city => station.starts_with(city)) else panic("it's in a city")]
}

fn Zones.on_clock(self, station: Str, utc: Int) -> Int {
  zone = @of(station)
  (start, end) = zone.changes()
  utc + zone.offset + if start <= utc < end { zone.saving } else { 0 }
}

pub fn Zones.on_clocks(self, hop: Hop) -> Hop {
  Hop {
    ..hop,
    departs: @on_clock(hop.origin, hop.departs),
    arrives: @on_clock(hop.destination, hop.arrives),
  }
}

pub table Route | stations: Str {
  out           | "LHR JFK"
  back          | "JFK LHR"
  onward        | "JFK RAR"
  nonstop       | "LHR RAR"
  through       | "LHR JFK RAR"
  other_way     | "LHR AKL RAR"
  long          | "LHR JFK RAR AKL"
  round_trips   | "LHR JFK LHR JFK"
}

// Returns true if both routes carry passengers from some station to some other.
pub fn Route.shares_a_journey(self, other: Route) -> Bool { @journeys().has_any(other.journeys()) }

fn Route.journeys(self) -> Set<(Text, Text)> {
  stations = @stations.words().list()
  var journeys = Set<(Text, Text)>()
  for at, origin in stations {
    for destination in stations[at + 1..] { _ = journeys.add((origin, destination)) }
  }

  journeys
}

pub type Drift =
  | faithful
  | split   // the partner sells each leg under its own number
  | joined  // the airline flies each leg under its own number
  | missing
  | sold_twice
  | withdrawn
  | moved(i8)        // in steps of ten minutes
  | lands_later(i8)  // in minutes, and only at the last stop
  | rerouted(Route)
  | day_early  // the legs after the first lack a +1

type Margin = Int where 0 <= it <= 7

// The dates of the season, less some at each end, some weekdays, and perhaps one other date.
pub data Dates { late: Margin, early: Margin, rests_on: [Bool; 7], except: SeasonDay? }

fn Dates.has(self, day: Int) -> Bool {
  @late <= day < season_days - @early and not @rests_on[day % 7] and @except != day
}

// The partner's copy has `drift` on the dates of `drifts`, and is faithful on the others.
pub data Line { route: Route, start: HalfHours, runs: Dates, drift: Drift, drifts: Dates }

pub type Airline = List<Line> where it.size <= 5

// Starts every line at one of two times, a leg apart, so that many flights share a leg.
pub fn crowded(airline: [Line]) -> List<Line> {
  airline.map(line => Line { ..line, start: line.start % 2 * 5 })
}

// How a schedule gathers a flight's dates into rows.
pub type Layout = by_period | by_weekday | by_date

pub data Setting { zones: Zones, is_partner_local: Bool, ours: Layout, theirs: Layout }

// `day` is the day of the season, which is the same in both schedules.
pub data Trip { number: Text, date: Int, day: Int, hops: List<Hop>, drift: Drift }

pub data World { setting: Setting, operated: List<Trip> = [], published: List<Trip> = [] }

fn fly(route: Route, start: Int) -> List<Hop> {
  stations = route.stations.words().list()
  List.filled_by(stations.size - 1, at => Hop {
    origin: stations[at],
    departs: start + at * 150,
    destination: stations[at + 1],
    arrives: start + at * 150 + 90,
  })
}

fn Trip.leg_by_leg(self) -> List<Trip> {
  List.filled_by(@hops.size, leg => Trip { ..self, number: "{@number}-{leg}", hops: [@hops[leg]] })
}

fn Trip.landing_later(self, minutes: Int) -> Trip {
  var trip = copy self
  trip.hops[@hops.size - 1].arrives += minutes
  trip
}

fn Trip.going_on_a_day_early(self) -> Trip {
  var trip = copy self
  for edit hop in trip.hops[1..] {
    hop.departs -= 1440
    hop.arrives -= 1440
  }

  trip
}

pub fn build(airline: [Line], setting: Setting) -> World {
  var world = World { setting }
  for at, line in airline {
    for day in 0..season_days {
      if not line.runs.has(day) { continue }
      date = first_date + day
      start = date * 1440 + line.start * 30
      hops = fly(line.route, start)
      drift = if line.drifts.has(day) { line.drift } else { :faithful }

      // The schedule that's in local time has its own dates, and so its own weekdays.
      local_date = (start + setting.zones.of(hops[0].origin).offset) / 1440
      (ours, theirs) = if setting.is_partner_local {
        (date, local_date)
      } else {
        (local_date, date)
      }

      flown = Trip { number: "A{at}", date: ours, day, hops, drift }
      world.operated.append(match drift {
        :withdrawn => []
        :joined => flown.leg_by_leg()
        else => [flown]
      })

      trip = Trip { number: "P{at}", date: theirs, day, hops, drift }
      world.published.append(match drift {
        :faithful | :joined | :withdrawn => [trip]
        :split => trip.leg_by_leg()
        :missing => []
        :sold_twice => [trip, Trip { ..trip, number: "Q{at}" }]
        :moved(steps) => [Trip { ..trip, hops: fly(line.route, start + Int(steps) * 10) }]
        :lands_later(minutes) => [trip.landing_later(minutes)]
        :rerouted(route) => [Trip { ..trip, hops: fly(route, start) }]
        :day_early => [trip.going_on_a_day_early()]
      })
    }
  }

  world
}

fn date_text(date: Int) -> Text { "{time.Date.from_day_number(date)}" }

// Monday is 1.
fn weekday(date: Int) -> Int { time.Date.from_day_number(date).weekday() }

fn clock_text(minute: Int) -> Text {
  "{(minute % 1440 / 60).zero_pad(2)}:{(minute % 60).zero_pad(2)}"
}

fn time_text(minute: Int, date: Int) -> Text {
  days = minute / 1440 - date
  if days < 0 { "{clock_text(minute)}{days}" } else { "{clock_text(minute)}+{days}" }
}

fn offset_text(offset: Int) -> Text {
  if offset < 0 { "-{clock_text(-offset)}" } else { "+{clock_text(offset)}" }
}

pub fn World.clock_file(self) -> Text {
  var text = "stations,from_utc,offset\n"
  for city, zone in @setting.zones.of_city {
    (start, end) = zone.changes()
    text.add("{cities[city]},,{offset_text(zone.offset)}\n")
    for (from, offset) in [(start, zone.offset + zone.saving), (end, Int(zone.offset))] {
      text.add("{cities[city]},{date_text(from / 1440)} {clock_text(from)},{offset_text(offset)}\n")
    }
  }

  text
}

// A list of dates is one period if it has every date in its range that's on one of its weekdays.
fn is_one_period(dates: [Int]) -> Bool {
  for date in dates[0]..dates[dates.size - 1] {
    if not dates.has(date) and dates.any(other => (other - date) % 7 == 0) { return false }
  }

  true
}

// Tries every way of cutting sorted dates into periods that follow one another.
pub fn fewest_periods(dates: [Int]) -> Int {
  var fewest: List<Int> = [0]
  for end in 1..=dates.size {
    var best = dates.size
    for start in 0..end {
      if is_one_period(dates[start..end]) { best = min(best, fewest[start] + 1) }
    }

    fewest.push(best)
  }

  fewest[dates.size]
}

// As in a real timetable, the range runs on over days that the flight rests on.
fn period_cells(dates: [Int]) -> Text {
  weekdays = Set.of(dates.map(weekday))
  var from = dates[0], until = dates[dates.size - 1]
  while not weekdays.has(weekday(from - 1)) { from -= 1 }
  while not weekdays.has(weekday(until + 1)) { until += 1 }
  "{date_text(from)},{date_text(until)},{weekdays.map(day => "{day}").join("")}"
}

fn Zones.legs_cell(self, trip: Trip, is_local: Bool) -> Text {
  trip.hops
    .map(utc => {
      hop = if is_local { @on_clocks(utc) } else { utc }
      departs = time_text(hop.departs, trip.date)
      "{hop.origin} {departs} {hop.destination} {time_text(hop.arrives, trip.date)}"
    })
    .join("/")
}

fn schedule_file(trips: [Trip], layout: Layout, is_local: Bool, zones: Zones) -> Text {
  var text = "flight,from,until,days,legs\n"
  groups = trips.group_by(trip => {
    part = match layout {
      :by_period => 0
      :by_weekday => trip.date % 7
      :by_date => trip.date
    }

    (trip.number, zones.legs_cell(trip, is_local), part)
  })

  for (number, legs, _), alike in groups {
    dates = alike.map(trip => trip.date)
    var start = 0
    for end in 1..=dates.size {
      if end < dates.size and is_one_period(dates[start..end + 1]) { continue }
      text.add("{number},{period_cells(dates[start..end])},{legs}\n")
      start = end
    }
  }

  text
}

pub fn World.operating_file(self) -> Text {
  schedule_file(@operated, @setting.ours, not @setting.is_partner_local, @setting.zones)
}

pub fn World.partner_file(self) -> Text {
  schedule_file(@published, @setting.theirs, @setting.is_partner_local, @setting.zones)
}

pub fn World.local_hops(self, trip: Trip) -> List<Hop> {
  trip.hops.map(hop => @setting.zones.on_clocks(hop))
}

// Returns each operating leg in local time, and the legs in UTC that have those times.
pub fn World.instants(self) -> Map<Hop, List<Hop>> {
  @operated.flat_map(trip => copy trip.hops).group_by(hop => @setting.zones.on_clocks(hop))
}

// Returns true if a passenger can fly these legs, which are in local time, one after another.
pub fn can_be_flown(hops: [Hop], instants: Map<Hop, List<Hop>>) -> Bool {
  var ready = 0
  for hop in hops {
    flown = instants.get(hop) else return false
    ready =
      flown.filter(utc => utc.departs >= ready).map(utc => utc.arrives).min() else return false
  }

  true
}

pub fn count_hops(hops: [Hop]) -> Map<Hop, Int> {
  var counts = Map<Hop, Int>()
  for hop in hops { counts.increment(hop) }
  counts
}

// How many of these trips have each leg, in local time.
pub fn World.tally(self, trips: [Trip]) -> Map<Hop, Int> {
  count_hops(trips.flat_map(trip => @local_hops(trip)))
}

fn number_in(text: Str) -> Int { text.to_int() else panic("{text} should be a number") }

fn read_date(text: Str) -> Int {
  (time.Date.parse(text) else panic("{text} should be a date")).day_number()
}

fn read_dates(from: Str, until: Str, days: Str) -> List<Int> {
  first = read_date(from)
  in_range = List.filled_by(read_date(until) - first + 1, step => first + step)
  in_range.filter(date => days.contains("{weekday(date)}"))
}

fn read_time(text: Str, date: Int) -> Int {
  days = if text.size > 5 { number_in(text[5..]) } else { 0 }
  (date + days) * 1440 + number_in(text[..2]) * 60 + number_in(text[3..5])
}

// Returns, in local time, the legs that the partner means by this cell on a date.
pub fn World.read_legs(self, cell: Str, date: Int) -> List<Hop> {
  if cell.is_empty() { return [] }
  cell.split('/').map(leg => {
    [origin, departs, destination, arrives] = leg.words().list() else panic("{leg} isn't a leg")
    hop = Hop {
      origin,
      departs: read_time(departs, date),
      destination,
      arrives: read_time(arrives, date),
    }

    if @setting.is_partner_local { hop } else { @setting.zones.on_clocks(hop) }
  })
}

// A line that `check --csv` prints.
pub data Fix { action: Text, number: Text, dates: List<Int>, was: Text, now: Text }

pub fn read_fixes(csv: Str) -> List<Fix> {
  csv.lines()[1..].map(line => {
    [action, number, from, until, days, was, now, _] =
      line.split(',').list() else panic("{line} isn't a correction")
    Fix { action, number, dates: read_dates(from, until, days), was, now }
  })
}

// Reads the same from the report that `check` prints for people, which ends with a summary.
pub fn read_report(report: Str) -> List<Fix> {
  var fixes = List<Fix>()
  for line in report.lines() {
    if line.words().list() is [number, action, from, "to", until, days, count, ..] {
      dates = read_dates(from, until, days)
      expect number_in(count) == dates.size
      fixes.push(Fix { action, number, dates, was: "", now: "" })
    }

    if line.strip_prefix("  was  ") is some(was) { fixes[fixes.size - 1].was = was }
    if line.strip_prefix("  now  ") is some(now) { fixes[fixes.size - 1].now = now }
  }

  fixes
}

// Returns the legs, in local time, that a partner's schedule gives each number on each date.
pub fn World.read_schedule(self, csv: Str) -> Map<(Text, Int), List<Hop>> {
  var flights = Map<(Text, Int), List<Hop>>()
  for line in csv.lines()[1..] {
    [number, from, until, days, legs] = line.split(',').list() else panic("{line} isn't a row")
    for date in read_dates(from, until, days) {
      expect not flights.has((number, date))
      flights[(number, date)] = @read_legs(legs, date)
    }
  }

  flights
}

// A row of an agreement, which chooses its numbers and stations by their positions. One that's
// open runs from before the season until 9999.
pub data Choice { number: u8, operator: u8, dates: Dates, is_open: Bool, between: (u8, u8)? }

pub type Choices = List<Choice> where it.size <= 6

pub data Term {
  number: Text,
  operator: Text,
  from: Int,
  until: Int,
  days: Text,
  between: List<Text>,
}

pub fn whole_flight(number: Str, operator: Str) -> Term {
  Term { number, operator, from: 0, until: read_date("9999-12-31"), days: "1234567", between: [] }
}

// P0 is always given A0. The other rows may name any flight, one that doesn't run, or a number that
// could be P0's placeholder.
pub fn World.terms(self, choices: [Choice]) -> List<Term> {
  numbers = Set.of(@published.map(trip => trip.number) + ["P0", "P0-2", "NEW-P0"]).keys()
  operators = Set.of(@operated.map(trip => trip.number) + ["A9"]).keys()
  [whole_flight("P0", "A0")] + choices.map(choice => {
    var term = whole_flight(
      numbers[Int(choice.number) % numbers.size],
      operators[Int(choice.operator) % operators.size],
    )

    if choice.between is some((from, to)) { term.between = [cities[from % 4], cities[to % 4]] }
    if choice.is_open { return term }
    term.from = first_date + choice.dates.late
    term.until = first_date + season_days - 1 - choice.dates.early
    days = [1, 2, 3, 4, 5, 6, 7].filter(day => not choice.dates.rests_on[day - 1])
    if not days.is_empty() { term.days = days.map(day => "{day}").join("") }
    term
  })
}

pub fn agreement_file(terms: [Term]) -> Text {
  var text = "flight,operated_by,from,until,days,between\n"
  for term in terms {
    text.add("{term.number},{term.operator},{date_text(term.from)},{date_text(term.until)},")
    text.add("{term.days},{term.between.join(" ")}\n")
  }

  text
}

// Follows a passenger, who boards at the first chance and leaves at the first chance.
pub fn Term.gives(self, trip: Trip, leg: Int) -> Bool {
  if trip.number != @operator
      or not (@from <= trip.date <= @until)
      or not @days.contains("{weekday(trip.date)}") {
    return false
  }

  [origin, destination] = @between else return true
  var flown = List<Int>()
  for at, hop in trip.hops {
    if hop.origin == origin or not flown.is_empty() { flown.push(at) }
    if hop.destination == destination and not flown.is_empty() { return flown.has(leg) }
  }

  false
}

// Returns the stretches of operating flights that the agreement gives to a number.
pub fn World.given(self, terms: [Term], number: Str) -> List<Trip> {
  var stretches = List<Trip>()
  for trip in @operated {
    var hops = List<Hop>()
    for leg in 0..=trip.hops.size {
      if leg < trip.hops.size
          and terms.any(term => term.number == number and term.gives(trip, leg)) {
        hops.push(trip.hops[leg])
      } else if not hops.is_empty() {
        stretches.push(Trip { ..trip, hops })
        hops = []
      }
    }
  }

  stretches
}

// Returns each number and placeholder of the agreement, and the number that it's checked with. The
// later entries win where two would have one name.
pub fn owners(terms: [Term]) -> Map<Text, Text> {
  var found = Map<Text, Text>()
  for term in terms {
    for tries in 2..40 { found["NEW-{term.number}-{tries}"] = term.number }
  }

  for term in terms { found["NEW-{term.number}"] = term.number }
  for term in terms { found[term.number] = term.number }
  found
}

// Returns a first and a last date, which are in the season or up to two days outside it.
pub fn window_ends(ends: (u8, u8)) -> (Int, Int) {
  [one, other] = [ends.0, ends.1].map(end => first_date - 2 + Int(end) % (season_days + 4))
    else panic("there are two")
  (min(one, other), max(one, other))
}
