// A run that ends among extra dates leaves no cancel there to show that it has made a long move, so
// it can be in doubt which day's flight is meant. This says when it is, and how such a run chooses.
part of runs

// A run is in doubt if any of its flights could move to or from an extra date.
fn is_in_doubt(ways: [Way]) -> Bool { ways.any(way => way.is_extra) }

fn Survey.propose_in_doubt(self, run: Run, take ways: List<Way>) -> Proposal {
  ways.append(@same_day_reroutes(run))
  chosen = @best_move_in_doubt(run, ways) else @several_moves_in_doubt(run, ways) else []
  Proposal { run, ways, chosen }
}

// What counts against a move. The first field counts most.
data Drawbacks { leaves_dates: Bool, reroutes: Int, other_days: Int, spread: Int }

Drawbacks is Ordered

// A move that pairs even the extra dates settles the doubt. Next best is one that keeps the stops,
// and then one that keeps the day.
fn Survey.best_move_in_doubt(self, run: Run, ways: [Way]) -> List<Way>? {
  try @single_moves(run, ways).min_by(move => Drawbacks {
    leaves_dates: not pairs_every_date(run, move),
    reroutes: move.count(way => not @facts.has_same_stops(way.flight, way.chain)),
    other_days: move.count(way => not @keeps_day(way)),
    spread: spread(move),
  })
}

// Several moves take either all of the extra dates or none.
fn Survey.several_moves_in_doubt(self, run: Run, ways: [Way]) -> List<Way>? {
  retimes = @retimes_by_date(ways)
  var chosen = @first_come(run, retimes)
  if not pairs_every_date(run, chosen) {
    chosen = @first_come(run, retimes.filter(way => not way.is_extra))
  }

  if @leaves_nothing(run, chosen) and not skips_a_day(chosen) { chosen } else { none }
}

// Where there's doubt, a date may also keep its day by changing its stops.
fn Survey.same_day_reroutes(self, run: Run) -> List<Way> {
  var ways = List<Way>()
  by_day = run.own_legs.keys()
    .filter(leg => leg == @facts.operating.flight_of(leg).first_leg)
    .group_by(leg => origin_and_day(@facts.operating.legs[leg]))
  for flight in run.flights {
    that_day = by_day.get(origin_and_day(@facts.published(flight)[0])) else continue
    for first in that_day {
      way = @way(flight, timetable.stretch(first, @facts.operating.flight_of(first).end_leg))
      if not @facts.has_same_stops(flight, way.chain)
          and way.chain.all(leg => @is_free(run, leg))
          and way.shift.abs() <= moves.max_long_move_minutes {
        ways.push(way)
      }
    }
  }

  ways
}

fn origin_and_day(leg: DatedLeg) -> (Station, Int) { (leg.local.origin, extras.day_of(leg)) }

fn Survey.keeps_day(self, way: Way) -> Bool {
  extras.day_of(@facts.published(way.flight)[0])
    == extras.day_of(@facts.operating.legs[way.chain[0]])
}

fn are_a_day_apart(shift: Int, other: Int) -> Bool {
  are_alike((shift - other).abs(), minutes_per_day)
}

// A flight that goes over to another day's at the same times has more likely lost a date.
fn skips_a_day(chosen: [Way]) -> Bool {
  shifts = Set.of(chosen.map(way => way.shift))
  shifts.any(shift => shifts.any(other => are_a_day_apart(shift, other)))
}

fn Survey.is_own(self, way: Way) -> Bool {
  number = @facts.partner.flights[way.flight].number
  not way.is_extra
    or (@facts.extra is some(extra) and way.chain.any(leg => extra.kinship.relates(number, leg)))
}

// A flight that just takes its nearest way goes to an extra date only as its own short move.
fn Survey.may_be_nearest(self, way: Way) -> Bool {
  not way.is_extra or (@is_own(way) and way.shift.abs() <= pairing.max_nearest_minutes)
}

// Returns the legs that the partner would join to our extra flights, if it listed their dates.
// Those that leave after midnight needn't be on extra dates themselves.
fn Survey.joined_to_extras(self, run: Run, used: Set<Int>) -> Set<Int> {
  spare = run.own_legs.keys().filter(leg => @facts.is_extra_leg(leg) and not used.has(leg))
  var joined = Set<Int>()
  for _, flight in Map.of(
    run.flights,
    flight => (timetable.stops(@facts.published(flight)), flight),
  ) {
    for first in spare.filter(
      leg => route(@facts.operating.legs[leg]) == route(@facts.published(flight)[0])
    ) {
      if @chain_from(run, flight, first, used) is some(chain) { joined.extend(chain) }
    }
  }

  joined
}

// A proposed move to or from an extra date has to be borne out by the number's other dates.
fn Survey.is_borne_out(self, proposals: [Proposal], at: Int) -> Bool {
  chosen = proposals[at].chosen
  extra = chosen.first_where(way => way.is_extra) else return true

  // The dates that were corrected for it are right by now, and show it only by their +1 or -1.
  if @right_times.has(@as_written(extra.flight, extra.chain[0])) { return true }

  var elsewhere = List<Way>()
  for place, other in proposals {
    if place == at { continue }
    elsewhere.append(@ways_taken(other.run, @chains_after(other.run, other.chosen)))
  }

  same = elsewhere.count(way => not way.is_extra and are_alike(way.shift, extra.shift))
  against = elsewhere.count(way => not way.is_extra and are_a_day_apart(way.shift, extra.shift))
  same > against or (against == 0 and chosen.any(way => @is_own(way)))
}

fn Survey.list_right_times(edit self, wrong: Set<Int>) {
  for flight in 0..@chains.size {
    if not wrong.has(flight) {
      _ = @right_times.add(@as_written(flight, @chains[flight][0]))
    }
  }
}

// Returns the flight's number, and this leg's departure counted from the flight's date.
fn Survey.as_written(self, at: Int, leg: Int) -> (Text, Minute) {
  flight = @facts.partner.flights[at]
  (flight.number, @facts.operating.legs[leg].partner_time.departs - calendar.midnight(flight.date))
}

// Returns how the run's flights are paired, once some have these new chains.
fn Survey.ways_taken(self, run: Run, chains: Map<Int, Chain>) -> List<Way> {
  run.flights.filter_map(flight => {
    chain = chains.get(flight) else @chains[flight]
    if chain.is_empty() { none } else { some(@way(flight, chain)) }
  })
}

// Returns the flights whose move would reach an extra date, on its own day or another, with no day
// of rest between.
fn Survey.doubtful_flights(self, run: Run, chains: Map<Int, Chain>, ways: [Way]) -> List<Int> {
  doubts = ways.filter(way => way.is_extra and @is_own(way))
  if doubts.is_empty() { return [] }

  rests = @rests(run)
  doubtful = Set.of(doubts.map(way => (@rests_before(way.flight, rests), way.shift)))
  @ways_taken(run, chains)
    .filter(way => doubtful.any(((part, shift)) => {
      part == @rests_before(way.flight, rests)
        and (are_alike(way.shift, shift) or are_a_day_apart(way.shift, shift))
    }))
    .map(way => way.flight)
}

// Later legs can carry a run over a day on which no flight begins. Returns when each such rest
// ends.
fn Survey.rests(self, run: Run) -> List<Minute> {
  starts = run.flights.map(flight => @facts.published(flight)[0])
  routes = Set.of(starts.map(route))
  flown = run.own_legs.map(leg => @facts.operating.legs[leg]).filter(leg => routes.has(route(leg)))
  times = (starts + flown).map(leg => leg.local.departs).sorted()
  timetable.stretch(1, times.size)
    .filter(at => times[at] - times[at - 1] > max_gap_minutes)
    .map(at => times[at])
}

fn Survey.rests_before(self, flight: Int, rests: [Minute]) -> Int {
  rests.partition_point(end => end <= @facts.published(flight)[0].local.departs)
}
