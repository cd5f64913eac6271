// Pairs a flight's run of wrong dates as a whole. Taken one by one, a moved flight's legs can be
// nearest to its own other legs, or to those of a weekday with other stops. And a run that
// ends among extra dates leaves no cancel there to show that it has made a long move.
import ./calendar { Minute, minutes_per_day }
import ./extras { Extras, Kinship }
import ./legs { Station }
import ./moves { Index }
import ./nearest { Departure }
import ./numbers { UsualNumbers }
import ./pairing
import ./timetable { Chain, DatedLeg, Route, Timetable, route }

// Two moves are alike if a clock change could be all the difference.
const clock_change_minutes = 60

// Departures that are further apart than this have a day of rest between them.
const max_gap_minutes = minutes_per_day + clock_change_minutes

fn are_alike(shift: Int, other: Int) -> Bool { (shift - other).abs() <= clock_change_minutes }

fn are_a_day_apart(shift: Int, other: Int) -> Bool {
  are_alike((shift - other).abs(), minutes_per_day)
}

// Flights are named by their positions in the partner's timetable, and legs in the operating one.
type Survey {
  operating: read Timetable,
  partner: read Timetable,
  usual: read UsualNumbers,
  extra: read Extras,
  kinship: read Kinship?,  // none if there are no extra dates
  chains: [Chain],
  is_sold: [Bool],
  unsold: Map<Text, List<Int>> = Map(),  // by operating number
  open: Index<Route> = Index {},  // the legs that no right flight has
  stranded: Index<Route> = Index {},  // the flights that don't have their own stops, by each leg
  right_times: Set<(Text, Minute)> = Set(),  // when each number leaves on the dates that are right
  given: Set<Int> = Set(),  // the legs of the runs that are done
}

// One number's wrong flights on an unbroken run of dates, in order.
data Run {
  number: Text,
  flights: List<Int> = [],
  own_legs: Set<Int> = Set(),  // those that they have, and the unsold ones of flights that it sells
}

// Legs that a flight could be retimed to, and how many minutes later it would leave.
data Way { flight: Int, chain: Chain, shift: Int, is_extra: Bool }

pub data Outcome {
  moved: Map<Int, Chain> = Map(),
  settled: Set<Int> = Set(),  // the flights whose day extra dates left in doubt
}

// Takes the chains of all the flights, and returns new ones for some that are wrong.
pub fn pair_whole(
  operating: Timetable,
  partner: Timetable,
  usual: UsualNumbers,
  extra: Extras,
  kinship: Kinship?,
  chains: [Chain],
  is_sold: [Bool],
  wrong: [Int],
) -> Outcome {
  var survey = Survey { operating, partner, usual, extra, kinship, chains, is_sold }
  var by_number = wrong.group_by(flight => partner.flights[flight].number), outcome = Outcome {}
  if extra.is_empty() {
    by_number.retain((_, flights) => not flights.all(flight => survey.is_whole(flight)))
  }

  if by_number.is_empty() { return outcome }
  survey.list_legs(by_number.values().join([]))
  if not extra.is_empty() { survey.list_right_times(Set.of(wrong)) }
  operators = survey.operators()
  for number, flights in by_number {
    proposals = survey.runs(number, flights, operators[number]).map(run => survey.propose(run))
    for at, proposal in proposals {
      moved = survey.chains_after(proposal.run, survey.best_ways(proposals, at))
      outcome.settled.extend(survey.in_doubt(proposal.run, moved, proposal.ways))
      for flight, chain in moved {
        survey.given.extend(chain)
        outcome.moved[flight] = chain
      }
    }
  }

  outcome
}

fn Survey.published(self, flight: Int) -> [DatedLeg] { @partner.legs_of(@partner.flights[flight]) }

fn Survey.departs(self, leg: Int) -> Minute { @operating.legs[leg].local.departs }

fn Survey.shift(self, published: DatedLeg, leg: Int) -> Int {
  @departs(leg) - published.local.departs
}

fn Survey.has_same_stops(self, flight: Int, chain: [Int]) -> Bool {
  published = @published(flight)
  if published.size != chain.size { return false }
  for at, leg in chain {
    if route(published[at]) != route(@operating.legs[leg]) { return false }
  }

  true
}

// Returns true if the flight is only retimed, to one whole flight or with its legs moved alike.
fn Survey.is_whole(self, flight: Int) -> Bool {
  (published, chain) = (@published(flight), @chains[flight][..])
  if not @has_same_stops(flight, chain) { return false }
  for at, leg in chain {
    if @shift(published[at], leg) != @shift(published[0], chain[0]) {
      return @operating.is_whole_flight(chain)
    }
  }

  true
}

fn Survey.list_legs(edit self, flights: [Int]) {
  for leg, is_sold in @is_sold {
    if is_sold { continue }
    @unsold.get_or_insert(@operating.flight_of(leg).number, []).push(leg)
    @list_open(leg)
  }

  for id in flights {
    for leg in copy @chains[id] { @list_open(leg) }
    if @has_same_stops(id, @chains[id]) { continue }
    for leg in @partner.legs_of(@partner.flights[id]) {
      @stranded.add(route(leg), Departure { time: leg.local.departs, id })
    }
  }
}

fn Survey.list_open(edit self, id: Int) {
  @open.add(route(@operating.legs[id]), Departure { time: @departs(id), id })
}

fn Survey.list_right_times(edit self, wrong: Set<Int>) {
  for flight in 0..@chains.size {
    if not wrong.has(flight) {
      _ = @right_times.add(@as_written(flight, @chains[flight][0]))
    }
  }
}

// Returns the flight's number, and this leg's departure counted from the flight's date.
fn Survey.as_written(self, at: Int, leg: Int) -> (Text, Minute) {
  flight = @partner.flights[at]
  (flight.number, @operating.legs[leg].partner_time.departs - calendar.midnight(flight.date))
}

// Returns the operating numbers that each of the partner's sells.
fn Survey.operators(self) -> Map<Text, Set<Text>> {
  var found = Map<Text, Set<Text>>()
  for at, flight in @partner.flights {
    edit sold = found.get_or_insert(flight.number, Set())
    for leg in @chains[at] { _ = sold.add(@operating.flight_of(leg).number) }
  }

  found
}

// An unsold leg is another number's if that usually sells it, or if none does and that could.
fn Survey.may_take(self, number: Str, leg: Int) -> Bool {
  if @is_sold[leg] { return false }
  if @usual.seen_as(leg) is some(seller) { return seller == number }
  rivals = @stranded.near(route(@operating.legs[leg]), @departs(leg))
  rivals.all(flight => @partner.flights[flight].number == number)
}

// A wrong flight with the legs that it has, or else an unsold leg. The times are its first and last
// departures.
data Member { flight: Int?, legs: List<Int>, first: Minute, last: Minute }

// A run is broken by a day on which neither schedule has anything of the number's to correct.
fn Survey.runs(self, number: Str, flights: [Int], operators: Set<Text>) -> List<Run> {
  var members = flights.map(flight => {
    times =
      @published(flight).map(leg => leg.local.departs) + @chains[flight].map(leg => @departs(leg))
    in_order = times.sorted()
    Member { flight, legs: @chains[flight], first: in_order[0], last: in_order[times.size - 1] }
  })

  for operator in operators {
    for leg in @unsold.get(operator) else continue {
      if not @may_take(number, leg) { continue }
      members.push(Member { flight: none, legs: [leg], first: @departs(leg), last: @departs(leg) })
    }
  }

  members.sort_by_int(member => member.first)
  var runs = List<Run>(), reach: Minute = Int.min_value()
  for member in members {
    if member.first > reach { runs.push(Run { number }) }
    edit run = runs[runs.size - 1]
    run.own_legs.extend(member.legs)
    if member.flight is some(flight) { run.flights.push(flight) }
    reach = max(reach, member.last + max_gap_minutes)
  }

  runs.filter(run => not run.flights.is_empty())
}

fn Survey.is_free(self, run: Run, leg: Int) -> Bool {
  not @given.has(leg) and (run.own_legs.has(leg) or @may_take(run.number, leg))
}

// Returns the free legs with the flight's own stops that are within a long move, the nearest first.
fn Survey.ways(self, run: Run, flight: Int) -> List<Way> {
  start = @published(flight)[0]
  @open.near(route(start), start.local.departs)
    .filter_map(first => @way(flight, try @chain_from(run, flight, first)))
}

fn Survey.way(self, flight: Int, take chain: Chain) -> Way {
  shift = @shift(@published(flight)[0], chain[0])
  Way { flight, shift, is_extra: @extra.touch(@partner.flights[flight], chain), chain }
}

// Returns a whole operating flight, or else legs that have all moved as `first` has.
fn Survey.chain_from(self, run: Run, flight: Int, first: Int, used: Set<Int> = Set()) -> Chain? {
  if not @is_free(run, first) { return none }
  whole = timetable.stretch(first, @operating.flight_of(first).end_leg)
  if @operating.is_whole_flight(whole)
      and @has_same_stops(flight, whole)
      and not whole.any(leg => used.has(leg)) {
    return if whole.all(leg => @is_free(run, leg)) { whole } else { none }
  }

  shift = @shift(@published(flight)[0], first)
  var chain: Chain = [first]
  for leg in @published(flight)[1..] {
    alike = @open.near(route(leg), leg.local.departs + shift).filter(id => {
      are_alike(@shift(leg, id), shift)
        and @operating.lands_in_time(chain[chain.size - 1], id)
        and @is_free(run, id)
        and not used.has(id)
    })

    chain.push(try alike.min_by(id => @misfit(leg, id, shift)))
  }

  chain
}

// How far an operating leg's departure and arrival are from where this move would put them.
fn Survey.misfit(self, published: DatedLeg, leg: Int, shift: Int) -> (Int, Int) {
  (moved, flown) = (published.local.later_by(shift), @operating.legs[leg].local)
  ((flown.departs - moved.departs).abs(), (flown.arrives - moved.arrives).abs())
}

// Gives each flight its first way that's still open. One that has lost a later leg looks for
// another like it, since two dates can leave on a route at the same time.
fn Survey.first_come(self, run: Run, ways: [Way], take used: Set<Int> = Set()) -> List<Way> {
  var chosen = List<Way>(), flights = Set<Int>()
  for way in ways {
    if flights.has(way.flight) or used.has(way.chain[0]) { continue }
    chain = if way.chain.any(leg => used.has(leg)) {
      @chain_from(run, way.flight, way.chain[0], used) else continue
    } else {
      copy way.chain
    }

    _ = flights.add(way.flight)
    used.extend(chain)
    chosen.push(@way(way.flight, chain))
  }

  chosen
}

// Returns true if these leave the run no cancel and no add, even of a part of a flight.
fn Survey.leaves_nothing(self, run: Run, chosen: [Way]) -> Bool {
  placed = Set.of(chosen.map(way => way.flight))
  used = Set.of(chosen.flat_map(way => copy way.chain))
  beside = used.keys().flat_map(leg => {
    aircraft = @operating.flight_of(leg)
    timetable.stretch(aircraft.first_leg, aircraft.end_leg).filter(other => @is_free(run, other))
  })

  left =
    (run.own_legs.keys() + beside).filter(leg => not used.has(leg) and not @extra.operated.has(leg))
  not chosen.is_empty()
    and run.flights.all(flight => placed.has(flight) or @is_extra(flight))
    and (left.is_empty() or @joined_to_extras(run, used).has_all(Set.of(left)))
}

// Returns the legs that the partner would join to our extra flights, if it listed their dates.
// Those that leave after midnight needn't be on extra dates themselves.
fn Survey.joined_to_extras(self, run: Run, used: Set<Int>) -> Set<Int> {
  spare = run.own_legs.keys().filter(leg => @extra.operated.has(leg) and not used.has(leg))
  var joined = Set<Int>()
  for _, flight in Map.of(run.flights, flight => (timetable.stops(@published(flight)), flight)) {
    for first in spare.filter(leg => route(@operating.legs[leg]) == route(@published(flight)[0])) {
      if @chain_from(run, flight, first, used) is some(chain) { joined.extend(chain) }
    }
  }

  joined
}

fn Survey.is_extra(self, flight: Int) -> Bool { @extra.touch(@partner.flights[flight]) }

// Returns true if these pair even the run's extra dates, which then leave no doubt.
fn pairs_every_date(run: Run, chosen: [Way]) -> Bool {
  chosen.size == run.flights.size
    and Set.of(chosen.flat_map(way => copy way.chain)).has_all(run.own_legs)
}

fn origin_and_day(leg: DatedLeg) -> (Station, Int) { (leg.local.origin, extras.day_of(leg)) }

// Where there's doubt, a date may also keep its day by changing its stops.
fn Survey.all_ways(self, run: Run) -> List<Way> {
  var ways = run.flights.flat_map(flight => @ways(run, flight))
  if not ways.any(way => way.is_extra) { return ways }

  by_day = run.own_legs.keys()
    .filter(leg => leg == @operating.flight_of(leg).first_leg)
    .group_by(leg => origin_and_day(@operating.legs[leg]))
  for flight in run.flights {
    that_day = by_day.get(origin_and_day(@published(flight)[0])) else continue
    for first in that_day {
      way = @way(flight, timetable.stretch(first, @operating.flight_of(first).end_leg))
      if not @has_same_stops(flight, way.chain)
          and way.chain.all(leg => @is_free(run, leg))
          and way.shift.abs() <= moves.max_move_minutes {
        ways.push(way)
      }
    }
  }

  ways
}

// A run, all of its ways, and those that leave it no cancel and no add, if it needs and has any.
data Proposal { run: Run, ways: List<Way> = [], chosen: List<Way> = [] }

fn Survey.propose(self, run: Run) -> Proposal {
  ways = @all_ways(run)
  if not ways.any(way => way.is_extra)
      and run.flights.all(flight => @is_extra(flight) or @is_whole(flight)) {
    return Proposal { run }
  }

  chosen = @single_move(run, ways) else @moves_in_order(run, ways) else []
  Proposal { run, ways, chosen }
}

// Takes the proposals for all of one number's runs, and returns the ways for the run at `at` to
// take.
fn Survey.best_ways(self, proposals: [Proposal], at: Int) -> List<Way> {
  Proposal { run, ways, chosen } = proposals[at]
  if chosen.is_empty() or chosen.any(way => @is_gone(way)) { return @nearest_shuttles(run, ways) }
  extra = chosen.first_where(way => way.is_extra) else return chosen

  // A move to or from an extra date has to be borne out by the number's other dates. Those that
  // were corrected for it are right by now, and show it only by their +1 or -1.
  if @right_times.has(@as_written(extra.flight, extra.chain[0])) { return chosen }
  var elsewhere = List<Way>()
  for place, other in proposals {
    if place == at { continue }
    elsewhere.append(@ways_taken(other.run, @chains_after(other.run, other.chosen)))
  }

  same = elsewhere.count(way => not way.is_extra and are_alike(way.shift, extra.shift))
  against = elsewhere.count(way => not way.is_extra and are_a_day_apart(way.shift, extra.shift))
  if same > against or (against == 0 and chosen.any(way => @is_own(way))) { return chosen }
  @nearest_shuttles(run, ways)
}

// Two runs can be in reach of one unsold leg, which goes to the earlier.
fn Survey.is_gone(self, way: Way) -> Bool { way.chain.any(leg => @given.has(leg)) }

fn Survey.is_own(self, way: Way) -> Bool {
  number = @partner.flights[way.flight].number
  not way.is_extra or (@kinship is some(known) and way.chain.any(leg => known.relates(number, leg)))
}

// Returns how the run's flights are paired, once some have these new chains.
fn Survey.ways_taken(self, run: Run, chains: Map<Int, Chain>) -> List<Way> {
  run.flights.filter_map(flight => {
    chain = chains.get(flight) else @chains[flight]
    if chain.is_empty() { none } else { some(@way(flight, chain)) }
  })
}

// Returns the flights whose move would reach an extra date, on its own day or another, with no day
// of rest between.
fn Survey.in_doubt(self, run: Run, chains: Map<Int, Chain>, ways: [Way]) -> List<Int> {
  doubts = ways.filter(way => way.is_extra and @is_own(way))
  if doubts.is_empty() { return [] }

  rests = @rests(run)
  doubtful = Set.of(doubts.map(way => (@rests_before(way.flight, rests), way.shift)))
  @ways_taken(run, chains)
    .filter(way => doubtful.any(((part, shift)) => {
      part == @rests_before(way.flight, rests)
        and (are_alike(way.shift, shift) or are_a_day_apart(way.shift, shift))
    }))
    .map(way => way.flight)
}

// Later legs can carry a run over a day on which no flight begins. Returns when each such rest
// ends.
fn Survey.rests(self, run: Run) -> List<Minute> {
  starts = run.flights.map(flight => @published(flight)[0])
  routes = Set.of(starts.map(route))
  flown = run.own_legs.map(leg => @operating.legs[leg]).filter(leg => routes.has(route(leg)))
  times = (starts + flown).map(leg => leg.local.departs).sorted()
  timetable.stretch(1, times.size)
    .filter(at => times[at] - times[at - 1] > max_gap_minutes)
    .map(at => times[at])
}

fn Survey.rests_before(self, flight: Int, rests: [Minute]) -> Int {
  rests.partition_point(end => end <= @published(flight)[0].local.departs)
}

// What counts against a move. The first field counts most.
data Drawbacks { leaves_dates: Bool, reroutes: Int, other_days: Int, spread: Int }

Drawbacks is Ordered

// Returns the best move that leaves nothing, and of equals the shortest.
fn Survey.single_move(self, run: Run, ways: [Way]) -> List<Way>? {
  first = run.flights.first_where(flight => not @is_extra(flight))
  shifts = Set.of(ways.filter(way => first is none or first == way.flight).map(way => way.shift))
  tried = shifts.map(shift => {
    alike = ways.filter(way => are_alike(way.shift, shift))
    @first_come(
      run,
      alike.sorted_by(way => @misfit(@published(way.flight)[0], way.chain[0], shift)),
    )
  })

  is_in_doubt = ways.any(way => way.is_extra)
  try tried.filter(chosen => @leaves_nothing(run, chosen)).min_by(chosen => Drawbacks {
    leaves_dates: not pairs_every_date(run, chosen),
    reroutes: chosen.count(way => not @has_same_stops(way.flight, way.chain)),
    other_days: chosen.count(way => is_in_doubt and not @keeps_day(way)),
    spread: spread(chosen),
  })
}

fn Survey.keeps_day(self, way: Way) -> Bool {
  extras.day_of(@published(way.flight)[0]) == extras.day_of(@operating.legs[way.chain[0]])
}

fn spread(chosen: [Way]) -> Int {
  shifts = chosen.map(way => way.shift).sorted()
  shifts[shifts.size - 1] - shifts[0]
}

// A flight that moves again, later in the run, still has its dates in order. That's no single move,
// so it takes either none of the extra dates or all.
fn Survey.moves_in_order(self, run: Run, ways: [Way]) -> List<Way>? {
  in_order = ways
    .filter(way => @has_same_stops(way.flight, way.chain))
    .sorted_by(way => (@published(way.flight)[0].local.departs, way.shift))
  all = @first_come(run, in_order)
  if not ways.any(way => way.is_extra) {
    return if @leaves_nothing(run, all) { all } else { none }
  }

  chosen = if pairs_every_date(run, all) {
    all
  } else {
    @first_come(run, in_order.filter(way => not way.is_extra))
  }

  if @leaves_nothing(run, chosen) and not skips_a_day(chosen) { chosen } else { none }
}

// A flight that goes over to another day's at the same times has more likely lost a date.
fn skips_a_day(chosen: [Way]) -> Bool {
  shifts = Set.of(chosen.map(way => way.shift))
  shifts.any(shift => shifts.any(other => are_a_day_apart(shift, other)))
}

// A shuttle leaves some station twice.
fn is_shuttle(dated: [DatedLeg]) -> Bool {
  for at, leg in dated {
    if dated[..at].any(earlier => earlier.local.origin == leg.local.origin) { return true }
  }

  false
}

// In a run that needs a cancel or an add, each shuttle still takes its nearest way whole, if that
// has all the operating flights that it's paired with.
fn Survey.nearest_shuttles(self, run: Run, ways: [Way]) -> List<Way> {
  if not ways.any(way => is_shuttle(@published(way.flight))) { return [] }

  whole = Set.of(run.flights.filter(flight => @is_whole(flight)))
  kept = Set.of(whole.keys().flat_map(flight => copy @chains[flight]))
  own = ways.filter(way => {
    operators = way.chain.map(leg => @operating.flight_of(leg).number)
    is_shuttle(@published(way.flight))
      and not whole.has(way.flight)
      and not @is_gone(way)
      and @has_same_stops(way.flight, way.chain)
      and (not way.is_extra or (@is_own(way) and way.shift.abs() <= pairing.max_shift_minutes))
      and @chains[way.flight].all(leg => operators.has(@operating.flight_of(leg).number))
  })

  @first_come(run, own.sorted_by(way => way.shift.abs()), kept)
}

// A flight that has no way loses its legs, if another takes one of them.
fn Survey.chains_after(self, run: Run, chosen: [Way]) -> Map<Int, Chain> {
  used = Set.of(chosen.flat_map(way => copy way.chain))
  var chains = Map.of(chosen, way => (way.flight, way.chain))
  for flight in run.flights {
    if not chains.has(flight) and @chains[flight].any(leg => used.has(leg)) { chains[flight] = [] }
  }

  chains
}
