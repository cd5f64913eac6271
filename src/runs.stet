// Pairs a flight's run of wrong dates as a whole. Taken one by one, a moved flight's legs can be
// nearest to its own other legs, or to those of a weekday with other stops.
part doubts

import ./calendar { Minute, minutes_per_day }
import ./extras
import ./facts { Facts }
import ./legs { Station }
import ./moves { Index }
import ./nearest { Departure }
import ./pairing
import ./timetable { Chain, DatedLeg, Route, route }

// Two moves are alike if a clock change could be all the difference.
const clock_change_minutes = 60

// Departures that are further apart than this have a day of rest between them.
const max_gap_minutes = minutes_per_day + clock_change_minutes

fn are_alike(shift: Int, other: Int) -> Bool { (shift - other).abs() <= clock_change_minutes }

type Survey {
  facts: read Facts,
  chains: [Chain],
  is_sold: [Bool],
  unsold: Map<Text, List<Int>> = Map(),  // by operating number
  open: Index<Route> = Index {},  // the legs that no right flight has
  stranded: Index<Route> = Index {},  // the flights that don't have their own stops, by each leg
  right_times: Set<(Text, Minute)> = Set(),  // when each number leaves on the dates that are right
  given: Set<Int> = Set(),  // the legs of the runs that are done
}

// One number's wrong flights on an unbroken run of dates, in order.
data Run {
  number: Text,
  flights: List<Int> = [],
  own_legs: Set<Int> = Set(),  // those that they have, and the unsold ones of flights that it sells
}

// Legs that a flight could be retimed to, and how many minutes later it would leave.
data Way { flight: Int, chain: Chain, shift: Int, is_extra: Bool }

pub data Outcome {
  moved: Map<Int, Chain> = Map(),
  settled: Set<Int> = Set(),  // the flights whose day extra dates left in doubt
}

// Takes the chains of all the flights, and returns new ones for some that are wrong.
pub fn pair_whole(facts: Facts, chains: [Chain], is_sold: [Bool], wrong: [Int]) -> Outcome {
  var survey = Survey { facts, chains, is_sold }
  var by_number = wrong.group_by(flight => facts.partner.flights[flight].number)
  var outcome = Outcome {}
  if not facts.has_extra_dates() {
    by_number.retain((_, flights) => not flights.all(flight => survey.is_whole(flight)))
  }

  if by_number.is_empty() { return outcome }
  survey.list_legs(by_number.values().join([]))
  if facts.has_extra_dates() { survey.list_right_times(Set.of(wrong)) }
  operators = survey.operators()
  for number, flights in by_number {
    proposals = survey.runs(number, flights, operators[number]).map(run => survey.propose(run))
    for at, proposal in proposals {
      moved = survey.chains_after(proposal.run, survey.best_ways(proposals, at))
      outcome.settled.extend(survey.doubtful_flights(proposal.run, moved, proposal.ways))
      for flight, chain in moved {
        survey.given.extend(chain)
        outcome.moved[flight] = chain
      }
    }
  }

  outcome
}

fn Survey.leg_departs(self, leg: Int) -> Minute { @facts.operating.legs[leg].local.departs }

fn Survey.leg_shift(self, published: DatedLeg, leg: Int) -> Int {
  @leg_departs(leg) - published.local.departs
}

// Returns true if the flight is only retimed, to one whole flight or with its legs moved alike.
fn Survey.is_whole(self, flight: Int) -> Bool {
  (published, chain) = (@facts.published(flight), @chains[flight][..])
  if not @facts.has_same_stops(flight, chain) { return false }
  for at, leg in chain {
    if @leg_shift(published[at], leg) != @leg_shift(published[0], chain[0]) {
      return @facts.operating.is_whole_flight(chain)
    }
  }

  true
}

fn Survey.list_legs(edit self, flights: [Int]) {
  for leg, is_sold in @is_sold {
    if is_sold { continue }
    @unsold.get_or_insert(@facts.operating.flight_of(leg).number, []).push(leg)
    @list_open(leg)
  }

  for id in flights {
    for leg in copy @chains[id] { @list_open(leg) }
    if @facts.has_same_stops(id, @chains[id]) { continue }
    for leg in @facts.published(id) {
      @stranded.add(route(leg), Departure { time: leg.local.departs, id })
    }
  }
}

fn Survey.list_open(edit self, id: Int) {
  @open.add(route(@facts.operating.legs[id]), Departure { time: @leg_departs(id), id })
}

// Returns the operating numbers that each of the partner's sells.
fn Survey.operators(self) -> Map<Text, Set<Text>> {
  var found = Map<Text, Set<Text>>()
  for at, flight in @facts.partner.flights {
    edit sold = found.get_or_insert(flight.number, Set())
    for leg in @chains[at] { _ = sold.add(@facts.operating.flight_of(leg).number) }
  }

  found
}

// Returns true if the leg is unsold, and isn't another number's. It's another's if that usually
// sells it, or if none does and that could.
fn Survey.is_left_for(self, number: Str, leg: Int) -> Bool {
  if @is_sold[leg] { return false }
  if @facts.usual.seen_as(leg) is some(seller) { return seller == number }
  rivals = @stranded.near(route(@facts.operating.legs[leg]), @leg_departs(leg))
  rivals.all(flight => @facts.partner.flights[flight].number == number)
}

// A wrong flight with the legs that it has, or else an unsold leg. The times are its first and last
// departures.
data Member { flight: Int?, legs: List<Int>, first: Minute, last: Minute }

// A run is broken by a day on which neither schedule has anything of the number's to correct.
fn Survey.runs(self, number: Str, flights: [Int], operators: Set<Text>) -> List<Run> {
  var members = flights.map(flight => {
    times = @facts.published(flight).map(leg => leg.local.departs)
      + @chains[flight].map(leg => @leg_departs(leg))
    in_order = times.sorted()
    Member { flight, legs: @chains[flight], first: in_order[0], last: in_order[times.size - 1] }
  })

  for operator in operators {
    for leg in @unsold.get(operator) else continue {
      if not @is_left_for(number, leg) { continue }
      members.push(Member {
        flight: none,
        legs: [leg],
        first: @leg_departs(leg),
        last: @leg_departs(leg),
      })
    }
  }

  members.sort_by_int(member => member.first)
  var runs = List<Run>(), reach: Minute = Int.min_value()
  for member in members {
    if member.first > reach { runs.push(Run { number }) }
    edit run = runs[runs.size - 1]
    run.own_legs.extend(member.legs)
    if member.flight is some(flight) { run.flights.push(flight) }
    reach = max(reach, member.last + max_gap_minutes)
  }

  runs.filter(run => not run.flights.is_empty())
}

fn Survey.is_free(self, run: Run, leg: Int) -> Bool {
  not @given.has(leg) and (run.own_legs.has(leg) or @is_left_for(run.number, leg))
}

// Returns the free legs with the flight's own stops that are within a long move, the nearest first.
fn Survey.ways(self, run: Run, flight: Int) -> List<Way> {
  start = @facts.published(flight)[0]
  @open.near(route(start), start.local.departs)
    .filter_map(first => @way(flight, try @chain_from(run, flight, first)))
}

fn Survey.way(self, flight: Int, take chain: Chain) -> Way {
  shift = @facts.shift(flight, chain[0])
  Way { flight, shift, is_extra: @facts.is_extra(flight, chain), chain }
}

// Returns a whole operating flight, or else legs that have all moved as `first` has.
fn Survey.chain_from(self, run: Run, flight: Int, first: Int, used: Set<Int> = Set()) -> Chain? {
  if not @is_free(run, first) { return none }
  whole = timetable.stretch(first, @facts.operating.flight_of(first).end_leg)
  if @facts.operating.is_whole_flight(whole)
      and @facts.has_same_stops(flight, whole)
      and not whole.any(leg => used.has(leg)) {
    return if whole.all(leg => @is_free(run, leg)) { whole } else { none }
  }

  shift = @facts.shift(flight, first)
  var chain: Chain = [first]
  for leg in @facts.published(flight)[1..] {
    alike = @open.near(route(leg), leg.local.departs + shift).filter(id => {
      are_alike(@leg_shift(leg, id), shift)
        and @facts.operating.lands_in_time(chain[chain.size - 1], id)
        and @is_free(run, id)
        and not used.has(id)
    })

    chain.push(try alike.min_by(id => @misfit(leg, id, shift)))
  }

  chain
}

// How far an operating leg's departure and arrival are from where this move would put them.
fn Survey.misfit(self, published: DatedLeg, leg: Int, shift: Int) -> (Int, Int) {
  (moved, flown) = (published.local.later_by(shift), @facts.operating.legs[leg].local)
  ((flown.departs - moved.departs).abs(), (flown.arrives - moved.arrives).abs())
}

// Gives each flight its first way that's still open. One that has lost a later leg looks for
// another like it, since two dates can leave on a route at the same time.
fn Survey.first_come(self, run: Run, ways: [Way], take used: Set<Int> = Set()) -> List<Way> {
  var chosen = List<Way>(), flights = Set<Int>()
  for way in ways {
    if flights.has(way.flight) or used.has(way.chain[0]) { continue }
    chain = if way.chain.any(leg => used.has(leg)) {
      @chain_from(run, way.flight, way.chain[0], used) else continue
    } else {
      copy way.chain
    }

    _ = flights.add(way.flight)
    used.extend(chain)
    chosen.push(@way(way.flight, chain))
  }

  chosen
}

// Returns true if these leave the run no cancel and no add, even of a part of a flight.
fn Survey.leaves_nothing(self, run: Run, chosen: [Way]) -> Bool {
  placed = Set.of(chosen.map(way => way.flight))
  used = Set.of(chosen.flat_map(way => copy way.chain))
  beside = used.keys().flat_map(leg => {
    @facts.operating.flight_of(leg).chain().filter(other => @is_free(run, other))
  })

  left =
    (run.own_legs.keys() + beside).filter(leg => not used.has(leg) and not @facts.is_extra_leg(leg))
  not chosen.is_empty()
    and run.flights.all(flight => placed.has(flight) or @facts.is_extra(flight))
    and (left.is_empty() or @joined_to_extras(run, used).has_all(Set.of(left)))
}

// A run, all of its ways, and those that leave it no cancel and no add, if it needs and has any.
data Proposal { run: Run, ways: List<Way> = [], chosen: List<Way> = [] }

fn Survey.propose(self, run: Run) -> Proposal {
  ways = run.flights.flat_map(flight => @ways(run, flight))
  if is_in_doubt(ways) { return @propose_in_doubt(run, ways) }
  if run.flights.all(flight => @facts.is_extra(flight) or @is_whole(flight)) {
    return Proposal { run }
  }

  chosen = @best_move(run, ways) else @several_moves(run, ways) else []
  Proposal { run, ways, chosen }
}

// Takes the proposals for all of one number's runs, and returns the ways for the one at `at`.
fn Survey.best_ways(self, proposals: [Proposal], at: Int) -> List<Way> {
  Proposal { run, ways, chosen } = proposals[at]
  is_open = not chosen.is_empty() and not chosen.any(way => @is_gone(way))
  if is_open and @is_borne_out(proposals, at) { chosen } else { @nearest_shuttles(run, ways) }
}

// Two runs can be in reach of one unsold leg, which goes to the earlier.
fn Survey.is_gone(self, way: Way) -> Bool { way.chain.any(leg => @given.has(leg)) }

fn Survey.best_move(self, run: Run, ways: [Way]) -> List<Way>? {
  try @single_moves(run, ways).min_by(move => (not pairs_every_date(run, move), spread(move)))
}

// Returns the ways of each single move that leaves nothing, the shortest move first.
fn Survey.single_moves(self, run: Run, ways: [Way]) -> List<List<Way>> {
  first = run.flights.first_where(flight => not @facts.is_extra(flight))
  shifts = Set.of(ways.filter(way => first is none or first == way.flight).map(way => way.shift))
  tried = shifts.map(shift => {
    alike = ways.filter(way => are_alike(way.shift, shift))
    @first_come(
      run,
      alike.sorted_by(way => @misfit(@facts.published(way.flight)[0], way.chain[0], shift)),
    )
  })

  tried.filter(move => @leaves_nothing(run, move))
}

fn spread(chosen: [Way]) -> Int {
  shifts = chosen.map(way => way.shift).sorted()
  shifts[shifts.size - 1] - shifts[0]
}

// Returns true if these pair even the run's extra dates.
fn pairs_every_date(run: Run, chosen: [Way]) -> Bool {
  chosen.size == run.flights.size
    and Set.of(chosen.flat_map(way => copy way.chain)).has_all(run.own_legs)
}

// A flight that moves again, later in the run, still has its dates in order.
fn Survey.several_moves(self, run: Run, ways: [Way]) -> List<Way>? {
  chosen = @first_come(run, @retimes_by_date(ways))
  if @leaves_nothing(run, chosen) { chosen } else { none }
}

fn Survey.retimes_by_date(self, ways: [Way]) -> List<Way> {
  ways
    .filter(way => @facts.has_same_stops(way.flight, way.chain))
    .sorted_by(way => (@facts.published(way.flight)[0].local.departs, way.shift))
}

// A shuttle leaves some station twice.
fn is_shuttle(dated: [DatedLeg]) -> Bool {
  for at, leg in dated {
    if dated[..at].any(earlier => earlier.local.origin == leg.local.origin) { return true }
  }

  false
}

// In a run that needs a cancel or an add, each shuttle still takes its nearest way whole, if that
// has all the operating flights that it's paired with.
fn Survey.nearest_shuttles(self, run: Run, ways: [Way]) -> List<Way> {
  if not ways.any(way => is_shuttle(@facts.published(way.flight))) { return [] }

  whole = Set.of(run.flights.filter(flight => @is_whole(flight)))
  kept = Set.of(whole.keys().flat_map(flight => copy @chains[flight]))
  own = ways.filter(way => {
    operators = way.chain.map(leg => @facts.operating.flight_of(leg).number)
    is_shuttle(@facts.published(way.flight))
      and not whole.has(way.flight)
      and not @is_gone(way)
      and @facts.has_same_stops(way.flight, way.chain)
      and @may_be_nearest(way)
      and @chains[way.flight].all(leg => operators.has(@facts.operating.flight_of(leg).number))
  })

  @first_come(run, own.sorted_by(way => way.shift.abs()), kept)
}

// A flight that has no way loses its legs, if another takes one of them.
fn Survey.chains_after(self, run: Run, chosen: [Way]) -> Map<Int, Chain> {
  used = Set.of(chosen.flat_map(way => copy way.chain))
  var chains = Map.of(chosen, way => (way.flight, way.chain))
  for flight in run.flights {
    if not chains.has(flight) and @chains[flight].any(leg => used.has(leg)) { chains[flight] = [] }
  }

  chains
}
