// Pairs a flight's run of wrong dates as a whole. Taken one by one, a moved flight's legs can be
// nearest to its own other legs, or to those of a weekday with other stops.
import ./calendar { Minute, minutes_per_day }
import ./moves { Index }
import ./nearest { Departure }
import ./numbers { UsualNumbers }
import ./timetable { Chain, DatedLeg, Route, Timetable, route }

// Two moves are alike if a clock change could be all the difference.
const clock_change_minutes = 60

fn are_alike(shift: Int, other: Int) -> Bool { (shift - other).abs() <= clock_change_minutes }

// Flights are named by their positions in the partner's timetable, and legs in the operating one.
type Survey {
  operating: read Timetable,
  partner: read Timetable,
  usual: read UsualNumbers,
  chains: [Chain],
  is_sold: [Bool],
  unsold: Map<Text, List<Int>> = Map(),  // by operating number
  open: Index<Route> = Index {},         // the legs that no right flight has
  stranded: Index<Route> = Index {},     // the flights that don't have their own stops, by each leg
  given: Set<Int> = Set(),               // the legs of the runs that are done
}

// One number's wrong flights on an unbroken run of dates, in order.
data Run {
  number: Text,
  flights: List<Int> = [],
  own_legs: Set<Int> = Set(),  // those that they have, and the unsold ones of flights that it sells
}

// Legs that a flight could be retimed to, and how many minutes later it would leave.
data Way { flight: Int, chain: Chain, shift: Int }

// Takes the chains of all the flights, and returns new ones for some that are wrong.
pub fn pair_whole(
  operating: Timetable,
  partner: Timetable,
  usual: UsualNumbers,
  chains: [Chain],
  is_sold: [Bool],
  wrong: [Int],
) -> Map<Int, Chain> {
  var survey = Survey { operating, partner, usual, chains, is_sold }, moved = Map<Int, Chain>()
  var unsettled = wrong.group_by(flight => partner.flights[flight].number)
  unsettled.retain((_, flights) => not flights.all(flight => survey.is_whole(flight)))
  if unsettled.is_empty() { return moved }

  survey.list_legs(unsettled.values().join([]))
  operators = survey.operators()
  for number, flights in unsettled {
    for run in survey.runs(number, flights, operators[number]) {
      for flight, chain in survey.chains_after(run, survey.best_ways(run)) {
        survey.given.extend(chain)
        moved[flight] = chain
      }
    }
  }

  moved
}

fn Survey.published(self, flight: Int) -> [DatedLeg] { @partner.legs_of(@partner.flights[flight]) }

fn Survey.shift(self, published: DatedLeg, leg: Int) -> Int {
  @operating.legs[leg].local.departs - published.local.departs
}

fn Survey.has_same_stops(self, flight: Int, chain: [Int]) -> Bool {
  @published(flight).map(route) == chain.map(leg => route(@operating.legs[leg]))
}

// Returns true if the flight is only retimed, to one whole flight or with its legs moved alike.
fn Survey.is_whole(self, flight: Int) -> Bool {
  (published, chain) = (@published(flight), @chains[flight][..])
  if not @has_same_stops(flight, chain) { return false }
  for at, leg in chain {
    if @shift(published[at], leg) != @shift(published[0], chain[0]) {
      return @operating.is_whole_flight(chain)
    }
  }

  true
}

fn Survey.list_legs(edit self, flights: [Int]) {
  for leg, is_sold in @is_sold {
    if is_sold { continue }
    @unsold.get_or_insert(@operating.flight_of(leg).number, []).push(leg)
    @list_open(leg)
  }

  for id in flights {
    for leg in copy @chains[id] { @list_open(leg) }
    if @has_same_stops(id, @chains[id]) { continue }
    for leg in @partner.legs_of(@partner.flights[id]) {
      @stranded.add(route(leg), Departure { time: leg.local.departs, id })
    }
  }
}

fn Survey.list_open(edit self, id: Int) {
  @open.add(route(@operating.legs[id]), Departure { time: @operating.legs[id].local.departs, id })
}

// Returns the operating numbers that each of the partner's sells.
fn Survey.operators(self) -> Map<Text, Set<Text>> {
  var found = Map<Text, Set<Text>>()
  for at, flight in @partner.flights {
    edit sold = found.get_or_insert(flight.number, Set())
    for leg in @chains[at] { _ = sold.add(@operating.flight_of(leg).number) }
  }

  found
}

// An unsold leg is another number's if that usually sells it, or if none does and that could.
fn Survey.may_take(self, number: Str, leg: Int) -> Bool {
  if @is_sold[leg] { return false }
  if @usual.seen_as(leg) is some(seller) { return seller == number }
  rivals = @stranded.near(route(@operating.legs[leg]), @operating.legs[leg].local.departs)
  rivals.all(flight => @partner.flights[flight].number == number)
}

type Member = flight(Int) | leg(Int)

// A run is broken by a day on which neither schedule has anything of the number's to correct.
fn Survey.runs(self, number: Str, flights: [Int], operators: Set<Text>) -> List<Run> {
  var own = flights.flat_map(flight => copy @chains[flight])
  for operator in operators {
    if @unsold.get(operator) is some(unsold) {
      own.extend(unsold.filter(leg => @may_take(number, leg)))
    }
  }

  members = flights.map(flight => (@published(flight)[0].local.departs, Member.flight(flight)))
    + own.map(leg => (@operating.legs[leg].local.departs, Member.leg(leg)))
  var runs = List<Run>(), reach: Minute = Int.min_value()
  for (time, member) in members.sorted_by(((time, _)) => time) {
    if time > reach { runs.push(Run { number }) }
    edit run = runs[runs.size - 1]
    var last = time
    match member {
      :leg(leg) => _ = run.own_legs.add(leg)
      :flight(flight) => {
        run.flights.push(flight)
        for leg in @published(flight) { last = max(last, leg.local.departs) }
      }
    }

    reach = max(reach, last + minutes_per_day + clock_change_minutes)
  }

  runs.filter(run => not run.flights.is_empty())
}

fn Survey.is_free(self, run: Run, leg: Int) -> Bool {
  not @given.has(leg) and (run.own_legs.has(leg) or @may_take(run.number, leg))
}

// Returns the free legs with the flight's own stops that are within a long move, the nearest first.
fn Survey.ways(self, run: Run, flight: Int) -> List<Way> {
  start = @published(flight)[0]
  @open.near(route(start), start.local.departs).filter_map(first => {
    chain = try @chain_from(run, flight, first)
    Way { flight, chain, shift: @shift(start, first) }
  })
}

// Returns a whole operating flight, or else legs that have all moved as `first` has.
fn Survey.chain_from(self, run: Run, flight: Int, first: Int) -> Chain? {
  if not @is_free(run, first) { return none }
  whole = timetable.stretch(first, @operating.flight_of(first).end_leg)
  if @operating.is_whole_flight(whole) and @has_same_stops(flight, whole) {
    return if whole.all(leg => @is_free(run, leg)) { whole } else { none }
  }

  shift = @shift(@published(flight)[0], first)
  var chain: Chain = [first]
  for leg in @published(flight)[1..] {
    near = @open.near(route(leg), leg.local.departs + shift)
    next = try near.first_where(id => {
      are_alike(@shift(leg, id), shift)
        and @operating.lands_in_time(chain[chain.size - 1], id)
        and @is_free(run, id)
    })

    chain.push(next)
  }

  chain
}

// Takes each way in turn, unless its flight or one of its legs has been taken.
fn first_come(ways: [Way]) -> List<Way> {
  var chosen = List<Way>(), flights = Set<Int>(), used = Set<Int>()
  for way in ways {
    if flights.has(way.flight) or way.chain.any(leg => used.has(leg)) { continue }
    _ = flights.add(way.flight)
    used.extend(way.chain)
    chosen.push(way)
  }

  chosen
}

// Returns true if these leave the run no cancel and no add, even of a part of a flight.
fn Survey.leaves_nothing(self, run: Run, chosen: [Way]) -> Bool {
  used = Set.of(chosen.flat_map(way => copy way.chain))
  chosen.size == run.flights.size and used.has_all(run.own_legs) and used.all(leg => {
    aircraft = @operating.flight_of(leg)
    timetable.stretch(aircraft.first_leg, aircraft.end_leg)
      .all(other => used.has(other) or not @is_free(run, other))
  })
}

// Returns the ways to take, which are none if the run is best left as it's paired.
fn Survey.best_ways(self, run: Run) -> List<Way> {
  if run.flights.all(flight => @is_whole(flight)) { return [] }
  ways = run.flights.flat_map(flight => @ways(run, flight))
  @single_move(run, ways) else @moves_in_order(run, ways) else @nearest_shuttles(run, ways)
}

// Returns the most even move that leaves nothing, and of those the shortest.
fn Survey.single_move(self, run: Run, ways: [Way]) -> List<Way>? {
  shifts = ways.filter(way => way.flight == run.flights[0]).map(way => way.shift)
  tried = shifts.map(shift => {
    alike = ways.filter(way => are_alike(way.shift, shift))
    first_come(alike.sorted_by(way => (way.shift - shift).abs()))
  })

  try tried.filter(chosen => @leaves_nothing(run, chosen)).min_by(spread)
}

fn spread(chosen: [Way]) -> Int {
  shifts = chosen.map(way => way.shift).sorted()
  shifts[shifts.size - 1] - shifts[0]
}

// A flight that moves again, later in the run, still has its dates in order.
fn Survey.moves_in_order(self, run: Run, ways: [Way]) -> List<Way>? {
  chosen = first_come(ways.sorted_by(way => (@published(way.flight)[0].local.departs, way.shift)))
  if @leaves_nothing(run, chosen) { chosen } else { none }
}

// A shuttle leaves some station twice.
fn is_shuttle(dated: [DatedLeg]) -> Bool {
  for at, leg in dated {
    if dated[..at].any(earlier => earlier.local.origin == leg.local.origin) { return true }
  }

  false
}

// In a run that needs a cancel or an add, each shuttle still takes its nearest way whole, if that
// has all the operating flights that it's paired with.
fn Survey.nearest_shuttles(self, run: Run, ways: [Way]) -> List<Way> {
  whole = Set.of(run.flights.filter(flight => @is_whole(flight)))
  kept = Set.of(whole.keys().flat_map(flight => copy @chains[flight]))
  own = ways.filter(way => {
    operators = way.chain.map(leg => @operating.flight_of(leg).number)
    is_shuttle(@published(way.flight))
      and not whole.has(way.flight)
      and not way.chain.any(leg => kept.has(leg))
      and @chains[way.flight].all(leg => operators.has(@operating.flight_of(leg).number))
  })

  first_come(own.sorted_by(way => way.shift.abs()))
}

// A flight that has no way loses its legs, if another takes one of them.
fn Survey.chains_after(self, run: Run, chosen: [Way]) -> Map<Int, Chain> {
  used = Set.of(chosen.flat_map(way => copy way.chain))
  var chains = Map.of(chosen, way => (way.flight, way.chain))
  for flight in run.flights {
    if not chains.has(flight) and @chains[flight].any(leg => used.has(leg)) { chains[flight] = [] }
  }

  chains
}
