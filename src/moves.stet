// Finds the flights that have moved by over twelve hours. Such a flight is nearer to the next day's
// departure, or the last day's, so pairing the nearest leaves a cancel at one end of its run of
// dates and an add at the other. Here each flight of the run takes over its neighbor's legs.
import ./calendar { Minute, minutes_per_day }
import ./facts { Facts }
import ./nearest { Departure }
import ./pairing { Scope }
import ./timetable { Chain, Route, route }

// The furthest that a flight is followed.
pub const max_long_move_minutes = 18 * 60

pub type Index<K: Key + Copy> { pub by_day: Map<(K, Int), List<Departure>> = Map() }

pub fn Index.add(edit self, take key: K, departure: Departure) {
  @by_day.get_or_insert((key, departure.time.floor_div(minutes_per_day)), []).push(departure)
}

// Returns the ids of the departures that a flight at `time` could move to, the nearest first.
pub fn Index.near(self, key: K, time: Minute) -> List<Int> {
  var found = List<Departure>()
  first = (time - max_long_move_minutes).floor_div(minutes_per_day)
  for day in first..=(time + max_long_move_minutes).floor_div(minutes_per_day) {
    if @by_day.get((key, day)) is some(that_day) { found.extend(that_day) }
  }

  found.retain(departure => (departure.time - time).abs() <= max_long_move_minutes)
  found.sort_by_int(departure => (departure.time - time).abs())
  found.map(departure => departure.id)
}

// How a flight's stops may be made up from the unsold stretches.
type Fit = whole_stretch | split_or_joined

data Move { number: Text, operated_by: Text, shift: Int }

data Attempt { fit: Fit, scope: Scope }

type Search {
  facts: read Facts,
  chains: Map<Int, Chain>,  // for each wrong flight, the legs that it should sell
  sellers: Index<Text> = Index {},  // those flights, by number and by when their chains leave
  unsold: Map<Int, [Int]> = Map(),  // each unsold leg, and the stretch that it's in
  unsold_by_route: Index<Route> = Index {},  // still lists the legs that have since been sold
  wanted: Set<Int> = Set(),  // unsold legs that some canceled flight could take
  made: Set<Move> = Set(),  // the long moves that flights have made so far
}

// Takes the chains of the flights that are wrong, and returns them with fewer that are empty.
pub fn follow(facts: Facts, take chains: Map<Int, Chain>, unsold: [Chain]) -> Map<Int, Chain> {
  var search = Search { facts, chains }
  for chain in unsold {
    for id in chain {
      search.unsold[id] = chain[..]
      leg = facts.operating.legs[id]
      search.unsold_by_route.add(route(leg), Departure { time: leg.local.departs, id })
    }
  }

  // Most cancels have nothing unsold on their route, and need no search.
  routes = Set.of(search.unsold.keys().map(leg => route(facts.operating.legs[leg])))
  canceled = search.chains.keys().filter(flight => {
    search.chains[flight].is_empty() and routes.has(route(facts.published(flight)[0]))
  })

  searched = Set.of(canceled.map(flight => facts.partner.flights[flight].number))
  for flight in search.chains.keys() {
    if searched.has(facts.partner.flights[flight].number) { search.list_seller(flight) }
  }

  search.make_attempts(canceled)

  // An extra date only goes along with a move that's been made already. One that had its turn
  // before the other dates made that move needs a second turn.
  if facts.has_extra_dates() and not search.made.is_empty() { search.make_attempts(canceled) }
  take search.chains
}

fn Search.make_attempts(edit self, canceled: [Int]) {
  for fit in Fit.all {
    for scope in Scope.all { @place_all(canceled, Attempt { fit, scope }) }
  }
}

fn Search.flight_departs(self, flight: Int) -> Minute { @facts.published(flight)[0].local.departs }

// A flight stays listed at the times of its earlier chains too, so `can_move` has to be asked.
fn Search.list_seller(edit self, flight: Int) {
  first = @chains[flight].first() else return
  time = @facts.operating.legs[first].local.departs
  @sellers.add(@facts.partner.flights[flight].number, Departure { time, id: flight })
  move = @move_to(flight, first)
  if move.shift.abs() > pairing.max_nearest_minutes { _ = @made.add(move) }
}

fn Search.move_to(self, flight: Int, first: Int) -> Move {
  Move {
    number: @facts.partner.flights[flight].number,
    operated_by: @facts.operating.flight_of(first).number,
    shift: @facts.shift(flight, first),
  }
}

// On some dates of the run the stops may have changed too, so one journey in common is enough.
fn Search.can_move(self, flight: Int, chain: [Int]) -> Bool {
  was = timetable.stops(@facts.published(flight))
  now = timetable.stops(chain.map(leg => @facts.operating.legs[leg]))
  for at, origin in was {
    boarding = now.find(origin) else continue
    if was[at + 1..].any(stop => now[boarding + 1..].has(stop)) {
      return @facts.shift(flight, chain[0]).abs() <= max_long_move_minutes
    }
  }

  false
}

// Returns unsold legs with the stops of `canceled`, that begin with `first` and are in reach of
// `flight`. They stay with one aircraft if they can, and otherwise make the first connection.
fn Search.unsold_from(self, first: Int, canceled: Int, flight: Int) -> Chain? {
  shift = @flight_departs(flight) - @flight_departs(canceled)
  var chain: Chain = [first]
  for leg in @facts.published(canceled)[1..] {
    last = chain[chain.size - 1]
    next = try @unsold_by_route.near(route(leg), leg.local.departs + shift)
      .filter(next => @unsold.has(next) and @facts.operating.lands_in_time(last, next))
      .min_by(
        next => (
          @facts.operating.legs[next].flight != @facts.operating.legs[last].flight,
          @facts.operating.legs[next].local.departs,
        )
      )
    chain.push(next)
  }

  chain
}

// Returns the nearest unsold legs that have the stops of `canceled`, and that `flight` can take.
fn Search.unsold_for(self, canceled: Int, flight: Int, attempt: Attempt) -> Chain? {
  published = @facts.published(canceled)
  for first in @unsold_by_route.near(route(published[0]), @flight_departs(flight)) {
    stretch = @unsold.get(first) else continue
    if attempt.scope is :usual_number
        and @facts.usual.likeliest(first) != @facts.partner.flights[flight].number {
      continue
    }

    chain = match attempt.fit {
      :whole_stretch => stretch.list()
      :split_or_joined => @unsold_from(first, canceled, flight) else continue
    }

    // An extra date needs no pair, so it only goes along with a move that other dates have made.
    if @facts.is_extra(canceled, chain) and not @made.has(@move_to(flight, first)) { continue }

    if chain[0] == first
        and @facts.has_same_stops(canceled, chain)
        and @can_move(flight, chain)
        and not @leaves_a_part(chain) {
      return chain
    }
  }

  none
}

// A flight that would leave some of a stretch to be added doesn't have that stretch's stops.
fn Search.leaves_a_part(self, chain: [Int]) -> Bool {
  chain.any(leg => @unsold[leg].any(other => {
    @unsold.has(other)
      and not chain.has(other)
      and not @wanted.has(other)
      and not @facts.usual.are_sold_apart(leg, other)
  }))
}

// Notes the legs that each canceled flight could take, if others took the rest of their stretches.
fn Search.find_wanted(edit self, canceled: [Int]) {
  for flight in canceled {
    ways = @unsold_by_route.near(route(@facts.published(flight)[0]), @flight_departs(flight))
      .filter(first => @unsold.has(first))
      .filter_map(first => @unsold_from(first, flight, flight))
    if ways.first() is some(way) { @wanted.extend(way) }
  }
}

// Of several flights that could take one stretch, the nearest goes first.
fn Search.place_all(edit self, canceled: [Int], attempt: Attempt) {
  var waiting = canceled.filter(flight => @chains[flight].is_empty())
  if attempt.fit is :split_or_joined { @find_wanted(waiting) }
  waiting.sort_by_int(flight => {
    @unsold_for(flight, flight, attempt).map(chain => @facts.shift(flight, chain[0]).abs())
      else Int.max_value()
  })

  for flight in waiting { @place(flight, attempt) }
}

// Looks for the shortest line of flights under one number, from a canceled one to one that can take
// an unsold stretch, in which each can take the next one's legs.
fn Search.place(edit self, canceled: Int, attempt: Attempt) {
  // Each flight that has been reached, in order, and the one that would take its legs.
  var takers = Map<Int, Int?>(), next = 0
  takers[canceled] = none
  while next < takers.size {
    flight = takers.key_at(next)
    next += 1
    if @unsold_for(canceled, flight, attempt) is some(chain) {
      @pass_back(flight, chain, takers)
      return
    }

    for other in @sellers.near(@facts.partner.flights[flight].number, @flight_departs(flight)) {
      if not takers.has(other) and @can_move(flight, @chains[other]) { takers[other] = flight }
    }
  }
}

// Gives the last flight of a line the unsold legs, and each other one the next one's.
fn Search.pass_back(edit self, last: Int, take unsold: Chain, takers: Map<Int, Int?>) {
  for leg in unsold { @unsold.swap_remove(leg) }

  var flight = last, chain = unsold
  loop {
    swap(edit chain, edit @chains[flight])
    @list_seller(flight)
    flight = takers[flight] else return
  }
}

// Legs can be nearest to those of other dates, if only some have moved far or if a flight flies one
// route twice. Returns the flights that are tangled in that way with their own number's other
// dates, and with no other number. They're better paired again, whole.
pub fn tangled(facts: Facts, chains: Map<Int, Chain>, is_sold: [Bool]) -> List<Int> {
  var found = List<Int>()
  for _, flights in astray(facts, chains).group_by(at => facts.partner.flights[at].number) {
    held = Set.of(flights.flat_map(flight => copy chains[flight]))
    is_alone = held.all(leg => {
      facts.operating.flight_of(leg).chain().all(other => held.has(other) or not is_sold[other])
    })

    if is_alone and flights.any(flight => not facts.operating.is_whole_flight(chains[flight])) {
      found.extend(flights)
    }
  }

  found
}

// Returns the flights that could move to a date of an operating flight with their own stops, but
// have parts of it instead, or a date that's too far away.
fn astray(facts: Facts, chains: Map<Int, Chain>) -> List<Int> {
  var numbers = Map<Int, Text>()  // the operating number of each
  for flight, chain in chains {
    first = chain.first() else continue
    moved = facts.shift(flight, first).abs()
    if moved <= max_long_move_minutes and facts.operating.is_whole_flight(chain) { continue }

    number = facts.operating.flight_of(first).number
    is_itself = chain.all(leg => {
      aircraft = facts.operating.flight_of(leg)
      aircraft.number == number and facts.has_same_stops(flight, aircraft.chain())
    })

    if is_itself { numbers[flight] = number }
  }

  wanted = Set.of(numbers.values())
  var dates = Index<Text> {}
  for id, aircraft in facts.operating.flights {
    if not wanted.has(aircraft.number) { continue }
    dates.add(aircraft.number, Departure {
      time: facts.operating.legs[aircraft.first_leg].local.departs,
      id,
    })
  }

  numbers.keys().filter(flight => {
    departs = facts.partner.legs[facts.partner.flights[flight].first_leg].local.departs
    not dates.near(numbers[flight], departs).is_empty()
  })
}
