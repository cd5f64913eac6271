// Turns paired legs into what each of the partner's dated flights has to become.
part changes/long_moves

import ./calendar
import ./edits { Change, Edit }
import ./facts { Facts }
import ./faults {
  agree, agreeing_flights_are_right, flies_beyond, is_addition, is_on_wrong_flight, is_warranted,
  keeps_to, share_clocks,
}
import ./legs { Itinerary, Leg, Station }
import ./marks { MarkedLegs }
import ./moves
import ./numbers { Agreed, UsualNumbers }
import ./pairing { Miss, Pairing, has_twin, is_oversold }
import ./runs
import ./schedule { FlightDate }
import ./timetable { Chain, DatedLeg, Flight, Route, Timetable, route, stretch }
import ./window { Window }

type Plan {
  facts: Facts,
  agreed: Agreed?,
  published_legs: Set<Leg>,
  shared_legs: Set<Leg>,
  chains: List<Chain>,  // for each of the partner's flights, the legs that it should sell
  is_sold: List<Bool>,  // for each operating leg
  given_up: Map<Int, Int> = Map(),  // operating legs, and the flights that couldn't reach them
  settled: Set<Int> = Set(),  // flights that make no long move, since their day has been chosen
}

// With `agreed`, the timetables have just that number's flights and the legs that it's given.
pub fn find(
  operating: Timetable,
  partner: Timetable,
  agreed: Agreed? = none,
  window: Window = Window {},
) -> List<Change> {
  claim every change in result { is_warranted(change, operating, partner) }
  claim if share_clocks(operating, partner) {
    every change in result { change.update.was != change.update.now }
  }

  claim if agree(operating, partner) { result.is_empty() }
  claim every change in result { keeps_to(agreed, change) }

  twins = pairing.pair_twins(operating, partner, agreed)
  extra = twins.find_extras(window)
  var plan = Plan {
    facts: Facts { operating, partner, usual: UsualNumbers(operating, agreed), extra },
    agreed,
    published_legs: Set.of(partner.legs.map(leg => leg.local)),
    shared_legs: twins.shared_legs,
    chains: [],
    is_sold: [],
  }

  // The passes go from the likeliest explanation of a wrong flight to the least, since each takes
  // legs that a later one could have had. The likeliest is the nearest flight.
  if extra is some(dates) {
    plan.pair_all(twins.with_own_extras(dates))
  } else {
    plan.pair_all(twins)
  }

  // A retime goes before a change of stops, so these come before any flight gains a stop.
  plan.move_whole_runs()
  plan.move_parts()
  plan.extend_all()

  // Only now is it known which legs are left over. A move to them goes before a cancel and an add.
  plan.move_canceled_flights()
  additions = plan.sell_the_rest()
  proof agreeing_flights_are_right(operating, partner)
  plan.edits() + additions
}

spec fn Plan.knows_legs(self) -> Bool {
  (every leg in @facts.partner.legs { @published_legs.has(leg.local) }) and every leg: Leg {
    if @facts.operating.count_of(leg) > 1 { @shared_legs.has(leg) }
  }
}

spec fn Plan.is_all_sold(self) -> Bool {
  every is_sold in @is_sold { is_sold }
}

spec fn Plan.is_wrong(self, at: Int) -> Bool {
  faults.is_wrong(at, @facts.operating, @facts.partner)
}

// Says that the chain has just the legs that the partner's flight at `at` has now.
spec fn is_copy(chain: [Int], at: Int, operating: Timetable, partner: Timetable) -> Bool {
  0 <= at < partner.flights.size
    and chain.size == partner.flights[at].end_leg - partner.flights[at].first_leg
    and every step, leg in chain {
      0 <= leg < operating.legs.size
        and operating.legs[leg].local == partner.legs[partner.flights[at].first_leg + step].local
    }
}

spec fn Plan.keeps_right_flights(self) -> Bool {
  @chains.size == @facts.partner.flights.size and every at, chain in @chains {
    @is_wrong(at) or is_copy(chain, at, @facts.operating, @facts.partner)
  }
}

// A leg that one flight was paired with and can't reach may have been kept from another. So while
// that leaves a leg unsold, the pairing is done again, and that flight waits until the rest is
// done.
fn Plan.pair_all(edit self, twins: Pairing) {
  proved require identical(twins.operating, @facts.operating)
    and identical(twins.partner, @facts.partner)
  proved require twins.sells_all_listed() and every at, leg in @facts.partner.legs {
    is_oversold(leg.local, @facts.operating, @facts.partner)
      or has_twin(twins.flown_as, at, @facts.operating, @facts.partner)
  }

  claim @keeps_right_flights()
  claim if agree(@facts.operating, @facts.partner) { @is_all_sold() }

  proof agreeing_flights_are_right(@facts.operating, @facts.partner)
  var missed = Set<Miss>()
  loop {
    invariant every miss in missed {
      is_on_wrong_flight(miss.published, @facts.operating, @facts.partner)
    }

    paired = twins.with_nearest(missed, @facts.extra?.legs else MarkedLegs {})
    @chains.clear()
    @given_up.clear()
    @is_sold = paired.is_sold
    @connect_all(paired.flown_as, paired.set_aside)
    @facts.usual = numbers.learn(@facts.operating, @facts.partner, @chains, @agreed)
    for at in 0..@chains.size {
      if not @is_right(at, @chains[at]) { @regain_ends(at) }
    }

    before = missed.size
    for published, operated in paired.flown_as {
      at = @facts.partner.legs[published].flight
      if operated is some(leg) and not @is_sold[leg] and not @is_right(at, @chains[at]) {
        _ = missed.add(Miss { published, operated: @facts.operating.legs[leg].local })
      }
    }

    if missed.size == before { return }
  }
}

fn Plan.connect_all(edit self, flown_as: [Int?], set_aside: Map<Int, Int>) {
  proved require @chains.is_empty() and flown_as.size == @facts.partner.legs.size
  proved require every at, leg in @facts.partner.legs {
    @is_wrong(leg.flight) or has_twin(flown_as, at, @facts.operating, @facts.partner)
  }

  claim @keeps_right_flights()
  claim if agree(@facts.operating, @facts.partner) { @is_sold == old @is_sold }

  proof agreeing_flights_are_right(@facts.operating, @facts.partner)
  for at, flight in @facts.partner.flights {
    invariant @chains.size == at

    paired = paired_legs(flown_as[flight.first_leg..flight.end_leg])
    is_kept = @is_right(at, paired) and @facts.operating.can_be_flown(paired)
    prove is_kept or @is_wrong(at)
    chain = if is_kept { paired } else { @connect(at, @legs_to_try(flight, flown_as, set_aside)) }
    @chains.push(chain)
  }
}

// Returns the legs that a flight is paired with, and those that it was set aside from if nobody
// else has taken them.
fn Plan.legs_to_try(
  edit self,
  flight: Flight,
  flown_as: [Int?],
  set_aside: Map<Int, Int>,
) -> Chain {
  var chain = List<Int>()
  for published in flight.first_leg..flight.end_leg {
    if flown_as[published] is some(leg) {
      chain.push(leg)
    } else if set_aside.get(published) is some(leg) and not @is_sold[leg] {
      @is_sold[leg] = true
      chain.push(leg)
    }
  }

  chain
}

fn paired_legs(flown_as: [Int?]) -> Chain {
  claim if flown_as.all(leg => leg is not none) {
    result.size == flown_as.size and every step, leg in result { flown_as[step] == leg }
  }

  flown_as.filter_map(leg => leg)
}

// Makes one itinerary of the legs that a flight was paired with. It fills in new stops between
// them, and gives up any leg that a passenger couldn't reach.
fn Plan.connect(edit self, at: Int, paired: [Int]) -> Chain {
  var chain = List<Int>()
  for leg in paired {
    if chain.last() is some(last) {
      between = @legs_between(last, leg) else {
        @is_sold[leg] = false
        @given_up[leg] = at
        continue
      }

      @sell(between)
      chain.extend(between)
    }

    chain.push(leg)
  }

  chain
}

// Returns the unsold legs by which a passenger gets from one leg to another, if there's a way.
fn Plan.legs_between(self, inbound: Int, outbound: Int) -> Chain? {
  if @is_later_in_flight(inbound, outbound) and not @is_sold[inbound + 1..outbound].has(true) {
    return stretch(inbound + 1, outbound)
  }

  way = @legs_to(inbound, @facts.operating.legs[outbound].local.origin)
  if @is_connection(way.last() else inbound, outbound) { way } else { none }
}

fn Plan.sell(edit self, chain: [Int]) {
  claim if (old self).is_all_sold() { @is_all_sold() }

  for leg in chain { @is_sold[leg] = true }
}

fn Plan.is_right(self, at: Int, chain: [Int]) -> Bool {
  claim result == is_copy(chain, at, @facts.operating, @facts.partner)

  timetable.are_same(@facts.published(at), @legs_of(chain))
}

fn Plan.legs_of(self, chain: [Int]) -> List<DatedLeg> {
  claim result.size == chain.size
  claim every step, leg in chain {
    0 <= leg < @facts.operating.legs.size and result[step] == @facts.operating.legs[leg]
  }

  chain.map(leg => @facts.operating.legs[leg])
}

fn Plan.is_later_in_flight(self, earlier: Int, later: Int) -> Bool {
  earlier < later and @facts.operating.legs[earlier].flight == @facts.operating.legs[later].flight
}

fn Plan.is_connection(self, inbound: Int, outbound: Int) -> Bool {
  @facts.operating.legs[inbound].local.destination == @facts.operating.legs[outbound].local.origin
    and @facts.operating.lands_in_time(inbound, outbound)
}

// Gives out the unsold legs at the ends of flights. A right flight gets only what no other takes.
fn Plan.extend_all(edit self) {
  proved require @knows_legs() and @keeps_right_flights()
  claim @keeps_right_flights()
  claim if (old self).is_all_sold() { @is_all_sold() }

  for at in 0..@chains.size {
    if not @is_right(at, @chains[at]) { @add_new_ends(at) }
  }

  for at in 0..@chains.size {
    if @is_right(at, @chains[at]) { @add_new_ends(at) }
  }
}

// Follows the aircraft back to the flight's published origin, and on to its destination.
fn Plan.regain_ends(edit self, at: Int) {
  proved require @keeps_right_flights() and @is_wrong(at)
  claim @keeps_right_flights()
  claim if (old self).is_all_sold() { @is_all_sold() }

  first = @chains[at].first() else return
  last = @chains[at].last() else panic("it has a first leg")
  published = @facts.published(at)
  before = @legs_from(published[0].local.origin, first)
  after = @legs_to(last, published[published.size - 1].local.destination)
  @sell(before + after)
  @chains[at] = before + copy @chains[at] + after
}

// Returns the unsold legs that bring the aircraft from a station to this leg, if any do.
fn Plan.legs_from(self, origin: Station, leg: Int) -> Chain {
  for start in reverse @facts.operating.flight_of(leg).first_leg..leg + 1 {
    if start < leg and @is_sold[start] { break }
    if @facts.operating.legs[start].local.origin == origin { return stretch(start, leg) }
  }

  []
}

// Returns the unsold legs that take the aircraft on from this leg to a station, if any do.
fn Plan.legs_to(self, leg: Int, destination: Station) -> Chain {
  for end in leg..@facts.operating.flight_of(leg).end_leg {
    if end > leg and @is_sold[end] { break }
    if @facts.operating.legs[end].local.destination == destination {
      return stretch(leg + 1, end + 1)
    }
  }

  []
}

// A leg that's usually sold under another number is missing from that flight, not from this one.
fn Plan.may_extend_over(self, number: Str, leg: Int) -> Bool {
  not @is_sold[leg] and (@facts.usual.of_leg(leg) is none or @facts.usual.of_leg(leg) == number)
}

// Returns true if the flight should take in `leg`, which the aircraft flies beyond the flight's
// leg `end`.
fn Plan.is_new_end(self, at: Int, end: Int, leg: Int) -> Bool {
  claim if result and is_copy(@chains[at], at, @facts.operating, @facts.partner) {
    not @published_legs.has(@facts.operating.legs[leg].local)
      and not @shared_legs.has(@facts.operating.legs[end].local)
  }

  flight = @facts.partner.flights[at]
  if not @may_extend_over(flight.number, leg) { return false }

  // The partner sold this leg under another number, so it's no new stop of this flight.
  if @given_up.get(leg) is some(seller) and seller != at and @facts.usual.of_leg(leg) is none {
    return false
  }

  // Nor is a leg that a placeholder sells, on a date that the partner hasn't loaded.
  if @facts.is_extra_leg(leg)
      and @facts.usual.seen_as(leg) is some(seller)
      and seller != flight.number {
    return false
  }

  // If two aircraft fly either leg, a right flight may belong to the one that goes no further.
  local = @facts.operating.legs[leg].local
  if @is_right(at, @chains[at]) {
    return not @published_legs.has(local) and not @shared_legs.has(@facts.operating.legs[end].local)
  }

  // A retiming can put one leg of a flight at the very times that another of them had.
  not @published_legs.has(local) or @facts.published(at).any(own => own.local == local)
}

// Takes in the unsold legs that the aircraft now flies before the flight's first, or after its
// last.
fn Plan.add_new_ends(edit self, flight: Int) {
  proved require @knows_legs() and @keeps_right_flights()
  claim @keeps_right_flights()
  claim if (old self).is_all_sold() { @is_all_sold() }

  first = @chains[flight].first() else return
  for leg in reverse @facts.operating.flight_of(first).first_leg..first {
    invariant @keeps_right_flights() and (leg == first or @is_wrong(flight))

    if not @is_new_end(flight, first, leg) { break }

    // So a flight that was right until now has a new stop.
    prove @is_wrong(flight) or flies_beyond(first, first - 1, @facts.operating, @facts.partner)
    @is_sold[leg] = true
    @chains[flight].insert(0, leg)
  }

  last = @chains[flight].last() else panic("it has a first leg")
  for leg in last + 1..@facts.operating.flight_of(last).end_leg {
    invariant @keeps_right_flights() and (leg == last + 1 or @is_wrong(flight))

    if not @is_new_end(flight, last, leg) { break }

    // So a flight that was right until now has a new stop.
    prove @is_wrong(flight) or flies_beyond(last, last + 1, @facts.operating, @facts.partner)
    @is_sold[leg] = true
    @chains[flight].push(leg)
  }
}

// Returns the stretches of operating flights that nobody sells, cut where the usual number changes.
fn Plan.unsold_chains(self) -> List<Chain> {
  claim if @is_all_sold() { result.is_empty() }

  var chains = List<Chain>()
  for leg, is_sold in @is_sold {
    if is_sold { continue }
    if chains.last() is some(chain)
        and chain.last() == leg - 1
        and @is_later_in_flight(leg - 1, leg)
        and @may_extend_over(@number_for(chain), leg) {
      chains[chains.size - 1].push(leg)
    } else {
      chains.push([leg])
    }
  }

  chains
}

fn Plan.number_for(self, chain: [Int]) -> Text {
  @facts.usual.likeliest(chain[0])
    else numbers.placeholder(@facts.operating.flight_of(chain[0]).number, 1)
}

// The flight that a stretch would be sold as, if that number were free on its date.
fn Plan.flight_for(self, chain: [Int]) -> FlightDate {
  date = calendar.day_of(@facts.operating.legs[chain[0]].partner_time.departs)
    else panic("operating times are within the calendar")
  FlightDate { number: @number_for(chain), date }
}

// Gives other legs to a flight that has to be corrected anyway.
fn Plan.reassign(edit self, at: Int, take chain: Chain) {
  require not @is_right(at, @chains[at])  // allow(slow-guard): it reads the legs of one flight
  claim if (old self).keeps_right_flights() { @keeps_right_flights() }

  @sell(chain)
  @chains[at] = chain
}

fn Plan.canceled_flights(self) -> Map<FlightDate, Int> {
  var canceled = Map<FlightDate, Int>()
  for at, flight in @facts.partner.flights {
    if @chains[at].is_empty() { canceled[flight.key()] = at }
  }

  canceled
}

// Each stretch whose usual number would be canceled that day goes to that flight, if that moves it
// by `max_minutes` at most, and doesn't change its stops to a leg in `held`. Returns the rest.
fn Plan.revive_by_number(
  edit self,
  unsold: [Chain],
  max_minutes: Int,
  held: Set<Int>,
) -> List<Chain> {
  claim if (old self).keeps_right_flights() { @keeps_right_flights() }

  canceled = @canceled_flights()
  var rest = List<Chain>()
  for chain in unsold {
    if canceled.get(@flight_for(chain)) is some(at)
        and @chains[at].is_empty()
        and @facts.shift(at, chain[0]).abs() <= max_minutes
        and (@facts.has_same_stops(at, chain) or not held.has(chain[0])) {
      @reassign(at, chain)
    } else {
      rest.push(chain)
    }
  }

  rest
}

// Returns the flights to add, for the stretches that no canceled flight can take.
fn Plan.sell_the_rest(edit self) -> List<Change> {
  claim every change in result { keeps_to(@agreed, change) }
  claim every change in result { is_addition(change, @facts.partner) }
  claim if (old self).is_all_sold() { result.is_empty() }
  claim if (old self).keeps_right_flights() { @keeps_right_flights() }

  unsold = @unsold_chains()
  if unsold.is_empty() { return [] }
  @additions(@revive_by_number(unsold, Int.max_value(), Set()))
}

// Undoes each cut between two stretches that can't have their usual numbers anyway.
fn Plan.rejoined(self, unsold: [Chain], taken: Set<FlightDate>) -> List<Chain> {
  var chains = List<Chain>()
  for chain in unsold {
    if chains.last() is some(previous)
        and previous.last() == chain[0] - 1
        and @is_later_in_flight(chain[0] - 1, chain[0])
        and taken.has(@flight_for(previous))
        and taken.has(@flight_for(chain)) {
      chains[chains.size - 1].extend(chain)
    } else {
      chains.push(chain)
    }
  }

  chains
}

fn Plan.additions(self, unsold: [Chain]) -> List<Change> {
  claim every change in result { keeps_to(@agreed, change) }
  claim every change in result { is_addition(change, @facts.partner) }

  var taken = Set.of(@facts.partner.flights.map(flight => flight.key())), additions = List<Change>()
  for chain in @rejoined(unsold, taken) {
    invariant every flight in @facts.partner.flights {
      taken.has(FlightDate { number: flight.number, date: flight.date })
    }

    operator = @facts.operating.flight_of(chain[0]).number
    flight = numbers.first_free(@flight_for(chain), operator, @agreed, taken)
    _ = taken.add(flight)
    additions.push(@change(flight, [], chain))
  }

  additions
}

fn Plan.edits(self) -> List<Change> {
  proved require @keeps_right_flights()
  claim every change in result {
    not change.update.was.is_empty() and is_warranted(change, @facts.operating, @facts.partner)
  }

  claim if share_clocks(@facts.operating, @facts.partner) {
    every change in result { change.update.was != change.update.now }
  }

  var edits = List<Change>()
  for at, flight in @facts.partner.flights {
    if not @facts.operating.can_be_flown(@chains[at]) { panic("a corrected flight can't be flown") }
    if @is_right(at, @chains[at]) { continue }
    was = timetable.itinerary(@facts.published(at), flight.date)
    edits.push(@change(flight.key(), was, @chains[at]))
  }

  edits
}

fn Plan.change(self, take flight: FlightDate, take was: Itinerary, chain: [Int]) -> Change {
  now = timetable.itinerary(@legs_of(chain), flight.date)
  var operated_by = List<Text>()
  for leg in chain {
    operated_by.push_unique(@facts.operating.flight_of(leg).number)
  }

  Change { flight, update: Edit { was, now }, operated_by }
}
