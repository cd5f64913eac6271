// Turns paired legs into what each of the partner's dated flights has to become. `find` lists the
// passes that do it, and each part has those of one kind.
part changes/itineraries, changes/long_moves, changes/new_ends, changes/unsold

import ./calendar
import ./edits { Change, Edit }
import ./facts { Facts }
import ./faults {
  agree, agreeing_flights_are_right, flies_beyond, is_addition, is_on_wrong_flight, is_warranted,
  keeps_to, share_clocks,
}
import ./legs { Itinerary, Leg, Station }
import ./marks { MarkedLegs }
import ./moves
import ./numbers { Agreed, UsualNumbers }
import ./pairing { Miss, Pairing, has_twin, is_oversold }
import ./runs
import ./schedule { FlightDate }
import ./timetable { Chain, DatedLeg, Flight, Route, Timetable, route, stretch }
import ./window { Window }

type Plan {
  facts: Facts,
  agreed: Agreed?,
  published_legs: Set<Leg>,
  shared_legs: Set<Leg>,
  chains: List<Chain>,  // for each of the partner's flights, the legs that it should sell
  is_sold: List<Bool>,  // for each operating leg
  given_up: Map<Int, Int> = Map(),  // operating legs, and the flights that couldn't reach them
  settled: Set<Int> = Set(),  // flights that make no long move, since their day has been chosen
}

// With `agreed`, the timetables have just that number's flights and the legs that it's given.
pub fn find(
  operating: Timetable,
  partner: Timetable,
  agreed: Agreed? = none,
  window: Window = Window {},
) -> List<Change> {
  claim every change in result { is_warranted(change, operating, partner) }
  claim if share_clocks(operating, partner) {
    every change in result { change.update.was != change.update.now }
  }

  claim if agree(operating, partner) { result.is_empty() }
  claim every change in result { keeps_to(agreed, change) }

  twins = pairing.pair_twins(operating, partner, agreed)
  extra = twins.find_extras(window)
  var plan = Plan {
    facts: Facts { operating, partner, usual: UsualNumbers(operating, agreed), extra },
    agreed,
    published_legs: Set.of(partner.legs.map(leg => leg.local)),
    shared_legs: twins.shared_legs,
    chains: [],
    is_sold: [],
  }

  // The passes go from the likeliest explanation of a wrong flight to the least, since each takes
  // legs that a later one could have had. The likeliest is the nearest flight.
  if extra is some(dates) {
    plan.pair_all(twins.with_own_extras(dates))
  } else {
    plan.pair_all(twins)
  }

  // A retime goes before a change of stops, so these come before any flight gains a stop.
  plan.move_whole_runs()
  plan.move_parts()
  plan.extend_all()

  // Only now is it known which legs are left over. A move to them goes before a cancel and an add.
  plan.move_canceled_flights()
  additions = plan.sell_the_rest()
  proof agreeing_flights_are_right(operating, partner)
  plan.edits() + additions
}

spec fn Plan.is_all_sold(self) -> Bool {
  every is_sold in @is_sold { is_sold }
}

spec fn Plan.is_wrong(self, at: Int) -> Bool {
  faults.is_wrong(at, @facts.operating, @facts.partner)
}

// Says that the chain has just the legs that the partner's flight at `at` has now.
spec fn is_copy(chain: [Int], at: Int, operating: Timetable, partner: Timetable) -> Bool {
  0 <= at < partner.flights.size
    and chain.size == partner.flights[at].end_leg - partner.flights[at].first_leg
    and every step, leg in chain {
      0 <= leg < operating.legs.size
        and operating.legs[leg].local == partner.legs[partner.flights[at].first_leg + step].local
    }
}

spec fn Plan.keeps_right_flights(self) -> Bool {
  @chains.size == @facts.partner.flights.size and every at, chain in @chains {
    @is_wrong(at) or is_copy(chain, at, @facts.operating, @facts.partner)
  }
}

fn Plan.sell(edit self, chain: [Int]) {
  claim if (old self).is_all_sold() { @is_all_sold() }

  for leg in chain { @is_sold[leg] = true }
}

fn Plan.is_right(self, at: Int, chain: [Int]) -> Bool {
  claim result == is_copy(chain, at, @facts.operating, @facts.partner)

  timetable.are_same(@facts.published(at), @legs_of(chain))
}

fn Plan.legs_of(self, chain: [Int]) -> List<DatedLeg> {
  claim result.size == chain.size
  claim every step, leg in chain {
    0 <= leg < @facts.operating.legs.size and result[step] == @facts.operating.legs[leg]
  }

  chain.map(leg => @facts.operating.legs[leg])
}

fn Plan.is_later_in_flight(self, earlier: Int, later: Int) -> Bool {
  earlier < later and @facts.operating.legs[earlier].flight == @facts.operating.legs[later].flight
}

// Gives other legs to a flight that has to be corrected anyway.
// allow(slow-guard): its `require` reads the legs of just one flight
fn Plan.reassign(edit self, at: Int, take chain: Chain) {
  require not @is_right(at, @chains[at])
  claim if (old self).keeps_right_flights() { @keeps_right_flights() }

  @sell(chain)
  @chains[at] = chain
}

fn Plan.edits(self) -> List<Change> {
  proved require @keeps_right_flights()
  claim every change in result {
    not change.update.was.is_empty() and is_warranted(change, @facts.operating, @facts.partner)
  }

  claim if share_clocks(@facts.operating, @facts.partner) {
    every change in result { change.update.was != change.update.now }
  }

  var edits = List<Change>()
  for at, flight in @facts.partner.flights {
    if not @facts.operating.can_be_flown(@chains[at]) { panic("a corrected flight can't be flown") }
    if @is_right(at, @chains[at]) { continue }
    was = timetable.itinerary(@facts.published(at), flight.date)
    edits.push(@change(flight.key(), was, @chains[at]))
  }

  edits
}

fn Plan.change(self, take flight: FlightDate, take was: Itinerary, chain: [Int]) -> Change {
  now = timetable.itinerary(@legs_of(chain), flight.date)
  var operated_by = List<Text>()
  for leg in chain {
    operated_by.push_unique(@facts.operating.flight_of(leg).number)
  }

  Change { flight, update: Edit { was, now }, operated_by }
}
