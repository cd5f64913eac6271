// Turns paired legs into what each of the partner's dated flights has to become.
import ./calendar
import ./legs { Itinerary, Leg, Station }
import ./nearest { Departure }
import ./numbers { UsualNumbers }
import ./pairing { Group }
import ./schedule { FlightDate }
import ./timetable { Flight, Timetable }

pub type Action = retime | stops | cancel | add

// An empty itinerary means that there's no flight.
pub data Edit { was: Itinerary, now: Itinerary }

pub fn Edit.action(self) -> Action {
  if @was.is_empty() { return :add }
  if @now.is_empty() { return :cancel }
  if legs.stops(@was) == legs.stops(@now) { :retime } else { :stops }
}

pub data Change { flight: FlightDate, update: Edit, operated_by: List<Text> }

// Operating legs that follow one another, by their positions in the timetable.
type Chain = List<Int>

type Plan {
  operating: read Timetable,
  partner: read Timetable,
  usual: UsualNumbers,
  published_legs: Set<Leg>,
  shared_legs: Set<Leg>,
  chains: List<Chain>,  // for each of the partner's flights, the legs that it should sell
  is_sold: List<Bool>,  // for each operating leg
}

pub fn find(operating: Timetable, partner: Timetable) -> List<Change> {
  paired = pairing.pair(operating, partner)
  var usual = UsualNumbers(operating, partner)
  for published, operated in paired.flown_as {
    if operated is some(leg) { usual.note(published, leg) }
  }

  published_legs = Set.of(partner.legs.map(leg => leg.local))
  var plan = Plan {
    operating,
    partner,
    usual,
    published_legs,
    shared_legs: paired.shared_legs,
    chains: [],
    is_sold: paired.is_sold,
  }

  for flight in partner.flights {
    chain = plan.connect(paired.flown_as[flight.first_leg..flight.end_leg], flight)
    plan.chains.push(chain)
  }

  for flight in 0..partner.flights.size { plan.add_new_ends(flight) }

  additions = plan.sell_the_rest()
  plan.edits() + additions
}

// Makes one itinerary of the legs that a flight was paired with. It fills in new stops between
// them, and gives up any leg that a passenger couldn't reach.
fn Plan.connect(edit self, flown_as: [Int?], flight: Flight) -> Chain {
  paired = flown_as.filter_map(leg => leg)
  if @is_right(flight, paired) { return paired }

  var chain = List<Int>()
  for leg in paired {
    if chain.last() is some(last) {
      if @is_later_in_flight(last, leg) and not @is_sold[last + 1..leg].has(true) {
        for between in last + 1..leg {
          @is_sold[between] = true
          chain.push(between)
        }
      } else if not @is_connection(last, leg) {
        @is_sold[leg] = false
        continue
      }
    }

    chain.push(leg)
  }

  chain
}

fn Plan.is_right(self, flight: Flight, chain: [Int]) -> Bool {
  timetable.are_same(@partner.legs_of(flight), chain.map(leg => @operating.legs[leg]))
}

fn Plan.is_later_in_flight(self, earlier: Int, later: Int) -> Bool {
  earlier < later and @operating.legs[earlier].flight == @operating.legs[later].flight
}

fn Plan.is_connection(self, inbound: Int, outbound: Int) -> Bool {
  landing = @operating.legs[inbound].local
  onward = @operating.legs[outbound].local
  landing.destination == onward.origin and landing.arrives <= onward.departs
}

// A leg that's usually sold under another number is missing from that flight, not from this one.
fn Plan.may_take(self, number: Str, leg: Int) -> Bool {
  not @is_sold[leg] and (@usual.of_leg(leg) is none or @usual.of_leg(leg) == number)
}

// Returns true if the flight should take in `leg`, which the aircraft flies beyond the flight's
// leg `end`.
fn Plan.is_new_end(self, at: Int, end: Int, leg: Int) -> Bool {
  flight = @partner.flights[at]
  if not @may_take(flight.number, leg) { return false }

  // If two aircraft fly either leg, a right flight may belong to the one that goes no further.
  local = @operating.legs[leg].local
  if @is_right(flight, @chains[at]) {
    return not @published_legs.has(local) and not @shared_legs.has(@operating.legs[end].local)
  }

  // A retiming can put one leg of a flight at the very times that another of them had.
  not @published_legs.has(local) or @partner.legs_of(flight).any(own => own.local == local)
}

// Takes in the unsold legs that the aircraft now flies before the flight's first, or after its
// last.
fn Plan.add_new_ends(edit self, flight: Int) {
  first = @chains[flight].first() else return
  for leg in reverse @operating.flight_of(first).first_leg..first {
    if not @is_new_end(flight, first, leg) { break }
    @is_sold[leg] = true
    @chains[flight].insert(0, leg)
  }

  last = @chains[flight].last() else panic("it has a first leg")
  for leg in last + 1..@operating.flight_of(last).end_leg {
    if not @is_new_end(flight, last, leg) { break }
    @is_sold[leg] = true
    @chains[flight].push(leg)
  }
}

// Returns the stretches of operating flights that nobody sells, cut where the usual number changes.
fn Plan.unsold_chains(self) -> List<Chain> {
  var chains = List<Chain>()
  for leg, is_sold in @is_sold {
    if is_sold { continue }
    if chains.last() is some(chain)
        and chain.last() == leg - 1
        and @is_later_in_flight(leg - 1, leg)
        and @may_take(@number_for(chain), leg) {
      chains[chains.size - 1].push(leg)
    } else {
      chains.push([leg])
    }
  }

  chains
}

fn Plan.number_for(self, chain: [Int]) -> Text {
  @usual.likeliest(chain[0]) else @placeholder(chain)
}

// Only the partner can give a new flight its real number.
fn Plan.placeholder(self, chain: [Int]) -> Text { "NEW-{@operating.flight_of(chain[0]).number}" }

// The flight that a stretch would be sold as, if that number were free on its date.
fn Plan.flight_for(self, chain: [Int]) -> FlightDate {
  date = calendar.day_of(@operating.legs[chain[0]].partner_time.departs)
    else panic("operating times are within the calendar")
  FlightDate { number: @number_for(chain), date }
}

// Gives a stretch to a flight that would otherwise be canceled.
fn Plan.revive(edit self, at: Int, take chain: Chain) {
  require @chains[at].is_empty()

  @chains[at] = chain
}

// Each stretch whose usual number would be canceled that day goes to that flight. Returns the rest.
fn Plan.revive_by_number(edit self, unsold: [Chain]) -> List<Chain> {
  var canceled = Map<FlightDate, Int>(), rest = List<Chain>()
  for at, flight in @partner.flights {
    if @chains[at].is_empty() { canceled[flight.key()] = at }
  }

  for chain in unsold {
    if canceled.swap_remove(@flight_for(chain)) is some(at) {
      @revive(at, chain)
    } else {
      rest.push(chain)
    }
  }

  rest
}

// A leg that `connect` gave up was out of reach during the pairing. Now it can go to a flight with
// the same stops, which is then retimed and not canceled. Returns the stretches that are left.
fn Plan.revive_by_stops(edit self, unsold: [Chain]) -> List<Chain> {
  var groups = Map<List<Station>, Group>()
  for id, chain in unsold {
    dated = chain.map(leg => @operating.legs[leg])
    edit group = groups.get_or_insert(timetable.stops(dated), Group {})
    group.operated.push(Departure { time: dated[0].local.departs, id })
  }

  for id, flight in @partner.flights {
    if not @chains[id].is_empty() { continue }
    dated = @partner.legs_of(flight)
    edit group = groups.get(timetable.stops(dated)) else continue
    group.published.push(Departure { time: dated[0].local.departs, id })
  }

  var rest = copy unsold
  for _, group in groups {
    for found in group.pairs() {
      @revive(found.published, replace(edit rest[found.operated], []))
    }
  }

  rest.filter(chain => not chain.is_empty())
}

// Returns the flights to add, for the stretches that no canceled flight can take.
fn Plan.sell_the_rest(edit self) -> List<Change> {
  unsold = @unsold_chains()
  if unsold.is_empty() { return [] }

  without_number = @revive_by_number(unsold)
  @additions(@revive_by_stops(without_number))
}

fn Plan.additions(self, unsold: [Chain]) -> List<Change> {
  var taken = Set.of(@partner.flights.map(flight => flight.key())), additions = List<Change>()
  for chain in unsold {
    var flight = @flight_for(chain), tries = 0
    while taken.has(flight) {
      tries += 1
      flight.number = if tries == 1 { @placeholder(chain) } else { "{@placeholder(chain)}-{tries}" }
    }

    _ = taken.add(flight)
    additions.push(@change(flight, [], chain))
  }

  additions
}

fn Plan.edits(self) -> List<Change> {
  var edits = List<Change>()
  for at, flight in @partner.flights {
    if @is_right(flight, @chains[at]) { continue }
    was = timetable.itinerary(@partner.legs_of(flight), flight.date)
    edits.push(@change(flight.key(), was, @chains[at]))
  }

  edits
}

fn Plan.change(self, take flight: FlightDate, take was: Itinerary, chain: [Int]) -> Change {
  now = timetable.itinerary(chain.map(leg => @operating.legs[leg]), flight.date)
  var operated_by = List<Text>()
  for leg in chain { operated_by.push_unique(@operating.flight_of(leg).number) }
  Change { flight, update: Edit { was, now }, operated_by }
}
