// Finds the extra dates: those outside the window on which one schedule lists a route before or
// after the other does. A flight there is neither missing nor withdrawn, so it may be paired only
// with identical legs, or as its own change.
import ./calendar { minutes_per_day }
import ./marks { MarkedLegs, Marks }
import ./numbers { UsualNumbers }
import ./timetable { Chain, DatedLeg, Route, Side, Timetable, route }
import ./window { Window }

// The legs on extra dates, of which there's at least one, and whose own changes they could be.
pub data Extras { legs: MarkedLegs, kinship: Kinship }

// Returns none if there are no extra dates.
pub fn find_legs(operating: Timetable, partner: Timetable, window: Window) -> MarkedLegs? {
  if window.is_unlimited() { return none }
  operated = extra_legs(operating, :operating, Listing(partner, :partner), window)
  published = extra_legs(partner, :partner, Listing(operating, :operating), window)
  if operated.is_empty() and published.is_empty() { return none }
  MarkedLegs { operated, published }
}

// The date that the report would give a leg's flight, and the partner's date when the leg leaves.
data Dates { flight: Int, leg: Int }

fn dates_of(dated: Timetable, side: Side, leg: DatedLeg) -> Dates {
  flight = dated.flights[leg.flight]
  Dates {
    flight: if side is :partner { flight.date } else { day_of(dated.legs[flight.first_leg]) },
    leg: day_of(leg),
  }
}

pub fn day_of(leg: DatedLeg) -> Int { leg.partner_time.departs.floor_div(minutes_per_day) }

data Span { first: Dates, last: Dates }

fn Span.has(self, dates: Dates) -> Bool {
  @first.flight <= dates.flight <= @last.flight and @first.leg <= dates.leg <= @last.leg
}

fn widen(edit spans: Map<Route, Span>, key: Route, dates: Dates) {
  edit span = spans.get_or_insert(key, Span { first: dates, last: dates })
  span.first = Dates {
    flight: min(span.first.flight, dates.flight),
    leg: min(span.first.leg, dates.leg),
  }

  span.last = Dates {
    flight: max(span.last.flight, dates.flight),
    leg: max(span.last.leg, dates.leg),
  }
}

// When a schedule lists each route, and when it carries passengers between two stations by any way.
type Listing { routes: Map<Route, Span> = Map(), journeys: Map<Route, Span> = Map() }

fn Listing.new(dated: Timetable, side: Side) -> Listing {
  var listing = Listing {}
  for at, leg in dated.legs {
    dates = dates_of(dated, side, leg)
    widen(edit listing.routes, route(leg), dates)
    for last in dated.legs[at..dated.flight_of(at).end_leg] {
      widen(edit listing.journeys, (leg.local.origin, last.local.destination), dates)
    }
  }

  listing
}

// Returns true if the other schedule's leg is before or after those listed here. One whose route is
// never listed may have been rerouted, so it goes by its flight's journeys.
fn Listing.is_beyond(self, dated: Timetable, side: Side, leg: DatedLeg) -> Bool {
  if @routes.get(route(leg)) is some(span) { return not span.has(dates_of(dated, side, leg)) }
  flown = dated.legs_of(dated.flights[leg.flight])
  var is_listed = false
  for at, first in flown {
    for last in flown[at..] {
      span = @journeys.get((first.local.origin, last.local.destination)) else continue
      if span.has(dates_of(dated, side, first)) { return false }
      is_listed = true
    }
  }

  is_listed
}

fn extra_legs(dated: Timetable, side: Side, other: Listing, window: Window) -> Marks {
  checked = window.period()
  var found = Marks {}
  for at, leg in dated.legs {
    // The partner may sell a leg of ours with its flight, or by itself on its own date.
    dates = dates_of(dated, side, leg)
    is_inside = checked.from <= dates.flight <= checked.until
      and (side is :partner or checked.from <= dates.leg <= checked.until)
    if not is_inside and other.is_beyond(dated, side, leg) { found.add(at) }
  }

  found
}

// Which of our flights each of the partner's numbers stands for, as the other dates show.
pub type Kinship {
  operating: read Timetable,
  pub readonly usual: UsualNumbers,
  ours: Map<Text, Tally> = Map(),
  theirs: Map<Text, Tally> = Map(),
}

data Tally {
  listed: Int = 0,                 // how many dates the number has
  dates: Int = 0,                  // how many of those aren't extra
  paired: Map<Text, Int> = Map(),  // how often it's paired with each of the other side's numbers
}

fn Tally.count_date(edit self, is_extra: Bool) {
  @listed += 1
  if not is_extra { @dates += 1 }
}

// Takes the chains of a pairing in which extra dates have only identical legs.
pub fn Kinship.new(
  operating: Timetable,
  partner: Timetable,
  chains: [Chain],
  extra: MarkedLegs,
) -> Kinship {
  from operating

  var kinship = Kinship { operating, usual: numbers.learn(operating, partner, chains, none) }
  for flight in operating.flights {
    edit tally = kinship.ours.get_or_insert(flight.number, Tally {})
    tally.count_date(extra.operated.has(flight.first_leg))
  }

  for at, flight in partner.flights {
    edit tally = kinship.theirs.get_or_insert(flight.number, Tally {})
    tally.count_date(extra.published.has(flight.first_leg))
    for flown in chains[at].chunks_by(leg => operating.legs[leg].flight) {
      operator = operating.flight_of(flown[0]).number
      tally.paired.increment(operator)
      kinship.ours[operator].paired.increment(flight.number)
    }
  }

  kinship
}

// Returns true if the number is the leg's usual one, or is paired with its flight on at least half
// the dates of either, as after a renumbering.
pub fn Kinship.relates(self, number: Str, leg: Int) -> Bool {
  if @usual.seen_as(leg) == number { return true }
  (ours, theirs) = (@ours[@operating.flight_of(leg).number], @theirs[number])
  if ours.paired.get(number) is some(dates) { return 2 * dates >= min(ours.dates, theirs.dates) }

  // A flight that has only a first and a last date may have no other pair to go by.
  ours.paired.is_empty() and theirs.paired.is_empty() and ours.listed == theirs.listed <= 2
}
