// Pairs the partner's dated legs with operating ones, by route and time. The passes go from the
// surest kind of match to the loosest, and each sees only the legs that earlier ones left.
part copies, proofs/pairing

import ./extras { Extras, Kinship }
import ./legs { Leg, Station }
import ./marks { MarkedLegs }
import ./nearest { Departure }
import ./numbers { Agreed, UsualNumbers }
import ./timetable { DatedLeg, Flight, Timetable, route, stops }
import ./window { Window }

// A departure that moves by more than this is nearer to the next day's, or the last day's.
pub const max_nearest_minutes = 12 * 60

// One of the partner's legs, and an operating leg that it was paired with but its flight can't
// reach.
pub data Miss { published: Int, operated: Leg }

// Legs are named by their positions in the two timetables.
pub type Pairing {
  pub readonly operating: read Timetable,
  pub readonly partner: read Timetable,
  usual: UsualNumbers,
  pub readonly flown_as: List<Int?>,   // for each of the partner's legs, its operating leg
  pub readonly is_sold: List<Bool>,    // for each operating leg
  pub readonly shared_legs: Set<Leg>,  // those that several aircraft fly
  copies: Map<Leg, List<Int>>,         // the positions of each of those
  missed: Set<Miss> = Set(),
  left_out: MarkedLegs = MarkedLegs {},           // the legs that the looser passes skip
  pub readonly set_aside: Map<Int, Int> = Map(),  // pairs that weren't made, as they're misses
}
  claim @flown_as.size == @partner.legs.size and @is_sold.size == @operating.legs.size
  claim every operated in @flown_as {
    if operated is some(at) { 0 <= at < @is_sold.size }
  }

// Which of the partner's flights a pass may pair with an operating leg.
pub type Scope = usual_number | any_number

// Which of the partner's unpaired legs a pass looks at.
type Extent = whole_flights | parts_of_flights

// Says that the partner lists a leg more often than it operates, which may be never.
pub spec fn is_oversold(leg: Leg, operating: Timetable, partner: Timetable) -> Bool {
  partner.count_of(leg) > operating.count_of(leg)
}

pub spec fn is_undersold(leg: Leg, operating: Timetable, partner: Timetable) -> Bool {
  partner.count_of(leg) < operating.count_of(leg)
}

// Pairs the legs that have the same route and times.
pub fn pair_twins(operating: Timetable, partner: Timetable, agreed: Agreed? = none) -> Pairing {
  from operating, partner
  claim identical(result.operating, operating) and identical(result.partner, partner)

  // Only an oversold leg is left without a twin.
  claim every at, leg in partner.legs {
    is_oversold(leg.local, operating, partner) or has_twin(result.flown_as, at, operating, partner)
  }

  claim result.sells_all_listed()
  claim every leg: Leg {
    if operating.count_of(leg) > 1 { result.shared_legs.has(leg) }
  }

  by_leg = positions(operating)

  // A published leg's twins are the operating legs with the same route and times.
  var twins = List<[Int]>()
  for at, leg in partner.legs {
    invariant twins.size == at
      and every done in 0..at { are_twins(twins[done], partner.legs[done].local, operating) }

    twins.push(if by_leg.get(leg.local) is some(same) { same[..] } else { [] })
  }

  var pairing = Pairing {
    operating,
    partner,
    usual: usual_numbers(operating, partner, twins, agreed),
    flown_as: List.filled(partner.legs.size, none),
    is_sold: List.filled(operating.legs.size, false),
    shared_legs: shared_legs(by_leg),
    copies: by_leg.filter((_, same) => same.size > 1),
  }

  prove pairing.is_balanced() by { nothing_is_balanced(pairing) }
  pairing.pair_identical(by_leg, twins)
  proof only_oversold_are_left(pairing)
  pairing.choose_copies()
  pairing
}

// Returns these pairs with the looser ones too. Where a pass comes to a pair that's in `missed`,
// the partner's leg is set aside, and the operating one is left for others. No leg on an extra date
// gets a pair that it hasn't already.
pub fn Pairing.with_nearest(self, missed: Set<Miss>, extra: MarkedLegs) -> Pairing {
  claim result.flown_as.size == @partner.legs.size and result.is_sold.size == @operating.legs.size
  claim every at in 0..@flown_as.size {
    if has_twin(@flown_as, at, @operating, @partner) {
      has_twin(result.flown_as, at, @operating, @partner)
        or missed.any(miss => miss.published == at)
    }
  }

  claim if missed.is_empty() { result.keeps_twins(self) }

  var pairing = Pairing { ..self, missed, left_out: @with_onward_legs(extra) }
  for miss in missed {
    invariant every at in 0..@flown_as.size {
      pairing.flown_as[at] == @flown_as[at] or missed.any(other => other.published == at)
    }

    if pairing.flown_as[miss.published] is some(twin)
        and pairing.set_aside_if_missed(miss.published, twin) {
      pairing.flown_as[miss.published] = none
      pairing.is_sold[twin] = false
    }
  }

  pairing.pair_nearest()
  pairing.choose_copies()
  pairing
}

// Finds the extra dates, if there are any, and pairs the others to learn which flights are kin.
pub fn Pairing.find_extras(self, window: Window) -> Extras? {
  from self

  extra = try extras.find_legs(@operating, @partner, window)
  paired = @with_nearest(Set(), extra)
  chains = @partner.flights.map(flight => {
    paired.flown_as[flight.first_leg..flight.end_leg].filter_map(leg => leg)
  })

  Extras { kinship: Kinship(@operating, @partner, chains, extra), legs: extra }
}

// Returns these pairs, and those in which a flight's own nearest date is an extra one.
pub fn Pairing.with_own_extras(self, extra: Extras) -> Pairing {
  claim result.keeps_twins(self)

  left_out = @with_onward_legs(MarkedLegs {})
  var trial = Pairing { ..self, usual: extra.kinship.usual, left_out }, pairing = copy self
  trial.pair_nearest()
  for flight in @partner.flights {
    var own = Map<Int, Int>()
    for published in flight.first_leg..flight.end_leg {
      (none, some(leg)) = (@flown_as[published], trial.flown_as[published]) else continue
      if not @is_sold[leg] and extra.kinship.relates(flight.number, leg) { own[published] = leg }
    }

    if not extra.legs.touch(flight, own.values()) { continue }
    for published, leg in own { pairing.link(published, leg) }
  }

  pairing
}

fn Pairing.set_aside_if_missed(edit self, published: Int, operated: Int) -> Bool {
  is_missed = @missed.has(Miss { published, operated: @operating.legs[operated].local })
  if is_missed { @set_aside[published] = operated }
  is_missed
}

// Says that these are the positions of all the operating legs that are the same as `leg`.
spec fn are_twins(twins: [Int], leg: Leg, operating: Timetable) -> Bool {
  (every at in twins {
    0 <= at < operating.legs.size and operating.legs[at].local == leg
  })
    and every at, operated in operating.legs {
      if operated.local == leg { twins.has(at) }
    }
}

fn positions(operating: Timetable) -> Map<Leg, List<Int>> {
  claim every leg in operating.legs { result.has(leg.local) }
  claim every leg, same in result { are_twins(same, leg, operating) }
  claim every leg: Leg { operating.count_of(leg) == (result.get(leg)?.size else 0) }

  var by_leg = Map<Leg, List<Int>>()
  for at, leg in operating.legs {
    invariant every done in 0..at {
      by_leg.get(operating.legs[done].local) is some(same) and same.has(done)
    }

    invariant every key, same in by_leg {
      every done in same { 0 <= done < at and operating.legs[done].local == key }
    }

    invariant every key: Leg {
      operating.legs[..at].count(done => done.local == key) == (by_leg.get(key)?.size else 0)
    }

    by_leg.get_or_insert(leg.local, []).push(at)
  }

  by_leg
}

fn shared_legs(by_leg: Map<Leg, List<Int>>) -> Set<Leg> {
  claim every leg, same in by_leg {
    if same.size > 1 { result.has(leg) }
  }

  var shared = Set<Leg>()
  for leg, same in by_leg {
    if same.size > 1 { _ = shared.add(leg) }
  }

  shared
}

// A leg with several twins doesn't show which of them its number belongs to.
fn usual_numbers(
  operating: Timetable,
  partner: Timetable,
  twins: [[Int]],
  agreed: Agreed?,
) -> UsualNumbers {
  from operating

  var usual = UsualNumbers(operating, agreed)
  for published, its_twins in twins {
    if its_twins is [operated] { usual.note(partner.flight_of(published).number, operated) }
  }

  usual
}

spec fn Pairing.has_twins(self, twins: [[Int]]) -> Bool {
  twins.size == @partner.legs.size
    and every at in 0..twins.size { are_twins(twins[at], @partner.legs[at].local, @operating) }
}

// Says that no leg that's left could be paired with a twin.
spec fn Pairing.is_complete(self, end: Int) -> Bool {
  every published in 0..min(end, @flown_as.size) {
    @flown_as[published] is not none or every operated, leg in @operating.legs {
      if leg.local == @partner.legs[published].local { @is_sold[operated] }
    }
  }
}

// Says that this is `earlier` with more pairs, or as it was.
spec fn Pairing.extends(self, earlier: Pairing) -> Bool {
  identical(@operating, earlier.operating)
    and identical(@partner, earlier.partner)
    and identical(@shared_legs, earlier.shared_legs)
    and (every at, operated in earlier.flown_as { operated is none or @flown_as[at] == operated })
    and every at, is_sold in earlier.is_sold { not is_sold or @is_sold[at] }
}

fn Pairing.pair_identical(edit self, by_leg: Map<Leg, List<Int>>, twins: [[Int]]) {
  proved require @has_twins(twins) and @is_balanced()
  claim @extends(old self) and @is_balanced() and @is_complete(twins.size)

  @pair_identical_flights(twins, :usual_number)
  @pair_identical_flights(twins, :any_number)
  @pair_fully_flown_flights(twins, :usual_number, Set())
  @pair_fully_flown_flights(twins, :any_number, @spare_flights(by_leg, twins))
  @pair_identical_legs(twins, :usual_number)
  @pair_identical_legs(twins, :any_number)
}

fn Pairing.pair_nearest(edit self) {
  claim @extends(old self)

  for scope in Scope.all {
    @pair_by_stops(scope)
    @pair_by_route(scope)
    @pair_by_journey(scope, :whole_flights)
    @pair_by_journey(scope, :parts_of_flights)
  }
}

// A flight that misses one of its own legs will follow its aircraft instead. This marks the legs
// that it needs for that, which no other flight should be retimed to.
fn Pairing.with_onward_legs(self, take held: MarkedLegs) -> MarkedLegs {
  for flight in @partner.flights {
    for missed in flight.first_leg + 1..flight.end_leg {
      (some(inbound), some(outbound)) = (@flown_as[missed - 1], @flown_as[missed]) else continue
      if @operating.lands_in_time(inbound, outbound) { continue }
      for step, leg in @partner.legs[missed..flight.end_leg] {
        own = inbound + 1 + step
        if own == @operating.flight_of(inbound).end_leg
            or route(@operating.legs[own]) != route(leg) {
          break
        }

        held.operated.add(own)
      }
    }
  }

  held
}

fn Pairing.link(edit self, published: Int, operated: Int) {
  require 0 <= published < @flown_as.size and 0 <= operated < @is_sold.size
  require @flown_as[published] is none and not @is_sold[operated]
  claim @extends(old self) and @flown_as[published] == operated
  claim if (old self).is_balanced()
      and @partner.legs[published].local == @operating.legs[operated].local {
    @is_balanced()
  }

  spec before = self
  @flown_as[published] = operated
  @is_sold[operated] = true
  proof twins_keep_balance(before, self, published, operated)
}

fn Pairing.link_flights(edit self, published: Flight, operated: Flight) {
  claim @extends(old self)
  claim if (old self).is_balanced() and @is_copy(published, operated) { @is_balanced() }

  for step in 0..published.end_leg - published.first_leg {
    @link(published.first_leg + step, operated.first_leg + step)
  }
}

spec fn Pairing.is_copy(self, published: Flight, operated: Flight) -> Bool {
  every at in published.first_leg..published.end_leg {
    twin = at - published.first_leg + operated.first_leg
    0 <= at < @partner.legs.size
      and 0 <= twin < @operating.legs.size
      and @partner.legs[at].local == @operating.legs[twin].local
  }
}

fn Pairing.needs_pair(self, published: Int) -> Bool {
  @flown_as[published] is none
    and not @set_aside.has(published)
    and not @left_out.published.has(published)
}

fn Pairing.is_unpaired(self, published: Flight) -> Bool {
  for leg in published.first_leg..published.end_leg {
    if not @needs_pair(leg) { return false }
  }

  true
}

fn Pairing.needs_seller(self, operated: Int) -> Bool {
  not @is_sold[operated] and not @left_out.operated.has(operated)
}

fn Pairing.is_unsold(self, operated: Flight) -> Bool {
  for leg in operated.first_leg..operated.end_leg {
    if not @needs_seller(leg) { return false }
  }

  true
}

fn Pairing.is_available(self, operated: Int, seller: Flight, scope: Scope) -> Bool {
  not @is_sold[operated] and (scope is :any_number or @usual.likeliest(operated) == seller.number)
}

fn Pairing.pair_identical_flights(edit self, twins: [[Int]], scope: Scope) {
  proved require @has_twins(twins) and @is_balanced()
  claim @extends(old self) and @is_balanced()

  for published in @partner.flights {
    if not @is_unpaired(published) { continue }
    twin = twins[published.first_leg].first_where(twin => {
      operated = @operating.flight_of(twin)
      @is_available(twin, published, scope)
        and timetable.are_same(@partner.legs_of(published), @operating.legs_of(operated))
    })

    if twin is some(found) { @link_flights(published, @operating.flight_of(found)) }
  }
}

// Returns operating flights that share a leg, and can be left wholly unsold while every published
// leg still gets its twin. Longer flights go first.
fn Pairing.spare_flights(self, by_leg: Map<Leg, List<Int>>, twins: [[Int]]) -> Set<Int> {
  // How many copies of a leg are spoken for, at the position of the first.
  var taken = List.filled(@operating.legs.size, 0)
  for same in twins {
    if same is [first, ..] { taken[first] += 1 }
  }

  var sharing = List<Int>(), spare = Set<Int>()
  for _, same in by_leg {
    if same.size > 1 { sharing.extend(same.map(leg => @operating.legs[leg].flight)) }
  }

  sharing.sort_by(at => (-@operating.legs_of(@operating.flights[at]).size, at))
  sharing.dedup()
  for at in sharing {
    if not @is_unsold(@operating.flights[at]) { continue }
    copies = @operating.legs_of(@operating.flights[at]).map(leg => by_leg[leg.local][..])
    if copies.any(same => taken[same[0]] >= same.size) { continue }
    for same in copies { taken[same[0]] += 1 }
    _ = spare.add(at)
  }

  spare
}

// These flights are right too, though the partner splits or joins the operating flights. They go
// before any flight that needs a correction anyway, which may list the same leg.
fn Pairing.pair_fully_flown_flights(edit self, twins: [[Int]], scope: Scope, spare: Set<Int>) {
  proved require @has_twins(twins) and @is_balanced()
  claim @extends(old self) and @is_balanced()

  var waiting = @partner.flights.filter(published => @is_unpaired(published))
  waiting.sort_by_int(published => published.first_leg - published.end_leg)  // Longest first.
  for published in waiting {
    var chosen = List<Int>()
    for leg in published.first_leg..published.end_leg {
      invariant chosen.size == leg - published.first_leg
      invariant every step, twin in chosen { twins[published.first_leg + step].has(twin) }

      // A spare flight's leg is the last choice, so that a missing flight stays in one piece.
      twin = twins[leg]
        .filter(twin => @is_available(twin, published, scope) and not chosen.has(twin))
        .filter(twin => chosen.last() is not some(last) or @operating.lands_in_time(last, twin))
        .min_by(twin => spare.has(@operating.legs[twin].flight))

      chosen.push(twin else break)
    }

    if published.first_leg + chosen.size < published.end_leg { continue }
    for step, twin in chosen { @link(published.first_leg + step, twin) }
  }
}

fn Pairing.pair_identical_legs(edit self, twins: [[Int]], scope: Scope) {
  proved require @has_twins(twins) and @is_balanced()
  claim @extends(old self) and @is_balanced()
  claim if scope is :any_number { @is_complete(twins.size) }

  for leg, its_twins in twins {
    if @flown_as[leg] is not none { continue }
    twin = its_twins.first_where(twin => @is_available(twin, @partner.flight_of(leg), scope))
    if twin is some(found) { @link(leg, found) }
  }
}

// Departures that may be paired with each other.
data Group { published: List<Departure> = [], operated: List<Departure> = [] }

fn Group.pairs(self) -> List<nearest.Pair> {
  nearest.pair(@published, @operated, max_nearest_minutes)
}

// The number that two legs must have in common to be paired, if the scope asks for one.
fn Pairing.published_number(self, leg: Int, scope: Scope) -> Text? {
  if scope is :usual_number { @partner.flight_of(leg).number } else { none }
}

fn Pairing.operated_number(self, leg: Int, scope: Scope) -> Text? {
  if scope is :usual_number { @usual.likeliest(leg) } else { none }
}

// Pairing whole flights keeps a retimed flight's legs together, where one of them is now nearer to
// some other flight on its route.
fn Pairing.pair_by_stops(edit self, scope: Scope) {
  claim @extends(old self)

  var groups = Map<(List<Station>, Text?), Group>()
  for id, published in @partner.flights {
    if not @is_unpaired(published) { continue }
    dated = @partner.legs_of(published)
    edit group =
      groups.get_or_insert((stops(dated), @published_number(published.first_leg, scope)), Group {})
    group.published.push(Departure { time: dated[0].local.departs, id })
  }

  for id, operated in @operating.flights {
    if not @is_unsold(operated) { continue }
    dated = @operating.legs_of(operated)
    edit group =
      groups.get((stops(dated), @operated_number(operated.first_leg, scope))) else continue
    group.operated.push(Departure { time: dated[0].local.departs, id })
  }

  for _, group in groups {
    for found in group.pairs() {
      @link_flights(@partner.flights[found.published], @operating.flights[found.operated])
    }
  }
}

// Travel between two stations, on one of the partner's flight numbers or else on any.
data Journey { origin: Station, destination: Station, number: Text? }

fn Pairing.published_journey(self, boarding: Int, leaving: Int, scope: Scope) -> Journey {
  Journey {
    origin: @partner.legs[boarding].local.origin,
    destination: @partner.legs[leaving].local.destination,
    number: @published_number(boarding, scope),
  }
}

fn Pairing.operated_journey(self, boarding: Int, leaving: Int, scope: Scope) -> Journey {
  Journey {
    origin: @operating.legs[boarding].local.origin,
    destination: @operating.legs[leaving].local.destination,
    number: @operated_number(boarding, scope),
  }
}

fn Pairing.pair_by_route(edit self, scope: Scope) {
  claim @extends(old self)

  var groups = Map<Journey, Group>()
  for id, leg in @partner.legs {
    if not @needs_pair(id) { continue }
    edit group = groups.get_or_insert(@published_journey(id, id, scope), Group {})
    group.published.push(Departure { time: leg.local.departs, id })
  }

  for id, leg in @operating.legs {
    if not @needs_seller(id) { continue }
    edit group = groups.get(@operated_journey(id, id, scope)) else continue
    group.operated.push(Departure { time: leg.local.departs, id })
  }

  missed = Set.of(@missed.map(miss => miss.operated))
  for _, edit group in groups {
    invariant @extends(old self)

    // A leg that's been missed once goes only to a flight that can reach it.
    contested = Set.of(
      group.operated.map(leg => leg.id).filter(leg => missed.has(@operating.legs[leg].local))
    )
    if not contested.is_empty() {
      @pair_in_reach(group, contested)
      group.published.retain(leg => @needs_pair(leg.id))
      group.operated.retain(leg => not @is_sold[leg.id] and not contested.has(leg.id))
    }

    for found in group.pairs() { @link(found.published, found.operated) }
  }
}

// Pairs a route's legs, leaving out each one whose nearest is contested and out of its reach.
fn Pairing.pair_in_reach(edit self, take group: Group, contested: Set<Int>) {
  claim @extends(old self)

  loop {
    pairs = group.pairs()
    var refused = Set<Int>()
    for found in pairs.filter(found => contested.has(found.operated)) {
      destination = @operating.legs[found.operated].local.destination
      if @set_aside_if_missed(found.published, found.operated)
          or not @fits(found.published, found.operated, destination) {
        _ = refused.add(found.published)
      }
    }

    if refused.is_empty() {
      for found in pairs { @link(found.published, found.operated) }
      return
    }

    group.published.retain(leg => not refused.has(leg.id))
  }
}

fn Pairing.is_waiting(self, published: Int, extent: Extent) -> Bool {
  @needs_pair(published)
    and (extent is :parts_of_flights or @is_unpaired(@partner.flight_of(published)))
}

// Returns true if a journey, from the leg `boarding` to a station, can be flown between the legs
// that the partner's flight is already paired with.
fn Pairing.fits(self, published: Int, boarding: Int, destination: Station) -> Bool {
  flight = @partner.flight_of(published)
  steps = @operating.legs[boarding..].find_where(leg => leg.local.destination == destination)
  leaving = boarding + (steps else panic("the journey ends there"))
  earlier = @flown_as[flight.first_leg..published].filter_map(leg => leg)
  later = @flown_as[published + 1..flight.end_leg].filter_map(leg => leg)
  earlier.all(leg => @operating.lands_in_time(leg, boarding))
    and later.all(leg => @operating.lands_in_time(leaving, leg))
}

// Stretches with no leg in common are still the same service if both carry passengers between the
// same two stations. This pairs the legs on which those passengers board.
fn Pairing.pair_by_journey(edit self, scope: Scope, extent: Extent) {
  claim @extends(old self)

  var groups = Map<Journey, Group>()
  for id, boarding in @partner.legs {
    for leaving in id..@partner.flight_of(id).end_leg {
      if not @is_waiting(leaving, extent) { break }
      edit group = groups.get_or_insert(@published_journey(id, leaving, scope), Group {})
      group.published.push(Departure { time: boarding.local.departs, id })
    }
  }

  for id, boarding in @operating.legs {
    for leaving in id..@operating.flight_of(id).end_leg {
      if not @needs_seller(leaving) { break }
      edit group = groups.get(@operated_journey(id, leaving, scope)) else continue
      group.operated.push(Departure { time: boarding.local.departs, id })
    }
  }

  // A flight is in a group for each of its journeys, and twice in one if it visits a station twice.
  for journey, edit group in groups {
    invariant @extends(old self)

    // A part that doesn't fit its nearest drops out, and the parts that are left may have that.
    var misfits = Set<Int>()
    loop {
      before = misfits.size
      group.published.retain(leg => @is_waiting(leg.id, extent) and not misfits.has(leg.id))
      group.operated.retain(leg => not @is_sold[leg.id])
      for found in group.pairs() {
        if not @is_waiting(found.published, extent) or @is_sold[found.operated] { continue }
        if @fits(found.published, found.operated, journey.destination)
            and not @set_aside_if_missed(found.published, found.operated) {
          @link(found.published, found.operated)
        } else {
          _ = misfits.add(found.published)
        }
      }

      if misfits.size == before { break }
    }
  }
}
