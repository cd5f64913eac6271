// Where several aircraft fly one leg, the other passes take any copy of it. This chooses which.
part of pairing

// How well one copy of a leg suits the rest of its flight. The first field counts most.
data Suitability {
  connections: Int = 0,  // with the legs on either side
  own_legs: Int = 0,     // the flight's legs that only this aircraft flies
  stops: Int = 0,        // the far ends of its unshared legs, at which this aircraft calls
  shared_legs: Int = 0,  // the other shared legs that it takes from this aircraft
}

Suitability is Ordered

fn Pairing.suitability(self, published: Int, operated: Int) -> Suitability {
  flight = @partner.flight_of(published)
  aircraft = @operating.flight_of(operated)
  var found = Suitability {}
  for other in flight.first_leg..flight.end_leg {
    if other == published { continue }
    if @flown_as[other] is some(leg) {
      if other == published - 1 {
        found.connections += Int(@operating.lands_in_time(leg, operated))
      }

      if other == published + 1 {
        found.connections += Int(@operating.lands_in_time(operated, leg))
      }

      is_flown = aircraft.first_leg <= leg < aircraft.end_leg
      if @is_shared(leg) {
        found.shared_legs += Int(is_flown)
        continue
      }

      found.own_legs += Int(is_flown)
    }

    listed = @partner.legs[other].local
    calls = if other < published {
      @operating.legs[aircraft.first_leg..operated].any(leg => leg.local.origin == listed.origin)
    } else {
      @operating.legs[operated + 1..aircraft.end_leg].any(
        leg => leg.local.destination == listed.destination
      )
    }

    found.stops += Int(calls)
  }

  found
}

fn Pairing.is_shared(self, operated: Int) -> Bool { @copies.has(@operating.legs[operated].local) }

fn Pairing.is_right(self, flight: Flight) -> Bool {
  chain = @flown_as[flight.first_leg..flight.end_leg].filter_map(leg => leg)
  timetable.are_same(@partner.legs_of(flight), chain.map(leg => @operating.legs[leg]))
    and @operating.can_be_flown(chain)
}

// Returns true if the aircraft has other legs, and all of them are sold, or else none is.
fn Pairing.are_other_legs(self, operated: Int, is_sold: Bool) -> Bool {
  aircraft = @operating.flight_of(operated)
  others = @is_sold[aircraft.first_leg..operated] + @is_sold[operated + 1..aircraft.end_leg]
  not others.is_empty() and not others.has(not is_sold)
}

// Returns the copy that a leg should have in place of `held`, if there's one that costs its present
// seller nothing. A right flight changes only for a missing flight's sake.
fn Pairing.better_copy(self, published: Int, held: Int, sellers: Map<Int, Int>) -> Int? {
  copies = @copies[@operating.legs[held].local]
  now = @suitability(published, held)
  if @is_right(@partner.flight_of(published)) {
    if not @are_other_legs(held, is_sold: false) { return none }
    return try copies.first_where(other => {
      not @is_sold[other]
        and @are_other_legs(other, is_sold: true)
        and @suitability(published, other) >= now
    })
  }

  try copies
    .filter(other => @suitability(published, other) > now)
    .filter(other => {
      sellers.get(other) is not some(rival)
        or @suitability(rival, held) >= @suitability(rival, other)
    })
    .max_by(other => @suitability(published, other))
}

// Says that the partner's leg at `at` is paired with a leg that has the same route and times.
pub spec fn has_twin(flown_as: [Int?], at: Int, operating: Timetable, partner: Timetable) -> Bool {
  0 <= at < flown_as.size
    and at < partner.legs.size
    and flown_as[at] is some(twin)
    and 0 <= twin < operating.legs.size
    and operating.legs[twin].local == partner.legs[at].local
}

// Says that a leg is unsold only if the partner lists it less often than it operates.
pub spec fn Pairing.sells_all_listed(self) -> Bool {
  every at, leg in @operating.legs {
    @is_sold[at] or is_undersold(leg.local, @operating, @partner)
  }
}

// Says that this has every twin that `earlier` had, or a copy of it.
pub spec fn Pairing.keeps_twins(self, earlier: Pairing) -> Bool {
  identical(@operating, earlier.operating)
    and identical(@partner, earlier.partner)
    and identical(@shared_legs, earlier.shared_legs)
    and (if earlier.sells_all_listed() { @sells_all_listed() })
    and every at in 0..@flown_as.size {
      if has_twin(earlier.flown_as, at, @operating, @partner) {
        has_twin(@flown_as, at, @operating, @partner)
      }
    }
}

fn Pairing.choose_copies(edit self) {
  claim @keeps_twins(old self)

  if @copies.is_empty() { return }

  // Each sold copy of a shared leg, and the partner's leg that has it.
  var sellers = Map<Int, Int>()
  for published, operated in @flown_as {
    if operated is some(leg) and @is_shared(leg) { sellers[leg] = published }
  }

  // The wrong flights go first, since they settle which flights are missing.
  for published in sellers.values().sorted_by(leg => @is_right(@partner.flight_of(leg))) {
    held = @flown_as[published] else panic("a seller has a leg")
    other = @better_copy(published, held, sellers) else continue
    rival = sellers.put(other, published)
    if rival is some(leg) { sellers[held] = leg } else { sellers.swap_remove(held) }
    @exchange(published, other, rival)
  }
}

// Gives a leg another copy of its operating leg, and the old one to that copy's seller if it has
// one.
fn Pairing.exchange(edit self, published: Int, other: Int, rival: Int?) {
  claim @keeps_twins(old self)

  held = @flown_as[published] else panic("a seller has a leg")
  if @operating.legs[held].local != @operating.legs[other].local { panic("it's not a copy") }
  if rival is some(leg) {
    if @flown_as[leg] != other { panic("the rival has that copy") }
    @flown_as[leg] = held
  } else {
    if @is_sold[other] { panic("the copy has a seller") }
    @is_sold[held] = false
    @is_sold[other] = true
  }

  @flown_as[published] = other
}
