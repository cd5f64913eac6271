// Extends flights over the unsold legs that their aircraft now fly before or after them.
part of changes

spec fn Plan.knows_legs(self) -> Bool {
  (every leg in @facts.partner.legs { @published_legs.has(leg.local) }) and every leg: Leg {
    if @facts.operating.count_of(leg) > 1 { @shared_legs.has(leg) }
  }
}

// Gives out the unsold legs at the ends of flights. A right flight gets only what no other takes.
fn Plan.extend_all(edit self) {
  proved require @knows_legs() and @keeps_right_flights()
  claim @keeps_right_flights()
  claim if (old self).is_all_sold() { @is_all_sold() }

  for at in 0..@chains.size {
    if not @is_right(at, @chains[at]) { @add_new_ends(at) }
  }

  for at in 0..@chains.size {
    if @is_right(at, @chains[at]) { @add_new_ends(at) }
  }
}

// Takes in the unsold legs that the aircraft now flies before the flight's first, or after its
// last.
fn Plan.add_new_ends(edit self, flight: Int) {
  proved require @knows_legs() and @keeps_right_flights()
  claim @keeps_right_flights()
  claim if (old self).is_all_sold() { @is_all_sold() }

  first = @chains[flight].first() else return
  for leg in reverse @facts.operating.flight_of(first).first_leg..first {
    invariant @keeps_right_flights() and (leg == first or @is_wrong(flight))

    if not @is_new_end(flight, first, leg) { break }

    // So a flight that was right until now has a new stop.
    prove @is_wrong(flight) or flies_beyond(first, first - 1, @facts.operating, @facts.partner)
    @is_sold[leg] = true
    @chains[flight].insert(0, leg)
  }

  last = @chains[flight].last() else panic("it has a first leg")
  for leg in last + 1..@facts.operating.flight_of(last).end_leg {
    invariant @keeps_right_flights() and (leg == last + 1 or @is_wrong(flight))

    if not @is_new_end(flight, last, leg) { break }

    // So a flight that was right until now has a new stop.
    prove @is_wrong(flight) or flies_beyond(last, last + 1, @facts.operating, @facts.partner)
    @is_sold[leg] = true
    @chains[flight].push(leg)
  }
}

// Returns true if the flight should take in `leg`, which the aircraft flies beyond the flight's
// leg `end`.
fn Plan.is_new_end(self, at: Int, end: Int, leg: Int) -> Bool {
  claim if result and is_copy(@chains[at], at, @facts.operating, @facts.partner) {
    not @published_legs.has(@facts.operating.legs[leg].local)
      and not @shared_legs.has(@facts.operating.legs[end].local)
  }

  flight = @facts.partner.flights[at]
  if not @may_extend_over(flight.number, leg) { return false }

  // The partner sold this leg under another number, so it's no new stop of this flight.
  if @given_up.get(leg) is some(seller) and seller != at and @facts.usual.of_leg(leg) is none {
    return false
  }

  // Nor is a leg that a placeholder sells, on a date that the partner hasn't loaded.
  if @facts.is_extra_leg(leg)
      and @facts.usual.seen_as(leg) is some(seller)
      and seller != flight.number {
    return false
  }

  // If two aircraft fly either leg, a right flight may belong to the one that goes no further.
  local = @facts.operating.legs[leg].local
  if @is_right(at, @chains[at]) {
    return not @published_legs.has(local) and not @shared_legs.has(@facts.operating.legs[end].local)
  }

  // A retiming can put one leg of a flight at the very times that another of them had.
  not @published_legs.has(local) or @facts.published(at).any(own => own.local == local)
}

// A leg that's usually sold under another number is missing from that flight, not from this one.
fn Plan.may_extend_over(self, number: Str, leg: Int) -> Bool {
  not @is_sold[leg] and (@facts.usual.of_leg(leg) is none or @facts.usual.of_leg(leg) == number)
}
