// Makes an itinerary that can be flown from the legs that each flight is paired with.
part of changes

// A leg that one flight was paired with and can't reach may have been kept from another. So while
// that leaves a leg unsold, the pairing is done again, and that flight waits until the rest is
// done.
fn Plan.pair_all(edit self, twins: Pairing) {
  proved require identical(twins.operating, @facts.operating)
    and identical(twins.partner, @facts.partner)
  proved require twins.sells_all_listed() and every at, leg in @facts.partner.legs {
    is_oversold(leg.local, @facts.operating, @facts.partner)
      or has_twin(twins.flown_as, at, @facts.operating, @facts.partner)
  }

  claim @keeps_right_flights()
  claim if agree(@facts.operating, @facts.partner) { @is_all_sold() }

  proof agreeing_flights_are_right(@facts.operating, @facts.partner)
  var missed = Set<Miss>()
  loop {
    invariant every miss in missed {
      is_on_wrong_flight(miss.published, @facts.operating, @facts.partner)
    }

    paired = twins.with_nearest(missed, @facts.extra?.legs else MarkedLegs {})
    @chains.clear()
    @given_up.clear()
    @is_sold = paired.is_sold
    @connect_all(paired.flown_as, paired.set_aside)
    @facts.usual = numbers.learn(@facts.operating, @facts.partner, @chains, @agreed)
    for at in 0..@chains.size {
      if not @is_right(at, @chains[at]) { @regain_ends(at) }
    }

    before = missed.size
    for published, operated in paired.flown_as {
      at = @facts.partner.legs[published].flight
      if operated is some(leg) and not @is_sold[leg] and not @is_right(at, @chains[at]) {
        _ = missed.add(Miss { published, operated: @facts.operating.legs[leg].local })
      }
    }

    if missed.size == before { return }
  }
}

fn Plan.connect_all(edit self, flown_as: [Int?], set_aside: Map<Int, Int>) {
  proved require @chains.is_empty() and flown_as.size == @facts.partner.legs.size
  proved require every at, leg in @facts.partner.legs {
    @is_wrong(leg.flight) or has_twin(flown_as, at, @facts.operating, @facts.partner)
  }

  claim @keeps_right_flights()
  claim if agree(@facts.operating, @facts.partner) { @is_sold == old @is_sold }

  proof agreeing_flights_are_right(@facts.operating, @facts.partner)
  for at, flight in @facts.partner.flights {
    invariant @chains.size == at

    paired = paired_legs(flown_as[flight.first_leg..flight.end_leg])
    is_kept = @is_right(at, paired) and @facts.operating.can_be_flown(paired)
    prove is_kept or @is_wrong(at)
    chain = if is_kept { paired } else { @connect(at, @legs_to_try(flight, flown_as, set_aside)) }
    @chains.push(chain)
  }
}

// Returns the legs that a flight is paired with, and those that it was set aside from if nobody
// else has taken them.
fn Plan.legs_to_try(
  edit self,
  flight: Flight,
  flown_as: [Int?],
  set_aside: Map<Int, Int>,
) -> Chain {
  var chain = List<Int>()
  for published in flight.first_leg..flight.end_leg {
    if flown_as[published] is some(leg) {
      chain.push(leg)
    } else if set_aside.get(published) is some(leg) and not @is_sold[leg] {
      @is_sold[leg] = true
      chain.push(leg)
    }
  }

  chain
}

fn paired_legs(flown_as: [Int?]) -> Chain {
  claim if flown_as.all(leg => leg is not none) {
    result.size == flown_as.size and every step, leg in result { flown_as[step] == leg }
  }

  flown_as.filter_map(leg => leg)
}

// Makes one itinerary of the legs that a flight was paired with. It fills in new stops between
// them, and gives up any leg that a passenger couldn't reach.
fn Plan.connect(edit self, at: Int, paired: [Int]) -> Chain {
  var chain = List<Int>()
  for leg in paired {
    if chain.last() is some(last) {
      between = @connecting_legs(last, leg) else {
        @is_sold[leg] = false
        @given_up[leg] = at
        continue
      }

      @sell(between)
      chain.extend(between)
    }

    chain.push(leg)
  }

  chain
}

// Returns the unsold legs by which a passenger gets from one leg to another, if there's a way.
fn Plan.connecting_legs(self, inbound: Int, outbound: Int) -> Chain? {
  if @is_later_in_flight(inbound, outbound) and not @is_sold[inbound + 1..outbound].has(true) {
    return stretch(inbound + 1, outbound)
  }

  way = @onward_to(inbound, @facts.operating.legs[outbound].local.origin)
  if @is_connection(way.last() else inbound, outbound) { way } else { none }
}

fn Plan.is_connection(self, inbound: Int, outbound: Int) -> Bool {
  @facts.operating.legs[inbound].local.destination == @facts.operating.legs[outbound].local.origin
    and @facts.operating.lands_in_time(inbound, outbound)
}

// Follows the aircraft back to the flight's published origin, and on to its destination.
fn Plan.regain_ends(edit self, at: Int) {
  proved require @keeps_right_flights() and @is_wrong(at)
  claim @keeps_right_flights()
  claim if (old self).is_all_sold() { @is_all_sold() }

  first = @chains[at].first() else return
  last = @chains[at].last() else panic("it has a first leg")
  published = @facts.published(at)
  before = @inbound_from(published[0].local.origin, first)
  after = @onward_to(last, published[published.size - 1].local.destination)
  @sell(before + after)
  @chains[at] = before + copy @chains[at] + after
}

// Returns the unsold legs that bring the aircraft from a station to this leg, if any do.
fn Plan.inbound_from(self, origin: Station, leg: Int) -> Chain {
  for start in reverse @facts.operating.flight_of(leg).first_leg..leg + 1 {
    if start < leg and @is_sold[start] { break }
    if @facts.operating.legs[start].local.origin == origin { return stretch(start, leg) }
  }

  []
}

// Returns the unsold legs that take the aircraft on from this leg to a station, if any do.
fn Plan.onward_to(self, leg: Int, destination: Station) -> Chain {
  for end in leg..@facts.operating.flight_of(leg).end_leg {
    if end > leg and @is_sold[end] { break }
    if @facts.operating.legs[end].local.destination == destination {
      return stretch(leg + 1, end + 1)
    }
  }

  []
}
