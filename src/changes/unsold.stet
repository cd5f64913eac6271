// Gives the legs that nobody sells to the canceled flights that usually sell them, and numbers the
// rest as adds.
part of changes

// Returns the flights to add, for the stretches that no canceled flight can take.
fn Plan.sell_the_rest(edit self) -> List<Change> {
  claim every change in result { keeps_to(@agreed, change) }
  claim every change in result { is_addition(change, @facts.partner) }
  claim if (old self).is_all_sold() { result.is_empty() }
  claim if (old self).keeps_right_flights() { @keeps_right_flights() }

  unsold = @unsold_chains()
  if unsold.is_empty() { return [] }
  @additions(@revive_by_number(unsold, Int.max_value(), Set()))
}

// Returns the stretches of operating flights that nobody sells, cut where the usual number changes.
fn Plan.unsold_chains(self) -> List<Chain> {
  claim if @is_all_sold() { result.is_empty() }

  var chains = List<Chain>()
  for leg, is_sold in @is_sold {
    if is_sold { continue }
    if chains.last() is some(chain)
        and chain.last() == leg - 1
        and @is_later_in_flight(leg - 1, leg)
        and @may_extend_over(@number_for(chain), leg) {
      chains[chains.size - 1].push(leg)
    } else {
      chains.push([leg])
    }
  }

  chains
}

fn Plan.number_for(self, chain: [Int]) -> Text {
  @facts.usual.likeliest(chain[0])
    else numbers.placeholder(@facts.operating.flight_of(chain[0]).number, 1)
}

// The flight that a stretch would be sold as, if that number were free on its date.
fn Plan.flight_for(self, chain: [Int]) -> FlightDate {
  date = calendar.day_of(@facts.operating.legs[chain[0]].partner_time.departs)
    else panic("operating times are within the calendar")
  FlightDate { number: @number_for(chain), date }
}

fn Plan.canceled_flights(self) -> Map<FlightDate, Int> {
  var canceled = Map<FlightDate, Int>()
  for at, flight in @facts.partner.flights {
    if @chains[at].is_empty() { canceled[flight.key()] = at }
  }

  canceled
}

// Each stretch whose usual number would be canceled that day goes to that flight, if that moves it
// by `max_minutes` at most, and doesn't change its stops to a leg in `held`. Returns the rest.
fn Plan.revive_by_number(
  edit self,
  unsold: [Chain],
  max_minutes: Int,
  held: Set<Int>,
) -> List<Chain> {
  claim if (old self).keeps_right_flights() { @keeps_right_flights() }

  canceled = @canceled_flights()
  var rest = List<Chain>()
  for chain in unsold {
    if canceled.get(@flight_for(chain)) is some(at)
        and @chains[at].is_empty()
        and @facts.shift(at, chain[0]).abs() <= max_minutes
        and (@facts.has_same_stops(at, chain) or not held.has(chain[0])) {
      @reassign(at, chain)
    } else {
      rest.push(chain)
    }
  }

  rest
}

fn Plan.additions(self, unsold: [Chain]) -> List<Change> {
  claim every change in result { keeps_to(@agreed, change) }
  claim every change in result { is_addition(change, @facts.partner) }

  var taken = Set.of(@facts.partner.flights.map(flight => flight.key())), additions = List<Change>()
  for chain in @rejoined(unsold, taken) {
    invariant every flight in @facts.partner.flights {
      taken.has(FlightDate { number: flight.number, date: flight.date })
    }

    operator = @facts.operating.flight_of(chain[0]).number
    flight = numbers.first_free(@flight_for(chain), operator, @agreed, taken)
    _ = taken.add(flight)
    additions.push(@change(flight, [], chain))
  }

  additions
}

// Undoes each cut between two stretches that can't have their usual numbers anyway.
fn Plan.rejoined(self, unsold: [Chain], taken: Set<FlightDate>) -> List<Chain> {
  var chains = List<Chain>()
  for chain in unsold {
    if chains.last() is some(previous)
        and previous.last() == chain[0] - 1
        and @is_later_in_flight(chain[0] - 1, chain[0])
        and taken.has(@flight_for(previous))
        and taken.has(@flight_for(chain)) {
      chains[chains.size - 1].extend(chain)
    } else {
      chains.push(chain)
    }
  }

  chains
}
