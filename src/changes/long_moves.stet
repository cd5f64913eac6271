// The passes that follow a flight which has moved too far for the nearest legs to be its own.
//
// There are two searches. runs.stet looks at a number's whole run of wrong dates, and retimes it if
// that leaves no cancel and no add. That's the surer sign, so it goes first. moves.stet then starts
// from each flight that's still canceled, so it also helps a run that has some other change in it.
part of changes

fn Plan.move_whole_runs(edit self) {
  claim if (old self).keeps_right_flights() { @keeps_right_flights() }
  claim if (old self).keeps_right_flights() and agree(@facts.operating, @facts.partner) {
    @is_sold == old @is_sold
  }

  proof agreeing_flights_are_right(@facts.operating, @facts.partner)
  wrong = stretch(0, @chains.size).filter(at => not @is_right(at, @chains[at]))
  if wrong.is_empty() { return }
  runs.Outcome { moved, settled } = runs.pair_whole(@facts, @chains, @is_sold, wrong)
  @settled = settled
  for at, _ in moved {
    for leg in @chains[at] { @is_sold[leg] = false }
  }

  for at, chain in moved { @reassign(at, chain) }
}

// Follows the moves to unsold parts of flights, which the flight beside one would take for a new
// stop. An agreed number is the usual one of every leg, so its flight would take even a part that a
// placeholder sells.
fn Plan.move_parts(edit self) {
  claim if (old self).keeps_right_flights() { @keeps_right_flights() }
  claim if (old self).is_all_sold() { @is_all_sold() }

  @follow_long_moves(@unsold_chains().filter(chain => {
    not @facts.operating.is_whole_flight(chain)
      and (@agreed is not none or @facts.usual.of_leg(chain[0]) is none)
  }))
}

// Offers the unsold legs to the canceled flights, first by usual number and then as long moves.
fn Plan.move_canceled_flights(edit self) {
  proved require @keeps_right_flights()
  claim @keeps_right_flights()
  claim if (old self).is_all_sold() and agree(@facts.operating, @facts.partner) { @is_all_sold() }

  @untangle()
  unsold = @unsold_chains()
  if unsold.is_empty() { return }

  // A long move is offered the held legs before they're taken for a change of stops.
  held = if @agreed is none {
    @held_for_joined_flights(unsold)
  } else {
    @held_for_agreed_number(unsold)
  }

  // With a +1 or a -1, a flight's date may be that of a stretch that's over a day away. A long move
  // is the nearer explanation, so such a stretch waits.
  @follow_long_moves(@revive_by_number(unsold, calendar.minutes_per_day, held))
}

// Takes their legs from the flights that are tangled with their own other dates.
fn Plan.untangle(edit self) {
  claim if (old self).keeps_right_flights() and agree(@facts.operating, @facts.partner) {
    @is_sold == old @is_sold
  }

  claim if (old self).keeps_right_flights() { @keeps_right_flights() }

  proof agreeing_flights_are_right(@facts.operating, @facts.partner)
  for at in moves.tangled(@facts, @wrong_chains(), @is_sold) {
    for leg in @chains[at] { @is_sold[leg] = false }
    @reassign(at, [])
  }
}

// An agreed number is the usual one of every stretch, even one that's only a part of its flight or
// is its placeholder's. So this holds every unsold leg on a canceled flight's routes.
fn Plan.held_for_agreed_number(self, unsold: [Chain]) -> Set<Int> {
  var routes = Set<Route>()
  for at, chain in @chains {
    if chain.is_empty() { routes.extend(@facts.published(at).map(route)) }
  }

  Set.of(unsold.join([]).filter(leg => routes.has(route(@facts.operating.legs[leg]))))
}

// A joined flight's number is the usual one of each of its parts, if it's right on other dates. So
// this holds the parts that a long move would give it together.
fn Plan.held_for_joined_flights(self, unsold: [Chain]) -> Set<Int> {
  canceled = @canceled_flights()
  var rerouted = Set<Text>(), held = Set<Int>()
  for chain in unsold {
    if canceled.get(@flight_for(chain)) is some(at) and not @facts.has_same_stops(at, chain) {
      _ = rerouted.add(@facts.partner.flights[at].number)
    }
  }

  if rerouted.is_empty() { return held }
  wrong = @wrong_chains().filter((at, _) => rerouted.has(@facts.partner.flights[at].number))
  var moved = Set<FlightDate>()
  for at, chain in @after_long_moves(wrong, unsold) {
    if not @facts.has_same_stops(at, chain) or not @facts.operating.joins_flights(chain) {
      continue
    }

    own = chain.filter(leg => @facts.usual.likeliest(leg) == @facts.partner.flights[at].number)
    held.extend(own)
    if not own.is_empty() { _ = moved.add(@facts.partner.flights[at].key()) }
  }

  // Nor may such a flight take some other stretch first.
  held.extend(unsold.filter(chain => moved.has(@flight_for(chain))).map(chain => chain[0]))
  held
}

// Retimes the flights that would be canceled only because they've moved by over twelve hours.
fn Plan.follow_long_moves(edit self, unsold: [Chain]) {
  claim if (old self).keeps_right_flights() { @keeps_right_flights() }
  claim if (old self).is_all_sold() { @is_all_sold() }

  if unsold.is_empty() or not @chains.any(chain => chain.is_empty()) { return }

  for at, chain in @after_long_moves(@wrong_chains(), unsold) { @reassign(at, chain) }
}

fn Plan.after_long_moves(self, take wrong: Map<Int, Chain>, unsold: [Chain]) -> Map<Int, Chain> {
  wrong.retain((at, chain) => chain.is_empty() or not @settled.has(at))
  moves.follow(@facts, wrong, unsold)
}

fn Plan.wrong_chains(self) -> Map<Int, Chain> {
  var wrong = Map<Int, Chain>()
  for at, chain in @chains {
    if not @is_right(at, chain) { wrong[at] = chain }
  }

  wrong
}
