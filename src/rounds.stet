// A window is checked in rounds. The flights outside it stay wrong, and may pair otherwise once
// their neighbors are right. So each round applies the corrections so far, and checks again.
part of compare

data WindowCheck {
  window: Window,
  operating: read Timetable,
  published: [Service],
  local_side: Side,
  clocks: read Clocks,
  agreed: Agreed?,
}

data Round {
  applied: List<Correction>,
  corrected: List<Service>,  // the partner's rows, after those corrections
  partner: Timetable,        // those rows, expanded
  left: List<Change>,        // what they still need, on any date
  inside: List<Change>,      // what they still need in the window
}

fn WindowCheck.round(self, take applied: List<Correction>) -> Round {
  claim if succeeds and @allows_corrections(old applied) {
    every change in result.inside { @may_touch(change.flight.number) }
  }

  corrected = amend.apply(@published, applied)
  partner = timetable.expand(corrected, :partner, @local_side, @clocks)
  left = changes.find(@operating, partner, @agreed, @window)
  inside = left.filter(change => @window.has(change.flight.date))
  Round { applied, corrected, partner, left, inside }
}

// The first round sees the partner's own rows, so a new stop that it finds is real, and is kept.
// One that only a later round finds comes of our own corrections, as `without_new_ends` says.
fn first_changes(take first: Round) -> Map<FlightDate, Change> {
  var needed = Map<FlightDate, Change>()
  merge(edit needed, first.inside)
  needed
}

// Says that the number is the agreed one or its placeholder, if all of the partner's rows are.
spec fn WindowCheck.may_touch(self, number: Text) -> Bool {
  if @agreed is some(own) and @published.all(service => own.covers(service.number)) {
    own.covers(number)
  }
}

// Says that each change is in the window, changes something, and keeps to the agreed number.
spec fn WindowCheck.allows_changes(self, needed: Map<FlightDate, Change>) -> Bool {
  every _, change in needed {
    @window.has(change.flight.date)
      and change.update.was != change.update.now
      and @may_touch(change.flight.number)
  }
}

// Says the same of corrections.
spec fn WindowCheck.allows_corrections(self, found: [Correction]) -> Bool {
  every correction in found {
    is_inside(correction, @window)
      and correction.update.was != correction.update.now
      and @may_touch(correction.number)
  }
}

// Adds to the changes that are needed, and returns the round that finds no more in the window.
fn WindowCheck.recheck(self, take needed: Map<FlightDate, Change>) -> Round {
  proved require @allows_changes(needed)
  claim if succeeds { @allows_corrections(result.applied) }
  claim if succeeds {
    amend.apply(@published, result.applied) returns amended
      and timetable.expand(amended, :partner, @local_side, @clocks) returns sold
      and every change in changes.find(@operating, sold, @agreed, @window) {
        not @window.has(change.flight.date)
      }
  }

  var tried: List<List<Correction>> = [[]]
  loop {
    invariant @allows_changes(needed)

    found = corrections.gather(needed.values())
    if tried.has(found) { panic("the corrections don't make the window agree") }
    round = @round(found)
    if round.inside.is_empty() { return round }
    merge(edit needed, without_new_ends(round.inside, needed, round.partner, @agreed))
    tried.push(round.applied)
  }
}

// A leg that's dropped from one flight stays unsold if its add would be outside the window, and
// then looks like a new stop of the right flight beside it. This adds it on that flight's date
// instead.
fn without_new_ends(
  inside: [Change],
  needed: Map<FlightDate, Change>,
  partner: Timetable,
  agreed: Agreed?,
) -> List<Change> {
  claim every change in result {
    any source in inside {
      source.flight.date == change.flight.date
        and if agreed is some(own) and own.covers(source.flight.number) {
          own.covers(change.flight.number)
        }
    }
  }

  var taken = Set.of(partner.flights.map(flight => flight.key())), found = List<Change>()
  taken.extend(inside.map(change => change.flight))
  for change in inside {
    (false, some((before, after))) = (needed.has(change.flight), change.update.new_ends()) else {
      found.push(change)
      continue
    }

    operators = change.operated_by
    for (now, operator) in [(before, operators[0]), (after, operators[operators.size - 1])] {
      if now.is_empty() { continue }
      flight = numbers.first_free(change.flight, operator, agreed, taken)
      _ = taken.add(flight)
      found.push(Change { flight, update: Edit { was: [], now }, operated_by: [operator] })
    }
  }

  found
}

// Makes one change of each of these and any earlier one to the same flight.
fn merge(edit needed: Map<FlightDate, Change>, take further: List<Change>) {
  claim every key, change in needed {
    (old needed).get(key) == change
      or (change.update.was != change.update.now
        and (old further).any(source => source.flight == change.flight))
  }

  for found in take further {
    var change = found
    if needed.swap_remove(change.flight) is some(earlier) { change.update.was = earlier.update.was }
    if change.update.was != change.update.now { needed[change.flight] = change }
  }
}
