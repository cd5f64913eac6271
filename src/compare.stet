// Finds the corrections for a partner's schedule, and checks that they work before anyone sees
// them.
part rounds, proofs/compare

import ./agreement { Agreement }
import ./amend
import ./calendar { Day }
import ./changes
import ./clocks { Clocks }
import ./corrections { Correction }
import ./edits { Change, Edit }
import ./faults
import ./legs { Leg }
import ./numbers { Agreed }
import ./schedule { FlightDate, Service }
import ./timetable { Side, Timetable, meaning }
import ./window { Window }

// Fails if the partner's schedule can't be expanded.
pub fn corrections_for(
  operating: Timetable,
  published: [Service],
  local_side: Side,
  clocks: Clocks,
  agreed: Agreed? = none,
) -> List<Correction> {
  // This holds because it's checked below, on every call.
  claim if succeeds {
    amend.apply(published, result) returns amended
      and is_permutation(meaning(amended, local_side is :partner, clocks), operating.hops())
  }

  // Schedules that mean the same legs need no correction, whatever their dates and weekdays, unless
  // a flight has a leg that leaves before the one before it lands.
  claim if succeeds
      and is_permutation(operating.hops(), meaning(published, local_side is :partner, clocks))
      and timetable.expand(published, :partner, local_side, clocks) returns sold
      and faults.are_all_possible(operating, sold) {
    result.is_empty()
  }

  // A flight is touched only if it oversells a leg, can't be flown in order, or its aircraft has an
  // unlisted leg next to it.
  claim if succeeds
      and schedule.run_once(published)
      and timetable.expand(published, :partner, local_side, clocks) returns sold {
    every correction in result {
      every at, flight in sold.flights {
        if correction.number == flight.number and correction.period.has(flight.date) {
          faults.is_wrong(at, operating, sold)
        }
      }
    }
  }

  claim if succeeds and operating.follows(local_side, clocks) {
    every correction in result { correction.update.was != correction.update.now }
  }

  claim if succeeds
      and agreed is some(own)
      and published.all(service => own.covers(service.number)) {
    every correction in result { own.covers(correction.number) }
  }

  partner = timetable.expand(published, :partner, local_side, clocks)
  prove if is_permutation(operating.hops(), partner.hops()) {
    faults.have_same_legs(operating, partner)
  } by {
    same_hops_are_same_legs(operating, partner)
  }

  found = corrections.gather(changes.find(operating, partner, agreed))
  if not agree_after(found, operating, published, local_side, clocks) {
    panic("the corrections don't make the schedules agree")
  }

  found
}

spec fn is_inside(correction: Correction, window: Window) -> Bool {
  every day: Day {
    if correction.period.has(day) { window.has(day) }
  }
}

// Finds the corrections on the window's dates. The flights outside it are paired too, since they
// show usual numbers and long moves, and may sell a leg at its edge.
pub fn corrections_in(
  window: Window,
  operating: Timetable,
  published: [Service],
  local_side: Side,
  clocks: Clocks,
  agreed: Agreed? = none,
) -> List<Correction> {
  // No correction has a date outside the window.
  claim if succeeds {
    every correction in result { is_inside(correction, window) }
  }

  // With no window, the claims on `corrections_for` hold.
  claim if succeeds and window.is_unlimited() {
    corrections_for(operating, published, local_side, clocks, agreed) returns all and result == all
  }

  // The corrected rows need no change in the window. This holds because it's checked on every call.
  claim if succeeds and not window.is_unlimited() {
    amend.apply(published, result) returns amended
      and timetable.expand(amended, :partner, local_side, clocks) returns sold
      and every change in changes.find(operating, sold, agreed, window) {
        not window.has(change.flight.date)
      }
  }

  claim if succeeds and operating.follows(local_side, clocks) {
    every correction in result { correction.update.was != correction.update.now }
  }

  claim if succeeds
      and agreed is some(own)
      and published.all(service => own.covers(service.number)) {
    every correction in result { own.covers(correction.number) }
  }

  if window.is_unlimited() {
    return corrections_for(operating, published, local_side, clocks, agreed)
  }

  job = WindowCheck { window, operating, published, local_side, clocks, agreed }
  first = job.round([])
  last = if first.inside.is_empty() { first } else { job.recheck(first_changes(first)) }

  // Correcting the dates outside the window too has to give just the operating legs.
  if not agree_after(corrections.gather(last.left), operating, last.corrected, local_side, clocks) {
    panic("the corrections don't make the schedules agree")
  }

  last.applied
}

// Checks each of the agreement's numbers by itself, against just the legs that it's given.
pub fn corrections_under(
  codeshare: Agreement,
  operating: Timetable,
  published: [Service],
  local_side: Side,
  clocks: Clocks,
  window: Window = Window {},
) -> List<Correction> {
  // No correction touches a flight outside the agreement.
  claim if succeeds {
    every correction in result {
      numbers.checked_with(codeshare.named, correction.number) is not none
    }
  }

  claim if succeeds {
    every correction in result { is_inside(correction, window) }
  }

  // A number and its placeholders have just the corrections that checking them alone finds, so the
  // claims on `corrections_in` hold for each number.
  claim if succeeds {
    every number, given in codeshare.given(operating) {
      agreed = Agreed { number, named: codeshare.named }
      sold = published.filter(service => agreed.covers(service.number))
      corrections_in(window, operating.only(given), sold, local_side, clocks, agreed) returns own
        and has_just(result, own, agreed)
    }
  }

  by_number = published.group_by(service => numbers.checked_with(codeshare.named, service.number))

  var found = List<Correction>()
  given = codeshare.given(operating)
  for number, positions in given {
    invariant every correction in found {
      numbers.checked_with(codeshare.named, correction.number) is some(done)
        and given.has(done)
        and not _rest.has(done)
    }

    invariant every correction in found { is_inside(correction, window) }
    invariant every done, its_legs in given {
      agreed = Agreed { number: done, named: codeshare.named }
      sold = published.filter(service => agreed.covers(service.number))
      _rest.has(done)
        or (corrections_in(
          window,
          operating.only(its_legs),
          sold,
          local_side,
          clocks,
          agreed,
        ) returns own and has_just(found, own, agreed))
    }

    agreed = Agreed { number, named: codeshare.named }
    sold = if by_number.get(some(number)) is some(services) { services[..] } else { [] }
    prove identical(sold, published.filter(service => agreed.covers(service.number)))
    found.append(
      corrections_in(window, operating.only(positions), sold, local_side, clocks, agreed)
    )
  }

  corrections.sort(edit found)
  found
}

// Says that the corrections to this number and its placeholders are those in `own`.
spec fn has_just(found: [Correction], own: [Correction], agreed: Agreed) -> Bool {
  (every correction in own { found.has(correction) }) and every correction in found {
    if agreed.covers(correction.number) { own.has(correction) }
  }
}

fn agree_after(
  found: [Correction],
  operating: Timetable,
  published: [Service],
  local_side: Side,
  clocks: Clocks,
) -> Bool {
  claim if result {
    amend.apply(published, found) returns amended
      and is_permutation(meaning(amended, local_side is :partner, clocks), operating.hops())
  }

  corrected = timetable.expand(
    amend.apply(published, found),
    :partner,
    local_side,
    clocks,
  ) catch _ {
    return false
  }

  proof same_legs_are_same_hops(corrected, operating)
  sorted_legs(corrected) == sorted_legs(operating)
}

fn sorted_legs(dated: Timetable) -> List<Leg> {
  claim is_permutation(result, dated.legs.map(leg => leg.local))

  dated.legs.map(leg => leg.local).sorted()
}
