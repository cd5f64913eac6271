// What makes one of the partner's flights wrong, and a change warranted. Only claims use these
// terms, and they're kept apart from the code that they judge.
import ./edits { Change }
import ./legs { Leg }
import ./numbers { Agreed }
import ./pairing { is_oversold }
import ./timetable { Timetable }

// Says that the only aircraft to fly the leg at `end` also flies the leg at `beyond`, and that the
// partner doesn't list that leg at all.
pub spec fn flies_beyond(end: Int, beyond: Int, operating: Timetable, partner: Timetable) -> Bool {
  0 <= end < operating.legs.size
    and 0 <= beyond < operating.legs.size
    and operating.legs[end].flight == operating.legs[beyond].flight
    and operating.count_of(operating.legs[end].local) <= 1
    and not partner.legs.any(leg => leg.local == operating.legs[beyond].local)
}

spec fn has_new_stop(at: Int, operating: Timetable, partner: Timetable) -> Bool {
  0 <= at < partner.flights.size and any end, leg in operating.legs {
    flight = partner.flights[at]
    (leg.local == partner.legs[flight.first_leg].local
        and flies_beyond(end, end - 1, operating, partner))
      or (leg.local == partner.legs[flight.end_leg - 1].local
        and flies_beyond(end, end + 1, operating, partner))
  }
}

spec fn oversells(at: Int, operating: Timetable, partner: Timetable) -> Bool {
  0 <= at < partner.flights.size
    and any leg in partner.flights[at].first_leg..partner.flights[at].end_leg {
      is_oversold(partner.legs[leg].local, operating, partner)
    }
}

// Says that both legs operate, and that in universal time the second leaves before the first lands.
spec fn leaves_too_soon(first: Leg, second: Leg, operating: Timetable) -> Bool {
  any inbound in operating.legs {
    inbound.local == first and any outbound in operating.legs {
      outbound.local == second
        and inbound.universal is some(landing)
        and outbound.universal is some(onward)
        and onward.departs < landing.arrives
    }
  }
}

spec fn is_impossible(at: Int, operating: Timetable, partner: Timetable) -> Bool {
  0 <= at < partner.flights.size
    and any leg in partner.flights[at].first_leg + 1..partner.flights[at].end_leg {
      leaves_too_soon(partner.legs[leg - 1].local, partner.legs[leg].local, operating)
    }
}

// Judges the partner's flight at `at` by the two timetables alone, whichever way they're paired.
pub spec fn is_wrong(at: Int, operating: Timetable, partner: Timetable) -> Bool {
  oversells(at, operating, partner)
    or has_new_stop(at, operating, partner)
    or is_impossible(at, operating, partner)
}

pub spec fn is_on_wrong_flight(leg: Int, operating: Timetable, partner: Timetable) -> Bool {
  0 <= leg < partner.legs.size and is_wrong(partner.legs[leg].flight, operating, partner)
}

// Says that the change adds a flight, on a date when its number is free.
pub spec fn is_addition(change: Change, partner: Timetable) -> Bool {
  change.update.was.is_empty()
    and not change.update.now.is_empty()
    and every flight in partner.flights {
      not flight.is_on(change.flight.number, change.flight.date)
    }
}

// Says that the change adds no flight under a number that isn't the agreed one or its placeholder.
pub spec fn keeps_to(agreed: Agreed?, change: Change) -> Bool {
  if change.update.was.is_empty() and agreed is some(own) { own.covers(change.flight.number) }
}

// Says that the change is to a flight that's wrong, or else adds one.
pub spec fn is_warranted(change: Change, operating: Timetable, partner: Timetable) -> Bool {
  is_addition(change, partner) or any at, flight in partner.flights {
    flight.is_on(change.flight.number, change.flight.date) and is_wrong(at, operating, partner)
  }
}

// Says that the two timetables turn the partner's times into local ones in the same way.
pub spec fn share_clocks(operating: Timetable, partner: Timetable) -> Bool {
  every operated in operating.legs {
    every published in partner.legs {
      if operated.partner_time == published.partner_time { operated.local == published.local }
    }
  }
}

pub spec fn have_same_legs(operating: Timetable, partner: Timetable) -> Bool {
  every leg: Leg { operating.count_of(leg) == partner.count_of(leg) }
}

pub spec fn are_all_possible(operating: Timetable, partner: Timetable) -> Bool {
  every at in 0..partner.flights.size { not is_impossible(at, operating, partner) }
}

// Says that the partner has just the legs that operate, in flights that can be flown.
pub spec fn agree(operating: Timetable, partner: Timetable) -> Bool {
  have_same_legs(operating, partner) and are_all_possible(operating, partner)
}

pub proof fn agreeing_flights_are_right(operating: Timetable, partner: Timetable) {
  claim if agree(operating, partner) {
    every at in 0..partner.flights.size { not is_wrong(at, operating, partner) }
  } by {
    prove every leg in operating.legs { partner.legs.any(other => other.local == leg.local) }
  }
}
