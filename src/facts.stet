// What the passes that correct flights all go by. They name a flight by its position in the
// partner's timetable, and a leg by its position in the operating one.
import ./extras { Extras }
import ./numbers { UsualNumbers }
import ./timetable { DatedLeg, Timetable, route }

pub data Facts {
  operating: read Timetable,
  partner: read Timetable,
  usual: UsualNumbers,
  extra: read Extras?,  // none if there are no extra dates
}

// Returns the legs that the partner lists for a flight.
pub fn Facts.published(self, flight: Int) -> [DatedLeg] {
  @partner.legs_of(@partner.flights[flight])
}

pub fn Facts.has_same_stops(self, flight: Int, chain: [Int]) -> Bool {
  published = @published(flight)
  if published.size != chain.size { return false }
  for at, leg in chain {
    if route(published[at]) != route(@operating.legs[leg]) { return false }
  }

  true
}

// Returns how many minutes later a flight would leave, if it began with the leg `first`.
pub fn Facts.shift(self, flight: Int, first: Int) -> Int {
  @operating.legs[first].local.departs - @published(flight)[0].local.departs
}

pub fn Facts.has_extra_dates(self) -> Bool { @extra is not none }

pub fn Facts.is_extra_leg(self, leg: Int) -> Bool {
  @extra is some(extra) and extra.legs.operated.has(leg)
}

// Returns true if the flight, or one of these legs, is on an extra date.
pub fn Facts.is_extra(self, flight: Int, chain: [Int] = []) -> Bool {
  @extra is some(extra) and extra.legs.touch(@partner.flights[flight], chain)
}
