import ./fixtures

// Returns each dated flight as the partner would write it, or else the problem.
fn converted(line: Str, local_side: Side) -> List<Text> {
  services = fixtures.services([line])
  timetable = expand(services, :operating, local_side, fixtures.sample_clocks()) catch e {
    return [e.message]
  }

  timetable.flights.map(flight => {
    legs.itinerary_text(itinerary(timetable.legs_of(flight), flight.date))
  })
}

test "each end of a leg follows its own station's clock changes" {
  expect converted("A1,2027-03-13,2027-03-28,6,JFK 23:00 LHR 06:00+1", :partner)
    == ["JFK 18:00 LHR 06:00+1", "JFK 19:00 LHR 06:00+1", "JFK 19:00 LHR 07:00+1"]
}

test "a flight across the date line lands on the day before it left" {
  expect converted("A1,2027-01-04,2027-01-04,1,AKL 20:00 RAR 00:00+1", :partner)
    == ["AKL 09:00+1 RAR 14:00"]
  expect converted("A1,2027-01-05,2027-01-05,2,AKL 09:00 RAR 14:00-1", :operating)
    == ["AKL 20:00-1 RAR 00:00"]
}

test "a repeated local time is the first that the flight can make" {
  expect converted("A1,2027-10-31,2027-10-31,7,LHR 01:40 AAA 03:00", :operating)
    == ["LHR 00:40 AAA 03:00"]
  expect converted("A1,2027-10-31,2027-10-31,7,AAA 00:50 LHR 01:40", :operating)
    == ["AAA 00:50 LHR 01:40"]
}

test "an operating flight that can't be flown is refused" {
  side = each(Side.all)
  day = "A1,2027-01-04,2027-01-04,1"
  expect converted("{day},AAA 23:00 BBB 01:00", side)
    == ["A1 on 2027-01-04: the time at BBB is too early (is a +1 missing?)"]
  expect converted("{day},AAA 10:00 BBB 11:00 / BBB 10:59 CCC 12:00", side)
    == ["A1 on 2027-01-04: the time at BBB is too early (is a +1 missing?)"]
  expect converted("{day},AAA 10:00 XXX 11:00", side)
    == ["A1 on 2027-01-04: the clock tables give no offset for XXX"]
  expect converted("A1,2026-12-31,2026-12-31,4,LHR 10:00 AAA 11:00", side)
    == ["A1 on 2026-12-31: the clock tables give no offset for LHR"]
  expect converted("A1,9999-12-31,9999-12-31,5,AAA 23:00 BBB 01:00+1", side)
    == ["A1 on 9999-12-31: a time is outside the years 0 to 9999"]
  expect converted("A1,2027-03-28,2027-03-28,7,LHR 01:30 AAA 05:00", :operating)
    == ["A1 on 2027-03-28: the clocks at LHR skip 01:30"]
}

test "the partner's impossible times are kept, to be corrected" {
  services = fixtures.services(["P1,2027-03-28,2027-03-28,7,LHR 01:30 AAA 00:10"])
  expect expand(services, :partner, each(Side.all), fixtures.sample_clocks()).legs.size == 1
}
