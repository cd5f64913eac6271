// Chooses the dates outside a window on which flights are paired. A long move can only be told from
// the ends of its run of dates, and a usual number may be seen on any date. So rows are kept for
// the whole season, and only those that go on after it are cut short.
import ./calendar { Day, minutes_per_day }
import ./legs { Itinerary }
import ./periods { Period }
import ./schedule { Service }

// A date that's further than this from the window's end is in some other season.
const max_season_days = 366

// These take in every weekday of the season's last rows, and the flights that pair with them.
const settled_days = 14

// Returns the last date to pair, for a window that ends on `until`.
pub fn last_date(until: Day, operating: [Service], published: [Service]) -> Day {
  claim result >= until

  turns = turning_dates(operating) + turning_dates(published)
  last_turn = turns.filter(day => until < day <= until + max_season_days).max() else until

  // A +1 or a -1 comes between the dates of a flight, its leg, that leg's aircraft, its other legs
  // and their sellers. Time zones and moves add two days at most.
  in_reach = until + 4 * max(furthest_leg(operating), furthest_leg(published)) + 2
  Day(min(max(last_turn + settled_days, in_reach), calendar.last_day))
}

// The most days that any leg leaves before or after its flight's date.
fn furthest_leg(services: [Service]) -> Int {
  days = services.flat_map(
    service => service.itinerary.map(leg => leg.departs.floor_div(minutes_per_day).abs())
  )
  days.max() else 0
}

data Turn { number: Text, itinerary: Itinerary, date: Int }

// Returns the dates on which some flight isn't as it is a week later. They don't depend on how its
// dates are divided into rows, which `apply` changes, so a second check pairs the same dates.
fn turning_dates(services: [Service]) -> List<Int> {
  var starts = Set<Turn>(), ends = Set<Turn>()
  for service in services {
    Service { number, itinerary, period, .. } = service
    first_week = Period { ..period, until: Day(min(period.until, period.from + 6)) }
    last_week = Period { ..period, from: Day(max(period.from, period.until - 6)) }
    starts.extend(first_week.days().map(date => Turn { number, itinerary, date: date - 7 }))
    ends.extend(last_week.days().map(date => Turn { number, itinerary, date }))
  }

  starts.difference(ends).union(ends.difference(starts)).map(turn => turn.date)
}

// Returns the rows with just their dates up to `last`.
pub fn ending_on(last: Day, services: [Service]) -> List<Service> {
  services
    .map(service => Service {
      ..service,
      period: Period { ..service.period, until: min(service.period.until, last) },
    })
    .filter(service => not service.period.is_empty())
}
