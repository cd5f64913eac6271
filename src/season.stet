// Chooses the dates outside a window on which flights are paired. A long move can only be told from
// the ends of its run of dates, and a usual number may be seen on any date. So rows are kept for
// the whole season, and only those that go on after it are cut short.
import ./calendar { Day, Minute, minutes_per_day }
import ./clocks { Clocks }
import ./legs { Itinerary }
import ./moves { max_long_move_minutes }
import ./periods { Period }
import ./schedule { Service }
import ./timetable { Route, Side }
import ./window { Window }

// A date that's further than this from the window's end is in some other season.
const max_season_days = 366

// These take in every weekday of the season's last rows, and the flights that pair with them.
const settled_days = 14

// Both ends are included, and are in the partner's time.
data Span { first: Minute, last: Minute }

fn Span.meets(self, other: Span) -> Bool { @first <= other.last and other.first <= @last }

pub type Season {
  window: Window,
  last: Day,
  sold: Map<Route, Span>,  // when the legs of the partner's flights in the window leave
  local_side: Side,
  clocks: read Clocks,
}

pub fn Season.new(
  window: Window,
  operating: [Service],
  published: [Service],
  local_side: Side,
  clocks: Clocks,
) -> Season {
  from clocks

  last = window.until.map(until => last_date(until, operating, published)) else calendar.last_day
  Season { window, last, sold: departures_in(window, published), local_side, clocks }
}

fn departures_in(window: Window, published: [Service]) -> Map<Route, Span> {
  var spans = Map<Route, Span>()
  for service in published {
    inside = service.period.shared_with(window.period())
    if inside.is_empty() { continue }
    for leg in service.itinerary {
      first = calendar.midnight(inside.from) + leg.departs
      last = calendar.midnight(inside.until) + leg.departs
      edit span = spans.get_or_insert((leg.origin, leg.destination), Span { first, last })
      span = Span { first: min(span.first, first), last: max(span.last, last) }
    }
  }

  spans
}

// Returns the last date to pair, for a window that ends on `until`.
fn last_date(until: Day, operating: [Service], published: [Service]) -> Day {
  claim result >= until

  turns = turning_dates(operating) + turning_dates(published)
  last_turn = turns.filter(day => until < day <= until + max_season_days).max() else until

  // A +1 or a -1 comes between the dates of a flight, its leg, that leg's aircraft, its other legs
  // and their sellers. Time zones and moves add two days at most.
  in_reach = until + 4 * max(furthest_leg(operating), furthest_leg(published)) + 2
  Day(min(max(last_turn + settled_days, in_reach), calendar.last_day))
}

// The most days that any leg leaves before or after its flight's date.
fn furthest_leg(services: [Service]) -> Int {
  days = services.flat_map(
    service => service.itinerary.map(leg => leg.departs.floor_div(minutes_per_day).abs())
  )
  days.max() else 0
}

data Turn { number: Text, itinerary: Itinerary, date: Int }

// Returns the dates on which some flight isn't as it is a week later. They don't depend on how its
// dates are divided into rows, which `apply` changes, so a second check pairs the same dates.
fn turning_dates(services: [Service]) -> List<Int> {
  var starts = Set<Turn>(), ends = Set<Turn>()
  for service in services {
    Service { number, itinerary, period, .. } = service
    first_week = Period { ..period, until: Day(min(period.until, period.from + 6)) }
    last_week = Period { ..period, from: Day(max(period.from, period.until - 6)) }
    starts.extend(first_week.days().map(date => Turn { number, itinerary, date: date - 7 }))
    ends.extend(last_week.days().map(date => Turn { number, itinerary, date }))
  }

  starts.difference(ends).union(ends.difference(starts)).map(turn => turn.date)
}

// Returns the rows with just their dates up to the season's end. Outside the window, it also leaves
// out the dates whose times can't be converted, since a flight that isn't checked needs no offsets.
pub fn Season.rows_to_pair(self, services: [Service], side: Side) -> List<Service> {
  var kept = List<Service>()
  for service in services {
    if side is :operating { timetable.refuse_out_of_order(service, @local_side, @clocks) }
    in_season = Period { ..service.period, until: min(service.period.until, @last) }
    dates = in_season.days().filter(date => {
      is_needed = if side is :partner { @window.has(date) } else { @needs(service, date) }
      is_needed or timetable.can_expand(service, date, side, @local_side, @clocks)
    })

    // A whole row keeps its `from`, by which rows are put in order.
    parts = if dates.size == in_season.days().size {
      [in_season].list()
    } else {
      periods.covering(dates)
    }

    kept.append(parts
      .filter(period => not period.is_empty())
      .map(period => Service { ..service, period }))
  }

  kept
}

// A flight of ours is needed if a leg may leave in the window, or pair with one sold in it.
fn Season.needs(self, service: Service, date: Day) -> Bool {
  Period { from, until, .. } = @window.period()
  checked = Span {
    first: calendar.midnight(from),
    last: calendar.midnight(until) + minutes_per_day - 1,
  }

  service.itinerary.any(leg => {
    (least, greatest) = @clocks.offset_range(leg.origin)
    (earliest, latest) = if @local_side is :partner {
      (least, greatest)
    } else {
      (-greatest, -least)
    }

    departs = calendar.midnight(date) + leg.departs
    leaves = Span { first: departs + earliest, last: departs + latest }
    in_reach = Span {
      first: leaves.first - max_long_move_minutes,
      last: leaves.last + max_long_move_minutes,
    }

    leaves.meets(checked)
      or (@sold.get((leg.origin, leg.destination)) is some(sold) and in_reach.meets(sold))
  })
}
