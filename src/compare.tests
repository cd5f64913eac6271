// Tries the rules on generated airlines, against a model with its own clocks and its own calendar.
import ./fixtures
import ./model { Airline, Fix, Line, Setting, World }
import ./schedule

test "the check rejects corrections that leave a leg wrong, missing or sold twice" {
  operating = fixtures.one_day(["A1 AAA 10:00 BBB 11:00"], :operating)
  day = "2027-01-04,2027-01-04,1"
  right = "P1,{day},AAA 10:00 BBB 11:00"
  clocks = fixtures.sample_clocks()
  expect agree_after([], operating, fixtures.services([right]), :partner, clocks)
  wrong = each("P1,{day},AAA 10:00 BBB 11:01", "", "{right}\nP2,{day},AAA 10:00 BBB 11:00")
  expect not agree_after([], operating, fixtures.services([wrong]), :partner, clocks)
}

// Returns the corrections as the model reads them from their CSV.
fn check_world(world: World) -> List<Fix> {
  local_side: Side = if world.setting.is_partner_local { :partner } else { :operating }
  var clocks = Clocks.new()
  clocks.add_table(world.clock_file())
  ours = schedule.parse(world.operating_file())
  theirs = schedule.parse(world.partner_file())
  operating = timetable.expand(ours, :operating, local_side, clocks)
  model.read_fixes(corrections.to_csv(corrections_for(operating, theirs, local_side, clocks)))
}

test "the corrections bring exact agreement, and leave right dates alone" (
  airline: Airline,
  setting: Setting,
) {
  set_time_limit(120s)
  world = model.build(airline, setting)
  before = Map.of(world.published, trip => ((trip.number, trip.date), world.local_hops(trip)))

  var after = copy before, touched = Set<(Text, Int)>()
  for fix in check_world(world) {
    for date in fix.dates {
      flight = (fix.number, date)
      expect touched.add(flight)
      was = world.read_legs(fix.was, date)
      now = world.read_legs(fix.now, date)
      expect was != now
      expect if before.get(flight) is some(published) { published == was } else { was.is_empty() }
      after[flight] = now
    }
  }

  operated = world.tally(world.operated)
  expect model.count_hops(after.values().flat_map(hops => hops)) == operated

  // A flight is surely right if it's a true copy and no other flight competes for its legs. One
  // that's sold leg by leg also can't be told from part of another flight with the same leg.
  published = world.tally(world.published)
  for trip in world.published {
    hops = world.local_hops(trip)
    is_right = match trip.drift {
      :faithful => hops.all(hop => published.get(hop) == 1)
      :split => hops.all(hop => published.get(hop) == 1 and operated.get(hop) == 1)
      else => false
    }

    if is_right { expect not touched.has((trip.number, trip.date)) }
  }
}

test "a true copy in other time zones needs no correction" (airline: Airline, setting: Setting) {
  set_time_limit(120s)
  true_lines = airline.map(line => Line {
    ..line,
    drift: if line.drift is :faithful | :joined { line.drift } else { :split },
  })

  expect check_world(model.build(true_lines, setting)).is_empty()
}
