// Tries the rules on generated airlines, against a model with its own clocks and its own calendar.
import ./fixtures
import ./model { Airline, Choices, Dates, Fix, Hop, Line, Setting, Term, World }
import ./schedule

test "the check rejects corrections that leave a leg wrong, missing or sold twice" {
  operating = fixtures.one_day(["A1 AAA 10:00 BBB 11:00"], :operating)
  day = "2027-01-04,2027-01-04,1"
  right = "P1,{day},AAA 10:00 BBB 11:00"
  clocks = fixtures.sample_clocks()
  expect agree_after([], operating, fixtures.services([right]), :partner, clocks)
  wrong = each("P1,{day},AAA 10:00 BBB 11:01", "", "{right}\nP2,{day},AAA 10:00 BBB 11:00")
  expect not agree_after([], operating, fixtures.services([wrong]), :partner, clocks)
}

// Returns the corrections as the model reads them from their CSV.
fn check_world(world: World, terms: [Term] = []) -> List<Fix> {
  model.read_fixes(corrections.to_csv(check_file(world, world.partner_file(), terms)))
}

// With no terms, there's no agreement.
fn check_file(
  world: World,
  partner_file: Str,
  terms: [Term],
  window: Window = Window {},
) -> List<Correction> {
  local_side: Side = if world.setting.is_partner_local { :partner } else { :operating }
  var clocks = Clocks.new()
  clocks.add_table(world.clock_file())
  ours = schedule.parse(world.operating_file())
  theirs = schedule.parse(partner_file)
  operating = timetable.expand(ours, :operating, local_side, clocks)
  if terms.is_empty() {
    return corrections_in(window, operating, theirs, local_side, clocks)
  }

  codeshare = agreement.parse(model.agreement_file(terms))
  corrections_under(codeshare, operating, theirs, local_side, clocks, window)
}

fn routes(hops: [Hop]) -> List<Text> { hops.map(hop => "{hop.origin} {hop.destination}") }

fn kind_of_change(was: [Hop], now: [Hop]) -> Text {
  if was.is_empty() { return "add" }
  if now.is_empty() { return "cancel" }
  if routes(was) == routes(now) { "retime" } else { "stops" }
}

test "the corrections bring exact agreement and possible flights, and change each date they touch" (
  airline: Airline,
  setting: Setting,
) {
  set_time_limit(120s)
  world = model.build(airline, setting)
  before = Map.of(world.published, trip => ((trip.number, trip.date), world.local_hops(trip)))

  var after = copy before, touched = Set<(Text, Int)>()
  for fix in check_world(world) {
    for date in fix.dates {
      flight = (fix.number, date)
      expect touched.add(flight)
      was = world.read_legs(fix.was, date)
      now = world.read_legs(fix.now, date)
      expect was != now
      expect fix.action == kind_of_change(was, now)
      expect if before.get(flight) is some(published) { published == was } else { was.is_empty() }
      after[flight] = now
    }
  }

  operated = world.tally(world.operated)
  expect model.count_hops(after.values().flat_map(hops => hops)) == operated

  instants = world.instants()
  expect after.values().filter(hops => not model.can_be_flown(hops, instants)) == []
}

// Returns the legs at which an aircraft now flies on, or in, by a leg that the partner doesn't
// list.
fn open_ends(world: World) -> (Set<Hop>, Set<Hop>) {
  published = world.tally(world.published)
  var flies_in = Set<Hop>(), flies_on = Set<Hop>()
  for trip in world.operated {
    hops = world.local_hops(trip)
    for at in 1..hops.size {
      if not published.has(hops[at - 1]) { _ = flies_in.add(hops[at]) }
      if not published.has(hops[at]) { _ = flies_on.add(hops[at - 1]) }
    }
  }

  (flies_in, flies_on)
}

// This judges each flight by the two schedules alone, and not by how the model made it.
fn expect_right_flights_left_alone(world: World, fixes: [Fix]) {
  touched = Set.of(fixes.flat_map(fix => fix.dates.map(date => (fix.number, date))))
  operated = world.tally(world.operated)
  published = world.tally(world.published)
  (flies_in, flies_on) = open_ends(world)
  instants = world.instants()
  whole_flights = world.operated.group_by(trip => world.local_hops(trip))
  for hops, copies in world.published.group_by(trip => world.local_hops(trip)) {
    left_alone = copies.count(trip => not touched.has((trip.number, trip.date)))

    // Each operating flight keeps a true copy, whichever other flights list its legs.
    expect left_alone >= min(copies.size, whole_flights.get(hops)?.size else 0)

    // Any other flight is right unless it oversells a leg, can't be flown, or its only aircraft has
    // a new stop.
    (first, last) = (hops[0], hops[hops.size - 1])
    is_wrong = hops.any(hop => published[hop] > (operated.get(hop) else 0))
      or not model.can_be_flown(hops, instants)
      or (flies_in.has(first) and operated[first] == 1)
      or (flies_on.has(last) and operated[last] == 1)
    if not is_wrong { expect left_alone == copies.size }
  }
}

test "a right flight is left alone, even if it shares a leg with another" (
  airline: Airline,
  setting: Setting,
  is_crowded: Bool,
) {
  set_time_limit(120s)
  world = model.build(if is_crowded { model.crowded(airline) } else { airline }, setting)
  expect_right_flights_left_alone(world, check_world(world))
}

test "a true copy in other time zones needs no correction" (airline: Airline, setting: Setting) {
  set_time_limit(120s)
  true_lines = airline.map(line => Line {
    ..line,
    drift: if line.drift is :faithful | :joined { line.drift } else { :split },
  })

  expect check_world(model.build(true_lines, setting)).is_empty()
}

// A correction on one of its dates. An added flight's number is left out.
data Outcome { action: Text, number: Text, was: List<Hop>, now: List<Hop> }

fn outcomes(world: World, terms: [Term] = []) -> List<Outcome> {
  check_world(world, terms).flat_map(fix => fix.dates.map(date => Outcome {
    action: fix.action,
    number: if fix.action == "add" { "" } else { fix.number },
    was: world.read_legs(fix.was, date),
    now: world.read_legs(fix.now, date),
  }))
}

// Keeps a drift to what can be told from another day's flight, or from an unrelated one. A clock
// change may add an hour to a move, and the two must come to eighteen at most.
fn recognizable(line: Line, setting: Setting) -> Line {
  hours = if setting.zones.of_city.all(zone => zone.saving == 0) { 18 } else { 17 }
  Line {
    ..line,
    drift: match line.drift {
      :moved(steps) => :moved(i8(steps % (hours * 6 + 1)))
      :rerouted(route) if not route.shares_a_journey(line.route) => :withdrawn
      else => line.drift
    },
  }
}

// What each drift of the model is known to need.
fn expected_outcomes(world: World) -> Set<Outcome> {
  var expected = Set<Outcome>()
  for trip in world.operated.filter(trip => trip.drift is :missing) {
    _ = expected.add(Outcome { action: "add", number: "", was: [], now: world.local_hops(trip) })
  }

  for trip in world.published {
    action = match trip.drift {
      :faithful | :split | :joined | :missing => continue
      :sold_twice if trip.number == "P0" => continue
      :sold_twice | :withdrawn => "cancel"
      :moved(_) | :lands_later(_) | :day_early => "retime"
      :rerouted(_) => "stops"
    }

    was = world.local_hops(trip)
    same_day = world.operated.filter(flown => flown.day == trip.day and action != "cancel")
    now = same_day.flat_map(flown => world.local_hops(flown))
    if was != now {
      _ = expected.add(Outcome { action, number: trip.number, was, now })
    }
  }

  expected
}

test "each kind of drift gets its own kind of correction" (line: Line, setting: Setting) {
  set_time_limit(120s)
  world = model.build([recognizable(line, setting)], setting)
  found = outcomes(world)
  expected = expected_outcomes(world)
  expect found.filter(outcome => not expected.has(outcome)) == []
  expect found.size == expected.size
}

test "a flight that's never sold is added whole, whichever split flights share its legs" (
  airline: Airline,
  setting: Setting,
  choice: u8,
) {
  set_time_limit(120s)
  always = Dates { late: 0, early: 0, rests_on: [false; 7], except: none }
  var lines = model.crowded(airline).map(line => Line { ..line, drift: :split, drifts: always })
  if lines.is_empty() { return }
  chosen = lines[Int(choice) % lines.size]
  has_double = lines.count(line => line.route == chosen.route and line.start == chosen.start) > 1
  lines[Int(choice) % lines.size].drift = :missing

  world = model.build(lines, setting)
  missing = world.operated.filter(trip => trip.drift is :missing)
  found = outcomes(world)
  expect found.all(outcome => outcome.action == "add")

  // Either of two identical flights may be the one that's sold, and so have usual numbers.
  if has_double { return }
  expect found.size == missing.size
  expect Set.of(found.map(outcome => outcome.now))
    == Set.of(missing.map(trip => world.local_hops(trip)))
}

test "in any airline, a retiming never comes out as a cancel and an add" (
  airline: Airline,
  setting: Setting,
  is_crowded: Bool,
) {
  set_time_limit(120s)
  found = outcomes(model.build(if is_crowded { model.crowded(airline) } else { airline }, setting))
  for canceled in found.filter(outcome => outcome.action == "cancel") {
    for added in found {
      if added.action == "add" and routes(added.now) == routes(canceled.was) {
        expect (added.now[0].departs - canceled.was[0].departs).abs() > 18 * 60
      }
    }
  }
}

test "an added flight gets a placeholder, or a number that still sells that operating flight" (
  airline: Airline,
  setting: Setting,
  is_crowded: Bool,
) {
  set_time_limit(120s)
  world = model.build(if is_crowded { model.crowded(airline) } else { airline }, setting)
  fixes = check_world(world)
  var sold = Map.of(world.published, trip => ((trip.number, trip.date), world.local_hops(trip)))
  for fix in fixes.filter(fix => fix.action != "add") {
    for date in fix.dates { sold[(fix.number, date)] = world.read_legs(fix.now, date) }
  }

  var operators = Map<Hop, Set<Text>>(), sells = Map<Text, Set<Text>>()
  for trip in world.operated {
    for hop in world.local_hops(trip) { _ = operators.get_or_insert(hop, Set()).add(trip.number) }
  }

  for (number, _), hops in sold {
    for hop in hops { sells.get_or_insert(number, Set()).add_all(operators[hop]) }
  }

  for fix in fixes.filter(fix => fix.action == "add" and not fix.number.starts_with("NEW-")) {
    for date in fix.dates {
      added = world.read_legs(fix.now, date)[0]
      expect sells.get(fix.number) is some(flown) and flown.has_any(operators[added])
    }
  }
}

test "each change is printed in the fewest periods that follow one another" (
  airline: Airline,
  setting: Setting,
) {
  set_time_limit(120s)
  fixes = check_world(model.build(airline, setting))
  for _, alike in fixes.group_by(fix => (fix.number, fix.was, fix.now)) {
    dates = alike.flat_map(fix => fix.dates)
    expect dates == Set.of(dates).keys().sorted()
    expect alike.size == model.fewest_periods(dates)
  }
}

// The test above would pass if one drift came out as different changes on different dates.
test "one drift on a regular run of dates is one line" (line: Line, setting: Setting) {
  set_time_limit(120s)
  var steady = copy setting
  for edit zone in steady.zones.of_city { zone.saving = 0 }
  var regular = recognizable(line, steady)
  regular.runs.except = none
  regular.drifts.except = none

  world = model.build([regular], steady)
  expect check_world(world).size == if expected_outcomes(world).is_empty() { 0 } else { 1 }
}

test "once corrected, each agreed number sells just what it's given, and a second check agrees" (
  airline: Airline,
  setting: Setting,
  is_crowded: Bool,
  choices: Choices,
) {
  set_time_limit(120s)
  world = model.build(if is_crowded { model.crowded(airline) } else { airline }, setting)
  terms = world.terms(choices)
  found = check_file(world, world.partner_file(), terms)
  corrected = schedule.to_csv(amend.apply(schedule.parse(world.partner_file()), found))
  expect check_file(world, corrected, terms) == []

  owners = model.owners(terms)
  expect found.all(correction => owners.has(correction.number))
  expect found.map(correction => (correction.number, correction.period.from)).is_sorted()

  flights = world.read_schedule(corrected).entry_list()
  for term in terms {
    own = World { ..world, operated: world.given(terms, term.number) }
    sold = flights.filter(flight => owners.get(flight.key.0) == term.number)
    expect model.count_hops(sold.flat_map(flight => flight.value)) == own.tally(own.operated)
    instants = own.instants()
    expect sold.all(flight => model.can_be_flown(flight.value, instants))
  }
}

test "a flight that's right for its number is left alone, whatever the others sell" (
  airline: Airline,
  setting: Setting,
  is_crowded: Bool,
  choices: Choices,
) {
  set_time_limit(120s)
  world = model.build(if is_crowded { model.crowded(airline) } else { airline }, setting)
  terms = world.terms(choices)
  fixes = check_world(world, terms)
  owners = model.owners(terms)
  for term in terms {
    published = world.published.filter(trip => owners.get(trip.number) == term.number)
    own = World { setting, operated: world.given(terms, term.number), published }
    expect_right_flights_left_alone(own, fixes)
  }
}

test "our legs that no row gives make no difference to any correction" (
  airline: Airline,
  setting: Setting,
  choices: Choices,
) {
  set_time_limit(120s)
  world = model.build(model.crowded(airline), setting)
  terms = world.terms(choices)
  operated = world.operated.filter(trip => {
    List.filled_by(trip.hops.size, leg => terms.any(term => term.gives(trip, leg))).has(true)
  })

  expect check_world(World { ..world, operated }, terms) == check_world(world, terms)
}

test "with an agreement, each drift gets its own correction, however many flights compete" (
  airline: Airline,
  setting: Setting,
) {
  set_time_limit(120s)

  // These two drifts sell a flight under numbers that this agreement wouldn't name.
  lines = model.crowded(airline).filter(line => line.drift is not :split | :sold_twice)
  world = model.build(lines.map(line => recognizable(line, setting)), setting)

  var terms = [model.whole_flight("P9", "A9")].list(), expected = Set<Outcome>()
  for at in 0..lines.size {
    operated = world.operated.filter(trip => trip.number.starts_with("A{at}"))
    published = world.published.filter(trip => trip.number == "P{at}")
    for operator in Set.of(operated.map(trip => trip.number) + ["A{at}"]) {
      terms.push(model.whole_flight("P{at}", operator))
    }

    expected.add_all(expected_outcomes(World { setting, operated, published }))
  }

  expect Set.of(outcomes(world, terms)) == expected
}

test "a window's corrections stay in it, leave right flights alone, and make a second check agree" (
  airline: Airline,
  setting: Setting,
  is_crowded: Bool,
  choices: Choices?,
  ends: (u8, u8),
) {
  set_time_limit(120s)
  world = model.build(if is_crowded { model.crowded(airline) } else { airline }, setting)
  terms = choices.map(rows => world.terms(rows)) else []
  (from, until) = model.window_ends(ends)
  found = check_file(world, world.partner_file(), terms, Window { from, until })
  fixes = model.read_fixes(corrections.to_csv(found))
  expect fixes.all(fix => fix.dates.all(date => from <= date <= until))
  if terms.is_empty() { expect_right_flights_left_alone(world, fixes) }

  corrected = schedule.to_csv(amend.apply(schedule.parse(world.partner_file()), found))
  expect check_file(world, corrected, terms, Window { from, until }) == []
}

test "a window has just its own dates of the corrections to a flight that no other competes with" (
  line: Line,
  setting: Setting,
  ends: (u8, u8),
) {
  set_time_limit(120s)
  world = model.build([recognizable(line, setting)], setting)
  (from, until) = model.window_ends(ends)
  expected = date_by_date(check_world(world)).filter(fix => from <= fix.dates[0] <= until)
  found = check_file(world, world.partner_file(), [], Window { from, until })
  fixes = model.read_fixes(corrections.to_csv(found))
  expect Set.of(date_by_date(fixes)) == Set.of(expected)
  for _, alike in fixes.group_by(fix => (fix.number, fix.was, fix.now)) {
    expect alike.size == model.fewest_periods(alike.flat_map(fix => fix.dates))
  }
}

fn date_by_date(fixes: [Fix]) -> List<Fix> {
  fixes.flat_map(fix => fix.dates.map(date => Fix { ..fix, dates: [date] }))
}
