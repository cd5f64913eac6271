import ./changes
import ./fixtures { Hour, daily, february, reported }
import ./legs
import ./calendar

// The aircraft goes on to one of the two other stations, and the partner may begin a new number.
data Step { is_clockwise: Bool, is_new_number: Bool }

type Steps = List<Step> where 1 <= it.size <= 6

test "a missing part of any flight is added under its usual number, and nothing else changes" (
  steps: Steps,
  choice: u8,
) {
  stations = ["AAA", "BBB", "CCC"]
  var parts = List<List<Text>>(), here = 0
  for at, step in steps {
    next = (here + if step.is_clockwise { 1 } else { 2 }) % 3
    if at == 0 or step.is_new_number { parts.push([]) }
    parts[parts.size - 1].push("{stations[here]} 1{at}:00 {stations[next]} 1{at}:30")
    here = next
  }

  flown = "A1 {parts.flat_map(part => part).join(" / ")}"
  usual = List.filled_by(parts.size, at => "P{at} {parts[at].join(" / ")}")
  missing = usual[Int(choice) % usual.size]
  today = usual.filter(line => line != missing)
  found = changes.find(
    fixtures.with_history([flown], [flown], :operating),
    fixtures.with_history(today, usual, :partner),
  )

  expect found.map(change => "{change.flight.number} {legs.itinerary_text(change.update.now)}")
    == [missing]
}

test "a flight is checked with its own number, or the one that its placeholder is made from" {
  named: Set<Text> = Set.of(["P7", "P8", "P8-2", "NEW-P9", "P9"])
  expect checked_with(named, each("P7", "NEW-P7", "NEW-P7-2", "NEW-P7-10")) == "P7"
  expect checked_with(named, each("NEW-P8-2", "NEW-P8-2-2")) == "P8-2"
  expect checked_with(named, each("NEW-P9", "NEW-NEW-P9")) == "NEW-P9"
  expect checked_with(named, "NEW-P9-2") == "P9"
}

test "a number that only looks like a placeholder is outside the agreement" {
  number =
    each("P70", "P7-2", "NEW-", "NEW-P70", "NEW-NEW-P7", "NEW-P7-{each("", "0", "1", "02", "A")}")
  expect checked_with(Set.of(["P7"]), number) is none
}

test "one canceled date doesn't give a new flight the canceled flight's number" {
  expect reported(
    [
      "OA1,2027-02-01,2027-02-09,12345,LHR 08:00 EDI 09:20",
      "OA1,2027-02-11,2027-03-27,12345,LHR 08:00 EDI 09:20",
      "OA9,2027-02-01,2027-03-27,1234567,LHR 18:00 EDI 19:20",
    ],
    ["PX1,2027-02-01,2027-03-27,12345,LHR 08:00 EDI 09:20"],
  ) == """
    NEW-OA9  add  2027-02-01 to 2027-02-09  1234567  9 dates, operated by OA9
      now  LHR 18:00 EDI 19:20
    NEW-OA9  add  2027-02-11 to 2027-03-27  1234567  45 dates, operated by OA9
      now  LHR 18:00 EDI 19:20
    PX1  retime  2027-02-10 to 2027-02-10  ..3....  1 date, operated by OA9
      was  LHR 08:00 EDI 09:20
      now  LHR 18:00 EDI 19:20
    """
}

type Weekday = Int where 0 <= it < 20  // of February's, from Monday to Friday
type FewWeekdays = List<Weekday> where it.size <= 4

fn to_ccc(departs: Int, has_stop: Bool) -> Text {
  times = [0, 30, 60, 90].map(minutes => calendar.time_text(departs + minutes))
  stop = if has_stop { " BBB {times[1]} / BBB {times[2]}" } else { "" }
  "AAA {times[0]}{stop} CCC {times[3]}"
}

fn in_february(day: Int) -> Text {
  date = "2027-02-{day.zero_pad(2)}"
  "{date},{date},1234567"
}

test "each flight is added under its own number, whichever a few canceled dates are changed to" (
  canceled: FewWeekdays,
  hours: (Hour, Hour),
  has_stop: (Bool, Bool),
  is_late: Bool,
) {
  // P1 sells A1, though perhaps never at the right time, and lacks its one Sunday. A9 is new.
  flown = to_ccc(hours.0 * 60 + if is_late { 5 } else { 0 }, has_stop.0)
  var operating =
    ["A1,{in_february(14)},{flown}", "A9,{daily},{to_ccc(hours.1 * 60 + 20, has_stop.1)}"].list()
  for at in 0..20 {
    if not canceled.has(at) {
      operating.push("A1,{in_february(at / 5 * 7 + at % 5 + 1)},{flown}")
    }
  }

  sold = "P1,{february},12345,{to_ccc(hours.0 * 60, has_stop.0)}"
  found =
    changes.find(fixtures.expanded(operating, :operating), fixtures.expanded([sold], :partner))

  added = found.filter(change => change.update.action() is :add)
  expect Set.of(added.map(change => "{change.operated_by[0]} as {change.flight.number}"))
    == Set.of(["A1 as P1", "A9 as NEW-A9"])
}
