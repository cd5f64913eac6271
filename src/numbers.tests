import ./changes
import ./fixtures { reported }
import ./legs

// The aircraft goes on to one of the two other stations, and the partner may begin a new number.
data Step { is_clockwise: Bool, is_new_number: Bool }

type Steps = List<Step> where 1 <= it.size <= 6

test "a missing part of any flight is added under its usual number, and nothing else changes" (
  steps: Steps,
  choice: u8,
) {
  stations = ["AAA", "BBB", "CCC"]
  var parts = List<List<Text>>(), here = 0
  for at, step in steps {
    next = (here + if step.is_clockwise { 1 } else { 2 }) % 3
    if at == 0 or step.is_new_number { parts.push([]) }
    parts[parts.size - 1].push("{stations[here]} 1{at}:00 {stations[next]} 1{at}:30")
    here = next
  }

  flown = "A1 {parts.flat_map(part => part).join(" / ")}"
  usual = List.filled_by(parts.size, at => "P{at} {parts[at].join(" / ")}")
  missing = usual[Int(choice) % usual.size]
  today = usual.filter(line => line != missing)
  found = changes.find(
    fixtures.with_history([flown], [flown], :operating),
    fixtures.with_history(today.map(line => line[..]), usual.map(line => line[..]), :partner),
  )

  expect found.map(change => "{change.flight.number} {legs.itinerary_text(change.update.now)}")
    == [missing]
}

test "a flight is checked with its own number, or the one that its placeholder is made from" {
  named: Set<Text> = Set.of(["P7", "P8", "P8-2", "NEW-P9", "P9"])
  expect checked_with(named, each("P7", "NEW-P7", "NEW-P7-2", "NEW-P7-10")) == "P7"
  expect checked_with(named, each("NEW-P8-2", "NEW-P8-2-2")) == "P8-2"
  expect checked_with(named, each("NEW-P9", "NEW-NEW-P9")) == "NEW-P9"
  expect checked_with(named, "NEW-P9-2") == "P9"
}

test "a number that only looks like a placeholder is outside the agreement" {
  number =
    each("P70", "P7-2", "NEW-", "NEW-P70", "NEW-NEW-P7", "NEW-P7-{each("", "0", "1", "02", "A")}")
  expect checked_with(Set.of(["P7"]), number) is none
}

test "one canceled date doesn't give a new flight the canceled flight's number" {
  expect reported(
    [
      "OA1,2027-02-01,2027-02-09,12345,LHR 08:00 EDI 09:20",
      "OA1,2027-02-11,2027-03-27,12345,LHR 08:00 EDI 09:20",
      "OA9,2027-02-01,2027-03-27,1234567,LHR 18:00 EDI 19:20",
    ],
    ["PX1,2027-02-01,2027-03-27,12345,LHR 08:00 EDI 09:20"],
  ) == """
    NEW-OA9  add  2027-02-01 to 2027-02-09  1234567  9 dates, operated by OA9
      now  LHR 18:00 EDI 19:20
    NEW-OA9  add  2027-02-11 to 2027-03-27  1234567  45 dates, operated by OA9
      now  LHR 18:00 EDI 19:20
    PX1  retime  2027-02-10 to 2027-02-10  ..3....  1 date, operated by OA9
      was  LHR 08:00 EDI 09:20
      now  LHR 18:00 EDI 19:20
    """
}
