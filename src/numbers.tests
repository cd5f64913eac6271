import ./changes
import ./fixtures
import ./legs

// The aircraft goes on to one of the two other stations, and the partner may begin a new number.
data Step { is_clockwise: Bool, is_new_number: Bool }

type Steps = List<Step> where 1 <= it.size <= 6

test "a missing part of any flight is added under its usual number, and nothing else changes" (
  steps: Steps,
  choice: u8,
) {
  stations = ["AAA", "BBB", "CCC"]
  var parts = List<List<Text>>(), here = 0
  for at, step in steps {
    next = (here + if step.is_clockwise { 1 } else { 2 }) % 3
    if at == 0 or step.is_new_number { parts.push([]) }
    parts[parts.size - 1].push("{stations[here]} 1{at}:00 {stations[next]} 1{at}:30")
    here = next
  }

  flown = "A1 {parts.flat_map(part => part).join(" / ")}"
  usual = List.filled_by(parts.size, at => "P{at} {parts[at].join(" / ")}")
  missing = usual[Int(choice) % usual.size]
  today = usual.filter(line => line != missing)
  found = changes.find(
    fixtures.with_history([flown], [flown], :operating),
    fixtures.with_history(today.map(line => line[..]), usual.map(line => line[..]), :partner),
  )

  expect found.map(change => "{change.flight.number} {legs.itinerary_text(change.update.now)}")
    == [missing]
}
