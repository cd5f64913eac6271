// Where several aircraft fly one leg, each flight takes it from the one that flies its other legs.
import ./changes
import ./fixtures { daily, reported }
import ./legs

test "a missing flight is added whole, though a retimed one shares its first leg" {
  expect reported(
    [
      "OA1,{daily},EDI 06:00 MAN 07:00 / MAN 08:00 LHR 09:00",
      "OA2,{daily},EDI 06:00 MAN 07:00 / MAN 08:10 BRS 09:00",
    ],
    ["PX2,{daily},EDI 06:00 MAN 07:00 / MAN 08:30 BRS 09:20"],
  ) == """
    NEW-OA1  add  2027-02-01 to 2027-02-28  1234567  28 dates, operated by OA1
      now  EDI 06:00 MAN 07:00 / MAN 08:00 LHR 09:00
    PX2  retime  2027-02-01 to 2027-02-28  1234567  28 dates, operated by OA2
      was  EDI 06:00 MAN 07:00 / MAN 08:30 BRS 09:20
      now  EDI 06:00 MAN 07:00 / MAN 08:10 BRS 09:00
    """
}

// Which legs an aircraft has of its own, around the one that all of them fly.
type Shape = flies_in | flies_on | both

// How the partner sells it.
type Selling = missing | faithful | split | retimed | wholly_retimed | rerouted

data Aircraft { shape: Shape, selling: Selling }

type Fleet = List<Aircraft> where 2 <= it.size <= 3

fn sold_legs(at: Int, shape: Shape, selling: Selling) -> List<Text> {
  home = ["EDI", "GLA", "BRS"][at]
  away = ["CCC", "DDD", "EEE"][at]
  minute = if selling is :retimed | :wholly_retimed { "20" } else { "00" }
  shared = if selling is :wholly_retimed { "AAA 10:20 BBB 11:20" } else { "AAA 10:00 BBB 11:00" }
  (inbound, onward) = if selling is :rerouted {
    ("{home} 06:00 MAN 07:00 / MAN 08:00 AAA 09:00", "BBB 12:00 MAN 13:00 / MAN 14:00 {away} 15:00")
  } else {
    ("{home} 08:{minute} AAA 09:{minute}", "BBB 12:{minute} {away} 13:{minute}")
  }

  match shape {
    :flies_in => [inbound, shared]
    :flies_on => [shared, onward]
    :both => [inbound, shared, onward]
  }
}

test "each flight that shares a leg is corrected to its own aircraft, or added whole" (
  fleet: Fleet,
  is_descending: Bool,
) {
  var ours = List<Text>(), theirs = List<Text>(), expected = List<Text>()
  for at, aircraft in fleet {
    flown = sold_legs(at, aircraft.shape, :faithful).join(" / ")
    sold = sold_legs(at, aircraft.shape, aircraft.selling)
    ours.push("A{at} {flown}")
    match aircraft.selling {
      :missing => expected.push("NEW-A{at} by A{at}: {flown}")
      :faithful => theirs.push("P{at} {flown}")
      :split => for step, leg in sold { theirs.push("P{at}-{step} {leg}") }
      :retimed | :wholly_retimed | :rerouted => {
        theirs.push("P{at} {sold.join(" / ")}")
        expected.push("P{at} by A{at}: {flown}")
      }
    }
  }

  if is_descending { theirs.reverse() }
  found = changes.find(fixtures.one_day(ours, :operating), fixtures.one_day(theirs, :partner))

  described = found.map(change => {
    now = legs.itinerary_text(change.update.now)
    "{change.flight.number} by {change.operated_by.join(" and ")}: {now}"
  })

  expect described.sorted() == expected.sorted()
}

test "a wrong flight stays with the flights that it joins, though a missing one shares their legs" {
  both = "AAA 10:00 BBB 11:00 / BBB 12:00 CCC 13:00"
  expect reported(
    [
      "A1,{daily},AAA 10:00 BBB 11:00",
      "A2,{daily},BBB 12:00 CCC 13:00",
      "A3,{daily},{both} / CCC 14:00 DDD 15:00",
    ],
    ["P1,{daily},{both} / CCC 14:00 EEE 15:00"],
  ) == """
    NEW-A3  add  2027-02-01 to 2027-02-28  1234567  28 dates, operated by A3
      now  {both} / CCC 14:00 DDD 15:00
    P1  stops  2027-02-01 to 2027-02-28  1234567  28 dates, operated by A1 and A2
      was  {both} / CCC 14:00 EEE 15:00
      now  {both}
    """
}
