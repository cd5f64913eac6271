import ./edits { Action }
import ./fixtures { SmallHours }

fn changes_for(operating: [Text], partner: [Text]) -> List<Text> {
  describe(find(fixtures.one_day(operating, :operating), fixtures.one_day(partner, :partner)))
}

fn describe(changes: [Change]) -> List<Text> {
  changes.map(change => {
    now = legs.itinerary_text(change.update.now)
    copy "{change.update.action().name} {change.flight.number} {now}".trim()
  })
}

const to_b = "AAA 10:00 BBB 11:00"
const b_to_c = "BBB 12:00 CCC 13:00"
const c_to_d = "CCC 14:00 DDD 15:00"

test "flights that are split or joined differently are right" {
  expect changes_for(["A1 {to_b} / {b_to_c}"], ["P1 {to_b}", "P2 {b_to_c}"]).is_empty()
  expect changes_for(["A1 {to_b}", "A2 {b_to_c}"], ["P1 {to_b} / {b_to_c}"]).is_empty()
}

test "a flight that moves past midnight keeps its date" {
  expect changes_for(["A1 JFK 05:10+1 LHR 12:00+1"], ["P1 JFK 23:50 LHR 11:40+1"])
    == ["retime P1 JFK 00:10+1 LHR 12:00+1"]
}

test "an unrelated flight is canceled and added" {
  expect changes_for(["A1 AAA 10:00 CCC 11:00"], ["P1 {to_b}"])
    == ["cancel P1", "add NEW-A1 AAA 10:00 CCC 11:00"]
}

test "a leg that's sold twice is canceled once" {
  expect changes_for(["A1 {to_b}"], ["P1 {to_b}", "P2 {to_b}"]) == ["cancel P2"]
}

test "stops are dropped from a flight, and added at either end or in the middle" {
  whole = "{to_b} / {b_to_c} / {c_to_d}"
  expect changes_for(["A1 {b_to_c}"], ["P1 {whole}"]) == ["stops P1 {b_to_c}"]
  expect changes_for(["A1 {whole}"], ["P1 {b_to_c}"]) == ["stops P1 {whole}"]
  expect changes_for(
    ["A1 {whole}"],
    ["P1 {to_b} / BBB 11:30 EEE 12:00 / EEE 12:30 CCC 13:00 / {c_to_d}"],
  ) == ["stops P1 {whole}"]
}

test "a connection that can no longer be made isn't sold as one flight" {
  expect changes_for(["A1 AAA 12:00 BBB 13:00", "A2 {b_to_c}"], ["P1 {to_b} / {b_to_c}"])
    == ["stops P1 AAA 12:00 BBB 13:00", "add NEW-A2 {b_to_c}"]
}

test "a placeholder never takes a number that's in use that day" {
  expect changes_for(["A1 {to_b}", "A2 {c_to_d}"], ["NEW-A1 {c_to_d}"]) == ["add NEW-A1-2 {to_b}"]
}

test "a flight with no leg in common is rerouted, if it serves the same journey" {
  nonstop = "AAA 10:15 CCC 12:00"
  by_b = "{to_b} / {b_to_c}"
  by_e = "AAA 10:00 EEE 11:00 / EEE 12:00 CCC 13:00"
  expect changes_for(["A1 {nonstop}"], ["P1 {by_b}"]) == ["stops P1 {nonstop}"]
  expect changes_for(["A1 {by_b}"], ["P1 {nonstop}"]) == ["stops P1 {by_b}"]
  expect changes_for(["A1 {by_e} / {c_to_d}"], ["P1 {by_b}"]) == ["stops P1 {by_e} / {c_to_d}"]
}

test "of two flights that serve a journey, the nearer is rerouted" {
  expect changes_for(["A1 {to_b} / {b_to_c}"], ["P1 AAA 07:00 CCC 09:00", "P2 AAA 11:00 CCC 13:00"])
    == ["cancel P1", "stops P2 {to_b} / {b_to_c}"]
}

// In earlier weeks, the partner sold the two legs of A1 as P1 and P2.
fn changes_to_split_flight(operating: [Text], partner: [Text]) -> List<Text> {
  describe(
    find(
      fixtures.with_history(operating, ["A1 {to_b} / {b_to_c}"], :operating),
      fixtures.with_history(partner, ["P1 {to_b}", "P2 {b_to_c}"], :partner),
    )
  )
}

test "a missing date is added under its usual numbers, and a right flight is left alone" {
  operating = "A1 {to_b} / {b_to_c}"
  expect changes_to_split_flight([operating], []) == ["add P1 {to_b}", "add P2 {b_to_c}"]
  expect changes_to_split_flight([operating], ["P1 {to_b}"]) == ["add P2 {b_to_c}"]
}

test "a flight under its usual number is changed, however far it moves that day" {
  expect changes_to_split_flight(["A1 AAA 22:30 BBB 23:30"], ["P1 {to_b}"])
    == ["retime P1 AAA 22:30 BBB 23:30"]
  expect changes_to_split_flight(["A1 AAA 10:00 EEE 11:00"], ["P1 {to_b}"])
    == ["stops P1 AAA 10:00 EEE 11:00"]
}

test "a usual number that's rightly in use that day is left alone" {
  expect changes_to_split_flight(["A1 {to_b}", "A2 {c_to_d}"], ["P1 {c_to_d}"])
    == ["add NEW-A1 {to_b}"]
}

test "a missing flight whose usual numbers are all in use is one add" {
  a_to_e = "AAA 10:00 EEE 11:00"
  expect changes_to_split_flight(
    ["A1 {to_b} / {b_to_c}", "A2 {a_to_e}", "A3 {c_to_d}"],
    ["P1 {a_to_e}", "P2 {c_to_d}"],
  ) == ["add NEW-A1 {to_b} / {b_to_c}"]
}

test "a right flight isn't extended over a leg that two aircraft fly and the partner sells once" {
  expect changes_for(["A1 {b_to_c}", "A2 {to_b} / {b_to_c}"], ["P1 {to_b}", "P2 {b_to_c}"])
    == ["add NEW-A2 {b_to_c}"]
}

test "a right flight isn't extended from a leg that two aircraft fly" {
  // P1 and P2 are a true copy of A2, whose first or last leg A1 flies too.
  b_to_d = "BBB 12:00 DDD 13:00"
  e_to_b = "EEE 10:00 BBB 11:00"
  a2 = "A2 {to_b} / {b_to_c}"
  expect changes_for(["A1 {to_b} / {b_to_d}", a2], ["P1 {to_b}", "P2 {b_to_c}"])
    == ["add NEW-A1 {to_b} / {b_to_d}"]
  expect changes_for(["A1 {e_to_b} / {b_to_c}", a2], ["P1 {to_b}", "P2 {b_to_c}"])
    == ["add NEW-A1 {e_to_b} / {b_to_c}"]

  // Either of these may be the copy of A1.
  expect changes_for(["A1 {to_b}", a2], ["P1 {to_b}", "P2 {to_b}"]) == ["add NEW-A2 {b_to_c}"]
}

test "a flight that's wrong anyway is extended from a leg that two aircraft fly" {
  expect changes_for(
    ["A1 {to_b} / {b_to_c}", "A2 {to_b}"],
    ["P1 {to_b} / BBB 12:00 DDD 13:00", "P2 {to_b}"],
  ) == ["stops P1 {to_b} / {b_to_c}"]
}

test "a flight is retimed to a leg that a nearer one can't reach" {
  expect changes_for(
    ["A1 {to_b}", "A2 BBB 10:30 CCC 11:30 / CCC 16:00 DDD 17:00"],
    ["P1 {to_b} / {b_to_c}", "P2 BBB 07:00 CCC 08:00", "P3 CCC 16:00 DDD 17:00"],
  ) == ["stops P1 {to_b}", "retime P2 BBB 10:30 CCC 11:30"]
}

fn shuttle(hours: [Int]) -> Text {
  List
    .filled_by(hours.size, at => {
      (origin, destination) = if at % 2 == 0 { ("AAA", "BBB") } else { ("BBB", "AAA") }
      departs = hours[at] * 60
      "{origin} {calendar.time_text(departs)} {destination} {calendar.time_text(departs + 60)}"
    })
    .join(" / ")
}

test "a flight that flies a route twice is retimed whole" {
  // Its first leg now has the times that its third had.
  expect changes_for(["A1 {shuttle([10, 12, 14])}"], ["P1 {shuttle([6, 8, 10])}"])
    == ["retime P1 {shuttle([10, 12, 14])}"]

  // Its first leg is now nearer to the published third, and the published first to yesterday's.
  usual = "2027-01-04,2027-01-10,1234567,{shuttle([8, 11, 14])}"
  moved = "2027-01-11,2027-01-17,1234567"
  operating = fixtures.expanded(["A1,{usual}", "A1,{moved},{shuttle([16, 19, 22])}"], :operating)
  partner = fixtures.expanded(["P1,{usual}", "P1,{moved},{shuttle([8, 11, 14])}"], :partner)
  expect describe(find(operating, partner)) == List.filled(7, "retime P1 {shuttle([16, 19, 22])}")
}

const to_b_by_e = "AAA 09:00 EEE 09:30 / EEE 10:15 BBB 11:00"
const b_to_c_by_e = "BBB 11:30 EEE 12:00 / EEE 12:30 CCC 13:00"

test "a new stop goes to the flight that's rerouted, and not to the right one beside it" {
  expect changes_for(["A1 {to_b_by_e} / {b_to_c}"], ["P1 {b_to_c}", "P2 {to_b}"])
    == ["stops P2 {to_b_by_e}"]
  expect changes_for(
    ["A1 {to_b} / {b_to_c_by_e} / {c_to_d}"],
    ["P1 {c_to_d}", "P2 {to_b} / {b_to_c}"],
  ) == ["stops P2 {to_b} / {b_to_c_by_e}"]
}

test "a leg between two flights goes to the one that's wrong anyway" {
  expect changes_for(
    ["A1 {to_b} / {b_to_c} / {c_to_d}"],
    ["P1 {to_b}", "P2 EEE 12:00 CCC 13:00 / {c_to_d}"],
  ) == ["stops P2 {b_to_c} / {c_to_d}"]
}

test "flights that the partner joins stay joined when one of them is rerouted" {
  expect changes_for(["A1 {to_b_by_e}", "A2 {b_to_c}"], ["P1 {to_b} / {b_to_c}"])
    == ["stops P1 {to_b_by_e} / {b_to_c}"]
  expect changes_for(
    ["A1 {to_b}", "A2 {b_to_c_by_e}", "A3 {c_to_d}"],
    ["P1 {to_b} / {b_to_c} / {c_to_d}"],
  ) == ["stops P1 {to_b} / {b_to_c_by_e} / {c_to_d}"]
}

test "a flight keeps its right leg, and not a new way there that misses it" {
  too_late = "AAA 11:00 EEE 12:00 / EEE 13:00 BBB 14:00"
  expect changes_for(["A1 {too_late}", "A2 {b_to_c}"], ["P1 {to_b} / {b_to_c}"])
    == ["stops P1 {b_to_c}", "add NEW-A1 {too_late}"]
}

test "a rerouted flight isn't cut short by one that's paired with its leg but can't reach it" {
  expect changes_for(
    ["A1 {to_b} / {b_to_c_by_e}", "A2 DDD 13:00 EEE 14:00"],
    ["P1 {to_b} / {b_to_c}", "P2 DDD 13:00 EEE 14:00 / EEE 15:00 CCC 16:00"],
  ) == ["stops P1 {to_b} / {b_to_c_by_e}", "stops P2 DDD 13:00 EEE 14:00"]
}

test "a missing flight doesn't get the number of one that can't reach its leg" {
  d_to_b = "DDD 13:00 BBB 14:00"
  operating = fixtures.with_history(["A1 {b_to_c}", "A2 {d_to_b}"], ["A1 {b_to_c}"], :operating)
  partner = fixtures.one_day(["P2 {d_to_b} / BBB 15:00 CCC 16:00"], :partner)
  expect describe(find(operating, partner))
    == ["stops P2 {d_to_b}"] + List.filled(3, "add NEW-A1 {b_to_c}")
}

test "a right flight isn't extended over a leg that another flight gave up" {
  expect changes_for(
    ["A1 AAA 12:00 BBB 13:00", "A2 BBB 12:10 CCC 13:10 / {c_to_d}"],
    ["P1 {to_b} / {b_to_c}", "P2 {c_to_d}"],
  ) == ["stops P1 AAA 12:00 BBB 13:00", "add NEW-A2 BBB 12:10 CCC 13:10"]
}

test "two legs that leave one station each have their own usual number" {
  out_and_back = "{to_b} / BBB 12:00 AAA 13:00"
  a_to_c = "AAA 14:00 CCC 15:00"
  flown = "A1 {out_and_back} / {a_to_c}"
  operating = fixtures.with_history([flown], [flown], :operating)
  partner =
    fixtures.with_history(["P1 {out_and_back}"], ["P1 {out_and_back}", "P2 {a_to_c}"], :partner)
  expect describe(find(operating, partner)) == ["add P2 {a_to_c}"]
}

test "a flight that goes two ways from a station has a usual number for each" {
  b_to_d = "BBB 12:00 DDD 13:00"
  mondays = "2027-01-04,2027-01-31,1"
  tuesdays = "2027-01-04,2027-01-31,2"
  operating = ["A1,{mondays},{to_b} / {b_to_c}", "A1,{tuesdays},{to_b} / {b_to_d}"]
  partner = [
    "P1,{mondays},{to_b} / {b_to_c}",
    "P1,{tuesdays},{to_b}",
    "P2,2027-01-04,2027-01-24,2,{b_to_d}",
  ]

  expect describe(
    find(fixtures.expanded(operating, :operating), fixtures.expanded(partner, :partner))
  ) == ["add P2 {b_to_d}"]
}

// The partner joins two flights at LHR, which now land and leave at these times in UTC.
fn actions_at_london(date: Str, lands: Str, leaves: Str) -> List<Action> {
  period = "{date},{date},1234567"
  operating = ["A1,{period},AAA 22:00-1 LHR {lands}", "A2,{period},LHR {leaves} BBB 05:00"]
  partner = "P1,{period},AAA 22:30-1 LHR 00:00 / LHR 03:30 BBB 05:30"
  found = find(fixtures.expanded(operating, :operating), fixtures.expanded([partner], :partner))

  found.map(change => change.update.action())
}

test "a connection in the hour that the clocks go back is kept just if it can be made" {
  // It lands at 01:50 in summer time, and the next leaves at 01:30 in winter time.
  expect actions_at_london("2027-10-31", "00:50", "01:30") == [:retime]

  // It lands at 01:10 in winter time, and the next left at 01:40 in summer time.
  expect actions_at_london("2027-10-31", "01:10", "00:40") == [:stops, :add]
}

test "joined flights stay joined just if the second leaves after the first lands" (
  lands: SmallHours,
  leaves: SmallHours,
) {
  date = each("2027-01-04", "2027-03-28", "2027-10-31")
  found = actions_at_london(date, calendar.time_text(lands * 15), calendar.time_text(leaves * 15))
  expect found == if lands <= leaves { [Action.retime] } else { [Action.stops, :add] }
}

test "a flight is retimed to the nearest leg, though a nearer flight can't reach it" {
  d_to_b = "DDD 11:30 BBB 12:30"
  at_night = "BBB 01:00 CCC 02:00 / CCC 03:00 EEE 04:00"
  expect changes_for(
    ["A1 {b_to_c} / {c_to_d}", "A2 {d_to_b}", "A3 {at_night}"],
    ["P1 BBB 10:00 CCC 11:00", "P2 {d_to_b} / BBB 13:00 CCC 14:00", "P3 {c_to_d}"],
  ) == ["retime P1 {b_to_c}", "stops P2 {d_to_b}", "add NEW-A3 {at_night}"]
}

test "a part of a flight gets a new way there that a nearer one can't reach" {
  d_to_b = "DDD 10:45 BBB 11:45"
  expect changes_for(
    ["A1 {to_b}", "A2 {b_to_c_by_e}", "A3 {d_to_b}"],
    ["P1 {to_b} / BBB 14:00 CCC 15:00", "P2 {d_to_b} / {b_to_c}"],
  ) == ["stops P1 {to_b} / {b_to_c_by_e}", "stops P2 {d_to_b}"]
}

test "a flight keeps the leg that it can reach when a nearer one is given up" {
  d_to_b = "DDD 11:30 BBB 12:30"
  e_to_b = "EEE 11:30 BBB 12:30"
  expect changes_for(
    ["A1 {b_to_c}", "A2 {d_to_b}", "A3 {e_to_b}", "A4 BBB 18:00 CCC 19:00"],
    ["P1 {d_to_b} / BBB 13:00 CCC 14:00", "P2 {e_to_b} / BBB 14:00 CCC 15:00"],
  ) == ["stops P1 {d_to_b}", "retime P2 {e_to_b} / BBB 18:00 CCC 19:00", "add NEW-A1 {b_to_c}"]
}

test "a rerouted flight keeps its way there, though one of its old legs was paired and given up" {
  by_e = "AAA 10:00 EEE 11:00 / EEE 12:00 CCC 13:00"
  by_d = "BBB 12:00 DDD 13:00 / DDD 14:00 CCC 15:00"
  expect changes_for(["A1 {by_e}", "A2 {by_d}"], ["P1 {to_b} / {b_to_c}"])
    == ["stops P1 {by_e}", "add NEW-A2 {by_d}"]
}

// The operating legs are those that P1 is given, by an agreement that also names `others`.
fn changes_to_agreed(operating: [Text], partner: [Text], others: [Text] = []) -> List<Text> {
  named = Set.of(others + ["P1"])
  describe(
    find(fixtures.one_day(operating, :operating), fixtures.one_day(partner, :partner), Agreed {
      number: "P1",
      named,
    })
  )
}

test "an add gets the agreed number, and then the placeholders that are its own" {
  operating = ["A1 {to_b}", "A2 {b_to_c}", "A3 {c_to_d}"]
  expect changes_to_agreed(operating, [])
    == ["add P1 {to_b}", "add NEW-P1 {b_to_c}", "add NEW-P1-2 {c_to_d}"]
  expect changes_to_agreed(operating, [], others: ["NEW-P1", "P1-3"])
    == ["add P1 {to_b}", "add NEW-P1-2 {b_to_c}", "add NEW-P1-4 {c_to_d}"]
}

test "the agreed number is the usual one, though it has never sold the leg" {
  expect changes_to_agreed(["A1 {c_to_d}"], ["P1 {to_b}"]) == ["stops P1 {c_to_d}"]
  expect changes_to_agreed(["A1 {to_b}"], ["NEW-P1 {to_b}", "P1 {to_b}"]) == ["cancel NEW-P1"]
  expect changes_to_agreed(["A1 {to_b} / {b_to_c}"], ["P1 {to_b}"])
    == ["stops P1 {to_b} / {b_to_c}"]
  expect changes_to_agreed(["A1 {to_b} / {b_to_c}"], ["NEW-P1 {to_b}"]) == ["add P1 {b_to_c}"]
}
