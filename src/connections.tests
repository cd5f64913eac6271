// A partner's flight whose legs all operate is still wrong if they can't be flown in that order.
import ./calendar
import ./changes
import ./edits { Action }
import ./fixtures { SmallHours, daily, reported }
import ./legs
import ./timetable

const oa15 = "OA15,{daily},LHR 21:00 SIN 10:00+1 / SIN 11:30+1 SYD 19:30+1"
const px15 = "PX15,{daily},LHR 21:00 SIN 18:00+1 / SIN 19:30 SYD 06:30+1"

const px15_retimed = """
  PX15  retime  2027-02-01 to 2027-02-28  1234567  28 dates, operated by OA15
    was  LHR 21:00 SIN 18:00+1 / SIN 19:30 SYD 06:30+1
    now  LHR 21:00 SIN 18:00+1 / SIN 19:30+1 SYD 06:30+2
  """

test "a daily flight whose second leg lacks its +1 is retimed on every date" {
  expect reported([oa15], [px15]) == px15_retimed
}

test "such a flight follows its aircraft before a withdrawn flight is retimed to it" {
  expect reported([oa15], [px15, "PX16,{daily},SIN 17:00 SYD 04:00+1"]) == """
    {px15_retimed}
    PX16  cancel  2027-02-01 to 2027-02-28  1234567  28 dates
      was  SIN 17:00 SYD 04:00+1
    """
}

const oa1 = "OA1,{daily},EDI 08:00 LHR 09:30"
const oa2 = "OA2,{daily},LHR 09:00 FRA 10:30"
const px1 = "PX1,{daily},EDI 08:00 LHR 09:30 / LHR 09:00 FRA 11:30"

const px1_cut_short = """
  PX1  stops  2027-02-01 to 2027-02-28  1234567  28 dates, operated by OA1
    was  EDI 08:00 LHR 09:30 / LHR 09:00 FRA 11:30
    now  EDI 08:00 LHR 09:30
  """

test "a leg that another aircraft flies before the flight lands is dropped" {
  expect reported([oa1, oa2], [px1]) == """
    NEW-OA2  add  2027-02-01 to 2027-02-28  1234567  28 dates, operated by OA2
      now  LHR 09:00 FRA 11:30
    {px1_cut_short}
    """
}

test "a right flight keeps a leg that an impossible one lists too" {
  expect reported([oa1, oa2], [px1, "PX2,{daily},LHR 09:00 FRA 11:30"]) == px1_cut_short
}

test "a long stop doesn't make a flight wrong" {
  expect reported(
    [oa1, "OA2,2027-02-04,2027-03-03,1234567,LHR 09:00 FRA 10:30"],
    ["PX1,{daily},EDI 08:00 LHR 09:30 / LHR 09:00+3 FRA 11:30+3"],
  ) == ""
}

// Takes flights that operate on `date`, and the ones among them that each of the partner's numbers
// joins. The partner has every leg at its true local times.
fn actions_for_copy(date: Str, flown: [Text], joined: [List<Int>]) -> List<Action> {
  period = "{date},{date},1234567"
  ours = List.filled_by(flown.size, at => "A{at},{period},{flown[at]}")
  operating = fixtures.expanded(ours, :operating)
  theirs = List.filled_by(joined.size, at => {
    dated = joined[at].map(leg => operating.legs[leg])
    "P{at},{period},{legs.itinerary_text(timetable.itinerary(dated, operating.flights[0].date))}"
  })

  partner = fixtures.expanded(theirs, :partner)
  changes.find(operating, partner).map(change => change.update.action())
}

fn landing(minutes: Int) -> Text { "AAA 22:00-1 LHR {calendar.time_text(minutes)}" }

fn leaving(minutes: Int) -> Text { "LHR {calendar.time_text(minutes)} BBB 05:00" }

test "a copy of two flights is right just if the second leaves after the first lands" (
  lands: SmallHours,
  leaves: SmallHours,
) {
  date = each("2027-01-04", "2027-03-28", "2027-10-31")
  expect actions_for_copy(date, [landing(lands * 15), leaving(leaves * 15)], [[0, 1]])
    == if lands <= leaves { [] } else { [Action.stops, :add] }
}

test "of two aircraft that land at one local time, a flight takes the one that connects" {
  // Both land at 01:15, in summer time and in winter time, and the next leaves between them.
  flown = each([landing(15), landing(75), leaving(45)], [landing(75), landing(15), leaving(45)])
  joined: List<List<Int>> = if each(true, false) { [[0], [1, 2]] } else { [[1, 2], [0]] }
  expect actions_for_copy("2027-10-31", flown, joined) == []
}
