// Finds the corrections for a partner's schedule, and checks that they work before anyone sees
// them.
import ./amend
import ./changes
import ./clocks { Clocks }
import ./corrections { Correction }
import ./legs { Leg }
import ./schedule { Service }
import ./timetable { Side, Timetable }

// Fails if the partner's schedule can't be expanded.
pub fn corrections_for(
  operating: Timetable,
  published: [Service],
  local_side: Side,
  clocks: Clocks,
) -> List<Correction> {
  claim if succeeds {
    agree_after(result, operating, published, local_side, clocks)
  }

  partner = timetable.expand(published, :partner, local_side, clocks)
  found = corrections.gather(changes.find(operating, partner))
  if not agree_after(found, operating, published, local_side, clocks) {
    panic("the corrections don't make the schedules agree")
  }

  found
}

fn agree_after(
  found: [Correction],
  operating: Timetable,
  published: [Service],
  local_side: Side,
  clocks: Clocks,
) -> Bool {
  corrected = timetable.expand(
    amend.apply(published, found),
    :partner,
    local_side,
    clocks,
  ) catch _ {
    return false
  }

  sorted_legs(corrected) == sorted_legs(operating)
}

fn sorted_legs(dated: Timetable) -> List<Leg> { dated.legs.map(leg => leg.local).sorted() }
