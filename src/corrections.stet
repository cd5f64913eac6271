// Gathers the changes to dated flights into correction periods.
import ./changes { Change, Edit }
import ./periods { Period }

pub data Correction { number: Text, period: Period, update: Edit, operated_by: List<Text> }

// The corrections are in order of flight number, and then of date.
pub fn gather(take changes: List<Change>) -> List<Correction> {
  changes.sort_by_int(change => change.flight.date)

  var corrections = List<Correction>()
  for _, alike in changes.group_by(change => (change.flight.number, change.update)) {
    for period in periods.covering(alike.map(change => change.flight.date)) {
      start = alike.partition_point(change => change.flight.date < period.from)
      end = alike.partition_point(change => change.flight.date <= period.until)
      var operated_by = alike[start..end].flat_map(change => change.operated_by)
      corrections.push(Correction {
        number: alike[0].flight.number,
        period,
        update: alike[0].update,
        operated_by: Set.of(operated_by).keys(),
      })
    }
  }

  corrections.sort_by(correction => (correction.number[..], correction.period.from))
  corrections
}
