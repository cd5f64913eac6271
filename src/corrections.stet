// Gathers the changes to dated flights into correction periods, and writes and reads those as CSV.
import csv
import ./calendar { Day }
import ./edits { Change, Edit }
import ./legs { Itinerary }
import ./periods { Period }
import ./rows { Row }
import ./schedule

pub data Correction {
  number: Text,
  period: Period,
  update: Edit,
  operated_by: List<Text> = [],  // only for people, so it isn't read back
  line: Int = 0,                 // where it was read from, if it was
}

pub spec fn makes(correction: Correction, change: Change) -> Bool {
  correction.number == change.flight.number and correction.update == change.update
}

pub spec fn is_needed(correction: Correction, day: Day, changes: [Change]) -> Bool {
  any change in changes { change.flight.date == day and makes(correction, change) }
}

// Says that if the dates that need this correction's change are one period, it has them all.
spec fn takes_whole_run(correction: Correction, changes: [Change]) -> Bool {
  every run: Period {
    if every day: Day { run.has(day) == is_needed(correction, day, changes) } {
      every day: Day { correction.period.has(day) == run.has(day) }
    }
  }
}

// Puts corrections in order of flight number, and then of date.
pub fn sort(edit corrections: List<Correction>) {
  corrections.sort_by(correction => (correction.number[..], correction.period.from))
}

pub fn gather(changes: [Change]) -> List<Correction> {
  // A correction touches only dates on which that flight needs that very change.
  claim every correction in result {
    every day: Day {
      if correction.period.has(day) { is_needed(correction, day, changes) }
    }
  }

  claim every correction in result {
    any change in changes { makes(correction, change) }
  }

  // No change is lost.
  claim every change in changes {
    any correction in result {
      makes(correction, change) and correction.period.has(change.flight.date)
    }
  }

  // One change on a regular run of dates is one line.
  claim every correction in result { takes_whole_run(correction, changes) }

  var corrections = List<Correction>()
  groups = changes.group_by(change => (change.flight.number, change.update))
  for _, alike in groups {
    invariant every correction in corrections {
      every day: Day {
        if correction.period.has(day) { is_needed(correction, day, changes) }
      }
    }

    invariant every correction in corrections {
      any change in changes { makes(correction, change) }
    }

    invariant every correction in corrections { takes_whole_run(correction, changes) }
    invariant every change in changes {
      _rest.has((change.flight.number, change.update)) or any correction in corrections {
        makes(correction, change) and correction.period.has(change.flight.date)
      }
    }

    in_order = alike.sorted_by(change => change.flight.date)
    gathered = gather_alike(in_order)
    prove every change in in_order {
      changes.has(change)
        and change.flight.number == in_order[0].flight.number
        and change.update == in_order[0].update
    }

    prove every change in changes {
      if change.flight.number == in_order[0].flight.number and change.update == in_order[0].update {
        in_order.has(change)
      }
    }

    prove every correction in gathered { takes_whole_run(correction, changes) } by {
      prove every day: Day {
        is_needed(correction, day, changes) == in_order.map(change => change.flight.date).has(day)
      }
    }

    corrections.append(gathered)
  }

  sort(edit corrections)
  corrections
}

// Takes one change to one flight number on several dates, in order.
fn gather_alike(alike: [Change]) -> List<Correction> {
  claim every correction in result {
    makes(correction, alike[0]) and every day: Day {
      if correction.period.has(day) {
        any change in alike { change.flight.date == day }
      }
    }
  }

  claim every change in alike {
    any correction in result { correction.period.has(change.flight.date) }
  }

  claim every run: Period {
    if run.is_exactly(alike.map(change => change.flight.date)) { result.size <= 1 }
  }

  periods.covering(alike.map(change => change.flight.date)).map(period => Correction {
    number: alike[0].flight.number,
    period,
    update: alike[0].update,
    operated_by: operators(alike, period),
  })
}

fn operators(alike: [Change], period: Period) -> List<Text> {
  start = alike.partition_point(change => change.flight.date < period.from)
  end = alike.partition_point(change => change.flight.date <= period.until)
  Set.of(alike[start..end].flat_map(change => change.operated_by)).keys()
}

const columns: [Str; 7] = ["action", "flight", "from", "until", "days", "was", "now"]

pub fn to_csv(corrections: [Correction]) -> Text {
  var writer = csv.Writer.for_programs(',', line_ending: :lf)
  for column in columns { writer.write_cell(column) }
  writer.write_cell("operated_by")
  writer.end_row()
  for correction in corrections {
    writer.write_cell(correction.update.action().name)
    writer.write_cell(correction.number)
    for cell in schedule.period_cells(correction.period) { writer.write_cell(cell) }
    writer.write_cell(legs.itinerary_text(correction.update.was))
    writer.write_cell(legs.itinerary_text(correction.update.now))
    writer.write_cell(correction.operated_by.join(" "))
    writer.end_row()
  }

  writer.take_text()
}

fn parse_optional_itinerary(row: Row, text: Str) -> Itinerary {
  if text.is_empty() { [] } else { schedule.parse_itinerary(row, text) }
}

pub fn parse(text: Str) -> List<Correction> {
  rows.read(text, columns).map(row => {
    [action, number, from, until, days, was, now] = row.cells else panic("a row has every column")
    update = Edit {
      was: parse_optional_itinerary(row, was),
      now: parse_optional_itinerary(row, now),
    }

    if update.was == update.now or update.action().name != action {
      fail row.problem("\"{action}\" isn't the change between the columns was and now")
    }

    Correction {
      number: schedule.parse_number(row, number),
      period: schedule.parse_period(row, from, until, days),
      update,
      line: row.line,
    }
  })
}
