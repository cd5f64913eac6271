// The dates that are checked. They're the partner's, and both ends are included.
import ./calendar { Day }
import ./periods { Period }

pub data Window { from: Day? = none, until: Day? = none }

pub fn Window.is_unlimited(self) -> Bool { @from is none and @until is none }

pub fn Window.has(self, day: Day) -> Bool {
  claim result
    == not ((@from is some(from) and day < from) or (@until is some(until) and day > until))

  @period().has(day)
}

pub fn Window.period(self) -> Period {
  Period {
    from: @from else calendar.first_day,
    until: @until else calendar.last_day,
    weekdays: [true; 7],
  }
}
