// Applies corrections to the partner's schedule.
import ./calendar { Day }
import ./corrections { Correction }
import ./legs { Itinerary, Leg }
import ./periods { Period }
import ./rows { Problem }
import ./schedule { Service }

// What one flight number flies on each date. An empty itinerary means that it doesn't run.
type Diary = Map<Day, Itinerary>

spec fn touches(correction: Correction, number: Str, day: Day) -> Bool {
  correction.number == number and correction.period.has(day)
}

// What a flight number flies on a date, after these corrections in turn.
pub spec fn corrected(
  services: [Service],
  corrections: [Correction],
  number: Str,
  day: Day,
) -> [Leg] {
  claim corrections.any(correction => touches(correction, number, day))
    or result == schedule.flown(services, number, day)

  last = corrections.last() else return schedule.flown(services, number, day)
  if touches(last, number, day) { return last.update.now }
  corrected(services, corrections[..corrections.size - 1], number, day)
}

// Says that on each of its dates, the correction at `at` finds the flight as it expects.
spec fn fits(services: [Service], corrections: [Correction], at: Int) -> Bool {
  require 0 <= at < corrections.size

  correction = corrections[at]
  every day: Day {
    if correction.period.has(day) {
      corrected(services, corrections[..at], correction.number, day) == correction.update.was
    }
  }
}

// Rows are kept as they were, apart from those of the flight numbers that are corrected.
pub fn apply(services: [Service], corrections: [Correction]) -> List<Service> {
  claim succeeds == every at in 0..corrections.size { fits(services, corrections, at) }

  // Each flight is as its last correction says, and one that has none is as it was.
  claim if succeeds and schedule.run_once(services) {
    every number: Text {
      every day: Day {
        schedule.gives(result, number, day, corrected(services, corrections, number, day))
      }
    }
  }

  claim if succeeds {
    every row in result {
      services.any(service => service.number == row.number)
        or corrections.any(correction => correction.number == row.number)
    }
  }

  diaries = corrected_diaries(services, corrections)
  var amended = services.filter(service => not diaries.has(service.number))
  amended.append(rewrite(diaries))
  prove every number: Text {
    every day: Day {
      if schedule.run_once(services) {
        schedule.gives(amended, number, day, corrected(services, corrections, number, day))
      }
    }
  } by {
    spec wanted = corrected(services, corrections, number, day)
    prove if diaries.has(number) { schedule.gives(amended, number, day, wanted) }
  }

  amended.sort_by(service => (service.number[..], service.period.from))
  amended
}

fn rewrite(diaries: Map<Text, Diary>) -> List<Service> {
  claim every service in result { diaries.has(service.number) }
  claim every number, diary in diaries {
    every day: Day { schedule.gives(result, number, day, entry(diary, day)) }
  }

  var services = List<Service>()
  for number, diary in diaries {
    invariant every service in services {
      diaries.has(service.number) and not _rest.has(service.number)
    }

    services.append(to_services(number, diary))
  }

  services
}

// Returns a diary for each flight number that has a correction.
fn corrected_diaries(services: [Service], corrections: [Correction]) -> Map<Text, Diary> {
  claim succeeds == every at in 0..corrections.size { fits(services, corrections, at) }
  claim if succeeds {
    every correction in corrections { result.has(correction.number) }
  }

  claim if succeeds {
    every number, _ in result { corrections.any(correction => correction.number == number) }
  }

  claim if succeeds {
    every number, diary in result {
      every day: Day {
        entry(diary, day) == corrected(services, corrections, number, day)
      }
    }
  }

  var diaries = Map.of(corrections, correction => (correction.number, Diary()))
  for at, service in services {
    invariant every correction in corrections { diaries.has(correction.number) }
    invariant every number, diary in diaries {
      every day: Day {
        entry(diary, day) == schedule.flown(services[..at], number, day)
      }
    }

    if edit diaries.get(service.number) is some(diary) {
      write(edit diary, service.period, service.itinerary)
    }
  }

  for at, correction in corrections {
    invariant every other in corrections { diaries.has(other.number) }
    invariant every done in 0..at { fits(services, corrections, done) }
    invariant every number, diary in diaries {
      every day: Day {
        entry(diary, day) == corrected(services, corrections[..at], number, day)
      }
    }

    edit diary = diaries.get(correction.number) else panic("each corrected number has a diary")
    correct(edit diary, correction)
  }

  diaries
}

spec fn entry(diary: Diary, day: Day) -> [Leg] {
  if diary.get(day) is some(flown) { flown } else { [] }
}

fn flies(diary: Diary, day: Day, itinerary: [Leg]) -> Bool {
  claim result == (entry(diary, day) == itinerary)

  if diary.get(day) is some(flown) { flown == itinerary } else { itinerary.is_empty() }
}

fn write(edit diary: Diary, period: Period, itinerary: Itinerary) {
  claim every day: Day {
    if period.has(day) {
      diary.get(day) == itinerary
    } else {
      diary.get(day) == (old diary).get(day)
    }
  }

  for day in period.days() { diary[day] = itinerary }
}

// Refuses a correction that was made for some other version of the schedule.
fn correct(edit diary: Diary, correction: Correction) {
  claim every day: Day {
    if not correction.period.has(day) { diary.get(day) == (old diary).get(day) }
  }

  claim succeeds == every day: Day {
    if correction.period.has(day) { entry(old diary, day) == correction.update.was }
  }

  claim if succeeds {
    every day: Day {
      if correction.period.has(day) { entry(diary, day) == correction.update.now }
    }
  }

  days = correction.period.days()
  if days.first_where(day => not flies(diary, day, correction.update.was)) is some(day) {
    flight = "{correction.number} on {calendar.day_text(day)}"
    message = "{flight} isn't published as this correction expects"
    fail Problem { line: correction.line, message }
  }

  write(edit diary, correction.period, correction.update.now)
}

fn to_services(number: Str, diary: Diary) -> List<Service> {
  claim every service in result { service.number == number }
  claim every day: Day { schedule.gives(result, number, day, entry(diary, day)) }

  var services = List<Service>()
  groups = days_by_itinerary(diary)
  for itinerary, days in groups {
    invariant every service in services {
      service.number == number and every day: Day {
        if service.period.has(day) { service.itinerary == entry(diary, day) }
      }
    }

    invariant every done, its_days in groups {
      _rest.has(done) or every day in its_days {
        any service in services { service.period.has(day) }
      }
    }

    services.append(rows_for(number, itinerary, days))
  }

  services
}

fn rows_for(number: Str, itinerary: Itinerary, days: [Day]) -> List<Service> {
  claim every service in result {
    service.number == number and service.itinerary == itinerary and every day: Day {
      if service.period.has(day) { days.has(day) }
    }
  }

  claim every day in days {
    any service in result { service.period.has(day) }
  }

  periods.covering(days.sorted()).map(period => Service { line: 0, number, period, itinerary })
}

fn days_by_itinerary(diary: Diary) -> Map<Itinerary, List<Day>> {
  claim every itinerary, days in result {
    every day in days { entry(diary, day) == itinerary }
  }

  claim every day, itinerary in diary {
    itinerary.is_empty() or (result.get(itinerary) is some(days) and days.has(day))
  }

  var groups = Map<Itinerary, List<Day>>()
  for day, itinerary in diary {
    if not itinerary.is_empty() { groups.get_or_insert(itinerary, []).push(day) }
  }

  groups
}
