// Applies corrections to the partner's schedule.
import ./calendar { Day }
import ./corrections { Correction }
import ./spells { Diary }
import ./legs { Itinerary, Leg }
import ./periods { Period }
import ./rows { Problem }
import ./schedule { Service }

spec fn touches(correction: Correction, number: Str, day: Day) -> Bool {
  correction.number == number and correction.period.has(day)
}

// What a flight number flies on a date, after these corrections in turn.
pub spec fn corrected(
  services: [Service],
  corrections: [Correction],
  number: Str,
  day: Day,
) -> [Leg] {
  claim corrections.any(correction => touches(correction, number, day))
    or result == schedule.flown(services, number, day)

  last = corrections.last() else return schedule.flown(services, number, day)
  if touches(last, number, day) { return last.update.now }
  corrected(services, corrections[..corrections.size - 1], number, day)
}

// Says that on each of its dates, the correction at `at` finds the flight as it expects.
spec fn fits(services: [Service], corrections: [Correction], at: Int) -> Bool {
  require 0 <= at < corrections.size

  correction = corrections[at]
  every day: Day {
    if correction.period.has(day) {
      corrected(services, corrections[..at], correction.number, day) == correction.update.was
    }
  }
}

// Rows are kept as they were, apart from those of the flight numbers that are corrected.
pub fn apply(services: [Service], corrections: [Correction]) -> List<Service> {
  claim succeeds == every at in 0..corrections.size { fits(services, corrections, at) }

  // Each flight is as its last correction says, and one that has none is as it was.
  claim if succeeds and schedule.run_once(services) {
    every number: Text {
      every day: Day {
        schedule.gives(result, number, day, corrected(services, corrections, number, day))
      }
    }
  }

  claim if succeeds {
    every row in result {
      services.any(service => service.number == row.number)
        or corrections.any(correction => correction.number == row.number)
    }
  }

  diaries = corrected_diaries(services, corrections)
  var amended = services.filter(service => not diaries.has(service.number))
  amended.append(rewrite(diaries))
  prove every number: Text {
    every day: Day {
      if schedule.run_once(services) {
        schedule.gives(amended, number, day, corrected(services, corrections, number, day))
      }
    }
  } by {
    spec wanted = corrected(services, corrections, number, day)
    prove if diaries.has(number) { schedule.gives(amended, number, day, wanted) }
  }

  amended.sort_by(service => (service.number[..], service.period.from))
  amended
}

fn rewrite(diaries: Map<Text, Diary>) -> List<Service> {
  claim every service in result { diaries.has(service.number) }
  claim every number, diary in diaries {
    every day: Day { schedule.gives(result, number, day, diary.entry(day)) }
  }

  var services = List<Service>()
  for number, diary in diaries {
    invariant every service in services {
      diaries.has(service.number) and not _rest.has(service.number)
    }

    services.append(to_services(number, diary))
  }

  services
}

// Returns a diary for each flight number that has a correction.
fn corrected_diaries(services: [Service], corrections: [Correction]) -> Map<Text, Diary> {
  claim succeeds == every at in 0..corrections.size { fits(services, corrections, at) }
  claim if succeeds {
    every correction in corrections { result.has(correction.number) }
  }

  claim if succeeds {
    every number, _ in result { corrections.any(correction => correction.number == number) }
  }

  claim if succeeds {
    every number, diary in result {
      every day: Day {
        diary.entry(day) == corrected(services, corrections, number, day)
      }
    }
  }

  var diaries = Map.of(corrections, correction => (correction.number, Diary()))
  for at, service in services {
    invariant every correction in corrections { diaries.has(correction.number) }
    invariant every number, diary in diaries {
      every day: Day {
        diary.entry(day) == schedule.flown(services[..at], number, day)
      }
    }

    if edit diaries.get(service.number) is some(diary) {
      diary.write(service.period, service.itinerary)
    }
  }

  for at, correction in corrections {
    invariant every other in corrections { diaries.has(other.number) }
    invariant every done in 0..at { fits(services, corrections, done) }
    invariant every number, diary in diaries {
      every day: Day {
        diary.entry(day) == corrected(services, corrections[..at], number, day)
      }
    }

    edit diary = diaries.get(correction.number) else panic("each corrected number has a diary")
    correct(edit diary, correction)
  }

  diaries
}

// Refuses a correction that was made for some other version of the schedule.
fn correct(edit diary: Diary, correction: Correction) {
  claim every day: Day {
    if not correction.period.has(day) { diary.entry(day) == (old diary).entry(day) }
  }

  claim succeeds == every day: Day {
    if correction.period.has(day) { (old diary).entry(day) == correction.update.was }
  }

  claim if succeeds {
    every day: Day {
      if correction.period.has(day) { diary.entry(day) == correction.update.now }
    }
  }

  if diary.first_other(correction.period, correction.update.was) is some(day) {
    flight = "{correction.number} on {calendar.day_text(day)}"
    message = "{flight} isn't published as this correction expects"
    fail Problem { line: correction.line, message }
  }

  diary.write(correction.period, correction.update.now)
}

fn to_services(number: Str, diary: Diary) -> List<Service> {
  claim every service in result { service.number == number }
  claim every day: Day { schedule.gives(result, number, day, diary.entry(day)) }

  var services = List<Service>()
  groups = diary.by_itinerary()
  for itinerary, parts in groups {
    invariant every service in services {
      service.number == number and every day: Day {
        if service.period.has(day) { service.itinerary == diary.entry(day) }
      }
    }

    invariant every done, its_parts in groups {
      _rest.has(done) or every day: Day {
        if periods.any_has(its_parts, day) {
          any service in services { service.period.has(day) }
        }
      }
    }

    services.append(rows_for(number, itinerary, parts))
  }

  services
}

fn rows_for(number: Str, itinerary: Itinerary, parts: [Period]) -> List<Service> {
  claim every service in result {
    service.number == number and service.itinerary == itinerary and every day: Day {
      if service.period.has(day) { periods.any_has(parts, day) }
    }
  }

  claim every day: Day {
    if periods.any_has(parts, day) {
      any service in result { service.period.has(day) }
    }
  }

  periods.joined(parts).map(period => Service { line: 0, number, period, itinerary })
}
