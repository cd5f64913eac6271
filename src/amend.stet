// Applies corrections to the partner's schedule.
import ./calendar { Day }
import ./corrections { Correction }
import ./legs { Itinerary }
import ./periods
import ./rows { Problem }
import ./schedule { Service }

// What one flight number flies on each date. An empty itinerary means that it doesn't run.
type Diary = Map<Day, Itinerary>

// Rows are kept as they were, apart from those of the flight numbers that are corrected.
pub fn apply(services: [Service], corrections: [Correction]) -> List<Service> {
  var diaries = Map.of(corrections, correction => (correction.number, Diary()))
  var amended = List<Service>()
  for service in services {
    if edit diaries.get(service.number) is some(diary) {
      for day in service.period.days() { diary[day] = service.itinerary }
    } else {
      amended.push(service)
    }
  }

  for correction in corrections {
    edit diary = diaries.get(correction.number) else panic("each corrected number has a diary")
    correct(edit diary, correction)
  }

  for number, diary in diaries { amended.append(to_services(number, diary)) }
  amended.sort_by(service => (service.number[..], service.period.from))
  amended
}

fn flies(diary: Diary, day: Day, itinerary: [legs.Leg]) -> Bool {
  if diary.get(day) is some(flown) { flown == itinerary } else { itinerary.is_empty() }
}

// Refuses a correction that was made for some other version of the schedule.
fn correct(edit diary: Diary, correction: Correction) {
  claim every day: Day {
    if not correction.period.has(day) { diary.get(day) == (old diary).get(day) }
  }

  claim if succeeds {
    every day: Day {
      if correction.period.has(day) {
        flies(old diary, day, correction.update.was) and flies(diary, day, correction.update.now)
      }
    }
  }

  days = correction.period.days()
  if days.first_where(day => not flies(diary, day, correction.update.was)) is some(day) {
    flight = "{correction.number} on {calendar.day_text(day)}"
    message = "{flight} isn't published as this correction expects"
    fail Problem { line: correction.line, message }
  }

  for day in days { diary[day] = correction.update.now }
}

fn to_services(number: Str, diary: Diary) -> List<Service> {
  var days_by_itinerary = Map<Itinerary, List<Day>>()
  for day, itinerary in diary {
    if not itinerary.is_empty() { days_by_itinerary.get_or_insert(itinerary, []).push(day) }
  }

  var services = List<Service>()
  for itinerary, days in days_by_itinerary {
    for period in periods.covering(days.sorted()) {
      services.push(Service { line: 0, number, period, itinerary })
    }
  }

  services
}
