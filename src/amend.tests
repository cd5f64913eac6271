// Tries `apply` against a model that goes date by date.
import ./calendar
import ./edits { Edit }
import ./fixtures
import ./legs
import ./periods

// The model has ten weeks. Periods begin and end in the first three or the last three, so the weeks
// between are all alike, and putting in more of them should only move the later dates.
const model_days = 70
const weeks_until_9999 = (calendar.last_day - fixtures.first_day - model_days) / 7

type Mark = Int where 0 <= it < 42

// A correction that isn't stale expects what's flown on its first date.
data Step { ends: (Mark, Mark), rests_on: [Bool; 7], now: u8, is_row: Bool, is_stale: Bool }

type Steps = List<Step> where it.size <= 8

fn Step.period(self) -> Period {
  ends = [@ends.0, @ends.1].map(mark => if mark < 21 { Int(mark) } else { mark + 28 }).sorted()
  var weekdays = [false; 7]
  for at, rests in @rests_on { weekdays[at] = not rests }
  Period { from: fixtures.first_day + ends[0], until: fixtures.first_day + ends[1], weekdays }
}

fn stretched(day: Day, weeks: Int) -> Day {
  if day < fixtures.first_day + model_days / 2 { day } else { day + weeks * 7 }
}

fn stretched_period(period: Period, weeks: Int) -> Period {
  Period { ..period, from: stretched(period.from, weeks), until: stretched(period.until, weeks) }
}

test "apply prints and refuses what going date by date would, even for periods until 9999" (
  steps: Steps,
) {
  weeks = each(0, weeks_until_9999)
  choices =
    [Itinerary()] + ["10:00", "10:30"].map(time => legs.parse_itinerary("AAA {time} BBB 12:00"))
  var flown = Map<Day, Int>(), services = List<Service>(), fixes = List<Correction>()
  for step in steps.filter(step => step.is_row) {
    (days, now) = (step.period().days(), 1 + Int(step.now) % 2)
    if days.is_empty() or days.any(day => flown.has(day)) { continue }
    for day in days { flown[day] = now }
    period = stretched_period(step.period(), weeks)
    services.push(Service { line: 0, number: "P1", period, itinerary: choices[now] })
  }

  for line, step in steps.filter(step => not step.is_row) {
    days = step.period().days()
    first = days.first() else continue
    (was, now) = (if step.is_stale { 1 } else { flown.get(first) else 0 }, Int(step.now) % 3)
    update = Edit { was: choices[was], now: choices[now] }
    period = stretched_period(step.period(), weeks)
    fixes.push(Correction { number: "P1", period, update, line })
    if days.first_where(day => (flown.get(day) else 0) != was) is some(day) {
      date = calendar.day_text(stretched(day, weeks))
      expect printed(services, fixes)
        == "{line}: P1 on {date} isn't published as this correction expects"
      _ = fixes.pop()
      continue
    }

    for day in days { flown[day] = now }
    var expected = List<Service>()
    for choice in 1..3 {
      for run in periods.covering(flown.keys().filter(day => flown[day] == choice).sorted()) {
        dates = stretched_period(run, weeks)
        expected.push(Service { line: 0, number: "P1", period: dates, itinerary: choices[choice] })
      }
    }

    expect printed(services, fixes) == schedule.to_csv(expected.sorted_by(row => row.period.from))
  }
}

fn printed(services: [Service], fixes: [Correction]) -> Text {
  schedule.to_csv(apply(services, fixes)) catch e { "{e.line}: {e.message}" }
}
