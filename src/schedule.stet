// A schedule as it's written: each row gives a flight's itinerary for a period.
import csv
import ./calendar { Day, day_text }
import ./legs { Itinerary, Leg }
import ./periods { Period }
import ./rows { Problem, Row }

const columns: [Str; 5] = ["flight", "from", "until", "days", "legs"]

pub data Service { line: Int, number: Text, period: Period, itinerary: Itinerary }

// A flight number runs at most once on a date, so this names one flight.
pub data FlightDate { number: Text, date: Day }

pub spec fn runs(service: Service, number: Str, day: Day) -> Bool {
  service.number == number and service.period.has(day)
}

// Says that no two rows have the same flight number on the same date.
pub spec fn run_once(services: [Service]) -> Bool {
  every later in 0..services.size {
    every earlier in 0..later {
      every day: Day {
        not (runs(services[earlier], services[later].number, day)
          and services[later].period.has(day))
      }
    }
  }
}

// What a flight number flies on a date. It's empty if the flight doesn't run.
pub spec fn flown(services: [Service], number: Str, day: Day) -> [Leg] {
  claim result.size == 0 or any service in services { runs(service, number, day) }
  claim if any service in services { runs(service, number, day) } {
    any service in services { runs(service, number, day) and service.itinerary == result }
  }

  last = services.last() else return []
  if runs(last, number, day) { return last.itinerary }
  flown(services[..services.size - 1], number, day)
}

// Says that the schedule has this itinerary for the flight on that date, and no other.
pub spec fn gives(services: [Service], number: Str, day: Day, itinerary: [Leg]) -> Bool {
  (itinerary.size == 0 or any service in services { runs(service, number, day) })
    and every service in services {
      if runs(service, number, day) { service.itinerary == itinerary }
    }
}

pub fn parse_number(row: Row, text: Str) -> Text {
  is_valid = not text.is_empty()
    and text[0] != '-'
    and text.bytes.all(byte => byte.is_letter() or byte.is_digit() or byte == '-')
  if not is_valid {
    fail row.problem("\"{text}\" isn't a flight number such as BA15")
  }

  text.upper_ascii()
}

fn parse_date(row: Row, text: Str) -> Day {
  calendar.parse_day(text) else fail row.problem("\"{text}\" isn't a date such as 2027-03-28")
}

pub fn parse_period(row: Row, from: Str, until: Str, days: Str) -> Period {
  period = Period {
    from: parse_date(row, from),
    until: parse_date(row, until),
    weekdays: periods.parse_weekdays(days)
      else fail row.problem("\"{days}\" isn't a list of weekdays such as 1.3.5.."),
  }

  if period.until < period.from { fail row.problem("the period ends before it begins") }
  if period.is_empty() { fail row.problem("none of the weekdays falls in the period") }
  period
}

pub fn parse_itinerary(row: Row, text: Str) -> Itinerary {
  legs.parse_itinerary(text) catch e { fail row.problem("{e}") }
}

// The services are in order of flight number, so the order of the rows can't affect a pairing.
pub fn parse(text: Str) -> List<Service> {
  claim if succeeds { run_once(result) }

  var services = List<Service>()
  for row in rows.read(text, columns) {
    [number, from, until, days, itinerary] = row.cells else panic("a row has every column")
    services.push(Service {
      line: row.line,
      number: parse_number(row, number),
      period: parse_period(row, from, until, days),
      itinerary: parse_itinerary(row, itinerary),
    })
  }

  services.sort_by(service => (service.number[..], service.period.from))
  refuse_overlaps(services)
  services
}

fn refuse_overlaps(services: [Service]) {
  proved require every j in 0..services.size {
    every i in 0..j {
      services[i].number <= services[j].number
        and (services[i].number != services[j].number
          or services[i].period.from <= services[j].period.from)
    }
  }

  claim succeeds == run_once(services)

  // The current number's rows that haven't ended. They're few, since each has a date of its own
  // within a week of the current row's start.
  var open = List<Int>()
  for at, service in services {
    invariant every earlier in open { 0 <= earlier < at }
    invariant every earlier in 0..at {
      open.has(earlier)
        or services[earlier].number != services[at - 1].number
        or services[earlier].period.until < services[at - 1].period.from
    }

    open.retain(earlier => {
      services[earlier].number == service.number
        and services[earlier].period.until >= service.period.from
    })

    refuse_clash(service, open, services)
    open.push(at)
  }
}

// Names the first date that the service shares with any row at these positions.
fn refuse_clash(service: Service, others: [Int], services: [Service]) {
  proved require every at in others { 0 <= at < services.size }
  claim succeeds == every at in others {
    every day: Day {
      not (services[at].period.has(day) and service.period.has(day))
    }
  }

  clashes = others.filter_map(at => {
    services[at].period.shared_with(service.period).first().map(day => (day, services[at].line))
  })

  if clashes.min() is some((day, line)) {
    message = "{service.number} already runs on {day_text(day)}, by line {line}"
    fail Problem { line: service.line, message }
  }
}

// Returns the cells of the columns from, until and days.
pub fn period_cells(period: Period) -> List<Text> {
  [day_text(period.from), day_text(period.until), periods.weekdays_text(period.weekdays)]
}

pub fn to_csv(services: [Service]) -> Text {
  var writer = csv.Writer.for_programs(',', line_ending: :lf)
  writer.write_row(columns.map(column => copy column))
  for service in services {
    writer.write_cell(service.number)
    for cell in period_cells(service.period) { writer.write_cell(cell) }
    writer.write_cell(legs.itinerary_text(service.itinerary))
    writer.end_row()
  }

  writer.take_text()
}
