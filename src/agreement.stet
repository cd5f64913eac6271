// The codeshare agreement, which says which of our legs each of the partner's numbers sells.
import ./legs { Station }
import ./periods { Period }
import ./rows { Problem, Row }
import ./schedule

const columns: [Str; 6] = ["flight", "operated_by", "from", "until", "days", "between"]

pub data Between { origin: Station, destination: Station }

// One row. It gives the partner's `number` the legs of our flight, on our own dates in the period.
pub data Term { number: Text, operated_by: Text, period: Period, between: Between? }

pub type Agreement { pub readonly terms: List<Term> }

fn parse_between(row: Row, text: Str) -> Between? {
  if text.is_empty() { return none }
  [some(origin), some(destination)] = text.words().map(legs.parse_station)
    else fail row.problem("\"{text}\" isn't two stations such as LHR SIN")
  Between { origin, destination }
}

pub fn parse(text: Str) -> Agreement {
  terms = rows.read(text, columns).map(row => {
    [number, operated_by, from, until, days, between] =
      row.cells else panic("a row has every column")
    Term {
      number: schedule.parse_number(row, number),
      operated_by: schedule.parse_number(row, operated_by),
      period: schedule.parse_period(row, from, until, days),
      between: parse_between(row, between),
    }
  })

  if terms.is_empty() {
    fail Problem { line: 1, message: "the agreement has no rows" }
  }

  Agreement { terms }
}
