// The clock table, dates and checks that several modules' tests use.
import ./agreement
import ./clocks { Clocks }
import ./compare
import ./corrections { Correction }
import ./report
import ./schedule { Service }
import ./timetable { Side, Timetable }
import ./window { Window }

pub const first_day = 20822  // 2027-01-04, a Monday

// A row's `from` and `until`.
pub const february = "2027-02-01,2027-02-28"

// A row's `from`, `until` and `days`.
pub const daily = "{february},1234567"

pub const second_week = Window { from: first_day + 35, until: first_day + 41 }  // of February

pub type Hour = Int where 0 <= it < 24
pub type Shift = Int where -36 <= it <= 36     // in half hours
pub type SmallHours = Int where 0 <= it <= 12  // in quarters of an hour

pub const clock_table = """
  stations,from_utc,offset
  LHR,2027-01-01 00:00,+00:00
  LHR,2027-03-28 01:00,+01:00
  LHR,2027-10-31 01:00,+00:00
  JFK BOS,,-05:00
  JFK BOS,2027-03-14 07:00,-04:00
  JFK BOS,2027-11-07 06:00,-05:00
  AKL,,+13:00
  RAR,,-10:00
  AAA BBB CCC DDD EEE,,+00:00
  MAN EDI GLA BRS BFS,,+00:00
  FRA,,+01:00
  SIN,,+08:00
  SYD,,+11:00
  """

pub fn sample_clocks() -> Clocks {
  var sample = Clocks.new()
  sample.add_table(clock_table)
  sample
}

pub fn schedule_text(lines: [Text]) -> Text { "flight,from,until,days,legs\n{lines.join("\n")}\n" }

pub fn agreement_text(lines: [Text]) -> Text {
  "flight,operated_by,from,until,days,between\n{lines.join("\n")}\n"
}

pub fn services(lines: [Text]) -> List<Service> { schedule.parse(schedule_text(lines)) }

// The partner's side is in local time.
pub fn expanded(lines: [Text], side: Side) -> Timetable {
  timetable.expand(services(lines), side, :partner, sample_clocks())
}

// Checks these rows. If `given` names any of our flights, an agreement gives them all to P1.
pub fn check(
  operating: [Text],
  partner: [Text],
  window: Window = Window {},
  given: [Text] = [],
) -> List<Correction> {
  (ours, theirs) = (expanded(operating, :operating), services(partner))
  if given.is_empty() {
    return compare.corrections_in(window, ours, theirs, :partner, sample_clocks())
  }

  terms = given.map(number => "P1,{number},2026-01-01,9999-12-31,1234567,")
  codeshare = agreement.parse(agreement_text(terms))
  compare.corrections_under(codeshare, ours, theirs, :partner, sample_clocks(), window)
}

// Returns the paragraphs of the report for these rows, without its summary.
pub fn reported(operating: [Text], partner: [Text], window: Window = Window {}) -> Text {
  paragraphs = report.text(check(operating, partner, window), :partner).split_text("\n\n").list()
  paragraphs[..paragraphs.size - 1].join("\n")
}

fn on_mondays(lines: [Text], from: Str, until: Str) -> List<Text> {
  lines.map(line => {
    (number, legs) = line.cut(' ')
    "{number},{from},{until},1,{legs else ""}"
  })
}

// Expands lines such as "A1 AAA 10:00 BBB 11:00", which are flights on 2027-01-04.
pub fn one_day(lines: [Text], side: Side) -> Timetable { with_history(lines, [], side) }

// Adds the flights of the two Mondays before.
pub fn with_history(lines: [Text], earlier: [Text], side: Side) -> Timetable {
  rows =
    on_mondays(lines, "2027-01-04", "2027-01-04") + on_mondays(earlier, "2026-12-21", "2026-12-28")
  expanded(rows, side)
}
