// Clock tables and schedules that several modules' tests use.
import ./clocks { Clocks }
import ./compare
import ./report
import ./schedule { Service }
import ./timetable { Side, Timetable }
import ./window { Window }

pub const clock_table = """
  stations,from_utc,offset
  LHR,2027-01-01 00:00,+00:00
  LHR,2027-03-28 01:00,+01:00
  LHR,2027-10-31 01:00,+00:00
  JFK,,-05:00
  JFK,2027-03-14 07:00,-04:00
  JFK,2027-11-07 06:00,-05:00
  AKL,,+13:00
  RAR,,-10:00
  AAA BBB CCC DDD EEE,,+00:00
  MAN EDI GLA BRS BFS,,+00:00
  FRA,,+01:00
  SIN,,+08:00
  SYD,,+11:00
  """

pub fn sample_clocks() -> Clocks {
  var sample = Clocks.new()
  sample.add_table(clock_table)
  sample
}

pub fn schedule_text(lines: [Text]) -> Text { "flight,from,until,days,legs\n{lines.join("\n")}\n" }

pub fn agreement_text(lines: [Text]) -> Text {
  "flight,operated_by,from,until,days,between\n{lines.join("\n")}\n"
}

pub fn services(lines: [Text]) -> List<Service> { schedule.parse(schedule_text(lines)) }

// The partner's side is in local time.
pub fn expanded(lines: [Text], side: Side) -> Timetable {
  timetable.expand(services(lines), side, :partner, sample_clocks())
}

// Returns the paragraphs that `check` prints for these rows, without its summary.
pub fn reported(operating: [Text], partner: [Text], window: Window = Window {}) -> Text {
  ours = expanded(operating, :operating)
  found = compare.corrections_in(window, ours, services(partner), :partner, sample_clocks())
  paragraphs = report.text(found, :partner).split_text("\n\n").list()
  paragraphs[..paragraphs.size - 1].join("\n")
}

pub const first_day = 20822  // 2027-01-04, a Monday

fn on_mondays(lines: [Text], from: Str, until: Str) -> List<Text> {
  lines.map(line => {
    (number, legs) = line.cut(' ')
    "{number},{from},{until},1,{legs else ""}"
  })
}

// Expands lines such as "A1 AAA 10:00 BBB 11:00", which are flights on 2027-01-04.
pub fn one_day(lines: [Text], side: Side) -> Timetable { with_history(lines, [], side) }

// Adds the flights of the two Mondays before.
pub fn with_history(lines: [Text], earlier: [Text], side: Side) -> Timetable {
  rows =
    on_mondays(lines, "2027-01-04", "2027-01-04") + on_mondays(earlier, "2026-12-21", "2026-12-28")
  expanded(rows, side)
}
