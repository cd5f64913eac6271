// Reads the files that the command line names, and prints the result.
import cli
import io
import system
import time
import ./agreement
import ./amend
import ./clocks { Clocks }
import ./compare
import ./corrections { Correction }
import ./report
import ./rows
import ./schedule { Service }
import ./season { Season }
import ./timetable { Side, Timetable }
import ./window { Window }

// Compares an airline's operating schedule with a partner's published copy.
data Options { command: Command }

type Command =
  | check(operating: cli.File, partner: cli.File, Check)  // list corrections to the partner's copy
  | apply(partner: cli.File, corrections: cli.File)       // print the partner's copy, corrected

type Files = List<cli.File> where it.size > 0, "is required"

data Check {
  clocks: Files,           // a clock change table
  agreement: cli.File?,    // the codeshare agreement; only its flights are checked
  from: time.Date?,        // the first of the partner's dates to check, such as 2027-02-08
  until: time.Date?,       // the last of the partner's dates to check
  local: Side = :partner,  // which schedule is in local time; the other is in UTC
  csv: Bool,               // print the corrections as CSV, which apply reads
}
  where from is not some(first) or until is not some(last) or first <= last,
    "--from is later than --until"

fn Check.window(self) -> Window {
  Window { from: @from?.day_number(), until: @until?.day_number() }
}

Options is cli.Cli { command as "COMMAND" }

Check is cli.Cli {
  clocks as "--clocks FILE",
  agreement as "--agreement FILE",
  from as "--from DATE",
  until as "--until DATE",
  local as "--local"
}

data BadInput { message: Text }

data Outcome { output: Text, exit_code: u8 }

// Adds a file's name to any problem that `work` finds in it.
fn in_file<T: Owned>(file: cli.File, work: fn() -> T fails rows.Problem) -> T {
  work() catch e {
    fail BadInput { message: "{file.path()}:{e.line}: {e.message}" }
  }
}

fn parse_file<T: Owned>(file: cli.File, parse: fn(Str) -> T fails rows.Problem) -> T {
  text = io.read_text(file.path()) catch e { fail BadInput { message: e.unquoted() } }
  in_file(file, () => parse(text))
}

fn check(operating_file: cli.File, partner_file: cli.File, options: Check) -> Outcome {
  (window, local) = (options.window(), options.local)
  var clocks = Clocks.new()
  for file in options.clocks { parse_file(file, text => clocks.add_table(text)) }
  codeshare = options.agreement.map(file => parse_file(file, text => agreement.parse(text)))

  var operated = read_schedule(operating_file)
  if codeshare is some(terms) { operated = terms.our_services(operated) }

  var published = read_schedule(partner_file) catch e {
    // A fault in our file is named first, unless it takes the partner's to say which dates count.
    if window.is_unlimited() { _ = expand_ours(operating_file, operated, local, clocks) }
    fail e
  }

  left_out = codeshare?.left_out(published, window) else []
  if not window.is_unlimited() {
    // Only the flights that are checked count toward the season.
    if codeshare is some(terms) { published = terms.their_services(published) }
    season = Season(window, codeshare?.given_rows(operated) else operated, published, local, clocks)
    operated = in_file(operating_file, () => season.rows_to_pair(operated, :operating))
    published = in_file(partner_file, () => season.rows_to_pair(published, :partner))
  }

  operating = expand_ours(operating_file, operated, local, clocks)
  found = in_file(partner_file, () => {
    if codeshare is some(terms) {
      compare.corrections_under(terms, operating, published, local, clocks, window)
    } else {
      compare.corrections_in(window, operating, published, local, clocks)
    }
  })

  outcome_of(found, left_out, options)
}

fn read_schedule(file: cli.File) -> List<Service> { parse_file(file, text => schedule.parse(text)) }

fn expand_ours(file: cli.File, operated: [Service], local: Side, clocks: Clocks) -> Timetable {
  in_file(file, () => timetable.expand(operated, :operating, local, clocks))
}

fn outcome_of(found: [Correction], left_out: [Text], options: Check) -> Outcome {
  output = if options.csv {
    corrections.to_csv(found)
  } else {
    report.text(found, options.local)
      + report.left_out_text(left_out)
      + report.window_text(options.window())
  }

  Outcome { output, exit_code: if found.is_empty() { 0 } else { 1 } }
}

fn apply(partner_file: cli.File, corrections_file: cli.File) -> Outcome {
  published = read_schedule(partner_file)
  corrected = parse_file(corrections_file, text => amend.apply(published, corrections.parse(text)))
  Outcome { output: schedule.to_csv(corrected), exit_code: 0 }
}

fn run(command: Command) -> Outcome {
  match command {
    :check(operating, partner, options) => check(operating, partner, options)
    :apply(partner, corrections_file) => apply(partner, corrections_file)
  }
}

// std/cli keeps the last value of a repeated option. A dropped agreement would leave its flights
// unchecked, so that one is refused.
fn read_options() -> Options {
  options = cli.read<Options>("flightcheck")
  if Env.args().count(arg => arg.cut('=').0 == "--agreement") > 1 {
    fail cli.invalid("flightcheck", "--agreement may be given only once")
  }

  options
}

fn main() -> u8 {
  options = read_options() catch e { return cli.report(e) }
  outcome = run(options.command) catch e {
    return io.report(2, "flightcheck: {system.unquoted_line(e.message)}")
  }

  io.write_stdout(outcome.output) catch e {
    return io.report(2, "flightcheck: the output is incomplete: {e}")
  }

  outcome.exit_code
}
