// The corrections as operations staff read them.
import ./calendar { day_text }
import ./corrections { Correction }
import ./legs { itinerary_text }
import ./periods { weekdays_text }
import ./timetable { Side }
import ./window { Window }

fn paragraph(correction: Correction) -> Text {
  period = correction.period
  update = correction.update
  var text = "{correction.number}  {update.action().name}  "
  text.add("{day_text(period.from)} to {day_text(period.until)}  {weekdays_text(period.weekdays)}")
  text.add("  {period.days().size.with_noun("date", "dates")}")
  if not correction.operated_by.is_empty() {
    text.add(", operated by {correction.operated_by.join(" and ")}")
  }

  if not update.was.is_empty() { text.add("\n  was  {itinerary_text(update.was)}") }
  if not update.now.is_empty() { text.add("\n  now  {itinerary_text(update.now)}") }
  text + "\n\n"
}

pub fn text(corrections: [Correction], local_side: Side) -> Text {
  if corrections.is_empty() { return "The schedules agree.\n" }
  count = corrections.size.with_noun("correction", "corrections")
  flights = corrections.sum(correction => correction.period.days().size)
  basis = if local_side is :partner { "local" } else { "UTC" }
  corrections.map(paragraph).join("")
    + "{count} for {flights.with_noun("dated flight", "dated flights")}. "
    + "Dates and times are {basis}, as in the partner's copy.\n"
}

// A line after the summary, if the agreement leaves out any of the partner's numbers.
pub fn left_out_text(numbers: [Text]) -> Text {
  if numbers.is_empty() { return "" }
  "Not in the agreement, and not checked: {numbers.join(" ")}.\n"
}

// The report's last line, if only some dates were checked.
pub fn window_text(window: Window) -> Text {
  if window.is_unlimited() { return "" }
  var line = "Checked only"
  if window.from is some(from) { line.add(" from {day_text(from)}") }
  if window.until is some(until) { line.add(" until {day_text(until)}") }
  line + ".\n"
}
