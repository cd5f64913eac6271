# Notes

## Open questions about the spec
- **Should the partner carry every operating flight?** The spec lists retimed, rerouted and
  withdrawn flights, but also asks for exact agreement. Exact agreement won, so a flight that
  operates and isn't sold gets an `add`. Leave flights outside the agreement out of the operating
  file, and give both files the same season.
- **May two partner flights sell the same leg?** Legs are paired one to one, so the second seller
  is corrected.
- **Is a flight right if its legs are, but the aircraft now flies on to a stop that nobody sells?**
  It's taken to have changed its stops, unless the partner sells that leg under another number on
  other dates.
- **Which side uses local time?** The partner, unless an option says otherwise.

## Rules that must always hold
1. Once the corrections are applied, the partner sells exactly the legs that operate.
2. A flight whose weekday or time differs only because of time zones is never reported.
3. No correction period touches a date that was already right.
4. Corrections are compact: one change on a regular run of dates is one line.
5. A schedule or clock table that can't be read for certain is refused, never guessed at.
