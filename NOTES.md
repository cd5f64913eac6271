# Notes

## Open questions about the spec
- **What if a move puts one date of a flight on the very legs that the partner lists for another?**
  That other date is then right, so rule 3 leaves it alone, though the dates around it may get a
  cancel and an add against rule 5. The alternative is to retime a date that's right.
- **Is there doubt if one move pairs even the extra dates?** It's taken that there isn't. So if the
  partner has 20:00 from 1 to 28 February, and we have 10:00 from 2 February to 1 March, a window
  gets 10:00+1, as the whole season does. The alternative is to keep the day there too.
- **Whose day of departure does a move keep?** It's taken to be the partner's, as in the report, so
  it's in UTC with `--local operating`. The alternative is the local day.

## Rules that must always hold
1. Once the corrections are applied, the partner sells exactly the legs that operate, and each of
   its flights can be flown in order.
2. A flight whose weekday or time differs only because of time zones is never reported, even on the
   first or last date of a window or a file.
3. No correction period touches a date that was already right.
4. Corrections are compact: one change on a regular run of dates is one line, within the limits on
   long moves that README.md gives.
5. A flight that no other competes with, and that moves by up to 18 hours on a regular run of dates,
   gets only retimes, with or without an agreement. Its own legs and weekdays aren't competitors.
6. A schedule, clock table or agreement that can't be read for certain is refused, never guessed at.
7. With an agreement, rule 1 holds for each of its numbers, with its placeholders, and the legs that
   it's given. A second check finds nothing.
8. No correction touches a flight that was right for its number, or one outside the agreement.
9. Our flights outside the agreement make no difference to any correction.
10. A row of the agreement that runs until 9999 costs no more than one that ends with the season.
    With `--until`, and for `apply`, nor does a row of a schedule.
11. With a window, no correction has a date outside it, and rules 1 and 7 are about its dates.
12. Once the corrections are applied, a second check of the same window finds nothing.
13. Apart from the limit that README.md gives, extra dates never hide a canceled or unsold flight in
    the window, and never lend a number to an unrelated flight.

## Other rules that a user would notice
- A leg is right if its stations and both its times agree. Flight numbers needn't, and the partner
  may split a flight's legs among several numbers, or join several flights under one.
- A flight is wrong on a date if one of its legs leaves before the one before it lands, in universal
  time, even where each leg operates. It follows its own aircraft where it can, and otherwise the
  later leg is dropped. A long stop doesn't make a flight wrong.
- Without an agreement, every flight that operates and isn't sold gets an `add`.
- Legs are paired one to one, so if two of the partner's flights sell one leg, one is corrected.
- If a flight's legs are right, but its aircraft now flies on to a stop that nobody sells, it has
  changed its stops, unless the partner sells that leg under another number on other dates. If two
  aircraft fly the flight's leg at that end, or the new leg, there's no telling which has changed,
  so the flight is left alone and the new leg gets an `add`.
- Identical legs are paired first. Then come flights with the same stops, legs on the same route,
  and flights, or parts of flights, that carry passengers between the same two stations. These pair
  the closest departures first, up to 12 hours apart, and a flight's usual number goes before any
  other.
- Where that would leave a cancel and an add with the same stops, and that number's wrong flights
  can be paired so as to leave neither, each moving by 18 hours at most, they're paired that way.
  Each cancel is judged by itself, and a move is measured at the first departure, in local time.
- A flight that the partner splits or joins makes such a move too, and so does one part of a split
  flight. A joined flight hasn't made one if only one of its aircraft has. If all have, it's one
  retime, even if it's right on other dates.
- A number's wrong dates are one run until a day on which neither schedule has anything of its to
  correct. If each flight of a run can be retimed whole, leaving no cancel and no add, that goes
  before any change of stops. Legs move alike if their moves are within an hour, as at a clock change.
- Where a run does need a cancel or an add, a shuttle still takes its nearest date whole.
- A flight isn't corrected to parts of one operating flight from two dates, if it can have one date
  whole within 18 hours.
- A rerouted flight follows its aircraft to its published origin and destination, if the legs are
  unsold. Any other unsold leg between two flights goes to one that's corrected anyway, if it can.
- A flight's usual number is the one that the partner most often sells it under on other dates. Each
  leg has its own, and one that a flight has to drop doesn't count. Nor does being corrected to it,
  if the number sells another of ours on that route on more dates. For a rerouted flight, that's the
  route that the partner lists.
- A flight that would be canceled is changed instead, however far it moves, if a flight that's
  usually sold under its number operates unsold on that date.
- An added flight gets its usual number if that's free on the date. Otherwise it gets a placeholder,
  such as NEW-OA15, for the partner to replace. It's added in parts only if it's usually sold so,
  and one of those numbers is free.
- Where several aircraft fly one leg, a wrong flight takes it from the aircraft that flies its other
  legs. A right flight that the partner splits or joins is paired so as to leave a missing flight in
  one piece.
- If a retiming breaks the connection between flights that the partner joins, the later leg is
  dropped from that flight.
- A leg that one flight can't reach isn't kept from another. If no other flight takes it, it's added
  on its own.
- Corrections use the partner's dates, weekdays and kind of time. A flight that moves across
  midnight keeps its date, and its departure gets a +1 or a -1.
- The periods for one change follow one another without overlapping, and are the fewest that do.
  A period never takes in a date on which the flight doesn't run.
- A local time in the hour that the clocks go back is right for either instant. Where it has to be
  written in UTC, it's the first that the flight can make.
- Without a window, every date of a schedule's period is checked, even if it's open-ended.
- An operating flight is refused if it lands before it leaves, leaves before its last leg lands, or
  uses a local time that the clocks skip. The partner's copy is never refused for these.
- A time that has to be converted is refused if the tables have no offset for its station by then.
  A station's last offset lasts forever.
- A flight number runs at most once on a date in each file. A second departure needs a suffix, or
  another date with a +1 or a -1.
- A row is refused if its period has no dates, or its legs don't join up.
- Flight numbers are letters, digits and hyphens, and stations are 3 or 4 letters or digits. Both
  are read as capitals.
- `apply` refuses corrections that don't match the schedule, as when they're applied twice. It
  prints only the five schedule columns, in order of flight number and date.
- With an agreement, each number is checked by itself, by the rules above, against just the legs
  that it's given. It's the usual number of all of them, and its placeholders are made from it.
- Legs of one flight that are given to one number are one flight if they follow one another, even if
  different rows give them. Legs of two flights are added as two, and ours with the lower number
  gets the agreed one.
- A flight that an agreed number joins, or splits with its placeholders, makes a long move before a
  part of it is taken for a change of stops.
- If two of our flights have a leg with the same stations and times, and one number is given both,
  they're two legs, so the second gets an `add`.
- A flight under a placeholder doesn't take a new stop at its end. That leg gets an `add`.
- A `between` may name one station twice, for a round trip.
- A number that the agreement names is never another's placeholder. If it names both PX7 and PX7-2,
  NEW-PX7-2 is PX7-2's, and PX7 goes from NEW-PX7 to NEW-PX7-3.
- A flight of ours that the agreement names needs offsets and possible times on all its dates and
  legs, even those that no row gives. With a window, that's for the dates that may be in it.
- A partner's flight is in the window if its date is, whenever its legs leave. An added flight goes
  by the date that the report would give it.
- Flights outside the window are still paired, and still show usual numbers. So a flight that moves
  across the window's edge is no cancel and no add.
- If the other file never lists a leg's route, the leg is extra outside the dates on which that file
  carries passengers between any two of its flight's stops. With an agreement, each number has its
  own extra dates.
- An extra date is a flight's own change if its number is that flight's usual one, if the two are
  paired on half the other dates of either, or if the number makes the same move on other dates. So
  it is if neither is paired at all, and both have just one date, or both two.
- The single move at extra dates is chosen for a run of wrong dates, in the window or outside it. A
  cancel in another run doesn't count against it, and a date that keeps its day may change its stops.
  It doesn't go to an extra date if the number's other runs take another day's flight as often.
- A run that makes several moves, and needs no cancel, no add and no extra date, is only retimed. But
  where there's doubt and two of its moves are a day apart, it takes the nearest flights.
- If a window's corrections would leave a second check something to find, the first reports that
  too. A leg beyond the edge that would then be a right flight's new stop is added instead, under a
  placeholder and on that flight's date.
- With `--until`, a row that outlasts the season is paired as if it ended with it. The season ends
  two weeks after the last date, in the year after the window, on which a checked flight starts,
  stops or changes. A large +N or -N can make it longer.
- Outside the window, a date whose times can't be converted is left out, and a row's times have to
  be in order only on its first date. A flight of ours counts as inside if a leg could leave in the
  window by any of its station's offsets, or by any from -12:00 to +14:00 if the station has none.
  So does one within 18 hours of the times at which the window's flights sell one of its routes.
