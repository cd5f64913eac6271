# Notes

## Rules that must always hold
1. Once the corrections are applied, the partner sells exactly the legs that operate, and each of
   its flights can be flown in order.
2. A flight whose weekday or time differs only because of time zones is never reported, even on the
   first or last date of a window or a file.
3. No correction period touches a date that was already right.
4. Corrections are compact: one change on a regular run of dates is one line, within the limits on
   long moves that README.md gives.
5. A flight that no other competes with, and that moves by up to 18 hours on a regular run of dates,
   gets only retimes, with or without an agreement. Its own legs and weekdays aren't competitors.
6. A schedule, clock table or agreement that can't be read for certain is refused, never guessed at.
7. With an agreement, rule 1 holds for each of its numbers, with its placeholders, and the legs that
   it's given. A second check finds nothing.
8. No correction touches a flight that was right for its number, or one outside the agreement.
9. Our flights outside the agreement make no difference to any correction.
10. A row of the agreement that runs until 9999 costs no more than one that ends with the season.
    With `--until`, and for `apply`, nor does a row of a schedule.
11. With a window, no correction has a date outside it, and rules 1 and 7 are about its dates.
12. Once the corrections are applied, a second check of the same window finds nothing.
13. Apart from the limit that README.md gives, extra dates never hide a canceled or unsold flight in
    the window, and never lend a number to an unrelated flight.

## Other rules that a user would notice
These are the ones that neither SPEC.md nor README.md gives.

### Reading the files
- Flight numbers are letters, digits and hyphens, and stations are 3 or 4 letters or digits. Both
  are read as capitals.
- A row is refused if its period has no dates, or its legs don't join up. A flight number runs at
  most once on a date in each file, so a second departure needs a suffix, or another date with a +1
  or a -1.
- An operating flight is refused if it lands before it leaves, leaves before its last leg lands, or
  uses a local time that the clocks skip. The partner's copy is never refused for these.
- A time that has to be converted is refused if the tables have no offset for its station by then.

### Right and wrong flights
- A leg is right if its stations and both its times agree. The partner may split a flight's legs
  among several numbers, or join several flights under one. But legs are paired one to one, so if
  two of its flights sell one leg, one is corrected.
- A flight is wrong on a date if one of its legs leaves before the one before it lands, in universal
  time, even where each leg operates. It follows its own aircraft where it can. Otherwise the later
  leg is dropped, as it is when a retiming breaks the connection between flights that the partner
  joins. A long stop doesn't make a flight wrong.
- If a flight's legs are right, but its aircraft now flies on to a stop that nobody sells, it has
  changed its stops, unless the partner sells that leg under another number on other dates. If two
  aircraft fly the flight's leg at that end, or the new leg, there's no telling which has changed,
  so the flight is left alone and the new leg gets an `add`.

### Pairing
- Identical legs are paired first. Then come flights with the same stops, legs on the same route,
  and flights, or parts of flights, that carry passengers between the same two stations. These pair
  the closest departures first, up to 12 hours apart.
- Where several aircraft fly one leg, a wrong flight takes it from the aircraft that flies its other
  legs. A right flight that the partner splits or joins is paired so as to leave a missing flight in
  one piece.
- A leg that one flight can't reach isn't kept from another. If no other flight takes it, it's added
  on its own.
- A rerouted flight follows its aircraft to its published origin and destination, if the legs are
  unsold. Any other unsold leg between two flights goes to one that's corrected anyway, if it can.

### Usual numbers
- Each leg of our flight has a usual number, which is the one that the partner most often sells it
  under on other dates. A leg that a flight has to drop doesn't count. Nor does being corrected to
  it, if the number sells another of ours on that route on more dates. For a rerouted flight, that's
  the route that the partner lists.
- The usual number goes before any other. It's paired first. If it would be canceled on a date when
  our flight is unsold, it's changed to that flight instead, however far it moves. And an added
  flight gets it if it's free on the date, or else a placeholder. A flight is added in parts only if
  it's usually sold so, and one of those numbers is free.

### Long moves
A move is measured at the first departure, in local time, and a long one is of 12 to 18 hours. Legs
move alike if their moves are within an hour, as at a clock change. A number's wrong dates are one
run until a day on which neither schedule has anything of its to correct.
- If each flight of a run can be retimed whole by up to 18 hours, leaving no cancel and no add, that
  goes before any change of stops. Otherwise each cancel is judged by itself: where it and an add
  have the same stops, the number's wrong flights move by up to 18 hours, if that leaves neither.
- A flight that the partner splits or joins makes a long move too, and so does one part of a split
  flight. A joined flight's move is one retime, even if it's right on other dates. A flight that an
  agreed number joins, or splits with its placeholders, makes its move before a part of it is taken
  for a change of stops.
- A flight isn't corrected to parts of one operating flight from two dates, if it can have one date
  whole within 18 hours. Even in a run that needs a cancel or an add, a shuttle takes its nearest
  date whole.
- If a move puts one date of a flight on the very legs that the partner lists for another, that
  other date is right. Rule 3 outranks rules 4 and 5 there, so it's left alone, though the dates
  around it may get a cancel and an add.

### Corrections
- Corrections use the partner's dates, weekdays and kind of time. A flight that moves across
  midnight keeps its date, and its departure gets a +1 or a -1. Where a local time that the clocks
  show twice has to be written in UTC, it's the first that the flight can make.
- The periods for one change follow one another without overlapping, and are the fewest that do.
  A period never takes in a date on which the flight doesn't run.
- `apply` prints only the five schedule columns, in order of flight number and date.

### With an agreement
- An agreed number is the usual number of all the legs that it's given. So a flight under its
  placeholder doesn't take a new stop at its end, and that leg gets an `add`.
- Legs of one flight that are given to one number are one flight if they follow one another, even if
  different rows give them. Legs of two flights are added as two, and ours with the lower number
  gets the agreed one. Even if they have the same stations and times, they're two legs, so the
  second gets an `add`.
- A `between` may name one station twice, for a round trip.
- A number that the agreement names is never another's placeholder. If it names both PX7 and PX7-2,
  NEW-PX7-2 is PX7-2's, and PX7 goes from NEW-PX7 to NEW-PX7-3.
- A flight of ours that the agreement names needs offsets and possible times on all its dates and
  legs, even those that no row gives. With a window, that's for the dates that may be in it.

### With a window
- A partner's flight is in the window if its date is, whenever its legs leave. An added flight goes
  by the date that the report would give it.
- If a window's corrections would leave a second check something to find, the first reports that
  too. A leg beyond the edge that would then be a right flight's new stop is added instead, under a
  placeholder and on that flight's date.
- With `--until`, a row that outlasts the season is paired as if it ended with it, so its later
  dates don't count toward a usual number. The season ends two weeks after the last date, in the
  year after the window, on which a checked flight starts, stops or changes. A large +N or -N can
  make it longer.
- Outside the window, a date whose times can't be converted is left out, and a row's times have to
  be in order only on its first date. A flight of ours counts as inside if a leg could leave in the
  window by any of its station's offsets, or by any from -12:00 to +14:00 if the station has none.
  So does one within 18 hours of the times at which the window's flights sell one of its routes.

### Extra dates
- If the other file never lists a leg's route, the leg is extra outside the dates on which that file
  carries passengers between any two of its flight's stops. With an agreement, each number has its
  own extra dates.
- A flight on an extra date pairs only with identical legs, or as that same flight's own change, as
  when 23:50 becomes 00:10. It's a flight's own change if its number is that flight's usual one, if
  the two are paired on half the other dates of either, or if the number makes the same move on
  other dates. So it is if neither is paired at all, and both have just one date, or both two.
- Extra dates can leave it in doubt which day's flight is meant. That's settled for each run of
  wrong dates, in the window or outside it, by the first of these that leaves the run no cancel and
  no add. A cancel in another run doesn't count. No move goes to an extra date if the number's other
  runs take another day's flight as often.
  1. A single move of up to 18 hours that pairs even the extra dates. That leaves no doubt, so it
     needn't keep the day. If the partner has 20:00 from 1 to 28 February, and we have 10:00 from
     2 February to 1 March, a window gets 10:00+1, as the whole season does.
  2. Any other single move of up to 18 hours. If two would do, it's the one that keeps the day of
     departure, and a date that keeps its day may change its stops. That day is the partner's, as in
     the report, so it's in UTC with `--local operating`.
  3. Several moves that take none of the extra dates or all, unless two of them are a day apart.

  If none will do, the run takes the nearest flights within 12 hours.
