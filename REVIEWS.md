# Reviews

## 2027-01-07, at a1c2269
Tried by hand: the ticket's own situation (the partner still has last month, and ours runs further
ahead) at both edges of a window, with and without an agreement; bad options; a BOM, CRLF, a file cut
short, pipes and a full disk; rows until 9999; and the limits that README.md names. A year of 2,000
flights through a hub takes 5 s, or 14 s with a window.

Also ran about 300,000 random airlines through `check`, `apply` and a second `check`, and about
250,000 moves of split and joined flights with known answers. There was no crash, no correction
outside a window, no oversold leg left inside one, and no change to a right flight. The last two were
checked only with the partner in local time and no agreement.

### Bugs, worst first
All need a window. Rows are shown without their header, and all use this clock table:

    stations,from_utc,offset
    LHR MAN EDI BFS,,+00:00
    LHR MAN EDI BFS,2027-03-28 01:00,+01:00

**1. Last month's rows hide an unsold flight, or give it another flight's number.** With
`--from 2027-02-01`:

    ours     OA1,2027-02-01,2027-03-27,1234567,LHR 20:00 EDI 21:20
             OA3,2027-02-01,2027-03-27,1234567,LHR 07:00 EDI 08:20
    partner  PX1,2027-01-01,2027-03-27,1234567,LHR 20:00 EDI 21:20
             PX3,2027-02-02,2027-03-27,1234567,LHR 07:00 EDI 08:20

- Right: add PX3 on 2027-02-01, and exit 1. OA3 operates that day, in the window, and nobody sells it.
  Nothing has moved, and README.md asks only that both files cover the window. It's the answer if PX1
  starts on 2027-02-01.
- Got: "The schedules agree.", and exit 0.

The harm can be far from the edge. With `--from 2027-03-01`:

    ours     OA1,2027-02-01,2027-03-27,7,LHR 20:00 EDI 21:20
             OA3,2027-02-01,2027-03-27,1,LHR 07:00 EDI 08:20
    partner  PX1,2027-01-01,2027-03-27,7,LHR 20:00 EDI 21:20

- Right: add NEW-OA3 on Mondays. OA3 was never sold, and README.md says that no flight is added under
  the number of an unrelated one.
- Got: `add,PX1,2027-03-01,2027-03-22,1......,,LHR 07:00 EDI 08:20,OA3`.

**2. A move of over 12 hours isn't followed if one file runs beyond the other.** With
`--until 2027-03-17`:

    ours     OA1,2027-02-01,2027-02-14,1234567,LHR 21:00 EDI 22:20
             OA1,2027-02-15,2027-03-27,1234567,LHR 08:00 EDI 09:20
    partner  PX1,2027-02-01,2027-03-20,1234567,LHR 21:00 EDI 22:20

- Right: one retime of PX1 to `LHR 08:00 EDI 09:20`, from 2027-02-15 to 2027-03-17, by rule 5 of
  NOTES.md. It's the answer if both files end on 2027-03-20.
- Got: an add of NEW-OA1 on 2027-02-15, and a retime of PX1 to `LHR 08:00+1 EDI 09:20+1`, so a month
  of passengers go on the next day's flight. It's the same with an agreement, or if ours runs until 9999.

Last month's rows do it too. With `--from 2027-02-01`:

    ours     OA1,2027-02-01,2027-02-14,1234567,LHR 08:00 EDI 09:20
             OA1,2027-02-15,2027-03-27,1234567,LHR 21:00 EDI 22:20
    partner  PX1,2027-01-01,2027-03-27,1234567,LHR 21:00 EDI 22:20

- Right: one retime to 08:00, from 2027-02-01 to 2027-02-14, as when PX1 starts on 2027-02-01.
- Got: a retime to 08:00+1 until 2027-02-13, and a cancel on 2027-02-14, though OA1 flies that day.

**3. A withdrawn flight is retimed to one that the partner just hasn't loaded yet.** With
`--until 2027-03-20`:

    ours     OA1,2027-02-01,2027-03-27,1234567,LHR 07:00 EDI 08:20
    partner  PX1,2027-02-01,2027-03-20,1234567,LHR 07:00 EDI 08:20
             PX3,2027-02-01,2027-03-20,1234567,LHR 20:00 EDI 21:20

- Right: one cancel of PX3 until 2027-03-20, by rule 4. OA1 is PX1's on every date that's loaded.
  It's the answer if ours ends on 2027-03-20.
- Got: a cancel until 2027-03-19, and on 2027-03-20 a retime of PX3 to `LHR 07:00+1 EDI 08:20+1`.
  That's sold twice as soon as the partner loads PX1 for 2027-03-21.

**4. A short window turns a split flight's long move into a change of stops.** Everything here is 18
hours later. With `--from 2027-02-08 --until 2027-02-13`:

    ours     OA1,2027-02-07,2027-02-28,7,LHR 13:30 EDI 15:30 / EDI 18:00 BFS 20:30
             OA2,2027-02-07,2027-02-28,7,BFS 22:30 MAN 01:00+1
    partner  PX1,2027-02-06,2027-02-27,6,LHR 19:30 EDI 21:30
             PX2,2027-02-07,2027-02-28,7,EDI 00:00 BFS 02:30 / BFS 04:30 MAN 07:00

- Right: retime PX1 on 2027-02-13 to `LHR 13:30+1 EDI 15:30+1`. Without a window, PX1 and PX2 get one
  retime each, and the ticket says that a period is written for just its dates in the window.
- Got: `stops`, to `LHR 13:30+1 EDI 15:30+1 / EDI 18:00+1 BFS 20:30+1`, which takes PX2's leg. Other
  such inputs get a needless `add` too. It's rare: 5 of about 200,000 drawn moves.

**5. The second check of a window can be refused.** With `--local operating --until 2027-03-27`:

    ours     OA1,2027-03-01,2027-04-27,1234567,LHR 01:30 EDI 03:20
             OA2,2027-03-01,2027-04-27,1234567,LHR 20:00 EDI 21:20
    partner  PX1,2027-03-01,2027-03-27,1234567,LHR 01:30 EDI 03:20

- Right: the first check accepts our file and adds NEW-OA2. So after `apply`, the same check finds
  nothing, as the ticket and rule 12 say.
- Got: exit 2 from the second check, with "OA1 on 2027-03-28: the clocks at LHR skip 01:30".

### Known gaps that could hurt, for the owner to decide
- **`apply` can't cope with rows until 9999,** though `check --until` now can. Forty such flights are
  checked at once, and applying their 37 corrections takes 14 s and 10.5 GB. That grows with each
  number, so a real airline's corrections can't be applied.
- **`--from` alone doesn't help such rows.** Three flights took 1.6 GB. One that lands after midnight
  is refused: "OA1 on 9999-12-31: a time is outside the years 0 to 9999".
- **Last month's number isn't used once our file has dropped last month.** If PX1 is listed only in
  January, and OA1 only from February with the same route and times, the add is NEW-OA1. The ticket
  asks for the usual number "even if the flight was last sold before the window".
- **A clock table that has run out gives wrong retimes, with no warning.** With a table whose last row
  is in October 2027, a right April 2028 is retimed by an hour.
- **A slip in an agreement cancels a flight.** With OA01 for OA1, PX1 is canceled on every date, and
  nothing says that our file has no OA01.
- **A joined flight can lose a leg when it's only retimed.** A joined LHR-EDI-LHR-EDI that moves by 3
  hours gets `stops` and an `add`. So does a joined LHR-EDI-MAN whose second aircraft moves by 14.

## 2027-01-07, second review, at 3d7172b
Looked where the first didn't: two drifts of one flight at once, flights that differ by weekday, and
checks without a window. Also tried odd dates and times, a bare CR, a link, corrections applied
twice, a doubled file, and `check` piped through `apply`. All of those files were read rightly or
refused. Busy hubs of joined flights, and a row for each date of a year, take a second at most.

Ran 100,000 random airlines against a separate model, with and without an agreement, a window and
`--local operating`, and with clocks that change in the season. There was no crash, no oversold leg
left, and nothing found by a second check. Two of them showed bug 4. About 20,000 moves with known
answers showed bug 2.

### Bugs, worst first
Only the first needs a window. All use the clock table of the first review.

**1. With a window, a move of 6 to 12 hours hides a canceled date, and puts weeks of passengers on
the next day's flight.** It's like the first review's bugs 2 and 3, but needs no long move and no
second flight. With `--until 2027-03-17`:

    ours     OA1,2027-02-01,2027-02-09,1234567,LHR 08:00 EDI 09:20
             OA1,2027-02-11,2027-03-27,1234567,LHR 08:00 EDI 09:20
    partner  PX1,2027-02-01,2027-03-20,1234567,LHR 15:00 EDI 16:20

- Right: cancel PX1 on 2027-02-10, when OA1 doesn't fly, and retime its other dates to 08:00. It's
  the answer if ours ends on 2027-03-20, and the dates that they haven't loaded shouldn't change it.
- Got: no cancel, and a retime to `LHR 08:00+1 EDI 09:20+1` from 2027-02-10 to 2027-03-17. It's the
  same with an agreement.

Last month's rows hide an unsold date in the same way. With `--from 2027-02-01`:

    ours     OA1,2027-02-01,2027-03-27,1234567,LHR 08:00 EDI 09:20
    partner  PX1,2027-01-01,2027-03-09,1234567,LHR 15:00 EDI 16:20
             PX1,2027-03-11,2027-03-27,1234567,LHR 15:00 EDI 16:20

- Right: add PX1 on 2027-03-10, and retime the rest to 08:00, as when PX1 starts on 2027-02-01.
- Got: no add, and a retime to `LHR 08:00+1 EDI 09:20+1` from 2027-02-01 to 2027-03-09.

**2. A move of 12 to 18 hours isn't followed if the flight has other stops on some weekdays.** The
only change here is that the flight is 13 hours later:

    ours     OA1,2027-02-01,2027-03-27,12345,LHR 20:00 EDI 21:20
             OA1,2027-02-01,2027-03-27,67,LHR 20:00 MAN 21:00 / MAN 21:30 EDI 22:20
    partner  PX1,2027-02-01,2027-03-27,12345,LHR 07:00 EDI 08:20
             PX1,2027-02-01,2027-03-27,67,LHR 07:00 MAN 08:00 / MAN 08:30 EDI 09:20

- Right: one retime for each row, with no cancel and no add, by rule 5 of NOTES.md. README.md names
  no such limit. It's the answer if both files end a day sooner, on a Friday.
- Got: six corrections. PX1 is canceled on 2027-02-01, though OA1 flies, and NEW-OA1 is added on
  2027-03-27. Every other date goes to the day before's flight, at `20:00-1`, so Mondays gain a stop
  and Saturdays lose one. It's the same with an agreement. Over a third of the drawn long moves of a
  flight with an extra stop on some weekdays went wrong.

**3. One canceled date gets a new flight added under another flight's number, all season.**

    ours     OA1,2027-02-01,2027-02-09,12345,LHR 08:00 EDI 09:20
             OA1,2027-02-11,2027-03-27,12345,LHR 08:00 EDI 09:20
             OA9,2027-02-01,2027-03-27,1234567,LHR 18:00 EDI 19:20
    partner  PX1,2027-02-01,2027-03-27,12345,LHR 08:00 EDI 09:20

- Right: OA9's adds are all NEW-OA9, whatever becomes of PX1 on 2027-02-10. PX1 is OA1's on 39 dates,
  and the partner has never sold OA9. README.md says that no flight is added under the number of an
  unrelated one. If OA1 flies on 2027-02-10, the answer is one add of NEW-OA9.
- Got: `add,PX1,2027-02-06,2027-03-27,.....67,,LHR 18:00 EDI 19:20,OA9`, with NEW-OA9 on weekdays. So
  OA9 has two numbers, and PX1 is two flights. With `--from 2027-03-01` the weekends are still PX1,
  and nothing in the report shows why.

**4. A flight that only gains a stop can lose its right leg to another date's flight.** It's rare.

    ours     OA1,2027-02-01,2027-03-27,2,LHR 07:00 EDI 08:20 / EDI 09:00 BFS 10:00
             OA3,2027-02-01,2027-03-27,2,LHR 20:00 EDI 21:20
    partner  PX1,2027-02-01,2027-03-27,1,LHR 18:00 EDI 19:20
             PX1,2027-02-01,2027-03-27,2,LHR 07:00 EDI 08:20

- Right: Tuesday's PX1 keeps `LHR 07:00 EDI 08:20`, which operates just as it's sold, and gets
  `stops` for the leg to BFS. NOTES.md says so, and that identical legs are paired first. It's what
  Tuesday's gets if the partner has no Monday row.
- Got: Tuesday's PX1 is retimed to OA3 at 20:00, 13 hours later, and Monday's is given its leg, as
  `LHR 07:00+1 EDI 08:20+1 / EDI 09:00+1 BFS 10:00+1`.

### Known gaps that could hurt, for the owner to decide
- **A long move with one more change goes to the wrong day.** A daily 07:00 moves to 20:00 from
  2027-02-15, and doesn't fly on 2027-03-10. The cancel is reported for 2027-02-15, and the dates
  until 2027-03-10 go to the evening before, even with an agreement. If it gains a stop instead, every
  date goes to the evening before, with a cancel at one end and an add at the other.
- **So does a new destination just after midnight.** A daily 23:50 to EDI that becomes 00:10 to BFS
  is changed to the flight that's 23 hours 40 minutes earlier, with a cancel and an add.
- **Flights on one route can trade places.** If PX1 at 08:00 and PX3 at 09:00 are both 40 minutes
  later all season, PX1 goes to 09:40 and PX3 to 08:40. If the partner misses a clock change on an
  hourly shuttle, the one correction moves the 07:00 to 21:00.
- **Only the last `--agreement` is read,** though `--clocks` may be repeated. The first needn't even
  exist. Its wrong flights give exit 0, and with `--csv` nothing says that they weren't checked.
- **A window with no flights in it passes.** A slip in the year, such as `--from 2028-02-01`, gives
  "The schedules agree.", and exit 0.
- **Rows that began years ago are costly in any window.** One week of 2,000 open-ended flights takes
  0.3 s if their rows begin in 2027, and 27 s and 5.8 GB if they begin in 2017.
