# Reviews

## 2027-01-07, at a1c2269
Tried by hand: the ticket's own situation (the partner still has last month, and ours runs further
ahead) at both edges of a window, with and without an agreement; bad options; a BOM, CRLF, a file cut
short, pipes and a full disk; rows until 9999; and the limits that README.md names. A year of 2,000
flights through a hub takes 5 s, or 14 s with a window.

Also ran about 300,000 random airlines through `check`, `apply` and a second `check`, and about
250,000 moves of split and joined flights with known answers. There was no crash, no correction
outside a window, no oversold leg left inside one, and no change to a right flight. The last two were
checked only with the partner in local time and no agreement.

### Bugs, worst first
All need a window. Rows are shown without their header, and all use this clock table:

    stations,from_utc,offset
    LHR MAN EDI BFS,,+00:00
    LHR MAN EDI BFS,2027-03-28 01:00,+01:00

**1. Last month's rows hide an unsold flight, or give it another flight's number.** With
`--from 2027-02-01`:

    ours     OA1,2027-02-01,2027-03-27,1234567,LHR 20:00 EDI 21:20
             OA3,2027-02-01,2027-03-27,1234567,LHR 07:00 EDI 08:20
    partner  PX1,2027-01-01,2027-03-27,1234567,LHR 20:00 EDI 21:20
             PX3,2027-02-02,2027-03-27,1234567,LHR 07:00 EDI 08:20

- Right: add PX3 on 2027-02-01, and exit 1. OA3 operates that day, in the window, and nobody sells it.
  Nothing has moved, and README.md asks only that both files cover the window. It's the answer if PX1
  starts on 2027-02-01.
- Got: "The schedules agree.", and exit 0.

The harm can be far from the edge. With `--from 2027-03-01`:

    ours     OA1,2027-02-01,2027-03-27,7,LHR 20:00 EDI 21:20
             OA3,2027-02-01,2027-03-27,1,LHR 07:00 EDI 08:20
    partner  PX1,2027-01-01,2027-03-27,7,LHR 20:00 EDI 21:20

- Right: add NEW-OA3 on Mondays. OA3 was never sold, and README.md says that no flight is added under
  the number of an unrelated one.
- Got: `add,PX1,2027-03-01,2027-03-22,1......,,LHR 07:00 EDI 08:20,OA3`.

**2. A move of over 12 hours isn't followed if one file runs beyond the other.** With
`--until 2027-03-17`:

    ours     OA1,2027-02-01,2027-02-14,1234567,LHR 21:00 EDI 22:20
             OA1,2027-02-15,2027-03-27,1234567,LHR 08:00 EDI 09:20
    partner  PX1,2027-02-01,2027-03-20,1234567,LHR 21:00 EDI 22:20

- Right: one retime of PX1 to `LHR 08:00 EDI 09:20`, from 2027-02-15 to 2027-03-17, by rule 5 of
  NOTES.md. It's the answer if both files end on 2027-03-20.
- Got: an add of NEW-OA1 on 2027-02-15, and a retime of PX1 to `LHR 08:00+1 EDI 09:20+1`, so a month
  of passengers go on the next day's flight. It's the same with an agreement, or if ours runs until 9999.

Last month's rows do it too. With `--from 2027-02-01`:

    ours     OA1,2027-02-01,2027-02-14,1234567,LHR 08:00 EDI 09:20
             OA1,2027-02-15,2027-03-27,1234567,LHR 21:00 EDI 22:20
    partner  PX1,2027-01-01,2027-03-27,1234567,LHR 21:00 EDI 22:20

- Right: one retime to 08:00, from 2027-02-01 to 2027-02-14, as when PX1 starts on 2027-02-01.
- Got: a retime to 08:00+1 until 2027-02-13, and a cancel on 2027-02-14, though OA1 flies that day.

**3. A withdrawn flight is retimed to one that the partner just hasn't loaded yet.** With
`--until 2027-03-20`:

    ours     OA1,2027-02-01,2027-03-27,1234567,LHR 07:00 EDI 08:20
    partner  PX1,2027-02-01,2027-03-20,1234567,LHR 07:00 EDI 08:20
             PX3,2027-02-01,2027-03-20,1234567,LHR 20:00 EDI 21:20

- Right: one cancel of PX3 until 2027-03-20, by rule 4. OA1 is PX1's on every date that's loaded.
  It's the answer if ours ends on 2027-03-20.
- Got: a cancel until 2027-03-19, and on 2027-03-20 a retime of PX3 to `LHR 07:00+1 EDI 08:20+1`.
  That's sold twice as soon as the partner loads PX1 for 2027-03-21.

**4. A short window turns a split flight's long move into a change of stops.** Everything here is 18
hours later. With `--from 2027-02-08 --until 2027-02-13`:

    ours     OA1,2027-02-07,2027-02-28,7,LHR 13:30 EDI 15:30 / EDI 18:00 BFS 20:30
             OA2,2027-02-07,2027-02-28,7,BFS 22:30 MAN 01:00+1
    partner  PX1,2027-02-06,2027-02-27,6,LHR 19:30 EDI 21:30
             PX2,2027-02-07,2027-02-28,7,EDI 00:00 BFS 02:30 / BFS 04:30 MAN 07:00

- Right: retime PX1 on 2027-02-13 to `LHR 13:30+1 EDI 15:30+1`. Without a window, PX1 and PX2 get one
  retime each, and the ticket says that a period is written for just its dates in the window.
- Got: `stops`, to `LHR 13:30+1 EDI 15:30+1 / EDI 18:00+1 BFS 20:30+1`, which takes PX2's leg. Other
  such inputs get a needless `add` too. It's rare: 5 of about 200,000 drawn moves.

**5. The second check of a window can be refused.** With `--local operating --until 2027-03-27`:

    ours     OA1,2027-03-01,2027-04-27,1234567,LHR 01:30 EDI 03:20
             OA2,2027-03-01,2027-04-27,1234567,LHR 20:00 EDI 21:20
    partner  PX1,2027-03-01,2027-03-27,1234567,LHR 01:30 EDI 03:20

- Right: the first check accepts our file and adds NEW-OA2. So after `apply`, the same check finds
  nothing, as the ticket and rule 12 say.
- Got: exit 2 from the second check, with "OA1 on 2027-03-28: the clocks at LHR skip 01:30".

### Known gaps that could hurt, for the owner to decide
- **`apply` can't cope with rows until 9999,** though `check --until` now can. Forty such flights are
  checked at once, and applying their 37 corrections takes 14 s and 10.5 GB. That grows with each
  number, so a real airline's corrections can't be applied.
- **`--from` alone doesn't help such rows.** Three flights took 1.6 GB. One that lands after midnight
  is refused: "OA1 on 9999-12-31: a time is outside the years 0 to 9999".
- **Last month's number isn't used once our file has dropped last month.** If PX1 is listed only in
  January, and OA1 only from February with the same route and times, the add is NEW-OA1. The ticket
  asks for the usual number "even if the flight was last sold before the window".
- **A clock table that has run out gives wrong retimes, with no warning.** With a table whose last row
  is in October 2027, a right April 2028 is retimed by an hour.
- **A slip in an agreement cancels a flight.** With OA01 for OA1, PX1 is canceled on every date, and
  nothing says that our file has no OA01.
- **A joined flight can lose a leg when it's only retimed.** A joined LHR-EDI-LHR-EDI that moves by 3
  hours gets `stops` and an `add`. So does a joined LHR-EDI-MAN whose second aircraft moves by 14.
