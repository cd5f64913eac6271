stations,from_utc,offset
LHR MAN,2026-10-25 01:00,+00:00
LHR MAN,2027-03-28 01:00,+01:00
LHR MAN,2027-10-31 01:00,+00:00
JFK,2026-11-01 06:00,-05:00
JFK,2027-03-14 07:00,-04:00
JFK,2027-11-07 06:00,-05:00
SYD,2026-10-03 16:00,+11:00
SYD,2027-04-03 16:00,+10:00
SYD,2027-10-02 16:00,+11:00
SIN,,+08:00
BKK,,+07:00
