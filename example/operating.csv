flight,from,until,days,legs
OA1,2027-03-01,2027-03-27,1234567,LHR 10:00 JFK 18:00
OA1,2027-03-28,2027-04-30,1234567,LHR 09:00 JFK 17:00
OA2,2027-03-02,2027-03-13,.2...6.,JFK 02:00 LHR 09:00
OA15,2027-03-01,2027-03-15,1..4...,LHR 21:00 SIN 10:00+1 / SIN 11:30+1 SYD 19:30+1
OA15,2027-03-18,2027-03-25,1..4...,LHR 21:00 BKK 08:30+1 / BKK 10:30+1 SYD 19:30+1
OA30,2027-03-01,2027-03-26,12345..,MAN 07:00 LHR 08:05
