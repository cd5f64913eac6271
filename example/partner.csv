flight,from,until,days,legs
PX701,2027-03-01,2027-04-30,1234567,LHR 10:00 JFK 13:00
PX702,2027-03-01,2027-03-12,1...5..,JFK 21:00 LHR 09:00+1
PX715,2027-03-01,2027-03-25,1..4...,LHR 21:00 SIN 18:00+1 / SIN 19:30+1 SYD 06:30+2
PX730,2027-03-01,2027-03-27,123456.,MAN 07:00 LHR 08:05
