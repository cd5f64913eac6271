flight,operated_by,from,until,days,between
PX701,OA1,2027-03-01,9999-12-31,1234567,
PX715,OA15,2027-03-01,2027-03-27,1..4...,LHR SIN
