#!/bin/sh
# Retimes February for 2,000 daily flights whose rows run until 9999. That takes a few milliseconds.
# The time limit stops a program that goes through every date before it fills the memory.
set -eu

awk 'BEGIN {
  was = "LHR 08:00 EDI 09:20"; now = "LHR 08:30 EDI 09:50"
  print "flight,from,until,days,legs" > "partner.csv"
  print "flight,from,until,days,legs" > "expected.csv"
  print "action,flight,from,until,days,was,now" > "corrections.csv"
  for (i = 1000; i < 3000; i++) {
    print "P" i ",2027-01-01,9999-12-31,1234567," was > "partner.csv"
    print "retime,P" i ",2027-02-01,2027-02-28,1234567," was "," now > "corrections.csv"
    print "P" i ",2027-01-01,2027-01-31,1234567," was > "expected.csv"
    print "P" i ",2027-02-01,2027-02-28,1234567," now > "expected.csv"
    print "P" i ",2027-03-01,9999-12-31,1234567," was > "expected.csv"
  }
}'

timeout 5 "$PROGRAM" apply partner.csv corrections.csv > corrected.csv
diff expected.csv corrected.csv

code=0
timeout 5 "$PROGRAM" apply corrected.csv corrections.csv 2> refusal || code=$?
test "$code" = 2
grep -q "corrections.csv:2: P1000 on 2027-02-01 isn't published" refusal
