#!/bin/sh
# A large airline's year: 2,000 daily flights of one or two legs, which is over a million dated legs
# on each side. A quarter are right, and the rest are retimed, rerouted or withdrawn.
set -eu

awk 'function at(m) { return sprintf("%02d:%02d+%d", m % 1440 / 60, m % 60, m / 1440) }
function leg(a, b, m) { return sprintf("S%02d %s S%02d %s", a, at(m), b, at(m + 90)) }
BEGIN {
  print "stations,from_utc,offset" > "clocks.csv"
  for (s = 0; s < 100; s++) printf "S%02d,,+02:00\n", s > "clocks.csv"
  print "flight,from,until,days,legs" > "operating.csv"
  print "flight,from,until,days,legs" > "partner.csv"
  print "flight,operated_by,from,until,days,between" > "agreement.csv"
  year = ",2027-01-01,2027-12-31,1234567,"
  for (i = 0; i < 2000; i++) {
    a = i % 40; c = 40 + int(i / 40); m = i * 37 % 1440; kind = i % 4
    flown = kind == 2 ? leg(a, c, m) : leg(a, 99, m) " / " leg(99, c, m + 150)
    if (kind != 3) print "A" i year flown > "operating.csv"
    print "P" i ",A" i ",2027-01-01,9999-12-31,1234567," > "agreement.csv"
    m += kind == 1 ? 137 : 120
    hub = kind < 2 ? 99 : 98
    print "P" i year leg(a, hub, m) " / " leg(hub, c, m + 150) > "partner.csv"
  }
}'

code=0
"$PROGRAM" check operating.csv partner.csv --clocks clocks.csv --csv > corrections.csv || code=$?
test "$code" = 1
for action in retime stops cancel; do
  test "$(grep -c "^$action,P[0-9]*,2027-01-01,2027-12-31,1234567," corrections.csv)" = 500
done
test "$(wc -l < corrections.csv)" = 1501

"$PROGRAM" apply partner.csv corrections.csv > corrected.csv
"$PROGRAM" check operating.csv corrected.csv --clocks clocks.csv

# The same flights under an agreement that runs until 9999.
set -- --clocks clocks.csv --agreement agreement.csv
code=0
"$PROGRAM" check operating.csv partner.csv "$@" --csv > agreed.csv || code=$?
test "$code" = 1
diff corrections.csv agreed.csv
"$PROGRAM" check operating.csv corrected.csv "$@"

# A window of those flights, whether their rows end with the year or in 9999.
sed 's/2027-01-01,2027-12-31/2027-02-08,2027-03-17/' corrections.csv > expected.csv
for file in operating partner; do sed 's/2027-12-31/9999-12-31/' $file.csv > open-$file.csv; done
check_window() {
  code=0
  "$PROGRAM" check "$@" --clocks clocks.csv --from 2027-02-08 --until 2027-03-17 --csv \
    > window.csv || code=$?
  test "$code" = 1
  diff expected.csv window.csv
}
check_window operating.csv partner.csv
check_window open-operating.csv open-partner.csv
check_window open-operating.csv open-partner.csv --agreement agreement.csv

# The partner still has January, and ours runs a month further.
sed 's/2027-01-01,2027-12-31/2027-02-01,2028-01-31/' operating.csv > later-operating.csv
check_window later-operating.csv partner.csv
