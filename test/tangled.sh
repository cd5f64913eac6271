#!/bin/sh
# A year of the flights that are hardest to pair, 500 daily ones of each kind: a long move, a second
# leg without its +1, a reroute over a leg that another flight can't reach, and a shared first leg.
set -eu

awk 'function row(file, number, legs) {
  gsub(/#/, sprintf("%03d", i), legs)
  print number i ",2027-01-01,2027-12-31,1234567," legs > (file ".csv")
}
BEGIN {
  print "stations,from_utc,offset" > "clocks.csv"
  print "flight,from,until,days,legs" > "operating.csv"
  print "flight,from,until,days,legs" > "partner.csv"
  for (i = 0; i < 500; i++) {
    for (s = 0; s < 13; s++) printf "%c%03d,,+00:00\n", 65 + s, i > "clocks.csv"
    row("operating", "AM", "A# 22:00 B# 23:00")
    row("partner", "MOVED", "A# 08:00 B# 09:00")
    row("operating", "AE", "C# 21:00 D# 10:00+1 / D# 11:30+1 E# 19:30+1")
    row("partner", "EARLY", "C# 21:00 D# 10:00+1 / D# 11:30 E# 19:30")
    row("operating", "AR", "F# 06:00 G# 07:00 / G# 08:00 H# 09:00")
    row("operating", "AL", "I# 09:00 G# 10:00")
    row("partner", "REROUTED", "F# 06:00 H# 07:30")
    row("partner", "LATE", "I# 09:00 G# 10:00 / G# 11:00 H# 12:00")
    row("operating", "AN", "J# 06:00 K# 07:00 / K# 08:00 L# 09:00")
    row("operating", "AS", "J# 06:00 K# 07:00 / K# 08:10 M# 09:00")
    row("partner", "SHARED", "J# 06:00 K# 07:00 / K# 08:30 M# 09:20")
  }
}'

code=0
"$PROGRAM" check operating.csv partner.csv --clocks clocks.csv --csv > corrections.csv || code=$?
test "$code" = 1
for kind in retime,MOVED retime,EARLY stops,REROUTED stops,LATE retime,SHARED add,NEW-AN; do
  test "$(grep -c "^$kind[0-9]*,2027-01-01,2027-12-31,1234567," corrections.csv)" = 500
done
test "$(wc -l < corrections.csv)" = 3001

"$PROGRAM" apply partner.csv corrections.csv > corrected.csv
"$PROGRAM" check operating.csv corrected.csv --clocks clocks.csv
