#!/bin/sh
# Runs the README's examples through the built program.
set -eu

example="$(dirname "$0")/../example"
check() { "$PROGRAM" check "$example/operating.csv" "$@" --clocks "$example/clocks.csv"; }

code=0
check "$example/partner.csv" --csv > fixes.csv || code=$?
test "$code" = 1
cut -d, -f1-5 fixes.csv > periods
diff - periods <<END
action,flight,from,until,days
retime,PX701,2027-03-14,2027-03-27,1234567
stops,PX715,2027-03-18,2027-03-25,1..4...
cancel,PX730,2027-03-06,2027-03-27,.....6.
END

"$PROGRAM" apply "$example/partner.csv" fixes.csv > corrected.csv
test "$(check corrected.csv)" = "The schedules agree."

code=0
check "$example/partner.csv" --agreement "$example/agreement.csv" > report || code=$?
test "$code" = 1

code=0
check "$example/partner.csv" --from 2027-03-08 --until 2027-03-17 > report || code=$?
test "$code" = 1

# Each command in the README prints just what's shown below it.
awk '/^    \$ / { is_example = 1 }
  /^[^ ]/ { is_example = 0; gap = "" }
  is_example && /^$/ { gap = "\n" }
  is_example && /./ { print gap substr($0, 5); gap = "" }' "$example/../README.md" > shown
test -s shown
mkdir out example
cp "$example"/*.csv example
ln -s "$PROGRAM" out/flightcheck
sed -n 's/^\$ //p' shown | while read -r command; do
  echo "\$ $command"
  sh -c "$command" 2>&1 || test $? = 1
done > printed
diff shown printed
