#!/bin/sh
# Runs the built program, $PROGRAM, on the example refinery. It starts in an empty folder.
set -e
refinery="$(dirname "$0")/../examples/refinery.json"

"$PROGRAM" balance "$refinery" > report
grep -q '^Throughput (%) *100.0$' report

"$PROGRAM" plan "$refinery" --save calendar.csv --daily daily.csv > planned
"$PROGRAM" assess "$refinery" calendar.csv > assessed
cmp planned assessed
grep -q '^This calendar saves [0-9,]* (1\.9%) against cleaning every 154 days' planned

# The rules, as a user would check them in the daily file. There's one crew, E3 and E6 have no
# bypass, and the furnace can give 25 MW.
awk -F, '
  function complain(problem) { print $1 ": " problem; failed = 1 }
  NR == 1 { next }
  $2 ~ /\+/ { complain("two cleanings at once") }
  $2 ~ /E3|E6/ && ($1 < "2028-09-04" || $1 > "2028-09-19") { complain("cleaned with no bypass") }
  $8 > 25 { complain("the furnace is over its capacity") }
  $9 - $10 > 0.0001 || $10 - $9 > 0.0001 { complain("the heat does not balance") }
  END { exit failed || NR != 1097 }
' daily.csv

# README.md's replan on 10 March.
booked="$(dirname "$0")/../examples/booked.csv"
sed -e 's/2027-02-01/2027-03-10/' \
  -e 's/"crews"/"notice_days": 30, "blackouts": [{"first": "2027-06-15", "last": "2027-07-15"}], &/' \
  "$refinery" > march.json
"$PROGRAM" plan march.json --booked "$booked" --save march.csv > planned
"$PROGRAM" assess march.json march.csv --booked "$booked" > assessed
cmp planned assessed
grep -q '^Next: clean E4A, starting 2027-07-16\.$' planned
grep -q '^E7  *2027-03-08  2027-03-13 .* under way$' planned
grep -q '^E5  *2027-04-02  2027-04-07 .* booked$' planned

# README.md's plan within a budget.
"$PROGRAM" plan "$refinery" --budget 800000 --save within.csv > planned
"$PROGRAM" assess "$refinery" within.csv --budget 800000 > assessed
cmp planned assessed
grep -q '^Cleanings use 800,000 of the budget of 800,000\.$' planned
grep -q '^This calendar saves [0-9,]* (2\.2%) against cleaning every 238 days' planned
grep -q '^Cleaning every 238 days runs out of money, and leaves out 5 cleanings\.$' planned
