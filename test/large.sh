#!/bin/sh
# Runs the example's contract on a month of daily time sheets for 100,000 workers: 2.6 million rows.
set -eu
example=$(dirname "$0")/../example
cp "$example/contract.txt" "$example/payroll.sh" .

# Printing this many slips is left to slow/printed.sh.
if [ "${1:-}" != printed ]; then sed -i '/^document /d; /> slip$/d' contract.txt payroll.sh; fi

mkdir sheets
awk 'BEGIN {
  for (line = 1; line <= 500; line++) {
    file = "sheets/line-" line ".csv"
    print "period,day,worker,name,hours,earned" > file
    for (seat = 0; seat < 200; seat++) for (day = 1; day <= 26; day++)
      print "2027-01," day "," (10000 + line * 200 + seat) ",Seat " seat ",8.5,480.25" > file
    close(file)
  }
}'

code=0
"$PROGRAM" --contract contract.txt --release january ./payroll.sh 317 > report || code=$?
[ "$code" = 1 ]
[ ! -e january ]
grep -qx '    everyone in sheets/line-317.csv:' report
[ "$(grep -c ', at sheets/' report)" = 200 ]
grep -q 'a difference of 2497300.00$' report

"$PROGRAM" --contract contract.txt --release january ./payroll.sh > report
grep -qx 'ACCEPTED: 100,000 workers, 100,000 slips, 0 exceptions' report
diff -r out january/outputs/out
