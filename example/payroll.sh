#!/bin/sh
# A stand-in for the pay slip program. Give it a line's number, and it skips that line and still
# exits with 0.
set -eu
mkdir -p out
awk -F, -v skipped="sheets/line-${1:-none}.csv" '
  function money(cents) { return sprintf("%d.%02d", cents / 100, cents % 100) }
  FNR == 1 || FILENAME == skipped { next }
  !($3 in hours) { workers[++count] = $3; names[$3] = $4 }
  { period = $1; hours[$3] += $5; cents[$3] += int($6 * 100 + 0.5) }
  END {
    print "period,worker,hours,gross,deductions,net" > "out/slips.csv"
    print "worker,held,reason" > "out/exceptions.csv"
    print "worker,amount" > "out/bank.csv"
    for (i = 1; i <= count; i++) {
      worker = workers[i]; gross = cents[worker]; deductions = int(gross / 20)
      if (worker == 2002) {
        print worker "," money(gross) ",no bank account yet" > "out/exceptions.csv"
        continue
      }
      net = money(gross - deductions)
      print period "," worker "," hours[worker] "," money(gross) "," money(deductions) "," net > "out/slips.csv"
      print worker "," net > "out/bank.csv"
      slip = "out/slip-" worker ".txt"
      print "Pay slip for " period "\n" worker " " names[worker] "\nNet pay: " net > slip
      close(slip)
    }
  }' sheets/line-*.csv
