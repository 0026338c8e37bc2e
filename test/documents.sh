#!/bin/sh
# Has a real spooler print a document for each worker, in a small factory and in one of 10,000.
set -eu
. "$(dirname "$0")/lib/factory.sh"

echo 'document out/slip-*.pdf for slips' >> contract
echo 'for worker in $(seq "$1" "$2"); do echo "$worker" > "out/slip-$worker.pdf"; done' > print
write_slips="$all_slips > out/slips.csv"

expect 1 '3 (Mou): no out/slip-3.pdf' --linger 1s \
  sh -c "$write_slips; sh print 1 2; mkdir out/slip-3.pdf"
rmdir out/slip-3.pdf
expect 1 'the same bytes: out/slip-2.pdf and out/slip-3.pdf' --all-clear \
  sh -c "$write_slips; sh print 1 2; ln out/slip-2.pdf out/slip-3.pdf"

# A/12's slip is slip-A-12.pdf, which can't be A-12's as well.
printf 'worker,name,pay\nA/12,Joy,1.00\n' > sheets/3.csv
with_slash="$write_slips; sh print 1 3; echo A/12,1.00 >> out/slips.csv"
expect 1 'A/12 (Joy): no out/slip-A-12.pdf' --linger 1s sh -c "$with_slash"
with_slash="$with_slash; echo Joy > out/slip-A-12.pdf"
expect 0 'ACCEPTED: 4 workers' --all-clear sh -c "$with_slash"
diff -r out released/outputs/out
echo A-12,Shila,1.00 >> sheets/3.csv
expect 1 "A-12 (Shila): out/slip-A-12.pdf would be another worker's too" \
  sh -c "$with_slash; echo A-12,1.00 >> out/slips.csv"

# The spooler starts late, and pauses for far longer than --settle.
{ echo worker,name,pay; seq -f '%.0f,Joy,1.00' 4 10000; } > sheets/3.csv
write_slips="{ $all_slips; seq -f '%.0f,1.00' 4 10000; } > out/slips.csv"
mkfifo request
timeout 60 sh -c 'read _ < request; sleep 0.5; sh print 1 9000; sleep 0.5; sh print 9001 10000' &
expect 0 'ACCEPTED: 10,000 workers' sh -c "$write_slips; echo > request"
wait
diff -r out released/outputs/out
[ "$(grep -c '  out/slip-' released/RECEIPT.txt)" = 10000 ] || die "the receipt lacks documents"

# The next run leaves out a sewing line, for which the last run's documents won't do.
expect 1 '10000 (Joy): no out/slip-10000.pdf' --linger 1s sh -c "$write_slips; sh print 1 9940"
[ "$(grep -c ': no out/slip-' report)" = 60 ] || die "expected 60 workers to be named"

# The example prints a slip for each worker who is paid, and requires it.
example=$(dirname "$0")/../example
mkdir example
cd example
cp -r "$example/contract.txt" "$example/payroll.sh" "$example/sheets" .
mv contract.txt contract
expect 0 '`document out/slip-*.txt for slips` holds' ./payroll.sh
