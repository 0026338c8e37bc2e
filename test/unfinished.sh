#!/bin/sh
# Checks that what a real run leaves behind can't get into the next run's release.
set -eu
. "$(dirname "$0")/lib/factory.sh"

echo 'document out/summary.txt' >> contract
honest="$all_slips > out/slips.csv; echo right > out/summary.txt"

# Both of the wrapper's processes are killed, so the program's child lives on.
mkfifo finish
"$PROGRAM" --contract contract --release released sh -c \
  'timeout 60 sh -c "read _ < finish; echo wrong > out/summary.txt" & echo $PPID > pid; wait' \
  > report 2>&1 &
wrapper=$!
eventually [ -s pid ] || die "the program never started"
kill -STOP $wrapper
kill -KILL "$(cat pid)" $wrapper
wait $wrapper 2> /dev/null || true
trap '[ ! -p finish ] || timeout 5 sh -c "echo > finish"' EXIT
expect 2 --all-clear sh -c "$honest"

echo > finish
rm finish
eventually [ -s out/summary.txt ] || die "the killed run's process wrote nothing"
expect 0 ACCEPTED --all-clear sh -c "$honest"
[ "$(cat released/outputs/out/summary.txt)" = right ] || die "the killed run's file was released"
expect 0 ACCEPTED sh -c "$honest"

# A program that can't be started leaves nothing behind, and doesn't use up an all-clear.
printf '#!/no/such/shell\n' > broken
chmod +x broken
expect 1 "couldn't be run" ./broken
expect 1 "out/summary.txt: wasn't written" sh -c "$all_slips > out/slips.csv"
expect 1 "couldn't be run" --all-clear ./broken
expect 2 --all-clear sh -c "$honest"

# A program may clear out .addup, mark and all.
expect 0 ACCEPTED --all-clear sh -c "rm -r .addup; $honest"
! grep -q all-clear report || die "it warned of a mark that's gone"
