#!/bin/sh
# Runs real pay programs that fail, hang or leave processes behind.
set -eu
. "$(dirname "$0")/lib/factory.sh"

has_ended() { ! kill -0 "$(cat "$1")" 2> /dev/null; }

expect 0 'ACCEPTED: 3 workers' sh -c "$all_slips > out/slips.csv"
expect 1 'everyone in sheets/2.csv' sh -c "$line_1 > out/slips.csv"
expect 1 'was killed by signal 9' sh -c "$all_slips > out/slips.csv; kill -9 \$\$"
expect 2 "can't run \`no-such-payroll\`" no-such-payroll

# The program may be kept in the working folder.
printf '#!/bin/sh\n%s > out/slips.csv\n' "$all_slips" > payroll
chmod +x payroll
expect 0 ACCEPTED ./payroll

# The program gets its own options and the wrapper's input.
sh -c "$all_slips" | expect 0 ACCEPTED -- sh -c '[ "$1" = --linger ] && cat > out/slips.csv' sh --linger

# It gets the wrapper's other open files too, such as the pipe that a shell makes for <(...).
sh -c "$all_slips" | expect 0 ACCEPTED sh -c 'cat /dev/fd/3 > out/slips.csv' 3<&0 < /dev/null

# A writer that left the session, and doesn't have the file open yet, is waited for.
expect 0 ACCEPTED sh -c "$line_1 > out/slips.csv; setsid sh -c 'sleep 1; $line_2 >> out/slips.csv' &"

# So is one that spoils a file which was right when the program exited.
expect 1 'more than one slip' sh -c "$all_slips > out/slips.csv; (sleep 1; $line_2 >> out/slips.csv) &"

# A process that never ends is killed, and it may have had more to write.
expect 1 'still running after 200ms' --linger 200ms \
  sh -c "$all_slips > out/slips.csv; setsid sleep 100 & echo \$! > pid"
has_ended pid || die "a leftover process survived"

# A program that answers the timeout's signal by exiting with 0 hasn't succeeded.
expect 1 'stopped after 1s' --timeout 1s \
  sh -c "trap 'exit 0' TERM; $all_slips > out/slips.csv; sleep 100 & wait"

# Stopping or killing the wrapper ends the program's processes too.
for signal in TERM KILL; do
  rm -f pid
  "$PROGRAM" --contract contract --release released --all-clear \
    sh -c 'setsid sleep 100 & echo $! > pid; wait' > report 2>&1 &
  wrapper=$!
  eventually [ -s pid ] || die "$signal: the program never started"
  kill -$signal $wrapper
  if wait $wrapper 2> /dev/null; then die "$signal: the wrapper exited with 0"; fi
  eventually has_ended pid || die "$signal: a process survived"
done
