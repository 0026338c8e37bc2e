#!/bin/sh
# Has a process that the program didn't start hold a file open, as a spooler would.
set -eu
. "$(dirname "$0")/lib/factory.sh"

mkfifo request reply finish
ask_spooler='echo > request; read _ < reply'

# The spooler writes nothing for far longer than --settle, so only its open file gives it away.
timeout 60 sh -c "read _ < request; { $line_1; echo > reply; sleep 1; $line_2; } > out/slips.csv" &
expect 0 ACCEPTED sh -c "$ask_spooler"
wait

timeout 60 sh -c "read _ < request; { $all_slips; echo > reply; read _ < finish; } > out/slips.csv" &
expect 1 'out/slips.csv: is still being written' --linger 300ms sh -c "$ask_spooler"

# That spooler now holds an earlier run's file, and has no way into the next run's.
expect 0 ACCEPTED sh -c "$all_slips > out/slips.csv"
echo > finish
wait

# A time sheet that's still being copied in may lack its last workers.
exec 3>> sheets/2.csv
expect 2 'sheets/2.csv: is still being written' true
