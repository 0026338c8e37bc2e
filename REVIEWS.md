# Reviews

## 2027-01-07, at 727d2d3
Tried on the built program:
- Odd worker numbers, file names and CSV: slashes, case, Bengali, Latin-1, BOMs, CRs and stray quotes.
- Links, pipes, old files moved in, sheets changed during a run, odd release paths, and permissions.
- Late, hung and outside writers, signals, a kill and then a restart, and one addup inside another.
- 1,500 generated runs with known answers, good and bad. All got the right verdict.
- 2.6 million rows, 100,000 documents, 100,000 sheets and a 3 GB document. None took over 10 seconds.

### Bugs, worst first
**1. A rejected run's printed slips are released by the next run.** The clerk mends the pay and runs
again, while the spooler still has the first job. With the default options:

    mkdir out
    printf 'worker,pay\n1,10.00\n' > sheet.csv
    printf '%s\n' 'input sheets sheet.csv' 'output slips out/slips.csv' \
      'each slips.pay = sheets.pay' 'document out/slip-*.pdf for slips' > contract
    echo 'printf "worker,pay\n1,$1\n" > out/slips.csv; echo "pay $1" > job$2' > pay
    # The spooler takes 4 seconds for each job.
    for j in 1 2; do until [ -e job$j ]; do sleep 0.1; done; sleep 4; cat job$j > out/slip-1.pdf; done &
    addup --contract contract --release january sh pay 99.00 1
    addup --contract contract --release january sh pay 10.00 2

- Right: release the slip for 10.00, or nothing. SPEC.md says that a file left from an earlier run never
  satisfies the contract. README.md's "Two things can get a wrong run released" doesn't have this case,
  and it offers `for TABLE` as the cure for a slow spooler.
- Seen: the first run is rejected, as it should be. The second is ACCEPTED without a warning, and
  january/ has a table that says 10.00 and a slip that says `pay 99.00`.

**2. A release can be open to a user who couldn't read the outputs.** Make a folder ../pub with the
default access list `u::rwx,u:1234:r-x,g::r-x,m::r-x,o::r-x`. Have a good run write out/slips.csv with
mode 0640 and no access list, so that user 1234, who isn't in its group, can't read it. Use
`--release ../pub/rel`.

- Right: user 1234 can't read the release. NOTES.md says that it's as private as the most private output.
  Under another group's set-group-ID folder, the same output is released as 0600.
- Seen: ACCEPTED. The released slips.csv has `u:1234:r-x` with the mask `r--`, and each folder of the
  release lets that user in. This was read from the access lists, and not tried as that user.

**3. Wrapping one addup in another can take files out of an earlier release.** Beside a copy of example/,
write this contract as `outer`:

    input sheets example/sheets/line-*.csv
    output slips example/january/outputs/out/slips.csv
    output exceptions example/january/outputs/out/exceptions.csv

Run this, and then run it again with `--release b`:

    addup --contract outer --release a sh -c \
      'cd example && addup --contract contract.txt --release january ./payroll.sh'

- Right: example/january stays whole. Rule 7 in NOTES.md says that no earlier release is ever changed,
  and NOTES.md allows one addup to wrap others.
- Seen: the second run moves both tables into .addup/earlier-1, which clerks clear out, and is then
  rejected. example/january still has its ACCEPTED receipt, but no slips.csv or exceptions.csv.

**4. `--timeout` cuts `--linger` short, and the report blames the program.** Use `--timeout 1s --linger
10s`, with a program that exits with 0 at once and leaves a child that writes good slips after 2 seconds.

- Right: accepted. By step 2 in README.md, the program gets `--timeout`, and processes that it leaves
  behind get `--linger`.
- Seen: rejected after 1 second, with "the program was stopped after 1s".

### Known gaps, for the owner to decide
README.md or NOTES.md names or implies each of these. Each was tried, and the run was ACCEPTED.
- A/12 has a slip, A-12 is an exception, and slip-A-12.pdf was printed for A-12. It's released as A/12's.
- A sheet is saved as 2.CSV, under `sheets/*.csv`. If the pay program skips it too, its line goes unpaid.
- Only the working folder is private (0700), and the release goes outside it. Anyone can read the release.
- The time sheets are private and the outputs aren't. Anyone can read the exceptions' names in the receipt.
- A spooler closes a document half written, and pauses for longer than `--settle`. The half is released.

The owner has already allowed these in tickets. They were tried too, and can still hurt:
- A sheet and its copy with CRLF line ends double the pay. A sheet cut at the end of a row loses workers.
- Two ditto marks in another input, such as advances, give one worker's amount to another. One in a time
  sheet's heading and one in its first row lose that row's worker.
- Two workers' documents are swapped, or every worker is an exception.
- Without `for TABLE`, a spooler that pauses gets only its first documents released.
- A run that writes nothing is accepted for the work of a run in a folder below it.

## 2027-01-07, at ff1f904
A second review of the same code, so the bugs above are still open. Tried on the built program:
- Contracts with a BOM, CRs or a mistyped table, and ones that are cut short or piped in. Huge durations.
- What the program inherits: arguments, variables, ignored signals, and closed, full or non-blocking streams.
- A terminal with Ctrl-Z and Ctrl-\, and 1,100 signals at random moments. No release was partial.
- Four runs racing for one release, 100 times. Just one won each time.
- A writer through mmap, tmpfs, a working folder that's renamed, a damaged .addup, and denied access.
- 9,710 odd file names. Each was released under the name that it was written with.
- The places and amounts in the reports of 600 generated runs, against a separate model. All agreed.
- Rejections of 500,000 workers, an open quote above a million rows, and a 4.6 GB document.

### Bugs, worst first
Each starts in a new folder, with the default options:

    mkdir out
    printf 'worker,pay\n1,10.00\n' > sheet.csv
    printf '%s\n' 'input sheets sheet.csv' 'output slips out/slips.csv' > contract

**5. A killed run's own process lives on, and the next run releases its slips.** This takes a SIGKILL to
both of addup's processes, which are what `pidof /path/to/addup` lists. A kill of addup's process group
does no harm. The result is that of bug 1, with no spooler.

    echo 'document out/slip-*.pdf for slips' >> contract
    echo '(sleep $2; echo $1 > out/slip-1.pdf) & cp sheet.csv out/slips.csv; wait' > pay
    addup --contract contract --release january sh pay wrong 2 &
    sleep 1.5; kill -9 $(pgrep -P $!) $!; wait
    addup --contract contract --release january sh pay right 0

- Right: release the slip that says `right`, or nothing. By SPEC.md, an earlier run's file never
  satisfies the contract. README.md warns only of writers that the pay program didn't start.
- Seen: ACCEPTED without a warning, and the released slip says `wrong`.

**6. A pay program that locks its working folder hangs.** That's one way to keep two pay runs apart.

    addup --contract contract --release january flock . cp sheet.csv out/slips.csv

- Right: accepted, since the command works by itself and its outputs add up, or else a message about the
  lock. README.md says that addup locks the folder, but not that this shuts out the program too.
- Seen: nothing was printed for 70 seconds, and then it was stopped by a signal. With `flock -n`, the run
  is rejected with "the program exited with status 1".

**7. The first clerk to run addup in a shared folder shuts the others out.** Give `.` and out/ the mode
2775 and the clerks' group. One clerk, with the usual umask of 022, wraps `cp sheet.csv out/slips.csv`.
Remove out/slips.csv, and have another clerk do the same, with a new release.

- Right: accepted. The second clerk can run the command by itself, and NOTES.md expects several users,
  as each earlier-N "is private to the user who made it".
- Seen: exit code 2 and ".addup/clock: access is denied". A umask of 077 fails too, and 002 works. This
  was tried as one user, by giving .addup to user 1234 and then running with no capabilities.

**8. A new output that has been through `tar` is often called stale.**

    addup --contract contract --release january sh -c \
      'sleep 0.3; cp sheet.csv slips.csv; tar -c slips.csv | tar -C out -x'

- Right: accepted. The output and the file that it's a copy of were both made in this run, so it isn't
  NOTES.md's "copy that keeps its old time". tar only drops the fraction of a second.
- Seen: 14 of 20 such runs were rejected, with "out/slips.csv: is left from before this run".

**9. Naming many time sheets one by one takes minutes.** NOTES.md gives that as the way to notice one
that never arrived. With a sheet for each of 10,000 workers:

    mkdir s
    for i in $(seq 2 10000); do
      printf 'worker\n%s\n' $i > s/$i.csv; echo "input sheets s/$i.csv"
    done >> contract
    addup --contract contract --release january sh -c '(echo worker; seq 10000) > out/slips.csv'

- Right: seconds. The same sheets under `s/*.csv` take 1.6 seconds.
- Seen: accepted after about two minutes. 3,000 sheets take 10 seconds.

**10. After a signal at the very end of the start, the pay program is still run.** That moment is short
unless the disk stalls, so strace makes it stall here:

    echo old > out/slips.csv
    strace -f -o trace -e inject=unlinkat:delay_enter=2s:when=5 \
      addup --contract contract --release january cp sheet.csv out/slips.csv &
    sleep 1; kill $(pgrep -P $!); wait

- Right: the program isn't run, and out/slips.csv says `old`. NOTES.md says that earlier outputs are put
  back if the start is interrupted.
- Seen: the program was started a second after the signal, and wrote its slips. The earlier output stayed
  in .addup. addup said "interrupted", and released nothing.

### Gaps, for the owner to decide
Each was tried, and the run was ACCEPTED without a warning.
- The contract has `input sheet line3.csv`, with `sheet` for `sheets`. That makes a table which no rule
  uses, so the program can skip that whole sewing line. The receipt still lists its sheet as an input.
- A process that the program left behind crashes halfway through a document. The half is released.
- `adv/a.csv` has a copy, `adv/a (1).csv`, under `input advances adv/*.csv`. The advance is deducted twice.
- A worker's number has a zero-width space after it in one row. They count as two, and get two slips.
- The contract is cut short within its last line, leaving `total slips.pay >= 30`. What's left is used.
- A comment in the contract ends with a carriage return alone. The rule after it is never checked.
- An input is changed while the program runs, and changed back before it ends.
- Two documents are named josé.pdf and josè.pdf in Latin-1. The receipt gives both one name, which neither
  has, so `sha256sum -c` can't check them.
