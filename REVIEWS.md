# Reviews

## 2027-01-07, at 727d2d3
Tried on the built program:
- Odd worker numbers, file names and CSV: slashes, case, Bengali, Latin-1, BOMs, CRs and stray quotes.
- Links, pipes, old files moved in, sheets changed during a run, odd release paths, and permissions.
- Late, hung and outside writers, signals, a kill and then a restart, and one addup inside another.
- 1,500 generated runs with known answers, good and bad. All got the right verdict.
- 2.6 million rows, 100,000 documents, 100,000 sheets and a 3 GB document. None took over 10 seconds.

### Bugs, worst first
**1. A rejected run's printed slips are released by the next run.** The clerk mends the pay and runs
again, while the spooler still has the first job. With the default options:

    mkdir out
    printf 'worker,pay\n1,10.00\n' > sheet.csv
    printf '%s\n' 'input sheets sheet.csv' 'output slips out/slips.csv' \
      'each slips.pay = sheets.pay' 'document out/slip-*.pdf for slips' > contract
    echo 'printf "worker,pay\n1,$1\n" > out/slips.csv; echo "pay $1" > job$2' > pay
    # The spooler takes 4 seconds for each job.
    for j in 1 2; do until [ -e job$j ]; do sleep 0.1; done; sleep 4; cat job$j > out/slip-1.pdf; done &
    addup --contract contract --release january sh pay 99.00 1
    addup --contract contract --release january sh pay 10.00 2

- Right: release the slip for 10.00, or nothing. SPEC.md says that a file left from an earlier run never
  satisfies the contract. README.md's "Two things can get a wrong run released" doesn't have this case,
  and it offers `for TABLE` as the cure for a slow spooler.
- Seen: the first run is rejected, as it should be. The second is ACCEPTED without a warning, and
  january/ has a table that says 10.00 and a slip that says `pay 99.00`.

**2. A release can be open to a user who couldn't read the outputs.** Make a folder ../pub with the
default access list `u::rwx,u:1234:r-x,g::r-x,m::r-x,o::r-x`. Have a good run write out/slips.csv with
mode 0640 and no access list, so that user 1234, who isn't in its group, can't read it. Use
`--release ../pub/rel`.

- Right: user 1234 can't read the release. NOTES.md says that it's as private as the most private output.
  Under another group's set-group-ID folder, the same output is released as 0600.
- Seen: ACCEPTED. The released slips.csv has `u:1234:r-x` with the mask `r--`, and each folder of the
  release lets that user in. This was read from the access lists, and not tried as that user.

**3. Wrapping one addup in another can take files out of an earlier release.** Beside a copy of example/,
write this contract as `outer`:

    input sheets example/sheets/line-*.csv
    output slips example/january/outputs/out/slips.csv
    output exceptions example/january/outputs/out/exceptions.csv

Run this, and then run it again with `--release b`:

    addup --contract outer --release a sh -c \
      'cd example && addup --contract contract.txt --release january ./payroll.sh'

- Right: example/january stays whole. Rule 7 in NOTES.md says that no earlier release is ever changed,
  and NOTES.md allows one addup to wrap others.
- Seen: the second run moves both tables into .addup/earlier-1, which clerks clear out, and is then
  rejected. example/january still has its ACCEPTED receipt, but no slips.csv or exceptions.csv.

**4. `--timeout` cuts `--linger` short, and the report blames the program.** Use `--timeout 1s --linger
10s`, with a program that exits with 0 at once and leaves a child that writes good slips after 2 seconds.

- Right: accepted. By step 2 in README.md, the program gets `--timeout`, and processes that it leaves
  behind get `--linger`.
- Seen: rejected after 1 second, with "the program was stopped after 1s".

### Known gaps, for the owner to decide
README.md or NOTES.md names or implies each of these. Each was tried, and the run was ACCEPTED.
- A/12 has a slip, A-12 is an exception, and slip-A-12.pdf was printed for A-12. It's released as A/12's.
- A sheet is saved as 2.CSV, under `sheets/*.csv`. If the pay program skips it too, its line goes unpaid.
- Only the working folder is private (0700), and the release goes outside it. Anyone can read the release.
- The time sheets are private and the outputs aren't. Anyone can read the exceptions' names in the receipt.
- A spooler closes a document half written, and pauses for longer than `--settle`. The half is released.

The owner has already allowed these in tickets. They were tried too, and can still hurt:
- A sheet and its copy with CRLF line ends double the pay. A sheet cut at the end of a row loses workers.
- Two ditto marks in another input, such as advances, give one worker's amount to another. One in a time
  sheet's heading and one in its first row lose that row's worker.
- Two workers' documents are swapped, or every worker is an exception.
- Without `for TABLE`, a spooler that pauses gets only its first documents released.
- A run that writes nothing is accepted for the work of a run in a folder below it.
