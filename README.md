# addup

A pay program can skip a whole sewing line and still report success. addup is a Linux command that runs
the pay program for you, and believes it only if its output files are fresh, complete and consistent with
the time sheets. You say what that means in a short file, called the contract. If the run adds up, addup
copies the outputs to a new folder, called the release, and you pay from there. If it doesn't, addup
releases nothing, and lists who and what is missing.

    addup --contract FILE --release FOLDER [options] PROGRAM [ARGUMENT...]

## Running a month's pay
Build addup once, with `stet release -o out/addup`. The folder example/ has three sewing lines' time
sheets, a small pay program and this contract:

    $ cd example
    $ cat contract.txt
    # The monthly pay run. Paths start from the folder that addup is run in.
    input  sheets      sheets/line-*.csv
    output slips       out/slips.csv
    output exceptions  out/exceptions.csv
    output bank        out/bank.csv

    document out/slip-*.txt for slips

    show sheets.name

    same  sheets.period slips.period
    each  slips.hours = payable.hours
    each  slips.gross = slips.net + slips.deductions
    each  rows(bank) = rows(slips)
    each  bank.amount = slips.net
    total sheets.earned = slips.gross + exceptions.held
    total rows(exceptions) <= 2

The first lines name the files that go in and those that have to come out, and the last ones say how they
have to agree. Every worker on the time sheets also has to have exactly one slip or one exception, which
is a row that says that the worker gets no slip this month.

Run addup in the folder that has the time sheets, and give it the command that you'd run without it. The
example's pay program skips the sewing line whose number it's given, and still exits with 0. addup
rejects that run:

    $ ../out/addup --contract contract.txt --release january ./payroll.sh 3
    REJECTED: nothing was released
      2 workers with no slip and no exception
        everyone in sheets/line-3.csv:
          3001 (Nasrin Khatun), at sheets/line-3.csv:2
          3002 (Joy Roy), at sheets/line-3.csv:3
      `each slips.hours = payable.hours` doesn't hold
        2 of the missing workers
      `total sheets.earned = slips.gross + exceptions.held` doesn't hold
        18090.75 against 12570.25, a difference of 5520.50

Put the fault right, here by leaving out the `3`, and run it again. addup first moves the rejected run's
files out of the way:

    $ ../out/addup --contract contract.txt --release january ./payroll.sh
    addup: moving 6 earlier outputs to .addup/earlier-1
    ACCEPTED: 6 workers, 5 slips, 1 exception
      no slip for 2002 (Mou Das), as declared at out/exceptions.csv:2
      `document out/slip-*.txt for slips` holds
      `same sheets.period slips.period` holds
      `each slips.hours = payable.hours` holds
      `each slips.gross = slips.net + slips.deductions` holds
      `each rows(bank) = rows(slips)` holds
      `each bank.amount = slips.net` holds
      `total sheets.earned = slips.gross + exceptions.held` holds
      `total rows(exceptions) <= 2` holds
    Released to january

The new folder january/ has the checked files under outputs/, and a RECEIPT.txt with the exceptions, the
rules and each file's checksum. **Pay only from that folder.** A release is never replaced, so give next
month's another name. If addup asks for `--all-clear`, read [After an unfinished run](#after-an-unfinished-run).

| Exit code | Meaning |
|-|-|
| 0 | The outputs were released. |
| 1 | The run was rejected, and the report says why. |
| 2 | The program wasn't run, as when the contract or a time sheet is bad, the release folder exists, or the last run is unfinished. |
| 3 | After the program started, a file or the report couldn't be read or written. The message says which. |

## The contract
A contract has one statement on each line. `#` starts a comment, and a name with spaces goes in quotes,
as in `sheets."Card No"`. Tables are CSV files with a heading row. Declare each before you use it.

| Line | Meaning |
|-|-|
| `input TABLE FILE` | Records that go in. The table `sheets` is required. |
| `output TABLE FILE` | Records that the program has to write. The table `slips` is required. |
| `document FILE` | Any other output, such as a PDF. It has to be fresh and not empty. |
| `document FILE for TABLE` | One such output for each worker in TABLE, whose number is in place of FILE's `*`. |
| `worker TABLE.COLUMN` | The column of worker numbers, if it isn't called `worker`. |
| `show sheets.COLUMN ...` | What the report shows beside a worker's number. |
| `total SUM = SUM` | The sums over all rows agree. You can also use `<=` and `>=`. |
| `each SUM = SUM` | The same, for each worker who is in any table that the rule mentions. |
| `same TABLE.COLUMN ...` | All these cells have the same text, such as the pay period. |
| `decimals N` | How many decimals the amounts have in the rules below. It starts at 2. |

- **One rule always applies:** every worker in `sheets` appears exactly once in `slips` or
  `exceptions`, and nobody else does. `exceptions` is optional, and may be an input, an output or both.
- **Every other input has to be used** by a `total`, `each`, `same` or `document FILE for TABLE` line, so
  that a mistyped `sheets` is refused. `total rows(TABLE) >= 1` keeps one that's only there for the receipt.
- **A SUM** is terms with ` + ` or ` - ` between them. A term is `TABLE.COLUMN`, a number, `rows(TABLE)`
  or `workers(TABLE)`, which counts different worker numbers. A rule that counts uses whole numbers.
- **`payable`** is a table of the rows in `sheets` whose workers aren't exceptions.
- **A FILE** is below the folder that you run addup in. Its last name may have one `*`, which has to
  match at least one file, unless its line has `for TABLE`. To give a table more files, repeat its line.

## A document for each worker
With `document out/slip-*.pdf for slips`, each different worker in `slips` needs the file of that name,
no other file may match, and no two of them may have the same bytes. TABLE is `payable` or any table
with a worker column. If it has no workers, no file is needed. Each such line is judged by itself:

    `document out/slip-*.pdf for payable` doesn't hold
      3001 (Nasrin Khatun): no out/slip-3001.pdf
      2 of the missing workers
      out/slip-9.pdf: for nobody in payable
      the same bytes: out/slip-1.pdf and out/slip-2.pdf and out/slip-4.pdf

- A file that's stale, empty or not a regular file counts as not there.
- Numbers are exact text, so slip-7.pdf isn't worker 007's, except that **each `/` is written as `-`.**
  A/12's document is slip-A-12.pdf, and 3/B/07's is slip-3-B-07.pdf. No other spelling counts. In the
  tables and the report, A/12 is still A/12.
- **Two workers in TABLE can't need the same name,** as A/12 and A-12 would. Such a run is always
  rejected, without waiting, and each is named, as in `A/12 (Rina): out/slip-A-12.pdf would be another
  worker's too`.
- A number that would make its document a hidden file, such as ./5 under `out/*.pdf`, never has one.
  That run is rejected without waiting too.

## Time sheets
The pay program reads the same sheets, so a run on a bad one would still add up. addup refuses these
before it moves or runs anything, and lists them in one report with any other damage in the inputs:

| A time sheet that | What to do |
|-|-|
| has no worker in it | For an idle line, leave its sheet out. |
| has the same bytes as another | Remove the copy. Equal rows are allowed. |
| doesn't end with a line break | It may be cut short. If it's whole, add one. |
| has a line break in a cell below its heading | Look for ditto marks (`"`), which join two rows. |

The last also goes for exceptions that are an input.

## A run
1. addup locks the folder and reads the inputs. It moves earlier outputs to .addup/earlier-N/, and
   notes the time by the disk's own clock. It stops and moves nothing if one of them is PROGRAM itself,
   or is in an earlier release, which is any outputs/ folder that has a RECEIPT.txt beside it. It also
   stops if the contract names an output at or inside the run's own release.
2. It runs the program, for at most `--timeout` if you give one. Processes that the program leaves
   behind get `--linger` (1m) to end. After that they're killed, and the run is rejected.
3. It waits, again for up to `--linger`, until no process has an output open for writing, and none has
   changed for `--settle` (1s).
4. It checks that the program exited with 0, the inputs are unchanged, every output was created and
   written after step 1, and the contract holds. If all that's wrong is that some workers' documents
   don't exist yet, it keeps waiting, within step 3's `--linger`. Whenever the files have changed and
   settled, it checks the whole run again.
5. It writes the bytes that it checked to the release folder, which appears whole or not at all.

## After an unfinished run
A file can't show which run it's from, so a slip that's printed late would pass for the next run's. A run
is *unfinished* if its program was started, and it was then either
- ended before being judged, as by Ctrl-C or a kill, or
- rejected while a document that its contract asks for was missing, stale or empty.

Every later run in that working folder is refused, whatever its contract or clerk. **Empty the print queue
and stop any leftover processes, and then give `--all-clear`.** Once that run starts its program, only its
own ending counts. The option does nothing else, and is allowed when it isn't needed. Other rejections
need no all-clear.

## Limits
addup guards against mistakes, and not against a program that's out to deceive it.

### A wrong run can be released
These faults in the inputs aren't noticed:
- A copy of a time sheet passes if it was edited or saved in another form, and so does a sheet that was cut
  exactly at the end of a row.
- `*.csv` skips a sheet that was saved as .CSV. If the pay program skips it too, that line goes unpaid.
- Copies aren't noticed in inputs other than time sheets, and ditto marks aren't noticed in inputs other
  than time sheets and exceptions. Ditto marks in a heading aren't noticed in any file.
- A zero-width space in a worker's number makes a second worker.
- An input that's changed during the run passes if it's changed back before the end.
- A contract that's cut short loses rules, and so does one with a lone carriage return in a comment.

Nor are these faults in the outputs:
- A document only has to be fresh and not empty, and a worker's has to differ from the others. Two slips
  that were swapped pass, and so do copies of one slip that differ by as little as a time stamp.
- If A/12 and A-12 are both workers, and only one is in a `for TABLE` line's table, slip-A-12.pdf is
  taken to be that one's.
- A process that the program left behind may crash halfway through a document, and the half is released.
- A writer that the program didn't start, such as a print spooler, is waited for only for `--settle` while
  it has no output open. If it pauses for longer between documents, only the first ones are released. Set
  `--settle` above its longest pause, or use `document FILE for TABLE`. Even that can't tell if a document
  was closed half written.
- Runs in a folder and in one below it can overlap, since each locks only its own. If both contracts name
  the same output, one run can be accepted for the other's work.

A document that's printed late for an earlier run can still be released by the next one:
- That happens if the all-clear is given too soon. addup takes your word for it, so don't put it in a script.
- It happens if .addup is cleared out, since the file .addup/unfinished is all that remembers. Delete only
  the earlier-N folders.
- It also happens after a run that was accepted, or rejected with none of its documents missing, since that
  needs no all-clear. A run that wrote no slips is one of those if its documents are `for slips`, but not
  if they're `for payable`.

### A good run can fail
- `--timeout` also cuts `--linger` short. If processes that the program left behind are still at work when
  it runs out, the report says that the program was stopped.
- A program that locks the working folder hangs, since addup holds that lock.
- An output that went through `tar` early in a run is often called stale, since tar drops the fraction of
  a second from its time.
- A run is rejected if a spooler starts later than `--settle`, unless its documents are `for TABLE`.

### Stopping a run
If Ctrl-C or another signal comes at the very end of step 1, the pay program may still be started. Nothing
is released, but the earlier outputs stay in .addup, and the run is unfinished. That moment is very short
unless the disk stalls.

### Privacy and the receipt
- A private working folder doesn't by itself make a release outside it private. Make the outputs private
  too, or put the release in a private folder.
- The receipt misspells file names that aren't UTF-8, so `sha256sum -c` can't check those files.

### Size and speed
- Everything is held in memory. 100 MB of time sheets (2.6 million rows) take about 1 GB and 4 seconds.
- 10,000 workers with a small document each take about 3 seconds.
- Thousands of time sheets that are named one by one are slow: 3,000 took 19 seconds. A `*` is much quicker.

## What's proved
The proofs start from the contract as it was parsed, and from the files as they were found, read and
split into rows. They end where the checked bytes are handed over to be written. The steps before and
after are only tested, as the next section says. No proof rules out the limits above.

- **Time sheets.** The program is run only if each time sheet that was read has a row below its
  heading, ends with a line break, and doesn't have the same bytes as another.
- **Exactly once.** In a released run, every worker in the time sheets that were read has exactly one
  slip or exception, and nobody else has any. No row of an input or of a released output is lost or
  added between reading and judging.
- **The contract.** In a released run, every `total`, `each` and `same` rule holds of those rows,
  exactly, and no file was found damaged. An amount that's accepted is read as exactly the number that's
  written. [src/meaning.stet](src/meaning.stet) says what each rule means.
- **Documents.** In a released run, each worker in the table of a `document FILE for TABLE` line has a
  file that's named for their number, with each `/` written as `-`, and it isn't empty. Each of that
  line's files is just one such worker's, and no two have the same bytes. Numbers with no slash are
  written as they are, and never need the same name.
- **Freshness.** Going by its recorded times, every released output was created and last written after
  the noted start. None is an earlier output that was noted then, and nothing else makes a file stale.
  This doesn't show which run a file is from: **a document that a spooler prints late, for an earlier
  run, counts as fresh.** That's what the all-clear is for.
- **The all-clear.** If the mark of an unfinished run is found, nothing is moved or started without
  `--all-clear`. addup makes the mark before it starts the program. It removes it only once the run has
  been judged with no document missing, stale or empty, or if the program couldn't be started and there
  was no mark before.
- **The order.** The inputs are read and the start is noted before the program runs, and it runs once.
  The outputs are read after it has ended. Each released one looked the same before a wait of `--settle`
  as just after it was read, and wasn't then seen open for writing. Last, the inputs are read again, and
  have to be the same files with the same bytes.
- **A release** is made only after the program exited with 0, and no process of its own was found to be
  left running. It's given the receipt and the bytes that were checked, and nothing else. A run counts
  as accepted only once the release has been written.
- **A run that adds up isn't rejected.** If the program succeeded, the contract holds and no file was
  found to be missing, unsettled, stale, damaged or changed, the run is released. Only a failure to
  read or write a file, an interruption or a crash, as when memory runs out, stops that.
- **A rejection leaves nothing out.** Its report has:
  - each worker who is missing, repeated or unknown, under a heading that says which
  - each output that's missing or stale, and all the damage that was found
  - each broken rule, with the workers who break an `each`, lack a document or would share one. A rule
    needn't name a worker who is already listed as missing, or whose cell for it can't be read.
- **Earlier files.** Before the program runs, the files that were found as earlier outputs are moved
  into .addup, without replacing anything, and no others are. None is moved back if the program is run.
  Apart from those moves, addup only sets .addup's permissions, and writes or deletes its own clock and
  the mark of an unfinished run there, and the release and a trial of it.

## What's only tested
Tests check the following, and no proof does.

- The contract is parsed correctly, an input that no rule uses is refused, and just the files that the
  contract names are found. So it isn't proved that a time sheet or any other file is never taken for an
  earlier output and moved aside.
- All of a file's bytes are read, and all of the checked bytes are written to the release.
- A CSV file is split into the right rows, and one that's damaged or cut short is noticed. The steps that
  take a row's worker and cells from their columns have proofs, but the loop that joins them doesn't.
- A line break in a cell is noticed, blank rows don't count as workers, and a blank amount is refused.
- The pay program isn't moved aside, and a start that fails puts the earlier outputs back.
- A file in an earlier release is recognized, and so is an output in the run's own. It's proved only that
  both checks have passed before anything is moved.
- The mark of an unfinished run is still there for the next one, even after a kill, and no all-clear is
  asked for after any other run.
- A good contract and good time sheets get as far as running the program, and a good file or amount isn't
  reported as missing or damaged.
- addup notes the start by the disk's clock, reads files' times, sees that a file is open, and waits for
  the processes that the program leaves. Its lock keeps a second run out.
- The wait for documents that are due begins and ends when it should, and nothing else is waited for.
- The names, places, counts and amounts in a report and in the receipt are right, and nobody is blamed
  wrongly. src/verdict.tests compares the verdict, and who is named, with a plain model on generated
  contracts.
- A line of the report is printed even if it has a control character, such as a tab in a name.
- A release is as private as its outputs. The step that combines their permissions has a proof, and so
  does its choice of a private release under a default access list. Reading the permissions and the list,
  and setting the release's, have none.
- Just those who can write in the working folder can write in .addup. That's tried as one user, and with
  a model of Linux's permissions.
- A release appears whole or not at all, and never replaces another. That's tried with a kill, a power
  cut and a failing disk at each step.

Noting which files the earlier outputs are is neither proved nor tested. It matters only if one is put
back during a run and has times later than the start, as after the clock was set back.

Most tests run addup on a simulated machine. The scripts in test/ use real processes and files, and one of
them runs the example above. slow/printed.sh, which is run by hand, tries 100,000 workers and documents.
