# addup

A Linux wrapper that accepts a pay program's success only if its output files are fresh, complete and
consistent with the time sheets. It notes the starting state, runs the program, waits for lingering
writers and checks a contract. Then it either releases the outputs, or lists who and what is missing.

    addup --contract FILE --release FOLDER [options] PROGRAM [ARGUMENT...]

## Try it
Build it with `stet release -o out/addup`. The example's pay program skips the sewing line whose
number it's given, and still exits with 0:

    $ cd example
    $ ../out/addup --contract contract.txt --release january ./payroll.sh 3
    REJECTED: nothing was released
      2 workers with no slip and no exception
        everyone in sheets/line-3.csv:
          3001 (Nasrin Khatun), at sheets/line-3.csv:2
          3002 (Joy Roy), at sheets/line-3.csv:3
      `each slips.hours = payable.hours` doesn't hold
        2 of the missing workers
      `total sheets.earned = slips.gross + exceptions.held` doesn't hold
        18090.75 against 12570.25, a difference of 5520.50

Without the `3` it's accepted. The new folder january/ then has the checked files under outputs/, and
a RECEIPT.txt with the exceptions, the rules and each file's checksum. Pay only from that folder.

| Exit code | Meaning |
|-|-|
| 0 | The outputs were released. |
| 1 | The run was rejected, and the report says why. |
| 2 | The program wasn't run, as when the contract or a time sheet is bad, or the release folder exists. |
| 3 | After the program started, a file or the report couldn't be read or written. The message says which. |

## The contract
It has one statement on each line, as in [example/contract.txt](example/contract.txt). `#` starts a
comment, and a name with spaces goes in quotes, as in `sheets."Card No"`. Tables are CSV files with a
heading row. Declare each before you use it.

| Line | Meaning |
|-|-|
| `input TABLE FILE` | Records that go in. The table `sheets` is required. |
| `output TABLE FILE` | Records that the program has to write. The table `slips` is required. |
| `document FILE` | Any other output, such as a PDF. It has to be fresh and not empty. |
| `worker TABLE.COLUMN` | The column of worker numbers, if it isn't called `worker`. |
| `show sheets.COLUMN ...` | What the report shows beside a worker's number. |
| `total SUM = SUM` | The sums over all rows agree. You can also use `<=` and `>=`. |
| `each SUM = SUM` | The same, for each worker who is in any table that the rule mentions. |
| `same TABLE.COLUMN ...` | All these cells have the same text, such as the pay period. |
| `decimals N` | How many decimals the amounts have in the rules below. It starts at 2. |

- **One rule always applies:** every worker in `sheets` appears exactly once in `slips` or
  `exceptions`, and nobody else does. `exceptions` is optional, and may be an input, an output or both.
- **A SUM** is terms with ` + ` or ` - ` between them. A term is `TABLE.COLUMN`, a number, `rows(TABLE)`
  or `workers(TABLE)`, which counts different worker numbers. A rule that counts uses whole numbers.
- **`payable`** is a table of the rows in `sheets` whose workers aren't exceptions.
- **A FILE** is below the folder that you run addup in. Its last name may have one `*`, which has to
  match at least one file. To give a table more files, repeat its line.

## A run
1. addup locks the folder and reads the inputs. It moves earlier outputs to .addup/earlier-N/, and
   notes the time by the disk's own clock.
2. It runs the program, for at most `--timeout` if you give one. Processes that the program leaves
   behind get `--linger` (1m) to end. After that they're killed, and the run is rejected.
3. It waits, again for up to `--linger`, until no process has an output open for writing, and none has
   changed for `--settle` (1s).
4. It checks that the program exited with 0, the inputs are unchanged, every output was created and
   written after step 1, and the contract holds.
5. It writes the bytes that it checked to the release folder, which appears whole or not at all.

It guards against mistakes, and not against a program that's out to deceive it. Everything is held in
memory: 100 MB of time sheets (2.6 million rows) take about 1 GB and 4 seconds.

## What's proved
- In an accepted run, every worker in the time sheet rows that were read has exactly one slip or
  exception, and nobody else has any. The check finds just the missing, repeated and unknown workers.
- In an accepted run, both sides of every `total` and `each` rule compare as the rule says, exactly.
- No accepted output has a time of creation or of change from before the noted start, or is one of the
  earlier outputs that were noted.
- A release is made only after the program exited with 0 and none of its processes had to be killed,
  and only from the approval that the check returned. A run counts as accepted only once the release
  has been written.

## What's only tested
Reading the contract, the CSV files and their amounts; choosing the cells for each side of a rule;
`same` rules; noting the start and reading files' times; waiting for writers; the lock; keeping earlier
files; and the report's words. So is writing the release, which is tried with a kill, a power cut and a
failing disk at each step. The scripts in test/ use real processes and files.
