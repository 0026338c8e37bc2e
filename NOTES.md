# Notes

## Rules that must always hold
1. Nobody is left out or paid twice: every worker on the time sheets appears exactly once among the
   slips and the exceptions, and nobody else appears there.
2. A total that's off by the smallest coin is refused.
3. A file left from an earlier run is never accepted, whatever the exit status says.
4. Nothing is judged while it's still being written.
5. Outputs are released only if the program succeeded and the whole contract holds. What's released
   is just what was checked, under the names that it was written with, and it appears whole or not at all.
6. A refusal names everyone and everything that's missing, including each worker who lacks a document.
7. The wrapper never changes or deletes a time sheet, an earlier output or an earlier release, and never
   moves anything out of a release.
8. The pay program never runs on a time sheet that has no workers, is an exact copy of another,
   lacks its last line break, or has a line break in a worker's row.
9. A run that's refused before it starts leaves every time sheet, earlier output and pay program where
   it was.
10. In a released run, every worker in the table of a `document FILE for TABLE` line has exactly one
    fresh document there, which isn't empty and has bytes of its own. Nobody else has one.
11. After an unfinished run, the pay program never starts in that folder without an all-clear.
12. A default access list never opens a release to someone who couldn't read its outputs.

## Other rules
- The exceptions have no limit and need no reason, unless the contract says so.
- A run is unfinished too if it ends with 3 before its verdict. A failure after the verdict, as when the
  release can't be written, doesn't make it so.
- A document that isn't a regular file, or that keeps changing so that it can't be read, counts as
  missing for an all-clear, unless it's under a plain `*` that has another good file. A stale or empty
  file that's for nobody in its line's table doesn't call for one.
- A kill or a power cut just before the program starts, or just after the verdict, may call for an
  all-clear too. So does a mark that can't be removed from .addup, and addup then says so.
- A new copy of an old file is fresh, and is judged by its contents. A `same` rule on the pay period
  catches last month's table, and nothing catches a new copy of an old document.
- A program can't add to an earlier output that the contract names, since that's moved aside first.
  Leave a year-to-date file out of the contract.
- `document out/*.pdf` is met by one file, unless it has `for TABLE`. Then a run with no such file
  is reported by its workers, and not as "wasn't written by this run".
- `for payable` has to be below the line for `sheets`, like any other use of `payable`.
- A fault that shows during the wait for documents rejects the run at once, even if some are still due. A
  document that comes in the last moments of `--linger` may get `--settle` more.
- If an output changes just as the outputs are read, the run is rejected, unless the contract has a
  `for TABLE` line and `--linger` hasn't run out. Then they're left to settle again.
- A folder with the name of a worker's document is skipped, so that document counts as not yet there.
- Worker numbers are compared as text, so 007 isn't 7. Spaces of any kind around a cell's text are
  dropped, but a quoted cell can't have one outside its quotes.
- Every output is required, so with no exceptions their file still needs its heading row.
- A time sheet that's open for writing is refused.
- An output table has to end with a line break, or it counts as cut short. An input that isn't a time
  sheet needn't.
- CSV is UTF-8 with commas. Blank rows are skipped, and a damaged row is refused. Its worker counts
  as having no row there, and the rows below it are still read.
- Inside a cell, a carriage return alone counts as a line break too, and so does one in a blank row.
- An amount is digits, with an optional minus and point, and fits in 64 bits of its smallest unit. A
  blank, a thousands separator or anything that would need rounding is refused. Sums may be larger.
- A `*` skips folders and hidden files, and can't notice that a time sheet never arrived. To require
  each sewing line's, name them one by one.
- No symbolic link is followed to an input or an output, and no two lines may match the same file.
  Nor may the contract or the release be reached by a link that leads out of the working folder.
- A contract that names itself or PROGRAM as an output is refused, under any name or link. Whatever
  else has an output's name is moved aside, even a script that's PROGRAM's argument, as in `sh pay.sh`.
- A RECEIPT.txt with an outputs/ folder beside it is part of a release too, so it's never moved aside.
  The working folder may itself be in the release. A refusal names only the first such file.
- Outputs have to be on the same disk as the working folder, so that they can be moved aside.
- If the start fails or is interrupted once earlier outputs have been moved, they're put back. Any that
  can't be is named. After a kill or a power cut they stay in .addup, as they do after the late signal
  that's among README.md's limits.
- A rejected run's outputs stay where they are until the next run. addup never deletes an earlier-N
  folder, and each is private to the user who made it.
- Anyone who can read and write the working folder can run there, whatever the umask. For that, each run
  by .addup's owner gives it the working folder's permissions, less any sticky bit. If they change, or
  .addup is from an older addup, the others may have to wait for such a run.
- On a disk with no access lists, .addup can't let in the working folder's owner or group unless the clerk
  who made it could give it to them. A folder of the clerks' own group never has that problem.
- A copy that keeps its old time, as from `cp -p`, is stale. On a disk that records no time of
  creation, an old file that's moved in from elsewhere and then touched isn't noticed, and clearing
  out .addup during a run can make a new output look like an earlier one.
- A file with an output's name that comes and goes as the outputs are read, such as a spooler's scratch
  file, is still being written. It's never released.
- Linux can't tell if another user's file, or one on a network disk, is open. There only `--settle`
  waits for a writer that the program didn't start.
- The release folder's parent has to exist.
- `document out/*` doesn't name a release at out/jan, since a `*` skips folders. A FILE with anything
  after its `*` does name a release that it matches, as `out/*.csv` does out/jan.csv, and that run is refused.
- A release is as private as the most private output, counting the output's group and its folders below
  the working folder. If one of those has an access list, only the clerk who ran addup can read it. To
  share releases with a group, put them in a folder of that group that has the set-group-ID bit.
- If the release's parent has a default access list, or can't be read so that it may have one, only the
  clerk who ran addup can read the release, unless everyone can read every output. That counts the
  working folder too, and the folders above it that the release isn't in.
- The receipt names the exceptions as `show` does, even if the time sheets are more private than it is.
- The program shares addup's output, input and other open files, such as a shell's `<(...)`. It can't
  use the terminal, so it can't ask questions.
- A script that exists but can't be started, as with a wrong #! line, counts as a rejected run. It's
  never unfinished, and doesn't use up an all-clear.
- Ctrl-C, SIGTERM or SIGHUP stops the program and all its processes, and addup ends by that signal.
