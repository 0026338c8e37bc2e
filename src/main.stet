// addup --contract FILE --release FOLDER PROGRAM [ARGUMENT...]
import cli
import io { Folder }
import sockets
import tasks
import ./audit
import ./books { Books, Records, damage_in, looks_whole }
import ./findings { Finding, Obstacle }
import ./runner { Program }
import ./release
import ./report
import ./separation
import ./starting { Start }
import ./unfinished
import ./verdict { Verdict }
import ./workspace { files_of, has_copies }
import ./writers { Patience, Watch }

// The start is noted under the folder's lock, and before the program runs.
claim before starting.begin(_, _, _) { Folder.lock returned _ and Program.run never called }

// What's set aside is just what has an output's name.
claim before starting.begin(_, earlier, _) {
  last starting.read_contract returned contract
    and last workspace.find(_, searched, role) returned matches
    and identical(searched, contract)
    and role is :output
    and earlier == matches.map(each => each.path)
}

// They've all been checked for being in a release, and the contract for writing in its own.
claim before starting.begin(_, earlier, _) {
  separation.check_apart returned _
    and last separation.check_unreleased(_, checked) returned _
    and checked == earlier
}

// The mark of an unfinished run is looked for under the lock, and is there as the program starts.
claim before unfinished.is_marked(_) { Folder.lock returned _ and unfinished.mark never called }

claim before Program.run(_) {
  unfinished.mark returned _ and unfinished.unmark never called
}

// It's removed only if this run made it and never started its program, or once a program that did
// start has been judged, with no document lacking.
claim before unfinished.unmark(_) {
  (last unfinished.is_marked returned false
      and every Program.run returned ending { not ending.may_have_run })
    or (last Program.run returned ending
      and ending.may_have_run
      and last verdict.judge returned :accepted(_) | :rejected(_, :nothing))
}

// The program runs once, and only when every input has been read, with no damaged row left out.
claim before Program.run(_) {
  starting.begin returned _
    and Program.run never called
    and last starting.read_contract returned contract
    and last writers.read_inputs returned inputs
    and inputs.found.is_empty()
    and damage_in(contract, files_of(inputs.files)).is_empty()
}

// Every time sheet that the program runs on has workers, and ends with a line break.
claim before Program.run(_) {
  last starting.read_contract returned contract
    and last writers.read_inputs returned inputs
    and every input in inputs.files {
      if input.file.is_time_sheet() { looks_whole(contract, input.file) }
    }
}

// No two of them have the same bytes.
claim before Program.run(_) {
  last writers.read_inputs returned inputs and not has_copies(inputs.files)
}

// Only the contract that was read says which files to read.
claim before workspace.read_all(_, named_by, _) {
  last starting.read_contract returned contract and identical(named_by, contract)
}

// The outputs are read once the program has ended. Then the inputs are compared with what went in.
claim before writers.read_outputs(_, _, _) { Program.run returned _ }

claim before writers.check_inputs_kept(_, _, kept) {
  writers.read_outputs returned _ and any starting.prepare returned start { kept == start.inputs }
}

// `judge` gets the starting state, the outputs, and all that those steps found and nothing else.
claim before verdict.judge(books, baseline, outputs, observed) {
  last starting.begin returned noted
    and last Program.run returned ending
    and last writers.read_outputs returned written
    and last writers.check_inputs_kept(_, _, inputs) returned changes
    and identical(baseline, noted)
    and books.files == files_of(inputs)
    and outputs == written.files
    and observed
      == (if ending.failure is some(finding) { [finding] } else { [] }) + written.found + changes
}

// Nothing is released unless the program succeeded, and these very outputs were approved.
claim before release.publish(_, approval, _) {
  last Program.run returned ending
    and ending.failure is none
    and last verdict.judge returned :accepted(approved)
    and identical(approved, approval)
}

// What's released had settled and is fresh, and adds up with the inputs, which haven't changed.
claim before release.publish(_, approval, _) {
  last starting.read_contract returned contract
    and last starting.begin returned baseline
    and last writers.read_outputs returned written
    and last writers.check_inputs_kept(_, _, inputs) returned changes
    and written.found.is_empty()
    and changes.is_empty()
    and approval.outputs == written.files
    and (every output in approval.outputs { baseline.is_fresh(output.history) })
    and damage_in(contract, files_of(approval.outputs)).is_empty()
    and audit.adds_up(Records { contract, files: files_of(inputs) + files_of(approval.outputs) })
}

// Apart from what the program does, the only changes on disk are noting the starting state, which
// sets earlier outputs aside, removing the mark of an unfinished run, and making the release.
claim never uses files except [
  files.read,
  Folder.open_to_edit,
  Folder.lock,
  starting.begin,
  Program.run,
  unfinished.unmark,
  release.check_available,
  release.publish,
]

// Runs a pay program, and accepts its success only if its outputs add up.
data Options {
  contract: cli.File,  // names the files, and how they have to agree
  release: cli.File,   // the new folder that gets the outputs if they add up
  timeout: Wait?,      // stop the program after this long
  linger: Wait = 1m,   // how long to wait for writers after the program has exited
  settle: Wait = 1s,   // how long the outputs have to stay unchanged
  all_clear: Bool,     // nothing more can come from an unfinished run
  program: cli.Setting,
  arguments: cli.Rest,
}

Options is cli.Cli {
  contract as "--contract FILE"
  release as "--release FOLDER"
  timeout as "--timeout DURATION"
  linger as "--linger DURATION"
  settle as "--settle DURATION"
  all_clear as "--all-clear"
  program as "PROGRAM"
  arguments as "ARGUMENT"
}

type Wait = Duration where it > 0s, "has to be more than 0s"

table Outcome | exit_code: u8 {
  accepted    | 0
  rejected    | 1
  not_run     | 2
  broken      | 3
}

// How long addup has to stop after a signal, before it's ended outright. That has to outlast the
// program's own grace, so that its processes are killed, and the 5 s that Stet gives to cleanups
// such as putting the earlier outputs back.
const time_to_stop = runner.grace * 3

const rejection = "REJECTED: nothing was released"

// Judges the run once its outputs have settled, and after each change while documents are due.
fn await_verdict(edit start: Start, failure: Finding?, patience: Patience) -> Verdict {
  proved require start.has_own_books()

  // `judge` uses up the books, and keeping a copy would double a large run's memory.
  var books = replace(edit start.books, Books.new(start.contract)), watch = Watch.new()
  loop {
    invariant identical(books.contract, start.contract) and books.files == files_of(start.inputs)

    var observed = List<Finding>()
    if failure is some(finding) { observed.push(finding) }
    outputs = writers.read_outputs(start.folder, start.contract, patience)
    is_last = patience.has_run_out()  // Judging takes a while, and a document may come meanwhile.
    observed.extend(outputs.found)
    observed.append(writers.check_inputs_kept(start.folder, start.contract, start.inputs))

    judged = verdict.judge(books, start.baseline, take outputs.files, observed)
    if is_last or not judged.is_pending() { return judged }
    if not watch.wait_for_change(start.folder, start.contract, patience) { return judged }
    books = starting.open_books(start.contract, start.inputs).0
  }
}

fn run_and_judge(take start: Start, program: Program, options: Options) -> Outcome {
  proved require start.has_own_books()

  ending = program.run()
  if not ending.may_have_run { start.clearance.give_back(start.folder) }

  patience = Patience { settle: options.settle, deadline: Clock.monotonic() + options.linger }
  judged = await_verdict(edit start, ending.failure, patience)
  if ending.may_have_run { unfinished.note_verdict(start.folder, judged) }

  match judged {
    :rejected(found, _) => {
      io.write_stdout(report.refusal(rejection, found))
      :rejected
    }
    :accepted(approval) => {
      summary = report.acceptance(approval.books)
      receipt = summary + report.checksums(start.inputs, approval.outputs)
      release.publish(options.release.setting(), approval, receipt) catch e {
        return complain(
          :broken,
          "the run adds up, but releasing it failed: {release.reason_for(e)}",
        )
      }

      io.write_stdout(summary + report.released_to(options.release.path().display())) catch e {
        return complain(:broken, "the outputs were released, but the report was lost: {e.reason}")
      }

      :accepted
    }
  }
}

fn complain(outcome: Outcome, message: Str, found: [Finding] = []) -> Outcome {
  io.print_error(report.refusal("addup: {message}", found).trim_end())
  outcome
}

fn run(options: Options) -> Outcome {
  claim if result is :accepted { release.publish returned _ }
  claim if result is :rejected | :not_run { release.publish never called }
  claim if result is :not_run { Program.run never called }

  // After an unfinished run, nothing is moved or started without an all-clear.
  claim before starting.begin(_, _, _) {
    options.all_clear or last unfinished.is_marked returned false
  }

  // The outputs get as long to settle as the clerk asked for. The first part repeats a claim at the
  // top of this file as a step toward it, since that one is otherwise proved only by a long search.
  claim before writers.read_outputs(_, _, patience) {
    Program.run returned _ and patience.settle == options.settle
  }

  // A run that adds up is released and accepted, unless the release or the report can't be written.
  claim after verdict.judge returned :accepted(_) { release.publish called }
  claim if release.publish returned _ and io.write_stdout never failed { result is :accepted }

  // It only ends without a verdict if one of these steps failed.
  claim if result is :not_run { starting.prepare failed _ }
  claim if result is :broken {
    writers.read_outputs failed _
      or writers.check_inputs_kept failed _
      or Watch.wait_for_change failed _
      or release.publish failed _
      or io.write_stdout failed _
  }

  // A rejected run has printed all the reasons that `judge` gave.
  claim if result is :rejected {
    last verdict.judge returned :rejected(found, _)
      and last io.write_stdout(text) returned _
      and text == report.refusal(rejection, found)
  }

  program = Program.new(
    options.program.setting(),
    options.arguments.texts(),
    options.timeout else forever,
    options.linger,
  )
  start = starting.prepare(
    options.contract.setting(),
    options.release.setting(),
    program,
    options.all_clear,
  ) catch e {
    return match e {
      Obstacle(obstacle) => complain(:not_run, obstacle.message, obstacle.found)
      io.Error(failure) => complain(:not_run, failure.unquoted())
    }
  }

  run_and_judge(start, program, options) catch e {
    complain(:broken, if tasks.is_canceled() { "interrupted" } else { e.unquoted() })
  }
}

fn main() -> u8 {
  options = cli.read<Options>("addup") catch e { return cli.report(e) }
  (outcome, received) = sockets.until_signal([:int, :term, :hup], time_to_stop, () => run(options))
  if received is some(signal) { Signals.exit_with_signal(signal) }
  outcome.exit_code
}
