// Runs the pay program. This is the only module that starts one.
import exec
import io
import ./findings { Finding, Obstacle }

// How long the program has to clean up, between SIGTERM and SIGKILL.
pub const grace = 3s

pub data Program { name: Setting, command: Command, timeout: Duration, linger: Duration }

pub fn Program.new(
  name: Setting,
  arguments: [Text],
  timeout: Duration,
  linger: Duration,
) -> Program {
  Program { name, command: exec.any_program(name, arguments), timeout, linger }
}

// Fails if the program can't be found or isn't executable, so that a typing mistake shows before
// anything is moved. It doesn't look inside the file, so a wrong #! line only shows in `run`.
pub fn Program.check_exists(self) {
  exec.check_exists(@command) catch e {
    fail Obstacle { message: "can't run `{@command.words().join(" ")}`: {e}" }
  }
}

// Describes the file that would be started, at the end of PATH's search and of any links.
pub fn Program.stat(self) -> io.Stat? { io.stat(try exec.which(@name)) }

// There's no `failure` if the program claims success, and none of its processes had to be killed.
pub data Ending { failure: Finding?, may_have_run: Bool }

// Returns once the program and every process that it started have ended, even those that left its
// session.
pub fn Program.run(self) -> Ending {
  claim if result.failure is none {
    any exec.run returned ended { ended.status is :exited(0) and ended.complete }
  }

  claim if result.failure is not none {
    every exec.run returned ended { ended.status is not :exited(0) or not ended.complete }
  }

  claim result.may_have_run
    or any exec.run failed e { e.result.status is :not_runnable | :failed(_) }

  options = exec.Start {
    // A tree runs in the background of the terminal, where a read would stop it.
    input: if Terminal.is_terminal(:input) { :discard } else { :inherit },
    output: :inherit,
    error: :inherit,
    passes_inherited_fds: true,
    group: :tree(@linger),
  }

  outcome = exec.run(@command, options, timeout: @timeout, stop: exec.StopOptions {
    grace,
  }) catch e {
    return Ending {
      failure: @describe(e.result.status),
      may_have_run: may_have_run(e.result.status),
    }
  }

  is_success = outcome.status is :exited(0) and outcome.complete
  Ending { failure: if is_success { none } else { @describe(outcome.status) }, may_have_run: true }
}

table may_have_run(status: exec.ExitStatus) -> Bool {
  :failed(:busy | :canceled | :other) => true
  :failed(_) or :not_runnable         => false
  else                                => true
}

// Says why a run that ended this way wasn't a success.
fn Program.describe(self, status: exec.ExitStatus) -> Finding {
  problem = match status {
    :exited(0) => "left processes that were still running after {@linger}, and they were killed"
    :exited(code) => "exited with status {code}"
    :killed(signal) => "was killed by signal {signal}"
    :timed_out => "was stopped after {@timeout}"
    :needs_terminal => "was stopped, because it tried to use the terminal"
    :canceled => "was interrupted"
    :not_runnable => "couldn't be started: it's neither a binary nor a script with a #! line"
    :failed(reason) => "couldn't be run: {reason}"
    :too_large => panic("its output has no limit")
  }

  Finding { text: "the program {problem}" }
}
