// After an unfinished run, the pay program never starts without an all-clear.
import server/scenarios { CommandResult, power_loss, read_file, write_file }
import ./factory {
  addup, addup_briefly, contract_with, in_factory, not_run, rejected, set_mode, start_addup,
}

const needs_all_clear = "an earlier run in this folder is unfinished, and its files may still "
  + "come. Empty the print queue and stop any leftover processes, and then give --all-clear"

const rinas_contract =
  contract_with(["each slips.pay = sheets.pay", "document out/slip-*.pdf for slips"])

const rinas_sheet: [(Str, Str)] = [("sheets/line-1.csv", "worker,pay\n1,10.00\n")]

// Has the program `delivering` write this pay for Rina, and print her slip if `is_printed`.
fn make_ready(pay: Str, is_printed: Bool) {
  write_file("ready/slips.csv", "worker,pay\n1,{pay}\n")
  scenarios.remove_file("ready/slip-1.pdf")
  if is_printed { write_file("ready/slip-1.pdf", "pay {pay}\n") }
}

// The ways in which a run can go. `is_unfinished` is none if its program isn't started.
table Fate             | program: Str | code: Int | is_unfinished: Bool? {
  accepted             | "delivering" | 0         | false
  unreleasable         | "delivering" | 3         | false
  wrong_pay            | "delivering" | 1         | false
  no_table             | "delivering" | 1         | false
  blank_stray          | "delivering" | 1         | false
  timed_out            | "hanging"    | 1         | false
  no_slip              | "delivering" | 1         | true
  blank_slip           | "delivering" | 1         | true
  stale_slip           | "reusing"    | 1         | true
  no_letter            | "delivering" | 1         | true
  blank_letter         | "delivering" | 1         | true
  stale_letter         | "resending"  | 1         | true
  interrupted          | "hanging"    | 130       | true
  interrupted_settling | "delivering" | 130       | true
  killed               | "hanging"    | 137       | true
  power_cut            | "hanging"    | 137       | true
  bad_sheet            | "delivering" | 2         | none
  failed_start         | "delivering" | 2         | none
  not_runnable         | "delivering" | 1         | none
}

// Sets up the files for this fate, whatever the last run has left.
fn Fate.arrange(self) {
  files: [(Str, Str?)] = [
    ("sheets/line-1.csv", if self is :bad_sheet { "worker,pay\n" } else { "worker,pay\n2,10\n" }),
    (
      "ready/slips.csv",
      match self {
        :wrong_pay => "worker,pay\n2,99\n"
        :no_table => none
        else => "worker,pay\n2,10\n"
      },
    ),
    (
      "ready/slip-2.pdf",
      match self {
        :no_slip => none
        :blank_slip => ""
        else => "slip"
      },
    ),
    ("ready/slip-9.pdf", if self is :blank_stray { "" } else { none }),
    ("ready/letters/a.txt", if self is :no_letter { none } else { "letter" }),
    ("ready/letters/b.txt", if self is :blank_letter { "" } else { none }),
    ("old.pdf", "old"),
    ("out/letters/earlier.txt", "earlier"),
  ]
  for (path, text) in files {
    if text is some(contents) { write_file(path, contents) } else { scenarios.remove_file(path) }
  }
}

// Runs addup, and has it meet this fate unless it's refused.
fn Fate.meet(self, release: Str, options: Str) -> CommandResult {
  if self is :failed_start { set_mode("out/letters", 0o555) }
  if self is :not_runnable { Exec.spawn.answer_next(:not_runnable) }
  wrapper = start_addup("--settle 5s --linger 10s --timeout 20s {options} {@program}", release)
  scenarios.wait(2s)
  if wrapper.exit_code() is none {
    match self {
      :unreleasable => write_file("{release}/RECEIPT.txt", "another")
      :interrupted | :interrupted_settling => wrapper.signal(:int)
      :killed => wrapper.signal(:kill)
      :power_cut => power_loss()
      else => {}
    }
  }

  exit_code = wrapper.wait_for_exit(1h) else panic("it has a timeout")
  set_mode("out/letters", 0o755)
  CommandResult { exit_code, stdout: wrapper.stdout(), stderr: wrapper.stderr() }
}

data Attempt { fate: Fate, is_all_clear: Bool }
type Attempts = List<Attempt> where it.size <= 4

// Makes these runs in one folder, and then an honest one with no all-clear.
fn expect_all_clear_when_due(attempts: [Attempt]) {
  rules: [Str] = [
    "each slips.pay = sheets.pay",
    "document out/slip-*.pdf for sheets",
    "document out/letters/*",
  ]
  in_factory(contract_with(rules), [], () => {
    var is_due = false
    for number, attempt in attempts + [Attempt { fate: :accepted, is_all_clear: false }] {
      Attempt { fate, is_all_clear } = attempt
      fate.arrange()
      if is_due and not is_all_clear {
        starts = Exec.spawn.calls.size
        expect addup(fate.program) == not_run(needs_all_clear)
        expect Exec.spawn.calls.size == starts and read_file("out/letters/earlier.txt") == "earlier"
      } else {
        result = fate.meet("release-{number}", if is_all_clear { "--all-clear" } else { "" })
        expect result.exit_code == fate.code
        is_due = fate.is_unfinished else is_due
      }
    }
  })
}

test "a slip that's printed late for a rejected run isn't released by the next" with scenarios {
  in_factory(rinas_contract, rinas_sheet, () => {
    make_ready("99.00", is_printed: false)
    expect addup("delivering").exit_code == 1

    make_ready("10.00", is_printed: false)
    wrapper = start_addup("delivering")
    scenarios.wait(4s)
    write_file("out/slip-1.pdf", "pay 99.00\n")
    expect wrapper.wait_for_exit(1h) == 2 and read_file("jan/outputs/out/slip-1.pdf") is none
  })
}

test "after an all-clear, only that run's own ending counts" with scenarios {
  in_factory(rinas_contract, rinas_sheet, () => {
    make_ready("99.00", is_printed: false)
    expect addup_briefly("delivering") == rejected([
      "`each slips.pay = sheets.pay` doesn't hold",
      "  1: 99.00 against 10.00, a difference of 89.00",
      "`document out/slip-*.pdf for slips` doesn't hold",
      "  1: no out/slip-1.pdf",
    ])

    make_ready("10.00", is_printed: true)
    expect addup_briefly("delivering") == not_run(needs_all_clear)

    make_ready("12.00", is_printed: true)
    result = addup_briefly("--all-clear delivering")
    expect result.exit_code == 1
      and result.stdout
        == rejected([
          "`each slips.pay = sheets.pay` doesn't hold",
          "  1: 12.00 against 10.00, a difference of 2.00",
        ]).stdout

    make_ready("10.00", is_printed: true)
    expect addup_briefly("delivering").stdout
      == "ACCEPTED: 1 worker, 1 slip, 0 exceptions\n"
        + "  `each slips.pay = sheets.pay` holds\n"
        + "  `document out/slip-*.pdf for slips` holds\n"
        + "Released to jan\n"
  })
}

test "a run that wrote no slips lacks no document for them, so it needs no all-clear"
    with scenarios {
  in_factory(contract_with(["document out/slip-*.pdf for slips"]), rinas_sheet, () => {
    write_file("out/slips.csv", "worker,pay\n1,10.00\n")
    report = rejected([
      "out/slips.csv: wasn't written by this run",
      "1 worker with no slip and no exception",
      "  everyone in sheets/line-1.csv:",
      "    1, at sheets/line-1.csv:2",
    ])
    expect addup_briefly("idle")
      == CommandResult { ..report, stderr: "addup: moving 1 earlier output to .addup/earlier-1\n" }

    make_ready("10.00", is_printed: true)
    expect addup_briefly("delivering") == CommandResult {
      stdout: "ACCEPTED: 1 worker, 1 slip, 0 exceptions\n"
        + "  `document out/slip-*.pdf for slips` holds\n"
        + "Released to jan\n",
    }
  })
}

test "an empty document holds up the next run, even under another contract" with scenarios {
  in_factory(contract_with(["document out/summary.txt"]), rinas_sheet, () => {
    make_ready("10.00", is_printed: false)
    write_file("ready/summary.txt", "")
    expect addup_briefly("delivering") == rejected(["out/summary.txt: is empty"])

    write_file("other", contract_with([]))
    expect addup("delivering", contract: "other") == not_run(needs_all_clear)
  })
}

test "a run needs an all-clear just if the last one that started its program is unfinished"
    with scenarios {
  expect_all_clear_when_due([Attempt { fate: each(Fate.all), is_all_clear: false }])
}

test "an all-clear is used up only by a run that starts its program" with scenarios {
  expect_all_clear_when_due([
    Attempt { fate: :no_slip, is_all_clear: false },
    Attempt { fate: each(Fate.all), is_all_clear: true },
  ])
}

test "after any series of runs, an all-clear is needed just when it's due" (attempts: Attempts)
    with scenarios {
  expect_all_clear_when_due(attempts)
}

test "whatever fails, a run that may have a slip on its way holds up the next" with scenarios {
  in_factory(rinas_contract, rinas_sheet, () => {
    make_ready("99.00", is_printed: false)
    _ = simulate(() => addup("--linger 1s delivering"))
    has_printed = read_file("out/slips.csv") is not none
    power_loss()

    // Another contract is no way round it.
    write_file("contract", "input sheets sheets/*.csv\noutput slips out/slips.csv")
    if has_printed { expect addup("delivering") == not_run(needs_all_clear) }
  })
}
