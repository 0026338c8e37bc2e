// Tests of a run as a whole, on a simulated machine. Those of each rule are in scenes/.
import file_details
import sim
import server/scenarios {
  CommandResult, check_concurrent, main_host, power_loss, read_file, write_file,
}
import ./scenes/factory {
  accepted, addup, addup_briefly, all_slips, command_line, contract_text, contract_with,
  has_release, in_factory, line_1, line_2, make_link, not_run, printed_contract, rejected, set_mode,
  slips_of_line_1, start_addup,
}

test "a run that adds up is accepted" with scenarios {
  in_factory(() => {
    expect addup("honest") == CommandResult { stdout: accepted + "Released to jan\n" }
    expect read_file("jan/outputs/out/slips.csv") == all_slips
    expect read_file("jan/RECEIPT.txt") == accepted + """
    
      SHA-256 of the inputs:
      2d2bf298b7844f787e651b9e45c87e850d2fb525306fe69106c27ea4f785c387  sheets/1.csv
      c1b22ad57fe99aa98f79aa13c0aa5e3808a3f04bbb0328d973b4dac80b96168a  sheets/2.csv
    
      SHA-256 of the outputs:
      ae66cfd745f853d16e2bb8a80caacf4f90c9a5881d672f279f7702d21e9664bf  out/slips.csv
    
      """
  })
}

test "a program that exits happily after skipping a sewing line is rejected" with scenarios {
  in_factory(() => {
    expect addup("skipping") == rejected([
      "1 worker with no slip and no exception",
      "  everyone in sheets/2.csv:",
      "    3 (Mou), at sheets/2.csv:2",
      "`each slips.pay = sheets.pay` doesn't hold",
      "  1 of the missing workers",
    ])
  })
}

test "right outputs don't excuse a program that fails" with scenarios {
  in_factory(() => {
    expect addup("failing") == rejected(["the program exited with status 5"])
  })
}

test "a program that runs too long is stopped" with scenarios {
  in_factory(() => {
    result = addup("--timeout 1h endless")
    expect result.exit_code == 1 and result.stdout.contains("the program was stopped after 3600s")
  })
}

test "a second run can't start in the same folder and supply the first one's outputs"
    with scenarios {
  in_factory(() => {
    first = start_addup("--timeout 1m endless")
    scenarios.wait(1s)
    expect addup("honest") == not_run("another run is using this folder")
    expect first.wait_for_exit(1h) == 1
  })
}

test "a service that finishes the outputs after the program has exited is waited for"
    with scenarios {
  in_factory(() => {
    wrapper = start_addup("idle")
    for size in 1..=all_slips.size {
      scenarios.wait(600ms)
      write_file("out/slips.csv", all_slips[..size])
    }

    expect wrapper.wait_for_exit(1m) == 0
  })
}

test "an output that never settles is rejected, even if it's always right" with scenarios {
  in_factory(() => {
    wrapper = start_addup("--linger 5s idle")
    for blank_lines in 0..20 {
      scenarios.wait(600ms)
      write_file("out/slips.csv", all_slips + "\n".repeat(blank_lines))
    }

    expect wrapper.wait_for_exit(1s) == 1
    expect wrapper.stdout() == rejected(["out/slips.csv: is still being written"]).stdout
  })
}

test "a rejected run releases nothing" with scenarios {
  in_factory(() => {
    expect addup(each("skipping", "failing", "idle", "tampering")).exit_code == 1
    expect not has_release()
  })
}

test "an earlier release is never replaced" with scenarios {
  in_factory(() => {
    write_file("jan/RECEIPT.txt", "the first")
    expect addup("honest")
      == not_run("can't release to jan: it exists already, and a release is never replaced")
    expect read_file("jan/RECEIPT.txt") == "the first" and Exec.calls.is_empty()
  })
}

test "Ctrl-C stops the program, and releases nothing" with scenarios {
  in_factory(() => {
    wrapper = start_addup("endless")
    scenarios.wait(1s)
    write_file("out/slips.csv", all_slips)
    wrapper.signal(:int)
    expect wrapper.wait_for_exit(1m) == 130
    expect wrapper.stderr() == "addup: interrupted\n" and read_file("jan/RECEIPT.txt") is none
  })
}

test "of two runs at once, each is judged by its own outputs" with scenarios {
  in_factory(
    () => check_concurrent(
      command_line(each("idle", "honest")),
      command_line("honest", release: "feb"),
      busy: ["another run is using this folder"],
    )
  )
}

test "whatever fails, a release is whole or absent, and the earlier output is kept" with scenarios {
  in_factory(() => {
    earlier = "worker,pay\n1,9.00\n"
    write_file("out/slips.csv", earlier)
    result = simulate(() => addup("honest"))
    power_loss()

    is_released = has_release()
    expect is_released or result.exit_code != 0
    if is_released {
      expect read_file("jan/outputs/out/slips.csv") == all_slips
      expect read_file("jan/RECEIPT.txt") is some(text) and text.ends_with("  out/slips.csv\n")
    } else {
      expect addup("--all-clear honest").exit_code == 0
    }

    expect read_file(".addup/earlier-1/out/slips.csv") == earlier
      or read_file(".addup/earlier-2/out/slips.csv") == earlier
  })
}

test "the clerks can declare exceptions beforehand" with scenarios {
  in_factory(() => {
    write_file(
      "contract",
      contract_text.replace("sheets.pay", "payable.pay")
        + "\ninput exceptions held.csv\nworker exceptions.card",
    )
    write_file("held.csv", "card\n3")
    expect addup("honest").stdout.contains("3 (Mou), at out/slips.csv:4 and held.csv:2")
    expect addup("skipping").stdout.starts_with(
      "ACCEPTED: 3 workers, 2 slips, 1 exception\n  no slip for 3 (Mou), as declared at held.csv:2\n"
    )
  })
}

test "a spooler's scratch file that comes and goes is never released" with scenarios {
  in_factory(contract_text + "\ndocument out/*.pdf", () => {
    operation = each(1..=340)
    (code, removal) = sim.pause_at_file_operation(
      operation,
      1m,
      () => {
        wrapper = start_addup("--linger 1s printing")
        scenarios.wait(500ms)
        write_file("out/scratch.pdf", "%P")
        wrapper.wait_for_exit(1m)
      },
      _ => scenarios.remove_file("out/scratch.pdf"),
    )

    if operation == 340 { expect removal is none and code == 1 }  // So no operation was left out.
    expect read_file("jan/outputs/out/scratch.pdf") is none
  })
}

test "Ctrl-C ends the wait for the outputs to settle, and releases nothing" with scenarios {
  in_factory(() => {
    wrapper = start_addup("--settle 1h honest")
    scenarios.wait(1m)
    wrapper.signal(:int)
    expect wrapper.wait_for_exit(1s) == 130
    expect wrapper.stderr() == "addup: interrupted\n" and read_file("jan/RECEIPT.txt") is none
  })
}

test "whenever someone cuts the slips short or removes them, only whole ones are released"
    with scenarios {
  in_factory(() => {
    (operation, is_removed) = (each(1..=360), each(false, true))
    (result, meddling) = sim.pause_at_file_operation(
      operation,
      1m,
      () => addup("honest"),
      _ => {
        if not is_removed {
          write_file("out/slips.csv", slips_of_line_1)
        } else if read_file("out/slips.csv") is not none {
          scenarios.remove_file("out/slips.csv")
        }
      },
    )

    if operation == 360 { expect meddling is none }  // So no operation was left out.
    expect read_file("jan/outputs/out/slips.csv")
      == if result.exit_code == 0 { some(all_slips) } else { none }
  })
}

test "a refusal lists every kind of fault at once" with scenarios {
  in_factory(contract_text + "\ndocument out/*.pdf\noutput bank out/bank.csv", () => {
    expect addup("bungling") == rejected([
      "the program exited with status 5",
      "out/*.pdf: wasn't written by this run",
      "out/bank.csv: isn't a regular file",
      "sheets/2.csv: changed during the run",
      "out/slips.csv:3: has 1 cell, but the heading has 2",
      "2 workers with no slip and no exception",
      "  1 of the 2 in sheets/1.csv:",
      "    2 (Lal), at sheets/1.csv:3",
      "  everyone in sheets/2.csv:",
      "    3 (Mou), at sheets/2.csv:2",
      "`each slips.pay = sheets.pay` doesn't hold",
      "  1 (Rina): 10.01 against 10.00, a difference of 0.01",
      "  2 of the missing workers",
    ])
  })
}

test "a release folder that appears during the run isn't replaced" with scenarios {
  in_factory(() => {
    wrapper = start_addup("--settle 1m honest")
    scenarios.wait(10s)
    write_file("jan/RECEIPT.txt", "the first")
    expect wrapper.wait_for_exit(1h) == 3
    expect wrapper.stderr().contains("it exists already, and a release is never replaced")
    expect read_file("jan/RECEIPT.txt") == "the first"
      and read_file("jan/outputs/out/slips.csv") is none
  })
}

test "whatever fails, a skipped line is refused, and the time sheets and last release are kept"
    with scenarios {
  in_factory(() => {
    expect addup("honest", release: "dec").exit_code == 0
    receipt = read_file("dec/RECEIPT.txt")
    power_loss()
    result = simulate(() => addup("skipping"))
    power_loss()

    expect result.exit_code != 0
    expect not has_release()
    expect read_file("sheets/1.csv") == line_1 and read_file("sheets/2.csv") == line_2
    expect read_file("dec/outputs/out/slips.csv") == all_slips
    expect receipt is not none and read_file("dec/RECEIPT.txt") == receipt
  })
}

// Who else may get at a file or a folder. The wrapper's own group is `staff`.
table Team | id: Int {
  staff    | 0
  payroll  | 50
}

data Sharing { team: Team, with_team: Bool, with_others: Bool }

fn Sharing.admits(self, teams: [Team]) -> Bool {
  if teams.has(@team) { @with_team } else { @with_others }
}

// `rights` is one digit of a mode.
fn share(path: Path, sharing: Sharing, rights: Int) {
  main_host().run_function(() => file_details.chown(path, none, sharing.team.id))
  shared = (if sharing.with_team { 0o10 } else { 0 }) + if sharing.with_others { 1 } else { 0 }
  set_mode(path, 0o700 + shared * rights)
}

fn sharing_of(path: Path) -> Sharing {
  main_host().run_function(() => {
    file = file_details.metadata(path, follow: false) else panic("it was released")
    Sharing {
      team: Team.all.first_where(team => team.id == file.group) else panic("there are two teams"),
      with_team: file.mode & 0o40 != 0,
      with_others: file.mode & 0o4 != 0,
    }
  })
}

test "nobody can read a release who couldn't read each output" (
  outer: Sharing,
  inner: Sharing,
  slips: Sharing,
  document: Sharing,
) with scenarios {
  in_factory(contract_text + "\ndocument print/jan/*.pdf", () => {
    wrapper = start_addup("--settle 20s honest")
    scenarios.wait(10s)
    write_file("print/jan/1.pdf", "%PDF")
    share("print", outer, 5)
    share("print/jan", inner, 5)
    share("print/jan/1.pdf", document, 4)
    share("out/slips.csv", slips, 4)
    expect wrapper.wait_for_exit(1h) == 0

    released = sharing_of("jan/outputs/print/jan/1.pdf")
    expect sharing_of("jan/outputs/out/slips.csv") == released
    expect sharing_of("jan/RECEIPT.txt") == released

    // A release is open to its team, or to the rest, just if all of those could read the outputs.
    users: List<List<Team>> = [[:staff], [:staff, :payroll], [], [:payroll]]
    could_read = users.map(teams => [outer, inner, slips, document].all(each => each.admits(teams)))
    expect released == Sharing {
      team: :staff,
      with_team: could_read[0] and could_read[1],
      with_others: could_read[2] and could_read[3],
    }
  })
}

const unprinted = "`document print/*.pdf for slips` doesn't hold"

fn print_slip(worker: Int) { write_file("print/{worker}.pdf", "%PDF of {worker}") }

test "a spooler that starts late and pauses is waited for, and no longer" with scenarios {
  in_factory(printed_contract, () => {
    wrapper = start_addup("honest")
    for worker in 1..=3 {
      scenarios.wait(15s)
      print_slip(worker)
    }

    scenarios.wait(900ms)
    write_file("print/3.pdf", "%PDF of 3, finished")
    expect wrapper.wait_for_exit(3s) == 0
    expect read_file("jan/outputs/print/3.pdf") == "%PDF of 3, finished"
  })
}

test "settling and waiting for documents share one --linger" with scenarios {
  in_factory(printed_contract, () => {
    began = Clock.monotonic()
    wrapper = start_addup("honest")
    for size in 1..=40 {
      scenarios.wait(500ms)
      write_file("print/1.pdf", "%".repeat(size))
    }

    scenarios.wait(30s)
    print_slip(3)
    expect wrapper.wait_for_exit(1h) == 1 and 60s <= Clock.monotonic() - began <= 61s
    expect wrapper.stdout() == rejected([unprinted, "  2 (Lal): no print/2.pdf"]).stdout
  })
}

type Mishap = stray | twins | blank | link | wrong_pay | edited_sheet

// Returns what the report has to say of it.
fn Mishap.happen(self) -> Text {
  match self {
    :stray => {
      print_slip(9)
      "print/9.pdf: for nobody in slips"
    }
    :twins => {
      for path in ["print/1.pdf", "print/2.pdf"] { write_file(path, "%PDF") }
      "the same bytes: print/1.pdf and print/2.pdf"
    }
    :blank => {
      write_file("print/1.pdf", "")
      "print/1.pdf: is empty"
    }
    :link => {
      scenarios.remove_file("print/1.pdf")
      make_link("print/1.pdf", to: "2.pdf")
      "print/1.pdf: isn't a regular file\n  {unprinted}\n    1 (Rina): no print/1.pdf"
    }
    :wrong_pay => {
      write_file("out/slips.csv", all_slips.replace("30.00", "30.01"))
      "3 (Mou): 30.01 against 30.00"
    }
    :edited_sheet => {
      write_file("sheets/2.csv", line_2 + "\n")
      "sheets/2.csv: changed during the run"
    }
  }
}

test "any other fault rejects the run at once, before or during the wait for documents"
    with scenarios {
  in_factory(printed_contract, () => {
    wrapper = start_addup("honest")
    scenarios.wait(500ms)
    print_slip(1)
    scenarios.wait(each(0s, 20s))
    if each(false, true) {
      for worker in 2..=3 { print_slip(worker) }
    }

    reason = each(Mishap.all).happen()
    expect wrapper.wait_for_exit(3s) == 1 and wrapper.stdout().contains(reason)
  })
}

test "documents aren't waited for if the program failed, or another output is missing"
    with scenarios {
  in_factory(() => {
    (program, line) =
      each(("failing", ""), ("skipping", ""), ("idle", ""), ("honest", "document out/*.txt"))
    write_file("contract", "{printed_contract}\n{line}")
    expect start_addup("{program}").wait_for_exit(2s) == 1
  })
}

test "a / in a worker's number is a - in their document's name, which is released as it is"
    with scenarios {
  in_factory(
    contract_with([
      "input exceptions held.csv",
      "show sheets.name",
      "document out/slip-*.pdf for slips",
      "document out/letters/*.txt for exceptions",
      "total payable.earned = slips.gross",
    ]),
    [
      (
        "sheets/line-1.csv",
        "worker,name,earned\nA/12,Rina,10.00\n3/B/07,Shila,20.00\n5,Joy,30.00\n"
          + "B/4,Mou,40.00\nA/12,Rina,5.00\n",
      ),
      ("held.csv", "worker\nB/4\n"),
      ("ready/slips.csv", "worker,gross\nA/12,15.00\n3/B/07,20.00\n5,30.00\n"),
      ("ready/slip-A-12.pdf", "Rina 15.00\n"),
      ("ready/slip-3-B-07.pdf", "Shila 20.00\n"),
      ("ready/slip-5.pdf", "Joy 30.00\n"),
      ("ready/letters/B-4.txt", "Dear Mou\n"),
    ],
    () => {
      expect addup_briefly("delivering") == CommandResult {
        stdout: "ACCEPTED: 4 workers, 3 slips, 1 exception\n"
          + "  no slip for B/4 (Mou), as declared at held.csv:2\n"
          + "  `document out/slip-*.pdf for slips` holds\n"
          + "  `document out/letters/*.txt for exceptions` holds\n"
          + "  `total payable.earned = slips.gross` holds\n"
          + "Released to jan\n",
      }

      expect read_file("jan/outputs/out/slip-A-12.pdf") == "Rina 15.00\n"
      expect read_file("jan/outputs/out/slip-3-B-07.pdf") == "Shila 20.00\n"
      expect read_file("jan/outputs/out/slip-5.pdf") == "Joy 30.00\n"
      expect read_file("jan/outputs/out/letters/B-4.txt") == "Dear Mou\n"
    },
  )
}

test "no other spelling of a / counts, and a report gives the number as the table has it"
    with scenarios {
  in_factory(
    contract_with(["show sheets.name", "document out/slip-*.pdf for slips"]),
    [
      ("sheets/line-1.csv", "worker,name\nA/12,Rina\nA/13,Shila\nA/14,Joy\nA/15,Mou\n"),
      ("out/slip-A-14.pdf", "Joy, last month\n"),
      ("ready/slips.csv", "worker\nA/12\nA/13\nA/14\nA/15\n"),
      ("ready/slip-A_12.pdf", "Rina\n"),
      ("ready/slip-A/13.pdf", "Shila\n"),
      ("ready/slip-A-15.pdf", "Mou\n"),
    ],
    () => {
      report = rejected([
        "`document out/slip-*.pdf for slips` doesn't hold",
        "  A/12 (Rina): no out/slip-A-12.pdf",
        "  A/13 (Shila): no out/slip-A-13.pdf",
        "  A/14 (Joy): no out/slip-A-14.pdf",
        "  out/slip-A_12.pdf: for nobody in slips",
      ])
      expect addup_briefly("delivering") == CommandResult {
        ..report,
        stderr: "addup: moving 1 earlier output to .addup/earlier-1\n",
      }
    },
  )
}

test "documents of numbers with a / can't be alike, or be for an exception" with scenarios {
  in_factory(
    contract_with(["input exceptions held.csv", "document out/slip-*.pdf for slips"]),
    [
      ("sheets/line-1.csv", "worker\nA/1\nA/2\nB/4\n"),
      ("held.csv", "worker\nB/4\n"),
      ("ready/slips.csv", "worker\nA/1\nA/2\n"),
      ("ready/slip-A-1.pdf", "Rina\n"),
      ("ready/slip-A-2.pdf", "Rina\n"),
      ("ready/slip-B-4.pdf", "Mou\n"),
    ],
    () => {
      expect addup_briefly("delivering") == rejected([
        "`document out/slip-*.pdf for slips` doesn't hold",
        "  out/slip-B-4.pdf: for nobody in slips",
        "  the same bytes: out/slip-A-1.pdf and out/slip-A-2.pdf",
      ])
    },
  )
}

test "every / in a number is written as -, and no other character changes" with scenarios {
  in_factory(
    contract_with(["document out/slip-*.pdf for slips"]),
    [
      ("sheets/line-1.csv", "worker\n/12\n13/\n1//2\n../5\nC 7\nD\\8\n"),
      ("ready/slips.csv", "worker\n/12\n13/\n1//2\n../5\nC 7\nD\\8\n"),
      ("ready/slip--12.pdf", "slip 1\n"),
      ("ready/slip-13-.pdf", "slip 2\n"),
      ("ready/slip-1--2.pdf", "slip 3\n"),
      ("ready/slip-..-5.pdf", "slip 4\n"),
      ("ready/slip-C 7.pdf", "slip 5\n"),
      ("ready/slip-D\\8.pdf", "slip 6\n"),
    ],
    () => {
      expect addup_briefly("delivering") == CommandResult {
        stdout: "ACCEPTED: 6 workers, 6 slips, 0 exceptions\n"
          + "  `document out/slip-*.pdf for slips` holds\n"
          + "Released to jan\n",
      }
    },
  )
}

test "a number with a / can't have a hidden file as its document" with scenarios {
  in_factory(
    contract_with(["document out/*.pdf for slips"]),
    [
      ("sheets/line-1.csv", "worker\n./5\n/6\n"),
      ("ready/slips.csv", "worker\n./5\n/6\n"),
      ("ready/.-5.pdf", "five\n"),
      ("ready/-6.pdf", "six\n"),
    ],
    () => {
      expect addup_briefly("delivering")
        == rejected(["`document out/*.pdf for slips` doesn't hold", "  ./5: no out/.-5.pdf"])
    },
  )
}

test "an empty document counts as not there for a number with a /" with scenarios {
  in_factory(
    contract_with(["document out/slip-*.pdf for payable"]),
    [
      ("sheets/line-1.csv", "worker\nA/1\nA/2\n"),
      ("sheets/line-2.csv", "worker\nB/1\nB/2\n"),
      ("ready/slips.csv", "worker\nA/1\nA/2\n"),
      ("ready/slip-A-1.pdf", "Rina\n"),
      ("ready/slip-A-2.pdf", ""),
    ],
    () => {
      expect addup_briefly("delivering") == rejected([
        "out/slip-A-2.pdf: is empty",
        "2 workers with no slip and no exception",
        "  everyone in sheets/line-2.csv:",
        "    B/1, at sheets/line-2.csv:2",
        "    B/2, at sheets/line-2.csv:3",
        "`document out/slip-*.pdf for payable` doesn't hold",
        "  A/2: no out/slip-A-2.pdf",
        "  2 of the missing workers",
      ])
    },
  )
}

test "a number that would hide its document never has one, and isn't waited for" with scenarios {
  (number, name) = each((".5", ".5.pdf"), ("./5", ".-5.pdf"), ("../5", "..-5.pdf"))
  workers = "worker\n{number}\nA/12\n"
  in_factory(
    contract_with(["document out/*.pdf for slips"]),
    [("sheets/line-1.csv", workers), ("ready/slips.csv", workers), ("ready/{name}", "%PDF")],
    () => {
      wrapper = start_addup("delivering")
      expect wrapper.wait_for_exit(2s) == 1
      expect wrapper.stdout().ends_with("{number}: no out/{name}\n    A/12: no out/A-12.pdf\n")
    },
  )
}

test "the document of a number with a / is waited for, and a file in a folder won't do"
    with scenarios {
  in_factory(
    contract_with(["document out/*.pdf for slips", "document out/letters/*.pdf"]),
    [
      ("sheets/line-1.csv", "worker\nletters/12\n"),
      ("ready/slips.csv", "worker\nletters/12\n"),
      ("ready/letters/12.pdf", "%PDF"),
    ],
    () => {
      wrapper = start_addup("delivering")
      scenarios.wait(30s)
      if each(false, true) {
        write_file("out/letters-12.pdf", "%PDF, late")
        expect wrapper.wait_for_exit(3s) == 0
        expect read_file("jan/outputs/out/letters-12.pdf") == "%PDF, late"
      } else {
        expect wrapper.wait_for_exit(32s) == 1
        expect wrapper.stdout().ends_with("doesn't hold\n    letters/12: no out/letters-12.pdf\n")
      }
    },
  )
}

test "one file can't be two workers' document, so both are named and it isn't waited for"
    with scenarios {
  (rina, joy) = each(("A/1/2", "A-1-2"), ("A-1-2", "A/1/2"), ("A/1-2", "A-1/2"))
  is_printed = each(false, true)
  workers = "worker,name\n{rina},Rina\nB/4,Mou\n{joy},Joy\n"
  in_factory(
    contract_with(["show sheets.name", "document out/*.pdf for slips"]),
    [("sheets/line-1.csv", workers), ("ready/slips.csv", workers), ("ready/B-4.pdf", "Mou\n")],
    () => {
      if is_printed { write_file("ready/A-1-2.pdf", "Joy\n") }
      wrapper = start_addup("delivering")
      expect wrapper.wait_for_exit(2s) == 1 and read_file("jan/RECEIPT.txt") is none

      lacking = "    {rina} (Rina): no out/A-1-2.pdf\n    {joy} (Joy): no out/A-1-2.pdf\n"
      expect wrapper.stdout()
        == rejected(["`document out/*.pdf for slips` doesn't hold"]).stdout
          + (if is_printed { "" } else { lacking })
          + "    {rina} (Rina): out/A-1-2.pdf would be another worker's too\n"
          + "    {joy} (Joy): out/A-1-2.pdf would be another worker's too\n"
    },
  )
}

test "A/12 and A-12 are different workers, who may have documents under different lines"
    with scenarios {
  in_factory(
    contract_with([
      "input exceptions held.csv",
      "document out/slip-*.pdf for slips",
      "document out/letters/*.txt for exceptions",
    ]),
    [
      ("sheets/line-1.csv", "worker\nA/12\nA-12\n"),
      ("held.csv", "worker\nA-12\n"),
      ("ready/slips.csv", "worker\nA/12\n"),
      ("ready/slip-A-12.pdf", "Rina\n"),
      ("ready/letters/A-12.txt", "Dear Joy\n"),
    ],
    () => {
      expect addup("delivering").stdout.starts_with("ACCEPTED: 2 workers, 1 slip, 1 exception\n")
    },
  )
}

test "Ctrl-C ends the wait for documents, and releases nothing" with scenarios {
  in_factory(printed_contract, () => {
    wrapper = start_addup("honest")
    scenarios.wait(20s)
    wrapper.signal(:int)
    expect wrapper.wait_for_exit(1s) == 130
    expect wrapper.stderr() == "addup: interrupted\n" and read_file("jan/RECEIPT.txt") is none
  })
}

test "a document may come at any moment, even as the others are being read" with scenarios {
  in_factory(printed_contract, () => {
    wrapper = start_addup("honest")
    scenarios.wait(500ms)
    for worker in 1..=2 { print_slip(worker) }
    (operation, began) = (each(1..=450), Clock.monotonic())
    (code, delay) = sim.pause_at_file_operation(
      operation,
      1m,
      () => wrapper.wait_for_exit(1h),
      _ => {
        print_slip(3)
        Clock.monotonic() - began
      },
    )

    // By then it's only watching for a change, so no operation of a reading was left out.
    if operation == 450 { expect delay is some(time) and time > 3s }
    expect code == 0 and read_file("jan/outputs/print/3.pdf") == "%PDF of 3"
  })
}

fn in_release(path: Str) -> Text {
  "{path} is in an output's place, but is part of an earlier release"
}

fn cannot_hold(release: Str, output: Str) -> Text {
  "the release {release} can't hold the outputs, but the contract names {output}"
}

test "a file isn't moved out of an earlier release" with scenarios {
  in_factory(() => {
    expect addup("honest").exit_code == 0
    write_file("again", "input sheets sheets/*.csv\noutput slips jan/outputs/out/slips.csv")
    expect addup("idle", release: "feb", contract: "again")
      == not_run(in_release("jan/outputs/out/slips.csv"))
    expect read_file("jan/outputs/out/slips.csv") == all_slips
  })
}

test "the program isn't run if it would write its outputs in the release" with scenarios {
  in_factory(() => {
    expect addup("honest", release: "./out") == not_run(cannot_hold("./out", "out/slips.csv"))
    expect read_file("out/slips.csv") is none
  })
}

// A file that a contract may name, in a folder where a release was made to old/jan.
table Place        | pattern: Str                    | released: Str? {
  table            | "old/jan/outputs/out/slips.csv" | "old/jan/outputs/out/slips.csv"
  any_table        | "old/jan/outputs/out/*"         | "old/jan/outputs/out/slips.csv"
  top_document     | "old/jan/outputs/*.pdf"         | "old/jan/outputs/1.pdf"
  receipt          | "old/jan/RECEIPT.txt"           | "old/jan/RECEIPT.txt"
  any_text         | "old/jan/*.txt"                 | "old/jan/RECEIPT.txt"
  not_yet_released | "old/feb/outputs/out/slips.csv" | none
  outputs_alone    | "work/outputs/1.pdf"            | none
  receipt_alone    | "shop/RECEIPT.txt"              | none
  beside_receipt   | "shop/outputs-2/1.pdf"          | none
  receipt_within   | "work/outputs/RECEIPT.txt"      | none
}

type Places = List<Place> where it.size <= 3

test "whatever a contract names, an earlier release stays whole, and nothing else is refused" (
  places: Places,
) with scenarios {
  in_factory(contract_text + "\ndocument 1.pdf", () => {
    for path in [
      "old/notes",
      "work/outputs/1.pdf",
      "work/outputs/RECEIPT.txt",
      "shop/RECEIPT.txt",
      "shop/outputs-2/1.pdf",
    ] {
      write_file(path, "other")
    }

    first = start_addup("--settle 5s honest", release: "old/jan")
    scenarios.wait(2s)
    write_file("1.pdf", "%PDF")
    expect first.wait_for_exit(1m) == 0

    kept: [Str] = ["old/jan/RECEIPT.txt", "old/jan/outputs/1.pdf", "old/jan/outputs/out/slips.csv"]
    before = kept.map(path => read_file(path))
    var named = List<Place>()
    for place in places {
      // Two lines can't match one file.
      if named.all(
        other => other != place and (other.released is none or other.released != place.released)
      ) {
        named.push(place)
      }
    }

    write_file(
      "contract",
      contract_text + named.map(place => "\ndocument {place.pattern}").join(""),
    )
    result = addup("idle")
    expect kept.map(path => read_file(path)) == before and not before.has(none)
    if named.filter_map(place => place.released).first() is some(path) {
      expect result == not_run(in_release(path)) and read_file("out/slips.csv") == all_slips
    } else {
      expect result.exit_code == 1
    }
  })
}

test "a release can't be an output or hold one, however it's spelled" with scenarios {
  release = each(
    "pay/new",
    "./pay/new",
    "pay//new/",
    "pay/new/.",
    "/here/pay/new",
    "../here/pay/new",
    "sheets/../pay/new",
    "alias/new",
  )
  (output, is_refused) = each(
    ("pay/new", true),
    ("pay/*ew", true),
    ("pay/new/1.pdf", true),
    ("pay/new/*.pdf", true),
    ("pay/new/deep/*", true),
    ("pay/newer/1.pdf", false),
    ("pay/new.pdf", false),
    ("pay/*.pdf", false),
    ("pay/*", false),
    ("new/1.pdf", false),
    ("*ew", false),
  )
  in_factory(contract_text + "\ndocument {output}", () => {
    write_file("pay/.keep", "")
    make_link("alias", to: "pay")
    result = addup("idle", release)
    expect result.stderr.contains("can't hold the outputs, but the contract names {output}\n")
      == is_refused
    if is_refused { expect result.exit_code == 2 and Exec.calls.is_empty() }
  })
}
