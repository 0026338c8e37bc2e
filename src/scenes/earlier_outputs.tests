// A file from an earlier run is never accepted. It's set aside, but only if the program starts.
import server/scenarios { main_host, power_loss, read_file, write_file }
import ./factory {
  addup, all_slips, both_lines, contract_text, in_factory, not_run, printed_contract, rejected,
  set_mode, start_addup,
}

const earlier_contract = contract_text + "\ndocument print/*.pdf"

const earlier_files: List<(Str, Str)> = both_lines + [
  ("out/slips.csv", "earlier out/slips.csv"),
  ("print/1.pdf", "earlier print/1.pdf"),
  ("print/2.pdf", "earlier print/2.pdf"),
]

fn expect_nothing_moved() {
  for (path, text) in earlier_files { expect read_file(path) == text }
}

test "an earlier run's outputs are kept, but never accepted" with scenarios {
  in_factory(() => {
    expect addup("honest", release: "dec").exit_code == 0
    result = addup("idle")
    expect result.exit_code == 1
      and result.stdout.contains("out/slips.csv: wasn't written by this run")
    expect result.stderr == "addup: moving 1 earlier output to .addup/earlier-1\n"

    write_file("out/slips.csv", "another")
    expect addup("honest").exit_code == 0
    expect read_file(".addup/earlier-1/out/slips.csv") == all_slips
    expect read_file(".addup/earlier-2/out/slips.csv") == "another"
  })
}

test "an earlier output that can't be read is moved aside all the same" with scenarios {
  in_factory(() => {
    write_file("out/slips.csv", all_slips)
    set_mode("out/slips.csv", 0)
    expect addup("honest").exit_code == 0
  })
}

test "an old file that's moved into an output's place is rejected" with scenarios {
  in_factory(() => {
    write_file("backup.csv", all_slips)
    write_file("out/other", "")
    result = addup("restoring")
    expect result.exit_code == 1
    expect result.stdout.contains(
      "out/slips.csv: is left from before this run\n  3 workers with no"
    )
  })
}

test "a new copy of last month's slips is caught by its period, though the pay is the same"
    with scenarios {
  in_factory(contract_text + "\nsame sheets.period slips.period", () => {
    scenarios.remove_file("sheets/1.csv")
    write_file("sheets/2.csv", "worker,name,pay,period\n3,Mou,30.00,Jan\n")
    write_file("ready/slips.csv", "worker,pay,period\n3,30.00,Dec\n")
    expect addup("delivering") == rejected([
      "`same sheets.period slips.period` doesn't hold",
      "  `Jan` in 1 cell, from sheets/2.csv:2",
      "  `Dec` in 1 cell, from out/slips.csv:2",
    ])
  })
}

test "the contract is never moved as an earlier output" with scenarios {
  in_factory(contract_text + "\ndocument c*", () => {
    expect addup("honest") == not_run("the contract names itself as an output")
  })
}

test "if one earlier output can't be moved aside, the others stay too" with scenarios {
  in_factory(earlier_contract, earlier_files, () => {
    set_mode("print", 0o555)
    expect addup("honest") == not_run(
      "moving 3 earlier outputs to .addup/earlier-1\naddup: put 1 earlier output back\n"
        + "addup: print/1.pdf: access is denied"
    )
    expect_nothing_moved()
  })
}

test "whichever change to the disk fails, a run that doesn't start has moved nothing"
    with scenarios {
  in_factory(earlier_contract, earlier_files, () => {
    change = each(0..=60)
    main_host().edit_disk(disk => { disk.failing_changes = [change] })
    code = addup("idle").exit_code
    if change == 60 { expect code == 1 }  // So no change was left out.
    if Exec.calls.is_empty() {
      expect code == 2
      expect_nothing_moved()
    }
  })
}

test "whenever Ctrl-C comes, a run that doesn't start has moved nothing" with scenarios {
  in_factory(earlier_contract, earlier_files, () => {
    wrapper = start_addup("endless")
    delay = each(0..=100)
    scenarios.wait(1ms * delay)
    wrapper.signal(:int)
    expect wrapper.wait_for_exit(1m) == 130
    if delay == 100 { expect not Exec.calls.is_empty() }  // So no moment was left out.

    // Once the program is being started, the run is interrupted and not refused.
    if not wrapper.stderr().ends_with("addup: interrupted\n") { expect_nothing_moved() }
  })
}

test "once the program has started, a power cut leaves the earlier outputs set aside"
    with scenarios {
  in_factory(printed_contract + "\ndocument summary.pdf", earlier_files, () => {
    write_file("summary.pdf", "earlier summary.pdf")
    expect addup("idle").exit_code == 1
    power_loss()
    for path in ["out/slips.csv", "print/1.pdf", "print/2.pdf", "summary.pdf"] {
      expect read_file(".addup/earlier-1/{path}") == "earlier {path}" and read_file(path) is none
    }
  })
}
