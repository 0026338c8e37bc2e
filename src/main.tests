// Tests of a run as a whole, on a simulated machine. Those of each rule are in scenes/.
import server/scenarios { CommandResult, check_concurrent, read_file, write_file }
import ./scenes/factory {
  accepted, addup, addup_briefly, contract_with, all_slips, command_line, contract_text, in_factory,
  not_run, rejected, start_addup,
}

test "a run that adds up is accepted" with scenarios {
  in_factory(() => {
    expect addup("honest") == CommandResult { stdout: accepted + "Released to jan\n" }
    expect read_file("jan/outputs/out/slips.csv") == all_slips
    expect read_file("jan/RECEIPT.txt") == accepted + """
    
      SHA-256 of the inputs:
      2d2bf298b7844f787e651b9e45c87e850d2fb525306fe69106c27ea4f785c387  sheets/1.csv
      c1b22ad57fe99aa98f79aa13c0aa5e3808a3f04bbb0328d973b4dac80b96168a  sheets/2.csv
    
      SHA-256 of the outputs:
      ae66cfd745f853d16e2bb8a80caacf4f90c9a5881d672f279f7702d21e9664bf  out/slips.csv
    
      """
  })
}

test "the clerks can declare exceptions beforehand" with scenarios {
  in_factory(() => {
    write_file(
      "contract",
      contract_text.replace("sheets.pay", "payable.pay")
        + "\ninput exceptions held.csv\nworker exceptions.card",
    )
    write_file("held.csv", "card\n3")
    expect addup("honest").stdout.contains("3 (Mou), at out/slips.csv:4 and held.csv:2")
    expect addup("skipping").stdout.starts_with(
      "ACCEPTED: 3 workers, 2 slips, 1 exception\n  no slip for 3 (Mou), as declared at held.csv:2\n"
    )
  })
}

test "a program that exits happily after skipping a sewing line is rejected" with scenarios {
  in_factory(() => {
    expect addup("skipping") == rejected([
      "1 worker with no slip and no exception",
      "  everyone in sheets/2.csv:",
      "    3 (Mou), at sheets/2.csv:2",
      "`each slips.pay = sheets.pay` doesn't hold",
      "  1 of the missing workers",
    ])
  })
}

test "workers who are missing, repeated and unknown each have a heading" with scenarios {
  in_factory(
    contract_with(["input exceptions held.csv", "show sheets.name"]),
    [
      ("sheets/1.csv", "worker,name\n1,Rina\n2,Lal\n3,Mou\n"),
      ("held.csv", "worker\n2\n"),
      ("ready/slips.csv", "worker\n1\n2\n9\n"),
    ],
    () => {
      expect addup_briefly("quitting") == rejected([
        "the program exited with status 4",
        "1 worker with no slip and no exception",
        "  1 of the 3 in sheets/1.csv:",
        "    3 (Mou), at sheets/1.csv:4",
        "1 worker with more than one slip or exception",
        "  2 (Lal), at out/slips.csv:3 and held.csv:2",
        "1 worker not on the time sheets",
        "  9, at out/slips.csv:4",
      ])
    },
  )
}

test "each broken rule is reported with its own decimals, and those that hold aren't"
    with scenarios {
  in_factory(
    contract_with([
      `worker sheets."Card No"`,
      "same sheets.period slips.period",
      "total sheets.pay = slips.pay",
      "each slips.pay = sheets.pay",
      "decimals 3",
      "total sheets.hours = slips.hours",
      "total rows(slips) = workers(sheets)",
    ]),
    [
      (
        "sheets/1.csv",
        "Card No,period,hours,pay\n1,Jan,8,10.00\n2,Jan,7.125,20.00\n1,Jan,4,5.00\n",
      ),
      ("ready/slips.csv", "worker,period,hours,pay\n1,Jan,12,15.01\n2,Dec,7.124,19.99\n"),
    ],
    () => {
      expect addup_briefly("delivering") == rejected([
        "`same sheets.period slips.period` doesn't hold",
        "  `Jan` in 4 cells, from sheets/1.csv:2",
        "  `Dec` in 1 cell, from out/slips.csv:3",
        "`each slips.pay = sheets.pay` doesn't hold",
        "  1: 15.01 against 15.00, a difference of 0.01",
        "  2: 19.99 against 20.00, a difference of 0.01",
        "`total sheets.hours = slips.hours` doesn't hold",
        "  19.125 against 19.124, a difference of 0.001",
      ])
    },
  )
}

test "a refusal lists every kind of fault at once" with scenarios {
  in_factory(contract_text + "\ndocument out/*.pdf\noutput bank out/bank.csv", () => {
    expect addup("bungling") == rejected([
      "the program exited with status 5",
      "out/*.pdf: wasn't written by this run",
      "out/bank.csv: isn't a regular file",
      "sheets/2.csv: changed during the run",
      "out/slips.csv:3: has 1 cell, but the heading has 2",
      "2 workers with no slip and no exception",
      "  1 of the 2 in sheets/1.csv:",
      "    2 (Lal), at sheets/1.csv:3",
      "  everyone in sheets/2.csv:",
      "    3 (Mou), at sheets/2.csv:2",
      "`each slips.pay = sheets.pay` doesn't hold",
      "  1 (Rina): 10.01 against 10.00, a difference of 0.01",
      "  2 of the missing workers",
    ])
  })
}

test "right outputs don't excuse a program that fails" with scenarios {
  in_factory(() => {
    expect addup("failing") == rejected(["the program exited with status 5"])
  })
}

test "a program that runs too long is stopped" with scenarios {
  in_factory(() => {
    result = addup("--timeout 1h endless")
    expect result.exit_code == 1 and result.stdout.contains("the program was stopped after 3600s")
  })
}

test "Ctrl-C stops the program, and releases nothing" with scenarios {
  in_factory(() => {
    wrapper = start_addup("endless")
    scenarios.wait(1s)
    write_file("out/slips.csv", all_slips)
    wrapper.signal(:int)
    expect wrapper.wait_for_exit(1m) == 130
    expect wrapper.stderr() == "addup: interrupted\n" and read_file("jan/RECEIPT.txt") is none
  })
}

test "a second run can't start in the same folder and supply the first one's outputs"
    with scenarios {
  in_factory(() => {
    first = start_addup("--timeout 1m endless")
    scenarios.wait(1s)
    expect addup("honest") == not_run("another run is using this folder")
    expect first.wait_for_exit(1h) == 1
  })
}

test "of two runs at once, each is judged by its own outputs" with scenarios {
  in_factory(
    () => check_concurrent(
      command_line(each("idle", "honest")),
      command_line("honest", release: "feb"),
      busy: ["another run is using this folder"],
    )
  )
}
