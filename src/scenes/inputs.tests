// A program runs only on a good contract and good time sheets, which have to stay as they are.
import server/scenarios { CommandResult, read_file, write_file }
import ./factory { accepted, addup, contract_text, in_factory, not_run, rejected, unusable }

const totals_contract = """
  input sheets sheets/*.csv
  output slips out/slips.csv
  total sheets.earned = slips.gross
  """

const no_workers = "has no workers. If its line was idle, leave it out"
const cut_short = "doesn't end with a line break, so it may be cut short. If it's whole, add one"
const joined = "has a line break inside a cell. A ditto mark (\") may have joined two rows"

fn unused_input(place: Str, table: Str) -> Text {
  "{place}: no rule uses the input `{table}`. If it's only there for the receipt, "
    + "`total rows({table}) >= 1` keeps it"
}

// Expects just this report, with the program not run and every file where it was.
fn expect_unusable(contract: Str, files: [(Str, Str)], slips: Str, report: [Str]) {
  in_factory(contract, files + [("ready/slips.csv", slips)], () => {
    write_file("out/slips.csv", "earlier")
    expect addup("delivering") == unusable(report)
    expect read_file("out/slips.csv") == "earlier"  // The program would have replaced it.
    for (path, text) in files { expect read_file(path) == text }
  })
}

test "the program isn't run on a bad contract or bad time sheets" with scenarios {
  in_factory(() => {
    write_file("sheets/2.csv", "worker,name,pay\n3,Mou,\"30\n\u{1b}[2J\"\n")
    expect addup("honest") == not_run(
      "the inputs can't be used\n  sheets/2.csv:2: {joined}\n  sheets/2.csv:2: pay is "
        + "`30\u{fffd}\u{fffd}[2J`, which isn't a plain number in range, with at most 2 decimals"
    )
    for file in ["sheets/1.csv", "sheets/2.csv"] { write_file(file, "worker,name,pay\n") }
    expect addup("honest") == unusable([
      "sheets/1.csv: {no_workers}",
      "sheets/2.csv: {no_workers}",
      "2 time sheets are copies of one another",
      "  sheets/1.csv",
      "  sheets/2.csv",
    ])
    write_file("contract", contract_text.replace("sheets/", "shets/"))
    expect addup("honest") == not_run("the inputs can't be used\n  shets/*.csv: is missing")
    write_file("contract", contract_text + "\ntotal bank.pay = 1")
    expect addup("honest") == not_run("contract:5: no line above declares `bank`")
    expect addup("honest", contract: "other") == not_run("other: no such file or folder")
    expect Exec.calls.is_empty()
  })
}

test "a time sheet that's declared under a mistyped name isn't passed over" with scenarios {
  in_factory(
    "input sheets line1.csv\noutput slips out/slips.csv\ninput sheet line3.csv\n"
      + "worker sheet.worker\ntotal sheets.pay = slips.pay\n",
    [
      ("line1.csv", "worker,pay\n1,10.00\n"),
      ("line3.csv", "worker,pay\n3,30.00\n"),
      ("ready/slips.csv", "worker,pay\n1,10.00\n"),
    ],
    () => {
      expect addup("delivering") == not_run(unused_input("contract:3", "sheet"))
      expect Exec.calls.is_empty()
    },
  )
}

test "a * skips folders and hidden files" with scenarios {
  in_factory(() => {
    for file in ["sheets/0.csv/old.csv", "sheets/.draft.csv"] {
      write_file(file, "worker,name,pay\n9,Joy,1\n")
    }

    expect addup("honest").stdout.starts_with(accepted)
  })
}

test "a time sheet with only its heading is refused" with scenarios {
  expect_unusable(
    totals_contract,
    [
      ("sheets/line-1.csv", "worker,earned\n1,10.00\n"),
      ("sheets/line-2.csv", "worker,earned\n{each("", "\n\n", " ,\r\n")}"),
    ],
    "worker,gross\n1,10.00\n",
    ["sheets/line-2.csv: {no_workers}"],
  )
}

test "a second copy of a time sheet is refused" with scenarios {
  expect_unusable(
    totals_contract,
    [
      ("sheets/line-1.csv", "worker,earned\n1,10.00\n"),
      ("sheets/line-2.csv", "worker,earned\n2,20.50\n"),
      ("sheets/spare.csv", "worker,earned\n1,10.00\n"),
    ],
    "worker,gross\n1,20.00\n2,20.50\n",
    ["2 time sheets are copies of one another", "  sheets/line-1.csv", "  sheets/spare.csv"],
  )
}

test "two shifts may be alike, and the exceptions may be just a heading" with scenarios {
  in_factory(
    "input exceptions held.csv\n" + totals_contract,
    [
      ("held.csv", "worker,reason"),
      ("sheets/line-1.csv", "worker,earned\n1,10.00\n1,10.00\n"),
      ("sheets/line-2.csv", "worker,earned\n1,10.00\n2,20.50\n"),
      ("ready/slips.csv", "worker,gross\n1,30.00\n2,20.50\n"),
    ],
    () => {
      expect addup("delivering") == CommandResult {
        stdout: "ACCEPTED: 2 workers, 2 slips, 0 exceptions\n"
          + "  `total sheets.earned = slips.gross` holds\n"
          + "Released to jan\n",
      }
    },
  )
}

test "a time sheet that's cut short is refused" with scenarios {
  expect_unusable(
    totals_contract,
    [("sheets/line-1.csv", "worker,earned\n1,10.00\n2,26")],
    "worker,gross\n1,10.00\n2,26.00\n",
    ["sheets/line-1.csv: {cut_short}"],
  )
}

test "one report lists every bad time sheet" with scenarios {
  expect_unusable(
    totals_contract,
    [
      ("sheets/line-1.csv", "worker,earned\n1,ten\n"),
      ("sheets/line-2.csv", "worker,earned\n2,20"),
      ("sheets/line-3.csv", "worker,earned\n"),
    ],
    "worker,gross\n1,10.00\n2,20.00\n",
    [
      "sheets/line-1.csv:2: earned is `ten`, which isn't a plain number in range, with at most "
        + "2 decimals",
      "sheets/line-2.csv: {cut_short}",
      "sheets/line-3.csv: {no_workers}",
    ],
  )
}

test "ditto marks can't join two workers' rows in a time sheet" with scenarios {
  expect_unusable(
    totals_contract,
    [("sheets/line-1.csv", "worker,note,earned\n1,night shift,10.00\n2,\",20.00\n3,\",30.00\n")],
    "worker,gross\n1,10.00\n2,30.00\n",
    ["sheets/line-1.csv:3: {joined}"],
  )
}

test "ditto marks can't join two of the clerks' exceptions" with scenarios {
  expect_unusable(
    "input sheets sheets/*.csv\ninput exceptions held.csv\noutput slips out/slips.csv",
    [
      ("sheets/line-1.csv", "worker,earned\n1,10.00\n2,20.00\n3,30.00\n4,40.00\n"),
      ("held.csv", "worker,reason\n1,no bank account\n2,\"\n3,\"\n"),
    ],
    "worker,gross\n3,30.00\n4,40.00\n",
    ["held.csv:3: {joined}"],
  )
}

test "headings, other inputs and outputs may hold line breaks" with scenarios {
  in_factory(
    "input staff staff.csv\n" + totals_contract,
    [
      ("staff.csv", "worker,address\n1,\"House 4\nRoad 7\""),
      ("sheets/line-1.csv", "worker,\"kind of\nwork\",earned\r\n1,\"hems, 2\"\" wide\",10.00\r\n"),
      ("ready/slips.csv", "worker,address,gross\n1,\"House 4\nRoad 7\",10.00\n"),
    ],
    () => {
      expect addup("delivering") == not_run(unused_input("contract:1", "staff"))

      write_file("contract", "input staff staff.csv\n{totals_contract}\ntotal rows(staff) >= 1")
      expect addup("delivering") == CommandResult {
        stdout: "ACCEPTED: 1 worker, 1 slip, 0 exceptions\n"
          + "  `total sheets.earned = slips.gross` holds\n"
          + "  `total rows(staff) >= 1` holds\n"
          + "Released to jan\n",
      }
    },
  )
}

test "the time sheets have to stay as they went in" with scenarios {
  in_factory(() => {
    expect addup("tampering") == rejected([
      "sheets/1.csv: changed during the run",
      "sheets/3.csv: appeared during the run",
      "sheets/2.csv: disappeared during the run",
    ])
  })
}
