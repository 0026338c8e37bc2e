// Documents have to be written, and `document FILE for TABLE` needs one for each worker.
import server/scenarios { CommandResult, read_file, write_file }
import ./factory {
  addup, addup_briefly, contract_text, contract_with, in_factory, not_run, rejected, unusable,
}

const rina_and_shila = "worker,name,earned\n1,Rina,10.00\n2,Shila,20.00\n1,Rina,5.00\n"
const joy_and_mou = "worker,name,earned\n3,Joy,30.00\n4,Mou,40.00\n"

test "documents have to be written too, and only this run's are released" with scenarios {
  in_factory(contract_text + "\ndocument out/*.pdf", () => {
    write_file("out/9.pdf", "%PDF of a worker who has left")
    expect addup("honest").stdout == rejected(["out/*.pdf: wasn't written by this run"]).stdout
    expect addup("--all-clear jamming").stdout == rejected(["out/2.pdf: is empty"]).stdout
    expect addup("--all-clear printing").exit_code == 0
    expect read_file("jan/outputs/out/2.pdf") == "%PDF"
      and read_file("jan/outputs/out/9.pdf") is none
  })
}

test "each worker's document is released, and its line holds among the other rules" with scenarios {
  in_factory(
    contract_with([
      "input exceptions held.csv",
      "show sheets.name",
      "document out/slip-*.pdf for slips",
      "total payable.earned = slips.gross",
      "document out/letters/*.txt for exceptions",
    ]),
    [
      ("sheets/line-1.csv", rina_and_shila),
      ("held.csv", "worker\n2\n"),
      ("ready/slips.csv", "worker,gross\n1,15.00\n"),
      ("ready/slip-1.pdf", "Rina 15.00\n"),
      ("ready/letters/2.txt", "Dear Shila\n"),
    ],
    () => {
      expect addup_briefly("delivering") == CommandResult {
        stdout: "ACCEPTED: 2 workers, 1 slip, 1 exception\n"
          + "  no slip for 2 (Shila), as declared at held.csv:2\n"
          + "  `document out/slip-*.pdf for slips` holds\n"
          + "  `total payable.earned = slips.gross` holds\n"
          + "  `document out/letters/*.txt for exceptions` holds\n"
          + "Released to jan\n",
      }

      expect read_file("jan/outputs/out/slip-1.pdf") == "Rina 15.00\n"
      expect read_file("jan/outputs/out/letters/2.txt") == "Dear Shila\n"
      receipt = read_file("jan/RECEIPT.txt") else panic("it was released")
      for line in [
        "`document out/slip-*.pdf for slips` holds",
        "out/slip-1.pdf",
        "out/letters/2.txt",
      ] {
        expect receipt.contains("  {line}\n")
      }
    },
  )
}

test "workers with no document are named in their table's order, and last month's won't do"
    with scenarios {
  in_factory(
    contract_with(["show sheets.name", "document out/slip-*.pdf for slips"]),
    [
      ("sheets/line-1.csv", rina_and_shila),
      ("sheets/line-2.csv", joy_and_mou),
      ("out/slip-3.pdf", "Joy, last month\n"),
      ("ready/slips.csv", "worker\n4\n1\n2\n3\n"),
      ("ready/slip-1.pdf", "Rina\n"),
      ("ready/slip-2.pdf", "Shila\n"),
    ],
    () => {
      report = rejected([
        "`document out/slip-*.pdf for slips` doesn't hold",
        "  4 (Mou): no out/slip-4.pdf",
        "  3 (Joy): no out/slip-3.pdf",
      ])
      expect addup_briefly("delivering") == CommandResult {
        ..report,
        stderr: "addup: moving 1 earlier output to .addup/earlier-1\n",
      }

      expect read_file(".addup/earlier-1/out/slip-3.pdf") == "Joy, last month\n"
    },
  )
}

test "a document's number is exact text, and an exception can't have a printed slip"
    with scenarios {
  in_factory(
    contract_with(["input exceptions held.csv", "document out/slip-*.pdf for slips"]),
    [
      ("sheets/line-1.csv", "worker\n007\n10\n"),
      ("held.csv", "worker\n10\n"),
      ("ready/slips.csv", "worker\n007\n"),
      ("ready/slip-7.pdf", "seven\n"),
      ("ready/slip-10.pdf", "ten\n"),
    ],
    () => {
      expect addup_briefly("delivering") == rejected([
        "`document out/slip-*.pdf for slips` doesn't hold",
        "  007: no out/slip-007.pdf",
        "  out/slip-10.pdf: for nobody in slips",
        "  out/slip-7.pdf: for nobody in slips",
      ])
    },
  )
}

test "documents that are alike are listed in the byte order of their names" with scenarios {
  in_factory(
    contract_with(["document out/*.pdf for slips"]),
    [
      ("sheets/line-1.csv", "worker\n2\n3\n4\n5\n6\n10\n"),
      ("ready/slips.csv", "worker\n2\n3\n4\n5\n6\n10\n"),
      ("ready/2.pdf", "A\n"),
      ("ready/3.pdf", "B\n"),
      ("ready/4.pdf", "A\n"),
      ("ready/5.pdf", "B\n"),
      ("ready/6.pdf", "C\n"),
      ("ready/10.pdf", "B\n"),
    ],
    () => {
      expect addup_briefly("delivering") == rejected([
        "`document out/*.pdf for slips` doesn't hold",
        "  the same bytes: out/10.pdf and out/3.pdf and out/5.pdf",
        "  the same bytes: out/2.pdf and out/4.pdf",
      ])
    },
  )
}

test "a stale or empty document counts as not there" with scenarios {
  in_factory(
    contract_with(["show sheets.name", "document out/slip-*.pdf for slips"]),
    [
      ("sheets/line-1.csv", rina_and_shila),
      ("sheets/line-2.csv", joy_and_mou),
      ("old.pdf", "Rina\n"),
      ("ready/slips.csv", "worker\n1\n2\n3\n4\n"),
      ("ready/slip-1.pdf", "Rina\n"),
      ("ready/slip-3.pdf", ""),
      ("ready/slip-4.pdf", ""),
    ],
    () => {
      expect addup_briefly("reusing") == rejected([
        "out/slip-2.pdf: is left from before this run",
        "out/slip-3.pdf: is empty",
        "out/slip-4.pdf: is empty",
        "`document out/slip-*.pdf for slips` doesn't hold",
        "  2 (Shila): no out/slip-2.pdf",
        "  3 (Joy): no out/slip-3.pdf",
        "  4 (Mou): no out/slip-4.pdf",
      ])
    },
  )
}

test "a table with no workers needs no documents, and a worker with two rows needs one"
    with scenarios {
  in_factory(
    contract_with([
      "input exceptions held.csv",
      "input loans loans.csv",
      "worker loans.card",
      "document letters/*.txt for exceptions",
      "document out/loan-*.txt for loans",
    ]),
    [
      ("sheets/line-1.csv", rina_and_shila),
      ("held.csv", "worker\n"),
      ("loans.csv", "card,owed\n2,5.00\n2,7.00\n"),
      ("ready/slips.csv", "worker\n1\n2\n"),
      ("ready/loan-2.txt", "Shila owes 12.00\n"),
    ],
    () => {
      expect addup_briefly("delivering") == CommandResult {
        stdout: "ACCEPTED: 2 workers, 2 slips, 0 exceptions\n"
          + "  `document letters/*.txt for exceptions` holds\n"
          + "  `document out/loan-*.txt for loans` holds\n"
          + "Released to jan\n",
      }
    },
  )
}

test "workers with no slip and no exception are only counted among those with no document"
    with scenarios {
  in_factory(
    contract_with([
      "show sheets.name",
      "document out/slip-*.pdf for payable",
      "total sheets.earned = slips.gross",
    ]),
    [
      ("sheets/line-1.csv", rina_and_shila),
      ("sheets/line-2.csv", joy_and_mou),
      ("ready/slips.csv", "worker,gross\n1,15.00\n2,20.00\n"),
    ],
    () => {
      expect addup_briefly("delivering") == rejected([
        "2 workers with no slip and no exception",
        "  everyone in sheets/line-2.csv:",
        "    3 (Joy), at sheets/line-2.csv:2",
        "    4 (Mou), at sheets/line-2.csv:3",
        "`document out/slip-*.pdf for payable` doesn't hold",
        "  1 (Rina): no out/slip-1.pdf",
        "  2 (Shila): no out/slip-2.pdf",
        "  2 of the missing workers",
        "`total sheets.earned = slips.gross` doesn't hold",
        "  105.00 against 35.00, a difference of 70.00",
      ])
    },
  )
}

test "the program isn't run if a document for each worker has no *" with scenarios {
  in_factory(
    contract_with(["document out/slips.pdf for slips"]),
    [
      ("sheets/line-1.csv", rina_and_shila),
      ("ready/slips.csv", "worker\n1\n2\n"),
      ("ready/slips.pdf", "Rina and Shila\n"),
    ],
    () => {
      expect addup_briefly("delivering")
        == not_run("contract:3: `out/slips.pdf` needs a *, to stand for the worker's number")
    },
  )
}

test "a table needs a worker column to have documents" with scenarios {
  in_factory(
    contract_with(["input loans loans.csv", "document out/*.pdf for loans"]),
    [("sheets/line-1.csv", rina_and_shila), ("loans.csv", "card\n2\n")],
    () => {
      expect addup("delivering") == unusable(["loans.csv: has no column `worker`"])
    },
  )
}
