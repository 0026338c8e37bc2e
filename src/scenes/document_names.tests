// Each / in a worker's number is written as - in their document's name, which has to be theirs
// alone.
import server/scenarios { CommandResult, read_file, write_file }
import ./factory { addup, addup_briefly, contract_with, in_factory, rejected, start_addup }

test "a / in a worker's number is a - in their document's name, which is released as it is"
    with scenarios {
  in_factory(
    contract_with([
      "input exceptions held.csv",
      "show sheets.name",
      "document out/slip-*.pdf for slips",
      "document out/letters/*.txt for exceptions",
      "total payable.earned = slips.gross",
    ]),
    [
      (
        "sheets/line-1.csv",
        "worker,name,earned\nA/12,Rina,10.00\n3/B/07,Shila,20.00\n5,Joy,30.00\n"
          + "B/4,Mou,40.00\nA/12,Rina,5.00\n",
      ),
      ("held.csv", "worker\nB/4\n"),
      ("ready/slips.csv", "worker,gross\nA/12,15.00\n3/B/07,20.00\n5,30.00\n"),
      ("ready/slip-A-12.pdf", "Rina 15.00\n"),
      ("ready/slip-3-B-07.pdf", "Shila 20.00\n"),
      ("ready/slip-5.pdf", "Joy 30.00\n"),
      ("ready/letters/B-4.txt", "Dear Mou\n"),
    ],
    () => {
      expect addup_briefly("delivering") == CommandResult {
        stdout: "ACCEPTED: 4 workers, 3 slips, 1 exception\n"
          + "  no slip for B/4 (Mou), as declared at held.csv:2\n"
          + "  `document out/slip-*.pdf for slips` holds\n"
          + "  `document out/letters/*.txt for exceptions` holds\n"
          + "  `total payable.earned = slips.gross` holds\n"
          + "Released to jan\n",
      }

      expect read_file("jan/outputs/out/slip-A-12.pdf") == "Rina 15.00\n"
      expect read_file("jan/outputs/out/slip-3-B-07.pdf") == "Shila 20.00\n"
      expect read_file("jan/outputs/out/slip-5.pdf") == "Joy 30.00\n"
      expect read_file("jan/outputs/out/letters/B-4.txt") == "Dear Mou\n"
    },
  )
}

test "every / in a number is written as -, and no other character changes" with scenarios {
  in_factory(
    contract_with(["document out/slip-*.pdf for slips"]),
    [
      ("sheets/line-1.csv", "worker\n/12\n13/\n1//2\n../5\nC 7\nD\\8\n"),
      ("ready/slips.csv", "worker\n/12\n13/\n1//2\n../5\nC 7\nD\\8\n"),
      ("ready/slip--12.pdf", "slip 1\n"),
      ("ready/slip-13-.pdf", "slip 2\n"),
      ("ready/slip-1--2.pdf", "slip 3\n"),
      ("ready/slip-..-5.pdf", "slip 4\n"),
      ("ready/slip-C 7.pdf", "slip 5\n"),
      ("ready/slip-D\\8.pdf", "slip 6\n"),
    ],
    () => {
      expect addup_briefly("delivering") == CommandResult {
        stdout: "ACCEPTED: 6 workers, 6 slips, 0 exceptions\n"
          + "  `document out/slip-*.pdf for slips` holds\n"
          + "Released to jan\n",
      }
    },
  )
}

test "no other spelling of a / counts, and a report gives the number as the table has it"
    with scenarios {
  in_factory(
    contract_with(["show sheets.name", "document out/slip-*.pdf for slips"]),
    [
      ("sheets/line-1.csv", "worker,name\nA/12,Rina\nA/13,Shila\nA/14,Joy\nA/15,Mou\n"),
      ("out/slip-A-14.pdf", "Joy, last month\n"),
      ("ready/slips.csv", "worker\nA/12\nA/13\nA/14\nA/15\n"),
      ("ready/slip-A_12.pdf", "Rina\n"),
      ("ready/slip-A/13.pdf", "Shila\n"),
      ("ready/slip-A-15.pdf", "Mou\n"),
    ],
    () => {
      report = rejected([
        "`document out/slip-*.pdf for slips` doesn't hold",
        "  A/12 (Rina): no out/slip-A-12.pdf",
        "  A/13 (Shila): no out/slip-A-13.pdf",
        "  A/14 (Joy): no out/slip-A-14.pdf",
        "  out/slip-A_12.pdf: for nobody in slips",
      ])
      expect addup_briefly("delivering") == CommandResult {
        ..report,
        stderr: "addup: moving 1 earlier output to .addup/earlier-1\n",
      }
    },
  )
}

test "documents of numbers with a / can't be alike, or be for an exception" with scenarios {
  in_factory(
    contract_with(["input exceptions held.csv", "document out/slip-*.pdf for slips"]),
    [
      ("sheets/line-1.csv", "worker\nA/1\nA/2\nB/4\n"),
      ("held.csv", "worker\nB/4\n"),
      ("ready/slips.csv", "worker\nA/1\nA/2\n"),
      ("ready/slip-A-1.pdf", "Rina\n"),
      ("ready/slip-A-2.pdf", "Rina\n"),
      ("ready/slip-B-4.pdf", "Mou\n"),
    ],
    () => {
      expect addup_briefly("delivering") == rejected([
        "`document out/slip-*.pdf for slips` doesn't hold",
        "  out/slip-B-4.pdf: for nobody in slips",
        "  the same bytes: out/slip-A-1.pdf and out/slip-A-2.pdf",
      ])
    },
  )
}

test "an empty document counts as not there for a number with a /" with scenarios {
  in_factory(
    contract_with(["document out/slip-*.pdf for payable"]),
    [
      ("sheets/line-1.csv", "worker\nA/1\nA/2\n"),
      ("sheets/line-2.csv", "worker\nB/1\nB/2\n"),
      ("ready/slips.csv", "worker\nA/1\nA/2\n"),
      ("ready/slip-A-1.pdf", "Rina\n"),
      ("ready/slip-A-2.pdf", ""),
    ],
    () => {
      expect addup_briefly("delivering") == rejected([
        "out/slip-A-2.pdf: is empty",
        "2 workers with no slip and no exception",
        "  everyone in sheets/line-2.csv:",
        "    B/1, at sheets/line-2.csv:2",
        "    B/2, at sheets/line-2.csv:3",
        "`document out/slip-*.pdf for payable` doesn't hold",
        "  A/2: no out/slip-A-2.pdf",
        "  2 of the missing workers",
      ])
    },
  )
}

test "the document of a number with a / is waited for, and a file in a folder won't do"
    with scenarios {
  in_factory(
    contract_with(["document out/*.pdf for slips", "document out/letters/*.pdf"]),
    [
      ("sheets/line-1.csv", "worker\nletters/12\n"),
      ("ready/slips.csv", "worker\nletters/12\n"),
      ("ready/letters/12.pdf", "%PDF"),
    ],
    () => {
      wrapper = start_addup("delivering")
      scenarios.wait(30s)
      if each(false, true) {
        write_file("out/letters-12.pdf", "%PDF, late")
        expect wrapper.wait_for_exit(3s) == 0
        expect read_file("jan/outputs/out/letters-12.pdf") == "%PDF, late"
      } else {
        expect wrapper.wait_for_exit(32s) == 1
        expect wrapper.stdout().ends_with("doesn't hold\n    letters/12: no out/letters-12.pdf\n")
      }
    },
  )
}

test "a number with a / can't have a hidden file as its document" with scenarios {
  in_factory(
    contract_with(["document out/*.pdf for slips"]),
    [
      ("sheets/line-1.csv", "worker\n./5\n/6\n"),
      ("ready/slips.csv", "worker\n./5\n/6\n"),
      ("ready/.-5.pdf", "five\n"),
      ("ready/-6.pdf", "six\n"),
    ],
    () => {
      expect addup_briefly("delivering")
        == rejected(["`document out/*.pdf for slips` doesn't hold", "  ./5: no out/.-5.pdf"])
    },
  )
}

test "a number that would hide its document never has one, and isn't waited for" with scenarios {
  (number, name) = each((".5", ".5.pdf"), ("./5", ".-5.pdf"), ("../5", "..-5.pdf"))
  workers = "worker\n{number}\nA/12\n"
  in_factory(
    contract_with(["document out/*.pdf for slips"]),
    [("sheets/line-1.csv", workers), ("ready/slips.csv", workers), ("ready/{name}", "%PDF")],
    () => {
      wrapper = start_addup("delivering")
      expect wrapper.wait_for_exit(2s) == 1
      expect wrapper.stdout().ends_with("{number}: no out/{name}\n    A/12: no out/A-12.pdf\n")
    },
  )
}

test "one file can't be two workers' document, so both are named and it isn't waited for"
    with scenarios {
  (rina, joy) = each(("A/1/2", "A-1-2"), ("A-1-2", "A/1/2"), ("A/1-2", "A-1/2"))
  is_printed = each(false, true)
  workers = "worker,name\n{rina},Rina\nB/4,Mou\n{joy},Joy\n"
  in_factory(
    contract_with(["show sheets.name", "document out/*.pdf for slips"]),
    [("sheets/line-1.csv", workers), ("ready/slips.csv", workers), ("ready/B-4.pdf", "Mou\n")],
    () => {
      if is_printed { write_file("ready/A-1-2.pdf", "Joy\n") }
      wrapper = start_addup("delivering")
      expect wrapper.wait_for_exit(2s) == 1 and read_file("jan/RECEIPT.txt") is none

      lacking = "    {rina} (Rina): no out/A-1-2.pdf\n    {joy} (Joy): no out/A-1-2.pdf\n"
      expect wrapper.stdout()
        == rejected(["`document out/*.pdf for slips` doesn't hold"]).stdout
          + (if is_printed { "" } else { lacking })
          + "    {rina} (Rina): out/A-1-2.pdf would be another worker's too\n"
          + "    {joy} (Joy): out/A-1-2.pdf would be another worker's too\n"
    },
  )
}

test "A/12 and A-12 are different workers, who may have documents under different lines"
    with scenarios {
  in_factory(
    contract_with([
      "input exceptions held.csv",
      "document out/slip-*.pdf for slips",
      "document out/letters/*.txt for exceptions",
    ]),
    [
      ("sheets/line-1.csv", "worker\nA/12\nA-12\n"),
      ("held.csv", "worker\nA-12\n"),
      ("ready/slips.csv", "worker\nA/12\n"),
      ("ready/slip-A-12.pdf", "Rina\n"),
      ("ready/letters/A-12.txt", "Dear Joy\n"),
    ],
    () => {
      expect addup("delivering").stdout.starts_with("ACCEPTED: 2 workers, 1 slip, 1 exception\n")
    },
  )
}
