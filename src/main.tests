// Tests of a run as a whole, on a simulated machine. Those of each rule are in scenes/.
import file_details
import server/scenarios {
  CommandResult, check_concurrent, main_host, power_loss, read_file, write_file,
}
import ./scenes/factory {
  accepted, addup, all_slips, command_line, contract_text, has_release, in_factory, line_1, line_2,
  make_link, not_run, rejected, set_mode, start_addup,
}

test "a run that adds up is accepted" with scenarios {
  in_factory(() => {
    expect addup("honest") == CommandResult { stdout: accepted + "Released to jan\n" }
    expect read_file("jan/outputs/out/slips.csv") == all_slips
    expect read_file("jan/RECEIPT.txt") == accepted + """
    
      SHA-256 of the inputs:
      2d2bf298b7844f787e651b9e45c87e850d2fb525306fe69106c27ea4f785c387  sheets/1.csv
      c1b22ad57fe99aa98f79aa13c0aa5e3808a3f04bbb0328d973b4dac80b96168a  sheets/2.csv
    
      SHA-256 of the outputs:
      ae66cfd745f853d16e2bb8a80caacf4f90c9a5881d672f279f7702d21e9664bf  out/slips.csv
    
      """
  })
}

test "a program that exits happily after skipping a sewing line is rejected" with scenarios {
  in_factory(() => {
    expect addup("skipping") == rejected([
      "1 worker with no slip and no exception",
      "  everyone in sheets/2.csv:",
      "    3 (Mou), at sheets/2.csv:2",
      "`each slips.pay = sheets.pay` doesn't hold",
      "  1 of the missing workers",
    ])
  })
}

test "right outputs don't excuse a program that fails" with scenarios {
  in_factory(() => {
    expect addup("failing") == rejected(["the program exited with status 5"])
  })
}

test "a program that runs too long is stopped" with scenarios {
  in_factory(() => {
    result = addup("--timeout 1h endless")
    expect result.exit_code == 1 and result.stdout.contains("the program was stopped after 3600s")
  })
}

test "a second run can't start in the same folder and supply the first one's outputs"
    with scenarios {
  in_factory(() => {
    first = start_addup("--timeout 1m endless")
    scenarios.wait(1s)
    expect addup("honest") == not_run("another run is using this folder")
    expect first.wait_for_exit(1h) == 1
  })
}

test "a rejected run releases nothing" with scenarios {
  in_factory(() => {
    expect addup(each("skipping", "failing", "idle", "tampering")).exit_code == 1
    expect not has_release()
  })
}

test "an earlier release is never replaced" with scenarios {
  in_factory(() => {
    write_file("jan/RECEIPT.txt", "the first")
    expect addup("honest")
      == not_run("can't release to jan: it exists already, and a release is never replaced")
    expect read_file("jan/RECEIPT.txt") == "the first" and Exec.calls.is_empty()
  })
}

test "Ctrl-C stops the program, and releases nothing" with scenarios {
  in_factory(() => {
    wrapper = start_addup("endless")
    scenarios.wait(1s)
    write_file("out/slips.csv", all_slips)
    wrapper.signal(:int)
    expect wrapper.wait_for_exit(1m) == 130
    expect wrapper.stderr() == "addup: interrupted\n" and read_file("jan/RECEIPT.txt") is none
  })
}

test "of two runs at once, each is judged by its own outputs" with scenarios {
  in_factory(
    () => check_concurrent(
      command_line(each("idle", "honest")),
      command_line("honest", release: "feb"),
      busy: ["another run is using this folder"],
    )
  )
}

test "whatever fails, a release is whole or absent, and the earlier output is kept" with scenarios {
  in_factory(() => {
    earlier = "worker,pay\n1,9.00\n"
    write_file("out/slips.csv", earlier)
    result = simulate(() => addup("honest"))
    power_loss()

    is_released = has_release()
    expect is_released or result.exit_code != 0
    if is_released {
      expect read_file("jan/outputs/out/slips.csv") == all_slips
      expect read_file("jan/RECEIPT.txt") is some(text) and text.ends_with("  out/slips.csv\n")
    } else {
      expect addup("--all-clear honest").exit_code == 0
    }

    expect read_file(".addup/earlier-1/out/slips.csv") == earlier
      or read_file(".addup/earlier-2/out/slips.csv") == earlier
  })
}

test "the clerks can declare exceptions beforehand" with scenarios {
  in_factory(() => {
    write_file(
      "contract",
      contract_text.replace("sheets.pay", "payable.pay")
        + "\ninput exceptions held.csv\nworker exceptions.card",
    )
    write_file("held.csv", "card\n3")
    expect addup("honest").stdout.contains("3 (Mou), at out/slips.csv:4 and held.csv:2")
    expect addup("skipping").stdout.starts_with(
      "ACCEPTED: 3 workers, 2 slips, 1 exception\n  no slip for 3 (Mou), as declared at held.csv:2\n"
    )
  })
}

test "a refusal lists every kind of fault at once" with scenarios {
  in_factory(contract_text + "\ndocument out/*.pdf\noutput bank out/bank.csv", () => {
    expect addup("bungling") == rejected([
      "the program exited with status 5",
      "out/*.pdf: wasn't written by this run",
      "out/bank.csv: isn't a regular file",
      "sheets/2.csv: changed during the run",
      "out/slips.csv:3: has 1 cell, but the heading has 2",
      "2 workers with no slip and no exception",
      "  1 of the 2 in sheets/1.csv:",
      "    2 (Lal), at sheets/1.csv:3",
      "  everyone in sheets/2.csv:",
      "    3 (Mou), at sheets/2.csv:2",
      "`each slips.pay = sheets.pay` doesn't hold",
      "  1 (Rina): 10.01 against 10.00, a difference of 0.01",
      "  2 of the missing workers",
    ])
  })
}

test "a release folder that appears during the run isn't replaced" with scenarios {
  in_factory(() => {
    wrapper = start_addup("--settle 1m honest")
    scenarios.wait(10s)
    write_file("jan/RECEIPT.txt", "the first")
    expect wrapper.wait_for_exit(1h) == 3
    expect wrapper.stderr().contains("it exists already, and a release is never replaced")
    expect read_file("jan/RECEIPT.txt") == "the first"
      and read_file("jan/outputs/out/slips.csv") is none
  })
}

test "whatever fails, a skipped line is refused, and the time sheets and last release are kept"
    with scenarios {
  in_factory(() => {
    expect addup("honest", release: "dec").exit_code == 0
    receipt = read_file("dec/RECEIPT.txt")
    power_loss()
    result = simulate(() => addup("skipping"))
    power_loss()

    expect result.exit_code != 0
    expect not has_release()
    expect read_file("sheets/1.csv") == line_1 and read_file("sheets/2.csv") == line_2
    expect read_file("dec/outputs/out/slips.csv") == all_slips
    expect receipt is not none and read_file("dec/RECEIPT.txt") == receipt
  })
}

// Who else may get at a file or a folder. The wrapper's own group is `staff`.
table Team | id: Int {
  staff    | 0
  payroll  | 50
}

data Sharing { team: Team, with_team: Bool, with_others: Bool }

fn Sharing.admits(self, teams: [Team]) -> Bool {
  if teams.has(@team) { @with_team } else { @with_others }
}

// `rights` is one digit of a mode.
fn share(path: Path, sharing: Sharing, rights: Int) {
  main_host().run_function(() => file_details.chown(path, none, sharing.team.id))
  shared = (if sharing.with_team { 0o10 } else { 0 }) + if sharing.with_others { 1 } else { 0 }
  set_mode(path, 0o700 + shared * rights)
}

fn sharing_of(path: Path) -> Sharing {
  main_host().run_function(() => {
    file = file_details.metadata(path, follow: false) else panic("it was released")
    Sharing {
      team: Team.all.first_where(team => team.id == file.group) else panic("there are two teams"),
      with_team: file.mode & 0o40 != 0,
      with_others: file.mode & 0o4 != 0,
    }
  })
}

test "nobody can read a release who couldn't read each output" (
  outer: Sharing,
  inner: Sharing,
  slips: Sharing,
  document: Sharing,
) with scenarios {
  in_factory(contract_text + "\ndocument print/jan/*.pdf", () => {
    wrapper = start_addup("--settle 20s honest")
    scenarios.wait(10s)
    write_file("print/jan/1.pdf", "%PDF")
    share("print", outer, 5)
    share("print/jan", inner, 5)
    share("print/jan/1.pdf", document, 4)
    share("out/slips.csv", slips, 4)
    expect wrapper.wait_for_exit(1h) == 0

    released = sharing_of("jan/outputs/print/jan/1.pdf")
    expect sharing_of("jan/outputs/out/slips.csv") == released
    expect sharing_of("jan/RECEIPT.txt") == released

    // A release is open to its team, or to the rest, just if all of those could read the outputs.
    users: List<List<Team>> = [[:staff], [:staff, :payroll], [], [:payroll]]
    could_read = users.map(teams => [outer, inner, slips, document].all(each => each.admits(teams)))
    expect released == Sharing {
      team: :staff,
      with_team: could_read[0] and could_read[1],
      with_others: could_read[2] and could_read[3],
    }
  })
}

fn in_release(path: Str) -> Text {
  "{path} is in an output's place, but is part of an earlier release"
}

fn cannot_hold(release: Str, output: Str) -> Text {
  "the release {release} can't hold the outputs, but the contract names {output}"
}

test "a file isn't moved out of an earlier release" with scenarios {
  in_factory(() => {
    expect addup("honest").exit_code == 0
    write_file("again", "input sheets sheets/*.csv\noutput slips jan/outputs/out/slips.csv")
    expect addup("idle", release: "feb", contract: "again")
      == not_run(in_release("jan/outputs/out/slips.csv"))
    expect read_file("jan/outputs/out/slips.csv") == all_slips
  })
}

test "the program isn't run if it would write its outputs in the release" with scenarios {
  in_factory(() => {
    expect addup("honest", release: "./out") == not_run(cannot_hold("./out", "out/slips.csv"))
    expect read_file("out/slips.csv") is none
  })
}

// A file that a contract may name, in a folder where a release was made to old/jan.
table Place        | pattern: Str                    | released: Str? {
  table            | "old/jan/outputs/out/slips.csv" | "old/jan/outputs/out/slips.csv"
  any_table        | "old/jan/outputs/out/*"         | "old/jan/outputs/out/slips.csv"
  top_document     | "old/jan/outputs/*.pdf"         | "old/jan/outputs/1.pdf"
  receipt          | "old/jan/RECEIPT.txt"           | "old/jan/RECEIPT.txt"
  any_text         | "old/jan/*.txt"                 | "old/jan/RECEIPT.txt"
  not_yet_released | "old/feb/outputs/out/slips.csv" | none
  outputs_alone    | "work/outputs/1.pdf"            | none
  receipt_alone    | "shop/RECEIPT.txt"              | none
  beside_receipt   | "shop/outputs-2/1.pdf"          | none
  receipt_within   | "work/outputs/RECEIPT.txt"      | none
}

type Places = List<Place> where it.size <= 3

test "whatever a contract names, an earlier release stays whole, and nothing else is refused" (
  places: Places,
) with scenarios {
  in_factory(contract_text + "\ndocument 1.pdf", () => {
    for path in [
      "old/notes",
      "work/outputs/1.pdf",
      "work/outputs/RECEIPT.txt",
      "shop/RECEIPT.txt",
      "shop/outputs-2/1.pdf",
    ] {
      write_file(path, "other")
    }

    first = start_addup("--settle 5s honest", release: "old/jan")
    scenarios.wait(2s)
    write_file("1.pdf", "%PDF")
    expect first.wait_for_exit(1m) == 0

    kept: [Str] = ["old/jan/RECEIPT.txt", "old/jan/outputs/1.pdf", "old/jan/outputs/out/slips.csv"]
    before = kept.map(path => read_file(path))
    var named = List<Place>()
    for place in places {
      // Two lines can't match one file.
      if named.all(
        other => other != place and (other.released is none or other.released != place.released)
      ) {
        named.push(place)
      }
    }

    write_file(
      "contract",
      contract_text + named.map(place => "\ndocument {place.pattern}").join(""),
    )
    result = addup("idle")
    expect kept.map(path => read_file(path)) == before and not before.has(none)
    if named.filter_map(place => place.released).first() is some(path) {
      expect result == not_run(in_release(path)) and read_file("out/slips.csv") == all_slips
    } else {
      expect result.exit_code == 1
    }
  })
}

test "a release can't be an output or hold one, however it's spelled" with scenarios {
  release = each(
    "pay/new",
    "./pay/new",
    "pay//new/",
    "pay/new/.",
    "/here/pay/new",
    "../here/pay/new",
    "sheets/../pay/new",
    "alias/new",
  )
  (output, is_refused) = each(
    ("pay/new", true),
    ("pay/*ew", true),
    ("pay/new/1.pdf", true),
    ("pay/new/*.pdf", true),
    ("pay/new/deep/*", true),
    ("pay/newer/1.pdf", false),
    ("pay/new.pdf", false),
    ("pay/*.pdf", false),
    ("pay/*", false),
    ("new/1.pdf", false),
    ("*ew", false),
  )
  in_factory(contract_text + "\ndocument {output}", () => {
    write_file("pay/.keep", "")
    make_link("alias", to: "pay")
    result = addup("idle", release)
    expect result.stderr.contains("can't hold the outputs, but the contract names {output}\n")
      == is_refused
    if is_refused { expect result.exit_code == 2 and Exec.calls.is_empty() }
  })
}
