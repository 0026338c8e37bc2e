// A release appears whole or not at all, is never changed, and is kept apart from the outputs.
import server/scenarios { power_loss, read_file, write_file }
import ./factory {
  addup, all_slips, both_lines, contract_text, has_release, in_factory, line_1, line_2, make_link,
  not_run, start_addup,
}

fn in_release(path: Str) -> Text {
  "{path} is in an output's place, but is part of an earlier release"
}

fn cannot_hold(release: Str, output: Str) -> Text {
  "the release {release} can't hold the outputs, but the contract names {output}"
}

// A file that a contract may name, in a folder where a release was made to old/jan.
table Place        | pattern: Str                    | released: Str? {
  table            | "old/jan/outputs/out/slips.csv" | "old/jan/outputs/out/slips.csv"
  any_table        | "old/jan/outputs/out/*"         | "old/jan/outputs/out/slips.csv"
  top_document     | "old/jan/outputs/*.pdf"         | "old/jan/outputs/1.pdf"
  receipt          | "old/jan/RECEIPT.txt"           | "old/jan/RECEIPT.txt"
  any_text         | "old/jan/*.txt"                 | "old/jan/RECEIPT.txt"
  not_yet_released | "old/feb/outputs/out/slips.csv" | none
  outputs_alone    | "work/outputs/1.pdf"            | none
  receipt_alone    | "shop/RECEIPT.txt"              | none
  beside_receipt   | "shop/outputs-2/1.pdf"          | none
  receipt_within   | "work/outputs/RECEIPT.txt"      | none
}

type Places = List<Place> where it.size <= 3

test "a rejected run releases nothing" with scenarios {
  in_factory(() => {
    expect addup(each("skipping", "failing", "idle", "tampering")).exit_code == 1
    expect not has_release()
  })
}

test "an earlier release is never replaced" with scenarios {
  in_factory(() => {
    write_file("jan/RECEIPT.txt", "the first")
    expect addup("honest")
      == not_run("can't release to jan: it exists already, and a release is never replaced")
    expect read_file("jan/RECEIPT.txt") == "the first" and Exec.calls.is_empty()
  })
}

test "a release folder that appears during the run isn't replaced" with scenarios {
  in_factory(() => {
    wrapper = start_addup("--settle 1m honest")
    scenarios.wait(10s)
    write_file("jan/RECEIPT.txt", "the first")
    expect wrapper.wait_for_exit(1h) == 3
    expect wrapper.stderr().contains("it exists already, and a release is never replaced")
    expect read_file("jan/RECEIPT.txt") == "the first"
      and read_file("jan/outputs/out/slips.csv") is none
  })
}

test "whatever fails, a release is whole or absent, and the earlier output is kept" with scenarios {
  in_factory(() => {
    earlier = "worker,pay\n1,9.00\n"
    write_file("out/slips.csv", earlier)
    result = simulate(() => addup("honest"))
    power_loss()

    is_released = has_release()
    expect is_released or result.exit_code != 0
    if is_released {
      expect read_file("jan/outputs/out/slips.csv") == all_slips
      expect read_file("jan/RECEIPT.txt") is some(text) and text.ends_with("  out/slips.csv\n")
    } else {
      expect addup("--all-clear honest").exit_code == 0
    }

    expect read_file(".addup/earlier-1/out/slips.csv") == earlier
      or read_file(".addup/earlier-2/out/slips.csv") == earlier
  })
}

test "whatever fails, a skipped line is refused, and the time sheets and last release are kept"
    with scenarios {
  in_factory(() => {
    expect addup("honest", release: "dec").exit_code == 0
    receipt = read_file("dec/RECEIPT.txt")
    power_loss()
    result = simulate(() => addup("skipping"))
    power_loss()

    expect result.exit_code != 0
    expect not has_release()
    expect read_file("sheets/1.csv") == line_1 and read_file("sheets/2.csv") == line_2
    expect read_file("dec/outputs/out/slips.csv") == all_slips
    expect receipt is not none and read_file("dec/RECEIPT.txt") == receipt
  })
}

test "a file isn't moved out of an earlier release" with scenarios {
  in_factory(() => {
    expect addup("honest").exit_code == 0
    write_file("again", "input sheets sheets/*.csv\noutput slips jan/outputs/out/slips.csv")
    expect addup("idle", release: "feb", contract: "again")
      == not_run(in_release("jan/outputs/out/slips.csv"))
    expect read_file("jan/outputs/out/slips.csv") == all_slips
  })
}

test "whatever a contract names, an earlier release stays whole, and nothing else is refused" (
  places: Places,
) with scenarios {
  in_factory(contract_text + "\ndocument 1.pdf", () => {
    for path in [
      "old/notes",
      "work/outputs/1.pdf",
      "work/outputs/RECEIPT.txt",
      "shop/RECEIPT.txt",
      "shop/outputs-2/1.pdf",
    ] {
      write_file(path, "other")
    }

    first = start_addup("--settle 5s honest", release: "old/jan")
    scenarios.wait(2s)
    write_file("1.pdf", "%PDF")
    expect first.wait_for_exit(1m) == 0

    kept: [Str] = ["old/jan/RECEIPT.txt", "old/jan/outputs/1.pdf", "old/jan/outputs/out/slips.csv"]
    before = kept.map(path => read_file(path))
    var named = List<Place>()
    for place in places {
      // Two lines can't match one file.
      if named.all(
        other => other != place and (other.released is none or other.released != place.released)
      ) {
        named.push(place)
      }
    }

    write_file(
      "contract",
      contract_text + named.map(place => "\ndocument {place.pattern}").join(""),
    )
    result = addup("idle")
    expect kept.map(path => read_file(path)) == before and not before.has(none)
    if named.filter_map(place => place.released).first() is some(path) {
      expect result == not_run(in_release(path)) and read_file("out/slips.csv") == all_slips
    } else {
      expect result.exit_code == 1
    }
  })
}

test "the program isn't run if it would write its outputs in the release" with scenarios {
  in_factory(() => {
    expect addup("honest", release: "./out") == not_run(cannot_hold("./out", "out/slips.csv"))
    expect read_file("out/slips.csv") is none
  })
}

test "a release can't be an output or hold one, however it's spelled" with scenarios {
  release = each(
    "pay/new",
    "./pay/new",
    "pay//new/",
    "pay/new/.",
    "/here/pay/new",
    "../here/pay/new",
    "sheets/../pay/new",
    "alias/new",
  )
  (output, is_refused) = each(
    ("pay/new", true),
    ("pay/*ew", true),
    ("pay/new/1.pdf", true),
    ("pay/new/*.pdf", true),
    ("pay/new/deep/*", true),
    ("pay/newer/1.pdf", false),
    ("pay/new.pdf", false),
    ("pay/*.pdf", false),
    ("pay/*", false),
    ("new/1.pdf", false),
    ("*ew", false),
  )
  in_factory(contract_text + "\ndocument {output}", () => {
    write_file("pay/.keep", "")
    make_link("alias", to: "pay")
    result = addup("idle", release)
    expect result.stderr.contains("can't hold the outputs, but the contract names {output}\n")
      == is_refused
    if is_refused { expect result.exit_code == 2 and Exec.calls.is_empty() }
  })
}

test "releases can be kept among the outputs of a * that ends its line" with scenarios {
  in_factory(
    "input sheets sheets/*.csv\noutput slips out/tables/slips.csv\ndocument out/*",
    both_lines + [
      ("out/summary.txt", "last month\n"),
      ("out/dec/RECEIPT.txt", "ACCEPTED\n"),
      ("out/dec/outputs/slips.csv", all_slips),
      ("ready/tables/slips.csv", all_slips),
      ("ready/summary.txt", "paid\n"),
    ],
    () => {
      expect addup("delivering", release: "out/jan").stdout
        == "ACCEPTED: 3 workers, 3 slips, 0 exceptions\nReleased to out/jan\n"
      expect read_file("out/jan/outputs/out/summary.txt") == "paid\n"
      expect read_file("out/dec/outputs/slips.csv") == all_slips
    },
  )
}
