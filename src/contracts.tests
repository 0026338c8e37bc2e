const basics = "input sheets sheets/*.csv\noutput slips out/slips.csv\n"

// Returns the message with which this third line is refused.
fn refusal(line: Str) -> Text {
  _ = parse(basics + line) catch e {
    expect e.line == 3
    return e.message
  }

  "accepted"
}

test "a contract names its files and columns" {
  contract = parse(
    basics + """
      # Names with spaces go in quotes.
      document "out/pay slips#1.pdf"  # for the printer

      worker sheets."Card No."
      show sheets.name sheets.line
      """
  )
  expect contract.sources.map(source => source.pattern.written())
    == ["sheets/*.csv", "out/slips.csv", "out/pay slips#1.pdf"]
  expect contract.sources.map(source => source.role) == [:input, :output, :output]
  expect contract.worker_column(sheets) == "Card No." and contract.worker_column(slips) == "worker"
  expect contract.labels == ["name", "line"]
}

test "a contract from a Windows editor is read" {
  expect parse("\u{feff}" + basics.replace("\n", "\r\n")) == parse(basics)
}

test "a contract needs time sheets that go in, and slips that come out" {
  expect parse("") fails Mistake { message: "it needs a line `input sheets FILE`", .. }
  expect parse("input sheets a") fails Mistake {
    message: "it needs a line `output slips FILE`",
    ..,
  }

  expect refusal("output sheets b") == "`sheets` has to be an input"
  expect refusal("input slips b") == "`slips` has to be an output"
}

test "no file can be named twice" {
  expect refusal("output bank sheets/bank.csv")
    == "`sheets/bank.csv` and `sheets/*.csv` could be the same file"
  expect refusal("document out/*") == "`out/*` and `out/slips.csv` could be the same file"
}

test "a line that isn't understood is never skipped" {
  expect refusal("outptu bank b") == "a line can't begin with `outptu`"
  expect refusal("output bank pay run.csv") == "expected `output TABLE FILE`"
  expect refusal("document \"a b") == "a quote isn't closed"
  expect refusal("output 2nd b").starts_with("a table's name is a letter")
  expect refusal("output payable b").starts_with("`payable` is worked out")
  expect refusal("document ../a").starts_with("`../a` has to be a path below")
  expect refusal("worker bank.id") == "no line above declares `bank`"
  expect refusal("worker slips.") == "expected TABLE.COLUMN, but found `slips.`"
  expect refusal("show slips.name") == "only columns of `sheets` can be shown"
  expect parse(basics + "worker slips.a\nworker slips.b") fails Mistake { line: some(4), .. }
}
