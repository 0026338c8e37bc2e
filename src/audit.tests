import ./books { Snapshot }

const declarations = """
  input sheets sheets/*.csv
  output slips slips.csv
  output exceptions exceptions.csv
  output bank bank.csv
  show sheets.name
  """

// Returns the lines of every finding about these files.
fn audit_files(rules: Str, files: [(Str, Str)]) -> List<Text> {
  contract = contracts.parse("{declarations}\n{rules}") catch e { panic("{e.message}") }
  var ledger = Books.new(contract), found = List<Finding>()
  for (path, text) in files {
    source = contract.sources.first_where(source => {
      source.pattern.matches(path.trim_prefix("sheets/"))
        and path.starts_with(source.pattern.folder)
    }) else panic("the contract names the file")

    ledger.add(Snapshot { source, path, bytes: text.bytes }, edit found)
  }

  (found + check(ledger)).flat_map(finding => finding.lines())
}

const line_1 = "worker,name,hours,period\n1,Rina,8,Jan\n2,Lal,7.5,Jan\n1,Rina,4,Jan\n"
const line_2 = "period,hours,name,worker\nJan,6,Mou,3\nJan,9,,4\n"

// Audits these slips and exceptions, which lack their headings, against two sewing lines' sheets.
fn audit_run(
  rules: Str,
  slip_rows: Str,
  exception_rows: Str = "",
  bank_rows: Str = "",
) -> List<Text> {
  audit_files(rules, [
    ("sheets/1.csv", line_1),
    ("sheets/2.csv", line_2),
    ("slips.csv", "worker,hours,period\n{slip_rows}"),
    ("exceptions.csv", "worker\n{exception_rows}"),
    ("bank.csv", "worker\n{bank_rows}"),
  ])
}

const right_slips = "1,12,Jan\n2,7.50,Jan\n3,6,Jan\n"

test "a worker may have a slip or an exception" { expect audit_run("", right_slips, "4\n") == [] }

test "a sewing line that was skipped stands out" {
  expect audit_run("", "1,12,Jan\n") == [
    "3 workers with no slip and no exception",
    "  1 of the 2 in sheets/1.csv:",
    "    2 (Lal), at sheets/1.csv:3",
    "  everyone in sheets/2.csv:",
    "    3 (Mou), at sheets/2.csv:2",
    "    4, at sheets/2.csv:3",
  ]
}

test "a worker can't have both a slip and an exception, and a stranger can't have either" {
  expect audit_run("", right_slips + "9,1,Jan\n", "4\n2\n8\n") == [
    "1 worker with more than one slip or exception",
    "  2 (Lal), at slips.csv:3 and exceptions.csv:3",
    "2 workers not on the time sheets",
    "  9, at slips.csv:5",
    "  8, at exceptions.csv:4",
  ]
}

test "an output that's empty or cut short is incomplete" {
  expect audit_run("", "1,12,Jan\n2,7.50,Jan\n3,6,J", "4\n")
    == ["slips.csv: stops in the middle of a line"]
  expect audit_files("", [("bank.csv", "")]) == ["bank.csv: is empty"]
}
