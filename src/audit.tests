import ./books { Snapshot }

const declarations = """
  input sheets sheets/*.csv
  output slips slips.csv
  output exceptions exceptions.csv
  output bank bank.csv
  show sheets.name
  """

// Returns the lines of every finding about these files.
fn audit_files(rules: Str, files: [(Str, Str)]) -> List<Text> {
  contract = contracts.parse("{declarations}\n{rules}") catch e { panic("{e.message}") }
  var ledger = Books.new(contract), found = List<Finding>()
  for (path, text) in files {
    source = contract.sources.first_where(source => {
      source.pattern.matches(path.trim_prefix("sheets/"))
        and path.starts_with(source.pattern.folder)
    }) else panic("the contract names the file")

    ledger.add(Snapshot { source, path, bytes: Frozen.of(copy text.bytes) }, edit found)
  }

  (found + check(ledger)).flat_map(
    finding => [finding.text] + finding.details.map(detail => "  {detail}")
  )
}

const line_1 = "worker,name,hours,period\n1,Rina,8,Jan\n2,Lal,7.5,Jan\n1,Rina,4,Jan\n"
const line_2 = "period,hours,name,worker\nJan,6,Mou,3\nJan,9,,4\n"

// Audits these slips and exceptions, which lack their headings, against two sewing lines' sheets.
fn audit_run(
  rules: Str,
  slip_rows: Str,
  exception_rows: Str = "",
  bank_rows: Str = "",
) -> List<Text> {
  audit_files(rules, [
    ("sheets/1.csv", line_1),
    ("sheets/2.csv", line_2),
    ("slips.csv", "worker,hours,period\n{slip_rows}"),
    ("exceptions.csv", "worker\n{exception_rows}"),
    ("bank.csv", "worker\n{bank_rows}"),
  ])
}

const right_slips = "1,12,Jan\n2,7.50,Jan\n3,6,Jan\n"

test "a worker may have a slip or an exception" { expect audit_run("", right_slips, "4\n") == [] }

test "a sewing line that was skipped stands out" {
  expect audit_run("", "1,12,Jan\n") == [
    "3 workers with no slip and no exception",
    "  1 of the 2 in sheets/1.csv:",
    "    2 (Lal), at sheets/1.csv:3",
    "  everyone in sheets/2.csv:",
    "    3 (Mou), at sheets/2.csv:2",
    "    4, at sheets/2.csv:3",
  ]
}

test "a worker can't have both a slip and an exception, and a stranger can't have either" {
  expect audit_run("", right_slips + "9,1,Jan\n", "4\n2\n8\n") == [
    "1 worker with more than one slip or exception",
    "  2 (Lal), at slips.csv:3 and exceptions.csv:3",
    "2 workers not on the time sheets",
    "  9, at slips.csv:5",
    "  8, at exceptions.csv:4",
  ]
}

test "a no-break space beside a number doesn't make a second worker" {
  expect audit_files("", [
    ("sheets/1.csv", "worker,name\n1,Rina\n1\u{a0},Rina\n"),
    ("slips.csv", "worker\n1\n1\u{a0}\n"),
  ])
    == [
      "1 worker with more than one slip or exception",
      "  1 (Rina), at slips.csv:2 and slips.csv:3",
    ]
}

test "an output that's empty or cut short is incomplete" {
  expect audit_run("", "1,12,Jan\n2,7.50,Jan\n3,6,J", "4\n")
    == ["slips.csv: stops in the middle of a line"]
  expect audit_files("", [("bank.csv", "")]) == ["bank.csv: is empty"]
}

test "a quote that's left open in one slip doesn't make the workers below it missing" {
  expect audit_run("", "1,12,\"Jan\n2,7.50,Jan\n3,6,Jan\n", "4\n") == [
    "slips.csv:2: a quote isn't closed",
    "1 worker with no slip and no exception",
    "  1 of the 2 in sheets/1.csv:",
    "    1 (Rina), at sheets/1.csv:2",
  ]
}

test "an exception's time sheets aren't payable" {
  rules = "each slips.hours = payable.hours\ntotal sheets.hours - 9 = slips.hours"
  expect audit_run(rules, right_slips, "4\n") == []
  expect audit_run("total rows(slips) = workers(payable)", right_slips, "4\n") == []
  expect audit_run("total rows(slips) = rows(payable)", right_slips, "4\n")
    == ["`total rows(slips) = rows(payable)` doesn't hold", "  3 against 4, a difference of 1"]
}

test "a total that's off by the smallest unit is refused" {
  expect audit_run("total slips.hours = payable.hours", "1,12,Jan\n2,7.51,Jan\n3,6,Jan\n", "4\n")
    == [
      "`total slips.hours = payable.hours` doesn't hold",
      "  25.51 against 25.50, a difference of 0.01",
    ]
}

test "a rule for each worker names those who break it, and only counts the missing" {
  expect audit_run("each slips.hours = payable.hours", "1,8,Jan\n2,7.5,Jan\n", "4\n").last_items(3)
    == [
      "`each slips.hours = payable.hours` doesn't hold",
      "  1 (Rina): 8.00 against 12.00, a difference of 4.00",
      "  1 of the missing workers",
    ]
}

test "the bank file has to pay the workers who have slips, and nobody else" {
  expect audit_run("each rows(bank) = rows(slips)", right_slips, "4\n", "1\n1\n4\n2\n") == [
    "`each rows(bank) = rows(slips)` doesn't hold",
    "  1 (Rina): 2 against 1, a difference of 1",
    "  4: 1 against 0, a difference of 1",
    "  3 (Mou): 0 against 1, a difference of 1",
  ]
}

test "the contract can limit the exceptions" {
  expect audit_run("total rows(exceptions) <= 1", right_slips, "4\n") == []
  expect audit_run("total rows(exceptions) <= 1", "1,12,Jan\n2,7.5,Jan\n", "3\n4\n")
    == ["`total rows(exceptions) <= 1` doesn't hold", "  2 against 1, a difference of 1"]
}

test "slips for another period are refused" {
  rule = "same sheets.period slips.period"
  expect audit_run(rule, right_slips, "4\n") == []
  expect audit_run(rule, right_slips.replace("Jan", "Dec"), "4\n") == [
    "`same sheets.period slips.period` doesn't hold",
    "  `Jan` in 5 cells, from sheets/1.csv:2",
    "  `Dec` in 3 cells, from slips.csv:2",
  ]
}

test "a rule with a cell that can't be read never holds" {
  expect audit_run("each slips.hours >= 0", "1,n/a,Jan\n2,7.5,Jan\n3,6,Jan\n", "4\n").last()
    == "can't check `each slips.hours >= 0`, as some of its cells can't be read"
  expect audit_run("same slips.month", right_slips, "4\n") == [
    "slips.csv: has no column `month`",
    "can't check `same slips.month`, as some of its cells can't be read",
  ]
}

test "one worker's unreadable cell doesn't hide the others who break the rule" {
  expect audit_run("each slips.hours = payable.hours", "1,,Jan\n2,1,Jan\n3,6,Jan\n", "4\n") == [
    "slips.csv:2: hours is ``, which isn't a plain number in range, with at most 2 decimals",
    "`each slips.hours = payable.hours` doesn't hold",
    "  2 (Lal): 1.00 against 7.50, a difference of 6.50",
    "  1 worker can't be checked, as some of their cells can't be read",
  ]
}

// With so few values, generated runs are often right, or nearly right.
type Worker = Int where 1 <= it <= 3
type Cents = Int where -2 <= it <= 2
data Line { worker: Worker, cents: Cents }
type Fault = drop | repeat | reassign(Worker) | adjust(Cents) | excuse(Worker)

fn money(cents: Int) -> Text {
  "{if cents < 0 { "-" } else { "" }}{cents.abs() / 100}.{(cents.abs() % 100).zero_pad(2)}"
}

test "the verdict agrees with a plain reading of the spec" (
  worked: List<Line>,
  faults: List<Fault>,
) {
  var paid = List<(Int, Int)>(), excused = List<Int>()
  for worker in 1..=3 {
    own = worked.filter(line => line.worker == worker)
    if not own.is_empty() { paid.push((worker, own.sum(line => Int(line.cents)))) }
  }

  for fault in faults.first_items(2) {
    last = paid.pop() else break
    match fault {
      :drop => {}
      :repeat => paid.extend([last, last])
      :reassign(worker) => paid.push((worker, last.1))
      :adjust(cents) => paid.push((last.0, last.1 + cents))
      :excuse(worker) => excused.push(worker)
    }
  }

  var is_right = not worked.is_empty()  // A time sheet has to have a worker.
  for worker in 1..=3 {
    own = worked.filter(line => line.worker == worker)
    appearances = paid.count(slip => slip.0 == worker) + excused.count(other => other == worker)
    if appearances != min(own.size, 1) { is_right = false }
    if paid.any(slip => slip.0 == worker and slip.1 != own.sum(line => Int(line.cents))) {
      is_right = false
    }
  }

  found = audit_files("each slips.pay = payable.pay", [
    (
      "sheets/1.csv",
      "worker,name,pay\n" + worked.map(line => "{line.worker},,{money(line.cents)}\n").join(""),
    ),
    ("slips.csv", "worker,pay\n" + paid.map(slip => "{slip.0},{money(slip.1)}\n").join("")),
    ("exceptions.csv", "worker\n" + excused.map(worker => "{worker}\n").join("")),
  ])
  expect found.is_empty() == is_right
}
