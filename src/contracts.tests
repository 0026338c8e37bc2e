const basics = "input sheets sheets/*.csv\noutput slips out/slips.csv\n"

// Returns the message with which this third line is refused.
fn refusal(line: Str) -> Text {
  _ = parse(basics + line) catch e {
    expect e.line == 3
    return e.message
  }

  "accepted"
}

test "a contract names its files and columns" {
  contract = parse(
    basics + """
      # Names with spaces go in quotes.
      document "out/pay slips#1.pdf"  # for the printer

      worker sheets."Card No."
      show sheets.name sheets.line
      """
  )
  expect contract.sources.map(source => source.pattern.written())
    == ["sheets/*.csv", "out/slips.csv", "out/pay slips#1.pdf"]
  expect contract.sources.map(source => source.role) == [:input, :output, :output]
  expect contract.worker_column(sheets) == "Card No." and contract.worker_column(slips) == "worker"
  expect contract.labels == ["name", "line"]
}

test "a contract from a Windows editor is read" {
  expect parse("\u{feff}" + basics.replace("\n", "\r\n")) == parse(basics)
}

test "a contract needs time sheets that go in, and slips that come out" {
  expect parse("") fails Mistake { message: "it needs a line `input sheets FILE`", .. }
  expect parse("input sheets a") fails Mistake {
    message: "it needs a line `output slips FILE`",
    ..,
  }

  expect refusal("output sheets b") == "`sheets` has to be an input"
  expect refusal("input slips b") == "`slips` has to be an output"
}

test "no file can be named twice" {
  expect refusal("output bank sheets/bank.csv")
    == "`sheets/bank.csv` and `sheets/*.csv` could be the same file"
  expect refusal("document out/*") == "`out/*` and `out/slips.csv` could be the same file"
}

test "a line that isn't understood is never skipped" {
  expect refusal("outptu bank b") == "a line can't begin with `outptu`"
  expect refusal("output bank pay run.csv") == "expected `output TABLE FILE`"
  expect refusal("document \"a b") == "a quote isn't closed"
  expect refusal("output 2nd b").starts_with("a table's name is a letter")
  expect refusal("output payable b").starts_with("`payable` is worked out")
  expect refusal("document ../a").starts_with("`../a` has to be a path below")
  expect refusal("worker bank.id") == "no line above declares `bank`"
  expect refusal("worker slips.") == "expected TABLE.COLUMN, but found `slips.`"
  expect refusal("show slips.name") == "only columns of `sheets` can be shown"
  expect parse(basics + "worker slips.a\nworker slips.b") fails Mistake { line: some(4), .. }
}

test "a document for each worker needs a * and a table from above" {
  expect refusal("document out/*.pdf for {each("slips", "sheets", "payable")}") == "accepted"
  expect refusal("document out/slips.pdf for slips")
    == "`out/slips.pdf` needs a *, to stand for the worker's number"
  expect refusal("document out/*.pdf for bank\noutput bank b") == "no line above declares `bank`"
  expect refusal("document out/*.pdf for exceptions") == "no line above declares `exceptions`"
  expect refusal("document out/* for slips") == "`out/*` and `out/slips.csv` could be the same file"
  expect refusal("document out/*.pdf for{each("", " slips sheets")}")
    == "expected `document FILE for TABLE`"
}

fn balances(lines: Str) -> List<Balance> {
  parse(basics + lines).rules.filter_map(rule => {
    if rule.check is :balance(balance) { some(balance) } else { none }
  })
}

test "a rule compares two sums" {
  gross = Quantity.column(Column { table: slips, name: "gross" })
  advance = Quantity.column(Column { table: payable, name: "advance paid" })
  expect balances("each slips.gross - payable.\"advance paid\" >= 0.5") == [
    Balance {
      scope: :each_worker,
      decimals: 2,
      left: [
        Term { quantity: gross, is_subtracted: false },
        Term { quantity: advance, is_subtracted: true },
      ],
      comparison: :at_least,
      right: [Term { quantity: :number(50), is_subtracted: false }],
    },
  ]
}

test "decimals apply to the rules below them, but counts are always whole" {
  rules = "total slips.a = 1\ndecimals 3\ntotal slips.b = 1\ntotal rows(slips) = workers(payable)"
  expect balances(rules).map(balance => Int(balance.decimals)) == [2, 3, 0]
}

test "a rule that isn't understood is never skipped" {
  expect refusal("total slips.a=sheets.a").starts_with("expected `total SUM = SUM`")
  expect refusal(each("total slips.a =", "each = 1", "total slips.a + = 1"))
    == "expected terms with ` + ` or ` - ` between them"
  expect refusal("total slips.a = 1 = 1") == "expected + or -, but found `=`"
  expect refusal("total slips.a = 0.001").starts_with("`0.001` isn't a plain number")
  expect refusal("total rows(slips) = 1.5").starts_with("`1.5` isn't a plain whole number")
  expect refusal("total rows(bank) = 1") == "no line above declares `bank`"
  expect refusal("each 1 = 2") == "the rule doesn't mention any table"
  expect refusal("same period") == "expected TABLE.COLUMN, but found `period`"
  expect refusal(each("decimals 19", "decimals two", "decimals")).starts_with("expected `decimals")
}

test "any line is either read or refused" (keyword: u8, rest: Text) {
  keywords: [Str] = ["input", "output", "document", "worker", "show", "total", "each", "same"]
  _ = parse("{basics}{keywords[Int(keyword) % keywords.size]} {rest}") catch e {
    expect e.line is some(line) and line >= 3
    return
  }
}

// Each way for a line to mention the table T, and whether that checks anything of its rows.
table Mention | line: Str                              | is_use: Bool {
  total       | "total T.pay = slips.pay"              | true
  subtracted  | "total slips.pay = sheets.pay - T.pay" | true
  rows        | "total rows(T) >= 1"                   | true
  workers     | "total 1 <= workers(T)"                | true
  by_worker   | "each slips.pay = T.pay"               | true
  same        | "same slips.period T.period"           | true
  documents   | "document T/*.pdf for T"               | true
  column_name | "total slips.T = sheets.T"             | false
  file_name   | "document T"                           | false
  worker      | "worker T.card"                        | false
  comment     | "# total rows(T) >= 1"                 | false
}

type Name = sheet | sheets2 | exception | exceptions | staff
data Declared { name: Name, role: Role }
type Declarations = List<Declared> where it.size <= 4
type Mentions = List<(Name, Mention)> where it.size <= 6

test "a contract is refused just if it has an input that nothing checks, at that table's first line" (
  declared: Declarations,
  drawn: Mentions,
) {
  mentions = Set.of(drawn).keys().filter(((name, _)) => declared.any(each => each.name == name))
  var text: Text = basics
  for at, each in declared { text.add("{each.role.name} {each.name.name} file-{at}\n") }
  for (name, mention) in mentions { text.add(mention.line.replace("T", name.name) + "\n") }

  unchecked = declared.find_where(each => {
    each.name is not :exceptions
      and declared.has(Declared { ..each, role: :input })
      and not mentions.any(((name, mention)) => name == each.name and mention.is_use)
  })

  _ = parse(text) catch e {
    at = unchecked else panic("it was refused: {e.message}")
    expect e.line == at + 3 and e.message.contains("`total rows({declared[at].name.name}) >= 1`")
    return
  }

  expect unchecked is none
}

test "only a rule counts as using an input" {
  mention = each(Mention.all)
  expect refusal("input staff staff.csv\n" + mention.line.replace("T", "staff"))
    .starts_with(if mention.is_use { "accepted" } else { "no rule uses the input `staff`" })
}
