// Compares `judge` with a plain model, on generated contracts and files. The model is written from
// README.md, and calls none of the tool's code.
import system { FileTime }
import ./books { Snapshot }
import ./freshness { FileId, History }

// With so few values, generated runs are often right, or nearly right.
type Worker = Int where 1 <= it <= 3
type Cents = Int where -2 <= it <= 2
type Month = jan | dec
data Line { worker: Worker, pay: Cents, bonus: Cents }
data Record { worker: Int, pay: Int, bonus: Int, month: Month = :jan }

type Output = slips | exceptions | bank

type Fault =
  | drop(Output)
  | repeat(Output)
  | reassign(Output, Worker)
  | adjust(Output, Cents)
  | misdate(Output)
  | leave_stale(Output)

type View = sheets | payable | slips | exceptions | bank
type Amount = pay(View) | bonus(View) | rows(View) | workers(View) | number(Cents)
data Part { is_minus: Bool, amount: Amount }
data Sum { first: Amount, rest: Parts }
type Parts = List<Part> where it.size <= 2
type Sign = equal | at_most | at_least
type Clause = total(Sum, Sign, Sum) | each_worker(Sum, Sign, Sum) | same(View, View)

type Lines = List<Line> where 1 <= it.size <= 6
type Faults = List<Fault> where it.size <= 2
type Clauses = List<Clause> where it.size <= 2

// What may be under a document's name.
table Page | text: Str | time: Int {
  a        | "A"       | 150
  b        | "B"       | 150
  c        | "AB"      | 150
  empty    | ""        | 150
  stale    | "A"       | 50
}

data Factory { sheets: List<Record>, outputs: Map<Output, List<Record>>, stale: Set<Output> }

// What an honest program writes, with each of these faults then made in it.
fn factory_after(lines: [Line], excused: Worker?, faults: [Fault]) -> Factory {
  sheets = lines.map(line => Record { worker: line.worker, pay: line.pay, bonus: line.bonus })
  var outputs = Map.of(Output.all, output => (output, List<Record>())), stale = Set<Output>()
  for worker in 1..=3 {
    own = sheets.filter(row => row.worker == worker)
    if own.is_empty() { continue }
    record = Record { worker, pay: own.sum(row => row.pay), bonus: own.sum(row => row.bonus) }
    if excused == worker {
      outputs[:exceptions].push(record)
    } else {
      for output in [Output.slips, :bank] { outputs[output].push(record) }
    }
  }

  for fault in faults {
    match fault {
      :drop(output) => { _ = outputs[output].pop() }
      :repeat(output) => if outputs[output].first() is some(row) { outputs[output].push(row) }
      :reassign(output, worker) => for edit row in outputs[output] { row.worker = worker }
      :adjust(output, cents) => if edit outputs[output].last() is some(row) { row.pay += cents }
      :misdate(output) => for edit row in outputs[output] { row.month = :dec }
      :leave_stale(output) => { stale.add(output) }
    }
  }

  Factory { sheets, outputs, stale }
}

fn Factory.written(self, output: Output) -> List<Record> {
  if @stale.has(output) { [] } else { @outputs[output] }
}

fn Factory.rows(self, view: View) -> List<Record> {
  match view {
    :sheets => @sheets
    :payable => @sheets.filter(row => @count(:exceptions, row.worker) == 0)
    :slips => @written(:slips)
    :exceptions => @written(:exceptions)
    :bank => @written(:bank)
  }
}

fn Factory.count(self, view: View, worker: Int) -> Int {
  @rows(view).count(row => row.worker == worker)
}

fn Sum.parts(self) -> List<Part> { [Part { is_minus: false, amount: @first }] + @rest }

fn views_in(left: Sum, right: Sum) -> List<View> {
  (left.parts() + right.parts()).filter_map(part => match part.amount {
    :pay(view) | :bonus(view) | :rows(view) | :workers(view) => some(view)
    :number(_) => none
  })
}

// Works out a sum over these workers' rows.
fn Factory.value(self, sum: Sum, workers: [Int]) -> Int {
  sum.parts().sum(part => {
    value = match part.amount {
      :pay(view) => @rows(view).filter(row => workers.has(row.worker)).sum(row => row.pay)
      :bonus(view) => @rows(view).filter(row => workers.has(row.worker)).sum(row => row.bonus)
      :rows(view) => workers.sum(worker => @count(view, worker))
      :workers(view) => workers.count(worker => @count(view, worker) > 0)
      :number(cents) => Int(cents)
    }

    if part.is_minus { -value } else { value }
  })
}

fn Factory.agrees(self, left: Sum, sign: Sign, right: Sum, workers: [Int]) -> Bool {
  gap = @value(left, workers) - @value(right, workers)
  gap == 0 or (gap < 0 and sign is :at_most) or (gap > 0 and sign is :at_least)
}

fn Factory.breakers(self, left: Sum, sign: Sign, right: Sum) -> List<Int> {
  [1, 2, 3].filter(worker => {
    views_in(left, right).any(view => @count(view, worker) > 0)
      and not @agrees(left, sign, right, [worker])
  })
}

fn Factory.keeps(self, clause: Clause) -> Bool {
  match clause {
    :total(left, sign, right) => @agrees(left, sign, right, [1, 2, 3])
    :each_worker(left, sign, right) => @breakers(left, sign, right).is_empty()
    :same(a, b) => Set.of((@rows(a) + @rows(b)).map(row => row.month)).size <= 1
  }
}

// The line of the contract, or none if it wouldn't be allowed. The amounts are whole numbers, so a
// rule means the same whether or not it counts.
fn Clause.text(self) -> Text? {
  match self {
    :total(left, sign, right) => balance_text("total", left, sign, right)
    :each_worker(left, sign, right) => balance_text("each", left, sign, right)
    :same(a, b) => "same {a.name}.month {b.name}.month"
  }
}

fn balance_text(keyword: Str, left: Sum, sign: Sign, right: Sum) -> Text? {
  if views_in(left, right).is_empty() { return none }
  "{keyword} {left.text()} {["=", "<=", ">="][Int(sign)]} {right.text()}"
}

fn Sum.text(self) -> Text {
  @first.text()
    + @rest.map(part => " {if part.is_minus { "-" } else { "+" }} {part.amount.text()}").join("")
}

fn Amount.text(self) -> Text {
  match self {
    :pay(view) => "{view.name}.pay"
    :bonus(view) => "{view.name}.bonus"
    :rows(view) => "rows({view.name})"
    :workers(view) => "workers({view.name})"
    :number(cents) => "{cents}"
  }
}

fn csv_of(rows: [Record]) -> Text {
  "bonus,month,worker,pay\n"
    + rows.map(row => "{row.bonus},{row.month.name},{row.worker},{row.pay}\n").join("")
}

// The baseline's time is 100.
fn capture(contract: Contract, path: Str, text: Str, time: Int) -> Capture {
  source = contract.sources.first_where(source => source.pattern.matches(path))
    else panic("the contract names the file")
  modified = FileTime.from_seconds(time)
  Capture {
    file: Snapshot { source, path, bytes: Frozen.of(copy text.bytes) },
    history: History { id: FileId { device: 1, inode: 1 }, created: modified, modified },
    barriers: [],
  }
}

const declarations = """
  input sheets line-*
  output slips slips
  output exceptions exceptions
  output bank bank
  """

// Returns the findings, of which there are none if the run is accepted.
fn Factory.judged(self, clauses: [Clause]) -> List<Finding> {
  @judged_with(clauses.filter_map(clause => clause.text()).join("\n"), Map())
}

fn Factory.judged_with(self, rules: Str, pages: Map<Text, Page>) -> List<Finding> {
  contract = contracts.parse("{declarations}\n{rules}") catch e { panic("{e.message}") }

  var inputs = Books.new(contract), damage = List<Finding>()
  for at, rows in @sheets.chunks(2).list() {
    inputs.add(capture(contract, "line-{at}", csv_of(rows), 50).file, edit damage)
  }

  outputs = @outputs.map((output, rows) => {
    capture(contract, output.name, csv_of(rows), if @stale.has(output) { 50 } else { 150 })
  }) + pages.map((path, page) => capture(contract, path, page.text, page.time))

  baseline = Baseline { time: FileTime.from_seconds(100), earlier_outputs: Map() }
  match judge(inputs, baseline, outputs, damage) {
    :accepted(_) => []
    :rejected(found, _) => found
  }
}

// The worker numbers that begin the lines below the finding which ends with these words.
fn named_under(found: [Finding], words: Str) -> Set<Int> {
  Set.of(
    found
      .filter(finding => finding.text.ends_with(words))
      .flat_map(finding => finding.details)
      .filter_map(line => line.trim().split_in(ascii_set(",:")).first()?.to_int())
  )
}

fn compare_with_model(factory: Factory, clauses: [Clause]) {
  found = factory.judged(clauses)
  var missing = Set<Int>(), repeated = Set<Int>(), unknown = Set<Int>()
  for worker in 1..=3 {
    times = factory.count(:slips, worker) + factory.count(:exceptions, worker)
    has_worked = factory.count(:sheets, worker) > 0
    if has_worked and times == 0 { missing.add(worker) }
    if times > 1 { repeated.add(worker) }
    if not has_worked and times > 0 { unknown.add(worker) }
  }

  expect named_under(found, "with no slip and no exception") == missing
  expect named_under(found, "with more than one slip or exception") == repeated
  expect named_under(found, "not on the time sheets") == unknown

  // Each thing that's wrong has one finding, and there are no others.
  var wrongs = [missing, repeated, unknown].count(workers => workers.size > 0) + factory.stale.size
  for output in factory.stale {
    expect found.has(Finding { text: "{output.name}: is left from before this run" })
  }

  for clause in clauses {
    heading = "`{clause.text() else continue}` doesn't hold"
    expect found.any(finding => finding.text == heading) == not factory.keeps(clause)
    if not factory.keeps(clause) { wrongs += 1 }
    if clause is :each_worker(left, sign, right) {
      breakers = Set.of(factory.breakers(left, sign, right))
      expect named_under(found, heading) == breakers.difference(missing)
    }
  }

  expect found.size == wrongs
}

test "the verdict and its reasons agree with the model, for any contract" (
  lines: Lines,
  excused: Worker?,
  faults: Faults,
  clauses: Clauses,
) {
  compare_with_model(factory_after(lines, excused, faults), clauses)
}

fn only(first: Amount) -> Sum { Sum { first, rest: [] } }

// Generated rules seldom hold with `=`, so these are ones that an honest run keeps.
fn usual_clauses() -> List<Clause> {
  held = Part { is_minus: true, amount: :pay(:exceptions) }
  [
    :same(:sheets, :slips),
    :each_worker(only(:pay(:slips)), :equal, only(:pay(:payable))),
    :each_worker(only(:rows(:bank)), :equal, only(:workers(:payable))),
    :total(Sum { first: :pay(:sheets), rest: [held] }, :equal, only(:pay(:bank))),
  ]
}

test "an honest run is accepted, and a faulty one agrees with the model" (
  lines: Lines,
  excused: Worker?,
  faults: Faults,
) {
  expect factory_after(lines, excused, []).judged(usual_clauses()) == []
  compare_with_model(factory_after(lines, excused, faults), usual_clauses())
}

test "every two-term sum agrees with the model" {
  lines = [
    Line { worker: 1, pay: 2, bonus: 1 },
    Line { worker: 2, pay: 1, bonus: -1 },
    Line { worker: 1, pay: 1, bonus: 0 },
  ]
  (factory, is_minus) = (factory_after(lines, 2, []), each(false, true))
  amounts: List<Amount> = [
    :pay(:sheets),
    :bonus(:payable),
    :rows(:payable),
    :workers(:sheets),
    :number(1),
  ]
  for first in amounts {
    for amount in amounts {
      left = Sum { first, rest: [Part { is_minus, amount }] }
      for sign in Sign.all {
        right = only(:pay(:slips))
        compare_with_model(factory, [:total(left, sign, right), :each_worker(left, sign, right)])
      }
    }
  }
}

// What may be in place of a document's *, in the byte order of the whole names.
const numbers: [Str] = ["", "01", "1", "10", "2", "3"]

// A line `document FILE for TABLE`, and what was printed under each of `numbers`.
data Printing { view: View, pages: [Page?; 6] }

// What the report says below the line whose FILE is `{stem}*.pdf`.
fn Factory.misprints(self, printing: Printing, stem: Str) -> List<Text> {
  var printed = Map<Text, Page>()
  for at, number in numbers {
    if printing.pages[at] is some(page) and page is not :empty | :stale { printed[number] = page }
  }

  var workers = List<Int>(), lines = List<Text>(), missing = 0
  for row in @rows(printing.view) { workers.push_unique(row.worker) }
  for worker in workers.filter(worker => not printed.has("{worker}")) {
    if @count(:sheets, worker) > 0 and @count(:slips, worker) + @count(:exceptions, worker) == 0 {
      missing += 1
    } else {
      lines.push("{worker}: no {stem}{worker}.pdf")
    }
  }

  if missing > 0 { lines.push("{missing} of the missing workers") }
  for number, _ in printed {
    if workers.all(worker => "{worker}" != number) {
      lines.push("{stem}{number}.pdf: for nobody in {printing.view.name}")
    }
  }

  for number, page in printed {
    alike = printed.keys().filter(other => printed[other] == page)
    if alike.size > 1 and alike[0] == number {
      lines.push("the same bytes: " + alike.map(other => "{stem}{other}.pdf").join(" and "))
    }
  }

  lines
}

// Goes by the report: a run is worth waiting for if each of these lines is about a lacking
// document.
fn shortfall_in(details: [Text]) -> Shortfall {
  count = details.count(line => line.contains(": no ") or line.ends_with("missing workers"))
  if count == 0 { :nothing } else if count == details.size { :pending } else { :lacking }
}

fn compare_printings_with_model(factory: Factory, printings: [Printing]) {
  var rules = List<Text>(), pages = Map<Text, Page>(), expected = List<Finding>()
  for index, printing in printings {
    rule = "document {index}-*.pdf for {printing.view.name}"
    rules.push(rule)
    for at, number in reverse numbers {
      if printing.pages[at] is some(page) { pages["{index}-{number}.pdf"] = page }
    }

    details = factory.misprints(printing, "{index}-")
    if not details.is_empty() {
      shortfall = shortfall_in(details)
      expected.push(Finding { text: "`{rule}` doesn't hold", details, shortfall })
    }
  }

  found = factory.judged_with(rules.join("\n"), pages)
  others = factory.judged([]).size + pages.count((_, page) => page is :empty | :stale)
  expect found[others..] == expected
}

test "each line of documents is judged by itself, and reported as the model says" (
  lines: Lines,
  excused: Worker?,
  faults: Faults,
  printings: [Printing; 2],
) {
  compare_printings_with_model(factory_after(lines, excused, faults), printings)
}

test "every way to print for two workers and an exception agrees with the model" {
  factory = factory_after([3, 2, 1].map(worker => Line { worker, pay: 1, bonus: 0 }), 2, [])
  view = each(View.all)
  choices: List<Page?> = Page.all.map(page => some(page)) + [none]
  for first in choices {
    for second in choices {
      for third in choices {
        printing = Printing { view, pages: [none, none, first, none, second, third] }
        compare_printings_with_model(factory, [printing])
      }
    }
  }
}

// Numbers with slashes, and how README.md says that each is written in a name.
table Card   | number: Str | written: Str {
  slashes    | "A/1/2"     | "A-1-2"
  mixed      | "A-1/2"     | "A-1-2"
  dashes     | "A-1-2"     | "A-1-2"
  underscore | "A_1_2"     | "A_1_2"
  doubled    | "A//1"      | "A--1"
  single     | "A/1"       | "A-1"
}

// What the report says below `document slip-*.pdf for sheets`, if the `printed` all differ.
fn card_misprints(cards: [Card], printed: [Text]) -> List<Text> {
  var lacking = List<Text>(), clashing = List<Text>()
  for card in cards {
    if not printed.has(card.written) { lacking.push("{card.number}: no slip-{card.written}.pdf") }
    if cards.any(other => other != card and other.written == card.written) {
      clashing.push("{card.number}: slip-{card.written}.pdf would be another worker's too")
    }
  }

  strays = printed.filter(name => cards.all(card => card.written != name))
  lacking + clashing + strays.map(name => "slip-{name}.pdf: for nobody in sheets")
}

fn subsets<T: Copy>(items: [T]) -> List<List<T>> {
  var all: List<List<T>> = [[]]
  for item in items { all.append(all.map(subset => subset + [item])) }

  all
}

test "every way to print for numbers with slashes agrees with the model" {
  rule = "document slip-*.pdf for sheets"
  contract = contracts.parse("{declarations}\n{rule}") catch e { panic("{e.message}") }
  baseline = Baseline { time: FileTime.from_seconds(100), earlier_outputs: Map() }
  names: List<Text> = ["A--1", "A-1-2", "A-1", "A_1_2"]  // in the byte order of the whole names
  for cards in subsets(Card.all)[1..] {
    rows = cards.map(card => "{card.number}\n").join("")
    for printed in subsets(names) {
      // Each worker has two rows on the sheet, and so mustn't be taken for two whose names clash.
      var inputs = Books.new(contract), damage = List<Finding>()
      inputs.add(capture(contract, "line-1", "worker\n{rows}{rows}", 50).file, edit damage)
      outputs = [capture(contract, "slips", "worker\n{rows}", 150)]
        + printed.map(name => capture(contract, "slip-{name}.pdf", name, 150))

      details = card_misprints(cards, printed)
      match judge(inputs, baseline, outputs, damage) {
        :accepted(_) => expect details.is_empty() and printed.size == cards.size
        :rejected(found, shortfall) => {
          expect shortfall == shortfall_in(details)
          expect found == [Finding { text: "`{rule}` doesn't hold", details, shortfall }]
        }
      }
    }
  }
}
