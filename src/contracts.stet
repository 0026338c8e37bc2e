// The contract that the clerks write, and its parser. README.md describes the language.
import ./amounts { Decimals, Units }
import ./patterns { Pattern }
import ./sums { Comparison }

// The tables that have a meaning of their own.
pub const sheets = "sheets"
pub const slips = "slips"
pub const exceptions = "exceptions"
pub const payable = "payable"  // The rows of `sheets` whose workers aren't among the exceptions.

pub type Role = input | output

// Files that the contract names. They have no table if they're documents, which aren't read as CSV.
pub data Source { role: Role, table: Text?, pattern: Pattern }

pub data Column { table: Text, name: Text }

// A column stands for the sum of its cells. `workers` counts different worker numbers.
pub type Quantity = column(Column) | rows(table: Text) | workers(table: Text) | number(Units)
pub data Term { quantity: Quantity, is_subtracted: Bool }

pub type Scope = total | each_worker

pub data Balance {
  scope: Scope,
  decimals: Decimals,
  left: List<Term>,
  comparison: Comparison,
  right: List<Term>,
}

// A file for each worker in `table`, whose number is in place of the pattern's *.
pub data Documents { pattern: Pattern, table: Text } where pattern.suffix is not none

// `same` holds if every cell in the columns has one text, such as the pay period.
pub type Check = balance(Balance) | same(List<Column>) | documents(Documents)
pub data Rule { written: Text, check: Check }

pub data Contract {
  rules: List<Rule> = [],
  sources: List<Source> = [],
  worker_columns: Map<Text, Text> = Map(),  // By table, for those where it isn't "worker".
  labels: List<Text> = [],  // The columns of `sheets` that are shown beside a worker number.
}

// Why a contract is refused. `line` is none if the fault is something that it leaves out.
pub data Mistake { line: Int? = none, message: Text }

pub fn parse(text: Str) -> Contract {
  var contract = Contract {}, first_lines = Map<Text, Int>()
  var decimals: Decimals = 2
  for index, line in text.lines() {
    contract.add_line(split_words(line), edit decimals) catch Mistake(e) {
      fail Mistake { ..e, line: index + 1 }
    }

    if contract.sources.last()?.table is some(table) {
      _ = first_lines.get_or_insert(table, index + 1)
    }
  }

  if not contract.has_table(sheets) { fail mistake("it needs a line `input sheets FILE`") }
  if not contract.has_table(slips) { fail mistake("it needs a line `output slips FILE`") }
  for table, line in first_lines {
    if contract.is_unchecked_input(table) {
      fail Mistake {
        line,
        message: "no rule uses the input `{table}`. If it's only there for the receipt, "
          + "`total rows({table}) >= 1` keeps it",
      }
    }
  }

  contract
}

// Such a table may be a mistyped `sheets`, whose workers nothing would miss.
fn Contract.is_unchecked_input(self, table: Str) -> Bool {
  table != sheets
    and table != exceptions
    and @sources.any(source => source.table == table and source.role is :input)
    and not @rules.any(rule => rule.check.mentions(table))
}

fn Check.mentions(self, table: Str) -> Bool {
  match self {
    :balance(balance) => balance.terms().any(term => term.quantity.table() == table)
    :same(columns) => columns.any(column => column.table == table)
    :documents(wanted) => wanted.table == table
  }
}

pub fn Contract.has_table(self, table: Str) -> Bool {
  @sources.any(source => source.table == table)
}

// Whether a rule says which workers these files are for.
pub fn Contract.is_per_worker(self, source: Source) -> Bool {
  // The claim that missing files are reported lets these off, so it would miss any other that
  // passed.
  claim result == any rule in @rules {
    rule.check is :documents(wanted) and wanted.pattern == source.pattern
  }

  @rules.any(rule => rule.check is :documents(wanted) and wanted.pattern == source.pattern)
}

pub fn Contract.worker_column(self, table: Str) -> Text { @worker_columns.get(table) else "worker" }

fn mistake(message: Str) -> Mistake { Mistake { message } }

// Splits a line at its spaces, apart from those in double quotes, and drops any comment.
fn split_words(line: Str) -> List<Text> {
  var words = List<Text>(), word = "", is_quoted = false
  for c in line.chars {
    if c == '"' {
      is_quoted = not is_quoted
    } else if is_quoted {
      word.push_char(c)
    } else if c == '#' and word.is_empty() {
      break
    } else if not c.is_space() {
      word.push_char(c)
    } else if not word.is_empty() {
      words.push(replace(edit word, ""))
    }
  }

  if is_quoted { fail mistake("a quote isn't closed") }
  if not word.is_empty() { words.push(word) }
  words
}

// `decimals` is what the last such line said. It only affects the rules below it, so one contract
// can have money and hours.
fn Contract.add_line(edit self, words: [Text], edit decimals: Decimals) {
  match words {
    [] => {}
    ["input", table, file] => @add_source(:input, table, file)
    ["output", table, file] => @add_source(:output, table, file)
    ["document", file] => @add_source(:output, none, file)
    ["document", file, "for", table] => @add_documents(words, file, table)
    ["document", _, "for", ..] => fail mistake("expected `document FILE for TABLE`")
    ["worker", column] => @set_worker_column(@column(column))
    ["show", _, ..] => for word in words[1..] { @add_label(@column(word)) }
    ["decimals", number] => decimals = parse_decimals(number)
    ["total", _, ..] => @add_rule(words, :balance(@balance(:total, words[1..], decimals)))
    ["each", _, ..] => @add_rule(words, :balance(@balance(:each_worker, words[1..], decimals)))
    ["same", _, ..] => @add_rule(words, :same(words[1..].map(word => @column(word))))
    [keyword, ..] => fail mistake(usage(keyword))
  }
}

fn usage(keyword: Str) -> Text {
  match keyword {
    "input" | "output" => "expected `{keyword} TABLE FILE`"
    "document" => "expected `document FILE`"
    "worker" => "expected `worker TABLE.COLUMN`"
    "show" => "expected `show sheets.COLUMN ...`"
    "decimals" => "expected `decimals N`, with N from 0 to 18"
    "total" | "each" => "expected `{keyword} SUM = SUM`, or <= or >=, with spaces around each sign"
    "same" => "expected `same TABLE.COLUMN ...`"
    else => "a line can't begin with `{keyword}`"
  }
}

fn Contract.add_source(edit self, role: Role, table: Str?, file: Str) {
  if table is some(name) { check_table_name(role, name) }
  pattern = parse_pattern(file)
  if @sources.first_where(source => source.pattern.overlaps(pattern)) is some(earlier) {
    fail mistake("`{file}` and `{earlier.pattern.written()}` could be the same file")
  }

  @sources.push(Source { role, table, pattern })
}

fn Contract.add_documents(edit self, words: [Text], file: Str, table: Str) {
  pattern = parse_pattern(file)
  if pattern.suffix is none {
    fail mistake("`{file}` needs a *, to stand for the worker's number")
  }

  @add_source(:output, none, file)
  @add_rule(words, :documents(Documents { pattern, table: @known_table(table) }))
}

fn parse_pattern(file: Str) -> Pattern {
  patterns.parse(file) else fail mistake(
    "`{file}` has to be a path below the working folder, with no name that begins "
      + "with a dot, and at most one *, in its last name"
  )
}

fn check_table_name(role: Role, name: Str) {
  starts_well = name.bytes.first() is some(first) and first.is_letter()
  if not starts_well or not name.bytes.all(c => c.is_letter() or c.is_digit() or c == '_') {
    fail mistake("a table's name is a letter followed by letters, digits or _, unlike `{name}`")
  }

  if name == payable {
    fail mistake("`payable` is worked out from the sheets, and has no file")
  }

  if name == sheets and role is :output { fail mistake("`sheets` has to be an input") }
  if name == slips and role is :input { fail mistake("`slips` has to be an output") }
}

fn Contract.known_table(self, table: Str) -> Text {
  if not @has_table(stored_table(table)) { fail mistake("no line above declares `{table}`") }
  table
}

// Returns the table from whose files this one's rows come.
pub fn stored_table(table: Str) -> Text {
  if table == payable { sheets } else { table }
}

fn Contract.column(self, word: Str) -> Column {
  if word.cut('.') is (table, some(name)) and not name.is_empty() {
    return Column { table: @known_table(table), name }
  }

  fail mistake("expected TABLE.COLUMN, but found `{word}`")
}

fn Contract.set_worker_column(edit self, column: Column) {
  table = stored_table(column.table)
  if @worker_columns.has(table) { fail mistake("`{table}` already has a worker column") }
  @worker_columns[table] = column.name
}

fn Contract.add_label(edit self, column: Column) {
  if column.table != sheets { fail mistake("only columns of `sheets` can be shown") }
  @labels.push(column.name)
}

fn parse_decimals(word: Str) -> Decimals {
  number = word.to_int() else fail mistake(usage("decimals"))
  Decimals.of(number) else fail mistake(usage("decimals"))
}

fn Contract.add_rule(edit self, words: [Text], take check: Check) {
  @rules.push(Rule { written: words.join(" "), check })
}

fn comparison_of(word: Str) -> Comparison? {
  Comparison.all.first_where(comparison => comparison.symbol == word)
}

fn Contract.balance(self, scope: Scope, words: [Text], amount_decimals: Decimals) -> Balance {
  at = words.find_where(word => comparison_of(word) is not none)
    else fail mistake(usage(if scope is :total { "total" } else { "each" }))

  is_count = words.any(word => word.starts_with("rows(") or word.starts_with("workers("))
  decimals: Decimals = if is_count { 0 } else { amount_decimals }
  balance = Balance {
    scope,
    decimals,
    left: @sum(words[..at], decimals),
    comparison: comparison_of(words[at]) else panic("it was just found"),
    right: @sum(words[at + 1..], decimals),
  }

  if balance.terms().all(term => term.quantity is :number(_)) {
    fail mistake("the rule doesn't mention any table")
  }

  balance
}

// Reads terms that have a + or a - between each two.
fn Contract.sum(self, words: [Text], decimals: Decimals) -> List<Term> {
  if words.size % 2 == 0 {
    fail mistake("expected terms with ` + ` or ` - ` between them")
  }

  var terms = List<Term>()
  for at in 0..words.size by 2 {
    sign = if at == 0 { "+" } else { words[at - 1] }
    if sign is not "+" | "-" { fail mistake("expected + or -, but found `{sign}`") }
    terms.push(Term { quantity: @quantity(words[at], decimals), is_subtracted: sign == "-" })
  }

  terms
}

fn Contract.quantity(self, word: Str, decimals: Decimals) -> Quantity {
  if argument_of("rows", word) is some(table) { return :rows(@known_table(table)) }
  if argument_of("workers", word) is some(table) { return :workers(@known_table(table)) }
  if word.get(0) is not some('0'..='9' | '-') { return :column(@column(word)) }
  :number(
    amounts.parse(word, decimals)
      else fail mistake("`{word}` isn't {amounts.description(decimals)}")
  )
}

fn argument_of(function: Str, word: Str) -> Text? {
  copy word.strip_prefix("{function}(")?.strip_suffix(")")
}

pub fn Balance.terms(self) -> List<Term> { @left + @right }

pub fn Quantity.table(self) -> Text? {
  match self {
    :column(column) => column.table
    :rows(table) | :workers(table) => table
    :number(_) => none
  }
}
