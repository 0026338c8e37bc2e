// Reads CSV files into the tables that a contract speaks of, keeping just the columns that it uses.
import csv
import system
import unicode
import ./amounts { Decimals, Units }
import ./contracts { Balance, Contract, Rule, Term }
import ./findings { Finding, about_file }

// A column, as a rule reads it: as amounts with these decimals, or else as text.
pub data Field { name: Text, decimals: Decimals? = none }

// An `unreadable` cell has been reported already.
pub type Cell = text(Text) | amount(Units) | unreadable

pub fn Cell.as_text(self) -> Text? {
  if self is :text(text) { text } else { none }
}

// `worker` is empty if the table has no use for a worker column.
pub data Row { file: Text, line: Int, worker: Text, cells: List<Cell> }

pub fn Row.place(self) -> Text { "{@file}:{@line}" }

// What's kept of a table's rows. Each has a cell for each of `fields`.
pub data Layout { worker_column: Text?, fields: List<Field> }

// The rows of one file, and what's wrong with that file by itself.
pub data Reading { rows: List<Row> = [], found: List<Finding> = [] }

spec fn reads_workers(balance: Balance, term: Term, name: Text) -> Bool {
  table = term.quantity.table() else return false
  (if table == "payable" { name == "sheets" } else { name == table })
    and (balance.scope is :each_worker or term.quantity is :workers(_))
}

spec fn rule_reads_workers(rule: Rule, name: Text) -> Bool {
  if rule.check is :documents(wanted) { return wanted.table == name }
  rule.check is :balance(balance)
    and any term in balance.left + balance.right { reads_workers(balance, term, name) }
}

spec fn needs_workers(contract: Contract, name: Text) -> Bool {
  name is "sheets" | "slips" | "exceptions"
    or contract.rules.any(rule => rule_reads_workers(rule, name))
}

// Keeps what the contract needs of the table with this name.
pub fn Layout.new(contract: Contract, name: Str) -> Layout {
  // Otherwise all its rows would seem to be one worker's, and an `each` would only check the total.
  claim if needs_workers(contract, name) { result.worker_column == contract.worker_column(name) }

  var fields = List<Field>()
  var has_workers = name == contracts.sheets
    or name == contracts.slips
    or name == contracts.exceptions
    or contract.worker_columns.has(name)
  if name == contracts.sheets {
    fields.extend(contract.labels.map(label => Field { name: label }))
  }

  for rule in contract.rules {
    match rule.check {
      :same(columns) => for column in columns {
        if contracts.stored_table(column.table) == name {
          fields.push_unique(Field { name: column.name })
        }
      }
      :balance(balance) => for term in balance.terms() {
        if contracts.stored_table(term.quantity.table() else continue) != name { continue }
        if balance.scope is :each_worker or term.quantity is :workers(_) { has_workers = true }
        if term.quantity is :column(column) {
          fields.push_unique(Field { name: column.name, decimals: balance.decimals })
        }
      }
      :documents(wanted) => if wanted.table == name { has_workers = true }
    }
  }

  Layout { worker_column: if has_workers { contract.worker_column(name) } else { none }, fields }
}

// Returns where a field's cell is in each row of a table, or none if no rule reads it.
pub fn position_of(contract: Contract, table: Str, field: Field) -> Size? {
  claim if result is some(at) { Layout(contract, table).fields.get(at) == field }

  Layout(contract, table).fields.find(field)
}

// Where a table's columns are in one file. They may be in another order in the next.
data Header { worker_at: Size?, fields_at: List<Size?> }

// It reads on after a damaged row, so that the workers below that one aren't reported as missing.
pub fn Layout.read(self, path: Str, bytes: [u8], allows_line_breaks: Bool = true) -> Reading {
  var rows = List<Row>(), found = List<Finding>()
  var reader = csv.line_reader(','), header: Header? = none, names = List<Text>(), start: Size = 0
  (reader.reread_after_error, reader.max_row_bytes) = (true, system.no_limit)
  while next_step(edit reader, bytes, edit start) is some(step) {
    if step is :invalid(reason) {
      found.push(about_file("{path}:{reader.line}", "{reason.message()}"))
      if header is none { return Reading { found } }
    }

    if step is not :row { continue }
    if header is not none and not allows_line_breaks and reader.row.any(has_line_break) {
      problem = `has a line break inside a cell. A ditto mark (") may have joined two rows`
      found.push(about_file("{path}:{reader.line}", problem))
    }

    // A spreadsheet writes a row that was cleared as a line of commas.
    if reader.row.all(cell => cell.is_blank()) { continue }
    if header is some(known) {
      if reader.row.size == names.size {
        if @read_row(known, path, reader.line, reader.row, edit found) is some(row) {
          rows.push(row)
        }
      } else {
        problem =
          "has {reader.row.size.with_noun("cell", "cells")}, but the heading has {names.size}"
        found.push(about_file("{path}:{reader.line}", problem))
      }
    } else {
      names = reader.row.map(name => copy unicode.trim(name))
      header = @read_header(path, names, edit found) else return Reading { found }
    }
  }

  if header is none { found.push(about_file(path, "has no heading row")) }
  Reading { rows, found }
}

fn has_line_break(cell: Text) -> Bool { cell.bytes.any(c => c is '\n' | '\r') }

// Gives the reader one more line, or returns none at the end. The lines that an open quote took in
// come first, and then the one at `start`.
fn next_step(edit reader: csv.LineReader, bytes: [u8], edit start: Size) -> csv.LineResult? {
  if reader.reread_next() is some(step) { return step }
  if start >= bytes.size {
    return if reader.is_mid_row() { reader.end() } else { none }
  }

  end = min(start + bytes[start..].find_or_end('\n') + 1, bytes.size)
  reader.add_line(bytes[replace(edit start, end)..end])
}

// Returns none if the rows can't be used, because nothing says whose they are.
fn Layout.read_header(self, path: Str, names: [Text], edit found: List<Finding>) -> Header? {
  claim if result is none { found.size > old found.size }
  claim if result is some(header) and @worker_column is some(name) {
    header.worker_at is some(at) and names.get(at) == name
  }

  claim if result is some(header) {
    header.fields_at.size == @fields.size and every index, field in @fields {
      if header.fields_at[index] is some(at) { names.get(at) == field.name }
    }
  }

  var worker_at: Size? = none
  if @worker_column is some(name) { worker_at = try find_column(path, names, name, edit found) }
  Header {
    worker_at,
    fields_at: @fields.map(field => find_column(path, names, field.name, edit found)),
  }
}

fn find_column(path: Str, names: [Text], name: Str, edit found: List<Finding>) -> Size? {
  claim if result is some(at) { names.get(at) == name } else { found.size > old found.size }

  count = names.count(other => other == name)
  if count == 1 { return names.find_where(other => other == name) }
  found.push(
    about_file(path, "has {if count == 0 { "no" } else { "more than one" }} column `{name}`")
  )
  none
}

spec fn is_cell_for(cell: Cell, field: Field, column: Size?, texts: [Text]) -> Bool {
  at = column else return cell is :unreadable
  text = texts.get(at) else return false
  decimals = field.decimals else return cell is :text(kept) and kept == unicode.trim(text)
  match cell {
    :amount(units) => amounts.is_exactly(unicode.trim(text), decimals, units)
    :unreadable => true
    :text(_) => false
  }
}

fn Layout.read_row(
  self,
  header: Header,
  path: Str,
  line: Int,
  texts: [Text],
  edit found: List<Finding>,
) -> Row? {
  // A row is never dropped without a word, and its worker and cells come from their own columns.
  claim if result is none { found.size > old found.size }
  claim if result is some(row) and header.worker_at is some(at) {
    texts.get(at) is some(text) and row.worker == unicode.trim(text) and not row.worker.is_empty()
  }

  claim if result is some(row) {
    row.cells.size == @fields.size and every index, field in @fields {
      is_cell_for(row.cells[index], field, header.fields_at[index], texts)
    }
  }

  worker = if header.worker_at is some(at) { unicode.trim(texts[at]) } else { "" }
  var row = Row { file: path, line, worker, cells: [] }
  if header.worker_at is not none and worker.is_empty() {
    found.push(about_file(row.place(), "has no worker number"))
    return none
  }

  for index, field in @fields {
    cell: Cell = if header.fields_at[index] is some(at) {
      read_cell(row, field, unicode.trim(texts[at]), edit found)
    } else {
      :unreadable
    }

    row.cells.push(cell)
  }

  row
}

fn read_cell(row: Row, field: Field, text: Str, edit found: List<Finding>) -> Cell {
  decimals = field.decimals else return :text(text)
  if amounts.parse(text, decimals) is some(units) { return :amount(units) }
  found.push(
    about_file(row.place(), "{field.name} is `{text}`, which isn't {amounts.description(decimals)}")
  )
  :unreadable
}
