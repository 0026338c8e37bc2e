// What a contract's rules mean, as README.md puts it. It's only for claims, and is kept apart from
// the code in checks, so that one slip can't change both.
import ./amounts { Decimals }
import ./books { Records, Snapshot }
import ./contracts { Balance, Column, Documents, Quantity, Rule, Term }
import ./patterns { Pattern }
import ./sums
import ./tables { Cell, Field, Row }

pub spec fn has_row_for(rows: [Row], worker: Text) -> Bool { rows.any(row => row.worker == worker) }

// Whether the worker has a time sheet, but no slip and no exception.
pub spec fn is_left_out(records: Records, worker: Text) -> Bool {
  has_row_for(records.rows("sheets"), worker)
    and not has_row_for(records.rows("slips"), worker)
    and not has_row_for(records.rows("exceptions"), worker)
}

// The rows that a rule means by this name.
pub spec fn rows_of(records: Records, table: Text) -> [Row] {
  if table != "payable" { return records.rows(table) }
  records.rows("sheets").filter(row => not has_row_for(records.rows("exceptions"), row.worker))
}

// A row's cell in a column, which is read as an amount if there are `decimals`.
pub spec fn cell_of(records: Records, column: Column, decimals: Decimals?, row: Row) -> Cell {
  table = if column.table == "payable" { "sheets" } else { column.table }
  at = tables.position_of(records.contract, table, Field { name: column.name, decimals })
    else return :unreadable
  row.cells.get(at) else :unreadable
}

pub spec fn units_in(cell: Cell) -> Int {
  if cell is :amount(units) { units } else { 0 }
}

pub spec fn is_readable(records: Records, quantity: Quantity, decimals: Decimals) -> Bool {
  :column(column) = quantity else return true
  every row in rows_of(records, column.table) {
    cell_of(records, column, decimals, row) is :amount(_)
  }
}

pub spec fn different_workers(rows: [Row]) -> Int {
  last = rows.last() else return 0
  earlier = rows[..rows.size - 1]
  different_workers(earlier) + if has_row_for(earlier, last.worker) { 0 } else { 1 }
}

// A quantity, over all the rows.
pub spec fn total_of(records: Records, quantity: Quantity, decimals: Decimals) -> Int {
  match quantity {
    :number(units) => units
    :rows(table) => rows_of(records, table).size
    :workers(table) => different_workers(rows_of(records, table))
    :column(column) =>
      rows_of(records, column.table).sum(row => units_in(cell_of(records, column, decimals, row)))
  }
}

// A quantity, over one worker's rows.
pub spec fn share_of(
  records: Records,
  quantity: Quantity,
  decimals: Decimals,
  worker: Text,
) -> Int {
  match quantity {
    :number(units) => units
    :rows(table) => rows_of(records, table).count(row => row.worker == worker)
    :workers(table) => if has_row_for(rows_of(records, table), worker) { 1 } else { 0 }
    :column(column) => rows_of(records, column.table).sum(row => {
      if row.worker == worker { units_in(cell_of(records, column, decimals, row)) } else { 0 }
    })
  }
}

// Whether the worker is in the quantity's table.
pub spec fn involves(records: Records, quantity: Quantity, worker: Text) -> Bool {
  match quantity {
    :number(_) => false
    :rows(table) | :workers(table) => has_row_for(rows_of(records, table), worker)
    :column(column) => has_row_for(rows_of(records, column.table), worker)
  }
}

pub spec fn signed(term: Term, value: Int) -> Int {
  if term.is_subtracted { -value } else { value }
}

pub spec fn can_add(records: Records, terms: [Term], decimals: Decimals) -> Bool {
  every term in terms { is_readable(records, term.quantity, decimals) }
}

pub spec fn total_sum(records: Records, terms: [Term], decimals: Decimals) -> Int {
  terms.sum(term => signed(term, total_of(records, term.quantity, decimals)))
}

pub spec fn worker_sum(records: Records, terms: [Term], decimals: Decimals, worker: Text) -> Int {
  terms.sum(term => signed(term, share_of(records, term.quantity, decimals, worker)))
}

pub spec fn mentions(records: Records, terms: [Term], worker: Text) -> Bool {
  terms.any(term => involves(records, term.quantity, worker))
}

// Whether an `each` rule is about this worker, and the worker's own sums break it.
pub spec fn is_broken_for(records: Records, balance: Balance, worker: Text) -> Bool {
  (mentions(records, balance.left, worker) or mentions(records, balance.right, worker))
    and not sums.holds(
      worker_sum(records, balance.left, balance.decimals, worker),
      balance.comparison,
      worker_sum(records, balance.right, balance.decimals, worker),
    )
}

pub spec fn can_compare(records: Records, balance: Balance) -> Bool {
  can_add(records, balance.left, balance.decimals)
    and can_add(records, balance.right, balance.decimals)
}

// Whether this worker's own cell in a quantity's column can't be read.
pub spec fn is_unreadable_for(
  records: Records,
  quantity: Quantity,
  decimals: Decimals,
  worker: Text,
) -> Bool {
  :column(column) = quantity else return false
  any row in rows_of(records, column.table) {
    row.worker == worker and cell_of(records, column, decimals, row) is not :amount(_)
  }
}

pub spec fn can_compare_for(records: Records, balance: Balance, worker: Text) -> Bool {
  every term in balance.left + balance.right {
    not is_unreadable_for(records, term.quantity, balance.decimals, worker)
  }
}

pub spec fn is_balanced(records: Records, balance: Balance) -> Bool {
  can_compare(records, balance) and match balance.scope {
    :total => sums.holds(
      total_sum(records, balance.left, balance.decimals),
      balance.comparison,
      total_sum(records, balance.right, balance.decimals),
    )
    :each_worker => every worker: Text { not is_broken_for(records, balance, worker) }
  }
}

// Every cell in these columns, read as text.
pub spec fn cells_in(records: Records, columns: [Column]) -> [Cell] {
  columns.flat_map(
    column => rows_of(records, column.table).map(row => cell_of(records, column, none, row))
  )
}

pub spec fn are_all_same(cells: [Cell]) -> Bool {
  every cell in cells { cell is :text(_) and cell == cells[0] }
}

pub spec fn with_dashes(number: [u8]) -> [u8] {
  number.map(byte => if byte == '/' { '-' } else { byte })
}

// The pattern, with the worker's number in place of its *, and each / in that written as -.
pub spec fn document_path(pattern: Pattern, worker: Text) -> [u8] {
  opaque
  name = if pattern.suffix is some(suffix) {
    pattern.prefix.bytes + with_dashes(worker) + suffix.bytes
  } else {
    pattern.prefix.bytes
  }

  if pattern.folder.is_empty() { name } else { pattern.folder.bytes + "/".bytes + name }
}

pub spec fn is_named_for(file: Snapshot, pattern: Pattern, worker: Text) -> Bool {
  file.path.bytes == document_path(pattern, worker)
}

// Whether another worker in the table needs a document of the same name.
pub spec fn has_name_clash(records: Records, wanted: Documents, worker: Text) -> Bool {
  any row in rows_of(records, wanted.table) {
    row.worker != worker
      and document_path(wanted.pattern, row.worker) == document_path(wanted.pattern, worker)
  }
}

pub spec fn no_names_clash(records: Records, wanted: Documents) -> Bool {
  every row in rows_of(records, wanted.table) { not has_name_clash(records, wanted, row.worker) }
}

pub spec fn has_document(records: Records, wanted: Documents, worker: Text) -> Bool {
  any file in records.documents(wanted.pattern) { is_named_for(file, wanted.pattern, worker) }
}

pub spec fn everyone_has_one(records: Records, wanted: Documents) -> Bool {
  every row in rows_of(records, wanted.table) { has_document(records, wanted, row.worker) }
}

// Whether this is a `document FILE for TABLE` rule, and one of its workers has no document.
pub spec fn has_worker_lacking(records: Records, rule: Rule) -> Bool {
  rule.check is :documents(wanted) and not everyone_has_one(records, wanted)
}

pub spec fn is_for_someone(records: Records, wanted: Documents, file: Snapshot) -> Bool {
  any row in rows_of(records, wanted.table) { is_named_for(file, wanted.pattern, row.worker) }
}

pub spec fn nobody_else_has_one(records: Records, wanted: Documents) -> Bool {
  every file in records.documents(wanted.pattern) { is_for_someone(records, wanted, file) }
}

pub spec fn no_two_are_alike(files: [Snapshot]) -> Bool {
  every file in files { files.count(other => other.bytes == file.bytes) <= 1 }
}

pub spec fn holds(records: Records, rule: Rule) -> Bool {
  match rule.check {
    :balance(balance) => is_balanced(records, balance)
    :same(columns) => are_all_same(cells_in(records, columns))
    :documents(wanted) => everyone_has_one(records, wanted)
      and no_names_clash(records, wanted)
      and nobody_else_has_one(records, wanted)
      and no_two_are_alike(records.documents(wanted.pattern))
  }
}

// The harm that a `same` rule is there to stop: if it names the time sheets' period and the slips',
// no slip is for another period than any time sheet, as in a new copy of last month's.
pub proof fn same_columns_agree(records: Records, columns: [Column], a: Column, b: Column) {
  require are_all_same(cells_in(records, columns)), columns.has(a), columns.has(b)

  claim every sheet in rows_of(records, a.table) {
    every slip in rows_of(records, b.table) {
      cell_of(records, a, none, sheet) == cell_of(records, b, none, slip)
    }
  }
}

// The harm that `document FILE for TABLE` is there to stop: no worker is handed another's, or a
// copy of it.
pub proof fn nobody_gets_anothers(
  records: Records,
  rule: Rule,
  wanted: Documents,
  a: Text,
  b: Text,
) {
  require rule.check == :documents(wanted), holds(records, rule)
  require has_row_for(rows_of(records, wanted.table), a)
  require has_row_for(rows_of(records, wanted.table), b), a != b

  claim every first in records.documents(wanted.pattern) {
    every second in records.documents(wanted.pattern) {
      if is_named_for(first, wanted.pattern, a) and is_named_for(second, wanted.pattern, b) {
        first.bytes != second.bytes
      }
    }
  }
}

// Numbers with no slash are written as they are, so their names never clash.
pub proof fn only_slashes_matter(records: Records, wanted: Documents) {
  require wanted.pattern.suffix is not none
  require every row in rows_of(records, wanted.table) { not row.worker.bytes.has('/') }

  claim every row in rows_of(records, wanted.table) { with_dashes(row.worker) == row.worker.bytes }
  claim no_names_clash(records, wanted)
}
