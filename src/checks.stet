// Works out one of the contract's rules on the books.
import ./amounts
import ./books { Books, Names }
import ./contracts { Balance, Column, Quantity, Rule, Term }
import ./findings { Finding }
import ./sums { Entry, Mismatch, Side }
import ./tables { Field, Layout, Row }

spec fn is_balanced(balance: Balance, books: Books) -> Bool {
  left = side(books, balance.left, balance.decimals) else return false
  right = side(books, balance.right, balance.decimals) else return false
  match balance.scope {
    :total => sums.compare_totals(left, balance.comparison, right) is none
    :each_worker => sums.compare_each(left, balance.comparison, right).is_empty()
  }
}

// True of any rule but a `total` or an `each` whose sums disagree, or can't be read.
pub spec fn adds_up(rule: Rule, books: Books) -> Bool {
  if rule.check is :balance(balance) { is_balanced(balance, books) } else { true }
}

// Returns none if the rule holds. The `missing` workers have been listed already, so it only counts
// them.
pub fn check(rule: Rule, books: Books, names: Names, missing: Set<Text>) -> Finding? {
  claim if result is none { adds_up(rule, books) }

  unchecked = Finding { text: "can't check `{rule.written}`, as some of its cells can't be read" }
  details = match rule.check {
    :same(columns) => different_texts(books, columns) else return unchecked
    :balance(balance) => mismatches(books, balance, names, missing) else return unchecked
  }

  if details.is_empty() { none } else { Finding { text: "`{rule.written}` doesn't hold", details } }
}

// Calls `visit` with each row of a table, which may be `payable`.
fn each_row(books: Books, table: Str, visit: fn(Row)) {
  left_out =
    Set.of(if table == contracts.payable { books.workers(contracts.exceptions) } else { [] })
  for row in books.rows(contracts.stored_table(table)) {
    if not left_out.has(row.worker) { visit(row) }
  }
}

fn position_of(books: Books, table: Str, field: Field) -> Size {
  Layout(books.contract, contracts.stored_table(table)).position_of(field)
}

data Sighting { first_place: Text, count: Int = 0 }

// Describes each text in the columns, unless they're all the same. Returns none if a cell can't be
// read.
fn different_texts(books: Books, columns: [Column]) -> List<Text>? {
  var sightings = Map<Text, Sighting>(), is_readable = true
  for column in columns {
    at = position_of(books, column.table, Field { name: column.name })
    each_row(books, column.table, row => {
      if row.cells[at] is :text(text) {
        sightings.get_or_insert_by(text, () => Sighting { first_place: row.place() }).count += 1
      } else {
        is_readable = false
      }
    })
  }

  if not is_readable { return none }
  if sightings.size <= 1 { return [] }
  sightings.map(
    (text, seen) => "`{text}` in {seen.count.with_noun("cell", "cells")}, from {seen.first_place}"
  )
}

// Describes each way in which the two sides disagree. Returns none if a cell can't be read.
fn mismatches(books: Books, balance: Balance, names: Names, missing: Set<Text>) -> List<Text>? {
  claim (result is some(listed) and listed.is_empty()) == is_balanced(balance, books)

  left = try side(books, balance.left, balance.decimals)
  right = try side(books, balance.right, balance.decimals)
  if balance.scope is :total {
    found = sums.compare_totals(left, balance.comparison, right) else return []
    return [describe(found, balance.decimals)]
  }

  by_worker = sums.compare_each(left, balance.comparison, right)
  var lines = List<Text>()
  for worker, found in by_worker {
    if not missing.has(worker) {
      lines.push("{names.of(worker)}: {describe(found, balance.decimals)}")
    }
  }

  unlisted = by_worker.size - lines.size
  if unlisted > 0 { lines.push("{unlisted} of the missing workers") }
  lines
}

fn describe(found: Mismatch, decimals: amounts.Decimals) -> Text {
  gap = amounts.show((found.left - found.right).abs(), decimals)
  "{amounts.show(found.left, decimals)} against {amounts.show(found.right, decimals)}, a difference of {gap}"
}

fn side(books: Books, terms: [Term], decimals: amounts.Decimals) -> Side? {
  var sum = Side { entries: [] }
  for term in terms {
    sign = if term.is_subtracted { -1 } else { 1 }
    if term.quantity is :number(units) { sum.constant += sign * units }
    for entry in take (try entries(books, term.quantity, decimals)) {
      sum.entries.push(Entry { worker: entry.worker, units: sign * entry.units })
    }
  }

  sum
}

// Returns each row's part in a quantity, or none if a cell can't be read.
fn entries(books: Books, quantity: Quantity, decimals: amounts.Decimals) -> List<Entry>? {
  var parts = List<Entry>(), is_readable = true
  match quantity {
    :number(_) => {}
    :rows(table) =>
      each_row(books, table, row => parts.push(Entry { worker: row.worker, units: 1 }))
    :workers(table) => {
      var workers = Set<Text>()
      each_row(books, table, row => { workers.add(row.worker) })
      parts = workers.map(worker => Entry { worker, units: 1 })
    }
    :column(column) => {
      at = position_of(books, column.table, Field { name: column.name, decimals })
      each_row(books, column.table, row => {
        if row.cells[at] is :amount(units) {
          parts.push(Entry { worker: row.worker, units })
        } else {
          is_readable = false
        }
      })
    }
  }

  if is_readable { parts } else { none }
}
