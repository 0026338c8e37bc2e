// Works out one of the contract's rules on the books.
import ./amounts
import ./books { Books, Names, Records }
import ./contracts { Balance, Column, Documents, Quantity, Rule, Term }
import ./documents
import ./findings { Finding, Shortfall, names_worker }
import ./meaning { has_row_for }
import ./sums { Entry, Mismatch, Side }
import ./tables { Cell, Field, Row }

// Whether the finding quotes the rule, and names all who break an `each` or lack a document of
// their own, apart from those who have no slip and no exception, or whose own cells an `each` can't
// read.
pub spec fn explains(finding: Finding, rule: Rule, records: Records) -> Bool {
  quoted = "`" + rule.written + "`"
  (finding.text.starts_with(quoted) or finding.text.starts_with("can't check " + quoted))
    and match rule.check {
      :balance(balance) => names_breakers(finding.details, balance, records)
      :documents(wanted) => names_lacking(finding.details, wanted, records)
      :same(_) => true
    }
}

spec fn names_lacking(lines: [Text], wanted: Documents, records: Records) -> Bool {
  every row in meaning.rows_of(records, wanted.table) {
    (meaning.has_document(records, wanted, row.worker)
        and not meaning.has_name_clash(records, wanted, row.worker))
      or meaning.is_left_out(records, row.worker)
      or names_worker(lines, row.worker)
  }
}

spec fn names_breakers(lines: [Text], balance: Balance, records: Records) -> Bool {
  balance.scope is :total or every worker: Text {
    if meaning.can_compare_for(records, balance, worker)
        and meaning.is_broken_for(records, balance, worker) {
      meaning.is_left_out(records, worker) or names_worker(lines, worker)
    }
  }
}

// Returns none if the rule holds. The `missing` workers have been listed already, so it only counts
// them.
pub fn check(rule: Rule, books: Books, names: Names, missing: Set<Text>) -> Finding? {
  proved require every worker in missing { meaning.is_left_out(books.records(), worker) }
  claim (result is none) == meaning.holds(books.records(), rule)
  claim if result is some(finding) { explains(finding, rule, books.records()) }
  claim (result is some(finding) and finding.shortfall is not :nothing)
    == meaning.has_worker_lacking(books.records(), rule)

  unchecked = Finding { text: "can't check `{rule.written}`, as some of its cells can't be read" }
  var shortfall = Shortfall.nothing
  details = match rule.check {
    :same(columns) => different_texts(books, columns) else return unchecked
    :balance(balance) => mismatches(books, balance, names, missing) else return unchecked
    :documents(wanted) => {
      faults = documents.find_faults(books, wanted, workers_of(books, wanted.table))
      shortfall = faults.shortfall(wanted)
      faults.describe(wanted, names, missing)
    }
  }

  if details.is_empty() {
    none
  } else {
    Finding { text: "`{rule.written}` doesn't hold", details, shortfall }
  }
}

// Returns the rows of a table, which may be `payable`.
fn rows_of(books: Books, table: Str) -> List<read Row> {
  from books
  claim result == meaning.rows_of(books.records(), table)

  left_out =
    Set.of(if table == contracts.payable { books.workers(contracts.exceptions) } else { [] })
  stored = books.rows(contracts.stored_table(table))
  var rows = List<read Row>()
  rows.reserve(stored.size)
  for at, row in stored {
    invariant rows == stored[..at].filter(each => not left_out.has(each.worker))

    if not left_out.has(row.worker) { rows.push(row) }
  }

  rows
}

// Returns a table's different workers, in the order of their first rows.
fn workers_of(books: Books, table: Str) -> List<Text> {
  claim every worker: Text {
    result.has(worker) == has_row_for(meaning.rows_of(books.records(), table), worker)
  }

  Set.of(rows_of(books, table).map(row => row.worker)).keys()
}

fn position_of(books: Books, table: Str, field: Field) -> Size {
  books.position_of(contracts.stored_table(table), field)
}

data Sighting { first_place: Text, count: Int = 0 }

spec fn has_texts_of(sightings: Map<Text, Sighting>, cells: [Cell]) -> Bool {
  (every cell in cells { cell is :text(text) and sightings.has(text) })
    and every text, _ in sightings {
      any cell in cells { cell is :text(other) and other == text }
    }
}

// Describes each text in the columns, unless they're all the same. Returns none if a cell can't be
// read.
fn different_texts(books: Books, columns: [Column]) -> List<Text>? {
  spec records = books.records()
  claim (result is some(listed) and listed.is_empty())
    == meaning.are_all_same(meaning.cells_in(records, columns))

  var sightings = Map<Text, Sighting>()
  for done, column in columns {
    spec earlier = meaning.cells_in(records, columns[..done])

    invariant has_texts_of(sightings, earlier)

    at = position_of(books, column.table, Field { name: column.name })
    rows = rows_of(books, column.table)
    spec cells =
      meaning.rows_of(records, column.table).map(row => meaning.cell_of(records, column, none, row))
    for index, row in rows {
      invariant has_texts_of(sightings, meaning.cells_in(records, columns[..done]) + cells[..index])

      :text(text) = row.cells[at] else return none
      sightings.get_or_insert_by(text, () => Sighting { first_place: row.place() }).count += 1
    }
  }

  if sightings.size <= 1 { return [] }
  spec texts = sightings.keys()
  prove texts[0] != texts[1] and sightings.has(texts[0]) and sightings.has(texts[1])
  sightings.map(
    (text, seen) => "`{text}` in {seen.count.with_noun("cell", "cells")}, from {seen.first_place}"
  )
}

// Describes each way in which the two sides disagree. Returns none if a cell can't be read, and
// nothing else is known to be wrong.
fn mismatches(books: Books, balance: Balance, names: Names, missing: Set<Text>) -> List<Text>? {
  proved require every worker in missing { meaning.is_left_out(books.records(), worker) }
  claim (result is some(listed) and listed.is_empty())
    == meaning.is_balanced(books.records(), balance)
  claim if result is none { not meaning.can_compare(books.records(), balance) }
  claim names_breakers(result else [], balance, books.records())

  unreadable = unreadable_workers(books, balance)
  left = side(books, balance.left, balance.decimals)
  right = side(books, balance.right, balance.decimals)
  if balance.scope is :total {
    if not unreadable.is_empty() { return none }
    found = sums.compare_totals(left, balance.comparison, right) else return []
    return [describe(found, balance.decimals)]
  }

  var by_worker = sums.compare_each(left, balance.comparison, right)
  by_worker.retain((worker, _) => not unreadable.has(worker))
  lines = names.list_faults(by_worker, missing, found => describe(found, balance.decimals))
  if unreadable.is_empty() { return lines }
  if lines.is_empty() { return none }
  count = unreadable.size.with_noun("worker", "workers")
  lines + ["{count} can't be checked, as some of their cells can't be read"]
}

// Returns the workers who have a cell that the rule needs, and that can't be read.
fn unreadable_workers(books: Books, balance: Balance) -> Set<Text> {
  spec records = books.records()
  claim result.is_empty() == meaning.can_compare(records, balance)
  claim every worker: Text {
    result.has(worker) == not meaning.can_compare_for(records, balance, worker)
  }

  Set.of(balance.terms().flat_map(term => unreadable_in(books, term.quantity, balance.decimals)))
}

fn unreadable_in(books: Books, quantity: Quantity, decimals: amounts.Decimals) -> List<Text> {
  spec records = books.records()
  claim result.is_empty() == meaning.is_readable(records, quantity, decimals)
  claim every worker: Text {
    result.has(worker) == meaning.is_unreadable_for(records, quantity, decimals, worker)
  }

  :column(column) = quantity else return []
  at = position_of(books, column.table, Field { name: column.name, decimals })
  rows_of(books, column.table).filter(row => row.cells[at] is not :amount(_)).map(row => row.worker)
}

fn describe(found: Mismatch, decimals: amounts.Decimals) -> Text {
  gap = amounts.show((found.left - found.right).abs(), decimals)
  "{amounts.show(found.left, decimals)} against {amounts.show(found.right, decimals)}, a difference of {gap}"
}

// A cell that can't be read adds nothing, so the sums of `unreadable_workers` mean nothing.
fn side(books: Books, terms: [Term], decimals: amounts.Decimals) -> Side {
  spec records = books.records()
  claim is_side_of(records, terms, decimals, result)

  var sum = Side { entries: [] }
  for at, term in terms {
    invariant is_side_of(records, terms[..at], decimals, sum)

    sum.add(part(books, term.quantity, decimals), term.is_subtracted)
  }

  sum
}

spec fn is_side_of(records: Records, terms: [Term], decimals: amounts.Decimals, sum: Side) -> Bool {
  sums.exact_total(sum) == meaning.total_sum(records, terms, decimals) and every worker: Text {
    sums.worker_sum(sum, worker) == meaning.worker_sum(records, terms, decimals, worker)
      and sums.has_worker(sum.entries, worker) == meaning.mentions(records, terms, worker)
  }
}

// Returns one quantity as a sum.
fn part(books: Books, quantity: Quantity, decimals: amounts.Decimals) -> Side {
  spec records = books.records()
  claim sums.exact_total(result) == meaning.total_of(records, quantity, decimals)
  claim every worker: Text {
    sums.worker_sum(result, worker) == meaning.share_of(records, quantity, decimals, worker)
  }

  claim every worker: Text {
    sums.has_worker(result.entries, worker) == meaning.involves(records, quantity, worker)
  }

  match quantity {
    :number(units) => Side { entries: [], constant: units }
    :rows(table) => Side {
      entries: rows_of(books, table).map(row => Entry { worker: row.worker, units: 1 }),
    }
    :workers(table) => Side { entries: one_for_each_worker(rows_of(books, table)) }
    :column(column) => Side { entries: amounts_in(books, column, decimals) }
  }
}

fn one_for_each_worker(rows: [read Row]) -> List<Entry> {
  claim result.sum(entry => entry.units) == meaning.different_workers(rows)
  claim every worker: Text { sums.has_worker(result, worker) == has_row_for(rows, worker) }
  claim every worker: Text {
    sums.exact_share(result, worker) == if has_row_for(rows, worker) { 1 } else { 0 }
  }

  var seen = Set<Text>(), entries = List<Entry>()
  for at, row in rows {
    invariant entries.sum(entry => entry.units) == meaning.different_workers(rows[..at])
    invariant every worker: Text { seen.has(worker) == has_row_for(rows[..at], worker) }
    invariant every worker: Text { seen.has(worker) == sums.has_worker(entries, worker) }
    invariant every worker: Text {
      sums.exact_share(entries, worker) == if seen.has(worker) { 1 } else { 0 }
    }

    if seen.add(row.worker) { entries.push(Entry { worker: row.worker, units: 1 }) }
  }

  entries
}

fn amounts_in(books: Books, column: Column, decimals: amounts.Decimals) -> List<Entry> {
  spec records = books.records()
  spec rows = meaning.rows_of(records, column.table)
  claim result.size == rows.size and every i, row in rows {
    result[i].worker == row.worker
      and result[i].units == meaning.units_in(meaning.cell_of(records, column, decimals, row))
  }

  at = position_of(books, column.table, Field { name: column.name, decimals })
  rows_of(books, column.table).map(row => Entry {
    worker: row.worker,
    units: if row.cells[at] is :amount(units) { units } else { 0 },
  })
}
