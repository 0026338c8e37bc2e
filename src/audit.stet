// Checks the books against the contract, and says who and what is wrong.
import ./books { Books, Names, Records }
import ./checks
import ./contracts { exceptions, sheets, slips }
import ./findings { Finding }
import ./meaning
import ./roster { Gaps }
import ./tables { Row }

spec fn rows_for(worker: Text, rows: [Row]) -> Int { rows.count(row => row.worker == worker) }

// Whoever has a time sheet has exactly one slip or exception, and nobody else has any.
pub spec fn accounts_for_everyone(records: Records) -> Bool {
  every worker: Text {
    rows_for(worker, records.rows(slips)) + rows_for(worker, records.rows(exceptions))
      == if rows_for(worker, records.rows(sheets)) > 0 { 1 } else { 0 }
  }
}

pub spec fn adds_up(records: Records) -> Bool {
  accounts_for_everyone(records)
    and every rule in records.contract.rules { meaning.holds(records, rule) }
}

pub fn check(books: Books) -> List<Finding> {
  claim result.is_empty() == adds_up(books.records())

  gaps = find_gaps(books)
  (names, missing) = (books.names(), Set.of(gaps.missing))
  describe_gaps(books, names, gaps) + check_rules(books, names, missing)
}

fn find_gaps(books: Books) -> Gaps {
  claim result.is_empty() == accounts_for_everyone(books.records())

  (worked, accounted) = (books.workers(sheets), books.workers(slips) + books.workers(exceptions))
  spec records = books.records()
  prove every worker: Text {
    worked.has(worker) == (rows_for(worker, records.rows(sheets)) > 0)
  }

  prove every worker: Text {
    roster.times(worker, accounted)
      == rows_for(worker, records.rows(slips)) + rows_for(worker, records.rows(exceptions))
  }

  roster.find_gaps(worked, accounted)
}

fn check_rules(books: Books, names: Names, missing: Set<Text>) -> List<Finding> {
  claim result.is_empty()
    == every rule in books.contract.rules { meaning.holds(books.records(), rule) }

  books.contract.rules.filter_map(rule => checks.check(rule, books, names, missing))
}

fn describe_gaps(books: Books, names: Names, gaps: Gaps) -> List<Finding> {
  claim result.is_empty() == gaps.is_empty()

  var found = List<Finding>()
  if not gaps.missing.is_empty() { found.push(describe_missing(books, names, gaps.missing)) }
  if not gaps.repeated.is_empty() {
    found.push(locate(books, names, gaps.repeated, "with more than one slip or exception"))
  }

  if not gaps.unknown.is_empty() {
    found.push(locate(books, names, gaps.unknown, "not on the time sheets"))
  }

  found
}

// Lists the missing workers by time sheet, so that a sewing line that was skipped stands out.
fn describe_missing(books: Books, names: Names, workers: [Text]) -> Finding {
  missing = Set.of(workers)
  var first_lines = Map<Text, Map<Text, Int>>()
  for row in books.rows(sheets) {
    _ = first_lines.get_or_insert(row.file, Map()).get_or_insert(row.worker, row.line)
  }

  var details = List<Text>()
  for file, by_worker in first_lines {
    listed = by_worker.filter_map((worker, line) => {
      if missing.has(worker) { some("  {names.of(worker)}, at {file}:{line}") } else { none }
    })

    if listed.is_empty() { continue }
    share = if listed.size == by_worker.size {
      "everyone"
    } else {
      "{listed.size} of the {by_worker.size}"
    }

    details.push("{share} in {file}:")
    details.append(listed)
  }

  Finding { text: "{count_workers(workers.size)} with no slip and no exception", details }
}

// Lists each of these workers with the slips and exceptions that have their number.
fn locate(books: Books, names: Names, workers: [Text], problem: Str) -> Finding {
  var places = Map.of(workers, worker => (worker, List<Text>()))
  for table in [slips, exceptions] {
    for row in books.rows(table) {
      if edit places.get(row.worker) is some(list) { list.push(row.place()) }
    }
  }

  Finding {
    text: "{count_workers(workers.size)} {problem}",
    details: places.map((worker, list) => "{names.of(worker)}, at {list.join(" and ")}"),
  }
}

fn count_workers(count: Int) -> Text { count.with_noun("worker", "workers") }
