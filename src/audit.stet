// Checks the books against the contract, and says who and what is wrong.
import ./books { Books, Names, Records }
import ./checks
import ./contracts { exceptions, sheets, slips }
import ./findings { Finding, names_worker }
import ./meaning
import ./roster { Gaps }
import ./tables { Row }

spec fn rows_for(worker: Text, rows: [Row]) -> Int { rows.count(row => row.worker == worker) }

// Whoever has a time sheet has exactly one slip or exception, and nobody else has any.
pub spec fn accounts_for_everyone(records: Records) -> Bool {
  every worker: Text {
    rows_for(worker, records.rows(slips)) + rows_for(worker, records.rows(exceptions))
      == if rows_for(worker, records.rows(sheets)) > 0 { 1 } else { 0 }
  }
}

pub spec fn adds_up(records: Records) -> Bool {
  accounts_for_everyone(records)
    and every rule in records.contract.rules { meaning.holds(records, rule) }
}

// Whether the worker is named under a heading that ends with this problem.
spec fn is_listed(found: [Finding], worker: Text, problem: [u8]) -> Bool {
  any finding in found {
    finding.text.ends_with(problem) and names_worker(finding.details, worker)
  }
}

// Each worker who is left out, paid twice or a stranger is named, under the heading that says so.
pub spec fn names_everyone(found: [Finding], records: Records) -> Bool {
  every worker: Text {
    has_worked = rows_for(worker, records.rows(sheets)) > 0
    times = rows_for(worker, records.rows(slips)) + rows_for(worker, records.rows(exceptions))
    (if has_worked and times == 0 { is_listed(found, worker, "with no slip and no exception") })
      and (if times > 1 {
        is_listed(found, worker, "with more than one slip or exception")
      })
      and (if times > 0 and not has_worked { is_listed(found, worker, "not on the time sheets") })
  }
}

// Each rule that's broken is quoted, with the workers who break it. Those with no slip and no
// exception are left to `names_everyone`.
pub spec fn names_every_rule(found: [Finding], records: Records) -> Bool {
  every rule in records.contract.rules {
    meaning.holds(records, rule) or any finding in found { checks.explains(finding, rule, records) }
  }
}

// The findings have a shortfall just if some worker lacks a document.
spec fn shows_shortfall(found: [Finding], records: Records) -> Bool {
  (any finding in found { finding.shortfall is not :nothing })
    == any rule in records.contract.rules { meaning.has_worker_lacking(records, rule) }
}

pub fn check(books: Books) -> List<Finding> {
  claim result.is_empty() == adds_up(books.records())
  claim names_everyone(result, books.records())
  claim names_every_rule(result, books.records())
  claim shows_shortfall(result, books.records())

  gaps = find_gaps(books)
  (names, missing) = (books.names(), Set.of(gaps.missing))
  describe_gaps(books, names, gaps) + check_rules(books, names, missing)
}

fn find_gaps(books: Books) -> Gaps {
  claim result.is_empty() == accounts_for_everyone(books.records())
  claim every worker: Text {
    has_worked = rows_for(worker, books.records().rows(sheets)) > 0
    times = rows_for(worker, books.records().rows(slips))
      + rows_for(worker, books.records().rows(exceptions))
    result.missing.has(worker) == (has_worked and times == 0)
      and result.repeated.has(worker) == (times > 1)
      and result.unknown.has(worker) == (times > 0 and not has_worked)
  }

  (worked, accounted) = (books.workers(sheets), books.workers(slips) + books.workers(exceptions))
  spec records = books.records()
  prove every worker: Text {
    worked.has(worker) == (rows_for(worker, records.rows(sheets)) > 0)
  }

  prove every worker: Text {
    roster.times(worker, accounted)
      == rows_for(worker, records.rows(slips)) + rows_for(worker, records.rows(exceptions))
  }

  roster.find_gaps(worked, accounted)
}

fn check_rules(books: Books, names: Names, missing: Set<Text>) -> List<Finding> {
  proved require every worker in missing { meaning.is_left_out(books.records(), worker) }
  claim names_every_rule(result, books.records())
  claim shows_shortfall(result, books.records())
  claim result.is_empty()
    == every rule in books.contract.rules { meaning.holds(books.records(), rule) }

  books.contract.rules.filter_map(rule => checks.check(rule, books, names, missing))
}

fn describe_gaps(books: Books, names: Names, gaps: Gaps) -> List<Finding> {
  claim result.is_empty() == gaps.is_empty()
  claim every finding in result { finding.shortfall is :nothing }
  claim every worker in gaps.missing {
    if rows_for(worker, books.records().rows(sheets)) > 0 {
      is_listed(result, worker, "with no slip and no exception")
    }
  }

  claim every worker in gaps.repeated {
    is_listed(result, worker, "with more than one slip or exception")
  }

  claim every worker in gaps.unknown { is_listed(result, worker, "not on the time sheets") }

  var found = List<Finding>()
  if not gaps.missing.is_empty() { found.push(describe_missing(books, names, gaps.missing)) }
  if not gaps.repeated.is_empty() {
    found.push(locate(books, names, gaps.repeated, "with more than one slip or exception"))
  }

  if not gaps.unknown.is_empty() {
    found.push(locate(books, names, gaps.unknown, "not on the time sheets"))
  }

  found
}

// Lists the missing workers by time sheet, so that a sewing line that was skipped stands out.
fn describe_missing(books: Books, names: Names, workers: [Text]) -> Finding {
  claim result.text.ends_with("with no slip and no exception")
  claim every row in books.records().rows(sheets) {
    if workers.has(row.worker) { names_worker(result.details, row.worker) }
  }

  missing = Set.of(workers)
  var first_lines = Map<Text, Map<Text, Int>>()
  rows = books.rows(sheets)
  for at, row in rows {
    invariant every done in rows[..at] {
      first_lines.get(done.file) is some(lines) and lines.has(done.worker)
    }

    _ = first_lines.get_or_insert(row.file, Map()).get_or_insert(row.worker, row.line)
  }

  var details = List<Text>()
  for file, by_worker in first_lines {
    invariant every done, lines in first_lines {
      _rest.has(done) or every worker, _ in lines {
        if missing.has(worker) { names_worker(details, worker) }
      }
    }

    details.append(missing_from_sheet(file, by_worker, names, missing))
  }

  Finding { text: "{count_workers(workers.size)} with no slip and no exception", details }
}

// `first_lines` has the line on which each of the time sheet's workers first appears.
fn missing_from_sheet(
  file: Str,
  first_lines: Map<Text, Int>,
  names: Names,
  missing: Set<Text>,
) -> List<Text> {
  claim every worker, _ in first_lines {
    if missing.has(worker) { names_worker(result, worker) }
  }

  var listed = List<Text>()
  for worker, line in first_lines {
    invariant every done, _ in first_lines {
      _rest.has(done) or not missing.has(done) or names_worker(listed, done)
    }

    if missing.has(worker) { listed.push("  {names.of(worker)}, at {file}:{line}") }
  }

  if listed.is_empty() { return [] }
  share = if listed.size == first_lines.size {
    "everyone"
  } else {
    "{listed.size} of the {first_lines.size}"
  }

  ["{share} in {file}:"] + listed
}

// Lists each of these workers with the slips and exceptions that have their number.
fn locate(books: Books, names: Names, workers: [Text], problem: Str) -> Finding {
  claim result.text.ends_with(problem)
  claim every worker in workers { names_worker(result.details, worker) }

  var places = Map.of(workers, worker => (worker, List<Text>()))
  for table in [slips, exceptions] {
    for row in books.rows(table) {
      if edit places.get(row.worker) is some(list) { list.push(row.place()) }
    }
  }

  Finding {
    text: "{count_workers(workers.size)} {problem}",
    details: places.map((worker, list) => "{names.of(worker)}, at {list.join(" and ")}"),
  }
}

fn count_workers(count: Int) -> Text { count.with_noun("worker", "workers") }
