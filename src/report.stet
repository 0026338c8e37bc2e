// What the clerks read at the end of a run.
import printf
import ./books { Books }
import ./contracts { Contract, exceptions, sheets, slips }
import ./findings { Finding }

// A name or a cell could hold a line break or a terminal's escape, and so pass for a line of ours.
fn join_safely(lines: [Text]) -> Text {
  lines.map(line => printf.replace_control_chars(line) + "\n").join("")
}

pub fn refusal(headline: Str, found: [Finding]) -> Text {
  join_safely(["{headline}"] + found.flat_map(finding => finding.lines()).map(line => "  {line}"))
}

// Lists the exceptions by name, since those workers get no slip although the run adds up.
pub fn acceptance(contract: Contract, books: Books) -> Text {
  names = books.names()
  workers = Set.of(books.workers(sheets)).size.with_noun("worker", "workers")
  slip_count = books.rows(slips).size.with_noun("slip", "slips")
  excused = books.rows(exceptions)
  join_safely(
    ["ACCEPTED: {workers}, {slip_count}, {excused.size.with_noun("exception", "exceptions")}"]
      + excused.map(row => "  no slip for {names.of(row.worker)}, as declared at {row.place()}")
      + contract.rules.map(rule => "  `{rule.written}` holds")
  )
}
