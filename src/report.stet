// What the clerks read at the end of a run.
import codec
import printf
import sha256
import ./books { Books }
import ./contracts { exceptions, sheets, slips }
import ./findings { Finding }
import ./workspace { Capture }

// A name or a cell could hold a line break or a terminal's escape, and so pass for a line of ours.
fn join_safely(lines: [Text]) -> Text {
  lines.map(line => printf.replace_control_chars(line) + "\n").join("")
}

pub fn refusal(headline: Str, found: [Finding]) -> Text {
  join_safely(["{headline}"] + found.flat_map(finding => finding.lines()).map(line => "  {line}"))
}

// Lists the exceptions by name, since those workers get no slip although the run adds up.
pub fn acceptance(books: Books) -> Text {
  names = books.names()
  workers = Set.of(books.workers(sheets)).size.with_noun("worker", "workers")
  slip_count = books.rows(slips).size.with_noun("slip", "slips")
  excused = books.rows(exceptions)
  join_safely(
    ["ACCEPTED: {workers}, {slip_count}, {excused.size.with_noun("exception", "exceptions")}"]
      + excused.map(row => "  no slip for {names.of(row.worker)}, as declared at {row.place()}")
      + books.contract.rules.map(rule => "  `{rule.written}` holds")
  )
}

// Ties a release to the exact records that went in and came out.
pub fn checksums(inputs: [Capture], outputs: [Capture]) -> Text {
  join_safely(
    ["", "SHA-256 of the inputs:"]
      + inputs.map(checksum_line)
      + ["", "SHA-256 of the outputs:"]
      + outputs.map(checksum_line)
  )
}

fn checksum_line(capture: Capture) -> Text {
  "{codec.hex(sha256.sha256(capture.file.bytes))}  {capture.file.path}"
}

pub fn released_to(folder: Str) -> Text { join_safely(["Released to {folder}"]) }
