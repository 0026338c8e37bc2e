// What the clerks read at the end of a run.
import codec
import printf
import sha256
import ./books { Books }
import ./contracts { exceptions, sheets, slips }
import ./findings { Finding }
import ./workspace { Capture }

// A name or a cell could hold a line break or a terminal's escape, and so pass for a line of ours.
fn printed_line(indent: Str, text: Str) -> Text {
  claim result == indent + text + "\n" or text.chars.remaining().any(c => c.is_unsafe_to_print())

  "{indent}{printf.replace_control_chars(text)}\n"
}

fn join_safely(lines: [Text]) -> Text { lines.map(line => printed_line("", line)).join("") }

pub fn refusal(headline: Str, found: [Finding]) -> Text {
  // Every line of every finding is in the report, however many there are.
  claim every finding in found { result.contains(printed_line("  ", finding.text)) }
  claim every finding in found {
    every detail in finding.details { result.contains(printed_line("    ", detail)) }
  }

  var report = printed_line("", headline)
  for finding in found { add_part(edit report, describe(finding)) }

  report
}

fn describe(finding: Finding) -> Text {
  claim result.contains(printed_line("  ", finding.text))
  claim every detail in finding.details { result.contains(printed_line("    ", detail)) }

  var text = printed_line("  ", finding.text)
  for detail in finding.details { add_part(edit text, printed_line("    ", detail)) }

  text
}

fn add_part(edit text: Text, part: Str) {
  claim text.contains(part)
  claim every line: Text {
    if (old text).contains(line) or part.contains(line) { text.contains(line) }
  }

  text.add(part)
}

// Lists the exceptions by name, since those workers get no slip although the run adds up.
pub fn acceptance(books: Books) -> Text {
  names = books.names()
  workers = Set.of(books.workers(sheets)).size.with_noun("worker", "workers")
  slip_count = books.rows(slips).size.with_noun("slip", "slips")
  excused = books.rows(exceptions)
  join_safely(
    ["ACCEPTED: {workers}, {slip_count}, {excused.size.with_noun("exception", "exceptions")}"]
      + excused.map(row => "  no slip for {names.of(row.worker)}, as declared at {row.place()}")
      + books.contract.rules.map(rule => "  `{rule.written}` holds")
  )
}

// Ties a release to the exact records that went in and came out.
pub fn checksums(inputs: [Capture], outputs: [Capture]) -> Text {
  join_safely(
    ["", "SHA-256 of the inputs:"]
      + inputs.map(checksum_line)
      + ["", "SHA-256 of the outputs:"]
      + outputs.map(checksum_line)
  )
}

fn checksum_line(capture: Capture) -> Text {
  "{codec.hex(sha256.sha256(capture.file.bytes))}  {capture.file.path}"
}

pub fn released_to(folder: Str) -> Text { join_safely(["Released to {folder}"]) }
