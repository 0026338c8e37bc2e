// The reasons why a run is refused.

// What a finding, or a whole rejection, has to do with documents that aren't there.
pub type Shortfall =
  | nothing  // No document is lacking.
  | lacking  // One that the contract asks for is missing, stale or empty.
  | pending  // Some workers lack theirs, and nothing else is wrong, so they're worth waiting for.

// `details` are the lines that are listed below `text`, such as each worker who breaks a rule.
// Only the finding of a `document FILE for TABLE` rule has a `shortfall`.
pub data Finding { text: Text, details: List<Text> = [], shortfall: Shortfall = :nothing }

pub fn about_file(path: Str, problem: Str) -> Finding { Finding { text: "{path}: {problem}" } }

// The number is followed by a name or a colon or a comma, so a line for 12 won't do for 1.
pub spec fn is_line_for(line: [u8], worker: [u8]) -> Bool {
  line.starts_with(worker + " (")
    or line.starts_with(worker + ",")
    or line.starts_with(worker + ":")
}

// Whether one of these lines begins with the worker's number, after any indent.
pub spec fn names_worker(lines: [Text], worker: Text) -> Bool {
  any line in lines {
    is_line_for(line, worker) or is_line_for(line, "  " + worker)
  }
}

pub spec fn is_about(found: [Finding], path: [u8]) -> Bool {
  any finding in found { finding.text.starts_with(path + ": ") }
}

// Whether one of the findings says this of the file.
pub spec fn says_of_file(found: [Finding], path: [u8], problem: [u8]) -> Bool {
  any finding in found { finding.text == path + ": " + problem }
}

pub spec fn includes(found: [Finding], part: [Finding]) -> Bool {
  every finding in part { found.has(finding) }
}

// Why the program can't be run at all.
pub data Obstacle { message: Text, found: List<Finding> = [] }
