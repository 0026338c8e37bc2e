// The reasons why a run is refused.

// `details` are the lines that are listed below `text`, such as each worker who breaks a rule.
// It `is_pending` if all that it says is that some workers' documents don't exist yet.
pub data Finding { text: Text, details: List<Text> = [], is_pending: Bool = false }

pub fn about_file(path: Str, problem: Str) -> Finding { Finding { text: "{path}: {problem}" } }

// The number is followed by a name or a colon or a comma, so a line for 12 won't do for 1.
pub spec fn is_line_for(line: [u8], worker: [u8]) -> Bool {
  line.starts_with(worker + " (")
    or line.starts_with(worker + ",")
    or line.starts_with(worker + ":")
}

// Whether one of these lines begins with the worker's number, after any indent.
pub spec fn names_worker(lines: [Text], worker: Text) -> Bool {
  any line in lines {
    is_line_for(line, worker) or is_line_for(line, "  " + worker)
  }
}

pub spec fn is_about(found: [Finding], path: [u8]) -> Bool {
  any finding in found { finding.text.starts_with(path + ": ") }
}

// Whether one of the findings says this of the file.
pub spec fn says_of_file(found: [Finding], path: [u8], problem: [u8]) -> Bool {
  any finding in found { finding.text == path + ": " + problem }
}

pub spec fn includes(found: [Finding], part: [Finding]) -> Bool {
  every finding in part { found.has(finding) }
}

// Why the program can't be run at all.
pub data Obstacle { message: Text, found: List<Finding> = [] }
