// The reasons why a run is refused.

// `details` are the lines that are listed below `text`, such as each worker who breaks a rule.
pub data Finding { text: Text, details: List<Text> = [] }

pub fn about_file(path: Str, problem: Str) -> Finding { Finding { text: "{path}: {problem}" } }

pub fn Finding.lines(self) -> List<Text> { [@text] + @details.map(detail => "  {detail}") }

// Why the program can't be run at all.
pub data Obstacle { message: Text, found: List<Finding> = [] }
