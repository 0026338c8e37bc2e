// The reasons why a run is refused.

pub table Topic | heading: Str {
  program  | "The program"
  files    | "Files"
  missing  | "Workers with no slip and no exception"
  repeated | "Workers who appear more than once among the slips and exceptions"
  unknown  | "Workers who aren't on the time sheets"
  rules    | "Rules that don't hold"
}

// `details` are the lines that are listed below `text`, such as each worker who breaks a rule.
pub data Finding { topic: Topic, text: Text, details: List<Text> = [] }

pub fn about_file(path: Str, problem: Str) -> Finding {
  Finding { topic: :files, text: "{path}: {problem}" }
}
