// The names by which a contract finds its files, such as out/slips.csv or sheets/line-*.csv.
import ./meaning

// Files in one folder, which is "" for the working folder. With no `suffix`, `prefix` is the whole
// name. Otherwise they're what comes before and after the *.
pub data Pattern { folder: Text, prefix: Text, suffix: Text? }

// Returns none if `text` could leave the working folder, names something hidden, or has a * that
// isn't the only one and in the last name.
pub fn parse(text: Str) -> Pattern? {
  if text.split('/').any(name => name.is_empty() or name.starts_with(".")) { return none }
  if text.count("*") > 1 or text.chars.any(c => c.is_unsafe_to_print()) { return none }

  (before_slash, after_slash) = text.cut_last('/')
  (folder, name) = if after_slash is some(last) { (before_slash, last) } else { ("", text) }
  if folder.contains("*") { return none }

  (prefix, suffix) = name.cut('*')
  Pattern { folder, prefix, suffix }
}

// Whether a file with this name in the pattern's folder is one of its files. As in a shell, a *
// skips hidden files, such as an editor's.
pub fn Pattern.matches(self, name: Str) -> Bool {
  suffix = @suffix else return name == @prefix
  name.size >= @prefix.size + suffix.size
    and name.starts_with(@prefix)
    and name.ends_with(suffix)
    and not name.starts_with(".")
}

// Whether some file could match both, and so be counted twice, or be both an input and an output.
pub fn Pattern.overlaps(self, other: Pattern) -> Bool {
  claim every name: Text {
    if @folder == other.folder and @matches(name) and other.matches(name) { result }
  }

  if @folder != other.folder { return false }
  suffix = @suffix else return other.matches(@prefix)
  other_suffix = other.suffix else return @matches(other.prefix)
  (@prefix.starts_with(other.prefix) or other.prefix.starts_with(@prefix))
    and (suffix.ends_with(other_suffix) or other_suffix.ends_with(suffix))
}

// Returns the path, from the working folder, of a name in the pattern's folder.
pub fn Pattern.path_of(self, name: Str) -> Text {
  if @folder.is_empty() { "{name}" } else { "{@folder}/{name}" }
}

// Returns the name that has `part` in place of any *. A name can't have a /, so each is written
// as -, and two parts may get the same name.
fn Pattern.name_for(self, part: Str) -> Text {
  if @suffix is some(suffix) { "{@prefix}{part.replace("/", "-")}{suffix}" } else { @prefix }
}

pub fn Pattern.path_for(self, part: Str) -> Text {
  claim result.bytes == meaning.document_path(self, part)

  @path_of(@name_for(part))
}

// Whether one of the pattern's files could have `part` in place of the *.
pub fn Pattern.can_hold(self, part: Str) -> Bool {
  not part.bytes.has(0) and @matches(@name_for(part))
}

pub fn Pattern.written(self) -> Text { @path_for("*") }

fn valid(text: Str) -> Pattern { parse(text) else panic("the test's pattern is valid") }

test "a pattern is shown as it was written" {
  text = each("slips.csv", "a/b/pay slips.csv", "sheets/line-*.csv", "*")
  expect valid(text).written() == text
}

test "a pattern stays among the working folder's visible files" {
  text = each("", "/etc/passwd", "../a", "a/../b", "a//b", "a/", ".addup/a", "*/a", "a*b*", "a\tb")
  expect parse(text) is none
}

test "a * stands for any part of a visible name" {
  expect valid("line-*.csv").matches(each("line-3.csv", "line-.csv"))
  expect not valid("line-*.csv").matches(each("line-3.csv.bak", "old-line-3.csv"))
  expect not valid("*.csv").matches(".draft.csv")
  expect not valid("ab*ba").matches("aba")
}

test "each / in place of the * is written as -, and the folders stay as they are" {
  expect valid("out/jan/slip-*.pdf").path_for("3/B/07") == "out/jan/slip-3-B-07.pdf"
}

test "a * can't hold what no name can have, or what would hide the file" {
  expect valid("slip-*.pdf").can_hold(each("007", "A 12", ".5", "*", "A/12", "../5"))
  expect valid("*.pdf").can_hold(each("A/12", "/.5"))
  expect not valid("*.pdf").can_hold(each(".5", "./5", "../5", "1\u{0}"))
}

test "patterns overlap only if one file could match both" {
  expect valid("out/*.csv").overlaps(valid(each("out/slips.csv", "out/slips-*")))
  expect not valid("out/slips-*.csv")
    .overlaps(valid(each("out/bank-*.csv", "slips-1.csv", "out/*.pdf")))
}
