const contract_text = """
  input sheets sheets.csv
  output slips slips.csv
  output summary summary.csv
  total slips.net = summary.net
  """

// Returns the rows as "line worker cells", and then the findings.
fn read_as(name: Str, bytes: [u8]) -> List<Text> {
  contract = contracts.parse(contract_text) catch e { panic("{e.message}") }
  reading = Layout(contract, name).read("f", bytes)
  reading.rows.map(row => "{row.line} {row.worker} {row.cells.map(describe).join(" ")}")
    + reading.found.map(finding => finding.text)
}

fn describe(cell: Cell) -> Text {
  if cell is :amount(units) { "{units}" } else { "?" }
}

test "a spreadsheet's export is read" {
  text = "\u{feff}net, worker ,name\r\n1.50, 7,\"Akter,\r\nRina\"\r\n,,\r\n\r\n 2 ,8,Lal"
  expect read_as("slips", text) == ["2 7 150", "6 8 200"]
}

test "every kind of space around a heading, a number or an amount is dropped" {
  pad = each(" ", "\t", "\u{a0}", "\u{2009}", "\u{202f}", "\u{3000}")
  expect read_as("slips", "{pad}worker,net{pad}\n{pad}7{pad},{pad}1.50{pad}\n{pad},2\n")
    == ["2 7 150", "f:3: has no worker number"]
}

test "a table needs a worker column only if the contract uses it" {
  expect read_as("summary", "net\n3\n") == ["2  300"]
  expect read_as("slips", "net\n3\n") == ["f: has no column `worker`"]
}

test "a column that's missing or ambiguous doesn't hide the workers" {
  expect read_as("slips", "worker\n7\n") == ["2 7 ?", "f: has no column `net`"]
  expect read_as("slips", "worker,net,net\n7,1,2\n")
    == ["2 7 ?", "f: has more than one column `net`"]
}

test "each damaged row is reported, and the rest are read" {
  expect read_as("slips", "worker,net\n1\n2,1,234.00\n,5\n4,\n5,6\n6,\"7") == [
    "5 4 ?",
    "6 5 600",
    "f:2: has 1 cell, but the heading has 2",
    "f:3: has 3 cells, but the heading has 2",
    "f:4: has no worker number",
    "f:5: net is ``, which isn't a plain number in range, with at most 2 decimals",
    "f:7: a quote isn't closed",
  ]
}

test "a file with no usable heading is reported once" {
  expect read_as("slips", each("", "\n")) == ["f: has no heading row"]
  expect read_as("slips", [0xff, 0xfe, 'w', 0, '\n', '1', '\n']).size == 1
}

test "a damaged file never loses a row silently" (position: u8, new_byte: u8) {
  var bytes = copy "worker,net\n1,2.50\n\"2\",3\n3,4\n".bytes
  bytes[Int(position) % bytes.size] = new_byte
  lines = read_as("slips", bytes)
  expect lines.size == 3 or lines.any(line => line.starts_with("f:"))
}

// How a spreadsheet might write one row, and what it might leave before it.
type Gap = nothing | blank_line | cleared_row

table Note   | cell: Str {
  plain      | "a"
  comma      | `"1,2"`
  quotes     | `"a ""b"""`
  line_break | "\"9,a,9\n9\""
}

type Cents = Int where 0 <= it <= 99_999
data Written { worker: u8, cents: Cents, gap: Gap, note: Note, is_padded: Bool }

test "every row is read back, with its own worker, amount and line" (
  written: List<Written>,
  is_windows: Bool,
  is_reversed: Bool,
) {
  var lines: List<List<Text>> = [["worker", "note", "net"]], expected = List<Text>(), number = 1
  for row in written {
    if row.gap is not :nothing {
      lines.push(if row.gap is :blank_line { [] } else { ["", " ", ""] })
      number += 1
    }

    pad = if row.is_padded { " " } else { "" }
    net = "{pad}{row.cents / 100}.{(row.cents % 100).zero_pad(2)}"
    lines.push(["{pad}{row.worker}{pad}", row.note.cell, net])
    expected.push("{number + 1} {row.worker} {row.cents}")
    number += if row.note is :line_break { 2 } else { 1 }
  }

  text = lines
    .map(cells => (if is_reversed { cells.reversed() } else { cells }).join(","))
    .join(if is_windows { "\r\n" } else { "\n" })
  expect read_as("slips", text) == expected
}

// The ways in which a program that doesn't know CSV's rules can spoil one cell.
table Damage      | cell: [u8] {
  open_quote      | `"Rina`
  lone_quote      | `"`
  inner_quote     | `5" zip`
  after_quote     | `"Rina" Akter`
  comma           | "Akter, Rina"
  carriage_return | "a\rb"
  not_utf8        | [0xe9]
}

type Notes = List<Note> where it.size <= 6

test "a damaged row is reported at its line, and costs no other row" (
  above: Notes,
  damage: Damage,
  below: Notes,
) {
  var bytes = copy "worker,note,net\n".bytes, line = 2, expected = List<Text>(), damaged_line = 0
  for worker, note in above.map(note => some(note)) + [none] + below.map(note => some(note)) {
    if note is some(sound) {
      bytes.extend("{worker},{sound.cell},1\n")
      expected.push("{line} {worker} 100")
    } else {
      bytes.extend(concat(["{worker},", damage.cell, ",1\n"]))
      damaged_line = line
    }

    line += if note == :line_break { 2 } else { 1 }
  }

  lines = read_as("slips", bytes)
  expect lines.first_items(expected.size) == expected and lines.size == expected.size + 1
  expect lines[expected.size].starts_with("f:{damaged_line}: ")
}
