const contract_text = """
  input sheets sheet
  input exceptions held
  input staff staff
  output slips slips
  output exceptions excused
  total rows(staff) >= 1
  """

table Kind | allows_line_breaks: Bool {
  sheet    | false
  held     | false
  staff    | true
  slips    | true
  excused  | true
}

// The ways in which a row can be written, under a heading of three columns.
table Written    | text: Str               | has_line_break: Bool {
  plain          | "1,a,b"                 | false
  quoted         | `"1","a,""b""",`        | false
  blank_line     | ""                      | false
  cleared        | ",,"                    | false
  ditto_marks    | "1,\",b\n2,\",b"        | true
  far_dittos     | "1,a,\"\n2,a,b\n3,a,\"" | true
  two_cells      | "1,\"a\r\nb\",\"c\nd\"" | true
  return_only    | "1,\",b\r2,\",b"        | true
  around_number  | "\"1\n\",a,b"           | true
  in_a_blank_row | ",\"\n\","              | true
}

test "just the rows with a line break are refused, each at its first line, where that's a fault" (
  kind: Kind,
  rows: List<Written>,
  is_heading_wrapped: Bool,
  is_windows: Bool,
) {
  ending = if is_windows { "\r\n" } else { "\n" }
  var text = "worker,{if is_heading_wrapped { "\"kind of\nwork\"" } else { "work" }},note{ending}"
  var expected = List<Text>()
  for row in rows + [Written.plain] {
    if row.has_line_break and not kind.allows_line_breaks {
      expected.push("{kind.name}:{text.count("\n") + 1}: has a line break inside a cell")
    }

    text.add(row.text + ending)
  }

  contract = contracts.parse(contract_text) catch e { panic("{e.message}") }
  source = contract.sources.first_where(source => source.pattern.matches(kind.name))
    else panic("the contract names the file")
  reading =
    read_file(contract, Snapshot { source, path: kind.name, bytes: Frozen.of(copy text.bytes) })
  expect reading.found.map(finding => copy finding.text.cut('.').0) == expected
}
