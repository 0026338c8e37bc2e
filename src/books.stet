// All the tables of one run: the records that went in, and those that came out.
import ./contracts { Contract, Source }
import ./findings { Finding, about_file }
import ./tables { Field, Layout, Reading, Row }

// A file's contents at one moment. Everything that's judged or released comes from these bytes.
pub data Snapshot { source: Source, path: Text, bytes: List<u8> }

// Returns a file's rows, of which a document has none, and what's wrong with the file by itself.
fn read_file(contract: Contract, file: Snapshot) -> Reading {
  if file.bytes.is_empty() {
    return Reading { found: [about_file(file.path, "is empty")] }
  }

  name = file.source.table else return Reading {}
  var reading = Layout(contract, name).read(file.path, file.bytes)

  // Nothing else would show that the last cell was cut short, if no rule reads it.
  if file.source.role is :output and not file.bytes.ends_with("\n") {
    reading.found.insert(0, about_file(file.path, "stops in the middle of a line"))
  }

  reading
}

pub type Books { pub readonly contract: Contract, tables: Map<Text, List<Row>> }

pub fn Books.new(contract: Contract) -> Books { Books { contract, tables: Map() } }

// Adds a file's rows to its table, and reports what's wrong with the file by itself.
pub fn Books.add(edit self, file: Snapshot, edit found: List<Finding>) {
  reading = read_file(@contract, file)
  found.extend(reading.found)
  name = file.source.table else return
  if edit @tables.get(name) is some(rows) {
    rows.append(take reading.rows)
  } else {
    @tables[name] = take reading.rows
  }
}

// A table with no files has no rows, as when the contract declares no exceptions.
pub fn Books.rows(self, name: Str) -> [Row] { @tables.get(name) else [] }

pub fn Books.workers(self, name: Str) -> List<Text> { @rows(name).map(row => row.worker) }

// How a report names each worker on the time sheets, as in "1042 (Rina Akter, Line 3)".
pub type Names { by_worker: Map<Text, Text> }

pub fn Books.names(self) -> Names {
  layout = Layout(@contract, contracts.sheets)
  positions = @contract.labels.map(label => layout.position_of(Field { name: label }))
  var by_worker = Map<Text, Text>()
  for row in @rows(contracts.sheets) {
    if by_worker.has(row.worker) { continue }
    labels =
      positions.filter_map(at => row.cells[at].as_text()).filter(label => not label.is_empty())
    if not labels.is_empty() { by_worker[row.worker] = "{row.worker} ({labels.join(", ")})" }
  }

  Names { by_worker }
}

pub fn Names.of(self, worker: Str) -> Text { @by_worker.get(worker) else worker }
