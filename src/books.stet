// All the tables of one run: the records that went in, and those that came out.
import ./contracts { Contract, Source }
import ./findings { Finding, about_file }
import ./tables { Field, Row, Table }

// A file's contents at one moment. Everything that's judged or released comes from these bytes.
pub data Snapshot { source: Source, path: Text, bytes: List<u8> }

pub type Books { tables: Map<Text, Table>, labels: List<Text> }

pub fn Books.new(contract: Contract) -> Books {
  var by_name = Map<Text, Table>()

  // A contract that declares no exceptions has an empty table of them.
  for name in contract.sources.filter_map(source => source.table) + [contracts.exceptions] {
    by_name[name] = Table.for_contract(contract, name)
  }

  Books { tables: by_name, labels: contract.labels }
}

// Adds a file's rows to its table, and reports what's wrong with the file by itself.
pub fn Books.add(edit self, file: Snapshot, edit found: List<Finding>) {
  if file.bytes.is_empty() { return found.push(about_file(file.path, "is empty")) }
  name = file.source.table else return

  // Nothing else would show that the last cell was cut short, if no rule reads it.
  if file.source.role is :output and not file.bytes.ends_with("\n") {
    found.push(about_file(file.path, "stops in the middle of a line"))
  }

  edit table = @tables.get(name) else panic("every source's table was made")
  table.add_file(file.path, file.bytes, edit found)
}

pub fn Books.table(self, name: Str) -> read Table {
  @tables.get(name) else panic("a contract only uses tables that it declares")
}

pub fn Books.rows(self, name: Str) -> [Row] { @table(name).rows }

pub fn Books.workers(self, name: Str) -> List<Text> { @rows(name).map(row => row.worker) }

// How a report names each worker on the time sheets, as in "1042 (Rina Akter, Line 3)".
pub type Names { by_worker: Map<Text, Text> }

pub fn Books.names(self) -> Names {
  sheets = @table(contracts.sheets)
  positions = @labels.map(label => sheets.position_of(Field { name: label }))
  var by_worker = Map<Text, Text>()
  for row in sheets.rows {
    if by_worker.has(row.worker) { continue }
    labels =
      positions.filter_map(at => row.cells[at].as_text()).filter(label => not label.is_empty())
    if not labels.is_empty() { by_worker[row.worker] = "{row.worker} ({labels.join(", ")})" }
  }

  Names { by_worker }
}

pub fn Names.of(self, worker: Str) -> Text { @by_worker.get(worker) else worker }
