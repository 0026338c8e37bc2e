// All the tables and documents of one run: the records that went in, and those that came out.
import ./contracts { Contract, Source }
import ./findings { Finding, about_file, names_worker }
import ./patterns { Pattern }
import ./tables { Field, Layout, Reading, Row }

// A file's contents at one moment. Everything that's judged or released comes from these bytes.
pub data Snapshot { source: Source, path: Text, bytes: Frozen<List<u8>> }

pub fn Snapshot.is_time_sheet(self) -> Bool {
  // The claims about time sheets call this too, so they'd miss any that it passed over.
  claim result == (@source.table == "sheets")

  @source.table == contracts.sheets
}

// The paths of the files that have these bytes.
pub spec fn paths_with(bytes: [u8], files: [Snapshot]) -> [Text] {
  files.filter(file => file.bytes == bytes).map(file => file.path)
}

// Returns the paths of each set of files that have the same bytes, in the order of the files.
pub fn find_alike(files: [Snapshot]) -> List<List<Text>> {
  claim result.is_empty() == every file in files { paths_with(file.bytes, files).size <= 1 }
  claim every file in files {
    alike = paths_with(file.bytes, files)
    if alike.size > 1 { result.any(paths => paths == alike) }
  }

  var paths_by_bytes = Map<[u8], List<Text>>()
  for at, file in files {
    invariant every bytes: [u8] {
      (paths_by_bytes.get(bytes) else []) == paths_with(bytes, files[..at])
    }

    paths_by_bytes.get_or_insert(file.bytes, []).push(file.path)
  }

  paths_by_bytes.values().filter(paths => paths.size > 1)
}

// Returns a file's rows, of which a document has none, and what's wrong with the file by itself.
fn read_file(contract: Contract, file: Snapshot) -> Reading {
  if file.bytes.is_empty() {
    return Reading { found: [about_file(file.path, "is empty")] }
  }

  name = file.source.table else return Reading {}

  // These say who is to be paid, so nothing would miss a worker whose row was lost inside a cell.
  is_roll = file.is_time_sheet() or (name == contracts.exceptions and file.source.role is :input)
  var reading = Layout(contract, name).read(file.path, file.bytes, allows_line_breaks: not is_roll)

  // A damaged sheet may have workers who couldn't be read, and it's refused as it is.
  if file.is_time_sheet() and reading.rows.is_empty() and reading.found.is_empty() {
    reading.found.push(about_file(file.path, "has no workers. If its line was idle, leave it out"))
  }

  // Nothing else would show that the last cell was cut short, if what's left of it can be read.
  if not file.bytes.ends_with("\n") {
    if file.source.role is :output {
      reading.found.insert(0, about_file(file.path, "stops in the middle of a line"))
    } else if file.is_time_sheet() {
      problem = "doesn't end with a line break, so it may be cut short. If it's whole, add one"
      reading.found.insert(0, about_file(file.path, problem))
    }
  }

  reading
}

// The claims about a run are about these, and not about the tables that the code builds from them.
pub spec data Records { contract: Contract, files: List<Snapshot> }

// For claims. To a proof this is none if `read_file` doesn't return, as when memory runs out.
fn reading_of(contract: Contract, file: Snapshot) -> Reading? { read_file(contract, file) }

spec fn rows_in(contract: Contract, file: Snapshot, name: Text) -> [Row] {
  if file.source.table == name and reading_of(contract, file) is some(reading) {
    reading.rows
  } else {
    []
  }
}

pub spec fn looks_whole(contract: Contract, sheet: Snapshot) -> Bool {
  not rows_in(contract, sheet, contracts.sheets).is_empty() and sheet.bytes.last() == '\n'
}

// Every row of every file that belongs to this table, in order.
pub spec fn Records.rows(self, name: Text) -> [Row] {
  @files.flat_map(file => rows_in(@contract, file, name))
}

// The documents that one line of the contract found. An empty one counts as not there.
pub spec fn Records.documents(self, pattern: Pattern) -> [Snapshot] {
  @files.filter(file => file.source.pattern == pattern and not file.bytes.is_empty())
}

pub spec fn Records.with_files(self, more: [Snapshot]) -> Records {
  Records { ..self, files: @files + more }
}

// What's wrong with each of these files by itself.
pub spec fn damage_in(contract: Contract, files: [Snapshot]) -> [Finding] {
  files.flat_map(file => if reading_of(contract, file) is some(reading) {
    reading.found
  } else {
    []
  })
}

pub type Books {
  pub readonly contract: Contract,
  pub readonly files: List<Snapshot> = [],
  tables: Map<Text, List<Row>> = Map(),
}
  // No row is lost, repeated, changed or put in the wrong table.
  claim every name: Text {
    (@tables.get(name) else []) == Records { contract: @contract, files: @files }.rows(name)
  }

pub spec fn Books.records(self) -> Records { Records { contract: @contract, files: @files } }

pub fn Books.new(contract: Contract) -> Books {
  claim identical(result.contract, contract) and result.files.is_empty()

  Books { contract }
}

// Adds a file's rows to its table, and reports what's wrong with the file by itself.
pub fn Books.add(edit self, file: Snapshot, edit found: List<Finding>) {
  claim identical(@contract, old @contract) and @files == old @files + [file]
  claim found == old found + damage_in(@contract, [file])
  claim if file.is_time_sheet() and found.is_empty() { looks_whole(@contract, file) }

  reading = read_file(@contract, file)
  found.extend(reading.found)
  @files.push(file)
  name = file.source.table else return
  if edit @tables.get(name) is some(rows) {
    rows.append(take reading.rows)
  } else {
    @tables[name] = take reading.rows
  }
}

// A table with no files has no rows, as when the contract declares no exceptions.
pub fn Books.rows(self, name: Str) -> [Row] {
  from self
  claim result == @records().rows(name)

  @tables.get(name) else []
}

pub fn Books.documents(self, pattern: Pattern) -> List<Snapshot> {
  claim result == @records().documents(pattern)

  @files.filter(file => file.source.pattern == pattern and not file.bytes.is_empty())
}

pub fn Books.workers(self, name: Str) -> List<Text> { @rows(name).map(row => row.worker) }

pub fn Books.position_of(self, name: Str, field: Field) -> Size {
  tables.position_of(@contract, name, field)
    else panic("a table keeps every column that the contract uses")
}

// How a report names each worker on the time sheets, as in "1042 (Rina Akter, Line 3)".
pub type Names { by_worker: Map<Text, Text> }
  claim every worker, name in @by_worker { name.starts_with(worker + " (") }

pub fn Books.names(self) -> Names {
  positions = @contract.labels.map(label => @position_of(contracts.sheets, Field { name: label }))
  var by_worker = Map<Text, Text>()
  for row in @rows(contracts.sheets) {
    if by_worker.has(row.worker) { continue }
    labels =
      positions.filter_map(at => row.cells[at].as_text()).filter(label => not label.is_empty())
    if not labels.is_empty() { by_worker[row.worker] = "{row.worker} ({labels.join(", ")})" }
  }

  Names { by_worker }
}

pub fn Names.of(self, worker: Str) -> Text {
  claim result == worker or result.starts_with(worker + " (")

  @by_worker.get(worker) else worker
}

// Returns a line for each worker's fault. Those who are `missing` have been listed already, so
// they're only counted.
pub fn Names.list_faults<T>(
  self,
  by_worker: Map<Text, T>,
  missing: Set<Text>,
  describe: fn(T) -> Text,
) -> List<Text> {
  claim result.is_empty() == by_worker.is_empty()
  claim every worker, _ in by_worker { missing.has(worker) or names_worker(result, worker) }

  var lines = List<Text>()
  for worker, fault in by_worker {
    invariant every done, _ in by_worker {
      _rest.has(done) or missing.has(done) or names_worker(lines, done)
    }

    if not missing.has(worker) { lines.push("{@of(worker)}: {describe(fault)}") }
  }

  unlisted = by_worker.size - lines.size
  if unlisted > 0 { lines.push("{unlisted} of the missing workers") }
  lines
}
