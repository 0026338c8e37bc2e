// Works out a `document FILE for TABLE` rule: each worker has a file of their own, and nobody else.
import system
import ./books { Books, Names, Snapshot }
import ./contracts { Documents }

// Each list is in the order of the report.
pub data Faults {
  lacking: List<Text>,      // the workers who have no document
  strays: List<Text>,       // the paths of the files that are for nobody
  alike: List<List<Text>>,  // the paths of each set of files that have the same bytes
}

// `workers` are those of the rule's table.
pub fn find_faults(books: Books, wanted: Documents, workers: [Text]) -> Faults {
  files = books.documents(wanted.pattern).sorted_by(file => system.raw_name_bytes(file.path))
  paths = files.map(file => file.path)
  present = Set.of(paths)
  expected = Set.of(workers.map(worker => wanted.pattern.path_for(worker)))
  Faults {
    lacking: workers.filter(worker => not present.has(wanted.pattern.path_for(worker))),
    strays: paths.filter(path => not expected.has(path)),
    alike: find_alike(files),
  }
}

fn find_alike(files: [Snapshot]) -> List<List<Text>> {
  var paths_by_bytes = Map<[u8], List<Text>>()
  for file in files { paths_by_bytes.get_or_insert(file.bytes, []).push(file.path) }

  paths_by_bytes.values().filter(paths => paths.size > 1)
}

// Whether more files could put everything right.
pub fn Faults.are_pending(self, wanted: Documents) -> Bool {
  @strays.is_empty()
    and @alike.is_empty()
    and @lacking.all(worker => wanted.pattern.can_hold(worker))
}

// The `missing` workers have been listed already, so it only counts them.
pub fn Faults.describe(self, wanted: Documents, names: Names, missing: Set<Text>) -> List<Text> {
  var lines = @lacking
    .filter(worker => not missing.has(worker))
    .map(worker => "{names.of(worker)}: no {wanted.pattern.path_for(worker)}")
  unlisted = @lacking.size - lines.size
  if unlisted > 0 { lines.push("{unlisted} of the missing workers") }
  lines
    + @strays.map(path => "{path}: for nobody in {wanted.table}")
    + @alike.map(paths => "the same bytes: {paths.join(" and ")}")
}
