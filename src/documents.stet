// Works out a `document FILE for TABLE` rule: each worker has a file of their own, and nobody else.
import system
import ./books { Books, Names, Snapshot, find_alike, paths_with }
import ./contracts { Documents }
import ./findings { Shortfall, names_worker }
import ./meaning
import ./patterns { Pattern }

// Each list is in the order of the report.
pub data Faults {
  lacking: List<Text>,      // the workers who have no document
  clashing: List<Text>,     // the workers whose document has another's name, like A/12 and A-12
  strays: List<Text>,       // the paths of the files that are for nobody
  alike: List<List<Text>>,  // the paths of each set of files that have the same bytes
}

pub spec fn Faults.is_empty(self) -> Bool {
  @lacking.is_empty() and @clashing.is_empty() and @strays.is_empty() and @alike.is_empty()
}

// `workers` are those of the rule's table.
pub fn find_faults(books: Books, wanted: Documents, workers: [Text]) -> Faults {
  spec records = books.records()
  spec rows = meaning.rows_of(records, wanted.table)
  proved require every row in rows { workers.has(row.worker) }
  proved require every worker in workers { meaning.has_row_for(rows, worker) }

  claim every worker: Text {
    result.lacking.has(worker)
      == (workers.has(worker) and not meaning.has_document(records, wanted, worker))
  }

  claim every worker: Text {
    result.clashing.has(worker)
      == (workers.has(worker) and meaning.has_name_clash(records, wanted, worker))
  }

  claim result.lacking.is_empty() == meaning.everyone_has_one(records, wanted)
  claim result.clashing.is_empty() == meaning.no_names_clash(records, wanted)
  claim result.strays.is_empty() == meaning.nobody_else_has_one(records, wanted)
  claim result.alike.is_empty() == meaning.no_two_are_alike(records.documents(wanted.pattern))

  files = in_byte_order(books.documents(wanted.pattern))
  prove every file in files {
    paths_with(file.bytes, files).size == files.count(other => other.bytes == file.bytes)
  }

  Faults {
    lacking: find_lacking(files, wanted.pattern, workers),
    clashing: find_clashing(wanted.pattern, workers),
    strays: find_strays(files, wanted.pattern, workers),
    alike: find_alike(files),
  }
}

fn in_byte_order(files: [Snapshot]) -> List<Snapshot> {
  claim every file: Snapshot { result.has(file) == files.has(file) }
  claim meaning.no_two_are_alike(result) == meaning.no_two_are_alike(files)

  files.sorted_by(file => system.raw_name_bytes(file.path))
}

fn find_lacking(files: [Snapshot], pattern: Pattern, workers: [Text]) -> List<Text> {
  claim every worker: Text {
    result.has(worker)
      == (workers.has(worker)
        and not any file in files { meaning.is_named_for(file, pattern, worker) })
  }

  present = Set.of(files.map(file => file.path))
  workers.filter(worker => not present.has(pattern.path_for(worker)))
}

spec fn has_namesake(pattern: Pattern, workers: [Text], worker: Text) -> Bool {
  any other in workers {
    other != worker
      and meaning.document_path(pattern, other) == meaning.document_path(pattern, worker)
  }
}

fn find_clashing(pattern: Pattern, workers: [Text]) -> List<Text> {
  claim every worker: Text {
    result.has(worker) == (workers.has(worker) and has_namesake(pattern, workers, worker))
  }

  var first_owners = Map<Text, Text>(), contested = Set<Text>()
  for at, worker in workers {
    invariant every path, owner in first_owners {
      workers.has(owner) and meaning.document_path(pattern, owner) == path.bytes
    }

    invariant every path in contested {
      first_owners.get(path) is some(owner) and any other in workers {
        other != owner and meaning.document_path(pattern, other) == path.bytes
      }
    }

    invariant every done in workers[..at] {
      any path, owner in first_owners {
        meaning.document_path(pattern, done) == path.bytes
          and (owner == done or contested.has(path))
      }
    }

    path = pattern.path_for(worker)
    if first_owners.get_or_insert(path, worker) != worker { contested.add(path) }
  }

  prove every worker in workers {
    (any path in contested { path.bytes == meaning.document_path(pattern, worker) })
      == has_namesake(pattern, workers, worker)
  }

  workers.filter(worker => contested.has(pattern.path_for(worker)))
}

fn find_strays(files: [Snapshot], pattern: Pattern, workers: [Text]) -> List<Text> {
  claim result.is_empty() == every file in files {
    any worker in workers { meaning.is_named_for(file, pattern, worker) }
  }

  expected = Set.of(workers.map(worker => pattern.path_for(worker)))
  files.map(file => file.path).filter(path => not expected.has(path))
}

pub fn Faults.shortfall(self, wanted: Documents) -> Shortfall {
  claim (result is :nothing) == @lacking.is_empty()

  if @lacking.is_empty() { return :nothing }
  would_more_files_do = @clashing.is_empty()
    and @strays.is_empty()
    and @alike.is_empty()
    and @lacking.all(worker => wanted.pattern.can_hold(worker))
  if would_more_files_do { :pending } else { :lacking }
}

// The `missing` workers have been listed already, so it only counts those who lack a document.
pub fn Faults.describe(self, wanted: Documents, names: Names, missing: Set<Text>) -> List<Text> {
  claim result.is_empty() == @is_empty()
  claim every worker in @lacking { missing.has(worker) or names_worker(result, worker) }
  claim every worker in @clashing { names_worker(result, worker) }

  absent = Map.of(@lacking, worker => (worker, wanted.pattern.path_for(worker)))
  names.list_faults(absent, missing, path => "no {path}")
    + @clashing.map(worker => {
      "{names.of(worker)}: {wanted.pattern.path_for(worker)} would be another worker's too"
    })
    + @strays.map(path => "{path}: for nobody in {wanted.table}")
    + @alike.map(paths => "the same bytes: {paths.join(" and ")}")
}
