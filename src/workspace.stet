// Finds and reads the contract's files in the working folder. No link is followed there.
import io { Folder }
import ./books { Snapshot }
import ./contracts { Contract, Role, Source }
import ./findings { Finding, about_file, is_about }
import ./freshness { History }
import ./patterns { Pattern }
import ./privacy { Barrier }

// Something that has a name which the contract lists.
pub data Match { source: Source, path: Text }

// Returns what's there now of the contract's inputs or outputs, in the contract's order.
pub fn find(folder: Folder, contract: Contract, role: Role) -> List<Match> {
  claim if succeeds {
    every each in result {
      contract.sources.has(each.source) and each.source.role == role
    }
  }

  claim if succeeds {
    every source in contract.sources {
      source.role != role or any paths_of(_, pattern) returned paths {
        pattern == source.pattern and every path in paths {
          result.any(each => each.source == source and each.path == path)
        }
      }
    }
  }

  var matches = List<Match>()
  for source in contract.sources {
    if source.role != role { continue }
    matches.append(paths_of(folder, source.pattern).map(path => Match { source, path }))
  }

  matches
}

fn paths_of(folder: Folder, pattern: Pattern) -> List<Text> {
  claim Folder.list_names(path: pattern.folder) called

  // No name that matches is passed over, such as one sewing line's, unless it's a folder's.
  claim if succeeds {
    after Folder.list_names(_, _) returned names {
      every name in names {
        not pattern.matches(name)
          or result.has(pattern.path_of(name))
          or is_folder(path: pattern.path_of(name)) returned true
      }
    }
  }

  names = folder.list_names(pattern.folder) catch io.Error { reason: :missing | :not_folder, .. } {
    return []
  }

  var paths = List<Text>()
  for name in names {
    if not pattern.matches(name) { continue }
    path = pattern.path_of(name)
    if pattern.suffix is none or not is_folder(folder, path) { paths.push(path) }
  }

  paths
}

fn is_folder(folder: Folder, path: Str) -> Bool { folder.stat(path)?.kind == :folder }

// A file's bytes and its history, which come from one open handle and so are of the same file.
pub data Capture { file: Snapshot, history: History, barriers: List<Barrier> }

pub spec fn files_of(captures: [Capture]) -> [Snapshot] { captures.map(capture => capture.file) }

// The paths of the time sheets that have these bytes.
spec fn sheets_with(bytes: [u8], inputs: [Capture]) -> [Text] {
  inputs
    .filter(input => input.file.is_time_sheet() and input.file.bytes == bytes)
    .map(input => input.file.path)
}

// Whether two of these are time sheets with the same bytes.
pub spec fn has_copies(inputs: [Capture]) -> Bool {
  any input in inputs { sheets_with(input.file.bytes, inputs).size > 1 }
}

proof fn sheets_can_be_picked_first(bytes: [u8], inputs: [Capture]) {
  claim sheets_with(bytes, inputs)
    == books.paths_with(bytes, files_of(inputs.filter(input => input.file.is_time_sheet())))

  if not inputs.is_empty() { sheets_can_be_picked_first(bytes, inputs[..inputs.size - 1]) }
}

// Names each set of time sheets that have the same bytes, since their workers would be paid twice.
pub fn find_copies(inputs: [Capture]) -> List<Finding> {
  claim result.is_empty() == not has_copies(inputs)
  claim every input in inputs {
    alike = sheets_with(input.file.bytes, inputs)
    if alike.size > 1 { result.any(finding => finding.details == alike) }
  }

  sheets = inputs.filter(input => input.file.is_time_sheet()).map(input => input.file)
  prove every input in inputs {
    books.paths_with(input.file.bytes, sheets) == sheets_with(input.file.bytes, inputs)
  } by {
    sheets_can_be_picked_first(input.file.bytes, inputs)
  }

  books.find_alike(sheets).map(paths => Finding {
    text: "{paths.size} time sheets are copies of one another",
    details: paths,
  })
}

// The files that were read, and what was wrong with them or with those that couldn't be.
// It `is_disturbed` if any was being written as they were read.
pub data Collected { files: List<Capture>, found: List<Finding>, is_disturbed: Bool }

spec fn is_accounted_for(wanted: Match, files: [Capture], found: [Finding]) -> Bool {
  files.any(each => each.file.source == wanted.source and each.file.path == wanted.path)
    or is_about(found, wanted.path)
}

// Reads the contract's inputs or outputs, and reports those that are missing or aren't files.
pub fn read_all(folder: Folder, contract: Contract, role: Role) -> Collected {
  // Each line of the contract has a file or is reported, and so does each name that matches a line.
  // A line that's per worker may need no file, and its rule names those that it lacks.
  claim if succeeds {
    last find(_, searched, side) returned matches
      and identical(searched, contract)
      and side == role
      and (every source in contract.sources {
        source.role != role
          or contract.is_per_worker(source)
          or matches.any(each => each.source == source)
          or is_about(result.found, source.pattern.written())
      })
      and every each in matches { is_accounted_for(each, result.files, result.found) }
  }

  matches = find(folder, contract, role)
  var found = List<Finding>()
  for at, source in contract.sources {
    invariant every done in contract.sources[..at] {
      done.role != role
        or contract.is_per_worker(done)
        or matches.any(each => each.source == done)
        or is_about(found, done.pattern.written())
    }

    if source.role != role or contract.is_per_worker(source) { continue }
    if not matches.any(each => each.source == source) {
      problem = if role is :input { "is missing" } else { "wasn't written by this run" }
      found.push(about_file(source.pattern.written(), problem))
    }
  }

  var files = List<Capture>(), is_disturbed = false
  for at, Match { source, path } in matches {
    invariant every done in matches[..at] { is_accounted_for(done, files, found) }

    file = folder.open(path) catch e {
      match e.reason {
        :link | :is_folder | :not_file => found.push(about_file(path, "isn't a regular file"))
        :missing => {
          found.push(about_file(path, "disappeared before it could be read"))
          is_disturbed = true
        }
        else => fail e
      }

      continue
    }

    bytes = file.read_all() catch io.Error { reason: :changed, .. } {
      found.push(about_file(path, "keeps changing as it's read"))
      is_disturbed = true
      continue
    }

    snapshot = Snapshot { source, path, bytes: Frozen.of(bytes) }
    files.push(Capture {
      file: snapshot,
      history: freshness.history_of(file),
      barriers: privacy.barriers_of(folder, path, file),
    })
  }

  Collected { files, found, is_disturbed }
}
