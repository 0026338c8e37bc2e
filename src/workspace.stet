// Finds and reads the contract's files in the working folder. No link is followed there.
import file_details
import io { Folder }
import ./books { Snapshot }
import ./contracts { Contract, Role, Source }
import ./findings { Finding, about_file }
import ./freshness { History }

// Something that has a name which the contract lists.
pub data Match { source: Source, path: Text }

// Returns what's there now of the contract's inputs or outputs, in the contract's order.
pub fn find(folder: Folder, contract: Contract, role: Role) -> List<Match> {
  var matches = List<Match>()
  for source in contract.sources {
    if source.role != role { continue }
    pattern = source.pattern
    names = folder.list_names(pattern.folder) catch io.Error {
      reason: :missing | :not_folder,
      ..,
    } {
      continue
    }

    for name in names {
      if not pattern.matches(name) { continue }
      path = pattern.path_of(name)
      if pattern.suffix is not none and folder.stat(path)?.kind == :folder { continue }
      matches.push(Match { source, path })
    }
  }

  matches
}

// A file's bytes and its history, which come from one open handle and so are of the same file.
pub data Capture { file: Snapshot, history: History, mode: Int }

pub spec fn files_of(captures: [Capture]) -> [Snapshot] { captures.map(capture => capture.file) }

// The files that were read, and what was wrong with them or with those that couldn't be.
pub data Collected { files: List<Capture>, found: List<Finding> }

// Reads the contract's inputs or outputs, and reports those that are missing or aren't files.
pub fn read_all(folder: Folder, contract: Contract, role: Role) -> Collected {
  matches = find(folder, contract, role)
  var found = List<Finding>()
  for source in contract.sources {
    if source.role == role and not matches.any(each => each.source == source) {
      problem = if role is :input { "is missing" } else { "wasn't written by this run" }
      found.push(about_file(source.pattern.written(), problem))
    }
  }

  var files = List<Capture>()
  for Match { source, path } in matches {
    file = folder.open(path) catch e {
      match e.reason {
        :link | :is_folder | :not_file => found.push(about_file(path, "isn't a regular file"))
        :missing => found.push(about_file(path, "disappeared before it could be read"))
        else => fail e
      }

      continue
    }

    bytes = file.read_all() catch io.Error { reason: :changed, .. } {
      found.push(about_file(path, "keeps changing as it's read"))
      continue
    }

    snapshot = Snapshot { source, path, bytes }
    files.push(Capture {
      file: snapshot,
      history: freshness.history_of(file),
      mode: file_details.metadata_of(file).mode,
    })
  }

  Collected { files, found }
}
