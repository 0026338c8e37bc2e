// The start of a run: all that happens before the pay program is started.
import io { Folder }
import ./freshness { Baseline }
import ./own_folder
import ./sharing
import ./shelves
import ./unfinished { Clearance }

// Sets the earlier outputs aside, notes the time and marks the run as unfinished. If it fails, it
// undoes that.
pub fn begin(folder: Folder, earlier_paths: [Text], clearance: Clearance) -> Baseline {
  // Each of these files is moved into the wrapper's folder, to a name that's free, and no other is.
  claim if succeeds {
    every path in earlier_paths { Folder.rename_new(from: path) returned _ }
  }

  claim before Folder.rename_new(_, from, to) {
    (earlier_paths.has(from) and to.starts_with(".addup/"))
      or (earlier_paths.has(to) and from.starts_with(".addup/"))
  }

  // They're only moved back if the program won't be run.
  claim if succeeds {
    every Folder.rename_new(_, _, to) returned _ { to.starts_with(".addup/") }
  }

  // The only files that it writes or deletes are its own clock and the mark, in a folder it shares.
  claim before Folder.create_new(_, path) { path is ".addup/clock" | ".addup/unfinished" }
  claim before Folder.remove(_, path) { path is ".addup/clock" | ".addup/unfinished" }
  claim before sharing.share(_, path) { path == ".addup" }
  claim never uses files except [
    files.read,
    Folder.make_folders,
    Folder.rename_new,
    Folder.sync,
    Folder.create_new,
    Folder.remove,
    sharing.share,
  ]

  earlier_outputs = freshness.histories_of(folder, earlier_paths)
  own_folder.set_up(folder)
  shelf = own_folder.unused_shelf(folder)
  {
    if not earlier_paths.is_empty() { shelves.set_aside(folder, shelf, earlier_paths) }
    time = freshness.finished_tick(folder)
    unfinished.mark(folder)
    Baseline { time, earlier_outputs }
  } catch e {
    as_cleanup(() => shelves.put_back(folder, shelf, earlier_paths))
    clearance.give_back(folder)
    fail e
  }
}
