// Remembers that the working folder's last run is unfinished, and so may have files on their way.
// A file can't show which run it's from, so only the clerk can say that none is.
//
// A run calls these in order, and nothing else makes or removes the mark:
// 1. `get_clearance`, before anything is moved.
// 2. `mark`, before the program starts, since a run that's killed can't make it afterwards.
// 3. `Clearance.give_back` if the program isn't started after all, or else `note_verdict`.
import io { Folder }
import ./findings { Obstacle }
import ./own_folder
import ./verdict { Verdict }

// Permission to start the program.
pub type Clearance { was_marked: Bool }

// Fails if the last run is unfinished, unless the clerk has given the all-clear.
pub fn get_clearance(folder: Folder, is_all_clear: Bool) -> Clearance {
  was_marked = is_marked(folder)
  if was_marked and not is_all_clear {
    fail Obstacle {
      message: "an earlier run in this folder is unfinished, and its files may still come. "
        + "Empty the print queue and stop any leftover processes, and then give --all-clear",
    }
  }

  Clearance { was_marked }
}

// Once this returns, the mark outlasts a power cut.
pub fn mark(folder: Folder) {
  claim before Folder.create_new(_, path) { path == ".addup/unfinished" }
  claim if succeeds {
    Folder.create_new called and Folder.sync(path: ".addup") returned _
  }

  claim never uses files except [files.read, Folder.create_new, Folder.sync]

  // One that's there already may be another clerk's, which this one can't open.
  _ = folder.create_new(own_folder.mark, replacing: none) catch io.Error { reason: :exists, .. } {}
  folder.sync(own_folder.path)
}

// Leaves the mark as the run found it, so that an all-clear isn't used up.
pub fn Clearance.give_back(self, folder: Folder) {
  if not @was_marked { unmark(folder) }
}

// A run is finished once it's judged, unless a document that it lacks may still be printed.
pub fn note_verdict(folder: Folder, judged: Verdict) {
  if not judged.lacks_document() { unmark(folder) }
}

fn is_marked(folder: Folder) -> Bool {
  claim if succeeds {
    last Folder.exists(_, path) returned result and path == ".addup/unfinished"
  }

  folder.exists(own_folder.mark)
}

// A mark that stays only costs an all-clear, so that doesn't change how the run ends.
fn unmark(folder: Folder) {
  claim before Folder.remove(_, path) { path == ".addup/unfinished" }
  claim never uses files except [files.read, Folder.remove]

  as_cleanup(() => folder.remove(own_folder.mark)) catch e {
    io.print_error("addup: the next run may need --all-clear: {e.unquoted()}")
  }
}
