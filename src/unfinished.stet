// Remembers that the working folder's last run is unfinished, and so may have files on their way.
// The mark is made before the program starts, since a run that's killed can't make it afterwards.
import io { Folder }
import ./own_folder

pub fn is_marked(folder: Folder) -> Bool {
  claim if succeeds {
    last Folder.exists(_, path) returned result and path == ".addup/unfinished"
  }

  folder.exists(own_folder.mark)
}

// Once this returns, the mark outlasts a power cut.
pub fn mark(folder: Folder) {
  claim before Folder.create_new(_, path) { path == ".addup/unfinished" }
  claim if succeeds {
    Folder.create_new called and Folder.sync(path: ".addup") returned _
  }

  claim never uses files except [files.read, Folder.create_new, Folder.sync]

  // One that's there already may be another clerk's, which this one can't open.
  _ = folder.create_new(own_folder.mark, replacing: none) catch io.Error { reason: :exists, .. } {}
  folder.sync(own_folder.path)
}

// A mark that stays only costs an all-clear, so that doesn't change how the run ends.
pub fn unmark(folder: Folder) {
  claim before Folder.remove(_, path) { path == ".addup/unfinished" }
  claim never uses files except [files.read, Folder.remove]

  as_cleanup(() => folder.remove(own_folder.mark)) catch e {
    io.print_error("addup: the next run may need --all-clear: {e.unquoted()}")
  }
}
