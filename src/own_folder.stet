// The layout of the wrapper's own folder. No pattern can match what's in it, since it's hidden.
import io { Folder }
import ./sharing

pub const path = ".addup"
pub const clock = ".addup/clock"      // Made and removed, to read the disk's time.
pub const mark = ".addup/unfinished"  // There while the last run is unfinished.

// Makes the folder if it isn't there, and lets every clerk use it.
pub fn set_up(folder: Folder) {
  folder.make_folders(path)
  sharing.share(folder, path)
}

// Each run gets a new folder for the earlier outputs, so that nothing is ever replaced.
pub fn unused_shelf(folder: Folder) -> Text {
  var number = 1
  while folder.exists("{path}/earlier-{number}") { number += 1 }
  "{path}/earlier-{number}"
}
