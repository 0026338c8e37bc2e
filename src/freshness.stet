// Tells this run's files from those that were there before it.
import io { File, Folder }
import system { FileTime }
import tasks
import ./findings { Obstacle }
import ./own_folder

pub data FileId { device: Int, inode: Int }

// `created` is none on a disk that doesn't record it.
pub data History { id: FileId, created: FileTime?, modified: FileTime }

// What was true when the program started. `time` is by the disk's clock, which stamps the files.
pub data Baseline { time: FileTime, earlier_outputs: Map<FileId, History> }

// A deleted file's id can go to a new one, and then only their times of creation tell them apart.
spec fn could_be_earlier_output(baseline: Baseline, file: History) -> Bool {
  baseline.earlier_outputs.get(file.id) is some(earlier)
    and not (earlier.created is some(first) and file.created is some(second) and first != second)
}

// A program can set `modified` to anything, as touch does, but it can't set `created`.
pub fn Baseline.is_fresh(self, file: History) -> Bool {
  claim if result {
    not could_be_earlier_output(self, file) and file.modified > @time
  }

  claim if result and file.created is some(created) { created > @time }

  // Nothing else makes a file stale, so a run's own work is never refused as old.
  claim if not result {
    could_be_earlier_output(self, file)
      or file.modified <= @time
      or (file.created is some(created) and created <= @time)
  }

  if @earlier_outputs.get(file.id) is some(earlier) {
    if earlier.created is none or file.created is none or earlier.created == file.created {
      return false
    }
  }

  min(file.created else file.modified, file.modified) > @time
}

pub fn history_of(file: File) -> History {
  created: FileTime? = match FileInfo.id_of(file.handle) {
    :ok(identity) => identity.created.map(nanos => FileTime.from_nanos(nanos))
    :unsupported => none
    :failed(reason) => fail file.error(reason)
  }

  History.new(file.stat(), created)
}

fn History.new(stat: io.Stat, created: FileTime?) -> History {
  History {
    id: FileId { device: stat.device, inode: stat.inode },
    created,
    modified: stat.modified,
  }
}

// Returns the histories of the earlier outputs, which have to be regular files.
pub fn histories_of(folder: Folder, earlier_paths: [Text]) -> Map<FileId, History> {
  var earlier_outputs = Map<FileId, History>()
  for path in earlier_paths {
    stat = folder.stat(path) else continue
    if stat.kind is not :file {
      fail Obstacle { message: "{path} is in an output's place, and isn't a regular file" }
    }

    // Another clerk's private file can be moved, but not opened to see when it was made.
    earlier = history_of(folder.open(path)) catch io.Error { reason: :denied, .. } {
      History(stat, none)
    }

    earlier_outputs[earlier.id] = earlier
  }

  earlier_outputs
}

// A disk's clock moves in ticks, of up to two seconds. Returns the current one once it's over, so
// that every earlier file has that time or less, and every later file has more.
pub fn finished_tick(folder: Folder) -> FileTime {
  tick = disk_time(folder)
  for _ in 0..1000 {
    if disk_time(folder) > tick { return tick }
    if tasks.sleep(5ms) is not :woke { fail folder.error(own_folder.path, :canceled) }
  }

  fail Obstacle {
    message: "the disk's clock isn't moving forward, so new files can't be told from old",
  }
}

fn disk_time(folder: Folder) -> FileTime {
  path = own_folder.clock
  folder.remove(path, durable: false)  // A run that was killed may have left it.
  time = folder.create_new(path, replacing: none).stat().modified
  folder.remove(path, durable: false)
  time
}

fn at(seconds: Int) -> FileTime { FileTime.from_seconds(seconds) }

fn history(inode: Int, created: Int?, modified: Int) -> History {
  History { id: FileId { device: 1, inode }, created: created.map(at), modified: at(modified) }
}

// The earlier outputs are from a time when the clock was fast, and 3 couldn't be opened.
fn is_fresh_after_100(inode: Int, created: Int?, modified: Int) -> Bool {
  earlier_outputs = Map.of([history(1, 500, 500), history(3, none, 500)], each => (each.id, each))
  Baseline { time: at(100), earlier_outputs }.is_fresh(history(inode, created, modified))
}

test "a file that was made and written after the start is fresh" {
  expect is_fresh_after_100(2, 101, 101) and is_fresh_after_100(2, none, 101)
}

test "a file from the starting tick, a touched one or a backdated copy isn't fresh" {
  expect not is_fresh_after_100(2, 100, 101) and not is_fresh_after_100(2, none, 100)
  expect not is_fresh_after_100(2, 5, 99_999_999_999)
  expect not is_fresh_after_100(2, 101, 5)
}

test "an earlier output that's put back isn't fresh, even if the clock was set back since" {
  expect not is_fresh_after_100(each(1, 3), each(some(500), none), each(500, 600))
}

test "a new file that got a deleted output's inode is fresh" {
  expect is_fresh_after_100(1, 101, 101)
}
