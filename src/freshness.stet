// Tells this run's files from those that were there before it.
import io { File, Folder }
import system { FileTime }
import tasks
import ./findings { Obstacle }
import ./sharing
import ./unfinished

// The wrapper's own folder. No pattern can match what's in it, since it's hidden.
const own_folder = ".addup"

pub data FileId { device: Int, inode: Int }

// `created` is none on a disk that doesn't record it.
pub data History { id: FileId, created: FileTime?, modified: FileTime }

// What was true when the program started. `time` is by the disk's clock, which stamps the files.
pub data Baseline { time: FileTime, earlier_outputs: Map<FileId, History> }

// A deleted file's id can go to a new one, and then only their times of creation tell them apart.
spec fn could_be_earlier_output(baseline: Baseline, file: History) -> Bool {
  baseline.earlier_outputs.get(file.id) is some(earlier)
    and not (earlier.created is some(first) and file.created is some(second) and first != second)
}

// A program can set `modified` to anything, as touch does, but it can't set `created`.
pub fn Baseline.is_fresh(self, file: History) -> Bool {
  claim if result {
    not could_be_earlier_output(self, file) and file.modified > @time
  }

  claim if result and file.created is some(created) { created > @time }

  // Nothing else makes a file stale, so a run's own work is never refused as old.
  claim if not result {
    could_be_earlier_output(self, file)
      or file.modified <= @time
      or (file.created is some(created) and created <= @time)
  }

  if @earlier_outputs.get(file.id) is some(earlier) {
    if earlier.created is none or file.created is none or earlier.created == file.created {
      return false
    }
  }

  min(file.created else file.modified, file.modified) > @time
}

pub fn history_of(file: File) -> History {
  created: FileTime? = match FileInfo.id_of(file.handle) {
    :ok(identity) => identity.created.map(nanos => FileTime.from_nanos(nanos))
    :unsupported => none
    :failed(reason) => fail file.error(reason)
  }

  History.new(file.stat(), created)
}

fn History.new(stat: io.Stat, created: FileTime?) -> History {
  History {
    id: FileId { device: stat.device, inode: stat.inode },
    created,
    modified: stat.modified,
  }
}

// Moves the earlier outputs out of the way, and notes the time. If they stayed, a file that the
// program only touched or added to would look just like one that it wrote again.
// Last, it marks the run as unfinished. If it fails, it leaves the mark only if it `was_marked`.
pub fn begin(folder: Folder, earlier_paths: [Text], was_marked: Bool) -> Baseline {
  // Each of these files is moved into the wrapper's folder, to a name that's free, and no other is.
  claim if succeeds {
    every path in earlier_paths { Folder.rename_new(from: path) returned _ }
  }

  claim before Folder.rename_new(_, from, to) {
    (earlier_paths.has(from) and to.starts_with(".addup/"))
      or (earlier_paths.has(to) and from.starts_with(".addup/"))
  }

  // They're only moved back if the program won't be run.
  claim if succeeds {
    every Folder.rename_new(_, _, to) returned _ { to.starts_with(".addup/") }
  }

  // The only files that it writes or deletes are its own clock and the mark, in a folder it shares.
  claim before Folder.create_new(_, path) { path is ".addup/clock" | ".addup/unfinished" }
  claim before Folder.remove(_, path) { path is ".addup/clock" | ".addup/unfinished" }
  claim before sharing.share(_, path) { path == ".addup" }
  claim never uses files except [
    files.read,
    Folder.make_folders,
    Folder.rename_new,
    Folder.sync,
    Folder.create_new,
    Folder.remove,
    sharing.share,
  ]

  var earlier_outputs = Map<FileId, History>()
  for path in earlier_paths {
    stat = folder.stat(path) else continue
    if stat.kind is not :file {
      fail Obstacle { message: "{path} is in an output's place, and isn't a regular file" }
    }

    // Another clerk's private file can be moved, but not opened to see when it was made.
    earlier = history_of(folder.open(path)) catch io.Error { reason: :denied, .. } {
      History(stat, none)
    }

    earlier_outputs[earlier.id] = earlier
  }

  folder.make_folders(own_folder)
  sharing.share(folder, own_folder)
  shelf = unused_shelf(folder)
  {
    if not earlier_paths.is_empty() { set_aside(folder, shelf, earlier_paths) }
    time = finished_tick(folder)
    unfinished.mark(folder)
    Baseline { time, earlier_outputs }
  } catch e {
    as_cleanup(() => put_back(folder, shelf, earlier_paths))
    if not was_marked { unfinished.unmark(folder) }
    fail e
  }
}

// Each run gets a new folder for the earlier outputs, so that nothing is ever replaced.
fn unused_shelf(folder: Folder) -> Text {
  var number = 1
  while folder.exists("{own_folder}/earlier-{number}") { number += 1 }
  "{own_folder}/earlier-{number}"
}

// The shelf is private, because the files may have relied on their old folder for that.
fn set_aside(folder: Folder, shelf: Str, paths: [Text]) {
  folder.make_folders(shelf, mode: 0o700)
  io.print_error(
    "addup: moving {paths.size.with_noun("earlier output", "earlier outputs")} to {shelf}"
  )

  var made = Set<Text>()
  for path in paths {
    destination = "{shelf}/{path}"
    parent = destination.cut_last('/').0
    if made.add(parent) { folder.make_folders(parent) }
    folder.rename_new(path, destination, durable: false)
  }

  // With a document for each worker, a sync for each move could take minutes.
  for parent in made {
    folder.sync(parent)
    folder.sync(parent.trim_prefix(shelf).trim_prefix("/"))
  }
}

// Undoes as much of `set_aside` as was done. It doesn't sync, since time is short after a Ctrl-C.
fn put_back(folder: Folder, shelf: Str, paths: [Text]) {
  var count = 0
  for path in paths {
    source = "{shelf}/{path}"
    {
      if not folder.exists(source) { continue }
      folder.rename_new(source, path, durable: false)
      count += 1
    } catch e {
      io.print_error("addup: couldn't put {path} back from {shelf}: {e.reason}")
    }
  }

  if count > 0 {
    io.print_error("addup: put {count.with_noun("earlier output", "earlier outputs")} back")
  }
}

// A disk's clock moves in ticks, of up to two seconds. Returns the current one once it's over, so
// that every earlier file has that time or less, and every later file has more.
fn finished_tick(folder: Folder) -> FileTime {
  tick = disk_time(folder)
  for _ in 0..1000 {
    if disk_time(folder) > tick { return tick }
    if tasks.sleep(5ms) is not :woke { fail folder.error(own_folder, :canceled) }
  }

  fail Obstacle {
    message: "the disk's clock isn't moving forward, so new files can't be told from old",
  }
}

fn disk_time(folder: Folder) -> FileTime {
  path = "{own_folder}/clock"
  folder.remove(path, durable: false)  // A run that was killed may have left it.
  time = folder.create_new(path, replacing: none).stat().modified
  folder.remove(path, durable: false)
  time
}

fn at(seconds: Int) -> FileTime { FileTime.from_seconds(seconds) }

fn history(inode: Int, created: Int?, modified: Int) -> History {
  History { id: FileId { device: 1, inode }, created: created.map(at), modified: at(modified) }
}

// The earlier outputs are from a time when the clock was fast, and 3 couldn't be opened.
fn is_fresh_after_100(inode: Int, created: Int?, modified: Int) -> Bool {
  earlier_outputs = Map.of([history(1, 500, 500), history(3, none, 500)], each => (each.id, each))
  Baseline { time: at(100), earlier_outputs }.is_fresh(history(inode, created, modified))
}

test "a file that was made and written after the start is fresh" {
  expect is_fresh_after_100(2, 101, 101) and is_fresh_after_100(2, none, 101)
}

test "a file from the starting tick, a touched one or a backdated copy isn't fresh" {
  expect not is_fresh_after_100(2, 100, 101) and not is_fresh_after_100(2, none, 100)
  expect not is_fresh_after_100(2, 5, 99_999_999_999)
  expect not is_fresh_after_100(2, 101, 5)
}

test "an earlier output that's put back isn't fresh, even if the clock was set back since" {
  expect not is_fresh_after_100(each(1, 3), each(some(500), none), each(500, 600))
}

test "a new file that got a deleted output's inode is fresh" {
  expect is_fresh_after_100(1, 101, 101)
}
