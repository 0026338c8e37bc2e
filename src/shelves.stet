// Sets earlier outputs aside, on a shelf in the wrapper's own folder. If they stayed, a file that
// the program only touched or added to would look just like one that it wrote again.
import io { Folder }

// The shelf is private, because the files may have relied on their old folder for that.
pub fn set_aside(folder: Folder, shelf: Str, paths: [Text]) {
  folder.make_folders(shelf, mode: 0o700)
  io.print_error(
    "addup: moving {paths.size.with_noun("earlier output", "earlier outputs")} to {shelf}"
  )

  var made = Set<Text>()
  for path in paths {
    destination = "{shelf}/{path}"
    parent = destination.cut_last('/').0
    if made.add(parent) { folder.make_folders(parent) }
    folder.rename_new(path, destination, durable: false)
  }

  // With a document for each worker, a sync for each move could take minutes.
  for parent in made {
    folder.sync(parent)
    folder.sync(parent.trim_prefix(shelf).trim_prefix("/"))
  }
}

// Undoes as much of `set_aside` as was done. It doesn't sync, since time is short after a Ctrl-C.
pub fn put_back(folder: Folder, shelf: Str, paths: [Text]) {
  var count = 0
  for path in paths {
    source = "{shelf}/{path}"
    {
      if not folder.exists(source) { continue }
      folder.rename_new(source, path, durable: false)
      count += 1
    } catch e {
      io.print_error("addup: couldn't put {path} back from {shelf}: {e.reason}")
    }
  }

  if count > 0 {
    io.print_error("addup: put {count.with_noun("earlier output", "earlier outputs")} back")
  }
}
