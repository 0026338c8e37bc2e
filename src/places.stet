// Works out where a path leads, going by the real folders and links on the way.
import io

// One name of a path, and the path as far as just before and just after it.
data Step { name: Setting, from: Setting, to: Setting }

fn origin_of(path: Setting) -> Setting {
  if path.starts_with("/") { "/" } else { "." }
}

fn steps_along(path: Setting) -> List<Step> {
  var steps = List<Step>(), way = origin_of(path)
  for name in path.split_settings("/") {
    steps.push(Step { name, from: way, to: way.join_path(name) })
    way = way.join_path(name)
  }

  steps
}

// Whether a link in the working folder takes this path to somewhere outside it.
pub fn is_linked_out(path: Setting) -> Bool {
  steps_along(path)
      .any(step => is_inside(step.from) and step.name != ".." and not is_inside(step.to))
    and not is_inside(path)
}

fn is_inside(path: Setting) -> Bool { io.is_within("{path}", ".") }

// Returns the names that lead from / to this path. Those past what can be found are as written.
pub fn real_names(path: Setting) -> List<Text> {
  origin = origin_of(path)
  var names = match Disk.real_path("{origin}") {
    :ok(real) => names_in(real)
    :failed(reason) => fail io.error("{origin}", reason)
  }

  for step in steps_along(path) {
    if Disk.real_path("{step.to}") is :ok(real) {
      names = names_in(real)
    } else if step.name == ".." {
      _ = names.pop()
    } else if step.name != "." {
      names.append(names_in(step.name))
    }
  }

  names
}

fn names_in(path: Str) -> List<Text> {
  path.split('/').filter(name => not name.is_empty()).map(name => copy name)
}

// A folder's real name, and the paths from the working folder to it and to its parent.
pub data Level { name: Text, path: Setting, parent: Setting }

// Returns the working folder and each folder above it, apart from /.
pub fn levels_upward() -> List<Level> {
  var levels = List<Level>(), path: Setting = ".", parent: Setting = ".."
  for name in reverse real_names(".") {
    levels.push(Level { name, path, parent })
    path = parent
    parent = parent.join_path("..")
  }

  levels
}
