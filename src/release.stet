// Publishes the outputs of an accepted run, as a new folder that appears whole or not at all.
import error
import file_trees { TreeWriter }
import io { Folder }
import system { TreeOptions }
import ./contracts { Contract, Source }
import ./findings { Obstacle }
import ./places
import ./privacy
import ./verdict { Approval }

data Rehearsed {}

fn tree_options(mode: Int) -> TreeOptions {
  claim not result.replace_target

  TreeOptions {
    max_total_bytes: Size.largest(),
    max_entries: Size.largest(),
    allow_control_chars: true,
    mode,
  }
}

// Fails unless the folder could be made now, so that the program isn't run for nothing. If it were
// there already, a rejected run could also be mistaken for the one that made it.
pub fn check_available(to: Path) {
  file_trees.save_tree_with(to, tree_options(0o600), _ => fail Rehearsed {}) catch e {
    if e is error.Error(failure) {
      fail Obstacle { message: "can't release to {to.display()}: {reason_for(failure)}" }
    }
  }
}

// Fails if the program would write an output at or inside the release, where it could be paid from.
pub fn check_apart(to: Setting, contract: Contract) {
  names = places.real_names(to)
  (here, release, name) =
    (with_slashes(places.real_names(".")), with_slashes(names), names.last() else "")
  for Source { role, pattern, .. } in contract.sources {
    if role is :input { continue }

    // A * skips folders, so one that ends its line, as in out/*, leaves room for releases there.
    has_its_name = pattern.matches(name) and pattern.suffix != ""
    path = if has_its_name { pattern.path_of(name) } else { pattern.written() }
    if "{here}{path}/".starts_with(release) {
      fail Obstacle {
        message: "the release {to} can't hold the outputs, but the contract names {pattern.written()}",
      }
    }
  }
}

fn with_slashes(names: [Text]) -> Text { names.map(name => "{name}/").join("") }

// Fails if one of these files, which are about to be moved aside, is part of an earlier release.
pub fn check_unreleased(folder: Folder, paths: [Text]) {
  if paths.is_empty() { return }
  are_all_released = is_working_in_release()
  for path in paths {
    if are_all_released or is_released(folder, path) {
      fail Obstacle { message: "{path} is in an output's place, but is part of an earlier release" }
    }
  }
}

// Whether the file is a release's receipt or among its outputs, going by the folders in its path.
fn is_released(folder: Folder, path: Str) -> Bool {
  var top = ""
  for name in path.split('/') {
    if name is "outputs" | "RECEIPT.txt"
        and folder.stat("{top}outputs")?.kind == :folder
        and folder.exists("{top}RECEIPT.txt") {
      return true
    }

    top.add("{name}/")
  }

  false
}

// Whether the working folder is a release's outputs/, or is below that.
fn is_working_in_release() -> Bool {
  places.levels_upward()
    .any(level => level.name == "outputs" and io.exists("{level.parent}/RECEIPT.txt"))
}

pub fn reason_for(failure: error.Error) -> Text {
  if failure.code == "exists" {
    "it exists already, and a release is never replaced"
  } else {
    "{failure}"
  }
}

// Writes the bytes that were judged, and not the files, which anyone could have changed since.
pub fn publish(to: Setting, approval: Approval, receipt: Str) {
  claim if succeeds { file_trees.save_tree_with returned _ }

  // A release has the receipt and the approved bytes, each under its own name, and nothing else.
  claim before add_file(_, name, bytes) {
    (name == "RECEIPT.txt" and bytes == receipt.bytes)
      or approval.outputs.any(
        output => name == "outputs/" + output.file.path and bytes == output.file.bytes
      )
  }

  claim never uses TreeWriter.add_file except [add_file]

  barriers = approval.outputs.flat_map(output => output.barriers)
  mode = privacy.for_copy_at(to, barriers).file_mode() catch e { fail e.error() }

  file_trees.save_tree_with("{to}", tree_options(mode), (edit tree) => {
    claim if succeeds {
      every output in approval.outputs {
        any add_file(_, name, _) returned _ { name == "outputs/" + output.file.path }
      }
    }

    add_file(edit tree, "RECEIPT.txt", receipt)
    for output in approval.outputs {
      add_file(edit tree, "outputs/{output.file.path}", output.file.bytes)
    }
  })
}

fn add_file(edit tree: TreeWriter, name: Str, bytes: [u8]) {
  tree.add_file(name, fill: add => add(bytes))
}
