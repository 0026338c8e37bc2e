// Keeps releases and outputs apart: nothing is written into a release, or moved out of one.
import io { Folder }
import ./contracts { Contract, Source }
import ./findings { Obstacle }
import ./places
import ./release { outputs_folder, receipt_file }

// Fails if the program would write an output at or inside the release, where it could be paid from.
pub fn check_apart(to: Setting, contract: Contract) {
  names = places.real_names(to)
  (here, there) = (with_slashes(places.real_names(".")), with_slashes(names))
  name = names.last() else ""
  for Source { role, pattern, .. } in contract.sources {
    if role is :input { continue }

    // A * skips folders, so one that ends its line, as in out/*, leaves room for releases there.
    has_its_name = pattern.matches(name) and pattern.suffix != ""
    path = if has_its_name { pattern.path_of(name) } else { pattern.written() }
    if "{here}{path}/".starts_with(there) {
      fail Obstacle {
        message: "the release {to} can't hold the outputs, but the contract names {pattern.written()}",
      }
    }
  }
}

fn with_slashes(names: [Text]) -> Text { names.map(name => "{name}/").join("") }

// Fails if one of these files, which are about to be moved aside, is part of an earlier release.
pub fn check_unreleased(folder: Folder, paths: [Text]) {
  if paths.is_empty() { return }
  are_all_released = is_working_in_release()
  for path in paths {
    if are_all_released or is_released(folder, path) {
      fail Obstacle { message: "{path} is in an output's place, but is part of an earlier release" }
    }
  }
}

// Whether the file is a release's receipt or among its outputs, going by the folders in its path.
fn is_released(folder: Folder, path: Str) -> Bool {
  var top = ""
  for name in path.split('/') {
    if (name == outputs_folder or name == receipt_file)
        and folder.stat("{top}{outputs_folder}")?.kind == :folder
        and folder.exists("{top}{receipt_file}") {
      return true
    }

    top.add("{name}/")
  }

  false
}

// Whether the working folder is a release's outputs/, or is below that.
fn is_working_in_release() -> Bool {
  places.levels_upward()
    .any(level => level.name == outputs_folder and io.exists("{level.parent}/{receipt_file}"))
}
