// Publishes the outputs of an accepted run, as a new folder that appears whole or not at all.
import error
import file_trees
import system { TreeOptions }
import ./findings { Obstacle }
import ./verdict { Approval }

data Rehearsed {}

fn tree_options(mode: Int) -> TreeOptions {
  TreeOptions {
    max_total_bytes: Size.largest(),
    max_entries: Size.largest(),
    allow_control_chars: true,
    mode: 0o600 | (mode & 0o066),
  }
}

// Fails unless the folder could be made now, so that the program isn't run for nothing. If it were
// there already, a rejected run could also be mistaken for the one that made it.
pub fn check_available(to: Path) {
  file_trees.save_tree_with(to, tree_options(0), _ => fail Rehearsed {}) catch e {
    if e is error.Error(failure) {
      fail Obstacle { message: "can't release to {to.display()}: {reason_for(failure)}" }
    }
  }
}

pub fn reason_for(failure: error.Error) -> Text {
  if failure.code == "exists" {
    "it exists already, and a release is never replaced"
  } else {
    "{failure}"
  }
}

// Writes the bytes that were judged, and not the files, which anyone could have changed since.
pub fn publish(to: Path, approval: Approval, receipt: Str) {
  // Pay is confidential, so the release is as private as the most private of the outputs.
  var mode = 0o666
  for output in approval.outputs { mode &= output.mode }

  file_trees.save_tree_with(to, tree_options(mode), (edit tree) => {
    tree.add_file("RECEIPT.txt", fill: add => add(receipt))
    for output in approval.outputs {
      tree.add_file("outputs/{output.file.path}", fill: add => add(output.file.bytes))
    }
  })
}
