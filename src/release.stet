// Publishes the outputs of an accepted run, as a new folder that appears whole or not at all.
import error
import file_trees { TreeWriter }
import system { TreeOptions }
import ./findings { Obstacle }
import ./privacy
import ./verdict { Approval }

data Rehearsed {}

fn tree_options(mode: Int) -> TreeOptions {
  claim not result.replace_target

  TreeOptions {
    max_total_bytes: Size.largest(),
    max_entries: Size.largest(),
    allow_control_chars: true,
    mode,
  }
}

// Fails unless the folder could be made now, so that the program isn't run for nothing. If it were
// there already, a rejected run could also be mistaken for the one that made it.
pub fn check_available(to: Path) {
  file_trees.save_tree_with(to, tree_options(0o600), _ => fail Rehearsed {}) catch e {
    if e is error.Error(failure) {
      fail Obstacle { message: "can't release to {to.display()}: {reason_for(failure)}" }
    }
  }
}

pub fn reason_for(failure: error.Error) -> Text {
  if failure.code == "exists" {
    "it exists already, and a release is never replaced"
  } else {
    "{failure}"
  }
}

// Writes the bytes that were judged, and not the files, which anyone could have changed since.
pub fn publish(to: Path, approval: Approval, receipt: Str) {
  claim if succeeds { file_trees.save_tree_with returned _ }

  // A release has the receipt and the approved bytes, each under its own name, and nothing else.
  claim before add_file(_, name, bytes) {
    (name == "RECEIPT.txt" and bytes == receipt.bytes)
      or approval.outputs.any(
        output => name == "outputs/" + output.file.path and bytes == output.file.bytes
      )
  }

  claim never uses TreeWriter.add_file except [add_file]

  barriers = approval.outputs.flat_map(output => output.barriers)
  group = privacy.group_at(to) catch e { fail e.error() }
  mode = privacy.strictest(barriers, group).file_mode()

  file_trees.save_tree_with(to, tree_options(mode), (edit tree) => {
    claim if succeeds {
      every output in approval.outputs {
        any add_file(_, name, _) returned _ { name == "outputs/" + output.file.path }
      }
    }

    add_file(edit tree, "RECEIPT.txt", receipt)
    for output in approval.outputs {
      add_file(edit tree, "outputs/{output.file.path}", output.file.bytes)
    }
  })
}

fn add_file(edit tree: TreeWriter, name: Str, bytes: [u8]) {
  tree.add_file(name, fill: add => add(bytes))
}
