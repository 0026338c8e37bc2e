// Publishes the outputs of an accepted run, as a new folder that appears whole or not at all.
import error
import file_trees { TreeWriter }
import system { TreeOptions }
import ./findings { Obstacle }
import ./privacy
import ./verdict { Approval }

// A release's layout. A folder that has both of these is taken for a release.
pub const receipt_file = "RECEIPT.txt"
pub const outputs_folder = "outputs"

// Failing with this abandons a trial release once it has been begun, so that nothing is left of it.
data AbandonTrial {}

fn tree_options(mode: Int) -> TreeOptions {
  claim not result.replace_target

  TreeOptions {
    max_total_bytes: Size.largest(),
    max_entries: Size.largest(),
    allow_control_chars: true,
    mode,
  }
}

// Fails unless the folder could be made now, so that the program isn't run for nothing. If it were
// there already, a rejected run could also be mistaken for the one that made it.
pub fn check_available(to: Path) {
  file_trees.save_tree_with(to, tree_options(0o600), _ => fail AbandonTrial {}) catch e {
    if e is error.Error(failure) {
      fail Obstacle { message: "can't release to {to.display()}: {reason_for(failure)}" }
    }
  }
}

pub fn reason_for(failure: error.Error) -> Text {
  if failure.code == "exists" {
    "it exists already, and a release is never replaced"
  } else {
    "{failure}"
  }
}

// Writes the bytes that were judged, and not the files, which anyone could have changed since.
pub fn publish(to: Setting, approval: Approval, receipt: Str) {
  claim if succeeds { file_trees.save_tree_with returned _ }

  // A release has the receipt and the approved bytes, each under its own name, and nothing else.
  claim before add_file(_, name, bytes) {
    (name == "RECEIPT.txt" and bytes == receipt.bytes)
      or approval.outputs.any(
        output => name == "outputs/" + output.file.path and bytes == output.file.bytes
      )
  }

  claim never uses TreeWriter.add_file except [add_file]

  barriers = approval.outputs.flat_map(output => output.barriers)
  mode = privacy.for_copy_at(to, barriers).file_mode() catch e { fail e.error() }

  file_trees.save_tree_with("{to}", tree_options(mode), (edit tree) => {
    claim if succeeds {
      every output in approval.outputs {
        any add_file(_, name, _) returned _ { name == "outputs/" + output.file.path }
      }
    }

    add_file(edit tree, receipt_file, receipt)
    for output in approval.outputs {
      add_file(edit tree, "{outputs_folder}/{output.file.path}", output.file.bytes)
    }
  })
}

fn add_file(edit tree: TreeWriter, name: Str, bytes: [u8]) {
  tree.add_file(name, fill: add => add(bytes))
}
