// Watches for writers that aren't the program's descendants, such as a print spooler or a clerk.
import io { Folder }
import tasks
import ./contracts { Contract, Role }
import ./findings { Finding, about_file }
import ./workspace { Capture }

// The outputs have to stay as they are for `settle`, and writers get `linger` to stop.
pub data Patience { settle: Duration, linger: Duration }

// Linux can't tell whether another user's file, or one on a network disk, is open. `is_open` is
// then false, and only a change gives its writer away.
data Look { stat: io.Stat, is_open: Bool }

fn survey(folder: Folder, contract: Contract, role: Role) -> Map<Text, Look> {
  var looks = Map<Text, Look>()
  for each in workspace.find(folder, contract, role) {
    stat = folder.stat(each.path) else continue
    is_open = stat.kind is :file and folder.is_open_for_writing(each.path) == true
    looks[each.path] = Look { stat, is_open }
  }

  looks
}

// Returns the files that are open for writing, or have come, gone or changed between two surveys.
fn unsettled(before: Map<Text, Look>, after: Map<Text, Look>) -> List<Text> {
  after.filter_map((path, look) => {
    if look.is_open or before.get(path)?.stat != look.stat { some(path) } else { none }
  }) + before.keys().filter(path => not after.has(path))
}

// Reads the files, and reports any that didn't stay as they were in the survey `before`.
fn read_since(
  before: Map<Text, Look>,
  folder: Folder,
  contract: Contract,
  role: Role,
  edit found: List<Finding>,
) -> List<Capture> {
  files = workspace.read_all(folder, contract, role, edit found)
  after = survey(folder, contract, role)

  // A scratch file may have come and gone between the two surveys, and been read half written.
  fleeting =
    files.map(each => each.file.path).filter(path => not before.has(path) and not after.has(path))
  for path in unsettled(before, after) + fleeting {
    found.push(about_file(path, "is still being written"))
  }

  files
}

pub fn read_inputs(folder: Folder, contract: Contract, edit found: List<Finding>) -> List<Capture> {
  read_since(survey(folder, contract, :input), folder, contract, :input, edit found)
}

// Waits for the outputs to settle, or for patience to run out, and then reads them.
pub fn read_outputs(
  folder: Folder,
  contract: Contract,
  patience: Patience,
  edit found: List<Finding>,
) -> List<Capture> {
  deadline = Clock.monotonic() + patience.linger
  var before = survey(folder, contract, :output)
  loop {
    if tasks.sleep(patience.settle) is not :woke { fail folder.error("", :canceled) }
    after = survey(folder, contract, :output)
    if unsettled(before, after).is_empty() or Clock.monotonic() >= deadline { break }
    before = after
  }

  read_since(before, folder, contract, :output, edit found)
}

// Reports the inputs that aren't what they were. The outputs could agree with only one version.
pub fn check_inputs_kept(
  folder: Folder,
  contract: Contract,
  inputs: [Capture],
  edit found: List<Finding>,
) {
  var at_start = Map.of(inputs, input => (input.file.path, input.file.bytes[..]))
  for input in read_inputs(folder, contract, edit found) {
    path = input.file.path
    if at_start.swap_remove(path) is some(bytes) {
      if bytes != input.file.bytes { found.push(about_file(path, "changed during the run")) }
    } else {
      found.push(about_file(path, "appeared during the run"))
    }
  }

  for path in at_start.keys() { found.push(about_file(path, "disappeared during the run")) }
}
