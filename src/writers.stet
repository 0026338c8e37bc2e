// Watches for writers that aren't the program's descendants, such as a print spooler or a clerk.
import io { Folder }
import ./books { Snapshot }
import ./contracts { Contract, Role }
import ./findings { Finding, about_file, includes, says_of_file }
import ./workspace { Capture, Collected, files_of }

// The outputs have to stay as they are for `settle`, and writers have until `deadline` to stop.
pub data Patience { settle: Duration, deadline: MonotonicTime }

pub fn Patience.has_run_out(self) -> Bool { Clock.monotonic() >= @deadline }

// Linux can't tell whether another user's file, or one on a network disk, is open. `is_open` is
// then false, and only a change gives its writer away.
data Look { stat: io.Stat, is_open: Bool }

fn survey(folder: Folder, contract: Contract, role: Role) -> Map<Text, Look> {
  var looks = Map<Text, Look>()
  for each in workspace.find(folder, contract, role) {
    stat = folder.stat(each.path) else continue
    is_open = stat.kind is :file and folder.is_open_for_writing(each.path) == true
    looks[each.path] = Look { stat, is_open }
  }

  looks
}

// Whether two surveys found the file just the same, and nobody had it open for writing at the
// second.
spec fn has_stayed(path: Text, before: Map<Text, Look>, after: Map<Text, Look>) -> Bool {
  before.get(path) is some(was)
    and after.get(path) is some(now)
    and now.stat == was.stat
    and not now.is_open
}

// Returns the files that are open for writing, or have come, gone or changed between two surveys.
fn unsettled(before: Map<Text, Look>, after: Map<Text, Look>) -> List<Text> {
  claim every path: Text {
    result.has(path)
      == ((before.has(path) or after.has(path)) and not has_stayed(path, before, after))
  }

  after.filter_map((path, look) => {
    if look.is_open or before.get(path)?.stat != look.stat { some(path) } else { none }
  }) + before.keys().filter(path => not after.has(path))
}

// Reports the files that didn't stay as they were while these were read.
fn find_disturbed(
  files: [Capture],
  before: Map<Text, Look>,
  after: Map<Text, Look>,
) -> List<Finding> {
  claim result.is_empty() == have_stayed(files, before, after)

  // A scratch file may have come and gone between the two surveys, and been read half written.
  fleeting =
    files.map(each => each.file.path).filter(path => not before.has(path) and not after.has(path))
  (unsettled(before, after) + fleeting).map(path => about_file(path, "is still being written"))
}

// Every file that was read, or that either survey saw, stayed as it was.
spec fn have_stayed(files: [Capture], before: Map<Text, Look>, after: Map<Text, Look>) -> Bool {
  (every each in files { has_stayed(each.file.path, before, after) }) and every path: Text {
    if before.has(path) or after.has(path) { has_stayed(path, before, after) }
  }
}

// Reads the files, and reports any that didn't stay as they were in the survey `earlier`.
fn read_since(
  earlier: Map<Text, Look>,
  folder: Folder,
  contract: Contract,
  role: Role,
) -> Collected {
  claim before survey(_, surveyed, side) {
    workspace.read_all returned _ and identical(surveyed, contract) and side == role
  }

  claim if succeeds {
    last workspace.read_all returned read
      and last survey returned later
      and result.files == read.files
      and includes(result.found, read.found)
      and result.found.is_empty()
        == (read.found.is_empty() and have_stayed(read.files, earlier, later))
  }

  claim before workspace.read_all(_, _, side) { side == role }

  var collected = workspace.read_all(folder, contract, role)
  disturbed = find_disturbed(collected.files, earlier, survey(folder, contract, role))
  if not disturbed.is_empty() { collected.is_disturbed = true }
  collected.found.append(disturbed)
  collected
}

pub fn read_inputs(folder: Folder, contract: Contract) -> Collected {
  claim before read_since(earlier, _, _, role) {
    last survey(_, _, side) returned looks
      and identical(looks, earlier)
      and side is :input
      and role is :input
  }

  claim if succeeds { last read_since returned collected and result == collected }

  read_since(survey(folder, contract, :input), folder, contract, :input)
}

// Returns the outputs as they were before the wait.
fn survey_and_wait(folder: Folder, contract: Contract, wait: Duration) -> Map<Text, Look> {
  claim before survey(_, _, role) { role is :output and Timer.sleep never called }
  claim if succeeds {
    last survey returned looks
      and identical(looks, result)
      and last Timer.sleep(wait) returned :woke
  }

  looks = survey(folder, contract, :output)
  if Timer.sleep(wait) is not :woke { fail folder.error("", :canceled) }
  looks
}

// Waits for the outputs to settle, or for patience to run out, and then reads them.
pub fn read_outputs(folder: Folder, contract: Contract, patience: Patience) -> Collected {
  // They're compared with a survey from at least `settle` before they were read.
  claim before read_since(earlier, _, _, role) {
    last survey_and_wait(_, _, wait) returned looks
      and identical(looks, earlier)
      and wait == patience.settle
      and role is :output
  }

  claim if succeeds { last read_since returned collected and result == collected }

  // A spooler that has workers' documents to print may end a pause just as the outputs are read.
  may_resume = contract.sources.any(source => contract.is_per_worker(source))
  loop {
    earlier = survey_and_wait(folder, contract, patience.settle)
    is_settled = unsettled(earlier, survey(folder, contract, :output)).is_empty()
    if is_settled or patience.has_run_out() {
      collected = read_since(earlier, folder, contract, :output)
      if may_resume and collected.is_disturbed and not patience.has_run_out() { continue }
      return collected
    }
  }
}

// How the contract's files last looked, so that a long wait doesn't read them over and over.
pub type Watch { looks: List<Map<Text, Look>> = [] }

pub fn Watch.new() -> Watch { Watch {} }

// Returns true once the files differ from what the last call saw, or false if patience runs out.
// The first call doesn't wait, since it can't tell what has changed.
pub fn Watch.wait_for_change(
  edit self,
  folder: Folder,
  contract: Contract,
  patience: Patience,
) -> Bool {
  loop {
    time_left = patience.deadline - Clock.monotonic()
    looks = Role.all.map(role => survey(folder, contract, role))
    if looks != @looks {
      @looks = looks
      return true
    }

    if time_left <= 0s { return false }
    if Timer.sleep(min(patience.settle, time_left)) is not :woke {
      fail folder.error("", :canceled)
    }
  }
}

// Reports the inputs that aren't what they were. The outputs could agree with only one version.
pub fn check_inputs_kept(folder: Folder, contract: Contract, inputs: [Capture]) -> List<Finding> {
  claim if succeeds {
    last read_inputs returned now
      and last find_changes(first, second) returned changes
      and first == inputs
      and second == now.files
      and result == now.found + changes
  }

  now = read_inputs(folder, contract)
  now.found + find_changes(inputs, now.files)
}

spec fn has_path(files: [Capture], path: Text) -> Bool { files.any(each => each.file.path == path) }

spec fn has_same(files: [Capture], file: Snapshot) -> Bool {
  files.any(each => each.file.path == file.path and each.file.bytes == file.bytes)
}

fn find_changes(first: [Capture], second: [Capture]) -> List<Finding> {
  // A file that's new, gone or different by a single byte is named.
  claim every each in second {
    has_same(first, each.file)
      or says_of_file(result, each.file.path, "changed during the run")
      or says_of_file(result, each.file.path, "appeared during the run")
  }

  claim every each in first {
    has_path(second, each.file.path)
      or says_of_file(result, each.file.path, "disappeared during the run")
  }

  // Nothing is reported of files that are just as they were.
  claim if first.all_distinct(each => each.file.path) and files_of(first) == files_of(second) {
    result.is_empty()
  }

  at_start = Map.of(first, each => (each.file.path, each.file.bytes))
  changed = second.filter_map(each => {
    path = each.file.path
    bytes = at_start.get(path) else return some(about_file(path, "appeared during the run"))
    if bytes == each.file.bytes { none } else { some(about_file(path, "changed during the run")) }
  })

  remaining = Set.of(second.map(each => each.file.path))
  gone = first.map(each => each.file.path).filter(path => not remaining.has(path))
  changed + gone.map(path => about_file(path, "disappeared during the run"))
}
