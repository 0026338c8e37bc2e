// The start of a run: all that happens before the pay program is started. `prepare` has the order
// of the steps, and each step words its own refusal.
import io { Folder }
import ./books { Books, damage_in, looks_whole }
import ./contracts { Contract }
import ./findings { Finding, Obstacle }
import ./freshness { Baseline }
import ./own_folder
import ./places
import ./release
import ./runner { Program }
import ./separation
import ./sharing
import ./shelves
import ./unfinished { Clearance }
import ./workspace { Capture, files_of }
import ./writers

// The starting state of a run whose program is ready to start.
pub data Start {
  folder: Folder,
  lock: io.Lock,
  contract: Contract,
  inputs: List<Capture>,
  books: Books,
  baseline: Baseline,
  clearance: Clearance,
}

pub spec fn Start.has_own_books(self) -> Bool {
  identical(@books.contract, @contract) and @books.files == files_of(@inputs)
}

// Nothing is moved until every check has passed.
pub fn prepare(
  contract_file: Setting,
  destination: Setting,
  program: Program,
  is_all_clear: Bool,
) -> Start {
  claim if succeeds {
    last writers.read_inputs returned read and result.inputs == read.files
  }

  contract = read_contract(contract_file)
  program.check_exists()
  folder = Folder.open_to_edit(".")
  lock = take_lock(folder)
  clearance = unfinished.get_clearance(folder, is_all_clear)
  separation.check_apart(destination, contract)
  release.check_available("{destination}")
  (inputs, books) = read_usable_inputs(folder, contract)

  earlier = workspace.find(folder, contract, :output).map(each => each.path)
  check_unneeded(folder, earlier, "{contract_file}", program)
  separation.check_unreleased(folder, earlier)

  baseline = begin(folder, earlier, clearance)
  Start { folder, lock, contract, inputs, books, baseline, clearance }
}

fn read_contract(name: Setting) -> Contract {
  file: Path = "{name}"
  if places.is_linked_out(name) { fail io.error(file, :denied) }
  contracts.parse(io.read_text(file)) catch contracts.Mistake(e) {
    line = if e.line is some(number) { ":{number}" } else { "" }
    fail Obstacle { message: "{file.display()}{line}: {e.message}" }
  }
}

// Two runs at once could each take the other's outputs for their own.
fn take_lock(folder: Folder) -> io.Lock {
  folder.lock(0s) catch io.Error { reason: :busy, .. } {
    fail Obstacle { message: "another run is using this folder" }
  }
}

// Fails with all that's wrong with the inputs, if anything is.
fn read_usable_inputs(folder: Folder, contract: Contract) -> (List<Capture>, Books) {
  collected = writers.read_inputs(folder, contract)
  inputs = take collected.files
  (books, damage) = open_books(contract, inputs)
  found = collected.found + damage + workspace.find_copies(inputs)
  if not found.is_empty() { fail Obstacle { message: "the inputs can't be used", found } }
  (inputs, books)
}

// Returns the books of these inputs, and what's wrong with each by itself.
pub fn open_books(contract: Contract, inputs: [Capture]) -> (Books, List<Finding>) {
  claim identical(result.0.contract, contract) and result.0.files == files_of(inputs)
  claim result.1 == damage_in(contract, files_of(inputs))
  claim not result.1.is_empty() or every input in inputs {
    if input.file.is_time_sheet() { looks_whole(contract, input.file) }
  }

  var books = Books.new(contract), found = List<Finding>()
  for input in inputs { books.add(input.file, edit found) }

  (books, found)
}

// Fails if one of these files, which are about to be moved aside, is the contract or the program.
fn check_unneeded(folder: Folder, paths: [Text], contract_file: Path, program: Program) {
  contract_stat = io.stat(contract_file) else fail io.error(contract_file, :missing)
  program_stat = program.stat()
  for path in paths {
    stat = folder.stat(path) else continue
    if stat.is_same_file(contract_stat) {
      fail Obstacle { message: "the contract names itself as an output" }
    }

    if program_stat is some(started) and stat.is_same_file(started) {
      fail Obstacle { message: "the contract names the pay program, {path}, as an output" }
    }
  }
}

// Sets the earlier outputs aside, notes the time and marks the run as unfinished. If it fails, it
// undoes that.
fn begin(folder: Folder, earlier_paths: [Text], clearance: Clearance) -> Baseline {
  // Each of these files is moved into the wrapper's folder, to a name that's free, and no other is.
  claim if succeeds {
    every path in earlier_paths { Folder.rename_new(from: path) returned _ }
  }

  claim before Folder.rename_new(_, from, to) {
    (earlier_paths.has(from) and to.starts_with(".addup/"))
      or (earlier_paths.has(to) and from.starts_with(".addup/"))
  }

  // They're only moved back if the program won't be run.
  claim if succeeds {
    every Folder.rename_new(_, _, to) returned _ { to.starts_with(".addup/") }
  }

  // The only files that it writes or deletes are its own clock and the mark, in a folder it shares.
  claim before Folder.create_new(_, path) { path is ".addup/clock" | ".addup/unfinished" }
  claim before Folder.remove(_, path) { path is ".addup/clock" | ".addup/unfinished" }
  claim before sharing.share(_, path) { path == ".addup" }
  claim never uses files except [
    files.read,
    Folder.make_folders,
    Folder.rename_new,
    Folder.sync,
    Folder.create_new,
    Folder.remove,
    sharing.share,
  ]

  earlier_outputs = freshness.histories_of(folder, earlier_paths)
  own_folder.set_up(folder)
  shelf = own_folder.unused_shelf(folder)
  {
    if not earlier_paths.is_empty() { shelves.set_aside(folder, shelf, earlier_paths) }
    time = freshness.finished_tick(folder)
    unfinished.mark(folder)
    Baseline { time, earlier_outputs }
  } catch e {
    as_cleanup(() => shelves.put_back(folder, shelf, earlier_paths))
    clearance.give_back(folder)
    fail e
  }
}
