// Pay is confidential, so this works out who may get at a copy of the outputs.
import file_details { Opened }
import io { File, Folder }
import unix
import ./access_lists
import ./places

pub data Rights { can_read: Bool, can_write: Bool }

const no_rights = Rights { can_read: false, can_write: false }
const all_rights = Rights { can_read: true, can_write: true }

fn Rights.common(self, other: Rights) -> Rights {
  Rights { can_read: @can_read and other.can_read, can_write: @can_write and other.can_write }
}

// What a file, or a folder on the way to it, lets users other than its owner do with the file.
pub data Barrier { group: Int, for_group: Rights, for_others: Rights }

const shut = Barrier { group: 0, for_group: no_rights, for_others: no_rights }

spec fn rights_of(groups: [Int], barrier: Barrier) -> Rights {
  if groups.has(barrier.group) { barrier.for_group } else { barrier.for_others }
}

spec fn is_within(rights: Rights, limit: Rights) -> Bool {
  (limit.can_read or not rights.can_read) and (limit.can_write or not rights.can_write)
}

// Returns the barrier for a copy, in this group, of files that were behind all of these.
pub fn strictest(barriers: [Barrier], group: Int) -> Barrier {
  // Whatever groups a user is in, the copy allows them nothing that one of the barriers didn't.
  claim result.group == group and every groups: [Int] {
    every barrier in barriers {
      is_within(rights_of(groups, result), rights_of(groups, barrier))
    }
  }

  var for_group = all_rights, for_others = all_rights
  for barrier in barriers {
    // A member of `group` may or may not be in another group, and so may anyone else.
    for_anyone = barrier.for_group.common(barrier.for_others)
    is_same = barrier.group == group
    for_group = for_group.common(if is_same { barrier.for_group } else { for_anyone })
    for_others = for_others.common(if is_same { barrier.for_others } else { for_anyone })
  }

  Barrier { group, for_group, for_others }
}

pub fn Barrier.file_mode(self) -> Int { 0o600 + @for_group.digit() * 8 + @for_others.digit() }

fn Rights.digit(self) -> Int {
  (if @can_read { 4 } else { 0 }) + if @can_write { 2 } else { 0 }
}

// Returns the barriers of an open file, and of each folder between the working folder and it.
pub fn barriers_of(folder: Folder, path: Str, file: File) -> List<Barrier> {
  var barriers: List<Barrier> = [barrier_of(file)], below = path
  while below.cut_last('/') is (parent, some(_)) {
    barrier = barrier_of(folder.subfolder(parent)) catch io.Error {
      reason: :denied | :missing,
      ..,
    } {
      shut  // What can't be looked at is taken to be private.
    }

    barriers.push(barrier)
    below = parent
  }

  barriers
}

fn barrier_of(opened: any Opened) -> Barrier {
  // With an access list, the mode doesn't say who is let in.
  if access_lists.has_list(opened) { return shut }

  metadata = file_details.metadata_of(opened)
  Barrier {
    group: metadata.group,
    for_group: rights_in(metadata.mode >> 3, metadata.kind is :folder),
    for_others: rights_in(metadata.mode, metadata.kind is :folder),
  }
}

// Reads the last digit of a mode. Whoever can enter a folder has all that its files allow.
fn rights_in(mode: Int, is_folder: Bool) -> Rights {
  if is_folder {
    return if mode & 1 != 0 { all_rights } else { no_rights }
  }

  Rights { can_read: mode & 4 != 0, can_write: mode & 2 != 0 }
}

// Returns the barrier for a new folder at this path, with copies of files that were behind these.
pub fn for_copy_at(path: Setting, barriers: [Barrier]) -> Barrier {
  claim if succeeds {
    every groups: [Int] {
      every barrier in barriers {
        is_within(rights_of(groups, result), rights_of(groups, barrier))
      }
    }
  }

  // A list could name anyone, so if anyone couldn't read a file, the copy is for its owner alone.
  claim if succeeds and not may_have_default_list returned false {
    result.file_mode() == 0o600 or every groups: [Int] {
      every barrier in barriers { rights_of(groups, barrier).can_read }
    }
  }

  barrier = strictest(barriers, group_at("{path}"))

  // A default list gives anyone it names what the group has, and takes the place of the umask.
  if not may_have_default_list(path.parent_folder()) { return barrier }
  is_public = (barriers + barriers_left_behind(path)).all(each => each.lets_everyone_read())
  if is_public { barrier } else { shut }
}

fn Barrier.lets_everyone_read(self) -> Bool { @for_group.can_read and @for_others.can_read }

// A folder that can be written but not read won't say.
fn may_have_default_list(folder: Setting) -> Bool {
  access_lists.has_default_list(Folder.open_to_read("{folder}")) catch _ { true }
}

// Returns the barriers of the working folder and those above it, up to one that holds `path` too.
fn barriers_left_behind(path: Setting) -> List<Barrier> {
  var barriers = List<Barrier>()
  {
    for level in places.levels_upward() {
      if io.is_within("{path}", "{level.path}") { break }
      barriers.push(barrier_of(Folder.open_to_read("{level.path}")))
    }
  } catch _ {
    barriers.push(shut)
  }

  barriers
}

// Returns the group that something new at this path would get.
fn group_at(path: Path) -> Int {
  parent = match FileInfo.open_parent(path, :read) {
    :ok(handle) => file_details.metadata_of(handle)
    :failed(reason) => fail io.error(path, reason)
  }

  is_set_group_id = parent.mode & 0o2000 != 0
  if is_set_group_id { parent.group } else { unix.Process.group() }
}
