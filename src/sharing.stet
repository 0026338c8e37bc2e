// Lets every clerk use the wrapper's own folder, whoever made it and whatever their umask.
import file_details
import io { Folder }
import ./access_lists { Entry }

// What each user and group may do in a folder, as the digit of a mode.
data Access { users: Map<u32, u16>, groups: Map<u32, u16>, others: u16 }

// Lets everyone do in the folder at `path` what they can in the working folder. It's never sticky,
// since one clerk has to remove another's mark.
pub fn share(folder: Folder, path: Str) {
  claim before file_details.set_metadata(_, changed) { changed == path }

  top = file_details.metadata_of(folder)
  if_allowed(() => file_details.set_metadata(folder, path, group: top.group))
  if_allowed(() => file_details.set_metadata(folder, path, user: top.user))

  own = folder.subfolder(path)
  metadata = file_details.metadata_of(own)
  var access = access_of(folder)
  _ = access.users.swap_remove(u32(metadata.user))
  for_group = access.groups.swap_remove(u32(metadata.group)) else access.others
  mode = (metadata.mode & 0o2000) + 0o700 + Int(for_group & 7) * 8 + Int(access.others & 7)
  if_allowed(() => file_details.set_metadata(folder, path, mode))

  // Only a list can let in an owner or a group that this clerk couldn't give the folder to.
  if_allowed(() => {
    if access_lists.write(own, access.list(for_group)) is some(reason) {
      fail folder.error(path, reason)
    }
  })
}

// Only a folder's owner can change it, and not every disk has owners, modes and lists.
fn if_allowed(change: fn() fails io.Error) {
  change() catch io.Error { reason: :denied | :unsupported | :invalid, .. } {}
}

fn access_of(folder: Folder) -> Access {
  list = access_lists.read(folder)

  // With a list, the mode's middle digit is a limit on every group and named user.
  metadata = file_details.metadata_of(folder)
  (mode, group) = (u16(metadata.mode), u32(metadata.group))
  mask = (mode >> 3) & 7
  var users = Map<u32, u16>(), groups = Map.of_pairs([(group, mask)])
  for Entry { kind, rights, id } in list {
    match kind {
      :user => users[id] = rights & mask
      :own_group => groups[group] = rights & mask
      :group => groups.get_or_insert(id, 0) |= rights & mask
      :owner | :mask | :others => {}  // The mode has these.
    }
  }

  users[u32(metadata.user)] = (mode >> 6) & 7
  Access { users, groups, others: mode & 7 }
}

// Returns the list for a folder whose own owner and group aren't among these. If it names nobody,
// it's just a mode, and takes the place of any list that the folder had.
fn Access.list(self, for_group: u16) -> List<Entry> {
  var list: List<Entry> = [
    Entry { kind: :owner, rights: 7 },
    Entry { kind: :own_group, rights: for_group },
    Entry { kind: :others, rights: @others },
  ]
  for id, rights in @users { list.push(Entry { kind: :user, rights, id }) }
  for id, rights in @groups { list.push(Entry { kind: :group, rights, id }) }
  if not (@users.is_empty() and @groups.is_empty()) { list.push(Entry { kind: :mask, rights: 7 }) }
  list
}
