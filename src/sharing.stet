// Lets every clerk use the wrapper's own folder, whoever made it and whatever their umask.
import file_details
import io { Folder }

const list_name = "system.posix_acl_access"

// The kinds of entry in an access list, in the order that Linux keeps them.
table Kind  | tag: u16 {
  owner     | 1
  user      | 2
  own_group | 4
  group     | 8
  mask      | 16
  others    | 32
}

// What each user and group may do in a folder, as the digit of a mode.
data Access { users: Map<u32, u16>, groups: Map<u32, u16>, others: u16 }

// Lets everyone do in the folder at `path` what they can in the working folder. It's never sticky,
// since one clerk has to remove another's mark.
pub fn share(folder: Folder, path: Str) {
  claim before file_details.set_metadata(_, changed) { changed == path }

  top = file_details.metadata_of(folder)
  if_allowed(() => file_details.set_metadata(folder, path, group: top.group))
  if_allowed(() => file_details.set_metadata(folder, path, user: top.user))

  own = folder.subfolder(path)
  metadata = file_details.metadata_of(own)
  var access = access_of(folder)
  _ = access.users.swap_remove(u32(metadata.user))
  for_group = access.groups.swap_remove(u32(metadata.group)) else access.others
  mode = (metadata.mode & 0o2000) + 0o700 + Int(for_group & 7) * 8 + Int(access.others & 7)
  if_allowed(() => file_details.set_metadata(folder, path, mode))

  // Only a list can let in an owner or a group that this clerk couldn't give the folder to.
  if_allowed(() => {
    if FileControl.set_attribute(own.handle, list_name, access.list(for_group)) is :failed(reason) {
      fail folder.error(path, reason)
    }
  })
}

// Only a folder's owner can change it, and not every disk has owners, modes and lists.
fn if_allowed(change: fn() fails io.Error) {
  change() catch io.Error { reason: :denied | :unsupported | :invalid, .. } {}
}

fn access_of(folder: Folder) -> Access {
  list: List<u8> = match FileInfo.get_attribute(folder.handle, list_name) {
    :ok(bytes) => bytes
    :failed(:missing | :unsupported) => []
    :failed(reason) => fail folder.error("", reason)
  }

  // With a list, the mode's middle digit is a limit on every group and named user.
  metadata = file_details.metadata_of(folder)
  (mode, group) = (u16(metadata.mode), u32(metadata.group))
  mask = (mode >> 3) & 7
  var users = Map<u32, u16>(), groups = Map.of_pairs([(group, mask)])
  for at in 4..list.size by 8 {
    (some(tag), some(bits), some(id)) =
      (list.le16(at), list.le16(at + 2), list.le32(at + 4)) else break
    rights = bits & mask
    if tag == Kind.user.tag { users[id] = rights }
    if tag == Kind.own_group.tag { groups[group] = rights }
    if tag == Kind.group.tag { groups.get_or_insert(id, 0) |= rights }
  }

  users[u32(metadata.user)] = (mode >> 6) & 7
  Access { users, groups, others: mode & 7 }
}

// Returns the list for a folder whose own owner and group aren't among these. If it names nobody,
// it's just a mode, and takes the place of any list that the folder had.
fn Access.list(self, for_group: u16) -> List<u8> {
  var list: List<u8> = [2, 0, 0, 0]  // The format's version.
  add_entry(edit list, :owner, 7)
  for id in @users.keys().sorted() { add_entry(edit list, :user, @users.get(id) else 0, id) }
  add_entry(edit list, :own_group, for_group)
  for id in @groups.keys().sorted() { add_entry(edit list, :group, @groups.get(id) else 0, id) }
  if not (@users.is_empty() and @groups.is_empty()) { add_entry(edit list, :mask, 7) }
  add_entry(edit list, :others, @others)
  list
}

fn add_entry(edit list: List<u8>, kind: Kind, rights: u16, id: u32 = 0) {
  list.put_le16(kind.tag)
  list.put_le16(rights)
  list.put_le32(id)
}
