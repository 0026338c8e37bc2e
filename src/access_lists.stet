// How Linux stores access lists, which are extended attributes of a file or a folder.
import file_details { Opened }
import io { Folder }
import system { FsError }

const own_list = "system.posix_acl_access"
const default_list = "system.posix_acl_default"  // What's made in the folder inherits this one.

const version: u32 = 2

// The kinds of entry. Linux needs a list to be in the order of these tags, and then of the ids.
pub table Kind | tag: u16 {
  owner        | 1
  user         | 2
  own_group    | 4
  group        | 8
  mask         | 16
  others       | 32
}

// `rights` is like a digit of a mode. Only a `user` or a `group` has an `id`.
pub data Entry { kind: Kind, rights: u16, id: u32 = 0 }

pub fn has_list(opened: any Opened) -> Bool { has_attribute(opened, own_list) }

pub fn has_default_list(folder: Folder) -> Bool { has_attribute(folder, default_list) }

fn has_attribute(opened: any Opened, name: Str) -> Bool {
  attributes = file_details.attributes(opened) catch io.Error { reason: :unsupported, .. } { [] }
  attributes.has(name.bytes)
}

// Returns no entries if the folder has no list.
pub fn read(folder: Folder) -> List<Entry> {
  match FileInfo.get_attribute(folder.handle, own_list) {
    :ok(bytes) => decode(bytes)
    :failed(:missing | :unsupported) => []
    :failed(reason) => fail folder.error("", reason)
  }
}

// Replaces the folder's list. Returns the reason if it can't.
pub fn write(folder: Folder, list: [Entry]) -> FsError? {
  :failed(reason) =
    FileControl.set_attribute(folder.handle, own_list, encode(list)) else return none
  reason
}

fn decode(bytes: [u8]) -> List<Entry> {
  var list = List<Entry>()
  for at in 4..bytes.size by 8 {
    (some(tag), some(rights), some(id)) =
      (bytes.le16(at), bytes.le16(at + 2), bytes.le32(at + 4)) else break
    kind = Kind.all.first_where(each => each.tag == tag) else continue
    list.push(Entry { kind, rights, id })
  }

  list
}

fn encode(list: [Entry]) -> List<u8> {
  var bytes = List<u8>()
  bytes.put_le32(version)
  for entry in list.sorted_by(each => (each.kind.tag, each.id)) {
    bytes.put_le16(entry.kind.tag)
    bytes.put_le16(entry.rights)
    bytes.put_le32(entry.id)
  }

  bytes
}

test "a list is stored in the order that Linux needs, and reads back" {
  (owner, others) = (Entry { kind: :owner, rights: 7 }, Entry { kind: :others, rights: 0 })
  (low, high) =
    (Entry { kind: :user, rights: 5, id: 9 }, Entry { kind: :user, rights: 4, id: 1234 })
  expect decode(encode([others, high, low, owner])) == [owner, low, high, others]
  expect encode([high]) == [2, 0, 0, 0, 2, 0, 4, 0, 0xd2, 4, 0, 0]
}
