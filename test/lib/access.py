"""Sets access lists, and works out as Linux does what another user could do with a file.

    access.py access|default PATH LIST       where LIST is like u::7,u:1234:5,g::5,m::5,o::0
    access.py read|write PATH USER GROUP...  exits with 0 if that user may, going by the path given
    access.py writers PATH USER:GROUP...     prints those of these users who may write
"""
import errno, os, struct, sys

OWNER, USER, OWN_GROUP, GROUP, MASK, OTHERS = 1, 2, 4, 8, 16, 32


def set_list(kind, path, text):
    packed = struct.pack("<I", 2)
    for entry in text.split(","):
        letter, name, bits = entry.split(":")
        tag = {"u": OWNER, "g": OWN_GROUP, "m": MASK, "o": OTHERS}[letter] * (2 if name else 1)
        packed += struct.pack("<HHi", tag, int(bits), int(name or -1))
    os.setxattr(path, "system.posix_acl_" + kind, packed)


def allows(path, user, groups, wanted):
    stat = os.stat(path)
    entries = [(OWN_GROUP, stat.st_mode >> 3 & 7, -1)]
    try:
        if stat.st_mode & 0o70:
            entries = list(struct.iter_unpack("<HHi", os.getxattr(path, "system.posix_acl_access")[4:]))
    except OSError as e:
        if e.errno not in (errno.ENODATA, errno.EOPNOTSUPP):
            raise
    mask = stat.st_mode >> 3 & 7
    as_owner = [stat.st_mode >> 6] if user == stat.st_uid else []
    as_user = [bits & mask for tag, bits, name in entries if (tag, name) == (USER, user)]
    as_member = [
        bits & mask
        for tag, bits, name in entries
        if (tag == OWN_GROUP and stat.st_gid in groups) or (tag == GROUP and name in groups)
    ]
    return any(bits & wanted == wanted for bits in as_owner or as_user or as_member or [stat.st_mode])


def may(action, path, user, groups):
    names = path.split("/")
    wanted = (4 if action == "read" else 2) | (1 if os.path.isdir(path) else 0)
    return allows(path, user, groups, wanted) and all(
        allows("/".join(names[:count]), user, groups, 1) for count in range(1, len(names))
    )


if __name__ == "__main__":
    action, path, *rest = sys.argv[1:]
    if action in ("access", "default"):
        set_list(action, path, rest[0])
    elif action == "writers":
        users = [[int(number) for number in each.split(":")] for each in rest]
        print(*(user for user, *groups in users if may("write", path, user, groups)))
    else:
        sys.exit(0 if may(action, path, int(rest[0]), [int(each) for each in rest[1:]]) else 3)
