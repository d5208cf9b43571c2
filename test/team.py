#!/usr/bin/env python3
# Runs the built program, $PROGRAM, in folders whose group and default ACL change. The simulated
# disk has no ACLs, and doesn't pass on a set-group-ID bit.
import errno
import os
import struct
import subprocess
import sys
from pathlib import Path

DEFAULT_ACL = "system.posix_acl_default"
STAFF = 5001


def skip(reason):
    Path(os.environ["SKIP_FILE"]).write_text(reason)
    sys.exit(0)


def acl_for(user):
    """The usual 775, with all rights for one more user."""
    entries = [(1, 7, -1), (2, 7, user), (4, 7, -1), (16, 7, -1), (32, 5, -1)]
    return struct.pack("<I", 2) + b"".join(struct.pack("<HHi", *entry) for entry in entries)


def set_up(folder, group, mode, user):
    os.chown(folder, -1, group)
    os.chmod(folder, mode)
    if user is not None:
        os.setxattr(folder, DEFAULT_ACL, acl_for(user))
    elif DEFAULT_ACL in os.listxattr(folder):
        os.removexattr(folder, DEFAULT_ACL)


def write(path, text):
    path = Path(path)
    path.parent.mkdir(parents=True, exist_ok=True)
    path.write_text(text)
    path.chmod(0o640)


def lodge(arguments):
    command = [os.environ["PROGRAM"], *arguments.split()]
    return subprocess.run(command, stdout=subprocess.PIPE, text=True, check=True).stdout


def rights(path):
    found = os.lstat(path)
    names = [name for name in os.listxattr(path, follow_symlinks=False) if "posix_acl" in name]
    return found.st_gid, found.st_mode & 0o7777, {name: os.getxattr(path, name) for name in names}


if os.geteuid() != 0:
    skip("only root can give a folder any group")
try:
    os.mkdir("probe")
    os.setxattr("probe", DEFAULT_ACL, acl_for(6001))
except OSError as error:
    if error.errno != errno.ENOTSUP:
        raise
    skip("this disk has no ACLs")

os.umask(0o002)
write("first/tool", "1")
write("keys/etc/key", "secret")

# A folder is set up for a team after its first install.
os.mkdir("team")
lodge("install team -b first first")
set_up("team", STAFF, 0o2775, None)
lodge("install team -b keys keys")
assert rights("team/etc") == (STAFF, 0o2775, {}), rights("team/etc")
assert rights("team/etc/key") == (STAFF, 0o640, {}), rights("team/etc/key")
