#!/usr/bin/env python3
# Runs the built program, $PROGRAM, in folders whose group and default ACL change. The simulated
# disk has no ACLs, and doesn't pass on a set-group-ID bit.
import errno
import itertools
import os
import struct
import subprocess
import sys
from pathlib import Path

DEFAULT_ACL = "system.posix_acl_default"
STAFF = 5001


def skip(reason):
    Path(os.environ["SKIP_FILE"]).write_text(reason)
    sys.exit(0)


def acl_for(user):
    """The usual 775, with all rights for one more user."""
    entries = [(1, 7, -1), (2, 7, user), (4, 7, -1), (16, 7, -1), (32, 5, -1)]
    return struct.pack("<I", 2) + b"".join(struct.pack("<HHi", *entry) for entry in entries)


def set_up(folder, group, mode, user):
    os.chown(folder, -1, group)
    os.chmod(folder, mode)
    if user is not None:
        os.setxattr(folder, DEFAULT_ACL, acl_for(user))
    elif DEFAULT_ACL in os.listxattr(folder):
        os.removexattr(folder, DEFAULT_ACL)


def write(path, text):
    path = Path(path)
    path.parent.mkdir(parents=True, exist_ok=True)
    path.write_text(text)
    path.chmod(0o640)


def lodge(arguments):
    command = [os.environ["PROGRAM"], *arguments.split()]
    return subprocess.run(command, stdout=subprocess.PIPE, text=True, check=True).stdout


def rights(path):
    found = os.lstat(path)
    names = [name for name in os.listxattr(path, follow_symlinks=False) if "posix_acl" in name]
    return found.st_gid, found.st_mode & 0o7777, {name: os.getxattr(path, name) for name in names}


if os.geteuid() != 0:
    skip("only root can give a folder any group")
try:
    os.mkdir("probe")
    os.setxattr("probe", DEFAULT_ACL, acl_for(6001))
except OSError as error:
    if error.errno != errno.ENOTSUP:
        raise
    skip("this disk has no ACLs")

os.umask(0o002)
write("first/tool", "1")
write("keys/etc/key", "secret")

# A folder is set up for a team after its first install.
os.mkdir("team")
lodge("install team -b first first")
set_up("team", STAFF, 0o2775, None)
lodge("install team -b keys keys")
assert rights("team/etc") == (STAFF, 0o2775, {}), rights("team/etc")
assert rights("team/etc/key") == (STAFF, 0o640, {}), rights("team/etc/key")

# From any setup to any other, all that's written is just like what's made by hand at the top.
for version in "12":
    for name in ["replaced", "edited", "accepted", "old/replaced"]:
        write(f"v{version}/{name}", version)
    write(f"v{version}/same", "same")
    os.symlink(version, f"v{version}/link")
write("v2/new/deep/file", "2")

groups = [os.getegid(), STAFF, STAFF + 1]
setups = list(itertools.product(groups, [0o775, 0o2775], [None, 6001, 6002]))
for number, (earlier, now) in enumerate(itertools.product(setups, setups)):
    top = Path(f"top{number}")
    top.mkdir()
    os.umask(0o027 if number % 5 == 0 else 0o002)
    set_up(top, *earlier)
    lodge(f"install {top} -b a v1")
    untouched = {name: rights(top / name) for name in ["same", "old", "edited", ".lodge"]}

    set_up(top, *now)
    assert lodge(f"install {top} -b a v1") == "a: up to date\n"
    for name in ["edited", "accepted"]:
        (top / name).write_text("mine")
    lodge(f"install {top} -b a v2")
    lodge(f"accept {top} accepted")

    write(top / "my-folder/file", "mine")
    os.symlink("mine", top / "my-link")
    for mine, written in [
        ("my-folder", ["new", "new/deep"]),
        ("my-folder/file", ["replaced", "old/replaced", "new/deep/file", "edited.new", "accepted"]),
        ("my-link", ["link"]),
    ]:
        for name in written:
            assert rights(top / name) == rights(top / mine), (earlier, now, name)
    assert untouched == {name: rights(top / name) for name in untouched}, (earlier, now)

# With none of root's rights, lodge is outside the group. It's refused until .lodge has that too.
os.umask(0o002)
outsider = ["setpriv", "--bounding-set=-all", "--inh-caps=-all", os.environ["PROGRAM"]]
install = [*outsider, "install", "team", "-b", "a", "v1"]
before = sorted(Path("team").rglob("*"))
refusal = subprocess.run(install, capture_output=True, text=True)
assert refusal.returncode == 1 and "as a member of that group" in refusal.stderr, refusal
assert sorted(Path("team").rglob("*")) == before

# Nor does it need a teammate's private file there.
set_up("team/.lodge", STAFF, 0o2775, None)
write("team/.lodge/notes", "private")
os.chown("team/.lodge/notes", 6001, STAFF)
set_up("team", STAFF, 0o2775, 6002)
os.chown("team/.lodge/receipts.json", -1, STAFF)
subprocess.run(install, stdout=subprocess.DEVNULL, check=True)
group, mode, acls = rights("team/old")
assert (group, mode, acls[DEFAULT_ACL]) == (STAFF, 0o2775, acl_for(6002))
