# Reviews

## 2027-01-07, of 9548886

I found four bugs. None loses anyone's work, and the last two are small.

### What I tried
All of it was on the built program and a real disk.
- About 1,900 random histories of `install`, `adopt`, `accept`, `remove` and edits, with three bundles, links and odd names. Half of the changes were also run with a kill or a disk error set for one of their system calls, and then recovered. No edit was lost, each change was whole or undone, and each dry run matched.
- `accept` with hard links, links to `.new` and `.old`, a pipe, read-only and sticky folders, two runs and an upgrade at once, and an edit between a kill and its recovery.
- Receipts that are cut short or reached by a link, nested shared folders, a staged folder inside the shared one, files that come and go during a run, and a full output.
- 40,000 files in as many folders, 1,500 bundles in one command, and a 2 GB file. No command took over 13 s.
- I had only one user. For a teammate's file I changed the file's owner, and ran lodge without root's right to ignore modes. I tried no power cut, no NFS and no earlier version of lodge.

### Bugs, worst first

**1. After a teammate's upgrade, a private file that nobody touched is called edited, and is no longer upgraded or removed.** `s1/key` holds v1 and `s2/key` holds v2, both with mode 600. Ann and Bob share `team`, and each has their own staged folders.

    ann$ lodge install team --bundle k s1
    bob$ lodge install team --bundle k s2
    added key.new
    kept key: lodge can't read it, so the new version is key.new
    k: upgraded
    ann$ lodge install team --bundle k s2
    kept key: it has been edited, so the new version is key.new
    k: up to date

- Right: Ann's run replaces `key`, or at least doesn't call it edited. It's exactly the v1 that lodge wrote. Rule 11 says that a file is never called edited merely because I may not read it, and README.md tells Bob to "ask its owner to run the command".
- Seen: `key` stays at v1. For Ann, `show` says `key: edited`, and `remove` leaves it with `it has been edited`, against rule 6. Installing s1 again says `lodge didn't put it there`. `accept` gets her out, but leaves lodge's own v1 as her `key.old`.

**2. `leftovers` lists installed files as no bundle's when it's given a folder inside the shared one.** Install fmt, which ships `bin/fmt`, into `team`. Then:

    $ lodge leftovers team/bin
    fmt
    total: 1 file

- Right: a refusal or a warning that names `team`, as `install team/bin` gives, or else `total: 0 files`. README.md says that it "lists what belongs to no bundle", and people will delete what it lists.
- Seen: the above, with exit code 0 and no warning. `leftovers team/etc` likewise lists a bundle's edited file and its waiting `.new` copy.

**3. A file that's being opened for writing can fail an upgrade with 3.** Install a bundle that ships `c`. Run `while :; do : >> team/c; done`, and meanwhile install two versions of `c` by turns.

- Right: exit code 1 and "Try again" whenever it's stopped. NOTES.md says that a change is undone and exits with 1 if a file that it would replace is open for writing.
- Seen: of 300 runs, 98 exited with 1, but 41 exited with 3 and `team/c: it's busy`. The file and its receipt were right in the end.

**4. `accept` picks one of two files that `show` spells alike.** A bundle ships `a\xff` and `a\xef\xbf\xbd`, whose name has a real U+FFFD. Both have copies waiting, and `show` prints both as `a�`. Run `lodge accept team a�`.

- Right: a refusal, since NOTES.md says that it "refuses a spelling that could be either of two files with copies".
- Seen: it accepts the second. If only the first has a copy, it says "no new version", though `show` prints `the new version of` with that very spelling.

### For the owner to decide
These look deliberate, but could hurt someone. I saw each of them.
1. **A teammate's install cancels a waiting copy that they can't read.** With `key.new` at mode 600, their install of the same version says `kept key.new: lodge can't read it`, and drops its receipt. From then on its owner's `accept` says "no new version", that version brings no other copy, and a removal leaves `key.new` without a word.
2. **`accept` can open up a settings file.** Mine had mode 600 and the accepted one has the shipped 644, with no warning, so secrets that I merge back in are public. A file of mode 640 also changes to the group of the shared folder's top, as in an upgrade.
3. **A killed `accept` can leave my file in `.lodge/work`,** which anyone may read, until it's recovered. That exposes a file that only its folder kept private.
4. **A rescued file is mentioned only once.** After a kill, an edit of PATH and a new PATH.old, my earlier file went to `.lodge/rescued/1` with a warning. Neither `leftovers` nor the last removal mentions it.
5. **An adopted file that `differs` can be removed, though lodge never wrote it.** It has to be unreadable at an upgrade, and equal to that upgrade's version. So no contents are lost, but NOTES.md says that an unreadable file which lodge didn't write stays someone's.
6. **`leftovers` counts another shared folder as leftovers.** With lint installed in `site/opt`, `leftovers site` says `opt/: 3 files`, which are lint's file and lodge's records.
7. **`leftovers` is slow on a very deep tree.** 3,000 nested folders took 48 s.
8. **README.md's limits are as it says.** A removal deleted the file of a shared folder that had been moved in by hand. An empty folder that I moved to a created one's path was removed. A write through another user's open file was lost.
