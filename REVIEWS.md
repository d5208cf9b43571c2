# Reviews

## 2027-01-07, of 9548886

I found four bugs. None loses anyone's work, and the last two are small.

### What I tried
All of it was on the built program and a real disk.
- About 1,900 random histories of `install`, `adopt`, `accept`, `remove` and edits, with three bundles, links and odd names. Half of the changes were also run with a kill or a disk error set for one of their system calls, and then recovered. No edit was lost, each change was whole or undone, and each dry run matched.
- `accept` with hard links, links to `.new` and `.old`, a pipe, read-only and sticky folders, two runs and an upgrade at once, and an edit between a kill and its recovery.
- Receipts that are cut short or reached by a link, nested shared folders, a staged folder inside the shared one, files that come and go during a run, and a full output.
- 40,000 files in as many folders, 1,500 bundles in one command, and a 2 GB file. No command took over 13 s.
- I had only one user. For a teammate's file I changed the file's owner, and ran lodge without root's right to ignore modes. I tried no power cut, no NFS and no earlier version of lodge.

### Bugs, worst first

**1. After a teammate's upgrade, a private file that nobody touched is called edited, and is no longer upgraded or removed.** `s1/key` holds v1 and `s2/key` holds v2, both with mode 600. Ann and Bob share `team`, and each has their own staged folders.

    ann$ lodge install team --bundle k s1
    bob$ lodge install team --bundle k s2
    added key.new
    kept key: lodge can't read it, so the new version is key.new
    k: upgraded
    ann$ lodge install team --bundle k s2
    kept key: it has been edited, so the new version is key.new
    k: up to date

- Right: Ann's run replaces `key`, or at least doesn't call it edited. It's exactly the v1 that lodge wrote. Rule 11 says that a file is never called edited merely because I may not read it, and README.md tells Bob to "ask its owner to run the command".
- Seen: `key` stays at v1. For Ann, `show` says `key: edited`, and `remove` leaves it with `it has been edited`, against rule 6. Installing s1 again says `lodge didn't put it there`. `accept` gets her out, but leaves lodge's own v1 as her `key.old`.

**2. `leftovers` lists installed files as no bundle's when it's given a folder inside the shared one.** Install fmt, which ships `bin/fmt`, into `team`. Then:

    $ lodge leftovers team/bin
    fmt
    total: 1 file

- Right: a refusal or a warning that names `team`, as `install team/bin` gives, or else `total: 0 files`. README.md says that it "lists what belongs to no bundle", and people will delete what it lists.
- Seen: the above, with exit code 0 and no warning. `leftovers team/etc` likewise lists a bundle's edited file and its waiting `.new` copy.

**3. A file that's being opened for writing can fail an upgrade with 3.** Install a bundle that ships `c`. Run `while :; do : >> team/c; done`, and meanwhile install two versions of `c` by turns.

- Right: exit code 1 and "Try again" whenever it's stopped. NOTES.md says that a change is undone and exits with 1 if a file that it would replace is open for writing.
- Seen: of 300 runs, 98 exited with 1, but 41 exited with 3 and `team/c: it's busy`. The file and its receipt were right in the end.

**4. `accept` picks one of two files that `show` spells alike.** A bundle ships `a\xff` and `a\xef\xbf\xbd`, whose name has a real U+FFFD. Both have copies waiting, and `show` prints both as `a�`. Run `lodge accept team a�`.

- Right: a refusal, since NOTES.md says that it "refuses a spelling that could be either of two files with copies".
- Seen: it accepts the second. If only the first has a copy, it says "no new version", though `show` prints `the new version of` with that very spelling.

### For the owner to decide
These look deliberate, but could hurt someone. I saw each of them.
1. **A teammate's install cancels a waiting copy that they can't read.** With `key.new` at mode 600, their install of the same version says `kept key.new: lodge can't read it`, and drops its receipt. From then on its owner's `accept` says "no new version", that version brings no other copy, and a removal leaves `key.new` without a word.
2. **`accept` can open up a settings file.** Mine had mode 600 and the accepted one has the shipped 644, with no warning, so secrets that I merge back in are public. A file of mode 640 also changes to the group of the shared folder's top, as in an upgrade.
3. **A killed `accept` can leave my file in `.lodge/work`,** which anyone may read, until it's recovered. That exposes a file that only its folder kept private.
4. **A rescued file is mentioned only once.** After a kill, an edit of PATH and a new PATH.old, my earlier file went to `.lodge/rescued/1` with a warning. Neither `leftovers` nor the last removal mentions it.
5. **An adopted file that `differs` can be removed, though lodge never wrote it.** It has to be unreadable at an upgrade, and equal to that upgrade's version. So no contents are lost, but NOTES.md says that an unreadable file which lodge didn't write stays someone's.
6. **`leftovers` counts another shared folder as leftovers.** With lint installed in `site/opt`, `leftovers site` says `opt/: 3 files`, which are lint's file and lodge's records.
7. **`leftovers` is slow on a very deep tree.** 3,000 nested folders took 48 s.
8. **README.md's limits are as it says.** A removal deleted the file of a shared folder that had been moved in by hand. An empty folder that I moved to a created one's path was removed. A write through another user's open file was lost.

## 2027-01-07, of 1af907a

A second review of the same code, which looked where the first didn't. I found four more bugs, and none loses anyone's work. The numbers go on from those above.

### What I tried
All of it was on the built program and a real file system.
- Teams that are set up by a set-group-ID folder, by an ACL or by a umask, and a setup that changes after the first install.
- Where lodge is run from: a bundle's folder, a deleted or closed folder, through links, and as a bundle that upgrades and removes itself.
- Four earlier versions of lodge. I killed about 1,500 changes in one version and recovered them in another, from old to new and from new to old. Each was whole or undone. A kill of the very first version can leave a `.lodge/work` that has to be moved by hand, as the refusal says.
- A kill in one of two nested folders, and a journal whose path leads out of the folder.
- A disk that can't swap names or refuse to overwrite, by making those calls fail. A limit on file size, an immutable file, closed outputs, and names that look like options, temporary files or lodge's escapes.
- An upgrade and a removal of 100,000 files that fail at the last one. They were undone in 31 s and 62 s.
- I too had only one user. For a teammate I changed the files' owner, and ran lodge without root's rights over other people's files. I tried no power cut and no real NFS.

### Bugs, worst first

**5. One private file in `.lodge` stops every change by everyone else, and lodge can put it there itself.** Ann and Bob share `team`, set up as README.md says. Ann's edited `c` has mode 600, and a copy is waiting. Her `accept team c` is killed just before her file gets to `c.old`. She then edits `c` and makes a `c.old`.

    ann$ lodge recover team
    lodge: undid a change that didn't finish
    lodge: c has changed since, so the file that you had there is now .lodge/rescued/1
    bob$ lodge install team --bundle b s2
    lodge: team/.lodge: access is denied

It needs no kill if Ann just keeps a file of mode 600 at `team/.lodge/notes`.

- Right: `b: installed`, as Bob's dry run says. The change has nothing to do with that file, and README.md says that what someone keeps in `.lodge` is left alone.
- Seen: Bob's `install`, `adopt` and `remove` exit with 3, for any bundle. The message names `.lodge`, which he may read and write, and not the file. His `recover` exits with 0 and doesn't help, and `leftovers` doesn't list the file. The install works once he can read it.

**6. A removal, an upgrade or a recovery fails if it's run from a folder that it would remove.** Install fmt, which ships `bin/fmt`, into an empty `team`. Then:

    $ cd team/bin
    $ lodge remove .. fmt
    Limits: denied a write to "…/team/bin", because it contains the working folder, and a path that starts with .. would then point somewhere else
    lodge: undid a change that didn't finish
    lodge: ../bin: access is denied

- Right: `fmt: removed`, as the dry run says from the same place, and as rule 6 asks. Linux allows it, and README.md gives no such limit.
- Seen: exit code 3, even as root and with FOLDER's full path. An upgrade that drops the folder fails alike. After a killed first install, `recover` from `team/bin` takes the files away and then stops, leaving the folders and the journal. It finishes when it's run from elsewhere.

**7. What's new doesn't get the group or ACL that the top of the shared folder has now.** Install any bundle into `team`. Then set the folder up for a team, and install b, which ships `etc/key` with mode 640:

    $ chgrp staff team; chmod 2775 team; umask 002
    $ lodge install team --bundle b s2

- Right: `etc` and `etc/key` have the group staff, and `etc` is set-group-ID, like anything made there by hand. README.md and NOTES.md both say that what's new takes its group and ACL from the top of the shared folder.
- Seen: both have the installer's own group, and `etc` is plain 775, with no warning. So the team can't read `key`, and another group can. Likewise, after I took away the top's default ACL, the user that it had named still got write access to a new folder, and could read a new file of mode 640.

**8. Recovering a killed first install deletes files that another shared folder has receipts for.** `s1/bin/fmt` and `s2/opt/bin/fmt` are identical, and `team/opt` is empty. Kill the first command just before it saves its receipts.

    $ lodge install team/opt --bundle fmt s1
    $ lodge install team --bundle fmt s2
    kept opt/bin/fmt: lodge didn't put it there
    fmt: installed
    $ lodge recover team/opt
    lodge: undid a change that didn't finish

- Right: the second install is refused, or the recovery leaves its file. Rule 5 says that changing one bundle doesn't disturb another, and this overlap wasn't made by hand, by an earlier version or by simultaneous runs.
- Seen: `show team fmt` now calls `opt/bin/` and `opt/bin/fmt` missing, and nothing warned of that. It's the same after `adopt`, with the two folders the other way around, and when the recovery is only the start of an install that's then refused.

### For the owner to decide
I saw each of these.

9. **A team that shares by an ACL alone can't take turns.** Give `team` an ACL and a default ACL that let the team write, but no set-group-ID bit. Once Ann has installed, Bob's installs and removals exit with 3 and `receipts.json: access is denied`, though he may write that file and its folder. It works with the set-group-ID folder that README.md advises, but README.md doesn't say that it's needed.
10. **A staged file that its ACL keeps private is opened to the group.** A key of mode 600 with one more reader in its ACL shows as 640. It's installed as a plain 640, with no warning. NOTES.md says this of folders only.
11. **The receipts give away something of private files.** With a umask of 022 or 002, anyone can read the names in a 700 folder there, and the plain SHA-256 of a 600 file. So a short password can be guessed.
12. **One stray file keeps a folder from ever becoming a link.** Version 2 turns `lib/`, which lodge created, into a link, and `lib/cache` is left in it. The upgrade empties `lib/` of the bundle's files, puts the link at `lib.new`, and says of `lib` that `lodge didn't put it there`. `accept` refuses, and with `cache` deleted an install still says `up to date`, so the folder has to be removed by hand.
13. **A sparse file is installed at its full size.** One that took no room in the staged folder took 1 GB.
