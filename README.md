# lodge

Copies staged software into a shared folder on Linux, and keeps receipts, so that upgrades and removals respect other bundles and the settings that people have edited.

Build it with `stet release -o out/lodge`.

## Using it

A bundle is a name, and a staged folder of files, folders and symbolic links that's laid out as it should be installed. The shared folder has to exist. With `lodge` on your PATH:

    $ mkdir -p team/bin stage/bin stage/etc
    $ echo v1 > stage/bin/fmt; echo width=80 > stage/etc/fmt.conf
    $ lodge install team --bundle fmt stage
    added etc/
    added bin/fmt
    added etc/fmt.conf
    fmt: installed

    $ echo width=120 > team/etc/fmt.conf
    $ echo v2 > stage/bin/fmt; echo width=100 > stage/etc/fmt.conf
    $ lodge install team --bundle fmt stage
    replaced bin/fmt
    added etc/fmt.conf.new
    kept etc/fmt.conf: it has been edited, so the new version is etc/fmt.conf.new
    fmt: upgraded

    $ lodge remove team fmt
    removed bin/fmt
    removed etc/fmt.conf.new
    kept etc/fmt.conf: it has been edited
    kept etc/: it still holds fmt.conf
    kept bin/: lodge didn't create it
    fmt: removed

| Command | What it does |
|-|-|
| `install FOLDER --bundle NAME STAGED ...` | Installs or upgrades one bundle or several, all or none |
| `adopt FOLDER --bundle NAME STAGED ...` | Writes receipts for bundles that were copied by hand, all or none |
| `accept FOLDER PATH...` | Puts waiting new versions in the place of your files, all or none |
| `remove FOLDER NAME...` | Removes bundles, and explains what stays |
| `list FOLDER` | Lists the installed bundles |
| `show FOLDER NAME` | Compares a bundle's receipt with what's there |
| `leftovers FOLDER` | Lists what belongs to no bundle |
| `recover FOLDER` | Undoes a change that was interrupted. `install`, `adopt`, `accept` and `remove` do that first too |

- `install`, `adopt`, `accept` and `remove` take `--dry-run`.
- **Each `--bundle` of an install gets a closing line,** which speaks of that bundle alone:
  - `installed`, if it wasn't installed before.
  - `upgraded`, if the command added, replaced or removed any of its files, `.new` copies or folders, or changed its receipt. That includes a file that passes to it or from it, an edited file that it stops shipping, and a missing file that's put back. A missing folder counts for each bundle in the command that ships it.
  - `up to date` otherwise, even if its files are listed as kept, or an unchanged `.new` copy is still waiting.
- **To pass a file to another bundle,** upgrade both in one command, with the file dropped from its old owner. Or install the new owner with `--take-from OLD`.
- **A file that you may not read** is kept as an edited one is, but the report says `lodge can't read it`, and `show` says `can't be read`. Ask its owner to run the command. If nobody has edited it, it's still `as installed` to them, however often you've upgraded its bundle, and even if your version drops it. But a removal forgets the files that it keeps, so try `--dry-run` first.
- **Exit codes:** 0 done, 1 refused, 2 a wrong command line, 3 a file couldn't be read or written, 4 done but the report couldn't be printed.
- **The receipts** are in `FOLDER/.lodge/receipts.json`, which goes away with the last bundle. So does `.lodge`, if lodge made it and nothing else is in it. If several people install, give them a group, a set-group-ID folder and a umask of 002.
- **What's new gets its group, ACL and set-group-ID bit from the top of the shared folder,** as that is now, just like something that you make there by hand. What's already installed is left alone.
  - If you change the top's setup, give `.lodge` the same, so that the team can write there. Until then, lodge can only pass on a new group for its members and for root. For anyone else it changes nothing, and exits with 1.
- **A private folder stays private.** A new folder never lets the group or others read or search it unless the staged one did. If the staged folder lets the group both read and search, the group gets all that the umask or a default ACL gives. Otherwise it gets only what the staged folder gives too, and the same goes for others. So with a umask of 002, 700 stays 700, 711 stays 711 and 750 becomes 770.
  - If several bundles in a command ship the folder, it gets only what all of them allow. The mode of STAGED itself plays no part.
  - A folder that's already there keeps its mode, whoever made it, and a folder's mode never makes a bundle `upgraded`.
  - **A secret file still needs a private mode of its own.** Its folder may be there already, and every file passes through `.lodge`.
  - A teammate who can't list a bundle's folder can't upgrade, remove or show that bundle, and gets exit code 3.
- **Shared folders can't overlap.** A folder is shared while it has `.lodge/receipts.json`, or a change that has yet to be recovered. `recover` is always allowed. An install, an adoption or a dry run of either is refused, and names the other shared folder, in two cases:
  - FOLDER isn't shared yet, and a folder above its real place is. Lodge only looks there, and a folder that it can't look in doesn't count.
  - A bundle ships a folder that's shared, either as staged or where it would land.

## Accepting a new version

Name your own file, as `show` prints it. In place of the removal above:

    $ lodge accept team etc/fmt.conf
    accepted etc/fmt.conf, and yours is etc/fmt.conf.old

The new version takes its place, and is upgraded and removed from then on as if lodge had installed it. Your file moves just as it is. It's no bundle's there, so `leftovers` lists it and a removal leaves it.

- **If PATH.old is taken,** or a bundle ships that name, yours goes to `PATH.old.2` and so on.
- **If PATH is missing or already `as installed`,** nothing of yours moves, and the line is `accepted PATH`.
- **It's refused** if any PATH has no untouched copy waiting, or holds anything but a link or a file that lodge can read.
- **By hand,** you can still move the `.new` file over your own. The next install then says `upgraded`, since its receipts change.

## Moving in

If the shared folder was filled by hand, an install takes all that's there for yours, and never replaces or removes it. So first stage the version that you copied, and adopt it:

    $ mkdir -p ours/bin ours/etc ours/attic fmt1/bin fmt1/doc fmt1/etc
    $ echo v1 > fmt1/bin/fmt; echo help > fmt1/doc/fmt.txt; echo width=80 > fmt1/etc/fmt.conf
    $ cp fmt1/bin/fmt ours/bin; echo width=120 > ours/etc/fmt.conf
    $ touch ours/bin/oldtool ours/attic/a.txt ours/attic/b.txt
    $ lodge adopt ours --bundle fmt fmt1
    adopted bin/fmt
    missing doc/fmt.txt
    kept etc/fmt.conf: it differs
    fmt: adopted

    $ lodge leftovers ours
    attic/: 2 files
    bin/oldtool
    total: 3 files

Then install and remove as usual. An adoption only writes receipts, and your folders stay yours, so no removal takes them away.

| `adopt` says | From then on |
|-|-|
| `adopted PATH` | It has the staged contents and mode, or the staged target. It's replaced and removed as if lodge had installed it |
| `kept PATH: it differs`, or `only its mode differs` | It's an edit of that version, and gets a `.new` copy when the bundle's version of it changes |
| `kept PATH: lodge can't read it` | It's a file that lodge didn't put there, until an adoption can read it |
| `missing PATH` | The next install adds it |

- **If you've already installed over your copy,** adopt the version that's installed. Only the files that `show` calls `not put there by lodge` are judged. A bundle whose receipts don't change is `up to date`.
- **An adoption is refused** if a bundle isn't installed and none of its files would be adopted, if another version of it is installed, or if it's unfit to install. There's no `--take-from`.

`leftovers` only reads, follows no link, skips `.lodge` at the top, and works with nothing installed. A bundle's edited files and `.new` copies aren't listed. It's refused if FOLDER isn't shared and a folder above its real place is, so give it the top.

| `leftovers` says | For |
|-|-|
| `PATH/: N files` | A folder that no bundle ships. That counts all but folders, at any depth |
| `PATH: not adopted by NAME` | A file that NAME ships, but that lodge didn't put there |
| `PATH` | Any other file with no receipt |
| `PATH/: can't be read` | A folder that you may not list. What's in it isn't in the total |

## Limits

- The shared folder has to be on one file system, and changed from one machine, since NFS may not share its lock.
- **An overlap that was made by hand, by an earlier version or by simultaneous runs isn't protected,** so a removal from one shared folder can delete the other's file.
- **Folders are known by path.** If someone moves an earlier folder to where lodge had created one, it goes with the bundle once it's empty.
- **A write through another user's already open file can be lost.** Linux only tells root and a file's owner that the file is open for writing, so a run by anyone else misses a writer that has opened an unedited file and not written yet.
- **What's new takes its group and ACL from the top of the shared folder,** and not from the folder that it lands in. So an upgrade that replaces a file drops a group that someone gave it.
- **An earlier version of lodge can't open the receipts** after an upgrade that couldn't read one of the bundle's files, and exits with 3. That lasts until an install that can read the file has dealt with it.
- **`accept` writes the new version afresh from its copy,** as an upgrade does, so it needs room for that. If one that moves your file is interrupted, an earlier version of lodge can't recover it, and exits with 3.
- **A removal on a full disk fails and changes nothing,** since it needs room for its journal. It exits with 3.

## What's proved

Every change is planned first, as a list of steps, from the receipts, the bundles and a survey of the disk. The proofs take the survey and the receipts as true. They only know FOLDER's own receipts, so another shared folder's file counts as no bundle's.

These hold for every plan of an install or a removal:
- **One owner.** Each file that an incoming bundle ships is recorded as that bundle's alone, with that version, and every file that a step writes has a receipt. The bundle has no other receipts, apart from those of its `.new` copies, and of files that it has dropped and that the plan couldn't read.
- **Your files.** No step replaces or removes a file, unless it has just the contents and mode of a version on its receipt. Your file is still yours by the new receipts, so the next change spares it too. A file that lodge couldn't read is spared as well, but it counts as the bundle's if it turns out to be a version that counted before. So does one that equals the new version, if lodge once wrote it or an adoption once read it.
- **New versions.** After the last step, a file that was missing or unedited is the new version. For any other, the new version is at its path or in the same folder, unless that version is the one shipped last time and no untouched copy of it is waiting.
- **Folders.** No step removes a folder that isn't recorded as created, or that a bundle still ships. No folder that the survey found is newly recorded as created. The record is of paths, so this doesn't protect an earlier folder that someone moves to a created one's path.
- **Private folders.** The mode that's planned for a new folder lets neither the group nor others read or search it, unless every bundle in the command that ships it does. Reading the staged modes, and that the folder gets all that it should, are only tested.
- **Other bundles** keep their files and their receipts. So does one that's named by `--take-from`, for all that isn't taken from it.
- **Removal.** A removed bundle leaves no receipt. Each file and folder that a bundle gives up is gone after the last step, or has passed to an incoming bundle, or is listed as kept. A file is only kept if it's someone's, and a folder only for a reason that's true.
- **Unreadable files.** A file should never be called edited merely because you may not read it. That's proved of your own plan and your own `show`, and a plan calls no other file unreadable. Whatever such a file holds, if it was a bundle's before a plan, it's a bundle's after it, unless that bundle is removed. Noticing that a file is unreadable, that an adoption keeps its earlier versions, and the report's words, are only tested.
- **Which bundles changed.** A bundle counts as unchanged exactly when its receipts stay the same, and after the last step each of its files, `.new` copies and folders is as it was found. Turning that into its closing line is only tested.

These hold for every adoption:
- **Only receipts.** It has no steps, and no folder is newly recorded as created.
- **Your files.** Your file becomes a bundle's exactly when the plan calls it `adopted`. Every new receipt has just the contents and mode that the bundle ships, and no earlier version that wasn't on record, so by the rules above a file that differs is spared. A path that the plan calls unreadable or `missing` is recorded as yours, whatever else turns up there. That doesn't cover a file that had gone missing from an installed bundle, which keeps its receipt.
- **One owner.** Each shipped file is recorded as that bundle's alone. No receipt is lost or changes its bundle or version, and one only changes if it's an adopted bundle's and `show` calls its file `not put there by lodge`.

And these hold for every plan of `accept`:
- **Refusals.** Planning fails exactly when a path has no copy waiting, or holds anything but a link or a readable file. Matching what you typed to a path is only tested.
- **New versions.** After the last step, each path is the version on its receipt, and is recorded as installed. Its copy is gone, and so is the copy's receipt. This assumes that a file and its copy are recorded with the same bundle and version, which is only tested.
- **Your files.** What a step moves out is either a bundle's unedited file, or is to be saved in the same folder, at a name that's empty and no bundle's. That two files get different names, and that yours gets there, are only tested.
- **Nothing else** has a step or a changed receipt.

The lines of `leftovers` add up to the number of files that it found that are no bundle's. Finding the files, which line counts each, and printing the total are only tested. It counts nothing until it has passed the check for a shared folder above. That the check finds one is only tested.

These hold as a plan is carried out:
- No step is taken before the journal is saved. The steps are taken once each and in order, and the change is only committed when all of them have succeeded.
- Outside `.lodge`, a path is only moved into `.lodge`, swapped with something there, or filled by a rename that refuses to overwrite.
- Nothing is written or deleted but `.lodge`, what's in it, and the mark `.lodge.made-by-lodge`. `.lodge` itself is only removed if it's empty and that mark was found.
- A step's new folder is made with the mode that was planned for it.
- Nothing is written for a bundle until `.lodge/work` has been set up from the top, and no other folder's setup is changed. That what's new then gets the right group and ACL is only tested.
- `list`, `show`, `leftovers` and a dry run never open the shared folder to edit.
- No install or adoption is planned, even in a dry run, until it has passed the check for other shared folders. That the check finds them is only tested. A removal and `accept` don't look for them.

Those are about the calls that lodge makes, and trust the library and Linux to do as they're asked. None of the proofs says that a fair install, adoption or removal goes ahead.

## What's checked at run time

Each step checks that its path holds what the plan expects, and checks again after the move, or it fails. What a change moved out is searched for late edits before it's deleted. It's proved that these checks are made, but only tested that they notice an edit.

## What's only tested

- Reading, hashing and copying files, that the survey misses nothing, and that the receipts that are saved are the plan's.
- That a fair change is accepted, that a bundle's folders are made, the name of a `.new` file, and the words of each report, including whether a kept file was edited or was never lodge's. The files and the report of each change are compared with a plain model. That's done for random histories of three bundles, with links, modes, edits, unreadable files and people's own folders, and for every state that eight small sets of actions can reach.
- When an adoption is refused, which files it judges, and its report. That and the whole report of `leftovers` are compared with the model too, in those same histories. Folders that can't be listed, and the order of names that aren't UTF-8, are tested by examples.
- That an adoption changes no file and is all or nothing, with a simulated kill, power cut or disk failure.
- The files and the report of `accept`, against the model, in those histories and for every state that two more sets of actions reach before a second `.old` file.
- That `accept` is all or nothing and moves your very file, with a simulated kill, power cut or disk failure, and that neither your file nor a later edit is lost at any moment of it or its undo.
- That a change is all or nothing, with a simulated kill, power cut or disk failure at its file operations, with a power cut during the recovery from a kill, and with a recovery that finds files open or unreadable.
- That an edit survives at any moment of a change or an undo, on disks that can and can't swap two names, and after a crash.
- That overlapping installs are refused and others accepted, for every pair and for random histories of installs and removals in folders that are nested, side by side or reached by links. `leftovers` is tried in each of those folders, and an install after a kill at each write of a change above or below it.
- Each bit of a new folder's mode, for every staged mode of the group and others, and for random umasks and pairs of bundles. An inherited set-group-ID bit is tested on a real disk.
- That what's new is just like what's made by hand at the top, on a real disk, from each of 18 setups of group, set-group-ID bit and default ACL to each other. That test needs root, and is skipped without it.
- That what someone keeps in `.lodge` is left alone, and stops no command that doesn't need it.
- That a private file that nobody edited is upgraded and removed, after random upgrades by three people who can't read each other's files.
- That someone's file that keeps changing doesn't hold up a command, and that a dry run gives the real run's report or refusal.
- That runs at the same time take turns, and that a signal doesn't stop a change halfway, even one that fails and is being undone.
- The built program, on a real disk, with 10,000 files. By hand, 100,000 small files took about 8 s to install and 20 s to upgrade, in 190 MB, and 4 s to adopt. Accepting that many at once took 36 s and 200 MB. `leftovers` counted a million files in 2 s and 100 MB.

Use by several Unix users is only tested by way of files and folders that can't be read, on a simulated disk, and of one run on a real disk without root's rights.
