# lodge

Copies staged software into a shared folder on Linux, and keeps receipts, so that upgrades and removals respect other bundles and the settings that people have edited.

Build it with `stet release -o out/lodge`.

## Using it

A bundle is a name, and a staged folder of files, folders and symbolic links that's laid out as it should be installed. The shared folder has to exist. With `lodge` on your PATH:

    $ mkdir -p team/bin stage/bin stage/etc
    $ echo v1 > stage/bin/fmt; echo width=80 > stage/etc/fmt.conf
    $ lodge install team --bundle fmt stage
    added etc/
    added bin/fmt
    added etc/fmt.conf
    fmt: installed

    $ echo width=120 > team/etc/fmt.conf
    $ echo v2 > stage/bin/fmt; echo width=100 > stage/etc/fmt.conf
    $ lodge install team --bundle fmt stage
    replaced bin/fmt
    added etc/fmt.conf.new
    kept etc/fmt.conf: it has been edited, so the new version is etc/fmt.conf.new
    fmt: upgraded

    $ lodge remove team fmt
    removed bin/fmt
    removed etc/fmt.conf.new
    kept etc/fmt.conf: it has been edited
    kept etc/: it still holds fmt.conf
    kept bin/: lodge didn't create it
    fmt: removed

| Command | What it does |
|-|-|
| `install FOLDER --bundle NAME STAGED ...` | Installs or upgrades one bundle or several, all or none |
| `remove FOLDER NAME...` | Removes bundles, and explains what stays |
| `list FOLDER` | Lists the installed bundles |
| `show FOLDER NAME` | Compares a bundle's receipt with what's there |
| `recover FOLDER` | Undoes a change that was interrupted. `install` and `remove` do that first too |

- `install` and `remove` take `--dry-run`.
- **To pass a file to another bundle,** upgrade both in one command, with the file dropped from its old owner. Or install the new owner with `--take-from OLD`.
- **To accept a new version,** move the `.new` file over your own. Later upgrades then replace it as usual.
- **Exit codes:** 0 done, 1 refused, 2 a wrong command line, 3 a file couldn't be read or written, 4 done but the report couldn't be printed.
- **The receipts** are in `FOLDER/.lodge/receipts.json`, which goes away with the last bundle. If several people install, give them a group, a set-group-ID folder and a umask of 002.

The shared folder has to be on one file system, and changed from one machine, since NFS may not share its lock. Linux only tells root and a file's owner that the file is open for writing, so a run by anyone else misses a writer that has opened an unedited file and not written yet.

## What's proved

Every change is planned first, from the receipts, the bundles and a survey of the disk. These hold for every plan:
- Each file that a bundle ships is recorded as that bundle's alone. Bundles that the command doesn't name keep their receipts.
- No step replaces or removes a file, unless it expects just the contents and mode on the receipt of a bundle that the command names.
- No step removes a folder that isn't recorded as created, and no folder that the survey found is newly recorded as created.
- Each new version of a file is there already, or has a step that puts it at its path or beside it.

And of carrying a plan out:
- No step is taken before the journal is saved. A step checks that its path holds what the plan expects, and checks again after the move, or it fails.
- The three library calls by which it deletes are only ever given `.lodge` or a path in it. A dry run never opens the shared folder to edit.

None of that says that a fair change is accepted, which is tested.

## What's only tested

- Reading, hashing and copying files, and the checks above that rest on them.
- That a removal takes away all that's the bundle's own, and the words of each report. Random histories of changes and edits are compared with a plain model.
- That a change is all or nothing, with a simulated kill, power cut or disk failure at its file operations, and that an edit survives at any moment of a change or after a crash.
- That runs at the same time take turns.
- The built program, on a real disk, with 10,000 files. By hand, 100,000 small files took 7 s to install and 19 s to upgrade, in 170 MB.
