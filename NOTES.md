# Notes

## Open questions
1. **Should `leftovers` be refused above a shared folder?** The ticket refuses one that would overlap an unfinished change "from above or below", but "just as for any other shared folder", and says that it still works with none above it. So it works there, and counts the inner folder's files.
2. **Should a removal be refused if it can't read one of the bundle's files?** Rule 16 only speaks of upgrades. So a removal still keeps that file, says so and forgets it, and its owner has to delete it by hand.

## Rules that must always hold
1. No file belongs to two bundles at once.
2. A file that I edited, or put there myself, is never overwritten or removed, unless I've adopted it as a bundle's. `accept` only moves it. But a write through another user's already open file can be lost.
3. When my file is in the way of a new version, that version is placed beside it.
4. A folder that was there before is never deleted. Folders are known by path.
5. Changing one bundle doesn't disturb another, unless I ask to take over its files.
6. Removing a bundle takes away all that's its own, and tells me why anything stayed.
7. A change that fails or is interrupted is finished or undone, so the receipts stay true.
8. A bundle is called up to date exactly when the command changed nothing of that bundle's, whatever happened to the others.
9. No install or adoption makes two shared folders keep receipts for the same file. An overlap made by hand, by an earlier version or by simultaneous runs isn't protected.
10. A folder that lodge creates never lets the group or others read or search it unless the staged folder did.
11. A file is never called edited merely because I may not read it.
12. Adopting changes none of my files or folders, and never lets a later command replace or remove a file that differs from what its bundle shipped, or a folder that lodge didn't create.
13. Every file that `leftovers` can reach is either a bundle's or counted exactly once.
14. An accepted file is just the version that its bundle shipped, and is upgraded and removed as if lodge had installed it.
15. All of the paths that I name are accepted, or none is.
16. A file that lodge wrote and nobody edited is upgraded and removed by whoever can read it, whoever upgraded its bundle before.
17. `leftovers` never lists a file that has a receipt in a shared folder above it, unless FOLDER is shared too.
18. What's new is never open to a group or a user that only an earlier setup of the shared folder let in.

## Other rules
- A new mode is an edit, so an upgrade never opens up a settings file that someone made private. A new owner or time isn't.
- A file that was there before a bundle shipped it is treated like an edited one: it stays, and the bundle's version goes beside it. If the two are identical there's no copy, but the file is still never replaced or removed later, unless it's adopted.
- A file that lodge can't read counts as someone's, and a new version goes beside it. If lodge didn't write it, it might be identical, so it stays someone's even if that `.new` file is moved over it, and the next version goes beside it too. If lodge did write it and it later turns out to equal the new version, that's taken as accepted.
- After upgrades that couldn't read a file, it counts as unedited at any version that it would have before one of them. That lasts until someone who can read it replaces it, or installs another version.
- A file whose contents keep changing as lodge reads it, such as a log, counts as one that it can't read, and doesn't hold up the change. But an adoption says that it differs.
- An edited file only gets a copy beside it if the bundle's version of that file has changed. So a copy that someone merged and deleted doesn't come back until there's something new in it.
- A new version goes to NAME.new, or to NAME.new.2 and so on if that's taken. NAME is only shortened to fit in 255 bytes. It belongs to the bundle, so it's upgraded and removed with it, unless it's edited too.
- An edit that happens to equal the next version still counts as someone's file.
- A bundle's file that someone deleted comes back at the next install.
- After someone accepts a `.new` copy by hand, or edits or deletes it, the next install of its bundle says `upgraded`, even of the same version, since the receipt changes.
- A file that stays after its bundle drops it is forgotten, and is its editor's from then on. So is a folder that stays because of what's in it.
- But an upgrade doesn't forget a file or a `.new` copy that it can't read, and that may be lodge's. That's still its bundle's, so no other can have its path, until someone who can read it installs or removes the bundle. `list` doesn't count it. A copy goes on waiting while its file stays and has no newer version.
- A folder that lodge created goes when the last bundle that ships it does. Folders are known by path, so an empty one that someone puts in the place of a created one goes too.
- A change is refused if a bundle needs a folder where someone has a file or a link. No link in the shared folder is followed, even to a folder.
- A change is undone, and exits with 1, if a file that it would replace or remove is open for writing or is edited meanwhile.
- If an edit reaches a file in the instant that it's moved, the edited file is put back, or kept in .lodge/rescued/ if its path is taken. Either way there's a warning.
- Files keep their staged permissions, without set-user-ID, set-group-ID or sticky bits. Owners, times, attributes and hard links aren't copied. Links keep their exact targets.
- A staged folder is judged by its mode alone. Its ACL, its group, and its set-ID and sticky bits aren't copied.
- What's new inherits its group and default ACL from the top of the shared folder, as it is at that time, and not from the folder that it lands in. If the top isn't set-group-ID, it gets the installer's own group, as a file made there by hand does.
- Lodge never changes the group, mode or ACL of .lodge. A change that writes nothing for a bundle, such as a removal or an adoption, is never refused for them. A dry run only foresees that refusal from the groups that I'm in, and takes root to be in all.
- A bundle doesn't land in a folder whose .lodge can't be looked in, since that may be shared. The install or adoption fails with 3 and changes nothing.
- A folder whose first change is unfinished is only shared until that's recovered. So the next install there is refused, after its recovery, if a folder above is shared.
- A link at .lodge doesn't make a folder shared. Empty receipts, which a killed removal can leave, don't let FOLDER be installed into again while a folder above it is shared.
- A bundle can't have a pipe, a socket or a device, or .lodge or .lodge.made-by-lodge at its top. It may be empty.
- `--take-from` only passes files. It doesn't turn the donor's file into a folder, and the donor doesn't get a file back when its new owner is removed.
- .lodge goes with the last bundle only if lodge made it, and nothing of anyone's is in it. The empty file .lodge/made-by-lodge says that lodge did, and is beside it, as .lodge.made-by-lodge, while the folder is being made or removed. A .lodge from a version of lodge that left no such mark stays.
- A change is refused if someone has anything at .lodge/work or .lodge/receipts.new. While lodge's own work folder is there, so is the empty file .lodge/work.made-by-lodge, and the numbered files in that folder are lodge's. Anything else that's put there stays.
- What a command doesn't need in .lodge never stops it, whoever may read it. A closed .lodge/work with no mark is taken for someone's. A recovery only needs .lodge/rescued/ to add a file to it.
- Ctrl-C, SIGTERM and a hangup are ignored while files are being moved into place, or moved back because that failed.
- An undo leaves a file that has been edited since the change. If an unedited one is open for writing, or this user can't read one to tell, it undoes the rest and keeps its journal. Every command then exits with 1, until a recovery finds that file closed and readable.
- A recovery that has to look in someone else's private folder fails with 3 and keeps its journal, so that its owner can finish it.
- `list`, `show`, `leftovers` and a dry run are refused until an interrupted change has been recovered.
- A removal on a full disk fails and changes nothing.
- If the disk fails just as the receipts are saved, the exit code is 3 though the change may have been made. It's whole either way, and `show` tells which.
- An adoption compares a file with what an install would write. So a copy with a set-user-ID, set-group-ID or sticky bit differs in its mode, even if the staged file has that bit.
- A file that I put at a `missing` path after an adoption stays mine, even if it's identical, until I adopt again.
- A file that's unreadable or missing at an adoption counts as having had that version, so it only gets a `.new` copy when the bundle's version of it changes.
- If an adoption can't read a file that has a `.new` copy waiting, moving the copy over it no longer accepts it, until a later adoption can read it. That changes its receipt, so the bundle is called `adopted`.
- An adoption that's unfit to install is refused for that, and not as "nothing to adopt".
- To `leftovers`, a folder in the place of a bundle's file is one that no bundle ships, and a folder that can't be listed gets no count. Counts have commas, as in `list`.
- Unlike an install, `leftovers` is also refused below a .lodge that it can't look in, since that may have receipts. A folder above that it can't look in at all doesn't count.
- `leftovers` doesn't look in the top .lodge, so it doesn't list rescued edits.
- `accept` moves my file to a name that's no bundle's, with its owner, times and mode. The name is only shortened to fit in 255 bytes. My file moves even if it equals the new version, unless `show` calls it `as installed`.
- A `.new` copy that's edited, missing or unreadable isn't waiting, so `accept` says "no new version". It refuses a file that keeps changing, as one that it can't read.
- `show` prints a control character, or a byte that isn't UTF-8, as U+FFFD. `accept` takes that spelling or the real one, but refuses a spelling that could be either of two files with copies.
- If an `accept` is undone after someone has changed PATH or PATH.old, that change stays, and the copy comes back. If PATH was changed, my earlier file ends up at PATH.old, or in .lodge/rescued/ if that's taken, with a warning. If PATH.old was, PATH keeps the new version.
