# Notes

## Open questions
- **Is a new mode an edit?** It's taken as one, so that an upgrade never opens up a settings file that someone made private. A new owner or time isn't.
- **What if a bundle ships a file that was there before?** It's treated like an edited one: it stays, and the bundle's version goes beside it. Even if the two are identical, it's never replaced or removed later.
- **Does an edited file get a copy beside it at every upgrade?** Only if the bundle's version of that file has changed. So a copy that someone merged and deleted doesn't come back until there's something new in it.

## Rules that must always hold
1. No file belongs to two bundles at once.
2. A file that I edited, or put there myself, is never overwritten or removed.
3. When my file is in the way of a new version, that version is placed beside it.
4. A folder that was there before is never deleted.
5. Changing one bundle doesn't disturb another, unless I ask to take over its files.
6. Removing a bundle takes away all that's its own, and tells me why anything stayed.
7. A change that fails or is interrupted is finished or undone, so the receipts stay true.
