// Makes .lodge and removes it again, but never removes one that was there before.
//
// Its mark is kept inside it, out of people's way. While the folder is being made or removed, the
// mark has to be beside it.
import io
import ./disk
import ./marks
import ./names

const mark_name = "made-by-lodge"
const inner_mark = ".lodge/made-by-lodge"

// The caller holds the lock, and calls `tidy` afterward, even if this fails.
pub fn make_if_missing(shared: io.Folder) {
  claim before marks.save(_, _) { io.Folder.exists(path: names.state) returned false }

  if shared.exists(names.state) { return }
  marks.save(shared, names.state_mark)
  shared.make_folders(names.state)
}

// Removes the folder if lodge made it and it holds nothing more. It's safe to interrupt and repeat.
pub fn tidy(shared: io.Folder) {
  // One mark is only ever saved on the strength of the other.
  claim before marks.save(_, _) { marks.has returned true }

  if marks.has(shared, inner_mark) and shared.list_names(names.state) == [mark_name] {
    marks.save(shared, names.state_mark)
    marks.erase(shared, inner_mark)
  }

  if not marks.has(shared, names.state_mark) {
    shared.sync()  // A run that was killed may have erased it, and a power cut could bring it back.
    return
  }

  _ = shared.remove_folder_if_empty(names.state)
  if disk.look(shared, names.state) is :folder { marks.save(shared, inner_mark) }
  marks.erase(shared, names.state_mark)
}
