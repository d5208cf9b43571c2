// Records which of its own folders the installer made, since someone may have had that name first.
//
// A mark is an empty file. It's saved before its folder is made and erased after that's gone, so
// no crash leaves the installer's folder looking like someone's.
import io
import ./disk
import ./names

pub fn has(shared: io.Folder, mark: Str) -> Bool { is_mark(disk.stat(shared, mark)) }

pub fn is_mark(stat: io.Stat?) -> Bool {
  stat is some(found) and found.kind is :file and found.size == 0
}

pub fn save(shared: io.Folder, mark: Str) {
  if not has(shared, mark) { shared.create_new(mark, replacing: none).close() }
  shared.sync(names.parent(mark))
}

pub fn erase(shared: io.Folder, mark: Str) {
  // A run that was killed may not have synced the folder's removal.
  shared.sync(names.parent(mark))
  shared.remove(mark)
}
