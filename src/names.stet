// Paths below a shared folder, such as bin/tool. The empty path is that folder itself.
import system

pub const state = ".lodge"                     // the installer's own folder
pub const state_mark = ".lodge.made-by-lodge"  // says that the installer made that folder
pub const receipts = ".lodge/receipts.json"    // what has been installed
const max_name_bytes = 255                     // Linux's limit

pub type Version = new | old

// Returns the folder that holds `path`, and its name there.
pub fn split(path: Str) -> (Str, Str) {
  at = path.find_last('/') else return ("", path)
  (path[..at], path[at + 1..])
}

pub fn parent(path: Str) -> Str { split(path).0 }

pub fn depth(path: Str) -> Int { path.count("/") }

pub fn join(folder: Str, name: Str) -> Text {
  if folder == "" { name } else { "{folder}/{name}" }
}

// All of `path` up to and including its last slash.
pub spec fn folder_part(path: Str) -> [u8] { path.bytes[..(path.find_last('/') else -1) + 1] }

// The names to try for another version of a file: app.conf.new, then app.conf.new.2, and so on.
pub fn beside(path: Str, attempt: Int, version: Version = :new) -> Text {
  claim folder_part(result) == folder_part(path)

  name = split(path).1
  suffix = if attempt == 1 { ".{version.name}" } else { ".{version.name}.{attempt}" }
  "{path[..path.size - name.size]}{shorten(name, max_name_bytes - suffix.size)}{suffix}"
}

// A byte that isn't UTF-8 takes four in a name's text, but just one on the disk.
fn shorten(name: Str, max_bytes: Int) -> Str {
  var start = name
  while system.raw_name_bytes(start).size > max_bytes { start = name.first_bytes(start.size - 1) }
  start
}

expect beside("etc/a.conf", 1) == "etc/a.conf.new"
expect beside("a.conf", 2) == "a.conf.new.2"
expect beside("a.conf", 2, :old) == "a.conf.old.2"
expect beside("é".repeat(127), 1) == "{"é".repeat(125)}.new"
expect split("a/b/c") == ("a/b", "c")
expect split("a") == ("", "a")
