// Paths below a shared folder, such as bin/tool. The empty path is that folder itself.

// Returns the folder that holds `path`, and its name there.
pub fn split(path: Str) -> (Str, Str) {
  at = path.find_last('/') else return ("", path)
  (path[..at], path[at + 1..])
}

pub fn parent(path: Str) -> Str { split(path).0 }

pub fn depth(path: Str) -> Int { path.count("/") }

expect split("a/b/c") == ("a/b", "c")
expect split("a") == ("", "a")
