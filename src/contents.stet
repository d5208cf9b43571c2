// What a path can hold, in enough detail to tell whether someone has edited it.

// The permission bits, with set-user-ID, set-group-ID and sticky.
pub type Mode = Int where 0 <= it <= 0o7777

pub type Content = regular(sha256: Text, mode: Mode) | link(target: Text)

// `other` is what no bundle could have placed, such as a pipe, or a file that wasn't read.
// `unreadable` is a file that this user was denied permission to read.
pub type Thing = nothing | folder | file(Content) | other | unreadable
