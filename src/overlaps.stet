// Keeps an install out of other shared folders. Each has its own receipts, so if two had the same
// file, a removal from one would delete the other's. Nor can `leftovers` tell what's another's.
import file_details
import io
import system
import ./disk
import ./journal
import ./names
import ./ownership { Request }
import ./receipts { Ledger }

// `other` is the shared folder that's in the way.
pub type Overlap =
  | inside(folder: Text, other: Text)
  | maybe_inside(folder: Text, other: Text)
  | reaches(bundle: Text, other: Text)

pub Overlap is Shown {
  fn text(self) -> Text {
    match self {
      :inside(folder, other) => "{folder} is inside the shared folder {other}"
      :maybe_inside(folder, other) =>
        "{folder} is inside {other}, which may be shared, but whose .lodge is closed"
      :reaches(bundle, other) => "{bundle} would reach into the shared folder {other}"
    }
  }
}

// `shared` is `folder`, open and locked, and `ledger` has its receipts.
pub fn check(folder: Path, shared: io.Folder, ledger: Ledger, request: Request) {
  if request.incoming.is_empty() { return }

  check_above(folder, shared, ledger, refuses_closed: false)
  for name, bundle in request.incoming {
    for path, _ in bundle.folders {
      if is_shared_below(shared, path) { fail Overlap.reaches(name, shared.name_of(path)) }
    }
  }
}

// People delete what `leftovers` lists, so it doesn't go on if it can't tell.
pub fn check_for_leftovers(folder: Path, shared: io.Folder, ledger: Ledger) {
  check_above(folder, shared, ledger, refuses_closed: true)
}

pub fn is_shared_below(top: io.Folder, path: Str) -> Bool {
  is_shared(name => disk.stat(top, names.join(path, name)))
}

// `stat` looks at a path below the folder. An unfinished change counts even with no receipts, since
// undoing it takes files away.
fn is_shared(stat: fn(Str) -> io.Stat? fails io.Error) -> Bool {
  stat(names.receipts) is not none or journal.looks_unsettled(stat)
}

// Fails if a folder above is shared, and `folder` isn't. `find_upward` would stop at a teammate's
// file, or a folder that's closed.
fn check_above(folder: Path, shared: io.Folder, ledger: Ledger, refuses_closed: Bool) {
  // A killed removal can leave empty receipts. Only commands that read meet those, so they don't
  // count.
  if ledger != Ledger {} { return }

  var place: Text = io.real_path(folder), from_below: Path = folder
  while place != "/" {
    place = if names.depth(place) == 1 { "/" } else { names.parent(place) }
    from_below = "{from_below}/.."

    // A closed folder hides what's below it from the root, and what's above it from `folder`.
    signs = [sign_at(system.any_path(place)), sign_at(from_below)]
    if signs.has(:shared) { fail Overlap.inside(shared.name, place) }
    if signs.has(:closed) and refuses_closed { fail Overlap.maybe_inside(shared.name, place) }
  }
}

// `closed` is a .lodge that this user may not look in.
type Sign = nothing | shared | closed

// `place` isn't opened, since one may be allowed to look in a folder and not to list it. As
// everywhere, a link at .lodge isn't followed.
fn sign_at(place: Path) -> Sign {
  state = file_details.metadata(
    "{place}/.lodge",
    follow: false,
  ) catch io.Error { reason: :denied, .. } {
    none
  }

  if state?.kind != :folder { return :nothing }
  is_found = is_shared(
    name => io.stat(try place.inside(name))
  ) catch io.Error { reason: :denied, .. } {
    return :closed
  }

  if is_found { :shared } else { :nothing }
}
