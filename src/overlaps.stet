// Keeps an install out of other shared folders. Each has its own receipts, so if two had the same
// file, a removal from one would delete the other's.
import file_details
import io
import system
import ./disk
import ./names
import ./ownership { Request }
import ./receipts { Ledger }

// `other` is the shared folder that's in the way.
pub type Overlap = inside(folder: Text, other: Text) | reaches(bundle: Text, other: Text)

pub Overlap is Shown {
  fn text(self) -> Text {
    match self {
      :inside(folder, other) => "{folder} is inside the shared folder {other}"
      :reaches(bundle, other) => "{bundle} would reach into the shared folder {other}"
    }
  }
}

// `shared` is `folder`, open and locked, and `ledger` has its receipts.
pub fn check(folder: Path, shared: io.Folder, ledger: Ledger, request: Request) {
  if request.incoming.is_empty() { return }

  // A killed removal can leave empty receipts. Only a dry run meets those, so they don't count.
  if ledger == Ledger {} and shared_folder_above(folder) is some(other) {
    fail Overlap.inside(shared.name, other)
  }

  for name, bundle in request.incoming {
    for path, _ in bundle.folders {
      if is_shared(shared, path) { fail Overlap.reaches(name, shared.name_of(path)) }
    }
  }
}

fn is_shared(top: io.Folder, path: Str) -> Bool {
  disk.stat(top, names.join(path, names.receipts)) is not none
}

// Returns the nearest. `find_upward` would stop at a teammate's file, or a folder that's closed.
fn shared_folder_above(folder: Path) -> Text? {
  var place: Text = io.real_path(folder), from_below: Path = folder
  while place != "/" {
    place = if names.depth(place) == 1 { "/" } else { names.parent(place) }
    from_below = "{from_below}/.."

    // A closed folder hides what's below it from the root, and what's above it from `folder`.
    if shows_receipts(system.any_path(place)) or shows_receipts(from_below) { return place }
  }

  none
}

// `place` isn't opened, since one may be allowed to look in a folder and not to list it. As
// everywhere, a link at .lodge isn't followed.
fn shows_receipts(place: Path) -> Bool {
  {
    file_details.metadata("{place}/.lodge", follow: false)?.kind == :folder
      and io.exists("{place}/.lodge/receipts.json")
  } catch io.Error { reason: :denied, .. } {
    false
  }
}
