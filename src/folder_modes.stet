// Works out how open a new folder may be. Linux then takes away what the umask or a default ACL
// doesn't give, and passes on any set-group-ID bit.
import ./contents { Mode }
import ./ownership { Request }

pub type Permissions = Int where 0 <= it <= 0o777

// Whether `mode` lets the group or others read or search a folder where `staged` doesn't.
pub spec fn exposes(mode: Mode, staged: Mode) -> Bool { mode & 0o055 & staged != mode & 0o055 }

// What all the incoming bundles that ship the folder at `path` allow.
pub fn allowed(request: Request, path: Str) -> Permissions {
  claim every _, bundle in request.incoming {
    if bundle.folders.get(path) is some(staged) { not exposes(result, staged) }
  }

  var mode: Permissions = 0o777
  for _, bundle in request.incoming {
    if bundle.folders.get(path) is some(staged) { mode &= allowed_by(staged) }
  }

  mode
}

// Those who may read and search may write too, so that teammates can upgrade the bundle.
fn allowed_by(staged: Mode) -> Permissions {
  group = if staged & 0o050 == 0o050 { 0o070 } else { staged & 0o070 }
  others = if staged & 0o005 == 0o005 { 0o007 } else { staged & 0o007 }
  0o700 | group | others
}
