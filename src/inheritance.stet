// Makes what's new inherit from the top of the shared folder, as that is now.
//
// A file or a folder gets its group, ACL and set-group-ID bit from the folder that it's made in,
// and keeps them when it moves. Lodge makes it below .lodge, which has the setup of an earlier day.
import file_details
import io
import unix { FileControl, FileInfo, Process }
import ./names

const set_group_id = 0o2000
const default_acl = "system.posix_acl_default"
const empty_acl: List<u8> = [2, 0, 0, 0]  // Just the format's version. Setting it removes an ACL.

// This user can't pass on the setup that the shared folder has now.
pub data Stale { folder: Text }

pub Stale is Shown {
  fn text(self) -> Text {
    "lodge can't give new files the group and default ACL that {@folder} has now. "
      + "Run it as a member of that group, or have the owner of {names.state} there give it the "
      + "same group, set-group-ID bit and default ACL"
  }
}

// Sets up the folder at `path`, which this user has just made, to pass on what the top would.
pub fn renew(shared: io.Folder, path: Str) {
  claim before file_details.set_metadata<io.Folder>(changed, inside, _, _, _, _, _) {
    io.Folder.subfolder(path: path) returned changed and inside == ""
  }

  claim before set_acl(changed, _) { io.Folder.subfolder(path: path) returned changed }

  folder = shared.subfolder(path)
  (group, acl) = (inherited_group(file_details.metadata_of(shared)), inherited_acl(shared))
  {
    had = file_details.metadata_of(folder)
    if inherited_group(had) != group {
      mode = if group is none { had.mode & ~set_group_id } else { had.mode | set_group_id }
      file_details.set_metadata(folder, mode: mode, group: group)
    }

    if inherited_acl(folder) != acl { set_acl(folder, acl) }
  } catch io.Error { reason: :denied | :unsupported | :invalid, .. } {
    fail Stale { folder: shared.name }
  }

  // Linux drops a set-group-ID bit in silence if this user isn't in the group.
  if inherited_group(file_details.metadata_of(folder)) != group or inherited_acl(folder) != acl {
    fail Stale { folder: shared.name }
  }
}

// For a dry run. Fails if `renew` would need a group that this user isn't in.
pub fn check_can_renew(shared: io.Folder) {
  group = inherited_group(file_details.metadata_of(shared)) else return
  state = file_details.metadata_in(shared, names.state) else return
  if inherited_group(state) == group or Process.user() == 0 or Process.group() == group { return }
  if Process.groups() is :ok(groups) and not groups.has(group) {
    fail Stale { folder: shared.name }
  }
}

// With none, what's made in the folder gets its maker's own group.
fn inherited_group(folder: unix.Metadata) -> Int? {
  if folder.mode & set_group_id != 0 { folder.group } else { none }
}

fn inherited_acl(folder: io.Folder) -> List<u8> {
  match FileInfo.get_attribute(folder.handle, default_acl) {
    :ok(acl) => acl
    :failed(:missing | :unsupported) => empty_acl
    :failed(reason) => fail folder.error("", reason)
  }
}

fn set_acl(folder: io.Folder, acl: [u8]) {
  if FileControl.set_attribute(folder.handle, default_acl, acl) is :failed(reason) {
    fail folder.error("", reason)
  }
}
