// Fills a step's slot with what the step will put in place.
import file_details
import io
import system
import unix { FileControl }
import ./contents { Mode }
import ./disk
import ./plans { Plan, Step }

// The staged file changed after it was first read, or the shared folder's disk can't keep its mode.
pub data BadCopy { source: Text }

pub BadCopy is Shown {
  fn text(self) -> Text {
    "{@source} changed as it was copied, or its mode can't be kept"
  }
}

// `sources` has each incoming bundle's folder. The caller syncs.
pub fn fill_slot(
  shared: io.Folder,
  slot: Str,
  step: Step,
  plan: Plan,
  sources: Map<Text, io.Folder>,
) {
  claim before io.Folder.make_folders(_, _, mode, _) { mode == plan.folder_modes.get(step.path) }

  match step.after {
    :nothing | :other | :unreadable => {}
    :folder => shared.make_folders(slot, mode: plan.folder_modes[step.path], durable: false)
    :file(:link(target)) => make_link(shared, slot, target)
    :file(:regular(_, mode)) if plan.copies.get(step.path) is some(waiting) => {
      copy_file(shared.open(waiting), shared, slot, mode) catch e {
        if disk.look(shared, waiting) == step.after { fail e }
        fail disk.Disturbed { path: waiting }
      }

      if disk.look(shared, slot) != step.after { fail disk.Disturbed { path: waiting } }
    }
    :file(:regular(_, mode)) => {
      receipt = plan.ledger.files[step.path]
      source = sources[receipt.bundle]
      path = if receipt.standing is :beside(original) { original } else { step.path }
      copy_file(source.open(path), shared, slot, mode)
      if disk.look(shared, slot) != step.after { fail BadCopy { source: source.name_of(path) } }
    }
  }
}

// The copy is private until it has its mode, and that doesn't depend on the umask.
fn copy_file(original: io.File, shared: io.Folder, slot: Str, mode: Mode) {
  claim before file_details.set_metadata<io.File>(changed, _, _, _, _, _, _) {
    io.Folder.create_new returned changed
  }

  file = shared.create_new(slot, replacing: none, mode: 0o600)
  original.read_with(chunk => file.add(chunk))
  file_details.set_metadata(file, mode: mode)
  file.close()
}

// The target may be anywhere, as /usr/bin/python3 is. The installer itself never follows a link.
fn make_link(shared: io.Folder, slot: Str, target: Str) {
  shared.with_parent(slot, (parent, name) => {
    made = FileControl.any_link_in(system.raw_name_bytes(target), parent.handle, name)
    if made is :failed(reason) { fail reason }
  })
}
