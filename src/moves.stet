// The only code that changes what's at a path in the shared folder.
//
// It never overwrites or deletes a path. Each step has a private slot, which starts out holding
// what the step puts in place, and the step makes the slot and the path trade contents. So whatever
// leaves a path can be checked where no editor can reach it, and can be put back.
import io
import ./contents { Thing }
import ./disk { Disturbed }
import ./plans { Step }

pub const spare_suffix = ".spare"

// Nothing shows that the file at `path` was edited, but nor is it known to be safe to move.
pub data Unchecked { path: Text }

pub Unchecked is Shown {
  fn text(self) -> Text {
    "{@path} is open for writing, or can't be read. Close it, or run `lodge recover` as its owner"
  }
}

pub fn take_step(shared: io.Folder, step: Step, slot: Str) {
  claim before trade(_, _, _, moved, _) {
    moved == step.path
      and (last is_intact(_, path, thing) returned true and path == moved and thing == step.before)
  }

  claim after trade returned _ {
    fails
      or (last is_intact(_, path, thing) returned true and path == slot and thing == step.before)
  }

  if not is_intact(shared, step.path, step.before) { fail Disturbed { path: step.path } }
  trade(shared, slot, step.after, step.path, step.before) catch e {
    if e.reason is :exists | :missing { fail Disturbed { path: step.path } }
    fail shared.error(step.path, e.reason)  // A slot's name would mean nothing to the user.
  }

  // An edit may have come between the first check and the move.
  if not is_intact(shared, slot, step.before) { fail Disturbed { path: step.path } }
}

// Reverses the step if it was taken, unless someone has changed its path since. Fails with
// Unchecked if it can't tell. It's safe to repeat.
pub fn undo_step(shared: io.Folder, step: Step, slot: Str) {
  claim before trade(_, _, _, moved, _) {
    moved == step.path
      and (last is_intact(_, path, thing) returned true and path == moved and thing == step.after)
  }

  mend_half_trade(shared, slot, step.path)
  in_slot = disk.look(shared, slot)
  if in_slot == step.after { return }
  if not is_intact(shared, step.path, step.after) {
    is_unedited = step.after is :file(_) and disk.look(shared, step.path) == step.after
    if is_unedited or disk.may_hide(shared, step.path, step.after) {
      fail Unchecked { path: step.path }
    }

    return
  }

  if step.after is :nothing {
    _ = move_if_free(shared, slot, step.path)
  } else {
    trade(shared, slot, in_slot, step.path, step.after)
  }
}

// The second half of a step that saves someone's file, which takes it from the slot to `name`.
pub fn saving(step: Step, name: Str) -> Step {
  Step { path: name, before: :nothing, after: step.before }
}

// Brings a saved file back to its slot, unless someone has changed it since. It's safe to repeat.
pub fn undo_saving(shared: io.Folder, step: Step, name: Str, slot: Str) {
  mend_half_trade(shared, slot, step.path)
  if not shared.exists(slot) or is_same_file(shared, slot, name) {
    undo_step(shared, saving(step, name), slot)
  }
}

// Leaves the slot and the path as they'd be either before or after a trade that was cut short.
fn mend_half_trade(shared: io.Folder, slot: Str, path: Str) {
  spare = spare_slot(slot)

  // A power cut can leave a moved file with both its names, and on NFS so can a kill.
  for (name, other) in [(slot, path), (spare[..], path), (spare[..], slot)] {
    if is_same_file(shared, name, other) { shared.remove(name) }
  }

  if shared.exists(spare) {
    _ = move_if_free(shared, spare, if shared.exists(slot) { path } else { slot })
  }
}

fn is_same_file(shared: io.Folder, first: Str, second: Str) -> Bool {
  one = disk.stat(shared, first) else return false
  disk.stat(shared, second) is some(other) and one.is_same_file(other)
}

// Whether `path` holds just `thing`, so that nothing of anyone's would be lost with it.
pub fn is_intact(shared: io.Folder, path: Str, thing: Thing) -> Bool {
  claim if succeeds and result {
    last disk.look(_, looked_at) returned found and looked_at == path and found == thing
  }

  // This is asked before the file is read, so that a writer can't finish unseen in between.
  is_being_written = thing is :file(:regular(_, _)) and is_open_for_writing(shared, path)
  if is_being_written or disk.look(shared, path) != thing { return false }
  thing is not :folder or shared.list_names(path).is_empty()
}

fn is_open_for_writing(shared: io.Folder, path: Str) -> Bool {
  answer = shared.is_open_for_writing(path) catch io.Error { reason: :link | :not_folder, .. } {
    false
  }

  answer == true  // Linux only tells the file's owner and root.
}

// Returns false if `to` is taken, or the folder that would hold it is gone.
pub fn move_if_free(shared: io.Folder, from: Str, to: Str) -> Bool {
  shared.rename_new(from, to) catch io.Error {
    reason: :exists | :missing | :not_folder | :link,
    ..,
  } {
    return false
  }

  true
}

// Holds a file for a moment, on a disk that can't swap two names in one call.
pub fn spare_slot(slot: Str) -> Text { "{slot}{spare_suffix}" }

// The caller syncs.
fn trade(shared: io.Folder, slot: Str, in_slot: Thing, path: Str, at_path: Thing) {
  if at_path is :nothing {
    shared.rename_new(slot, path, durable: false)
  } else if in_slot is :nothing {
    move_aside(shared, path, slot, durable: false)
  } else if not shared.swap(slot, path, durable: false) {
    move_aside(shared, path, spare_slot(slot), durable: true)
    shared.rename_new(slot, path)
    shared.rename_new(spare_slot(slot), slot)
  }
}

// On NFS, `rename_new` links and then unlinks, which would lose a file that's saved at `path` in
// between. A plain rename is one step, and nobody else writes to a slot, so a look is enough.
fn move_aside(shared: io.Folder, path: Str, slot: Str, durable: Bool) {
  claim before io.Folder.rename(_, _, to, _, _) {
    last io.Folder.exists(_, looked_at) returned false and looked_at == to
  }

  if shared.exists(slot) { fail shared.error(slot, :exists) }
  shared.rename(path, slot, durable: durable)
}
