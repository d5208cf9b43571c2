// Two failures in a row: a change is killed, and then the power fails while it's being recovered.
import file_details
import io
import sockets
import system { FakeDisk, FakeLog }
import ./changes
import ./disk
import ./moves { Unchecked }
import ./overlaps { Overlap }
import ./ownership { Request }
import ./views { Unsettled }

with Signals = sockets.FakeSignals.new(), Log = FakeLog.new()

// The upgrade takes every kind of step, since `x` turns into a folder and `y` into a file.
const staged_files: List<Text> = ["v1/tool", "v1/x", "v1/y/f", "v2/tool", "v2/x/f", "v2/y"]

fn staged_disk() -> FakeDisk {
  var machine = FakeDisk.new()
  machine.folders["top"] = true
  for path in staged_files { machine.write_file(path, path) }
  machine
}

// Installs that version of the bundle, or removes the bundle if there's none.
fn change_to(edit machine: FakeDisk, version: Str?, top: Path = "top") {
  with Fs, Disk, FileInfo, FileControl = edit machine {
    var request = Request {}, sources = Map<Text, io.Folder>()
    if version is some(folder) {
      sources["a"] = io.Folder.open_to_read("./{folder}")
      request.incoming["a"] = disk.read_bundle(sources["a"])
    } else {
      request.leaving.add("a")
    }

    _ = changes.change(top, request, sources)
  }
}

fn recover(edit machine: FakeDisk) { recover_in(edit machine, "top") }

fn recover_in(edit machine: FakeDisk, top: Path) {
  with Fs, Disk, FileInfo, FileControl = edit machine { changes.recover(top) }
}

// Everything in the shared folder, including the receipts and the rest of .lodge.
fn contents(edit machine: FakeDisk) -> List<Text> {
  with Fs, Disk, FileInfo, FileControl = edit machine {
    top = io.Folder.open_to_read("top")
    top.walk(_ => true).map(entry => {
      if entry.stat.kind is :folder {
        copy entry.name
      } else {
        "{entry.name}={top.read_text(entry.name)}"
      }
    })
  }
}

// Passes `visit` the disk that a kill would leave before each of the writes that `work` makes.
fn kill_at_each_write<E>(
  start: FakeDisk,
  work: fn(edit FakeDisk) fails E,
  visit: fn(FakeDisk) fails E,
) {
  var writes = 0
  loop {
    var machine = copy start
    machine.snapshot_at = writes
    work(edit machine)
    visit(machine.at_snapshot())
    if not machine.has_snapshot() { return }
    writes += 1
  }
}

fn check_two_failures(take start: FakeDisk, from: Str?, to: Str?) {
  if from is not none { change_to(edit start, from) }
  check_work_twice_cut(start, (edit machine) => change_to(edit machine, to))
}

fn check_work_twice_cut<E>(take start: FakeDisk, work: fn(edit FakeDisk) fails E) {
  before = contents(edit start)
  var finished = copy start
  work(edit finished)
  after = contents(edit finished)

  seed = each(0..4)  // This chooses which of the unsynced writes are lost. With 0, all are.
  kill_at_each_write(start, work, killed => {
    kill_at_each_write(killed, recover, cut => {
      var machine = copy cut
      machine.restart(seed)
      recover(edit machine)
      now = contents(edit machine)
      expect now == before or now == after
    })
  })
}

test "an install is all or nothing, even if its recovery is cut short" {
  check_two_failures(staged_disk(), from: none, to: "v1")
}

test "so is a removal" { check_two_failures(staged_disk(), from: "v1", to: none) }

test "so is an upgrade, on any disk" {
  set_time_limit(120s)
  var machine = staged_disk()
  (can_swap, can_rename_new) = each((true, true), (false, true), (false, false))
  machine.supports_swaps = can_swap
  machine.supports_new_renames = can_rename_new
  check_two_failures(machine, from: "v1", to: "v2")
}

// New versions are waiting for two of my files, and one of those equals its new version.
fn disk_with_copies() -> FakeDisk {
  var machine = staged_disk()
  machine.write_file("top/tool", "mine")
  machine.write_file("top/x", "v1/x")
  set_mode(edit machine, "top/x", 0o200)
  change_to(edit machine, "v1")
  set_mode(edit machine, "top/x", 0o644)
  machine
}

fn set_mode(edit machine: FakeDisk, path: Str, mode: Int) {
  with Fs, Disk, FileInfo, FileControl = edit machine {
    file_details.set_metadata(io.Folder.open_to_edit("."), path, mode: mode)
  }
}

fn accept_both(edit machine: FakeDisk) {
  with Fs, Disk, FileInfo, FileControl = edit machine { _ = changes.accept("top", ["tool", "x"]) }
}

test "so is an acceptance, on any disk" {
  set_time_limit(120s)
  var machine = disk_with_copies()
  (can_swap, can_rename_new) = each((true, true), (false, true), (false, false))
  machine.supports_swaps = can_swap
  machine.supports_new_renames = can_rename_new
  check_work_twice_cut(machine, accept_both)
}

// The disk that a kill leaves just after an upgrade has replaced `tool`.
fn with_tool_replaced(take machine: FakeDisk) -> FakeDisk {
  change_to(edit machine, "v1")
  var halfway = List<FakeDisk>()
  kill_at_each_write(
    machine,
    (edit running) => change_to(edit running, "v2"),
    killed => {
      if killed.files["top/tool"] == "v2/tool".bytes { halfway.push(copy killed) }
    },
  )

  halfway.remove(0)
}

test "an undo waits for a new file that's open for writing, and doesn't leave it as an edit" {
  var machine = with_tool_replaced(staged_disk())
  with Fs, Disk, FileInfo, FileControl = edit machine {
    writer = io.open_to_write("top/tool")
    expect changes.recover("top") fails Unchecked { path: "tool" }
    expect io.read_text("top/x") == "v1/x"  // The rest doesn't wait.
    writer.close()
    changes.recover("top")
    expect io.read_text("top/tool") == "v1/tool"
  }
}

// Makes a staged file one that only root can read, and runs as root. The fake disk doesn't enforce
// other users' modes, so this stands for a teammate's private file too.
fn make_private(edit machine: FakeDisk, path: Str) {
  machine.ignores_modes = true
  set_mode(edit machine, path, 0o200)
}

test "an undo waits for a user who can read the new file" {
  var start = staged_disk()
  make_private(edit start, "v2/tool")
  var machine = with_tool_replaced(start)
  machine.ignores_modes = false
  expect recover(edit machine) fails Unchecked { path: "tool" }
  machine.ignores_modes = true
  recover(edit machine)
  expect contents(edit machine).has("tool=v1/tool")
}

// What can keep a recovery from checking files that nobody has edited.
type Hindrance = open_files | private_files(prefix: Text)

fn try_to_recover(edit machine: FakeDisk, hindrance: Hindrance) {
  machine.ignores_modes = false
  with Fs, Disk, FileInfo, FileControl = edit machine {
    top = io.Folder.open_to_edit("top")
    var writers = List<io.File>()
    for entry in top.walk(path => path != ".lodge") {
      if hindrance is :open_files and entry.stat.kind is :file {
        writers.push(top.open_to_write(entry.name))
      }
    }

    changes.recover("top") catch Unchecked(_) {}
    for writer in take writers { writer.close() }
  }

  machine.ignores_modes = true
}

test "a change is all or nothing, even if its first recovery can't check the files" {
  (from, to) = each<(Str?, Str?)>((none, "v1"), ("v1", "v2"), ("v1", none))
  hindrance =
    each(Hindrance.open_files, :private_files("v1"), :private_files("v2"), :private_files("v"))
  var start = staged_disk()
  start.supports_swaps = each(true, false)
  for path in staged_files {
    if hindrance is :private_files(prefix) and path.starts_with(prefix) {
      make_private(edit start, path)
    }
  }

  if from is not none { change_to(edit start, from) }
  var finished = copy start
  change_to(edit finished, to)
  whole_states = [contents(edit start), contents(edit finished)]
  kill_at_each_write(
    start,
    (edit machine) => change_to(edit machine, to),
    killed => {
      var machine = copy killed
      try_to_recover(edit machine, hindrance)
      recover(edit machine)
      expect whole_states.has(contents(edit machine))
    },
  )
}

test "an acceptance is all or nothing, even if its first recovery can't check the files" {
  var start = disk_with_copies()
  start.supports_swaps = each(true, false)
  hindrance = each(Hindrance.open_files, :private_files("top/tool"))
  if hindrance is :private_files(path) { make_private(edit start, path) }

  var finished = copy start
  accept_both(edit finished)
  whole_states = [contents(edit start), contents(edit finished)]
  kill_at_each_write(start, accept_both, killed => {
    var machine = copy killed
    try_to_recover(edit machine, hindrance)
    recover(edit machine)
    expect whole_states.has(contents(edit machine))
  })
}

// Whether `top` has receipts, or lodge says that a change there was interrupted.
fn is_in_use(edit machine: FakeDisk, top: Path) -> Bool {
  with Fs, Disk, FileInfo, FileControl = edit machine {
    _ = views.list(top) catch Unsettled(_) { return true }
    io.exists("{top}/.lodge/receipts.json")
  }
}

test "wherever a change or its recovery is killed, no other shared folder can count on its files" {
  set_time_limit(120s)
  (is_inner, is_removal) = (each(false, true), each(false, true))
  (own, other) = if is_inner { ("inner", "outer") } else { ("outer", "inner") }
  var start = FakeDisk.new()
  start.folders["top/opt"] = true
  for path in ["inner/bin/f", "outer/opt/bin/f"] { start.write_file(path, "same") }
  if is_removal { change_to(edit start, own, folder_for(own)) }

  version: Str? = if is_removal { none } else { own }
  kill_at_each_write(
    start,
    (edit machine) => change_to(edit machine, version, folder_for(own)),
    killed => {
      kill_at_each_write(
        killed,
        (edit machine) => recover_in(edit machine, folder_for(own)),
        cut => { check_other_install(copy cut, own, other) },
      )
    },
  )
}

// Both bundles have the file top/opt/bin/f.
fn folder_for(staged: Str) -> Path {
  if staged == "inner" { "top/opt" } else { "top" }
}

fn check_other_install(take machine: FakeDisk, own: Str, other: Str) {
  is_taken = is_in_use(edit machine, folder_for(own))
  change_to(edit machine, other, folder_for(other)) catch Overlap(_) {
    expect is_taken
    recover_in(edit machine, folder_for(own))
    return
  }

  // This much has to hold even if the rule is wrong: the recovery takes nothing of the other's.
  recover_in(edit machine, folder_for(own))
  expect machine.files.has("top/opt/bin/f")
  expect not is_taken
}
