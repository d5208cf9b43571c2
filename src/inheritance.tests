// The simulated disk passes on a group, but has no ACLs. test/team.py has those.
import sockets
import system { FakeDisk }
import unix { FakeProcess }
import ./changes
import ./disk
import ./ownership { Request }
import ./views

with Fs, Disk, FileInfo, FileControl = FakeDisk.new()
with Signals = sockets.FakeSignals.new(), Process = FakeProcess.new()

const staff = 50
const outsider = 7

// Stages a bundle whose one file has its name.
fn request_for(name: Str) -> Request {
  staged = io.Folder.open_or_create("./{name}")
  staged.save(name, "1")
  Request { incoming: Map.of_pairs([(name, disk.read_bundle(staged))]) }
}

fn install(name: Str) {
  request = request_for(name)
  _ = changes.change("top", request, Map.of_pairs([(name, io.Folder.open_to_read("./{name}"))]))
}

// Installs the bundle a, and then gives the folder to staff.
fn given_to_staff() -> io.Folder {
  top = io.Folder.open_or_create("top")
  install("a")
  file_details.set_metadata(top, mode: 0o2777, group: staff)
  top
}

fn become_outsider() {
  Fs.user = outsider
  Fs.group = outsider
  Process.own_user = outsider
  Process.own_group = outsider
}

test "what's new gets the top's group, and what's installed keeps its own" {
  top = given_to_staff()
  _ = views.preview("top", request_for("b"))
  install("b")
  expect ["a", "b"].map(name => file_details.metadata_in(top, name)?.group) == [0, staff]
}

test "someone outside that group is refused, even in a dry run, but can still remove" {
  top = given_to_staff()
  become_outsider()
  before = top.walk(_ => true).map(entry => copy entry.name)
  expect views.preview("top", request_for("b")) fails Stale { folder: "top" }
  expect install("b") fails Stale { folder: "top" }
  expect top.walk(_ => true).map(entry => copy entry.name) == before

  removal = Request { leaving: Set.of(["a"]) }
  _ = views.preview("top", removal)
  expect changes.change("top", removal, Map()) == "removed a\na: removed\n"
}

test "a dry run isn't refused for a member" {
  _ = given_to_staff()
  become_outsider()
  if each(false, true) { Process.own_group = staff } else { Process.own_groups = [staff] }
  expect views.preview("top", request_for("b")) succeeds
}

test "nor for anyone, once .lodge has the group too" {
  file_details.set_metadata(given_to_staff(), ".lodge", mode: 0o2777, group: staff)
  become_outsider()
  expect views.preview("top", request_for("b")) succeeds
}
