import file_details
import system { FakeDisk }

with Fs, Disk, FileInfo, FileControl = FakeDisk.new()

// Sets up a step that replaces "old" with "new" at the path f.
fn replacement(top: io.Folder) -> Step {
  top.save("f", "old")
  top.save("slot", "new")
  Step { path: "f", before: disk.look(top, "f"), after: disk.look(top, "slot") }
}

test "a step is taken and undone, whether or not the disk can swap" {
  Fs.supports_swaps = each(true, false)
  top = io.Folder.open_or_create("top")
  step = replacement(top)
  undo_step(top, step, "slot")
  expect top.read_text("f") == "old"

  take_step(top, step, "slot")
  expect top.read_text("f") == "new"
  for _ in 0..2 {
    undo_step(top, step, "slot")
    expect top.read_text("f") == "old" and top.list_names() == ["f", "slot"]
  }
}

test "a swap in three moves is undone from the middle" {
  top = io.Folder.open_or_create("top")
  step = replacement(top)
  top.rename("f", spare_slot("slot"))
  if each(false, true) { top.rename("slot", "f") }
  undo_step(top, step, "slot")
  expect top.read_text("f") == "old" and top.list_names() == ["f", "slot"]
}

test "a move that left a file with both its names is undone" {
  top = io.Folder.open_or_create("top")
  top.save("slot", "new")
  file_details.make_hard_link_in(top, "slot", "f")
  undo_step(top, Step { path: "f", before: :nothing, after: disk.look(top, "slot") }, "slot")
  expect top.list_names() == ["slot"]
}

test "a file that was edited since the plan, or is open for writing, isn't moved" {
  top = io.Folder.open_or_create("top")
  step = replacement(top)
  editor = top.open_to_write("f")
  expect take_step(top, step, "slot") fails Disturbed { path: "f" }
  editor.add("er")
  editor.close()
  expect take_step(top, step, "slot") fails Disturbed { path: "f" }
  expect top.read_text("f") == "older"
}

test "an undo leaves a file that was edited since the step" {
  top = io.Folder.open_or_create("top")
  step = replacement(top)
  take_step(top, step, "slot")
  top.save("f", "mine")
  undo_step(top, step, "slot")
  expect top.read_text("f") == "mine"
}

test "a folder that has gained a file isn't moved" {
  top = io.Folder.open_or_create("top")
  top.make_folders("d")
  top.save("d/mine", "")
  expect take_step(
    top,
    Step { path: "d", before: :folder, after: :nothing },
    "slot",
  ) fails Disturbed { path: "d" }
  undo_step(top, Step { path: "d", before: :nothing, after: :folder }, "slot")
  expect top.exists("d/mine")
}
