import file_details
import sockets
import system { FakeDisk, FakeLog }
import ./ownership { Request }

with Fs, Disk, FileInfo, FileControl = FakeDisk.new()
with Signals = sockets.FakeSignals.new()

fn sources() -> Map<Text, io.Folder> { Map.of_pairs([("a", io.Folder.open_to_read("stage"))]) }

// Stages a bundle whose files all hold `text`, and plans to install it.
fn plan_version(top: io.Folder, text: Str) -> Plan {
  stage = io.Folder.open_or_create("stage")
  stage.make_folders("bin")
  for path in ["bin/tool", "conf"] { stage.save(path, text) }
  request = Request { incoming: Map.of_pairs([("a", disk.read_bundle(stage))]) }
  ledger = load_ledger(top)
  plans.plan(ledger, request, disk.survey(top, ledger, request))
}

// Carries out a plan as a run would that was killed just before it settled.
fn stop_before_settling(top: io.Folder, planned: Plan) {
  prepare(top, planned, sources())
  take_steps(top, planned.steps)
  save_files(top, planned.steps)
  commit(top)
}

fn with_version_1() -> io.Folder {
  top = io.Folder.open_or_create("top")
  carry_out(top, plan_version(top, "1"), sources())
  top
}

test "a plan is carried out, and leaves only the receipts and their folder's mark behind" {
  top = with_version_1()
  planned = plan_version(top, "2")
  carry_out(top, planned, sources())
  expect top.read_text("bin/tool") == "2" and load_ledger(top) == planned.ledger
  expect top.list_names(".lodge") == ["made-by-lodge", "receipts.json"]
}

test "an edit after the plan undoes the steps that were taken" {
  top = with_version_1()
  before = load_ledger(top)
  planned = plan_version(top, "2")
  top.save("conf", "mine")
  expect stop_before_settling(top, planned) fails disk.Disturbed { path: "conf" }
  expect top.read_text("bin/tool") == "2"
  settle(top)
  expect top.read_text("bin/tool") == "1" and top.read_text("conf") == "mine"
  expect load_ledger(top) == before
}

test "a staged file that changes after the plan isn't installed" {
  top = io.Folder.open_or_create("top")
  planned = plan_version(top, "1")
  io.save("stage/conf", "half built")
  expect carry_out(top, planned, sources()) fails staging.BadCopy { source: "stage/conf" }
  expect top.list_names().is_empty()
}

test "an edit that reaches a file in its slot is rescued" {
  top = with_version_1()
  file_details.make_hard_link("top/conf", "other-name")
  stop_before_settling(top, plan_version(top, "2"))
  file_details.append("other-name", " and mine", 0o644)
  settle(top)
  expect top.read_text(".lodge/rescued/1") == "1 and mine"

  file_details.make_hard_link("top/conf", "third-name")
  stop_before_settling(top, plan_version(top, "3"))
  file_details.append("third-name", " and mine", 0o644)
  settle(top)
  expect top.read_text(".lodge/rescued/1") == "1 and mine"
  expect top.read_text(".lodge/rescued/2") == "2 and mine"
}

test "so is one that was moved aside on a disk that can't swap, if its path is saved again" {
  top = with_version_1()
  planned = plan_version(top, "2")
  top.save("conf", "mine")
  expect stop_before_settling(top, planned) fails disk.Disturbed { .. }
  top.rename("conf", moves.spare_slot(slot(1)))
  top.save("conf", "mine again")
  settle(top)
  expect top.read_text("conf") == "mine again" and top.read_text(".lodge/rescued/1") == "mine"
}

test "what someone puts in the work folder isn't cleared away with it" {
  top = with_version_1()
  stop_before_settling(top, plan_version(top, "2"))
  top.make_folders("{work}/9")
  for name in ["notes", "9/mine"] { top.save("{work}/{name}", "mine") }
  settle(top)
  expect top.walk(work, _ => true).size == 3 and not is_unsettled(top)
  for name in ["notes", "9/mine"] { expect top.read_text("{work}/{name}") == "mine" }
}

test "a change that the first version of lodge left unfinished is undone" {
  top = with_version_1()
  planned = plan_version(top, "2")
  top.save("conf", "mine")
  expect stop_before_settling(top, planned) fails disk.Disturbed { .. }
  top.remove(work_mark)
  expect is_unsettled(top)
  settle(top)
  expect top.read_text("bin/tool") == "1" and not top.exists(work)
}

test "damaged receipts are an error, and aren't taken for none" {
  top = with_version_1()
  top.save(names.receipts, each("", "[]", `{"from_a_later_version":1}`))
  expect load_ledger(top) fails Damaged { .. }
}

test "a removed file that comes back with a late edit is explained" with Log = FakeLog.new() {
  top = with_version_1()
  file_details.make_hard_link("top/conf", "other-name")
  (ledger, request) = (load_ledger(top), Request { leaving: Set.of(["a"]) })
  stop_before_settling(top, plans.plan(ledger, request, disk.survey(top, ledger, request)))
  file_details.append("other-name", " and mine", 0o644)
  settle(top)
  expect top.read_text("conf") == "1 and mine"
  expect Log.lines == ["lodge: conf was edited as it was being moved, so it has been put back"]
}

// Plans to replace my conf with version 2, and to save mine as conf.old.
fn plan_to_save(top: io.Folder) -> Plan {
  var planned = plan_version(top, "2")
  top.save("conf", "mine")
  planned.steps[1].before = disk.look(top, "conf")
  planned.steps[1].saved_as = "conf.old"
  planned
}

// Carries out that plan as a run would that was killed before it committed.
fn stop_before_committing(top: io.Folder, has_saved: Bool) {
  Fs.supports_swaps = each(true, false)
  planned = plan_to_save(top)
  prepare(top, planned, sources())
  take_steps(top, planned.steps)
  if has_saved { save_files(top, planned.steps) }
}

test "a step saves the very file that it replaces" {
  top = with_version_1()
  planned = plan_to_save(top)
  mine = top.stat("conf")
  carry_out(top, planned, sources())
  expect top.read_text("conf") == "2" and top.stat("conf.old") == mine
}

test "an undo brings a saved file back" {
  top = with_version_1()
  stop_before_committing(top, has_saved: each(false, true))
  settle(top)
  expect top.read_text("conf") == "mine" and not top.exists("conf.old")
}

test "it leaves a file that has taken the saved one's name, even an equal one" {
  top = with_version_1()
  planned = plan_to_save(top)
  text = each("mine", "another")
  top.save("conf.old", text)
  expect carry_out(top, planned, sources()) fails disk.Disturbed { path: "conf.old" }
  expect top.read_text("conf") == "mine" and top.read_text("conf.old") == text
}

test "it leaves the new version in place if the saved file has been edited" {
  top = with_version_1()
  stop_before_committing(top, has_saved: true)
  top.save("conf.old", "mine, edited")
  settle(top)
  expect top.read_text("conf") == "2" and top.read_text("conf.old") == "mine, edited"
}

test "a saved file that can't go back isn't cleared away" with Log = FakeLog.new() {
  (has_saved, place) = each((true, "conf.old"), (false, "conf.old"), (false, ".lodge/rescued/1"))
  top = with_version_1()
  stop_before_committing(top, has_saved)
  top.save("conf", "later")
  if place != "conf.old" { top.save("conf.old", "another") }
  settle(top)
  expect top.read_text("conf") == "later" and top.read_text(place) == "mine"
  expect Log.lines.has(
    "lodge: conf has changed since, so the file that you had there is now {place}"
  )
}

// The built program left these when it was killed in a removal. Only the hashes are shortened.
const saved_receipts: List<Text> = [
  `{"bundles": {"a": ["d"]}, "files": {`,
  `"d/g": {"bundle": "a", "content": {"regular": ["6b", 420]}, "standing": "placed"},`,
  `"f": {"bundle": "a", "content": {"regular": ["6b", 420]}, "standing": "offered"},`,
  `"f.new": {"bundle": "a", "content": {"regular": ["6b", 420]}, "standing": {"beside": "f"}},`,
  `"l": {"bundle": "a", "content": {"link": "f"}, "standing": "placed"},`,
  `"same": {"bundle": "a", "content": {"regular": ["6b", 420]}, "standing": "matched"}`,
  `}, "created_folders": {"d": "a"}}`,
]

const saved_journal: List<Text> = [
  `{"steps":[{"path":"d/g","before":{"file":{"regular":["6b",420]}},"after":"nothing"},`,
  `{"path":"f.new","before":{"file":{"regular":["6b",420]}},"after":"nothing"},`,
  `{"path":"l","before":{"file":{"link":"f"}},"after":"nothing"},`,
  `{"path":"d","before":"folder","after":"nothing"}]}`,
]

test "real receipts and a real journal still mean what they did" {
  top = io.Folder.open_or_create("top")
  top.make_folders(work)
  top.save(names.receipts, saved_receipts.join(""))
  top.save(journal_file, saved_journal.join(""))

  ledger = load_ledger(top)
  var survey = plans.Survey {}
  for path, receipt in ledger.files { survey.things[path] = :file(receipt.content) }
  survey.things["d"] = :folder
  survey.things["f"] = :file(:regular("mine", 0o644))
  removal = plans.plan(ledger, Request { leaving: Set.of(["a"]) }, survey)
  expect load<Journal>(top, journal_file) == Journal { steps: removal.steps }
}
