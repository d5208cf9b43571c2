// Carries out a plan so that a failure, a kill or a power cut leaves all of it done, or none.
//
// 1. The work folder is marked and made. A slot for each step is written there, then the new
//    receipts, and last of all the journal.
// 2. The steps are taken. Then each file that one saves moves from its slot to its new name.
// 3. The new receipts are renamed into place, which commits the change.
// 4. `settle` removes the work folder. If there was no commit, it undoes the steps first.
import file_changes
import file_trees
import io
import json { Json }
import sockets
import system
import ./disk
import ./inheritance
import ./marks
import ./moves
import ./names
import ./plans { Plan, Step }
import ./receipts { Ledger }
import ./staging
import ./state_folder

// This is beside the receipts, since a power cut can leave both names of a move between folders.
const new_receipts_file = ".lodge/receipts.new"
const work = ".lodge/work"
const work_mark = ".lodge/work.made-by-lodge"
const journal_file = ".lodge/work/journal.json"
const rescued = ".lodge/rescued"

data Journal { steps: List<Step> }
Journal is Json { is_saved = true }

// One of the installer's own files can't be understood.
pub data Damaged { path: Text, problem: Text }

pub Damaged is Shown {
  fn text(self) -> Text { "{@path} is damaged, or from a later version: {@problem}" }
}

// Someone has a file or a folder at a name that every change needs.
pub data InTheWay { path: Text }

pub InTheWay is Shown {
  fn text(self) -> Text {
    "lodge needs the name {@path}, so move what's there somewhere else"
  }
}

pub fn load_ledger(shared: io.Folder) -> Ledger {
  load<Ledger>(shared, names.receipts) else Ledger {}
}

fn load<T: Json + Owned>(shared: io.Folder, path: Str) -> T? {
  saved = shared.read(path) catch io.Error { reason: :missing, .. } { return none }
  json.decode_saved<T>(saved) catch e {
    fail Damaged { path: shared.name_of(path), problem: "{e}" }
  }
}

pub fn is_unsettled(shared: io.Folder) -> Bool { looks_unsettled(path => disk.stat(shared, path)) }

// The same, for a folder that isn't open. `stat` looks at a path below it. A work folder that's
// closed and has no mark is someone's.
pub fn looks_unsettled(stat: fn(Str) -> io.Stat? fails io.Error) -> Bool {
  if marks.is_mark(stat(work_mark)) { return true }
  found = stat(journal_file) catch io.Error { reason: :denied, .. } { none }
  found is not none
}

fn has_journal(shared: io.Folder) -> Bool { disk.stat(shared, journal_file) is not none }

// The caller holds the lock, and has called `settle`.
pub fn carry_out(shared: io.Folder, plan: Plan, sources: Map<Text, io.Folder>) {
  claim before moves.take_step {
    any io.Folder.save(_, path, _, _, _) returned _ { path == journal_file }
  }

  // The new receipts don't replace the old until all of this plan's steps have been taken.
  claim before take_steps(_, steps) { steps == plan.steps }
  claim before save_files(_, steps) { steps == plan.steps and take_steps returned _ }
  claim before commit(_) { take_steps returned _ and save_files returned _ }
  claim if succeeds { commit returned _ }

  settle_on_failure(shared, () => prepare(shared, plan, sources))

  // Stopping the steps or their undo would leave people with half an upgrade until the next run.
  sockets.ignore_signals([:int, :term, :hup], () => settle_on_failure(shared, () => {
    take_steps(shared, plan.steps)
    save_files(shared, plan.steps)
    commit(shared)
  }))

  settle_or_warn(shared)
}

fn settle_on_failure<E>(shared: io.Folder, attempt: fn() fails E) {
  attempt() catch e {
    settle_or_warn(shared)
    fail e
  }
}

// Whether the change was made is decided by now, and a failure here mustn't hide the answer.
fn settle_or_warn(shared: io.Folder) {
  settle(shared) catch e {
    Log.line("lodge: couldn't clear up, so run `lodge recover`: {e}")
  }
}

fn take_steps(shared: io.Folder, steps: [Step]) {
  // Each step is taken once, and in order, as the claims about a plan assume.
  claim before moves.take_step(_, step, _) { steps.get(moves.take_step.calls.size) == step }
  claim if succeeds {
    moves.take_step.calls.size == steps.size and moves.take_step never failed
  }

  runs = waves(steps)
  for done, wave in runs {
    invariant moves.take_step.calls.size == joined(runs[..done]).size

    prove joined(runs) == joined(runs[..done]) + wave + joined(runs[done + 1..])
    for at, index in wave {
      invariant moves.take_step.calls.size == joined(runs[..done]).size + at

      prove index == joined(runs)[joined(runs[..done]).size + at]
      moves.take_step(shared, steps[index], slot(index))
    }

    sync_wave(shared, steps, wave)
  }
}

fn save_files(shared: io.Folder, steps: [Step]) {
  for_each_saved(shared, steps, (index, name) => {
    moves.take_step(shared, moves.saving(steps[index], name), slot(index))
  })
}

// Passes `move` the index and the new name of each step that saves a file, and then syncs.
fn for_each_saved<E>(shared: io.Folder, steps: [Step], move: fn(Int, Str) fails E) {
  var wave = List<Int>()
  for index, step in steps {
    name = step.saved_as else continue
    move(index, name)
    wave.push(index)
  }

  if not wave.is_empty() { sync_wave(shared, steps, wave) }
}

fn commit(shared: io.Folder) { shared.rename(new_receipts_file, names.receipts) }

fn prepare(shared: io.Folder, plan: Plan, sources: Map<Text, io.Folder>) {
  claim before marks.save(_, _) {
    io.Folder.exists(path: work) returned false
      and io.Folder.exists(path: new_receipts_file) returned false
  }

  // Nothing is written for a bundle until it would inherit from the top.
  claim before staging.fill_slot(_, _, step, _, _) {
    step.after is :nothing or inheritance.renew(path: work) returned _
  }

  check_names_are_free(shared)
  state_folder.make_if_missing(shared)
  marks.save(shared, work_mark)
  shared.make_folders(work)
  if plan.writes_anything() { inheritance.renew(shared, work) }
  for index, step in plan.steps { staging.fill_slot(shared, slot(index), step, plan, sources) }

  text = "{json.pretty(json.encode(plan.ledger))}\n"
  shared.stage(names.receipts, text, at: new_receipts_file, durable: false)

  // The rest of .lodge may be someone's, and closed to this user.
  shared.sync_tree(work)
  shared.sync_all([new_receipts_file, names.state])
  shared.save(journal_file, json.encode(Journal { steps: plan.steps }))
}

// For a dry run. Fails if `carry_out` would refuse the plan.
pub fn check_can_carry_out(shared: io.Folder, plan: Plan) {
  check_names_are_free(shared)
  if plan.writes_anything() { inheritance.check_can_renew(shared) }
}

fn check_names_are_free(shared: io.Folder) {
  for path in [work, new_receipts_file] {
    if shared.exists(path) { fail InTheWay { path } }
  }
}

fn slot(index: Int) -> Text { "{work}/{index}" }

spec fn joined(runs: [List<Int>]) -> [Int] { runs.flat_map(run => run) }

// Groups the steps' indexes into runs in which no step depends on another. A power cut can keep any
// of the moves that weren't synced, so each run is synced before the next begins.
fn waves(steps: [Step]) -> List<List<Int>> {
  claim joined(result) == range_list(0, steps.size)

  indexes = List.filled_by(steps.size, index => index)
  indexes.chunks_by(index => wave_key(steps[index])).map(wave => copy wave)
}

fn wave_key(step: Step) -> (Bool, Int?) {
  moves_folder = step.before is :folder or step.after is :folder
  (step.after is :nothing, if moves_folder { names.depth(step.path) } else { none })
}

fn sync_wave(shared: io.Folder, steps: [Step], wave: [Int]) {
  var folders = Set.of<Text>([work])
  for index in wave { folders.add(names.parent(steps[index].path)) }
  file_changes.sync_reachable(shared, folders.keys())
}

// Undoes a change that wasn't committed, and clears away what any change has left. It's safe to
// interrupt and repeat. The caller holds the lock.
pub fn settle(shared: io.Folder) {
  if is_unsettled(shared) { settle_work(shared) }
  if shared.exists(names.state) and load_ledger(shared) == Ledger {} {
    shared.remove(names.receipts)
  }

  state_folder.tidy(shared)
}

fn settle_work(shared: io.Folder) {
  // The files that a change moved out aren't deleted until they've been searched for edits.
  claim before remove_work(_) {
    has_journal returned false or load<Journal> returned none or rescue_edits returned _
  }

  if has_journal(shared) and load<Journal>(shared, journal_file) is some(journal) {
    marks.save(shared, work_mark)  // The first version of lodge left a journal with no mark.
    if shared.exists(new_receipts_file) { undo(shared, journal.steps) }

    // The commit or the undo has to be on the disk before the old files are given up.
    shared.sync_all([names.state, work])
    rescue_edits(shared, journal.steps)
    shared.remove(journal_file)
  }

  if marks.has(shared, work_mark) {
    shared.remove(new_receipts_file)
    if disk.look(shared, work) is :folder { remove_work(shared) }
    marks.erase(shared, work_mark)
  }
}

// If someone has put anything else there, even inside a slot, that stays, and so does the folder.
fn remove_work(shared: io.Folder) {
  for name in shared.list_names(work) {
    is_slot = name.trim_suffix(moves.spare_suffix).parse_digits(10) is not none
    if not is_slot and not file_trees.is_unfinished(name) { continue }
    shared.remove("{work}/{name}", durable: false) catch io.Error { reason: :not_empty, .. } {}
  }

  _ = shared.remove_folder_if_empty(work)
}

// If a file can't be checked, it undoes the rest and then fails, so that a later run can finish.
fn undo(shared: io.Folder, steps: [Step]) {
  var unchecked: moves.Unchecked? = none

  // A path keeps its new version if there's no saved file to put back there.
  var skipped = Set<Text>()
  for_each_saved(shared, steps, (index, name) => {
    moves.undo_saving(shared, steps[index], name, slot(index)) catch moves.Unchecked(e) {
      unchecked = e
    }

    if not shared.exists(slot(index)) { skipped.add(steps[index].path) }
  })

  for wave in waves(steps).reversed() {
    for index in wave {
      if skipped.has(steps[index].path) { continue }
      moves.undo_step(shared, steps[index], slot(index)) catch moves.Unchecked(e) { unchecked = e }
    }

    sync_wave(shared, steps, wave)
  }

  if unchecked is some(e) { fail e }
  shared.remove(new_receipts_file)
  Log.line("lodge: undid a change that didn't finish")
}

// A slot can be left with someone's work in it, if that was saved in the instant before a move.
fn rescue_edits(shared: io.Folder, steps: [Step]) {
  filled = Set.of(shared.list_names(work).map(name => names.join(work, name)))
  for index, step in steps {
    for held in [slot(index), moves.spare_slot(slot(index))] {
      if not filled.has(held) { continue }
      if moves.is_intact(shared, held, step.before) {
        if step.saved_as is some(name) { save_stranded(shared, held, step.path, name) }
        continue
      }

      if moves.is_intact(shared, held, step.after) { continue }

      if disk.may_hide(shared, held, step.before) or disk.may_hide(shared, held, step.after) {
        fail moves.Unchecked { path: held }
      }

      rescue(shared, held, step.path)
    }
  }
}

fn rescue(shared: io.Folder, held: Str, path: Str) {
  var message = "{path} was edited as it was being moved"
  if moves.move_if_free(shared, held, path) {
    message += ", so it has been put back"
  } else {
    message += ". That edit is now in {set_aside(shared, held)}"
  }

  Log.line("lodge: {system.unquoted_line(message)}")
}

// An undo couldn't put someone's file back at `path`, since that has been changed.
fn save_stranded(shared: io.Folder, held: Str, path: Str, name: Str) {
  place: Text = if moves.move_if_free(shared, held, name) { name } else { set_aside(shared, held) }
  message = "{path} has changed since, so the file that you had there is now {place}"
  Log.line("lodge: {system.unquoted_line(message)}")
}

// Returns the file's new path.
fn set_aside(shared: io.Folder, held: Str) -> Text {
  shared.make_folders(rescued)
  var number = 1
  while shared.exists("{rescued}/{number}") { number += 1 }
  path = "{rescued}/{number}"
  shared.rename_new(held, path)
  path
}
