// Works out the steps that put waiting versions in the place of people's files.
import printf
import ./contents { Thing }
import ./names
import ./plans { Plan, Step, Survey, is_a_bundles, left_at }
import ./receipts { Ledger, Receipt, is_unedited }

pub type Refusal =
  | no_new_version(path: Text)
  | not_a_readable_file(path: Text)
  | ambiguous(spelling: Text)

pub Refusal is Shown {
  fn text(self) -> Text {
    match self {
      :no_new_version(path) => "{path} has no new version waiting"
      :not_a_readable_file(path) => "{path} isn't a link or a file that lodge can read"
      :ambiguous(spelling) => "{spelling} could be more than one file, so give its real name"
    }
  }
}

// Returns the paths that someone means. `show` can't print every name as it is, so a spelling that
// has no receipt may stand for a file that has a copy on record.
pub fn find_paths(ledger: Ledger, spellings: [Text]) -> Set<Text> {
  var shown_as = Map<Text, List<Text>>()
  for _, receipt in ledger.files {
    if receipt.standing is :beside(path) {
      shown_as.get_or_insert(printf.replace_control_chars(path), []).push(path)
    }
  }

  var paths = Set<Text>()
  for spelling in spellings {
    if not ledger.files.has(spelling) and shown_as.get(spelling) is some(meant) {
      [path] = meant else fail Refusal.ambiguous(spelling)
      paths.add(path)
    } else {
      paths.add(spelling)
    }
  }

  paths
}

// Whether `show` calls `waiting` the new version of `path`.
spec fn is_waiting(ledger: Ledger, survey: Survey, waiting: Str, path: Str) -> Bool {
  ledger.files.get(waiting) is some(receipt)
    and receipt.standing == :beside(path)
    and survey.at(waiting) == :file(receipt.content)
}

// Whether nothing is at `name`, and no bundle would put anything there.
spec fn is_free(ledger: Ledger, survey: Survey, name: Str) -> Bool {
  survey.at(name) is :nothing
    and not ledger.files.has(name)
    and every _, folders in ledger.bundles { not folders.has(name) }
}

// In receipts that lodge wrote, a copy has the bundle and the version of its file, which is no
// copy.
spec fn copies_match_their_files(ledger: Ledger) -> Bool {
  every _, receipt in ledger.files {
    if receipt.standing is :beside(path) {
      ledger.files.get(path) is some(had)
        and had.bundle == receipt.bundle
        and had.content == receipt.content
        and had.standing is not :beside(_)
    }
  }
}

pub fn plan(ledger: Ledger, paths: Set<Text>, survey: Survey) -> Plan {
  // It's refused exactly when a path has no copy waiting, or holds something that can't be moved.
  claim succeeds == every path in paths {
    survey.at(path) is :nothing | :file(_)
      and any waiting, _ in ledger.files { is_waiting(ledger, survey, waiting, path) }
  }

  // Each path ends up as the version that its bundle shipped, with the receipt of an installed
  // file.
  claim if succeeds and copies_match_their_files(ledger) {
    every path in paths {
      ledger.files.get(path) is some(had)
        and left_at(result.steps, survey, path) == :file(had.content)
        and result.ledger.files.get(path)
          == Receipt { bundle: had.bundle, content: had.content, standing: :placed }
    }
  }

  // Its copy is gone, and so is that copy's receipt.
  claim if succeeds and copies_match_their_files(ledger) {
    every path in paths {
      result.copies.get(path) is some(waiting)
        and is_waiting(ledger, survey, waiting, path)
        and left_at(result.steps, survey, waiting) is :nothing
        and not result.ledger.files.has(waiting)
    }
  }

  // A step saves what it moves out exactly when that's someone's. It goes to a free name beside it.
  claim if succeeds {
    every step in result.steps {
      if step.saved_as is some(name) {
        step.before is :file(_)
          and not is_a_bundles(ledger, step.path, step.before)
          and is_free(ledger, survey, name)
          and names.folder_part(name) == names.folder_part(step.path)
      } else {
        step.before is :nothing or is_a_bundles(ledger, step.path, step.before)
      }
    }
  }

  // An undo can tell whether each step was taken.
  claim if succeeds {
    every step in result.steps { step.before != step.after }
  }

  // Nothing but those paths and their copies is touched, or has its receipt changed.
  claim if succeeds {
    every other: Text {
      paths.has(other)
        or (any path in paths { is_waiting(ledger, survey, other, path) })
        or (result.ledger.files.get(other) == ledger.files.get(other)
          and every step in result.steps { step.path != other })
    }
  }

  claim if succeeds {
    result.ledger.bundles == ledger.bundles
      and result.ledger.created_folders == ledger.created_folders
  }

  copies = waiting_copies(ledger, paths, survey)
  for path in paths {
    if not copies.has(path) { fail Refusal.no_new_version(path) }
    if survey.at(path) is not :nothing | :file(_) { fail Refusal.not_a_readable_file(path) }
  }

  old_names = choose_old_names(ledger, paths, survey)
  steps = steps_to_accept(copies, old_names, survey)
  prove if copies_match_their_files(ledger) {
    every _, waiting in copies { not copies.has(waiting) }
  }

  Plan { steps, copies, ledger: Ledger { ..ledger, files: new_receipts(ledger, copies) } }
}

// Whether `step` takes one of `copies` away.
spec fn removes_copy(step: Step, copies: Map<Text, Text>, survey: Survey) -> Bool {
  step.after is :nothing
    and step.saved_as is none
    and step.before == survey.at(step.path)
    and any _, waiting in copies { waiting == step.path }
}

// Whether `step` moves out just what was found at a path that's accepted, or else nothing.
spec fn changes_file(
  step: Step,
  copies: Map<Text, Text>,
  old_names: Map<Text, Text>,
  survey: Survey,
) -> Bool {
  copies.has(step.path)
    and if step.before is :nothing {
      step.saved_as is none
    } else {
      step.before == survey.at(step.path) and step.saved_as == old_names.get(step.path)
    }
}

fn steps_to_accept(
  copies: Map<Text, Text>,
  old_names: Map<Text, Text>,
  survey: Survey,
) -> List<Step> {
  proved require every _, waiting in copies { survey.at(waiting) is :file(_) }
  proved require every path, _ in copies { not old_names.has(path) or survey.at(path) is :file(_) }
  claim every step in result {
    step.before != step.after
      and (removes_copy(step, copies, survey) or changes_file(step, copies, old_names, survey))
  }

  claim if every _, waiting in copies { not copies.has(waiting) } {
    every path, waiting in copies {
      left_at(result, survey, path) == survey.at(waiting)
        and left_at(result, survey, waiting) is :nothing
    }
  }

  var removals = List<Step>(), writes = List<Step>()
  for path, waiting in copies {
    invariant every step in removals {
      step.before != step.after
        and step.after is :nothing
        and (removes_copy(step, copies, survey)
          or (changes_file(step, copies, old_names, survey) and old_names.has(step.path)))
    }

    invariant every step in writes {
      step.before != step.after
        and changes_file(step, copies, old_names, survey)
        and step.after == survey.at(copies[step.path])
    }

    invariant every done, its_copy in copies {
      _rest.has(done) or any step in removals { step.path == its_copy }
    }

    invariant every done, its_copy in copies {
      _rest.has(done)
        or (survey.at(done) == survey.at(its_copy) and not old_names.has(done))
        or any step in writes { step.path == done }
    }

    (found, new) = (survey.at(path), survey.at(waiting))
    saved_as = old_names.get(path)
    removals.push(Step { path: waiting, before: new, after: :nothing })
    if found != new {
      writes.push(Step { path, before: found, after: new, saved_as })
    } else if saved_as is not none {
      // Someone's file equals the new version, so an undo couldn't tell if they had been swapped.
      removals.push(Step { path, before: found, after: :nothing, saved_as })
      writes.push(Step { path, before: :nothing, after: new })
    }
  }

  removals + writes
}

// Returns the path of each copy that `show` calls the new version of one of `paths`, by that path.
fn waiting_copies(ledger: Ledger, paths: Set<Text>, survey: Survey) -> Map<Text, Text> {
  claim every path, waiting in result {
    paths.has(path) and is_waiting(ledger, survey, waiting, path)
  }

  claim every path in paths {
    result.has(path)
      or every waiting, _ in ledger.files { not is_waiting(ledger, survey, waiting, path) }
  }

  var copies = Map<Text, Text>()
  for waiting, receipt in ledger.files {
    :beside(path) = receipt.standing else continue
    if paths.has(path) and survey.at(waiting) == :file(receipt.content) { copies[path] = waiting }
  }

  copies
}

// Returns a free name for each of `paths` that holds someone's file.
fn choose_old_names(ledger: Ledger, paths: Set<Text>, survey: Survey) -> Map<Text, Text> {
  claim every path, name in result {
    is_free(ledger, survey, name) and names.folder_part(name) == names.folder_part(path)
  }

  claim every path in paths {
    result.has(path)
      == (survey.at(path) is not :nothing and not is_a_bundles(ledger, path, survey.at(path)))
  }

  // A bundle's path is taken even if it's missing, since the next install puts that back.
  var taken = Set.of(ledger.files.keys()), old_names = Map<Text, Text>()
  for _, folders in ledger.bundles { taken.extend(folders) }

  prove every name: Text {
    taken.has(name)
      or (not ledger.files.has(name)
        and every _, folders in ledger.bundles { not folders.has(name) })
  }

  spec bundles_paths = taken
  for path in paths {
    invariant every name in bundles_paths { taken.has(name) }
    invariant every done, name in old_names {
      not bundles_paths.has(name)
        and survey.at(name) is :nothing
        and names.folder_part(name) == names.folder_part(done)
    }

    invariant every done in paths {
      old_names.has(done)
        == (not _rest.has(done)
          and survey.at(done) is not :nothing
          and not is_a_bundles(ledger, done, survey.at(done)))
    }

    found = survey.at(path)
    if found is :nothing or is_unedited(ledger.files.get(path), found) { continue }
    name = free_old_name(path, taken, survey)
    taken.add(name)
    old_names[path] = name
  }

  old_names
}

fn free_old_name(path: Str, taken: Set<Text>, survey: Survey) -> Text {
  claim not taken.has(result) and survey.at(result) is :nothing
  claim names.folder_part(result) == names.folder_part(path)

  var attempt = 1
  loop {
    name = names.beside(path, attempt, :old)
    if not taken.has(name) and survey.at(name) is :nothing { return name }
    attempt += 1
  }
}

// Each copy's receipt goes to the path whose place it takes.
fn new_receipts(ledger: Ledger, copies: Map<Text, Text>) -> Map<Text, Receipt> {
  proved require every _, waiting in copies { ledger.files.has(waiting) }
  claim every path, waiting in copies { result.get(path) == as_installed(ledger.files[waiting]) }

  claim every other: Text {
    copies.has(other)
      or if any _, waiting in copies { waiting == other } {
        not result.has(other)
      } else {
        result.get(other) == ledger.files.get(other)
      }
  }

  gone = Set.of(copies.values())
  var files = ledger.files.filter((path, _) => not gone.has(path))
  for path, waiting in copies { files[path] = as_installed(ledger.files[waiting]) }
  files
}

fn as_installed(receipt: Receipt) -> Receipt {
  Receipt { bundle: receipt.bundle, content: receipt.content, standing: :placed }
}
