// Works out the steps that put waiting versions in the place of people's files.
import printf
import ./contents { Thing }
import ./names
import ./plans { Plan, Step, Survey }
import ./receipts { Ledger, Receipt, is_unedited }

pub type Refusal =
  | no_new_version(path: Text)
  | not_a_readable_file(path: Text)
  | ambiguous(spelling: Text)

pub Refusal is Shown {
  fn text(self) -> Text {
    match self {
      :no_new_version(path) => "{path} has no new version waiting"
      :not_a_readable_file(path) => "{path} isn't a link or a file that lodge can read"
      :ambiguous(spelling) => "{spelling} could be more than one file, so give its real name"
    }
  }
}

// Returns the paths that someone means. `show` can't print every name as it is, so a spelling that
// has no receipt may stand for a file that has a copy on record.
pub fn find_paths(ledger: Ledger, spellings: [Text]) -> Set<Text> {
  var shown_as = Map<Text, List<Text>>()
  for _, receipt in ledger.files {
    if receipt.standing is :beside(path) {
      shown_as.get_or_insert(printf.replace_control_chars(path), []).push(path)
    }
  }

  var paths = Set<Text>()
  for spelling in spellings {
    if not ledger.files.has(spelling) and shown_as.get(spelling) is some(meant) {
      [path] = meant else fail Refusal.ambiguous(spelling)
      paths.add(path)
    } else {
      paths.add(spelling)
    }
  }

  paths
}

pub fn plan(ledger: Ledger, paths: Set<Text>, survey: Survey) -> Plan {
  copies = waiting_copies(ledger, paths, survey)
  for path in paths {
    if not copies.has(path) { fail Refusal.no_new_version(path) }
    if survey.at(path) is not :nothing | :file(_) { fail Refusal.not_a_readable_file(path) }
  }

  old_names = choose_old_names(ledger, paths, survey)
  var removals = List<Step>(), writes = List<Step>()
  for path, waiting in copies {
    (found, new) = (survey.at(path), survey.at(waiting))
    saved_as = old_names.get(path)
    removals.push(Step { path: waiting, before: new, after: :nothing })
    if found != new {
      writes.push(Step { path, before: found, after: new, saved_as })
    } else if saved_as is not none {
      // Someone's file equals the new version, so an undo couldn't tell if they had been swapped.
      removals.push(Step { path, before: found, after: :nothing, saved_as })
      writes.push(Step { path, before: :nothing, after: new })
    }
  }

  Plan {
    steps: removals + writes,
    copies,
    ledger: Ledger { ..ledger, files: new_receipts(ledger, copies) },
  }
}

// Returns the path of each copy that `show` calls the new version of one of `paths`, by that path.
fn waiting_copies(ledger: Ledger, paths: Set<Text>, survey: Survey) -> Map<Text, Text> {
  var copies = Map<Text, Text>()
  for waiting, receipt in ledger.files {
    :beside(path) = receipt.standing else continue
    if paths.has(path) and is_unedited(receipt, survey.at(waiting)) { copies[path] = waiting }
  }

  copies
}

// Returns a free name for each of `paths` that holds someone's file.
fn choose_old_names(ledger: Ledger, paths: Set<Text>, survey: Survey) -> Map<Text, Text> {
  // A bundle's path is taken even if it's missing, since the next install puts that back.
  var taken = Set.of(ledger.files.keys()), old_names = Map<Text, Text>()
  for _, folders in ledger.bundles { taken.extend(folders) }

  for path in paths {
    found = survey.at(path)
    if found is :nothing or is_unedited(ledger.files.get(path), found) { continue }
    name = free_old_name(path, taken, survey)
    taken.add(name)
    old_names[path] = name
  }

  old_names
}

fn free_old_name(path: Str, taken: Set<Text>, survey: Survey) -> Text {
  var attempt = 1
  loop {
    name = names.beside(path, attempt, :old)
    if not taken.has(name) and survey.at(name) is :nothing { return name }
    attempt += 1
  }
}

// Each copy's receipt goes to the path whose place it takes.
fn new_receipts(ledger: Ledger, copies: Map<Text, Text>) -> Map<Text, Receipt> {
  gone = Set.of(copies.values())
  var files = ledger.files.filter((path, _) => not gone.has(path))
  for path, waiting in copies {
    files[path] = Receipt { ..ledger.files[waiting], standing: :placed }
  }

  files
}
