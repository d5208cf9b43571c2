// The words for what's installed, what a change did, and why it left things alone.
import printf
import system
import ./adoptions { Adoption, Finding }
import ./contents { Thing }
import ./leftovers { Leftover }
import ./ownership { Request }
import ./plans { Kept, Plan, Step, Survey }
import ./receipts { Ledger, Receipt, is_not_placed, is_unedited }

const max_names_shown = 5

// The explanations come after the steps, so that a long list doesn't push them off the screen.
pub fn describe_change(before: Ledger, request: Request, plan: Plan) -> Text {
  var lines = plan.steps.map(describe_step)
  for path, receipt in plan.ledger.files {
    if before.files.get(path) is some(had) and had.bundle != receipt.bundle {
      lines.push("passed {path} from {had.bundle} to {receipt.bundle}")
    }
  }

  lines += plan.kept.map(describe_kept)
  for name in request.leaving { lines.push("{name}: removed") }
  changed = plan.changed_bundles(before)
  for name, _ in request.incoming {
    outcome = if changed.has(name) { "upgraded" } else { "up to date" }
    lines.push("{name}: {if before.bundles.has(name) { outcome } else { "installed" }}")
  }

  printable(lines)
}

fn describe_step(step: Step) -> Text {
  slash = if step.before is :folder or step.after is :folder { "/" } else { "" }
  if step.before is :nothing { return "added {step.path}{slash}" }
  if step.after is :nothing { "removed {step.path}{slash}" } else { "replaced {step.path}" }
}

fn describe_kept(kept: Kept) -> Text {
  explanation = match kept.reason {
    :edited => "{kept.path}: it has been edited"
    :unreadable => "{kept.path}: lodge can't read it"
    :not_placed => "{kept.path}: lodge didn't put it there"
    :folder_not_created => "{kept.path}/: lodge didn't create it"
    :folder_in_use(bundle) => "{kept.path}/: {bundle} uses it"
    :folder_not_empty(names) => "{kept.path}/: it still holds {some_names(names)}"
    :folder_replaced => "{kept.path}: someone put it in place of a folder"
  }

  beside = kept.new_version_at else return "kept {explanation}"
  "kept {explanation}, so the new version is {beside}"
}

fn some_names(names: [Text]) -> Text {
  shown = names.first_items(max_names_shown).join(", ")
  if names.size <= max_names_shown {
    shown
  } else {
    "{shown} and {names.size - max_names_shown} more"
  }
}

pub fn describe_adoption(before: Ledger, request: Request, adoption: Adoption) -> Text {
  paths = in_byte_order(adoption.findings.keys())
  var lines = paths.map(path => describe_finding(path, adoption.findings[path]))
  changed = adoption.plan.changed_bundles(before)
  for name, _ in request.incoming {
    lines.push("{name}: {if changed.has(name) { "adopted" } else { "up to date" }}")
  }

  printable(lines)
}

fn describe_finding(path: Str, finding: Finding) -> Text {
  match finding {
    :adopted => "adopted {path}"
    :differs => "kept {path}: it differs"
    :mode_differs => "kept {path}: only its mode differs"
    :unreadable => "kept {path}: lodge can't read it"
    :missing => "missing {path}"
  }
}

pub fn describe_acceptance(plan: Plan) -> Text {
  var lines = Map.of(in_byte_order(plan.copies.keys()), path => (path, "accepted {path}"))
  for step in plan.steps {
    if step.saved_as is some(name) { lines[step.path].add(", and yours is {name}") }
  }

  printable(lines.values())
}

// As text, a name that isn't UTF-8 would sort by the escapes for its bytes.
fn in_byte_order(paths: [Text]) -> List<Text> {
  paths.sorted_by(path => system.raw_name_bytes(path))
}

pub fn describe_bundles(ledger: Ledger) -> Text {
  var counts = Map.of(ledger.bundles.keys().sorted(), name => (name, 0))
  for _, receipt in ledger.files {
    if receipt.is_shipped() { counts.increment(receipt.bundle) }
  }

  printable(counts.map((name, count) => "{name}: {count.with_noun("file", "files")}"))
}

pub fn describe_bundle(ledger: Ledger, name: Str, survey: Survey) -> Text {
  var lines = List<Text>()
  for path in ledger.bundles[name] {
    origin = if survey.at(path) is not :folder {
      "missing"
    } else if ledger.created_folders.get(path) is some(creator) {
      "created for {creator}"
    } else {
      "not created by lodge"
    }

    lines.push("{path}/: {origin}")
  }

  for path, receipt in ledger.files {
    if receipt.bundle == name {
      lines.push("{path}: {describe_file(receipt, survey.at(path))}")
    }
  }

  printable(lines.sorted())
}

fn describe_file(receipt: Receipt, found: Thing) -> Text {
  claim if found is :unreadable { result != "edited" }
  claim (result == "not put there by lodge") == is_not_placed(receipt, found)

  if found is :nothing { return "missing" }
  if is_unedited(receipt, found) {
    :beside(original) = receipt.standing else return "as installed"
    return "the new version of {original}"
  }

  match receipt.standing {
    :placed | :beside(_) if found is :unreadable => "can't be read"
    :placed | :beside(_) => "edited"
    :offered | :matched => "not put there by lodge"
  }
}

pub fn describe_leftovers(found: Map<Text, Leftover>) -> Text {
  var lines = in_byte_order(found.keys()).map(path => describe_leftover(path, found[path]))
  total = found.values().sum(leftover => leftover.files)
  lines.push("total: {total.with_noun("file", "files")}")
  printable(lines)
}

fn describe_leftover(path: Str, leftover: Leftover) -> Text {
  match leftover.kind {
    :folder => "{path}/: {leftover.files.with_noun("file", "files")}"
    :closed_folder => "{path}/: can't be read"
    :not_adopted(bundle) => "{path}: not adopted by {bundle}"
    :stray => path
  }
}

// A file's name can have a line break or a terminal's escape code in it.
fn printable(lines: [Text]) -> Text {
  lines.map(line => "{printf.replace_control_chars(line)}\n").join("")
}

expect some_names(["a", "b", "c", "d", "e"]) == "a, b, c, d, e"
expect some_names(["a", "b", "c", "d", "e", "f"]) == "a, b, c, d, e and 1 more"
expect printable(["a\nb"]) == "a\u{fffd}b\n"
