// The words for what a change did, and why it left things alone.
import printf
import ./ownership { Request }
import ./plans { Kept, Plan, Step }
import ./receipts { Ledger }

const max_names_shown = 5

// The explanations come after the steps, so that a long list doesn't push them off the screen.
pub fn describe_change(before: Ledger, request: Request, plan: Plan) -> Text {
  var lines = plan.steps.map(describe_step)
  for path, receipt in plan.ledger.files {
    if before.files.get(path) is some(had) and had.bundle != receipt.bundle {
      lines.push("passed {path} from {had.bundle} to {receipt.bundle}")
    }
  }

  lines += plan.kept.map(describe_kept)
  for name in request.leaving { lines.push("{name}: removed") }
  for name, _ in request.incoming {
    lines.push("{name}: {if before.bundles.has(name) { "upgraded" } else { "installed" }}")
  }

  printable(lines)
}

fn describe_step(step: Step) -> Text {
  slash = if step.before is :folder or step.after is :folder { "/" } else { "" }
  if step.before is :nothing { return "added {step.path}{slash}" }
  if step.after is :nothing { "removed {step.path}{slash}" } else { "replaced {step.path}" }
}

fn describe_kept(kept: Kept) -> Text {
  explanation = match kept.reason {
    :edited => "{kept.path}: it has been edited"
    :not_placed => "{kept.path}: lodge didn't put it there"
    :folder_not_created => "{kept.path}/: lodge didn't create it"
    :folder_in_use(bundle) => "{kept.path}/: {bundle} uses it"
    :folder_not_empty(names) => "{kept.path}/: it still holds {some_names(names)}"
    :folder_replaced => "{kept.path}: someone put it in place of a folder"
  }

  beside = kept.new_version_at else return "kept {explanation}"
  "kept {explanation}, so the new version is {beside}"
}

fn some_names(names: [Text]) -> Text {
  shown = names.first_items(max_names_shown).join(", ")
  if names.size <= max_names_shown {
    shown
  } else {
    "{shown} and {names.size - max_names_shown} more"
  }
}

// A file's name can have a line break or a terminal's escape code in it.
fn printable(lines: [Text]) -> Text {
  lines.map(line => "{printf.replace_control_chars(line)}\n").join("")
}

expect some_names(["a", "b", "c", "d", "e"]) == "a, b, c, d, e"
expect some_names(["a", "b", "c", "d", "e", "f"]) == "a, b, c, d, e and 1 more"
expect printable(["a\nb"]) == "a\u{fffd}b\n"
