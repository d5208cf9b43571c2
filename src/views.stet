// The commands that only read a shared folder. Each returns the report to print.
import io
import ./acceptances
import ./adoptions
import ./disk
import ./journal
import ./leftovers
import ./overlaps
import ./ownership { Conflict, Request }
import ./plans
import ./receipts { Ledger }
import ./reports

const dry_run_notice = "This was a dry run, so nothing has changed.\n"

// The receipts may not describe the files, and a command that only reads can't mend that.
pub data Unsettled {}

pub Unsettled is Shown {
  fn text(self) -> Text { "a change was interrupted, so run `lodge recover` first" }
}

pub fn list(folder: Path) -> Text {
  with_ledger(folder, (_, ledger) => reports.describe_bundles(ledger))
}

pub fn show(folder: Path, name: Str) -> Text {
  with_ledger(folder, (shared, ledger) => {
    if not ledger.bundles.has(name) { fail Conflict.not_installed(name) }
    survey = disk.survey(shared, ledger, Request { leaving: Set.of([name]) })
    reports.describe_bundle(ledger, name, survey)
  })
}

pub fn list_leftovers(folder: Path) -> Text {
  with_ledger(folder, (shared, ledger) => {
    overlaps.check_for_leftovers(folder, shared, ledger)
    reports.describe_leftovers(leftovers.find(ledger, disk.inventory(shared, ledger)))
  })
}

pub fn preview(folder: Path, request: Request) -> Text {
  with_ledger(folder, (shared, ledger) => {
    overlaps.check(folder, shared, ledger, request)
    plan = plans.plan(ledger, request, disk.survey(shared, ledger, request))
    if not plan.is_idle(ledger) { journal.check_can_carry_out(shared, plan) }
    "{reports.describe_change(ledger, request, plan)}{dry_run_notice}"
  })
}

pub fn preview_adoption(folder: Path, request: Request) -> Text {
  with_ledger(folder, (shared, ledger) => {
    overlaps.check(folder, shared, ledger, request)
    adoption = adoptions.plan(ledger, request, disk.survey(shared, ledger, request))
    if not adoption.plan.is_idle(ledger) { journal.check_can_carry_out(shared, adoption.plan) }
    "{reports.describe_adoption(ledger, request, adoption)}{dry_run_notice}"
  })
}

pub fn preview_acceptance(folder: Path, spellings: [Text]) -> Text {
  with_ledger(folder, (shared, ledger) => {
    paths = acceptances.find_paths(ledger, spellings)
    plan = acceptances.plan(ledger, paths, disk.survey_copies(shared, ledger, paths))
    journal.check_can_carry_out(shared, plan)
    "{reports.describe_acceptance(plan)}{dry_run_notice}"
  })
}

// The folder is only open to read, so `view` can't change it.
fn with_ledger<E>(folder: Path, view: fn(io.Folder, Ledger) -> Text fails E) -> Text {
  shared = io.Folder.open_to_read(folder)
  _lock = shared.lock(shared: true)
  if journal.is_unsettled(shared) { fail Unsettled {} }
  view(shared, journal.load_ledger(shared))
}
