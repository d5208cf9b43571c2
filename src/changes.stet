// The commands that change a shared folder. Each holds its lock.
import io
import ./acceptances
import ./adoptions
import ./disk
import ./journal
import ./overlaps
import ./ownership { Request }
import ./plans { Plan }
import ./reports

pub fn recover(folder: Path) {
  shared = io.Folder.open_to_edit(folder)
  _lock = shared.lock()
  journal.settle(shared)
}

// `sources` has each incoming bundle's folder. Returns the report to print.
pub fn change(folder: Path, request: Request, sources: Map<Text, io.Folder>) -> Text {
  shared = io.Folder.open_to_edit(folder)
  _lock = shared.lock()
  journal.settle(shared)

  ledger = journal.load_ledger(shared)
  overlaps.check(folder, shared, ledger, request)
  plan = plans.plan(ledger, request, disk.survey(shared, ledger, request))
  if not plan.is_idle(ledger) { journal.carry_out(shared, plan, sources) }
  reports.describe_change(ledger, request, plan)
}

// Returns the report to print.
pub fn adopt(folder: Path, request: Request) -> Text {
  claim before journal.carry_out(_, plan, _) { plan.steps.is_empty() }

  shared = io.Folder.open_to_edit(folder)
  _lock = shared.lock()
  journal.settle(shared)

  ledger = journal.load_ledger(shared)
  overlaps.check(folder, shared, ledger, request)
  adoption = adoptions.plan(ledger, request, disk.survey(shared, ledger, request))
  if not adoption.plan.is_idle(ledger) { journal.carry_out(shared, adoption.plan, Map()) }
  reports.describe_adoption(ledger, request, adoption)
}

// Returns the report to print.
pub fn accept(folder: Path, spellings: [Text]) -> Text {
  shared = io.Folder.open_to_edit(folder)
  _lock = shared.lock()
  journal.settle(shared)

  ledger = journal.load_ledger(shared)
  paths = acceptances.find_paths(ledger, spellings)
  plan = acceptances.plan(ledger, paths, disk.survey_copies(shared, ledger, paths))
  journal.carry_out(shared, plan, Map())
  reports.describe_acceptance(plan)
}
