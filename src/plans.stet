// Works out the steps of a change from the old receipts, the new bundles and what's there now.
import ./contents { Content, Thing }
import ./ownership { Assignment, Request }
import ./receipts { Ledger, Receipt, is_unedited }
import ./verdicts

// What's directly inside each folder that a change concerns, by path.
pub data Survey { things: Map<Text, Thing> = Map() }

pub fn Survey.at(self, path: Str) -> Thing { @things.get(path) else :nothing }

pub data Step { path: Text, before: Thing, after: Thing }

// Why a path stays as it is, when the change would otherwise have replaced or removed it.
pub type Reason = edited | not_placed

pub data Kept { path: Text, reason: Reason }

// `ledger` describes the shared folder once all the steps have been taken, in order.
pub data Plan { steps: List<Step> = [], kept: List<Kept> = [], ledger: Ledger }

type Planner {
  ledger: read Ledger,
  request: read Request,
  survey: read Survey,
  assignment: Assignment,
}

// The receipts after a change, and the paths that have to hold a bundle's version by then.
type Placement { files: Map<Text, Receipt>, due: Map<Text, Content>, kept: List<Kept> }

pub fn plan(ledger: Ledger, request: Request, survey: Survey) -> Plan {
  planner = Planner { ledger, request, survey, assignment: ownership.assign(ledger, request) }
  placement = planner.place_files()
  Plan {
    steps: planner.file_removals(placement) + planner.file_writes(placement),
    kept: placement.kept + planner.files_left_behind(placement),
    ledger: Ledger { bundles: planner.assignment.bundles, files: placement.files },
  }
}

// Returns the receipt for `path`, if this change gives it up.
fn Planner.released(self, path: Str) -> Receipt? {
  receipt = try @ledger.files.get(path)
  if @request.replaces(receipt.bundle) { receipt } else { none }
}

fn Planner.is_removable(self, path: Str) -> Bool { is_unedited(@released(path), @survey.at(path)) }

fn Planner.place_files(self) -> Placement {
  var placement = Placement { files: @assignment.retained, due: Map(), kept: [] }
  for path, file in @assignment.shipped {
    verdict = verdicts.decide(@released(path), @survey.at(path), file.content)
    receipt = Receipt { bundle: file.bundle, content: file.content, standing: verdict.standing() }
    match verdict {
      :write | :up_to_date => placement.due[path] = file.content
      :matches | :keep(_) | :offer(_) => placement.kept.push(kept_file(path, receipt))
    }

    placement.files[path] = receipt
  }

  placement
}

fn Planner.file_writes(self, placement: Placement) -> List<Step> {
  var steps = List<Step>()
  for path, content in placement.due {
    before = @survey.at(path)
    if before != :file(content) { steps.push(Step { path, before, after: :file(content) }) }
  }

  steps
}

fn Planner.file_removals(self, placement: Placement) -> List<Step> {
  var steps = List<Step>()
  for path, _ in @ledger.files {
    if @is_removable(path) and not placement.due.has(path) {
      steps.push(Step { path, before: @survey.at(path), after: :nothing })
    }
  }

  steps
}

// The files that no bundle has any more, but that aren't the installer's to remove.
fn Planner.files_left_behind(self, placement: Placement) -> List<Kept> {
  var kept = List<Kept>()
  for path, receipt in @ledger.files {
    if placement.files.has(path) or @survey.at(path) is :nothing { continue }
    if not @is_removable(path) { kept.push(kept_file(path, receipt)) }
  }

  kept
}

fn kept_file(path: Str, receipt: Receipt) -> Kept {
  match receipt.standing {
    :placed | :beside(_) => Kept { path, reason: :edited }
    :offered | :matched => Kept { path, reason: :not_placed }
  }
}
