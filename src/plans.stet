// Works out the steps of a change from the old receipts, the new bundles and what's there now.
import ./contents { Content, Thing }
import ./folder_modes { Permissions, exposes }
import ./names
import ./ownership { Assignment, Request, Shipped, is_given_up, is_incoming }
import ./receipts { Ledger, Receipt, is_unedited }
import ./verdicts

// What's directly inside each folder that a change concerns, by path.
pub data Survey { things: Map<Text, Thing> = Map() }

pub fn Survey.at(self, path: Str) -> Thing { @things.get(path) else :nothing }

// With `saved_as`, what leaves the path is someone's, and moves to that name in the same folder.
// `before` and `after` have to differ, since that's how an undo tells whether the step was taken.
pub data Step { path: Text, before: Thing, after: Thing, saved_as: Text? = none }

// Why a path stays as it is, when the change would otherwise have replaced or removed it.
pub type Reason =
  | edited
  | unreadable
  | not_placed
  | folder_not_created
  | folder_in_use(bundle: Text)
  | folder_not_empty(names: List<Text>)
  | folder_replaced

pub data Kept { path: Text, reason: Reason, new_version_at: Text? = none }

// `ledger` describes the shared folder once all the steps have been taken, in order.
pub data Plan {
  steps: List<Step> = [],
  folder_modes: Map<Text, Permissions> = Map(),  // for each folder that a step makes
  copies: Map<Text, Text> = Map(),  // for each file that's accepted, the copy to write it from
  kept: List<Kept> = [],
  ledger: Ledger,
}

pub fn Plan.is_idle(self, before: Ledger) -> Bool { @steps.is_empty() and @ledger == before }

pub fn Plan.writes_anything(self) -> Bool { @steps.any(step => step.after is not :nothing) }

// The bundles that have a step at one of their paths, or whose receipts change.
pub fn Plan.changed_bundles(self, before: Ledger) -> Set<Text> {
  moved = Set.of(@steps.map(step => step.path))
  bundles_that_differ(before, @ledger, moved).union(bundles_that_differ(@ledger, before, moved))
}

// The bundles in `ledger` with a file or a folder that's `moved`, or isn't the same in `other`.
fn bundles_that_differ(ledger: Ledger, other: Ledger, moved: Set<Text>) -> Set<Text> {
  claim every name in result {
    (any path, receipt in ledger.files {
      receipt.bundle == name and (moved.has(path) or other.files.get(path) != receipt)
    })
      or (ledger.bundles.get(name) is some(folders)
        and (other.bundles.get(name) != folders or any path in folders { moved.has(path) }))
  }

  claim every path, receipt in ledger.files {
    result.has(receipt.bundle) or (other.files.get(path) == receipt and not moved.has(path))
  }

  claim every name, folders in ledger.bundles {
    result.has(name)
      or (other.bundles.get(name) == folders and every path in folders { not moved.has(path) })
  }

  var differing = Set<Text>()
  for path, receipt in ledger.files {
    if moved.has(path) or other.files.get(path) != receipt { differing.add(receipt.bundle) }
  }

  for name, folders in ledger.bundles {
    if folders.any(path => moved.has(path)) or other.bundles.get(name) != folders {
      differing.add(name)
    }
  }

  differing
}

// A bundle needs a folder at `path`, where there's something that mustn't be removed.
pub data Blocked { path: Text, bundle: Text }

pub Blocked is Shown {
  fn text(self) -> Text {
    "{@bundle} needs a folder at {@path}, where there's a file or a link that lodge mustn't remove"
  }
}

type Planner {
  ledger: read Ledger,
  request: read Request,
  survey: read Survey,
  assignment: Assignment,
}

// What becomes of the folders that bundles no longer ship.
type Clearance { emptied: Set<Text>, kept: List<Kept> }

// The receipts after a change, and the paths that have to hold a bundle's version by then.
type Placement { files: Map<Text, Receipt>, due: Map<Text, Content>, kept: List<Kept> }

// Whether the receipts take `thing` at `path` for a bundle's own file, and so not for someone's.
pub spec fn is_a_bundles(ledger: Ledger, path: Str, thing: Thing) -> Bool {
  thing is :file(content)
    and ledger.files.get(path) is some(receipt)
    and (receipt.earlier.has(content)
      or (receipt.content == content and receipt.standing is not :matched))
}

// Whether the new `receipt` takes no contents for a bundle's that the old one didn't.
spec fn spares_unread(ledger: Ledger, path: Str, receipt: Receipt) -> Bool {
  (every version in receipt.earlier { is_a_bundles(ledger, path, :file(version)) })
    and (receipt.standing is :matched
      or is_a_bundles(ledger, path, :file(receipt.content))
      or (ledger.files.get(path) is some(had) and had.standing is :placed))
}

// Whether the new `receipt` takes all the contents for a bundle's that the old one did.
spec fn loses_no_version(ledger: Ledger, path: Str, receipt: Receipt) -> Bool {
  if ledger.files.get(path) is some(had) {
    (had.standing is :matched or is_unedited(receipt, :file(had.content)))
      and every version in had.earlier { is_unedited(receipt, :file(version)) }
  }
}

// Whether a change may do away with `thing` at `path`. It's worded apart from the code on purpose.
spec fn is_expendable(ledger: Ledger, request: Request, path: Str, thing: Thing) -> Bool {
  match thing {
    :nothing => true
    :folder => ledger.created_folders.has(path)
    :file(_) => is_a_bundles(ledger, path, thing)
      and ledger.files.get(path) is some(receipt)
      and is_given_up(request, path, receipt)
    :other | :unreadable => false
  }
}

// What `path` holds once all the steps have been taken, in order.
pub spec fn left_at(steps: [Step], survey: Survey, path: Str) -> Thing {
  at = steps.find_last_where(step => step.path == path) else return survey.at(path)
  steps[at].after
}

spec fn are_real_changes(steps: [Step], survey: Survey) -> Bool {
  every step in steps { step.after != survey.at(step.path) }
}

// Whether someone has had this version of their file already, and has no copy of it waiting.
spec fn was_declined(
  ledger: Ledger,
  request: Request,
  survey: Survey,
  path: Str,
  content: Content,
) -> Bool {
  ledger.files.get(path) is some(had)
    and had.content == content
    and had.standing is not :beside(_)
    and not had.is_dropped
    and not any beside, receipt in ledger.files {
      receipt.standing == :beside(path)
        and is_expendable(ledger, request, beside, survey.at(beside))
        and survey.at(beside) is :file(_)
    }
}

// Whether `beside` is in the same folder as `path`, and is recorded as that bundle's new version of
// it.
spec fn is_offer(beside: Str, receipt: Receipt, path: Str, bundle: Str, content: Content) -> Bool {
  names.folder_part(beside) == names.folder_part(path)
    and receipt.standing == :beside(path)
    and receipt.bundle == bundle
    and receipt.content == content
}

// The path that the file at `path` has in its bundle.
spec fn shipped_as(path: Str, receipt: Receipt) -> Text {
  if receipt.standing is :beside(original) { original } else { path }
}

// Whether an incoming bundle has a file or a folder at `path`, by the receipts `after` the change.
spec fn is_wanted(request: Request, after: Ledger, path: Str) -> Bool {
  (after.files.get(path) is some(receipt)
      and request.incoming.has(receipt.bundle)
      and not receipt.is_dropped)
    or any _, bundle in request.incoming { bundle.folders.has(path) }
}

spec fn explains(kept: [Kept], path: Str) -> Bool {
  any each in kept { each.path == path }
}

spec fn is_someones(ledger: Ledger, survey: Survey, path: Str) -> Bool {
  survey.at(path) is not :nothing and not is_a_bundles(ledger, path, survey.at(path))
}

// A file is never called edited merely because it couldn't be read, nor the other way around.
spec fn is_true_of_file(kept: Kept, ledger: Ledger, survey: Survey) -> Bool {
  is_someones(ledger, survey, kept.path) and match kept.reason {
    :edited => survey.at(kept.path) is not :unreadable
    :unreadable => survey.at(kept.path) is :unreadable
    :not_placed => true
    else => false
  }
}

// Whether something is directly inside `folder` that no step removes.
spec fn stays_filled(steps: [Step], survey: Survey, folder: Str) -> Bool {
  any inside in survey.things.keys() {
    names.parent(inside) == folder
      and every step in steps { step.path != inside or step.after is not :nothing }
  }
}

spec fn is_true(kept: Kept, ledger: Ledger, survey: Survey, planned: Plan) -> Bool {
  match kept.reason {
    :edited | :unreadable | :not_placed => is_true_of_file(kept, ledger, survey)
    :folder_replaced => survey.at(kept.path) is not :folder
    :folder_not_created => not ledger.created_folders.has(kept.path)
    :folder_in_use(bundle) =>
      planned.ledger.bundles.get(bundle) is some(folders) and folders.has(kept.path)
    :folder_not_empty(_) => stays_filled(planned.steps, survey, kept.path)
  }
}

pub fn plan(ledger: Ledger, request: Request, survey: Survey) -> Plan {
  // No step does away with an edited file, another bundle's file or a folder that it didn't create.
  claim if succeeds {
    every step in result.steps { is_expendable(ledger, request, step.path, step.before) }
  }

  // Nor is there any step at a path where the survey found one of those.
  claim if succeeds {
    every step in result.steps {
      is_expendable(ledger, request, step.path, survey.at(step.path))
    }
  }

  // Someone's file is still someone's by the new receipts, so the next change spares it too.
  claim if succeeds {
    every path, _ in result.ledger.files {
      is_a_bundles(ledger, path, survey.at(path))
        or not is_a_bundles(result.ledger, path, survey.at(path))
    }
  }

  // That goes for a file that couldn't be read as well, whatever it holds, unless lodge wrote it.
  claim if succeeds {
    every path, receipt in result.ledger.files {
      survey.at(path) is not :other | :unreadable or spares_unread(ledger, path, receipt)
    }
  }

  // Nor does such a file stop being a bundle's, whatever it holds, until that bundle is removed.
  claim if succeeds {
    every path, had in ledger.files {
      survey.at(path) is not :unreadable or request.leaving.has(had.bundle) or every thing: Thing {
        not is_a_bundles(ledger, path, thing) or is_a_bundles(result.ledger, path, thing)
      }
    }
  }

  // A folder that's there already is never recorded as created.
  claim if succeeds {
    every path, _ in result.ledger.created_folders {
      ledger.created_folders.has(path) or survey.at(path) is not :folder
    }
  }

  // One that a step makes is, for as long as a bundle ships it, so that it can go with the last.
  claim if succeeds {
    every step in result.steps {
      step.after is not :folder or result.ledger.created_folders.has(step.path)
    }
  }

  claim if succeeds {
    every _, folders in result.ledger.bundles {
      every path in folders {
        not ledger.created_folders.has(path) or result.ledger.created_folders.has(path)
      }
    }
  }

  // A new folder lets nobody read or search it whom a bundle's staged folder keeps out.
  claim if succeeds {
    every step in result.steps {
      step.after is not :folder
        or (result.folder_modes.get(step.path) is some(mode)
          and every _, bundle in request.incoming {
            if bundle.folders.get(step.path) is some(staged) { not exposes(mode, staged) }
          })
    }
  }

  // Each file has one receipt. It names the bundle that ships it, whether that's incoming or not.
  claim if succeeds {
    every name, bundle in request.incoming {
      every path, content in bundle.files {
        result.ledger.files.get(path) is some(receipt)
          and receipt.bundle == name
          and receipt.content == content
      }
    }
  }

  // No receipt outlives its file's place in a bundle, so none can excuse a leftover. But one stays
  // as dropped until its file can be read.
  claim if succeeds {
    every path, receipt in result.ledger.files {
      (ledger.files.get(path) == receipt and not is_given_up(request, path, receipt))
        or is_incoming(request.incoming, receipt.bundle, shipped_as(path, receipt), receipt.content)
        or (receipt.is_dropped
          and survey.at(path) is :unreadable
          and ledger.files.get(path)?.bundle == receipt.bundle)
    }
  }

  claim if succeeds {
    every name, bundle in request.incoming {
      result.ledger.bundles.get(name) == bundle.folders.keys()
    }
  }

  // Every file that a step writes is recorded as a bundle's own, so none can become a leftover.
  claim if succeeds {
    every step in result.steps {
      step.after is not :file(_) or is_a_bundles(result.ledger, step.path, step.after)
    }
  }

  // Other bundles keep their receipts, and so does a donor for all that isn't taken from it.
  claim if succeeds {
    every path, receipt in ledger.files {
      is_given_up(request, path, receipt) or result.ledger.files.get(path) == receipt
    }
  }

  claim if succeeds {
    every name, folders in ledger.bundles {
      request.incoming.has(name)
        or request.leaving.has(name)
        or result.ledger.bundles.get(name) == folders
    }
  }

  // Nothing is put in the place of one of their files, even if that's missing.
  claim if succeeds {
    every step in result.steps {
      if step.after is not :nothing and ledger.files.get(step.path) is some(receipt) {
        is_given_up(request, step.path, receipt)
      }
    }
  }

  // No folder is removed while a bundle ships it.
  claim if succeeds {
    every step in result.steps {
      step.before is not :folder
        or every _, folders in result.ledger.bundles { not folders.has(step.path) }
    }
  }

  // A file that's missing or unedited ends up as the new version, and counts as the bundle's own.
  claim if succeeds {
    every _, bundle in request.incoming {
      every path, content in bundle.files {
        if survey.at(path) is :nothing or is_a_bundles(ledger, path, survey.at(path)) {
          left_at(result.steps, survey, path) == :file(content)
            and is_a_bundles(result.ledger, path, :file(content))
        }
      }
    }
  }

  // Any other ends up with the new version at its path or beside it, unless that's been declined.
  claim if succeeds {
    every name, bundle in request.incoming {
      every path, content in bundle.files {
        left_at(result.steps, survey, path) == :file(content)
          or was_declined(ledger, request, survey, path, content)
          or any beside, receipt in result.ledger.files {
            is_offer(beside, receipt, path, name, content)
              and left_at(result.steps, survey, beside) == :file(content)
          }
      }
    }
  }

  // A bundle that's removed leaves no receipt behind.
  claim if succeeds {
    every name in request.leaving {
      request.incoming.has(name)
        or (not result.ledger.bundles.has(name)
          and every _, receipt in result.ledger.files { receipt.bundle != name })
    }
  }

  // A file that a bundle gives up is gone in the end, unless it's someone's, which is explained.
  claim if succeeds {
    every path, receipt in ledger.files {
      if is_given_up(request, path, receipt) and not is_wanted(request, result.ledger, path) {
        left_at(result.steps, survey, path) is :nothing
          or (not is_a_bundles(ledger, path, survey.at(path)) and explains(result.kept, path))
      }
    }
  }

  // Each of its folders is gone too, or is explained.
  claim if succeeds {
    every name, folders in ledger.bundles {
      every path in folders {
        if request.replaces(name) and not is_wanted(request, result.ledger, path) {
          left_at(result.steps, survey, path) is :nothing or explains(result.kept, path)
        }
      }
    }
  }

  // No explanation is a mere excuse.
  claim if succeeds {
    every kept in result.kept { is_true(kept, ledger, survey, result) }
  }

  // No step is for nothing, so `each_bundle_is_judged_alone` applies to every plan.
  claim if succeeds { are_real_changes(result.steps, survey) }

  planner = Planner { ledger, request, survey, assignment: ownership.assign(ledger, request) }
  missing = planner.missing_folders()
  prove every path, _ in missing { planner.assignment.folder_users.has(path) }
  prove every path, _ in missing { not planner.assignment.retained.has(path) }
  dropped = planner.dropped_folders()
  clearance = planner.clear_folders(dropped)
  placement = planner.place_files(clearance)

  // A folder that no bundle ships any more is either removed or left to whoever filled it.
  var created_folders = ledger.created_folders.filter((path, _) => planner.is_shipped_folder(path))
  for path, bundle in missing { created_folders[path] = bundle }

  // Removals come first, so that a file can take the place of a folder, or a folder that of a file.
  steps = planner.file_removals(placement)
    + folder_steps(clearance.emptied.keys(), :folder, :nothing).reversed()
    + folder_steps(missing.keys(), :nothing, :folder)
    + planner.file_writes(placement, clearance)
  prove every path, content in placement.due { left_at(steps, survey, path) == :file(content) }
  prove every path, file in planner.assignment.shipped {
    if survey.at(path) == :file(file.content) {
      left_at(steps, survey, path) == :file(file.content)
    }
  }

  prove every path, _ in placement.due {
    placement.files.get(path) is some(receipt)
      and request.incoming.has(receipt.bundle)
      and not receipt.is_dropped
  }

  prove every path: Text {
    if not placement.due.has(path)
        and not missing.has(path)
        and (planner.is_removable(path)
          or clearance.emptied.has(path)
          or survey.at(path) is :nothing) {
      left_at(steps, survey, path) is :nothing
    }
  }

  prove every step in steps {
    step.after is not :nothing
      or planner.is_removable(step.path)
      or clearance.emptied.has(step.path)
  }

  prove every kept in clearance.kept {
    if kept.reason is :folder_not_empty(_) { stays_filled(steps, survey, kept.path) }
  }

  files = planner.with_unread_files(placement)
  after = Ledger { bundles: planner.assignment.bundles, files, created_folders }
  prove every path, _ in placement.due { is_wanted(request, after, path) }
  prove every path, _ in missing { is_wanted(request, after, path) }
  prove every path, receipt in ledger.files {
    if is_given_up(request, path, receipt) and placement.files.has(path) {
      is_wanted(request, after, path)
    }
  }

  Plan {
    steps,
    folder_modes: Map.of(missing.keys(), path => (path, folder_modes.allowed(request, path))),
    kept: placement.kept + planner.files_left_behind(placement) + clearance.kept,
    ledger: after,
  }
}

// Whether a bundle ends up with the receipts that it had, and each of its paths with what it held.
spec fn is_left_as_it_was(name: Str, ledger: Ledger, survey: Survey, planned: Plan) -> Bool {
  planned.ledger.bundles.get(name) == ledger.bundles.get(name)
    and (every path in ledger.bundles.get(name) else [] {
      left_at(planned.steps, survey, path) == survey.at(path)
    })
    and (every path, receipt in ledger.files {
      if receipt.bundle == name {
        planned.ledger.files.get(path) == receipt
          and left_at(planned.steps, survey, path) == survey.at(path)
      }
    })
    and every path, receipt in planned.ledger.files {
      if receipt.bundle == name { ledger.files.get(path) == receipt }
    }
}

// A bundle counts as changed exactly when something of its own is, whatever happens to the others.
pub proof fn each_bundle_is_judged_alone(
  name: Text,
  ledger: Ledger,
  survey: Survey,
  planned: Plan,
) {
  require are_real_changes(planned.steps, survey)
  claim planned.changed_bundles(ledger).has(name)
    == not is_left_as_it_was(name, ledger, survey, planned)

  moved = Set.of(planned.steps.map(step => step.path))
  prove every path: Text {
    moved.has(path) == (left_at(planned.steps, survey, path) != survey.at(path))
  }
}

// Returns the receipt for `path`, if this change gives it up.
fn Planner.released(self, path: Str) -> Receipt? {
  receipt = try @ledger.files.get(path)
  if @request.releases(path, receipt) { receipt } else { none }
}

fn Planner.is_removable(self, path: Str) -> Bool { is_unedited(@released(path), @survey.at(path)) }

fn Planner.is_shipped_folder(self, path: Str) -> Bool { @assignment.folder_users.has(path) }

// What's at `path` once the emptied folders are gone.
fn Planner.found(self, path: Str, clearance: Clearance) -> Thing {
  if clearance.emptied.has(path) { :nothing } else { @survey.at(path) }
}

// Returns the folders to create, each with a bundle that needs it.
fn Planner.missing_folders(self) -> Map<Text, Text> {
  claim if succeeds {
    every path, _ in result { @survey.at(path) is :nothing or @is_removable(path) }
  }

  claim if succeeds {
    every path, name in result {
      @request.incoming.get(name) is some(bundle) and bundle.folders.has(path)
    }
  }

  var missing = Map<Text, Text>()
  for name, bundle in @request.incoming {
    for path, _ in bundle.folders {
      found = @survey.at(path)
      if found is :folder or missing.has(path) { continue }
      if found is not :nothing and not @is_removable(path) { fail Blocked { path, bundle: name } }
      missing[path] = name
    }
  }

  missing
}

// The folders that some bundle shipped before this change, and doesn't after it.
fn Planner.dropped_folders(self) -> Set<Text> {
  claim every name, folders in @ledger.bundles {
    every path in folders {
      if @request.replaces(name) {
        result.has(path) or (@assignment.bundles.get(name) is some(now) and now.has(path))
      }
    }
  }

  var dropped = Set<Text>()
  for name, folders in @ledger.bundles {
    if not @request.replaces(name) { continue }
    still_shipped = Set.of(@assignment.bundles.get(name) else [])
    dropped.extend(folders.filter(path => not still_shipped.has(path)))
  }

  dropped
}

// Whether one of `paths` is directly inside `folder`, and isn't going away.
spec fn Planner.holds_one_of(self, folder: Str, paths: [Text], emptied: Set<Text>) -> Bool {
  any inside in paths {
    names.parent(inside) == folder and not @is_removable(inside) and not emptied.has(inside)
  }
}

spec fn Planner.keeps_folder(self, kept: Kept, paths: [Text], emptied: Set<Text>) -> Bool {
  match kept.reason {
    :edited | :unreadable | :not_placed => false
    :folder_replaced => @survey.at(kept.path) is not :folder
    :folder_not_created => not @ledger.created_folders.has(kept.path)
    :folder_in_use(bundle) => @assignment.folder_users.get(kept.path) == bundle
    :folder_not_empty(_) => @holds_one_of(kept.path, paths, emptied)
  }
}

fn Planner.clear_folders(self, dropped: Set<Text>) -> Clearance {
  claim every kept in result.kept { @keeps_folder(kept, @survey.things.keys(), result.emptied) }
  claim every path in result.emptied {
    @ledger.created_folders.has(path)
      and @survey.at(path) is :folder
      and not @is_shipped_folder(path)
  }

  claim every path in dropped {
    @survey.at(path) is :nothing
      or @is_removable(path)
      or result.emptied.has(path)
      or explains(result.kept, path)
  }

  var clearance = Clearance { emptied: Set(), kept: [] }
  var staying = Map<Text, List<Text>>()  // the names that stay in each folder

  // In this order, all that's in a folder is settled before the folder is.
  paths = @survey.things.keys().sorted().reversed()
  prove every i in 0..paths.size { not paths[..i].has(paths[i]) }
  for at, path in paths {
    invariant every done in clearance.emptied { paths[..at].has(done) }
    invariant every folder, _ in staying { @holds_one_of(folder, paths[..at], clearance.emptied) }
    invariant every kept in clearance.kept { @keeps_folder(kept, paths[..at], clearance.emptied) }
    invariant every done in paths[..at] {
      not dropped.has(done)
        or @is_removable(done)
        or clearance.emptied.has(done)
        or explains(clearance.kept, done)
    }

    if @is_removable(path) { continue }
    if dropped.has(path) {
      reason = @reason_to_keep_folder(path, staying.get(path) else []) else {
        clearance.emptied.add(path)
        continue
      }

      clearance.kept.push(Kept { path, reason })
    }

    (folder, name) = names.split(path)
    staying.get_or_insert(folder, []).push(name)
  }

  clearance
}

fn Planner.reason_to_keep_folder(self, path: Str, staying: [Text]) -> Reason? {
  if @survey.at(path) is not :folder { return :folder_replaced }
  if not @ledger.created_folders.has(path) { return :folder_not_created }
  if @assignment.folder_users.get(path) is some(bundle) { return :folder_in_use(bundle) }
  if staying.is_empty() { none } else { :folder_not_empty(staying.sorted()) }
}

// Returns a step for each folder, with the shallowest first.
fn folder_steps(paths: [Text], before: Thing, after: Thing) -> List<Step> {
  claim every path in paths {
    any step in result { step.path == path }
  }

  claim every step in result {
    paths.has(step.path) and step.before == before and step.after == after
  }

  paths.sorted_by(names.depth).map(path => Step { path, before, after })
}

// Whether a copy of `file` is due beside `path`, under a name that no bundle ships.
spec fn Planner.has_offer(self, placement: Placement, path: Str, file: Shipped) -> Bool {
  any beside, receipt in placement.files {
    is_offer(beside, receipt, path, file.bundle, file.content)
      and placement.due.get(beside) == file.content
      and not @assignment.shipped.has(beside)
  }
}

fn Planner.place_files(self, clearance: Clearance) -> Placement {
  proved require every path, _ in @assignment.shipped {
    not @assignment.retained.has(path) and not @is_shipped_folder(path)
  }

  proved require every path, receipt in @assignment.retained { @ledger.files.get(path) == receipt }
  proved require every _, file in @assignment.shipped { @request.incoming.has(file.bundle) }
  proved require every path, receipt in @ledger.files {
    @request.releases(path, receipt) or @assignment.retained.has(path)
  }

  proved require every path in clearance.emptied { @survey.at(path) is :folder }
  claim every path, receipt in result.files {
    is_a_bundles(@ledger, path, @survey.at(path)) or not is_unedited(receipt, @survey.at(path))
  }

  claim every path, receipt in result.files {
    @survey.at(path) is not :other | :unreadable or spares_unread(@ledger, path, receipt)
  }

  claim every path, receipt in result.files {
    @survey.at(path) is not :unreadable or loses_no_version(@ledger, path, receipt)
  }

  claim every path, _ in result.due { not @assignment.retained.has(path) }
  claim every path, _ in result.due { @found(path, clearance) is :nothing or @is_removable(path) }
  claim every path, receipt in @assignment.retained { result.files.get(path) == receipt }
  claim every path, file in @assignment.shipped {
    result.files.get(path) is some(receipt)
      and receipt.bundle == file.bundle
      and receipt.content == file.content
  }

  claim every path, receipt in result.files {
    @assignment.retained.get(path) == receipt
      or @assignment.shipped.get(shipped_as(path, receipt))
        == Shipped { bundle: receipt.bundle, content: receipt.content }
  }

  claim every path, receipt in result.files {
    @assignment.retained.get(path) == receipt
      or (@request.incoming.has(receipt.bundle) and not receipt.is_dropped)
  }

  claim every kept in result.kept { is_true_of_file(kept, @ledger, @survey) }

  claim every path, content in result.due { is_unedited(result.files.get(path), :file(content)) }
  claim every path, _ in result.due { not @is_shipped_folder(path) }
  claim every path, file in @assignment.shipped {
    if @survey.at(path) is :nothing or @is_removable(path) {
      result.due.get(path) == file.content
        and is_unedited(result.files.get(path), :file(file.content))
    }
  }

  claim every path, file in @assignment.shipped {
    @survey.at(path) == :file(file.content)
      or result.due.get(path) == file.content
      or was_declined(@ledger, @request, @survey, path, file.content)
      or @has_offer(result, path, file)
  }

  var placement = Placement { files: @assignment.retained, due: Map(), kept: [] }
  waiting = @files_with_a_version_waiting()
  for path, file in @assignment.shipped {
    invariant every other, receipt in @assignment.retained { placement.files.get(other) == receipt }
    invariant every other, _ in placement.due { not @assignment.retained.has(other) }
    invariant every other, content in placement.due {
      is_unedited(placement.files.get(other), :file(content))
        and not (@assignment.shipped.has(other) and _rest.has(other))
    }

    invariant every other, receipt in placement.files {
      @assignment.retained.get(other) == receipt
        or @assignment.shipped.get(shipped_as(other, receipt))
          == Shipped { bundle: receipt.bundle, content: receipt.content }
    }

    invariant every done, shipped in @assignment.shipped {
      _rest.has(done)
        or (placement.files.get(done) is some(receipt)
          and receipt.bundle == shipped.bundle
          and receipt.content == shipped.content)
    }

    invariant every done, shipped in @assignment.shipped {
      if not _rest.has(done) and (@survey.at(done) is :nothing or @is_removable(done)) {
        placement.due.get(done) == shipped.content
          and is_unedited(placement.files.get(done), :file(shipped.content))
      }
    }

    invariant every done, shipped in @assignment.shipped {
      _rest.has(done)
        or @survey.at(done) == :file(shipped.content)
        or placement.due.get(done) == shipped.content
        or was_declined(@ledger, @request, @survey, done, shipped.content)
        or @has_offer(placement, done, shipped)
    }

    verdict = verdicts.decide(@released(path), @found(path, clearance), file.content)
    receipt = verdict.receipt(file.bundle, file.content)
    placement.files[path] = receipt
    if verdict is :write | :up_to_date {
      placement.due[path] = file.content
      continue
    }

    var kept = kept_file(path, receipt, @survey.at(path))
    if verdict is :offer(_, _) or (verdict is :keep(_, _) and waiting.has(path)) {
      beside = @free_name_beside(path, placement)
      placement.files[beside] = Receipt { ..receipt, standing: :beside(path), earlier: [] }
      placement.due[beside] = file.content
      prove is_offer(beside, placement.files[beside], path, file.bundle, file.content)
      prove @has_offer(placement, path, file)
      kept.new_version_at = beside
    } else {
      prove @survey.at(path) == :file(file.content)
        or was_declined(@ledger, @request, @survey, path, file.content)
    }

    placement.kept.push(kept)
  }

  placement
}

// The files beside which an earlier change put a new version that nobody has touched since.
fn Planner.files_with_a_version_waiting(self) -> Set<Text> {
  claim every path, receipt in @ledger.files {
    if receipt.standing is :beside(original) and @is_removable(path) { result.has(original) }
  }

  var waiting = Set<Text>()
  for path, receipt in @ledger.files {
    if receipt.standing is :beside(original) and @is_removable(path) { waiting.add(original) }
  }

  waiting
}

fn Planner.free_name_beside(self, path: Str, placement: Placement) -> Text {
  claim not placement.files.has(result) and not @assignment.shipped.has(result)
  claim @survey.at(result) is :nothing or @is_removable(result)
  claim names.folder_part(result) == names.folder_part(path) and not @is_shipped_folder(result)

  var attempt = 1
  loop {
    name = names.beside(path, attempt)
    is_claimed =
      placement.files.has(name) or @assignment.shipped.has(name) or @is_shipped_folder(name)
    if not is_claimed and (@survey.at(name) is :nothing or @is_removable(name)) { return name }
    attempt += 1
  }
}

fn Planner.file_writes(self, placement: Placement, clearance: Clearance) -> List<Step> {
  claim every step in result {
    placement.due.get(step.path) is some(content)
      and step.after == :file(content)
      and step.before == @found(step.path, clearance)
      and step.before != step.after
  }

  claim every path, content in placement.due {
    @found(path, clearance) == :file(content) or any step in result { step.path == path }
  }

  var steps = List<Step>()
  for path, content in placement.due {
    before = @found(path, clearance)
    if before != :file(content) { steps.push(Step { path, before, after: :file(content) }) }
  }

  steps
}

fn Planner.file_removals(self, placement: Placement) -> List<Step> {
  claim every step in result {
    @is_removable(step.path)
      and step.before == @survey.at(step.path)
      and step.after is :nothing
      and not placement.due.has(step.path)
  }

  claim every path, _ in @ledger.files {
    if @is_removable(path) and not placement.due.has(path) {
      any step in result { step.path == path }
    }
  }

  var steps = List<Step>()
  for path, _ in @ledger.files {
    if @is_removable(path) and not placement.due.has(path) {
      steps.push(Step { path, before: @survey.at(path), after: :nothing })
    }
  }

  steps
}

// Whether `receipt` takes just what the old one did for a bundle's, at a path that can't be read.
spec fn Planner.is_held_over(self, path: Str, receipt: Receipt) -> Bool {
  @survey.at(path) is :unreadable
    and @ledger.files.get(path) is some(had)
    and receipt.content == had.content
    and receipt.earlier == had.earlier
    and (receipt.standing is :matched) == (had.standing is :matched)
    and if receipt.standing is :beside(original) {
      @assignment.shipped.get(original) == Shipped { bundle: receipt.bundle, content: had.content }
    } else {
      receipt.is_dropped and receipt.bundle == had.bundle and not @request.leaving.has(had.bundle)
    }
}

// The receipts of `placement`, and one for each file that would have gone if it's unedited, but
// couldn't be read. Whoever can read it then deals with it. A removal leaves no bundle to hold it.
fn Planner.with_unread_files(self, placement: Placement) -> Map<Text, Receipt> {
  claim every path, receipt in placement.files { result.get(path) == receipt }
  claim every path, receipt in result {
    placement.files.get(path) == receipt
      or (not placement.files.has(path) and @is_held_over(path, receipt))
  }

  claim every path, had in @ledger.files {
    result.has(path)
      or @survey.at(path) is not :unreadable
      or @request.leaving.has(had.bundle)
      or (had.standing is :matched and had.earlier.is_empty())
  }

  var files = copy placement.files
  for path, had in @ledger.files {
    if placement.files.has(path) or @survey.at(path) is not :unreadable { continue }
    if @request.leaving.has(had.bundle) or had.own_versions().is_empty() { continue }
    files[path] = @unread_receipt(had, placement)
  }

  files
}

// A copy goes on waiting for as long as its file stays, and has no newer version.
fn Planner.unread_receipt(self, had: Receipt, placement: Placement) -> Receipt {
  :beside(original) = had.standing else return Receipt { ..had, is_dropped: true }
  if @assignment.shipped.get(original) is some(file)
      and file.content == had.content
      and not placement.due.has(original) {
    return Receipt { ..had, bundle: file.bundle }
  }

  Receipt { ..had, standing: :placed, is_dropped: true }
}

// The files that no bundle has any more, but that aren't the installer's to remove.
fn Planner.files_left_behind(self, placement: Placement) -> List<Kept> {
  proved require every path, receipt in @ledger.files {
    @request.releases(path, receipt) or placement.files.has(path)
  }

  claim every kept in result { is_true_of_file(kept, @ledger, @survey) }

  claim every path, _ in @ledger.files {
    placement.files.has(path)
      or @survey.at(path) is :nothing
      or @is_removable(path)
      or explains(result, path)
  }

  var kept = List<Kept>()
  for path, receipt in @ledger.files {
    if placement.files.has(path) or @survey.at(path) is :nothing { continue }
    if not @is_removable(path) { kept.push(kept_file(path, receipt, @survey.at(path))) }
  }

  kept
}

fn kept_file(path: Str, receipt: Receipt, found: Thing) -> Kept {
  match receipt.standing {
    :placed | :beside(_) if found is :unreadable => Kept { path, reason: :unreadable }
    :placed | :beside(_) => Kept { path, reason: :edited }
    :offered | :matched => Kept { path, reason: :not_placed }
  }
}
