// Works out the receipts for bundles that were copied into the shared folder by hand.
import ./contents { Content, Thing }
import ./ownership { Bundle, Request }
import ./plans { Blocked, Plan, Survey }
import ./receipts { Ledger, Receipt, Standing, is_not_placed }

// How what's at a shipped file's path compares with the staged file, and the standing that it gets.
// Whatever turns up at a path that's `matched` stays someone's, even if it's the staged file.
pub table Finding | standing: Standing {
  adopted         | :placed
  differs         | :placed
  mode_differs    | :placed
  unreadable      | :matched
  missing         | :matched
}

// `findings` has each file that was judged, by path.
pub data Adoption { plan: Plan, findings: Map<Text, Finding> }

pub type Refusal = nothing_to_adopt(bundle: Text) | another_version(bundle: Text)

pub Refusal is Shown {
  fn text(self) -> Text {
    match self {
      :nothing_to_adopt(bundle) =>
        "{bundle} has nothing to adopt, since none of its files is there just as it's staged"
      :another_version(bundle) => "another version of {bundle} is installed"
    }
  }
}

// Adopts the incoming bundles of `request`.
pub fn plan(ledger: Ledger, request: Request, survey: Survey) -> Adoption {
  for name, bundle in request.incoming {
    if ledger.bundles.has(name) and not is_installed_version(ledger, name, bundle) {
      fail Refusal.another_version(name)
    }
  }

  // An installed bundle gives up nothing, so not even its `.new` copies can go to another.
  newcomers = request.incoming.filter((name, _) => not ledger.bundles.has(name))
  bundles = ownership.assign(ledger, Request { incoming: newcomers }).bundles
  check_folders(request, survey)
  for name, bundle in newcomers {
    if not bundle.files.any((path, content) => compare(survey.at(path), content) is :adopted) {
      fail Refusal.nothing_to_adopt(name)
    }
  }

  var files = copy ledger.files, findings = Map<Text, Finding>()
  for name, bundle in request.incoming {
    for path, content in bundle.files {
      found = survey.at(path)
      if ledger.files.get(path) is some(had) and not is_not_placed(had, found) { continue }
      finding = compare(found, content)
      findings[path] = finding
      files[path] = Receipt { bundle: name, content, standing: finding.standing }
    }
  }

  Adoption {
    plan: Plan { ledger: Ledger { bundles, files, created_folders: ledger.created_folders } },
    findings,
  }
}

// Whether `bundle` has exactly the files and folders that the receipts say `name` ships.
fn is_installed_version(ledger: Ledger, name: Str, bundle: Bundle) -> Bool {
  var shipped = Map<Text, Content>()
  for path, receipt in ledger.files {
    if receipt.bundle == name and receipt.standing is not :beside(_) {
      shipped[path] = receipt.content
    }
  }

  shipped == bundle.files and Set.of(ledger.bundles[name]) == Set.of(bundle.folders.keys())
}

fn check_folders(request: Request, survey: Survey) {
  for name, bundle in request.incoming {
    for path, _ in bundle.folders {
      if survey.at(path) is not :folder | :nothing { fail Blocked { path, bundle: name } }
    }
  }
}

fn compare(found: Thing, staged: Content) -> Finding {
  match found {
    :nothing => :missing
    :unreadable => :unreadable
    :file(content) if content == staged => :adopted
    :file(:regular(hash, _)) if staged is :regular(staged_hash, _) and hash == staged_hash =>
      :mode_differs
    :file(_) | :folder | :other => :differs
  }
}
