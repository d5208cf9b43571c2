// Works out the receipts for bundles that were copied into the shared folder by hand.
import ./contents { Content, Thing }
import ./ownership { Bundle, Request, Shipped, is_incoming }
import ./plans { Blocked, Plan, Survey, is_a_bundles }
import ./receipts { Ledger, Receipt, Standing, is_not_placed }

// How what's at a shipped file's path compares with the staged file, and the standing that it gets.
// Whatever turns up at a path that's `matched` stays someone's, even if it's the staged file.
pub table Finding | standing: Standing {
  adopted         | :placed
  differs         | :placed
  mode_differs    | :placed
  unreadable      | :matched
  missing         | :matched
}

// `findings` has each file that was judged, by path.
pub data Adoption { plan: Plan, findings: Map<Text, Finding> }

pub type Refusal = nothing_to_adopt(bundle: Text) | another_version(bundle: Text)

pub Refusal is Shown {
  fn text(self) -> Text {
    match self {
      :nothing_to_adopt(bundle) =>
        "{bundle} has nothing to adopt, since none of its files is there just as it's staged"
      :another_version(bundle) => "another version of {bundle} is installed"
    }
  }
}

// Receipts that lodge wrote are never for a bundle that isn't installed.
spec fn has_no_orphans(ledger: Ledger) -> Bool {
  every _, receipt in ledger.files { ledger.bundles.has(receipt.bundle) }
}

// Adopts the incoming bundles of `request`.
pub fn plan(ledger: Ledger, request: Request, survey: Survey) -> Adoption {
  // No file or folder is touched, and no folder comes to count as created.
  claim if succeeds {
    result.plan.steps.is_empty() and result.plan.ledger.created_folders == ledger.created_folders
  }

  // A later change only does away with what's on a receipt, and a new one has just what's shipped.
  claim if succeeds {
    every path, receipt in result.plan.ledger.files {
      ledger.files.get(path) == receipt
        or (result.findings.has(path)
          and is_incoming(request.incoming, receipt.bundle, path, receipt.content))
    }
  }

  // Any earlier version on it was on record already.
  claim if succeeds {
    every path, receipt in result.plan.ledger.files {
      receipt.earlier.is_empty() or ledger.files.get(path)?.earlier == receipt.earlier
    }
  }

  // Someone's file becomes a bundle's exactly when it's called adopted.
  claim if succeeds {
    every path, _ in result.plan.ledger.files {
      is_a_bundles(result.plan.ledger, path, survey.at(path))
        == (is_a_bundles(ledger, path, survey.at(path)) or result.findings.get(path) == :adopted)
    }
  }

  // What wasn't seen stays someone's, whatever it turns out to hold. All else is as if installed.
  claim if succeeds {
    every path, _ in result.findings {
      result.plan.ledger.files.get(path) is some(receipt)
        and receipt.standing
          == if survey.at(path) is :unreadable | :nothing { :matched } else { :placed }
    }
  }

  // Each shipped file is its bundle's alone, and is judged unless it's settled already.
  claim if succeeds and has_no_orphans(ledger) {
    every name, bundle in request.incoming {
      every path, content in bundle.files {
        result.plan.ledger.files.get(path) is some(receipt)
          and receipt.bundle == name
          and receipt.content == content
          and (result.findings.has(path) or ledger.files.get(path) == receipt)
      }
    }
  }

  // No receipt is lost or changes hands, and only those of files that lodge didn't put there
  // change.
  claim if succeeds and has_no_orphans(ledger) {
    every path, had in ledger.files {
      result.plan.ledger.files.get(path) is some(receipt)
        and receipt.bundle == had.bundle
        and receipt.content == had.content
        and (receipt == had
          or (request.incoming.has(had.bundle) and is_not_placed(had, survey.at(path))))
    }
  }

  claim if succeeds {
    every name, folders in ledger.bundles { result.plan.ledger.bundles.get(name) == folders }
  }

  for name, bundle in request.incoming {
    if ledger.bundles.has(name) and not is_installed_version(ledger, name, bundle) {
      fail Refusal.another_version(name)
    }
  }

  // An installed bundle gives up nothing, so not even its `.new` copies can go to another.
  newcomers = request.incoming.filter((name, _) => not ledger.bundles.has(name))
  bundles = ownership.assign(ledger, Request { incoming: newcomers }).bundles
  check_folders(request, survey)
  for name, bundle in newcomers {
    if not bundle.files.any((path, content) => compare(survey.at(path), content) is :adopted) {
      fail Refusal.nothing_to_adopt(name)
    }
  }

  shipped = ownership.shipped_files(request.incoming)
  prove if has_no_orphans(ledger) {
    every path, file in shipped {
      if ledger.files.get(path) is some(had) {
        had.bundle == file.bundle and had.content == file.content
      }
    }
  }

  var files = copy ledger.files, findings = Map<Text, Finding>()
  for path, file in shipped {
    invariant every other: Text {
      if findings.has(other) {
        not _rest.has(other)
          and shipped.get(other) is some(its)
          and files.get(other) == new_receipt(ledger.files.get(other), its, findings[other])
          and findings[other] == compare(survey.at(other), its.content)
          and if ledger.files.get(other) is some(had) { is_not_placed(had, survey.at(other)) }
      } else {
        files.get(other) == ledger.files.get(other)
          and (_rest.has(other) or not shipped.has(other) or ledger.files.has(other))
      }
    }

    found = survey.at(path)
    if ledger.files.get(path) is some(had) and not is_not_placed(had, found) { continue }
    finding = compare(found, file.content)
    findings[path] = finding
    files[path] = new_receipt(ledger.files.get(path), file, finding)
  }

  Adoption {
    plan: Plan { ledger: Ledger { bundles, files, created_folders: ledger.created_folders } },
    findings,
  }
}

// A file that can't be read may still be an earlier version that lodge wrote.
fn new_receipt(had: Receipt?, file: Shipped, finding: Finding) -> Receipt {
  var receipt = Receipt { bundle: file.bundle, content: file.content, standing: finding.standing }
  if finding is :unreadable and had is some(before) { receipt.earlier = before.earlier }
  receipt
}

// Whether `bundle` has exactly the files and folders that the receipts say `name` ships.
fn is_installed_version(ledger: Ledger, name: Str, bundle: Bundle) -> Bool {
  claim if result {
    every path, content in bundle.files {
      ledger.files.get(path) is some(receipt)
        and receipt.bundle == name
        and receipt.content == content
    }
  }

  var shipped = Map<Text, Content>()
  for path, receipt in ledger.files {
    if receipt.bundle == name and receipt.is_shipped() { shipped[path] = receipt.content }
  }

  prove every path, content in shipped {
    ledger.files.get(path) is some(receipt)
      and receipt.bundle == name
      and receipt.content == content
  }

  prove if shipped == bundle.files {
    every path, content in bundle.files { shipped.get(path) == content }
  }

  shipped == bundle.files and Set.of(ledger.bundles[name]) == Set.of(bundle.folders.keys())
}

fn check_folders(request: Request, survey: Survey) {
  for name, bundle in request.incoming {
    for path, _ in bundle.folders {
      if survey.at(path) is not :folder | :nothing { fail Blocked { path, bundle: name } }
    }
  }
}

fn compare(found: Thing, staged: Content) -> Finding {
  match found {
    :nothing => :missing
    :unreadable => :unreadable
    :file(content) if content == staged => :adopted
    :file(:regular(hash, _)) if staged is :regular(staged_hash, _) and hash == staged_hash =>
      :mode_differs
    :file(_) | :folder | :other => :differs
  }
}
