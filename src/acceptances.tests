import ./contents { Content }
import ./receipts { Standing }

const v2: Content = :regular("two", 0o644)
const new: Thing = :file(v2)
const mine: Thing = :file(:regular("mine", 0o600))

fn receipt(take standing: Standing) -> Receipt { Receipt { bundle: "a", content: v2, standing } }

// Bundle a has the file f, whose new version was put at f.new.
fn installed(take standing: Standing) -> Ledger {
  Ledger {
    bundles: Map.of_pairs([("a", [])]),
    files: Map.of_pairs([("f", receipt(standing)), ("f.new", receipt(:beside("f")))]),
  }
}

fn accept_f(ledger: Ledger, things: [(Text, Thing)]) -> Plan {
  plan(ledger, Set.of(["f"]), Survey { things: Map.of_pairs(things) })
}

const copy_goes = Step { path: "f.new", before: new, after: :nothing }

test "my file is saved, and the new version is as if installed" {
  found = each(mine, :file(:link("elsewhere")))
  planned =
    accept_f(installed(each(Standing.placed, :offered, :matched)), [("f", found), ("f.new", new)])
  expect planned.steps
    == [copy_goes, Step { path: "f", before: found, after: new, saved_as: "f.old" }]
  expect planned.ledger.files == Map.of_pairs([("f", receipt(:placed))])
}

test "nothing is saved if the file is missing, or is as installed" {
  ledger = installed(each(Standing.placed, :offered))
  expect accept_f(ledger, [("f", new), ("f.new", new)]).steps == [copy_goes]
  expect accept_f(ledger, [("f.new", new)]).steps
    == [copy_goes, Step { path: "f", before: :nothing, after: new }]
}

test "a file that's mine is saved even if it equals the new version" {
  expect accept_f(installed(:matched), [("f", new), ("f.new", new)]).steps == [
    copy_goes,
    Step { path: "f", before: new, after: :nothing, saved_as: "f.old" },
    Step { path: "f", before: :nothing, after: new },
  ]
}

test "it gets a name that's free, and that no bundle ships" {
  var ledger = installed(:placed)
  ledger.files["f.old.2"] = Receipt { bundle: "b", content: v2, standing: :placed }
  ledger.bundles["b"] = ["f.old.3"]
  planned = accept_f(ledger, [("f", mine), ("f.new", new), ("f.old", each(Thing.other, :folder))])
  expect planned.steps[1].saved_as == "f.old.4"
}

test "two long names that are shortened alike get different names" {
  stem = "x".repeat(251)
  paths = Set.of(["{stem}.one", "{stem}.two"])
  survey = Survey { things: Map.of(paths.keys(), path => (path, mine)) }
  expect choose_old_names(Ledger {}, paths, survey).values()
    == ["{stem}.old", "{"x".repeat(249)}.old.2"]
}

test "a copy that's edited, missing or unreadable isn't waiting" {
  found = each(mine, :nothing, :unreadable, :folder, :other)
  expect accept_f(installed(:placed), [("f", mine), ("f.new", found)]) fails Refusal.no_new_version(
    "f"
  )
}

test "only a link or a file that can be read is moved" {
  found = each(Thing.unreadable, :folder, :other)
  expect accept_f(installed(:placed), [
    ("f", found),
    ("f.new", new),
  ]) fails Refusal.not_a_readable_file("f")
}
