import ./ownership { Conflict }

const v1: Content = :regular("one", 0o644)
const v2: Content = :regular("two", 0o644)

fn bundle(files: [(Text, Content)], folders: [Text] = []) -> Bundle {
  Bundle { files: Map.of_pairs(files), folders: Map.of(folders, path => (path, 0o755)) }
}

fn adopt(ledger: Ledger, bundles: [(Text, Bundle)], things: [(Text, Thing)]) -> Adoption {
  plan(ledger, Request { incoming: Map.of_pairs(bundles) }, Survey { things: Map.of_pairs(things) })
}

test "a file is adopted only if it has the staged contents and mode, or the staged target" {
  expect compare(:file(v1), v1) == :adopted
  expect compare(:file(:link("one")), :link("one")) == :adopted
  expect compare(:file(:regular("one", each(0o600, 0o4644))), v1) == :mode_differs
  expect compare(each(Thing.file(v2), :file(:link("one")), :folder, :other), v1) == :differs
  expect compare(each(Thing.file(v1), :file(:link("two"))), :link("one")) == :differs
  expect compare(:unreadable, v1) == :unreadable and compare(:nothing, v1) == :missing
}

test "a new bundle gets a receipt for each file, and no folder counts as created" {
  staged = bundle([("same", v1), ("edited", v1), ("private", v1), ("d/absent", v1)], ["d"])
  things: List<(Text, Thing)> = [
    ("same", :file(v1)),
    ("edited", :file(v2)),
    ("private", :unreadable),
  ]
  after = adopt(Ledger {}, [("a", staged)], things).plan.ledger
  expect after.files.map((_, receipt) => receipt.standing) == [:placed, :placed, :matched, :matched]
  expect after.bundles["a"] == ["d"] and after.created_folders.is_empty()
}

test "each new bundle needs a file to adopt" {
  bundles: List<(Text, Bundle)> = [
    ("a", bundle([("f", v1)])),
    ("b", each(bundle([]), bundle([("g", v1)]))),
  ]
  found = each(Thing.nothing, :unreadable, :file(v2), :file(:regular("one", 0o600)))
  expect adopt(Ledger {}, bundles, [("f", :file(v1)), ("g", found)]) fails Refusal.nothing_to_adopt(
    "b"
  )
}

// Bundle a has the folder d, and the file f, whose new version is waiting.
fn installed(take standing: Standing) -> Ledger {
  Ledger {
    bundles: Map.of_pairs([("a", ["d"])]),
    files: Map.of_pairs([
      ("f", Receipt { bundle: "a", content: v1, standing }),
      ("f.new", Receipt { bundle: "a", content: v1, standing: :beside("f") }),
    ]),
  }
}

fn installed_version() -> Bundle { bundle([("f", v1)], ["d"]) }

test "an installed bundle's file is judged if lodge didn't put it there" {
  (had, found, standing) = each<(Standing, Thing, Standing)>(
    (:matched, :file(v1), :placed),
    (:offered, :file(v2), :placed),
    (:offered, :unreadable, :matched),
  )

  adoption = adopt(installed(had), [("a", installed_version())], [("f", found)])
  expect adoption.findings.keys() == ["f"] and adoption.plan.ledger == installed(standing)
}

test "one that's edited, missing or accepted isn't" {
  (had, found) =
    each<(Standing, Thing)>((:placed, :file(v2)), (:matched, :nothing), (:offered, :file(v1)))
  adoption = adopt(installed(had), [("a", installed_version())], [("f", found)])
  expect adoption.findings.is_empty() and adoption.plan.is_idle(installed(had))
}

test "an installed bundle has to be staged just as its receipts say" {
  staged = each(
    bundle([("f", v2)], ["d"]),
    bundle([("f", :regular("one", 0o755))], ["d"]),
    bundle([], ["d"]),
    bundle([("f", v1), ("f.new", v1)], ["d"]),
    bundle([("f", v1)]),
    bundle([("f", v1)], ["d", "e"]),
  )

  expect adopt(installed(:matched), [("a", staged)], []) fails Refusal.another_version("a")
}

test "no bundle adopts another's file or copy, even if they're adopted together" {
  path = each("f", "f.new")
  bundles: List<(Text, Bundle)> = [("a", installed_version()), ("b", bundle([(path, v1)]))]
  expect adopt(installed(:matched), bundles, [(path, :file(v1))]) fails Conflict.owned(_, "a", "b")
}

test "a file or a link in the place of a folder stops an adoption" {
  ledger = each(Ledger {}, installed(:matched))
  expect adopt(
    ledger,
    [("a", installed_version())],
    [("f", :file(v1)), ("d", :other)],
  ) fails Blocked { path: "d", bundle: "a" }
}
