const content: Content = :regular("one", 0o644)

fn bundle(files: [Text], folders: [Text] = []) -> Bundle {
  Bundle {
    files: Map.of(files, path => (path, content)),
    folders: Map.of(folders, path => (path, 0o755)),
  }
}

fn installing(take bundles: List<(Text, Bundle)>) -> Request {
  Request { incoming: Map.of_pairs(bundles) }
}

// Bundle a has the file bin/x.
fn ledger() -> Ledger {
  Ledger {
    bundles: Map.of_pairs([("a", ["bin"])]),
    files: Map.of_pairs([("bin/x", Receipt { bundle: "a", content, standing: :placed })]),
  }
}

test "bundles share folders" {
  assignment = assign(ledger(), installing([("b", bundle(["bin/y"], ["bin"]))]))
  expect assignment.shipped.keys() == ["bin/y"] and assignment.retained.keys() == ["bin/x"]
  expect assignment.bundles.keys() == ["a", "b"]
}

test "bundles don't share files" {
  with_x = bundle(["bin/x"], ["bin"])
  expect assign(ledger(), installing([("b", with_x)])) fails Conflict.owned("bin/x", "a", "b")
  expect assign(ledger(), installing([("a", with_x), ("b", with_x)])) fails Conflict.shipped_twice(
    "bin/x",
    "a",
    "b",
  )
}

test "one bundle's file can't be another's folder" {
  expect assign(ledger(), installing([("b", bundle(["bin"]))])) fails Conflict.file_and_folder(
    "bin",
    "b",
    "a",
  )
  expect assign(ledger(), installing([("b", bundle([], ["bin", "bin/x"]))])) fails Conflict.owned(
    "bin/x",
    "a",
    "b",
  )
}

test "a file passes to another bundle when its owner drops it in the same request" {
  assignment = assign(ledger(), installing([("b", bundle(["bin/x"], ["bin"])), ("a", bundle([]))]))
  expect assignment.shipped["bin/x"].bundle == "b" and assignment.retained.is_empty()
}

test "only an installed bundle can be removed" {
  expect assign(ledger(), Request { leaving: Set.of(["a"]) }).bundles.is_empty()
  expect assign(ledger(), Request { leaving: Set.of(["b"]) }) fails Conflict.not_installed("b")
}
