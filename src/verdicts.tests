const v1: Content = :regular("one", 0o644)
const v2: Content = :regular("two", 0o644)
const edited: Thing = :file(:regular("mine", 0o644))

fn had_v1(take standing: Standing) -> Receipt { Receipt { bundle: "a", content: v1, standing } }

test "a missing or unedited file gets the new version" {
  expect decide(none, :nothing, v1) == :write
  expect decide(had_v1(:placed), :nothing, v1) == :write
  expect decide(had_v1(:placed), :file(v1), v2) == :write
  expect decide(had_v1(:placed), :file(v1), v1) == :up_to_date
}

test "an edited file is offered a version only if it's new" {
  expect decide(had_v1(:placed), edited, v2) == :offer(:placed, [])
  expect decide(had_v1(:placed), edited, v1) == :keep(:placed, [])
}

test "a new mode, another kind of file or an unreadable one is treated as an edit" {
  found =
    each(Thing.file(:regular("one", 0o600)), :file(:link("one")), :folder, :other, :unreadable)
  earlier: List<Content> = if found is :unreadable { [v1] } else { [] }
  expect decide(had_v1(:placed), found, v2) == :offer(:placed, earlier)
}

test "a file that was there before stays its owner's, even if it's identical" {
  expect decide(none, edited, v1) == :offer(:offered, [])
  expect decide(none, :file(v1), v1) == :matches
  expect decide(had_v1(:matched), :file(v1), v2) == :offer(:offered, [])
}

test "an edit that the new version happens to make too stays an edit" {
  expect decide(had_v1(:placed), :file(v2), v2) == :matches
}

test "a version that was offered and accepted is upgraded in place" {
  expect decide(had_v1(:offered), :file(v1), v2) == :write
}
