import ./ownership { Bundle }

fn content(text: Str) -> Content { :regular(text, 0o644) }
fn file(text: Str) -> Thing { :file(content(text)) }

// A shared folder in memory, on which each plan is carried out.
type World { ledger: Ledger = Ledger {}, survey: Survey = Survey {} }

fn World.change(edit self, request: Request) -> Plan {
  planned = plan(@ledger, request, @survey)
  for step in planned.steps {
    expect @survey.at(step.path) == step.before
    @put(step.path, step.after)
  }

  @ledger = planned.ledger
  planned
}

fn World.put(edit self, path: Str, take thing: Thing) {
  if thing is :nothing { @survey.things.swap_remove(path) } else { @survey.things[path] = thing }
}

// `files` has each file's path and text.
fn bundle(files: [(Text, Text)], folders: [Text] = []) -> Bundle {
  Bundle {
    files: Map.of(files, ((path, text)) => (path, content(text))),
    folders: Map.of(folders, path => (path, 0o755)),
  }
}

fn World.install(
  edit self,
  name: Str,
  files: [(Text, Text)],
  folders: [Text] = [],
) -> ignorable Plan {
  @change(Request { incoming: Map.of_pairs([(name, bundle(files, folders))]) })
}

fn World.remove(edit self, name: Str) -> ignorable Plan {
  @change(Request { leaving: Set.of([name]) })
}

test "an upgrade adds, replaces and removes files, and skips those that are the same" {
  var world = World {}
  world.install("a", [("same", "1"), ("changed", "1"), ("dropped", "1")])
  expect world.install("a", [("same", "1"), ("changed", "2"), ("added", "2")]).steps == [
    Step { path: "dropped", before: file("1"), after: :nothing },
    Step { path: "changed", before: file("1"), after: file("2") },
    Step { path: "added", before: :nothing, after: file("2") },
  ]
}

test "a removal leaves edited files, earlier ones and those of other bundles" {
  var world = World {}
  world.put("earlier", file("1"))
  world.install("a", [("plain", "1"), ("edited", "1"), ("earlier", "1"), ("deleted", "1")])
  world.install("b", [("other", "1")])
  world.put("edited", file("mine"))
  world.put("deleted", :nothing)

  planned = world.remove("a")
  expect planned.steps == [Step { path: "plain", before: file("1"), after: :nothing }]
  expect planned.kept
    == [Kept { path: "edited", reason: :edited }, Kept { path: "earlier", reason: :not_placed }]
  expect world.ledger.files.keys() == ["other"]
}

test "an earlier file that one user can't read isn't removed by another who can" {
  var world = World {}
  world.put("key", each(Thing.unreadable, :other))
  world.install("a", [("key", "1")])
  expect world.survey.at("key.new") == file("1")
  world.put("key", file("1"))
  world.remove("a")
  expect world.survey.things == Map.of_pairs([("key", file("1"))])
}

test "a file passes to another bundle in place" {
  var world = World {}
  world.install("a", [("x", "1")])
  incoming = Map.of_pairs<Text, Bundle>([("a", bundle([])), ("b", bundle([("x", "2")]))])
  expect world.change(Request { incoming }).steps
    == [Step { path: "x", before: file("1"), after: file("2") }]
  expect world.remove("a").steps.is_empty()
  expect world.ledger.files["x"].bundle == "b"
}

test "folders are made from the top down, and removed from the bottom up" {
  var world = World {}
  expect world.install("a", [("x/y/f", "1")], ["x/y", "x"]).steps.map(step => step.path)
    == ["x", "x/y", "x/y/f"]
  expect world.remove("a").steps.map(step => step.path) == ["x/y/f", "x/y", "x"]
  expect world.ledger == Ledger {}
}

test "a folder that was there before stays, even if it's empty" {
  var world = World {}
  world.put("bin", :folder)
  world.install("a", [("bin/x", "1")], ["bin"])
  expect world.remove("a").kept == [Kept { path: "bin", reason: :folder_not_created }]
  expect world.survey.things.keys() == ["bin"]
}

test "a shared folder goes with the last bundle that ships it" {
  var world = World {}
  world.install("a", [], ["var"])
  world.install("b", [], ["var"])
  expect world.remove("a").kept == [Kept { path: "var", reason: :folder_in_use("b") }]
  world.remove("b")
  expect world.survey.things.is_empty()
}

test "someone's file keeps every folder above it" {
  var world = World {}
  world.install("a", [("x/y/f", "1")], ["x", "x/y"])
  world.put("x/y/mine", :other)
  expect world.remove("a").kept == [
    Kept { path: "x/y", reason: :folder_not_empty(["mine"]) },
    Kept { path: "x", reason: :folder_not_empty(["y"]) },
  ]
}

test "an upgrade turns a file into a folder, and back" {
  var world = World {}
  world.install("a", [("x", "1")])
  expect world.install("a", [("x/f", "2")], ["x"]).kept.is_empty()
  expect world.survey.at("x/f") == file("2")
  expect world.install("a", [("x", "3")]).kept.is_empty()
  expect world.survey.things == Map.of_pairs([("x", file("3"))])
}

test "an edited file doesn't make way for a folder" {
  var world = World {}
  world.install("a", [("x", "1")])
  world.put("x", file("mine"))
  expect world.install("a", [], ["x"]) fails Blocked { path: "x", bundle: "a" }
}

// Bundle a's file conf was edited, and then version 2 was installed.
fn with_a_version_waiting() -> World {
  var world = World {}
  world.install("a", [("conf", "1")])
  world.put("conf", file("mine"))
  expect world.install("a", [("conf", "2")]).kept
    == [Kept { path: "conf", reason: :edited, new_version_at: "conf.new" }]
  expect world.survey.at("conf.new") == file("2")
  world
}

test "a waiting version is kept up to date, and goes with its bundle" {
  var world = with_a_version_waiting()
  expect world.install("a", [("conf", "2")]).steps.is_empty()
  expect world.install("a", [("conf", "3")]).steps
    == [Step { path: "conf.new", before: file("2"), after: file("3") }]
  world.remove("a")
  expect world.survey.things == Map.of_pairs([("conf", file("mine"))])
}

test "a waiting version that was deleted comes back only with something new" {
  var world = with_a_version_waiting()
  world.put("conf.new", :nothing)
  expect world.install("a", [("conf", "2")]).steps.is_empty()
  world.install("a", [("conf", "3")])
  expect world.survey.at("conf.new") == file("3")
}

test "a waiting version that was copied into place is cleared away" {
  var world = with_a_version_waiting()
  world.put("conf", file("2"))
  world.install("a", [("conf", "3")])
  expect world.survey.things == Map.of_pairs([("conf", file("3"))])
}

test "a waiting version that was edited is kept too" {
  var world = with_a_version_waiting()
  world.put("conf.new", file("half merged"))
  expect world.install("a", [("conf", "3")]).kept == [
    Kept { path: "conf", reason: :edited, new_version_at: "conf.new.2" },
    Kept { path: "conf.new", reason: :edited },
  ]
}

test "a new version avoids the names that bundles have" {
  var world = World {}
  world.install("b", [("conf.new", "b")])
  world.put("conf.new", :nothing)
  world.put("conf", file("mine"))
  expect world.install("a", [("conf", "1"), ("conf.new.2", "1")], ["conf.new.3"]).kept
    == [Kept { path: "conf", reason: :not_placed, new_version_at: "conf.new.4" }]
}
