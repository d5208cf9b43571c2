// Random histories of changes and edits, judged by the files alone and never by the receipts.
import sockets
import system { FakeDisk }

with Fs, Disk, FileInfo, FileControl = FakeDisk.new()
with Signals = sockets.FakeSignals.new()

type Name = a | b
type Version = one | two

// A bundle has a file f or not, and something or nothing at d. So bundles often overlap.
data Layout { f: Version?, d: Shape }
type Shape = absent | file(Version) | empty_folder | folder(Version) | deep_folder(Version)

table Spot | path: Str {
  f        | "f"
  f_new    | "f.new"
  d        | "d"
  in_d     | "d/f"
  in_d_new | "d/f.new"
  deep     | "d/e/f"
}

type Action =
  | install(Name, Layout)
  | install_both(Layout, Layout)
  | take_over(Name, Layout)
  | remove(Name)
  | save(Spot)
  | delete(Spot)

// Each path's text, or `folder`.
type Tree = Map<Text, Text>
const folder = "(folder)"
const mine = "mine"

fn Layout.tree(self) -> Tree {
  var entries: List<(Text, Text)> = match @d {
    :absent => []
    :file(version) => [("d", version.name)]
    :empty_folder => [("d", folder)]
    :folder(version) => [("d", folder), ("d/f", version.name)]
    :deep_folder(version) => [("d", folder), ("d/e", folder), ("d/e/f", version.name)]
  }

  if @f is some(version) { entries.push(("f", version.name)) }
  Map.of_pairs(entries)
}

fn read_tree() -> Tree {
  entries = io.walk("top", path => path != ".lodge").filter(entry => entry.name != ".lodge")
  top = io.Folder.open_to_read("top")
  Map.of(entries, entry => {
    (entry.name, if entry.stat.kind is :folder { folder } else { top.read_text(entry.name) })
  })
}

fn stage(name: Str, tree: Tree) -> io.Folder {
  io.remove_tree("stage/{name}")
  staged = io.Folder.open_or_create("stage/{name}")
  for path, text in tree {
    if text == folder { staged.make_folders(path) } else { staged.save(path, text) }
  }

  staged
}

// What each installed bundle ships, and the folders that are people's own.
type Model { bundles: Map<Text, Tree> = Map(), own_folders: Set<Text> = Set() }

fn Model.change(edit self, incoming: Map<Text, Tree>, leaving: Text? = none, donor: Text? = none) {
  var request = Request {}, sources = Map<Text, io.Folder>(), bundles = copy @bundles
  if leaving is some(name) {
    request.leaving.add(name)
    bundles.swap_remove(name)
  }

  for name, tree in incoming {
    sources[name] = stage(name, tree)
    request.incoming[name] = disk.read_bundle(sources[name])
    bundles[name] = tree
    if donor is some(other) and edit bundles.get(other) is some(given) {
      request.donors.add(other)
      given.retain((path, text) => text == folder or (tree.get(path) else folder) == folder)
    }
  }

  before = read_tree()
  is_fair =
    (leaving is none or bundles.size < @bundles.size) and can_coexist(bundles, incoming, before)
  _ = change("top", request, sources) catch e {
    expect not is_fair and e is ownership.Conflict(_) | plans.Blocked(_)
    expect read_tree() == before
    return
  }

  expect is_fair
  after = read_tree()
  @check_nothing_is_lost(before, after, bundles, incoming)
  @check_versions_arrived(after, incoming)
  @bundles = bundles
  @check_nothing_is_left(after)
}

// Only a folder can be in two bundles, and nobody's own file can be turned into one.
fn can_coexist(bundles: Map<Text, Tree>, incoming: Map<Text, Tree>, found: Tree) -> Bool {
  is_blocked =
    incoming.any((_, tree) => tree.any((path, text) => text == folder and found.get(path) == mine))
  [first, second] = bundles.values() else return not is_blocked
  not is_blocked and first.all((path, text) => {
    not second.has(path) or (text == folder and second[path] == folder)
  })
}

fn Model.check_nothing_is_lost(
  self,
  before: Tree,
  after: Tree,
  bundles: Map<Text, Tree>,
  incoming: Map<Text, Tree>,
) {
  for path, text in before {
    is_a_bystanders = bundles.any((name, tree) => not incoming.has(name) and tree.has(path))
    if text == mine or @own_folders.has(path) or is_a_bystanders { expect after.get(path) == text }
  }
}

fn Model.check_versions_arrived(self, after: Tree, incoming: Map<Text, Tree>) {
  for _, tree in incoming {
    for path, text in tree {
      if after.get(path) == text { continue }
      expect text != folder
        and after.get(path) is some(found)
        and (found == mine or found == folder)
      was_shipped_before = @bundles.any((_, old_tree) => old_tree.get(path) == text)
      expect was_shipped_before or ["{path}.new", "{path}.new.2"].any(at => after.get(at) == text)
    }
  }
}

fn Model.check_nothing_is_left(edit self, after: Tree) {
  for path, text in after {
    original = path.cut_text(".new").0
    is_shipped = @bundles.any((_, tree) => tree.get(original) == text)
    if is_shipped or text == mine or @own_folders.has(path) { continue }

    // A folder stays for what's in it, and from then on it's the business of whoever filled it.
    expect text == folder and after.any((below, _) => below.starts_with("{path}/"))
    @own_folders.add(path)
  }
}

fn Model.act(edit self, action: Action) {
  top = io.Folder.open_to_edit("top")
  match action {
    :install(name, layout) => @change(Map.of_pairs([(name.name, layout.tree())]))
    :install_both(a, b) => @change(Map.of_pairs([("a", a.tree()), ("b", b.tree())]))
    :take_over(name, layout) =>
      @change(Map.of_pairs([(name.name, layout.tree())]), donor: if name is :a { "b" } else { "a" })
    :remove(name) => @change(Map(), leaving: name.name)
    :save(spot) => top.save(spot.path, mine) catch io.Error {
      reason: :missing | :not_folder | :is_folder,
      ..,
    } {}
    :delete(spot) => if read_tree().get(spot.path) is some(text) and text != folder {
      top.remove(spot.path)
    }
  }
}

test "no history loses someone's work, or leaves a bundle's behind" (
  has_d: Bool,
  actions: List<Action>,
) {
  var model = Model {}
  io.make_folders("top")
  if has_d {
    io.make_folders("top/d")
    model.own_folders.add("d")
  }

  for action in actions { model.act(action) }
  for name in Name.all { model.act(:remove(name)) }
  expect not io.exists("top/.lodge")
}
